# Notes

## Open questions
1. **May a shard have two copies in one rack for the length of a move?** SPEC.md says that no move
   puts two there, and that a copy isn't dropped before its replacement is complete. We keep both
   to the letter, so a copy never moves within its rack. The cost is that a shard with a copy in
   every rack (three copies on three racks, say) can be repaired, but can't be evened out or moved
   off a retiring machine. To retire a machine there, the controller has to add a rack, or report
   the machine down and let its copies be repaired.
2. **May a partial or damaged copy be dropped while its shard is short of complete ones?** We say
   yes, since it leaves as many complete copies as before, and its rack or space may be what the
   repair needs. It's kept while no other machine has all of the data, as it may be all that's left.

## Rules that must always hold
1. A complete copy is never dropped if that would leave my shard with fewer than it requires.
2. No move puts two copies of my shard in one rack.
3. No move overfills my machine. A copy takes its full space from the moment that it's ordered
   until I confirm that it's gone.
4. When a machine fails, any step that's no longer safe is canceled, and the work is planned again.
5. I never have more steps running than I allowed, in all or on one machine.
6. Missing copies are repaired before anything is moved just to relieve a machine.
7. If nothing more goes wrong, the work ends, and I'm told of any shard that couldn't be put right.

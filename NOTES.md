# Notes

## Open questions
1. **Should a shard with a copy that can't be dropped still be moved?** The ticket only says that
   it's repaired. Like any shard with an extra copy, it isn't moved, even off a retiring machine,
   and it keeps its machines from being cleared. `Stuck` lists it meanwhile. So a target that fails
   both copies and drops can stall a retirement, until that target is removed.

## Rules that must always hold
1. A complete copy is never dropped if that would leave my shard with fewer than it requires.
2. A step never adds a copy of my shard to a rack that has one, except to replace that very copy.
   The pair never lets a copy in another rack be dropped.
3. No move overfills my machine. A copy takes its full space from the moment that it's ordered
   until I confirm that it's gone.
4. When a machine fails, any step that's no longer safe is canceled, and the work is planned again.
5. I never have more steps running than I allowed, in all or on one machine.
6. Missing copies are repaired before anything is moved just to relieve a machine.
7. However many copies, promotes and drops fail, the work ends, and each shard is put right or
   listed by `Stuck`. Work may wait for maintenance to end, and then carries on.
8. A copy is only made from a complete one, and is only promoted once all of it has arrived.
9. A drop never takes the last of my shard's data that's on a machine that isn't away.
10. A report of mine that's refused changes nothing.
11. Clearing a machine never takes away my shard's last reachable complete copy, nor leaves it two
    short of what it requires.
12. No step ever uses a machine that's away.
13. No step is ordered for a shard that I've removed, unless I've added it again.
14. Removing one shard changes no other shard's copies, failures or running steps.

## Other rules
- A machine that's down is forgotten, so its rack is free for a repair. If it returns with a copy in
  a rack that has one, the spare is dropped, after a copy to another rack if the shard needs that.
- If a machine is added with one shard listed twice, the last entry counts.
- A copy counts as complete only once its promote is done. Progress reports change no decision.
- A move may replace a complete copy with one on another machine in its rack, if that rack has no
  other copy of the shard in any state. It does so to empty a retiring machine or to even out, and
  never as a repair. Among targets that have failed equally, one in a free rack is preferred.
- Until the new copy is promoted, the pair counts as one. If the old copy is lost, the new one
  carries on. Once either is gone, there's no pair: an old copy that then comes back is just another
  copy.
- If a loss elsewhere leaves the shard needing both copies of a promoted pair, they're a shared rack
  until it can be copied to a free one. A shard has one pair at a time, which is the latest.
- A shard that could move within its rack, but for space, is stuck with `NoRoom`.
- To even out, a machine gives up a shard that can go to a free rack before one that can't.
- A running copy is canceled if its source is down or damaged, if its target is down, retiring or
  overfilled, or if another copy turns up in its rack. A move isn't canceled to make way for a
  repair.
- If a source is reported damaged while it's being copied, the new copy counts as partial, even if
  its step is done. If the source is only down or missing, a copy that's done is promoted.
- A step that's canceled stays canceled, even if a later report would have made it safe again.
- A step that fails leaves a partial copy, which is dropped. The copy then starts from the
  beginning.
- A partial copy may be dropped while its shard is short, but is kept while no other machine that
  isn't away has all of the data. It keeps its rack and its space meanwhile.
- A copy that has arrived is dropped if its rack has another that it doesn't replace, and that's
  complete or can't be dropped. The shard is then repaired elsewhere, if it needs that.
- A shard has one count of failures for each machine, whichever end of the copy that was. It's kept
  while the machine is down.
- Shards with the fewest copies, counting those on the way, are repaired first, and the largest
  among those. No move is made just to clear room for one.
- Among promotes or drops that are equally urgent, and among shards of one size that have to move,
  the lowest shard id goes first.
- A stuck shard doesn't hold up moves, unless the steps under way might clear room for it on a
  move's target. Any move then waits for a repair, and evening out also waits for a shard that has
  to leave a retiring machine or a shared rack. A shard with five failures holds up no move at all,
  even while its own steps are running.
- Evening out doesn't begin while a step is running for a shard that's on a retiring machine, or
  twice in a rack other than as a move's pair.
- A retiring machine receives nothing, not even a repair that has nowhere else to go.
- Fullness is a share of each machine's own capacity. A move has to leave its target less full than
  the machine that it relieves was, by more than the tolerance. A machine that's overfilled, because
  a shard grew or its capacity shrank, is relieved by any that has room.
- From the first failure until `RetryFailed`, a move to even out waits if it wouldn't be worth
  making should the moves under way fail.
- Moves start in order, so they all wait while the next one's source or best target is busy.
- A copy that's been replaced within its rack is dropped first, even if the new one's machine has
  begun to retire. Other spares go from a shared rack, then a retiring machine, then the machine
  that the move was meant to relieve, and then the fullest. None is dropped while it's being copied
  from.
- A shard can change its size or required count. To change a machine's rack, remove it and add it
  again.
- A shard may be removed while it has a copy on a machine that's away, and that copy is forgotten
  too. Removing the only shard that has failed doesn't stand in for `RetryFailed` in evening out.
- A shard that requires 1 treats a waiting machine just as it does a retiring one: in the order of
  moves, in moving within a rack, in which spare is dropped, and in why it's stuck.
- Any other shard stays on a machine in maintenance, even one that's retiring or overfilled.
- The source and target that have failed least are chosen among the machines that may be used.
- A repair holds up clearing from when it's possible until its promote is done, even while that
  waits for a slot. A shard with five failures holds up only the machines that it's on.
- A shard that's stuck with `InMaintenance` has no room kept for it. A step that's still running for
  it counts as a running repair if the shard is short, as for any other stuck shard.
- A partial copy on a machine that's away keeps its rack and its space, so a shard that needs those
  is stuck with `NoFreeRack` or `NoRoom`. If a repair has already arrived in that rack, its promote
  waits, and the shard is stuck with `InMaintenance`.
- A shard whose arrived copy can be neither promoted nor dropped is only stuck with `InMaintenance`
  for that if it needs no other copy. If it does, the reason is whatever keeps it from that one.
- A shard that isn't short, and has a spare or partial copy waiting for a machine that's away, isn't
  listed by `Stuck` for that, even if it will then have to move.
- A machine may be added as away while a canceled copy from it is still to be finished.
- A running drop of a complete copy is canceled once it would leave its shard fewer complete copies
  than it requires on machines that aren't away. A promoted pair counts as one there too (rule 2).

# Notes

## Rules that must always hold
1. A complete copy is never dropped if that would leave my shard with fewer than it requires.
2. A step never adds a copy of my shard to a rack that has one, except to replace that very copy.
   The pair never lets a copy in another rack be dropped.
3. No move overfills my machine. A copy takes its full space from the moment that it's ordered
   until I confirm that it's gone.
4. When a machine fails, any step that's no longer safe is canceled, and the work is planned again.
5. I never have more steps running than I allowed, in all or on one machine.
6. Missing copies are repaired before anything is moved just to relieve a machine.
7. However many copies, promotes and drops fail, the work ends, and each shard is put right or
   listed by `Stuck`. Work may wait for maintenance to end, and then carries on.
8. A copy is only made from a complete one, and is only promoted once all of it has arrived.
9. A drop never takes the last of my shard's data that's on a machine that isn't away.
10. A report of mine that's refused changes nothing.
11. Clearing a machine never takes away my shard's last reachable complete copy, nor leaves it two
    short of what it requires.
12. No step ever uses a machine that's away.
13. No step is ordered for a shard that I've removed, unless I've added it again.
14. Removing one shard changes no other shard's copies, failures or running steps.

## Other rules
### Reports
- A machine that's down is forgotten, so its rack is free for a repair. If it returns with a copy in
  a rack that has one, the spare is dropped, after a copy to another rack if the shard needs that.
- If a machine is added with one shard listed twice, the last entry counts.
- A machine may be added as away while a canceled copy from it is still to be finished.
- A shard can change its size or required count. To change a machine's rack, remove it and add it
  again.
- Removing a shard frees its copies' room, even on a machine that's away. Its id is then unknown,
  until `SetShard` makes a new shard of it.
- A copy counts as complete only once its promote is done. A step that fails leaves a partial copy,
  which is dropped, and the copy then starts from the beginning.
- If a source is reported damaged while it's being copied, the new copy counts as partial, even if
  its step is done. If the source is only down or missing, a copy that's done is promoted.

### The order of work
- Shards with the fewest copies are repaired first, counting those on the way but not those that are
  away, and the largest among those. Moves off a machine or out of a shared rack go largest first.
  Ties there, and among promotes or drops that are equally urgent, go to the lowest shard id.
- A short shard's own promotes and drops come before any new copy. Another shard's drop waits its
  turn, even if a repair needs the room.
- Moves start in order, so they all wait while the next one's source or best target is busy.
- A stuck shard doesn't hold up moves, unless the steps under way might clear room for it on a
  move's target. Any move then waits for a repair, and evening out also waits for a shard that has
  to leave a retiring machine or a shared rack. No room is kept for one that's stuck with
  `InMaintenance`.
- A retiring machine receives nothing, not even a repair that has nowhere else to go.

### Evening out
- Fullness is a share of each machine's own capacity. A move has to leave its target less full than
  the machine that it relieves was, by more than the tolerance. A machine that's overfilled, because
  a shard grew or its capacity shrank, is relieved by any that has room.
- Evening out doesn't begin while a step is running for a shard that's on a retiring machine, or
  twice in a rack other than as a move's pair.
- From the first failure until `RetryFailed`, a move to even out waits if it wouldn't be worth
  making should the moves under way fail. That's so even if the shard that failed is removed.

### Moves within a rack
- A move, but never a repair, may replace a complete copy with one on another machine in its rack,
  if that rack has no other copy of the shard in any state. A free rack is preferred, both among
  targets that have failed equally and among the shards that a machine could give up to even out. A
  shard that could move within its rack, but for space, is stuck with `NoRoom`.
- The two copies are a pair, and count as one. A shard has one pair at a time, which is the latest.
  It ends once either copy is gone: the new one then carries on alone, and an old one that comes
  back is just another copy. If a loss elsewhere leaves the shard needing both after the promote,
  they're a shared rack until it can be copied to a free one.

### Drops
- Of a shard's spare copies, one that's been replaced within its rack is dropped first, even if the
  new one's machine has begun to retire. The others go from a shared rack, then a retiring machine,
  then the machine that the move was meant to relieve, and then the fullest.
- A copy that has arrived is dropped if its rack has another that it doesn't replace, and that's
  complete or can't be dropped. The shard is then repaired elsewhere, if it needs that.
- A partial copy may be dropped while its shard is short. One that's away, is kept by rule 9 or
  can't be dropped keeps its rack and its space, so a shard can be stuck with `NoFreeRack` or
  `NoRoom` for want of those.
- No copy is dropped while it's being copied from.

### Canceled steps
- A running copy is canceled if its source is down or damaged, if its target is down, retiring or
  overfilled, or if another copy turns up in its rack. It's never canceled to make way for a repair.
- A running drop is canceled once no other machine that isn't away has all of the data. That of a
  complete copy is also canceled once it would leave fewer complete copies than required on machines
  that aren't away, with a pair counted as one.
- A step that's canceled stays canceled, even if a later report would have made it safe again.

### Failures
- A copy or promote that ends `Failed`, and wasn't canceled, is one failure of its shard. It counts
  against the target and a copy's source, and is kept while those machines are down.
- Of the machines that it may use, a shard takes a source and a target that have failed least for
  it. It waits if those are busy, and other repairs go ahead. Evening out never sends it to a target
  that has failed for it.
- After five failures a shard gets no new copy, though its promotes and drops go on. It holds up no
  other work, even while its own steps are running, but for the clearing of its own machines. If it
  needs a copy, `Stuck` lists it, as `KeepsFailing` unless it has no source, rack or room.
- A shard's failures are forgotten when one of its promotes is `Done`, or a complete copy of it is
  reported damaged, missing or down.
- A drop that ends `Failed`, and wasn't canceled, counts against that copy and not its shard. After
  five, no more are ordered for it, and no other shard's steps wait for that. The shard is still
  repaired, but isn't moved, even off a retiring machine, and holds up the clearing of its machines.
  `Stuck` lists it, as `DropFails` unless there's another reason.
- A copy's failed drops are forgotten when a drop of it is `Done`, when it's reported again, and
  when its machine or shard is removed.
- `RetryFailed` forgets every failure and failed drop, and changes nothing else.

### Maintenance
- Machines are cleared after a plan's steps, in the order of asking. One is cleared if no step uses
  it, and each of its shards has just its required copies, all complete, at least two, and none
  away. None is cleared from when a repair is possible until its promote is done, even while that
  waits for a slot.
- A machine stays away whatever else fails, until its maintenance is ended or it's removed. A loss
  elsewhere is still repaired.
- No move begins to a machine that's waiting or away. Moves already begun carry on, and repairs may
  use a waiting machine.
- A shard that requires 1 treats a waiting machine just as it does a retiring one: in the order of
  moves, in moving within a rack, in which spare is dropped, and in why it's stuck. Otherwise no
  move begins for a shard that's on a machine in maintenance, even one that's retiring or
  overfilled.
- A shard that only maintenance keeps from a copy is stuck with `InMaintenance`. So is a short one
  whose copy has arrived, and can be neither promoted nor dropped until a machine is back, unless it
  needs another copy too. The reason is then whatever keeps it from that one.
- A shard's spare complete copies wait while any of it is away. If it isn't short, `Stuck` doesn't
  list it for a spare or partial copy that waits so, even if it will then have to move.

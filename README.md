# shardmove

A library for a Go controller that evens out data across storage machines. The controller reports
machines, racks, shards and progress. The library answers with a few copy, promote and drop steps at
a time: first to repair missing copies, then to empty retiring machines, and then to relieve the
fullest. When a machine fails, it cancels the steps that are no longer safe, and plans again.

A move goes to a rack that has none of the shard, or else **replaces a copy within its rack,** so
three copies on three racks can be moved too. That rack has two copies until the old one is dropped.
A repair always goes to a rack that has none. NOTES.md has the details.

## Build it and run the demo
You need Stet, Go 1.22 or later, and a C compiler.

    stet release shardmove.stet --lib c -o go/lib
    cd go && go run ./demo

The demo, in go/demo, adds a machine, loses one partway through a move, and retires another. To use
the package in your own module, run this there:

    go mod edit -require shardmove@v0.0.0 -replace shardmove=PATH/TO/go

## Use it
```go
package main

import (
	"fmt"
	"log"

	"shardmove"
)

func main() {
	c, err := shardmove.New(shardmove.Settings{MaxSteps: 4, MaxCopiesPerMachine: 2, TolerancePercent: 5})
	check(err)
	defer c.Close()

	check(c.SetShard(shardmove.Shard{ID: 7, Size: 30, Required: 1}))
	check(c.AddMachine(shardmove.Machine{ID: 1, Rack: 1, Capacity: 100},
		shardmove.Holding{Shard: 7, State: shardmove.Complete}))
	check(c.AddMachine(shardmove.Machine{ID: 2, Rack: 2, Capacity: 100}))
	check(c.SetRetiring(1, true))

	for {
		plan, err := c.Plan()
		check(err)
		// A controller whose steps run in the background stops those in plan.Cancel here.
		if len(plan.Start) == 0 {
			return
		}
		for _, step := range plan.Start {
			fmt.Println(step.Action, step.Shard, "on", step.Machine) // Move the real data here.
			check(c.Finish(step.ID, shardmove.Done))
		}
	}
}

func check(err error) {
	if err != nil {
		log.Fatal(err)
	}
}
```
It prints `copy 7 on 2`, `promote 7 on 2` and `drop 7 on 1`. The controller's duties are:

- **Report everything before the first plan:** the shards, and then each machine with its copies.
  Nothing is saved, so after a restart, stop the old steps and report it all again.
- **Call `Plan` after each report, or batch of them,** from one goroutine.
- **Stop the steps in `plan.Cancel` at once.** A drop is canceled when the shard turns out to need
  that copy, and only the controller can keep it from going ahead.
- **`Finish` every step once,** even a canceled one, as `Done`, `Failed` or `Skipped` (untouched).
  It counts against the limits until then.
- **Report a damaged copy with `ReportCopy`,** and any that had already been made from it. The
  library forgets a copy's source once its step is finished.
- **Call `RemoveMachine` when a machine is down,** and `AddMachine` with its copies if it returns.
- **Call `RemoveShard` once you've deleted a shard's copies.** Their room is then free, and its id
  is unknown until `SetShard` makes a new shard of it. It returns `ErrStepRunning` while one of the
  shard's steps is unfinished, even a canceled one. So stop and `Finish` those, delete whatever they
  left, and remove the shard before the next `Plan`, which might order more.
- **Delete a removed shard's old copies from a machine that returns,** before you add it or end its
  maintenance. The library can't tell them from the copies of a new shard with the same id.

`Running`, `Usage`, `Copies`, `Stuck` and `Maintenance` show how the work is going.

## Rebooting machines
`SetMaintenance(id, true)` asks to switch a machine off for a while. It's **waiting** until a plan
lists it in `Cleared`, and only then may you switch it off. It's **away** from then until
`SetMaintenance(id, false)`, whatever else fails. Its copies still count, so they aren't made again.

For a rolling reboot, ask for every machine at once, and the plans say which may be off together.
With each shard once in each of three racks, asking rack by rack reboots a rack at a time.

```go
func rebootAll(c *shardmove.Coordinator, machines []shardmove.MachineID) {
	for _, id := range machines {
		check(c.SetMaintenance(id, true))
	}
	for {
		plan, err := c.Plan()
		check(err)
		if len(plan.Start) == 0 && len(plan.Cleared) == 0 {
			return // Maintenance lists any that couldn't be cleared, and the shards that hold them.
		}
		for _, step := range plan.Start {
			check(c.Finish(step.ID, shardmove.Done)) // Move the real data first.
		}
		if len(plan.Cleared) > 0 {
			fmt.Println("reboot", plan.Cleared) // Switch them off, and wait until they're back.
		}
		for _, id := range plan.Cleared {
			check(c.SetMaintenance(id, false))
		}
	}
}
```

- **Clearing** comes after a plan's steps, and only if no repair is running or possible. In the
  order of asking, a machine is cleared if no step uses it, and each of its shards has just its
  required copies, all complete, at least two, and none away. `HeldBy` lists the shards that don't.
- **No move begins** to a machine that's waiting or away, or for a shard that it holds, but a shard
  that requires 1 leaves a waiting machine as it would a retiring one. Moves already begun carry on,
  and repairs may use a waiting machine.
- **No step uses a machine that's away,** and its shards' spare copies wait. A loss elsewhere is
  still repaired. A shard that only these rules keep from a copy is stuck with `InMaintenance`.
- **No copy is dropped,** in any state, unless another machine that isn't away has all of the
  shard's data. If that leaves a short shard with a copy that has arrived, and can be neither
  promoted nor dropped, the shard is stuck with `InMaintenance`.
- **A drop that's already running is canceled** once that's no longer so. A complete copy's is
  canceled once it would leave fewer complete copies than required on machines that aren't away.
- **If it doesn't come back,** call `RemoveMachine`, which ends its maintenance.
- **After the controller restarts,** add the machines that are off with `Away`, and ask again for
  those that were waiting.

A machine waits for as long as one of its shards is short and can't be repaired, or requires 1 and
has nowhere to go. If every other machine is waiting too, that shard moves once one is back.

## When copies fail
A copy or promote that ends `Failed`, and wasn't canceled, is one failure of its shard. The library
can't know which end is to blame, so the shard remembers it against the target and a copy's source.

- A shard uses a target and a source that have failed least for it. It waits if those are busy, and
  other repairs go ahead. Evening out never sends it to a target that has failed for it.
- After five failures it gets no new copy, and holds up no other work. Its promotes and drops go on.
  If it needs a copy, `Stuck` lists it, as `KeepsFailing` unless there's another reason.
- Its failures are forgotten when one of its promotes is `Done`, or a complete copy of it is
  reported damaged, missing or down. `RetryFailed` forgets every shard's failures and failed drops,
  and changes nothing else.

These rules have limits:
- Each shard learns for itself, so a broken machine may be tried by every shard, and again after
  each is moved. To stop that, report the machine down or retiring.
- A good machine shares the blame for a bad one. A shard can use up its five tries before it reaches
  a route that works, and a passing outage can use them up too. Time alone forgets nothing, so
  call `RetryFailed` once the cause is mended.
- Failures while evening out count too, so they can leave a shard with no tries for a later move off
  a retiring machine.
- A step that's `Skipped` isn't counted, and is ordered again without limit.

## When drops fail
A drop that ends `Failed` leaves a partial copy. If it wasn't canceled, it counts against that copy,
and not toward the shard's five failures.

- After five, no more drops are ordered for the copy. It keeps its space and its rack. Its shard is
  still repaired where it can be, and no other shard's steps wait for the drop.
- `Stuck` lists the shard for as long as it has such a copy, as `DropFails` unless there's another
  reason.
- The count is forgotten when a drop of the copy is `Done`, when the copy is reported again, when
  its machine or shard is removed, and on `RetryFailed`.

These rules have limits too:
- Each copy is counted by itself, so a disk that's read-only gets five drops for every copy on it.
  Those take slots like any other step.
- A passing outage can use up all five, and time alone forgets nothing.
- A retiring machine never empties while its drops fail. Remove it once `Copies` shows that its
  copies are all partial. A full one gets no emptier, so evening out may copy every shard off it.
- If the copy is in the only rack that a repair could use, the shard is stuck with `NoFreeRack`.
- The shard isn't moved, even off a retiring machine, and none of its machines is cleared.
- A drop that's `Skipped` is ordered again without limit, so such drops can still take every slot.

## What's proved, and what's tested
The proofs are about the library's books. They can't show that the controller's reports are true, or
that it stops a canceled step in time.

**No step does harm.** This is proved of every step that a plan leaves running and doesn't cancel
(core/safety.stet):
- A drop of a complete copy leaves at least the required number of complete copies, not counting any
  that are away or are also being dropped. They're on different machines, but may share a rack. The
  two copies of the shard's latest move within a rack count as one.
- Every drop leaves all of the shard's data on another machine that isn't away, though that copy may
  not be promoted yet.
- A copy or a promote is on a machine whose rack has no other copy of that shard, in any state,
  apart from the one that it replaces. A replacement is only ordered for a complete copy, of a shard
  that has all that it requires.
- A copy's machine isn't retiring, and has room for the full size of all that it holds, is receiving
  or is dropping. Its source is up and complete.
- Only a copy that has arrived is promoted.
- Neither its machine nor its source is away.

It's also proved that a shard gets no new copy while it has five failures, that a copy gets no drop
while it has five failed ones, that the running steps, canceled or not, never exceed `MaxSteps`, nor
a machine's copies `MaxCopiesPerMachine`, and that no two share an id or change the same copy.

**Clearing does no harm.** With all the machines that a plan clears switched off, each of their
shards has a complete copy on a machine that isn't away, and is at most one short on those machines.
No running step, canceled or not, uses a machine as it's cleared. It's also proved that no move
begins to a machine in maintenance, or for a shard that has to stay on one, and that no drop of a
complete copy is ordered while any of its shard is away.

**The books follow the reports.** For each report, it's proved when it's refused, and that a refusal
changes nothing. One that's accepted records what it says, leaves the other machines, shards and
copies alone, and cancels just the steps that would now do harm (core/coordinator.stet). So a step
that failed leaves only a partial copy, and so does a copy whose source was reported damaged while
it ran. If the damage is reported after that, the new copy still counts as good. It's proved which
outcomes count as failures or as failed drops, which reports forget them, and that `RetryFailed`
changes nothing else. `SetMaintenance` changes only that machine's maintenance.

**A removed shard is gone.** It's proved that `RemoveShard` leaves the shard unknown, with no
copies, no failures and no space on any machine, and that it changes no running step, nor any other
shard's copies or failures. No step is ever running or ordered for a shard that's unknown.

**A plan does the urgent work first.** A repair is *possible* if its shard has a source and a target
with room, neither of them away. A shard with five failures holds up no other work, so it's left out
of the rules on what goes first. These are proved of `Plan` (shardmove.stet):
- It lists just the steps that it ordered, and cancels just those that a report made harmful.
- If it leaves a repair's copy or promote waiting for nothing but a slot, then every slot is taken,
  and it gave none to a shard that has enough complete copies. A repair may also wait for the
  sources or targets that have failed least for it.
- It begins a move only if no repair is running or possible.
- It begins to even out machines only if no shard is left waiting that could move off a retiring or
  waiting machine, or out of a shared rack. One that has to wait for maintenance doesn't count.
- It clears only waiting machines, and lists just those that it cleared. It clears none while a
  repair is running, possible or ready to promote, and otherwise leaves none waiting that it could
  clear.
- If it leaves nothing running, each shard is right, or is listed by `Stuck`, or has enough complete
  copies and keeps extra ones while one of its machines is away. *Right* means just its required
  copies, all complete, in different racks and on machines that it needn't leave.
- Nor does it then leave any copy partial or unpromoted, unless a rule keeps it. A partial copy may
  be away, or have had five drops fail. An unpromoted one may share its rack with a partial one
  that's away. Either may stay if no other machine that isn't away has all of the data, but an
  unpromoted one only beside a copy that's complete or can't be dropped.
- The call never loops forever.

None of this proves that a repair ever gets its turn.

**The queries show the books.** It's proved that `Stuck` lists just the shards that need another
copy and can't be given one, or have a copy with five failed drops, each with its true reason, and
that `Copies` lists just a shard's copies. `Usage` is proved to give the right bytes, and to show no
copies just when the machine has none. `Maintenance` is proved to list just the machines that are
waiting or away, and just the shards that hold each waiting one.

**Only tested:**
- That the work as a whole ends, however many copies, promotes and drops fail.
- That machines are evened out at all, even an overfilled one, and that the tolerance is kept.
- Which shard, source, target or spare copy is chosen. That includes the order among repairs, the
  preference for machines that have failed least and for a free rack, and that a short shard's own
  drops come first. Another shard's drop waits its turn, even if a repair needs the room.
- That evening out avoids a target that has failed, and that neither a move within a rack nor a
  shard that keeps failing holds it up.
- That a move doesn't take room that the steps under way are clearing for a more urgent shard, nor
  wait for room that's held by a copy that can't be dropped.
- That machines are cleared in the order of asking, and that copies that are away don't count in the
  order among repairs.
- That progress reports change no plan.
- Which error a refusal gives, the order of the lists, that `Stuck` lists no shard twice, `Running`,
  and the exact count in `Usage`.
- How long planning takes.
- The Go package, including calls from several goroutines at once.

tests/world.tests plays random failures of copies, promotes and drops, both passing and lasting, and
random maintenance and removals, against its own record of the disks.

**Checked at run time:** indexes, lookups and sums. A failed check, like a lack of memory, closes
the Coordinator with `ErrAborted`. The proofs of what a call does cover only the calls that don't
end so.

## Speed
A plan takes its work from indexes that the reports keep up to date, so planning a whole job takes
time roughly in proportion to its steps. A machine that fails its steps adds steps, but each costs
about the same. A plan does look at every machine.

With a million shards and `MaxSteps` of 16, the library took 500 to 900 MB, and 5 s to be told of
them. Most plans took under 2 ms. These are the times for whole jobs, with their reports:

| Job | Machines | Time |
|---|---|---|
| Repair a lost machine | 12 | 2 s |
| Fill a new machine | 12 | 5 s |
| Lower every shard's required count | 1,000 | 5 s |
| Retire a rack of 40 | 1,000 | 8 s |
| Remove 100,000 shards | 1,000 | 0.2 s |

Some calls cost more:
- A plan looks at all of a machine's shards the first time that it tries to relieve that machine,
  which took 160 ms for 250,000. The first to find that nothing can move took about a second, and
  the first to find that no shard can be repaired about 2 s. Later plans don't repeat that.
- Adding, removing or retiring a machine, or changing its maintenance, takes up to about 1 ms for
  every 1,000 copies on it.
- With all 1,000 machines waiting, a plan and its reports took about 150 ms, and `Maintenance` about
  2 s, as it looks at every copy on them.
- Shards that have to wait are passed over in groups, by the racks and machines that they wait for.
  There are at most 10,000 groups, and shards that fit none are passed over one by one.
- Keep `MaxSteps` small: a plan of repairs slows with its square, to about a second for 2,000 steps.

To measure it, run these in go/:

    go test -v -run Large -shards 1000000
    go test -v -run 'Quickly|Grows|Slows'

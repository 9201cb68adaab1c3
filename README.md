# shardmove

shardmove is a library for a Go controller that keeps data spread evenly across storage machines.
The data is divided into shards, and each shard requires some number of copies, in different racks.

Your controller reports its machines and shards, and asks for a plan. The library answers with a few
steps at a time, each of which copies a shard, promotes a copy that has arrived, or drops one. It
repairs missing copies first, then empties retiring machines, and then relieves the fullest. When a
machine fails, it cancels the steps that are no longer safe, and plans again. Your controller moves
the actual data, and decides when a machine is down.

Before you rely on it, read [the controller's duties](#the-controllers-duties) and
[the known limits](#known-limits). NOTES.md has the detailed rules.

## Run it
You need Stet, Go 1.22 or later, and a C compiler. These commands build the library and run a demo,
which adds a machine, loses one partway through a move, and retires another:

    stet release shardmove.stet --lib c -o go/lib
    cd go && go run ./demo

To use the package in your own module, run this there:

    go mod edit -require shardmove@v0.0.0 -replace shardmove=PATH/TO/go

This program retires a machine that holds one shard:

```go
package main

import (
	"fmt"
	"log"

	"shardmove"
)

func main() {
	c, err := shardmove.New(shardmove.Settings{MaxSteps: 4, MaxCopiesPerMachine: 2, TolerancePercent: 5})
	check(err)
	defer c.Close()

	check(c.SetShard(shardmove.Shard{ID: 7, Size: 30, Required: 1}))
	check(c.AddMachine(shardmove.Machine{ID: 1, Rack: 1, Capacity: 100},
		shardmove.Holding{Shard: 7, State: shardmove.Complete}))
	check(c.AddMachine(shardmove.Machine{ID: 2, Rack: 2, Capacity: 100}))
	check(c.SetRetiring(1, true))

	for {
		plan, err := c.Plan()
		check(err)
		// A controller whose steps run in the background stops those in plan.Cancel here.
		if len(plan.Start) == 0 {
			return
		}
		for _, step := range plan.Start {
			fmt.Println(step.Action, step.Shard, "on", step.Machine) // Move the real data here.
			check(c.Finish(step.ID, shardmove.Done))
		}
	}
}

func check(err error) {
	if err != nil {
		log.Fatal(err)
	}
}
```

It prints:

    copy 7 on 2
    promote 7 on 2
    drop 7 on 1

`Running`, `Usage`, `Copies` and `Maintenance` show how the work is going. `Stuck` lists the shards
that no plan can help, and says why.

To switch a machine off for a while, call `SetMaintenance(id, true)`. The machine is then *waiting*,
until a plan lists it in `Cleared`. From then it's *away*, and its copies aren't made again
elsewhere. Call `SetMaintenance(id, false)` once it's back. For a rolling reboot, you can ask for
many machines at once, and the plans say which may be off together.

## What's proved, and what's only tested
The proofs are about the library's own records. They can't show that your reports are true, or that
you stop a canceled step in time. These things are proved:

- **No step does harm,** if a plan leaves it running and doesn't cancel it. A drop of a complete
  copy leaves the required number on machines that aren't away, though some may share a rack. Any
  drop leaves all of the data on such a machine. A copy is made from a complete one, fits on its
  target, and shares a rack only with a copy that it replaces. Only a copy that has arrived is
  promoted, and no such step uses a machine that's away.
- **The limits are kept.** The running steps never exceed `MaxSteps`, nor a machine's copies
  `MaxCopiesPerMachine`. A shard gets no new copy while it has five failed copies or promotes on
  record, and a copy gets no drop while it has five failed drops.
- **Clearing does no harm.** No step is using a machine as it's cleared. Each of its shards keeps a
  complete copy on the machines that aren't away, and is at most one short there.
- **The records follow the reports.** A report that's refused changes nothing. One that's accepted
  records what it says, and cancels just the steps that would now do harm. A shard that you remove
  leaves no copies, failures or used space behind, and gets no more steps.
- **Urgent work goes first.** While a repair needs only a free slot, none goes to a shard that has
  enough complete copies. No move begins, and no machine is cleared, while a repair is running, or
  has a source and a target with room that aren't away. Evening out doesn't begin while a shard is
  left waiting that could move off a retiring or waiting machine, or out of a shared rack. A shard
  with five failures is left out of this order.
- **No work is forgotten.** When a plan leaves nothing running, each shard has just its required
  copies, complete, in different racks and on machines that it needn't leave. Or else `Stuck`
  lists it, or it keeps extra copies until a machine is back. `Plan` never loops forever.
- **The queries are right.** `Stuck` lists just the shards that need a copy and can't be given one,
  or have one that can't be dropped, each with its true reason. `Copies`, `Maintenance` and the
  bytes in `Usage` match the records.

These things are only tested, many of them on random clusters that fail at random:

- The work as a whole ends, however many steps fail, and each repair gets its turn.
- Machines are evened out at all, even an overfilled one, and the tolerance is kept.
- Plans choose the right shard, source, target and spare copy, where several would be safe.
- A move leaves the room that the steps under way are clearing for a more urgent shard.
- Machines are cleared in the order of asking, and progress reports change no plan.
- Each refusal gives the right error, and the lists are in order and have no repeats.
- `Running` and the count of copies in `Usage` are right.
- Planning is quick.
- The Go package works, even when several goroutines call it at once.

Indexes, lookups and sums are checked as the library runs. A failed check, like a lack of memory,
closes the Coordinator with `ErrAborted`. The proofs cover only the calls that don't end that way.

## The controller's duties
- **Report everything before the first plan:** the shards, and then each machine with its copies.
  Nothing is saved, so after a restart, stop the old steps and report it all again. Add the machines
  that are off with `Away`, and ask again for those that were waiting.
- **Call `Plan` after each report, or batch of them,** from one goroutine.
- **Stop the steps in `plan.Cancel` at once.** A drop is canceled when the shard turns out to need
  that copy, and only you can keep it from going ahead.
- **`Finish` every step once,** even a canceled one, as `Done`, `Failed` or `Skipped` (untouched).
  It counts against the limits until then.
- **Report a damaged copy with `ReportCopy`,** and any that had already been made from it. The
  library forgets a copy's source once its step is finished.
- **Call `RemoveMachine` when a machine is down,** even one that's away, and `AddMachine` with its
  copies if it returns.
- **Keep a waiting machine on** until a plan clears it.
- **Call `RetryFailed` once you've mended what made steps fail.** A passing outage can use up all
  five tries of a copy or a drop, and time alone forgets nothing.
- **Call `RemoveShard` once you've deleted a shard's copies.** It returns `ErrStepRunning` while one
  of the shard's steps is unfinished, even a canceled one. So stop and `Finish` those, delete
  whatever they left, and remove the shard before the next `Plan`, which might order more.
- **Delete a removed shard's old copies from a machine that returns,** before you add it or end its
  maintenance. The library can't tell them from the copies of a new shard with the same id.

## Known limits
### Moves and repairs
- A tolerance of 0, which is Go's default, can move a shard over and over. In one test it moved
  twice the bytes that a tolerance of 1 did, and one shard 101 times.
- A short shard, which has fewer complete copies than it requires, can't leave a retiring machine.
- A lesser repair can take the last room while a more urgent one waits for its source, and no move
  clears room for a repair.

### Maintenance
- Asking for every machine at once may clear none if they hold shards that require 1, or may stall
  partway. Ask for one at a time then.
- A machine waits for as long as one of its shards is short and can't be repaired, or requires 1 and
  has nowhere to go. `Maintenance` lists those shards in `HeldBy`.

### Copies that fail
- Each shard learns for itself, so a broken machine may be tried by every shard, and again after
  each is moved. To stop that, report the machine as down or retiring.
- A good machine shares the blame for a bad one, so a shard can use up its five tries before it
  reaches a route that works.
- After `RetryFailed`, a shard tries the same targets in the same order, so retire or remove the
  broken ones first.
- Failures while evening out count too, so they can leave a shard with no tries for a later move off
  a retiring machine.
- A step that's `Skipped` isn't counted, and is ordered again without limit. Such steps can take
  every slot.

### Drops that fail
- Each copy is counted by itself, so a disk that's read-only gets five drops for every copy on it.
  Those take slots like any other step.
- A retiring machine never empties while its drops fail. Remove it once `Copies` shows that its
  copies are all partial. A full one gets no emptier, so evening out may copy every shard off it.
- A target that fails both copies and drops can stall a retirement or a reboot, until you remove it.
  If a copy that can't be dropped is in the only rack that a repair could use, the shard is stuck
  with `NoFreeRack`.

### Speed
Planning a whole job takes time roughly in proportion to its steps, though each plan looks at every
machine. With a million shards and `MaxSteps` of 16, the library took 500 to 900 MB, and 5 s to be
told of them. Most plans took under 2 ms. These are the times for whole jobs, with their reports:

| Job | Machines | Time |
|---|---|---|
| Repair a lost machine | 12 | 2 s |
| Fill a new machine | 12 | 5 s |
| Lower every shard's required count | 1,000 | 5 s |
| Retire a rack of 40 | 1,000 | 8 s |
| Remove 100,000 shards | 1,000 | 0.2 s |

Some calls cost more:
- The first plan that tries to relieve a machine looks at all of its shards, which took 160 ms for
  250,000. The first to find that nothing can move, or be repaired, took 1 to 2 s.
- Adding, removing or retiring a machine, or changing its maintenance, takes up to about 1 ms for
  every 1,000 copies on it.
- With all 1,000 machines waiting, a plan and its reports took about 150 ms, and `Maintenance` about
  2 s.
- Plans slow down once shards are waiting for more than 10,000 different sets of racks and machines.
- Keep `MaxSteps` small. A plan of repairs slows with its square, to about a second for 2,000 steps.

To measure it, run these in go/:

    go test -v -run Large -shards 1000000
    go test -v -run 'Quickly|Grows|Slows'

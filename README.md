# shardmove

A library for a Go controller that evens out data across storage machines. The controller reports
machines, racks, shards and progress. The library answers with a few copy, promote and drop steps at
a time: first to repair missing copies, then to empty retiring machines, and then to relieve the
fullest. When a machine fails, it cancels the steps that are no longer safe, and plans again.

A copy never moves within its rack, so **moving a shard takes a rack that it isn't in yet.** With
three copies on three racks, only repairs are possible. NOTES.md has that and the other details.

## Build it and run the demo
You need Stet, Go 1.22 or later, and a C compiler.

    stet release shardmove.stet --lib c -o go/lib
    cd go && go run ./demo

The demo, in go/demo, adds a machine, loses one partway through a move, and retires another. To use
the package in your own module, run this there:

    go mod edit -require shardmove@v0.0.0 -replace shardmove=PATH/TO/go

## Use it
```go
package main

import (
	"fmt"
	"log"

	"shardmove"
)

func main() {
	c, err := shardmove.New(shardmove.Settings{MaxSteps: 4, MaxCopiesPerMachine: 2, TolerancePercent: 5})
	check(err)
	defer c.Close()

	check(c.SetShard(shardmove.Shard{ID: 7, Size: 30, Required: 1}))
	check(c.AddMachine(shardmove.Machine{ID: 1, Rack: 1, Capacity: 100},
		shardmove.Holding{Shard: 7, State: shardmove.Complete}))
	check(c.AddMachine(shardmove.Machine{ID: 2, Rack: 2, Capacity: 100}))
	check(c.SetRetiring(1, true))

	for {
		plan, err := c.Plan()
		check(err)
		// A controller whose steps run in the background stops those in plan.Cancel here.
		if len(plan.Start) == 0 {
			return
		}
		for _, step := range plan.Start {
			fmt.Println(step.Action, step.Shard, "on", step.Machine) // Move the real data here.
			check(c.Finish(step.ID, shardmove.Done))
		}
	}
}

func check(err error) {
	if err != nil {
		log.Fatal(err)
	}
}
```
It prints `copy 7 on 2`, `promote 7 on 2` and `drop 7 on 1`. The controller's duties are:

- **Report everything before the first plan:** the shards, and then each machine with its copies.
  Nothing is saved, so after a restart, stop the old steps and report it all again.
- **Call `Plan` after each report, or batch of them,** from one goroutine.
- **Stop the steps in `plan.Cancel` at once.** A drop is canceled when the shard turns out to need
  that copy, and only the controller can keep it from going ahead.
- **`Finish` every step once,** even a canceled one, as `Done`, `Failed` or `Skipped` (untouched).
  It counts against the limits until then.
- **Call `RemoveMachine` when a machine is down,** and `AddMachine` with its copies if it returns.

`Running`, `Usage`, `Copies` and `Stuck` show how the work is going.

## What's proved, and what's tested
These are proved of the library's books, for every step that a plan leaves running and doesn't
cancel (core/safety.stet):
- A drop of a complete copy leaves at least the required number of complete copies, on different
  machines, and not counting any that are also being dropped.
- A copy or a promote is on a machine whose rack has no other copy of that shard, in any state.
- A copy's machine has room for the full size of all that it holds, is receiving or is dropping.

It's also proved that the running steps never exceed `MaxSteps`, nor a machine's copies
`MaxCopiesPerMachine`.

The rest is only tested: that the books follow the controller's reports, that repairs come first,
that the work ends with the cluster even or the stuck shards listed, that a partial copy is kept if
it's all that's left, and the Go package. tests/world.tests plays random failures against its own
record of the disks. Indexes and sums are checked at run time, and a failed check, like a lack of
memory, closes the Coordinator with `ErrAborted`.

With 1,000 machines and a million shards, it took about 700 MB. A plan of 16 steps took 1 to 10 ms,
or 50 ms after a rack was lost. The slowest, at about a second, searches a cluster where nothing can
move. To measure it, run `go test -v -run Large -shards 1000000` in go/.

package shardmove

import (
	"testing"
	"time"
)

// A hardware says how many ticks a step takes, and how it ends.
type hardware func(Step) (ticks int, outcome Outcome)

func sound(Step) (int, Outcome) { return 1, Done }

// timeWork plans once in each tick in which a step has ended, until the work ends or the limit has
// passed. It returns how many steps there were, and how long that took.
func timeWork(c *Coordinator, carryOut hardware, limit time.Duration) (steps int, took time.Duration) {
	type ending struct {
		id      StepID
		outcome Outcome
	}
	endings := map[int][]ending{}
	start := time.Now()
	for now := 0; time.Since(start) < limit; {
		for _, step := range get(c.Plan()).Start {
			ticks, outcome := carryOut(step)
			endings[now+ticks] = append(endings[now+ticks], ending{step.ID, outcome})
			steps++
		}
		if len(endings) == 0 {
			break
		}
		for now++; endings[now] == nil; now++ {
		}
		for _, each := range endings[now] {
			must(c.Finish(each.id, each.outcome))
		}
		delete(endings, now)
	}
	return steps, time.Since(start)
}

// A busy computer can slow any one run, so a comparison of times only fails if it does so each time.
func expectOnce(t *testing.T, isQuickEnough func() bool) {
	t.Helper()
	for range 3 {
		if isQuickEnough() {
			return
		}
	}
	t.Error("planning took too long")
}

func setRequired(c cluster, required int) {
	for id, size := range c.sizes {
		must(c.SetShard(Shard{ShardID(id), size, required}))
	}
}

func loseMachine(c cluster)   { must(c.RemoveMachine(0)) }
func lowerRequired(c cluster) { setRequired(c, 2) }

func retireRack(c cluster) {
	for id := 0; id < c.machines; id += c.racks {
		must(c.SetRetiring(MachineID(id), true))
	}
}

func addMachine(c cluster) {
	must(c.AddMachine(Machine{ID: MachineID(c.machines), Capacity: get(c.Usage(1)).Capacity}))
}

func TestBigJobsArePlannedQuickly(t *testing.T) {
	const limit = 10 * time.Second
	for _, job := range []struct {
		name                               string
		racks, machines, shards, tolerance int
		begin                              func(cluster)
	}{
		{"lose a machine", 6, 12, 200_000, 100, loseMachine},
		{"lower the required count", 25, 1000, 100_000, 100, lowerRequired},
		{"retire a rack", 25, 1000, 200_000, 100, retireRack},
		{"fill a new machine", 6, 12, 80_000, 5, addMachine},
	} {
		t.Run(job.name, func(t *testing.T) {
			timeFor := func(shards int) time.Duration {
				c := buildCluster(t, Settings{16, 4, job.tolerance}, job.racks, job.machines, shards)
				defer c.Close()
				job.begin(c)
				steps, took := timeWork(c.Coordinator, sound, limit)
				t.Logf("%d shards: %d steps in %v", shards, steps, took)
				if took >= limit {
					t.Fatal("the work hasn't ended")
				}
				expect(t, get(c.Stuck()), nil)
				return took
			}
			expectOnce(t, func() bool { return timeFor(job.shards) <= 3*timeFor(job.shards/2) })
		})
	}
}

package shardmove

import (
	"flag"
	"math/rand"
	"slices"
	"sync"
	"testing"
	"time"
)

// The exact counts of steps assume that a shard is small beside a machine, so only raise this.
var shardCount = flag.Int("shards", 50_000, "how many shards the large clusters have")

const gigabyte = 1 << 30

// A cluster is a test's Coordinator, and what it has been told.
type cluster struct {
	*Coordinator
	t               *testing.T
	racks, machines int
	sizes           []int64 // By shard.
}

func emptyCluster(t *testing.T, settings Settings) cluster {
	c := cluster{Coordinator: get(New(settings)), t: t}
	t.Cleanup(c.Close)
	return c
}

// build makes a cluster that's about half full, with three copies of each shard. A machine's rack is
// its id modulo the number of racks.
func build(t *testing.T, settings Settings, racks, machines, shards int) cluster {
	c := emptyCluster(t, settings)
	c.racks, c.machines, c.sizes = racks, machines, make([]int64, shards)
	random := rand.New(rand.NewSource(1))
	holdings := make([][]Holding, machines)
	for id := range shards {
		c.sizes[id] = gigabyte/2 + random.Int63n(gigabyte)
		must(c.SetShard(Shard{ShardID(id), c.sizes[id], 3}))
		for _, rack := range random.Perm(racks)[:3] {
			machine := rack + racks*random.Intn(machines/racks)
			holdings[machine] = append(holdings[machine], Holding{ShardID(id), Complete})
		}
	}
	capacity := int64(shards) * 6 * gigabyte / int64(machines)
	for id := range machines {
		machine := Machine{ID: MachineID(id), Rack: RackID(id % racks), Capacity: capacity}
		must(c.AddMachine(machine, holdings[id]...))
	}
	return c
}

func expectThreeRacksEach(t *testing.T, c cluster, shards int) {
	t.Helper()
	for id := range shards {
		replicas := get(c.Copies(ShardID(id)))
		racks := map[RackID]bool{}
		for _, replica := range replicas {
			racks[replica.Rack] = true
			expect(t, replica.State, Complete)
		}
		expect(t, [2]int{len(replicas), len(racks)}, [2]int{3, 3})
	}
}

// A hardware says how many ticks a step takes, and how it ends.
type hardware func(Step) (ticks int, outcome Outcome)

func sound(Step) (int, Outcome) { return 1, Done }

// failing makes the steps that it picks fail at once. Any other copy takes this many ticks.
func failing(fails func(Step) bool, copyTicks int) hardware {
	return func(step Step) (int, Outcome) {
		if fails(step) {
			return 1, Failed
		}
		if step.Action == Copy {
			return copyTicks, Done
		}
		return 1, Done
	}
}

func copiesTo(machine MachineID) func(Step) bool {
	return func(step Step) bool { return step.Action == Copy && step.Machine == machine }
}

// A tally says how far the work has come.
type tally struct {
	plans, steps int
	took         time.Duration
	latest       Plan
}

// A stop is asked after each plan whether to leave the rest of the work undone.
type stop func(tally) bool

func afterPlans(count int) stop          { return func(done tally) bool { return done.plans >= count } }
func afterTime(limit time.Duration) stop { return func(done tally) bool { return done.took >= limit } }

var toTheEnd = afterPlans(1_000_000)

// work plans once in each tick in which a step has ended, until the work ends or has to stop.
func (c cluster) work(what string, carryOut hardware, mustStop stop) (done tally) {
	c.t.Helper()
	type ending struct {
		id      StepID
		outcome Outcome
	}
	endings := map[int][]ending{}
	start := time.Now()
	for now, isOver := 0, false; !isOver; {
		plan := get(c.Plan())
		for _, step := range plan.Start {
			ticks, outcome := carryOut(step)
			endings[now+ticks] = append(endings[now+ticks], ending{step.ID, outcome})
		}
		isIdle := len(endings) == 0
		for !isIdle && endings[now] == nil {
			now++
		}
		for _, each := range endings[now] {
			must(c.Finish(each.id, each.outcome))
		}
		delete(endings, now)
		done = tally{done.plans + 1, done.steps + len(plan.Start), time.Since(start), plan}
		isOver = mustStop(done) || isIdle
	}
	c.t.Logf("%s: %d steps and %d plans in %v", what, done.steps, done.plans, done.took)
	return done
}

func TestLargeCluster(t *testing.T) {
	c := build(t, Settings{16, 4, 5}, 25, 1000, *shardCount)
	c.work("even out", sound, toTheEnd)
	expect(t, c.work("idle", sound, afterPlans(1)).steps, 0)

	neighbor := get(c.Usage(0))
	must(c.AddMachine(Machine{ID: 1000, Capacity: neighbor.Capacity}))
	steps := c.work("add a machine", sound, toTheEnd).steps
	added := get(c.Usage(1000))
	expect(t, steps, 3*added.Copies)
	expect(t, added.Used > added.Capacity*45/100, true)

	lost := get(c.Usage(1)).Copies
	must(c.RemoveMachine(1))
	expect(t, c.work("lose a machine", sound, toTheEnd).steps, 2*lost)

	must(c.SetRetiring(2, true))
	c.work("retire a machine", sound, toTheEnd)
	expect(t, get(c.Usage(2)).Copies, 0)
	expectThreeRacksEach(t, c, *shardCount)

	must(c.SetMaintenance(4, true))
	expect(t, get(c.Plan()).Cleared, []MachineID{4})
	must(c.SetMaintenance(5, true))
	must(c.AddMachine(Machine{ID: 1001, Capacity: neighbor.Capacity}))
	c.work("add a machine during maintenance", sound, toTheEnd)
	expect(t, get(c.Usage(1001)).Used > neighbor.Capacity*45/100, true)
	must(c.SetMaintenance(4, false))
	must(c.SetMaintenance(5, false))

	for id := MachineID(3); id < 1000; id += 25 {
		must(c.RemoveMachine(id))
	}
	expect(t, c.work("lose a rack", sound, afterPlans(20)).steps, 20*16)
}

// Every machine is asked for at once, and one that's waiting is lost along the way.
func TestLargeClusterIsRebooted(t *testing.T) {
	const machines = 1000
	c := build(t, Settings{16, 4, 100}, 25, machines, *shardCount)
	for id := range MachineID(machines) {
		must(c.SetMaintenance(id, true))
	}
	start := time.Now()
	expect(t, len(get(c.Maintenance())), machines)
	t.Logf("list them all: %v", time.Since(start))

	lost := get(c.Usage(1)).Copies
	must(c.RemoveMachine(1))
	c.work("repair it first", sound, func(done tally) bool {
		expect(t, len(done.latest.Start) > 0 && len(done.latest.Cleared) == 0, true)
		return done.steps >= 2*lost
	})

	start, plans := time.Now(), 0
	for left := machines - 1; left > 0; plans++ {
		plan := get(c.Plan())
		expect(t, len(plan.Start) == 0 && len(plan.Cleared) > 0, true)
		for _, id := range plan.Cleared {
			must(c.SetMaintenance(id, false))
		}
		left -= len(plan.Cleared)
	}
	t.Logf("reboot them all: %d plans, %v each", plans, time.Since(start)/time.Duration(plans))
	expect(t, get(c.Maintenance()), nil)
	expectThreeRacksEach(t, c, *shardCount)
}

// With a copy in every rack, a shard can only move within one.
func TestLargeClusterWithNoFreeRack(t *testing.T) {
	c := build(t, Settings{16, 4, 5}, 3, 999, *shardCount)
	c.work("even out", sound, toTheEnd)

	capacity := get(c.Usage(0)).Capacity
	must(c.AddMachine(Machine{ID: 999, Capacity: capacity}))
	steps := c.work("add a machine", sound, toTheEnd).steps
	added := get(c.Usage(999))
	expect(t, steps, 3*added.Copies)
	expect(t, added.Used > added.Capacity*45/100, true)

	must(c.SetRetiring(999, true))
	expect(t, c.work("retire a machine", sound, toTheEnd).steps, steps)
	must(c.RemoveMachine(999))
	c.work("even out again", sound, toTheEnd)
	expectThreeRacksEach(t, c, *shardCount)

	// One rack becomes the emptiest by far, and no shard can use it. So a plan has to search the rest.
	for id := MachineID(0); id < 999; id += 3 {
		must(c.SetCapacity(id, 2*capacity))
	}
	expect(t, c.work("nothing can move", sound, afterPlans(1)).steps, 0)
	for id := MachineID(0); id < 999; id += 3 {
		must(c.RemoveMachine(id))
	}
	expect(t, c.work("nothing can be repaired", sound, afterPlans(1)).steps, 0)
	expect(t, len(get(c.Stuck())), *shardCount)
}

// Each rack gets a new machine, and an old one retires. The new one beside it fails every copy.
func TestLargeClusterWithAFailingMachine(t *testing.T) {
	const shards, capacity, retiring, broken = 2000, 3600, 0, 24
	c := emptyCluster(t, Settings{16, 2, 5})
	for id := range 27 {
		must(c.AddMachine(Machine{ID: MachineID(id), Rack: RackID(id % 3), Capacity: capacity}))
	}
	for id := range shards {
		must(c.SetShard(Shard{ShardID(id), 10, 3}))
		for rack := range 3 {
			must(c.ReportCopy(MachineID(id%8*3+rack), Holding{ShardID(id), Complete}))
		}
	}
	must(c.SetRetiring(retiring, true))

	done := c.work("retire and even out", failing(copiesTo(broken), 1), afterPlans(100_001))
	expect(t, done.latest.Start, nil)
	expect(t, get(c.Usage(retiring)).Copies, 0)
	expect(t, get(c.Stuck()), nil)
	expectThreeRacksEach(t, c, shards)
	for _, added := range []MachineID{25, 26} {
		for id := added % 3; id < added; id += 3 {
			expect(t, get(c.Usage(id)).Used-get(c.Usage(added)).Used <= capacity*6/100, true)
		}
	}
}

// A report costs what its machine holds, and not what the whole cluster does. So making one for
// every machine takes no longer than building the cluster did, give or take a wide margin.
func TestLargeClusterTakesReportsQuickly(t *testing.T) {
	const machines = 10_000
	start := time.Now()
	c := build(t, Settings{16, 4, 5}, 25, machines, *shardCount)
	limit := 10 * time.Since(start)

	forEachMachine := func(what string, report func(MachineID) error) {
		start := time.Now()
		for id := range MachineID(machines) {
			must(report(id))
		}
		if took := time.Since(start); took > limit {
			t.Errorf("%s took %v, and the limit is %v", what, took, limit)
		}
	}
	forEachMachine("SetCapacity", func(id MachineID) error { return c.SetCapacity(id, gigabyte) })
	forEachMachine("SetRetiring", func(id MachineID) error { return c.SetRetiring(id, true) })
	forEachMachine("SetMaintenance", func(id MachineID) error { return c.SetMaintenance(id, true) })
	forEachMachine("ReportCopy", func(id MachineID) error { return c.ReportCopy(id, Holding{0, Missing}) })
	forEachMachine("RemoveMachine", c.RemoveMachine)
}

// A tenth of the shards expire while a lost machine's are being repaired. Removing one costs about
// what adding it did, so the batch takes less time than building the cluster.
func TestLargeClusterForgetsShardsQuickly(t *testing.T) {
	const machines = 1000
	start := time.Now()
	c := build(t, Settings{16, 4, 100}, 25, machines, *shardCount)
	limit := 2 * time.Since(start)
	must(c.RemoveMachine(0))
	steps := get(c.Plan()).Start
	kept := *shardCount * 9 / 10

	start = time.Now()
	var refused []ShardID
	for id := ShardID(kept); id < ShardID(*shardCount); id++ {
		if err := c.RemoveShard(id); err != nil {
			expect(t, err, ErrStepRunning)
			refused = append(refused, id)
		}
	}
	took := time.Since(start)
	t.Logf("remove %d shards: %v", *shardCount-kept, took)
	expect(t, took < limit, true)

	var busy []ShardID
	for _, step := range steps {
		must(c.Finish(step.ID, Done))
		if step.Shard >= ShardID(kept) {
			busy = append(busy, step.Shard)
		}
	}
	slices.Sort(busy)
	expect(t, refused, busy)
	for _, id := range refused {
		must(c.RemoveShard(id))
	}

	c.work("repair the rest", sound, toTheEnd)
	expect(t, get(c.Stuck()), nil)
	expectThreeRacksEach(t, c, kept)
	copies := 0
	for id := MachineID(1); id < machines; id++ {
		copies += get(c.Usage(id)).Copies
	}
	expect(t, copies, 3*kept)
}

// Each step reports from a goroutine of its own, while others retire and remove machines.
func TestConcurrentReports(t *testing.T) {
	const shards = 300
	c := build(t, Settings{8, 2, 2}, 6, 18, shards)
	var workers sync.WaitGroup
	spawn := func(run func()) {
		workers.Add(1)
		go func() { defer workers.Done(); run() }()
	}

	var upsets sync.WaitGroup
	upsets.Add(2)
	upset := func() {
		go func() { defer upsets.Done(); must(c.RemoveMachine(0)) }()
		go func() { defer upsets.Done(); must(c.SetRetiring(1, true)) }()
	}
	dispatch := func() bool {
		plan := get(c.Plan())
		for _, step := range plan.Start {
			spawn(func() {
				must(c.ReportProgress(step.ID, 1))
				if running := get(c.Running()); len(running) > 8 {
					t.Errorf("%d steps are running", len(running))
				}
				must(c.Finish(step.ID, Done))
			})
		}
		return len(plan.Start) > 0
	}

	dispatch()
	upset()
	for range 100 {
		dispatch()
	}
	upsets.Wait()
	for workers.Wait(); dispatch(); workers.Wait() {
	}

	expectThreeRacksEach(t, c, shards)
	expect(t, get(c.Usage(1)).Copies, 0)
}

// Each shard is removed by a goroutine of its own, while the plans are emptying a machine.
func TestConcurrentRemovals(t *testing.T) {
	const shards, kept = 300, 150
	c := build(t, Settings{8, 2, 2}, 6, 18, shards)
	must(c.SetRetiring(1, true))
	var removers sync.WaitGroup
	errs := make([]error, shards)
	for id := ShardID(kept); id < shards; id++ {
		removers.Add(1)
		go func() { defer removers.Done(); errs[id] = c.RemoveShard(id) }()
		c.work("race a removal", sound, afterPlans(1))
	}
	removers.Wait()

	for id := ShardID(kept); id < shards; id++ {
		if errs[id] != nil {
			expect(t, errs[id], ErrStepRunning)
			must(c.RemoveShard(id))
		}
		expect(t, errorOf(c.Copies(id)), ErrUnknownShard)
	}
	c.work("empty the machine", sound, toTheEnd)
	expectThreeRacksEach(t, c, kept)
	expect(t, get(c.Usage(1)).Copies, 0)
}

// Each shard is once in each rack, so a whole rack may be off at once, and no more.
func TestRollingRebootGoesRackByRack(t *testing.T) {
	c := emptyCluster(t, Settings{4, 2, 5})
	var racks [3][]MachineID
	for id := range MachineID(24) {
		must(c.AddMachine(Machine{ID: id, Rack: RackID(id / 8), Capacity: 3600}))
		racks[id/8] = append(racks[id/8], id)
	}
	for id := range 2000 {
		must(c.SetShard(Shard{ShardID(id), 10, 3}))
		for rack, machines := range racks {
			must(c.ReportCopy(machines[(id+id/8*rack)%8], Holding{ShardID(id), Complete}))
		}
	}
	for id := range MachineID(24) {
		expect(t, get(c.Usage(id)).Copies, 250)
		must(c.SetMaintenance(id, true))
	}

	for _, machines := range racks {
		expect(t, get(c.Plan()), Plan{Cleared: machines})
		expect(t, get(c.Plan()), Plan{})
		for _, id := range machines {
			must(c.SetMaintenance(id, false))
		}
	}
	expect(t, get(c.Plan()), Plan{})
	expect(t, get(c.Maintenance()), nil)
}

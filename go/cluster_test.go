package shardmove

import (
	"flag"
	"math/rand"
	"slices"
	"sync"
	"testing"
	"time"
)

// The exact counts of steps assume that a shard is small beside a machine, so only raise this.
var shardCount = flag.Int("shards", 50_000, "how many shards the large clusters have")

const gigabyte = 1 << 30

// A cluster is a Coordinator, and what it has been told.
type cluster struct {
	*Coordinator
	racks, machines int
	sizes           []int64 // By shard.
}

// buildCluster makes a cluster that's about half full, with three copies of each shard. A machine's
// rack is its id modulo the number of racks.
func buildCluster(t *testing.T, settings Settings, racks, machines, shards int) cluster {
	c := cluster{get(New(settings)), racks, machines, make([]int64, shards)}
	t.Cleanup(c.Close)
	random := rand.New(rand.NewSource(1))
	holdings := make([][]Holding, machines)
	for id := range shards {
		c.sizes[id] = gigabyte/2 + random.Int63n(gigabyte)
		must(c.SetShard(Shard{ShardID(id), c.sizes[id], 3}))
		for _, rack := range random.Perm(racks)[:3] {
			machine := rack + racks*random.Intn(machines/racks)
			holdings[machine] = append(holdings[machine], Holding{ShardID(id), Complete})
		}
	}
	capacity := int64(shards) * 6 * gigabyte / int64(machines)
	for id := range machines {
		machine := Machine{ID: MachineID(id), Rack: RackID(id % racks), Capacity: capacity}
		must(c.AddMachine(machine, holdings[id]...))
	}
	return c
}

func build(t *testing.T, settings Settings, racks, machines, shards int) *Coordinator {
	return buildCluster(t, settings, racks, machines, shards).Coordinator
}

func expectThreeRacksEach(t *testing.T, c *Coordinator, shards int) {
	t.Helper()
	for id := range shards {
		replicas := get(c.Copies(ShardID(id)))
		racks := map[RackID]bool{}
		for _, replica := range replicas {
			racks[replica.Rack] = true
			expect(t, replica.State, Complete)
		}
		expect(t, [2]int{len(replicas), len(racks)}, [2]int{3, 3})
	}
}

// work finishes every step of each plan, for at most this many plans. It returns the steps' count.
func work(t *testing.T, c *Coordinator, what string, maxPlans int) (steps int) {
	t.Helper()
	start, plans := time.Now(), 0
	for plans < maxPlans {
		plan := get(c.Plan())
		plans++
		if len(plan.Start) == 0 {
			break
		}
		for _, step := range plan.Start {
			must(c.Finish(step.ID, Done))
		}
		steps += len(plan.Start)
	}
	t.Logf("%s: %d steps, %d plans, %v each", what, steps, plans, time.Since(start)/time.Duration(plans))
	return steps
}

const toTheEnd = 1_000_000

func TestLargeCluster(t *testing.T) {
	c := build(t, Settings{16, 4, 5}, 25, 1000, *shardCount)
	work(t, c, "even out", toTheEnd)
	expect(t, work(t, c, "idle", 1), 0)

	neighbor := get(c.Usage(0))
	must(c.AddMachine(Machine{ID: 1000, Capacity: neighbor.Capacity}))
	steps := work(t, c, "add a machine", toTheEnd)
	added := get(c.Usage(1000))
	expect(t, steps, 3*added.Copies)
	expect(t, added.Used > added.Capacity*45/100, true)

	lost := get(c.Usage(1)).Copies
	must(c.RemoveMachine(1))
	expect(t, work(t, c, "lose a machine", toTheEnd), 2*lost)

	must(c.SetRetiring(2, true))
	work(t, c, "retire a machine", toTheEnd)
	expect(t, get(c.Usage(2)).Copies, 0)
	expectThreeRacksEach(t, c, *shardCount)

	must(c.SetMaintenance(4, true))
	expect(t, get(c.Plan()).Cleared, []MachineID{4})
	must(c.SetMaintenance(5, true))
	must(c.AddMachine(Machine{ID: 1001, Capacity: neighbor.Capacity}))
	work(t, c, "add a machine during maintenance", toTheEnd)
	expect(t, get(c.Usage(1001)).Used > neighbor.Capacity*45/100, true)
	must(c.SetMaintenance(4, false))
	must(c.SetMaintenance(5, false))

	for id := MachineID(3); id < 1000; id += 25 {
		must(c.RemoveMachine(id))
	}
	expect(t, work(t, c, "lose a rack", 20), 20*16)
}

// Every machine is asked for at once, and one that's waiting is lost along the way.
func TestLargeClusterIsRebooted(t *testing.T) {
	const machines = 1000
	c := build(t, Settings{16, 4, 100}, 25, machines, *shardCount)
	for id := range MachineID(machines) {
		must(c.SetMaintenance(id, true))
	}
	start := time.Now()
	expect(t, len(get(c.Maintenance())), machines)
	t.Logf("list them all: %v", time.Since(start))

	lost := get(c.Usage(1)).Copies
	must(c.RemoveMachine(1))
	for steps := 0; steps < 2*lost; {
		plan := get(c.Plan())
		expect(t, len(plan.Start) > 0 && len(plan.Cleared) == 0, true)
		for _, step := range plan.Start {
			must(c.Finish(step.ID, Done))
		}
		steps += len(plan.Start)
	}

	start, plans := time.Now(), 0
	for left := machines - 1; left > 0; plans++ {
		plan := get(c.Plan())
		expect(t, len(plan.Start) == 0 && len(plan.Cleared) > 0, true)
		for _, id := range plan.Cleared {
			must(c.SetMaintenance(id, false))
		}
		left -= len(plan.Cleared)
	}
	t.Logf("reboot them all: %d plans, %v each", plans, time.Since(start)/time.Duration(plans))
	expect(t, get(c.Maintenance()), nil)
	expectThreeRacksEach(t, c, *shardCount)
}

// With a copy in every rack, a shard can only move within one.
func TestLargeClusterWithNoFreeRack(t *testing.T) {
	c := build(t, Settings{16, 4, 5}, 3, 999, *shardCount)
	work(t, c, "even out", toTheEnd)

	capacity := get(c.Usage(0)).Capacity
	must(c.AddMachine(Machine{ID: 999, Capacity: capacity}))
	steps := work(t, c, "add a machine", toTheEnd)
	added := get(c.Usage(999))
	expect(t, steps, 3*added.Copies)
	expect(t, added.Used > added.Capacity*45/100, true)

	must(c.SetRetiring(999, true))
	expect(t, work(t, c, "retire a machine", toTheEnd), steps)
	must(c.RemoveMachine(999))
	work(t, c, "even out again", toTheEnd)
	expectThreeRacksEach(t, c, *shardCount)

	// One rack becomes the emptiest by far, and no shard can use it. So a plan has to search the rest.
	for id := MachineID(0); id < 999; id += 3 {
		must(c.SetCapacity(id, 2*capacity))
	}
	expect(t, work(t, c, "nothing can move", 1), 0)
	for id := MachineID(0); id < 999; id += 3 {
		must(c.RemoveMachine(id))
	}
	expect(t, work(t, c, "nothing can be repaired", 1), 0)
	expect(t, len(get(c.Stuck())), *shardCount)
}

// Each rack gets a new machine, and an old one retires. The new one beside it fails every copy.
func TestLargeClusterWithAFailingMachine(t *testing.T) {
	const shards, capacity, retiring, failing = 2000, 3600, 0, 24
	c := get(New(Settings{16, 2, 5}))
	t.Cleanup(c.Close)
	for id := range 27 {
		must(c.AddMachine(Machine{ID: MachineID(id), Rack: RackID(id % 3), Capacity: capacity}))
	}
	for id := range shards {
		must(c.SetShard(Shard{ShardID(id), 10, 3}))
		for rack := range 3 {
			must(c.ReportCopy(MachineID(id%8*3+rack), Holding{ShardID(id), Complete}))
		}
	}
	must(c.SetRetiring(retiring, true))

	for plans := 0; ; plans++ {
		steps := get(c.Plan()).Start
		if len(steps) == 0 {
			break
		}
		expect(t, plans < 100_000, true)
		for _, step := range steps {
			outcome := Done
			if step.Action == Copy && step.Machine == failing {
				outcome = Failed
			}
			must(c.Finish(step.ID, outcome))
		}
	}

	expect(t, get(c.Usage(retiring)).Copies, 0)
	expect(t, get(c.Stuck()), nil)
	expectThreeRacksEach(t, c, shards)
	for _, added := range []MachineID{25, 26} {
		for id := added % 3; id < added; id += 3 {
			expect(t, get(c.Usage(id)).Used-get(c.Usage(added)).Used <= capacity*6/100, true)
		}
	}
}

// A report costs what its machine holds, and not what the whole cluster does. So making one for
// every machine takes no longer than building the cluster did, give or take a wide margin.
func TestLargeClusterTakesReportsQuickly(t *testing.T) {
	const machines = 10_000
	start := time.Now()
	c := build(t, Settings{16, 4, 5}, 25, machines, *shardCount)
	limit := 10 * time.Since(start)

	forEachMachine := func(what string, report func(MachineID) error) {
		start := time.Now()
		for id := range MachineID(machines) {
			must(report(id))
		}
		if took := time.Since(start); took > limit {
			t.Errorf("%s took %v, and the limit is %v", what, took, limit)
		}
	}
	forEachMachine("SetCapacity", func(id MachineID) error { return c.SetCapacity(id, gigabyte) })
	forEachMachine("SetRetiring", func(id MachineID) error { return c.SetRetiring(id, true) })
	forEachMachine("SetMaintenance", func(id MachineID) error { return c.SetMaintenance(id, true) })
	forEachMachine("ReportCopy", func(id MachineID) error { return c.ReportCopy(id, Holding{0, Missing}) })
	forEachMachine("RemoveMachine", c.RemoveMachine)
}

// A tenth of the shards expire while a lost machine's are being repaired. Removing one costs about
// what adding it did, so the batch takes less time than building the cluster.
func TestLargeClusterForgetsShardsQuickly(t *testing.T) {
	const machines = 1000
	start := time.Now()
	c := build(t, Settings{16, 4, 100}, 25, machines, *shardCount)
	limit := 2 * time.Since(start)
	must(c.RemoveMachine(0))
	steps := get(c.Plan()).Start
	kept := *shardCount * 9 / 10

	start = time.Now()
	var refused []ShardID
	for id := ShardID(kept); id < ShardID(*shardCount); id++ {
		if err := c.RemoveShard(id); err != nil {
			expect(t, err, ErrStepRunning)
			refused = append(refused, id)
		}
	}
	took := time.Since(start)
	t.Logf("remove %d shards: %v", *shardCount-kept, took)
	expect(t, took < limit, true)

	var busy []ShardID
	for _, step := range steps {
		must(c.Finish(step.ID, Done))
		if step.Shard >= ShardID(kept) {
			busy = append(busy, step.Shard)
		}
	}
	slices.Sort(busy)
	expect(t, refused, busy)
	for _, id := range refused {
		must(c.RemoveShard(id))
	}

	work(t, c, "repair the rest", toTheEnd)
	expect(t, get(c.Stuck()), nil)
	expectThreeRacksEach(t, c, kept)
	copies := 0
	for id := MachineID(1); id < machines; id++ {
		copies += get(c.Usage(id)).Copies
	}
	expect(t, copies, 3*kept)
}

// Each step reports from a goroutine of its own, while others retire and remove machines.
func TestConcurrentReports(t *testing.T) {
	const shards = 300
	c := build(t, Settings{8, 2, 2}, 6, 18, shards)
	var workers sync.WaitGroup
	spawn := func(run func()) {
		workers.Add(1)
		go func() { defer workers.Done(); run() }()
	}

	var upsets sync.WaitGroup
	upsets.Add(2)
	upset := func() {
		go func() { defer upsets.Done(); must(c.RemoveMachine(0)) }()
		go func() { defer upsets.Done(); must(c.SetRetiring(1, true)) }()
	}
	dispatch := func() bool {
		plan := get(c.Plan())
		for _, step := range plan.Start {
			spawn(func() {
				must(c.ReportProgress(step.ID, 1))
				if running := get(c.Running()); len(running) > 8 {
					t.Errorf("%d steps are running", len(running))
				}
				must(c.Finish(step.ID, Done))
			})
		}
		return len(plan.Start) > 0
	}

	dispatch()
	upset()
	for range 100 {
		dispatch()
	}
	upsets.Wait()
	for workers.Wait(); dispatch(); workers.Wait() {
	}

	expectThreeRacksEach(t, c, shards)
	expect(t, get(c.Usage(1)).Copies, 0)
}

// Each shard is removed by a goroutine of its own, while the plans are emptying a machine.
func TestConcurrentRemovals(t *testing.T) {
	const shards, kept = 300, 150
	c := build(t, Settings{8, 2, 2}, 6, 18, shards)
	must(c.SetRetiring(1, true))
	var removers sync.WaitGroup
	errs := make([]error, shards)
	for id := ShardID(kept); id < shards; id++ {
		removers.Add(1)
		go func() { defer removers.Done(); errs[id] = c.RemoveShard(id) }()
		for _, step := range get(c.Plan()).Start {
			must(c.Finish(step.ID, Done))
		}
	}
	removers.Wait()

	for id := ShardID(kept); id < shards; id++ {
		if errs[id] != nil {
			expect(t, errs[id], ErrStepRunning)
			must(c.RemoveShard(id))
		}
		expect(t, errorOf(c.Copies(id)), ErrUnknownShard)
	}
	work(t, c, "empty the machine", toTheEnd)
	expectThreeRacksEach(t, c, kept)
	expect(t, get(c.Usage(1)).Copies, 0)
}

// Each shard is once in each rack, so a whole rack may be off at once, and no more.
func TestRollingRebootGoesRackByRack(t *testing.T) {
	c := get(New(Settings{4, 2, 5}))
	t.Cleanup(c.Close)
	var racks [3][]MachineID
	for id := range MachineID(24) {
		must(c.AddMachine(Machine{ID: id, Rack: RackID(id / 8), Capacity: 3600}))
		racks[id/8] = append(racks[id/8], id)
	}
	for id := range 2000 {
		must(c.SetShard(Shard{ShardID(id), 10, 3}))
		for rack, machines := range racks {
			must(c.ReportCopy(machines[(id+id/8*rack)%8], Holding{ShardID(id), Complete}))
		}
	}
	for id := range MachineID(24) {
		expect(t, get(c.Usage(id)).Copies, 250)
		must(c.SetMaintenance(id, true))
	}

	for _, machines := range racks {
		expect(t, get(c.Plan()), Plan{Cleared: machines})
		expect(t, get(c.Plan()), Plan{})
		for _, id := range machines {
			must(c.SetMaintenance(id, false))
		}
	}
	expect(t, get(c.Plan()), Plan{})
	expect(t, get(c.Maintenance()), nil)
}

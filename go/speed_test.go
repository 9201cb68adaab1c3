//go:build !race

// These tests compare times, which the race detector would distort.

package shardmove

import (
	"flag"
	"fmt"
	"math/rand"
	"testing"
	"time"
)

// A busy computer can slow any one run, so a comparison of times only fails if it does so each time.
func expectOnce(t *testing.T, isQuickEnough func() bool) {
	t.Helper()
	for range 3 {
		if isQuickEnough() {
			return
		}
	}
	t.Error("planning took too long")
}

// expectEndWithin expects the work to end in time, with no shard stuck. It returns how long it took.
func expectEndWithin(t *testing.T, c cluster, carryOut hardware, limit time.Duration) time.Duration {
	t.Helper()
	took := c.work("the job", carryOut, afterTime(limit)).took
	if took >= limit {
		t.Fatal("the work hasn't ended")
	}
	expect(t, get(c.Stuck()), nil)
	return took
}

func setRequired(c cluster, required int) {
	for id, size := range c.sizes {
		must(c.SetShard(Shard{ShardID(id), size, required}))
	}
}

func loseMachine(c cluster)   { must(c.RemoveMachine(0)) }
func lowerRequired(c cluster) { setRequired(c, 2) }

func retireRack(c cluster) {
	for id := 0; id < c.machines; id += c.racks {
		must(c.SetRetiring(MachineID(id), true))
	}
}

func addMachine(c cluster) {
	must(c.AddMachine(Machine{ID: MachineID(c.machines), Capacity: get(c.Usage(1)).Capacity}))
}

func TestBigJobsArePlannedQuickly(t *testing.T) {
	const limit = 10 * time.Second
	for _, job := range []struct {
		name                               string
		racks, machines, shards, tolerance int
		begin                              func(cluster)
	}{
		{"lose a machine", 6, 12, 200_000, 100, loseMachine},
		{"lower the required count", 25, 1000, 100_000, 100, lowerRequired},
		{"retire a rack", 25, 1000, 200_000, 100, retireRack},
		{"fill a new machine", 6, 12, 80_000, 5, addMachine},
	} {
		t.Run(job.name, func(t *testing.T) {
			timeFor := func(shards int) time.Duration {
				c := build(t, Settings{16, 4, job.tolerance}, job.racks, job.machines, shards)
				defer c.Close()
				job.begin(c)
				return expectEndWithin(t, c, sound, limit)
			}
			expectOnce(t, func() bool { return timeFor(job.shards) <= 3*timeFor(job.shards/2) })
		})
	}
}

type change struct {
	name  string
	apply func(cluster)
}

// addShards adds a shard for every four that the cluster was built with.
func addShards(c cluster, first ShardID, size int64, required int, holders ...MachineID) {
	for id := first; id < first+ShardID(len(c.sizes)/4); id++ {
		must(c.SetShard(Shard{id, size, required}))
		for _, machine := range holders {
			must(c.ReportCopy(machine, Holding{id, Complete}))
		}
	}
}

var jobs = []change{
	{"lose a machine", loseMachine},
	{"lose a rack", func(c cluster) {
		for id := 0; id < c.machines; id += c.racks {
			must(c.RemoveMachine(MachineID(id)))
		}
	}},
	{"lower the required count", lowerRequired},
	{"raise the required count", func(c cluster) { setRequired(c, 4) }},
	{"retire a machine", func(c cluster) { must(c.SetRetiring(0, true)) }},
	{"retire a rack", retireRack},
	{"fill a new machine", addMachine},
	{"repair from one source", func(c cluster) { addShards(c, 1<<32, 1, 2, 0) }},
	{"clear a machine of only copies", func(c cluster) {
		addShards(c, 1<<32, 1, 1, 0)
		must(c.SetMaintenance(0, true))
	}},
}

// Each of these leaves many shards that a plan can do nothing for.
var backgrounds = []change{
	{"nothing else", func(cluster) {}},
	{"shards that fit nowhere", func(c cluster) {
		size := 2 * get(c.Usage(1)).Capacity
		must(c.AddMachine(Machine{ID: 1 << 32, Capacity: size * int64(len(c.sizes)/4)}))
		addShards(c, 2<<32, size, 2, 1<<32)
	}},
	{"shards with no free rack", func(c cluster) {
		var holders []MachineID
		for rack := range c.racks {
			holders = append(holders, MachineID(c.machines-1-rack))
		}
		addShards(c, 2<<32, 1, c.racks+1, holders...)
	}},
	{"a machine away", func(c cluster) {
		must(c.SetMaintenance(1, true))
		skip := func(Step) (int, Outcome) { return 1, Skipped }
		done := c.work("clear it", skip, func(done tally) bool { return len(done.latest.Cleared) > 0 })
		expect(c.t, done.latest.Cleared, []MachineID{1})
	}},
	{"a machine waiting", func(c cluster) {
		must(c.SetShard(Shard{2 << 32, 1, c.racks + 1}))
		must(c.ReportCopy(1, Holding{2 << 32, Complete}))
		must(c.SetMaintenance(1, true))
	}},
}

var scenarioCount = flag.Int("scenarios", 18, "how many jobs are drawn to see how their planning grows")

func draw[T any](random *rand.Rand, choices ...T) T { return choices[random.Intn(len(choices))] }

// Whatever the job and the cluster, a step takes about as long to plan among many shards as few.
func TestPlanningGrowsWithTheSteps(t *testing.T) {
	const few, growth, margin = 1500, 16, 4
	random := rand.New(rand.NewSource(1))
	for turn := range *scenarioCount {
		job, background := jobs[turn%len(jobs)], backgrounds[turn%len(backgrounds)]
		racks, machines := draw(random, 3, 4, 6, 12), draw(random, 12, 24)
		settings := Settings{draw(random, 4, 16), draw(random, 1, 4), draw(random, 5, 30)}
		name := fmt.Sprint(job.name, ", ", background.name, ", ", racks, " racks of ", machines/racks, settings)
		t.Run(name, func(t *testing.T) {
			timeFor := func(shards int, limit time.Duration) time.Duration {
				c := build(t, settings, racks, machines, shards)
				defer c.Close()
				background.apply(c)
				job.apply(c)
				return c.work(fmt.Sprint(shards, " shards"), sound, afterTime(limit)).took
			}
			expectOnce(t, func() bool {
				// The first plan may have to look at every shard, even if there's next to nothing to do.
				limit := margin * growth * (timeFor(few, time.Minute) + time.Millisecond)
				return timeFor(growth*few, limit) < limit
			})
		})
	}
}

// The only free rack has two machines. The shards that have tried the broken one wait for the other.
func TestRepairsWithABrokenTargetArePlannedQuickly(t *testing.T) {
	const machines, shards, capacity, broken, good = 666, 2500, 1 << 40, 1000, 1001
	c := emptyCluster(t, Settings{16, 2, 100})
	for id := range MachineID(machines) {
		must(c.AddMachine(Machine{ID: id, Rack: RackID(id % 2), Capacity: capacity}))
	}
	for id := range shards {
		must(c.SetShard(Shard{ShardID(id), 10, 3}))
		for _, machine := range []int{2 * id, 2*id + 1} {
			must(c.ReportCopy(MachineID(machine%machines), Holding{ShardID(id), Complete}))
		}
	}
	for _, id := range []MachineID{broken, good} {
		must(c.AddMachine(Machine{ID: id, Rack: 2, Capacity: capacity}))
	}

	expectEndWithin(t, c, failing(copiesTo(broken), 100), 5*time.Second)
	expect(t, get(c.Usage(good)).Copies, shards)
	expectThreeRacksEach(t, c, shards)
}

func TestEveningOutTowardABrokenMachineIsPlannedQuickly(t *testing.T) {
	const broken = 1000
	c := build(t, Settings{16, 4, 5}, 25, 1000, 10_000)
	c.work("even out", sound, toTheEnd)
	addMachine(c)

	expectEndWithin(t, c, failing(copiesTo(broken), 1), 5*time.Second)
	expect(t, get(c.Usage(broken)).Copies, 0)
}

// Shards have two copies each, on the holders in racks 0 and 1. Some empty machines are then added.
func buildWithNewMachines(t *testing.T, settings Settings, holders, added int, rack RackID) cluster {
	const shards = 4000
	c := emptyCluster(t, settings)
	c.racks, c.machines, c.sizes = 2, holders, make([]int64, shards)
	for id := range holders {
		must(c.AddMachine(Machine{ID: MachineID(id), Rack: RackID(id % 2), Capacity: 40 * shards / int64(holders)}))
	}
	for id := range shards {
		c.sizes[id] = 10
		must(c.SetShard(Shard{ShardID(id), 10, 2}))
		for _, machine := range []int{2 * id, 2*id + 1} {
			must(c.ReportCopy(MachineID(machine%holders), Holding{ShardID(id), Complete}))
		}
	}
	for id := range added {
		must(c.AddMachine(Machine{ID: firstAdded + MachineID(id), Rack: rack, Capacity: 20 * shards}))
	}
	return c
}

const firstAdded = 1000

var faults = []struct {
	name  string
	fails func(Step) bool
}{
	{"a target fails its copies", copiesTo(firstAdded)},
	{"a target fails its promotes", func(s Step) bool { return s.Action == Promote && s.Machine == firstAdded }},
	{"a target fails every step", func(s Step) bool { return s.Machine == firstAdded }},
	{"a source fails its copies", func(s Step) bool { return s.Action == Copy && s.Source == 0 }},
	{"a source fails its drops", func(s Step) bool { return s.Action == Drop && s.Machine == 0 }},
}

// Whatever one machine fails, a step takes about as long to plan as it does when that machine works.
// The fewer other machines there are to use, the more shards are left waiting for them.
func TestABrokenMachineSlowsNoPlan(t *testing.T) {
	const margin = 4
	random := rand.New(rand.NewSource(1))
	for turn := range *scenarioCount {
		fault := faults[turn%len(faults)]
		job := []change{
			{"repair", func(c cluster) { setRequired(c, 3) }},
			{"retire", retireRack},
			{"even out", func(cluster) {}},
		}[turn%3]
		holders, added, rack := draw(random, 2, 200, 400), draw(random, 2, 2, 8), draw[RackID](random, 0, 2)
		if job.name == "repair" {
			rack = 2
		}
		settings, copyTicks := Settings{16, draw(random, 2, 4), 5}, draw(random, 1, 20)
		name := fmt.Sprint(job.name, ", ", fault.name, ", ", holders, " and ", added, " in rack ", rack, settings)
		t.Run(name, func(t *testing.T) {
			timeFor := func(fails func(Step) bool) time.Duration {
				c := buildWithNewMachines(t, settings, holders, added, rack)
				defer c.Close()
				job.apply(c)
				done := c.work(job.name, failing(fails, copyTicks), afterTime(5*time.Second))
				return done.took / time.Duration(max(done.steps, 1))
			}
			expectOnce(t, func() bool { return timeFor(fault.fails) < margin*timeFor(func(Step) bool { return false }) })
		})
	}
}

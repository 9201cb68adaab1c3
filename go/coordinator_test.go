package shardmove

import (
	"errors"
	"math"
	"reflect"
	"testing"
)

func must(err error) {
	if err != nil {
		panic(err)
	}
}

func get[T any](value T, err error) T {
	must(err)
	return value
}

func expect[T any](t *testing.T, got, want T) {
	t.Helper()
	if !reflect.DeepEqual(got, want) {
		t.Fatalf("got %+v, want %+v", got, want)
	}
}

// Shard 7 requires one copy, which is on machine 1. That's retiring, and machine 2 is empty.
func retiringCluster(t *testing.T) *Coordinator {
	c := get(New(Settings{MaxSteps: 4, MaxCopiesPerMachine: 2}))
	t.Cleanup(c.Close)
	must(c.SetShard(Shard{ID: 7, Size: 30, Required: 1}))
	must(c.AddMachine(Machine{ID: 1, Rack: 10, Capacity: 100, Retiring: true}, Holding{7, Complete}))
	must(c.AddMachine(Machine{ID: 2, Rack: 20, Capacity: 100}))
	return c
}

func TestMove(t *testing.T) {
	c := retiringCluster(t)
	step := Step{ID: 1, Action: Copy, Shard: 7, Machine: 2, Source: 1}
	expect(t, get(c.Plan()), Plan{Start: []Step{step}})
	expect(t, get(c.Usage(2)), Usage{Capacity: 100, Used: 30, Copies: 1})
	must(c.ReportProgress(1, 12))
	expect(t, get(c.Running()), []Progress{{Step: step, BytesCopied: 12}})
	expect(t, get(c.Copies(7)), []Replica{{1, 10, Complete}, {2, 20, Copying}})

	must(c.Finish(1, Done))
	expect(t, get(c.Copies(7))[1].State, Copied)
	expect(t, get(c.Plan()).Start, []Step{{ID: 2, Action: Promote, Shard: 7, Machine: 2}})
	expect(t, get(c.Copies(7))[1].State, Promoting)

	must(c.Finish(2, Done))
	expect(t, get(c.Plan()).Start, []Step{{ID: 3, Action: Drop, Shard: 7, Machine: 1}})
	expect(t, get(c.Copies(7)), []Replica{{1, 10, Dropping}, {2, 20, Complete}})

	must(c.Finish(3, Done))
	expect(t, get(c.Plan()), Plan{})
	expect(t, get(c.Usage(1)), Usage{Capacity: 100})
}

func TestCancel(t *testing.T) {
	for outcome, left := range map[Outcome][]Replica{Failed: {{2, 20, Partial}}, Skipped: nil} {
		c := retiringCluster(t)
		get(c.Plan())
		must(c.RemoveMachine(1))
		expect(t, get(c.Plan()), Plan{Cancel: []StepID{1}})
		expect(t, get(c.Running())[0].Canceled, true)
		must(c.Finish(1, outcome))
		expect(t, get(c.Copies(7)), left)
	}
}

func TestStuck(t *testing.T) {
	c := retiringCluster(t)
	must(c.SetCapacity(2, 29))
	expect(t, get(c.Stuck()), []Stuck{{7, NoRoom}})
	must(c.SetRetiring(2, true))
	expect(t, get(c.Stuck()), []Stuck{{7, NoFreeRack}})
	must(c.ReportCopy(1, Holding{7, Partial}))
	expect(t, get(c.Stuck()), []Stuck{{7, NoCompleteCopy}})
	must(c.ReportCopy(1, Holding{7, Missing}))
	expect(t, get(c.Copies(7)), nil)
}

func TestRetryFailed(t *testing.T) {
	c := retiringCluster(t)
	for range 5 {
		must(c.Finish(get(c.Plan()).Start[0].ID, Failed))
		must(c.Finish(get(c.Plan()).Start[0].ID, Done))
	}
	expect(t, get(c.Plan()), Plan{})
	expect(t, get(c.Stuck()), []Stuck{{7, "keeps failing"}})

	must(c.RetryFailed())
	expect(t, get(c.Stuck()), nil)
	expect(t, get(c.Plan()).Start, []Step{{ID: 11, Action: Copy, Shard: 7, Machine: 2, Source: 1}})

	c.Close()
	expect(t, c.RetryFailed(), ErrClosed)
}

func TestDropFails(t *testing.T) {
	c := retiringCluster(t)
	must(c.ReportCopy(2, Holding{7, Complete}))
	for range 5 {
		must(c.Finish(get(c.Plan()).Start[0].ID, Failed))
	}
	expect(t, get(c.Plan()), Plan{})
	expect(t, get(c.Stuck()), []Stuck{{7, "drop fails"}})

	must(c.RetryFailed())
	expect(t, get(c.Stuck()), nil)
	expect(t, get(c.Plan()).Start, []Step{{ID: 6, Action: Drop, Shard: 7, Machine: 1}})
}

func TestMaintenanceIsListed(t *testing.T) {
	c := retiringCluster(t)
	must(c.SetMaintenance(2, true))
	must(c.AddMachine(Machine{ID: 3, Rack: 30, Capacity: 100, Away: true}))
	must(c.SetMaintenance(1, true))
	expect(t, get(c.Maintenance()), []Maintenance{{2, false, nil}, {3, true, nil}, {1, false, []ShardID{7}}})

	must(c.SetMaintenance(2, false))
	must(c.RemoveMachine(1))
	expect(t, get(c.Maintenance()), []Maintenance{{Machine: 3, Away: true}})
}

func TestStuckInMaintenance(t *testing.T) {
	c := retiringCluster(t)
	must(c.RemoveMachine(2))
	must(c.AddMachine(Machine{ID: 2, Rack: 20, Capacity: 100, Away: true}))
	expect(t, get(c.Plan()), Plan{})
	expect(t, get(c.Stuck()), []Stuck{{7, "in maintenance"}})
}

func TestClearing(t *testing.T) {
	const last = math.MaxUint64
	c := retiringCluster(t)
	must(c.AddMachine(Machine{ID: last, Rack: 30, Capacity: 100}))
	for _, id := range []MachineID{last, 1, 2} {
		must(c.SetMaintenance(id, true))
	}
	expect(t, get(c.Plan()), Plan{Cleared: []MachineID{last, 2}})
	expect(t, get(c.Maintenance()), []Maintenance{{last, true, nil}, {1, false, []ShardID{7}}, {2, true, nil}})

	c.Close()
	expect(t, c.SetMaintenance(1, false), ErrClosed)
	expect(t, errorOf(c.Maintenance()), ErrClosed)
}

func TestRemoveShard(t *testing.T) {
	const last = math.MaxUint64
	c := retiringCluster(t)
	must(c.SetShard(Shard{ID: last, Size: 10, Required: 1}))
	must(c.RemoveShard(7))
	expect(t, get(c.Usage(1)), Usage{Capacity: 100})
	expect(t, get(c.Plan()), Plan{})
	expect(t, errorOf(c.Copies(7)), ErrUnknownShard)
	expect(t, c.RemoveShard(7), ErrUnknownShard)
	expect(t, get(c.Stuck()), []Stuck{{last, NoCompleteCopy}})

	must(c.RemoveShard(last))
	expect(t, get(c.Stuck()), nil)

	c.Close()
	expect(t, c.RemoveShard(7), ErrClosed)
}

func errorOf[T any](_ T, err error) error { return err }

// snapshot is all that the queries show of the cluster in TestRefusals.
func snapshot(c *Coordinator) []any {
	return []any{
		get(c.Running()), get(c.Stuck()), get(c.Copies(7)), get(c.Copies(8)),
		get(c.Usage(1)), get(c.Usage(2)), errorOf(c.Usage(3)), get(c.Maintenance()),
	}
}

func TestRefusals(t *testing.T) {
	c := retiringCluster(t)
	get(c.Plan())
	must(c.SetShard(Shard{ID: 8, Size: math.MaxInt64, Required: 1}))
	before := snapshot(c)
	for i, each := range []struct{ got, want error }{
		{errorOf(New(Settings{})), ErrOutOfRange},
		{errorOf(New(Settings{1, 1, 101})), ErrOutOfRange},
		{c.SetShard(Shard{ID: 7, Size: 30}), ErrOutOfRange},
		{c.Finish(1, ""), ErrOutOfRange},
		{c.ReportCopy(1, Holding{Shard: 7}), ErrOutOfRange},
		{c.AddMachine(Machine{ID: 3, Capacity: 1}, Holding{7, Copying}), ErrOutOfRange},
		{c.ReportCopy(1, Holding{8, Complete}), ErrTooManyBytes},
		{c.RemoveMachine(3), ErrUnknownMachine},
		{errorOf(c.Usage(3)), ErrUnknownMachine},
		{errorOf(c.Copies(9)), ErrUnknownShard},
		{c.AddMachine(Machine{ID: 1, Capacity: 1}), ErrMachineExists},
		{c.AddMachine(Machine{ID: 3, Capacity: 1}, Holding{7, Complete}, Holding{9, Complete}), ErrUnknownShard},
		{c.SetCapacity(1, 0), ErrOutOfRange},
		{c.SetRetiring(3, true), ErrUnknownMachine},
		{c.SetMaintenance(3, true), ErrUnknownMachine},
		{c.AddMachine(Machine{ID: 1, Capacity: 1, Away: true}), ErrMachineExists},
		{c.ReportProgress(1, -1), ErrOutOfRange},
		{c.Finish(2, Done), ErrUnknownStep},
		{c.ReportCopy(2, Holding{7, Complete}), ErrStepRunning},
		{c.RemoveShard(9), ErrUnknownShard},
		{c.RemoveShard(7), ErrStepRunning},
	} {
		if !errors.Is(each.got, each.want) {
			t.Errorf("case %d: got %v, want %v", i, each.got, each.want)
		}
	}
	expect(t, get(c.Copies(7)), []Replica{{1, 10, Complete}, {2, 20, Copying}})
	expect(t, snapshot(c), before)

	c.Close()
	expect(t, errorOf(c.Plan()), ErrClosed)
}

func TestRunningOutOfMemoryClosesTheCoordinator(t *testing.T) {
	c := retiringCluster(t)
	c.heap.limit = 1
	var err error
	for id := ShardID(100); id < 100_000 && err == nil; id++ {
		err = c.SetShard(Shard{ID: id, Required: 1})
	}
	expect(t, errors.Is(err, ErrAborted), true)
	expect(t, errorOf(c.Plan()), ErrClosed)
}

// Every number is different and needs more than 32 bits, so none can be swapped or cut short.
func TestLargeNumbersCrossIntact(t *testing.T) {
	const (
		shard, from, to    = math.MaxUint64, math.MaxUint64 - 1, math.MaxUint64 - 2
		fromRack, toRack   = math.MaxUint64 - 3, math.MaxUint64 - 4
		capacity, size, at = math.MaxInt64, math.MaxInt64 - 1, math.MaxInt64 - 2
	)
	c := get(New(Settings{MaxSteps: 1, MaxCopiesPerMachine: 1}))
	t.Cleanup(c.Close)
	must(c.SetShard(Shard{ID: shard, Size: size, Required: 2}))
	must(c.AddMachine(Machine{ID: from, Rack: fromRack, Capacity: capacity}))
	must(c.AddMachine(Machine{ID: to, Rack: toRack, Capacity: 1}))
	must(c.ReportCopy(from, Holding{shard, Complete}))
	expect(t, get(c.Stuck()), []Stuck{{shard, NoRoom}})

	must(c.SetCapacity(to, capacity))
	step := Step{ID: 1, Action: Copy, Shard: shard, Machine: to, Source: from}
	expect(t, get(c.Plan()), Plan{Start: []Step{step}})
	must(c.ReportProgress(1, at))
	expect(t, get(c.Running()), []Progress{{Step: step, BytesCopied: at}})
	expect(t, get(c.Usage(from)), Usage{Capacity: capacity, Used: size, Copies: 1})
	expect(t, get(c.Copies(shard)), []Replica{{to, toRack, Copying}, {from, fromRack, Complete}})

	must(c.SetRetiring(to, true))
	must(c.RemoveMachine(from))
	expect(t, get(c.Plan()), Plan{Cancel: []StepID{1}})
}

// Machine 0 is full, with ten shards, and machines 1 and 2 are empty.
func TestEachSettingReachesTheLibrary(t *testing.T) {
	for settings, steps := range map[Settings]int{
		{MaxSteps: 1, MaxCopiesPerMachine: 4}:                       1,
		{MaxSteps: 4, MaxCopiesPerMachine: 2}:                       2,
		{MaxSteps: 3, MaxCopiesPerMachine: 4}:                       3,
		{MaxSteps: 4, MaxCopiesPerMachine: 4, TolerancePercent: 90}: 0,
	} {
		c := get(New(settings))
		t.Cleanup(c.Close)
		for id := range 3 {
			must(c.AddMachine(Machine{ID: MachineID(id), Rack: RackID(id), Capacity: 100}))
		}
		for id := range ShardID(10) {
			must(c.SetShard(Shard{ID: id, Size: 10, Required: 1}))
			must(c.ReportCopy(0, Holding{id, Complete}))
		}
		expect(t, len(get(c.Plan()).Start), steps)
	}
}

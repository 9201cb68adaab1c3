package shardmove

// #cgo LDFLAGS: ${SRCDIR}/lib/libshardmove.a
// #include <stdlib.h>
// #include "lib/shardmove.h"
import "C"

import (
	_ "embed"
	"fmt"
	"runtime"
	"sync"
	"unsafe"
)

// Go's build cache ignores an archive in LDFLAGS. Embedding it makes a new build count.
//
//go:embed lib/libshardmove.a
var _ string

// Coordinator keeps the books of one cluster, in memory. Any goroutine may call its methods, but
// call Plan from just one, so that a step's cancel can't overtake its start.
type Coordinator struct {
	mutex sync.Mutex
	// Both are in C's memory, since the library keeps pointers to its heap. They're nil once closed.
	heap   *C.shardmove_Heap
	handle *C.shardmove_Coordinator
}

// New makes a Coordinator that knows of no machines or shards. Close it to free its memory.
func New(settings Settings) (*Coordinator, error) {
	c := &Coordinator{
		heap:   (*C.shardmove_Heap)(C.malloc(C.sizeof_shardmove_Heap)),
		handle: (*C.shardmove_Coordinator)(C.malloc(C.sizeof_shardmove_Coordinator)),
	}
	*c.heap = C.shardmove_Heap{}
	input := C.shardmove_Settings{
		max_steps:              C.int64_t(settings.MaxSteps),
		max_copies_per_machine: C.int64_t(settings.MaxCopiesPerMachine),
		tolerance_percent:      C.int64_t(settings.TolerancePercent),
	}
	var result C.shardmove_CoordinatorOrProblem
	err := c.call(func() status { return C.shardmove_try_Coordinator_new(c.heap, &input, &result) })
	if err != nil {
		return nil, err
	}
	if result.kind != C.shardmove_CoordinatorOrProblem_ok {
		c.Close()
		return nil, problemIn(&result.anon0)
	}
	*c.handle = *member[C.shardmove_Coordinator](&result.anon0)
	return c, nil
}

// Close frees the Coordinator. Later calls return ErrClosed.
func (c *Coordinator) Close() {
	c.mutex.Lock()
	defer c.mutex.Unlock()
	if c.heap != nil {
		c.free()
	}
}

func (c *Coordinator) free() {
	C.shardmove_free_heap(c.heap)
	C.free(unsafe.Pointer(c.heap))
	C.free(unsafe.Pointer(c.handle))
	c.heap, c.handle = nil, nil
}

type (
	status  = C.shardmove_TryStatus
	verdict = C.shardmove_NothingOrProblem
)

// call runs the library's functions, for one goroutine at a time.
func (c *Coordinator) call(run func() status) error {
	c.mutex.Lock()
	defer c.mutex.Unlock()
	if c.heap == nil {
		return ErrClosed
	}

	// The reason for an abort is kept by the thread that made the call.
	runtime.LockOSThread()
	defer runtime.UnlockOSThread()
	if run() == C.shardmove_RETURNED {
		return nil
	}
	err := fmt.Errorf("%w: %s", ErrAborted, C.GoString(C.shardmove_stopped()))
	c.free()
	return err
}

// report runs a function that returns nothing, but may refuse.
func (c *Coordinator) report(run func(*verdict) status) error {
	var result verdict
	if err := c.call(func() status { return run(&result) }); err != nil {
		return err
	}
	if result.kind != C.shardmove_NothingOrProblem_ok {
		return problemIn(&result.anon0)
	}
	return nil
}

// SetShard adds a shard, or changes its size or how many complete copies it requires.
func (c *Coordinator) SetShard(shard Shard) error {
	return c.report(func(result *verdict) status {
		return C.shardmove_try_Coordinator_set_shard(c.heap, c.handle,
			C.uint64_t(shard.ID), C.int64_t(shard.Size), C.int64_t(shard.Required), result)
	})
}

// RemoveShard forgets a shard whose copies have been deleted. SetShard may then use its id for a
// new one. It returns ErrStepRunning until the shard's own steps have been finished.
func (c *Coordinator) RemoveShard(id ShardID) error {
	return c.report(func(result *verdict) status {
		return C.shardmove_try_Coordinator_remove_shard(c.heap, c.handle, C.uint64_t(id), result)
	})
}

// AddMachine adds a machine that's new or has come back up, along with every copy that's on it. It
// returns ErrStepRunning until the steps that were ordered on that machine have been finished.
func (c *Coordinator) AddMachine(machine Machine, holdings ...Holding) (err error) {
	items := make([]C.shardmove_Holding, len(holdings))
	for i, holding := range holdings {
		if items[i], err = holdingToC(holding); err != nil {
			return err
		}
	}
	list := C.shardmove_HoldingSlice{data: unsafe.SliceData(items), size: C.size_t(len(items))}
	input := C.shardmove_NewMachine{
		id:          C.uint64_t(machine.ID),
		rack:        C.uint64_t(machine.Rack),
		capacity:    C.int64_t(machine.Capacity),
		is_retiring: C.bool(machine.Retiring),
		is_away:     C.bool(machine.Away),
	}
	return c.report(func(result *verdict) status {
		return C.shardmove_try_Coordinator_add_machine(c.heap, c.handle, &input, list, result)
	})
}

// RemoveMachine forgets a machine that's down or has been taken away. Its copies no longer count,
// and any maintenance of it ends.
func (c *Coordinator) RemoveMachine(id MachineID) error {
	return c.report(func(result *verdict) status {
		return C.shardmove_try_Coordinator_remove_machine(c.heap, c.handle, C.uint64_t(id), result)
	})
}

// SetCapacity changes how many bytes shards may use on a machine.
func (c *Coordinator) SetCapacity(id MachineID, capacity int64) error {
	return c.report(func(result *verdict) status {
		return C.shardmove_try_Coordinator_set_capacity(c.heap, c.handle,
			C.uint64_t(id), C.int64_t(capacity), result)
	})
}

// SetRetiring starts or stops emptying a machine. It may be taken away once Usage shows no copies.
func (c *Coordinator) SetRetiring(id MachineID, retiring bool) error {
	return c.report(func(result *verdict) status {
		return C.shardmove_try_Coordinator_set_retiring(c.heap, c.handle,
			C.uint64_t(id), C.bool(retiring), result)
	})
}

// SetMaintenance asks to switch a machine off for a while, or ends that. Keep the machine on until
// a plan lists it in Cleared.
func (c *Coordinator) SetMaintenance(id MachineID, asked bool) error {
	return c.report(func(result *verdict) status {
		return C.shardmove_try_Coordinator_set_maintenance(c.heap, c.handle,
			C.uint64_t(id), C.bool(asked), result)
	})
}

// ReportCopy reports a copy that was made, damaged or lost other than by a step. It returns
// ErrStepRunning while a step is making, promoting or dropping that copy.
func (c *Coordinator) ReportCopy(id MachineID, holding Holding) error {
	input, err := holdingToC(holding)
	if err != nil {
		return err
	}
	return c.report(func(result *verdict) status {
		return C.shardmove_try_Coordinator_report_copy(c.heap, c.handle, C.uint64_t(id), &input, result)
	})
}

// ReportProgress records how far a copy has come, for Running to show. It doesn't end the step.
func (c *Coordinator) ReportProgress(id StepID, bytesCopied int64) error {
	return c.report(func(result *verdict) status {
		return C.shardmove_try_Coordinator_report_progress(c.heap, c.handle,
			C.int64_t(id), C.int64_t(bytesCopied), result)
	})
}

// Finish reports how a step ended. Call it once for every step, even one that was canceled or
// whose machine is down, and only when the step can no longer change anything.
func (c *Coordinator) Finish(id StepID, outcome Outcome) error {
	input, ok := outcomes[outcome]
	if !ok {
		return ErrOutOfRange
	}
	return c.report(func(result *verdict) status {
		return C.shardmove_try_Coordinator_finish(c.heap, c.handle, C.int64_t(id), input, result)
	})
}

// RetryFailed forgets every failed copy, promote and drop, and changes nothing else. Call it once
// whatever made them fail has been mended.
func (c *Coordinator) RetryFailed() error {
	return c.call(func() status { return C.shardmove_try_Coordinator_retry_failed(c.heap, c.handle) })
}

// Plan orders as many steps as the limits allow, the most urgent first, and lists those to cancel.
// It then clears the waiting machines that may be switched off. Call it after each report or batch
// of reports, other than of progress.
func (c *Coordinator) Plan() (plan Plan, err error) {
	err = c.call(func() status {
		var result C.shardmove_Plan
		if s := C.shardmove_try_plan(c.heap, c.handle, &result); s != C.shardmove_RETURNED {
			return s
		}
		plan.Cancel = convertList(result.cancel.data, result.cancel.size,
			func(id C.int64_t) StepID { return StepID(id) })
		plan.Start = convertList(result.start.data, result.start.size, stepFromC)
		plan.Cleared = convertList(result.cleared.data, result.cleared.size,
			func(id C.uint64_t) MachineID { return MachineID(id) })
		return C.shardmove_try_drop_Plan(c.heap, &result)
	})
	return plan, err
}

// Running lists the steps that haven't been finished, oldest first.
func (c *Coordinator) Running() (steps []Progress, err error) {
	err = c.call(func() status {
		var result C.shardmove_JobList
		if s := C.shardmove_try_running(c.heap, c.handle, &result); s != C.shardmove_RETURNED {
			return s
		}
		steps = convertList(result.data, result.size, progressFromC)
		return C.shardmove_try_drop_JobList(c.heap, &result)
	})
	return steps, err
}

// Stuck lists the shards that need another copy and can't be given one as things stand, or that have
// a copy whose drops have failed five times. While steps are running, one may yet clear the way.
func (c *Coordinator) Stuck() (shards []Stuck, err error) {
	err = c.call(func() status {
		var result C.shardmove_StuckList
		if s := C.shardmove_try_stuck_shards(c.heap, c.handle, &result); s != C.shardmove_RETURNED {
			return s
		}
		shards = convertList(result.data, result.size, stuckFromC)
		return C.shardmove_try_drop_StuckList(c.heap, &result)
	})
	return shards, err
}

// Maintenance lists the machines that are waiting or away, in the order of asking or adding.
func (c *Coordinator) Maintenance() (machines []Maintenance, err error) {
	err = c.call(func() status {
		var result C.shardmove_InMaintenanceList
		if s := C.shardmove_try_in_maintenance(c.heap, c.handle, &result); s != C.shardmove_RETURNED {
			return s
		}
		machines = convertList(result.data, result.size, maintenanceFromC)
		return C.shardmove_try_drop_InMaintenanceList(c.heap, &result)
	})
	return machines, err
}

// Copies lists a shard's copies, in order of their machines.
func (c *Coordinator) Copies(id ShardID) (replicas []Replica, err error) {
	var result C.shardmove_ReplicaListOrProblem
	err = c.call(func() status {
		s := C.shardmove_try_copies_of(c.heap, c.handle, C.uint64_t(id), &result)
		if s != C.shardmove_RETURNED || result.kind != C.shardmove_ReplicaListOrProblem_ok {
			return s
		}
		list := member[C.shardmove_ReplicaList](&result.anon0)
		replicas = convertList(list.data, list.size, replicaFromC)
		return C.shardmove_try_drop_ReplicaList(c.heap, list)
	})
	if err == nil && result.kind != C.shardmove_ReplicaListOrProblem_ok {
		err = problemIn(&result.anon0)
	}
	return replicas, err
}

// Usage says how full a machine is.
func (c *Coordinator) Usage(id MachineID) (Usage, error) {
	var result C.shardmove_UsageOrProblem
	err := c.call(func() status {
		return C.shardmove_try_usage_of(c.heap, c.handle, C.uint64_t(id), &result)
	})
	if err != nil {
		return Usage{}, err
	}
	if result.kind != C.shardmove_UsageOrProblem_ok {
		return Usage{}, problemIn(&result.anon0)
	}
	usage := member[C.shardmove_Usage](&result.anon0)
	return Usage{int64(usage.capacity), int64(usage.used), int(usage.copies)}, nil
}

package shardmove

// #include "lib/shardmove.h"
import "C"

import "unsafe"

var problems = map[C.shardmove_Problem]error{
	C.shardmove_Problem_out_of_range:    ErrOutOfRange,
	C.shardmove_Problem_too_many_bytes:  ErrTooManyBytes,
	C.shardmove_Problem_unknown_machine: ErrUnknownMachine,
	C.shardmove_Problem_unknown_shard:   ErrUnknownShard,
	C.shardmove_Problem_machine_exists:  ErrMachineExists,
	C.shardmove_Problem_unknown_step:    ErrUnknownStep,
	C.shardmove_Problem_step_running:    ErrStepRunning,
}

var conditions = map[State]C.shardmove_Condition{
	Missing:  C.shardmove_Condition_missing,
	Partial:  C.shardmove_Condition_partial,
	Complete: C.shardmove_Condition_complete,
}

var outcomes = map[Outcome]C.shardmove_Outcome{
	Done:    C.shardmove_Outcome_done,
	Failed:  C.shardmove_Outcome_failed,
	Skipped: C.shardmove_Outcome_skipped,
}

var actions = map[C.uint8_t]Action{
	C.shardmove_Action_copy_from: Copy,
	C.shardmove_Action_promote:   Promote,
	C.shardmove_Action_drop:      Drop,
}

var states = map[C.shardmove_ReplicaState]State{
	C.shardmove_ReplicaState_copying:   Copying,
	C.shardmove_ReplicaState_copied:    Copied,
	C.shardmove_ReplicaState_promoting: Promoting,
	C.shardmove_ReplicaState_complete:  Complete,
	C.shardmove_ReplicaState_partial:   Partial,
	C.shardmove_ReplicaState_dropping:  Dropping,
}

var obstacles = map[C.shardmove_Obstacle]Obstacle{
	C.shardmove_Obstacle_no_complete_copy: NoCompleteCopy,
	C.shardmove_Obstacle_no_free_rack:     NoFreeRack,
	C.shardmove_Obstacle_no_room:          NoRoom,
	C.shardmove_Obstacle_keeps_failing:    KeepsFailing,
	C.shardmove_Obstacle_in_maintenance:   InMaintenance,
	C.shardmove_Obstacle_drop_fails:       DropFails,
}

// member reads one member of a C union, which cgo shows as an array of bytes.
func member[T, Union any](union *Union) *T { return (*T)(unsafe.Pointer(union)) }

func problemIn[Union any](union *Union) error {
	return problems[*member[C.shardmove_Problem](union)]
}

// convertList copies one of the library's lists into Go's memory.
func convertList[From, To any](data *From, size C.size_t, convert func(From) To) []To {
	var items []To
	for _, item := range unsafe.Slice(data, size) {
		items = append(items, convert(item))
	}
	return items
}

func holdingToC(holding Holding) (C.shardmove_Holding, error) {
	condition, ok := conditions[holding.State]
	if !ok {
		return C.shardmove_Holding{}, ErrOutOfRange
	}
	return C.shardmove_Holding{shard: C.uint64_t(holding.Shard), condition: condition}, nil
}

func stepFromC(job C.shardmove_Job) Step {
	step := Step{
		ID:      StepID(job.id),
		Action:  actions[job.step.action.kind],
		Shard:   ShardID(job.step.shard),
		Machine: MachineID(job.step.machine),
	}
	if step.Action == Copy {
		step.Source = *member[MachineID](&job.step.action.anon0)
	}
	return step
}

func progressFromC(job C.shardmove_Job) Progress {
	return Progress{stepFromC(job), int64(job.bytes_copied), bool(job.is_canceled)}
}

func replicaFromC(replica C.shardmove_Replica) Replica {
	return Replica{MachineID(replica.machine), RackID(replica.rack), states[replica.state]}
}

func stuckFromC(stuck C.shardmove_Stuck) Stuck {
	return Stuck{ShardID(stuck.shard), obstacles[stuck.reason]}
}

func maintenanceFromC(entry C.shardmove_InMaintenance) Maintenance {
	heldBy := convertList(entry.held_by.data, entry.held_by.size,
		func(id C.uint64_t) ShardID { return ShardID(id) })
	return Maintenance{MachineID(entry.machine), bool(entry.is_away), heldBy}
}

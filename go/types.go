// Package shardmove tells a controller how to even out data across storage machines.
//
// The controller reports what it sees to a Coordinator and then calls Plan. It starts and cancels
// the steps that the plan lists, and reports each one's outcome with Finish.
package shardmove

import "errors"

type (
	MachineID uint64
	RackID    uint64
	ShardID   uint64
	StepID    int64
)

type Settings struct {
	// The most steps that may be running at once. It's at least 1.
	MaxSteps int
	// The most copies that one machine may be sending and receiving at once. It's at least 1.
	MaxCopiesPerMachine int
	// A move to even out machines has to leave its target less full than the other machine was, by
	// more than this many percentage points. It's from 0 to 100.
	TolerancePercent int
}

type Machine struct {
	ID       MachineID
	Rack     RackID
	Capacity int64 // The bytes that shards may use. It's at least 1.
	Retiring bool
	Away     bool // It's already switched off for maintenance.
}

type Shard struct {
	ID       ShardID
	Size     int64 // In bytes.
	Required int   // How many complete copies it needs. It's at least 1.
}

// State says what a machine has of a shard.
type State string

const (
	// The controller may report these three.
	Missing  State = "missing"
	Partial  State = "partial" // Unfinished, damaged or out of date.
	Complete State = "complete"

	// Only a step leads to these.
	Copying   State = "copying"
	Copied    State = "copied"
	Promoting State = "promoting"
	Dropping  State = "dropping"
)

// Holding is what the controller found when it looked for a shard on a machine.
type Holding struct {
	Shard ShardID
	State State // Missing, Partial or Complete.
}

type Action string

const (
	Copy    Action = "copy"    // Send the shard's data from Source to Machine.
	Promote Action = "promote" // Put the data that has arrived on Machine into service.
	Drop    Action = "drop"    // Delete whatever Machine has of the shard.
)

type Step struct {
	ID      StepID
	Action  Action
	Shard   ShardID
	Machine MachineID
	Source  MachineID // Only for a Copy.
}

type Plan struct {
	// Running steps that are no longer safe. Stop each, and then Finish it with what really
	// happened. Every plan lists it until then.
	Cancel []StepID
	// New steps, which may be carried out in any order or all at once.
	Start []Step
	// The waiting machines that may now be switched off, in the order of asking. Only this plan
	// lists them, and they stay away until SetMaintenance or RemoveMachine ends that.
	Cleared []MachineID
}

// Outcome says how a step ended. A Copy or Promote that Failed, and wasn't canceled, counts against
// its machines. After five of those, its shard gets no new copy. After five such Drops of one
// copy, no more are ordered for it. NOTES.md has the rules.
type Outcome string

const (
	Done    Outcome = "done"    // A Copy still counts as Partial if its source was reported so meanwhile.
	Failed  Outcome = "failed"  // It may have been partly carried out, so its copy counts as Partial.
	Skipped Outcome = "skipped" // It touched nothing.
)

// Progress describes a step that's running.
type Progress struct {
	Step
	BytesCopied int64
	Canceled    bool
}

// Replica is one machine's copy of a shard.
type Replica struct {
	Machine MachineID
	Rack    RackID
	State   State
}

// Usage includes the copies that are still arriving or being dropped.
type Usage struct {
	Capacity, Used int64
	Copies         int
}

// Maintenance is a machine that's away, or else is waiting for a plan to clear it.
type Maintenance struct {
	Machine MachineID
	Away    bool
	HeldBy  []ShardID // The shards that keep it waiting, by rising id.
}

type Obstacle string

const (
	NoCompleteCopy Obstacle = "no complete copy"
	NoFreeRack     Obstacle = "no free rack"
	NoRoom         Obstacle = "no room"
	KeepsFailing   Obstacle = "keeps failing"
	InMaintenance  Obstacle = "in maintenance"
	DropFails      Obstacle = "drop fails" // Only given if none of the others applies.
)

// Stuck is a shard that needs another copy and can't be given one as things stand, or that has a
// copy whose drops keep failing.
type Stuck struct {
	Shard  ShardID
	Reason Obstacle
}

// A call that returns one of these has changed nothing.
var (
	ErrOutOfRange     = errors.New("shardmove: a value is out of range")
	ErrTooManyBytes   = errors.New("shardmove: a machine's total size wouldn't fit in an int64")
	ErrUnknownMachine = errors.New("shardmove: unknown machine")
	ErrUnknownShard   = errors.New("shardmove: unknown shard")
	ErrMachineExists  = errors.New("shardmove: the machine has already been added")
	ErrUnknownStep    = errors.New("shardmove: no such step is running")
	ErrStepRunning    = errors.New("shardmove: a running step has to be finished first")
	ErrClosed         = errors.New("shardmove: the coordinator is closed")
)

// ErrAborted means that the library ran out of memory or met a bug of its own. The Coordinator is
// then closed, so stop the running steps, make a new one and report everything again.
var ErrAborted = errors.New("shardmove: the call was aborted")

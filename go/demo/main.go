// Demo is a small controller for a pretend cluster. It adds a machine, loses another partway
// through a move, and retires a third.
package main

import (
	"fmt"
	"log"
	"slices"

	"shardmove"
)

const (
	capacity     = 200
	bytesPerTick = 10
)

type controller struct {
	coordinator *shardmove.Coordinator
	machines    []shardmove.MachineID
	sizes       map[shardmove.ShardID]int64
	tasks       []task
}

// A real controller would give each step a goroutine, and a context to cancel it by.
type task struct {
	shardmove.Step
	bytesCopied int64
}

func main() {
	coordinator, err := shardmove.New(shardmove.Settings{
		MaxSteps: 2, MaxCopiesPerMachine: 2, TolerancePercent: 2,
	})
	check(err)
	defer coordinator.Close()
	c := &controller{coordinator: coordinator, sizes: map[shardmove.ShardID]int64{}}

	for id := shardmove.ShardID(1); id <= 4; id++ {
		c.sizes[id] = 30
		check(coordinator.SetShard(shardmove.Shard{ID: id, Size: c.sizes[id], Required: 2}))
	}
	fmt.Println("Three machines hold four shards, with two copies of each.")
	c.addMachine(1, 1, 2, 3)
	c.addMachine(2, 1, 2, 4)
	c.addMachine(3, 3, 4)
	c.settle()

	fmt.Println("Machine 4 is added.")
	c.addMachine(4)
	c.tick()

	fmt.Println("Machine 1 fails.")
	c.removeMachine(1)
	c.settle()

	fmt.Println("Machine 2 is retired.")
	check(coordinator.SetRetiring(2, true))
	c.settle()
}

// addMachine adds a machine, in a rack of its own, that has complete copies of these shards.
func (c *controller) addMachine(id shardmove.MachineID, shards ...shardmove.ShardID) {
	var holdings []shardmove.Holding
	for _, shard := range shards {
		holdings = append(holdings, shardmove.Holding{Shard: shard, State: shardmove.Complete})
	}
	machine := shardmove.Machine{ID: id, Rack: shardmove.RackID(id), Capacity: capacity}
	check(c.coordinator.AddMachine(machine, holdings...))
	c.machines = append(c.machines, id)
}

func (c *controller) removeMachine(id shardmove.MachineID) {
	check(c.coordinator.RemoveMachine(id))
	c.machines = slices.DeleteFunc(c.machines, func(each shardmove.MachineID) bool { return each == id })
}

// tick asks for a plan and takes each step a little further. It returns false if there are none.
func (c *controller) tick() bool {
	plan, err := c.coordinator.Plan()
	check(err)
	for _, step := range plan.Start {
		fmt.Printf("  step %d: %s\n", step.ID, describe(step))
		c.tasks = append(c.tasks, task{Step: step})
	}

	tasks := c.tasks
	c.tasks = nil
	for _, task := range tasks {
		switch {
		case slices.Contains(plan.Cancel, task.ID):
			c.cancel(task)
		case task.Action == shardmove.Copy && task.bytesCopied < c.sizes[task.Shard]:
			task.bytesCopied += bytesPerTick
			check(c.coordinator.ReportProgress(task.ID, task.bytesCopied))
			c.tasks = append(c.tasks, task)
		default:
			check(c.coordinator.Finish(task.ID, shardmove.Done))
		}
	}
	return len(tasks) > 0
}

func (c *controller) cancel(task task) {
	fmt.Printf("  step %d is canceled after %d bytes\n", task.ID, task.bytesCopied)
	outcome := shardmove.Skipped
	if task.bytesCopied > 0 {
		outcome = shardmove.Failed // It has left a partial copy, which a later step will drop.
	}
	check(c.coordinator.Finish(task.ID, outcome))
}

// settle works until there's nothing left to do, and then shows the cluster.
func (c *controller) settle() {
	for c.tick() {
	}
	for _, id := range c.machines {
		usage, err := c.coordinator.Usage(id)
		check(err)
		fmt.Printf("  machine %d holds %d of %d bytes\n", id, usage.Used, usage.Capacity)
	}
	stuck, err := c.coordinator.Stuck()
	check(err)
	for _, each := range stuck {
		fmt.Printf("  shard %d is stuck: %s\n", each.Shard, each.Reason)
	}
}

func describe(step shardmove.Step) string {
	if step.Action == shardmove.Copy {
		return fmt.Sprintf("copy shard %d from machine %d to %d", step.Shard, step.Source, step.Machine)
	}
	return fmt.Sprintf("%s shard %d on machine %d", step.Action, step.Shard, step.Machine)
}

func check(err error) {
	if err != nil {
		log.Fatal(err)
	}
}

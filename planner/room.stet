// Keeps a move out of room that the work under way may yet clear for a more urgent shard.

import /core/coordinator { Coordinator }
import /core/shard { MachineId, ShardId }
import ./targets { is_open, leaving_racks }

// Whether a move has to wait, because one of the `urgent` shards may soon fit on its target. Those
// are shards that have no room as things stand.
pub fn must_give_way(coordinator: Coordinator, target: MachineId, urgent: [ShardId]) -> Bool {
  // A move only waits for steps that are running, so the work never stalls.
  claim if result { not coordinator.jobs.is_empty() }

  if urgent.is_empty() or coordinator.jobs.is_empty() { return false }

  machine = coordinator.cluster.machines[target]
  most_room = machine.room() + bytes_in_flux(coordinator, target)
  urgent.any(other => {
    shard = coordinator.cluster.shards[other]
    shard.size <= most_room
      and is_open(machine.rack, shard, leaving_racks(shard, coordinator.cluster))
  })
}

// The most that the work under way could free on a machine. Moves come after every drop that can
// start, so a replica that's still to be dropped belongs to a shard that has a step running. One
// whose drops have failed too often frees nothing.
fn bytes_in_flux(coordinator: Coordinator, machine: MachineId) -> Int {
  Set.of(coordinator.jobs.map(job => job.step.shard)).keys().sum(id => {
    shard = coordinator.cluster.shards[id]
    may_go =
      shard.state_on(machine) is not none and not coordinator.failures.is_undroppable(id, machine)
    if may_go { shard.size } else { 0 }
  })
}

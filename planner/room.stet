// Keeps a move out of room that the work under way may yet clear for a more urgent shard.

import /coordinator { Coordinator }
import /core/shard { MachineId }
import ./host { is_open }
import ./targets { Targets, leaving_racks }
import ./work { Task }

// Whether a move has to wait, because a shard with an `urgent` task may soon fit on its target, and
// had no room on any machine `before_moves` began in this plan.
pub fn must_give_way(
  coordinator: Coordinator,
  target: MachineId,
  urgent: [Task],
  before_moves: Targets,
) -> Bool {
  // A move only waits for steps that are running, so the work never stalls.
  claim if result { not coordinator.jobs.is_empty() }

  backlog = coordinator.agenda.backlog
  if backlog.entries.is_empty() or coordinator.jobs.is_empty() { return false }

  machine = coordinator.cluster.machines[target]
  most_room = machine.room() + bytes_in_flux(coordinator, target)
  backlog.lanes.any((lane, _) => {
    if not urgent.has(lane.task) or lane.closed.has(machine.rack) { return false }

    backlog.any_between(lane, machine.room(), most_room, id => {
      shard = coordinator.cluster.shards[id]
      leaving = leaving_racks(shard, coordinator.cluster)
      is_open(machine.rack, shard, leaving) and not before_moves.can_take_elsewhere(shard, leaving)
    })
  })
}

// The most that the work under way could free on a machine. Moves come after every drop that can
// start, so a replica that's still to be dropped belongs to a shard that has a step running. One
// whose drops have failed too often frees nothing.
fn bytes_in_flux(coordinator: Coordinator, machine: MachineId) -> Int {
  Set.of(coordinator.jobs.map(job => job.step.shard)).keys().sum(id => {
    shard = coordinator.cluster.shards[id]
    may_go =
      shard.state_on(machine) is not none and not coordinator.failures.is_undroppable(id, machine)
    if may_go { shard.size } else { 0 }
  })
}

// Moves copies off the machines where they shouldn't be. A move only begins here, with its copy.
// Once that has arrived, tidy.stet promotes it and drops the one that's then spare.

import /coordinator { Coordinator, same_books }
import /core/shard { MachineId, Shard, ShardId }
import ./needs {
  can_evacuate, finds_least_failed, frees_no_evacuation, is_candidate, may_use,
  has_possible_evacuation, only_evacuated, repaired_nothing,
}
import ./room { must_give_way }
import ./search { first_possible }
import ./targets { Targets, all_targets, finds_every_place, is_a_place, leaving_racks, start_copy }
import ./work { Task }

// Gives another replica to each shard that has to leave a machine or has two in a rack, the largest
// first. Returns false if some of them have to wait.
pub fn evacuate(edit coordinator: Coordinator, before_moves: Targets) -> Bool {
  claim repaired_nothing(old coordinator, coordinator)
  claim only_evacuated(old coordinator, coordinator)
  claim result or not coordinator.jobs.is_empty()
  claim if result { not has_possible_evacuation(coordinator) }

  loop {
    decreases coordinator.settings.max_steps - coordinator.jobs.size  // Each pass takes a slot.
    invariant repaired_nothing(old coordinator, coordinator)
      and only_evacuated(old coordinator, coordinator)

    (id, target) = next_evacuation(edit coordinator) else return true
    if must_give_way(coordinator, target, [:repair], before_moves) { return false }
    proof finds_least_failed(id, coordinator)
    proof frees_no_evacuation(old coordinator, coordinator)
    if not start_copy(edit coordinator, id, target) { return false }
  }
}

// The largest misplaced shard that has somewhere to go, and its best target.
fn next_evacuation(edit coordinator: Coordinator) -> (ShardId, MachineId)? {
  claim same_books(old coordinator, coordinator)
  claim if result is some((id, target)) {
    shard = coordinator.cluster.shards[id]
    can_evacuate(id, coordinator)
      and is_candidate(target, shard, coordinator.cluster)
      and may_use(target, shard, coordinator.cluster)
      and coordinator.cluster.machines[target].room() >= shard.size
  } else {
    not has_possible_evacuation(coordinator)
  }

  targets = all_targets(coordinator, Task.evacuation.pool)
  id = try first_possible(edit coordinator, :evacuation, targets)
  shard = coordinator.cluster.shards[id]
  leaving = leaving_racks(shard, coordinator.cluster)
  proof finds_every_place(targets, shard, leaving, coordinator.cluster, :in_service)
  target = try targets.best_for(id, shard, leaving, coordinator.failures)?.id
  proof is_a_place(target, shard, leaving, coordinator.cluster)
  (id, target)
}

// Whether a step is running for a shard that still has to leave a machine, or is twice in a rack.
// One that keeps failing doesn't count.
pub fn is_evacuating(coordinator: Coordinator) -> Bool {
  coordinator.jobs.any(job => {
    if coordinator.failures.is_at_failure_limit(job.step.shard) { return false }

    shard = coordinator.cluster.shards[job.step.shard]
    shares_a_rack(shard)
      or shard.replicas.any(replica => coordinator.cluster.must_leave(shard, replica.machine))
  })
}

// A move's pair doesn't count, unless a loss elsewhere has left the shard needing both.
fn shares_a_rack(shard: Shard) -> Bool {
  (shard.replaced() is not none and shard.expected_count() <= shard.required)
    or shard.replicas.any(replica => {
      shard.pair?.from != replica.machine and shard.has_rival(replica.machine, replica.rack)
    })
}

// Evens out data across storage machines. The controller reports what it sees to a Coordinator, and
// then asks `plan` what to do.

import ./core/coordinator { Coordinator }
import ./core/step { Job, StepId }
import ./planner/repair { start_repairs }
import ./planner/tidy { tidy_shards }

pub data Plan {
  // Running steps that are no longer safe. Each is listed until its outcome is reported.
  cancel: List<StepId>,
  // New steps, which may be carried out in any order or all at once.
  start: List<Job>,
}

// Orders as many steps as the limits allow, the most urgent first.
export fn plan(edit coordinator: Coordinator) -> Plan {
  first_new = coordinator.jobs.size
  if coordinator.has_free_slot() { tidy_shards(edit coordinator, shard => shard.is_short()) }
  if coordinator.has_free_slot() { start_repairs(edit coordinator) }
  if coordinator.has_free_slot() { tidy_shards(edit coordinator, shard => not shard.is_short()) }

  Plan {
    cancel: coordinator.jobs.filter(job => job.is_canceled).map(job => job.id),
    start: copy coordinator.jobs[first_new..],
  }
}

// The steps whose outcome hasn't been reported, oldest first.
export fn running(coordinator: Coordinator) -> List<Job> { coordinator.jobs }

// Evens out data across storage machines. The controller reports what it sees to a Coordinator, and
// then asks `plan` what to do.

import ./coordinator { Coordinator, only_maintenance_changed, only_ordered }
import ./core/changes { only_cleared }
import ./core/cluster { Cluster }
import ./core/problem { Problem }
import ./core/safety {
  does_no_harm, is_away, is_spared, leaves_enough_in_reach, safe_is_harmless, spared_leaves_enough,
}
import ./core/shard { MachineId, Replica, ShardId }
import ./core/step { Job, StepId }
import ./planner/clear { clear_machines }
import ./planner/needs {
  can_be_cleared, has_unfinished_repair, evens_out_last, gives_repairs_the_slots, holds_up_clearing,
  is_all_done, moves_after_repairs, stays_done,
}
import ./planner/schedule { start_steps }
import ./planner/stuck { Stuck, find_stuck, lists_the_stuck }

pub data Plan {
  // Running steps that are no longer safe. Each is listed until its outcome is reported.
  cancel: List<StepId>,
  // New steps, which may be carried out in any order or all at once.
  start: List<Job>,
  // The waiting machines that may now be switched off, in the order of asking. Each is listed once.
  cleared: List<MachineId> = [],
}

// Orders as many steps as the limits allow, the most urgent first, and then clears machines.
export fn plan(edit coordinator: Coordinator) -> Plan {
  // `start` has every step that was ordered, and `cleared` every machine that was cleared. The
  // books change by nothing else.
  claim coordinator.jobs == old coordinator.jobs + result.start
  claim only_cleared(
    old coordinator.cluster.maintenance,
    coordinator.cluster.maintenance,
    result.cleared,
  )
  claim any between: Coordinator {
    only_ordered(old coordinator, between)
      and only_maintenance_changed(between, coordinator)
      and is_in_turn(old coordinator, between, coordinator, result.cleared)
  }

  claim every job in coordinator.jobs {
    result.cancel.has(job.id) or does_no_harm(job, coordinator.cluster)
  }

  // No step is ever for a shard that has been removed, and not added again.
  claim every job in result.start { (old coordinator.cluster).shards.has(job.step.shard) }

  // It cancels only the steps that a report made harmful, and none that it has just ordered.
  claim every job in coordinator.jobs { result.cancel.has(job.id) == job.is_canceled }
  claim every id in result.cancel {
    any job in old coordinator.jobs { job.id == id }
  }

  // Switching off all that it clears interrupts no step, and leaves each shard within reach.
  claim every machine in result.cleared {
    is_spared(machine, coordinator.jobs, coordinator.cluster)
      and leaves_enough_in_reach(machine, coordinator.cluster)
  }

  // It only leaves nothing running when every shard is right, or `stuck_shards` lists it, or its
  // extra copies wait for a machine that's away. A rule keeps each copy that isn't complete.
  claim if coordinator.jobs.is_empty() { is_all_done(coordinator) }

  // Go holds a lock during the call, so a plan that went on forever would block every report.
  claim terminates

  first_new = coordinator.jobs.size
  start_steps(edit coordinator)
  spec ordered = coordinator
  cleared = clear_machines(edit coordinator)
  prove every machine in cleared { leaves_enough_in_reach(machine, coordinator.cluster) } by {
    spared_leaves_enough(machine, coordinator.jobs, coordinator.cluster)
  }

  prove if coordinator.jobs.is_empty() { is_all_done(coordinator) } by {
    stays_done(ordered, coordinator, cleared)
  }

  prove every job in coordinator.jobs {
    job.is_canceled or does_no_harm(job, coordinator.cluster)
  } by {
    safe_is_harmless(job, coordinator.cluster)
  }

  Plan {
    cancel: coordinator.jobs.filter(job => job.is_canceled).map(job => job.id),
    start: copy coordinator.jobs[first_new..],
    cleared,
  }
}

// Repairs come first, and evening out comes last. Once its steps are `ordered`, a plan clears
// nothing if a repair is unfinished, and otherwise leaves no machine waiting that it could clear.
spec fn is_in_turn(
  was: Coordinator,
  ordered: Coordinator,
  now: Coordinator,
  cleared: [MachineId],
) -> Bool {
  gives_repairs_the_slots(was, ordered)
    and moves_after_repairs(was, ordered)
    and evens_out_last(was, ordered)
    and if has_unfinished_repair(ordered) {
      cleared.is_empty()
    } else {
      every machine: MachineId { not can_be_cleared(machine, now) }
    }
}

// The steps whose outcome hasn't been reported, oldest first.
export fn running(coordinator: Coordinator) -> List<Job> { coordinator.jobs }

// The shards that need another copy and can't be given one as things stand, or that have one whose
// drops keep failing, in order of their ids.
export fn stuck_shards(coordinator: Coordinator) -> List<Stuck> {
  claim lists_the_stuck(result, coordinator)

  find_stuck(coordinator)
}

// `held_by` has the shards that keep a waiting machine from being cleared, in order of their ids.
pub data InMaintenance { machine: MachineId, is_away: Bool, held_by: List<ShardId> }

// The machines that are waiting or away, in the order of asking or adding.
export fn in_maintenance(coordinator: Coordinator) -> List<InMaintenance> {
  spec books = coordinator.cluster

  claim result.map(each => each.machine) == books.maintenance.stages.keys()
  claim every each in result {
    each.is_away == is_away(each.machine, books) and every id: ShardId {
      each.held_by.has(id)
        == (not each.is_away
          and books.state_of(id, each.machine) is not none
          and holds_up_clearing(books.shards[id], books))
    }
  }

  cluster = coordinator.cluster
  cluster.maintenance.stages.map((machine, stage) => InMaintenance {
    machine,
    is_away: stage == :away,
    held_by: if stage == :away { [] } else { held_by(machine, cluster) },
  })
}

fn held_by(machine: MachineId, cluster: Cluster) -> List<ShardId> {
  proved require cluster.contents.has(machine)
  claim every id: ShardId {
    result.has(id)
      == (cluster.state_of(id, machine) is not none
        and holds_up_clearing(cluster.shards[id], cluster))
  }

  prove every id: ShardId {
    cluster.contents[machine].has(id) == (cluster.state_of(id, machine) is not none)
  }

  prove every _, shard in cluster.shards {
    cluster.maintenance.can_spare_one(shard) != holds_up_clearing(shard, cluster)
  }

  cluster.contents[machine].keys()
    .filter(id => not cluster.maintenance.can_spare_one(cluster.shards[id]))
    .sorted()
}

// Where a shard's copies are, and what state each is in.
export fn copies_of(coordinator: Coordinator, id: ShardId) -> List<Replica> fails Problem {
  claim succeeds == coordinator.cluster.shards.has(id)
  claim if succeeds {
    is_permutation(result, coordinator.cluster.shards[id].replicas)
  }

  shard = coordinator.cluster.shards.get(id) else fail :unknown_shard
  shard.replicas.sorted_by(replica => replica.machine)
}

// `used` and `copies` include the copies that are still arriving or being dropped.
pub data Usage { capacity: Int, used: Int, copies: Int }

// A retiring machine may be taken away once it has no copies.
export fn usage_of(coordinator: Coordinator, id: MachineId) -> Usage fails Problem {
  spec cluster = coordinator.cluster

  claim succeeds == cluster.machines.has(id)
  claim if succeeds {
    result.capacity == cluster.machines[id].capacity
      and result.used == cluster.shards.values().sum(shard => shard.bytes_on(id))
  }

  // A machine is never said to be empty while it has any part of a shard.
  claim if succeeds {
    (result.copies == 0) == every shard: ShardId { cluster.state_of(shard, id) is none }
  }

  machine = coordinator.cluster.machines.get(id) else fail :unknown_machine
  Usage {
    capacity: machine.capacity,
    used: machine.used,
    copies: coordinator.cluster.contents[id].size,
  }
}

// Lemmas about the terms in needs.stet.

part of needs

// No step makes a shard short, or ends that, by being ordered.
pub proof fn stays_short(was: Coordinator, now: Coordinator) {
  require only_ordered(was, now)
  claim every id: ShardId { is_short(id, now.cluster) == is_short(id, was.cluster) }
}

pub proof fn still_repaired_nothing(first: Coordinator, was: Coordinator, now: Coordinator) {
  about repaired_nothing(first, was), repaired_nothing(was, now)
  claim if repaired_nothing(first, was) and repaired_nothing(was, now) {
    repaired_nothing(first, now)
  }

  if only_ordered(first, was) { stays_short(first, was) }
}

// If a shard has a source, one has failed least, and likewise a place.
pub proof fn finds_least_failed(id: ShardId, coordinator: Coordinator) {
  spec shard = coordinator.cluster.shards[id]
  spec machines = coordinator.cluster.machines

  require coordinator.cluster.shards.has(id)

  claim if has_reachable_source(shard, coordinator.cluster) and coordinator.jobs.is_empty() {
    has_idle_source(id, coordinator)
  }

  claim if any machine, _ in machines { can_receive(machine, shard, coordinator.cluster) } {
    any machine, _ in machines { is_best_place(machine, id, coordinator) }
  }

  sources = shard.replicas.filter(replica => can_be_read(replica, coordinator.cluster))
  if sources.min_by(replica => blame(replica.machine, id, coordinator.failures)) is some(best) {
    prove shard.replicas.has(best) and can_be_read(best, coordinator.cluster)
    prove every other in shard.replicas {
      not can_be_read(other, coordinator.cluster)
        or blame(best.machine, id, coordinator.failures)
          <= blame(other.machine, id, coordinator.failures)
    }
  }

  places = machines.keys().filter(machine => can_receive(machine, shard, coordinator.cluster))

  if places.min_by(machine => blame(machine, id, coordinator.failures)) is some(best) {
    prove is_best_place(best, id, coordinator)
  }
}

// Steps only use up room and idle machines, so they make no other shard ready for repair. A shard
// that waits for a busy target still does, as nothing can take that target's room.
pub proof fn was_ready_before(was: Coordinator, now: Coordinator, id: ShardId) {
  require only_ordered(was, now)
  claim if now.cluster.shards.get(id) == was.cluster.shards.get(id)
      and is_ready_for_repair(id, now) {
    is_ready_for_repair(id, was)
  }

  prove every machine: MachineId {
    (if is_idle(machine, now) { is_idle(machine, was) })
      and (now.cluster.machines.get(machine) == was.cluster.machines.get(machine)
        or is_idle(machine, was))
  } by {
    only_gets_busier(machine, was, now)
  }

  if now.cluster.shards.get(id) == was.cluster.shards.get(id) and is_ready_for_repair(id, now) {
    shard = was.cluster.shards[id]
    prove every machine, _ in now.cluster.machines {
      if can_receive(machine, shard, now.cluster) { can_receive(machine, shard, was.cluster) }
    }

    finds_least_failed(id, was)
    prove every best, _ in was.cluster.machines {
      every machine, _ in now.cluster.machines {
        if is_best_place(best, id, was) and is_best_place(machine, id, now) {
          is_idle(best, was) or is_best_place(machine, id, was)
        }
      }
    }

    prove has_idle_place(id, was)
  }
}

// A machine that a step was ordered to was idle until then.
proof fn only_gets_busier(machine: MachineId, was: Coordinator, now: Coordinator) {
  require now.settings == was.settings and was.jobs.is_prefix_of(now.jobs)
  claim if is_idle(machine, now) { is_idle(machine, was) }
  claim every i in was.jobs.size..now.jobs.size {
    if now.jobs[i].step.action is :copy_from(_) and now.jobs[i].step.machine == machine {
      is_idle(machine, was)
    }
  }

  prove now.jobs == was.jobs + now.jobs[was.jobs.size..]
}

// Steps for healthy shards make no repair ready.
pub proof fn frees_no_repairs(was: Coordinator, now: Coordinator) {
  require repaired_nothing(was, now)
  claim if has_ready_repair(now) { has_ready_repair(was) }

  prove every id, shard in now.cluster.shards {
    if is_ready_for_repair(id, now) { is_ready_for_repair(id, was) }
  } by {
    tests_agree(shard)
    was_ready_before(was, now, id)
  }
}

// Steps that leave no repair running don't change which repairs are possible, if none is a copy.
proof fn blocks_no_repair(was: Coordinator, now: Coordinator) {
  require only_ordered(was, now) and not has_running_repair(now)
  require every i in was.jobs.size..now.jobs.size { now.jobs[i].step.action is not :copy_from(_) }
  claim if has_possible_repair(was) { has_possible_repair(now) }

  stays_short(was, now)
  prove every id, machine in was.cluster.machines { now.cluster.machines.get(id) == machine }
  prove every id, shard in was.cluster.shards {
    if needs_repair(shard) and not has_hit_failure_limit(id, was.failures) {
      now.cluster.shards.get(id) == shard
    }
  } by {
    tests_agree(shard)
  }

  prove every id, shard in was.cluster.shards {
    if needs_repair(shard) and may_be_copied(id, was) { may_be_copied(id, now) }
  } by {
    tests_agree(shard)

    // This step keeps the proof well within the prover's limits.
    prove every machine, _ in was.cluster.machines {
      is_candidate(machine, shard, now.cluster) == is_candidate(machine, shard, was.cluster)
    }

    prove has_place(shard, now.cluster, :reachable)
  }
}

// The planner's tests of a shard agree with the terms in needs.stet.
pub proof fn tests_agree(shard: Shard) {
  claim shard.lacks_replica() == needs_repair(shard)
  claim (shard.complete_count() > 0) == has_source(shard)
  claim if needs_repair(shard) { shard.is_short() and not shard.is_in_order() }
}

// The agenda lists each shard that has a promote or a drop to be ordered, by whether it's short.
pub proof fn is_noticed(id: ShardId, coordinator: Coordinator) {
  spec cluster = coordinator.cluster

  claim every are_short: Bool {
    if coordinator.agenda.lists_untidy(id, are_short) {
      cluster.shards.get(id) is some(shard) and shard.is_short() == are_short
    }
  }

  claim if cluster.shards.get(id) is some(shard) {
    is_tidy(id, shard, cluster, coordinator.failures)
      or coordinator.agenda.lists_untidy(id, shard.is_short())
  }

  prove coordinator.agenda.is_right_for(id, cluster, coordinator.failures)
  if cluster.shards.get(id) is some(shard) {
    each_has_its_state(shard)
    prove is_tidy(id, shard, cluster, coordinator.failures)
      or is_untidy(id, shard, cluster, coordinator.failures)
  }
}

// The backlog has each shard that could be given a copy if there were a place for it.
pub proof fn is_queued(id: ShardId, coordinator: Coordinator) {
  spec cluster = coordinator.cluster
  spec shard = cluster.shards[id]
  spec entry = coordinator.agenda.backlog.entries.get(id)

  require coordinator.agenda.pending.is_empty()

  claim if entry is some(found) { describes(found, id, cluster, coordinator.failures) }
  claim (entry is some(found) and found.lane.task == :repair and not found.lane.is_held)
    == (cluster.shards.has(id)
      and needs_repair(shard)
      and has_reachable_source(shard, cluster)
      and not has_hit_failure_limit(id, coordinator.failures))
  claim (entry is some(found) and found.lane.task == :evacuation and not found.lane.is_held)
    == (cluster.shards.has(id)
      and needs_move(shard, cluster)
      and not must_stay(shard, cluster)
      and not has_hit_failure_limit(id, coordinator.failures))

  prove coordinator.agenda.is_right_for(id, cluster, coordinator.failures)
  if cluster.shards.has(id) {
    tests_agree(shard)
    pins_agree(shard, cluster)
  }
}

// The planner's test of whether maintenance holds a shard agrees with `must_stay`.
pub proof fn pins_agree(shard: Shard, cluster: Cluster) {
  claim cluster.maintenance.pins(shard) == must_stay(shard, cluster)
  claim if has_source(shard) and not must_stay(shard, cluster) {
    has_reachable_source(shard, cluster)
  }
}

// The planner's test of whether a shard has to move agrees with `needs_move`.
pub proof fn moves_agree(shard: Shard, cluster: Cluster) {
  require is_placed(shard, cluster.machines)
  claim needs_move(shard, cluster)
    == (shard.is_exact()
      and (shard.is_crowded()
        or any replica in shard.replicas { cluster.must_leave(shard, replica.machine) }))
  claim not (needs_move(shard, cluster) and needs_repair(shard))

  tests_agree(shard)
  prove every replica in shard.replicas {
    cluster.must_leave(shard, replica.machine) == is_leaving(replica.machine, shard, cluster)
  }

  prove shard.is_settled() == shard.is_in_order()
}

// With no machine in maintenance, any source and any place will do.
pub proof fn uses_any(shard: Shard, cluster: Cluster) {
  claim if cluster.maintenance.stages.is_empty()
      and has_source(shard)
      and has_place(shard, cluster, :all) {
    can_be_copied(shard, cluster)
  }

  claim if can_be_copied(shard, cluster) { has_source(shard) and has_place(shard, cluster, :all) }
}

// A shard that a step was ordered for has a replica under way, and the others only lose room.
pub proof fn frees_no_evacuation(was: Coordinator, now: Coordinator) {
  require only_ordered(was, now)
  claim every id: ShardId {
    if can_evacuate(id, now) { can_evacuate(id, was) }
  }

  claim every i in was.jobs.size..now.jobs.size { not can_evacuate(now.jobs[i].step.shard, now) }

  unsettles(was, now)
}

proof fn unsettles(was: Coordinator, now: Coordinator) {
  require only_ordered(was, now)
  claim every i in was.jobs.size..now.jobs.size {
    step = now.jobs[i].step
    now.cluster.shards.get(step.shard) is some(shard)
      and any replica in shard.replicas { replica.state != :complete }
  }
}

// A replica keeps its rack until its drop is done, so no step clears the way for a promote at once.
pub proof fn no_new_promotes(was: Coordinator, now: Coordinator, id: ShardId) {
  require only_ordered(was, now) and was.cluster.shards.has(id)
  require now.cluster.shards[id].pair == was.cluster.shards[id].pair
  claim every replica in now.cluster.shards[id].replicas {
    if can_promote(replica, now.cluster.shards[id]) {
      was.cluster.shards[id].replicas.has(replica) and can_promote(replica, was.cluster.shards[id])
    }
  }

  each_has_its_state(was.cluster.shards[id])
  each_has_its_state(now.cluster.shards[id])
  prove every machine: MachineId {
    state = now.cluster.state_of(id, machine)
    state == was.cluster.state_of(id, machine) or state is some(:copying | :promoting | :dropping)
  }

  prove every other in was.cluster.shards[id].replicas {
    any kept in now.cluster.shards[id].replicas {
      kept.machine == other.machine and kept.rack == other.rack
    }
  } by {
    prove now.cluster.state_of(id, other.machine) is not none
  }
}

pub proof fn frees_no_promotes(was: Coordinator, now: Coordinator) {
  require only_ordered(was, now)
  claim every id, shard in was.cluster.shards {
    if now.cluster.shards[id].pair == shard.pair and awaits_promote(now.cluster.shards[id]) {
      awaits_promote(shard)
    }
  }

  claim if has_ready_promote(now.cluster) { has_ready_promote(was.cluster) }

  prove every id, shard in was.cluster.shards {
    if now.cluster.shards[id].pair == shard.pair and awaits_promote(now.cluster.shards[id]) {
      awaits_promote(shard)
    }
  } by {
    no_new_promotes(was, now, id)
  }

  stays_short(was, now)
}

// With no step running, and none that any part of the planner would order, the work is done.
pub proof fn nothing_is_left(coordinator: Coordinator) {
  require coordinator.jobs.is_empty() and every id, shard in coordinator.cluster.shards {
    is_tidy(id, shard, coordinator.cluster, coordinator.failures)
  }

  require not has_possible_repair(coordinator) and not has_possible_evacuation(coordinator)
  claim is_all_done(coordinator)

  prove every id, shard in coordinator.cluster.shards { is_done(id, coordinator) } by {
    leaves_only_kept_replicas(coordinator, id)
    tests_agree(shard)
  }
}

// A tidy shard with no step running has only complete replicas, and those that a rule keeps.
proof fn leaves_only_kept_replicas(coordinator: Coordinator, id: ShardId) {
  spec cluster = coordinator.cluster
  spec failures = coordinator.failures
  spec shard = cluster.shards[id]

  require coordinator.jobs.is_empty()
    and cluster.shards.has(id)
    and is_tidy(id, shard, cluster, failures)

  claim every replica in shard.replicas {
    replica.state == :complete or is_kept(replica, id, shard, cluster, failures)
  }

  claim has_blocked_arrival(id, shard, cluster, failures)
    or has_failing_drop(id, failures)
    or every replica in shard.replicas { replica.state is :complete | :partial }
  claim if has_source(shard)
      and not has_away_copy(shard, cluster)
      and not has_failing_drop(id, failures) {
    every replica in shard.replicas { replica.state == :complete }
  }

  each_has_its_state(shard)

  prove every replica in shard.replicas {
    every other in shard.replicas {
      if replica.state == :copied and other.state == :copied and other.rack == replica.rack {
        other.machine == replica.machine
      }
    }
  } by {
    prove is_arrival(id, replica.machine, coordinator.jobs, coordinator.cluster)
  }

  prove every replica in shard.replicas {
    replica.state is :complete | :partial
      or (replica.state == :copied and not is_away(replica.machine, coordinator.cluster))
  }
}

// With no step running, every machine is idle.
pub proof fn possible_is_ready(coordinator: Coordinator) {
  require coordinator.jobs.is_empty()
  claim if has_possible_repair(coordinator) { has_ready_repair(coordinator) }

  prove every id, shard in coordinator.cluster.shards {
    if needs_repair(shard) and may_be_copied(id, coordinator) {
      is_ready_for_repair(id, coordinator)
    }
  } by {
    finds_least_failed(id, coordinator)
  }
}

// Moves that begin once no repair is running or possible are in turn for the plan as a whole.
pub proof fn moved_in_turn(first: Coordinator, was: Coordinator, now: Coordinator) {
  require only_ordered(first, was) and repaired_nothing(was, now)
  require every i in first.jobs.size..was.jobs.size {
    was.jobs[i].step.action is not :copy_from(_) or is_short(was.jobs[i].step.shard, first.cluster)
  }

  require not has_running_repair(was) and not has_possible_repair(was)
  require only_evacuated(was, now) or not has_possible_evacuation(now)
  claim moves_after_repairs(first, now) and evens_out_last(first, now)

  stays_short(first, was)
  stays_short(was, now)
  blocks_no_repair(first, was)
  frees_no_evacuation(first, was)
}

// Clearing a machine gives no shard anything to do, and makes no copy possible.
pub proof fn stays_done(was: Coordinator, now: Coordinator, cleared: [MachineId]) {
  require only_maintenance_changed(was, now)
  require only_cleared(was.cluster.maintenance, now.cluster.maintenance, cleared)
  require every machine in cleared { is_spared(machine, now.jobs, now.cluster) }
  require is_all_done(was)
  claim is_all_done(now)

  prove every id, shard in now.cluster.shards { is_done(id, now) } by {
    prove is_done(id, was)
    prove every replica in shard.replicas {
      is_leaving(replica.machine, shard, now.cluster)
        == is_leaving(replica.machine, shard, was.cluster)
    }

    frees_no_copy(shard, was.cluster, now.cluster, cleared)
    prove if is_stuck(id, was) { is_stuck(id, now) }
  }
}

proof fn frees_no_copy(shard: Shard, was: Cluster, now: Cluster, cleared: [MachineId]) {
  require identical(now.machines, was.machines)
    and only_cleared(was.maintenance, now.maintenance, cleared)
  require every replica in shard.replicas {
    is_leaving(replica.machine, shard, now) == is_leaving(replica.machine, shard, was)
  }

  claim has_to_leave(shard, now) == has_to_leave(shard, was)
  claim if can_be_copied(shard, now) { can_be_copied(shard, was) }
  claim if has_away_copy(shard, was) { has_away_copy(shard, now) }

  prove every id: MachineId { is_candidate(id, shard, now) == is_candidate(id, shard, was) }
}

// What a shard needs, whether it can be given that, and what has to come first, for the claims on
// `plan` and `stuck_shards`. These read the books directly, and call nothing that the planner
// decides by.

part lemmas/needs

import /coordinator { Coordinator, only_maintenance_changed, only_ordered }
import /core/changes { has_hit_drop_limit, has_hit_failure_limit, only_cleared }
import /core/cluster { Cluster, Machine, is_placed }
import /core/failures { Failures }
import /core/maintenance { Pool }
import /core/safety { is_arrival, is_away, is_spared }
import /core/shard { MachineId, Pair, RackId, Replica, Shard, ShardId, each_has_its_state }
import /core/step { Job }
import ./index/agenda { describes }
import ./work { is_untidy }

// It has too few copies, even counting those on the way. One that's to replace a complete copy
// in its rack adds nothing until it's promoted.
pub spec fn needs_repair(shard: Shard) -> Bool {
  is_doubled = shard.pair is some(pair)
    and shard.state_on(pair.from) == :complete
    and shard.state_on(pair.to) is some(state)
    and state is not :complete | :partial | :dropping

  shard.replicas.count(replica => replica.state is not :partial | :dropping)
    < shard.required + (if is_doubled { 1 } else { 0 })
}

// It has just the copies that it requires, but one has to leave its machine, or two share a rack.
pub spec fn needs_move(shard: Shard, cluster: Cluster) -> Bool {
  shard.replicas.size == shard.required
    and (every replica in shard.replicas { replica.state == :complete })
    and (not shard.is_in_order() or has_to_leave(shard, cluster))
}

pub spec fn has_to_leave(shard: Shard, cluster: Cluster) -> Bool {
  any replica in shard.replicas { is_leaving(replica.machine, shard, cluster) }
}

// The machine is retiring, or it's waiting to be cleared and the shard requires just one copy.
pub spec fn is_leaving(machine: MachineId, shard: Shard, cluster: Cluster) -> Bool {
  cluster.machines.has(machine)
    and (cluster.machines[machine].is_retiring
      or (shard.required == 1 and is_waiting(machine, cluster)))
}

pub spec fn is_waiting(machine: MachineId, cluster: Cluster) -> Bool {
  cluster.maintenance.stages.get(machine) == :waiting
}

pub spec fn has_source(shard: Shard) -> Bool {
  any replica in shard.replicas { replica.state == :complete }
}

pub spec fn can_be_read(replica: Replica, cluster: Cluster) -> Bool {
  replica.state == :complete and not is_away(replica.machine, cluster)
}

pub spec fn has_reachable_source(shard: Shard, cluster: Cluster) -> Bool {
  any replica in shard.replicas { can_be_read(replica, cluster) }
}

pub spec fn has_away_copy(shard: Shard, cluster: Cluster) -> Bool {
  any replica in shard.replicas { is_away(replica.machine, cluster) }
}

pub spec fn is_in_pool(machine: MachineId, pool: Pool, cluster: Cluster) -> Bool {
  match pool {
    :all => true
    :reachable => not is_away(machine, cluster)
    :in_service => not cluster.maintenance.stages.has(machine)
  }
}

// A machine in maintenance holds the shard, and needn't be rid of it, so no move may begin for it.
pub spec fn must_stay(shard: Shard, cluster: Cluster) -> Bool {
  any replica in shard.replicas {
    is_away(replica.machine, cluster)
      or (is_waiting(replica.machine, cluster) and shard.required > 1)
  }
}

// The machine isn't retiring, and its rack has none of the shard.
pub spec fn is_open_to(machine: Machine, shard: Shard) -> Bool {
  not machine.is_retiring and every replica in shard.replicas { replica.rack != machine.rack }
}

// The machine can take a repair of the shard.
pub spec fn can_receive(id: MachineId, shard: Shard, cluster: Cluster) -> Bool {
  cluster.machines.get(id) is some(machine)
    and not is_away(id, cluster)
    and is_open_to(machine, shard)
    and machine.used + shard.size <= machine.capacity
}

// The shard has to leave a machine, whose replica is the only one in this rack.
pub spec fn may_replace_in(rack: RackId, shard: Shard, cluster: Cluster) -> Bool {
  needs_move(shard, cluster)
    and shard.replicas.count(replica => replica.rack == rack) == 1
    and any replica in shard.replicas {
      replica.rack == rack and is_leaving(replica.machine, shard, cluster)
    }
}

// The machine could be given the copy that the shard needs, if it had the space.
pub spec fn is_candidate(id: MachineId, shard: Shard, cluster: Cluster) -> Bool {
  cluster.machines.get(id) is some(machine)
    and (is_open_to(machine, shard)
      or (shard.is_absent_from(id)
        and not machine.is_retiring
        and may_replace_in(machine.rack, shard, cluster)))
}

pub spec fn has_place(shard: Shard, cluster: Cluster, pool: Pool) -> Bool {
  any id, machine in cluster.machines {
    is_in_pool(id, pool, cluster)
      and is_candidate(id, shard, cluster)
      and machine.used + shard.size <= machine.capacity
  }
}

// The rules for maintenance let the shard be copied to the machine.
pub spec fn may_use(machine: MachineId, shard: Shard, cluster: Cluster) -> Bool {
  if shard.replicas.count(replica => replica.state == :complete) < shard.required {
    is_in_pool(machine, :reachable, cluster)
  } else {
    is_in_pool(machine, :in_service, cluster) and not must_stay(shard, cluster)
  }
}

// It has a source and a place that the rules for maintenance let it use.
pub spec fn can_be_copied(shard: Shard, cluster: Cluster) -> Bool {
  has_reachable_source(shard, cluster)
    and if shard.replicas.count(replica => replica.state == :complete) < shard.required {
      has_place(shard, cluster, :reachable)
    } else {
      not must_stay(shard, cluster) and has_place(shard, cluster, :in_service)
    }
}

// It could be copied, and hasn't failed too often for that.
pub spec fn may_be_copied(id: ShardId, coordinator: Coordinator) -> Bool {
  coordinator.cluster.shards.get(id) is some(shard)
    and can_be_copied(shard, coordinator.cluster)
    and not has_hit_failure_limit(id, coordinator.failures)
}

pub spec fn is_stuck(id: ShardId, coordinator: Coordinator) -> Bool {
  is_denied_copy(id, coordinator) or has_failing_drop(id, coordinator.failures)
}

pub spec fn has_failing_drop(id: ShardId, failures: Failures) -> Bool {
  any machine: MachineId { has_hit_drop_limit(id, machine, failures) }
}

// It needs another copy, and has no source or no place for one that it may use, or keeps failing.
// Or the copy that it needs has arrived, and can't be promoted until a machine is back.
pub spec fn is_denied_copy(id: ShardId, coordinator: Coordinator) -> Bool {
  coordinator.cluster.shards.get(id) is some(shard)
    and if needs_copy(shard, coordinator.cluster) {
      not may_be_copied(id, coordinator)
    } else {
      is_short(id, coordinator.cluster)
        and has_blocked_arrival(id, shard, coordinator.cluster, coordinator.failures)
    }
}

pub spec fn needs_copy(shard: Shard, cluster: Cluster) -> Bool {
  needs_repair(shard) or needs_move(shard, cluster)
}

// A copy has arrived in a rack where a machine that's away has a partial one. Or it's shut out of
// its rack, and can't be dropped as the complete ones are all away.
pub spec fn has_blocked_arrival(
  id: ShardId,
  shard: Shard,
  cluster: Cluster,
  failures: Failures,
) -> Bool {
  any replica in shard.replicas {
    waits_for_rack(replica, shard, cluster)
      or (is_shut_out(replica, id, shard, failures)
        and is_last_in_reach(replica, shard, cluster)
        and has_source(shard))
  }
}

spec fn waits_for_rack(replica: Replica, shard: Shard, cluster: Cluster) -> Bool {
  replica.state == :copied and any other in shard.replicas {
    other.rack == replica.rack and other.state == :partial and is_away(other.machine, cluster)
  }
}

pub spec fn has_possible_repair(coordinator: Coordinator) -> Bool {
  any id, shard in coordinator.cluster.shards {
    needs_repair(shard) and may_be_copied(id, coordinator)
  }
}

// How many of the shard's failures the machine took part in.
pub spec fn blame(machine: MachineId, id: ShardId, failures: Failures) -> Int {
  if not failures.steps.has(id) { return 0 }
  failures.steps[id].count(step => step.action == :copy_from(machine) or step.machine == machine)
}

// The machine may take part in another copy.
pub spec fn is_idle(machine: MachineId, coordinator: Coordinator) -> Bool {
  coordinator.settings.max_copies_per_machine > coordinator.jobs.count(job => {
    job.step.action is :copy_from(source) and (source == machine or job.step.machine == machine)
  })
}

// The replica can be read, and no other that can has failed less for the shard.
pub spec fn is_best_source(
  replica: Replica,
  id: ShardId,
  cluster: Cluster,
  failures: Failures,
) -> Bool {
  can_be_read(replica, cluster) and every other in cluster.shards[id].replicas {
    not can_be_read(other, cluster)
      or blame(replica.machine, id, failures) <= blame(other.machine, id, failures)
  }
}

// One of the sources that have failed least for the shard is idle.
pub spec fn has_idle_source(id: ShardId, coordinator: Coordinator) -> Bool {
  coordinator.cluster.shards.get(id) is some(shard) and any replica in shard.replicas {
    is_best_source(replica, id, coordinator.cluster, coordinator.failures)
      and is_idle(replica.machine, coordinator)
  }
}

// The machine can receive the shard, and no other that can has failed less for it.
pub spec fn is_best_place(machine: MachineId, id: ShardId, coordinator: Coordinator) -> Bool {
  cluster = coordinator.cluster
  cluster.shards.get(id) is some(shard)
    and can_receive(machine, shard, cluster)
    and every other, _ in cluster.machines {
      if can_receive(other, shard, cluster) {
        blame(machine, id, coordinator.failures) <= blame(other, id, coordinator.failures)
      }
    }
}

pub spec fn has_idle_place(id: ShardId, coordinator: Coordinator) -> Bool {
  any machine, _ in coordinator.cluster.machines {
    is_best_place(machine, id, coordinator) and is_idle(machine, coordinator)
  }
}

// The shard needs a repair, which would need nothing but a free slot to start.
pub spec fn is_ready_for_repair(id: ShardId, coordinator: Coordinator) -> Bool {
  coordinator.cluster.shards.get(id) is some(shard)
    and needs_repair(shard)
    and not has_hit_failure_limit(id, coordinator.failures)
    and has_idle_source(id, coordinator)
    and has_idle_place(id, coordinator)
}

pub spec fn has_ready_repair(coordinator: Coordinator) -> Bool {
  any id: ShardId { is_ready_for_repair(id, coordinator) }
}

// A copy has arrived, and has its rack to itself, apart from any that it replaces.
pub spec fn awaits_promote(shard: Shard) -> Bool {
  any replica in shard.replicas { can_promote(replica, shard) }
}

pub spec fn can_promote(replica: Replica, shard: Shard) -> Bool {
  replica.state == :copied and every other in shard.replicas {
    other.rack != replica.rack
      or other.machine == replica.machine
      or replaces(replica, other, shard)
  }
}

spec fn replaces(replica: Replica, other: Replica, shard: Shard) -> Bool {
  shard.pair == Pair { from: other.machine, to: replica.machine }
}

// A repair's copy has arrived, and its promote would need nothing but a free slot to start.
pub spec fn has_ready_promote(cluster: Cluster) -> Bool {
  any id, shard in cluster.shards { is_short(id, cluster) and awaits_promote(shard) }
}

// It has fewer complete copies than it requires.
pub spec fn is_short(id: ShardId, cluster: Cluster) -> Bool {
  cluster.shards.get(id) is some(shard)
    and shard.replicas.count(replica => replica.state == :complete) < shard.required
}

// A step is running for a shard that's short, and that hasn't failed too often.
pub spec fn has_running_repair(coordinator: Coordinator) -> Bool {
  any job in coordinator.jobs {
    is_short(job.step.shard, coordinator.cluster)
      and not has_hit_failure_limit(job.step.shard, coordinator.failures)
  }
}

// Steps were ordered, and only for shards that are short.
pub spec fn only_repaired(was: Coordinator, now: Coordinator) -> Bool {
  only_ordered(was, now)
    and every i in was.jobs.size..now.jobs.size { is_short(now.jobs[i].step.shard, was.cluster) }
}

// Steps were ordered, and none for a shard that's short.
pub spec fn repaired_nothing(was: Coordinator, now: Coordinator) -> Bool {
  only_ordered(was, now) and every i in was.jobs.size..now.jobs.size {
    not is_short(now.jobs[i].step.shard, was.cluster)
  }
}

// While a repair's copy or promote is ready to start, every slot is taken, and none has just gone
// to a healthy shard.
pub spec fn gives_repairs_the_slots(was: Coordinator, now: Coordinator) -> Bool {
  if has_ready_repair(now) or has_ready_promote(now.cluster) {
    now.jobs.size == now.settings.max_steps and only_repaired(was, now)
  }
}

// A move only begins if no repair is running or possible, even by waiting for a busy machine.
pub spec fn moves_after_repairs(was: Coordinator, now: Coordinator) -> Bool {
  every i in was.jobs.size..now.jobs.size {
    if now.jobs[i].step.action is :copy_from(_)
        and not is_short(now.jobs[i].step.shard, was.cluster) {
      not has_possible_repair(was) and not has_running_repair(now)
    }
  }
}

// A shard could start to leave its machine or a shared rack, if only by waiting its turn.
pub spec fn can_evacuate(id: ShardId, coordinator: Coordinator) -> Bool {
  coordinator.cluster.shards.get(id) is some(shard)
    and needs_move(shard, coordinator.cluster)
    and may_be_copied(id, coordinator)
}

pub spec fn has_possible_evacuation(coordinator: Coordinator) -> Bool {
  any id: ShardId { can_evacuate(id, coordinator) }
}

// The step is a copy that's neither a repair nor an evacuation.
pub spec fn is_evening_out(job: Job, coordinator: Coordinator) -> Bool {
  job.step.action is :copy_from(_)
    and not is_short(job.step.shard, coordinator.cluster)
    and not can_evacuate(job.step.shard, coordinator)
}

// A move to even out machines only begins if the plan leaves no evacuation waiting.
pub spec fn evens_out_last(was: Coordinator, now: Coordinator) -> Bool {
  every i in was.jobs.size..now.jobs.size {
    if is_evening_out(now.jobs[i], was) { not has_possible_evacuation(now) }
  }
}

// Each step that was ordered is for a shard that has to leave a machine or a rack, and can.
pub spec fn only_evacuated(was: Coordinator, now: Coordinator) -> Bool {
  every i in was.jobs.size..now.jobs.size { can_evacuate(now.jobs[i].step.shard, was) }
}

// No step was ordered to even out machines.
pub spec fn evened_nothing(was: Coordinator, now: Coordinator) -> Bool {
  every i in was.jobs.size..now.jobs.size { not is_evening_out(now.jobs[i], was) }
}

// It has a spare complete replica, a partial one, or one that has arrived and been shut out of its
// rack. A drop doesn't count if it has to wait for a machine that's away, has failed five times, or
// would take the last data that's in reach.
pub spec fn awaits_drop(id: ShardId, shard: Shard, cluster: Cluster, failures: Failures) -> Bool {
  (shard.replicas.count(replica => replica.state == :complete) > shard.required
      and not has_away_copy(shard, cluster))
    or any replica in shard.replicas { is_unwanted(replica, id, shard, cluster, failures) }
}

pub spec fn is_unwanted(
  replica: Replica,
  id: ShardId,
  shard: Shard,
  cluster: Cluster,
  failures: Failures,
) -> Bool {
  (replica.state == :partial or is_shut_out(replica, id, shard, failures))
    and not is_away(replica.machine, cluster)
    and not has_hit_drop_limit(id, replica.machine, failures)
    and not is_last_in_reach(replica, shard, cluster)
}

// No other machine that isn't away has all of the data.
spec fn is_last_in_reach(replica: Replica, shard: Shard, cluster: Cluster) -> Bool {
  every other in shard.replicas {
    other.machine == replica.machine
      or other.state is not :copied | :promoting | :complete
      or is_away(other.machine, cluster)
  }
}

// It has arrived beside a replica that it doesn't replace, and that's complete or can't be dropped.
spec fn is_shut_out(replica: Replica, id: ShardId, shard: Shard, failures: Failures) -> Bool {
  replica.state == :copied and any other in shard.replicas {
    other.rack == replica.rack
      and other.machine != replica.machine
      and not replaces(replica, other, shard)
      and (other.state == :complete or has_hit_drop_limit(id, other.machine, failures))
  }
}

// Each shard has just its required copies, complete, in different racks and on machines that
// it needn't leave, or else it's stuck, or has more than that until a machine that's away is back.
// Either way, a replica that isn't complete is only left if a rule keeps it.
pub spec fn is_all_done(coordinator: Coordinator) -> Bool {
  every id: ShardId { is_done(id, coordinator) }
}

spec fn is_done(id: ShardId, coordinator: Coordinator) -> Bool {
  cluster = coordinator.cluster
  if cluster.shards.get(id) is some(shard) {
    (is_right(shard, cluster) or is_stuck(id, coordinator) or keeps_extras(shard, cluster))
      and every replica in shard.replicas {
        replica.state == :complete or is_kept(replica, id, shard, cluster, coordinator.failures)
      }
  }
}

// A partial replica is away, has had five drops fail, or may be all that can be reached. One that
// has arrived waits for a partial one that's away, or is shut out and is all that can be reached.
spec fn is_kept(
  replica: Replica,
  id: ShardId,
  shard: Shard,
  cluster: Cluster,
  failures: Failures,
) -> Bool {
  is_last = is_last_in_reach(replica, shard, cluster)
  if replica.state == :partial {
    is_away(replica.machine, cluster)
      or has_hit_drop_limit(id, replica.machine, failures)
      or is_last
  } else {
    waits_for_rack(replica, shard, cluster)
      or (is_shut_out(replica, id, shard, failures) and is_last)
  }
}

// It has the complete copies that it requires and another besides, and one of them is away.
spec fn keeps_extras(shard: Shard, cluster: Cluster) -> Bool {
  shard.replicas.count(replica => replica.state == :complete) >= shard.required
    and shard.replicas.size > shard.required
    and has_away_copy(shard, cluster)
}

spec fn is_right(shard: Shard, cluster: Cluster) -> Bool {
  shard.is_in_order() and not has_to_leave(shard, cluster)
}

// A repair's copy has arrived and could be promoted, and its shard hasn't failed too often.
pub spec fn has_unpromoted_repair(coordinator: Coordinator) -> Bool {
  any id, shard in coordinator.cluster.shards {
    is_short(id, coordinator.cluster)
      and awaits_promote(shard)
      and not has_hit_failure_limit(id, coordinator.failures)
  }
}

pub spec fn has_unfinished_repair(coordinator: Coordinator) -> Bool {
  has_running_repair(coordinator)
    or has_possible_repair(coordinator)
    or has_unpromoted_repair(coordinator)
}

pub spec fn can_be_cleared(machine: MachineId, coordinator: Coordinator) -> Bool {
  is_waiting(machine, coordinator.cluster)
    and is_spared(machine, coordinator.jobs, coordinator.cluster)
}

// The shard keeps the machines that hold it from being cleared.
pub spec fn holds_up_clearing(shard: Shard, cluster: Cluster) -> Bool {
  shard.replicas.size != shard.required or shard.required < 2 or any replica in shard.replicas {
    replica.state != :complete or is_away(replica.machine, cluster)
  }
}

pub spec fn is_tidy(id: ShardId, shard: Shard, cluster: Cluster, failures: Failures) -> Bool {
  not awaits_promote(shard) and not awaits_drop(id, shard, cluster, failures)
}

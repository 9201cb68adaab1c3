// What it means for the agenda to be up to date, and lemmas on when it stays so.

part of agenda

// The shard is listed just where it belongs, and what its lane says of it is true.
pub spec fn Agenda.is_right_for(self, id: ShardId, cluster: Cluster, failures: Failures) -> Bool {
  opaque

  has_chore = cluster.shards.get(id) is some(shard) and is_untidy(id, shard, cluster, failures)
  @untidy_short.has(id) == (has_chore and cluster.shards[id].is_short())
    and @untidy_healthy.has(id) == (has_chore and not cluster.shards[id].is_short())
    and @given_up.has(id) == is_given_up(id, cluster, failures)
    and (@pending.has(id) or @backlog.entries.has(id))
      == (lane_for(id, cluster, failures) is not none)
    and if @backlog.entries.get(id) is some(entry) { describes(entry, id, cluster, failures) }
}

pub spec fn Agenda.lists_untidy(self, id: ShardId, is_short: Bool) -> Bool {
  if is_short { @untidy_short.has(id) } else { @untidy_healthy.has(id) }
}

pub spec fn describes(entry: Entry, id: ShardId, cluster: Cluster, failures: Failures) -> Bool {
  lane = entry.lane
  cluster.shards.get(id) is some(shard)
    and entry.size == shard.size
    and lane_for(id, cluster, failures) is some(first)
    and lane.task == first.task
    and lane.is_held == first.is_held
    and are_closed(lane.closed, shard, cluster)
    and (lane.blamed.is_empty()
      or (is_blamed_by(lane, id, shard, failures) and has_all_closed(lane.closed, shard, cluster)))
    and (lane.sources.is_empty()
      or lane.task != :repair
      or has_best_sources(lane.sources, id, cluster, failures))
}

spec fn are_closed(racks: [RackId], shard: Shard, cluster: Cluster) -> Bool {
  every rack in racks {
    any replica in shard.replicas {
      replica.rack == rack and not cluster.is_leaving(shard, replica)
    }
  }
}

spec fn has_all_closed(racks: [RackId], shard: Shard, cluster: Cluster) -> Bool {
  every replica in shard.replicas {
    cluster.is_leaving(shard, replica) or racks.has(replica.rack)
  }
}

spec fn is_blamed_by(lane: Lane, id: ShardId, shard: Shard, failures: Failures) -> Bool {
  every machine: MachineId {
    if shard.state_on(machine) is none { lane.blame(machine) == failures.count_on(id, machine) }
  }
}

spec fn has_best_sources(
  sources: [MachineId],
  id: ShardId,
  cluster: Cluster,
  failures: Failures,
) -> Bool {
  every replica in cluster.shards[id].replicas {
    if is_best_source(replica, id, cluster, failures) { sources.has(replica.machine) }
  }
}

// The agenda is right for the shards that were noted, and still is for any that it was right for.
pub spec fn Agenda.has_noted(
  self,
  ids: [ShardId],
  was: Agenda,
  cluster: Cluster,
  failures: Failures,
) -> Bool {
  every id: ShardId {
    if ids.has(id) or was.is_right_for(id, cluster, failures) {
      @is_right_for(id, cluster, failures)
    }
  }
}

// Nothing differs that decides where a shard belongs.
pub spec fn is_untouched(
  id: ShardId,
  was: Cluster,
  had: Failures,
  now: Cluster,
  has: Failures,
) -> Bool {
  now.shards.get(id) == was.shards.get(id)
    and has.steps.get(id) == had.steps.get(id)
    and if was.shards.get(id) is some(shard) {
      every replica in shard.replicas {
        machine = replica.machine
        has.is_undroppable(id, machine) == had.is_undroppable(id, machine)
          and now.maintenance.stages.get(machine) == was.maintenance.stages.get(machine)
          and now.machines.get(machine)?.is_retiring == was.machines.get(machine)?.is_retiring
      }
    }
}

pub proof fn stays_right(agenda: Agenda, was: Cluster, had: Failures, now: Cluster, has: Failures) {
  claim every id: ShardId {
    if agenda.is_right_for(id, was, had) and is_untouched(id, was, had, now, has) {
      agenda.is_right_for(id, now, has)
    }
  } by {
    stays_right_for(id, agenda, was, had, now, has)
  }
}

// A shard that can spare a waiting machine has no chores, and is held alike before it's cleared and
// after.
pub proof fn stays_right_if_cleared(
  id: ShardId,
  agenda: Agenda,
  was: Cluster,
  now: Cluster,
  failures: Failures,
  machine: MachineId,
) {
  require was.shards.get(id) is some(shard) and was.maintenance.can_spare_one(shard)
  require identical(now.shards, was.shards) and identical(now.machines, was.machines)
  require was.maintenance.stages.has(machine)
    and only_stage_changed(was.maintenance, now.maintenance, machine, :away)
  require agenda.is_right_for(id, was, failures)
  claim agenda.is_right_for(id, now, failures)

  held = was.shards[id]
  prove not held.lacks_replica()
  prove now.maintenance.pins(held) == was.maintenance.pins(held)
  prove every replica in held.replicas {
    now.must_leave(held, replica.machine) == was.must_leave(held, replica.machine)
  }

  prove is_placed(held, was.machines)
  prove needs_move(held, now) == needs_move(held, was)
  prove is_given_up(id, now, failures) == is_given_up(id, was, failures)
  prove lane_for(id, now, failures) == lane_for(id, was, failures)
}

proof fn stays_right_for(
  id: ShardId,
  agenda: Agenda,
  was: Cluster,
  had: Failures,
  now: Cluster,
  has: Failures,
) {
  claim if agenda.is_right_for(id, was, had) and is_untouched(id, was, had, now, has) {
    agenda.is_right_for(id, now, has)
  }

  if is_untouched(id, was, had, now, has) and was.shards.get(id) is some(shard) {
    prove every replica in shard.replicas {
      next_action(replica, id, shard, now, has) == next_action(replica, id, shard, was, had)
        and now.is_leaving(shard, replica) == was.is_leaving(shard, replica)
        and is_best_source(replica, id, now, has) == is_best_source(replica, id, was, had)
    }

    prove is_untidy(id, shard, now, has) == is_untidy(id, shard, was, had)
    prove now.maintenance.pins(shard) == was.maintenance.pins(shard)
    prove now.maintenance.has_source(shard) == was.maintenance.has_source(shard)
    prove every replica in shard.replicas {
      now.must_leave(shard, replica.machine) == was.must_leave(shard, replica.machine)
    }

    prove is_placed(shard, was.machines) and is_placed(shard, now.machines)
    prove needs_move(shard, now) == needs_move(shard, was)
    prove is_given_up(id, now, has) == is_given_up(id, was, had)
    prove lane_for(id, now, has)?.task == lane_for(id, was, had)?.task
    prove lane_for(id, now, has)?.is_held == lane_for(id, was, had)?.is_held
  }
}

// Finds the shards that no plan can help until the cluster changes, or the controller retries them.

import /coordinator { Coordinator }
import /core/changes { has_hit_failure_limit }
import /core/cluster { Cluster, is_placed }
import /core/failures { Failures }
import /core/shard { RackId, Shard, ShardId, each_has_its_state, is_only_one_in }
import ./host { is_open }
import ./needs {
  evictions_agree, has_failing_drop, has_to_leave, needs_move, uses_any, can_be_copied,
  has_blocked_arrival, has_place, has_source, is_candidate, is_denied_copy, is_stuck, needs_copy,
  needs_repair, tests_agree,
}
import ./targets { Targets, are_leaving_racks, all_targets, finds_every_place, leaving_racks }

pub type Obstacle =
  | no_complete_copy  // There's nothing to copy from.
  | no_free_rack      // No rack that it may use has a machine that isn't retiring.
  | no_room           // No machine that it may use has the space.
  | keeps_failing     // It has a source and a place, but has failed too often.
  | in_maintenance    // It would get its copy, but for a machine that's waiting or away.
  | drop_fails        // None of those applies, but it has a copy that can't be dropped.

pub data Stuck { shard: ShardId, reason: Obstacle }

// The list has every shard that's stuck and no other, each with its true reason.
pub spec fn lists_the_stuck(list: [Stuck], coordinator: Coordinator) -> Bool {
  (every id, _ in coordinator.cluster.shards {
    if is_stuck(id, coordinator) {
      any stuck in list { stuck.shard == id }
    }
  }) and every stuck in list { is_rightly_listed(stuck, coordinator) }
}

spec fn is_rightly_listed(stuck: Stuck, coordinator: Coordinator) -> Bool {
  coordinator.cluster.shards.get(stuck.shard) is some(shard)
    and is_stuck(stuck.shard, coordinator)
    and stuck.reason == reason_for(stuck.shard, shard, coordinator)
}

spec fn reason_for(id: ShardId, shard: Shard, coordinator: Coordinator) -> Obstacle {
  if not is_denied_copy(id, coordinator) { return :drop_fails }
  if not needs_copy(shard, coordinator.cluster) { return :in_maintenance }
  if obstacle_in(coordinator.cluster, shard) is some(reason) { return reason }
  if has_hit_failure_limit(id, coordinator.failures) { :keeps_failing } else { :in_maintenance }
}

// What would keep the shard from being copied, even if every machine in maintenance could be used.
spec fn obstacle_in(cluster: Cluster, shard: Shard) -> Obstacle? {
  if has_source(shard) and has_place(shard, cluster, :all) { return none }
  if not has_source(shard) { return :no_complete_copy }
  if any id, _ in cluster.machines { is_candidate(id, shard, cluster) } {
    :no_room
  } else {
    :no_free_rack
  }
}

pub fn find_stuck(coordinator: Coordinator) -> List<Stuck> {
  claim lists_the_stuck(result, coordinator)

  failures = coordinator.failures
  denied = find_denied(coordinator)
  if failures.drops.is_empty() { return denied }

  prove every id: ShardId {
    has_failing_drop(id, failures)
      == (coordinator.cluster.unsettled.has(id)
        and failures.has_undroppable(id, coordinator.cluster.shards[id]))
  }

  listed = Set.of(denied.map(each => each.shard))
  failing = coordinator.cluster.unsettled.filter_map(id => {
    if listed.has(id) or not failures.has_undroppable(id, coordinator.cluster.shards[id]) {
      return none
    }

    Stuck { shard: id, reason: :drop_fails }
  })

  prove every id: ShardId {
    listed.has(id) == any stuck in denied { stuck.shard == id }
  }

  prove every stuck in failing { is_rightly_listed(stuck, coordinator) }
  prove every id: ShardId {
    if has_failing_drop(id, failures) and not listed.has(id) {
      any stuck in failing { stuck.shard == id }
    }
  }

  prove lists_the_stuck(denied + failing, coordinator)
  (denied + failing).sorted_by(each => each.shard)
}

// The shards that can't be given a copy that they need.
fn find_denied(coordinator: Coordinator) -> List<Stuck> {
  claim every stuck in result { is_rightly_listed(stuck, coordinator) }
  claim every id, _ in coordinator.cluster.shards {
    if is_denied_copy(id, coordinator) {
      any stuck in result { stuck.shard == id }
    }
  }

  cluster = coordinator.cluster
  lacking = lacking_shards(cluster, coordinator.failures)
  targets = all_targets(coordinator, :all)
  for_repairs = all_targets(coordinator, :reachable)
  for_moves = all_targets(coordinator, :in_service)
  racks = Set.of(cluster.machines.filter_map((_, machine) => if machine.is_retiring {
    none
  } else {
    machine.rack
  }))

  prove are_open_racks(racks, cluster)
  prove every _, shard in cluster.shards {
    shard.lacks_replica() == needs_repair(shard)
      and if needs_repair(shard) { not shard.is_in_order() }
  } by {
    tests_agree(shard)
  }

  needy = (lacking + misplaced_shards(cluster)).sorted()
  prove every id: ShardId {
    needy.has(id)
      == (cluster.shards.get(id) is some(shard)
        and (needs_copy(shard, cluster) or is_lacking(id, cluster, coordinator.failures)))
  }

  var found = List<Stuck>()
  for done, id in needy {
    invariant every stuck in found { is_rightly_listed(stuck, coordinator) }
    invariant every other in needy[..done] {
      not is_denied_copy(other, coordinator) or any stuck in found { stuck.shard == other }
    }

    shard = cluster.shards[id]
    proof uses_any(shard, cluster)
    if shard.is_short() and not shard.lacks_replica() {
      found.push(Stuck { shard: id, reason: :in_maintenance })  // Its promote is blocked.
    } else if obstacle(shard, racks, targets, cluster) is some(reason) {
      found.push(Stuck { shard: id, reason })
    } else if coordinator.failures.is_at_failure_limit(id) {
      found.push(Stuck { shard: id, reason: :keeps_failing })
    } else if not cluster.maintenance.stages.is_empty()
        and not has_route(shard, for_repairs, for_moves, cluster) {
      found.push(Stuck { shard: id, reason: :in_maintenance })
    }
  }

  found
}

// The shards that have all of their replicas, but have to leave a machine or have two in a rack.
fn misplaced_shards(cluster: Cluster) -> List<ShardId> {
  claim every id: ShardId {
    result.has(id) == (cluster.shards.has(id) and needs_move(cluster.shards[id], cluster))
  }

  claim result.all_distinct(id => id)

  ids = unsettled_or_leaving(cluster)
  prove every id, shard in cluster.shards {
    needs_move(shard, cluster) == (ids.has(id) and shard.is_exact())
  }

  ids.keys().filter(id => cluster.shards[id].is_exact())
}

fn unsettled_or_leaving(cluster: Cluster) -> Set<ShardId> {
  claim every id in result { cluster.shards.has(id) }
  claim every id, shard in cluster.shards {
    result.has(id) == (not shard.is_in_order() or has_to_leave(shard, cluster))
  }

  var ids = copy cluster.unsettled
  for id, machine in cluster.machines {
    invariant every shard: ShardId {
      ids.has(shard)
        == (cluster.unsettled.has(shard) or any other, each in cluster.machines {
          not _rest.has(other) and each.is_retiring and cluster.contents[other].has(shard)
        })
    }

    if machine.is_retiring { ids.add_all(cluster.contents[id]) }
  }

  prove every id, shard in cluster.shards {
    ids.has(id)
      == (not shard.is_in_order()
        or any replica in shard.replicas { cluster.machines[replica.machine].is_retiring })
  } by {
    each_has_its_state(shard)
  }

  spec before = ids

  // One pass over the shards is far quicker than looking up those of many waiting machines.
  if cluster.maintenance.has_waiting() {
    ids.extend(cluster.shards.filter_map((id, shard) => if cluster.maintenance.evicts_any(shard) {
      id
    } else {
      none
    }))
  }

  prove every id in ids { cluster.shards.has(id) }
  prove every id, shard in cluster.shards {
    ids.has(id) == (before.has(id) or cluster.maintenance.evicts_any(shard))
  }

  prove every id, shard in cluster.shards {
    ids.has(id) == (not shard.is_in_order() or has_to_leave(shard, cluster))
  } by {
    evictions_agree(shard, cluster)
  }

  ids
}

// The shards that need a repair, or have one whose promote has to wait for maintenance to end.
fn lacking_shards(cluster: Cluster, failures: Failures) -> List<ShardId> {
  claim every id: ShardId {
    result.has(id) == (cluster.shards.has(id) and is_lacking(id, cluster, failures))
  }

  prove every id, shard in cluster.shards {
    is_lacking(id, cluster, failures)
      == (cluster.unsettled.has(id)
        and (shard.lacks_replica()
          or (shard.is_short() and has_blocked_arrival(id, shard, cluster, failures))))
  } by {
    tests_agree(shard)
  }

  cluster.unsettled.keys().filter(id => {
    shard = cluster.shards[id]
    shard.lacks_replica() or (shard.is_short() and is_blocked(id, shard, cluster, failures))
  })
}

spec fn is_lacking(id: ShardId, cluster: Cluster, failures: Failures) -> Bool {
  shard = cluster.shards[id]
  needs_repair(shard) or (shard.is_short() and has_blocked_arrival(id, shard, cluster, failures))
}

// Whether a copy that has arrived can be neither promoted nor dropped until a machine is back.
fn is_blocked(id: ShardId, shard: Shard, cluster: Cluster, failures: Failures) -> Bool {
  claim result == has_blocked_arrival(id, shard, cluster, failures)

  cluster.maintenance.blocks_promote(shard)
    or (shard.complete_count() > 0 and shard.replicas.any(replica => {
      replica.state == :copied
        and failures.is_displaced(id, shard, replica)
        and not cluster.maintenance.is_whole_elsewhere(shard, replica.machine)
    }))
}

fn obstacle(shard: Shard, racks: Set<RackId>, targets: Targets, cluster: Cluster) -> Obstacle? {
  proved require targets.is_complete(cluster, :all) and are_open_racks(racks, cluster)
  proved require is_placed(shard, cluster.machines)
  claim result == obstacle_in(cluster, shard)

  leaving = leaving_racks(shard, cluster)
  proof finds_every_place(targets, shard, leaving, cluster, :all)
  proof tests_agree(shard)
  proof finds_every_rack(racks, shard, leaving, cluster)

  if shard.complete_count() == 0 { return :no_complete_copy }
  if not racks.any(rack => is_open(rack, shard, leaving)) { return :no_free_rack }

  // A waiting machine is in the rack that its shard is leaving, but is no place for that shard.
  is_evicted = shard.is_exact() and cluster.maintenance.evicts_any(shard)
  if is_evicted
      and cluster.machines.all((id, each) => each.is_retiring or shard.state_on(id) is not none) {
    return :no_free_rack
  }

  if not targets.can_take(shard, leaving) { return :no_room }
  if is_evicted and not targets.can_take_elsewhere(shard, leaving) { :no_room } else { none }
}

// Whether the shard has a source and a place that maintenance leaves it.
fn has_route(shard: Shard, for_repairs: Targets, for_moves: Targets, cluster: Cluster) -> Bool {
  proved require for_repairs.is_complete(cluster, :reachable)
  proved require for_moves.is_complete(cluster, :in_service)
  proved require is_placed(shard, cluster.machines)
  claim result == can_be_copied(shard, cluster)

  leaving = leaving_racks(shard, cluster)
  proof finds_every_place(for_repairs, shard, leaving, cluster, :reachable)
  proof finds_every_place(for_moves, shard, leaving, cluster, :in_service)
  if not cluster.maintenance.has_source(shard) { return false }
  if shard.is_short() { return for_repairs.can_take(shard, leaving) }
  not cluster.maintenance.pins(shard) and for_moves.can_take(shard, leaving)
}

// A shard's only replica may move to any other machine that isn't retiring, if it has to leave.
proof fn finds_every_rack(racks: Set<RackId>, shard: Shard, leaving: [RackId], cluster: Cluster) {
  require are_open_racks(racks, cluster) and are_leaving_racks(leaving, shard, cluster)
  require is_placed(shard, cluster.machines)
  claim (any id, _ in cluster.machines { is_candidate(id, shard, cluster) })
    == (racks.any(rack => is_open(rack, shard, leaving))
      and if shard.is_exact() and cluster.maintenance.evicts_any(shard) {
        any id, machine in cluster.machines {
          not machine.is_retiring and shard.state_on(id) is none
        }
      })

  prove every id, machine in cluster.machines {
    if shard.is_exact() and cluster.maintenance.evicts_any(shard) {
      is_candidate(id, shard, cluster) == (not machine.is_retiring and shard.state_on(id) is none)
    } else {
      is_candidate(id, shard, cluster)
        == (not machine.is_retiring and is_open(machine.rack, shard, leaving))
    }
  } by {
    is_only_one_in(machine.rack, shard)
  }
}

spec fn are_open_racks(racks: Set<RackId>, cluster: Cluster) -> Bool {
  (every rack in racks {
    any _, machine in cluster.machines { machine.rack == rack and not machine.is_retiring }
  }) and every _, machine in cluster.machines { machine.is_retiring or racks.has(machine.rack) }
}

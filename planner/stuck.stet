// Finds the shards that no plan can help until the cluster changes, or the controller retries them.

import /core/cluster { Cluster, is_placed }
import /core/coordinator { Coordinator }
import /core/shard { RackId, Shard, ShardId }
import ./evacuate { misplaced_shards }
import ./needs {
  can_be_copied, has_source, is_candidate, is_stuck, may_be_copied, needs_move, needs_repair,
  tests_agree,
}
import ./targets { Targets, all_targets, finds_every_place, is_open, retiring_racks }

pub type Obstacle =
  | no_complete_copy  // There's nothing to copy from.
  | no_free_rack      // No rack that it may use has a machine that isn't retiring.
  | no_room           // No machine that it may use has the space.
  | keeps_failing     // It has a source and a place, but has failed too often.

pub data Stuck { shard: ShardId, reason: Obstacle }

// The list has every shard that's stuck and no other, each with its true reason.
pub spec fn lists_the_stuck(list: [Stuck], coordinator: Coordinator) -> Bool {
  (every id, _ in coordinator.cluster.shards {
    if is_stuck(id, coordinator) {
      any stuck in list { stuck.shard == id }
    }
  }) and every stuck in list { is_rightly_listed(stuck, coordinator) }
}

spec fn is_rightly_listed(stuck: Stuck, coordinator: Coordinator) -> Bool {
  coordinator.cluster.shards.get(stuck.shard) is some(shard)
    and is_stuck(stuck.shard, coordinator)
    and stuck.reason == (obstacle_in(coordinator.cluster, shard) else :keeps_failing)
}

spec fn obstacle_in(cluster: Cluster, shard: Shard) -> Obstacle? {
  if can_be_copied(shard, cluster) { return none }
  if not has_source(shard) { return :no_complete_copy }
  if any _, machine in cluster.machines { is_candidate(machine, shard, cluster) } {
    :no_room
  } else {
    :no_free_rack
  }
}

pub fn find_stuck(coordinator: Coordinator) -> List<Stuck> {
  claim lists_the_stuck(result, coordinator)

  cluster = coordinator.cluster
  lacking = cluster.unsettled.keys().filter(id => cluster.shards[id].lacks_replica())
  targets = all_targets(coordinator)
  racks = Set.of(cluster.machines.filter_map((_, machine) => if machine.is_retiring {
    none
  } else {
    machine.rack
  }))

  prove are_open_racks(racks, cluster)
  prove every _, shard in cluster.shards {
    shard.lacks_replica() == needs_repair(shard)
      and if needs_repair(shard) { not shard.is_in_order() }
  } by {
    tests_agree(shard)
  }

  prove every id: ShardId {
    lacking.has(id) == (cluster.shards.has(id) and needs_repair(cluster.shards[id]))
  }

  needy = (lacking + misplaced_shards(cluster)).sorted()
  prove every id: ShardId {
    needy.has(id)
      == (cluster.shards.get(id) is some(shard)
        and (needs_repair(shard) or needs_move(shard, cluster)))
  }

  var found = List<Stuck>()
  for done, id in needy {
    invariant every stuck in found { is_rightly_listed(stuck, coordinator) }
    invariant every other in needy[..done] {
      may_be_copied(other, coordinator) or any stuck in found { stuck.shard == other }
    }

    if obstacle(cluster.shards[id], racks, targets, cluster) is some(reason) {
      found.push(Stuck { shard: id, reason })
    } else if coordinator.failures.is_at_limit(id) {
      found.push(Stuck { shard: id, reason: :keeps_failing })
    }
  }

  found
}

fn obstacle(shard: Shard, racks: Set<RackId>, targets: Targets, cluster: Cluster) -> Obstacle? {
  proved require targets.is_complete(cluster) and are_open_racks(racks, cluster)
  proved require is_placed(shard, cluster.machines)
  claim result == obstacle_in(cluster, shard)

  leaving = retiring_racks(shard, cluster)
  proof finds_every_place(targets, shard, leaving, cluster)
  proof tests_agree(shard)
  prove racks.any(rack => is_open(rack, shard, leaving))
    == any _, machine in cluster.machines { is_candidate(machine, shard, cluster) }

  if shard.complete_count() == 0 { return :no_complete_copy }
  if not racks.any(rack => is_open(rack, shard, leaving)) { return :no_free_rack }
  if targets.can_take(shard, leaving) { none } else { :no_room }
}

spec fn are_open_racks(racks: Set<RackId>, cluster: Cluster) -> Bool {
  (every rack in racks {
    any _, machine in cluster.machines { machine.rack == rack and not machine.is_retiring }
  }) and every _, machine in cluster.machines { machine.is_retiring or racks.has(machine.rack) }
}

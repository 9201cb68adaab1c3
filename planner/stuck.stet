// Finds the shards that no plan can help until the cluster changes, or the controller retries them.

import /core/cluster { Cluster }
import /core/coordinator { Coordinator }
import /core/shard { RackId, Shard, ShardId }
import ./evacuate { misplaced_shards }
import ./needs {
  can_be_copied, has_source, is_open_to, is_stuck, needs_move, needs_repair, tests_agree,
}
import ./targets { Targets, all_targets, finds_every_place }

pub type Obstacle =
  | no_complete_copy  // There's nothing to copy from.
  | no_free_rack      // It's already in every rack that has a machine that isn't retiring.
  | no_room           // No machine in a free rack has the space.
  | keeps_failing     // It has a source and a place, but has failed too often.

pub data Stuck { shard: ShardId, reason: Obstacle }

// The list has every shard that's stuck and no other, each with its true reason.
pub spec fn lists_the_stuck(list: [Stuck], coordinator: Coordinator) -> Bool {
  (every id, _ in coordinator.cluster.shards {
    if is_stuck(id, coordinator) {
      any stuck in list { stuck.shard == id }
    }
  })
    and every stuck in list {
      coordinator.cluster.shards.get(stuck.shard) is some(shard)
        and is_stuck(stuck.shard, coordinator)
        and stuck.reason == (obstacle_in(coordinator.cluster, shard) else :keeps_failing)
    }
}

spec fn obstacle_in(cluster: Cluster, shard: Shard) -> Obstacle? {
  if can_be_copied(shard, cluster) { return none }
  if not has_source(shard) { return :no_complete_copy }
  if any _, machine in cluster.machines { is_open_to(machine, shard) } {
    :no_room
  } else {
    :no_free_rack
  }
}

pub fn find_stuck(coordinator: Coordinator) -> List<Stuck> {
  claim lists_the_stuck(result, coordinator)

  cluster = coordinator.cluster
  lacking = cluster.unsettled.keys().filter(id => cluster.shards[id].lacks_replica())
  targets = all_targets(coordinator)
  racks = Set.of(cluster.machines.filter_map((_, machine) => if machine.is_retiring {
    none
  } else {
    machine.rack
  }))

  prove are_open_racks(racks, cluster)
  prove every _, shard in cluster.shards {
    obstacle(shard, racks, targets) == obstacle_in(cluster, shard)
  } by {
    finds_the_obstacle(shard, racks, targets, cluster)
  }

  prove every _, shard in cluster.shards {
    shard.lacks_replica() == needs_repair(shard)
      and if needs_repair(shard) { not shard.is_in_order() }
  } by {
    tests_agree(shard)
  }

  prove every id: ShardId {
    lacking.has(id) == (cluster.shards.has(id) and needs_repair(cluster.shards[id]))
  }

  needy = (lacking + misplaced_shards(cluster)).sorted()
  prove every id: ShardId {
    needy.has(id)
      == (cluster.shards.get(id) is some(shard)
        and (needs_repair(shard) or needs_move(shard, cluster)))
  }

  needy.filter_map(id => {
    reason = obstacle(cluster.shards[id], racks, targets)
    if reason is none and not coordinator.failures.is_at_limit(id) { return none }
    Stuck { shard: id, reason: reason else :keeps_failing }
  })
}

fn obstacle(shard: Shard, racks: Set<RackId>, targets: Targets) -> Obstacle? {
  if shard.complete_count() == 0 { return :no_complete_copy }
  if racks.all(rack => shard.is_in_rack(rack)) { return :no_free_rack }
  if targets.can_take(shard) { none } else { :no_room }
}

spec fn are_open_racks(racks: Set<RackId>, cluster: Cluster) -> Bool {
  (every rack in racks {
    any _, machine in cluster.machines { machine.rack == rack and not machine.is_retiring }
  }) and every _, machine in cluster.machines { machine.is_retiring or racks.has(machine.rack) }
}

proof fn finds_the_obstacle(shard: Shard, racks: Set<RackId>, targets: Targets, cluster: Cluster) {
  require targets.is_complete(cluster) and are_open_racks(racks, cluster)
  claim obstacle(shard, racks, targets) == obstacle_in(cluster, shard)

  finds_every_place(targets, shard, cluster)
  tests_agree(shard)
  prove racks.all(rack => shard.is_in_rack(rack))
    != any _, machine in cluster.machines { is_open_to(machine, shard) }
}

// Finds the shards that no plan can help until the cluster changes.

import /core/coordinator { Coordinator }
import /core/shard { RackId, Shard, ShardId }
import ./evacuate { misplaced_shards }
import ./targets { Targets, hosts }

pub type Obstacle =
  | no_complete_copy  // There's nothing to copy from.
  | no_free_rack      // It's already in every rack that has a machine that isn't retiring.
  | no_room           // No machine in a free rack has the space.

pub data Stuck { shard: ShardId, reason: Obstacle }

pub fn find_stuck(coordinator: Coordinator) -> List<Stuck> {
  cluster = coordinator.cluster
  lacking = cluster.unsettled.keys().filter(id => cluster.shards[id].lacks_replica())
  targets = Targets.new(hosts(coordinator))
  racks = Set.of(cluster.machines.filter_map((_, machine) => if machine.is_retiring {
    none
  } else {
    machine.rack
  }))

  (lacking + misplaced_shards(cluster)).sorted().filter_map(id => {
    Stuck { shard: id, reason: try obstacle(cluster.shards[id], racks, targets) }
  })
}

fn obstacle(shard: Shard, racks: Set<RackId>, targets: Targets) -> Obstacle? {
  if shard.complete_count() == 0 { return :no_complete_copy }
  if racks.all(rack => shard.is_in_rack(rack)) { return :no_free_rack }
  if targets.can_take(shard) { none } else { :no_room }
}

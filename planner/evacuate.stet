// Moves copies off the machines where they shouldn't be. A move only begins here, with its copy.
// Once that has arrived, tidy.stet promotes it and drops the one that's then spare.

import /core/cluster { Cluster }
import /core/coordinator { Coordinator, only_ordered }
import /core/shard { ShardId }
import ./targets { Targets, hosts, start_copy }

// The shards that have all of their replicas, but have one on a retiring machine or two in a rack.
pub fn misplaced_shards(cluster: Cluster) -> List<ShardId> {
  var ids = copy cluster.unsettled
  for id, machine in cluster.machines {
    if machine.is_retiring { ids.add_all(cluster.contents[id]) }
  }

  ids.keys().filter(id => cluster.shards[id].is_exact())
}

// Gives each misplaced shard another replica. Returns false if some of them have to wait.
pub fn evacuate(edit coordinator: Coordinator) -> Bool {
  claim only_ordered(old coordinator, coordinator)

  var ids = misplaced_shards(coordinator.cluster), targets = Targets.new(hosts(coordinator))

  // The largest go first, as they're the hardest to find room for.
  ids.sort_by_int(id => -coordinator.cluster.shards[id].size)
  for id in ids {
    invariant only_ordered(old coordinator, coordinator)

    if not targets.can_take(coordinator.cluster.shards[id]) { continue }
    if not start_copy(edit coordinator, id, targets) { return false }
    targets = Targets.new(hosts(coordinator))
  }

  true
}

// The shards that have work to be ordered, so that a plan needn't look at all the others. A shard
// is filed again whenever it changes, or its failures or one of its machines do.

import sorted { SortedMap }
import ./cluster { Cluster }
import ./failures { Failures }
import ./shard { Replica, Shard, ShardId }
import ./step { Action }

pub type Agenda {
  // The shards that have a promote or a drop to be ordered, by whether they're short.
  pub readonly untidy_short: SortedMap<ShardId, ()> = SortedMap.new(),
  pub readonly untidy_healthy: SortedMap<ShardId, ()> = SortedMap.new(),
}

pub fn Agenda.new() -> Agenda { Agenda {} }

// Puts a shard where it now belongs. That's nowhere if it needs nothing, or has been removed.
pub fn Agenda.file(edit self, id: ShardId, cluster: Cluster, failures: Failures) {
  _ = @untidy_short.remove(id)
  _ = @untidy_healthy.remove(id)
  shard = cluster.shards.get(id) else return
  if is_untidy(id, shard, cluster, failures) {
    edit untidy = if shard.is_short() { @untidy_short } else { @untidy_healthy }
    _ = untidy.put(id, ())
  }
}

pub fn Agenda.file_all(edit self, ids: Set<ShardId>, cluster: Cluster, failures: Failures) {
  for id in ids { @file(id, cluster, failures) }
}

fn is_untidy(id: ShardId, shard: Shard, cluster: Cluster, failures: Failures) -> Bool {
  (shard.complete_count() > shard.required and not cluster.maintenance.has_away(shard))
    or shard.replicas.any(replica => next_action(replica, id, shard, cluster, failures) is not none)
}

// What's to be done with a replica that's partial or has arrived, unless a rule keeps it as it is.
pub fn next_action(
  replica: Replica,
  id: ShardId,
  shard: Shard,
  cluster: Cluster,
  failures: Failures,
) -> Action? {
  is_unwanted = match replica.state {
    :copied if not shard.has_rival(replica.machine, replica.rack) => return :promote
    :copied => failures.is_displaced(id, shard, replica)
    :partial => not failures.is_undroppable(id, replica.machine)
    :copying | :promoting | :complete | :dropping => false
  }

  may_drop = is_unwanted
    and not cluster.maintenance.is_away(replica.machine)
    and cluster.maintenance.is_whole_elsewhere(shard, replica.machine)
  if may_drop { :drop } else { none }
}

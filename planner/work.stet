// What a shard is to be given next. The agenda files each shard by these answers.

import /core/cluster { Cluster, is_placed }
import /core/failures { Failures }
import /core/maintenance { Pool }
import /core/shard { Replica, Shard, ShardId }
import /core/step { Action }
import ./needs { moves_agree, needs_move, needs_repair, tests_agree }

// An evacuation moves a shard off a machine that it has to leave, or out of a shared rack.
pub table Task | pool: Pool {
  repair       | :reachable
  evacuation   | :in_service
}

// Why the shard needs another copy, if it does.
pub fn task_for(shard: Shard, cluster: Cluster) -> Task? {
  proved require is_placed(shard, cluster.machines)
  claim never panics
  claim (result == :repair) == needs_repair(shard)
  claim (result == :evacuation) == needs_move(shard, cluster)

  proof tests_agree(shard)
  proof moves_agree(shard, cluster)
  if shard.lacks_replica() { return :repair }

  is_misplaced = shard.is_exact()
    and (shard.is_crowded()
      or shard.replicas.any(replica => cluster.must_leave(shard, replica.machine)))
  if is_misplaced { :evacuation } else { none }
}

// Whether the shard has a promote or a drop to be ordered.
pub fn is_untidy(id: ShardId, shard: Shard, cluster: Cluster, failures: Failures) -> Bool {
  (shard.complete_count() > shard.required and not cluster.maintenance.has_away(shard))
    or shard.replicas.any(replica => next_action(replica, id, shard, cluster, failures) is not none)
}

// What's to be done with a replica that's partial or has arrived, unless a rule keeps it as it is.
pub fn next_action(
  replica: Replica,
  id: ShardId,
  shard: Shard,
  cluster: Cluster,
  failures: Failures,
) -> Action? {
  is_unwanted = match replica.state {
    :copied if not shard.has_rival(replica.machine, replica.rack) => return :promote
    :copied => failures.is_displaced(id, shard, replica)
    :partial => not failures.is_undroppable(id, replica.machine)
    :copying | :promoting | :complete | :dropping => false
  }

  may_drop = is_unwanted
    and not cluster.maintenance.is_away(replica.machine)
    and cluster.maintenance.is_whole_elsewhere(shard, replica.machine)
  if may_drop { :drop } else { none }
}

// What a shard needs, and whether it can be given that, for the claims on `plan` and
// `stuck_shards`. These read the books directly, and call nothing that the planner decides by.

import /core/cluster { Cluster, Machine }
import /core/shard { Shard }

// It has too few copies, even counting those on the way.
pub spec fn needs_repair(shard: Shard) -> Bool {
  shard.replicas.count(replica => replica.state is not :partial | :dropping) < shard.required
}

// It has just the copies that it requires, but one is on a retiring machine, or two share a rack.
pub spec fn needs_move(shard: Shard, cluster: Cluster) -> Bool {
  shard.replicas.size == shard.required
    and (every replica in shard.replicas { replica.state == :complete })
    and (not shard.is_in_order() or is_on_retiring(shard, cluster))
}

pub spec fn is_on_retiring(shard: Shard, cluster: Cluster) -> Bool {
  any replica in shard.replicas {
    cluster.machines.has(replica.machine) and cluster.machines[replica.machine].is_retiring
  }
}

pub spec fn has_source(shard: Shard) -> Bool {
  any replica in shard.replicas { replica.state == :complete }
}

// The machine isn't retiring, and its rack has none of the shard.
pub spec fn is_open_to(machine: Machine, shard: Shard) -> Bool {
  not machine.is_retiring and every replica in shard.replicas { replica.rack != machine.rack }
}

pub spec fn can_receive(machine: Machine, shard: Shard) -> Bool {
  is_open_to(machine, shard) and machine.used + shard.size <= machine.capacity
}

pub spec fn has_place(shard: Shard, cluster: Cluster) -> Bool {
  any _, machine in cluster.machines { can_receive(machine, shard) }
}

pub spec fn can_be_copied(shard: Shard, cluster: Cluster) -> Bool {
  has_source(shard) and has_place(shard, cluster)
}

// It needs another copy, and has no source or no place for one.
pub spec fn is_stuck(shard: Shard, cluster: Cluster) -> Bool {
  (needs_repair(shard) or needs_move(shard, cluster)) and not can_be_copied(shard, cluster)
}

// The planner's tests of a shard agree with these.
pub proof fn tests_agree(shard: Shard) {
  claim shard.lacks_replica() == needs_repair(shard)
  claim (shard.complete_count() > 0) == has_source(shard)
  claim if needs_repair(shard) { shard.is_short() and not shard.is_in_order() }

  count_same(
    shard.replicas,
    replica => replica.state is not :partial | :dropping,
    replica => replica.state is :copying | :copied | :promoting | :complete,
  )
}

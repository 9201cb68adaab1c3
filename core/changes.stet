// Terms for the claims that say what a report changes in the books, and what it leaves alone.

import ./cluster { Cluster, Machine }
import ./shard { MachineId, ShardId }

// The same shards are known, each with the same size and required count.
pub spec fn same_shards(was: Cluster, now: Cluster) -> Bool {
  every id: ShardId { same_shard(was, now, id) }
}

pub spec fn same_shard(was: Cluster, now: Cluster, id: ShardId) -> Bool {
  now.shards.has(id) == was.shards.has(id)
    and if was.shards.has(id) {
      now.shards[id].size == was.shards[id].size
        and now.shards[id].required == was.shards[id].required
    }
}

// The same machines are up, and only the space that's used on them may differ.
pub spec fn same_machines(was: Cluster, now: Cluster) -> Bool {
  every id: MachineId { same_machine(was, now, id) }
}

pub spec fn same_machine(was: Cluster, now: Cluster, id: MachineId) -> Bool {
  now.machines.has(id) == was.machines.has(id)
    and if was.machines.has(id) {
      now.machines[id] == Machine { ..was.machines[id], used: now.machines[id].used }
    }
}

// Nothing differs but one machine and its replicas.
pub spec fn only_machine_changed(was: Cluster, now: Cluster, machine: MachineId) -> Bool {
  same_shards(was, now)
    and (every other: MachineId { other == machine or same_machine(was, now, other) })
    and every id: ShardId {
      every other: MachineId {
        other == machine or now.state_of(id, other) == was.state_of(id, other)
      }
    }
}

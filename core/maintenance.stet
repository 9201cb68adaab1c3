// The machines that the controller has asked to switch off for a while, and what that means for the
// shards on them.

import ./shard { MachineId, Replica, Shard }

// A machine is waiting until a plan clears it. It may then be switched off, and is away.
pub type Stage = waiting | away

// The machines that a copy may go to. A repair may use any that's reachable, and a move only one
// that's in service. `all` is only for telling why a shard is stuck.
pub type Pool = all | reachable | in_service

pub data Maintenance {
  stages: Map<MachineId, Stage> = Map(),  // In the order of asking.
}

pub fn Maintenance.is_away(self, machine: MachineId) -> Bool { @stages.get(machine) == :away }

pub fn Maintenance.has_waiting(self) -> Bool { @stages.any((_, stage) => stage == :waiting) }

pub fn Maintenance.admits(self, machine: MachineId, pool: Pool) -> Bool {
  match pool {
    :all => true
    :reachable => not @is_away(machine)
    :in_service => not @stages.has(machine)
  }
}

// Records a machine's stage, or ends its maintenance. The others keep their order.
pub fn Maintenance.set(edit self, machine: MachineId, stage: Stage?) {
  claim every id: MachineId {
    @stages.get(id) == if id == machine { stage } else { (old @stages).get(id) }
  }

  if stage is some(next) {
    @stages[machine] = next
  } else if @stages.has(machine) {
    @stages.retain((id, _) => id != machine)
  }
}

// Whether any of the shard is on a machine that's away.
pub fn Maintenance.has_away(self, shard: Shard) -> Bool {
  shard.replicas.any(replica => @is_away(replica.machine))
}

// How many of the shard's complete replicas are on machines that are away.
pub fn Maintenance.away_count(self, shard: Shard) -> Int {
  shard.replicas.count(replica => replica.state == :complete and @is_away(replica.machine))
}

// If each of the replicas that's away is one of the `others`, there are no more of them than that.
pub proof fn no_more_away(replicas: [Replica], others: [Replica], maintenance: Maintenance) {
  require every machine: MachineId { replicas.count(replica => replica.machine == machine) <= 1 }
  require every replica in replicas {
    not maintenance.is_away(replica.machine) or others.has(replica)
  }

  claim replicas.count(
    replica => replica.state == :complete and maintenance.is_away(replica.machine)
  ) <= others.count(replica => replica.state == :complete and maintenance.is_away(replica.machine))
  decreases replicas.size

  if replicas.is_empty() { return }

  first = replicas[0]
  if others.find(first) is some(at) {
    no_more_away(replicas[1..], others.without(at), maintenance)
  } else {
    no_more_away(replicas[1..], others, maintenance)
  }
}

// Whether the shard has to leave the machine before that can be cleared.
pub fn Maintenance.evicts(self, shard: Shard, machine: MachineId) -> Bool {
  shard.required == 1 and @stages.get(machine) == :waiting
}

pub fn Maintenance.evicts_any(self, shard: Shard) -> Bool {
  shard.required == 1 and shard.replicas.any(replica => @evicts(shard, replica.machine))
}

// Whether no move may begin for the shard.
pub fn Maintenance.pins(self, shard: Shard) -> Bool {
  if @stages.is_empty() { return false }  // Evening out asks this of every shard that it looks at.

  shard.replicas.any(
    replica => @stages.has(replica.machine) and not @evicts(shard, replica.machine)
  )
}

// Whether the replica can be copied from.
pub fn Maintenance.is_source(self, replica: Replica) -> Bool {
  replica.state == :complete and not @is_away(replica.machine)
}

pub fn Maintenance.has_source(self, shard: Shard) -> Bool {
  shard.replicas.any(replica => @is_source(replica))
}

// Whether another machine that isn't away has all of the data, promoted or not, and is keeping it.
pub fn Maintenance.is_whole_elsewhere(self, shard: Shard, machine: MachineId) -> Bool {
  shard.replicas.any(other => {
    other.machine != machine
      and other.state is :copied | :promoting | :complete
      and not @is_away(other.machine)
  })
}

// Whether the shard can do without one of its machines for a while.
pub fn Maintenance.can_spare_one(self, shard: Shard) -> Bool {
  claim result
    == (shard.replicas.size == shard.required
      and shard.required >= 2
      and every replica in shard.replicas {
        replica.state == :complete and @stages.get(replica.machine) != :away
      })

  shard.is_exact() and shard.required >= 2 and not @has_away(shard)
}

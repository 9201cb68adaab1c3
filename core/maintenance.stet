// The machines that the controller has asked to switch off for a while, and what that means for the
// shards on them.

import ./shard { MachineId, Shard }

// A machine is waiting until a plan clears it. It may then be switched off, and is away.
pub type Stage = waiting | away

pub data Maintenance {
  stages: Map<MachineId, Stage> = Map(),  // In the order of asking.
}

pub fn Maintenance.is_away(self, machine: MachineId) -> Bool { @stages.get(machine) == :away }

// Records a machine's stage, or ends its maintenance. The others keep their order.
pub fn Maintenance.set(edit self, machine: MachineId, stage: Stage?) {
  claim every id: MachineId {
    @stages.get(id) == if id == machine { stage } else { (old @stages).get(id) }
  }

  if stage is some(next) {
    @stages[machine] = next
  } else if @stages.has(machine) {
    @stages.retain((id, _) => id != machine)
  }
}

// Whether any of the shard is on a machine that's away.
pub fn Maintenance.has_away(self, shard: Shard) -> Bool {
  shard.replicas.any(replica => @is_away(replica.machine))
}

// Whether the shard can do without one of its machines for a while.
pub fn Maintenance.can_spare_one(self, shard: Shard) -> Bool {
  shard.is_exact() and shard.required >= 2 and not @has_away(shard)
}

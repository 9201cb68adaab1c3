// One shard and its copies. In the code a copy is a "replica", as `copy` is a reserved word.

pub type ShardId = distinct u64
pub type MachineId = distinct u64
pub type RackId = distinct u64

pub type ByteCount = Int where it >= 0
pub type Positive = Int where it >= 1

// Only a complete replica counts toward what its shard requires. All of them take up space.
pub type ReplicaState =
  | copying  // Its data is on the way.
  | copied   // Its data has arrived, and it's waiting to be promoted.
  | promoting
  | complete
  | partial  // It's unfinished or damaged.
  | dropping

pub data Replica { machine: MachineId, rack: RackId, state: ReplicaState }

pub data Shard { size: ByteCount, required: Positive, replicas: List<Replica> = [] }

// The space that this shard takes on a machine. A replica counts in full, whatever its state.
pub spec fn Shard.bytes_on(self, machine: MachineId) -> Int {
  @size * @replicas.count(replica => replica.machine == machine)
}

pub spec fn Shard.is_absent_from(self, machine: MachineId) -> Bool {
  every replica in @replicas { replica.machine != machine }
}

pub fn Shard.state_on(self, machine: MachineId) -> ReplicaState? {
  @replicas.first_where(replica => replica.machine == machine)?.state
}

pub fn Shard.without(self, machine: MachineId) -> Shard {
  Shard { ..self, replicas: @replicas.filter(replica => replica.machine != machine) }
}

pub fn Shard.complete_count(self) -> Int { @replicas.count(replica => replica.state == :complete) }

pub fn Shard.is_in_rack(self, rack: RackId) -> Bool {
  @replicas.any(replica => replica.rack == rack)
}

// Whether another machine in the rack has a replica.
pub fn Shard.has_rack_mate(self, machine: MachineId, rack: RackId) -> Bool {
  @replicas.any(other => other.rack == rack and other.machine != machine)
}

// Whether another machine has all of the data, promoted or not, and is keeping it.
pub fn Shard.is_whole_elsewhere(self, machine: MachineId) -> Bool {
  @replicas.any(
    other => other.machine != machine and other.state is :copied | :promoting | :complete
  )
}

// How many complete replicas there will be, if all that are on the way arrive.
pub fn Shard.expected_count(self) -> Int {
  @replicas.count(replica => replica.state is :copying | :copied | :promoting | :complete)
}

pub fn Shard.is_short(self) -> Bool { @complete_count() < @required }

// Whether it would still be short once those have arrived.
pub fn Shard.lacks_replica(self) -> Bool { @expected_count() < @required }

// Whether it has just the replicas that it requires, and they're all complete.
pub fn Shard.is_exact(self) -> Bool { @replicas.size == @required and not @is_short() }

// Whether two replicas share a rack. No step brings that about, but a machine that comes back may.
pub fn Shard.is_crowded(self) -> Bool {
  @replicas.any(replica => @has_rack_mate(replica.machine, replica.rack))
}

pub fn Shard.is_settled(self) -> Bool { @is_exact() and not @is_crowded() }

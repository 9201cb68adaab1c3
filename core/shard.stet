// One shard and its copies. In the code a copy is a "replica", as `copy` is a reserved word.

pub type ShardId = distinct u64
pub type MachineId = distinct u64
pub type RackId = distinct u64

pub type ByteCount = Int where it >= 0
pub type Positive = Int where it >= 1

// Only a complete replica counts toward what its shard requires. All of them take up space.
pub type ReplicaState =
  | copying  // Its data is on the way.
  | copied   // Its data has arrived, and it's waiting to be promoted.
  | promoting
  | complete
  | partial  // It's unfinished or damaged.
  | dropping

pub data Replica { machine: MachineId, rack: RackId, state: ReplicaState }

// A move within a rack, which replaces the replica on one machine with a new one on another.
pub data Pair { from: MachineId, to: MachineId }

pub data Shard {
  size: ByteCount,
  required: Positive,
  replicas: List<Replica> = [],
  pair: Pair? = none,  // It lasts from the order to copy until one of the two replicas is gone.
}

// The space that this shard takes on a machine. A replica counts in full, whatever its state.
pub spec fn Shard.bytes_on(self, machine: MachineId) -> Int {
  @size * @replicas.count(replica => replica.machine == machine)
}

pub spec fn Shard.is_absent_from(self, machine: MachineId) -> Bool {
  every replica in @replicas { replica.machine != machine }
}

pub fn Shard.state_on(self, machine: MachineId) -> ReplicaState? {
  @replicas.first_where(replica => replica.machine == machine)?.state
}

// Returns the shard with one machine's replica added or changed, or removed if the state is none.
pub fn Shard.with_state(self, machine: MachineId, rack: RackId, state: ReplicaState?) -> Shard {
  proved require @has_distinct_machines()
  claim result.has_distinct_machines() and result.is_update_of(self, machine, rack, state)
  claim if @has_whole_pair() { result.has_whole_pair() }
  claim every replica in result.replicas { replica.machine != machine or replica.rack == rack }

  var shard = copy self
  shard.pair = @pair_after(machine, rack, state)
  if @replicas.find_where(replica => replica.machine == machine) is some(at) {
    _ = shard.replicas.remove(at)
    prove shard.replicas.count(replica => replica.machine == machine) == 0
  }

  prove shard.is_absent_from(machine)

  if state is some(new_state) {
    shard.replicas.push(Replica { machine, rack, state: new_state })
  }

  proof each_has_its_state(self)
  proof each_has_its_state(shard)

  shard
}

// A copy into a rack that has a replica begins a pair, and the loss of either replica ends it.
fn Shard.pair_after(self, machine: MachineId, rack: RackId, state: ReplicaState?) -> Pair? {
  if state is none and @is_paired(machine) { return none }
  if state == :copying and @replicas.first_where(replica => replica.rack == rack) is some(mate) {
    return Pair { from: mate.machine, to: machine }
  }

  @pair
}

pub fn Shard.is_paired(self, machine: MachineId) -> Bool {
  @pair is some(pair) and (pair.from == machine or pair.to == machine)
}

// Whether a replica is on its way to replace a complete one in its rack.
pub fn Shard.is_replacing(self) -> Bool {
  @pair is some(pair)
    and @state_on(pair.from) == :complete
    and @state_on(pair.to) is some(:copying | :copied | :promoting)
}

// The machine whose complete replica has a complete replacement in its rack.
pub fn Shard.replaced(self) -> MachineId? {
  pair = try @pair
  if @state_on(pair.from) == :complete and @state_on(pair.to) == :complete {
    pair.from
  } else {
    none
  }
}

// Whether a move may replace the shard's replica in this rack. A repair never may.
pub fn Shard.is_replaceable_in(self, rack: RackId) -> Bool {
  @is_exact() and @replicas.count(replica => replica.rack == rack) == 1
}

pub fn Shard.complete_count(self) -> Int { @replicas.count(replica => replica.state == :complete) }

// The same, but with a pair counted as one, so that it never makes another replica spare.
pub fn Shard.lasting_count(self) -> Int {
  @complete_count() - (if @replaced() is none { 0 } else { 1 })
}

pub fn Shard.is_in_rack(self, rack: RackId) -> Bool {
  @replicas.any(replica => replica.rack == rack)
}

// Whether another machine in the rack has a replica.
pub fn Shard.has_rack_mate(self, machine: MachineId, rack: RackId) -> Bool {
  @replicas.any(other => other.rack == rack and other.machine != machine)
}

// Whether the other replica is in this one's way, as it's in the rack and isn't being replaced by
// it.
pub fn Shard.is_rival(self, other: Replica, machine: MachineId, rack: RackId) -> Bool {
  other.rack == rack
    and other.machine != machine
    and @pair != Pair { from: other.machine, to: machine }
}

pub fn Shard.has_rival(self, machine: MachineId, rack: RackId) -> Bool {
  @replicas.any(other => @is_rival(other, machine, rack))
}

// How many complete replicas there will be, if all that are on the way arrive. A replacement counts
// as one with the replica that it replaces, until it's promoted.
pub fn Shard.expected_count(self) -> Int {
  count = @replicas.count(replica => replica.state is :copying | :copied | :promoting | :complete)
  if @is_replacing() { count - 1 } else { count }
}

pub fn Shard.is_short(self) -> Bool { @complete_count() < @required }

// Whether it would still be short once those have arrived.
pub fn Shard.lacks_replica(self) -> Bool { @expected_count() < @required }

// Whether it has just the replicas that it requires, and they're all complete.
pub fn Shard.is_exact(self) -> Bool { @replicas.size == @required and not @is_short() }

// Whether two replicas share a rack. They may be a pair, or a machine may have come back.
pub fn Shard.is_crowded(self) -> Bool {
  @replicas.any(replica => @has_rack_mate(replica.machine, replica.rack))
}

pub fn Shard.is_settled(self) -> Bool {
  claim result == @is_in_order()

  @is_exact() and not @is_crowded()
}

// Whether it has as many replicas as it requires, all complete, and each in a rack of its own.
pub spec fn Shard.is_in_order(self) -> Bool {
  @replicas.size == @required and every replica in @replicas {
    replica.state == :complete and every other in @replicas {
      other.rack != replica.rack or other.machine == replica.machine
    }
  }
}

pub spec fn Shard.has_distinct_machines(self) -> Bool {
  every machine: MachineId { @replicas.count(replica => replica.machine == machine) <= 1 }
}

pub spec fn Shard.has_whole_pair(self) -> Bool {
  if @pair is some(pair) {
    @state_on(pair.from) is not none and @state_on(pair.to) is not none
  }
}

// Whether this is `was`, with nothing changed but the state of one machine's replica, and the pair
// that it begins or ends.
pub spec fn Shard.is_update_of(
  self,
  was: Shard,
  machine: MachineId,
  rack: RackId,
  state: ReplicaState?,
) -> Bool {
  @size == was.size
    and @required == was.required
    and @pair == was.pair_after(machine, rack, state)
    and @state_on(machine) == state
    and (every other: MachineId { other == machine or @state_on(other) == was.state_on(other) })
    and (every replica in @replicas { replica.machine == machine or was.replicas.has(replica) })
    and (every replica in was.replicas { replica.machine == machine or @replicas.has(replica) })
    and (every other: MachineId { other == machine or @bytes_on(other) == was.bytes_on(other) })
    and @bytes_on(machine) == (if state is none { 0 } else { @size })
    and @complete_count() - (if state == :complete { 1 } else { 0 })
      == was.complete_count() - (if was.state_on(machine) == :complete { 1 } else { 0 })
}

// Claims read the books through `state_on`, as the code does, so this shows that it invents
// nothing.
pub proof fn each_state_is_real(shard: Shard, machine: MachineId) {
  claim if shard.state_on(machine) is some(state) {
    any replica in shard.replicas { replica.machine == machine and replica.state == state }
  }
}

// With one replica on each machine, `state_on` finds every one of them.
pub proof fn each_has_its_state(shard: Shard) {
  require shard.has_distinct_machines()
  claim every replica in shard.replicas { shard.state_on(replica.machine) == replica.state }

  prove every i in 0..shard.replicas.size {
    every j in 0..i { shard.replicas[i].machine != shard.replicas[j].machine }
  } by {
    differ(shard.replicas, i, j)
  }
}

// A machine that's counted once can't be at two positions.
proof fn differ(replicas: [Replica], i: Int, j: Int) {
  require 0 <= j < i < replicas.size
  claim if replicas.count(replica => replica.machine == replicas[i].machine) <= 1 {
    replicas[i].machine != replicas[j].machine
  }
}

// A replica that may be replaced has its rack to itself, and the shard's others are complete too.
pub proof fn is_only_one_in(rack: RackId, shard: Shard) {
  claim if shard.is_replaceable_in(rack) {
    every one in shard.replicas {
      one.state == :complete and every other in shard.replicas {
        if one.rack == rack and other.rack == rack { one == other }
      }
    }
  }
}

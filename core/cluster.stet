// The books: which machines are up, which replicas they hold, and how much space that takes.

import ./changes {
  holds_just, keeps_shards_off, only_machine_changed, only_shard_removed, only_stage_changed,
}
import ./maintenance { Maintenance, Stage }
import ./problem { Problem }
import ./shard { ByteCount, MachineId, Positive, RackId, Replica, ReplicaState, Shard, ShardId }

pub data Machine { rack: RackId, capacity: Positive, is_retiring: Bool = false, used: Int = 0 }

// The size of the largest shard that a machine can receive. It's negative if it can receive none.
pub fn Machine.room(self) -> Int {
  if @is_retiring { -1 } else { @capacity - @used }
}

// What the controller found when it looked for a shard on a machine.
pub type Condition = missing | partial | complete
pub data Holding { shard: ShardId, condition: Condition }

fn Condition.state(self) -> ReplicaState? {
  match self {
    :missing => none
    :partial => :partial
    :complete => :complete
  }
}

pub type Cluster {
  pub readonly machines: Map<MachineId, Machine> = Map(),
  pub readonly shards: Map<ShardId, Shard> = Map(),
  // The shards that aren't `is_settled`, so that the stuck list needn't look at all the others.
  pub readonly unsettled: Set<ShardId> = Set(),
  // The shards that each machine has a replica of.
  pub readonly contents: Map<MachineId, Set<ShardId>> = Map(),
  pub readonly maintenance: Maintenance = Maintenance {},
}
  // Every replica is on a machine that's up, and is listed in that machine's rack.
  claim every _, shard in @shards { is_placed(shard, @machines) }
  // No machine has two replicas of one shard, so counting replicas counts machines.
  claim every _, shard in @shards { shard.has_distinct_machines() }
  // A pair doesn't outlast either of its replicas.
  claim every _, shard in @shards { shard.has_whole_pair() }
  // A machine's used space is the full size of every replica on it, including the incoming ones.
  claim every id, machine in @machines {
    machine.used == @shards.values().sum(shard => shard.bytes_on(id))
  }
  // `unsettled` has every shard that's short, has a spare or unfinished replica, or has two in a
  // rack, and no others.
  claim every id: ShardId {
    @unsettled.has(id) == (@shards.has(id) and not @shards[id].is_in_order())
  }
  // `contents` has each machine that's up, with just the shards that have a replica there.
  claim every id: MachineId { @contents.has(id) == @machines.has(id) }
  claim every machine, held in @contents {
    every id: ShardId { held.has(id) == (@state_of(id, machine) is not none) }
  }
  // A machine in maintenance is up.
  claim every id: MachineId { @machines.has(id) or not @maintenance.stages.has(id) }
  // No step has begun anything on a machine that's away.
  claim every machine, stage in @maintenance.stages { stage == :waiting or @is_at_rest(machine) }
  claim every method except [add_machine, remove_machine, set_stage] {
    identical(@maintenance, old @maintenance)
  }

pub spec fn is_placed(shard: Shard, machines: Map<MachineId, Machine>) -> Bool {
  every replica in shard.replicas {
    machines.has(replica.machine) and machines[replica.machine].rack == replica.rack
  }
}

// What the books say that a machine has of a shard.
pub spec fn Cluster.state_of(self, id: ShardId, machine: MachineId) -> ReplicaState? {
  if @shards.has(id) { @shards[id].state_on(machine) } else { none }
}

// None of the machine's replicas has a step running, or is waiting to be promoted.
pub spec fn Cluster.is_at_rest(self, machine: MachineId) -> Bool {
  every id: ShardId { @state_of(id, machine) is none | some(:partial | :complete) }
}

pub fn Cluster.new() -> Cluster { Cluster {} }

// Whether the shard can't stay on a machine, as that's retiring, or can't be cleared while it does.
pub fn Cluster.must_leave(self, shard: Shard, machine: MachineId) -> Bool {
  @machines[machine].is_retiring or @maintenance.evicts(shard, machine)
}

// Whether the replica has to leave its machine, and may be replaced within its rack.
pub fn Cluster.is_leaving(self, shard: Shard, replica: Replica) -> Bool {
  shard.is_replaceable_in(replica.rack) and @must_leave(shard, replica.machine)
}

// Finds a shard that can't do without the machine for a while, and returns its position in the
// machine's contents. The search goes round from `start`.
pub fn Cluster.find_dependent(self, machine: MachineId, start: Size) -> Size? {
  claim (result is none)
    == every id in @contents[machine] { @maintenance.can_spare_one(@shards[id]) }

  held = @contents[machine]
  for at in start..held.size {
    if not @maintenance.can_spare_one(@shards[held.key_at(at)]) { return at }
  }

  for at in 0..min(start, held.size) {
    if not @maintenance.can_spare_one(@shards[held.key_at(at)]) { return at }
  }

  none
}

// Adds a machine along with what it already holds, so that it's never mistaken for an empty one.
pub fn Cluster.add_machine(
  edit self,
  id: MachineId,
  machine: Machine,
  holdings: [Holding],
  is_away: Bool = false,
) {
  claim if fails { identical(self, old self) }
  claim only_machine_changed(old self, self, id)
  claim if succeeds {
    @machines.has(id)
      and @machines[id] == Machine { ..machine, used: @machines[id].used }
      and holds_just(self, id, holdings)
      and only_stage_changed(old @maintenance, @maintenance, id, if is_away { :away } else { none })
  }

  claim succeeds == (old self).can_add(id, holdings)
  claim if succeeds { keeps_shards_off(id, self, old self) }

  if @machines.has(id) { fail Problem.machine_exists }
  last = last_entries(holdings)
  var total = 0
  for done, holding in holdings {
    invariant total == range_list(0, done).sum(at => @bytes_held(holdings, at))
    invariant every each in holdings[..done] { @shards.has(each.shard) }

    shard = @shards.get(holding.shard) else fail Problem.unknown_shard
    if holding.condition == :missing or last[holding.shard] != done { continue }
    total = total.checked_add(shard.size) else fail Problem.too_many_bytes
  }

  @machines[id] = Machine { ..machine, used: 0 }
  @contents[id] = Set()
  if is_away { @maintenance.set(id, :away) }
  spec stages = @maintenance
  for done, holding in holdings {
    invariant identical(@maintenance, stages) and keeps_shards_off(id, self, old self)
    invariant only_machine_changed(old self, self, id)
    invariant @machines.has(id) and @machines[id] == Machine { ..machine, used: @machines[id].used }
    invariant every shard: ShardId {
      @state_of(shard, id)
        == if last.get(shard) is some(at) and at < done {
          holdings[at].condition.state()
        } else {
          none
        }
    }

    if holding.condition == :missing or last[holding.shard] != done { continue }
    @set_state(holding.shard, id, holding.condition.state())
  }
}

// The position of each shard's last entry.
fn last_entries(holdings: [Holding]) -> Map<ShardId, Int> {
  claim are_last_entries(result, holdings)

  var last = Map<ShardId, Int>()
  for at, holding in holdings { last[holding.shard] = at }

  last
}

spec fn are_last_entries(last: Map<ShardId, Int>, holdings: [Holding]) -> Bool {
  (every at, holding in holdings { last.has(holding.shard) and last[holding.shard] >= at })
    and every id, at in last { 0 <= at < holdings.size and holdings[at].shard == id }
}

// The machine isn't up, its shards are known, and the total that it holds fits in 64 bits.
pub spec fn Cluster.can_add(self, id: MachineId, holdings: [Holding]) -> Bool {
  not @machines.has(id)
    and (every holding in holdings { @shards.has(holding.shard) })
    and range_list(0, holdings.size).sum(at => @bytes_held(holdings, at)) <= Int.max_value()
}

// An entry takes no space if it says that the shard is missing, or a later one replaces it.
spec fn Cluster.bytes_held(self, holdings: [Holding], at: Int) -> Int {
  if holdings[at].condition != :missing and is_last_entry(holdings, at) {
    @size_of(holdings[at].shard)
  } else {
    0
  }
}

spec fn is_last_entry(holdings: [Holding], at: Int) -> Bool {
  every later in at + 1..holdings.size { holdings[later].shard != holdings[at].shard }
}

spec fn Cluster.size_of(self, id: ShardId) -> Int {
  if @shards.has(id) { @shards[id].size } else { 0 }
}

// Whether a machine's total would still fit in 64 bits if it grew by this much.
pub spec fn Cluster.can_count(self, machine: MachineId, growth: Int) -> Bool {
  @machines.has(machine) and @machines[machine].used + growth <= Int.max_value()
}

pub fn Cluster.set_capacity(edit self, id: MachineId, capacity: Positive) {
  claim if fails { identical(self, old self) }

  if not @machines.has(id) { fail Problem.unknown_machine }
  @machines[id].capacity = capacity
}

pub fn Cluster.set_retiring(edit self, id: MachineId, is_retiring: Bool) {
  claim if fails { identical(self, old self) }

  if not @machines.has(id) { fail Problem.unknown_machine }
  @machines[id].is_retiring = is_retiring
}

// Records how far a machine's maintenance has come, or ends it.
pub fn Cluster.set_stage(edit self, id: MachineId, stage: Stage?) {
  require @machines.has(id)
  proved require stage != :away or @is_at_rest(id)
  claim only_stage_changed(old @maintenance, @maintenance, id, stage)
  claim identical(self, Cluster { ..old self, maintenance: @maintenance })

  @maintenance.set(id, stage)
}

// Adds a shard that has no replicas yet, or changes one and keeps its replicas.
pub fn Cluster.set_shard(edit self, id: ShardId, size: ByteCount, required: Positive) {
  claim if fails { identical(self, old self) }

  var shard = Shard { size, required }
  if @shards.get(id) is some(previous) {
    for replica in previous.replicas { @check_total(replica.machine, size - previous.size) }
    shard.replicas = previous.replicas
    shard.pair = previous.pair
  }

  put_shard(edit @shards, edit @machines, edit @unsettled, id, shard)
}

// Forgets a shard, and every replica of it.
pub fn Cluster.remove_shard(edit self, id: ShardId) {
  claim succeeds == (old @shards).has(id)
  claim if fails { identical(self, old self) } else { only_shard_removed(old self, self, id) }
  claim every machine, now in @machines { now.used <= (old @machines)[machine].used }

  shard = @shards.swap_remove(id) else fail Problem.unknown_shard
  charge(edit @machines, shard, -shard.size)
  @unsettled.swap_remove(id)
  unlist(edit @contents, id, shard)
}

// Takes the shard out of the contents of each machine that has a replica of it.
fn unlist(edit contents: Map<MachineId, Set<ShardId>>, id: ShardId, shard: Shard) {
  claim is_unlisted(old contents, contents, id, shard.replicas)

  for done, replica in shard.replicas {
    invariant is_unlisted(old contents, contents, id, shard.replicas[..done])

    contents[replica.machine].swap_remove(id)
  }
}

spec fn is_unlisted(
  was: Map<MachineId, Set<ShardId>>,
  now: Map<MachineId, Set<ShardId>>,
  id: ShardId,
  replicas: [Replica],
) -> Bool {
  (every machine: MachineId { now.has(machine) == was.has(machine) })
    and every machine, held in now {
      every each: ShardId {
        held.has(each)
          == (was[machine].has(each)
            and (each != id or every replica in replicas { replica.machine != machine }))
      }
    }
}

pub fn Cluster.set_holding(edit self, machine: MachineId, holding: Holding) {
  claim if fails { identical(self, old self) }

  if not @machines.has(machine) { fail Problem.unknown_machine }
  shard = @shards.get(holding.shard) else fail Problem.unknown_shard
  if shard.state_on(machine) is none and holding.condition != :missing {
    @check_total(machine, shard.size)
  }

  @set_state(holding.shard, machine, holding.condition.state())
}

fn Cluster.check_total(self, machine: MachineId, growth: Int) {
  if @machines[machine].used.checked_add(growth) is none { fail Problem.too_many_bytes }
}

// Adds or changes a shard's replica on a machine, or removes it if the state is none.
pub fn Cluster.set_state(edit self, id: ShardId, machine: MachineId, state: ReplicaState?) {
  require @shards.has(id) and @machines.has(machine)
  require not @maintenance.is_away(machine) or state is none | some(:partial | :complete)
  claim @is_update_of(old self, id, machine, state)

  shard = @shards[id].with_state(machine, @machines[machine].rack, state)
  put_shard(edit @shards, edit @machines, edit @unsettled, id, shard)
  if state is none { @contents[machine].swap_remove(id) } else { @contents[machine].add(id) }
}

// Whether this is `was`, with nothing changed but one replica and the space that it takes.
pub spec fn Cluster.is_update_of(
  self,
  was: Cluster,
  id: ShardId,
  machine: MachineId,
  state: ReplicaState?,
) -> Bool {
  was.shards.has(id)
    and @shards.has(id)
    and was.machines.has(machine)
    and @shards[id].is_update_of(was.shards[id], machine, was.machines[machine].rack, state)
    and (every other: ShardId { other == id or @shards.get(other) == was.shards.get(other) })
    and is_same_hardware(was.machines, @machines)
    and identical(@maintenance, was.maintenance)
    and every other, now in @machines {
      now.used
        == was.machines[other].used + @shards[id].bytes_on(other) - was.shards[id].bytes_on(other)
    }
}

// Whether the machines are the same, apart from the space that's used on them.
spec fn is_same_hardware(was: Map<MachineId, Machine>, now: Map<MachineId, Machine>) -> Bool {
  every id: MachineId {
    now.has(id) == was.has(id)
      and if was.has(id) { now[id] == Machine { ..was[id], used: now[id].used } }
  }
}

// Forgets a machine, and every replica on it.
pub fn Cluster.remove_machine(edit self, id: MachineId) {
  claim if fails { identical(self, old self) } else { not @machines.has(id) }
  claim succeeds == (old @machines).has(id)
  claim only_machine_changed(old self, self, id)
  claim only_stage_changed(old @maintenance, @maintenance, id, none)
  claim keeps_shards_off(id, old self, self)

  if not @machines.has(id) { fail Problem.unknown_machine }
  affected = @contents[id].keys()
  for done, shard_id in affected {
    invariant every other, shard in @shards {
      shard.is_absent_from(id) or affected[done..].has(other)
    }

    invariant only_machine_changed(old self, self, id) and keeps_shards_off(id, old self, self)
    invariant identical(@maintenance, old @maintenance)

    @set_state(shard_id, id, none)
  }

  @machines.swap_remove(id)
  @contents.swap_remove(id)
  @maintenance.set(id, none)
}

// Adds or replaces a shard. Every change to one that stays comes here, to keep the totals right.
// It takes the fields and not the Cluster, whose `contents` the caller may still have to update.
fn put_shard(
  edit shards: Map<ShardId, Shard>,
  edit machines: Map<MachineId, Machine>,
  edit unsettled: Set<ShardId>,
  id: ShardId,
  take shard: Shard,
) {
  if shards.get(id) is some(previous) { charge(edit machines, previous, -previous.size) }
  charge(edit machines, shard, shard.size)
  if shard.is_settled() { unsettled.swap_remove(id) } else { unsettled.add(id) }
  shards[id] = shard
}

// Adds `bytes` to a machine's used space for each replica of the shard that it has.
fn charge(edit machines: Map<MachineId, Machine>, shard: Shard, bytes: Int) {
  claim is_charged(old machines, machines, shard.replicas, bytes)

  for done, replica in shard.replicas {
    invariant is_charged(old machines, machines, shard.replicas[..done], bytes)

    machines[replica.machine].used += bytes
  }
}

spec fn is_charged(
  was: Map<MachineId, Machine>,
  now: Map<MachineId, Machine>,
  replicas: [Replica],
  bytes: Int,
) -> Bool {
  is_same_hardware(was, now) and every id, machine in now {
    machine.used == was[id].used + bytes * replicas.count(replica => replica.machine == id)
  }
}

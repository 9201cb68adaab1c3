// The controller's own record of the disks, and what the rules make of it.

import random
import /coordinator { Coordinator, Settings }
import /core/shard { MachineId, RackId, ShardId }
import /core/step { Job, Step }

pub type Data = partial | arrived | complete

pub data Disk {
  id: MachineId,
  rack: RackId,
  capacity: Int,
  is_up: Bool = false,
  is_retiring: Bool = false,
  is_away: Bool = false,
  files: Map<ShardId, Data> = Map(),
}

pub data Wanted { size: Int, required: Int }

// The machines that one failure of a shard counts against.
pub data Failure { shard: ShardId, machines: List<MachineId> }

// A move within a rack, from its order until one of its two copies is gone.
pub data Swap { from: MachineId, to: MachineId }

// Something that makes steps fail, and is never reported or mended.
pub type Fault =
  | target(MachineId)
  | source(MachineId)
  | promotes(MachineId)
  | drops(MachineId)
  | shard(ShardId)
  | one_in(Int)

pub data World {
  rng: random.Rng,
  settings: Settings,
  unit: Int,  // The library is told every size and capacity multiplied by this.
  coordinator: Coordinator,
  disks: List<Disk> = [],
  shards: Map<ShardId, Wanted> = Map(),
  removed: List<ShardId> = [],
  has_removals: Bool = false,
  orders: List<Job> = [],
  faults: List<Fault> = [],
  has_failing_drops: Bool = false,  // Whether the faults strike drops too.
  failures: List<Failure> = [],
  failed_drops: List<Step> = [],
  swaps: Map<ShardId, Swap> = Map(),
  has_reboots: Bool = false,
  asked: List<MachineId> = [],  // The machines that are waiting or away.
}

pub fn World.disk(self, id: MachineId) -> edit Disk { @disks[Int(u64(id))] }

pub fn World.is_undroppable(self, shard: ShardId, disk: Disk) -> Bool {
  @failed_drops.count(drop => drop.shard == shard and drop.machine == disk.id) >= 5
}

pub fn World.has_undroppable(self, shard: ShardId) -> Bool {
  @disks.any(disk => @is_undroppable(shard, disk))
}

pub fn World.keeps_failing(self, shard: ShardId) -> Bool {
  @failures.count(failure => failure.shard == shard) >= 5
}

pub fn World.blame(self, shard: ShardId, disk: Disk) -> Int {
  @failures.count(failure => failure.shard == shard and failure.machines.has(disk.id))
}

fn World.least_failed(self, shard: ShardId, disks: [Disk]) -> List<Disk> {
  disks.filter(disk => disks.all(other => @blame(shard, disk) <= @blame(shard, other)))
}

pub fn World.best_sources(self, shard: ShardId) -> List<Disk> {
  @least_failed(shard, @disks.filter(disk => @keeps(shard, disk) and not disk.is_away))
}

pub fn World.best_targets(self, shard: ShardId) -> List<Disk> {
  @least_failed(shard, @disks.filter(disk => @could_take(shard, disk) and @may_use(shard, disk)))
}

pub fn World.takes_space(self, shard: ShardId, disk: Disk) -> Bool {
  disk.is_up
    and (disk.files.has(shard)
      or @orders.any(order => order.step.shard == shard and order.step.machine == disk.id))
}

pub fn World.used(self, disk: Disk) -> Int {
  @shards.map((id, wanted) => if @takes_space(id, disk) { wanted.size } else { 0 }).sum()
}

pub fn World.copies_in_rack(self, shard: ShardId, rack: RackId) -> Int {
  @disks.count(disk => disk.rack == rack and @takes_space(shard, disk))
}

// Whether the disk will have a complete copy if every drop that was ordered is carried out.
pub fn World.keeps(self, shard: ShardId, disk: Disk) -> Bool {
  disk.is_up
    and disk.files.get(shard) == :complete
    and not @orders.any(order => order.step == Step { action: :drop, shard, machine: disk.id })
}

pub fn World.kept_count(self, shard: ShardId) -> Int { @disks.count(disk => @keeps(shard, disk)) }

pub fn World.holders(self, shard: ShardId) -> List<Disk> {
  @disks.filter(disk => @takes_space(shard, disk))
}

fn World.is_exact(self, shard: ShardId) -> Bool {
  @holders(shard).size == @shards[shard].required and not @is_short(shard)
}

pub fn World.has_room(self, shard: ShardId, disk: Disk) -> Bool {
  disk.is_up and not disk.is_retiring and @used(disk) + @shards[shard].size <= disk.capacity
}

// The copy that a move to this disk would replace, if it may replace one.
pub fn World.replaceable(self, shard: ShardId, disk: Disk) -> Disk? {
  [mate] = @holders(shard).filter(holder => holder.rack == disk.rack) else return none
  if mate.id != disk.id and @is_exact(shard) { mate } else { none }
}

pub fn World.must_leave(self, shard: ShardId, disk: Disk) -> Bool {
  disk.is_retiring or (@shards[shard].required == 1 and @asked.has(disk.id) and not disk.is_away)
}

pub fn World.away_count(self, shard: ShardId) -> Int {
  @disks.count(disk => disk.is_away and @keeps(shard, disk))
}

pub fn World.is_partly_away(self, shard: ShardId) -> Bool {
  @holders(shard).any(disk => disk.is_away)
}

// Whether maintenance lets a copy of the shard begin to this disk.
pub fn World.may_use(self, shard: ShardId, target: Disk) -> Bool {
  if @is_short(shard) { return not target.is_away }
  not @asked.has(target.id)
    and not @is_partly_away(shard)
    and (@shards[shard].required == 1 or not @holders(shard).any(disk => @asked.has(disk.id)))
}

// Whether the disk could take a repair, or a move off a machine that the shard has to leave.
pub fn World.could_take(self, shard: ShardId, disk: Disk) -> Bool {
  @has_room(shard, disk)
    and (@copies_in_rack(shard, disk.rack) == 0
      or (@replaceable(shard, disk) is some(mate) and @must_leave(shard, mate)))
}

pub fn World.could_copy(self, shard: ShardId) -> Bool {
  @kept_count(shard) > 0 and @disks.any(disk => @could_take(shard, disk))
}

pub fn World.may_copy(self, shard: ShardId) -> Bool {
  not @best_sources(shard).is_empty()
    and not @best_targets(shard).is_empty()
    and not @keeps_failing(shard)
}

pub fn World.is_short(self, shard: ShardId) -> Bool { @kept_count(shard) < @shards[shard].required }

pub fn World.copies_on(self, disk: Disk) -> Int {
  @orders.count(order => {
    order.step.action is :copy_from(source) and [source, order.step.machine].has(disk.id)
  })
}

fn World.is_idle(self, disk: Disk) -> Bool { @copies_on(disk) < @settings.max_copies_per_machine }

// The complete copies that a shard will have, if every step succeeds and all that arrive are kept.
pub fn World.expected_count(self, shard: ShardId) -> Int {
  @disks.count(disk => {
    is_stand_in = @swaps.get(shard) is some(swap)
      and swap.to == disk.id
      and @keeps(shard, @disk(swap.from))
      and not @keeps(shard, disk)

    @takes_space(shard, disk)
      and not is_stand_in
      and disk.files.get(shard) != :partial
      and not @orders.any(order => order.step == Step { action: :drop, shard, machine: disk.id })
  })
}

// The shards whose repair needs nothing but a free slot.
pub fn World.ready_repairs(self) -> List<ShardId> {
  @shards.keys().filter(id => {
    @expected_count(id) < @shards[id].required
      and not @keeps_failing(id)
      and @best_sources(id).any(disk => @is_idle(disk))
      and @best_targets(id).any(disk => @is_idle(disk))
  })
}

// The shards that could start to move off a machine that they have to leave, or out of a shared
// rack.
pub fn World.waiting_evacuations(self) -> List<ShardId> {
  @shards.keys().filter(id => @is_misplaced(id) and @may_copy(id))
}

fn World.is_misplaced(self, id: ShardId) -> Bool {
  @is_exact(id)
    and @holders(id).any(disk => @must_leave(id, disk) or @copies_in_rack(id, disk.rack) > 1)
}

// The shard's move within a rack, if both of its copies are complete.
pub fn World.swapped(self, shard: ShardId) -> Swap? {
  swap = try @swaps.get(shard)
  if @keeps(shard, @disk(swap.from)) and @keeps(shard, @disk(swap.to)) { swap } else { none }
}

pub fn World.waits_for_maintenance(self, shard: ShardId) -> Bool {
  @waits_for_promote(shard)
    or (@needs_copy(shard)
      and @could_copy(shard)
      and not @keeps_failing(shard)
      and not @may_copy(shard))
}

// Its repair has arrived, in a rack where a machine that's away has a partial copy. Or it can't be
// promoted there at all, and the only other whole copies are away.
pub fn World.waits_for_promote(self, shard: ShardId) -> Bool {
  holders = @holders(shard)
  @is_short(shard) and not @needs_copy(shard) and holders.any(disk => {
    is_last = @away_count(shard) > 0 and not @is_in_reach_without(shard, disk)
    disk.files.get(shard) == :arrived and holders.any(other => {
      other.rack == disk.rack
        and ((other.is_away and other.files.get(shard) == :partial)
          or (is_last and (@keeps(shard, other) or @is_undroppable(shard, other))))
    })
  })
}

pub fn World.needs_copy(self, shard: ShardId) -> Bool {
  @expected_count(shard) < @shards[shard].required or @is_misplaced(shard)
}

pub fn World.is_under_repair(self, shard: ShardId) -> Bool {
  @is_short(shard)
    and not @keeps_failing(shard)
    and (@orders.any(order => order.step.shard == shard)
      or (@needs_copy(shard) and @may_copy(shard))
      or @holders(shard).any(disk => {
        disk.files.get(shard) == :arrived
          and @copies_in_rack(shard, disk.rack) == @rack_share(shard, disk)
      }))
}

// How many copies the disk's rack may have while the disk's own is arriving.
pub fn World.rack_share(self, shard: ShardId, disk: Disk) -> Int {
  if @swaps.get(shard)?.to == disk.id { 2 } else { 1 }
}

pub fn World.held_by(self, disk: Disk) -> List<ShardId> {
  @shards.keys().sorted().filter(id => {
    not disk.is_away
      and @takes_space(id, disk)
      and (not @is_exact(id) or @shards[id].required == 1 or @is_partly_away(id))
  })
}

// Another disk that's switched on has all of the shard, and isn't about to lose it.
pub fn World.is_in_reach_without(self, shard: ShardId, disk: Disk) -> Bool {
  @holders(shard).any(other => {
    other.id != disk.id
      and not other.is_away
      and other.files.get(shard) is some(:arrived | :complete)
      and not @orders.any(order => order.step == Step { action: :drop, shard, machine: other.id })
  })
}

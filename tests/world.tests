// Plays a controller whose machines fail, return, shrink, retire and reboot at random. It keeps its
// own record of the disks, and judges every plan by that and by SPEC.md, and not by the library's
// books.

import random
import /core/cluster { Condition, Holding }
import /core/coordinator { Coordinator, NewMachine, Settings }
import /core/fixtures { add_shard, with_machines }
import /core/shard { MachineId, RackId, ShardId }
import /core/step { Job, Outcome, Step }
import /planner/tidy { tidy_shards }
import /shardmove {
  InMaintenance, Plan, Usage, copies_of, in_maintenance, plan, running, stuck_shards, usage_of,
}
import ./controller { settle_failing }

type Data = partial | arrived | complete

type Disk {
  id: MachineId,
  rack: RackId,
  capacity: Int,
  is_up: Bool = false,
  is_retiring: Bool = false,
  is_away: Bool = false,
  files: Map<ShardId, Data> = Map(),
}

type Wanted { size: Int, required: Int }

// The machines that one failure of a shard counts against.
type Failure { shard: ShardId, machines: List<MachineId> }

// A move within a rack, from its order until one of its two copies is gone.
type Swap { from: MachineId, to: MachineId }

// Something that makes steps fail, and is never reported or mended.
type Fault =
  | target(MachineId)
  | source(MachineId)
  | promotes(MachineId)
  | drops(MachineId)
  | shard(ShardId)
  | one_in(Int)

type World {
  rng: random.Rng,
  settings: Settings,
  unit: Int,  // The library is told every size and capacity multiplied by this.
  coordinator: Coordinator,
  disks: List<Disk> = [],
  shards: Map<ShardId, Wanted> = Map(),
  removed: List<ShardId> = [],
  has_removals: Bool = false,
  orders: List<Job> = [],
  faults: List<Fault> = [],
  has_failing_drops: Bool = false,  // Whether the faults strike drops too.
  failures: List<Failure> = [],
  failed_drops: List<Step> = [],
  swaps: Map<ShardId, Swap> = Map(),
  has_reboots: Bool = false,
  asked: List<MachineId> = [],  // The machines that are waiting or away.
}

fn World.new(seed: u64, unit: Int) -> World {
  var rng = random.new(seed)
  settings = Settings {
    max_steps: 1 + rng.below(5),
    max_copies_per_machine: 1 + rng.below(3),
    tolerance_percent: 5 * rng.below(3),
  }

  var world = World { rng, settings, unit, coordinator: Coordinator.new(settings) }
  for id in 0..1 + world.rng.below(10) { world.change_shard(ShardId(u64(id))) }

  rack_count = 2 + world.rng.below(4)
  for at in 0..3 + world.rng.below(6) {
    rack = RackId(u64(world.rng.below(rack_count)))
    var disk = Disk { id: MachineId(u64(at)), rack, capacity: 20 + world.rng.below(130) }
    for id, _ in world.shards {
      if world.rng.below(3) == 0 { disk.files[id] = :complete }
    }

    world.disks.push(disk)
    if world.rng.below(4) > 0 { world.bring_up(at) }
  }

  world
}

fn World.disk(self, id: MachineId) -> edit Disk { @disks[Int(u64(id))] }

// It may be one that has been removed.
fn World.any_shard(edit self) -> ShardId { ShardId(u64(@rng.below(@shards.size + @removed.size))) }

fn World.change_shard(edit self, id: ShardId) {
  wanted = Wanted { size: @rng.below(40), required: 1 + @rng.below(3) }
  @shards[id] = wanted
  @coordinator.set_shard(id, wanted.size * @unit, wanted.required)
}

fn World.remove_shard(edit self, id: ShardId) {
  if @orders.any(order => order.step.shard == id) {
    expect @coordinator.remove_shard(id) fails :step_running
    return
  }

  for edit disk in @disks { disk.files.swap_remove(id) }
  @shards.swap_remove(id)
  @swaps.swap_remove(id)
  @forget_failures(id)
  @failed_drops.retain(drop => drop.shard != id)
  @removed.push(id)
  @coordinator.remove_shard(id)
}

fn World.reuse_id(edit self, id: ShardId) {
  @removed.retain(other => other != id)
  @change_shard(id)
  for machine in @disks.filter(disk => disk.is_up).map(disk => disk.id) {
    if @rng.below(2) == 0 { @change_file(machine, id) }
  }
}

fn World.bring_up(edit self, at: Int) {
  Disk { id, rack, capacity, is_retiring, .. } = copy @disks[at]
  if @orders.any(order => order.step.machine == id) { return }

  for _, edit file in @disks[at].files {
    if file == :arrived { file = :partial }
  }

  holdings = @disks[at].files.map((shard, file) => {
    Holding { shard, condition: if file == :complete { :complete } else { :partial } }
  })

  is_away = @has_reboots and @rng.below(3) == 0
  @coordinator.add_machine(
    NewMachine { id, rack, capacity: capacity * @unit, is_retiring, is_away },
    holdings,
  )
  @disks[at].is_up = true
  @disks[at].is_away = is_away
  if is_away { @asked.push(id) }
}

fn World.set_maintenance(edit self, machine: MachineId, is_asked: Bool) {
  if is_asked { @asked.push_unique(machine) } else { @forget_maintenance(machine) }
  @coordinator.set_maintenance(machine, is_asked)
}

fn World.forget_maintenance(edit self, machine: MachineId) {
  @asked.retain(id => id != machine)
  @disk(machine).is_away = false
}

fn World.upset(edit self) {
  at = @rng.below(@disks.size)
  machine = @disks[at].id
  shard = @any_shard()
  if not @disks[at].is_up { return @bring_up(at) }
  if @removed.has(shard) { return @reuse_id(shard) }
  if @has_removals and @rng.below(3) == 0 { return @remove_shard(shard) }
  if @has_reboots and @rng.below(2) == 0 { return @set_maintenance(machine, @rng.below(3) > 0) }

  match @rng.below(8) {
    0 | 1 => {
      for id in @shards.keys() {
        if @keeps(id, @disks[at]) { @forget_failures(id) }
      }

      @failed_drops.retain(drop => drop.machine != machine)
      @disks[at].is_up = false
      @forget_maintenance(machine)
      @coordinator.remove_machine(machine)
      @forget_ended_swaps()
    }
    2 => {
      @disks[at].is_retiring = @rng.below(2) == 0
      @coordinator.set_retiring(machine, @disks[at].is_retiring)
    }
    3 => {
      @disks[at].capacity = 20 + @rng.below(130)
      @coordinator.set_capacity(machine, @disks[at].capacity * @unit)
    }
    4 => @change_shard(shard)
    5 => @change_source()
    6 if @rng.below(3) == 0 => {
      @failures = []
      @failed_drops = []
      @coordinator.retry_failed()
    }
    else => @change_file(machine, shard)
  }
}

// Changes a file that a copy is reading, which a change at random would seldom hit.
fn World.change_source(edit self) {
  if @orders.is_empty() { return }

  step = @orders[@rng.below(@orders.size)].step
  if step.action is :copy_from(source) and @disk(source).is_up { @change_file(source, step.shard) }
}

fn World.change_file(edit self, machine: MachineId, shard: ShardId) {
  if @orders.any(order => order.step.machine == machine and order.step.shard == shard) { return }

  condition = Condition.all[@rng.below(3)]
  if condition != :complete and @keeps(shard, @disk(machine)) { @forget_failures(shard) }
  @forget_failed_drops(shard, machine)
  match condition {
    :missing => @disk(machine).files.swap_remove(shard)
    :partial => @disk(machine).files[shard] = :partial
    :complete => @disk(machine).files[shard] = :complete
  }

  @coordinator.report_copy(machine, Holding { shard, condition })
  @forget_ended_swaps()
}

fn World.forget_ended_swaps(edit self) {
  @swaps =
    @swaps.filter((id, swap) => [swap.from, swap.to].all(end => @takes_space(id, @disk(end))))
}

// Each running copy reads some more of its source, and passes on any damage that's there.
fn World.read_sources(edit self) {
  for at in 0..@orders.size {
    step = @orders[at].step
    :copy_from(source) = step.action else continue
    if @disk(source).is_up and @disk(source).files.get(step.shard) == :partial {
      @orders[at].has_read_damage = true
    }
  }
}

fn World.add_fault(edit self) {
  machine = @disks[@rng.below(@disks.size)].id
  fault: Fault = match @rng.below(if @has_failing_drops { 9 } else { 6 }) {
    0 | 1 => :target(machine)
    2 => :source(machine)
    3 => :promotes(machine)
    4 => :shard(@any_shard())
    5 => :one_in(1 + @rng.below(4))
    else => :drops(machine)
  }

  @faults.push(fault)
}

fn World.meets_fault(edit self, step: Step) -> Bool {
  luck = @rng.below(12)
  (step.action != :drop or @has_failing_drops) and @faults.any(fault => match fault {
    :target(machine) => step.machine == machine
    :source(machine) => step.action == :copy_from(machine)
    :promotes(machine) => step.action == :promote and step.machine == machine
    :drops(machine) => step.action == :drop and step.machine == machine
    :shard(id) => step.shard == id
    :one_in(count) => luck % count == 0
  })
}

// Ends one running step. A canceled one may be done anyway, since a cancel can come too late.
fn World.end_step(edit self, may_fail: Bool) {
  order = @orders.remove(@rng.below(@orders.size))

  // A report may have canceled it since the last plan.
  is_canceled = running(@coordinator).any(job => job.id == order.id and job.is_canceled)
  Step { action, shard, machine } = order.step
  is_unsure = order.is_canceled or (may_fail and @rng.below(4) == 0)
  outcome: Outcome = if is_unsure {
    Outcome.all[@rng.below(3)]
  } else if @meets_fault(order.step) {
    :failed
  } else {
    :done
  }

  match (outcome, action) {
    (:skipped, _) => {}
    (:failed, _) => @disk(machine).files[shard] = :partial
    (:done, _) if order.has_read_damage => @disk(machine).files[shard] = :partial
    (:done, :copy_from(_)) => @disk(machine).files[shard] = :arrived
    (:done, :promote) => @disk(machine).files[shard] = :complete
    (:done, :drop) => @disk(machine).files.swap_remove(shard)
  }

  match (outcome, action) {
    (:done, :promote) => @forget_failures(shard)
    (:done, :drop) => @forget_failed_drops(shard, machine)
    _ if outcome != :failed or is_canceled => {}
    (_, :copy_from(source)) => @failures.push(Failure { shard, machines: [source, machine] })
    (_, :promote) => @failures.push(Failure { shard, machines: [machine] })
    (_, :drop) => @failed_drops.push(order.step)
  }

  @coordinator.finish(order.id, outcome)
  @forget_ended_swaps()
}

fn World.forget_failures(edit self, shard: ShardId) {
  @failures.retain(failure => failure.shard != shard)
}

fn World.forget_failed_drops(edit self, shard: ShardId, machine: MachineId) {
  @failed_drops.retain(drop => drop != Step { action: :drop, shard, machine })
}

fn World.is_undroppable(self, shard: ShardId, disk: Disk) -> Bool {
  @failed_drops.count(drop => drop.shard == shard and drop.machine == disk.id) >= 5
}

fn World.has_undroppable(self, shard: ShardId) -> Bool {
  @disks.any(disk => @is_undroppable(shard, disk))
}

fn World.keeps_failing(self, shard: ShardId) -> Bool {
  @failures.count(failure => failure.shard == shard) >= 5
}

fn World.blame(self, shard: ShardId, disk: Disk) -> Int {
  @failures.count(failure => failure.shard == shard and failure.machines.has(disk.id))
}

fn World.least_failed(self, shard: ShardId, disks: [Disk]) -> List<Disk> {
  disks.filter(disk => disks.all(other => @blame(shard, disk) <= @blame(shard, other)))
}

fn World.best_sources(self, shard: ShardId) -> List<Disk> {
  @least_failed(shard, @disks.filter(disk => @keeps(shard, disk) and not disk.is_away))
}

fn World.best_targets(self, shard: ShardId) -> List<Disk> {
  @least_failed(shard, @disks.filter(disk => @could_take(shard, disk) and @may_use(shard, disk)))
}

fn World.takes_space(self, shard: ShardId, disk: Disk) -> Bool {
  disk.is_up
    and (disk.files.has(shard)
      or @orders.any(order => order.step.shard == shard and order.step.machine == disk.id))
}

fn World.used(self, disk: Disk) -> Int {
  @shards.map((id, wanted) => if @takes_space(id, disk) { wanted.size } else { 0 }).sum()
}

fn World.copies_in_rack(self, shard: ShardId, rack: RackId) -> Int {
  @disks.count(disk => disk.rack == rack and @takes_space(shard, disk))
}

// Whether the disk will have a complete copy if every drop that was ordered is carried out.
fn World.keeps(self, shard: ShardId, disk: Disk) -> Bool {
  disk.is_up
    and disk.files.get(shard) == :complete
    and not @orders.any(order => order.step == Step { action: :drop, shard, machine: disk.id })
}

fn World.kept_count(self, shard: ShardId) -> Int { @disks.count(disk => @keeps(shard, disk)) }

fn World.holders(self, shard: ShardId) -> List<Disk> {
  @disks.filter(disk => @takes_space(shard, disk))
}

fn World.is_exact(self, shard: ShardId) -> Bool {
  @holders(shard).size == @shards[shard].required and not @is_short(shard)
}

fn World.has_room(self, shard: ShardId, disk: Disk) -> Bool {
  disk.is_up and not disk.is_retiring and @used(disk) + @shards[shard].size <= disk.capacity
}

// The copy that a move to this disk would replace, if it may replace one.
fn World.replaceable(self, shard: ShardId, disk: Disk) -> Disk? {
  [mate] = @holders(shard).filter(holder => holder.rack == disk.rack) else return none
  if mate.id != disk.id and @is_exact(shard) { mate } else { none }
}

fn World.must_leave(self, shard: ShardId, disk: Disk) -> Bool {
  disk.is_retiring or (@shards[shard].required == 1 and @asked.has(disk.id) and not disk.is_away)
}

fn World.away_count(self, shard: ShardId) -> Int {
  @disks.count(disk => disk.is_away and @keeps(shard, disk))
}

fn World.is_partly_away(self, shard: ShardId) -> Bool { @holders(shard).any(disk => disk.is_away) }

// Whether maintenance lets a copy of the shard begin to this disk.
fn World.may_use(self, shard: ShardId, target: Disk) -> Bool {
  if @is_short(shard) { return not target.is_away }
  not @asked.has(target.id)
    and not @is_partly_away(shard)
    and (@shards[shard].required == 1 or not @holders(shard).any(disk => @asked.has(disk.id)))
}

// Whether the disk could take a repair, or a move off a machine that the shard has to leave.
fn World.could_take(self, shard: ShardId, disk: Disk) -> Bool {
  @has_room(shard, disk)
    and (@copies_in_rack(shard, disk.rack) == 0
      or (@replaceable(shard, disk) is some(mate) and @must_leave(shard, mate)))
}

fn World.could_copy(self, shard: ShardId) -> Bool {
  @kept_count(shard) > 0 and @disks.any(disk => @could_take(shard, disk))
}

fn World.may_copy(self, shard: ShardId) -> Bool {
  not @best_sources(shard).is_empty()
    and not @best_targets(shard).is_empty()
    and not @keeps_failing(shard)
}

fn World.is_short(self, shard: ShardId) -> Bool { @kept_count(shard) < @shards[shard].required }

fn World.copies_on(self, disk: Disk) -> Int {
  @orders.count(order => {
    order.step.action is :copy_from(source) and [source, order.step.machine].has(disk.id)
  })
}

fn World.is_idle(self, disk: Disk) -> Bool { @copies_on(disk) < @settings.max_copies_per_machine }

// The complete copies that a shard will have, if every step succeeds and all that arrive are kept.
fn World.expected_count(self, shard: ShardId) -> Int {
  @disks.count(disk => {
    is_stand_in = @swaps.get(shard) is some(swap)
      and swap.to == disk.id
      and @keeps(shard, @disk(swap.from))
      and not @keeps(shard, disk)

    @takes_space(shard, disk)
      and not is_stand_in
      and disk.files.get(shard) != :partial
      and not @orders.any(order => order.step == Step { action: :drop, shard, machine: disk.id })
  })
}

// The shards whose repair needs nothing but a free slot.
fn World.ready_repairs(self) -> List<ShardId> {
  @shards.keys().filter(id => {
    @expected_count(id) < @shards[id].required
      and not @keeps_failing(id)
      and @best_sources(id).any(disk => @is_idle(disk))
      and @best_targets(id).any(disk => @is_idle(disk))
  })
}

// The shards that could start to move off a machine that they have to leave, or out of a shared
// rack.
fn World.waiting_evacuations(self) -> List<ShardId> {
  @shards.keys().filter(id => @is_misplaced(id) and @may_copy(id))
}

fn World.is_misplaced(self, id: ShardId) -> Bool {
  @is_exact(id)
    and @holders(id).any(disk => @must_leave(id, disk) or @copies_in_rack(id, disk.rack) > 1)
}

// Nothing more urgent could have been ordered in this step's place.
fn World.expect_in_turn(self, step: Step) {
  is_copy = step.action is :copy_from(_)
  size = @shards[step.shard].size
  if @is_short(step.shard) {
    if not is_copy { return }
    expect @ready_repairs().has(step.shard)
    for id in @ready_repairs() {
      expect (@expected_count(step.shard) - @away_count(step.shard), -size)
        <= (@expected_count(id) - @away_count(id), -@shards[id].size)
    }

    return
  }

  expect @ready_repairs().is_empty()
  if not is_copy { return }

  expect @orders.all(order => not @is_short(order.step.shard) or @keeps_failing(order.step.shard))
  expect not @shards.any((id, _) => @is_short(id) and @may_copy(id) and not @waits_for_promote(id))
  waiting = @waiting_evacuations()
  expect waiting.is_empty() or waiting.has(step.shard)
  for id in waiting { expect size >= @shards[id].size }
  @expect_room_left(step, is_evening_out: waiting.is_empty())
}

// A copy is between machines that have failed least for its shard.
fn World.expect_best_route(self, step: Step) {
  :copy_from(source) = step.action else return
  expect not @keeps_failing(step.shard)
  expect @best_sources(step.shard).any(disk => disk.id == source)
  target = @disk(step.machine)
  expect @may_use(step.shard, target)
  if not @is_short(step.shard) and not @waiting_evacuations().has(step.shard) {
    expect @blame(step.shard, target) == 0
    return
  }

  best = @best_targets(step.shard)
  expect best.any(disk => disk.id == target.id)
  if best.any(disk => @copies_in_rack(step.shard, disk.rack) == 0) {
    expect @copies_in_rack(step.shard, target.rack) == 0
  }
}

fn World.take_order(edit self, order: Job) {
  Step { action, shard, machine } = order.step
  if action is :copy_from(_) and @copies_in_rack(shard, @disk(machine).rack) > 0 {
    replaced = @replaceable(shard, @disk(machine)) else panic("this copy replaces nothing")
    @swaps[shard] = Swap { from: replaced.id, to: machine }
  }

  expect not @is_undroppable(shard, @disk(machine))
  if action == :drop and @keeps(shard, @disk(machine)) { expect not @is_partly_away(shard) }

  // Once a replacement is complete, the old copy is the first to go.
  if action == :drop and @keeps(shard, @disk(machine)) and @swapped(shard) is some(swap) {
    expect machine == swap.from
  }

  @orders.push(order)
}

// The shard's move within a rack, if both of its copies are complete.
fn World.swapped(self, shard: ShardId) -> Swap? {
  swap = try @swaps.get(shard)
  if @keeps(shard, @disk(swap.from)) and @keeps(shard, @disk(swap.to)) { swap } else { none }
}

fn World.waits_for_maintenance(self, shard: ShardId) -> Bool {
  @waits_for_promote(shard)
    or (@needs_copy(shard)
      and @could_copy(shard)
      and not @keeps_failing(shard)
      and not @may_copy(shard))
}

// Its repair has arrived, in a rack where a machine that's away has a partial copy. Or it can't be
// promoted there at all, and the only other whole copies are away.
fn World.waits_for_promote(self, shard: ShardId) -> Bool {
  holders = @holders(shard)
  @is_short(shard) and not @needs_copy(shard) and holders.any(disk => {
    is_last = @away_count(shard) > 0 and not @is_in_reach_without(shard, disk)
    disk.files.get(shard) == :arrived and holders.any(other => {
      other.rack == disk.rack
        and ((other.is_away and other.files.get(shard) == :partial)
          or (is_last and (@keeps(shard, other) or @is_undroppable(shard, other))))
    })
  })
}

fn World.needs_copy(self, shard: ShardId) -> Bool {
  @expected_count(shard) < @shards[shard].required or @is_misplaced(shard)
}

// Had this move waited for the work under way, no more urgent shard would have needed its room.
fn World.expect_room_left(self, move: Step, is_evening_out: Bool) {
  later = @after_work_under_way()
  target = later.disk(move.machine)
  for id, wanted in @shards {
    if @keeps_failing(id) or @waits_for_maintenance(id) { continue }
    is_more_urgent = later.is_short(id) or (is_evening_out and later.waiting_evacuations().has(id))
    has_route = not later.best_sources(id).is_empty() and later.may_use(id, target)
    if is_more_urgent and has_route and later.could_take(id, target) {
      expect later.used(target) + @shards[move.shard].size + wanted.size <= target.capacity
    }
  }
}

// How things would end if the orders so far led to their promotes and drops, and to no new copy.
fn World.after_work_under_way(self) -> World {
  var later = copy self
  later.faults = []
  for job in running(@coordinator)[@orders.size..] { later.coordinator.finish(job.id, :skipped) }
  while not later.orders.is_empty() {
    later.end_step(may_fail: false)
    for are_short in [true, false] { tidy_shards(edit later.coordinator, are_short) }
    later.orders = running(later.coordinator)
  }

  later
}

// The plan that would come next, if each running step first reported half or all of its bytes.
fn World.plan_after_progress(edit self) -> Plan {
  var twin = copy @coordinator
  for order in @orders {
    twin.report_progress(order.id, @shards[order.step.shard].size * @unit / (1 + @rng.below(2)))
  }

  plan(edit twin)
}

// Asks for a plan, and checks every step that's then running.
fn World.replan(edit self) {
  after_progress = @plan_after_progress()
  next = plan(edit @coordinator)
  expect next == after_progress

  for order in next.start {
    expect not @removed.has(order.step.shard)
    @expect_in_turn(order.step)
    @expect_best_route(order.step)
    @take_order(order)
  }

  for edit order in @orders { order.is_canceled = next.cancel.has(order.id) }

  expect next.cleared == @clear_machines()

  expect @orders.size <= @settings.max_steps
  expect @orders.size == @settings.max_steps or @ready_repairs().is_empty()
  @expect_queries_right()
  for disk in @disks { expect @copies_on(disk) <= @settings.max_copies_per_machine }

  for order in @orders {
    if not order.is_canceled { @expect_harmless(order.step) }
  }
}

// Switches off each waiting machine that a plan should clear, once that has ordered its steps.
fn World.clear_machines(edit self) -> List<MachineId> {
  var cleared = List<MachineId>()
  if @asked.is_empty() or @shards.any((id, _) => @is_under_repair(id)) { return cleared }

  for id in copy @asked {
    is_used = @orders.any(order => order.step.machine == id or order.step.action == :copy_from(id))
    if @disk(id).is_away or is_used or not @held_by(@disk(id)).is_empty() { continue }
    @disk(id).is_away = true
    cleared.push(id)
  }

  for shard, wanted in @shards {
    if @holders(shard).any(disk => cleared.has(disk.id)) {
      expect @kept_count(shard) - @away_count(shard) >= max(1, wanted.required - 1)
    }
  }

  cleared
}

fn World.is_under_repair(self, shard: ShardId) -> Bool {
  @is_short(shard)
    and not @keeps_failing(shard)
    and (@orders.any(order => order.step.shard == shard)
      or (@needs_copy(shard) and @may_copy(shard))
      or @holders(shard).any(disk => {
        disk.files.get(shard) == :arrived
          and @copies_in_rack(shard, disk.rack) == @rack_share(shard, disk)
      }))
}

// How many copies the disk's rack may have while the disk's own is arriving.
fn World.rack_share(self, shard: ShardId, disk: Disk) -> Int {
  if @swaps.get(shard)?.to == disk.id { 2 } else { 1 }
}

fn World.held_by(self, disk: Disk) -> List<ShardId> {
  @shards.keys().sorted().filter(id => {
    not disk.is_away
      and @takes_space(id, disk)
      and (not @is_exact(id) or @shards[id].required == 1 or @is_partly_away(id))
  })
}

fn World.expect_queries_right(self) {
  expect in_maintenance(@coordinator) == @asked.map(machine => InMaintenance {
    machine,
    is_away: @disk(machine).is_away,
    held_by: @held_by(@disk(machine)),
  })

  expect running(@coordinator) == @orders
  stuck = stuck_shards(@coordinator)
  expect stuck.map(each => each.shard) == Set.of(stuck.map(each => each.shard)).keys().sorted()
  expect stuck.all(each => each.reason != :drop_fails or @has_undroppable(each.shard))
  for disk in @disks.filter(disk => disk.is_up) {
    expect usage_of(@coordinator, disk.id) == Usage {
      capacity: disk.capacity * @unit,
      used: @used(disk) * @unit,
      copies: @shards.count((id, _) => @takes_space(id, disk)),
    }
  }

  for id in @removed {
    expect copies_of(@coordinator, id) fails :unknown_shard
    expect stuck.all(each => each.shard != id)
  }

  for id, _ in @shards {
    listed =
      copies_of(@coordinator, id).map(each => (each.machine, each.rack, each.state == :complete))
    holders = @holders(id)
    expect not @has_undroppable(id) or stuck.any(each => each.shard == id)
    expect listed == holders.map(disk => (disk.id, disk.rack, @keeps(id, disk)))
  }
}

fn World.expect_harmless(self, step: Step) {
  disk = @disk(step.machine)
  file = disk.files.get(step.shard)
  expect disk.is_up and not disk.is_away
  in_rack = @rack_share(step.shard, disk)
  match step.action {
    :copy_from(source) => {
      expect file is none and @keeps(step.shard, @disk(source)) and not @disk(source).is_away
      expect @copies_in_rack(step.shard, disk.rack) == in_rack
      expect @used(disk) <= disk.capacity and not disk.is_retiring
    }
    :promote => expect file == :arrived and @copies_in_rack(step.shard, disk.rack) == in_rack
    :drop if file == :complete => {
      doubled = if @swapped(step.shard) is none { 0 } else { 1 }
      in_reach = @kept_count(step.shard) - @away_count(step.shard)
      expect in_reach - doubled >= @shards[step.shard].required
    }
    :drop => expect @is_in_reach_without(step.shard, disk)
  }
}

// Another disk that's switched on has all of the shard, and isn't about to lose it.
fn World.is_in_reach_without(self, shard: ShardId, disk: Disk) -> Bool {
  @holders(shard).any(other => {
    other.id != disk.id
      and not other.is_away
      and other.files.get(shard) is some(:arrived | :complete)
      and not @orders.any(order => order.step == Step { action: :drop, shard, machine: other.id })
  })
}

// With nothing running, a copy is only left partial or unpromoted if a rule keeps it.
fn World.expect_kept_by_rule(self, shard: ShardId, disk: Disk) {
  is_last = not @is_in_reach_without(shard, disk)
  match disk.files[shard] {
    :complete => {}
    :partial => expect is_last or disk.is_away or @is_undroppable(shard, disk)
    :arrived => expect @holders(shard).any(other => {
      other.rack == disk.rack
        and other.id != disk.id
        and (is_last or (other.is_away and other.files[shard] == :partial))
    })
  }
}

// With nothing left to do, each shard is either right, or can't be helped and is listed as stuck.
// One that's partly away may also have copies that are still to be promoted or dropped. A copy
// that can't be dropped never keeps a shard from a repair that it could have.
fn World.expect_shards_settled(self) {
  stuck = Map.of(stuck_shards(@coordinator), each => (each.shard, each.reason))
  for id, wanted in @shards {
    holders = @holders(id)
    for disk in holders { @expect_kept_by_rule(id, disk) }
    undroppable = holders.count(disk => @is_undroppable(id, disk))
    expect @is_partly_away(id) or @kept_count(id) <= wanted.required
    expect @kept_count(id) == 0
      or @is_partly_away(id)
      or holders.size == @kept_count(id) + undroppable

    if (@is_partly_away(id) or undroppable > 0) and not @needs_copy(id) {
      // The only whole copy may have arrived beside one that can't be dropped.
      is_last = undroppable > 0 and @kept_count(id) == 0
      expect @is_short(id) == (@waits_for_promote(id) or is_last)
      expect stuck.get(id)
        == if @waits_for_promote(id) {
          :in_maintenance
        } else if undroppable > 0 {
          :drop_fails
        } else {
          none
        }

      continue
    }

    is_right = @kept_count(id) == wanted.required
      and holders.all(disk => not @must_leave(id, disk) and @copies_in_rack(id, disk.rack) == 1)
    expect stuck.has(id) == not is_right
    expect is_right or not @may_copy(id)
    expect is_right or (stuck[id] == :keeps_failing) == (@could_copy(id) and @keeps_failing(id))
    expect is_right or (stuck[id] == :in_maintenance) == @waits_for_maintenance(id)
    expect is_right or stuck[id] != :drop_fails
    expect @kept_count(id) <= wanted.required
  }
}

// No move is left that would relieve an overfilled machine, or gain more than the tolerance.
fn World.expect_even(self) {
  for id, wanted in @shards {
    if wanted.size == 0 or @keeps_failing(id) or @has_undroppable(id) { continue }
    if @holders(id).any(disk => @asked.has(disk.id)) { continue }
    for donor in @disks.filter(disk => @keeps(id, disk)) {
      for target in @disks.filter(disk => @has_room(id, disk) and @blame(id, disk) == 0) {
        if @asked.has(target.id) { continue }
        is_free = @copies_in_rack(id, target.rack) == 0
        if not is_free and @replaceable(id, target)?.id != donor.id { continue }

        expect @used(donor) <= donor.capacity
        gain = @used(donor) * target.capacity - (@used(target) + wanted.size) * donor.capacity
        expect 100 * gain <= @settings.tolerance_percent * donor.capacity * target.capacity
      }
    }
  }
}

fn World.play_upsets(edit self) {
  for _ in 0..@rng.below(60) {
    if @rng.below(3) > 0 { @replan() }
    if @orders.is_empty() or @rng.below(3) == 0 { @upset() } else { @end_step(may_fail: true) }
    @read_sources()
  }
}

fn World.play_to_the_end(edit self, max_steps: Int) {
  var step_count = 0
  @replan()
  while not @orders.is_empty() {
    step_count += 1
    expect step_count < max_steps
    @end_step(may_fail: false)
    @read_sources()
    @replan()
  }
}

test "no step does harm, and the work ends with the cluster as good as it can be" (seed: u64) {
  // With the larger unit, a machine's total can come close to the most that 64 bits hold.
  var world = World.new(seed, each(1, Int.max_value() / 400))
  world.play_upsets()
  world.play_to_the_end(500)
  world.expect_shards_settled()
  world.expect_even()
}

test "however many copies fail, the work ends, and each shard is right or listed" (seed: u64) {
  var world = World.new(seed, 1)
  for _ in 0..1 + world.rng.below(3) { world.add_fault() }
  world.play_upsets()
  world.play_to_the_end(2000)
  world.expect_shards_settled()
  world.expect_even()
}

test "maintenance does no harm, and the work that waited for it carries on" (seed: u64) {
  var world = World.new(seed, 1)
  world.has_reboots = true
  for _ in 0..world.rng.below(3) { world.add_fault() }

  // Few machines are cleared until the first repairs are done.
  for _ in 0..2 {
    world.play_upsets()
    world.play_to_the_end(2000)
    world.expect_shards_settled()
    world.expect_even()
  }

  for id in copy world.asked { world.set_maintenance(id, false) }
  world.play_to_the_end(2000)
  world.expect_shards_settled()
  world.expect_even()
}

test "a removed shard leaves nothing behind, even when its id is used again" (seed: u64) {
  var world = World.new(seed, 1)
  world.has_removals = true
  world.has_reboots = world.rng.below(2) == 0
  for _ in 0..world.rng.below(3) { world.add_fault() }

  for _ in 0..2 {
    world.play_upsets()
    world.play_to_the_end(2000)
    world.expect_shards_settled()
    world.expect_even()
  }
}

test "however many drops fail too, the work ends, and each shard is right or listed" (seed: u64) {
  var world = World.new(seed, 1)
  world.has_failing_drops = true
  world.has_removals = world.rng.below(3) == 0
  world.has_reboots = world.rng.below(2) == 0
  for _ in 0..1 + world.rng.below(3) { world.add_fault() }

  // Few drops have failed five times until the work has ended once.
  for _ in 0..3 {
    world.play_upsets()
    world.play_to_the_end(2000)
    world.expect_shards_settled()
    world.expect_even()
  }
}

// Luck would get the tests above out of a cycle, so here each plan's steps all end before the next.
test "evening out ends while a new machine fails every copy, however regular the timing" (
  seed: u64,
) {
  var rng = random.new(seed)
  for _ in 0..20 {
    settings = Settings { max_steps: 4 + rng.below(5), max_copies_per_machine: 2 + rng.below(3) }
    rack_size = 1 + rng.below(2)
    old_count = 2 + rng.below(4)
    machines = List.filled_by(old_count + 1, at => u64(at / rack_size * 10 + at % rack_size))
    var coordinator = with_machines(machines, settings)
    for id in 0..4 + rng.below(6) {
      var holders = copy machines[..old_count]
      rng.shuffle(edit holders)
      required = 1 + rng.below(2)
      add_shard(edit coordinator, u64(id), 5 + rng.below(25), required, holders[..required])
    }

    _ = settle_failing(edit coordinator, step => {
      step.action != :drop and step.machine == MachineId(machines[old_count])
    })
  }
}

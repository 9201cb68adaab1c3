// Judges each plan, and how the work ends, by the record.

import /core/shard { MachineId, ShardId }
import /core/step { Job, Step }
import /planner/tidy { tidy_shards }
import /shardmove {
  InMaintenance, Plan, Usage, copies_of, in_maintenance, plan, running, stuck_shards, usage_of,
}
import ./record { Disk, Swap, World }
import ./simulator { end_step }

// Nothing more urgent could have been ordered in this step's place.
fn World.expect_in_turn(self, step: Step) {
  is_copy = step.action is :copy_from(_)
  size = @shards[step.shard].size
  if @is_short(step.shard) {
    if not is_copy { return }
    expect @ready_repairs().has(step.shard)
    for id in @ready_repairs() {
      expect (@expected_count(step.shard) - @away_count(step.shard), -size)
        <= (@expected_count(id) - @away_count(id), -@shards[id].size)
    }

    return
  }

  expect @ready_repairs().is_empty()
  if not is_copy { return }

  expect @orders.all(order => not @is_short(order.step.shard) or @keeps_failing(order.step.shard))
  expect not @shards.any((id, _) => @is_short(id) and @may_copy(id) and not @waits_for_promote(id))
  waiting = @waiting_evacuations()
  expect waiting.is_empty() or waiting.has(step.shard)
  for id in waiting { expect size >= @shards[id].size }
  @expect_room_left(step, is_evening_out: waiting.is_empty())
}

// A copy is between machines that have failed least for its shard.
fn World.expect_best_route(self, step: Step) {
  :copy_from(source) = step.action else return
  expect not @keeps_failing(step.shard)
  expect @best_sources(step.shard).any(disk => disk.id == source)
  target = @disk(step.machine)
  expect @may_use(step.shard, target)
  if not @is_short(step.shard) and not @waiting_evacuations().has(step.shard) {
    expect @blame(step.shard, target) == 0
    return
  }

  best = @best_targets(step.shard)
  expect best.any(disk => disk.id == target.id)
  if best.any(disk => @copies_in_rack(step.shard, disk.rack) == 0) {
    expect @copies_in_rack(step.shard, target.rack) == 0
  }
}

fn World.take_order(edit self, order: Job) {
  Step { action, shard, machine } = order.step
  if action is :copy_from(_) and @copies_in_rack(shard, @disk(machine).rack) > 0 {
    replaced = @replaceable(shard, @disk(machine)) else panic("this copy replaces nothing")
    @swaps[shard] = Swap { from: replaced.id, to: machine }
  }

  expect not @is_undroppable(shard, @disk(machine))
  if action == :drop and @keeps(shard, @disk(machine)) { expect not @is_partly_away(shard) }

  // Once a replacement is complete, the old copy is the first to go.
  if action == :drop and @keeps(shard, @disk(machine)) and @swapped(shard) is some(swap) {
    expect machine == swap.from
  }

  @orders.push(order)
}

// Had this move waited for the work under way, no more urgent shard would have needed its room.
fn World.expect_room_left(self, move: Step, is_evening_out: Bool) {
  later = @after_work_under_way()
  target = later.disk(move.machine)
  for id, wanted in @shards {
    if @keeps_failing(id) or @waits_for_maintenance(id) { continue }
    is_more_urgent = later.is_short(id) or (is_evening_out and later.waiting_evacuations().has(id))
    has_route = not later.best_sources(id).is_empty() and later.may_use(id, target)
    if is_more_urgent and has_route and later.could_take(id, target) {
      expect later.used(target) + @shards[move.shard].size + wanted.size <= target.capacity
    }
  }
}

// How things would end if the orders so far led to their promotes and drops, and to no new copy.
fn World.after_work_under_way(self) -> World {
  var later = copy self
  later.faults = []
  for job in running(@coordinator)[@orders.size..] { later.coordinator.finish(job.id, :skipped) }
  while not later.orders.is_empty() {
    end_step(edit later, may_fail: false)
    for are_short in [true, false] { tidy_shards(edit later.coordinator, are_short) }
    later.orders = running(later.coordinator)
  }

  later
}

// The plan that would come next, if each running step first reported half or all of its bytes.
fn World.plan_after_progress(edit self) -> Plan {
  var twin = copy @coordinator
  for order in @orders {
    twin.report_progress(order.id, @shards[order.step.shard].size * @unit / (1 + @rng.below(2)))
  }

  plan(edit twin)
}

// Asks for a plan, and checks every step that's then running.
pub fn replan(edit world: World) {
  after_progress = world.plan_after_progress()
  next = plan(edit world.coordinator)
  expect next == after_progress

  for order in next.start {
    expect not world.removed.has(order.step.shard)
    world.expect_in_turn(order.step)
    world.expect_best_route(order.step)
    world.take_order(order)
  }

  for edit order in world.orders { order.is_canceled = next.cancel.has(order.id) }

  expect next.cleared == world.clear_machines()

  expect world.orders.size <= world.settings.max_steps
  expect world.orders.size == world.settings.max_steps or world.ready_repairs().is_empty()
  world.expect_queries_right()
  for disk in world.disks {
    expect world.copies_on(disk) <= world.settings.max_copies_per_machine
  }

  for order in world.orders {
    if not order.is_canceled { world.expect_harmless(order.step) }
  }
}

// Switches off each waiting machine that a plan should clear, once that has ordered its steps.
fn World.clear_machines(edit self) -> List<MachineId> {
  var cleared = List<MachineId>()
  if @asked.is_empty() or @shards.any((id, _) => @is_under_repair(id)) { return cleared }

  for id in copy @asked {
    is_used = @orders.any(order => order.step.machine == id or order.step.action == :copy_from(id))
    if @disk(id).is_away or is_used or not @held_by(@disk(id)).is_empty() { continue }
    @disk(id).is_away = true
    cleared.push(id)
  }

  for shard, wanted in @shards {
    if @holders(shard).any(disk => cleared.has(disk.id)) {
      expect @kept_count(shard) - @away_count(shard) >= max(1, wanted.required - 1)
    }
  }

  cleared
}

fn World.expect_queries_right(self) {
  expect in_maintenance(@coordinator) == @asked.map(machine => InMaintenance {
    machine,
    is_away: @disk(machine).is_away,
    held_by: @held_by(@disk(machine)),
  })

  expect running(@coordinator) == @orders
  stuck = stuck_shards(@coordinator)
  expect stuck.map(each => each.shard) == Set.of(stuck.map(each => each.shard)).keys().sorted()
  expect stuck.all(each => each.reason != :drop_fails or @has_undroppable(each.shard))
  for disk in @disks.filter(disk => disk.is_up) {
    expect usage_of(@coordinator, disk.id) == Usage {
      capacity: disk.capacity * @unit,
      used: @used(disk) * @unit,
      copies: @shards.count((id, _) => @takes_space(id, disk)),
    }
  }

  for id in @removed {
    expect copies_of(@coordinator, id) fails :unknown_shard
    expect stuck.all(each => each.shard != id)
  }

  for id, _ in @shards {
    listed =
      copies_of(@coordinator, id).map(each => (each.machine, each.rack, each.state == :complete))
    holders = @holders(id)
    expect not @has_undroppable(id) or stuck.any(each => each.shard == id)
    expect listed == holders.map(disk => (disk.id, disk.rack, @keeps(id, disk)))
  }
}

fn World.expect_harmless(self, step: Step) {
  disk = @disk(step.machine)
  file = disk.files.get(step.shard)
  expect disk.is_up and not disk.is_away
  in_rack = @rack_share(step.shard, disk)
  match step.action {
    :copy_from(source) => {
      expect file is none and @keeps(step.shard, @disk(source)) and not @disk(source).is_away
      expect @copies_in_rack(step.shard, disk.rack) == in_rack
      expect @used(disk) <= disk.capacity and not disk.is_retiring
    }
    :promote => expect file == :arrived and @copies_in_rack(step.shard, disk.rack) == in_rack
    :drop if file == :complete => {
      doubled = if @swapped(step.shard) is none { 0 } else { 1 }
      in_reach = @kept_count(step.shard) - @away_count(step.shard)
      expect in_reach - doubled >= @shards[step.shard].required
    }
    :drop => expect @is_in_reach_without(step.shard, disk)
  }
}

// With nothing running, a copy is only left partial or unpromoted if a rule keeps it.
fn World.expect_kept_by_rule(self, shard: ShardId, disk: Disk) {
  is_last = not @is_in_reach_without(shard, disk)
  match disk.files[shard] {
    :complete => {}
    :partial => expect is_last or disk.is_away or @is_undroppable(shard, disk)
    :arrived => expect @holders(shard).any(other => {
      other.rack == disk.rack
        and other.id != disk.id
        and (is_last or (other.is_away and other.files[shard] == :partial))
    })
  }
}

// With nothing left to do, each shard is either right, or can't be helped and is listed as stuck.
// One that's partly away may also have copies that are still to be promoted or dropped. A copy
// that can't be dropped never keeps a shard from a repair that it could have.
pub fn expect_shards_settled(world: World) {
  stuck = Map.of(stuck_shards(world.coordinator), each => (each.shard, each.reason))
  for id, wanted in world.shards {
    holders = world.holders(id)
    for disk in holders { world.expect_kept_by_rule(id, disk) }
    undroppable = holders.count(disk => world.is_undroppable(id, disk))
    expect world.is_partly_away(id) or world.kept_count(id) <= wanted.required
    expect world.kept_count(id) == 0
      or world.is_partly_away(id)
      or holders.size == world.kept_count(id) + undroppable

    if (world.is_partly_away(id) or undroppable > 0) and not world.needs_copy(id) {
      // The only whole copy may have arrived beside one that can't be dropped.
      is_last = undroppable > 0 and world.kept_count(id) == 0
      expect world.is_short(id) == (world.waits_for_promote(id) or is_last)
      expect stuck.get(id)
        == if world.waits_for_promote(id) {
          :in_maintenance
        } else if undroppable > 0 {
          :drop_fails
        } else {
          none
        }

      continue
    }

    is_right = world.kept_count(id) == wanted.required
      and holders.all(
        disk => not world.must_leave(id, disk) and world.copies_in_rack(id, disk.rack) == 1
      )
    expect stuck.has(id) == not is_right
    expect is_right or not world.may_copy(id)
    expect is_right
      or (stuck[id] == :keeps_failing) == (world.could_copy(id) and world.keeps_failing(id))
    expect is_right or (stuck[id] == :in_maintenance) == world.waits_for_maintenance(id)
    expect is_right or stuck[id] != :drop_fails
    expect world.kept_count(id) <= wanted.required
  }
}

// No move is left that would relieve an overfilled machine, or gain more than the tolerance.
pub fn expect_even(world: World) {
  for id, wanted in world.shards {
    if wanted.size == 0 or world.keeps_failing(id) or world.has_undroppable(id) { continue }
    if world.holders(id).any(disk => world.asked.has(disk.id)) { continue }
    for donor in world.disks.filter(disk => world.keeps(id, disk)) {
      for target in world.disks.filter(
        disk => world.has_room(id, disk) and world.blame(id, disk) == 0
      ) {
        if world.asked.has(target.id) { continue }
        is_free = world.copies_in_rack(id, target.rack) == 0
        if not is_free and world.replaceable(id, target)?.id != donor.id { continue }

        expect world.used(donor) <= donor.capacity
        gain =
          world.used(donor) * target.capacity - (world.used(target) + wanted.size) * donor.capacity
        expect 100 * gain <= world.settings.tolerance_percent * donor.capacity * target.capacity
      }
    }
  }
}

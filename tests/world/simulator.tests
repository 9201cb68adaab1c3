// Makes a world, upsets it at random, and carries out its steps.

import random
import /coordinator { Coordinator, NewMachine, Settings }
import /core/cluster { Condition, Holding }
import /core/shard { MachineId, RackId, ShardId }
import /core/step { Outcome, Step }
import /shardmove { running }
import ./record { Disk, Failure, Fault, Wanted, World }

pub fn new_world(seed: u64, unit: Int) -> World {
  var rng = random.new(seed)
  settings = Settings {
    max_steps: 1 + rng.below(5),
    max_copies_per_machine: 1 + rng.below(3),
    tolerance_percent: 5 * rng.below(3),
  }

  var world = World { rng, settings, unit, coordinator: Coordinator.new(settings) }
  for id in 0..1 + world.rng.below(10) { world.change_shard(ShardId(u64(id))) }

  rack_count = 2 + world.rng.below(4)
  for at in 0..3 + world.rng.below(6) {
    rack = RackId(u64(world.rng.below(rack_count)))
    var disk = Disk { id: MachineId(u64(at)), rack, capacity: 20 + world.rng.below(130) }
    for id, _ in world.shards {
      if world.rng.below(3) == 0 { disk.files[id] = :complete }
    }

    world.disks.push(disk)
    if world.rng.below(4) > 0 { world.bring_up(at) }
  }

  world
}

// It may be one that has been removed.
fn World.any_shard(edit self) -> ShardId { ShardId(u64(@rng.below(@shards.size + @removed.size))) }

fn World.change_shard(edit self, id: ShardId) {
  wanted = Wanted { size: @rng.below(40), required: 1 + @rng.below(3) }
  @shards[id] = wanted
  @coordinator.set_shard(id, wanted.size * @unit, wanted.required)
}

fn World.remove_shard(edit self, id: ShardId) {
  if @orders.any(order => order.step.shard == id) {
    expect @coordinator.remove_shard(id) fails :step_running
    return
  }

  for edit disk in @disks { disk.files.swap_remove(id) }
  @shards.swap_remove(id)
  @swaps.swap_remove(id)
  @forget_failures(id)
  @failed_drops.retain(drop => drop.shard != id)
  @removed.push(id)
  @coordinator.remove_shard(id)
}

fn World.reuse_id(edit self, id: ShardId) {
  @removed.retain(other => other != id)
  @change_shard(id)
  for machine in @disks.filter(disk => disk.is_up).map(disk => disk.id) {
    if @rng.below(2) == 0 { @change_file(machine, id) }
  }
}

fn World.bring_up(edit self, at: Int) {
  Disk { id, rack, capacity, is_retiring, .. } = copy @disks[at]
  if @orders.any(order => order.step.machine == id) { return }

  for _, edit file in @disks[at].files {
    if file == :arrived { file = :partial }
  }

  holdings = @disks[at].files.map((shard, file) => {
    Holding { shard, condition: if file == :complete { :complete } else { :partial } }
  })

  is_away = @has_reboots and @rng.below(3) == 0
  @coordinator.add_machine(
    NewMachine { id, rack, capacity: capacity * @unit, is_retiring, is_away },
    holdings,
  )
  @disks[at].is_up = true
  @disks[at].is_away = is_away
  if is_away { @asked.push(id) }
}

pub fn set_maintenance(edit world: World, machine: MachineId, is_asked: Bool) {
  if is_asked { world.asked.push_unique(machine) } else { world.forget_maintenance(machine) }
  world.coordinator.set_maintenance(machine, is_asked)
}

fn World.forget_maintenance(edit self, machine: MachineId) {
  @asked.retain(id => id != machine)
  @disk(machine).is_away = false
}

pub fn upset(edit world: World) {
  at = world.rng.below(world.disks.size)
  machine = world.disks[at].id
  shard = world.any_shard()
  if not world.disks[at].is_up { return world.bring_up(at) }
  if world.removed.has(shard) { return world.reuse_id(shard) }
  if world.has_removals and world.rng.below(3) == 0 { return world.remove_shard(shard) }
  if world.has_reboots and world.rng.below(2) == 0 {
    return set_maintenance(edit world, machine, world.rng.below(3) > 0)
  }

  match world.rng.below(8) {
    0 | 1 => {
      for id in world.shards.keys() {
        if world.keeps(id, world.disks[at]) { world.forget_failures(id) }
      }

      world.failed_drops.retain(drop => drop.machine != machine)
      world.disks[at].is_up = false
      world.forget_maintenance(machine)
      world.coordinator.remove_machine(machine)
      world.forget_ended_swaps()
    }
    2 => {
      world.disks[at].is_retiring = world.rng.below(2) == 0
      world.coordinator.set_retiring(machine, world.disks[at].is_retiring)
    }
    3 => {
      world.disks[at].capacity = 20 + world.rng.below(130)
      world.coordinator.set_capacity(machine, world.disks[at].capacity * world.unit)
    }
    4 => world.change_shard(shard)
    5 => world.change_source()
    6 if world.rng.below(3) == 0 => {
      world.failures = []
      world.failed_drops = []
      world.coordinator.retry_failed()
    }
    else => world.change_file(machine, shard)
  }
}

// Changes a file that a copy is reading, which a change at random would seldom hit.
fn World.change_source(edit self) {
  if @orders.is_empty() { return }

  step = @orders[@rng.below(@orders.size)].step
  if step.action is :copy_from(source) and @disk(source).is_up { @change_file(source, step.shard) }
}

fn World.change_file(edit self, machine: MachineId, shard: ShardId) {
  if @orders.any(order => order.step.machine == machine and order.step.shard == shard) { return }

  condition = Condition.all[@rng.below(3)]
  if condition != :complete and @keeps(shard, @disk(machine)) { @forget_failures(shard) }
  @forget_failed_drops(shard, machine)
  match condition {
    :missing => @disk(machine).files.swap_remove(shard)
    :partial => @disk(machine).files[shard] = :partial
    :complete => @disk(machine).files[shard] = :complete
  }

  @coordinator.report_copy(machine, Holding { shard, condition })
  @forget_ended_swaps()
}

fn World.forget_ended_swaps(edit self) {
  @swaps =
    @swaps.filter((id, swap) => [swap.from, swap.to].all(end => @takes_space(id, @disk(end))))
}

// Each running copy reads some more of its source, and passes on any damage that's there.
pub fn read_sources(edit world: World) {
  for at in 0..world.orders.size {
    step = world.orders[at].step
    :copy_from(source) = step.action else continue
    if world.disk(source).is_up and world.disk(source).files.get(step.shard) == :partial {
      world.orders[at].has_read_damage = true
    }
  }
}

pub fn add_fault(edit world: World) {
  machine = world.disks[world.rng.below(world.disks.size)].id
  fault: Fault = match world.rng.below(if world.has_failing_drops { 9 } else { 6 }) {
    0 | 1 => :target(machine)
    2 => :source(machine)
    3 => :promotes(machine)
    4 => :shard(world.any_shard())
    5 => :one_in(1 + world.rng.below(4))
    else => :drops(machine)
  }

  world.faults.push(fault)
}

fn World.meets_fault(edit self, step: Step) -> Bool {
  luck = @rng.below(12)
  (step.action != :drop or @has_failing_drops) and @faults.any(fault => match fault {
    :target(machine) => step.machine == machine
    :source(machine) => step.action == :copy_from(machine)
    :promotes(machine) => step.action == :promote and step.machine == machine
    :drops(machine) => step.action == :drop and step.machine == machine
    :shard(id) => step.shard == id
    :one_in(count) => luck % count == 0
  })
}

// Ends one running step. A canceled one may be done anyway, since a cancel can come too late.
pub fn end_step(edit world: World, may_fail: Bool) {
  order = world.orders.remove(world.rng.below(world.orders.size))

  // A report may have canceled it since the last plan.
  is_canceled = running(world.coordinator).any(job => job.id == order.id and job.is_canceled)
  Step { action, shard, machine } = order.step
  is_unsure = order.is_canceled or (may_fail and world.rng.below(4) == 0)
  outcome: Outcome = if is_unsure {
    Outcome.all[world.rng.below(3)]
  } else if world.meets_fault(order.step) {
    :failed
  } else {
    :done
  }

  match (outcome, action) {
    (:skipped, _) => {}
    (:failed, _) => world.disk(machine).files[shard] = :partial
    (:done, _) if order.has_read_damage => world.disk(machine).files[shard] = :partial
    (:done, :copy_from(_)) => world.disk(machine).files[shard] = :arrived
    (:done, :promote) => world.disk(machine).files[shard] = :complete
    (:done, :drop) => world.disk(machine).files.swap_remove(shard)
  }

  match (outcome, action) {
    (:done, :promote) => world.forget_failures(shard)
    (:done, :drop) => world.forget_failed_drops(shard, machine)
    _ if outcome != :failed or is_canceled => {}
    (_, :copy_from(source)) => world.failures.push(Failure { shard, machines: [source, machine] })
    (_, :promote) => world.failures.push(Failure { shard, machines: [machine] })
    (_, :drop) => world.failed_drops.push(order.step)
  }

  world.coordinator.finish(order.id, outcome)
  world.forget_ended_swaps()
}

fn World.forget_failures(edit self, shard: ShardId) {
  @failures.retain(failure => failure.shard != shard)
}

fn World.forget_failed_drops(edit self, shard: ShardId, machine: MachineId) {
  @failed_drops.retain(drop => drop != Step { action: :drop, shard, machine })
}

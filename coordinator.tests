import ./core/cluster { Condition }
import ./core/fixtures {
  add_machine, add_shard, copy_step, drop_step, finish_all, promote_step, report, roomy, used,
  with_machines,
}

test "a move's old copy can't be dropped until the new one is promoted" {
  var coordinator = with_machines([11, 21, 31])
  add_shard(edit coordinator, 1, 30, 2, [11, 21])
  for step in [copy_step(1, 11, 31), promote_step(1, 31)] {
    expect not coordinator.start(drop_step(1, 21))
    expect coordinator.start(step)
    expect not coordinator.start(drop_step(1, 21))
    finish_all(edit coordinator)
  }

  expect coordinator.start(drop_step(1, 21))
  expect not coordinator.start(drop_step(1, 11))
  expect used(coordinator, 21) == 30
  finish_all(edit coordinator)
  expect used(coordinator, 21) == 0
}

test "a copy takes its rack and its space as soon as it's ordered" {
  var coordinator = with_machines([11, 21, 22, 31])
  add_shard(edit coordinator, 1, 60, 1, [11])
  add_shard(edit coordinator, 2, 41, 1, [31])
  add_shard(edit coordinator, 3, 40, 1, [31])
  expect coordinator.start(copy_step(1, 11, 21))
  expect not coordinator.start(copy_step(1, 11, 22))
  expect not coordinator.start(copy_step(2, 31, 21))
  expect coordinator.start(copy_step(3, 31, 21))
  expect used(coordinator, 21) == 100
}

test "a copy that failed keeps its space until it's dropped, and one that was skipped doesn't" {
  var coordinator = with_machines([11, 21])
  add_shard(edit coordinator, 1, 30, 2, [11])
  expect coordinator.start(copy_step(1, 11, 21))
  finish_all(edit coordinator, :skipped)
  expect used(coordinator, 21) == 0

  expect coordinator.start(copy_step(1, 11, 21))
  finish_all(edit coordinator, :failed)
  expect used(coordinator, 21) == 30
  expect not coordinator.start(promote_step(1, 21))
  expect coordinator.start(drop_step(1, 21))
}

test "a copy isn't dropped while it's being read" {
  var coordinator = with_machines([11, 21, 31])
  add_shard(edit coordinator, 1, 30, 1, [11, 21])
  expect coordinator.start(copy_step(1, 11, 31))
  expect not coordinator.start(drop_step(1, 11))
}

test "steps are limited in all, and copies on each machine" {
  var coordinator =
    with_machines([11, 21, 31, 41, 51, 61], Settings { max_steps: 2, max_copies_per_machine: 1 })
  add_shard(edit coordinator, 1, 1, 6, [11, 21, 31])
  add_shard(edit coordinator, 2, 1, 6, [21])
  expect coordinator.start(copy_step(1, 11, 41))
  expect not coordinator.start(copy_step(1, 11, 51))
  expect not coordinator.start(copy_step(2, 21, 41))
  expect coordinator.start(copy_step(1, 21, 51))
  expect not coordinator.start(copy_step(1, 31, 61))
}

test "a step reports its progress until it's finished, which happens once" {
  var coordinator = with_machines([11, 21])
  add_shard(edit coordinator, 1, 30, 2, [11])
  expect coordinator.start(copy_step(1, 11, 21))
  id = coordinator.jobs[0].id
  coordinator.report_progress(id, 30)
  expect coordinator.jobs[0].bytes_copied == 30
  expect coordinator.report_progress(id, -1) fails :out_of_range

  holding = Holding { shard: ShardId(1), condition: :complete }
  expect coordinator.report_copy(MachineId(21), holding) fails :step_running
  coordinator.finish(id, :done)
  expect coordinator.finish(id, :done) fails :unknown_step
  expect coordinator.report_progress(id, 30) fails :unknown_step
}

test "numbers that make no sense are refused" {
  expect Coordinator.new(Settings { max_steps: 0, max_copies_per_machine: 1 }) fails :out_of_range
  expect Coordinator.new(Settings { max_steps: 1, max_copies_per_machine: 0 }) fails :out_of_range
  expect Coordinator.new(Settings { ..roomy, tolerance_percent: each(-1, 101) }) fails :out_of_range

  var coordinator = with_machines([11])
  expect coordinator.set_shard(ShardId(1), -1, 1) fails :out_of_range
  expect coordinator.set_shard(ShardId(1), 1, 0) fails :out_of_range
  expect coordinator.set_capacity(MachineId(11), 0) fails :out_of_range
  empty = NewMachine { id: MachineId(21), rack: RackId(2), capacity: 0 }
  expect coordinator.add_machine(empty, []) fails :out_of_range
}

// Shard 1 is on 11 and 21, and is being copied from 11 to 31.
fn while_copying() -> Coordinator {
  var coordinator = with_machines([11, 21, 31])
  add_shard(edit coordinator, 1, 30, 2, [11, 21])
  if not coordinator.start(copy_step(1, 11, 31)) { panic("the copy is allowed") }
  coordinator
}

type Upset =
  | source_down
  | source_damaged
  | target_down
  | target_retires
  | target_shrinks
  | shard_grows
  | rack_taken

test "a copy is canceled once it can't be finished safely" {
  var coordinator = while_copying()
  match each(Upset.all) {
    :source_down => coordinator.remove_machine(MachineId(11))
    :source_damaged => report(edit coordinator, 1, 11, :partial)
    :target_down => coordinator.remove_machine(MachineId(31))
    :target_retires => coordinator.set_retiring(MachineId(31), true)
    :target_shrinks => coordinator.set_capacity(MachineId(31), 29)
    :shard_grows => coordinator.set_shard(ShardId(1), 101, 2)
    :rack_taken => add_machine(edit coordinator, 32, [1])
  }

  expect coordinator.jobs[0].is_canceled
}

test "a copy carries on through changes that don't harm it" {
  var coordinator = while_copying()
  coordinator.remove_machine(MachineId(21))
  coordinator.set_retiring(MachineId(11), true)
  coordinator.set_shard(ShardId(1), 100, 2)
  expect not coordinator.jobs[0].is_canceled
}

test "a drop is canceled if the copy that replaced it is lost" {
  var coordinator = with_machines([11, 21])
  add_shard(edit coordinator, 1, 30, 1, [11, 21])
  expect coordinator.start(drop_step(1, 11))
  coordinator.remove_machine(MachineId(21))
  expect coordinator.jobs[0].is_canceled

  // Only the controller knows whether it stopped in time.
  (outcome, complete) = each((Outcome.skipped, 1), (Outcome.failed, 0), (Outcome.done, 0))
  finish_all(edit coordinator, outcome)
  expect coordinator.cluster.shards[ShardId(1)].complete_count() == complete
}

test "a machine can't come back until its old steps are finished" {
  var coordinator = while_copying()
  coordinator.remove_machine(MachineId(31))
  expect add_machine(edit coordinator, 31) fails :step_running

  finish_all(edit coordinator, each(Outcome.all))
  add_machine(edit coordinator, 31)
  expect used(coordinator, 31) == 0
}

test "a copy only goes to a rack that has one to replace it, and never as a repair" {
  var coordinator = with_machines([11, 12, 13, 14, 21])
  add_shard(edit coordinator, 1, 30, 3, [11, 21])
  add_shard(edit coordinator, 2, 30, 3, [11, 13, 21])
  add_shard(edit coordinator, 3, 30, 2, [11, 21])
  expect not coordinator.start(copy_step(1, 21, 12))
  expect not coordinator.start(copy_step(2, 21, 12))
  expect not coordinator.start(copy_step(3, 21, 11))
  expect coordinator.start(copy_step(3, 21, 12))
  expect not coordinator.start(copy_step(3, 21, 14))
}

// Shard 1 is on 11 and 21, and is being copied from 21 to 12, to replace the copy on 11.
fn while_replacing() -> Coordinator {
  var coordinator = with_machines([11, 12, 21, 31])
  add_shard(edit coordinator, 1, 30, 2, [11, 21])
  if not coordinator.start(copy_step(1, 21, 12)) { panic("the copy is allowed") }
  coordinator
}

test "a replacement's copy or promote is canceled by a third copy, and not by the old one's loss" {
  var coordinator = while_replacing()
  if each(false, true) {
    finish_all(edit coordinator)
    expect coordinator.start(promote_step(1, 12))
  }

  match each(Condition.all) {
    :complete => coordinator.set_shard(ShardId(1), 40, 2)
    :missing => coordinator.remove_machine(MachineId(11))
    :partial => report(edit coordinator, 1, 11, :partial)
  }

  expect not coordinator.jobs[0].is_canceled
  add_machine(edit coordinator, 13, [1])
  expect coordinator.jobs[0].is_canceled
}

test "a pair doesn't let a copy in another rack be dropped" {
  var coordinator = while_replacing()
  finish_all(edit coordinator)
  expect coordinator.start(promote_step(1, 12))
  finish_all(edit coordinator)
  expect not coordinator.start(drop_step(1, 21))

  // Nor does it let such a drop carry on.
  add_machine(edit coordinator, 41, [1])
  expect coordinator.start(drop_step(1, 21))
  coordinator.remove_machine(MachineId(41))
  expect coordinator.jobs[0].is_canceled

  finish_all(edit coordinator, :skipped)
  expect coordinator.start(drop_step(1, 11))
}

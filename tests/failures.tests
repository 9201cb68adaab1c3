// What happens when copies and promotes fail.

import /coordinator { Coordinator, Settings }
import /core/fixtures {
  add_machine, add_shard, copy_step, drop_step, finish_all, promote_step, report, with_machines,
}
import /core/shard { MachineId, ShardId }
import /core/step { Step }
import /shardmove { stuck_shards }
import ./controller { next_steps, settle, settle_failing, stuck, usual }

const keeps_failing = stuck(1, :keeps_failing)

fn is_copy_to(step: Step, machine: u64) -> Bool {
  step.action is :copy_from(_) and step.machine == MachineId(machine)
}

// There's one slot. Shards 1 and 2 each require two copies, and are on machine 11 alone.
fn two_repairs(machines: [u64]) -> Coordinator {
  var coordinator = with_machines(machines, Settings { ..usual, max_steps: 1 })
  add_shard(edit coordinator, 1, 20, 2, [11])
  add_shard(edit coordinator, 2, 10, 2, [11])
  coordinator
}

test "a machine that fails every copy doesn't stop the repairs" {
  var coordinator = two_repairs([11, 21, 31])
  expect settle_failing(edit coordinator, step => is_copy_to(step, 21)) == [
    copy_step(1, 11, 21),
    drop_step(1, 21),
    copy_step(1, 11, 31),
    promote_step(1, 31),
    copy_step(2, 11, 21),
    drop_step(2, 21),
    copy_step(2, 11, 31),
    promote_step(2, 31),
    // Evening out tries each shard there once.
    copy_step(2, 11, 21),
    drop_step(2, 21),
    copy_step(1, 11, 21),
    drop_step(1, 21),
  ]
  expect stuck_shards(coordinator).is_empty()
}

test "a copy that failed is made from another source" {
  var coordinator = with_machines([11, 21, 31], usual)
  add_shard(edit coordinator, 7, 10, 3, [11, 21])
  expect settle_failing(edit coordinator, step => step.action == :copy_from(MachineId(11)))
    == [copy_step(7, 11, 31), drop_step(7, 31), copy_step(7, 21, 31), promote_step(7, 31)]
}

test "a repair waits for a busy target that has failed less, and others go ahead" {
  var coordinator =
    with_machines([11, 12, 13, 21, 22], Settings { ..usual, max_copies_per_machine: 1 })
  add_shard(edit coordinator, 1, 20, 2, [11])
  expect next_steps(edit coordinator) == [copy_step(1, 11, 21)]
  finish_all(edit coordinator, :failed)

  coordinator.set_capacity(MachineId(21), 40)
  add_shard(edit coordinator, 2, 30, 2, [12])
  expect next_steps(edit coordinator) == [drop_step(1, 21), copy_step(2, 12, 22)]
  coordinator.finish(coordinator.jobs[0].id, :done)
  add_shard(edit coordinator, 3, 10, 2, [13])
  expect next_steps(edit coordinator) == [copy_step(3, 13, 21)]
}

test "a shard that has failed five times is listed, and lets the next one be repaired" {
  var coordinator = two_repairs([11, 21])
  steps = settle_failing(edit coordinator, step => step == copy_step(1, 11, 21))
  tries = List.filled(5, copy_step(1, 11, 21)).flat_map(step => [step, drop_step(1, 21)])
  expect steps == tries + [copy_step(2, 11, 21), promote_step(2, 21)]
  expect stuck_shards(coordinator) == [keeps_failing]

  coordinator.set_capacity(MachineId(21), 29)
  expect stuck_shards(coordinator) == [stuck(1, :no_room)]

  coordinator.set_capacity(MachineId(21), 100)
  coordinator.retry_failed()
  expect stuck_shards(coordinator).is_empty()
  expect next_steps(edit coordinator) == [copy_step(1, 11, 21)]
}

test "a copy that's skipped or canceled isn't a failure" {
  var coordinator = two_repairs([11, 21])
  is_canceled = each(false, true)
  for _ in 0..6 {
    expect next_steps(edit coordinator) == [copy_step(1, 11, 21)]
    for is_retiring in [is_canceled, false] { coordinator.set_retiring(MachineId(21), is_retiring) }
    finish_all(edit coordinator, if is_canceled { :failed } else { :skipped })
    if is_canceled {
      expect next_steps(edit coordinator) == [drop_step(1, 21)]
      finish_all(edit coordinator)
    }
  }
}

// Shard 1 is on 11 and 21. Its fifth copy to 31 has just failed, and hasn't been dropped yet.
fn after_five_failures(required: Int) -> Coordinator {
  var coordinator = with_machines([11, 21, 31], usual)
  add_shard(edit coordinator, 1, 10, required, [11, 21])
  coordinator.set_retiring(MachineId(21), true)
  for turn in 0..9 {
    _ = next_steps(edit coordinator)
    finish_all(edit coordinator, if turn % 2 == 0 { :failed } else { :done })
  }

  coordinator
}

test "the drop of a shard that keeps failing doesn't hold up a move" {
  var coordinator = after_five_failures(each(2, 3))
  for id in 2..=3 { add_shard(edit coordinator, u64(id), 30, 1, [11]) }
  expect next_steps(edit coordinator) == [drop_step(1, 31), copy_step(2, 11, 31)]
}

test "a move doesn't keep clear of the room that a shard that keeps failing could use" {
  var coordinator = after_five_failures(3)
  _ = settle(edit coordinator)
  coordinator.set_shard(ShardId(1), 80, 3)
  add_machine(edit coordinator, 12)
  add_shard(edit coordinator, 2, 60, 1, [12])
  add_shard(edit coordinator, 3, 30, 1, [12])
  report(edit coordinator, 2, 31, :partial)
  expect stuck_shards(coordinator) == [stuck(1, :no_room)]
  expect next_steps(edit coordinator) == [drop_step(2, 31), copy_step(3, 12, 31)]
}

type Loss = damaged | missing | down

test "a shard gets new tries when it loses a complete copy, but not a partial one" {
  var coordinator = after_five_failures(3)
  (machine, is_retried) = each((u64(21), true), (u64(31), false))
  match each(Loss.all) {
    :damaged => report(edit coordinator, 1, machine, :partial)
    :missing => report(edit coordinator, 1, machine, :missing)
    :down => coordinator.remove_machine(MachineId(machine))
  }

  add_machine(edit coordinator, 41)
  expect settle(edit coordinator).has(promote_step(1, 41)) == is_retried
  expect stuck_shards(coordinator).has(keeps_failing) != is_retried
}

test "shards don't go back and forth between good machines while moves to a bad one fail" {
  var coordinator =
    with_machines([11, 21, 31], Settings { max_steps: 7, max_copies_per_machine: 4 })
  add_shard(edit coordinator, 0, 10, 2, [11, 21])
  add_shard(edit coordinator, 1, 30, 1, [21])
  add_shard(edit coordinator, 2, 10, 1, [11])
  add_shard(edit coordinator, 3, 15, 1, [21])
  _ = settle_failing(edit coordinator, step => is_copy_to(step, 31))
  expect stuck_shards(coordinator).is_empty()
}

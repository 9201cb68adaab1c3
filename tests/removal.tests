// Shards that the controller has deleted.

import /coordinator { Coordinator }
import /core/fixtures {
  add_machine, add_shard, copy_step, drop_step, finish_all, promote_step, report, used,
  with_machines,
}
import /core/shard { MachineId, ShardId }
import /core/step { Outcome }
import /shardmove { Plan, Usage, copies_of, in_maintenance, plan, stuck_shards, usage_of }
import ./controller { next_steps, no_evening_out, settle, settle_failing, stuck, usual }

const expired = ShardId(7)
const nothing = Plan { cancel: [], start: [] }

// Shards 7 and 8 each require two copies, and are on 11 and 21.
fn two_shards() -> Coordinator {
  var coordinator = with_machines([11, 21], no_evening_out)
  add_shard(edit coordinator, 7, 30, 2, [11, 21])
  add_shard(edit coordinator, 8, 10, 2, [11, 21])
  coordinator
}

test "a shard that's removed takes no space, and isn't repaired or listed" {
  var coordinator = two_shards()
  coordinator.remove_shard(expired)
  expect usage_of(coordinator, MachineId(each(11, 21)))
    == Usage { capacity: 100, used: 10, copies: 1 }
  expect plan(edit coordinator) == nothing and stuck_shards(coordinator).is_empty()
}

test "its id is unknown" {
  var coordinator = two_shards()
  coordinator.remove_shard(expired)
  expect copies_of(coordinator, expired) fails :unknown_shard
  expect report(edit coordinator, 7, 11, :complete) fails :unknown_shard

  expect coordinator.remove_shard(expired) fails :unknown_shard
  expect add_machine(edit coordinator, 31, [7]) fails :unknown_shard
  expect usage_of(coordinator, MachineId(31)) fails :unknown_machine
}

test "the next plan may use its room" {
  var coordinator = with_machines([11, 21], no_evening_out)
  add_shard(edit coordinator, 7, 80, 1, [21])
  add_shard(edit coordinator, 8, 30, 2, [11])
  expect stuck_shards(coordinator) == [stuck(8, :no_room)]

  coordinator.remove_shard(expired)
  expect settle(edit coordinator) == [copy_step(8, 11, 21), promote_step(8, 21)]
  expect stuck_shards(coordinator).is_empty()
}

test "it no longer holds a waiting machine" {
  var coordinator = with_machines([11, 21], no_evening_out)
  coordinator.set_capacity(MachineId(21), 20)
  add_shard(edit coordinator, 7, 30, 1, [11])
  add_shard(edit coordinator, 8, 10, 2, [11, 21])
  coordinator.set_maintenance(MachineId(11), true)
  expect plan(edit coordinator) == nothing
  expect in_maintenance(coordinator).map(each => each.held_by) == [[expired]]

  coordinator.remove_shard(expired)
  expect in_maintenance(coordinator)[0].held_by.is_empty()
  expect plan(edit coordinator) == Plan { ..nothing, cleared: [MachineId(11)] }
}

test "its copy on a machine that's away is forgotten too" {
  var coordinator = two_shards()
  coordinator.set_maintenance(MachineId(11), true)
  expect plan(edit coordinator).cleared == [MachineId(11)]
  coordinator.remove_shard(expired)
  expect used(coordinator, 11) == 10 and in_maintenance(coordinator)[0].is_away
}

test "a new shard with its id has none of its copies or failures" {
  var coordinator = with_machines([11, 21], no_evening_out)
  add_shard(edit coordinator, 7, 30, 2, [11])
  expect settle_failing(edit coordinator, step => step.action != :drop).size == 10
  expect stuck_shards(coordinator) == [stuck(7, :keeps_failing)]

  coordinator.remove_shard(expired)
  expect stuck_shards(coordinator).is_empty()
  coordinator.set_shard(expired, 10, 2)
  expect copies_of(coordinator, expired).is_empty()
  expect stuck_shards(coordinator) == [stuck(7, :no_complete_copy)]

  report(edit coordinator, 7, 11, :complete)
  expect next_steps(edit coordinator) == [copy_step(7, 11, 21)]
}

test "a shard may be removed even if a partial copy is all that's left" {
  var coordinator = with_machines([11, 21], no_evening_out)
  coordinator.set_shard(expired, 30, 1)
  report(edit coordinator, 7, 11, :partial)
  coordinator.set_retiring(MachineId(11), true)
  expect plan(edit coordinator) == nothing
  expect stuck_shards(coordinator) == [stuck(7, :no_complete_copy)]

  coordinator.remove_shard(expired)
  expect usage_of(coordinator, MachineId(11)) == Usage { capacity: 100, used: 0, copies: 0 }
  expect stuck_shards(coordinator).is_empty() and plan(edit coordinator) == nothing
}

// Shard 7 has just been ordered from 11 to an empty machine, to even them out.
fn while_moving(target: u64) -> Coordinator {
  var coordinator = with_machines([11, target], usual)
  for id in 7..=8 { add_shard(edit coordinator, u64(id), 30, 1, [11]) }
  expect next_steps(edit coordinator) == [copy_step(7, 11, target)]
  coordinator
}

test "a shard is only removed between the steps of its move, which then ends" {
  target: u64 = each(21, 12)
  var coordinator = while_moving(target)
  for step in [promote_step(7, target), drop_step(7, 11)][..each(0..=2)] {
    finish_all(edit coordinator)
    expect next_steps(edit coordinator) == [step]
  }

  before = copy coordinator
  expect coordinator.remove_shard(expired) fails :step_running
  expect coordinator == before

  finish_all(edit coordinator, each(Outcome.all))
  coordinator.remove_shard(expired)
  expect used(coordinator, 11) == 30 and used(coordinator, target) == 0
  expect plan(edit coordinator) == nothing
}

test "a step that's canceled has to be finished first too, even if its machine is down" {
  var coordinator = while_moving(21)
  coordinator.remove_machine(MachineId(each(11, 21)))
  expect coordinator.remove_shard(expired) fails :step_running
  finish_all(edit coordinator, :skipped)
  coordinator.remove_shard(expired)
}

test "a new shard's spare isn't chosen by the old one's move" {
  target: u64 = each(21, 12)
  var coordinator = while_moving(target)
  finish_all(edit coordinator)
  coordinator.remove_shard(expired)
  add_shard(edit coordinator, 7, 10, 1, [11, target])
  coordinator.set_capacity(MachineId(target), 11)  // It's now the fullest.
  expect next_steps(edit coordinator) == [drop_step(7, target)]
}

test "another shard keeps its copies, its failures and its running step" {
  var coordinator = two_shards()
  add_machine(edit coordinator, 31)
  coordinator.set_shard(ShardId(8), 10, 3)
  for outcome in [Outcome.failed, Outcome.done] {
    expect next_steps(edit coordinator).size == 1
    finish_all(edit coordinator, outcome)
  }

  expect next_steps(edit coordinator) == [copy_step(8, 21, 31)]
  before = copy coordinator
  coordinator.remove_shard(expired)
  expect coordinator.jobs == before.jobs and coordinator.failures == before.failures
  expect copies_of(coordinator, ShardId(8)) == copies_of(before, ShardId(8))
}

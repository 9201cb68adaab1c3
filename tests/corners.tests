// Ties, and the limits that README.md warns of. Steps end one at a time, with a plan after each.

import /coordinator { Coordinator, Settings }
import /core/fixtures {
  add_machine, add_shard, copy_step, drop_step, promote_step, report, with_machines,
}
import /core/shard { MachineId, ShardId }
import /core/step { Step }
import /shardmove { Plan, in_maintenance, plan, stuck_shards }
import ./controller { no_evening_out, settle_in_turn, states, stuck }

const nothing = Plan { cancel: [], start: [] }

fn repair_steps(shard: u64, from: u64, to: u64) -> List<Step> {
  [copy_step(shard, from, to), promote_step(shard, to)]
}

fn move_steps(shard: u64, from: u64, to: u64) -> List<Step> {
  repair_steps(shard, from, to) + [drop_step(shard, from)]
}

test "ties among moves and among drops go to the lowest shard id" {
  has_spares = each(false, true)
  var coordinator = with_machines([11, 21], Settings { ..no_evening_out, max_steps: 1 })
  for id in [u64(9), 5, 7] {
    add_shard(edit coordinator, id, 10, 1, if has_spares { [11, 21] } else { [11] })
  }

  coordinator.set_retiring(MachineId(if has_spares { 21 } else { 11 }), true)
  expect settle_in_turn(edit coordinator) == [u64(5), 7, 9].flat_map(id => {
    if has_spares { [drop_step(id, 21)] } else { move_steps(id, 11, 21) }
  })
}

test "a shard with a copy that can't be dropped isn't moved, and holds up clearing" {
  var coordinator = with_machines([11, 21, 31, 41], no_evening_out)
  add_shard(edit coordinator, 7, 30, 2, [11, 21])
  report(edit coordinator, 7, 31, :partial)
  expect settle_in_turn(edit coordinator, step => step.action == :drop)
    == List.filled(5, drop_step(7, 31))

  coordinator.set_retiring(MachineId(11), true)
  coordinator.set_maintenance(MachineId(21), true)
  expect plan(edit coordinator) == nothing
  expect in_maintenance(coordinator).map(each => each.held_by) == [[ShardId(7)]]
  expect stuck_shards(coordinator) == [stuck(7, :drop_fails)]

  coordinator.set_maintenance(MachineId(21), false)
  expect plan(edit coordinator) == nothing
  coordinator.remove_machine(MachineId(31))
  expect settle_in_turn(edit coordinator) == move_steps(7, 11, 41)
}

test "asking for every machine at once clears none if each holds a shard that requires 1" {
  var coordinator = with_machines([11, 21, 31], no_evening_out)
  for id in [u64(1), 2, 3] {
    add_shard(edit coordinator, id, 30, 1, [10 * id + 1])
    coordinator.set_maintenance(MachineId(10 * id + 1), true)
  }

  expect plan(edit coordinator) == nothing
  expect stuck_shards(coordinator) == [u64(1), 2, 3].map(id => stuck(id, :in_maintenance))

  coordinator.set_maintenance(MachineId(31), false)
  steps = settle_in_turn(edit coordinator)
  for id in [u64(1), 2] {
    expect steps.filter(step => step.shard == ShardId(id)) == move_steps(id, 10 * id + 1, 31)
  }

  expect in_maintenance(coordinator).map(each => (u64(each.machine), each.is_away))
    == [(11, true), (21, true)]
}

test "a short shard can't leave a retiring machine until it has been repaired" {
  var coordinator = with_machines([11, 21, 12], no_evening_out)
  add_shard(edit coordinator, 7, 30, 3, [11, 21])
  coordinator.set_retiring(MachineId(11), true)
  expect plan(edit coordinator) == nothing
  expect stuck_shards(coordinator) == [stuck(7, :no_free_rack)]

  add_machine(edit coordinator, 41)
  expect settle_in_turn(edit coordinator) == repair_steps(7, 11, 41) + move_steps(7, 11, 12)
}

test "a lesser repair can take the last room while a more urgent one waits for its source" {
  (max_copies_per_machine, second, left_out) =
    each((1, copy_step(3, 21, 51), u64(2)), (2, copy_step(2, 11, 51), u64(3)))

  var coordinator =
    with_machines([11, 21, 31, 41, 51], Settings { ..no_evening_out, max_copies_per_machine })
  coordinator.set_capacity(MachineId(11), 120)
  for id in [u64(1), 2] { add_shard(edit coordinator, id, 60, 2, [11]) }
  add_shard(edit coordinator, 3, 60, 3, [21, 31])
  expect settle_in_turn(edit coordinator).filter(step => step.action is :copy_from(_))
    == [copy_step(1, 11, 41), second]
  expect stuck_shards(coordinator) == [stuck(left_out, :no_room)]
}

test "no move clears room for a repair" {
  var coordinator = with_machines([11, 21, 22], no_evening_out)
  add_shard(edit coordinator, 7, 60, 2, [11])
  for id in [u64(0), 1, 2, 3] { add_shard(edit coordinator, id, 25, 1, [21 + id / 2]) }
  expect plan(edit coordinator) == nothing
  expect stuck_shards(coordinator) == [stuck(7, :no_room)]
}

// The targets that copies are sent to until the work ends, when only 26 can receive one.
fn targets_tried(edit coordinator: Coordinator) -> List<u64> {
  settle_in_turn(edit coordinator, step => step.action != :drop and step.machine != MachineId(26))
    .filter(step => step.action is :copy_from(_))
    .map(step => u64(step.machine))
}

test "a shard that's retried tries the same targets in the same order" {
  var coordinator = with_machines([11, 21, 22, 23, 24, 25, 26], no_evening_out)
  add_shard(edit coordinator, 7, 30, 2, [11])
  for _ in 0..2 {
    expect targets_tried(edit coordinator) == [21, 22, 23, 24, 25]
    expect stuck_shards(coordinator) == [stuck(7, :keeps_failing)]
    coordinator.retry_failed()
  }

  coordinator.set_retiring(MachineId(21), true)
  coordinator.retry_failed()
  expect targets_tried(edit coordinator) == [22, 23, 24, 25, 26]
  expect states(coordinator, 7) == [(11, :complete), (26, :complete)]
}

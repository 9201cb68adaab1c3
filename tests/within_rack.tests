// Moves that replace a copy with one in the same rack.

import /coordinator { Coordinator }
import /core/fixtures {
  add_machine, add_shard, copy_step, drop_step, finish_all, promote_step, report, used,
  with_machines,
}
import /core/shard { MachineId, ShardId }
import /shardmove { plan, stuck_shards }
import ./controller { next_steps, settle, settle_failing, states, stuck, usual }

// Shard 7 is on 11, 21 and 31. Machine 11 is retiring, and 12 is empty.
fn retiring() -> Coordinator {
  var coordinator = with_machines([11, 21, 31, 12], usual)
  add_shard(edit coordinator, 7, 30, 3, [11, 21, 31])
  coordinator.set_retiring(MachineId(11), true)
  coordinator
}

test "a retiring machine is emptied within its rack, and its shard is never stuck" {
  var coordinator = retiring()
  for step in [copy_step(7, 11, 12), promote_step(7, 12), drop_step(7, 11)] {
    expect stuck_shards(coordinator).is_empty()
    expect next_steps(edit coordinator) == [step]
    expect stuck_shards(coordinator).is_empty()
    finish_all(edit coordinator)
  }

  expect settle(edit coordinator).is_empty() and stuck_shards(coordinator).is_empty()
}

test "a shard that only lacks the space to move within its rack is stuck for want of room" {
  var coordinator = retiring()
  coordinator.set_capacity(MachineId(12), 20)
  expect next_steps(edit coordinator).is_empty()
  expect stuck_shards(coordinator) == [stuck(7, :no_room)]
}

test "a free rack is preferred, until it has failed more" {
  var coordinator = retiring()
  add_machine(edit coordinator, 41)
  coordinator.set_capacity(MachineId(41), 50)
  expect settle_failing(edit coordinator, step => step == copy_step(7, 11, 41))[..3]
    == [copy_step(7, 11, 41), drop_step(7, 41), copy_step(7, 21, 12)]
}

test "a loss elsewhere is repaired during the move, and the old copy waits for both" {
  var coordinator = retiring()
  add_machine(edit coordinator, 32)
  expect next_steps(edit coordinator) == [copy_step(7, 11, 12)]
  coordinator.remove_machine(MachineId(31))
  replanned = plan(edit coordinator)
  expect replanned.cancel.is_empty()
  expect replanned.start.map(job => job.step) == [copy_step(7, 21, 32)]

  // Either copy may arrive and be promoted first.
  (at, first, second) = each((0, u64(12), u64(32)), (1, u64(32), u64(12)))
  coordinator.finish(coordinator.jobs[at].id, :done)
  expect next_steps(edit coordinator) == [promote_step(7, first)]
  coordinator.finish(coordinator.jobs[1].id, :done)
  expect next_steps(edit coordinator).is_empty()
  finish_all(edit coordinator)
  expect settle(edit coordinator) == [promote_step(7, second), drop_step(7, 11)]
  expect states(coordinator, 7) == [(12, :complete), (21, :complete), (32, :complete)]
}

test "if the copy fails, the old one stays, and the move is made from another source" {
  var coordinator = retiring()
  expect settle_failing(edit coordinator, step => step == copy_step(7, 11, 12)) == [
    copy_step(7, 11, 12),
    drop_step(7, 12),
    copy_step(7, 21, 12),
    promote_step(7, 12),
    drop_step(7, 11),
  ]
  expect states(coordinator, 7) == [(12, :complete), (21, :complete), (31, :complete)]
}

test "if the old copy is damaged, the new one is still promoted" {
  var coordinator = retiring()
  _ = plan(edit coordinator)
  finish_all(edit coordinator)
  report(edit coordinator, 7, 11, :partial)
  expect settle(edit coordinator).sorted_by(step => step.machine)
    == [drop_step(7, 11), promote_step(7, 12)]
}

test "the copy that's dropped is the one replaced, even if another rack is shared" {
  var coordinator = with_machines([11, 12, 21, 22], usual)
  add_shard(edit coordinator, 7, 30, 3, [11, 21, 22])
  coordinator.set_retiring(MachineId(11), true)
  expect next_steps(edit coordinator) == [copy_step(7, 11, 12)]
  coordinator.set_retiring(MachineId(11), false)
  coordinator.set_retiring(MachineId(21), true)
  expect settle(edit coordinator) == [promote_step(7, 12), drop_step(7, 11)]
  expect stuck_shards(coordinator) == [stuck(7, :no_free_rack)]
}

test "new machines are filled within their racks, by several moves at once" {
  machines: List<u64> = [11, 21, 31, 12, 22, 32]
  var coordinator = with_machines(machines, usual)
  for id in 1..=4 { add_shard(edit coordinator, u64(id), 20, 3, [11, 21, 31]) }
  first = next_steps(edit coordinator)
  expect first.size == 4
  expect (first + settle(edit coordinator)).count(step => step.action is :copy_from(_)) == 6
  expect machines.all(machine => used(coordinator, machine) == 40)
  for id in 1..=4 {
    expect states(coordinator, u64(id)).map(((machine, _)) => machine / 10) == [1, 2, 3]
  }
}

test "evening out prefers a free rack, though a machine in the same rack is emptier" {
  var coordinator = with_machines([11, 12, 21], usual)
  for id in 1..=2 { add_shard(edit coordinator, u64(id), 30, 1, [11]) }
  add_shard(edit coordinator, 3, 10, 1, [21])
  expect next_steps(edit coordinator)[0] == copy_step(1, 11, 21)
}

test "a pair doesn't hold up evening out, at any stage of its move" {
  var coordinator = with_machines([11, 12, 21, 22], usual)
  for id in 1..=2 { add_shard(edit coordinator, u64(id), 30, 2, [11, 21]) }
  coordinator.set_capacity(MachineId(22), 1)
  for _ in 0..each(0..3) {
    _ = plan(edit coordinator)
    finish_all(edit coordinator)
  }

  expect next_steps(edit coordinator).size == 1
  coordinator.set_capacity(MachineId(22), 100)
  expect next_steps(edit coordinator).map(step => u64(step.machine)) == [22]
}

test "evening out doesn't take the room that a drop is clearing for a move within a rack" {
  var coordinator = with_machines([11, 12, 21], usual)
  add_shard(edit coordinator, 1, 80, 1, [11])
  add_shard(edit coordinator, 2, 60, 1, [21])
  add_shard(edit coordinator, 3, 30, 1, [21])
  report(edit coordinator, 2, 12, :partial)
  coordinator.set_retiring(MachineId(11), true)
  _ = settle(edit coordinator)
  expect used(coordinator, 11) == 0
}

test "a pair that's needed after a loss holds up evening out, as it may have to be spread out" {
  var coordinator = retiring()
  for _ in 0..2 {
    _ = plan(edit coordinator)
    finish_all(edit coordinator)
  }

  coordinator.set_retiring(MachineId(11), false)
  report(edit coordinator, 7, 31, :partial)
  for id in 1..=2 { add_shard(edit coordinator, u64(id), 30, 1, [21]) }
  expect next_steps(edit coordinator) == [drop_step(7, 31)]
  expect settle(edit coordinator).filter(step => step.shard == ShardId(7))[..3]
    == [copy_step(7, 11, 31), promote_step(7, 31), drop_step(7, 11)]
}

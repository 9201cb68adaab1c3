import ./coordinator { Settings }
import ./core/fixtures {
  add_machine, add_shard, copy_step, drop_step, finish_all, promote_step, report, roomy, used,
  with_machines,
}
import ./core/shard { MachineId }
import ./tests/controller { next_steps, one_at_a_time, settle, states, stuck }

test "a missing copy goes to the emptiest machine in a rack that the shard isn't in" {
  var coordinator = with_machines([11, 12, 21, 31])
  add_shard(edit coordinator, 1, 30, 2, [11])
  add_shard(edit coordinator, 2, 10, 1, [21])
  expect settle(edit coordinator) == [copy_step(1, 11, 31), promote_step(1, 31)]
}

test "a copy goes to the machine that's least full once it has the copy" {
  var coordinator = with_machines([11, 21, 31], one_at_a_time)
  coordinator.set_capacity(MachineId(21), 30)
  add_shard(edit coordinator, 1, 30, 2, [11])
  add_shard(edit coordinator, 2, 10, 1, [31])
  expect next_steps(edit coordinator) == [copy_step(1, 11, 31)]
}

test "a copy is made from the least busy source" {
  var coordinator = with_machines([11, 21, 31])
  for id in 1..=2 { add_shard(edit coordinator, u64(id), 10, 3, [11, 21]) }
  expect next_steps(edit coordinator) == [copy_step(1, 11, 31), copy_step(2, 21, 31)]
}

test "the shard with the fewest copies is repaired first" {
  var coordinator = with_machines([11, 21, 31], one_at_a_time)
  add_shard(edit coordinator, 1, 30, 3, [11, 21])
  add_shard(edit coordinator, 2, 10, 2, [11])
  expect next_steps(edit coordinator) == [copy_step(2, 11, 31)]
  expect next_steps(edit coordinator).is_empty()
}

test "of the shards with equally few copies, the largest is repaired first" {
  var coordinator = with_machines([11, 21], one_at_a_time)
  for (id, size) in [(1, 10), (2, 30), (3, 20)] {
    add_shard(edit coordinator, u64(id), size, 2, [11])
  }

  expect settle(edit coordinator) == [
    copy_step(2, 11, 21),
    promote_step(2, 21),
    copy_step(3, 11, 21),
    promote_step(3, 21),
    copy_step(1, 11, 21),
    promote_step(1, 21),
  ]
}

test "a repair gets the last free slot ahead of a healthy shard's promote or drop" {
  var coordinator = with_machines([11, 21], one_at_a_time)
  add_shard(edit coordinator, 1, 10, 1, [11])
  coordinator.set_retiring(MachineId(11), true)
  add_machine(edit coordinator, 31)

  // Shard 1's move gets as far as its promote or its drop.
  (steps_done, waiting) = each((1, promote_step(1, 21)), (2, drop_step(1, 11)))
  for _ in 0..steps_done {
    _ = plan(edit coordinator)
    finish_all(edit coordinator)
  }

  add_shard(edit coordinator, 2, 10, 2, [21])
  expect settle(edit coordinator)[..3] == [copy_step(2, 21, 31), promote_step(2, 31), waiting]
}

test "the drop that clears a repair's way gets the last free slot ahead of a healthy shard's" {
  var coordinator = with_machines([11, 21], Settings { ..roomy, max_steps: 2 })
  add_shard(edit coordinator, 1, 10, 1, [11, 21])
  expect next_steps(edit coordinator).size == 1

  // Shard 2 has a spare copy, and shard 3 has a damaged one in the only rack that it could use.
  add_shard(edit coordinator, 2, 10, 1, [11, 21])
  add_shard(edit coordinator, 3, 10, 2, [11])
  report(edit coordinator, 3, 21, :partial)
  expect next_steps(edit coordinator) == [drop_step(3, 21)]
}

test "a repair uses a free machine when the best one is busy" {
  var coordinator = with_machines([11, 12, 21, 22], Settings { ..one_at_a_time, max_steps: 2 })
  add_shard(edit coordinator, 1, 10, 2, [11])
  add_shard(edit coordinator, 2, 10, 2, [12])
  add_shard(edit coordinator, 3, 50, 1, [22])
  expect next_steps(edit coordinator) == [copy_step(1, 11, 21), copy_step(2, 12, 22)]
}

test "a copy whose source fails is canceled, cleared away and made from another source" {
  var coordinator = with_machines([11, 21, 31])
  add_shard(edit coordinator, 1, 30, 3, [11, 21])
  expect next_steps(edit coordinator) == [copy_step(1, 11, 31)]

  coordinator.remove_machine(MachineId(11))
  expect plan(edit coordinator) == Plan { cancel: [coordinator.jobs[0].id], start: [] }
  finish_all(edit coordinator, :failed)
  expect settle(edit coordinator) == [drop_step(1, 31), copy_step(1, 21, 31), promote_step(1, 31)]
}

test "a copy whose target fails is made somewhere else at once" {
  var coordinator = with_machines([11, 21, 22])
  add_shard(edit coordinator, 1, 30, 2, [11])
  expect next_steps(edit coordinator) == [copy_step(1, 11, 21)]
  coordinator.remove_machine(MachineId(21))
  expect next_steps(edit coordinator) == [copy_step(1, 11, 22)]
}

test "a copy that arrived just before its only source failed is promoted" {
  var coordinator = with_machines([11, 21])
  add_shard(edit coordinator, 1, 30, 2, [11])
  _ = plan(edit coordinator)
  coordinator.remove_machine(MachineId(11))
  finish_all(edit coordinator)
  expect settle(edit coordinator) == [promote_step(1, 21)]
}

test "a copy of a damaged source doesn't take the place of a good one" {
  var coordinator = with_machines([11, 21])
  add_shard(edit coordinator, 1, 30, 1, [11])
  coordinator.set_retiring(MachineId(11), true)
  expect next_steps(edit coordinator) == [copy_step(1, 11, 21)]

  // The copy ends before any plan can list its cancel.
  report(edit coordinator, 1, 11, :partial)
  finish_all(edit coordinator)

  add_machine(edit coordinator, 31, [1])
  coordinator.set_capacity(MachineId(31), 50)
  expect next_steps(edit coordinator) == [drop_step(1, 11), drop_step(1, 21)]
}

test "a copy that has arrived is dropped if a machine comes back with one in its rack" {
  var coordinator = with_machines([11, 21])
  add_shard(edit coordinator, 1, 30, 2, [11])
  _ = plan(edit coordinator)
  finish_all(edit coordinator)
  add_machine(edit coordinator, 22, [1])
  expect settle(edit coordinator) == [drop_step(1, 21)]
}

test "spare copies are dropped from a shared rack, a retiring machine, and then the fullest" {
  var coordinator = with_machines([11, 12, 21, 31, 41])
  add_shard(edit coordinator, 1, 10, 2, [11, 12, 21, 31, 41])
  add_shard(edit coordinator, 2, 1, 1, [12])
  add_shard(edit coordinator, 3, 2, 1, [41])
  coordinator.set_retiring(MachineId(21), true)
  expect settle(edit coordinator) == [drop_step(1, 12), drop_step(1, 21), drop_step(1, 41)]
}

test "the fullest holder of a spare copy is judged by its own capacity" {
  var coordinator = with_machines([11, 21], one_at_a_time)
  coordinator.set_capacity(MachineId(11), 20)
  add_shard(edit coordinator, 1, 10, 1, [11, 21])
  add_shard(edit coordinator, 2, 20, 1, [21])
  expect next_steps(edit coordinator) == [drop_step(1, 11)]
}

test "a damaged source isn't dropped until the copy that was reading it has stopped" {
  var coordinator = with_machines([11, 21, 31])
  add_shard(edit coordinator, 1, 30, 3, [11, 21])
  expect next_steps(edit coordinator) == [copy_step(1, 11, 31)]
  report(edit coordinator, 1, 11, :partial)
  expect next_steps(edit coordinator).is_empty()
  finish_all(edit coordinator, :skipped)
  expect next_steps(edit coordinator) == [drop_step(1, 11), copy_step(1, 21, 31)]
}

test "a damaged copy is kept if it's all that's left" {
  var coordinator = with_machines([11, 21])
  add_shard(edit coordinator, 1, 30, 1, [11])
  report(edit coordinator, 1, 11, :partial)
  expect settle(edit coordinator).is_empty()
}

test "a retiring machine is emptied by copy, promote and drop, largest shard first" {
  var coordinator = with_machines([11, 21, 31], one_at_a_time)
  add_shard(edit coordinator, 1, 10, 2, [11, 21])
  add_shard(edit coordinator, 2, 20, 2, [11, 31])
  coordinator.set_retiring(MachineId(11), true)
  expect settle(edit coordinator) == [
    copy_step(2, 11, 21),
    promote_step(2, 21),
    drop_step(2, 11),
    copy_step(1, 11, 31),
    promote_step(1, 31),
    drop_step(1, 11),
  ]
  expect usage_of(coordinator, MachineId(11)) == Usage { capacity: 100, used: 0, copies: 0 }
  expect states(coordinator, 1) == [(21, :complete), (31, :complete)]
}

test "two copies that were found in one rack are spread out" {
  var coordinator = with_machines([11, 12, 21])
  add_shard(edit coordinator, 1, 10, 2, [11, 12])
  add_shard(edit coordinator, 2, 10, 1, [12])
  expect settle(edit coordinator) == [copy_step(1, 11, 21), promote_step(1, 21), drop_step(1, 12)]
}

test "nothing is moved until the repairs are done, apart from those that can't be" {
  var coordinator = with_machines([11, 21, 31])
  add_shard(edit coordinator, 1, 10, 1, [11])
  add_shard(edit coordinator, 2, 10, 2, [21])
  add_shard(edit coordinator, 3, 10, 2, [])
  coordinator.set_retiring(MachineId(11), true)
  expect settle(edit coordinator)[..3]
    == [copy_step(2, 21, 31), promote_step(2, 31), copy_step(1, 11, 21)]
}

test "a move doesn't take the room that a drop is clearing for a repair" {
  var coordinator = with_machines([11, 12, 21])
  add_shard(edit coordinator, 1, 80, 2, [11])
  add_shard(edit coordinator, 2, 60, 1, [12])
  add_shard(edit coordinator, 3, 30, 1, [12])
  report(edit coordinator, 2, 21, :partial)
  coordinator.set_retiring(MachineId(12), each(false, true))

  // Shard 3 fits on 21 at once, and shard 1 only after the drop. They don't both fit.
  expect settle(edit coordinator) == [drop_step(2, 21), copy_step(1, 11, 21), promote_step(1, 21)]
}

test "evening out doesn't take the room that a drop is clearing for a retiring machine's shard" {
  var coordinator = with_machines([11, 12, 21])
  add_shard(edit coordinator, 1, 80, 1, [11])
  add_shard(edit coordinator, 2, 60, 1, [12])
  add_shard(edit coordinator, 3, 30, 1, [12])
  report(edit coordinator, 2, 21, :partial)
  coordinator.set_retiring(MachineId(11), true)
  _ = settle(edit coordinator)
  expect used(coordinator, 11) == 0
}

test "evening out doesn't take the room that a shard needs to leave a second retiring machine" {
  var coordinator = with_machines([11, 21, 31, 41, 51])
  add_shard(edit coordinator, 1, 80, 2, [11, 21])
  for id in 2..=3 { add_shard(edit coordinator, u64(id), 30, 1, [51]) }
  for id in [11, 21] { coordinator.set_retiring(MachineId(u64(id)), true) }
  _ = settle(edit coordinator)
  expect used(coordinator, 11) == 0 and used(coordinator, 21) == 0
}

test "a repair that no running step could make room for doesn't slow the moves" {
  var coordinator = with_machines([11, 12, 21])
  add_shard(edit coordinator, 1, 95, 2, [11])
  add_shard(edit coordinator, 2, 10, 1, [21])
  for id in 3..=9 { add_shard(edit coordinator, u64(id), 10, 1, [12]) }
  expect next_steps(edit coordinator)
    == [copy_step(3, 12, 21), copy_step(4, 12, 21), copy_step(5, 12, 21)]
}

test "a move only waits if the repair could use its target once the drop is done" {
  (size, holder, must_wait) = each((100, 11, true), (101, 11, false), (100, 22, false))
  var coordinator = with_machines([u64(holder), 12, 21])
  add_shard(edit coordinator, 1, size, 2, [u64(holder)])
  add_shard(edit coordinator, 2, 60, 1, [12])
  add_shard(edit coordinator, 3, 30, 1, [12])
  report(edit coordinator, 2, 21, :partial)
  expect next_steps(edit coordinator).has(copy_step(3, 12, 21)) != must_wait
}

test "machines aren't evened out while a retiring machine's shard waits its turn" {
  var coordinator = with_machines([11, 21, 31, 41], Settings { ..one_at_a_time, max_steps: 4 })
  for id in 1..=2 { add_shard(edit coordinator, u64(id), 10, 1, [11]) }
  for id in 3..=4 { add_shard(edit coordinator, u64(id), 30, 1, [21]) }
  coordinator.set_retiring(MachineId(11), true)

  // Shard 2 waits because 11 is busy. Both 21 and 41 are free, but no move starts between them.
  expect next_steps(edit coordinator) == [copy_step(1, 11, 31)]
  expect settle(edit coordinator).has(copy_step(2, 11, 41))
  expect used(coordinator, 21) == 30
}

test "a move whose target fails keeps the old copy, and starts again" {
  var coordinator = with_machines([11, 21, 31])
  add_shard(edit coordinator, 1, 10, 1, [11])
  coordinator.set_retiring(MachineId(11), true)

  // The target fails during the copy, the promote or the drop.
  for _ in 0..each(0..3) {
    _ = plan(edit coordinator)
    finish_all(edit coordinator)
  }

  id = plan(edit coordinator).start[0].id
  coordinator.remove_machine(MachineId(21))
  replanned = plan(edit coordinator)
  expect replanned.cancel == [id]
  coordinator.finish(id, :skipped)
  expect replanned.start.map(job => job.step) + settle(edit coordinator)
    == [copy_step(1, 11, 31), promote_step(1, 31), drop_step(1, 11)]
}

test "the shards that can't be put right are listed, each with its reason" {
  var coordinator = with_machines([11, 12, 21, 22])
  add_shard(edit coordinator, 1, 10, 2, [])
  add_shard(edit coordinator, 2, 10, 3, [12, 21])
  add_shard(edit coordinator, 3, 101, 2, [12])
  add_shard(edit coordinator, 4, 10, 2, [11, 22])
  add_shard(edit coordinator, 5, 10, 1, [11])
  coordinator.set_retiring(MachineId(11), true)
  expect stuck_shards(coordinator) == [
    stuck(1, :no_complete_copy),
    stuck(2, :no_free_rack),
    stuck(3, :no_room),
    stuck(4, :no_room),  // It could move to 12, but that's full.
  ]
}

test "a new machine is filled from the fullest, with no more moves than it takes" {
  var coordinator = with_machines([11, 21, 31], each(roomy, one_at_a_time))
  for id in 1..=7 { add_shard(edit coordinator, u64(id), 10, 1, [11]) }
  for id in 8..=12 { add_shard(edit coordinator, u64(id), 10, 1, [21]) }
  steps = settle(edit coordinator)
  expect steps[0] == copy_step(1, 11, 31)
  expect steps.size == 4 * 3
  expect [11, 21, 31].all(machine => used(coordinator, u64(machine)) == 40)
}

test "fullness is a share of each machine's own capacity" {
  var coordinator = with_machines([11, 21])
  coordinator.set_capacity(MachineId(21), 300)
  for id in 1..=8 { add_shard(edit coordinator, u64(id), 10, 1, [11]) }
  _ = settle(edit coordinator)
  expect used(coordinator, 11) == 20 and used(coordinator, 21) == 60
}

test "a move has to gain more than the tolerance" {
  (tolerance_percent, step_count) = each((9, 3), (10, 0))
  var coordinator = with_machines([11, 21], Settings { ..roomy, tolerance_percent })
  for id in 1..=2 { add_shard(edit coordinator, u64(id), 10, 1, [11]) }
  expect settle(edit coordinator).size == step_count
}

test "an overfilled machine is relieved whatever the tolerance" {
  var coordinator = with_machines([11, 21], Settings { ..roomy, tolerance_percent: 100 })
  for id in 1..=3 { add_shard(edit coordinator, u64(id), 40, 1, [11]) }
  _ = settle(edit coordinator)
  expect used(coordinator, 11) == 80 and used(coordinator, 21) == 40
}

test "a machine is only overfilled past its capacity, and its relief may fill another exactly" {
  (capacity, step_count) = each((100, 0), (99, 3))
  var coordinator = with_machines([11, 21], Settings { ..roomy, tolerance_percent: 100 })
  for id in 1..=2 { add_shard(edit coordinator, u64(id), 50, 1, [11]) }
  coordinator.set_capacity(MachineId(11), capacity)
  coordinator.set_capacity(MachineId(21), 50)
  expect settle(edit coordinator).size == step_count
}

test "a machine that's overfilled by one byte is relieved, though another looks as full" {
  terabyte = 1 << 40
  var coordinator = with_machines([11, 21, 31], Settings { ..roomy, tolerance_percent: 100 })
  for id in [11, 21] {
    coordinator.set_capacity(MachineId(u64(id)), terabyte)
    add_shard(edit coordinator, u64(id), terabyte, 1, [u64(id)])
  }

  coordinator.set_capacity(MachineId(31), each(100, 1))
  add_shard(edit coordinator, 1, 1, 1, [21])
  expect settle(edit coordinator) == [copy_step(1, 21, 31), promote_step(1, 31), drop_step(1, 21)]
}

test "the shard that's moved is the one that best splits the difference" {
  var coordinator = with_machines([11, 21], one_at_a_time)
  for id, size in [5, 40, 55] { add_shard(edit coordinator, u64(id), size, 1, [11]) }
  add_shard(edit coordinator, 3, 20, 1, [21])
  expect next_steps(edit coordinator) == [copy_step(1, 11, 21)]
}

test "an empty shard isn't moved to even out machines" {
  var coordinator = with_machines([11, 21])
  add_shard(edit coordinator, 1, 90, 1, [11])
  add_shard(edit coordinator, 2, 0, 1, [11])
  expect next_steps(edit coordinator).is_empty()
}

test "moves all wait while the next one's source is busy" {
  var coordinator = with_machines([11, 21, 31, 41], Settings { ..one_at_a_time, max_steps: 4 })
  for id in 1..=9 { add_shard(edit coordinator, u64(id), 10, 1, [11]) }
  for id in 10..=13 { add_shard(edit coordinator, u64(id), 10, 1, [21]) }
  expect next_steps(edit coordinator) == [copy_step(1, 11, 31)]
}

test "a machine whose shards can't move doesn't hold up the next fullest" {
  var coordinator = with_machines([11, 21, 31])
  add_shard(edit coordinator, 1, 90, 1, [11])
  for id in 2..=3 { add_shard(edit coordinator, u64(id), 20, 1, [21]) }
  expect settle(edit coordinator) == [copy_step(2, 21, 31), promote_step(2, 31), drop_step(2, 21)]
}

test "the largest sizes and capacities are evened out too" {
  var coordinator = with_machines([11, 21])
  for id in [11, 21] {
    coordinator.set_capacity(MachineId(u64(id)), Int.max_value())
  }

  for id in 1..=2 {
    add_shard(edit coordinator, u64(id), Int.max_value() / 2, 1, [11])
  }

  _ = settle(edit coordinator)
  expect used(coordinator, 11) == used(coordinator, 21)
}

test "a move drops the copy that it set out to, even if another holder has become fuller" {
  var coordinator = with_machines([11, 21, 31], one_at_a_time)
  add_shard(edit coordinator, 1, 10, 2, [11, 21])
  add_shard(edit coordinator, 2, 60, 1, [11])
  coordinator.set_capacity(MachineId(31), 50)
  expect next_steps(edit coordinator) == [copy_step(1, 11, 31)]

  coordinator.set_capacity(MachineId(21), 10)
  finish_all(edit coordinator)
  expect settle(edit coordinator) == [
    promote_step(1, 31),
    drop_step(1, 11),
    // 21 then gets its own move.
    copy_step(1, 21, 11),
    promote_step(1, 11),
    drop_step(1, 21),
  ]
}

test "a move drops the copy on a holder that has since begun to retire" {
  var coordinator = with_machines([11, 21, 31], one_at_a_time)
  add_shard(edit coordinator, 1, 10, 2, [11, 21])
  add_shard(edit coordinator, 2, 60, 1, [11])
  coordinator.set_capacity(MachineId(31), 50)
  expect next_steps(edit coordinator) == [copy_step(1, 11, 31)]

  coordinator.set_retiring(MachineId(21), true)
  finish_all(edit coordinator)
  expect settle(edit coordinator) == [promote_step(1, 31), drop_step(1, 21)]
}

// Machines that are taken out for maintenance.

import /coordinator { Coordinator, Settings }
import /core/fixtures {
  add_machine, add_shard, copy_step, drop_step, finish_all, promote_step, report, used,
  with_machines,
}
import /core/shard { MachineId, ShardId }
import /core/step { Step }
import /shardmove { InMaintenance, Plan, in_maintenance, plan, stuck_shards }
import ./controller {
  next_steps, no_evening_out, one_at_a_time, settle, settle_failing, states, stuck, usual,
}

// Shard 7 requires three copies, and is on 11, 21 and 31. Machine 41 is empty.
fn three_copies() -> Coordinator {
  var coordinator = with_machines([11, 21, 31, 41], no_evening_out)
  add_shard(edit coordinator, 7, 30, 3, [11, 21, 31])
  coordinator
}

fn ask(edit coordinator: Coordinator, machines: [u64]) {
  for id in machines { coordinator.set_maintenance(MachineId(id), true) }
}

fn end(edit coordinator: Coordinator, machines: [u64]) {
  for id in machines { coordinator.set_maintenance(MachineId(id), false) }
}

fn away(id: u64) -> InMaintenance {
  InMaintenance { machine: MachineId(id), is_away: true, held_by: [] }
}

fn waiting(machine: u64, held_by: [u64] = []) -> InMaintenance {
  InMaintenance {
    machine: MachineId(machine),
    is_away: false,
    held_by: held_by.map(id => ShardId(id)),
  }
}

// A plan that starts nothing, and clears these machines.
fn clearing(machines: [u64]) -> Plan {
  Plan { cancel: [], start: [], cleared: machines.map(id => MachineId(id)) }
}

// Expects a plan for each of the steps, and that none of those plans clears a machine.
fn expect_steps(edit coordinator: Coordinator, steps: [Step]) {
  for step in steps {
    next = plan(edit coordinator)
    expect next.start.map(job => job.step) == [step] and next.cleared.is_empty()
    finish_all(edit coordinator)
  }
}

fn take_away(edit coordinator: Coordinator, machine: u64) {
  ask(edit coordinator, [machine])
  expect plan(edit coordinator) == clearing([machine])
}

test "machines are listed in the order of asking or adding, which a repeat doesn't change" {
  var coordinator = three_copies()
  ask(edit coordinator, [31, 11])
  add_machine(edit coordinator, 51, is_away: true)
  ask(edit coordinator, [21, 31, 51])
  end(edit coordinator, [41])
  expect in_maintenance(coordinator) == [waiting(31), waiting(11), away(51), waiting(21)]

  end(edit coordinator, [31])
  ask(edit coordinator, [31])
  coordinator.remove_machine(MachineId(51))
  expect in_maintenance(coordinator) == [waiting(11), waiting(21), waiting(31)]
}

test "an unknown machine is refused" {
  var coordinator = three_copies()
  expect coordinator.set_maintenance(MachineId(9), each(true, false)) fails :unknown_machine
  expect in_maintenance(coordinator).is_empty()
}

test "a waiting machine is held by each of its shards that can't do without it" {
  var coordinator = three_copies()
  add_shard(edit coordinator, 6, 1, 1, [11])
  add_shard(edit coordinator, 5, 1, 3, [11, 21])
  add_shard(edit coordinator, 4, 1, 2, [11, 21, 31])
  add_shard(edit coordinator, 3, 1, 2, [21, 31])
  report(edit coordinator, 3, 11, :partial)
  add_shard(edit coordinator, 2, 1, 2, [11])
  add_machine(edit coordinator, 51, [2], is_away: true)
  add_shard(edit coordinator, 1, 1, 1, [21])
  ask(edit coordinator, [11])
  expect in_maintenance(coordinator) == [away(51), waiting(11, [2, 3, 4, 5, 6])]
}

test "a repair goes around the machines that are away, even if the others have failed for it" {
  var coordinator = with_machines([21, 41], no_evening_out)
  add_shard(edit coordinator, 7, 30, 3, [21])
  add_machine(edit coordinator, 11, [7], is_away: true)
  add_machine(edit coordinator, 31, is_away: true)
  expect next_steps(edit coordinator) == [copy_step(7, 21, 41)]
  finish_all(edit coordinator, :failed)
  expect settle(edit coordinator) == [drop_step(7, 41), copy_step(7, 21, 41), promote_step(7, 41)]
}

test "copies that are away don't count in choosing which shard has the fewest" {
  var coordinator = with_machines([21, 31, 41], one_at_a_time)
  add_shard(edit coordinator, 1, 10, 3, [21])
  add_shard(edit coordinator, 2, 20, 3, [21, 31])
  add_machine(edit coordinator, 11, [1], is_away: true)
  expect next_steps(edit coordinator)[0].shard == ShardId(1)
}

test "a repair whose only source or place is away waits, and holds up no move" {
  var coordinator = with_machines([21, 22], no_evening_out)
  add_shard(edit coordinator, 1, 10, 1, [21])
  coordinator.set_retiring(MachineId(21), true)
  is_source_away = each(true, false)
  add_shard(edit coordinator, 7, 30, 2, if is_source_away { [] } else { [22] })
  add_machine(edit coordinator, 11, if is_source_away { [7] } else { [] }, is_away: true)
  coordinator.set_capacity(MachineId(11), 30)
  coordinator.set_capacity(MachineId(22), 40)
  expect settle(edit coordinator) == [copy_step(1, 21, 22), promote_step(1, 22), drop_step(1, 21)]
  expect stuck_shards(coordinator) == [stuck(7, :in_maintenance)]

  end(edit coordinator, [11])
  expect settle(edit coordinator).size == 2 and stuck_shards(coordinator).is_empty()
}

test "the other reasons come first, judged as if the machines that are away could be used" {
  var coordinator = with_machines([21], no_evening_out)
  add_shard(edit coordinator, 7, 30, 2, [21])
  add_machine(edit coordinator, 22, is_away: true)
  expect stuck_shards(coordinator) == [stuck(7, :no_free_rack)]

  add_machine(edit coordinator, 11, is_away: true)
  coordinator.set_capacity(MachineId(11), 29)
  expect stuck_shards(coordinator) == [stuck(7, :no_room)]

  coordinator.set_capacity(MachineId(11), 30)
  add_machine(edit coordinator, 31)
  _ = settle_failing(edit coordinator, step => step.action != :drop)
  coordinator.remove_machine(MachineId(31))
  expect stuck_shards(coordinator) == [stuck(7, :keeps_failing)]

  coordinator.retry_failed()
  expect stuck_shards(coordinator) == [stuck(7, :in_maintenance)]
}

test "a partial copy is dropped unless it's away, and a spare waits while any copy is" {
  var coordinator = three_copies()
  coordinator.set_shard(ShardId(7), 30, 2)
  coordinator.set_capacity(MachineId(31), 50)  // It's now the fullest.
  add_machine(edit coordinator, 51, is_away: true)
  for machine in [41, 51] { report(edit coordinator, 7, u64(machine), :partial) }
  expect settle(edit coordinator) == [drop_step(7, 41)]
  expect stuck_shards(coordinator).is_empty()

  end(edit coordinator, [51])
  expect settle(edit coordinator) == [drop_step(7, 51), drop_step(7, 31)]
}

test "a repair that has arrived beside a partial copy that's away is listed until that's back" {
  var coordinator = with_machines([11, 21], no_evening_out)
  add_shard(edit coordinator, 7, 30, 2, [11])
  expect next_steps(edit coordinator) == [copy_step(7, 11, 21)]
  finish_all(edit coordinator)
  add_machine(edit coordinator, 22, is_away: true)
  report(edit coordinator, 7, 22, :partial)
  expect settle(edit coordinator).is_empty()
  expect stuck_shards(coordinator) == [stuck(7, :in_maintenance)]

  end(edit coordinator, [22])
  expect settle(edit coordinator) == [drop_step(7, 22), promote_step(7, 21)]
}

// Shard 7 requires two copies, and is on 11. Its repair has arrived on 21, and machine 22 has then
// been added to that rack, switched off and with a complete copy.
fn arrived_beside_away() -> Coordinator {
  var coordinator = with_machines([11, 21], no_evening_out)
  add_shard(edit coordinator, 7, 30, 2, [11])
  expect_steps(edit coordinator, [copy_step(7, 11, 21)])
  add_machine(edit coordinator, 22, [7], is_away: true)
  coordinator
}

test "the last copy that's switched on is kept, though it can't be promoted" {
  var coordinator = arrived_beside_away()
  add_machine(edit coordinator, 41)
  coordinator.remove_machine(MachineId(11))
  expect next_steps(edit coordinator).is_empty()
  expect stuck_shards(coordinator) == [stuck(7, :in_maintenance)]

  is_back = each(false, true)
  if is_back { end(edit coordinator, [22]) } else { coordinator.remove_machine(MachineId(22)) }
  expect settle(edit coordinator)
    == if is_back {
      [drop_step(7, 21), copy_step(7, 22, 41), promote_step(7, 41)]
    } else {
      [promote_step(7, 21), copy_step(7, 21, 41), promote_step(7, 41)]
    }
}

test "a running drop is canceled once its copy is the last that's switched on" {
  var coordinator = arrived_beside_away()
  expect next_steps(edit coordinator) == [drop_step(7, 21)]
  id = coordinator.jobs[0].id
  coordinator.remove_machine(MachineId(11))
  expect plan(edit coordinator) == Plan { cancel: [id], start: [] }

  coordinator.finish(id, :skipped)
  expect states(coordinator, 7) == [(21, :copied), (22, :complete)]
  expect plan(edit coordinator) == Plan { cancel: [], start: [] }
}

test "a partial copy is kept too while all of the data is away, and keeps its rack" {
  var coordinator = with_machines([21], no_evening_out)
  add_shard(edit coordinator, 7, 30, 2, [])
  add_machine(edit coordinator, 11, [7], is_away: true)
  report(edit coordinator, 7, 21, :partial)
  expect next_steps(edit coordinator).is_empty()
  expect stuck_shards(coordinator) == [stuck(7, :no_free_rack)]

  end(edit coordinator, [11])
  expect settle(edit coordinator) == [drop_step(7, 21), copy_step(7, 11, 21), promote_step(7, 21)]
}

test "a last copy beside one that can't be dropped waits for maintenance too" {
  var coordinator = with_machines([11, 21, 22, 31], no_evening_out)
  add_shard(edit coordinator, 7, 30, 2, [11])
  expect_steps(edit coordinator, [copy_step(7, 11, 21)])
  report(edit coordinator, 7, 22, :partial)
  coordinator.remove_machine(MachineId(11))
  add_machine(edit coordinator, 11, [7], is_away: true)
  expect settle_failing(edit coordinator, _ => true) == List.filled(5, drop_step(7, 22))
  expect stuck_shards(coordinator) == [stuck(7, :in_maintenance)]

  end(edit coordinator, [11])
  expect settle(edit coordinator) == [drop_step(7, 21), copy_step(7, 11, 31), promote_step(7, 31)]
}

test "a copy stays canceled if its source comes back as away" {
  var coordinator = with_machines([11, 21], no_evening_out)
  add_shard(edit coordinator, 7, 30, 2, [11])
  id = plan(edit coordinator).start[0].id
  coordinator.remove_machine(MachineId(11))
  add_machine(edit coordinator, 11, [7], is_away: true)
  expect plan(edit coordinator).cancel == [id]
}

test "a running drop is canceled once the copy that it would leave is away" {
  var coordinator = with_machines([11, 21], no_evening_out)
  add_shard(edit coordinator, 7, 30, 1, [11, 21])
  coordinator.set_retiring(MachineId(21), true)
  expect next_steps(edit coordinator) == [drop_step(7, 21)]
  id = coordinator.jobs[0].id
  add_machine(edit coordinator, 31, [7], is_away: true)
  expect plan(edit coordinator) == Plan { cancel: [], start: [] }

  coordinator.remove_machine(MachineId(11))
  expect plan(edit coordinator) == Plan { cancel: [id], start: [] }
  coordinator.finish(id, :skipped)
  expect states(coordinator, 7) == [(21, :complete), (31, :complete)]
  expect plan(edit coordinator) == Plan { cancel: [], start: [] }

  end(edit coordinator, [31])
  expect next_steps(edit coordinator) == [drop_step(7, 21)]
}

test "so is one whose shard is damaged or comes to require more, and a partial copy's if damaged" {
  var coordinator = with_machines([11, 21, 41], no_evening_out)
  add_shard(edit coordinator, 7, 30, 1, [11, 21])
  report(edit coordinator, 7, 41, :partial)
  expect coordinator.start(drop_step(7, 21)) and coordinator.start(drop_step(7, 41))
  add_machine(edit coordinator, 31, [7], is_away: true)
  is_damaged = each(true, false)
  if is_damaged {
    report(edit coordinator, 7, 11, :partial)
  } else {
    coordinator.set_shard(ShardId(7), 30, 2)
  }

  expect coordinator.jobs.map(job => job.is_canceled) == [true, is_damaged]
}

test "a pair doesn't let a drop in another rack go on, when the only other copy is away" {
  var coordinator = with_machines([11, 12, 21], no_evening_out)
  add_shard(edit coordinator, 7, 30, 2, [11, 21])
  expect coordinator.start(copy_step(7, 11, 12))
  finish_all(edit coordinator)
  expect coordinator.start(promote_step(7, 12))
  finish_all(edit coordinator)
  add_machine(edit coordinator, 31, [7])
  expect coordinator.start(drop_step(7, 21))
  add_machine(edit coordinator, 41, [7], is_away: true)
  expect not coordinator.jobs[0].is_canceled

  coordinator.remove_machine(MachineId(31))
  expect coordinator.jobs[0].is_canceled
}

test "nothing is evened out to a machine that's away, or for a shard that one holds" {
  off: u64 = each(31, 11)
  var coordinator = with_machines([], usual)
  for id in 1..=4 { add_shard(edit coordinator, u64(id), 20, 2, []) }
  for (id, count) in [(11, 4), (21, 4), (31, 0)] {
    shards = List.filled_by(count, at => u64(at + 1))
    add_machine(edit coordinator, u64(id), shards, is_away: u64(id) == off)
  }

  expect in_maintenance(coordinator) == [away(off)]
  expect plan(edit coordinator) == Plan { cancel: [], start: [] }
  expect stuck_shards(coordinator).is_empty()

  end(edit coordinator, [off])
  expect next_steps(edit coordinator)[0] == copy_step(1, 11, 31)
}

test "no move begins to a waiting machine or for its shards, and the others move as usual" {
  var coordinator = with_machines([11, 21, 31, 41], usual)
  add_shard(edit coordinator, 1, 40, 2, [11, 21])
  add_shard(edit coordinator, 2, 20, 1, [11])
  add_shard(edit coordinator, 3, 1, 1, [41])
  is_retiring = each(false, true)
  coordinator.set_retiring(MachineId(11), is_retiring)
  ask(edit coordinator, [21, 31])
  expect settle(edit coordinator)[..3]
    == [copy_step(2, 11, 41), promote_step(2, 41), drop_step(2, 11)]
  expect coordinator.cluster.contents[MachineId(11)].has(ShardId(1))
  expect stuck_shards(coordinator) == if is_retiring { [stuck(1, :in_maintenance)] } else { [] }
}

test "a move carries on when any of its machines is asked for" {
  var coordinator = with_machines([11, 21, 31], no_evening_out)
  add_shard(edit coordinator, 7, 30, 2, [11, 21])
  coordinator.set_retiring(MachineId(21), true)
  expect next_steps(edit coordinator) == [copy_step(7, 11, 31)]
  asked: u64 = each(11, 21, 31)
  ask(edit coordinator, [asked])
  expect plan(edit coordinator) == Plan { cancel: [], start: [] }
  finish_all(edit coordinator)
  expect_steps(edit coordinator, [promote_step(7, 31), drop_step(7, 21)])
  expect plan(edit coordinator) == clearing([asked])
}

test "a repair may use waiting machines at both ends" {
  var coordinator = with_machines([11, 21], no_evening_out)
  add_shard(edit coordinator, 7, 30, 2, [11])
  ask(edit coordinator, [11, 21])
  expect stuck_shards(coordinator).is_empty()
  expect settle(edit coordinator) == [copy_step(7, 11, 21), promote_step(7, 21)]
}

test "a machine whose drop has to wait is evened out by what it still holds" {
  var coordinator = with_machines([11, 21, 31], Settings { ..usual, max_steps: 1 })
  for id in 1..=2 { add_shard(edit coordinator, u64(id), 30, 1, [11]) }
  expect next_steps(edit coordinator) == [copy_step(1, 11, 21)]
  add_machine(edit coordinator, 41, [1], is_away: true)
  finish_all(edit coordinator)
  expect settle(edit coordinator)
    == [promote_step(1, 21), copy_step(2, 11, 31), promote_step(2, 31), drop_step(2, 11)]
}

// Shard 7 requires one copy, which is on 11. That's waiting, and the other machines are empty.
fn one_copy(others: [u64]) -> Coordinator {
  var coordinator = with_machines([11], no_evening_out)
  for id in others { add_machine(edit coordinator, id) }
  add_shard(edit coordinator, 7, 30, 1, [11])
  ask(edit coordinator, [11])
  coordinator
}

test "a shard that requires 1 leaves a waiting machine, for a free rack or within its own" {
  target: u64 = each(21, 12)
  var coordinator = one_copy([target])
  coordinator.set_capacity(MachineId(target), 30)  // It ends up the fuller of the two.
  for step in [copy_step(7, 11, target), promote_step(7, target), drop_step(7, 11)] {
    expect stuck_shards(coordinator).is_empty()
    expect next_steps(edit coordinator) == [step]
    expect in_maintenance(coordinator) == [waiting(11, [7])]
    finish_all(edit coordinator)
  }

  expect in_maintenance(coordinator) == [waiting(11)]
  expect plan(edit coordinator) == clearing([11])
}

test "a waiting machine is no place for its own shard" {
  other: u64 = each(21, 12)
  var coordinator = one_copy([other])
  coordinator.set_capacity(MachineId(other), 20)
  expect settle(edit coordinator).is_empty() and stuck_shards(coordinator) == [stuck(7, :no_room)]
  expect in_maintenance(coordinator) == [waiting(11, [7])]

  coordinator.set_retiring(MachineId(other), true)
  expect stuck_shards(coordinator) == [stuck(7, :no_free_rack)]
}

test "a shard that requires 1 doesn't move to another waiting machine" {
  other: u64 = each(21, 12)
  var coordinator = one_copy([other])
  ask(edit coordinator, [other])
  expect stuck_shards(coordinator) == [stuck(7, :in_maintenance)]
  expect plan(edit coordinator) == clearing([other])
  expect stuck_shards(coordinator) == [stuck(7, :in_maintenance)]
}

test "a shard that requires 1 stays on a machine that's already away" {
  var coordinator = with_machines([21], no_evening_out)
  add_shard(edit coordinator, 7, 30, 1, [])
  add_machine(edit coordinator, 11, [7], is_away: true)
  expect settle(edit coordinator).is_empty() and stuck_shards(coordinator).is_empty()

  coordinator.set_retiring(MachineId(11), true)
  expect settle(edit coordinator).is_empty()
  expect stuck_shards(coordinator) == [stuck(7, :in_maintenance)]
}

test "evening out waits while a shard is leaving a waiting machine" {
  var coordinator = with_machines([11, 21, 31, 41], usual)
  add_shard(edit coordinator, 7, 10, 1, [11])
  for id in 1..=2 { add_shard(edit coordinator, u64(id), 30, 1, [21]) }
  ask(edit coordinator, [11])
  expect settle(edit coordinator)[..4]
    == [copy_step(7, 11, 31), promote_step(7, 31), drop_step(7, 11), copy_step(1, 21, 41)]
}

test "machines that share a shard are cleared one at a time, and hold up no others" {
  var coordinator = three_copies()
  ask(edit coordinator, [21, 11, 41])
  expect plan(edit coordinator) == clearing([21, 41])
  expect in_maintenance(coordinator) == [away(21), waiting(11, [7]), away(41)]
  expect stuck_shards(coordinator).is_empty() and used(coordinator, 21) == 30

  ask(edit coordinator, [21])
  expect plan(edit coordinator) == clearing([])
  end(edit coordinator, [21])
  expect plan(edit coordinator) == clearing([11])
}

test "a loss elsewhere is repaired while a machine is away" {
  var coordinator = three_copies()
  take_away(edit coordinator, 11)
  coordinator.remove_machine(MachineId(21))
  expect settle(edit coordinator) == [copy_step(7, 31, 41), promote_step(7, 41)]
}

test "a machine stays away even if it has the last copy" {
  var coordinator = three_copies()
  take_away(edit coordinator, 11)
  for id in [21, 31] { coordinator.remove_machine(MachineId(u64(id))) }
  expect plan(edit coordinator) == clearing([])
  expect stuck_shards(coordinator) == [stuck(7, :in_maintenance)]
  expect in_maintenance(coordinator) == [away(11)]

  end(edit coordinator, [11])
  expect next_steps(edit coordinator) == [copy_step(7, 11, 41)]
}

test "a machine that goes down while it's away is repaired like any other" {
  var coordinator = three_copies()
  take_away(edit coordinator, 11)
  coordinator.remove_machine(MachineId(11))
  expect in_maintenance(coordinator).is_empty()
  expect next_steps(edit coordinator) == [copy_step(7, 21, 41)]
}

test "a machine that's asked for before a move begins is cleared, and the move waits" {
  var coordinator = with_machines([11, 21, 31], no_evening_out)
  add_shard(edit coordinator, 7, 30, 2, [11, 21])
  coordinator.set_retiring(MachineId(21), true)
  take_away(edit coordinator, 11)
  expect plan(edit coordinator) == clearing([])
  expect stuck_shards(coordinator) == [stuck(7, :in_maintenance)]

  end(edit coordinator, [11])
  expect stuck_shards(coordinator).is_empty()
  expect next_steps(edit coordinator) == [copy_step(7, 11, 31)]
}

test "a shard that comes to require fewer copies keeps them until its machine is back" {
  var coordinator = three_copies()
  take_away(edit coordinator, 11)
  coordinator.set_shard(ShardId(7), 30, 1)
  expect plan(edit coordinator) == clearing([]) and stuck_shards(coordinator).is_empty()

  end(edit coordinator, [11])
  expect next_steps(edit coordinator).map(step => step.action) == [:drop, :drop]
}

test "nothing is cleared until the repairs are done" {
  var coordinator =
    with_machines([11, 21, 31, 41, 51, 32], Settings { ..no_evening_out, max_steps: 1 })
  add_shard(edit coordinator, 1, 10, 3, [11, 21, 31])
  add_shard(edit coordinator, 2, 20, 3, [21, 31, 41])
  take_away(edit coordinator, 11)
  coordinator.remove_machine(MachineId(21))
  ask(edit coordinator, [51, 32])
  expect_steps(edit coordinator, [
    copy_step(1, 31, 51),
    promote_step(1, 51),
    copy_step(2, 31, 51),
    promote_step(2, 51),
  ])
  expect plan(edit coordinator) == clearing([32])
  expect in_maintenance(coordinator) == [away(11), waiting(51, [1]), away(32)]

  end(edit coordinator, [11])
  expect plan(edit coordinator) == clearing([51])
}

test "nothing is cleared while a repair's promote waits for a slot" {
  var coordinator = with_machines([11, 21, 31, 41], Settings { ..no_evening_out, max_steps: 1 })
  add_shard(edit coordinator, 1, 10, 1, [11, 31])
  add_shard(edit coordinator, 7, 30, 2, [11])
  expect next_steps(edit coordinator) == [copy_step(7, 11, 21)]
  finish_all(edit coordinator)
  expect coordinator.start(drop_step(1, 31))
  ask(edit coordinator, [41])
  expect plan(edit coordinator) == clearing([])
}

test "a repair that's stuck holds up only the machines that its shard is on" {
  var coordinator = with_machines([11, 12, 21], no_evening_out)
  add_shard(edit coordinator, 7, 30, 2, [11])
  if each(true, false) {
    _ = settle_failing(edit coordinator, step => step.action != :drop)
  } else {
    coordinator.set_capacity(MachineId(21), 29)
  }

  ask(edit coordinator, [11, 12, 21])
  expect plan(edit coordinator) == clearing([12, 21])
}

test "a machine isn't cleared while a canceled copy may still be reading it" {
  var coordinator = with_machines([11, 21, 31], no_evening_out)
  add_shard(edit coordinator, 7, 30, 2, [11, 21])
  coordinator.set_retiring(MachineId(21), true)
  id = plan(edit coordinator).start[0].id
  coordinator.remove_machine(MachineId(31))
  ask(edit coordinator, [11])
  expect plan(edit coordinator) == Plan { cancel: [id], start: [] }
  expect in_maintenance(coordinator) == [waiting(11)]

  finish_all(edit coordinator, :skipped)
  expect plan(edit coordinator) == clearing([11])
}

test "a repair whose promote waits for a machine that's away holds up no move" {
  var coordinator = with_machines([11, 21, 31], no_evening_out)
  add_shard(edit coordinator, 7, 30, 2, [11])
  add_shard(edit coordinator, 1, 10, 1, [31])
  expect_steps(edit coordinator, [copy_step(7, 11, 21)])
  add_machine(edit coordinator, 22, is_away: true)
  report(edit coordinator, 7, 22, :partial)
  add_machine(edit coordinator, 41)
  coordinator.set_retiring(MachineId(31), true)
  expect next_steps(edit coordinator) == [copy_step(1, 31, 41)]
}

test "no room is kept for a repair whose only source is away" {
  var coordinator = with_machines([12, 21], no_evening_out)
  add_shard(edit coordinator, 7, 50, 2, [])
  add_machine(edit coordinator, 11, [7], is_away: true)
  for id in 1..=2 { add_shard(edit coordinator, u64(id), 30, 1, [12]) }
  coordinator.set_retiring(MachineId(12), true)
  expect next_steps(edit coordinator) == [copy_step(1, 12, 21), copy_step(2, 12, 21)]
}

// What happens when drops fail.

import /coordinator { Coordinator }
import /core/cluster { Condition }
import /core/fixtures {
  add_machine, add_shard, copy_step, drop_step, finish_all, promote_step, report, used,
  with_machines,
}
import /core/shard { MachineId, ShardId }
import /core/step { Outcome }
import /shardmove { stuck_shards }
import ./controller { next_steps, no_evening_out, settle, settle_failing, states, stuck }

const twenty_ids = List.filled_by(20, id => u64(id))

// Every machine holds 1,000 bytes. Machine 11 has the only copy of 20 shards of 10 bytes.
fn twenty_shards(machines: [u64], required: Int) -> Coordinator {
  var coordinator = with_machines(machines, no_evening_out)
  for id in machines { coordinator.set_capacity(MachineId(id), 1000) }
  for id in twenty_ids { add_shard(edit coordinator, id, 10, required, [11]) }
  coordinator
}

test "a retiring machine whose drops all fail still has every shard copied off" {
  var coordinator = twenty_shards([11, 21], 1)
  coordinator.set_retiring(MachineId(11), true)
  steps = settle_failing(edit coordinator, step => step.action == :drop)
  expect steps.size == 140
  expect steps.count(step => step.action == :promote) == 20
  expect steps.count(step => step.action == :drop) == 100
  for id in twenty_ids {
    expect states(coordinator, id) == [(11, :partial), (21, :complete)]
  }

  expect used(coordinator, 11) == 200
  expect stuck_shards(coordinator) == twenty_ids.map(id => stuck(id, :drop_fails))

  is_retried = each(true, false)
  if is_retried { coordinator.retry_failed() } else { coordinator.remove_machine(MachineId(11)) }
  expect stuck_shards(coordinator).is_empty()
  expect next_steps(edit coordinator).map(step => (step.action, u64(step.machine)))
    == List.filled(if is_retried { 4 } else { 0 }, (:drop, 11))
}

test "a target that fails its drops too doesn't stop the repairs" {
  var coordinator = twenty_shards([11, 21, 31], 2)
  coordinator.set_capacity(MachineId(21), 100_000)
  _ = settle_failing(edit coordinator, step => step.machine == MachineId(21))
  for id in twenty_ids {
    expect states(coordinator, id).filter(each => each != (21, :partial))
      == [(11, :complete), (31, :complete)]
  }

  left = twenty_ids.filter(id => states(coordinator, id).has((21, :partial)))
  expect not left.is_empty()
  expect stuck_shards(coordinator) == left.map(id => stuck(id, :drop_fails))
}

test "a copy that can't be dropped keeps its rack until its machine is removed" {
  var coordinator = twenty_shards([11, 21, 22], 2)
  coordinator.set_capacity(MachineId(21), 100_000)
  _ = settle_failing(edit coordinator, step => step.machine == MachineId(21))
  left = twenty_ids.filter(id => states(coordinator, id) != [(11, :complete), (22, :complete)])
  expect not left.is_empty()
  expect left.all(id => states(coordinator, id) == [(11, :complete), (21, :partial)])
  expect stuck_shards(coordinator) == left.map(id => stuck(id, :no_free_rack))

  coordinator.remove_machine(MachineId(21))
  _ = settle(edit coordinator)
  for id in twenty_ids {
    expect states(coordinator, id) == [(11, :complete), (22, :complete)]
  }
}

// Shard 7 requires one copy, and is on 11 and 21. Machine 21 is retiring.
fn one_spare() -> Coordinator {
  var coordinator = with_machines([11, 21], no_evening_out)
  add_shard(edit coordinator, 7, 30, 1, [11, 21])
  coordinator.set_retiring(MachineId(21), true)
  coordinator
}

// Expects shard 7's drop on 21 to be ordered this many times, with nothing listed before each ends.
fn end_drops(edit coordinator: Coordinator, count: Int, outcome: Outcome) {
  for _ in 0..count {
    expect next_steps(edit coordinator) == [drop_step(7, 21)]
    expect stuck_shards(coordinator).is_empty()
    finish_all(edit coordinator, outcome)
  }
}

test "drops that are skipped or canceled don't count" {
  var coordinator = one_spare()
  end_drops(edit coordinator, 4, :failed)
  end_drops(edit coordinator, 5, :skipped)
  expect next_steps(edit coordinator) == [drop_step(7, 21)]
  for condition in [Condition.missing, :complete] { report(edit coordinator, 7, 11, condition) }
  finish_all(edit coordinator, :failed)
  end_drops(edit coordinator, 1, :done)
  expect stuck_shards(coordinator).is_empty() and used(coordinator, 21) == 0
}

type Cure = reported | machine_removed | shard_removed | retried

test "no sixth drop is ordered until the count is forgotten" {
  var coordinator = one_spare()
  end_drops(edit coordinator, 5, :failed)
  report(edit coordinator, 7, 11, :complete)
  expect next_steps(edit coordinator).is_empty()
  expect stuck_shards(coordinator) == [stuck(7, :drop_fails)]

  match each(Cure.all) {
    :reported => report(edit coordinator, 7, 21, :partial)
    :machine_removed => {
      coordinator.remove_machine(MachineId(21))
      add_machine(edit coordinator, 21, [7])
      coordinator.set_retiring(MachineId(21), true)
    }
    :shard_removed => {
      coordinator.remove_shard(ShardId(7))
      add_shard(edit coordinator, 7, 30, 1, [11, 21])
    }
    :retried => coordinator.retry_failed()
  }

  end_drops(edit coordinator, 5, :failed)
  expect next_steps(edit coordinator).is_empty()
}

test "a drop that's done starts the count again, and failed drops use up none of a shard's tries" {
  var coordinator = with_machines([11, 21], no_evening_out)
  add_shard(edit coordinator, 7, 30, 2, [11])
  for _ in 0..2 {
    expect next_steps(edit coordinator) == [copy_step(7, 11, 21)]
    finish_all(edit coordinator, :failed)
    for turn in 0..5 {
      expect next_steps(edit coordinator) == [drop_step(7, 21)]
      finish_all(edit coordinator, if turn < 4 { :failed } else { :done })
    }
  }

  expect settle(edit coordinator) == [copy_step(7, 11, 21), promote_step(7, 21)]
}

test "a repair that has arrived beside a copy that can't be dropped is made again elsewhere" {
  var coordinator = with_machines([11, 21, 22, 31], no_evening_out)
  add_shard(edit coordinator, 7, 30, 2, [11])
  expect next_steps(edit coordinator) == [copy_step(7, 11, 21)]
  finish_all(edit coordinator)
  report(edit coordinator, 7, 22, :partial)
  is_last = each(false, true)
  if is_last {
    coordinator.remove_machine(MachineId(11))
    coordinator.set_shard(ShardId(7), 30, 1)
  }

  _ = settle_failing(edit coordinator, step => step.machine == MachineId(22))
  expect states(coordinator, 7)
    == if is_last {
      [(21, :copied), (22, :partial)]
    } else {
      [(11, :complete), (22, :partial), (31, :complete)]
    }

  expect stuck_shards(coordinator) == [stuck(7, :drop_fails)]
}

test "a move doesn't wait for the room that a copy that can't be dropped takes" {
  var coordinator = with_machines([11, 12, 21], no_evening_out)
  add_shard(edit coordinator, 1, 80, 2, [11])
  add_shard(edit coordinator, 7, 60, 1, [12])
  report(edit coordinator, 7, 21, :partial)
  _ = settle_failing(edit coordinator, step => step.action == :drop)

  add_shard(edit coordinator, 3, 30, 1, [12])
  coordinator.set_retiring(MachineId(12), true)
  report(edit coordinator, 7, 11, :partial)
  expect next_steps(edit coordinator) == [drop_step(7, 11), copy_step(3, 12, 21)]
}

// Machines that are taken out for maintenance.

import /core/cluster { Holding }
import /core/coordinator { Coordinator, NewMachine, Settings }
import /core/fixtures { add_shard, with_machines }
import /core/shard { MachineId, RackId, ShardId }
import /shardmove { InMaintenance, in_maintenance }
import ./controller { usual }

const no_evening_out = Settings { ..usual, tolerance_percent: 100 }

// Shard 7 requires three copies, and is on 11, 21 and 31. Machine 41 is empty.
fn three_copies() -> Coordinator {
  var coordinator = with_machines([11, 21, 31, 41], no_evening_out)
  add_shard(edit coordinator, 7, 30, 3, [11, 21, 31])
  coordinator
}

fn ask(edit coordinator: Coordinator, machines: [u64]) {
  for id in machines { coordinator.set_maintenance(MachineId(id), true) }
}

fn end(edit coordinator: Coordinator, machines: [u64]) {
  for id in machines { coordinator.set_maintenance(MachineId(id), false) }
}

// Adds a machine that's switched off, and has complete copies of these shards.
fn add_away(edit coordinator: Coordinator, id: u64, shards: [u64] = []) {
  coordinator.add_machine(
    NewMachine { id: MachineId(id), rack: RackId(id / 10), capacity: 100, is_away: true },
    shards.map(shard => Holding { shard: ShardId(shard), condition: :complete }),
  )
}

fn damage(edit coordinator: Coordinator, shard: u64, on: u64) {
  coordinator.report_copy(MachineId(on), Holding { shard: ShardId(shard), condition: :partial })
}

fn away(id: u64) -> InMaintenance {
  InMaintenance { machine: MachineId(id), is_away: true, held_by: [] }
}

fn waiting(machine: u64, held_by: [u64] = []) -> InMaintenance {
  InMaintenance {
    machine: MachineId(machine),
    is_away: false,
    held_by: held_by.map(id => ShardId(id)),
  }
}

test "machines are listed in the order of asking or adding, which a repeat doesn't change" {
  var coordinator = three_copies()
  ask(edit coordinator, [31, 11])
  add_away(edit coordinator, 51)
  ask(edit coordinator, [21, 31, 51])
  end(edit coordinator, [41])
  expect in_maintenance(coordinator) == [waiting(31), waiting(11), away(51), waiting(21)]

  end(edit coordinator, [31])
  ask(edit coordinator, [31])
  coordinator.remove_machine(MachineId(51))
  expect in_maintenance(coordinator) == [waiting(11), waiting(21), waiting(31)]
}

test "an unknown machine is refused" {
  var coordinator = three_copies()
  expect coordinator.set_maintenance(MachineId(9), each(true, false)) fails :unknown_machine
  expect in_maintenance(coordinator).is_empty()
}

test "a waiting machine is held by each of its shards that can't do without it" {
  var coordinator = three_copies()
  add_shard(edit coordinator, 6, 1, 1, [11])
  add_shard(edit coordinator, 5, 1, 3, [11, 21])
  add_shard(edit coordinator, 4, 1, 2, [11, 21, 31])
  add_shard(edit coordinator, 3, 1, 2, [21, 31])
  damage(edit coordinator, 3, 11)
  add_shard(edit coordinator, 2, 1, 2, [11])
  add_away(edit coordinator, 51, [2])
  add_shard(edit coordinator, 1, 1, 1, [21])
  ask(edit coordinator, [11])
  expect in_maintenance(coordinator) == [away(51), waiting(11, [2, 3, 4, 5, 6])]
}

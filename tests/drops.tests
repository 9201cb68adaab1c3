// What happens when drops fail.

import /core/coordinator { Coordinator, Settings }
import /core/fixtures { add_shard, used, with_machines }
import /core/shard { MachineId, ReplicaState, ShardId }
import /shardmove { copies_of, stuck_shards }
import ./controller { settle_failing, usual }

// Every machine holds 1,000 bytes. Machine 11 has the only copy of 20 shards of 10 bytes.
fn twenty_shards(machines: [u64], required: Int) -> Coordinator {
  var coordinator = with_machines(machines, Settings { ..usual, tolerance_percent: 100 })
  for id in machines { coordinator.set_capacity(MachineId(id), 1000) }
  for id in 0..20 { add_shard(edit coordinator, u64(id), 10, required, [11]) }
  coordinator
}

fn states(coordinator: Coordinator, shard: Int) -> List<(u64, ReplicaState)> {
  copies_of(coordinator, ShardId(u64(shard))).map(each => (u64(each.machine), each.state))
}

test "a retiring machine whose drops all fail still has every shard copied off" {
  var coordinator = twenty_shards([11, 21], 1)
  coordinator.set_retiring(MachineId(11), true)
  steps = settle_failing(edit coordinator, step => step.action == :drop)
  expect steps.size == 140
  expect steps.count(step => step.action == :promote) == 20
  expect steps.count(step => step.action == :drop) == 100
  for id in 0..20 {
    expect states(coordinator, id) == [(11, :partial), (21, :complete)]
  }

  expect used(coordinator, 11) == 200
  expect stuck_shards(coordinator).size == 20
}

test "a target that fails its drops too doesn't stop the repairs" {
  var coordinator = twenty_shards([11, 21, 31], 2)
  coordinator.set_capacity(MachineId(21), 100_000)
  _ = settle_failing(edit coordinator, step => step.machine == MachineId(21))
  for id in 0..20 {
    expect states(coordinator, id).filter(each => each != (21, :partial))
      == [(11, :complete), (31, :complete)]
  }
}

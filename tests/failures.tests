// What happens when copies and promotes fail.

import /core/coordinator { Coordinator, Settings }
import /core/fixtures { add_shard, copy_step, drop_step, promote_step, with_machines }
import /core/shard { MachineId }
import /core/step { Step }
import /shardmove { stuck_shards }
import ./controller { settle_failing, usual }

fn is_copy_to(step: Step, machine: u64) -> Bool {
  step.action is :copy_from(_) and step.machine == MachineId(machine)
}

// There's one slot. Shards 1 and 2 each require two copies, and are on machine 11 alone.
fn two_repairs(machines: [u64]) -> Coordinator {
  var coordinator = with_machines(machines, Settings { ..usual, max_steps: 1 })
  add_shard(edit coordinator, 1, 20, 2, [11])
  add_shard(edit coordinator, 2, 10, 2, [11])
  coordinator
}

test "a machine that fails every copy doesn't stop the repairs" {
  var coordinator = two_repairs([11, 21, 31])
  expect settle_failing(edit coordinator, step => is_copy_to(step, 21)) == [
    copy_step(1, 11, 21),
    drop_step(1, 21),
    copy_step(1, 11, 31),
    promote_step(1, 31),
    copy_step(2, 11, 21),
    drop_step(2, 21),
    copy_step(2, 11, 31),
    promote_step(2, 31),
    // Evening out tries each shard there once.
    copy_step(2, 11, 21),
    drop_step(2, 21),
    copy_step(1, 11, 21),
    drop_step(1, 21),
  ]
  expect stuck_shards(coordinator).is_empty()
}

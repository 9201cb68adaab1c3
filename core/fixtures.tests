// Short ways for tests to describe a cluster and its steps.

import /coordinator { Coordinator, NewMachine, Settings }
import ./cluster { Condition, Holding }
import ./shard { MachineId, RackId, ShardId }
import ./step { Outcome, Step }

pub const roomy = Settings { max_steps: 10, max_copies_per_machine: 10 }

// Every machine holds 100 bytes. Its rack is its tens digit, so 11 and 12 share one.
pub fn with_machines(ids: [u64], settings: Settings = roomy) -> Coordinator {
  var coordinator = Coordinator.new(settings)
  for id in ids { add_machine(edit coordinator, id) }
  coordinator
}

// Adds a machine that has complete copies of these shards.
pub fn add_machine(
  edit coordinator: Coordinator,
  id: u64,
  shards: [u64] = [],
  is_away: Bool = false,
) {
  coordinator.add_machine(
    NewMachine { id: MachineId(id), rack: RackId(id / 10), capacity: 100, is_away },
    shards.map(shard => Holding { shard: ShardId(shard), condition: :complete }),
  )
}

// Adds a shard that has complete copies on these machines.
pub fn add_shard(edit coordinator: Coordinator, id: u64, size: Int, required: Int, on: [u64]) {
  coordinator.set_shard(ShardId(id), size, required)
  for machine in on { report(edit coordinator, id, machine, :complete) }
}

pub fn report(edit coordinator: Coordinator, shard: u64, on: u64, condition: Condition) {
  coordinator.report_copy(MachineId(on), Holding { shard: ShardId(shard), condition })
}

pub fn copy_step(shard: u64, from: u64, to: u64) -> Step {
  Step { action: :copy_from(MachineId(from)), shard: ShardId(shard), machine: MachineId(to) }
}

pub fn promote_step(shard: u64, on: u64) -> Step {
  Step { action: :promote, shard: ShardId(shard), machine: MachineId(on) }
}

pub fn drop_step(shard: u64, on: u64) -> Step {
  Step { action: :drop, shard: ShardId(shard), machine: MachineId(on) }
}

pub fn finish_all(edit coordinator: Coordinator, outcome: Outcome = :done) {
  for id in coordinator.jobs.map(job => job.id) { coordinator.finish(id, outcome) }
}

pub fn used(coordinator: Coordinator, machine: u64) -> Int {
  coordinator.cluster.machines[MachineId(machine)].used
}

// What each shard remembers of its steps that failed.

import ./shard { MachineId, Replica, Shard, ShardId }
import ./step { Job, Outcome, Step }

const failure_limit = 5
const drop_limit = 5

pub data Failures {
  steps: Map<ShardId, List<Step>> = Map(),  // Copies and promotes.
  has_had_any: Bool = false,  // It stays set when the shard that failed forgets that.
  drops: Map<(ShardId, MachineId), Int> = Map(),  // These are counted apart, for each replica.
}

// Takes note of how a step ended.
pub fn Failures.note(edit self, job: Job, outcome: Outcome) {
  step = job.step
  has_failed = outcome == :failed and not job.is_canceled
  if step.action == :drop {
    if has_failed { @drops.increment((step.shard, step.machine)) }
    if outcome == :done { @forget_drops(step.shard, step.machine) }
  } else if has_failed {
    @steps.get_or_insert(step.shard, []).push(step)
    @has_had_any = true
  } else if outcome == :done and step.action == :promote {
    @forget(step.shard)
  }
}

pub fn Failures.forget(edit self, shard: ShardId) { @steps.swap_remove(shard) }

pub fn Failures.forget_drops(edit self, shard: ShardId, machine: MachineId) {
  @drops.swap_remove((shard, machine))
}

// Forgets a shard's failures, and the failed drops of each of its replicas.
pub fn Failures.forget_all(edit self, id: ShardId, shard: Shard) {
  @forget(id)
  for done, replica in shard.replicas {
    invariant every key: (ShardId, MachineId) {
      is_forgotten = key.0 == id and any each in shard.replicas[..done] { each.machine == key.1 }
      @drops.get(key) == if is_forgotten { none } else { (old @drops).get(key) }
    }

    @forget_drops(id, replica.machine)
  }
}

// Whether the replica's drops have failed too often for another to be ordered.
pub fn Failures.is_undroppable(self, shard: ShardId, machine: MachineId) -> Bool {
  @drops.get((shard, machine)) is some(count) and count >= drop_limit
}

pub fn Failures.has_undroppable(self, id: ShardId, shard: Shard) -> Bool {
  shard.replicas.any(replica => @is_undroppable(id, replica.machine))
}

// Whether the replica can never be promoted, as another in its rack is there to stay.
pub fn Failures.is_displaced(self, id: ShardId, shard: Shard, replica: Replica) -> Bool {
  shard.replicas.any(other => {
    shard.is_rival(other, replica.machine, replica.rack)
      and (other.state == :complete or @is_undroppable(id, other.machine))
  })
}

// The shards that have had any step fail.
pub fn Failures.shards(self) -> Set<ShardId> {
  claim every id, _ in @steps { result.has(id) }
  claim every (id, _), _ in @drops { result.has(id) }

  Set.of(@steps.keys() + @drops.keys().map(((shard, _)) => shard))
}

// Whether the shard has failed too often to get a new copy.
pub fn Failures.is_at_failure_limit(self, shard: ShardId) -> Bool {
  @steps.get(shard) is some(failed) and failed.size >= failure_limit
}

// The machines that have failed for the shard and don't hold it, in order.
pub fn Failures.blamed_targets(self, id: ShardId, shard: Shard) -> List<MachineId> {
  claim every machine: MachineId {
    result.has(machine) == (shard.state_on(machine) is none and @count_on(id, machine) > 0)
  }

  failed = @steps.get(id) else return []
  ends = failed.map(step => step.machine)
    + failed.filter_map(step => if step.action is :copy_from(source) { source } else { none })
  ends.filter(machine => shard.state_on(machine) is none).sorted()
}

// How often a machine has failed for the shard.
pub fn Failures.count_on(self, shard: ShardId, machine: MachineId) -> Int {
  failed = @steps.get(shard) else return 0
  count_against(machine, failed)
}

// Either end of a copy may have been to blame.
pub fn count_against(machine: MachineId, failed: [Step]) -> Int {
  failed.count(step => step.machine == machine or step.action == :copy_from(machine))
}

// What each shard remembers of its copies and promotes that failed.

import ./shard { MachineId, ShardId }
import ./step { Job, Outcome, Step }

const failure_limit = 5

pub data Failures {
  steps: Map<ShardId, List<Step>> = Map(),
  has_had_any: Bool = false,  // It stays set when the shard that failed forgets that.
}

// Takes note of how a step ended.
pub fn Failures.note(edit self, job: Job, outcome: Outcome) {
  step = job.step
  if outcome == :failed and step.action != :drop and not job.is_canceled {
    @steps.get_or_insert(step.shard, []).push(step)
    @has_had_any = true
  } else if outcome == :done and step.action == :promote {
    @forget(step.shard)
  }
}

pub fn Failures.forget(edit self, shard: ShardId) { @steps.swap_remove(shard) }

pub fn Failures.has_any(self, shard: ShardId) -> Bool { @steps.has(shard) }

// Whether the shard has failed too often to get a new copy.
pub fn Failures.is_at_limit(self, shard: ShardId) -> Bool {
  @steps.get(shard) is some(failed) and failed.size >= failure_limit
}

// How often a machine has failed for the shard. Either end of a copy may have been to blame.
pub fn Failures.count_on(self, shard: ShardId, machine: MachineId) -> Int {
  failed = @steps.get(shard) else return 0
  failed.count(step => step.machine == machine or step.action == :copy_from(machine))
}

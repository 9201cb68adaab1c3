// Short ways for tests to ask for plans, carry them out, and read what the queries show.

import /coordinator { Coordinator, Settings }
import /core/shard { ReplicaState, ShardId }
import /core/step { Step }
import /planner/stuck { Obstacle, Stuck }
import /shardmove { copies_of, plan }

pub const one_at_a_time = Settings { max_steps: 1, max_copies_per_machine: 1 }
pub const usual = Settings { max_steps: 4, max_copies_per_machine: 2, tolerance_percent: 5 }
pub const no_evening_out = Settings { ..usual, tolerance_percent: 100 }

pub fn stuck(shard: u64, reason: Obstacle) -> Stuck { Stuck { shard: ShardId(shard), reason } }

// Each machine that has a copy of the shard, and that copy's state.
pub fn states(coordinator: Coordinator, shard: u64) -> List<(u64, ReplicaState)> {
  copies_of(coordinator, ShardId(shard)).map(each => (u64(each.machine), each.state))
}

pub fn next_steps(edit coordinator: Coordinator) -> List<Step> {
  plan(edit coordinator).start.map(job => job.step)
}

pub fn never_fails(_step: Step) -> Bool { false }

// Carries out every step until there are no more, and returns them in order.
pub fn settle(edit coordinator: Coordinator) -> List<Step> {
  settle_failing(edit coordinator, never_fails)
}

// The same, but the steps that `must_fail` picks end as failed.
pub fn settle_failing(edit coordinator: Coordinator, must_fail: fn(Step) -> Bool) -> List<Step> {
  var steps = List<Step>()
  while steps.size < 1000 {
    steps.append(next_steps(edit coordinator))
    if coordinator.jobs.is_empty() { return steps }
    for job in copy coordinator.jobs {
      coordinator.finish(job.id, if must_fail(job.step) { :failed } else { :done })
    }
  }

  panic("the work doesn't end")
}

// The same, but the steps end one at a time, oldest first, with a plan after each.
pub fn settle_in_turn(
  edit coordinator: Coordinator,
  must_fail: fn(Step) -> Bool = never_fails,
) -> List<Step> {
  var steps = List<Step>()
  while steps.size < 1000 {
    steps.append(next_steps(edit coordinator))
    job = coordinator.jobs.first() else return steps
    coordinator.finish(job.id, if must_fail(job.step) { :failed } else { :done })
  }

  panic("the work doesn't end")
}

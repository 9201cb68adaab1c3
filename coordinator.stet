// The Coordinator, which holds the books and what the planner remembers, and the rules that always
// hold of it. Its parts in core/ change the books, and the one in planner/ tends the indexes.

part core/reports, core/orders, planner/index/upkeep

import ./core/changes {
  counts_drop, counts_outcome, failed_drops, forgets_lost, has_hit_drop_limit,
  has_hit_failure_limit, holds_just, holds_no_work, is_as_found, is_as_left, is_reviewed,
  only_machine_changed, only_replica_changed, only_shard_changed, only_shard_removed,
  only_stage_changed, same_machines, same_replicas, same_shards,
}
import ./core/cluster { Cluster, Holding, Machine }
import ./core/failures { Failures }
import ./core/problem { Problem }
import ./core/safety {
  arrivals_are_apart, arrives_apart, does_no_harm, holds_its_contents, is_attended, is_booked,
  is_spared, no_new_arrivals, only_replaces, safe_is_harmless, stays_attended,
  waits_for_maintenance,
}
import ./core/shard { ByteCount, MachineId, Positive, RackId, ShardId }
import ./core/step {
  Job, Outcome, Step, StepId, only_copies_pair, only_copies_take_room, starts_safe, state_during,
  stays_safe,
}
import ./core/traffic { Traffic }
import ./planner/index/agenda { Agenda, stays_right, stays_right_if_cleared }
import ./planner/index/stock { Stocks }
import ./planner/targets { has_free_source }
import ./planner/work { Task }

pub data Settings {
  // The most steps that may be running at once.
  max_steps: Int,
  // The most copies that one machine may be sending and receiving at once.
  max_copies_per_machine: Int,
  // A move to even out machines has to leave its target less full than the other machine was, by
  // more than this many percentage points. It's from 0 to 100.
  tolerance_percent: Int = 0,
}

pub type Coordinator {
  // The books. Safety rests on these alone.
  pub readonly settings: Settings,
  pub readonly cluster: Cluster,
  pub readonly jobs: List<Job> = [],  // Oldest first.
  next_id: Int = 1,
  traffic: Traffic = Traffic {},
  pub readonly failures: Failures = Failures {},

  // The machine that each move under way is meant to relieve. This only guides the planner's
  // choices.
  pub donors: Map<ShardId, MachineId> = Map(),

  // The indexes, which only make plans quick. A plan would order the same steps by a plain search.
  pub readonly agenda: Agenda = Agenda.new(),
  pub stocks: Stocks = Stocks.new(),
  // Where in a waiting machine's contents a shard was last found to keep it from being cleared.
  pub held_at: Map<MachineId, Size> = Map(),
}
  claim every job in @jobs { job.is_canceled or job.is_safe(@cluster) }
  claim every job in @jobs { job.is_canceled or not job.has_read_damage }
  claim every job in @jobs { is_booked(job, @cluster) }
  claim is_attended(@jobs, @cluster) and arrivals_are_apart(@jobs, @cluster)
  // Only a shard that's known has failures, so one that's added begins with none.
  claim every id: ShardId { @cluster.shards.has(id) or not @failures.steps.has(id) }
  // A drop that fails leaves a partial replica, and its count doesn't outlast that.
  claim every (id, machine), _ in @failures.drops {
    @cluster.state_of(id, machine) is some(:partial | :dropping)
  }
  // No step is running on a replica whose drops have failed five times.
  claim every job in @jobs {
    not has_hit_drop_limit(job.step.shard, job.step.machine, @failures)
      and (job.previous == :partial or not @failures.drops.has((job.step.shard, job.step.machine)))
  }
  // The agenda misses no work, and is never out of date.
  claim every id: ShardId { @agenda.is_right_for(id, @cluster, @failures) }
  claim @settings.max_steps >= 1 and @settings.max_copies_per_machine >= 1
  // No two steps share an id, or work on one replica.
  claim every job in @jobs { Int(job.id) < @next_id }
  claim every j in 0..@jobs.size {
    every i in 0..j {
      Int(@jobs[i].id) < Int(@jobs[j].id)
        and (@jobs[i].step.shard != @jobs[j].step.shard
          or @jobs[i].step.machine != @jobs[j].step.machine)
    }
  }
  // Nothing changes the limits, and an id is never used again.
  claim every method { @settings == old @settings and @next_id >= old @next_id }
  claim every method except [finish, report_copy, remove_machine, remove_shard, retry_failed] {
    identical(@failures, old @failures)
  }
  claim every method except [add_machine, remove_machine, set_maintenance, clear] {
    identical(@cluster.maintenance, old @cluster.maintenance)
  }
  claim every machine: MachineId {
    @traffic.count(machine) == @jobs.count(job => job.step.is_copy_on(machine))
  }
  claim @jobs.size <= @settings.max_steps
  claim every machine: MachineId {
    @settings.max_copies_per_machine >= @jobs.count(job => {
      job.step.action is :copy_from(source) and (source == machine or job.step.machine == machine)
    })
  }

export fn Coordinator.new(settings: Settings) -> Coordinator fails Problem {
  claim succeeds
    == (settings.max_steps >= 1
      and settings.max_copies_per_machine >= 1
      and 0 <= settings.tolerance_percent <= 100)
  claim if succeeds {
    result.settings == settings
      and result.jobs.is_empty()
      and result.failures.steps.is_empty()
      and result.failures.drops.is_empty()
      and result.cluster.machines.is_empty()
      and result.cluster.shards.is_empty()
      and result.cluster.maintenance.stages.is_empty()
  }

  if settings.max_steps < 1 or settings.max_copies_per_machine < 1 { fail :out_of_range }
  if not 0 <= settings.tolerance_percent <= 100 { fail :out_of_range }
  Coordinator { settings, cluster: Cluster.new() }
}

// The steps, the failures, the machines and the shards are all as they were.
pub spec fn only_maintenance_changed(was: Coordinator, now: Coordinator) -> Bool {
  now.settings == was.settings
    and now.jobs == was.jobs
    and identical(now.failures, was.failures)
    and identical(now.cluster.machines, was.cluster.machines)
    and identical(now.cluster.shards, was.cluster.shards)
}

// The settings, the steps, the failures and the cluster are all as they were.
pub spec fn same_books(was: Coordinator, now: Coordinator) -> Bool {
  now.settings == was.settings
    and identical(now.jobs, was.jobs)
    and identical(now.failures, was.failures)
    and identical(now.cluster, was.cluster)
}

// Takes the controller's reports, and keeps track of the steps that are running. Every step starts
// here, so the safety rules hold whatever the planner proposes.

import /planner/host { Host }
import /planner/index/agenda { Agenda, stays_right, stays_right_if_cleared }
import ./changes {
  counts_drop, counts_outcome, failed_drops, forgets_lost, has_hit_drop_limit,
  has_hit_failure_limit, holds_just, holds_no_work, is_as_found, is_as_left, is_reviewed,
  only_machine_changed, only_replica_changed, only_shard_changed, only_shard_removed,
  only_stage_changed, same_machines, same_replicas, same_shards,
}
import ./cluster { Cluster, Holding, Machine }
import ./failures { Failures }
import ./problem { Problem }
import ./safety {
  arrivals_are_apart, arrives_apart, does_no_harm, holds_its_contents, is_attended, is_booked,
  is_spared, no_new_arrivals, only_replaces, safe_is_harmless, stays_attended,
  waits_for_maintenance,
}
import ./shard { ByteCount, MachineId, Positive, RackId, ShardId }
import ./step {
  Job, Outcome, Step, StepId, only_copies_pair, only_copies_take_room, starts_safe, state_during,
  stays_safe,
}
import ./traffic { Traffic }

pub data Settings {
  // The most steps that may be running at once.
  max_steps: Int,
  // The most copies that one machine may be sending and receiving at once.
  max_copies_per_machine: Int,
  // A move to even out machines has to leave its target less full than the other machine was, by
  // more than this many percentage points. It's from 0 to 100.
  tolerance_percent: Int = 0,
}

pub type Coordinator {
  pub readonly settings: Settings,
  pub readonly cluster: Cluster,
  pub readonly jobs: List<Job> = [],  // Oldest first.
  next_id: Int = 1,
  traffic: Traffic = Traffic {},
  pub readonly failures: Failures = Failures {},
  pub readonly agenda: Agenda = Agenda.new(),
  // The machine that each move under way is meant to relieve. No safety rule depends on it.
  pub donors: Map<ShardId, MachineId> = Map(),
}
  claim every job in @jobs { job.is_canceled or job.is_safe(@cluster) }
  claim every job in @jobs { job.is_canceled or not job.has_read_damage }
  claim every job in @jobs { is_booked(job, @cluster) }
  claim is_attended(@jobs, @cluster) and arrivals_are_apart(@jobs, @cluster)
  // Only a shard that's known has failures, so one that's added begins with none.
  claim every id: ShardId { @cluster.shards.has(id) or not @failures.steps.has(id) }
  // A drop that fails leaves a partial replica, and its count doesn't outlast that.
  claim every (id, machine), _ in @failures.drops {
    @cluster.state_of(id, machine) is some(:partial | :dropping)
  }
  // No step is running on a replica whose drops have failed five times.
  claim every job in @jobs {
    not has_hit_drop_limit(job.step.shard, job.step.machine, @failures)
      and (job.previous == :partial or not @failures.drops.has((job.step.shard, job.step.machine)))
  }
  // The agenda misses no work, and is never out of date.
  claim every id: ShardId { @agenda.is_right_for(id, @cluster, @failures) }
  claim @settings.max_steps >= 1 and @settings.max_copies_per_machine >= 1
  // No two steps share an id, or work on one replica.
  claim every job in @jobs { Int(job.id) < @next_id }
  claim every j in 0..@jobs.size {
    every i in 0..j {
      Int(@jobs[i].id) < Int(@jobs[j].id)
        and (@jobs[i].step.shard != @jobs[j].step.shard
          or @jobs[i].step.machine != @jobs[j].step.machine)
    }
  }
  // Nothing changes the limits, and an id is never used again.
  claim every method { @settings == old @settings and @next_id >= old @next_id }
  claim every method except [finish, report_copy, remove_machine, remove_shard, retry_failed] {
    identical(@failures, old @failures)
  }
  claim every method except [add_machine, remove_machine, set_maintenance, clear] {
    identical(@cluster.maintenance, old @cluster.maintenance)
  }
  claim every machine: MachineId {
    @traffic.count(machine) == @jobs.count(job => job.step.is_copy_on(machine))
  }
  claim @jobs.size <= @settings.max_steps
  claim every machine: MachineId {
    @settings.max_copies_per_machine >= @jobs.count(job => {
      job.step.action is :copy_from(source) and (source == machine or job.step.machine == machine)
    })
  }

export fn Coordinator.new(settings: Settings) -> Coordinator fails Problem {
  claim succeeds
    == (settings.max_steps >= 1
      and settings.max_copies_per_machine >= 1
      and 0 <= settings.tolerance_percent <= 100)
  claim if succeeds {
    result.settings == settings
      and result.jobs.is_empty()
      and result.failures.steps.is_empty()
      and result.failures.drops.is_empty()
      and result.cluster.machines.is_empty()
      and result.cluster.shards.is_empty()
      and result.cluster.maintenance.stages.is_empty()
  }

  if settings.max_steps < 1 or settings.max_copies_per_machine < 1 { fail :out_of_range }
  if not 0 <= settings.tolerance_percent <= 100 { fail :out_of_range }
  Coordinator { settings, cluster: Cluster.new() }
}

// Adds a shard, or changes its size or how many complete copies it requires.
export fn Coordinator.set_shard(edit self, id: ShardId, size: Int, required: Int) fails Problem {
  spec was = old @cluster

  claim succeeds
    == (size >= 0
      and required >= 1
      and if was.shards.has(id) {
        every replica in was.shards[id].replicas {
          was.can_count(replica.machine, size - was.shards[id].size)
        }
      })

  claim if fails { identical(self, old self) }
  claim if succeeds {
    @cluster.shards.has(id)
      and @cluster.shards[id].size == size
      and @cluster.shards[id].required == required
      and only_shard_changed(was, @cluster, id)
      and is_reviewed(old @jobs, @jobs, @cluster)
  }

  bytes = ByteCount.of(size) else fail :out_of_range
  count = Positive.of(required) else fail :out_of_range
  @cluster.set_shard(id, bytes, count)
  proof stays_right(@agenda, old @cluster, old @failures, @cluster, @failures)
  @agenda.file(id, @cluster, @failures)
  cancel_unsafe(edit @jobs, @cluster)
}

// Forgets a shard whose copies the controller has deleted. Its id may then be used for a new one.
export fn Coordinator.remove_shard(edit self, id: ShardId) fails Problem {
  claim succeeds
    == ((old @cluster).shards.has(id) and every job in old @jobs { job.step.shard != id })
  claim if fails { identical(self, old self) }
  claim if succeeds {
    only_shard_removed(old @cluster, @cluster, id) and not @donors.has(id)
  }

  claim @jobs == old @jobs
  claim every other: ShardId {
    other == id or @failures.steps.get(other) == (old @failures).steps.get(other)
  }

  claim every other: ShardId {
    every machine: MachineId {
      failed_drops(other, machine, @failures)
        == if succeeds and other == id { 0 } else { failed_drops(other, machine, old @failures) }
    }
  }

  // A step could still fill the room that this frees, or change a new shard with the same id.
  if @jobs.any(job => job.step.shard == id) { fail :step_running }

  shard = @cluster.shards.get(id) else fail :unknown_shard
  @failures.forget_all(id, shard)

  // The other shards only gain room, so no step has to be canceled.
  @cluster.remove_shard(id)
  @donors.swap_remove(id)
  proof stays_right(@agenda, old @cluster, old @failures, @cluster, @failures)
  @agenda.file(id, @cluster, @failures)
  prove every other, machine in @cluster.machines {
    machine.used <= (old @cluster).machines[other].used
  }

  prove every job in @jobs {
    @cluster.shards.get(job.step.shard) == (old @cluster).shards.get(job.step.shard)
  }
}

pub data NewMachine {
  id: MachineId,
  rack: RackId,
  capacity: Int,
  is_retiring: Bool = false,
  is_away: Bool = false,  // It's already switched off for maintenance.
}

// Adds a machine that's new or has come back up, along with the copies that it holds.
export fn Coordinator.add_machine(edit self, new: NewMachine, holdings: [Holding]) fails Problem {
  claim succeeds
    == (new.capacity >= 1
      and (old @cluster).can_add(new.id, holdings)
      and every job in old @jobs { job.step.machine != new.id })
  claim if fails { identical(self, old self) }
  claim if succeeds {
    @cluster.machines.get(new.id) is some(added)
      and added.rack == new.rack
      and added.capacity == new.capacity
      and added.is_retiring == new.is_retiring
      and holds_just(@cluster, new.id, holdings)
      and only_machine_changed(old @cluster, @cluster, new.id)
      and is_reviewed(old @jobs, @jobs, @cluster)
  }

  claim if succeeds {
    only_stage_changed(
      old @cluster.maintenance,
      @cluster.maintenance,
      new.id,
      if new.is_away { :away } else { none },
    )
  }

  capacity = Positive.of(new.capacity) else fail :out_of_range
  if @cluster.machines.has(new.id) { fail :machine_exists }

  // A step from before the machine went down could still change what it holds.
  if @jobs.any(job => job.step.machine == new.id) { fail :step_running }

  machine = Machine { rack: new.rack, capacity, is_retiring: new.is_retiring }
  @cluster.add_machine(new.id, machine, holdings, new.is_away)
  proof stays_right(@agenda, old @cluster, old @failures, @cluster, @failures)
  @agenda.note_all(@cluster.contents[new.id], @cluster, @failures)
  prove every id: ShardId {
    state = @cluster.state_of(id, new.id)
    state is none or state is some(:partial | :complete)
  } by {
    holds_no_work(@cluster, new.id, holdings, id)
  }

  proof no_new_arrivals(old @jobs, old @cluster, @jobs, @cluster)
  cancel_unsafe(edit @jobs, @cluster)
}

// Forgets a machine that's down or has been taken away. Its copies no longer count.
export fn Coordinator.remove_machine(edit self, id: MachineId) fails Problem {
  claim succeeds == (old @cluster).machines.has(id)
  claim if fails { identical(self, old self) }
  claim if succeeds {
    not @cluster.machines.has(id)
      and only_machine_changed(old @cluster, @cluster, id)
      and only_stage_changed(old @cluster.maintenance, @cluster.maintenance, id, none)
      and is_reviewed(old @jobs, @jobs, @cluster)
  }

  claim every shard: ShardId {
    forgets_lost(old @failures, @failures, old @cluster, shard, id)
  }

  claim every shard: ShardId {
    every machine: MachineId {
      failed_drops(shard, machine, @failures)
        == if machine == id { 0 } else { failed_drops(shard, machine, old @failures) }
    }
  }

  held = @cluster.contents.get(id) else fail :unknown_machine
  for shard in held {
    invariant every key: (ShardId, MachineId) {
      is_forgotten = key.1 == id and held.has(key.0) and not _rest.has(key.0)
      @failures.drops.get(key) == if is_forgotten { none } else { (old @failures).drops.get(key) }
    }

    invariant every each: ShardId {
      if _rest.has(each) {
        @failures.steps.get(each) == (old @failures).steps.get(each)
      } else {
        forgets_lost(old @failures, @failures, @cluster, each, id)
      }
    }

    @failures.forget_drops(shard, id)
    if @cluster.shards[shard].state_on(id) == :complete { @failures.forget(shard) }
  }

  @cluster.remove_machine(id)
  proof stays_right(@agenda, old @cluster, old @failures, @cluster, @failures)
  @agenda.file_all(held, @cluster, @failures)
  @agenda.forget_machine(id)

  // This step keeps the proof well within the prover's limits.
  proof no_new_arrivals(old @jobs, old @cluster, @jobs, @cluster)
  cancel_unsafe(edit @jobs, @cluster)
}

export fn Coordinator.set_capacity(edit self, id: MachineId, capacity: Int) fails Problem {
  claim succeeds == (capacity >= 1 and (old @cluster).machines.has(id))
  claim if fails { identical(self, old self) }
  claim if succeeds {
    @cluster.machines.get(id) == Machine { ..(old @cluster).machines[id], capacity }
      and only_machine_changed(old @cluster, @cluster, id)
      and same_replicas(old @cluster, @cluster)
      and is_reviewed(old @jobs, @jobs, @cluster)
  }

  @cluster.set_capacity(id, Positive.of(capacity) else fail :out_of_range)
  proof stays_right(@agenda, old @cluster, old @failures, @cluster, @failures)
  cancel_unsafe(edit @jobs, @cluster)
}

// A machine that's retiring receives nothing, and its copies are moved away.
export fn Coordinator.set_retiring(edit self, id: MachineId, is_retiring: Bool) fails Problem {
  claim succeeds == (old @cluster).machines.has(id)
  claim if fails { identical(self, old self) }
  claim if succeeds {
    @cluster.machines.get(id) == Machine { ..(old @cluster).machines[id], is_retiring }
      and only_machine_changed(old @cluster, @cluster, id)
      and same_replicas(old @cluster, @cluster)
      and is_reviewed(old @jobs, @jobs, @cluster)
  }

  is_repeat = @cluster.machines.get(id)?.is_retiring == is_retiring
  @cluster.set_retiring(id, is_retiring)
  proof stays_right(@agenda, old @cluster, old @failures, @cluster, @failures)
  if not is_repeat { @agenda.file_all(@cluster.contents[id], @cluster, @failures) }
  cancel_unsafe(edit @jobs, @cluster)
}

// Asks to switch a machine off for a while, or ends that. It has to stay on until a plan clears it.
export fn Coordinator.set_maintenance(edit self, id: MachineId, is_asked: Bool) fails Problem {
  spec was = old @cluster.maintenance

  claim succeeds == (old @cluster).machines.has(id)
  claim if fails or is_asked == was.stages.has(id) {
    identical(self, old self)
  } else {
    only_stage_changed(was, @cluster.maintenance, id, if is_asked { :waiting } else { none })
  }

  claim only_maintenance_changed(old self, self)

  if not @cluster.machines.has(id) { fail :unknown_machine }
  if is_asked == @cluster.maintenance.stages.has(id) { return }
  @cluster.set_stage(id, if is_asked { :waiting } else { none })
  prove every job in @jobs { job.is_canceled or job.is_safe(@cluster) } by {
    prove @cluster.maintenance.away_count(@cluster.shards[job.step.shard])
      <= was.away_count(@cluster.shards[job.step.shard])
  }

  proof stays_right(@agenda, old @cluster, old @failures, @cluster, @failures)
  @agenda.file_all(@cluster.contents[id], @cluster, @failures)
}

// The steps, the failures, the machines and the shards are all as they were.
pub spec fn only_maintenance_changed(was: Coordinator, now: Coordinator) -> Bool {
  now.settings == was.settings
    and now.jobs == was.jobs
    and identical(now.failures, was.failures)
    and identical(now.cluster.machines, was.cluster.machines)
    and identical(now.cluster.shards, was.cluster.shards)
}

// Reports a copy that was made, damaged or lost other than by a step.
export fn Coordinator.report_copy(edit self, machine: MachineId, holding: Holding) fails Problem {
  spec was = old @cluster

  claim succeeds
    == (was.machines.has(machine)
      and was.shards.has(holding.shard)
      and (every job in old @jobs {
        job.step.shard != holding.shard or job.step.machine != machine
      })
      and if was.state_of(holding.shard, machine) is none and holding.condition != :missing {
        was.can_count(machine, was.shards[holding.shard].size)
      })

  claim if fails { identical(self, old self) }
  claim if succeeds {
    is_as_found(@cluster.state_of(holding.shard, machine), holding.condition)
      and only_replica_changed(was, @cluster, holding.shard, machine)
      and is_reviewed(old @jobs, @jobs, @cluster)
  }

  claim every id: ShardId {
    if succeeds and id == holding.shard and holding.condition != :complete {
      forgets_lost(old @failures, @failures, was, id, machine)
    } else {
      @failures.steps.get(id) == (old @failures).steps.get(id)
    }
  }

  claim every id: ShardId {
    every other: MachineId {
      is_reported = succeeds and id == holding.shard and other == machine
      failed_drops(id, other, @failures)
        == if is_reported { 0 } else { failed_drops(id, other, old @failures) }
    }
  }

  if @is_working_on(holding.shard, machine) { fail :step_running }
  was_complete = @cluster.shards.get(holding.shard)?.state_on(machine) == :complete
  @cluster.set_holding(machine, holding)
  if was_complete and holding.condition != :complete { @failures.forget(holding.shard) }
  @failures.forget_drops(holding.shard, machine)
  proof stays_right(@agenda, old @cluster, old @failures, @cluster, @failures)
  @agenda.note(holding.shard, @cluster, @failures)

  // This step keeps the proof well within the prover's limits.
  proof no_new_arrivals(old @jobs, old @cluster, @jobs, @cluster)
  cancel_unsafe(edit @jobs, @cluster)
}

// Records how far a copy has come. It takes its full space regardless, and ends only by `finish`.
export fn Coordinator.report_progress(edit self, id: StepId, bytes_copied: Int) fails Problem {
  claim succeeds == (bytes_copied >= 0 and (old @jobs).any(job => job.id == id))
  claim if fails { identical(self, old self) }
  claim if succeeds {
    identical(@cluster, old @cluster)
      and @jobs.size == old @jobs.size
      and every i, job in old @jobs {
        @jobs[i] == if job.id == id { Job { ..job, bytes_copied } } else { job }
      }
  }

  at = @jobs.find_where(job => job.id == id) else fail :unknown_step
  if bytes_copied < 0 { fail :out_of_range }
  @jobs[at].bytes_copied = bytes_copied
}

// Reports how a step ended. The controller has to report this once for every step.
export fn Coordinator.finish(edit self, id: StepId, outcome: Outcome) fails Problem {
  claim succeeds == (old @jobs).any(job => job.id == id)
  claim if fails { identical(self, old self) }
  claim every i, job in old @jobs {
    if job.id == id {
      is_reviewed((old @jobs).without(i), @jobs, @cluster)
        and counts_outcome(old @failures, @failures, job, outcome)
        and counts_drop(old @failures, @failures, job, outcome)
        and only_replica_changed(old @cluster, @cluster, job.step.shard, job.step.machine)
        and if @cluster.machines.has(job.step.machine) {
          is_as_left(@cluster.state_of(job.step.shard, job.step.machine), job, outcome)
        }
    }
  }

  at = @jobs.find_where(job => job.id == id) else fail :unknown_step
  job = @jobs.remove(at)
  @traffic.add(job.step, -1)

  @failures.note(job, outcome)

  // This step keeps the proof well within the prover's limits.
  prove counts_outcome(old @failures, @failures, job, outcome)

  // If its machine is down, its replica was forgotten then.
  if @cluster.machines.has(job.step.machine) {
    @cluster.set_state(job.step.shard, job.step.machine, job.state_after(outcome))
  }

  proof stays_right(@agenda, old @cluster, old @failures, @cluster, @failures)
  @agenda.file(job.step.shard, @cluster, @failures)
  prove every other in old @jobs { other == job or @jobs.has(other) }
  prove every other in @jobs { (old @jobs).has(other) }
  proof no_new_arrivals(old @jobs, old @cluster, @jobs, @cluster)
  cancel_unsafe(edit @jobs, @cluster)
}

// Forgets every failure, so that each shard and each drop may be tried again.
export fn Coordinator.retry_failed(edit self) {
  claim @failures.steps.is_empty() and @failures.drops.is_empty()
  claim identical(self, Coordinator { ..old self, failures: @failures, agenda: @agenda })

  failed = replace(edit @failures, Failures {}).shards()
  proof stays_right(@agenda, old @cluster, old @failures, @cluster, @failures)
  @agenda.file_all(failed, @cluster, @failures)
}

// A report ends with this if it can undo the reason that a step was ordered for.
fn cancel_unsafe(edit jobs: List<Job>, cluster: Cluster) {
  proved require every job in jobs { is_booked(job, cluster) }
  proved require is_attended(jobs, cluster) and arrivals_are_apart(jobs, cluster)
  claim is_reviewed(old jobs, jobs, cluster)
  claim every job in jobs { job.is_canceled or job.is_safe(cluster) }
  claim is_attended(jobs, cluster) and arrivals_are_apart(jobs, cluster)

  prove every job in jobs { job.is_safe(cluster) == does_no_harm(job, cluster) } by {
    safe_is_harmless(job, cluster)
  }

  for edit job in jobs {
    if not job.is_safe(cluster) { job.is_canceled = true }

    // A cancel may come too late, and the source may be gone or mended by the time the copy ends.
    if job.step.has_damaged_source(cluster) { job.has_read_damage = true }
  }
}

// Nothing has happened but that steps were ordered, each from the state that its replica was in.
pub spec fn only_ordered(was: Coordinator, now: Coordinator) -> Bool {
  now.settings == was.settings
    and identical(now.failures, was.failures)
    and identical(now.cluster.maintenance, was.cluster.maintenance)
    and was.jobs.is_prefix_of(now.jobs)
    and (now.jobs.size > was.jobs.size or identical(now.cluster, was.cluster))
    and same_shards(was.cluster, now.cluster)
    and same_machines(was.cluster, now.cluster)
    and (every i in was.jobs.size..now.jobs.size {
      job = now.jobs[i]
      not job.is_canceled
        and not waits_for_maintenance(job, was.cluster)
        and job.previous == was.cluster.state_of(job.step.shard, job.step.machine)
        and if job.step.action is :copy_from(_) {
          not has_hit_failure_limit(job.step.shard, was.failures)
        }
    })
    and every id: ShardId {
      every machine: MachineId {
        now.cluster.state_of(id, machine) == was.cluster.state_of(id, machine)
          or any i in was.jobs.size..now.jobs.size {
            now.jobs[i].step.shard == id and now.jobs[i].step.machine == machine
          }
      }
    }
    and (every id, shard in was.cluster.shards {
      now.cluster.shards[id].is_short() == shard.is_short()
        and (now.cluster.shards[id] == shard
          or any i in was.jobs.size..now.jobs.size { now.jobs[i].step.shard == id })
        and (now.cluster.shards[id].pair == shard.pair
          or (not shard.is_short()
            and any i in was.jobs.size..now.jobs.size { now.jobs[i].step.action is :copy_from(_) }))
    })
    and every id, machine in was.cluster.machines {
      now.cluster.machines[id].used == machine.used
        or (now.cluster.machines[id].used > machine.used and any i in was.jobs.size..now.jobs.size {
          now.jobs[i].step.action is :copy_from(_) and now.jobs[i].step.machine == id
        })
    }
}

pub proof fn still_only_ordered(first: Coordinator, was: Coordinator, now: Coordinator) {
  about only_ordered(first, was), only_ordered(was, now)
  claim if only_ordered(first, was) and only_ordered(was, now) { only_ordered(first, now) }
}

// Orders a step if it's safe and within the limits, and says whether it did.
pub fn Coordinator.start(edit self, step: Step) -> Bool {
  claim result or identical(self, old self)
  claim result == (old self).can_start(step)
  claim only_ordered(old self, self)
  claim if result { @jobs.size == old @jobs.size + 1 }
  claim if result {
    @cluster.is_update_of(old @cluster, step.shard, step.machine, state_during(step.action))
  }

  claim if result {
    @jobs.last() is some(job)
      and Int(job.id) == old @next_id
      and job.step == step
      and job.previous == (old @cluster).shards[step.shard].state_on(step.machine)
      and not job.is_canceled
  }

  claim if result { only_replaces(step, old @cluster, @cluster) }

  // Whatever the step is, it takes no shard below what it requires, or further below.
  claim every id, shard in (old @cluster).shards {
    @cluster.shards.has(id)
      and @cluster.shards[id].complete_count() >= min(shard.complete_count(), shard.required)
  }

  if not @can_start(step) { return false }

  spec was = @cluster
  previous = @cluster.shards[step.shard].state_on(step.machine)
  @cluster.set_state(step.shard, step.machine, state_during(step.action))
  proof stays_right(@agenda, old @cluster, old @failures, @cluster, @failures)
  @agenda.file(step.shard, @cluster, @failures)
  prove every job in @jobs { job.is_canceled or job.is_safe(@cluster) } by {
    stays_safe(was, @cluster, step, job)
  }

  ordered = Job { id: StepId(@next_id), step, previous }
  proof starts_safe(was, @cluster, ordered)

  // These steps keep the proof well within the prover's limits.
  proof arrives_apart(@jobs, was, @cluster, ordered)
  proof stays_attended(@jobs, was, @cluster, ordered)
  proof only_copies_take_room(was, @cluster, step)
  proof only_copies_pair(was, @cluster, step)
  @jobs.push(ordered)
  @traffic.add(step, 1)
  @next_id += 1
  true
}

// Brings the backlog up to date, as it has to be before it's searched.
pub fn Coordinator.catch_up(edit self) {
  claim only_agenda_changed(old self, self) and @agenda.pending.is_empty()

  @agenda.catch_up(@cluster, @failures)
}

// Notes that a plan had to pass over a shard of the backlog. This only makes later plans quicker.
pub fn Coordinator.set_aside(edit self, id: ShardId, awaits_source: Bool) {
  claim only_agenda_changed(old self, self)

  @agenda.set_aside(id, awaits_source, @cluster, @failures)
}

// Notes the machines that have room, for the calls of `pick_to_move` that follow.
pub fn Coordinator.see_receivers(edit self, receivers: [Host]) {
  claim only_agenda_changed(old self, self)

  @agenda.stocks.see_receivers(receivers)
}

// The donor's shard that's best moved to one of the `emptier` machines, which stays below the
// ceiling.
pub fn Coordinator.pick_to_move(
  edit self,
  donor: MachineId,
  ceiling: i128,
  emptier: [Host],
) -> ShardId? {
  claim only_agenda_changed(old self, self)
  claim if result is some(id) { @cluster.shards.has(id) and @cluster.shards[id].is_exact() }

  @agenda.stocks.pick(donor, ceiling, emptier, @cluster, @failures)
}

pub spec fn only_agenda_changed(was: Coordinator, now: Coordinator) -> Bool {
  now.settings == was.settings
    and identical(now.jobs, was.jobs)
    and identical(now.failures, was.failures)
    and identical(now.cluster, was.cluster)
}

// Lets a waiting machine be switched off if that's safe, and says whether it did.
pub fn Coordinator.clear(edit self, machine: MachineId) -> Bool {
  spec was = old @cluster

  claim result
    == (was.maintenance.stages.get(machine) == :waiting and is_spared(machine, old @jobs, was))
  claim result or only_agenda_changed(old self, self)
  claim if result {
    only_stage_changed(was.maintenance, @cluster.maintenance, machine, :away)
  }

  claim only_maintenance_changed(old self, self)

  if @cluster.maintenance.stages.get(machine) != :waiting { return false }
  if @jobs.any(job => job.step.machine == machine or job.step.is_copy_on(machine)) { return false }
  proof holds_its_contents(machine, @cluster)
  if @cluster.find_dependent(machine, @agenda.held_at.get(machine) else 0) is some(at) {
    @agenda.held_at[machine] = at
    return false
  }

  // Its shards already had to stay as they are, so their places on the agenda don't change.
  @cluster.set_stage(machine, :away)
  proof stays_right(@agenda, old @cluster, old @failures, @cluster, @failures)
  prove every id in @cluster.contents[machine] {
    @agenda.is_right_for(id, @cluster, @failures)
  } by {
    stays_right_if_cleared(id, @agenda, was, @cluster, @failures, machine)
  }

  true
}

pub fn Coordinator.can_start(self, step: Step) -> Bool {
  @is_ready_for(step) and step.is_allowed(@cluster)
}

pub fn Coordinator.has_free_slot(self) -> Bool { @jobs.size < @settings.max_steps }

// The number of copies that a machine is sending or receiving.
pub fn Coordinator.copies_on(self, machine: MachineId) -> Int {
  claim result == @jobs.count(job => job.step.is_copy_on(machine))

  @traffic.count(machine)
}

pub fn Coordinator.is_busy(self, machine: MachineId) -> Bool {
  @copies_on(machine) >= @settings.max_copies_per_machine
}

// Whether the running steps leave room for this one, and neither its shard's failures nor
// maintenance rule it out.
fn Coordinator.is_ready_for(self, step: Step) -> Bool {
  if not @has_free_slot() or @is_working_on(step.shard, step.machine) { return false }
  match step.action {
    :copy_from(source) => not @is_busy(source)
      and not @is_busy(step.machine)
      and not @failures.is_at_failure_limit(step.shard)
      and not step.is_barred_move(@cluster)
    :promote => true
    :drop => not @is_reading(step.shard, step.machine)
      and not @failures.is_undroppable(step.shard, step.machine)
  }
}

fn Coordinator.is_working_on(self, shard: ShardId, machine: MachineId) -> Bool {
  @jobs.any(job => job.step.shard == shard and job.step.machine == machine)
}

fn Coordinator.is_reading(self, shard: ShardId, machine: MachineId) -> Bool {
  @jobs.any(job => job.step.shard == shard and job.step.action == :copy_from(machine))
}

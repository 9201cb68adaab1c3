// Takes the controller's reports, and cancels the steps that each one makes unsafe.

part of coordinator

// Adds a shard, or changes its size or how many complete copies it requires.
export fn Coordinator.set_shard(edit self, id: ShardId, size: Int, required: Int) fails Problem {
  spec was = old @cluster

  claim succeeds
    == (size >= 0
      and required >= 1
      and if was.shards.has(id) {
        every replica in was.shards[id].replicas {
          was.can_count(replica.machine, size - was.shards[id].size)
        }
      })

  claim if fails { identical(self, old self) }
  claim if succeeds {
    @cluster.shards.has(id)
      and @cluster.shards[id].size == size
      and @cluster.shards[id].required == required
      and only_shard_changed(was, @cluster, id)
      and is_reviewed(old @jobs, @jobs, @cluster)
  }

  bytes = ByteCount.of(size) else fail :out_of_range
  count = Positive.of(required) else fail :out_of_range
  @cluster.set_shard(id, bytes, count)
  proof stays_right(@agenda, old @cluster, old @failures, @cluster, @failures)
  refile(edit @agenda, edit @stocks, [id], @cluster, @failures)
  cancel_unsafe(edit @jobs, @cluster)
}

// Forgets a shard whose copies the controller has deleted. Its id may then be used for a new one.
export fn Coordinator.remove_shard(edit self, id: ShardId) fails Problem {
  claim succeeds
    == ((old @cluster).shards.has(id) and every job in old @jobs { job.step.shard != id })
  claim if fails { identical(self, old self) }
  claim if succeeds {
    only_shard_removed(old @cluster, @cluster, id) and not @donors.has(id)
  }

  claim @jobs == old @jobs
  claim every other: ShardId {
    other == id or @failures.steps.get(other) == (old @failures).steps.get(other)
  }

  claim every other: ShardId {
    every machine: MachineId {
      failed_drops(other, machine, @failures)
        == if succeeds and other == id { 0 } else { failed_drops(other, machine, old @failures) }
    }
  }

  // A step could still fill the room that this frees, or change a new shard with the same id.
  if @jobs.any(job => job.step.shard == id) { fail :step_running }

  shard = @cluster.shards.get(id) else fail :unknown_shard
  @failures.forget_all(id, shard)

  // The other shards only gain room, so no step has to be canceled.
  @cluster.remove_shard(id)
  @donors.swap_remove(id)
  proof stays_right(@agenda, old @cluster, old @failures, @cluster, @failures)
  refile(edit @agenda, edit @stocks, [id], @cluster, @failures)
  prove every other, machine in @cluster.machines {
    machine.used <= (old @cluster).machines[other].used
  }

  prove every job in @jobs {
    @cluster.shards.get(job.step.shard) == (old @cluster).shards.get(job.step.shard)
  }
}

pub data NewMachine {
  id: MachineId,
  rack: RackId,
  capacity: Int,
  is_retiring: Bool = false,
  is_away: Bool = false,  // It's already switched off for maintenance.
}

// Adds a machine that's new or has come back up, along with the copies that it holds.
export fn Coordinator.add_machine(edit self, new: NewMachine, holdings: [Holding]) fails Problem {
  claim succeeds
    == (new.capacity >= 1
      and (old @cluster).can_add(new.id, holdings)
      and every job in old @jobs { job.step.machine != new.id })
  claim if fails { identical(self, old self) }
  claim if succeeds {
    @cluster.machines.get(new.id) is some(added)
      and added.rack == new.rack
      and added.capacity == new.capacity
      and added.is_retiring == new.is_retiring
      and holds_just(@cluster, new.id, holdings)
      and only_machine_changed(old @cluster, @cluster, new.id)
      and is_reviewed(old @jobs, @jobs, @cluster)
  }

  claim if succeeds {
    only_stage_changed(
      old @cluster.maintenance,
      @cluster.maintenance,
      new.id,
      if new.is_away { :away } else { none },
    )
  }

  capacity = Positive.of(new.capacity) else fail :out_of_range
  if @cluster.machines.has(new.id) { fail :machine_exists }

  // A step from before the machine went down could still change what it holds.
  if @jobs.any(job => job.step.machine == new.id) { fail :step_running }

  machine = Machine { rack: new.rack, capacity, is_retiring: new.is_retiring }
  @cluster.add_machine(new.id, machine, holdings, new.is_away)
  proof stays_right(@agenda, old @cluster, old @failures, @cluster, @failures)

  // The machines with its shards' other copies may be about to be added.
  refile_lazily(edit @agenda, edit @stocks, @cluster.contents[new.id].keys(), @cluster, @failures)
  prove every id: ShardId {
    state = @cluster.state_of(id, new.id)
    state is none or state is some(:partial | :complete)
  } by {
    holds_no_work(@cluster, new.id, holdings, id)
  }

  proof no_new_arrivals(old @jobs, old @cluster, @jobs, @cluster)
  cancel_unsafe(edit @jobs, @cluster)
}

// Forgets a machine that's down or has been taken away. Its copies no longer count.
export fn Coordinator.remove_machine(edit self, id: MachineId) fails Problem {
  claim succeeds == (old @cluster).machines.has(id)
  claim if fails { identical(self, old self) }
  claim if succeeds {
    not @cluster.machines.has(id)
      and only_machine_changed(old @cluster, @cluster, id)
      and only_stage_changed(old @cluster.maintenance, @cluster.maintenance, id, none)
      and is_reviewed(old @jobs, @jobs, @cluster)
  }

  claim every shard: ShardId {
    forgets_lost(old @failures, @failures, old @cluster, shard, id)
  }

  claim every shard: ShardId {
    every machine: MachineId {
      failed_drops(shard, machine, @failures)
        == if machine == id { 0 } else { failed_drops(shard, machine, old @failures) }
    }
  }

  held = @cluster.contents.get(id) else fail :unknown_machine
  for shard in held {
    invariant every key: (ShardId, MachineId) {
      is_forgotten = key.1 == id and held.has(key.0) and not _rest.has(key.0)
      @failures.drops.get(key) == if is_forgotten { none } else { (old @failures).drops.get(key) }
    }

    invariant every each: ShardId {
      if _rest.has(each) {
        @failures.steps.get(each) == (old @failures).steps.get(each)
      } else {
        forgets_lost(old @failures, @failures, @cluster, each, id)
      }
    }

    @failures.forget_drops(shard, id)
    if @cluster.shards[shard].state_on(id) == :complete { @failures.forget(shard) }
  }

  @cluster.remove_machine(id)
  proof stays_right(@agenda, old @cluster, old @failures, @cluster, @failures)
  refile(edit @agenda, edit @stocks, held.keys(), @cluster, @failures)
  @stocks.forget(id)
  @held_at.swap_remove(id)

  // This step keeps the proof well within the prover's limits.
  proof no_new_arrivals(old @jobs, old @cluster, @jobs, @cluster)
  cancel_unsafe(edit @jobs, @cluster)
}

export fn Coordinator.set_capacity(edit self, id: MachineId, capacity: Int) fails Problem {
  claim succeeds == (capacity >= 1 and (old @cluster).machines.has(id))
  claim if fails { identical(self, old self) }
  claim if succeeds {
    @cluster.machines.get(id) == Machine { ..(old @cluster).machines[id], capacity }
      and only_machine_changed(old @cluster, @cluster, id)
      and same_replicas(old @cluster, @cluster)
      and is_reviewed(old @jobs, @jobs, @cluster)
  }

  @cluster.set_capacity(id, Positive.of(capacity) else fail :out_of_range)

  // No shard is filed by its machines' capacities.
  proof stays_right(@agenda, old @cluster, old @failures, @cluster, @failures)
  cancel_unsafe(edit @jobs, @cluster)
}

// A machine that's retiring receives nothing, and its copies are moved away.
export fn Coordinator.set_retiring(edit self, id: MachineId, is_retiring: Bool) fails Problem {
  claim succeeds == (old @cluster).machines.has(id)
  claim if fails { identical(self, old self) }
  claim if succeeds {
    @cluster.machines.get(id) == Machine { ..(old @cluster).machines[id], is_retiring }
      and only_machine_changed(old @cluster, @cluster, id)
      and same_replicas(old @cluster, @cluster)
      and is_reviewed(old @jobs, @jobs, @cluster)
  }

  is_repeat = @cluster.machines.get(id)?.is_retiring == is_retiring
  @cluster.set_retiring(id, is_retiring)
  proof stays_right(@agenda, old @cluster, old @failures, @cluster, @failures)
  if not is_repeat {
    refile(edit @agenda, edit @stocks, @cluster.contents[id].keys(), @cluster, @failures)
  }

  cancel_unsafe(edit @jobs, @cluster)
}

// Asks to switch a machine off for a while, or ends that. It has to stay on until a plan clears it.
export fn Coordinator.set_maintenance(edit self, id: MachineId, is_asked: Bool) fails Problem {
  spec was = old @cluster.maintenance

  claim succeeds == (old @cluster).machines.has(id)
  claim if fails or is_asked == was.stages.has(id) {
    identical(self, old self)
  } else {
    only_stage_changed(was, @cluster.maintenance, id, if is_asked { :waiting } else { none })
  }

  claim only_maintenance_changed(old self, self)

  if not @cluster.machines.has(id) { fail :unknown_machine }
  if is_asked == @cluster.maintenance.stages.has(id) { return }
  @cluster.set_stage(id, if is_asked { :waiting } else { none })
  prove every job in @jobs { job.is_canceled or job.is_safe(@cluster) } by {
    prove @cluster.maintenance.away_count(@cluster.shards[job.step.shard])
      <= was.away_count(@cluster.shards[job.step.shard])
  }

  proof stays_right(@agenda, old @cluster, old @failures, @cluster, @failures)
  refile(edit @agenda, edit @stocks, @cluster.contents[id].keys(), @cluster, @failures)
}

// Reports a copy that was made, damaged or lost other than by a step.
export fn Coordinator.report_copy(edit self, machine: MachineId, holding: Holding) fails Problem {
  spec was = old @cluster

  claim succeeds
    == (was.machines.has(machine)
      and was.shards.has(holding.shard)
      and (every job in old @jobs {
        job.step.shard != holding.shard or job.step.machine != machine
      })
      and if was.state_of(holding.shard, machine) is none and holding.condition != :missing {
        was.can_count(machine, was.shards[holding.shard].size)
      })

  claim if fails { identical(self, old self) }
  claim if succeeds {
    is_as_found(@cluster.state_of(holding.shard, machine), holding.condition)
      and only_replica_changed(was, @cluster, holding.shard, machine)
      and is_reviewed(old @jobs, @jobs, @cluster)
  }

  claim every id: ShardId {
    if succeeds and id == holding.shard and holding.condition != :complete {
      forgets_lost(old @failures, @failures, was, id, machine)
    } else {
      @failures.steps.get(id) == (old @failures).steps.get(id)
    }
  }

  claim every id: ShardId {
    every other: MachineId {
      is_reported = succeeds and id == holding.shard and other == machine
      failed_drops(id, other, @failures)
        == if is_reported { 0 } else { failed_drops(id, other, old @failures) }
    }
  }

  if @is_working_on(holding.shard, machine) { fail :step_running }
  was_complete = @cluster.shards.get(holding.shard)?.state_on(machine) == :complete
  @cluster.set_holding(machine, holding)
  if was_complete and holding.condition != :complete { @failures.forget(holding.shard) }
  @failures.forget_drops(holding.shard, machine)
  proof stays_right(@agenda, old @cluster, old @failures, @cluster, @failures)

  // The shard's other copies may be about to be reported.
  refile_lazily(edit @agenda, edit @stocks, [holding.shard], @cluster, @failures)

  // This step keeps the proof well within the prover's limits.
  proof no_new_arrivals(old @jobs, old @cluster, @jobs, @cluster)
  cancel_unsafe(edit @jobs, @cluster)
}

// Records how far a copy has come. It takes its full space regardless, and ends only by `finish`.
export fn Coordinator.report_progress(edit self, id: StepId, bytes_copied: Int) fails Problem {
  claim succeeds == (bytes_copied >= 0 and (old @jobs).any(job => job.id == id))
  claim if fails { identical(self, old self) }
  claim if succeeds {
    identical(@cluster, old @cluster)
      and @jobs.size == old @jobs.size
      and every i, job in old @jobs {
        @jobs[i] == if job.id == id { Job { ..job, bytes_copied } } else { job }
      }
  }

  at = @jobs.find_where(job => job.id == id) else fail :unknown_step
  if bytes_copied < 0 { fail :out_of_range }
  @jobs[at].bytes_copied = bytes_copied
}

// Reports how a step ended. The controller has to report this once for every step.
export fn Coordinator.finish(edit self, id: StepId, outcome: Outcome) fails Problem {
  claim succeeds == (old @jobs).any(job => job.id == id)
  claim if fails { identical(self, old self) }
  claim every i, job in old @jobs {
    if job.id == id {
      is_reviewed((old @jobs).without(i), @jobs, @cluster)
        and counts_outcome(old @failures, @failures, job, outcome)
        and counts_drop(old @failures, @failures, job, outcome)
        and only_replica_changed(old @cluster, @cluster, job.step.shard, job.step.machine)
        and if @cluster.machines.has(job.step.machine) {
          is_as_left(@cluster.state_of(job.step.shard, job.step.machine), job, outcome)
        }
    }
  }

  at = @jobs.find_where(job => job.id == id) else fail :unknown_step
  job = @jobs.remove(at)
  @traffic.add(job.step, -1)

  @failures.note(job, outcome)

  // This step keeps the proof well within the prover's limits.
  prove counts_outcome(old @failures, @failures, job, outcome)

  // If its machine is down, its replica was forgotten then.
  if @cluster.machines.has(job.step.machine) {
    @cluster.set_state(job.step.shard, job.step.machine, job.state_after(outcome))
  }

  proof stays_right(@agenda, old @cluster, old @failures, @cluster, @failures)
  refile(edit @agenda, edit @stocks, [job.step.shard], @cluster, @failures)
  prove every other in old @jobs { other == job or @jobs.has(other) }
  prove every other in @jobs { (old @jobs).has(other) }
  proof no_new_arrivals(old @jobs, old @cluster, @jobs, @cluster)
  cancel_unsafe(edit @jobs, @cluster)
}

// Forgets every failure, so that each shard and each drop may be tried again.
export fn Coordinator.retry_failed(edit self) {
  claim @failures.steps.is_empty() and @failures.drops.is_empty()
  claim identical(self, Coordinator {
    ..old self,
    failures: @failures,
    agenda: @agenda,
    stocks: @stocks,
  })

  failed = replace(edit @failures, Failures {}).shards()
  proof stays_right(@agenda, old @cluster, old @failures, @cluster, @failures)
  refile(edit @agenda, edit @stocks, failed.keys(), @cluster, @failures)
}

// A report ends with this if it can undo the reason that a step was ordered for.
fn cancel_unsafe(edit jobs: List<Job>, cluster: Cluster) {
  proved require every job in jobs { is_booked(job, cluster) }
  proved require is_attended(jobs, cluster) and arrivals_are_apart(jobs, cluster)
  claim is_reviewed(old jobs, jobs, cluster)
  claim every job in jobs { job.is_canceled or job.is_safe(cluster) }
  claim is_attended(jobs, cluster) and arrivals_are_apart(jobs, cluster)

  prove every job in jobs { job.is_safe(cluster) == does_no_harm(job, cluster) } by {
    safe_is_harmless(job, cluster)
  }

  for edit job in jobs {
    if not job.is_safe(cluster) { job.is_canceled = true }

    // A cancel may come too late, and the source may be gone or mended by the time the copy ends.
    if job.step.has_damaged_source(cluster) { job.has_read_damage = true }
  }
}

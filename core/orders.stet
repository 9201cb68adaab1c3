// Orders steps and clears machines. The planner has no other way to change the books, so the safety
// rules hold whatever it proposes.

part of coordinator

// Orders a step if it's safe and within the limits, and says whether it did.
pub fn Coordinator.start(edit self, step: Step) -> Bool {
  claim result or identical(self, old self)
  claim result == (old self).can_start(step)
  claim only_ordered(old self, self)
  claim if result { @jobs.size == old @jobs.size + 1 }
  claim if result {
    @cluster.is_update_of(old @cluster, step.shard, step.machine, state_during(step.action))
  }

  claim if result {
    @jobs.last() is some(job)
      and Int(job.id) == old @next_id
      and job.step == step
      and job.previous == (old @cluster).shards[step.shard].state_on(step.machine)
      and not job.is_canceled
  }

  claim if result { only_replaces(step, old @cluster, @cluster) }

  // Whatever the step is, it takes no shard below what it requires, or further below.
  claim every id, shard in (old @cluster).shards {
    @cluster.shards.has(id)
      and @cluster.shards[id].complete_count() >= min(shard.complete_count(), shard.required)
  }

  if not @can_start(step) { return false }

  spec was = @cluster
  previous = @cluster.shards[step.shard].state_on(step.machine)
  @cluster.set_state(step.shard, step.machine, state_during(step.action))
  proof stays_right(@agenda, old @cluster, old @failures, @cluster, @failures)
  refile(edit @agenda, edit @stocks, [step.shard], @cluster, @failures)
  prove every job in @jobs { job.is_canceled or job.is_safe(@cluster) } by {
    stays_safe(was, @cluster, step, job)
  }

  ordered = Job { id: StepId(@next_id), step, previous }
  proof starts_safe(was, @cluster, ordered)

  // These steps keep the proof well within the prover's limits.
  proof arrives_apart(@jobs, was, @cluster, ordered)
  proof stays_attended(@jobs, was, @cluster, ordered)
  proof only_copies_take_room(was, @cluster, step)
  proof only_copies_pair(was, @cluster, step)
  @jobs.push(ordered)
  @traffic.add(step, 1)
  @next_id += 1
  true
}

// `held_at` has the position, in the machine's contents, of a shard that can't do without it.
pub type Clearing = cleared | held_at(Size) | refused

// Lets a waiting machine be switched off if that's safe. Every one of its shards is checked,
// whichever position that starts from.
pub fn Coordinator.clear(edit self, machine: MachineId, start: Size) -> Clearing {
  spec was = old @cluster

  claim (result == :cleared)
    == (was.maintenance.stages.get(machine) == :waiting and is_spared(machine, old @jobs, was))
  claim result == :cleared or identical(self, old self)
  claim if result == :cleared {
    only_stage_changed(was.maintenance, @cluster.maintenance, machine, :away)
  }

  claim only_maintenance_changed(old self, self)

  if @cluster.maintenance.stages.get(machine) != :waiting { return :refused }
  if @jobs.any(job => job.step.machine == machine or job.step.is_copy_on(machine)) {
    return :refused
  }

  proof holds_its_contents(machine, @cluster)
  if @cluster.find_dependent(machine, start) is some(at) { return :held_at(at) }

  // Its shards already had to stay as they are, so their places on the agenda don't change.
  @cluster.set_stage(machine, :away)
  proof stays_right(@agenda, old @cluster, old @failures, @cluster, @failures)
  prove every id in @cluster.contents[machine] {
    @agenda.is_right_for(id, @cluster, @failures)
  } by {
    stays_right_if_cleared(id, @agenda, was, @cluster, @failures, machine)
  }

  :cleared
}

pub fn Coordinator.can_start(self, step: Step) -> Bool {
  @is_ready_for(step) and step.is_allowed(@cluster)
}

pub fn Coordinator.has_free_slot(self) -> Bool { @jobs.size < @settings.max_steps }

// The number of copies that a machine is sending or receiving.
pub fn Coordinator.copies_on(self, machine: MachineId) -> Int {
  claim result == @jobs.count(job => job.step.is_copy_on(machine))

  @traffic.count(machine)
}

pub fn Coordinator.is_busy(self, machine: MachineId) -> Bool {
  @copies_on(machine) >= @settings.max_copies_per_machine
}

// Whether the running steps leave room for this one, and neither its shard's failures nor
// maintenance rule it out.
fn Coordinator.is_ready_for(self, step: Step) -> Bool {
  if not @has_free_slot() or @is_working_on(step.shard, step.machine) { return false }
  match step.action {
    :copy_from(source) => not @is_busy(source)
      and not @is_busy(step.machine)
      and not @failures.is_at_failure_limit(step.shard)
      and not step.is_barred_move(@cluster)
    :promote => true
    :drop => not @is_reading(step.shard, step.machine)
      and not @failures.is_undroppable(step.shard, step.machine)
  }
}

fn Coordinator.is_working_on(self, shard: ShardId, machine: MachineId) -> Bool {
  @jobs.any(job => job.step.shard == shard and job.step.machine == machine)
}

fn Coordinator.is_reading(self, shard: ShardId, machine: MachineId) -> Bool {
  @jobs.any(job => job.step.shard == shard and job.step.action == :copy_from(machine))
}

// Nothing has happened but that steps were ordered, each from the state that its replica was in.
pub spec fn only_ordered(was: Coordinator, now: Coordinator) -> Bool {
  now.settings == was.settings
    and identical(now.failures, was.failures)
    and identical(now.cluster.maintenance, was.cluster.maintenance)
    and was.jobs.is_prefix_of(now.jobs)
    and (now.jobs.size > was.jobs.size or identical(now.cluster, was.cluster))
    and same_shards(was.cluster, now.cluster)
    and same_machines(was.cluster, now.cluster)
    and (every i in was.jobs.size..now.jobs.size {
      job = now.jobs[i]
      not job.is_canceled
        and not waits_for_maintenance(job, was.cluster)
        and job.previous == was.cluster.state_of(job.step.shard, job.step.machine)
        and if job.step.action is :copy_from(_) {
          not has_hit_failure_limit(job.step.shard, was.failures)
        }
    })
    and every id: ShardId {
      every machine: MachineId {
        now.cluster.state_of(id, machine) == was.cluster.state_of(id, machine)
          or any i in was.jobs.size..now.jobs.size {
            now.jobs[i].step.shard == id and now.jobs[i].step.machine == machine
          }
      }
    }
    and (every id, shard in was.cluster.shards {
      now.cluster.shards[id].is_short() == shard.is_short()
        and (now.cluster.shards[id] == shard
          or any i in was.jobs.size..now.jobs.size { now.jobs[i].step.shard == id })
        and (now.cluster.shards[id].pair == shard.pair
          or (not shard.is_short()
            and any i in was.jobs.size..now.jobs.size { now.jobs[i].step.action is :copy_from(_) }))
    })
    and every id, machine in was.cluster.machines {
      now.cluster.machines[id].used == machine.used
        or (now.cluster.machines[id].used > machine.used and any i in was.jobs.size..now.jobs.size {
          now.jobs[i].step.action is :copy_from(_) and now.jobs[i].step.machine == id
        })
    }
}

pub proof fn still_only_ordered(first: Coordinator, was: Coordinator, now: Coordinator) {
  about only_ordered(first, was), only_ordered(was, now)
  claim if only_ordered(first, was) and only_ordered(was, now) { only_ordered(first, now) }
}

// The instructions that the controller carries out, and the rules for when each one is safe.

import ./cluster { Cluster }
import ./maintenance { Maintenance, no_more_away }
import ./shard { MachineId, Pair, ReplicaState, ShardId, each_has_its_state, is_only_one_in }

pub type StepId = distinct Int
pub type Action = copy_from(MachineId) | promote | drop

// `machine` is the one that receives, promotes or drops the copy.
pub data Step { action: Action, shard: ShardId, machine: MachineId }

// A step that's `skipped` has touched nothing. One that `failed` may have been partly carried out.
pub type Outcome = done | failed | skipped

// A step that has been ordered, and whose outcome hasn't been reported.
pub data Job {
  id: StepId,
  step: Step,
  previous: ReplicaState?,  // What the machine had of the shard when the step was ordered.
  bytes_copied: Int = 0,
  is_canceled: Bool = false,      // It's no longer safe, and the controller has to stop it.
  has_read_damage: Bool = false,  // It's a copy, and its source was found damaged while it ran.
}

pub table state_during(action: Action) -> ReplicaState {
  :copy_from(_) => :copying
  :promote      => :promoting
  :drop         => :dropping
}

// What the machine has of the shard once the step has ended.
pub fn Job.state_after(self, outcome: Outcome) -> ReplicaState? {
  match (outcome, @step.action) {
    (:done, :copy_from(_)) => if @has_read_damage { :partial } else { :copied }
    (:done, :promote) => :complete
    (:done, :drop) => none
    (:failed, _) => :partial
    (:skipped, _) => @previous
  }
}

// Whether this is a copy that's sent or received by the machine.
pub fn Step.is_copy_on(self, machine: MachineId) -> Bool {
  @action is :copy_from(source) and (source == machine or @machine == machine)
}

fn Step.uses_away(self, maintenance: Maintenance) -> Bool {
  maintenance.is_away(@machine) or (@action is :copy_from(source) and maintenance.is_away(source))
}

// Whether this would begin a move to a machine in maintenance, or of a shard that has to stay put.
pub fn Step.is_barred_move(self, cluster: Cluster) -> Bool {
  shard = cluster.shards.get(@shard) else return false
  @action is :copy_from(_)
    and not shard.is_short()
    and (cluster.maintenance.stages.has(@machine) or cluster.maintenance.pins(shard))
}

pub fn Step.has_damaged_source(self, cluster: Cluster) -> Bool {
  @action is :copy_from(source) and cluster.shards[@shard].state_on(source) == :partial
}

// Whether it's safe to order this step, as the books stand before it.
pub fn Step.is_allowed(self, cluster: Cluster) -> Bool {
  shard = cluster.shards.get(@shard) else return false
  machine = cluster.machines.get(@machine) else return false
  if @uses_away(cluster.maintenance) { return false }

  state = shard.state_on(@machine)
  match @action {
    :copy_from(source) => shard.state_on(source) == :complete
      and state is none
      and (not shard.is_in_rack(machine.rack) or shard.is_replaceable_in(machine.rack))
      and machine.room() >= shard.size
    :promote => state == :copied and not shard.has_rival(@machine, machine.rack)
    :drop => match state {
      some(:complete) if cluster.maintenance.has_away(shard) => false
      some(:complete) if shard.is_paired(@machine) => shard.complete_count() > shard.required
      some(:complete) => shard.lasting_count() > shard.required
      // Even a partial replica is kept if it may be all that's left to salvage.
      some(:partial) | some(:copied) => cluster.maintenance.is_whole_elsewhere(shard, @machine)
      else => false
    }
  }
}

// Whether it's still safe to carry out a step that has been ordered.
pub fn Job.is_safe(self, cluster: Cluster) -> Bool {
  shard = cluster.shards.get(@step.shard) else return false
  machine = cluster.machines.get(@step.machine) else return false
  if shard.state_on(@step.machine) != state_during(@step.action) { return false }
  if @step.uses_away(cluster.maintenance) { return false }

  match @step.action {
    :copy_from(source) => shard.state_on(source) == :complete
      and not shard.has_rival(@step.machine, machine.rack)
      and machine.room() >= 0
    :promote => not shard.has_rival(@step.machine, machine.rack)
    :drop if @previous == :complete =>
      shard.lasting_count() - cluster.maintenance.away_count(shard) >= shard.required
    :drop => cluster.maintenance.is_whole_elsewhere(shard, @step.machine)
  }
}

// A step that was allowed is safe once it has been ordered.
pub proof fn starts_safe(was: Cluster, now: Cluster, job: Job) {
  require job.step.is_allowed(was)
  require now.is_update_of(was, job.step.shard, job.step.machine, state_during(job.step.action))
  require job.previous == was.shards[job.step.shard].state_on(job.step.machine)
  claim job.is_safe(now)

  only_copies_pair(was, now, job.step)
  each_has_its_state(was.shards[job.step.shard])
  each_has_its_state(now.shards[job.step.shard])
  keeps_away_count(was, now, job.step)
}

// Ordering a step that's allowed doesn't endanger a job that's already running.
pub proof fn stays_safe(was: Cluster, now: Cluster, step: Step, job: Job) {
  require step.is_allowed(was)
  require now.is_update_of(was, step.shard, step.machine, state_during(step.action))
  claim if job.is_safe(was)
      and not (step.action == :drop
        and job.step.shard == step.shard
        and job.step.action == :copy_from(step.machine)) {
    job.is_safe(now)
  }

  each_has_its_state(was.shards[step.shard])
  each_has_its_state(now.shards[step.shard])

  // The search is much shorter once it knows what happens to the room and to the other shards.
  only_copies_take_room(was, now, step)
  prove every id, machine in was.machines {
    if machine.room() >= 0 { now.machines[id].room() >= 0 }
  }

  prove if job.is_safe(was) and job.step.shard != step.shard { job.is_safe(now) }
  only_copies_pair(was, now, step)
  prove if job.is_safe(was) and job.step.shard == step.shard {
    now.shards[step.shard].pair == was.shards[step.shard].pair
  }

  prove now.shards[step.shard].lasting_count()
    >= min(was.shards[step.shard].lasting_count(), was.shards[step.shard].required)
  keeps_away_count(was, now, step)
}

// Ordering a step changes no replica that's away, and a spare is only dropped while there's none.
proof fn keeps_away_count(was: Cluster, now: Cluster, step: Step) {
  spec before = was.shards[step.shard]
  spec after = now.shards[step.shard]

  require step.is_allowed(was)
  require now.is_update_of(was, step.shard, step.machine, state_during(step.action))

  claim now.maintenance.away_count(after) <= was.maintenance.away_count(before)
  claim if before.state_on(step.machine) == :complete { now.maintenance.away_count(after) == 0 }

  no_more_away(after.replicas, before.replicas, was.maintenance)
}

// A copy into a rack that has a replica pairs up with it, and no step is under way for that shard.
pub proof fn only_copies_pair(was: Cluster, now: Cluster, step: Step) {
  spec shard = was.shards[step.shard]
  spec rack = was.machines[step.machine].rack

  require step.is_allowed(was)
  require now.is_update_of(was, step.shard, step.machine, state_during(step.action))

  claim if step.action is :copy_from(_) and shard.is_in_rack(rack) {
    every other in shard.replicas {
      other.state == :complete
        and if other.rack == rack {
          now.shards[step.shard].pair == Pair { from: other.machine, to: step.machine }
        }
    }
  } else {
    now.shards[step.shard].pair == shard.pair
  }

  is_only_one_in(rack, shard)
}

// Ordering a step frees no space, and only a copy takes any.
pub proof fn only_copies_take_room(was: Cluster, now: Cluster, step: Step) {
  require step.is_allowed(was)
  require now.is_update_of(was, step.shard, step.machine, state_during(step.action))
  claim every id, machine in was.machines {
    now.machines[id].used == machine.used
      or (now.machines[id].used > machine.used
        and step.action is :copy_from(_)
        and id == step.machine)
  }

  shard = was.shards[step.shard]
  prove shard.bytes_on(step.machine)
      == if step.action is :copy_from(_) { 0 } else { shard.size } by {
    prove shard.replicas.count(replica => replica.machine == step.machine)
      == if step.action is :copy_from(_) { 0 } else { 1 }
  }
}

// Terms for the claims that say what a report changes in the books, and what it leaves alone.

import ./cluster { Cluster, Condition, Holding, Machine }
import ./failures { Failures }
import ./maintenance { Maintenance, Stage }
import ./safety { does_no_harm }
import ./shard { MachineId, ReplicaState, ShardId }
import ./step { Job, Outcome }

// The same shards are known, each with the same size and required count.
pub spec fn same_shards(was: Cluster, now: Cluster) -> Bool {
  every id: ShardId { same_shard(was, now, id) }
}

pub spec fn same_shard(was: Cluster, now: Cluster, id: ShardId) -> Bool {
  now.shards.has(id) == was.shards.has(id)
    and if was.shards.has(id) {
      now.shards[id].size == was.shards[id].size
        and now.shards[id].required == was.shards[id].required
    }
}

// The same machines are up, and only the space that's used on them may differ.
pub spec fn same_machines(was: Cluster, now: Cluster) -> Bool {
  every id: MachineId { same_machine(was, now, id) }
}

pub spec fn same_machine(was: Cluster, now: Cluster, id: MachineId) -> Bool {
  now.machines.has(id) == was.machines.has(id)
    and if was.machines.has(id) {
      now.machines[id] == Machine { ..was.machines[id], used: now.machines[id].used }
    }
}

// Each shard has the pair that it had, unless one of those two replicas is gone.
pub spec fn keeps_pairs(was: Cluster, now: Cluster) -> Bool {
  every id, shard in was.shards {
    now.shards.has(id)
      and (now.shards[id].pair == shard.pair
        or (now.shards[id].pair is none
          and shard.pair is some(pair)
          and (now.state_of(id, pair.from) is none or now.state_of(id, pair.to) is none)))
  }
}

// Nothing differs but one machine and its replicas.
pub spec fn only_machine_changed(was: Cluster, now: Cluster, machine: MachineId) -> Bool {
  same_shards(was, now)
    and keeps_pairs(was, now)
    and (every other: MachineId { other == machine or same_machine(was, now, other) })
    and every id: ShardId {
      every other: MachineId {
        other == machine or now.state_of(id, other) == was.state_of(id, other)
      }
    }
}

// Each shard that the machine doesn't hold in one cluster is just the same in the other.
pub spec fn keeps_shards_off(machine: MachineId, one: Cluster, other: Cluster) -> Bool {
  every id: ShardId {
    one.state_of(id, machine) is not none or one.shards.get(id) == other.shards.get(id)
  }
}

// Each machine has the same replicas, in the same states.
pub spec fn same_replicas(was: Cluster, now: Cluster) -> Bool {
  every id: ShardId {
    every machine: MachineId { now.state_of(id, machine) == was.state_of(id, machine) }
  }
}

// Nothing differs but one shard's size and required count.
pub spec fn only_shard_changed(was: Cluster, now: Cluster, id: ShardId) -> Bool {
  same_machines(was, now)
    and same_replicas(was, now)
    and keeps_pairs(was, now)
    and every other: ShardId { other == id or same_shard(was, now, other) }
}

// The shard is unknown. Nothing else differs but the space that's used.
pub spec fn only_shard_removed(was: Cluster, now: Cluster, id: ShardId) -> Bool {
  same_machines(was, now) and every each: ShardId {
    now.shards.get(each) == if each == id { none } else { was.shards.get(each) }
  }
}

// Nothing differs but what one machine has of one shard.
pub spec fn only_replica_changed(
  was: Cluster,
  now: Cluster,
  id: ShardId,
  machine: MachineId,
) -> Bool {
  same_machines(was, now) and only_machine_changed(was, now, machine) and every other: ShardId {
    other == id or now.state_of(other, machine) == was.state_of(other, machine)
  }
}

// One machine is at this stage of its maintenance, and the others are as they were.
pub spec fn only_stage_changed(
  was: Maintenance,
  now: Maintenance,
  machine: MachineId,
  stage: Stage?,
) -> Bool {
  every id: MachineId {
    now.stages.get(id) == if id == machine { stage } else { was.stages.get(id) }
  }
}

// The listed machines were waiting and are now away, and the others are as they were.
pub spec fn only_cleared(was: Maintenance, now: Maintenance, cleared: [MachineId]) -> Bool {
  every id: MachineId {
    if cleared.has(id) {
      was.stages.get(id) == :waiting and now.stages.get(id) == :away
    } else {
      now.stages.get(id) == was.stages.get(id)
    }
  }
}

// Whether a replica's state is what the controller said that it found.
pub spec fn is_as_found(state: ReplicaState?, condition: Condition) -> Bool {
  match condition {
    :missing => state is none
    :partial => state == :partial
    :complete => state == :complete
  }
}

// The machine has what the holdings say, and nothing else. A shard's last mention counts.
pub spec fn holds_just(cluster: Cluster, machine: MachineId, holdings: [Holding]) -> Bool {
  (every id: ShardId {
    cluster.state_of(id, machine) is none or any holding in holdings { holding.shard == id }
  })
    and every i, holding in holdings {
      is_as_found(cluster.state_of(holding.shard, machine), holding.condition)
        or any later in i + 1..holdings.size { holdings[later].shard == holding.shard }
    }
}

// A machine that has just been added has no replica that a step is making or has made.
pub proof fn holds_no_work(cluster: Cluster, machine: MachineId, holdings: [Holding], id: ShardId) {
  require holds_just(cluster, machine, holdings)
  claim cluster.state_of(id, machine) is none | some(:partial | :complete)

  if holdings.find_last_where(holding => holding.shard == id) is some(at) {
    prove is_as_found(cluster.state_of(id, machine), holdings[at].condition)
  }
}

// Whether a replica's state is what a step left, by its outcome.
pub spec fn is_as_left(state: ReplicaState?, job: Job, outcome: Outcome) -> Bool {
  match outcome {
    :skipped => state == job.previous
    :failed => state == :partial
    :done => match job.step.action {
      :copy_from(_) => if job.has_read_damage { state == :partial } else { state == :copied }
      :promote => state == :complete
      :drop => state is none
    }
  }
}

// The same steps are running. Those that would now do harm are canceled, and no others are. A
// copy whose source is now damaged is marked for good.
pub spec fn is_reviewed(was: [Job], now: [Job], cluster: Cluster) -> Bool {
  now.size == was.size and every i, job in was {
    now[i] == Job {
      ..job,
      is_canceled: job.is_canceled or not does_no_harm(job, cluster),
      has_read_damage: job.has_read_damage
        or (job.step.action is :copy_from(source)
          and cluster.state_of(job.step.shard, source) == :partial),
    }
  }
}

// A failed copy or promote that wasn't canceled is added to its shard's failures, and a promote
// that's done clears them. The other shards' stay as they were.
pub spec fn counts_outcome(was: Failures, now: Failures, job: Job, outcome: Outcome) -> Bool {
  id = job.step.shard
  (every other: ShardId { other == id or now.steps.get(other) == was.steps.get(other) })
    and match (outcome, job.step.action) {
      (:done, :promote) => not now.steps.has(id)
      (:failed, :copy_from(_) | :promote) if not job.is_canceled => now.steps.has(id)
        and now.steps[id] == if was.steps.has(id) { was.steps[id] + [job.step] } else { [job.step] }
      else => now.steps.get(id) == was.steps.get(id)
    }
}

// A failed drop that wasn't canceled is counted against its replica, and one that's done clears
// that count. The other replicas' stay as they were.
pub spec fn counts_drop(was: Failures, now: Failures, job: Job, outcome: Outcome) -> Bool {
  every id: ShardId {
    every machine: MachineId {
      before = failed_drops(id, machine, was)
      is_its_drop =
        job.step.action == :drop and job.step.shard == id and job.step.machine == machine
      failed_drops(id, machine, now) == match outcome {
        :failed if is_its_drop and not job.is_canceled => before + 1
        :done if is_its_drop => 0
        else => before
      }
    }
  }
}

// The machine's replica has been lost, so the shard's failures are forgotten if that was complete.
pub spec fn forgets_lost(
  was: Failures,
  now: Failures,
  cluster: Cluster,
  id: ShardId,
  machine: MachineId,
) -> Bool {
  if cluster.state_of(id, machine) == :complete {
    not now.steps.has(id)
  } else {
    now.steps.get(id) == was.steps.get(id)
  }
}

pub spec fn failed_drops(id: ShardId, machine: MachineId, failures: Failures) -> Int {
  failures.drops.get((id, machine)) else 0
}

pub spec fn has_hit_drop_limit(id: ShardId, machine: MachineId, failures: Failures) -> Bool {
  failed_drops(id, machine, failures) >= 5
}

pub spec fn has_hit_failure_limit(id: ShardId, failures: Failures) -> Bool {
  failures.steps.has(id) and failures.steps[id].size >= 5
}

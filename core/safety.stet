// SPEC.md's safety rules, which `plan` is proved to keep. They read the books directly, and call
// none of the tests that the code decides by, so that one slip can't change both.

import ./cluster { Cluster }
import ./shard {
  MachineId, Pair, Shard, ShardId, each_has_its_state, each_state_is_real, is_only_one_in,
}
import ./step { Job, Step, state_during }

pub spec fn does_no_harm(job: Job, cluster: Cluster) -> Bool {
  cluster.shards.has(job.step.shard)
    and cluster.machines.has(job.step.machine)
    and not is_away(job.step.machine, cluster)
    and match job.step.action {
      :copy_from(source) => is_good_source(source, job.step, cluster)
        and job.previous is none
        and not cluster.machines[job.step.machine].is_retiring
        and is_alone_in_rack(job.step, cluster)
        and fits(job.step, cluster)
      :promote => job.previous == :copied and is_alone_in_rack(job.step, cluster)
      :drop => keeps_the_data(job.step, cluster)
        and (job.previous != :complete or leaves_enough(job.step, cluster))
    }
}

pub spec fn is_away(machine: MachineId, cluster: Cluster) -> Bool {
  cluster.maintenance.stages.get(machine) == :away
}

// The source is up and isn't away, and has a complete replica that isn't being dropped.
spec fn is_good_source(source: MachineId, step: Step, cluster: Cluster) -> Bool {
  cluster.machines.has(source)
    and not is_away(source, cluster)
    and any replica in cluster.shards[step.shard].replicas {
      replica.machine == source and replica.state == :complete
    }
}

// No other machine in the rack has any of the shard, even if that's still arriving or being
// dropped, apart from the one whose replica this step replaces.
spec fn is_alone_in_rack(step: Step, cluster: Cluster) -> Bool {
  every other in cluster.shards[step.shard].replicas {
    other.machine == step.machine
      or cluster.machines[other.machine].rack != cluster.machines[step.machine].rack
      or cluster.shards[step.shard].pair == Pair { from: other.machine, to: step.machine }
  }
}

// A copy is only ordered into a rack that has a replica if that's complete, the shard isn't short,
// and the two are then the shard's pair. No other step makes a pair.
pub spec fn only_replaces(step: Step, was: Cluster, now: Cluster) -> Bool {
  shard = was.shards[step.shard]
  pair = now.shards[step.shard].pair
  rack = was.machines[step.machine].rack
  if step.action is :copy_from(_) and any other in shard.replicas { other.rack == rack } {
    shard.replicas.count(other => other.state == :complete) >= shard.required
      and every other in shard.replicas {
        if other.rack == rack {
          other.state == :complete and pair == Pair { from: other.machine, to: step.machine }
        }
      }
  } else {
    pair == shard.pair
  }
}

// The step may not be ordered, though it may carry on if it already was. That's so of a complete
// replica's drop while any of its shard is away, and of a move to a machine in maintenance or of a
// shard that one holds, unless the shard requires 1 and that machine is only waiting.
pub spec fn waits_for_maintenance(job: Job, cluster: Cluster) -> Bool {
  id = job.step.shard
  stages = cluster.maintenance.stages
  match job.step.action {
    :drop => job.previous == :complete and any machine: MachineId {
      is_away(machine, cluster) and cluster.state_of(id, machine) is not none
    }
    :copy_from(_) => cluster.shards.has(id)
      and cluster.shards[id].replicas.count(replica => replica.state == :complete)
        >= cluster.shards[id].required
      and (stages.has(job.step.machine) or any machine: MachineId {
        stages.has(machine)
          and cluster.state_of(id, machine) is not none
          and (cluster.shards[id].required > 1 or is_away(machine, cluster))
      })
    :promote => false
  }
}

// The machine may be switched off. No step uses it, even a canceled one, and each of its shards has
// just its required replicas, at least two, all complete, and none on another machine that's away.
pub spec fn is_spared(machine: MachineId, jobs: [Job], cluster: Cluster) -> Bool {
  (every job in jobs {
    job.step.machine != machine and job.step.action != :copy_from(machine)
  })
    and every _, shard in cluster.shards {
      shard.is_absent_from(machine)
        or (shard.replicas.size == shard.required
          and shard.required >= 2
          and every replica in shard.replicas {
            replica.state == :complete
              and (replica.machine == machine or not is_away(replica.machine, cluster))
          })
    }
}

// Each of the machine's shards can still be read, and is at most one short, from the machines that
// aren't away.
pub spec fn leaves_enough_in_reach(machine: MachineId, cluster: Cluster) -> Bool {
  every _, shard in cluster.shards {
    shard.is_absent_from(machine)
      or shard.replicas.count(
        replica => replica.state == :complete and not is_away(replica.machine, cluster)
      ) >= max(1, shard.required - 1)
  }
}

// The machine can hold the full size of all its replicas, and this copy is one of them.
spec fn fits(step: Step, cluster: Cluster) -> Bool {
  cluster.shards[step.shard].replicas.any(replica => replica.machine == step.machine)
    and cluster.shards.values().sum(shard => shard.bytes_on(step.machine))
      <= cluster.machines[step.machine].capacity
}

// There are enough complete replicas without this one, any other that's being dropped, or those
// that are away. Both of a pair count as one.
spec fn leaves_enough(step: Step, cluster: Cluster) -> Bool {
  shard = cluster.shards[step.shard]
  doubled =
    shard.pair is some(pair) and is_complete_on(pair.from, shard) and is_complete_on(pair.to, shard)
  shard.replicas.count(other => other.state == :complete and not is_away(other.machine, cluster))
      >= shard.required + (if doubled { 1 } else { 0 })
    and every own in shard.replicas { own.machine != step.machine or own.state != :complete }
}

spec fn is_complete_on(machine: MachineId, shard: Shard) -> Bool {
  any replica in shard.replicas { replica.machine == machine and replica.state == :complete }
}

// Another machine that isn't away has all of the data, promoted or not, and isn't dropping it.
spec fn keeps_the_data(step: Step, cluster: Cluster) -> Bool {
  any other in cluster.shards[step.shard].replicas {
    other.machine != step.machine
      and not is_away(other.machine, cluster)
      and other.state is :copied | :promoting | :complete
  }
}

// The step began on the right kind of replica, and the books show it under way unless its machine
// is down. This stays true if it's canceled.
pub spec fn is_booked(job: Job, cluster: Cluster) -> Bool {
  state = cluster.state_of(job.step.shard, job.step.machine)
  is_down = not cluster.machines.has(job.step.machine)
  cluster.shards.has(job.step.shard) and match job.step.action {
    :copy_from(_) => job.previous is none and (is_down or state == :copying)
    :promote => job.previous == :copied and (is_down or state == :promoting)
    :drop =>
      job.previous is some(:complete | :copied | :partial) and (is_down or state == :dropping)
  }
}

// A replica is only shown as under way while a step is running on it, so none is left in limbo.
pub spec fn is_attended(jobs: [Job], cluster: Cluster) -> Bool {
  every id: ShardId {
    every machine: MachineId {
      if cluster.state_of(id, machine) is some(:copying | :promoting | :dropping) {
        any job in jobs { job.step.shard == id and job.step.machine == machine }
      }
    }
  }
}

// No rack has two replicas of a shard that steps have made and not yet promoted, even if some of
// those steps were canceled. Each would wait for the other to go.
pub spec fn arrivals_are_apart(jobs: [Job], cluster: Cluster) -> Bool {
  every id: ShardId {
    every one, first in cluster.machines {
      every other, second in cluster.machines {
        if is_arrival(id, one, jobs, cluster) and is_arrival(id, other, jobs, cluster) {
          one == other or first.rack != second.rack
        }
      }
    }
  }
}

pub spec fn is_arrival(id: ShardId, machine: MachineId, jobs: [Job], cluster: Cluster) -> Bool {
  cluster.state_of(id, machine) == :copied or any job in jobs {
    job.step.shard == id
      and job.step.machine == machine
      and (job.previous is none or job.previous == :copied)
  }
}

// The code's test passes every step that does no harm, and no other.
pub proof fn safe_is_harmless(job: Job, cluster: Cluster) {
  require is_booked(job, cluster)
  claim job.is_safe(cluster) == does_no_harm(job, cluster)

  each_has_its_state(cluster.shards[job.step.shard])
}

// A machine's contents are just the shards that list it.
pub proof fn holds_its_contents(machine: MachineId, cluster: Cluster) {
  require cluster.machines.has(machine)
  claim every id in cluster.contents[machine] { cluster.shards.has(id) }
  claim every id, shard in cluster.shards {
    cluster.contents[machine].has(id) != shard.is_absent_from(machine)
  }
}

// A shard has one replica on each machine, so it loses just one to a machine that's spared.
pub proof fn spared_leaves_enough(machine: MachineId, jobs: [Job], cluster: Cluster) {
  require is_spared(machine, jobs, cluster)
  claim leaves_enough_in_reach(machine, cluster)

  prove every _, shard in cluster.shards {
    if not shard.is_absent_from(machine) {
      shard.replicas.count(
        replica => replica.state == :complete and not is_away(replica.machine, cluster)
      ) + shard.replicas.count(replica => replica.machine == machine) >= shard.replicas.size
    }
  }
}

// A step's own job attends the replica that it changes.
pub proof fn stays_attended(jobs: [Job], was: Cluster, now: Cluster, job: Job) {
  require is_attended(jobs, was)
  require now.is_update_of(was, job.step.shard, job.step.machine, state_during(job.step.action))
  claim is_attended(jobs + [job], now)
}

pub proof fn no_new_arrivals(jobs_before: [Job], was: Cluster, jobs: [Job], now: Cluster) {
  require arrivals_are_apart(jobs_before, was)
  require every id: ShardId {
    every machine, up in now.machines {
      if is_arrival(id, machine, jobs, now) {
        is_arrival(id, machine, jobs_before, was)
          and was.machines.has(machine)
          and was.machines[machine].rack == up.rack
      }
    }
  }

  claim arrivals_are_apart(jobs, now)
}

// Only a copy makes a new arrival, and it goes to a rack that has no other.
pub proof fn arrives_apart(jobs: [Job], was: Cluster, now: Cluster, job: Job) {
  require job.step.is_allowed(was)
    and job.previous == was.state_of(job.step.shard, job.step.machine)
  require now.is_update_of(was, job.step.shard, job.step.machine, state_during(job.step.action))
  require arrivals_are_apart(jobs, was) and every other in jobs { is_booked(other, was) }
  claim arrivals_are_apart(jobs + [job], now)

  step = job.step
  prove every id: ShardId {
    every machine, _ in now.machines {
      if is_arrival(id, machine, jobs + [job], now) {
        is_arrival(id, machine, jobs, was)
          or (id == step.shard and machine == step.machine and step.action is :copy_from(_))
      }
    }
  }

  prove every machine, other in was.machines {
    if step.action is :copy_from(_) and is_arrival(step.shard, machine, jobs, was) {
      other.rack != was.machines[step.machine].rack
    }
  } by {
    prove was.state_of(step.shard, machine) is some(state) and state != :complete
    each_state_is_real(was.shards[step.shard], machine)
    is_only_one_in(other.rack, was.shards[step.shard])
  }
}

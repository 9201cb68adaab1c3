// SPEC.md's safety rules, which `plan` is proved to keep. They read the books directly, and call
// none of the tests that the code decides by, so that one slip can't change both.

import ./cluster { Cluster }
import ./shard { each_has_its_state }
import ./step { Job, Step }

pub spec fn does_no_harm(job: Job, cluster: Cluster) -> Bool {
  cluster.shards.has(job.step.shard)
    and cluster.machines.has(job.step.machine)
    and match job.step.action {
      :copy_from(_) => is_alone_in_rack(job.step, cluster) and fits(job.step, cluster)
      :promote => is_alone_in_rack(job.step, cluster)
      :drop => job.previous != :complete or leaves_enough(job.step, cluster)
    }
}

// No other machine in the rack has any of the shard, even if that's still arriving or being
// dropped.
spec fn is_alone_in_rack(step: Step, cluster: Cluster) -> Bool {
  every other in cluster.shards[step.shard].replicas {
    other.machine == step.machine
      or cluster.machines[other.machine].rack != cluster.machines[step.machine].rack
  }
}

// The machine can hold the full size of all its replicas, and this copy is one of them.
spec fn fits(step: Step, cluster: Cluster) -> Bool {
  cluster.shards[step.shard].replicas.any(replica => replica.machine == step.machine)
    and cluster.shards.values().sum(shard => shard.bytes_on(step.machine))
      <= cluster.machines[step.machine].capacity
}

// There are enough complete replicas without this one, or any other that's being dropped.
spec fn leaves_enough(step: Step, cluster: Cluster) -> Bool {
  shard = cluster.shards[step.shard]
  shard.replicas.count(other => other.state == :complete) >= shard.required
    and every own in shard.replicas { own.machine != step.machine or own.state != :complete }
}

pub proof fn safe_is_harmless(job: Job, cluster: Cluster) {
  claim if job.is_safe(cluster) { does_no_harm(job, cluster) }

  if cluster.shards.has(job.step.shard) { each_has_its_state(cluster.shards[job.step.shard]) }
}

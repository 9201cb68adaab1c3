// Promotes the copies that have arrived, and drops the ones that aren't wanted.

import /core/cluster { Cluster }
import /core/coordinator { Coordinator, only_ordered }
import /core/failures { Failures }
import /core/shard { MachineId, Replica, Shard, ShardId, each_has_its_state }
import /core/step { Action, Step }
import ./needs {
  awaits_drop, awaits_promote, can_promote, is_tidy, is_unwanted, frees_no_promotes,
  no_new_promotes,
}
import ./targets { full }

// Orders the promotes and drops of the shards that `is_chosen` picks.
pub fn tidy_shards(edit coordinator: Coordinator, is_chosen: fn(Shard) -> Bool) {
  claim only_ordered(old coordinator, coordinator)
  claim every i in old coordinator.jobs.size..coordinator.jobs.size {
    step = coordinator.jobs[i].step
    step.action is not :copy_from(_)
      and (old coordinator.cluster).shards.get(step.shard) is some(shard)
      and is_chosen(shard)
  }

  claim if coordinator.has_free_slot() {
    every id, shard in (old coordinator.cluster).shards {
      if is_chosen(shard) { not awaits_promote(coordinator.cluster.shards[id]) }
    }
  }

  claim if coordinator.jobs.is_empty() {
    every id, shard in coordinator.cluster.shards {
      if is_chosen(shard) {
        not awaits_drop(id, shard, coordinator.cluster, coordinator.failures)
      }
    }
  }

  untidy = coordinator.cluster.unsettled.filter_map(id => {
    shard = coordinator.cluster.shards[id]
    if is_chosen(shard) and is_untidy(shard) { id } else { none }
  })

  prove every id, shard in coordinator.cluster.shards {
    if is_chosen(shard) and not is_tidy(id, shard, coordinator.cluster, coordinator.failures) {
      untidy.has(id)
    }
  } by {
    is_noticed(id, shard, coordinator.cluster, coordinator.failures)
    prove coordinator.cluster.unsettled.has(id) and is_untidy(shard)
  }

  for done, id in untidy {
    invariant only_tidied(old coordinator, coordinator, untidy)
    invariant if coordinator.jobs.is_empty() {
      every other, shard in coordinator.cluster.shards {
        if is_chosen(shard)
            and awaits_drop(other, shard, coordinator.cluster, coordinator.failures) {
          untidy[done..].has(other)
        }
      }
    }

    invariant if coordinator.has_free_slot() {
      every other, shard in (old coordinator.cluster).shards {
        if is_chosen(shard) and awaits_promote(coordinator.cluster.shards[other]) {
          untidy[done..].has(other)
        }
      }
    }

    if not coordinator.has_free_slot() { return }
    spec was = coordinator
    tidy_shard(edit coordinator, id)
    proof frees_no_promotes(was, coordinator)
    prove untidy[done..] == [id] + untidy[done + 1..]
  }
}

// Promotes and drops were ordered, and only for these shards.
spec fn only_tidied(was: Coordinator, now: Coordinator, ids: [ShardId]) -> Bool {
  only_ordered(was, now) and every i in was.jobs.size..now.jobs.size {
    now.jobs[i].step.action is not :copy_from(_) and ids.has(now.jobs[i].step.shard)
  }
}

fn is_untidy(shard: Shard) -> Bool {
  shard.complete_count() > shard.required
    or shard.replicas.any(replica => replica.state is :copied | :partial)
}

proof fn is_noticed(id: ShardId, shard: Shard, cluster: Cluster, failures: Failures) {
  claim if not is_tidy(id, shard, cluster, failures) {
    is_untidy(shard) and not shard.is_in_order()
  }
}

// A step that can't start yet is proposed again by a later plan.
fn tidy_shard(edit coordinator: Coordinator, id: ShardId) {
  claim only_tidied(old coordinator, coordinator, [id])
  claim if coordinator.jobs.is_empty() {
    not awaits_drop(id, coordinator.cluster.shards[id], coordinator.cluster, coordinator.failures)
  }

  claim if coordinator.has_free_slot() { not awaits_promote(coordinator.cluster.shards[id]) }

  shard = copy coordinator.cluster.shards[id]
  proof each_has_its_state(shard)
  for done, replica in shard.replicas {
    invariant only_tidied(old coordinator, coordinator, [id])
    invariant if coordinator.jobs.is_empty() {
      every each in shard.replicas[..done] {
        not is_unwanted(each, id, shard, coordinator.cluster, coordinator.failures)
      }
    }

    invariant if coordinator.has_free_slot() {
      now = coordinator.cluster.shards[id]
      every waiting in now.replicas {
        if can_promote(waiting, now) {
          can_promote(waiting, shard) and shard.replicas[done..].has(waiting)
        }
      }
    }

    spec was = coordinator
    proof each_has_its_state(was.cluster.shards[id])

    action = next_action(id, shard, replica, coordinator.failures) else continue
    _ = coordinator.start(Step { action, shard: id, machine: replica.machine })
    proof no_new_promotes(was, coordinator, id)
    proof each_has_its_state(coordinator.cluster.shards[id])
    prove if was.has_free_slot()
        and was.cluster.shards[id].replicas.has(replica)
        and can_promote(replica, was.cluster.shards[id]) {
      coordinator.cluster.state_of(id, replica.machine) == :promoting
    } by {
      prove action == :promote
      prove was.cluster.machines.has(replica.machine)
        and was.cluster.state_of(id, replica.machine) == :copied
      prove every job in was.jobs { job.step.shard != id or job.step.machine != replica.machine }
    }

    prove shard.replicas[done..] == [replica] + shard.replicas[done + 1..]
  }

  while spare_replica(coordinator, id) is some(machine) {
    decreases coordinator.settings.max_steps - coordinator.jobs.size  // Each pass takes a slot.
    invariant only_tidied(old coordinator, coordinator, [id])
    invariant if coordinator.has_free_slot() { not awaits_promote(coordinator.cluster.shards[id]) }

    spec was = coordinator
    if not coordinator.start(Step { action: :drop, shard: id, machine }) { return }
    proof no_new_promotes(was, coordinator, id)
  }
}

fn next_action(id: ShardId, shard: Shard, replica: Replica, failures: Failures) -> Action? {
  match replica.state {
    :copied => if failures.is_displaced(id, shard, replica) { :drop } else { :promote }
    :partial => :drop
    :copying | :promoting | :complete | :dropping => none
  }
}

fn has_complete_rival(shard: Shard, replica: Replica) -> Bool {
  shard.replicas.any(other => {
    other.state == :complete and shard.is_rival(other, replica.machine, replica.rack)
  })
}

// If the shard has more complete replicas than it requires, the one that's best dropped.
fn spare_replica(coordinator: Coordinator, id: ShardId) -> MachineId? {
  spec shard_now = coordinator.cluster.shards[id]

  claim (result is not none) == (shard_now.complete_count() > shard_now.required)
  claim if shard_now.replaced() is some(machine) { result is none or result == machine }
  claim if result is some(spare) {
    any replica in shard_now.replicas { replica.machine == spare and replica.state == :complete }
  }

  shard = coordinator.cluster.shards[id]
  complete = shard.replicas.filter(replica => replica.state == :complete)
  if complete.size <= shard.required { return none }

  if shard.replaced() is some(machine) { return machine }

  complete.max_by(replica => {
    machine = coordinator.cluster.machines[replica.machine]
    (
      has_complete_rival(shard, replica),
      coordinator.cluster.must_leave(shard, replica.machine),
      coordinator.donors.get(id) == replica.machine,
      i128(machine.used) * full / machine.capacity,
    )
  })?.machine
}

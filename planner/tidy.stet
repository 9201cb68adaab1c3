// Promotes the copies that have arrived, and drops the ones that aren't wanted.

import sorted { SortedMap }
import /coordinator { Coordinator, only_ordered }
import /core/shard { MachineId, Replica, Shard, ShardId, each_has_its_state }
import /core/step { Step }
import ./host { full }
import ./needs { awaits_drop, awaits_promote, can_promote, is_noticed, is_unwanted }
import ./work { next_action }

// Orders the promotes and drops of the shards that are short, or else of those that aren't.
pub fn tidy_shards(edit coordinator: Coordinator, are_short: Bool) {
  claim only_tidied(old coordinator, coordinator, are_short)
  claim every id, shard in coordinator.cluster.shards {
    if shard.is_short() == are_short { is_seen_to(id, coordinator) }
  }

  while coordinator.has_free_slot() {
    decreases coordinator.settings.max_steps - coordinator.jobs.size  // Each pass takes a slot.
    invariant only_tidied(old coordinator, coordinator, are_short)

    step = first_step(coordinator, are_short) else return
    _ = coordinator.start(step)
  }
}

// No promote of the shard is left while a slot is free, nor any drop while nothing is running.
spec fn is_seen_to(id: ShardId, coordinator: Coordinator) -> Bool {
  shard = coordinator.cluster.shards.get(id) else return true
  (if coordinator.has_free_slot() { not awaits_promote(shard) })
    and if coordinator.jobs.is_empty() {
      not awaits_drop(id, shard, coordinator.cluster, coordinator.failures)
    }
}

// Promotes and drops were ordered, and only for shards that are short, or else that aren't.
spec fn only_tidied(was: Coordinator, now: Coordinator, are_short: Bool) -> Bool {
  only_ordered(was, now) and every i in was.jobs.size..now.jobs.size {
    now.jobs[i].step.action is not :copy_from(_)
      and was.cluster.shards.get(now.jobs[i].step.shard) is some(shard)
      and shard.is_short() == are_short
  }
}

// An untidy shard is only passed over while a running copy reads the replica that's to be dropped.
fn first_step(coordinator: Coordinator, are_short: Bool) -> Step? {
  claim if result is some(step) {
    coordinator.can_start(step)
      and step.action is not :copy_from(_)
      and coordinator.cluster.shards[step.shard].is_short() == are_short
  } else {
    every id, shard in coordinator.cluster.shards {
      if shard.is_short() == are_short { is_seen_to(id, coordinator) }
    }
  }

  prove every id: ShardId {
    if coordinator.agenda.lists_untidy(id, are_short) {
      coordinator.cluster.shards.get(id) is some(shard) and shard.is_short() == are_short
    } else {
      coordinator.cluster.shards.get(id)?.is_short() != are_short or is_seen_to(id, coordinator)
    }
  } by {
    is_noticed(id, coordinator)
  }

  agenda = coordinator.agenda
  if are_short {
    first_among(agenda.untidy_short, coordinator)
  } else {
    first_among(agenda.untidy_healthy, coordinator)
  }
}

fn first_among(ids: SortedMap<ShardId, ()>, coordinator: Coordinator) -> Step? {
  proved require ids.is_valid()
  claim if result is some(step) {
    coordinator.can_start(step) and step.action is not :copy_from(_) and ids.has(step.shard)
  } else {
    every id: ShardId { not ids.has(id) or is_seen_to(id, coordinator) }
  }

  for entry in ids.iter() {
    if step_for(entry.key, coordinator) is some(step) { return step }
  }

  none
}

// A promote or a drop of the shard that can start at once.
fn step_for(id: ShardId, coordinator: Coordinator) -> Step? {
  claim if result is some(step) {
    coordinator.can_start(step) and step.action is not :copy_from(_) and step.shard == id
  } else {
    is_seen_to(id, coordinator)
  }

  shard = coordinator.cluster.shards[id]
  proof each_has_its_state(shard)
  for done, replica in shard.replicas {
    invariant every each in shard.replicas[..done] {
      (if coordinator.has_free_slot() { not can_promote(each, shard) })
        and if coordinator.jobs.is_empty() {
          not is_unwanted(each, id, shard, coordinator.cluster, coordinator.failures)
        }
    }

    action =
      next_action(replica, id, shard, coordinator.cluster, coordinator.failures) else continue
    step = Step { action, shard: id, machine: replica.machine }
    if coordinator.can_start(step) { return step }
  }

  drop = Step { action: :drop, shard: id, machine: try spare_replica(coordinator, id) }
  if coordinator.can_start(drop) { drop } else { none }
}

fn has_complete_rival(shard: Shard, replica: Replica) -> Bool {
  shard.replicas.any(other => {
    other.state == :complete and shard.is_rival(other, replica.machine, replica.rack)
  })
}

// If the shard has more complete replicas than it requires, the one that's best dropped.
fn spare_replica(coordinator: Coordinator, id: ShardId) -> MachineId? {
  spec shard_now = coordinator.cluster.shards[id]

  claim (result is not none) == (shard_now.complete_count() > shard_now.required)
  claim if shard_now.replaced() is some(machine) { result is none or result == machine }
  claim if result is some(spare) {
    any replica in shard_now.replicas { replica.machine == spare and replica.state == :complete }
  }

  shard = coordinator.cluster.shards[id]
  complete = shard.replicas.filter(replica => replica.state == :complete)
  if complete.size <= shard.required { return none }

  if shard.replaced() is some(machine) { return machine }

  complete.max_by(replica => {
    machine = coordinator.cluster.machines[replica.machine]
    (
      has_complete_rival(shard, replica),
      coordinator.cluster.must_leave(shard, replica.machine),
      coordinator.donors.get(id) == replica.machine,
      i128(machine.used) * full / machine.capacity,
    )
  })?.machine
}

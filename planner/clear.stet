// Clears the waiting machines that may now be switched off.

import /coordinator { Coordinator, only_maintenance_changed }
import /core/changes { has_hit_failure_limit, only_cleared }
import /core/safety { is_spared }
import /core/shard { MachineId, ShardId }
import ./needs {
  awaits_promote, can_be_cleared, has_unfinished_repair, has_unpromoted_repair, is_noticed,
  is_short,
}
import ./repair { is_repairing }

// Returns the machines that it cleared, in the order of asking.
pub fn clear_machines(edit coordinator: Coordinator) -> List<MachineId> {
  claim only_maintenance_changed(old coordinator, coordinator)
  claim only_cleared(old coordinator.cluster.maintenance, coordinator.cluster.maintenance, result)
  claim every machine in result { is_spared(machine, coordinator.jobs, coordinator.cluster) }
  claim if has_unfinished_repair(old coordinator) {
    result.is_empty()
  } else {
    every machine: MachineId { not can_be_cleared(machine, coordinator) }
  }

  if not coordinator.cluster.maintenance.has_waiting() { return [] }
  if is_repairing(edit coordinator) or has_waiting_promote(coordinator) { return [] }

  var cleared = List<MachineId>()
  asked = coordinator.cluster.maintenance.stages.keys()
  for done, machine in asked {
    invariant only_cleared(
      old coordinator.cluster.maintenance,
      coordinator.cluster.maintenance,
      cleared,
    )
    invariant every each in cleared { is_spared(each, coordinator.jobs, coordinator.cluster) }
    invariant every each: MachineId {
      if can_be_cleared(each, coordinator) { asked[done..].has(each) }
    }

    // The shard that held it last time probably still does, so the search resumes there.
    match coordinator.clear(machine, coordinator.held_at.get(machine) else 0) {
      :cleared => cleared.push(machine)
      :held_at(at) => coordinator.held_at[machine] = at
      :refused => {}
    }
  }

  cleared
}

// Whether a repair's copy has arrived, and its promote is waiting for a slot.
fn has_waiting_promote(coordinator: Coordinator) -> Bool {
  claim result == has_unpromoted_repair(coordinator)

  prove every id: ShardId {
    if coordinator.agenda.lists_untidy(id, true) {
      is_short(id, coordinator.cluster)
    } else {
      not (is_short(id, coordinator.cluster) and awaits_promote(coordinator.cluster.shards[id]))
    }
  } by {
    is_noticed(id, coordinator)
  }

  prove every id, shard in coordinator.cluster.shards {
    is_short(id, coordinator.cluster) == shard.is_short()
  }

  for entry in coordinator.agenda.untidy_short.iter() {
    // This keeps the proof well within the prover's limits.
    invariant every id, shard in coordinator.cluster.shards {
      if shard.is_short()
          and awaits_promote(shard)
          and not has_hit_failure_limit(id, coordinator.failures) {
        any left in _rest.remaining() { left.key == id }
      }
    }

    if is_ready_to_promote(entry.key, coordinator) { return true }
  }

  false
}

fn is_ready_to_promote(id: ShardId, coordinator: Coordinator) -> Bool {
  claim result
    == (awaits_promote(coordinator.cluster.shards[id])
      and not has_hit_failure_limit(id, coordinator.failures))

  shard = coordinator.cluster.shards[id]
  not coordinator.failures.is_at_failure_limit(id) and shard.replicas.any(replica => {
    replica.state == :copied and not shard.has_rival(replica.machine, replica.rack)
  })
}

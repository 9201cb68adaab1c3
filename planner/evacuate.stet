// Moves copies off the machines where they shouldn't be. A move only begins here, with its copy.
// Once that has arrived, tidy.stet promotes it and drops the one that's then spare.

import /core/cluster { Cluster }
import /core/coordinator { Coordinator }
import /core/shard { Shard, ShardId, each_has_its_state }
import ./needs {
  can_evacuate, finds_least_failed, has_reachable_source, is_candidate, frees_no_evacuation,
  has_possible_evacuation, has_to_leave, needs_move, only_evacuated, repaired_nothing,
}
import ./room { must_give_way }
import ./targets { all_targets, finds_every_place, leaving_racks, start_copy }

// The shards that have all of their replicas, but have to leave a machine or have two in a rack.
pub fn misplaced_shards(cluster: Cluster) -> List<ShardId> {
  claim every id: ShardId {
    result.has(id) == (cluster.shards.has(id) and needs_move(cluster.shards[id], cluster))
  }

  var ids = copy cluster.unsettled
  for id, machine in cluster.machines {
    invariant every shard: ShardId {
      ids.has(shard)
        == (cluster.unsettled.has(shard) or any other, each in cluster.machines {
          not _rest.has(other) and each.is_retiring and cluster.contents[other].has(shard)
        })
    }

    if machine.is_retiring { ids.add_all(cluster.contents[id]) }
  }

  // One pass over the shards is far quicker than looking up those of many waiting machines.
  if cluster.maintenance.has_waiting() {
    ids.extend(cluster.shards.filter_map((id, shard) => if cluster.maintenance.evicts_any(shard) {
      id
    } else {
      none
    }))
  }

  prove every id in ids { cluster.shards.has(id) }
  prove every id, shard in cluster.shards {
    ids.has(id) == (not shard.is_in_order() or has_to_leave(shard, cluster))
  } by {
    each_has_its_state(shard)
  }

  ids.keys().filter(id => cluster.shards[id].is_exact())
}

// Gives each misplaced shard another replica. Returns false if some of them have to wait.
// `urgent` has the repairs that are waiting for room.
pub fn evacuate(edit coordinator: Coordinator, urgent: [ShardId]) -> Bool {
  claim repaired_nothing(old coordinator, coordinator)
  claim only_evacuated(old coordinator, coordinator)
  claim result or not coordinator.jobs.is_empty()
  claim if result { not has_possible_evacuation(coordinator) }

  var ids = misplaced_shards(coordinator.cluster), targets = all_targets(coordinator, :in_service)

  // The largest go first, as they're the hardest to find room for.
  ids.sort_by_int(id => -coordinator.cluster.shards[id].size)
  prove every id in ids {
    coordinator.cluster.shards.get(id) is some(shard) and needs_move(shard, coordinator.cluster)
  }

  for done, id in ids {
    invariant repaired_nothing(old coordinator, coordinator)
      and targets.is_complete(coordinator.cluster, :in_service)
      and only_evacuated(old coordinator, coordinator)

    invariant every other: ShardId {
      if can_evacuate(other, coordinator) { ids[done..].has(other) }
    }

    spec was = coordinator
    if coordinator.failures.is_at_limit(id) { continue }

    shard = coordinator.cluster.shards[id]
    if coordinator.cluster.maintenance.pins(shard) { continue }

    leaving = leaving_racks(shard, coordinator.cluster)
    proof finds_every_place(targets, shard, leaving, was.cluster, :in_service)
    target = targets.best_for(id, shard, leaving, coordinator.failures)?.id else continue
    if must_give_way(coordinator, target, urgent) { return false }
    proof finds_least_failed(id, was)
    proof frees_no_evacuation(old coordinator, was)
    prove was.cluster.machines.get(target) is some(machine)
      and is_candidate(target, shard, was.cluster)
      and machine.used + shard.size <= machine.capacity
    prove if was.jobs.is_empty() { has_reachable_source(shard, was.cluster) }
    if not start_copy(edit coordinator, id, target) { return false }
    proof frees_no_evacuation(was, coordinator)
    targets = all_targets(coordinator, :in_service)
  }

  true
}

// Whether a step is running for a shard that still has to leave a machine, or is twice in a rack.
// One that keeps failing doesn't count.
pub fn is_evacuating(coordinator: Coordinator) -> Bool {
  coordinator.jobs.any(job => {
    if coordinator.failures.is_at_limit(job.step.shard) { return false }

    shard = coordinator.cluster.shards[job.step.shard]
    shares_a_rack(shard)
      or shard.replicas.any(replica => coordinator.cluster.must_leave(shard, replica.machine))
  })
}

// A move's pair doesn't count, unless a loss elsewhere has left the shard needing both.
fn shares_a_rack(shard: Shard) -> Bool {
  (shard.replaced() is not none and shard.expected_count() <= shard.required)
    or shard.replicas.any(replica => {
      shard.pair?.from != replica.machine and shard.has_rival(replica.machine, replica.rack)
    })
}

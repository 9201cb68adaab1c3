// Moves copies off the machines where they shouldn't be. A move only begins here, with its copy.
// Once that has arrived, tidy.stet promotes it and drops the one that's then spare.

import /core/cluster { Cluster }
import /core/coordinator { Coordinator }
import /core/shard { Shard, ShardId, each_has_its_state }
import ./needs {
  can_evacuate, evictions_agree, pins_agree, finds_least_failed, has_reachable_source, is_candidate,
  frees_no_evacuation, has_possible_evacuation, has_to_leave, may_use, still_needs_move, needs_move,
  only_evacuated, repaired_nothing,
}
import ./room { must_give_way }
import ./targets { all_targets, finds_every_place, is_a_place, leaving_racks, start_copy }

// The shards that have all of their replicas, but have to leave a machine or have two in a rack.
pub fn misplaced_shards(cluster: Cluster) -> List<ShardId> {
  claim every id: ShardId {
    result.has(id) == (cluster.shards.has(id) and needs_move(cluster.shards[id], cluster))
  }

  claim result.all_distinct(id => id)

  ids = unsettled_or_leaving(cluster)
  prove every id, shard in cluster.shards {
    needs_move(shard, cluster) == (ids.has(id) and shard.is_exact())
  }

  ids.keys().filter(id => cluster.shards[id].is_exact())
}

fn unsettled_or_leaving(cluster: Cluster) -> Set<ShardId> {
  claim every id in result { cluster.shards.has(id) }
  claim every id, shard in cluster.shards {
    result.has(id) == (not shard.is_in_order() or has_to_leave(shard, cluster))
  }

  var ids = copy cluster.unsettled
  for id, machine in cluster.machines {
    invariant every shard: ShardId {
      ids.has(shard)
        == (cluster.unsettled.has(shard) or any other, each in cluster.machines {
          not _rest.has(other) and each.is_retiring and cluster.contents[other].has(shard)
        })
    }

    if machine.is_retiring { ids.add_all(cluster.contents[id]) }
  }

  prove every id, shard in cluster.shards {
    ids.has(id)
      == (not shard.is_in_order()
        or any replica in shard.replicas { cluster.machines[replica.machine].is_retiring })
  } by {
    each_has_its_state(shard)
  }

  spec before = ids

  // One pass over the shards is far quicker than looking up those of many waiting machines.
  if cluster.maintenance.has_waiting() {
    ids.extend(cluster.shards.filter_map((id, shard) => if cluster.maintenance.evicts_any(shard) {
      id
    } else {
      none
    }))
  }

  prove every id in ids { cluster.shards.has(id) }
  prove every id, shard in cluster.shards {
    ids.has(id) == (before.has(id) or cluster.maintenance.evicts_any(shard))
  }

  prove every id, shard in cluster.shards {
    ids.has(id) == (not shard.is_in_order() or has_to_leave(shard, cluster))
  } by {
    evictions_agree(shard, cluster)
  }

  ids
}

// Gives each misplaced shard another replica. Returns false if some of them have to wait.
// `urgent` has the repairs that are waiting for room.
pub fn evacuate(edit coordinator: Coordinator, urgent: [ShardId]) -> Bool {
  claim repaired_nothing(old coordinator, coordinator)
  claim only_evacuated(old coordinator, coordinator)
  claim result or not coordinator.jobs.is_empty()
  claim if result { not has_possible_evacuation(coordinator) }

  var ids = misplaced_shards(coordinator.cluster), targets = all_targets(coordinator, :in_service)

  // The largest go first, as they're the hardest to find room for.
  spec unsorted = ids
  ids.sort_by_int(id => -coordinator.cluster.shards[id].size)
  proof permutation_distinct(unsorted, ids, id => id)
  prove every id in ids {
    coordinator.cluster.shards.get(id) is some(shard) and needs_move(shard, coordinator.cluster)
  }

  for done, id in ids {
    invariant repaired_nothing(old coordinator, coordinator)
      and targets.is_complete(coordinator.cluster, :in_service)
      and only_evacuated(old coordinator, coordinator)

    invariant every other: ShardId {
      if can_evacuate(other, coordinator) { ids[done..].has(other) }
    }

    invariant every at in done..ids.size {
      coordinator.cluster.shards.get(ids[at]) == (old coordinator.cluster).shards.get(ids[at])
    }

    spec was = coordinator
    if coordinator.failures.is_at_limit(id) { continue }

    shard = coordinator.cluster.shards[id]
    proof pins_agree(shard, was.cluster)
    if coordinator.cluster.maintenance.pins(shard) { continue }

    leaving = leaving_racks(shard, coordinator.cluster)
    proof finds_every_place(targets, shard, leaving, was.cluster, :in_service)
    target = targets.best_for(id, shard, leaving, coordinator.failures)?.id else continue
    if must_give_way(coordinator, target, urgent) { return false }
    proof finds_least_failed(id, was)
    proof frees_no_evacuation(old coordinator, was)
    proof still_needs_move(old coordinator, was, shard)
    proof is_a_place(target, shard, leaving, was.cluster)
    prove has_reachable_source(shard, was.cluster)
    prove can_evacuate(id, was) and may_use(target, shard, was.cluster)
    if not start_copy(edit coordinator, id, target) { return false }
    proof frees_no_evacuation(was, coordinator)
    targets = all_targets(coordinator, :in_service)
  }

  true
}

// Whether a step is running for a shard that still has to leave a machine, or is twice in a rack.
// One that keeps failing doesn't count.
pub fn is_evacuating(coordinator: Coordinator) -> Bool {
  coordinator.jobs.any(job => {
    if coordinator.failures.is_at_limit(job.step.shard) { return false }

    shard = coordinator.cluster.shards[job.step.shard]
    shares_a_rack(shard)
      or shard.replicas.any(replica => coordinator.cluster.must_leave(shard, replica.machine))
  })
}

// A move's pair doesn't count, unless a loss elsewhere has left the shard needing both.
fn shares_a_rack(shard: Shard) -> Bool {
  (shard.replaced() is not none and shard.expected_count() <= shard.required)
    or shard.replicas.any(replica => {
      shard.pair?.from != replica.machine and shard.has_rival(replica.machine, replica.rack)
    })
}

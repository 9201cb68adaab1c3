// Replaces missing copies, starting with the shards that have the fewest left.

import /core/cluster { Cluster }
import /core/coordinator { Coordinator, only_ordered }
import /core/safety { is_away }
import /core/shard { MachineId, Shard, ShardId }
import ./needs {
  can_be_copied, has_idle_place, is_best_place, frees_no_repair, has_running_repair, may_be_copied,
  has_possible_repair, has_ready_repair, is_short, only_repaired, is_idle, is_ready_for_repair,
  needs_repair, has_reachable_source, is_candidate, may_use, tests_agree,
}
import ./targets { Targets, all_targets, finds_every_place, has_free_source, hosts, start_copy }

// `count` has the copies that are complete or on the way, apart from those that are away.
type Need { shard: ShardId, count: Int, size: Int }

// Large shards go before small ones, as they're the hardest to find room for.
fn is_more_urgent(a: Need, b: Need) -> Bool {
  (a.count, -a.size, a.shard) < (b.count, -b.size, b.shard)
}

fn need_of(id: ShardId, shard: Shard, cluster: Cluster) -> Need? {
  claim (result is not none) == (needs_repair(shard) and has_reachable_source(shard, cluster))
  claim if result is some(need) { need.shard == id }

  maintenance = cluster.maintenance
  if not shard.lacks_replica() or not maintenance.has_source(shard) { return none }

  count = shard.expected_count() - maintenance.away_count(shard)
  Need { shard: id, count, size: shard.size }
}

// The shards that lack a copy, have both a source and a place for one, and don't keep failing.
fn repairable(coordinator: Coordinator) -> List<Need> {
  spec cluster = coordinator.cluster

  claim every need in result {
    cluster.shards.get(need.shard) is some(shard)
      and needs_repair(shard)
      and may_be_copied(need.shard, coordinator)
  }

  claim every id, shard in cluster.shards {
    if needs_repair(shard) and may_be_copied(id, coordinator) {
      any need in result { need.shard == id }
    }
  }

  targets = all_targets(coordinator, :reachable)
  prove every id, shard in cluster.shards {
    (cluster.unsettled.has(id)
        and targets.can_take(shard, [])
        and need_of(id, shard, cluster) is not none)
      == (needs_repair(shard) and can_be_copied(shard, cluster))
  } by {
    tests_agree(shard)
    if needs_repair(shard) { finds_every_place(targets, shard, [], cluster, :reachable) }
  }

  coordinator.cluster.unsettled.filter_map(id => {
    shard = coordinator.cluster.shards[id]
    if coordinator.failures.is_at_limit(id) or not targets.can_take(shard, []) { return none }
    need_of(id, shard, coordinator.cluster)
  })
}

// A repair shouldn't wait for the best machine while another one is free.
fn idle_targets(coordinator: Coordinator) -> Targets {
  claim are_idle(result, coordinator)

  Targets.new(hosts(coordinator, :reachable).filter(host => not coordinator.is_busy(host.id)))
}

// The targets are just the idle machines that may receive anything.
spec fn are_idle(idle: Targets, coordinator: Coordinator) -> Bool {
  (every host in idle.hosts {
    host.is_current(coordinator.cluster, :reachable) and is_idle(host.id, coordinator)
  })
    and every id, machine in coordinator.cluster.machines {
      if is_idle(id, coordinator)
          and not is_away(id, coordinator.cluster)
          and not machine.is_retiring
          and machine.used <= machine.capacity {
        any host in idle.hosts { host.id == id }
      }
    }
}

// The best of the idle targets, unless a busy one has failed less for the shard.
fn idle_target_for(id: ShardId, coordinator: Coordinator, idle: Targets) -> MachineId? {
  proved require are_idle(idle, coordinator)
  claim if has_idle_place(id, coordinator) {
    result is some(target)
      and is_best_place(target, id, coordinator)
      and is_idle(target, coordinator)
  }

  shard = coordinator.cluster.shards[id]
  failures = coordinator.failures
  target = try idle.best_for(id, shard, [], failures)
  count = failures.count_on(id, target.id)
  must_wait = count > 0 and hosts(coordinator, :reachable).any(host => {
    host.can_take(shard, []) and failures.count_on(id, host.id) < count
  })

  if must_wait { none } else { target.id }
}

// Every shard that's ready for repair is in the queue.
spec fn has_all_ready(queue: [Need], coordinator: Coordinator) -> Bool {
  every id: ShardId {
    if is_ready_for_repair(id, coordinator) {
      any need in queue { need.shard == id }
    }
  }
}

pub fn start_repairs(edit coordinator: Coordinator) {
  claim only_repaired(old coordinator, coordinator)
  claim not (coordinator.has_free_slot() and has_ready_repair(coordinator))

  prove every id: ShardId {
    if is_ready_for_repair(id, coordinator) { may_be_copied(id, coordinator) }
  }

  var queue = Heap.of(repairable(coordinator), is_more_urgent), targets = idle_targets(coordinator)
  while coordinator.has_free_slot() {
    // The targets are made again after each copy, so a repair is never refused for a stale one.
    invariant only_repaired(old coordinator, coordinator) and are_idle(targets, coordinator)
    invariant every need in queue.items() { is_short(need.shard, old coordinator.cluster) }
    invariant has_all_ready(queue.items(), coordinator)

    spec was = coordinator
    need = queue.pop(is_more_urgent) else return

    prove every id: ShardId {
      if id != need.shard and is_ready_for_repair(id, coordinator) {
        queue.items().any(other => other.shard == id)
      }
    }

    // This saves the search for a target.
    if not has_free_source(need.shard, coordinator) { continue }

    target = idle_target_for(need.shard, coordinator, targets) else continue
    prove if is_ready_for_repair(need.shard, was) {
      is_candidate(target, was.cluster.shards[need.shard], was.cluster)
        and may_use(target, was.cluster.shards[need.shard], was.cluster)
    } by {
      tests_agree(was.cluster.shards[need.shard])
    }

    if not start_copy(edit coordinator, need.shard, target) { continue }

    prove every id: ShardId {
      if id != need.shard and is_ready_for_repair(id, coordinator) {
        queue.items().any(other => other.shard == id)
      }
    } by {
      frees_no_repair(was, coordinator, id)
    }

    targets = idle_targets(coordinator)
    requeue(edit queue, need.shard, coordinator)
  }
}

// Puts a shard back in the queue, if it still lacks a copy.
fn requeue(edit queue: Heap<Need>, id: ShardId, coordinator: Coordinator) {
  claim every need in old queue.items() { queue.items().has(need) }
  claim every need in queue.items() { need.shard == id or (old queue.items()).has(need) }
  claim if is_ready_for_repair(id, coordinator) {
    any need in queue.items() { need.shard == id }
  }

  cluster = coordinator.cluster
  if need_of(id, cluster.shards[id], cluster) is some(next) { queue.push(next, is_more_urgent) }
}

// Whether any repair is running or waiting its turn. One that has no source or no place isn't, and
// nor is one that keeps failing.
pub fn is_repairing(coordinator: Coordinator) -> Bool {
  claim result == (has_running_repair(coordinator) or has_possible_repair(coordinator))

  is_running = coordinator.jobs.any(job => {
    id = job.step.shard
    coordinator.cluster.shards[id].is_short() and not coordinator.failures.is_at_limit(id)
  })

  is_running or not repairable(coordinator).is_empty()
}

// Replaces missing copies, starting with the shards that have the fewest left.

import /core/backlog { Lane }
import /core/cluster { Cluster }
import /core/coordinator { Coordinator, only_agenda_changed }
import /core/safety { is_away }
import /core/shard { MachineId, ShardId }
import ./needs {
  has_idle_place, is_best_place, has_running_repair, has_possible_repair, has_ready_repair,
  only_repaired, is_idle,
}
import ./targets { Targets, all_targets, has_free_source, hosts, is_current, start_copy }

pub fn start_repairs(edit coordinator: Coordinator) {
  claim only_repaired(old coordinator, coordinator)
  claim not (coordinator.has_free_slot() and has_ready_repair(coordinator))

  while coordinator.has_free_slot() {
    decreases coordinator.settings.max_steps - coordinator.jobs.size  // Each pass takes a slot.
    invariant only_repaired(old coordinator, coordinator)

    (id, target) = next_repair(edit coordinator) else return
    _ = start_copy(edit coordinator, id, target)
  }
}

// The most urgent repair that can start at once, and its target.
fn next_repair(edit coordinator: Coordinator) -> (ShardId, MachineId)? {
  claim only_agenda_changed(old coordinator, coordinator)

  coordinator.catch_up()
  idle = idle_targets(coordinator)
  search = coordinator.agenda.backlog.search(
    (lane, size) => ready_limit(lane, size, coordinator, idle),
    id => has_free_source(id, coordinator) and idle_target_for(id, coordinator, idle) is not none,
  )

  for id in search.passed {
    coordinator.set_aside(id, not has_free_source(id, coordinator))
  }

  id = try search.found
  (id, try idle_target_for(id, coordinator, idle))
}

// Of the lane's shards up to this size, none that's larger than the result can be repaired at once.
fn ready_limit(lane: Lane, size: Int, coordinator: Coordinator, idle: Targets) -> Int {
  if not lane.sources.is_empty() and lane.sources.all(source => coordinator.is_busy(source)) {
    return -1
  }

  limit = idle.limit_for(lane, :repair)
  if lane.blamed.is_empty() or size > limit { return limit }

  // They all fit wherever this size does, so they wait for a target that has failed no more.
  least = least_blame(lane, size, coordinator.cluster) else return limit
  idle.hosts
      .filter(host => not lane.closed.has(host.rack) and lane.blame(host.id) <= least)
      .max_by(host => host.allowance)?.allowance
    else -1
}

// The fewest failures of any machine, busy or not, that could take the lane's shards of this size.
fn least_blame(lane: Lane, size: Int, cluster: Cluster) -> Int? {
  cluster.machines
    .filter_map((id, machine) => {
      can_take = machine.room() >= size
        and not lane.closed.has(machine.rack)
        and not cluster.maintenance.is_away(id)
      if can_take { lane.blame(id) } else { none }
    })
    .min()
}

// A repair shouldn't wait for the best machine while another one is free.
fn idle_targets(coordinator: Coordinator) -> Targets {
  claim are_idle(result, coordinator)

  Targets.new(hosts(coordinator, :reachable).filter(host => not coordinator.is_busy(host.id)))
}

// The targets are just the idle machines that may receive anything.
spec fn are_idle(idle: Targets, coordinator: Coordinator) -> Bool {
  (every host in idle.hosts {
    is_current(host, coordinator.cluster, :reachable) and is_idle(host.id, coordinator)
  })
    and every id, machine in coordinator.cluster.machines {
      if is_idle(id, coordinator)
          and not is_away(id, coordinator.cluster)
          and not machine.is_retiring
          and machine.used <= machine.capacity {
        any host in idle.hosts { host.id == id }
      }
    }
}

// The best of the idle targets, unless a busy one has failed less for the shard.
fn idle_target_for(id: ShardId, coordinator: Coordinator, idle: Targets) -> MachineId? {
  proved require are_idle(idle, coordinator)
  claim if has_idle_place(id, coordinator) {
    result is some(target)
      and is_best_place(target, id, coordinator)
      and is_idle(target, coordinator)
  }

  shard = coordinator.cluster.shards[id]
  failures = coordinator.failures
  target = try idle.best_for(id, shard, [], failures)
  count = failures.count_on(id, target.id)
  must_wait = count > 0 and hosts(coordinator, :reachable).any(host => {
    host.can_take(shard, []) and failures.count_on(id, host.id) < count
  })

  if must_wait { none } else { target.id }
}

// Whether any repair is running or waiting its turn. One that has no source or no place isn't, and
// nor is one that keeps failing.
pub fn is_repairing(edit coordinator: Coordinator) -> Bool {
  claim only_agenda_changed(old coordinator, coordinator)
  claim result == (has_running_repair(coordinator) or has_possible_repair(coordinator))

  coordinator.catch_up()
  is_running = coordinator.jobs.any(job => {
    id = job.step.shard
    coordinator.cluster.shards[id].is_short() and not coordinator.failures.is_at_limit(id)
  })

  is_running or can_repair_any(coordinator)
}

fn can_repair_any(coordinator: Coordinator) -> Bool {
  proved require coordinator.agenda.pending.is_empty()
  claim result == has_possible_repair(coordinator)

  targets = all_targets(coordinator, :reachable)
  search = coordinator.agenda.backlog.search(
    (lane, _) => targets.limit_for(lane, :repair),
    id => targets.can_take(coordinator.cluster.shards[id], []),
  )

  search.found is not none
}

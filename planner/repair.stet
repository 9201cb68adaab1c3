// Replaces missing copies, starting with the shards that have the fewest left.

import /coordinator { Coordinator, same_books }
import /core/cluster { Cluster }
import /core/safety { is_away }
import /core/shard { MachineId, ShardId }
import ./host { Host }
import ./index/backlog { Lane }
import ./needs {
  blame, can_receive, has_idle_place, has_possible_repair, has_ready_repair, has_running_repair,
  is_best_place, is_idle, is_queued, is_ready_for_repair, only_repaired, stays_short, tests_agree,
}
import ./search { first_possible }
import ./targets { Targets, all_targets, has_free_source, hosts, is_current, start_copy }
import ./work { Task }

pub fn start_repairs(edit coordinator: Coordinator) {
  claim only_repaired(old coordinator, coordinator)
  claim not (coordinator.has_free_slot() and has_ready_repair(coordinator))

  while coordinator.has_free_slot() {
    decreases coordinator.settings.max_steps - coordinator.jobs.size  // Each pass takes a slot.
    invariant only_repaired(old coordinator, coordinator)

    (id, target) = next_repair(edit coordinator) else return
    proof tests_agree(coordinator.cluster.shards[id])
    proof stays_short(old coordinator, coordinator)
    _ = start_copy(edit coordinator, id, target)
  }
}

// The most urgent repair that can start at once, and its target.
fn next_repair(edit coordinator: Coordinator) -> (ShardId, MachineId)? {
  claim same_books(old coordinator, coordinator)
  claim if result is some((id, target)) {
    is_ready_for_repair(id, coordinator)
      and is_best_place(target, id, coordinator)
      and is_idle(target, coordinator)
  } else {
    not has_ready_repair(coordinator)
  }

  coordinator.catch_up()
  spec was = coordinator
  idle = idle_targets(coordinator)
  search = coordinator.agenda.backlog.search(
    :repair,
    lane => ready_room(lane, coordinator, idle),
    id => has_free_source(id, coordinator) and idle_target_for(id, coordinator, idle) is not none,
  )

  prove every id: ShardId {
    if search.found == id { is_ready_for_repair(id, was) }
  } by {
    is_queued(id, was)
  }

  prove every id: ShardId {
    if search.found is none { not is_ready_for_repair(id, was) }
  } by {
    if is_ready_for_repair(id, was) { finds_its_way(id, was, idle) }
  }

  coordinator.set_aside(search.passed, :repair)
  id = try search.found
  (id, try idle_target_for(id, coordinator, idle))
}

// None of the lane's shards that's larger than this can be repaired at once.
fn ready_room(lane: Lane, coordinator: Coordinator, idle: Targets) -> Int? {
  claim every _, entry in coordinator.agenda.backlog.entries {
    if are_idle(idle, coordinator)
        and entry.lane == lane
        and has_way(lane, entry.size, coordinator, idle) {
      result is some(room) and entry.size <= room
    }
  }

  if not lane.sources.is_empty() and lane.sources.all(source => coordinator.is_busy(source)) {
    return none
  }

  room = try idle.room_for(lane)
  if lane.blamed.is_empty() { return room }

  // They all fit wherever the largest does, so they wait for a target that has failed no more.
  largest = try coordinator.agenda.backlog.largest_within(lane, room)
  idle
    .least_failed(largest, host => not lane.closed.has(host.rack), machine => lane.blame(machine))
    .max_by(host => host.allowance)?.allowance
}

spec fn has_room_for(lane: Lane, size: Int, id: MachineId, cluster: Cluster) -> Bool {
  cluster.machines.get(id) is some(machine)
    and machine.room() >= size
    and not lane.closed.has(machine.rack)
    and not is_away(id, cluster)
}

// What the lane says leaves a shard of this size an idle source, and an idle target that has failed
// least.
spec fn has_way(lane: Lane, size: Int, coordinator: Coordinator, idle: Targets) -> Bool {
  lane.task == :repair
    and not lane.is_held
    and (lane.sources.is_empty() or any source in lane.sources { not coordinator.is_busy(source) })
    and any host in idle.hosts {
      host.allowance >= size and not lane.closed.has(host.rack) and every other: MachineId {
        if not lane.blamed.is_empty() and has_room_for(lane, size, other, coordinator.cluster) {
          lane.blame(host.id) <= lane.blame(other)
        }
      }
    }
}

proof fn finds_its_way(id: ShardId, coordinator: Coordinator, idle: Targets) {
  require are_idle(idle, coordinator) and coordinator.agenda.pending.is_empty()
  require is_ready_for_repair(id, coordinator)
  claim coordinator.agenda.backlog.entries.get(id) is some(entry)
    and has_way(entry.lane, entry.size, coordinator, idle)

  is_queued(id, coordinator)
  cluster = coordinator.cluster
  shard = cluster.shards[id]
  lane = coordinator.agenda.backlog.entries[id].lane
  tests_agree(shard)
  prove lane.task == :repair and not lane.is_held
  prove every rack in lane.closed { shard.is_in_rack(rack) }
  prove every machine: MachineId {
    coordinator.failures.count_on(id, machine) == blame(machine, id, coordinator.failures)
      and coordinator.is_busy(machine) != is_idle(machine, coordinator)
  }

  prove lane.sources.is_empty() or any source in lane.sources { not coordinator.is_busy(source) }
  prove every other: MachineId {
    if has_room_for(lane, shard.size, other, cluster) and not lane.blamed.is_empty() {
      can_receive(other, shard, cluster)
    }
  }
}

// A repair shouldn't wait for the best machine while another one is free.
fn idle_targets(coordinator: Coordinator) -> Targets {
  claim are_idle(result, coordinator)

  reachable = hosts(coordinator, :reachable)
  var idle = List<Host>(), busy = List<Host>()
  idle.reserve(reachable.size)
  for done, host in reachable {
    invariant every each in idle { reachable.has(each) and is_idle(each.id, coordinator) }
    invariant every each in busy { reachable.has(each) }
    invariant every each in reachable[..done] {
      if is_idle(each.id, coordinator) { idle.has(each) } else { busy.has(each) }
    }

    if coordinator.is_busy(host.id) { busy.push(host) } else { idle.push(host) }
  }

  Targets.new(idle, busy)
}

// The targets are just the idle machines that may receive anything, and the rest are `busy`.
spec fn are_idle(idle: Targets, coordinator: Coordinator) -> Bool {
  (every host in idle.hosts { is_idle(host.id, coordinator) })
    and (every host in idle.hosts + idle.busy { is_current(host, coordinator.cluster, :reachable) })
    and every id, machine in coordinator.cluster.machines {
      if not is_away(id, coordinator.cluster)
          and not machine.is_retiring
          and machine.used <= machine.capacity {
        if is_idle(id, coordinator) {
          any host in idle.hosts { host.id == id }
        } else {
          any host in idle.busy { host.id == id }
        }
      }
    }
}

// The best of the idle targets, unless a busy one has failed less for the shard.
fn idle_target_for(id: ShardId, coordinator: Coordinator, idle: Targets) -> MachineId? {
  spec is_fresh = are_idle(idle, coordinator)

  claim if is_fresh and has_idle_place(id, coordinator) { result is not none }
  claim if is_fresh and result is some(target) {
    is_best_place(target, id, coordinator) and is_idle(target, coordinator)
  }

  shard = coordinator.cluster.shards[id]
  prove every host in idle.hosts + idle.busy {
    if is_fresh {
      host.can_take(shard, []) == can_receive(host.id, shard, coordinator.cluster)
    }
  }

  prove every host in idle.hosts {
    if is_fresh {
      idle.is_least_failed(host, id, shard, [], coordinator.failures)
        == is_best_place(host.id, id, coordinator)
    }
  }

  idle.best_for(id, shard, [], coordinator.failures)?.id
}

// Whether any repair is running or waiting its turn. One that has no source or no place isn't, and
// nor is one that keeps failing.
pub fn is_repairing(edit coordinator: Coordinator) -> Bool {
  claim same_books(old coordinator, coordinator)
  claim result == (has_running_repair(coordinator) or has_possible_repair(coordinator))

  is_running = coordinator.jobs.any(job => {
    id = job.step.shard
    coordinator.cluster.shards[id].is_short() and not coordinator.failures.is_at_failure_limit(id)
  })

  if is_running { return true }

  targets = all_targets(coordinator, Task.repair.pool)
  first_possible(edit coordinator, :repair, targets) is not none
}

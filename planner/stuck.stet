// Finds the shards that no plan can help until the cluster changes, or the controller retries them.

part lemmas/stuck

import /coordinator { Coordinator }
import /core/changes { has_hit_failure_limit }
import /core/cluster { Cluster, is_placed }
import /core/failures { Failures }
import /core/shard { RackId, Shard, ShardId }
import ./host { Host }
import ./needs {
  can_be_copied, has_blocked_arrival, has_failing_drop, has_place, has_source, is_candidate,
  is_denied_copy, is_stuck, needs_copy, tests_agree, uses_any,
}
import ./targets { Targets, are_leaving_racks, all_targets, finds_every_place, leaving_racks }
import ./work { Task, task_for }

pub type Obstacle =
  | no_complete_copy  // There's nothing to copy from.
  | no_free_rack      // No rack that it may use has a machine that isn't retiring.
  | no_room           // No machine that it may use has the space.
  | keeps_failing     // It has a source and a place, but has failed too often.
  | in_maintenance    // It would get its copy, but for a machine that's waiting or away.
  | drop_fails        // None of those applies, but it has a copy that can't be dropped.

pub data Stuck { shard: ShardId, reason: Obstacle }

// The list has every shard that's stuck and no other, each with its true reason.
pub spec fn lists_the_stuck(list: [Stuck], coordinator: Coordinator) -> Bool {
  (every id, _ in coordinator.cluster.shards {
    if is_stuck(id, coordinator) {
      any stuck in list { stuck.shard == id }
    }
  }) and every stuck in list { is_rightly_listed(stuck, coordinator) }
}

spec fn is_rightly_listed(stuck: Stuck, coordinator: Coordinator) -> Bool {
  coordinator.cluster.shards.get(stuck.shard) is some(shard)
    and is_stuck(stuck.shard, coordinator)
    and stuck.reason == reason_for(stuck.shard, shard, coordinator)
}

spec fn reason_for(id: ShardId, shard: Shard, coordinator: Coordinator) -> Obstacle {
  if not is_denied_copy(id, coordinator) { return :drop_fails }
  if not needs_copy(shard, coordinator.cluster) { return :in_maintenance }
  if obstacle_in(coordinator.cluster, shard) is some(reason) { return reason }
  if has_hit_failure_limit(id, coordinator.failures) { :keeps_failing } else { :in_maintenance }
}

// What would keep the shard from being copied, even if every machine in maintenance could be used.
spec fn obstacle_in(cluster: Cluster, shard: Shard) -> Obstacle? {
  if has_source(shard) and has_place(shard, cluster, :all) { return none }
  if not has_source(shard) { return :no_complete_copy }
  if any id, _ in cluster.machines { is_candidate(id, shard, cluster) } {
    :no_room
  } else {
    :no_free_rack
  }
}

pub fn find_stuck(coordinator: Coordinator) -> List<Stuck> {
  claim lists_the_stuck(result, coordinator)

  places = Places.new(coordinator)
  var found = List<Stuck>()
  ids = suspects(coordinator)
  for done, id in ids {
    invariant every other in ids[..done] {
      not is_stuck(other, coordinator) or any stuck in found { stuck.shard == other }
    }

    if obstacle(id, places, coordinator) is some(reason) { found.push(Stuck { shard: id, reason }) }
  }

  found
}

// Why the shard is stuck, if it is. The first reason that applies is given.
fn obstacle(id: ShardId, places: Places, coordinator: Coordinator) -> Obstacle? {
  proved require places.are_current(coordinator.cluster) and coordinator.cluster.shards.has(id)
  claim (result is not none) == is_stuck(id, coordinator)
  claim if result is some(reason) {
    reason == reason_for(id, coordinator.cluster.shards[id], coordinator)
  }

  cluster = coordinator.cluster
  failures = coordinator.failures
  shard = cluster.shards[id]
  proof tests_agree(shard)
  proof uses_any(shard, cluster)
  prove has_failing_drop(id, failures) == failures.has_undroppable(id, shard)

  if task_for(shard, cluster) is not none {
    if shard.complete_count() == 0 { return :no_complete_copy }

    leaving = leaving_racks(shard, cluster)
    proof finds_every_candidate(places.if_room, shard, leaving, cluster)
    proof finds_every_place(places.all, shard, leaving, cluster, :all)
    if not has_other_taker(places.if_room, shard, leaving, cluster) { return :no_free_rack }
    if not has_other_taker(places.all, shard, leaving, cluster) { return :no_room }
    if failures.is_at_failure_limit(id) { return :keeps_failing }
    if not cluster.maintenance.stages.is_empty()
        and not has_route(places, shard, leaving, cluster) {
      return :in_maintenance
    }
  } else if shard.is_short() and is_arrival_blocked(id, shard, cluster, failures) {
    return :in_maintenance
  }

  if failures.has_undroppable(id, shard) { :drop_fails } else { none }
}

// The shards that might be stuck, in order of their ids. One that's settled can only be stuck if it
// has to leave a machine, and it's then on the agenda.
fn suspects(coordinator: Coordinator) -> List<ShardId> {
  claim every id in result { coordinator.cluster.shards.has(id) }
  claim every id: ShardId {
    if coordinator.cluster.shards.has(id) and is_stuck(id, coordinator) { result.has(id) }
  }

  prove every id: ShardId {
    if is_suspect(id, coordinator) {
      coordinator.cluster.shards.has(id)
    } else {
      not (coordinator.cluster.shards.has(id) and is_stuck(id, coordinator))
    }
  } by {
    misses_no_stuck(id, coordinator)
  }

  agenda = coordinator.agenda
  var ids = copy coordinator.cluster.unsettled
  ids.extend(agenda.backlog.entries.keys())
  ids.add_all(agenda.pending)
  ids.add_all(agenda.given_up)
  prove every id: ShardId { ids.has(id) == is_suspect(id, coordinator) }
  ids.keys().sorted()
}

// The machines that may receive a copy, with more and more of the rules applied.
type Places {
  if_room: Targets,  // As if each had room for any shard.
  all: Targets,
  for_repairs: Targets,
  for_moves: Targets,
}

fn Places.new(coordinator: Coordinator) -> Places {
  claim result.are_current(coordinator.cluster)

  unlimited = coordinator.cluster.machines.filter_map((id, machine) => {
    if machine.is_retiring { return none }
    Host { id, rack: machine.rack, capacity: machine.capacity, load: 0, allowance: Int.max_value() }
  })

  Places {
    if_room: Targets.new(unlimited),
    all: all_targets(coordinator, :all),
    for_repairs: all_targets(coordinator, Task.repair.pool),
    for_moves: all_targets(coordinator, Task.evacuation.pool),
  }
}

// Whether a target that doesn't already hold the shard can take it.
fn has_other_taker(takers: Targets, shard: Shard, leaving: [RackId], cluster: Cluster) -> Bool {
  proved require every host in takers.hosts { host.allowance < 0 or is_receiver(host, cluster) }
  proved require is_placed(shard, cluster.machines) and are_leaving_racks(leaving, shard, cluster)
  claim result == any host in takers.hosts {
    host.can_take(shard, leaving) and shard.is_absent_from(host.id)
  }

  prove every host in takers.hosts {
    if host.can_take(shard, leaving) and not shard.is_absent_from(host.id) {
      cluster.maintenance.evicts_any(shard)
    }
  }

  // Trying each target is slow, and only a waiting machine can seem to be a place for its own
  // shard.
  takers.can_take(shard, leaving)
    and (leaving.is_empty()
      or not cluster.maintenance.evicts_any(shard)
      or takers.can_take_elsewhere(shard, leaving))
}

// Whether the shard has a source and a place that maintenance leaves it.
fn has_route(places: Places, shard: Shard, leaving: [RackId], cluster: Cluster) -> Bool {
  proved require places.are_current(cluster)
  proved require is_placed(shard, cluster.machines) and are_leaving_racks(leaving, shard, cluster)
  claim result == can_be_copied(shard, cluster)

  proof finds_every_place(places.for_repairs, shard, leaving, cluster, :reachable)
  proof finds_every_place(places.for_moves, shard, leaving, cluster, :in_service)
  if not cluster.maintenance.has_source(shard) { return false }
  if shard.is_short() { return places.for_repairs.can_take(shard, leaving) }
  not cluster.maintenance.pins(shard) and places.for_moves.can_take(shard, leaving)
}

// Whether a copy that has arrived can be neither promoted nor dropped until a machine is back.
fn is_arrival_blocked(id: ShardId, shard: Shard, cluster: Cluster, failures: Failures) -> Bool {
  claim result == has_blocked_arrival(id, shard, cluster, failures)

  maintenance = cluster.maintenance
  shard.replicas.any(replica => {
    if replica.state != :copied { return false }

    is_rack_taken = shard.replicas.any(other => {
      other.rack == replica.rack and other.state == :partial and maintenance.is_away(other.machine)
    })

    is_last =
      shard.complete_count() > 0 and not maintenance.is_whole_elsewhere(shard, replica.machine)
    is_rack_taken or (is_last and failures.is_displaced(id, shard, replica))
  })
}

// Finds the next shard that can be given a copy, without regard to which machines are busy.

import /coordinator { Coordinator, same_books }
import /core/cluster { Cluster }
import /core/shard { ShardId, is_only_one_in }
import ./host { is_open }
import ./needs { can_evacuate, is_queued, may_be_copied, needs_repair, pins_agree, tests_agree }
import ./targets { Targets, finds_every_place, leaving_racks }
import ./work { Task }

// The task's most urgent shard that has a source, and a place among the targets.
pub fn first_possible(edit coordinator: Coordinator, task: Task, targets: Targets) -> ShardId? {
  proved require targets.is_complete(coordinator.cluster, task.pool)
  claim same_books(old coordinator, coordinator)
  claim if result is some(id) {
    is_possible(task, id, coordinator)
  } else {
    every id: ShardId { not is_possible(task, id, coordinator) }
  }

  coordinator.catch_up()
  spec was = coordinator
  search = coordinator.agenda.backlog.search(
    task,
    lane => targets.room_for(lane),
    id => has_target(id, targets, coordinator.cluster),
  )

  prove every id: ShardId {
    is_possible(task, id, was)
      == (was.agenda.backlog.entries.get(id) is some(entry)
        and entry.is_sought(task, targets.room_for(entry.lane))
        and has_target(id, targets, was.cluster))
  } by {
    is_sought_if_possible(task, id, targets, was)
  }

  coordinator.set_aside(search.passed, task)

  search.found
}

fn has_target(id: ShardId, targets: Targets, cluster: Cluster) -> Bool {
  shard = cluster.shards[id]
  targets.can_take(shard, leaving_racks(shard, cluster))
}

pub spec fn is_possible(task: Task, id: ShardId, coordinator: Coordinator) -> Bool {
  match task {
    :repair => coordinator.cluster.shards.get(id) is some(shard)
      and needs_repair(shard)
      and may_be_copied(id, coordinator)
    :evacuation => can_evacuate(id, coordinator)
  }
}

// What a lane says of its shards hides none that has a place.
proof fn is_sought_if_possible(
  task: Task,
  id: ShardId,
  targets: Targets,
  coordinator: Coordinator,
) {
  spec cluster = coordinator.cluster

  require targets.is_complete(cluster, task.pool) and coordinator.agenda.pending.is_empty()

  claim is_possible(task, id, coordinator)
    == (coordinator.agenda.backlog.entries.get(id) is some(entry)
      and entry.is_sought(task, targets.room_for(entry.lane))
      and has_target(id, targets, cluster))

  is_queued(id, coordinator)
  if coordinator.agenda.backlog.entries.get(id) is some(entry) {
    shard = cluster.shards[id]
    leaving = leaving_racks(shard, cluster)
    tests_agree(shard)
    pins_agree(shard, cluster)
    prove every rack in entry.lane.closed { not is_open(rack, shard, leaving) } by {
      is_only_one_in(rack, shard)
    }

    finds_every_place(targets, shard, leaving, cluster, task.pool)
  }
}

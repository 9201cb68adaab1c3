// Replaces missing copies, starting with the shards that have the fewest left.

import /core/coordinator { Coordinator, only_ordered }
import /core/shard { Shard, ShardId }
import ./targets { Targets, all_targets, hosts, start_copy }

type Need { shard: ShardId, expected_count: Int, size: Int }

// Large shards go before small ones, as they're the hardest to find room for.
fn is_more_urgent(a: Need, b: Need) -> Bool {
  (a.expected_count, -a.size, a.shard) < (b.expected_count, -b.size, b.shard)
}

fn need_of(id: ShardId, shard: Shard) -> Need? {
  if not shard.lacks_replica() or shard.complete_count() == 0 { return none }
  Need { shard: id, expected_count: shard.expected_count(), size: shard.size }
}

// The shards that lack a copy, and have both a source and a place for one.
fn repairable(coordinator: Coordinator) -> List<Need> {
  targets = all_targets(coordinator)
  coordinator.cluster.unsettled.filter_map(id => {
    shard = coordinator.cluster.shards[id]
    if targets.can_take(shard) { need_of(id, shard) } else { none }
  })
}

// A repair shouldn't wait for the best machine while another one is free.
fn idle_targets(coordinator: Coordinator) -> Targets {
  Targets.new(hosts(coordinator).filter(host => not coordinator.is_busy(host.id)))
}

pub fn start_repairs(edit coordinator: Coordinator) {
  claim only_ordered(old coordinator, coordinator)

  var queue = Heap.of(repairable(coordinator), is_more_urgent), targets = idle_targets(coordinator)
  while coordinator.has_free_slot() {
    invariant only_ordered(old coordinator, coordinator)

    need = queue.pop(is_more_urgent) else return
    if not start_copy(edit coordinator, need.shard, targets) { continue }

    targets = idle_targets(coordinator)
    if need_of(need.shard, coordinator.cluster.shards[need.shard]) is some(next) {
      queue.push(next, is_more_urgent)
    }
  }
}

// Whether any repair is running or waiting its turn. One that has no source or no place isn't.
pub fn is_repairing(coordinator: Coordinator) -> Bool {
  coordinator.jobs.any(job => coordinator.cluster.shards[job.step.shard].is_short())
    or not repairable(coordinator).is_empty()
}

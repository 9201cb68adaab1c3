// The shards that have work to be ordered, so that a plan needn't look at all the others. A shard
// is filed again whenever it changes, or its failures or one of its machines do.

part filing

import sorted { SortedMap }
import /core/changes { only_stage_changed }
import /core/cluster { Cluster, is_placed }
import /core/failures { Failures }
import /core/shard { MachineId, RackId, Shard, ShardId }
import /planner/needs { is_best_source, needs_move }
import /planner/targets { best_sources }
import /planner/work { is_untidy, next_action, task_for }
import ./backlog { Backlog, Entry, Lane }

// Each search looks at every lane, so more of them would cost more than they save.
const max_lanes = 10_000

pub type Agenda {
  // The shards that have a promote or a drop to be ordered, by whether they're short.
  pub readonly untidy_short: SortedMap<ShardId, ()> = SortedMap.new(),
  pub readonly untidy_healthy: SortedMap<ShardId, ()> = SortedMap.new(),
  // The shards that need a copy, have a complete one, and don't keep failing.
  pub readonly backlog: Backlog = Backlog.new(),
  pub readonly pending: Set<ShardId> = Set(),  // More of those, which have yet to join it.
  // The shards that need a copy, but keep failing. Only the stuck list reads this.
  pub readonly given_up: Set<ShardId> = Set(),
}
  claim @untidy_short.is_valid() and @untidy_healthy.is_valid()

pub fn Agenda.new() -> Agenda { Agenda {} }

// Puts a shard where it now belongs, which is nowhere if it needs nothing or has been removed. One
// that belongs in the backlog is left pending, until `catch_up`.
pub fn Agenda.note(edit self, id: ShardId, cluster: Cluster, failures: Failures) {
  claim @has_noted([id], old self, cluster, failures)

  _ = @untidy_short.remove(id)
  _ = @untidy_healthy.remove(id)
  @backlog.remove(id)
  if is_given_up(id, cluster, failures) { @given_up.add(id) } else { @given_up.swap_remove(id) }
  shard = cluster.shards.get(id) else {
    @pending.swap_remove(id)
    return
  }

  if is_untidy(id, shard, cluster, failures) {
    edit untidy = if shard.is_short() { @untidy_short } else { @untidy_healthy }
    _ = untidy.put(id, ())
  }

  if lane_for(id, cluster, failures) is none { @pending.swap_remove(id) } else { @pending.add(id) }
}

// Moves the pending shards into the backlog.
pub fn Agenda.catch_up(edit self, cluster: Cluster, failures: Failures) {
  claim @has_noted([], old self, cluster, failures) and @pending.is_empty()

  ids = replace(edit @pending, Set()).into_list()
  for done, id in ids {
    invariant every each: ShardId {
      if ids[..done].has(each) {
        @backlog.entries.get(each) is some(entry) and describes(entry, each, cluster, failures)
      } else {
        @backlog.entries.get(each) == (old @backlog).entries.get(each)
      }
    }

    lane = lane_for(id, cluster, failures) else panic("only a shard that needs a copy is pending")
    @backlog.put(id, Entry { lane, size: cluster.shards[id].size })
  }
}

// Moves a shard of the backlog to the lane of those that can use the same targets, and the same
// sources too if it's waiting for one. Few shards have the same sources, so that's left out where
// it can be.
pub fn Agenda.set_aside(
  edit self,
  id: ShardId,
  awaits_source: Bool,
  cluster: Cluster,
  failures: Failures,
) {
  claim @has_noted([], old self, cluster, failures)

  if @backlog.lanes.size >= max_lanes { return }

  shard = cluster.shards[id]
  lane = Lane {
    ..@backlog.entries[id].lane,
    closed: shard.replicas
      .filter_map(replica => if cluster.is_leaving(shard, replica) { none } else { replica.rack })
      .sorted(),
    blamed: failures.blamed_targets(id, shard)
      .map(machine => (machine, failures.count_on(id, machine))),
    sources: if awaits_source { best_sources(id, cluster, failures).sorted() } else { [] },
  }

  prove are_closed(lane.closed, shard, cluster) and has_all_closed(lane.closed, shard, cluster)
  prove is_blamed_by(lane, id, shard, failures)
  prove lane.sources.is_empty() or has_best_sources(lane.sources, id, cluster, failures)
  @backlog.put(id, Entry { lane, size: shard.size })
}

// The lane that a shard begins in, if it belongs in the backlog.
fn lane_for(id: ShardId, cluster: Cluster, failures: Failures) -> Lane? {
  shard = try cluster.shards.get(id)
  if shard.complete_count() == 0 or failures.is_at_failure_limit(id) { return none }

  maintenance = cluster.maintenance
  match try task_for(shard, cluster) {
    :repair => Lane {
      task: :repair,
      is_held: not maintenance.has_source(shard),
      count: shard.expected_count() - maintenance.away_count(shard),
    }
    :evacuation => Lane { task: :evacuation, is_held: maintenance.pins(shard) }
  }
}

fn is_given_up(id: ShardId, cluster: Cluster, failures: Failures) -> Bool {
  failures.is_at_failure_limit(id)
    and cluster.shards.get(id) is some(shard)
    and task_for(shard, cluster) is not none
}

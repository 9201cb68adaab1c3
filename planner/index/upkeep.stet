// Keeps the Coordinator's indexes up to date. Nothing here changes the books. The Coordinator
// claims that its agenda is right, so even the planner can only change that through this part.

part of coordinator

// A report or an order calls this with every shard whose copies, failures or machines it changed.
fn refile(
  edit agenda: Agenda,
  edit stocks: Stocks,
  ids: [ShardId],
  cluster: Cluster,
  failures: Failures,
) {
  claim agenda.has_noted(ids, old agenda, cluster, failures)

  refile_lazily(edit agenda, edit stocks, ids, cluster, failures)
  agenda.catch_up(cluster, failures)
}

// The same, but it puts off sorting the shards into the backlog. That's for the reports that load a
// cluster, as nearly every shard is short until the last of its copies has been reported.
fn refile_lazily(
  edit agenda: Agenda,
  edit stocks: Stocks,
  ids: [ShardId],
  cluster: Cluster,
  failures: Failures,
) {
  claim agenda.has_noted(ids, old agenda, cluster, failures)

  for done, id in ids {
    invariant agenda.has_noted(ids[..done], old agenda, cluster, failures)

    agenda.note(id, cluster, failures)
    stocks.note(id, cluster, failures)
  }
}

// Brings the backlog up to date, as it has to be before it's searched.
pub fn Coordinator.catch_up(edit self) {
  claim same_books(old self, self) and @agenda.pending.is_empty()

  @agenda.catch_up(@cluster, @failures)
}

// Sorts the shards that a search passed over into lanes that the next one can skip.
pub fn Coordinator.set_aside(edit self, passed: [ShardId], task: Task) {
  claim same_books(old self, self)

  for id in passed {
    // Only a repair gives way to the next while its source is busy.
    awaits_source = task == :repair and not has_free_source(id, self)
    @agenda.set_aside(id, awaits_source, @cluster, @failures)
  }
}

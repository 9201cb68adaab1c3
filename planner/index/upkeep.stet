// Keeps the Coordinator's indexes up to date. Nothing here changes the books.

part of coordinator

// A report or an order calls this with every shard whose copies, failures or machines it changed.
fn refile(
  edit agenda: Agenda,
  edit stocks: Stocks,
  ids: [ShardId],
  cluster: Cluster,
  failures: Failures,
) {
  claim agenda.has_noted(ids, old agenda, cluster, failures)

  refile_lazily(edit agenda, edit stocks, ids, cluster, failures)
  agenda.catch_up(cluster, failures)
}

// The same, but it puts off sorting the shards into the backlog. That's for the reports that load a
// cluster, as nearly every shard is short until the last of its copies has been reported.
fn refile_lazily(
  edit agenda: Agenda,
  edit stocks: Stocks,
  ids: [ShardId],
  cluster: Cluster,
  failures: Failures,
) {
  claim agenda.has_noted(ids, old agenda, cluster, failures)

  for done, id in ids {
    invariant agenda.has_noted(ids[..done], old agenda, cluster, failures)

    agenda.note(id, cluster, failures)
    stocks.note(id, cluster, failures)
  }
}

// Brings the backlog up to date, as it has to be before it's searched.
pub fn Coordinator.catch_up(edit self) {
  claim same_books(old self, self) and @agenda.pending.is_empty()

  @agenda.catch_up(@cluster, @failures)
}

// Notes that a plan had to pass over a shard of the backlog. This only makes later plans quicker.
pub fn Coordinator.set_aside(edit self, id: ShardId, awaits_source: Bool) {
  claim same_books(old self, self)

  @agenda.set_aside(id, awaits_source, @cluster, @failures)
}

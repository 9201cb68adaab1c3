// Keeps the Coordinator's indexes up to date. Nothing here changes the books.

part of coordinator

// Brings the backlog up to date, as it has to be before it's searched.
pub fn Coordinator.catch_up(edit self) {
  claim only_agenda_changed(old self, self) and @agenda.pending.is_empty()

  @agenda.catch_up(@cluster, @failures)
}

// Notes that a plan had to pass over a shard of the backlog. This only makes later plans quicker.
pub fn Coordinator.set_aside(edit self, id: ShardId, awaits_source: Bool) {
  claim only_agenda_changed(old self, self)

  @agenda.set_aside(id, awaits_source, @cluster, @failures)
}

// Notes the machines that have room, for the calls of `pick_to_move` that follow.
pub fn Coordinator.see_receivers(edit self, receivers: [Host]) {
  claim only_agenda_changed(old self, self)

  @agenda.stocks.see_receivers(receivers)
}

// The donor's shard that's best moved to one of the `emptier` machines, which stays below the
// ceiling.
pub fn Coordinator.pick_to_move(
  edit self,
  donor: MachineId,
  ceiling: i128,
  emptier: [Host],
) -> ShardId? {
  claim only_agenda_changed(old self, self)
  claim if result is some(id) { @cluster.shards.has(id) and @cluster.shards[id].is_exact() }

  @agenda.stocks.pick(donor, ceiling, emptier, @cluster, @failures)
}

pub spec fn only_agenda_changed(was: Coordinator, now: Coordinator) -> Bool {
  now.settings == was.settings
    and identical(now.jobs, was.jobs)
    and identical(now.failures, was.failures)
    and identical(now.cluster, was.cluster)
}

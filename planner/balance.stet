// Evens out the machines, by moving shards from the fullest to the emptiest.
//
// A move has to leave its target less full than the machine that it relieves was. So the fullest
// of the two always improves, no shard goes back and forth, and the moves come to an end.

import /core/coordinator { Coordinator }
import /core/failures { Failures }
import /core/shard { MachineId, Shard, ShardId }
import ./needs { is_short, repaired_nothing }
import ./room { must_give_way }
import ./targets { Host, Targets, full, hosts, start_copy }

// Moves start strictly in order, and each waits for its best target. A worse one that happened to
// be free would often have to pass the data on again later.
// `urgent` has the repairs and evacuations that are waiting for room.
pub fn relieve_fullest(edit coordinator: Coordinator, urgent: [ShardId]) {
  claim repaired_nothing(old coordinator, coordinator)

  var exhausted = Set<MachineId>()  // The machines that have nothing that can be moved.
  while coordinator.has_free_slot() {
    invariant repaired_nothing(old coordinator, coordinator)

    (shard, donor, targets) = next_move(coordinator, edit exhausted) else return
    target = targets.best_for(shard, coordinator.cluster.shards[shard], [], coordinator.failures)
      else return
    if must_give_way(coordinator, target.id, urgent) { return }
    if not start_copy(edit coordinator, shard, target.id) { return }
    coordinator.donors[shard] = donor
  }
}

// A move has ended once its copy has failed, or its drop has been ordered.
pub fn forget_ended_moves(edit coordinator: Coordinator) {
  coordinator.donors = coordinator.donors.filter((id, _) => {
    shard = coordinator.cluster.shards[id]
    shard.expected_count() > shard.required
  })
}

fn next_move(
  coordinator: Coordinator,
  edit exhausted: Set<MachineId>,
) -> (ShardId, MachineId, Targets)? {
  claim if result is some(move) { not is_short(move.0, coordinator.cluster) }

  ranked =
    hosts(coordinator).sorted_by(host => (not is_overfilled(host), -host.fullness(), host.id))
  receivers = ranked.filter(host => host.allowance > 0)
  emptiest = try receivers.last()
  for donor in ranked {
    if exhausted.has(donor.id) { continue }
    ceiling = ceiling_for(donor, coordinator.settings.tolerance_percent)

    // The other donors' ceilings are lower still.
    if emptiest.fullness() >= ceiling { return none }

    targets = Targets.new(receivers.map(host => held_below(host, ceiling)))
    if best_shard(coordinator, donor.id, targets) is some(shard) {
      return (shard, donor.id, targets)
    }

    exhausted.add(donor.id)
  }

  none
}

fn is_overfilled(host: Host) -> Bool { host.load > host.capacity }

// The fullness that a machine has to stay below, if it takes a shard from this one.
fn ceiling_for(donor: Host, tolerance_percent: Int) -> i128 {
  // An overfilled machine is relieved by any that has room, however little that gains.
  if is_overfilled(donor) { return full + 1 }
  donor.fullness() - tolerance_percent * (full / 100)
}

// Lowers a host's allowance, so that its fullness stays below the ceiling.
fn held_below(host: Host, ceiling: i128) -> Host {
  largest_load = (ceiling * host.capacity - 1) / full
  Host { ..host, allowance: Int(min(i128(host.allowance), largest_load - host.load)) }
}

// The shard that comes closest to half of what its target may take, as that splits the difference.
fn best_shard(coordinator: Coordinator, donor: MachineId, targets: Targets) -> ShardId? {
  claim if result is some(id) { not is_short(id, coordinator.cluster) }

  coordinator.cluster.contents[donor]
    .filter_map(id => {
      shard = coordinator.cluster.shards[id]
      allowance = try unfailed_allowance(id, shard, targets, coordinator.failures)
      if not shard.is_exact() or not 0 < shard.size <= allowance { return none }
      ((shard.size - allowance / 2).abs(), id)
    })
    .min()?.1
}

// The largest allowance that the shard could use. Evening out is never worth another try of a
// target that has failed for it.
fn unfailed_allowance(id: ShardId, shard: Shard, offered: Targets, failures: Failures) -> Int? {
  largest = try offered.allowance_for(shard, [])
  if largest < shard.size or not failures.has_any(id) { return largest }
  if failures.is_at_limit(id) { return none }

  offered.hosts
    .filter(host => host.can_take(shard, []) and failures.count_on(id, host.id) == 0)
    .max_by(host => host.allowance)?.allowance
}

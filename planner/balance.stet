// Evens out the machines, by moving shards from the fullest to the emptiest.
//
// A move has to leave its target less full than the machine that it relieves was. So the fullest
// of the two always improves, no shard goes back and forth, and the moves come to an end. Once
// copies fail, that has to hold however the other moves under way end.

import /coordinator { Coordinator, only_ordered, same_books }
import /core/shard { MachineId, RackId, ShardId }
import ./host { Host, full }
import ./needs { is_short, repaired_nothing }
import ./room { must_give_way }
import ./targets { Targets, hosts, is_outgoing, start_copy }

type Move { shard: ShardId, donor: Host, target: Host }

// Moves start strictly in order, and each waits for its best target. A worse one that happened to
// be free would often have to pass the data on again later.
pub fn relieve_fullest(edit coordinator: Coordinator, before_moves: Targets) {
  claim repaired_nothing(old coordinator, coordinator)

  var exhausted = Set<MachineId>()  // The machines that have nothing that can be moved.
  while coordinator.has_free_slot() {
    invariant repaired_nothing(old coordinator, coordinator)

    move = next_move(edit coordinator, edit exhausted) else return
    prove only_ordered(old coordinator, coordinator)
    prove repaired_nothing(old coordinator, coordinator)
    if must_give_way(coordinator, move.target.id, [:repair, :evacuation], before_moves) { return }
    if coordinator.failures.has_had_any and counts_on_others(move, coordinator) { return }
    if not start_copy(edit coordinator, move.shard, move.target.id) { return }
    coordinator.donors[move.shard] = move.donor.id
  }
}

// Whether the move wouldn't be worth making if the moves onto its donor and off its target failed.
// It might then be undone, and as each promote clears its shard's failures, that could go on
// forever.
fn counts_on_others(move: Move, coordinator: Coordinator) -> Bool {
  shards = coordinator.cluster.shards
  var donor = move.donor, target = move.target
  for job in coordinator.jobs {
    step = job.step
    if step.machine == donor.id and step.action != :drop { donor.load -= shards[step.shard].size }
  }

  for id, machine in coordinator.donors {
    if machine == target.id and is_outgoing(shards[id], machine, coordinator.cluster) {
      target.load += shards[id].size
    }
  }

  target.fullness(shards[move.shard].size)
    >= ceiling_for(donor, coordinator.settings.tolerance_percent)
}

// A move has ended once its copy has failed, or its drop has been ordered.
pub fn forget_ended_moves(edit coordinator: Coordinator) {
  coordinator.donors = coordinator.donors.filter((id, _) => {
    shard = coordinator.cluster.shards[id]
    shard.expected_count() > shard.required or shard.is_replacing()
  })
}

fn next_move(edit coordinator: Coordinator, edit exhausted: Set<MachineId>) -> Move? {
  claim same_books(old coordinator, coordinator)
  claim if result is some(move) { not is_short(move.shard, coordinator.cluster) }

  ranked = fullest_first(hosts(coordinator, :in_service))
  receivers = ranked.filter(host => host.allowance > 0)
  coordinator.stocks.receivers.see(receivers)
  for donor in ranked {
    if exhausted.has(donor.id) { continue }
    ceiling = ceiling_for(donor, coordinator.settings.tolerance_percent)
    emptier = receivers[receivers.partition_point(host => host.fullness() >= ceiling)..]

    // The other donors' ceilings are lower still.
    if emptier.is_empty() { return none }

    picked =
      coordinator.stocks.pick(donor.id, ceiling, emptier, coordinator.cluster, coordinator.failures)
    if picked is some(id) {
      shard = coordinator.cluster.shards[id]
      leaving: List<RackId> = if shard.is_replaceable_in(donor.rack) { [donor.rack] } else { [] }
      takers = Targets.new(emptier.map(host => host.held_below(ceiling)))
      target = takers.best_for(id, shard, leaving, coordinator.failures)
        else panic("the shard was chosen because a target can take it")
      return Move { shard: id, donor, target }
    }

    exhausted.add(donor.id)
  }

  none
}

// Any that's overfilled comes first, and a tie goes to the lowest id.
fn fullest_first(take all: List<Host>) -> List<Host> {
  all.sort_by(host => host.id)
  overfilled = all.filter(is_overfilled).sorted_by(host => -host.fullness())

  // The others' fullness fits in an Int, which is much quicker to sort by.
  all.retain(host => not is_overfilled(host))
  all.sort_by_int(host => -Int(host.fullness()))
  overfilled + all
}

fn is_overfilled(host: Host) -> Bool { host.load > host.capacity }

// The fullness that a machine has to stay below, if it takes a shard from this one.
fn ceiling_for(donor: Host, tolerance_percent: Int) -> i128 {
  // An overfilled machine is relieved by any that has room, however little that gains.
  if is_overfilled(donor) { return full + 1 }
  donor.fullness() - tolerance_percent * (full / 100)
}

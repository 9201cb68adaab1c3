// Hands out the free slots: first to repairs, then to the promotes and drops of healthy shards, and
// then to new moves.

import /coordinator { Coordinator, only_ordered }
import ./balance { forget_ended_moves, relieve_fullest }
import ./evacuate { evacuate, is_evacuating }
import ./needs
import ./repair { is_repairing, start_repairs }
import ./targets { all_targets }
import ./tidy { tidy_shards }

pub fn start_steps(edit coordinator: Coordinator) {
  claim only_ordered(old coordinator, coordinator)
  claim needs.gives_repairs_the_slots(old coordinator, coordinator)
  claim needs.moves_after_repairs(old coordinator, coordinator)
  claim needs.evens_out_last(old coordinator, coordinator)
  claim if coordinator.jobs.is_empty() { needs.is_all_done(coordinator) }

  forget_ended_moves(edit coordinator)
  help_short_shards(edit coordinator)
  if not coordinator.has_free_slot() { return }

  spec repaired = coordinator
  tidy_shards(edit coordinator, are_short: false)
  spec tidied = coordinator
  prove if tidied.jobs.is_empty() { not needs.has_possible_repair(tidied) } by {
    needs.possible_is_ready(repaired)
  }

  if coordinator.has_free_slot() and not is_repairing(edit coordinator) {
    start_moves(edit coordinator)
    proof needs.moved_in_turn(old coordinator, tidied, coordinator)
    prove if coordinator.jobs.is_empty() { needs.is_all_done(coordinator) } by {
      needs.nothing_is_left(coordinator)
    }
  }

  proof needs.frees_no_repairs(repaired, coordinator)
  proof needs.frees_no_promotes(repaired, coordinator)
}

// Promotes and drops go before copies, as they finish a repair or clear its way.
fn help_short_shards(edit coordinator: Coordinator) {
  claim needs.only_repaired(old coordinator, coordinator)
  claim needs.evened_nothing(old coordinator, coordinator)
  claim if coordinator.has_free_slot() {
    not needs.has_ready_repair(coordinator) and not needs.has_ready_promote(coordinator.cluster)
  }

  claim if coordinator.jobs.is_empty() {
    every id, shard in coordinator.cluster.shards {
      if shard.is_short() {
        needs.is_tidy(id, shard, coordinator.cluster, coordinator.failures)
      }
    }
  }

  tidy_shards(edit coordinator, are_short: true)
  spec tidied = coordinator
  prove needs.only_repaired(old coordinator, tidied)
  proof needs.stays_short(old coordinator, tidied)

  // This step keeps the proof well within the prover's limits.
  prove if tidied.has_free_slot() { not needs.has_ready_promote(tidied.cluster) }
  if coordinator.has_free_slot() { start_repairs(edit coordinator) }
  proof needs.frees_no_promotes(tidied, coordinator)
}

fn start_moves(edit coordinator: Coordinator) {
  claim needs.repaired_nothing(old coordinator, coordinator)
  claim needs.only_evacuated(old coordinator, coordinator)
    or not needs.has_possible_evacuation(coordinator)
  claim if coordinator.jobs.is_empty() { not needs.has_possible_evacuation(coordinator) }

  before_moves = all_targets(coordinator, :all)
  if not evacuate(edit coordinator, before_moves) { return }

  // A shard that's on the move may need room for another move after that one.
  if is_evacuating(coordinator) { return }

  spec evacuated = coordinator
  relieve_fullest(edit coordinator, before_moves)
  proof needs.frees_no_evacuation(evacuated, coordinator)
}

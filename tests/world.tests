// Plays a controller whose machines fail, return, shrink, retire and reboot at random. It keeps its
// own record of the disks, and judges every plan by that and by SPEC.md, and not by the library's
// books.

import random
import /coordinator { Settings }
import /core/fixtures { add_shard, with_machines }
import /core/shard { MachineId }
import ./controller { settle_failing }
import ./world/judge { expect_even, expect_shards_settled, replan }
import ./world/record { World }
import ./world/simulator { add_fault, end_step, new_world, read_sources, set_maintenance, upset }

fn play_upsets(edit world: World) {
  for _ in 0..world.rng.below(60) {
    if world.rng.below(3) > 0 { replan(edit world) }
    if world.orders.is_empty() or world.rng.below(3) == 0 {
      upset(edit world)
    } else {
      end_step(edit world, may_fail: true)
    }

    read_sources(edit world)
  }
}

// Upsets nothing more. The work has to end, with the cluster as good as it can be.
fn play_to_the_end(edit world: World, max_steps: Int = 2000) {
  var step_count = 0
  replan(edit world)
  while not world.orders.is_empty() {
    step_count += 1
    expect step_count < max_steps
    end_step(edit world, may_fail: false)
    read_sources(edit world)
    replan(edit world)
  }

  expect_shards_settled(world)
  expect_even(world)
}

test "no step does harm, and the work ends with the cluster as good as it can be" (seed: u64) {
  // With the larger unit, a machine's total can come close to the most that 64 bits hold.
  var world = new_world(seed, each(1, Int.max_value() / 400))
  play_upsets(edit world)
  play_to_the_end(edit world, 500)
}

test "however many copies fail, the work ends, and each shard is right or listed" (seed: u64) {
  var world = new_world(seed, 1)
  for _ in 0..1 + world.rng.below(3) { add_fault(edit world) }
  play_upsets(edit world)
  play_to_the_end(edit world)
}

test "maintenance does no harm, and the work that waited for it carries on" (seed: u64) {
  var world = new_world(seed, 1)
  world.has_reboots = true
  for _ in 0..world.rng.below(3) { add_fault(edit world) }

  // Few machines are cleared until the first repairs are done.
  for _ in 0..2 {
    play_upsets(edit world)
    play_to_the_end(edit world)
  }

  for id in copy world.asked { set_maintenance(edit world, id, false) }
  play_to_the_end(edit world)
}

test "a removed shard leaves nothing behind, even when its id is used again" (seed: u64) {
  var world = new_world(seed, 1)
  world.has_removals = true
  world.has_reboots = world.rng.below(2) == 0
  for _ in 0..world.rng.below(3) { add_fault(edit world) }

  for _ in 0..2 {
    play_upsets(edit world)
    play_to_the_end(edit world)
  }
}

test "however many drops fail too, the work ends, and each shard is right or listed" (seed: u64) {
  var world = new_world(seed, 1)
  world.has_failing_drops = true
  world.has_removals = world.rng.below(3) == 0
  world.has_reboots = world.rng.below(2) == 0
  for _ in 0..1 + world.rng.below(3) { add_fault(edit world) }

  // Few drops have failed five times until the work has ended once.
  for _ in 0..3 {
    play_upsets(edit world)
    play_to_the_end(edit world)
  }
}

// Luck would get the tests above out of a cycle, so here each plan's steps all end before the next.
test "evening out ends while a new machine fails every copy, however regular the timing" (
  seed: u64,
) {
  var rng = random.new(seed)
  for _ in 0..20 {
    settings = Settings { max_steps: 4 + rng.below(5), max_copies_per_machine: 2 + rng.below(3) }
    rack_size = 1 + rng.below(2)
    old_count = 2 + rng.below(4)
    machines = List.filled_by(old_count + 1, at => u64(at / rack_size * 10 + at % rack_size))
    var coordinator = with_machines(machines, settings)
    for id in 0..4 + rng.below(6) {
      var holders = copy machines[..old_count]
      rng.shuffle(edit holders)
      required = 1 + rng.below(2)
      add_shard(edit coordinator, u64(id), 5 + rng.below(25), required, holders[..required])
    }

    _ = settle_failing(edit coordinator, step => {
      step.action != :drop and step.machine == MachineId(machines[old_count])
    })
  }
}

// Compares each pick with a plain search of the donor's shards, while everything keeps changing.

import random
import /coordinator { Coordinator }
import /core/cluster { Condition }
import /core/fixtures {
  add_machine, add_shard, copy_step, drop_step, finish_all, report, with_machines,
}
import /planner/host { full }

const machines: List<u64> = [11, 12, 21, 22, 31, 41]
const shard_count = 12

fn plain_pick(coordinator: Coordinator, donor: MachineId, takers: [Host]) -> ShardId? {
  cluster = coordinator.cluster
  failures = coordinator.failures
  rack = cluster.machines[donor].rack
  cluster.contents[donor]
    .filter_map(id => {
      shard = cluster.shards[id]
      if not shard.is_exact() or shard.size == 0 { return none }
      if cluster.maintenance.pins(shard) or failures.is_at_failure_limit(id) { return none }

      usable =
        takers.filter(host => host.allowance >= shard.size and failures.count_on(id, host.id) == 0)
      free = usable.filter(host => not shard.is_in_rack(host.rack))
      within = usable.filter(host => host.rack == rack and not shard.has_rack_mate(donor, rack))
      allowance =
        try (if free.is_empty() { within } else { free }).map(host => host.allowance).max()
      (free.is_empty(), (shard.size - allowance / 2).abs(), id)
    })
    .min()?.2
}

fn renew_shard(edit coordinator: Coordinator, edit rng: random.Rng, id: u64) {
  if coordinator.cluster.shards.has(ShardId(id)) { coordinator.remove_shard(ShardId(id)) }
  var holders = copy machines
  rng.shuffle(edit holders)
  required = 1 + rng.below(3)
  add_shard(edit coordinator, id, rng.below(12), required, holders[..required])
}

fn change_books(edit coordinator: Coordinator, edit rng: random.Rng) {
  id = u64(rng.below(shard_count))
  shard = copy coordinator.cluster.shards[ShardId(id)]
  machine = machines[rng.below(machines.size)]
  match rng.below(9) {
    0 => renew_shard(edit coordinator, edit rng, id)
    1 => coordinator.set_shard(ShardId(id), rng.below(12), max(1, shard.replicas.size))
    2 => coordinator.set_maintenance(MachineId(machine), rng.below(4) == 0)
    3 => coordinator.retry_failed()
    4 => report(edit coordinator, id, machine, Condition.all[rng.below(3)])
    5 => {
      held = coordinator.cluster.contents[MachineId(machine)].map(each => u64(each))
      coordinator.remove_machine(MachineId(machine))
      add_machine(edit coordinator, machine, held)
    }
    else => {
      source = shard.replicas.first() else return
      if not coordinator.start(copy_step(id, u64(source.machine), machine)) { return }
      finish_all(edit coordinator, :failed)
      expect coordinator.start(drop_step(id, machine))
      finish_all(edit coordinator)
    }
  }
}

fn any_host(edit rng: random.Rng, id: u64) -> Host {
  Host {
    id: MachineId(id),
    rack: RackId(id / 10),
    capacity: 100 + 50 * rng.below(2),
    load: 40 + rng.below(25),
    allowance: rng.below(16),
  }
}

test "a stock gives the shard that a plain search would, whatever it has seen before" (seed: u64) {
  var rng = random.new(seed), coordinator = with_machines(machines)
  for id in 0..shard_count { renew_shard(edit coordinator, edit rng, u64(id)) }

  var hosts = machines.map(id => any_host(edit rng, id))
  for _ in 0..200 {
    at = rng.below(machines.size)
    if rng.below(3) == 0 { change_books(edit coordinator, edit rng) }
    if rng.below(2) == 0 { hosts[at] = any_host(edit rng, machines[at]) }

    receivers = hosts.filter(host => host.allowance > 0)
    coordinator.stocks.receivers.see(receivers)
    for donor in hosts {
      ceiling = donor.fullness() - rng.below(2) * full / 50
      emptier = receivers.filter(host => host.fullness() < ceiling)
      expected = plain_pick(coordinator, donor.id, emptier.map(host => host.held_below(ceiling)))
      expect coordinator.stocks.pick(
        donor.id, ceiling, emptier, coordinator.cluster, coordinator.failures,
      ) == expected
    }
  }
}

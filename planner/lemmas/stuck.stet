// Terms and lemmas for the proof of the stuck list.

part of stuck

spec fn Places.are_current(self, cluster: Cluster) -> Bool {
  are_unlimited(@if_room, cluster)
    and @all.is_complete(cluster, :all)
    and @for_repairs.is_complete(cluster, :reachable)
    and @for_moves.is_complete(cluster, :in_service)
}

// The targets are just the machines that aren't retiring, and any shard would fit on each.
spec fn are_unlimited(takers: Targets, cluster: Cluster) -> Bool {
  (every host in takers.hosts {
    is_receiver(host, cluster) and host.allowance == Int.max_value()
  })
    and every id, machine in cluster.machines {
      machine.is_retiring or any host in takers.hosts { host.id == id }
    }
}

// The host is a machine that's up, in its true rack, and isn't retiring.
spec fn is_receiver(host: Host, cluster: Cluster) -> Bool {
  cluster.machines.get(host.id) is some(machine)
    and machine.rack == host.rack
    and not machine.is_retiring
}

spec fn is_suspect(id: ShardId, coordinator: Coordinator) -> Bool {
  agenda = coordinator.agenda
  coordinator.cluster.unsettled.has(id)
    or agenda.backlog.entries.has(id)
    or agenda.pending.has(id)
    or agenda.given_up.has(id)
}

proof fn misses_no_stuck(id: ShardId, coordinator: Coordinator) {
  spec cluster = coordinator.cluster

  claim if is_suspect(id, coordinator) {
    cluster.shards.has(id)
  } else {
    not (cluster.shards.has(id) and is_stuck(id, coordinator))
  }

  prove coordinator.agenda.is_right_for(id, cluster, coordinator.failures)
  if cluster.shards.get(id) is some(shard) {
    tests_agree(shard)
    prove if has_failing_drop(id, coordinator.failures) { not shard.is_in_order() }
  }
}

proof fn finds_every_candidate(takers: Targets, shard: Shard, leaving: [RackId], cluster: Cluster) {
  require are_unlimited(takers, cluster) and are_leaving_racks(leaving, shard, cluster)
  require is_placed(shard, cluster.machines)
  claim (any id, _ in cluster.machines { is_candidate(id, shard, cluster) })
    == any host in takers.hosts {
      host.can_take(shard, leaving) and shard.is_absent_from(host.id)
    }
}

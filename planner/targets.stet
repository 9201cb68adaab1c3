// Chooses the two ends of a copy.

import /coordinator { Coordinator, only_ordered }
import /core/changes { has_hit_failure_limit }
import /core/cluster { Cluster, is_placed }
import /core/failures { Failures, count_against }
import /core/maintenance { Pool }
import /core/shard { MachineId, RackId, Shard, ShardId, each_has_its_state, is_only_one_in }
import /core/step { Step }
import ./host { Host, is_open }
import ./index/backlog { Lane }
import ./needs {
  blame, can_be_read, has_idle_source, has_place, is_best_source, is_candidate, is_idle, is_in_pool,
  is_waiting, may_replace_in, may_use,
}

// Whether the host is one of the pool's machines, and is allowed all the room that it has.
pub spec fn is_current(host: Host, cluster: Cluster, pool: Pool) -> Bool {
  cluster.machines.get(host.id) is some(machine)
    and is_in_pool(host.id, pool, cluster)
    and host.rack == machine.rack
    and host.allowance == if machine.is_retiring { -1 } else { machine.capacity - machine.used }
}

pub fn hosts(coordinator: Coordinator, pool: Pool) -> List<Host> {
  claim every host in result { is_current(host, coordinator.cluster, pool) }
  claim every id, _ in coordinator.cluster.machines {
    if is_in_pool(id, pool, coordinator.cluster) {
      any host in result { host.id == id }
    }
  }

  outgoing = outgoing_bytes(coordinator)
  var all = coordinator.cluster.machines.map((id, machine) => Host {
    id,
    rack: machine.rack,
    capacity: machine.capacity,
    load: machine.used - (outgoing.get(id) else 0),
    allowance: machine.room(),
  })

  all.retain(host => coordinator.cluster.maintenance.admits(host.id, pool))
  all
}

// The bytes that each machine still holds, but is about to be rid of.
fn outgoing_bytes(coordinator: Coordinator) -> Map<MachineId, Int> {
  var outgoing = Map<MachineId, Int>()
  for job in coordinator.jobs {
    shard = coordinator.cluster.shards[job.step.shard]
    if shard.state_on(job.step.machine) == :dropping {
      outgoing.get_or_insert(job.step.machine, 0) += shard.size
    }
  }

  for id, donor in coordinator.donors {
    shard = coordinator.cluster.shards[id]
    if is_outgoing(shard, donor, coordinator.cluster) {
      outgoing.get_or_insert(donor, 0) += shard.size
    }
  }

  outgoing
}

// Whether a move's old replica is still to be dropped, and needn't wait for a machine that's away.
pub fn is_outgoing(shard: Shard, donor: MachineId, cluster: Cluster) -> Bool {
  shard.state_on(donor) == :complete and not cluster.maintenance.has_away(shard)
}

// The machines that may receive a copy.
pub type Targets {
  pub readonly hosts: List<Host>,
  // More that could, but for being busy. A shard waits for one of these if it has failed less.
  pub readonly busy: List<Host>,
  // Each rack's largest allowance, largest first. This rules a shard out without trying every host.
  racks: List<(RackId, Int)>,
}
  claim every host in @hosts {
    any rack in @racks { rack.0 == host.rack and rack.1 >= host.allowance }
  }
  claim every rack in @racks {
    any host in @hosts { rack.0 == host.rack and rack.1 == host.allowance }
  }
  claim every j in 0..@racks.size {
    every i in 0..j { @racks[i].1 >= @racks[j].1 }
  }

pub fn Targets.new(take hosts: List<Host>, take busy: List<Host> = []) -> Targets {
  claim result.busy == old busy
  claim every host in result.hosts { (old hosts).has(host) }
  claim every host in old hosts { host.allowance < 0 or result.hosts.has(host) }

  hosts.retain(host => host.allowance >= 0)

  var largest = Map<RackId, Int>()
  for done, host in hosts {
    invariant every each in hosts[..done] {
      largest.has(each.rack) and largest[each.rack] >= each.allowance
    }

    invariant every rack, most in largest {
      any each in hosts { each.rack == rack and each.allowance == most }
    }

    edit allowance = largest.get_or_insert(host.rack, 0)
    allowance = max(allowance, host.allowance)
  }

  var racks = largest.into_list()
  racks.sort_by(((_, allowance)) => -allowance)
  Targets { hosts, busy, racks }
}

// Every machine in the pool, with all the room that it has.
pub fn all_targets(coordinator: Coordinator, pool: Pool) -> Targets {
  claim result.is_complete(coordinator.cluster, pool)

  Targets.new(hosts(coordinator, pool))
}

pub spec fn Targets.is_complete(self, cluster: Cluster, pool: Pool) -> Bool {
  @busy.is_empty()
    and (every host in @hosts { is_current(host, cluster, pool) })
    and every id, machine in cluster.machines {
      not is_in_pool(id, pool, cluster)
        or machine.is_retiring
        or machine.used > machine.capacity
        or any host in @hosts { host.id == id }
    }
}

// The racks in which the shard's only replica has to leave its machine, and may be replaced.
pub fn leaving_racks(shard: Shard, cluster: Cluster) -> List<RackId> {
  proved require is_placed(shard, cluster.machines)
  claim are_leaving_racks(result, shard, cluster)

  shard.replicas.filter_map(replica => if cluster.is_leaving(shard, replica) {
    replica.rack
  } else {
    none
  })
}

pub spec fn are_leaving_racks(racks: [RackId], shard: Shard, cluster: Cluster) -> Bool {
  every rack: RackId { racks.has(rack) == may_replace_in(rack, shard, cluster) }
}

pub proof fn finds_every_place(
  targets: Targets,
  shard: Shard,
  leaving: [RackId],
  cluster: Cluster,
  pool: Pool,
) {
  require targets.is_complete(cluster, pool) and are_leaving_racks(leaving, shard, cluster)
  require is_placed(shard, cluster.machines)
  claim has_place(shard, cluster, pool) == any host in targets.hosts {
    host.can_take(shard, leaving) and shard.is_absent_from(host.id)
  }

  // Only a waiting machine can seem to be a place for its own shard.
  claim if pool == :in_service
      or not shard.is_exact()
      or not cluster.maintenance.evicts_any(shard) {
    targets.can_take(shard, leaving) == has_place(shard, cluster, pool)
  }

  prove every host in targets.hosts {
    if host.can_take(shard, leaving) and not shard.is_absent_from(host.id) {
      is_waiting(host.id, cluster) and shard.required == 1 and shard.is_exact()
    }
  }
}

// A machine in service whose rack is open to the shard doesn't hold it already.
pub proof fn is_a_place(id: MachineId, shard: Shard, leaving: [RackId], cluster: Cluster) {
  require are_leaving_racks(leaving, shard, cluster) and is_placed(shard, cluster.machines)
  require cluster.machines.get(id) is some(machine)
    and not machine.is_retiring
    and is_open(machine.rack, shard, leaving)
  require is_in_pool(id, :in_service, cluster)
  claim is_candidate(id, shard, cluster)
}

// The largest allowance in any rack that isn't closed to the lane.
pub fn Targets.room_for(self, lane: Lane) -> Int? {
  claim every host in @hosts {
    lane.closed.has(host.rack) or (result is some(room) and host.allowance <= room)
  }

  @racks.first_where(((rack, _)) => not lane.closed.has(rack))?.1
}

// The largest allowance in any rack that's open to the shard.
fn Targets.allowance_for(self, shard: Shard, leaving: [RackId]) -> Int? {
  @racks.first_where(((rack, _)) => is_open(rack, shard, leaving))?.1
}

pub fn Targets.can_take(self, shard: Shard, leaving: [RackId]) -> Bool {
  claim result == any host in @hosts { host.can_take(shard, leaving) }

  @allowance_for(shard, leaving) is some(allowance) and shard.size <= allowance
}

// The same, without the machines that hold the shard. This has to try each host.
pub fn Targets.can_take_elsewhere(self, shard: Shard, leaving: [RackId]) -> Bool {
  claim result == any host in @hosts {
    host.can_take(shard, leaving) and shard.is_absent_from(host.id)
  }

  @hosts.any(host => host.can_take(shard, leaving) and shard.state_on(host.id) is none)
}

// Of the targets that pass `is_usable`, those that have failed no more than any such machine, busy
// or not, that has room for this size.
pub fn Targets.least_failed(
  self,
  size: Int,
  is_usable: fn(Host) -> Bool,
  failures_of: fn(MachineId) -> Int,
) -> List<Host> {
  claim every host in result { @hosts.has(host) }
  claim every host in @hosts {
    result.has(host)
      == (is_usable(host) and every rival in @hosts + @busy {
        if is_usable(rival) and rival.allowance >= size {
          failures_of(host.id) <= failures_of(rival.id)
        }
      })
  }

  usable = @hosts.filter(is_usable)
  among_idle = fewest_failures(usable, size, failures_of)
  among_busy = fewest_failures(@busy.filter(is_usable), size, failures_of)
  usable.filter(host => {
    count = failures_of(host.id)
    count <= (among_idle else count) and count <= (among_busy else count)
  })
}

fn fewest_failures(hosts: [Host], size: Int, failures_of: fn(MachineId) -> Int) -> Int? {
  hosts.filter_map(host => if host.allowance >= size { failures_of(host.id) } else { none }).min()
}

// Of the targets that have failed least for the shard, one in a free rack if it can be, and then
// the one that would be least full.
pub fn Targets.best_for(
  self,
  id: ShardId,
  shard: Shard,
  leaving: [RackId],
  failures: Failures,
) -> Host? {
  claim if @busy.is_empty() { (result is not none) == @can_take(shard, leaving) }
  claim if result is some(best) {
    @hosts.has(best) and @is_least_failed(best, id, shard, leaving, failures)
  } else {
    every host in @hosts { not @is_least_failed(host, id, shard, leaving, failures) }
  }

  if not @can_take(shard, leaving) { return none }

  // Most shards have no failures, and this is asked for every copy.
  choices = if failures.steps.get(id) is some(failed) {
    @least_failed(
      shard.size,
      host => host.can_take(shard, leaving),
      machine => count_against(machine, failed),
    )
  } else {
    @hosts.filter(host => host.can_take(shard, leaving))
  }

  // This step keeps the proof well within the prover's limits.
  prove every host in @hosts {
    choices.has(host) == @is_least_failed(host, id, shard, leaving, failures)
  }

  choices.min_by(host => (leaving.has(host.rack), host.fullness(shard.size), host.id))
}

pub spec fn Targets.is_least_failed(
  self,
  host: Host,
  id: ShardId,
  shard: Shard,
  leaving: [RackId],
  failures: Failures,
) -> Bool {
  host.can_take(shard, leaving) and every rival in @hosts + @busy {
    if rival.can_take(shard, leaving) {
      blame(host.id, id, failures) <= blame(rival.id, id, failures)
    }
  }
}

// The machines that the shard may be copied from, which are those that have failed least for it.
pub fn best_sources(id: ShardId, cluster: Cluster, failures: Failures) -> List<MachineId> {
  spec replicas = cluster.shards[id].replicas

  claim every machine in result {
    any replica in replicas {
      replica.machine == machine and is_best_source(replica, id, cluster, failures)
    }
  }

  claim every replica in replicas {
    if is_best_source(replica, id, cluster, failures) { result.has(replica.machine) }
  }

  sources = cluster.shards[id].replicas.filter_map(
    replica => if cluster.maintenance.is_source(replica) { replica.machine } else { none }
  )
  prove every machine: MachineId {
    failures.count_on(id, machine) == blame(machine, id, failures)
  }

  prove every replica in replicas {
    if can_be_read(replica, cluster) { sources.has(replica.machine) }
  }

  prove every machine in sources {
    any replica in replicas { replica.machine == machine and can_be_read(replica, cluster) }
  }

  if not failures.steps.has(id) { return sources }

  least = sources.map(machine => failures.count_on(id, machine)).min() else return sources
  prove every machine in sources { least <= blame(machine, id, failures) }
  prove any machine in sources { least == blame(machine, id, failures) }
  best = sources.filter(machine => failures.count_on(id, machine) <= least)
  prove every machine in best {
    sources.has(machine) and blame(machine, id, failures) <= least
  }

  prove every replica in replicas {
    if can_be_read(replica, cluster) {
      is_best_source(replica, id, cluster, failures)
        == (blame(replica.machine, id, failures) <= least)
    }
  }

  best
}

// Of those, the least busy.
fn best_source(id: ShardId, coordinator: Coordinator) -> MachineId? {
  claim (result is some(source) and is_idle(source, coordinator))
    == has_idle_source(id, coordinator)
  claim if result is some(source) {
    any replica in coordinator.cluster.shards[id].replicas {
      replica.machine == source and can_be_read(replica, coordinator.cluster)
    }
  }

  prove every machine: MachineId {
    coordinator.is_busy(machine) != is_idle(machine, coordinator)
  }

  best_sources(id, coordinator.cluster, coordinator.failures)
    .min_by(machine => (coordinator.copies_on(machine), machine))
}

// Whether a copy of the shard could start without waiting for its source.
pub fn has_free_source(id: ShardId, coordinator: Coordinator) -> Bool {
  claim result == has_idle_source(id, coordinator)

  best_source(id, coordinator) is some(source) and not coordinator.is_busy(source)
}

// Orders a copy from the best source, and says whether it could.
pub fn start_copy(edit coordinator: Coordinator, id: ShardId, target: MachineId) -> Bool {
  spec was = old coordinator

  claim only_ordered(was, coordinator)
  claim result or identical(coordinator, was)
  claim if result {
    coordinator.jobs.size == was.jobs.size + 1
      and coordinator.jobs[was.jobs.size].step.shard == id
      and coordinator.jobs[was.jobs.size].step.action is :copy_from(_)
      and every other: ShardId {
        other == id or coordinator.cluster.shards.get(other) == was.cluster.shards.get(other)
      }
  }

  // It only gives up for want of a slot, a source or a target, if the shard keeps failing, or for
  // maintenance.
  claim if was.has_free_slot()
      and not has_hit_failure_limit(id, was.failures)
      and has_idle_source(id, was)
      and was.cluster.machines.get(target) is some(machine)
      and is_candidate(target, was.cluster.shards[id], was.cluster)
      and machine.used + was.cluster.shards[id].size <= machine.capacity
      and may_use(target, was.cluster.shards[id], was.cluster)
      and is_idle(target, was) {
    result
  }

  source = best_source(id, coordinator) else return false
  proof each_has_its_state(was.cluster.shards[id])
  prove if was.cluster.machines.get(target) is some(machine)
      and is_candidate(target, was.cluster.shards[id], was.cluster) {
    (not was.cluster.shards[id].is_in_rack(machine.rack)
        or was.cluster.shards[id].is_replaceable_in(machine.rack))
      and was.cluster.state_of(id, target) is none
      and every job in was.jobs { job.step.shard != id or job.step.machine != target }
  } by {
    is_only_one_in(was.cluster.machines[target].rack, was.cluster.shards[id])
  }

  coordinator.start(Step { action: :copy_from(source), shard: id, machine: target })
}

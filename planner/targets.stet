// Chooses the two ends of a copy.

import /core/changes { has_hit_limit }
import /core/cluster { Cluster }
import /core/coordinator { Coordinator, only_ordered }
import /core/failures { Failures }
import /core/shard { MachineId, Positive, RackId, Shard, ShardId, each_has_its_state }
import /core/step { Step }
import ./needs { blame, has_idle_source, has_place, is_idle }

// Fullness is measured in millionths of a machine's capacity.
pub const full = 1_000_000

// A machine, as a plan sees it.
pub data Host {
  id: MachineId,
  rack: RackId,
  capacity: Positive,
  load: Int,       // The bytes that it will hold once the work that's under way is done.
  allowance: Int,  // The largest shard that it may receive. It's negative if it may receive none.
}

pub fn Host.fullness(self, extra: Int = 0) -> i128 { (i128(@load) + extra) * full / @capacity }

pub fn Host.can_take(self, shard: Shard) -> Bool {
  shard.size <= @allowance and not shard.is_in_rack(@rack)
}

// Whether the host is one of the machines, and is allowed all the room that it has.
pub spec fn Host.is_current(self, cluster: Cluster) -> Bool {
  cluster.machines.get(@id) is some(machine)
    and @rack == machine.rack
    and @allowance == if machine.is_retiring { -1 } else { machine.capacity - machine.used }
}

pub fn hosts(coordinator: Coordinator) -> List<Host> {
  claim every host in result { host.is_current(coordinator.cluster) }
  claim every id, _ in coordinator.cluster.machines {
    any host in result { host.id == id }
  }

  outgoing = outgoing_bytes(coordinator)
  coordinator.cluster.machines.map((id, machine) => Host {
    id,
    rack: machine.rack,
    capacity: machine.capacity,
    load: machine.used - (outgoing.get(id) else 0),
    allowance: machine.room(),
  })
}

// The bytes that each machine still holds, but is about to be rid of.
fn outgoing_bytes(coordinator: Coordinator) -> Map<MachineId, Int> {
  var outgoing = Map<MachineId, Int>()
  for job in coordinator.jobs {
    shard = coordinator.cluster.shards[job.step.shard]
    if shard.state_on(job.step.machine) == :dropping {
      outgoing.get_or_insert(job.step.machine, 0) += shard.size
    }
  }

  for id, donor in coordinator.donors {
    shard = coordinator.cluster.shards[id]
    if shard.state_on(donor) == :complete { outgoing.get_or_insert(donor, 0) += shard.size }
  }

  outgoing
}

// The machines that may receive a copy.
pub type Targets {
  pub readonly hosts: List<Host>,
  // Each rack's largest allowance, largest first. This rules a shard out without trying every host.
  racks: List<(RackId, Int)>,
}
  claim every host in @hosts {
    any rack in @racks { rack.0 == host.rack and rack.1 >= host.allowance }
  }
  claim every rack in @racks {
    any host in @hosts { rack.0 == host.rack and rack.1 == host.allowance }
  }
  claim every j in 0..@racks.size {
    every i in 0..j { @racks[i].1 >= @racks[j].1 }
  }

pub fn Targets.new(take hosts: List<Host>) -> Targets {
  claim every host in result.hosts { (old hosts).has(host) }
  claim every host in old hosts { host.allowance < 0 or result.hosts.has(host) }

  hosts.retain(host => host.allowance >= 0)

  var largest = Map<RackId, Int>()
  for done, host in hosts {
    invariant every each in hosts[..done] {
      largest.has(each.rack) and largest[each.rack] >= each.allowance
    }

    invariant every rack, most in largest {
      any each in hosts { each.rack == rack and each.allowance == most }
    }

    edit allowance = largest.get_or_insert(host.rack, 0)
    allowance = max(allowance, host.allowance)
  }

  var racks = largest.into_list()
  racks.sort_by(((_, allowance)) => -allowance)
  Targets { hosts, racks }
}

// Every machine, with all the room that it has.
pub fn all_targets(coordinator: Coordinator) -> Targets {
  claim result.is_complete(coordinator.cluster)

  Targets.new(hosts(coordinator))
}

pub spec fn Targets.is_complete(self, cluster: Cluster) -> Bool {
  (every host in @hosts { host.is_current(cluster) }) and every id, machine in cluster.machines {
    machine.is_retiring or machine.used > machine.capacity or any host in @hosts { host.id == id }
  }
}

pub proof fn finds_every_place(targets: Targets, shard: Shard, cluster: Cluster) {
  require targets.is_complete(cluster)
  claim targets.can_take(shard) == has_place(shard, cluster)
}

// The largest allowance in any rack that the shard isn't in.
pub fn Targets.allowance_for(self, shard: Shard) -> Int? {
  @racks.first_where(((rack, _)) => not shard.is_in_rack(rack))?.1
}

pub fn Targets.can_take(self, shard: Shard) -> Bool {
  claim result == any host in @hosts { host.can_take(shard) }

  @allowance_for(shard) is some(allowance) and shard.size <= allowance
}

// Of the machines that may receive the shard and have failed least for it, the one that would then
// be least full.
pub fn Targets.best_for(self, id: ShardId, shard: Shard, failures: Failures) -> MachineId? {
  claim (result is not none) == @can_take(shard)
  claim if result is some(best) {
    (any host in @hosts { host.id == best and host.can_take(shard) }) and every host in @hosts {
      if host.can_take(shard) { blame(best, id, failures) <= blame(host.id, id, failures) }
    }
  }

  if not @can_take(shard) { return none }

  @hosts
    .filter(host => host.can_take(shard))
    .min_by(host => (failures.count_on(id, host.id), host.fullness(shard.size), host.id))?.id
}

// Of the sources that have failed least for the shard, the least busy.
fn best_source(id: ShardId, coordinator: Coordinator) -> MachineId? {
  claim (result is some(source) and is_idle(source, coordinator))
    == has_idle_source(id, coordinator)
  claim if result is some(source) {
    any replica in coordinator.cluster.shards[id].replicas {
      replica.machine == source and replica.state == :complete
    }
  }

  coordinator.cluster.shards[id].replicas
    .filter_map(replica => if replica.state == :complete { replica.machine } else { none })
    .min_by(
      machine => (
        coordinator.failures.count_on(id, machine),
        coordinator.copies_on(machine),
        machine,
      )
    )
}

// Orders a copy from the best source to the best target, and says whether it could.
pub fn start_copy(edit coordinator: Coordinator, id: ShardId, targets: Targets) -> Bool {
  spec was = old coordinator

  claim only_ordered(was, coordinator)
  claim result or identical(coordinator, was)
  claim if result {
    coordinator.jobs.size == was.jobs.size + 1
      and coordinator.jobs[was.jobs.size].step.shard == id
      and coordinator.jobs[was.jobs.size].step.action is :copy_from(_)
      and every other: ShardId {
        other == id or coordinator.cluster.shards.get(other) == was.cluster.shards.get(other)
      }
  }

  // It only gives up for want of a slot, a source or a target, or if the shard keeps failing.
  claim if was.has_free_slot()
      and not has_hit_limit(id, was.failures)
      and has_idle_source(id, was)
      and targets.can_take(was.cluster.shards[id])
      and every host in targets.hosts { host.is_current(was.cluster) and is_idle(host.id, was) } {
    result
  }

  shard = coordinator.cluster.shards[id]
  source = best_source(id, coordinator) else return false
  proof each_has_its_state(shard)
  if coordinator.is_busy(source) { return false }  // This saves the search for a target.

  target = targets.best_for(id, shard, coordinator.failures) else return false
  prove if every host in targets.hosts { host.is_current(was.cluster) and is_idle(host.id, was) } {
    was.cluster.machines.has(target)
      and was.cluster.state_of(id, target) is none
      and not was.is_busy(target)
      and every job in was.jobs { job.step.shard != id or job.step.machine != target }
  }

  coordinator.start(Step { action: :copy_from(source), shard: id, machine: target })
}

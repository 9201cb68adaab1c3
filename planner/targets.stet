// Chooses the two ends of a copy.

import /core/coordinator { Coordinator, only_ordered }
import /core/shard { MachineId, Positive, RackId, Shard, ShardId }
import /core/step { Step }

// Fullness is measured in millionths of a machine's capacity.
pub const full = 1_000_000

// A machine, as a plan sees it.
pub data Host {
  id: MachineId,
  rack: RackId,
  capacity: Positive,
  load: Int,       // The bytes that it will hold once the work that's under way is done.
  allowance: Int,  // The largest shard that it may receive. It's negative if it may receive none.
}

pub fn Host.fullness(self, extra: Int = 0) -> i128 { (i128(@load) + extra) * full / @capacity }

pub fn hosts(coordinator: Coordinator) -> List<Host> {
  outgoing = outgoing_bytes(coordinator)
  coordinator.cluster.machines.map((id, machine) => Host {
    id,
    rack: machine.rack,
    capacity: machine.capacity,
    load: machine.used - (outgoing.get(id) else 0),
    allowance: machine.room(),
  })
}

// The bytes that each machine still holds, but is about to be rid of.
fn outgoing_bytes(coordinator: Coordinator) -> Map<MachineId, Int> {
  var outgoing = Map<MachineId, Int>()
  for job in coordinator.jobs {
    shard = coordinator.cluster.shards[job.step.shard]
    if shard.state_on(job.step.machine) == :dropping {
      outgoing.get_or_insert(job.step.machine, 0) += shard.size
    }
  }

  for id, donor in coordinator.donors {
    shard = coordinator.cluster.shards[id]
    if shard.state_on(donor) == :complete { outgoing.get_or_insert(donor, 0) += shard.size }
  }

  outgoing
}

// The machines that may receive a copy.
pub type Targets {
  hosts: List<Host>,
  // Each rack's largest allowance, largest first. This rules a shard out without trying every host.
  racks: List<(RackId, Int)>,
}

pub fn Targets.new(take hosts: List<Host>) -> Targets {
  hosts.retain(host => host.allowance >= 0)

  var largest = Map<RackId, Int>()
  for host in hosts {
    edit allowance = largest.get_or_insert(host.rack, 0)
    allowance = max(allowance, host.allowance)
  }

  var racks = largest.into_list()
  racks.sort_by(((_, allowance)) => -allowance)
  Targets { hosts, racks }
}

// The largest allowance in any rack that the shard isn't in.
pub fn Targets.allowance_for(self, shard: Shard) -> Int? {
  @racks.first_where(((rack, _)) => not shard.is_in_rack(rack))?.1
}

pub fn Targets.can_take(self, shard: Shard) -> Bool {
  @allowance_for(shard) is some(allowance) and shard.size <= allowance
}

// Of the machines that may receive the shard, the one that would then be least full.
fn Targets.best_for(self, shard: Shard) -> MachineId? {
  if not @can_take(shard) { return none }

  @hosts
    .filter(host => shard.size <= host.allowance and not shard.is_in_rack(host.rack))
    .min_by(host => (host.fullness(shard.size), host.id))?.id
}

// Orders a copy from the least busy source to the best target, and says whether it could.
pub fn start_copy(edit coordinator: Coordinator, id: ShardId, targets: Targets) -> Bool {
  claim only_ordered(old coordinator, coordinator)

  shard = coordinator.cluster.shards[id]
  source = shard.replicas
      .filter_map(replica => if replica.state == :complete { replica.machine } else { none })
      .min_by(machine => (coordinator.copies_on(machine), machine))
    else return false
  if coordinator.is_busy(source) { return false }  // This saves the search for a target.

  target = targets.best_for(shard) else return false
  coordinator.start(Step { action: :copy_from(source), shard: id, machine: target })
}

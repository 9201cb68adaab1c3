// A machine, as a plan sees it.

import /core/shard { MachineId, Positive, RackId, Shard }

// Fullness is measured in millionths of a machine's capacity.
pub const full = 1_000_000

pub data Host {
  id: MachineId,
  rack: RackId,
  capacity: Positive,
  load: Int,       // The bytes that it will hold once the work that's under way is done.
  allowance: Int,  // The largest shard that it may receive. It's negative if it may receive none.
}

pub fn Host.fullness(self, extra: Int = 0) -> i128 { (i128(@load) + extra) * full / @capacity }

// Whether a copy may go to the rack. `leaving` has the racks in which the shard's replica is to be
// replaced, so it's empty for a repair.
pub fn is_open(rack: RackId, shard: Shard, leaving: [RackId]) -> Bool {
  not shard.is_in_rack(rack) or leaving.has(rack)
}

pub fn Host.can_take(self, shard: Shard, leaving: [RackId]) -> Bool {
  shard.size <= @allowance and is_open(@rack, shard, leaving)
}

// Lowers a host's allowance, so that its fullness stays below the ceiling.
pub fn Host.held_below(self, ceiling: i128) -> Host {
  largest_load = (ceiling * @capacity - 1) / full
  Host { ..self, allowance: Int(min(i128(@allowance), largest_load - @load)) }
}

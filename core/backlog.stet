// The shards that need another copy, in order of urgency.
//
// A shard that a plan has to pass over is set aside in a lane, with the others that wait for the
// same things. A later plan can then pass over the whole lane at once.

import sorted { SortedMap }
import ./shard { ByteCount, MachineId, RackId, ShardId }

// An evacuation moves a shard off a machine that it has to leave, or out of a shared rack.
pub type Task = repair | evacuation

// What a lane's shards have in common. The lists are empty until a shard is set aside.
pub data Lane {
  task: Task,
  is_held: Bool,              // A machine in maintenance holds them, so that they can't be copied.
  count: Int = 0,             // A repair's copies that are complete or on the way, and aren't away.
  closed: List<RackId> = [],  // Racks that they can't be copied to.
  // If there are any, the targets that have failed for them, and how often.
  blamed: List<MachineId> = [],
  sources: List<MachineId> = [],  // If there are any, they can only be copied from these.
}

pub fn Lane.blame(self, target: MachineId) -> Int { @blamed.count(machine => machine == target) }

pub data Need { lane: Lane, size: ByteCount }

// Large shards go before small ones, as they're the hardest to find room for.
type Queue = SortedMap<(Int, ShardId), ()>

fn place_of(size: Int, id: ShardId = ShardId(0)) -> (Int, ShardId) { (-size, id) }

pub type Backlog {
  pub readonly needs: Map<ShardId, Need> = Map(),
  pub readonly lanes: Map<Lane, Queue> = Map(),
}
  claim every id, need in @needs {
    @lanes.get(need.lane) is some(queue) and queue.has((-need.size, id))
  }
  claim every lane, queue in @lanes {
    queue.is_valid() and every entry in queue.entries() {
      @needs.get(entry.key.1) is some(need) and need.lane == lane and -need.size == entry.key.0
    }
  }

pub fn Backlog.new() -> Backlog { Backlog {} }

pub fn Backlog.remove(edit self, id: ShardId) {
  claim every other: ShardId {
    @needs.get(other) == if other == id { none } else { (old @needs).get(other) }
  }

  need = @needs.swap_remove(id) else return
  edit queue = @lanes[need.lane]
  _ = queue.remove(place_of(need.size, id))
  if queue.is_empty() { @lanes.swap_remove(need.lane) }
}

pub fn Backlog.put(edit self, id: ShardId, take need: Need) {
  claim every other: ShardId {
    @needs.get(other) == if other == id { old need } else { (old @needs).get(other) }
  }

  @remove(id)
  _ = @lanes.get_or_insert(need.lane, SortedMap.new()).put(place_of(need.size, id), ())
  @needs[id] = need
}

// `passed` has the shards that were looked at in vain.
pub data Search { found: ShardId?, passed: List<ShardId> }

// Finds the most urgent shard that `is_ready`, which is one with the fewest copies, and the largest
// of those. Given a size, `limit_for` says which is the largest up to that size that a shard in the
// lane might be ready at. The shards between those two sizes aren't looked at.
pub fn Backlog.search(
  self,
  limit_for: fn(Lane, Int) -> Int,
  is_ready: fn(ShardId) -> Bool,
) -> Search {
  claim if result.found is some(id) {
    @needs.get(id) is some(need)
      and need.size <= limit_for(need.lane, Int.max_value())
      and is_ready(id)
  } else {
    every id, need in @needs {
      not is_ready(id) or any size: Int { limit_for(need.lane, size) < need.size <= size }
    }
  }

  var best: (Int, (Int, ShardId))? = none, passed = List<ShardId>()
  for lane, queue in @lanes {
    limit = limit_for(lane, Int.max_value())
    if limit < 0 { continue }

    largest = queue.iter().at_least(place_of(limit)).next() else continue
    for entry in queue.iter().at_least(place_of(min(limit, limit_for(lane, -largest.key.0)))) {
      rank = (lane.count, entry.key)
      if best is some(other) and other < rank { break }
      if is_ready(entry.key.1) {
        best = rank
        break
      }

      passed.push(entry.key.1)
    }
  }

  Search { found: best.map(((_, (_, id))) => id), passed }
}

// Whether one of a lane's shards passes the test, of those above one size and up to another.
pub fn Backlog.any_between(
  self,
  lane: Lane,
  low: Int,
  high: Int,
  test: fn(ShardId) -> Bool,
) -> Bool {
  @lanes[lane].iter().at_least(place_of(high)).less_than(place_of(low)).any((key, _) => test(key.1))
}

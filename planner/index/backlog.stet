// The shards that need another copy, in order of urgency.
//
// A shard that a plan has to pass over is set aside in a lane, with the others that wait for the
// same things. A later plan can then pass over the whole lane at once.

import sorted { Iter, SortedMap }
import /core/shard { ByteCount, MachineId, RackId, ShardId }
import /planner/work { Task }

// What a lane's shards have in common. The lists are empty until a shard is set aside.
pub data Lane {
  task: Task,
  is_held: Bool,              // A machine in maintenance holds them, so that they can't be copied.
  count: Int = 0,             // A repair's copies that are complete or on the way, and aren't away.
  closed: List<RackId> = [],  // Racks that they can't be copied to.
  // If there are any, the targets that have failed for them, and how often.
  blamed: List<(MachineId, Int)> = [],
  sources: List<MachineId> = [],  // If there are any, they can only be copied from these.
}

pub fn Lane.blame(self, target: MachineId) -> Int {
  @blamed.first_where(each => each.0 == target)?.1 else 0
}

pub data Entry { lane: Lane, size: ByteCount }

// Large shards go before small ones, as they're the hardest to find room for.
type Queue { places: SortedMap<(Int, ShardId), ()> = SortedMap.new() }
  claim @places.is_valid()

// A lane's count, and a place in its queue. The least is the most urgent.
type Rank = (Int, (Int, ShardId))

fn place_of(size: Int, id: ShardId = ShardId(0)) -> (Int, ShardId) { (-size, id) }

// The shards that are no larger than the limit, in order.
fn Queue.up_to(self, limit: Int) -> Iter<(Int, ShardId), ()> {
  claim result.is_valid() and not result.is_reversed()
  claim every place in result.entries() { @places.has(place.key) and -place.key.0 <= limit }
  claim every place in @places.entries() {
    -place.key.0 > limit or any left in result.entries() { left.key == place.key }
  }

  @places.iter().at_least(place_of(limit))
}

pub type Backlog {
  pub readonly entries: Map<ShardId, Entry> = Map(),
  pub readonly lanes: Map<Lane, Queue> = Map(),
}
  claim every id, entry in @entries {
    @lanes.get(entry.lane) is some(queue) and queue.places.has((-entry.size, id))
  }
  claim every lane, queue in @lanes {
    every place in queue.places.entries() {
      @entries.get(place.key.1) is some(entry) and entry.lane == lane and -entry.size == place.key.0
    }
  }

pub fn Backlog.new() -> Backlog { Backlog {} }

pub fn Backlog.remove(edit self, id: ShardId) {
  claim every other: ShardId {
    @entries.get(other) == if other == id { none } else { (old @entries).get(other) }
  }

  entry = @entries.swap_remove(id) else return
  edit queue = @lanes[entry.lane]
  _ = queue.places.remove(place_of(entry.size, id))
  if queue.places.is_empty() { @lanes.swap_remove(entry.lane) }
}

pub fn Backlog.put(edit self, id: ShardId, take entry: Entry) {
  claim every other: ShardId {
    @entries.get(other) == if other == id { old entry } else { (old @entries).get(other) }
  }

  @remove(id)
  _ = @lanes.get_or_insert(entry.lane, Queue {}).places.put(place_of(entry.size, id), ())
  @entries[id] = entry
}

// `passed` has the shards that were looked at in vain.
pub data Search { found: ShardId?, passed: List<ShardId> }

// Finds the most urgent shard that `is_ready`, which is one with the fewest copies, and the largest
// of those. Given a size, `limit_for` says which is the largest up to that size that a shard in the
// lane might be ready at. The shards between those two sizes aren't looked at.
pub fn Backlog.search(
  self,
  limit_for: fn(Lane, Int) -> Int,
  is_ready: fn(ShardId) -> Bool,
) -> Search {
  claim if result.found is some(id) {
    @entries.get(id) is some(entry)
      and entry.size <= limit_for(entry.lane, Int.max_value())
      and is_ready(id)
  } else {
    every id, entry in @entries {
      not is_ready(id) or any size: Int { limit_for(entry.lane, size) < entry.size <= size }
    }
  }

  var best: Rank? = none, passed = List<ShardId>()
  for lane, queue in @lanes {
    invariant if best is some(rank) {
      @entries.get(rank.1.1) is some(entry)
        and entry.size <= limit_for(entry.lane, Int.max_value())
        and is_ready(rank.1.1)
    } else {
      every id, entry in @entries {
        _rest.has(entry.lane)
          or not is_ready(id)
          or any size: Int { limit_for(entry.lane, size) < entry.size <= size }
      }
    }

    limit = limit_for(lane, Int.max_value())
    if limit < 0 { continue }

    largest = largest_size(queue, limit) else continue
    lower = min(limit, limit_for(lane, largest))
    if first_ready(queue, lane.count, lower, best, is_ready, edit passed) is some(rank) {
      best = rank
    }
  }

  Search { found: best.map(rank => rank.1.1), passed }
}

// The size of the queue's largest shard that's within the limit.
fn largest_size(queue: Queue, limit: ByteCount) -> Int? {
  claim every place in queue.places.entries() {
    if -place.key.0 <= limit { result is some(size) and -place.key.0 <= size }
  }

  queue.up_to(limit).next().map(place => -place.key.0)
}

// The queue's first shard that's within the limit and is ready, unless it comes after the best.
fn first_ready(
  queue: Queue,
  count: Int,
  limit: Int,
  best: Rank?,
  is_ready: fn(ShardId) -> Bool,
  edit passed: List<ShardId>,
) -> Rank? {
  claim if result is some(rank) {
    queue.places.has(rank.1) and -rank.1.0 <= limit and is_ready(rank.1.1)
  }

  claim if result is none and best is none {
    every place in queue.places.entries() { -place.key.0 > limit or not is_ready(place.key.1) }
  }

  for place in queue.up_to(limit) {
    invariant every each in queue.places.entries() {
      -each.key.0 > limit
        or not is_ready(each.key.1)
        or any left in _rest.remaining() { left.key == each.key }
    }

    rank = (count, place.key)
    if best is some(other) and other < rank { return none }
    if is_ready(place.key.1) { return rank }
    passed.push(place.key.1)
  }

  none
}

// Whether one of a lane's shards passes the test, of those above one size and up to another.
pub fn Backlog.any_between(
  self,
  lane: Lane,
  low: Int,
  high: Int,
  test: fn(ShardId) -> Bool,
) -> Bool {
  @lanes[lane].places.iter()
    .at_least(place_of(high))
    .less_than(place_of(low))
    .any((key, _) => test(key.1))
}

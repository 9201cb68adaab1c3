// The shards that need another copy, in order of urgency.
//
// A shard that a plan has to pass over is set aside in a lane, with the others that wait for the
// same things. A later plan can then pass over the whole lane at once.

import sorted { Iter, SortedMap }
import /core/shard { ByteCount, MachineId, RackId, ShardId }
import /planner/work { Task }

// What a lane's shards have in common. The lists are empty until a shard is set aside.
pub data Lane {
  task: Task,
  is_held: Bool,              // A machine in maintenance holds them, so that they can't be copied.
  count: Int = 0,             // A repair's copies that are complete or on the way, and aren't away.
  closed: List<RackId> = [],  // Racks that they can't be copied to.
  // If there are any, the targets that have failed for them, and how often.
  blamed: List<(MachineId, Int)> = [],
  sources: List<MachineId> = [],  // If there are any, they can only be copied from these.
}

pub fn Lane.serves(self, task: Task) -> Bool { @task == task and not @is_held }

pub fn Lane.blame(self, target: MachineId) -> Int {
  @blamed.first_where(each => each.0 == target)?.1 else 0
}

pub data Entry { lane: Lane, size: ByteCount }

// A place in a queue. Large shards go first, as they're the hardest to find room for.
data Place { minus_size: Int, id: ShardId }
Place is Ordered

fn place_of(size: Int, id: ShardId = ShardId(0)) -> Place { Place { minus_size: -size, id } }

type Queue { places: SortedMap<Place, ()> = SortedMap.new() }
  claim @places.is_valid()

// The shards that fit in this much room, in order.
fn Queue.up_to(self, room: Int) -> Iter<Place, ()> {
  claim result.is_valid() and not result.is_reversed()
  claim every each in result.entries() { @places.has(each.key) and -each.key.minus_size <= room }
  claim every each in @places.entries() {
    -each.key.minus_size > room or any left in result.entries() { left.key == each.key }
  }

  @places.iter().at_least(place_of(room))
}

// How urgent a shard is. The least is the most urgent.
data Rank { copy_count: Int, place: Place }
Rank is Ordered

pub type Backlog {
  pub readonly entries: Map<ShardId, Entry> = Map(),
  pub readonly lanes: Map<Lane, Queue> = Map(),
}
  claim every id, entry in @entries {
    @lanes.get(entry.lane) is some(queue)
      and queue.places.has(Place { minus_size: -entry.size, id })
  }
  claim every lane, queue in @lanes {
    every each in queue.places.entries() {
      @entries.get(each.key.id) is some(entry)
        and entry.lane == lane
        and -entry.size == each.key.minus_size
    }
  }

pub fn Backlog.new() -> Backlog { Backlog {} }

pub fn Backlog.remove(edit self, id: ShardId) {
  claim every other: ShardId {
    @entries.get(other) == if other == id { none } else { (old @entries).get(other) }
  }

  entry = @entries.swap_remove(id) else return
  edit queue = @lanes[entry.lane]
  _ = queue.places.remove(place_of(entry.size, id))
  if queue.places.is_empty() { @lanes.swap_remove(entry.lane) }
}

pub fn Backlog.put(edit self, id: ShardId, take entry: Entry) {
  claim every other: ShardId {
    @entries.get(other) == if other == id { old entry } else { (old @entries).get(other) }
  }

  @remove(id)
  _ = @lanes.get_or_insert(entry.lane, Queue {}).places.put(place_of(entry.size, id), ())
  @entries[id] = entry
}

// `passed` has the shards that were looked at in vain.
pub data Search { found: ShardId?, passed: List<ShardId> }

// Finds the task's most urgent shard that `is_ready`, which is one with the fewest copies, and the
// largest of those. It doesn't look at a shard that's larger than the `room_for` its lane, nor at
// any in a lane that has none.
pub fn Backlog.search(
  self,
  task: Task,
  room_for: fn(Lane) -> Int?,
  is_ready: fn(ShardId) -> Bool,
) -> Search {
  claim if result.found is some(id) {
    @entries.get(id) is some(entry) and entry.is_sought(task, room_for(entry.lane)) and is_ready(id)
  } else {
    every id, entry in @entries {
      not is_ready(id) or not entry.is_sought(task, room_for(entry.lane))
    }
  }

  var best: Rank? = none, passed = List<ShardId>()
  for lane, queue in @lanes {
    invariant if best?.place.id is some(id) {
      @entries.get(id) is some(entry)
        and entry.is_sought(task, room_for(entry.lane))
        and is_ready(id)
    } else {
      every id, entry in @entries {
        _rest.has(entry.lane) or not is_ready(id) or not entry.is_sought(task, room_for(entry.lane))
      }
    }

    if not lane.serves(task) { continue }
    room = room_for(lane) else continue
    best = first_ready(queue, lane.count, room, best, is_ready, edit passed) else best
  }

  Search { found: best?.place.id, passed }
}

pub spec fn Entry.is_sought(self, task: Task, room: Int?) -> Bool {
  @lane.serves(task) and room is some(bytes) and @size <= bytes
}

// The queue's first shard that fits in the room and is ready, unless it comes after the best.
fn first_ready(
  queue: Queue,
  copy_count: Int,
  room: Int,
  best: Rank?,
  is_ready: fn(ShardId) -> Bool,
  edit passed: List<ShardId>,
) -> Rank? {
  claim if result?.place is some(place) {
    queue.places.has(place) and -place.minus_size <= room and is_ready(place.id)
  }

  claim if result is none and best is none {
    every each in queue.places.entries() {
      -each.key.minus_size > room or not is_ready(each.key.id)
    }
  }

  for next in queue.up_to(room) {
    invariant every each in queue.places.entries() {
      -each.key.minus_size > room
        or not is_ready(each.key.id)
        or any left in _rest.remaining() { left.key == each.key }
    }

    rank = Rank { copy_count, place: next.key }
    if best is some(other) and other < rank { return none }
    if is_ready(rank.place.id) { return rank }
    passed.push(rank.place.id)
  }

  none
}

// The size of the lane's largest shard that fits in this much room.
pub fn Backlog.largest_within(self, lane: Lane, room: Int) -> Int? {
  claim every _, entry in @entries {
    if entry.lane == lane and entry.size <= room { result is some(size) and entry.size <= size }
  }

  queue = try @lanes.get(lane)
  queue.up_to(room).next().map(first => -first.key.minus_size)
}

// Whether one of a lane's shards passes the test, of those above one size and up to another.
pub fn Backlog.any_between(
  self,
  lane: Lane,
  low: Int,
  high: Int,
  test: fn(ShardId) -> Bool,
) -> Bool {
  @lanes[lane].places.iter()
    .at_least(place_of(high))
    .less_than(place_of(low))
    .any((place, _) => test(place.id))
}

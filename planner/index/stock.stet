// The shards that each machine could give up to even out, arranged so that a move needn't look at
// them all. A machine's stock is taken when it's first asked for a shard.

import sorted { SortedMap }
import /core/cluster { Cluster }
import /core/failures { Failures }
import /core/shard { MachineId, RackId, ShardId }
import /planner/host { Host }
import /planner/pick { choose_shard }
import ./misses { Misses, Receivers }

// Where a shard may not go: the racks that it's in, and the targets that have failed for it.
pub data Bars { racks: List<RackId>, failed: List<MachineId> }

// Shards that have the same bars, by size. An entry that's out of date stays until it's met.
type Shelf = SortedMap<(Int, ShardId), ()>

pub type Stock {
  pub readonly machine: MachineId,
  shelves: Map<Bars, Shelf> = Map(),
  entry_count: Int = 0,
  misses: Misses = Misses.new(),
}

pub type Stocks {
  by_machine: Map<MachineId, Stock> = Map(),
  pub receivers: Receivers = Receivers.new(),
}

pub fn Stocks.new() -> Stocks { Stocks {} }

pub fn Stocks.forget(edit self, machine: MachineId) { @by_machine.swap_remove(machine) }

// Adds a shard that has changed to the stocks of its machines.
pub fn Stocks.note(edit self, id: ShardId, cluster: Cluster, failures: Failures) {
  shard = cluster.shards.get(id) else return
  for replica in shard.replicas {
    edit stock = @by_machine.get(replica.machine) else continue
    stock.add(id, cluster, failures)

    // It's mostly out of date.
    if stock.entry_count > 2 * cluster.contents[replica.machine].size { @forget(replica.machine) }
  }
}

// The shard that the donor should give up, if any. `emptier` has all of the receivers that are
// below the ceiling.
pub fn Stocks.pick(
  edit self,
  donor: MachineId,
  ceiling: i128,
  emptier: [Host],
  cluster: Cluster,
  failures: Failures,
) -> ShardId? {
  claim if result is some(id) { cluster.shards.has(id) and cluster.shards[id].is_exact() }

  edit stock = @by_machine.get_or_insert_by(donor, () => Stock.new(donor, cluster, failures))
  takers = stock.misses.worth_trying(ceiling, emptier, @receivers)
  if choose_shard(edit stock, takers, cluster, failures) is some(id) { return id }

  // The misses take no more memory than the shelves do.
  stock.misses.note(ceiling, takers, @receivers, max_kept: stock.shelves.size)
  none
}

fn Stock.new(machine: MachineId, cluster: Cluster, failures: Failures) -> Stock {
  var stock = Stock { machine }
  for id in cluster.contents[machine] { stock.add(id, cluster, failures) }
  stock
}

fn Stock.add(edit self, id: ShardId, cluster: Cluster, failures: Failures) {
  bars = bars_of(id, cluster, failures) else return
  edit shelf = @shelves.get_or_insert(bars, SortedMap.new())
  if shelf.put((cluster.shards[id].size, id), ()) is none { @entry_count += 1 }
  @misses.forget()
}

// This is none if the shard can't be moved to even out at all.
fn bars_of(id: ShardId, cluster: Cluster, failures: Failures) -> Bars? {
  shard = try cluster.shards.get(id)
  if not shard.is_exact() or shard.size == 0 { return none }
  if cluster.maintenance.pins(shard) or failures.is_at_failure_limit(id) { return none }

  Bars {
    racks: shard.replicas.map(replica => replica.rack).sorted(),
    failed: failures.blamed_targets(id, shard),
  }
}

pub data Wanted { ideal: Int, largest: Int }

// The shard that's nearest to the size that's wanted of its shelf. A tie goes to the lowest id.
pub fn Stock.nearest(
  edit self,
  wanted_of: fn(Bars) -> Wanted?,
  cluster: Cluster,
  failures: Failures,
) -> ShardId? {
  claim if result is some(id) { cluster.shards.has(id) and cluster.shards[id].is_exact() }

  var best: Fit? = none
  for bars, edit shelf in @shelves {
    invariant if best is some(fit) { bars_of(fit.id, cluster, failures) is not none }

    wanted = wanted_of(bars) else continue
    for _ in 0..shelf.size {
      fit = best_fit(shelf, wanted) else break
      if best is some(other) and other.is_better_than(fit) { break }
      if cluster.contents[@machine].has(fit.id)
          and cluster.shards[fit.id].size == fit.size
          and bars_of(fit.id, cluster, failures) == bars {
        best = fit
        break
      }

      // The entry is out of date.
      _ = shelf.remove((fit.size, fit.id))
      @entry_count -= 1
    }
  }

  @shelves.retain((_, shelf) => not shelf.is_empty())
  best?.id
}

// `gap` is how far the shard's size is from the ideal.
data Fit { id: ShardId, size: Int, gap: Int }

fn Fit.is_better_than(self, other: Fit) -> Bool { (@gap, @id) < (other.gap, other.id) }

fn best_fit(shelf: Shelf, wanted: Wanted) -> Fit? {
  above = first_fit(shelf, wanted.ideal, wanted)
  smaller = shelf.iter().less_than((wanted.ideal, ShardId(0))).descending().next() else return above
  below = try first_fit(shelf, smaller.key.0, wanted)
  if above is some(fit) and fit.is_better_than(below) { fit } else { below }
}

// The first shard that's at least this large, unless it's too large.
fn first_fit(shelf: Shelf, least: Int, wanted: Wanted) -> Fit? {
  (size, id) = try shelf.iter().at_least((least, ShardId(0))).next()?.key
  if size <= wanted.largest { Fit { id, size, gap: (size - wanted.ideal).abs() } } else { none }
}

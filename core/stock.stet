// The shards that each machine could give up to even out, arranged so that a move needn't look at
// them all. A machine's stock is only taken once it's asked for a shard. No safety rule depends on
// it.

import sorted { SortedMap }
import ./cluster { Cluster }
import ./failures { Failures }
import ./shard { MachineId, RackId, ShardId }

// A machine that would take any shard up to this size.
pub data Offer { machine: MachineId, rack: RackId, allowance: Int }

// What limits where a shard may go: the racks that it's in, and the targets that have failed for
// it.
data Bars { racks: List<RackId>, failed: List<MachineId> }

// Shards that have the same bars, by size. An entry that's out of date stays until it's come
// across.
type Shelf = SortedMap<(Int, ShardId), ()>

type Stock { shelves: Map<Bars, Shelf> = Map(), entry_count: Int = 0 }

pub type Stocks { by_machine: Map<MachineId, Stock> = Map() }

pub fn Stocks.new() -> Stocks { Stocks {} }

pub fn Stocks.forget(edit self, machine: MachineId) { @by_machine.swap_remove(machine) }

// Adds a shard that has changed to the stocks of its machines.
pub fn Stocks.note(edit self, id: ShardId, cluster: Cluster, failures: Failures) {
  for replica in cluster.shards[id].replicas {
    edit stock = @by_machine.get(replica.machine) else continue
    stock.add(id, cluster, failures)

    // It's mostly out of date.
    if stock.entry_count > 2 * cluster.contents[replica.machine].size { @forget(replica.machine) }
  }
}

// The donor's shard that comes closest to half of what its target may take, as that splits the
// difference. One that can go to a free rack comes before any that would stay in the donor's.
pub fn Stocks.pick(
  edit self,
  donor: MachineId,
  offers: [Offer],
  cluster: Cluster,
  failures: Failures,
) -> ShardId? {
  claim if result is some(id) { cluster.shards.has(id) and cluster.shards[id].is_exact() }

  edit stock = @by_machine.get_or_insert_by(donor, () => Stock.new(donor, cluster, failures))
  largest_first = offers.sorted_by(offer => -offer.allowance)
  stock.pick(donor, none, largest_first, cluster, failures)
    else stock.pick(donor, cluster.machines[donor].rack, largest_first, cluster, failures)
}

fn Stock.new(machine: MachineId, cluster: Cluster, failures: Failures) -> Stock {
  var stock = Stock {}
  for id in cluster.contents[machine] { stock.add(id, cluster, failures) }
  stock
}

fn Stock.add(edit self, id: ShardId, cluster: Cluster, failures: Failures) {
  bars = bars_of(id, cluster, failures) else return
  edit shelf = @shelves.get_or_insert(bars, SortedMap.new())
  if shelf.put((cluster.shards[id].size, id), ()) is none { @entry_count += 1 }
}

// This is none if the shard can't be moved to even out at all.
fn bars_of(id: ShardId, cluster: Cluster, failures: Failures) -> Bars? {
  shard = try cluster.shards.get(id)
  if not shard.is_exact() or shard.size == 0 { return none }
  if cluster.maintenance.pins(shard) or failures.is_at_limit(id) { return none }

  Bars {
    racks: shard.replicas.map(replica => replica.rack).sorted(),
    failed: failures.blamed_targets(id, shard),
  }
}

// `leaving` is the donor's rack, if a shard may be replaced within that.
fn Stock.pick(
  edit self,
  donor: MachineId,
  leaving: RackId?,
  largest_first: [Offer],
  cluster: Cluster,
  failures: Failures,
) -> ShardId? {
  var best: Fit? = none
  for bars, edit shelf in @shelves {
    offer = largest_first.first_where(each => bars.admit(each, leaving)) else continue
    while best_fit(shelf, offer.allowance) is some(fit) {
      if best is some(other) and other.is_better_than(fit) { break }
      if cluster.contents[donor].has(fit.id)
          and cluster.shards[fit.id].size == fit.size
          and bars_of(fit.id, cluster, failures) == bars {
        best = fit
        break
      }

      _ = shelf.remove((fit.size, fit.id))
      @entry_count -= 1
    }
  }

  @shelves.retain((_, shelf) => not shelf.is_empty())
  best?.id
}

// Evening out is never worth another try of a target that has failed for the shard.
fn Bars.admit(self, offer: Offer, leaving: RackId?) -> Bool {
  @racks.count(rack => rack == offer.rack) <= (if offer.rack == leaving { 1 } else { 0 })
    and not @failed.has(offer.machine)
}

// `gap` is how far the shard's size is from half of the allowance.
data Fit { id: ShardId, size: Int, gap: Int }

fn Fit.is_better_than(self, other: Fit) -> Bool { (@gap, @id) < (other.gap, other.id) }

fn best_fit(shelf: Shelf, allowance: Int) -> Fit? {
  half = allowance / 2
  above = first_fit(shelf, half, allowance)
  smaller = shelf.iter().less_than((half, ShardId(0))).descending().next() else return above
  below = try first_fit(shelf, smaller.key.0, allowance)
  if above is some(fit) and fit.is_better_than(below) { fit } else { below }
}

// The first shard that's at least this large, unless it's over the allowance.
fn first_fit(shelf: Shelf, least: Int, allowance: Int) -> Fit? {
  (size, id) = try shelf.iter().at_least((least, ShardId(0))).next()?.key
  if size <= allowance { Fit { id, size, gap: (size - allowance / 2).abs() } } else { none }
}

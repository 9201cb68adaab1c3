// The shards that each machine could give up to even out, arranged so that a move needn't look at
// them all. A machine's stock is taken when it's first asked for a shard. No safety rule uses it.

import sorted { SortedMap }
import /core/cluster { Cluster }
import /core/failures { Failures }
import /core/shard { MachineId, RackId, ShardId }
import /planner/host { Host }

// Where a shard may not go: the racks that it's in, and the targets that have failed for it.
data Bars { racks: List<RackId>, failed: List<MachineId> }

// Shards that have the same bars, by size. An entry that's out of date stays until it's met.
type Shelf = SortedMap<(Int, ShardId), ()>

type Stock {
  shelves: Map<Bars, Shelf> = Map(),
  entry_count: Int = 0,
  // These two say what none of the shards could use, so any new entry clears them.
  last_miss: Miss? = none,
  in_vain: Map<(MachineId, RackId), Int> = Map(),  // Allowances, for receivers that come and go.
}

// No shard could go to any receiver below this ceiling, when there had been this many gains.
data Miss { ceiling: i128, gain_count: Size }

pub type Stocks {
  by_machine: Map<MachineId, Stock> = Map(),
  receivers: Map<MachineId, Host> = Map(),  // As they were last seen.
  // The receivers that could take more than before, in the order that this was seen. A donor that
  // had nothing to give need only be tried with those that have gained since.
  gains: List<MachineId> = [],
}

pub fn Stocks.new() -> Stocks { Stocks {} }

pub fn Stocks.forget(edit self, machine: MachineId) { @by_machine.swap_remove(machine) }

// Adds a shard that has changed to the stocks of its machines.
pub fn Stocks.note(edit self, id: ShardId, cluster: Cluster, failures: Failures) {
  shard = cluster.shards.get(id) else return
  for replica in shard.replicas {
    edit stock = @by_machine.get(replica.machine) else continue
    stock.add(id, cluster, failures)

    // It's mostly out of date.
    if stock.entry_count > 2 * cluster.contents[replica.machine].size { @forget(replica.machine) }
  }
}

// Takes note of the machines that have room, before any donor is asked for a shard.
pub fn Stocks.see_receivers(edit self, receivers: [Host]) {
  for host in receivers {
    has_no_more = @receivers.put(host.id, host) is some(was)
      and (host.rack, host.capacity) == (was.rack, was.capacity)
      and host.load >= was.load
      and host.allowance <= was.allowance
    if not has_no_more { @gains.push(host.id) }
  }

  // Some have gone.
  if @receivers.size > receivers.size { @receivers = Map.of(receivers, host => (host.id, host)) }

  // By now it's as quick to try them all again.
  if @gains.size > receivers.size {
    @gains.clear()
    for _, edit stock in @by_machine { stock.last_miss = none }
  }
}

// The donor's shard that comes closest to half of what its target may take, as that splits the
// difference. One that can go to a free rack comes before any that would stay in the donor's.
// `emptier` has all of the receivers that are below the ceiling.
pub fn Stocks.pick(
  edit self,
  donor: MachineId,
  ceiling: i128,
  emptier: [Host],
  cluster: Cluster,
  failures: Failures,
) -> ShardId? {
  claim if result is some(id) { cluster.shards.has(id) and cluster.shards[id].is_exact() }

  edit stock = @by_machine.get_or_insert_by(donor, () => Stock.new(donor, cluster, failures))
  var takers = if stock.last_miss is some(miss) and ceiling <= miss.ceiling {
    @gains[miss.gain_count..].filter_map(id => @receivers.get(id)?.held_below(ceiling))
  } else {
    emptier.map(host => host.held_below(ceiling))
  }

  takers.retain(host => host.allowance > (stock.in_vain.get((host.id, host.rack)) else 0))
  if not takers.is_empty() {
    takers.sort_by(host => -host.allowance)
    picked = stock.pick(donor, none, takers, cluster, failures)
      else stock.pick(donor, cluster.machines[donor].rack, takers, cluster, failures)
    if picked is not none { return picked }
  }

  stock.last_miss = Miss { ceiling, gain_count: @gains.size }

  // This takes no more memory than the shelves do.
  if stock.in_vain.size + takers.size <= stock.shelves.size {
    for host in takers { stock.in_vain[(host.id, host.rack)] = host.allowance }
  }

  none
}

fn Stock.new(machine: MachineId, cluster: Cluster, failures: Failures) -> Stock {
  var stock = Stock {}
  for id in cluster.contents[machine] { stock.add(id, cluster, failures) }
  stock
}

fn Stock.add(edit self, id: ShardId, cluster: Cluster, failures: Failures) {
  bars = bars_of(id, cluster, failures) else return
  edit shelf = @shelves.get_or_insert(bars, SortedMap.new())
  if shelf.put((cluster.shards[id].size, id), ()) is none { @entry_count += 1 }
  @last_miss = none
  @in_vain.clear()
}

// This is none if the shard can't be moved to even out at all.
fn bars_of(id: ShardId, cluster: Cluster, failures: Failures) -> Bars? {
  shard = try cluster.shards.get(id)
  if not shard.is_exact() or shard.size == 0 { return none }
  if cluster.maintenance.pins(shard) or failures.is_at_failure_limit(id) { return none }

  Bars {
    racks: shard.replicas.map(replica => replica.rack).sorted(),
    failed: failures.blamed_targets(id, shard),
  }
}

// `leaving` is the donor's rack, if a shard may be replaced within that.
fn Stock.pick(
  edit self,
  donor: MachineId,
  leaving: RackId?,
  largest_first: [Host],
  cluster: Cluster,
  failures: Failures,
) -> ShardId? {
  claim if result is some(id) { cluster.shards.has(id) and cluster.shards[id].is_exact() }

  var best: Fit? = none
  for bars, edit shelf in @shelves {
    invariant if best is some(fit) { bars_of(fit.id, cluster, failures) is not none }

    taker = largest_first.first_where(host => bars.admit(host, leaving)) else continue
    for _ in 0..shelf.size {
      fit = best_fit(shelf, taker.allowance) else break
      if best is some(other) and other.is_better_than(fit) { break }
      if cluster.contents[donor].has(fit.id)
          and cluster.shards[fit.id].size == fit.size
          and bars_of(fit.id, cluster, failures) == bars {
        best = fit
        break
      }

      _ = shelf.remove((fit.size, fit.id))
      @entry_count -= 1
    }
  }

  @shelves.retain((_, shelf) => not shelf.is_empty())
  best?.id
}

// Evening out is never worth another try of a target that has failed for the shard.
fn Bars.admit(self, host: Host, leaving: RackId?) -> Bool {
  @racks.count(rack => rack == host.rack) <= (if host.rack == leaving { 1 } else { 0 })
    and not @failed.has(host.id)
}

// `gap` is how far the shard's size is from half of the allowance.
data Fit { id: ShardId, size: Int, gap: Int }

fn Fit.is_better_than(self, other: Fit) -> Bool { (@gap, @id) < (other.gap, other.id) }

fn best_fit(shelf: Shelf, allowance: Int) -> Fit? {
  half = allowance / 2
  above = first_fit(shelf, half, allowance)
  smaller = shelf.iter().less_than((half, ShardId(0))).descending().next() else return above
  below = try first_fit(shelf, smaller.key.0, allowance)
  if above is some(fit) and fit.is_better_than(below) { fit } else { below }
}

// The first shard that's at least this large, unless it's over the allowance.
fn first_fit(shelf: Shelf, least: Int, allowance: Int) -> Fit? {
  (size, id) = try shelf.iter().at_least((least, ShardId(0))).next()?.key
  if size <= allowance { Fit { id, size, gap: (size - allowance / 2).abs() } } else { none }
}

// Chooses which of a donor's shards moves, to even out the machines.

import /core/cluster { Cluster }
import /core/failures { Failures }
import /core/shard { RackId, ShardId }
import ./host { Host }
import ./index/stock { Bars, Stock, Wanted }

// The shard that comes closest to half of what its target may take, as that splits the difference.
// One that can go to a free rack comes before any that would stay in the donor's.
pub fn choose_shard(
  edit stock: Stock,
  takers: [Host],
  cluster: Cluster,
  failures: Failures,
) -> ShardId? {
  claim if result is some(id) { cluster.shards.has(id) and cluster.shards[id].is_exact() }

  if takers.is_empty() { return none }

  largest_first = takers.sorted_by(host => -host.allowance)
  rack = cluster.machines[stock.machine].rack
  stock.nearest(bars => wanted_size(bars, none, largest_first), cluster, failures)
    else stock.nearest(bars => wanted_size(bars, rack, largest_first), cluster, failures)
}

// `leaving` is the donor's rack, if a shard may be replaced within that.
fn wanted_size(bars: Bars, leaving: RackId?, largest_first: [Host]) -> Wanted? {
  taker = try largest_first.first_where(host => may_go_to(host, bars, leaving))
  Wanted { ideal: taker.allowance / 2, largest: taker.allowance }
}

// Evening out is never worth another try of a target that has failed for the shard.
fn may_go_to(host: Host, bars: Bars, leaving: RackId?) -> Bool {
  bars.racks.count(rack => rack == host.rack) <= (if host.rack == leaving { 1 } else { 0 })
    and not bars.failed.has(host.id)
}

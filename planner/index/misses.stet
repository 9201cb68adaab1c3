// Remembers that a donor had nothing to give, so that later plans needn't find that out again.
//
// That takes two memories, as it would cost too much in two ways. `last` saves comparing every
// donor with every receiver, since only those that have gained room since then are worth a look.
// But a receiver whose copies fail gains its room back over and over, so `in_vain` saves searching
// every donor's shelves each time. That alone wouldn't do, as it has to be asked about each
// receiver.

import /core/shard { MachineId, RackId }
import /planner/host { Host }

// The machines that have room, and when each came to have more.
pub type Receivers {
  hosts: Map<MachineId, Host> = Map(),  // As they were last seen.
  // Those that could take more than before, in the order that this was seen.
  gains: List<MachineId> = [],
  forgotten: Int = 0,  // How many gains came before those.
}

pub fn Receivers.new() -> Receivers { Receivers {} }

// Takes note of the machines that have room, before any donor is asked for a shard.
pub fn Receivers.see(edit self, hosts: [Host]) {
  for host in hosts {
    has_no_more = @hosts.put(host.id, host) is some(was)
      and (host.rack, host.capacity) == (was.rack, was.capacity)
      and host.load >= was.load
      and host.allowance <= was.allowance
    if not has_no_more { @gains.push(host.id) }
  }

  // Some have gone.
  if @hosts.size > hosts.size { @hosts = Map.of(hosts, host => (host.id, host)) }

  // By now it's as quick to try them all again.
  if @gains.size > hosts.size {
    @forgotten += @gains.size
    @gains.clear()
  }
}

// No shard could go to any receiver below this ceiling, when there had been this many gains.
data Miss { ceiling: i128, gain_count: Int }

// What none of a donor's shards could use.
pub type Misses {
  last: Miss? = none,
  in_vain: Map<(MachineId, RackId), Int> = Map(),  // Each receiver's allowance when it was tried.
}

pub fn Misses.new() -> Misses { Misses {} }

// This has to be called when the donor gains a shard, or one of its shards changes.
pub fn Misses.forget(edit self) {
  @last = none
  @in_vain.clear()
}

// The `emptier` receivers that neither memory rules out, each held below the ceiling.
pub fn Misses.worth_trying(
  self,
  ceiling: i128,
  emptier: [Host],
  receivers: Receivers,
) -> List<Host> {
  var takers = if @last is some(miss)
      and ceiling <= miss.ceiling
      and miss.gain_count >= receivers.forgotten {
    gains = receivers.gains[miss.gain_count - receivers.forgotten..]
    gains.filter_map(id => receivers.hosts.get(id)?.held_below(ceiling))
  } else {
    emptier.map(host => host.held_below(ceiling))
  }

  takers.retain(host => host.allowance > (@in_vain.get((host.id, host.rack)) else 0))
  takers
}

// Notes that the donor had nothing for any of the takers. At most `max_kept` allowances are kept.
pub fn Misses.note(edit self, ceiling: i128, takers: [Host], receivers: Receivers, max_kept: Int) {
  @last = Miss { ceiling, gain_count: receivers.forgotten + receivers.gains.size }
  if @in_vain.size + takers.size <= max_kept {
    for host in takers { @in_vain[(host.id, host.rack)] = host.allowance }
  }
}

// How many copies each machine is sending or receiving. A plan asks this far too often to count.

import ./shard { MachineId }
import ./step { Step }

pub data Traffic { counts: Map<MachineId, Int> = Map() }

pub fn Traffic.count(self, machine: MachineId) -> Int { @counts.get(machine) else 0 }

// Changes the count of both ends of a step, if it's a copy.
pub fn Traffic.add(edit self, step: Step, change: Int) {
  claim every machine: MachineId {
    @count(machine)
      == (old self).count(machine) + (if step.is_copy_on(machine) { change } else { 0 })
  }

  :copy_from(source) = step.action else return
  @add_to(source, change)
  if step.machine != source { @add_to(step.machine, change) }
}

fn Traffic.add_to(edit self, machine: MachineId, change: Int) {
  count = @count(machine) + change
  if count == 0 { @counts.swap_remove(machine) } else { @counts[machine] = count }
}

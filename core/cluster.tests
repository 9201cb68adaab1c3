const first = MachineId(1)
const second = MachineId(2)
const photos = ShardId(7)

// Two machines of 100 bytes. The first has a complete copy of a shard of 30 bytes.
fn small_cluster() -> Cluster {
  var cluster = Cluster.new()
  cluster.set_shard(photos, 30, 2)
  holdings = [Holding { shard: photos, condition: :complete }]
  cluster.add_machine(first, Machine { rack: RackId(1), capacity: 100 }, holdings)
  cluster.add_machine(second, Machine { rack: RackId(2), capacity: 100 }, [])
  cluster
}

test "a replica takes its full space in any state, until it's gone" {
  var cluster = small_cluster()
  cluster.set_state(photos, second, each(ReplicaState.all))
  expect cluster.machines[second].used == 30
  cluster.set_state(photos, second, none)
  expect cluster.machines[second].used == 0 and cluster.machines[first].used == 30
}

test "a replica that's reported twice is counted once" {
  var cluster = small_cluster()
  cluster.set_holding(first, Holding { shard: photos, condition: :partial })
  expect cluster.machines[first].used == 30
  expect cluster.shards[photos].state_on(first) == :partial
}

test "a shard's new size counts on the machines that hold it, even past their capacity" {
  var cluster = small_cluster()
  cluster.set_shard(photos, 120, 2)
  expect cluster.machines[first].used == 120 and cluster.machines[second].used == 0
}

test "a machine's replicas are forgotten with it" {
  var cluster = small_cluster()
  cluster.remove_machine(first)
  expect cluster.shards[photos].replicas.is_empty()
  expect cluster.remove_machine(first) fails :unknown_machine
}

test "a machine isn't added twice, or with a shard that's unknown" {
  var cluster = small_cluster()
  machine = Machine { rack: RackId(3), capacity: 100 }
  expect cluster.add_machine(first, machine, []) fails :machine_exists

  stranger = Holding { shard: ShardId(8), condition: :complete }
  expect cluster.add_machine(MachineId(3), machine, [stranger]) fails :unknown_shard
  expect cluster.machines.size == 2
}

test "a total that doesn't fit in 64 bits is refused" {
  var cluster = small_cluster()
  huge = Holding { shard: ShardId(8), condition: :complete }
  cluster.set_shard(huge.shard, Int.max_value(), 1)
  expect cluster.set_holding(first, huge) fails :too_many_bytes

  both = [huge, Holding { shard: photos, condition: :complete }]
  machine = Machine { rack: RackId(3), capacity: 100 }
  expect cluster.add_machine(MachineId(3), machine, both) fails :too_many_bytes

  cluster.set_shard(huge.shard, 1, 1)
  cluster.set_holding(first, huge)
  expect cluster.set_shard(huge.shard, Int.max_value(), 1) fails :too_many_bytes
}

test "a new machine's total leaves out what's missing, and all but a shard's last entry" {
  var cluster = small_cluster()
  huge = Holding { shard: ShardId(8), condition: :complete }
  gone = Holding { ..huge, condition: :missing }
  small = Holding { shard: photos, condition: :complete }
  cluster.set_shard(huge.shard, Int.max_value(), 1)

  (holdings, used) = each(
    ([gone, small, small], 30),
    ([huge, small, gone], 30),
    ([huge, gone, huge], Int.max_value()),
  )

  cluster.add_machine(MachineId(3), Machine { rack: RackId(3), capacity: 100 }, holdings)
  expect cluster.machines[MachineId(3)].used == used
}

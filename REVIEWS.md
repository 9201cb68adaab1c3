# Reviews

## 2027-01-07, of 25d11f4
I found no wrong answer, lost data or abort, and two cases in which planning is far too slow.
Settings are given below as (`MaxSteps`, `MaxCopiesPerMachine`, tolerance).

**Tried,** from Go, against a release build:
- 160,000 random clusters, against my own record of the disks. They mixed every report but progress
  with reused ids, reboots, ties, sizes near 2^63, failing copies and promotes, and steps that ended
  in any order. The work always ended, with no harmful step, no short shard missing from `Stuck`,
  and no worthwhile move left. `Running`, `Usage` and `Copies` always agreed with the record.
- A million shards with ids that differ only in their high bits, and 60 rounds of adding and
  removing 100,000. A batch of removals took 0.2 s, and memory didn't grow. Nor did it over 480,000
  Coordinators on eight goroutines, or 1.5 million plans.
- Clusters of 12 to 10,000 machines, and the gaps that README.md and NOTES.md name.

### Bugs
1. **One broken target makes the planning of a repair take minutes.**
   - Input: settings (16, 2, 100), and machines 0 to 665, with machine n in rack n mod 2. Shards 0
     to 4,999 have size 10 and require 3, and shard i is complete on 2i and 2i + 1, mod 666. Machines
     1000 and 1001 are empty, in rack 2. Every capacity is 2^40. A copy to 1000 ends `Failed` after
     one tick, a copy to 1001 is `Done` after 100, and any other step is `Done` after one. Call `Plan`
     once in each tick in which a step has ended.
   - Right: several seconds in all. With 1000 working, it takes 2.4 s, and the failures only double
     the steps and treble the plans. README.md expects a broken machine to be tried by every shard.
   - Seen: the shards were repaired, but it took **226 s**, for 7,451 plans. The slowest plan took
     74 ms, against 3 ms. That's with just 5,000 shards, and no report is taken during a plan.
2. **The time to plan a retirement or fill a new machine grows with the square of the shards, or
   worse.**
   - Input: `build` from go/cluster_test.go, with each plan's steps all `Done` before the next.
     (a) Settings (16, 4, 100), 25 racks and 1,000 machines. Retire the 40 machines of rack 0.
     (b) Settings (16, 4, 5), 6 racks and 12 machines. Add an empty one of the same capacity.
   - Right: seconds. These are SPEC.md's two main jobs, on fewer shards than the owner's million.
     Losing the rack in (a) takes 12 s to plan for 200,000 shards.
   - Seen: (a) took 6 s for 100,000 shards, and **95 s** for 200,000. (b) took 0.3 s for 10,000
     shards, 9 s for 40,000, and **107 s** for 120,000. With a million shards and a tolerance of 5, the
     first plans took 0.3 s each in (a), and 0.4 s in (b). I didn't run those to the end, which is over
     20,000 plans away.

### For the owner to decide
Each of these follows the rules as they're written, and could still hurt. The worst is first.

1. **Should drops that keep failing be able to stop every repair?** A disk that goes read-only fails
   both copies and drops. With settings (4, 2, 100), put 20 shards that require 2 on machine 1 alone.
   Machines 2 and 3 are empty and share another rack, 2 is the larger, and every step on 2 fails. Four
   drops on 2 soon take every slot, in every plan. After 10,000 plans, all 20 shards still had one
   copy, and 3 was empty. `Stuck` listed just four, as `NoFreeRack`. Retiring 2, which README.md
   suggests for a broken machine, changed nothing. `RemoveMachine` cured it.
2. **Should a damaged source taint a copy that has arrived, and isn't yet promoted?** Shard 7
   requires 2 and is on 1 and 2, and 2 is retiring. The copy from 1 to 3 is `Done`, and 1 is then
   reported `Partial`. The copy on 3 was promoted and counted as complete, and in the end 2 was
   dropped. Only the controller's own record of sources can prevent that.
3. **Should `RetryFailed` lead to a different target?** A shard's only free rack had five broken
   machines and, last by id, a good one, all empty. It tried the five and was stuck with
   `KeepsFailing`. After `RetryFailed` it tried the same five, so it never reached the good one.
4. **Should a short shard be able to leave a retiring machine?** It requires 3, with just two racks
   up. Its machine in rack 1 is retiring, beside an empty one. Nothing moved, and it was stuck with
   `NoFreeRack`. So while one of three racks is down, no machine with such shards can be emptied.
5. **Should the last copy that's switched on be dropped?** Shard 7 requires 2, and its repair from 1
   has arrived on 2. Machine 3, in 2's rack, is added as `Away` with a complete copy, and 1 goes down.
   The plan dropped the copy on 2 and didn't promote it, which left only the machine that's off.
6. **Should a running drop be canceled if it would leave a single rack?** A shard requires 2 and is
   in three racks, and the drop in rack 1 is running. A machine returns to rack 2 with a copy, and the
   one in rack 3 goes down. The drop wasn't canceled, and both remaining copies were in rack 2.
7. **Should asking for every machine at once be able to clear none?** Each of three machines held a
   shard that requires 1. The plan started and cleared nothing, so README.md's `rebootAll` would
   return with all three still waiting. `Stuck` and `HeldBy` did name the shards.
8. **Should a move make room for a repair?** A shard of size 60 stayed short, with `NoRoom`, while
   its free rack had two machines of capacity 100 that each held two shards of size 25.
9. **Is it enough to warn about a reused id?** Shard 7 was removed and set again. A machine then
   returned with the old shard 7, and the plan dropped the new shard's only real copy as the spare.
   README.md makes it the controller's duty to delete the old one first.

## 2027-01-07, of ac75c6d
A second look at the same code. I too found no wrong answer, lost data or abort, and two more cases
in which planning is far too slow. Settings are written as above.

**Tried,** from Go, against a release build:
- 200,000 random clusters, against my own record of the disks, with restarts of the controller while
  busy, drops that failed, skipped steps, overfilled machines, and limits and required counts of
  2^63 - 1. No step did harm, and no overfilled machine kept a shard that was free to move.
- A twin of each, with ids near 2^64, that was also given progress, repeated reports, refused
  reports and queries. Its plans were always the same.
- Running out of memory at 761 different limits, which always gave `ErrAborted` and then `ErrClosed`.
  Also 100,000 Coordinators open at once, `Close` during other calls, Go's profiler and strict cgo
  checks, and leaks in the queries.
- How much data is moved, how long a last copy waits for its repair, and the time to plan jobs that
  the first review didn't list.

### Bugs
Both use `build` from go/cluster_test.go, with each plan's steps all finished before the next.

1. **The time to plan repairs, or to drop spares, grows with the square of the shards, or worse.**
   - Input: every step ends `Done`. (a) Settings (16, 4, 100), 6 racks and 12 machines. Remove
     machine 0. (b) Settings (16, 4, 100), 25 racks and 1,000 machines. Set every shard again with
     the same size, requiring 2 in place of 3.
   - Right: seconds. Losing one machine is SPEC.md's most urgent job, and (b) is just one drop for
     each shard. Nothing fails or is stuck, and no shard is moved, unlike in the bugs above.
   - Seen: (a) took 5 s for 100,000 shards, and **235 s** for 400,000. (b) took 21 s for 100,000,
     and **184 s** for 200,000. Raising 100,000 shards from 2 to 3 took 136 s. With a million shards,
     the first plans took 0.1 s each in (a), and 0.3 s in (b). I didn't run those to the end, which
     is over 30,000 plans away.
2. **A new machine that fails every copy makes evening out take minutes to plan.**
   - Input: settings (16, 4, 5), 25 racks, 1,000 machines and 50,000 shards. Plan until nothing
     starts, and then add an empty machine of the same capacity to rack 0. Every copy to it ends
     `Failed`, and any other step is `Done`.
   - Right: seconds. With that machine working, it takes 0.07 s. README.md expects every shard to try
     a broken machine, but says that a plan takes 1 to 10 ms with twenty times as many shards.
   - Seen: I stopped it after **280 s,** 10,735 plans and about 43,000 copies. Each plan then took
     about 60 ms, with 8 steps on average.

### For the owner to decide
Each of these follows the rules as they're written, and could still hurt. The worst is first.

1. **Should failing drops be able to stop a retirement?** This adds to the first question above, as
   README.md's cure for that, to report the machine down, here gives up data. With settings
   (4, 2, 100), machine 1 holds 20 shards that require 1, and machine 2 has room for them all. The
   disk of 1 goes read-only, so its drops fail, and it's retired. Four shards were copied off, and
   their drops then took every slot for 10,000 plans, with `Stuck` empty. After `RemoveMachine`, the
   other 16 had no copy.
2. **Should a lesser repair take the room that a last copy needs?** With settings (4, 1, 100),
   machines 1 to 5 have a rack each, and 4 and 5 are empty, with room for one shard each. Shards 1
   and 2 require 2, and are only on machine 1. Shard 3 requires 3, and is on 2 and 3. While shard 2
   waited for its busy source, shard 3 took the last room. So shard 2 stayed at one copy, with
   `NoRoom`. With two copies allowed per machine, shard 2 got the room.
3. **Should a rolling reboot empty one machine at a time?** With settings (4, 2, 100), four machines
   have a rack each and a capacity of 100. Three hold two shards that require 1, of sizes 30 and 20,
   and the fourth is empty. Ask for all four, as `rebootAll` does. Once the fourth was back, it was
   filled with one shard from each of the others, and none of those was ever cleared. Asking for one
   at a time rebooted all four. Unlike in question 7 above, there was somewhere to go. With 100
   half-full machines waiting and an empty one in service, none was cleared either.
4. **Should a tolerance of 0, which is Go's default, move shards over and over?** With settings
   (16, 4, 0), machines 0 to 15 have 400 GiB each, and machine n is in rack n mod 4. Shards 0 to 2,999
   require 3, and shard i has 2^(20 + i mod 13) bytes and is on i, i + 1 and i + 2, mod 16. Even them
   out, and then add four such machines to rack 0. That took 14,000 copies, and one shard was copied
   101 times. A tolerance of 1 took 868 copies, half the bytes, and no shard twice.

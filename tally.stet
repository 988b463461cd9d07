// Counts the waits for the busiest objects in a bounded amount of memory, by the Space-Saving
// algorithm. Once the tally is full, a new object takes the place of the quietest.

import ./groups { Group }
import ./shares { Share }

internal type Capacity = Int where it >= 1

// An object was waited for at least `waits` times, and at most `missed_waits` more, since it may
// have had a count before and lost it to another object.
//
// Once the object is freed, the lot forgets its group. So the counts share that, and the last to go
// takes it along.
internal data Count {
  waits: Size,
  missed_waits: Size,
  time_queued: Duration = 0s,
  freed_group: Frozen<Group>? = none,
}

internal type Tally {
  pub readonly capacity: Capacity,
  // The keys are the objects' addresses.
  pub readonly counts: Map<Int, Count> = Map(),
  // The most waits that any object may have had when it lost its count.
  pub readonly margin: Size = 0,
  // The position in `counts` where the search for the quietest goes on from.
  cursor: Size = 0,
  // The object of each wait so far.
  history: ProofOnly<List<Int>> = proof_only([]),
} where counts.size <= capacity
  // No object is blamed for a wait that didn't happen, and none has had more than the margin allows
  // for, whether it has a count or not.
  claim every address: Int {
    @waits_for(address) <= @history.count_of(address) <= @waits_for(address) + @margin
  }
  // A margin that's large enough to excuse anything won't do.
  claim @margin * @capacity <= @history.size
  claim @margin == 0 or @counts.size == @capacity
  // The bounds above follow from these two.
  claim @counts.values().sum(Count.most_waits) == @history.size
  claim every address, count in @counts {
    count.waits >= 1
      and count.missed_waits <= @margin <= count.most_waits()
      and @history.count_of(address) <= count.most_waits()
  }
  claim every method { @capacity == old @capacity }

spec fn Tally.waits_for(self, address: Int) -> Int { @counts.get(address)?.waits else 0 }

internal fn Tally.new(capacity: Capacity) -> Tally {
  claim result.history.is_empty() and result.margin == 0 and result.capacity == capacity

  Tally { capacity }
}

internal fn Tally.add_wait(edit self, address: Int) {
  claim @history == old @history + [address]
  claim @counts.has(address)

  // The margin only grows when a full tally is told of yet another object.
  claim if (old @counts).has(address) or old @counts.size < @capacity { @margin == old @margin }

  if edit @counts.get(address) is some(count) {
    count.waits += 1
  } else {
    if @counts.size == @capacity { @counts.swap_remove(@find_quietest()) }
    @counts[address] = Count { waits: 1, missed_waits: @margin }
  }

  @history = proof_only(@history + [address])
}

// Does nothing for an object that has no count.
internal fn Tally.add_time(edit self, address: Int, time: Duration) {
  claim @history == old @history and @margin == old @margin

  if edit @counts.get(address) is some(count) { count.time_queued += time }
}

// Gives a freed group to the counts of its objects in this stripe.
internal fn Tally.note_freed(edit self, share: Share, group: Frozen<Group>) {
  claim @history == old @history and @margin == old @margin

  for address in share.keys_in(@counts) { @keep_group(address, group) }
}

fn Tally.keep_group(edit self, address: Int, group: Frozen<Group>) {
  claim @history == old @history and @margin == old @margin

  @counts[address].freed_group = group
}

// Returns an object with the fewest possible waits, and raises the margin to those.
//
// No count is below the margin, so any that's at it will do. The counts are only searched from the
// start when the margin has to rise, which on average is at most once in `capacity` waits.
fn Tally.find_quietest(edit self) -> Int {
  require @counts.size == @capacity
  claim @counts.get(result)?.most_waits() == @margin
  claim identical(@counts, old @counts) and @history == old @history

  while @cursor < @capacity and @counts.value_at(@cursor).most_waits() > @margin { @cursor += 1 }
  if @cursor == @capacity {
    @cursor = @counts.values().find_min_by(Count.most_waits) else panic("a full tally has counts")
    @margin = @counts.value_at(@cursor).most_waits()
  }

  proof sum_bounds(@counts.values(), Count.most_waits, @margin, 2 * Int.max_value())
  @counts.key_at(@cursor)
}

fn Count.most_waits(self) -> Int { @waits + @missed_waits }

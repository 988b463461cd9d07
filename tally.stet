// Counts the waits for the busiest objects in a fixed amount of memory, by the Space-Saving
// algorithm. An object that has more than one in `capacity` of all the waits always has a count.

const capacity = 16

// An object was waited for at least `waits` times, and at most `missed_waits` more, since it may
// have had a count before and lost it to another object.
internal data Count { address: Int, waits: Size, missed_waits: Size, time_queued: Duration = 0s }

internal type Tally {
  pub readonly counts: List<Count> = [],
  // How far short the counts are said to be.
  pub readonly margin: Size = 0,
  // The object of each wait so far.
  history: ProofOnly<List<Int>> = proof_only([]),
} where counts.size <= capacity
  // No object is blamed for a wait that didn't happen.
  claim every count in @counts { 1 <= count.waits <= @history.count_of(count.address) }
  // Nor has any, with a count or without, had more waits than the margin allows for.
  claim every address: Int { @history.count_of(address) <= @waits_for(address) + @margin }
  // A margin that's large enough to excuse anything won't do.
  claim @margin * capacity <= @history.size
  claim every j in 0..@counts.size {
    every i in 0..j { @counts[i].address != @counts[j].address }
  }

spec fn Tally.waits_for(self, address: Int) -> Int {
  @counts.first_where(count => count.address == address)?.waits else 0
}

internal fn Tally.new() -> Tally {
  claim result.history.is_empty()

  Tally {}
}

internal fn Tally.add_wait(edit self, address: Int) {
  claim @history == old @history + [address]
  claim @counts.any(count => count.address == address)

  if @find(address) is some(at) {
    @counts[at].waits += 1
  } else if @counts.size < capacity {
    @counts.push(Count { address, waits: 1, missed_waits: 0 })
  } else {
    at = @counts.find_min_by(Count.most_waits) else panic("a full tally has counts")
    @counts[at] = Count { address, waits: 1, missed_waits: @counts[at].most_waits() }
  }

  @history = proof_only(@history + [address])
}

// Does nothing for an object that has no count.
internal fn Tally.add_time(edit self, address: Int, time: Duration) {
  claim @history == old @history

  if @find(address) is some(at) { @counts[at].time_queued += time }
}

fn Tally.find(self, address: Int) -> Size? { @counts.find_where(count => count.address == address) }

fn Count.most_waits(self) -> Size { @waits + @missed_waits }

// Counts the waits for the busiest objects in a fixed amount of memory, by the Space-Saving
// algorithm. An object that has more than one in `capacity` of all the waits always has a count.

const capacity = 16

// An object was waited for at least `waits` times, and at most `missed_waits` more, since it may
// have had a count before and lost it to another object.
internal data Count { address: Int, waits: Size, missed_waits: Size, time_queued: Duration = 0s }

internal type Tally { pub readonly counts: List<Count> = [] } where counts.size <= capacity

internal fn Tally.new() -> Tally { Tally {} }

internal fn Tally.add_wait(edit self, address: Int) {
  if @find(address) is some(at) {
    @counts[at].waits += 1
  } else if @counts.size < capacity {
    @counts.push(Count { address, waits: 1, missed_waits: 0 })
  } else {
    at = @counts.find_min_by(Count.most_waits) else panic("a full tally has counts")
    @counts[at] = Count { address, waits: 1, missed_waits: @counts[at].most_waits() }
  }
}

// Does nothing for an object that has no count.
internal fn Tally.add_time(edit self, address: Int, time: Duration) {
  if @find(address) is some(at) { @counts[at].time_queued += time }
}

fn Tally.find(self, address: Int) -> Size? { @counts.find_where(count => count.address == address) }

fn Count.most_waits(self) -> Size { @waits + @missed_waits }

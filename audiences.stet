// Says which conditions' queues have listeners for each mutex, so that freeing a mutex can find
// them without looking at other sleepers.

import sorted { SortedMap }

// A key is the position of a mutex's byte and the number of a condition's queue.
internal type Audiences { pairs: SortedMap<(Int, Int), ()> = SortedMap.new() }
  claim @pairs.is_valid()

// This is opaque so that a caller's proofs stay clear of the tree.
internal spec fn Audiences.has(self, mutex: Int, queue: Int) -> Bool {
  opaque
  @pairs.has((mutex, queue))
}

// Every other pair is there exactly if it was before.
internal spec fn Audiences.differs_only_at(
  self,
  before: Audiences,
  mutex: Int,
  queue: Int,
) -> Bool {
  every at: Int {
    every other: Int {
      (at == mutex and other == queue) or @has(at, other) == before.has(at, other)
    }
  }
}

internal spec fn Audiences.has_none_between(self, start: Int, end: Int) -> Bool {
  every at in start..end {
    every queue: Int { not @has(at, queue) }
  }
}

internal fn Audiences.new() -> Audiences { Audiences {} }

internal fn Audiences.add(edit self, mutex: Int, queue: Int) {
  claim @has(mutex, queue) and @differs_only_at(old self, mutex, queue)

  _ = @pairs.put((mutex, queue), ())
}

internal fn Audiences.remove(edit self, mutex: Int, queue: Int) {
  claim not @has(mutex, queue) and @differs_only_at(old self, mutex, queue)

  _ = @pairs.remove((mutex, queue))
}

// Returns a queue whose mutex is at one of these positions.
internal fn Audiences.first_between(self, start: Int, end: Int) -> Int? {
  claim if result is none { @has_none_between(start, end) }

  var later = @pairs.iter().at_least((start, Int.min_value()))
  (mutex, queue) = (try later.next()).key
  if mutex < end { queue } else { none }
}

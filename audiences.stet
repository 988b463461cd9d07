// Says which conditions' queues have listeners for each mutex, so that freeing a mutex can find
// them without looking at other sleepers.

import sorted { SortedMap }
import ./queues { QueueId }

// A key is the position of a mutex's byte, `at`, and a condition's queue.
internal type Audiences { pairs: SortedMap<(Int, QueueId), ()> = SortedMap.new() }
  claim @pairs.is_valid()

// This is opaque so that a caller's proofs stay clear of the tree.
internal spec fn Audiences.has(self, at: Int, queue: QueueId) -> Bool {
  opaque
  @pairs.has((at, queue))
}

// Every other pair is there exactly if it was before.
internal spec fn Audiences.differs_only_at(
  self,
  before: Audiences,
  at: Int,
  queue: QueueId,
) -> Bool {
  every other_at: Int {
    every other: QueueId {
      (other_at == at and other == queue) or @has(other_at, other) == before.has(other_at, other)
    }
  }
}

internal spec fn Audiences.has_none_between(self, start: Int, end: Int) -> Bool {
  every at in start..end {
    every queue: QueueId { not @has(at, queue) }
  }
}

internal fn Audiences.new() -> Audiences { Audiences {} }

internal fn Audiences.add(edit self, at: Int, queue: QueueId) {
  claim @has(at, queue) and @differs_only_at(old self, at, queue)

  _ = @pairs.put((at, queue), ())
}

internal fn Audiences.remove(edit self, at: Int, queue: QueueId) {
  claim not @has(at, queue) and @differs_only_at(old self, at, queue)

  _ = @pairs.remove((at, queue))
}

// Returns a queue whose mutex is at one of these positions.
internal fn Audiences.first_between(self, start: Int, end: Int) -> QueueId? {
  claim if result is none { @has_none_between(start, end) }

  var later = @pairs.iter().at_least((start, QueueId(Int.min_value())))
  (at, queue) = (try later.next()).key
  if at < end { queue } else { none }
}

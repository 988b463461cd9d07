// A table of first-in, first-out queues, each found by a number. Only a queue that has items takes
// any memory. Items stay in one slot from when they're added until they're removed, so one can
// leave from the middle of a queue, or move to another, in constant time.

// A table that had more slots than this gives its memory back when it empties. A smaller one keeps
// it, so that a steady trickle of items doesn't allocate.
const slots_to_keep = 16

internal type Queues<T: Owned> {
  slots: List<Slot<T>> = [],
  first_vacant: Size? = none,
  count: Size = 0,
  // Has an entry for each queue that isn't empty.
  ends: Map<Int, Ends> = Map(),
  history: ProofOnly<History> = proof_only(History { turns: [], joins: 0 }),
}
  claim @count == @slots.count(slot => slot is :used(_))
  claim @history.turns.size == @slots.size
  claim @has_true_links()
  claim @is_orderly()

// Joins are numbered in order, and a slot's turn is the number of its latest.
spec data History { turns: List<Int>, joins: Int }

// A vacant slot leads to the next one.
type Slot<T: Owned> = vacant(Size?) | used(Node<T>)
type Node<T: Owned> { item: T, place: Place? = none }
type Ends { first: Size, last: Size }

// The first item's `previous` and the last one's `next` mean nothing, and aren't kept up. So the
// first can leave without touching another item, which is often in another core's cache.
type Place { queue: Int, previous: Size, next: Size }

// The claims describe a table by a slot's item, its queue and when it joined that, and by each
// queue's oldest item. They're opaque so that a caller's proofs stay clear of the links.
internal spec fn Queues.item(self, slot: Int) -> T? {
  opaque
  if @slots.get(slot) is some(:used(node)) { node.item } else { none }
}

internal spec fn Queues.queue_of(self, slot: Int) -> Int? {
  opaque
  @place_of(slot)?.queue
}

internal spec fn Queues.turn(self, slot: Int) -> Int {
  opaque
  @history.turns.get(slot) else 0
}

internal spec fn Queues.oldest(self, queue: Int) -> Size? {
  opaque
  @ends.get(queue)?.first
}

spec fn Queues.place_of(self, slot: Int) -> Place? {
  if @slots.get(slot) is some(:used(node)) { node.place } else { none }
}

// Every other slot has the same item, in the same queue and in the same order.
internal spec fn Queues.differs_only_at(self, before: Queues<T>, slot: Int) -> Bool {
  every other: Size {
    if other != slot {
      identical(@item(other), before.item(other))
        and @queue_of(other) == before.queue_of(other)
        and (@queue_of(other) is none or @turn(other) == before.turn(other))
    }
  }
}

// An item joined its queue after every other that's in one.
internal spec fn Queues.is_newest(self, slot: Int) -> Bool {
  every other: Size {
    other == slot or @queue_of(other) is none or @turn(other) < @turn(slot)
  }
}

// A queue has the same oldest item as before, unless that was this one.
internal spec fn Queues.keeps_oldest(self, before: Queues<T>, slot: Int) -> Bool {
  every queue: Int {
    before.oldest(queue) == slot or @oldest(queue) == before.oldest(queue)
  }
}

// A queue has an oldest item exactly if it has any.
internal spec fn Queues.is_orderly(self) -> Bool {
  (every queue: Int {
    if @oldest(queue) is some(slot) { @queue_of(slot) == queue }
  })
    and (every slot: Size {
      if @queue_of(slot) is some(queue) { @item(slot) is not none and @oldest(queue) is not none }
    })
}

internal fn Queues.new() -> Queues<T> {
  claim every queue: Int { result.oldest(queue) is none }
  claim every slot: Size { result.item(slot) is none and result.queue_of(slot) is none }

  Queues {}
}

// Counts the items, whether or not they're in a queue.
internal fn Queues.size(self) -> Int { @count }

// Stores an item that isn't in any queue yet, and returns its slot.
internal fn Queues.add(edit self, take item: T) -> Size {
  claim (old self).item(result) is none and identical(@item(result), item)
  claim @queue_of(result) is none and @differs_only_at(old self, result)
  claim every queue: Int { @oldest(queue) == (old self).oldest(queue) }

  @count += 1
  slot = @first_vacant else {
    @slots.push(:used(Node { item }))
    @history = proof_only(History { turns: @history.turns + [0], joins: @history.joins })
    return @slots.size - 1
  }

  :vacant(next) = @slots[slot] else panic("only vacant slots are listed as vacant")
  @first_vacant = next
  @slots[slot] = :used(Node { item })
  slot
}

internal fn Queues.get(self, slot: Size) -> read T? {
  claim identical(@item(slot), result)

  if (try @slots.get(slot)) is :used(node) { node.item } else { none }
}

internal fn Queues.at(self, slot: Size) -> read T {
  claim identical(@item(slot), result)

  @node(slot).item
}

// Replaces an item, which keeps its place.
internal fn Queues.put(edit self, slot: Size, take item: T) {
  claim (old self).item(slot) is not none and identical(@item(slot), item)
  claim @queue_of(slot) == (old self).queue_of(slot) and @turn(slot) == (old self).turn(slot)
  claim @differs_only_at(old self, slot)
  claim every queue: Int { @oldest(queue) == (old self).oldest(queue) }

  @node(slot).item = item
}

// Returns the slot of the item that has been in a queue for longest.
internal fn Queues.first(self, queue: Int) -> Size? {
  claim result == @oldest(queue)
  claim if result is some(slot) { @queue_of(slot) == queue and @item(slot) is not none }
  claim every other: Size {
    if @queue_of(other) == queue {
      result is some(slot) and (slot == other or @turn(slot) < @turn(other))
    }
  }

  @ends.get(queue)?.first
}

// Puts an item at the back of a queue.
internal fn Queues.join(edit self, slot: Size, queue: Int) {
  require @node(slot).place is none
  claim (old self).queue_of(slot) is none and @item(slot) is not none
  claim @oldest(queue) == ((old self).oldest(queue) else slot)
  claim every other: Int { other == queue or @oldest(other) == (old self).oldest(other) }
  claim @queue_of(slot) == queue and identical(@item(slot), (old self).item(slot))
  claim @is_newest(slot)

  claim @differs_only_at(old self, slot)

  last = replace(edit @ends.get_or_insert(queue, Ends { first: slot, last: slot }).last, slot)
  if last != slot { @place(last).next = slot }
  @node(slot).place = Place { queue, previous: last, next: slot }
  @history = proof_only(
    History { turns: @history.turns.with_item_at(slot, @history.joins), joins: @history.joins + 1 }
  )
}

// Takes an item out of its queue, if it's in one, and returns true if that leaves the queue empty.
// The item keeps its slot.
internal fn Queues.step_out(edit self, slot: Size) -> ignorable Bool {
  claim @queue_of(slot) is none and identical(@item(slot), (old self).item(slot))
  claim if (old self).queue_of(slot) is some(queue) { result == (@oldest(queue) is none) }
  claim @keeps_oldest(old self, slot)
  claim @differs_only_at(old self, slot)

  Place { queue, previous, next } = @node(slot).place.take() else return false
  edit ends = @ends.get(queue) else panic("a queue that has an item has ends")
  if ends.first == ends.last {
    @ends.swap_remove(queue)
    return true
  }

  if slot == ends.first {
    ends.first = next
  } else if slot == ends.last {
    ends.last = previous
  } else {
    @place(previous).next = next
    @place(next).previous = previous
  }

  false
}

// Removes an item from its queue and from the table.
internal fn Queues.remove(edit self, slot: Size) {
  claim @item(slot) is none and @queue_of(slot) is none and @differs_only_at(old self, slot)
  claim @keeps_oldest(old self, slot)

  @step_out(slot)
  @slots[slot] = :vacant(@first_vacant)
  @first_vacant = slot
  @count -= 1
  if @count == 0 and @slots.size > slots_to_keep { self = Queues {} }
}

fn Queues.node(self, slot: Size) -> edit Node<T> {
  if edit @slots[slot] is :used(node) { return node }
  panic("a slot isn't used after its item is removed")
}

fn Queues.place(self, slot: Size) -> edit Place {
  @node(slot).place else panic("an item's neighbors are in its queue")
}

// The ends and the links agree with the order in which the items joined.
spec fn Queues.has_true_links(self) -> Bool {
  opaque
  (every queue: Int {
    if @ends.get(queue) is some(ends) {
      @queue_of(ends.first) == queue and @queue_of(ends.last) == queue
    }
  })
    and (every slot: Size { @is_linked(slot) })
    and (every early: Size {
      every late: Size { @links_keep_order(early, late) }
    })
}

// An item in a queue is between that queue's ends, and has a neighbor toward each.
spec fn Queues.is_linked(self, slot: Int) -> Bool {
  Place { queue, previous, next } = @place_of(slot) else return true
  Ends { first, last } = @ends.get(queue) else return false
  @turn(first) <= @turn(slot) <= @turn(last) < @history.joins
    and (slot == first or (@queue_of(previous) == queue and @turn(previous) < @turn(slot)))
    and (slot == last or (@queue_of(next) == queue and @turn(next) > @turn(slot)))
}

// Two items of a queue have different turns, and neither's link jumps over the other.
spec fn Queues.links_keep_order(self, early: Int, late: Int) -> Bool {
  front = @place_of(early) else return true
  back = @place_of(late) else return true
  if early == late or front.queue != back.queue or @turn(early) > @turn(late) { return true }
  @turn(early) < @turn(late)
    and @turn(front.next) <= @turn(late)
    and @turn(early) <= @turn(back.previous)
}

// A table of first-in, first-out queues, each found by an id. Only a queue that has items takes
// any memory. Items stay in one slot from when they're added until they're removed, so one can
// leave from the middle of a queue, or move to another, in constant time.

import ./room { Peak }
import ./slots { Slots }

internal type QueueId = distinct Int

internal type Queues<T: Owned> {
  slots: Slots<Node<T>> = Slots.new(),
  // Has an entry for each queue that isn't empty.
  ends: Map<QueueId, Ends> = Map(),
  ends_peak: Peak = Peak.new(),
  history: ProofOnly<History> = proof_only(History { turns: SpecMap<Int, Turn>(), joins: 0 }),
}
  claim @has_true_links()
  claim @is_orderly()

// Joins are numbered in order, and a slot's turn is the number of its latest.
spec data History { turns: SpecMap<Int, Turn>, joins: Int }
spec data Turn { number: Int }

type Node<T: Owned> { item: T, place: Place? = none }
type Ends { first: Size, last: Size }

// The first item's `previous` and the last one's `next` mean nothing, and aren't kept up. So the
// first can leave without touching another item, which is often in another core's cache.
type Place { queue: QueueId, previous: Size, next: Size }

// The claims describe a table by a slot's item, its queue and when it joined that, and by each
// queue's oldest item. They're opaque so that a caller's proofs stay clear of the links.
internal spec fn Queues.item(self, slot: Int) -> T? {
  opaque
  if @slots.item(slot) is some(node) { node.item } else { none }
}

internal spec fn Queues.queue_of(self, slot: Int) -> QueueId? {
  opaque
  @place_of(slot)?.queue
}

internal spec fn Queues.turn(self, slot: Int) -> Int {
  opaque
  @history.turns.get(slot)?.number else 0
}

internal spec fn Queues.oldest(self, queue: QueueId) -> Size? {
  opaque
  @ends.get(queue)?.first
}

spec fn Queues.place_of(self, slot: Int) -> Place? {
  opaque
  if @slots.item(slot) is some(node) { node.place } else { none }
}

// Every other slot has the same item, in the same queue and in the same order.
internal spec fn Queues.differs_only_at(self, before: Queues<T>, slot: Int) -> Bool {
  every other: Size {
    if other != slot {
      identical(@item(other), before.item(other))
        and @queue_of(other) == before.queue_of(other)
        and (@queue_of(other) is none or @turn(other) == before.turn(other))
    }
  }
}

// An item joined its queue after every other that's in one.
internal spec fn Queues.is_newest(self, slot: Int) -> Bool {
  every other: Size {
    other == slot or @queue_of(other) is none or @turn(other) < @turn(slot)
  }
}

// A queue has the same oldest item as before, unless that was this one.
internal spec fn Queues.keeps_oldest(self, before: Queues<T>, slot: Int) -> Bool {
  every queue: QueueId {
    before.oldest(queue) == slot or @oldest(queue) == before.oldest(queue)
  }
}

// A queue has an oldest item exactly if it has any.
internal spec fn Queues.is_orderly(self) -> Bool {
  (every queue: QueueId {
    if @oldest(queue) is some(slot) { @queue_of(slot) == queue }
  })
    and (every slot: Size {
      if @queue_of(slot) is some(queue) { @item(slot) is not none and @oldest(queue) is not none }
    })
}

internal fn Queues.new() -> Queues<T> {
  claim every queue: QueueId { result.oldest(queue) is none }
  claim every slot: Size { result.item(slot) is none and result.queue_of(slot) is none }

  Queues {}
}

// Counts the items, whether or not they're in a queue.
internal fn Queues.size(self) -> Int { @slots.size() }

internal fn Queues.is_empty(self) -> Bool {
  claim if result {
    every slot: Int { @item(slot) is none }
  }

  @size() == 0
}

// Stores an item that isn't in any queue yet, and returns its slot.
internal fn Queues.add(edit self, take item: T) -> Size {
  claim (old self).item(result) is none and identical(@item(result), item)
  claim @queue_of(result) is none and @differs_only_at(old self, result)
  claim every queue: QueueId { @oldest(queue) == (old self).oldest(queue) }

  @slots.add(Node { item })
}

internal fn Queues.get(self, slot: Size) -> read T? {
  claim identical(@item(slot), result)

  (try @slots.get(slot)).item
}

internal fn Queues.at(self, slot: Size) -> read T {
  claim identical(@item(slot), result)

  node_in(@slots, slot).item
}

internal fn Queues.queue_at(self, slot: Size) -> QueueId? {
  claim result == @queue_of(slot)

  node_in(@slots, slot).place?.queue
}

// Returns the slot of some item that passes a test. This looks at them all.
internal fn Queues.find_where(self, is_wanted: pure fn(T) -> Bool) -> Size? {
  claim if result is some(slot) { @item(slot) is some(item) and is_wanted(item) }

  @slots.find_where(node => is_wanted(node.item))
}

// Returns the slots of all the items, in no order.
internal fn Queues.used_slots(self) -> List<Int> {
  claim every slot: Int { @item(slot) is none or result.has(slot) }

  @slots.used()
}

// Replaces an item, which keeps its place.
internal fn Queues.put(edit self, slot: Size, take item: T) {
  claim (old self).item(slot) is not none and identical(@item(slot), item)
  claim @queue_of(slot) == (old self).queue_of(slot) and @turn(slot) == (old self).turn(slot)
  claim @differs_only_at(old self, slot)
  claim every queue: QueueId { @oldest(queue) == (old self).oldest(queue) }

  set_item(edit @slots, slot, item)
}

// Returns the slot of the item that has been in a queue for longest.
internal fn Queues.first(self, queue: QueueId) -> Size? {
  claim result == @oldest(queue)
  claim if result is some(slot) { @queue_of(slot) == queue and @item(slot) is not none }
  claim every other: Size {
    if @queue_of(other) == queue {
      result is some(slot) and (slot == other or @turn(slot) < @turn(other))
    }
  }

  @ends.get(queue)?.first
}

// Puts an item at the back of a queue.
internal fn Queues.join(edit self, slot: Size, queue: QueueId) {
  require node_in(@slots, slot).place is none
  claim (old self).queue_of(slot) is none and @item(slot) is not none
  claim @oldest(queue) == ((old self).oldest(queue) else slot)
  claim every other: QueueId { other == queue or @oldest(other) == (old self).oldest(other) }
  claim @queue_of(slot) == queue and identical(@item(slot), (old self).item(slot))
  claim @is_newest(slot)

  claim @differs_only_at(old self, slot)

  last = replace(edit @ends.get_or_insert(queue, Ends { first: slot, last: slot }).last, slot)
  if last != slot {
    set_place(edit @slots, last, Place { ..place_in(@slots, last), next: slot })
  }

  set_place(edit @slots, slot, Place { queue, previous: last, next: slot })
  @history = proof_only(
    History {
      turns: @history.turns.with_entry(slot, Turn { number: @history.joins }),
      joins: @history.joins + 1,
    }
  )

  // The rest is proof. It says what has changed, and then shows each part of `has_true_links`.
  prove every other: Int {
    @turn(other) == if other == slot { old @history.joins } else { (old self).turn(other) }
  }

  prove every other: Int {
    @queue_of(other) == if other == slot { queue } else { (old self).queue_of(other) }
  }

  prove every other: Size {
    (old self).queue_of(other) is none or (old self).turn(other) < old @history.joins
  }

  prove every other: Int {
    other == slot or other == last or @place_of(other) == (old self).place_of(other)
  }

  prove @place_of(slot) == Place { queue, previous: last, next: slot }
  prove last == slot
    or ((old self).place_of(last) is some(was) and @place_of(last) == Place { ..was, next: slot })
  prove every other: QueueId { other == queue or @ends.get(other) == (old @ends).get(other) }
  prove @ends.get(queue) == Ends { first: (old self).oldest(queue) else slot, last: slot }
  prove last == ((old @ends).get(queue)?.last else slot)
  prove every other: QueueId {
    if (old @ends).get(other) is some(both) {
      (old self).queue_of(both.first) == other and (old self).queue_of(both.last) == other
    }
  }

  prove every other: QueueId {
    if @ends.get(other) is some(both) {
      @queue_of(both.first) == other and @queue_of(both.last) == other
    }
  }

  prove (old self).is_linked(last) and (old self).place_of(slot) is none
  prove every other: Size {
    (old self).queue_of(other) != queue
      or (last != slot and (old self).turn(other) <= (old self).turn(last))
  }

  prove @is_linked(slot)
  prove @is_linked(last)
  prove every other: Size { @is_linked(other) } by { prove (old self).is_linked(other) }

  prove every early: Size {
    every late: Size { @links_keep_order(early, late) }
  } by {
    prove (old self).is_linked(early) and (old self).is_linked(late)

    // Without these steps, the proof takes a long search. No link between two old items has
    // changed.
    prove if early == slot or late == slot { @links_keep_order(early, late) }
    prove if (old self).place_of(early) is some(front)
        and (old self).place_of(late) is some(back)
        and front.queue == back.queue
        and (old self).turn(early) < (old self).turn(late) {
      @place_of(early) == front
        and @place_of(late)?.previous == back.previous
        and @turn(front.next) == (old self).turn(front.next)
        and @turn(back.previous) == (old self).turn(back.previous)
    }
  }
}

// Takes an item out of its queue, if it's in one, and returns true if that leaves the queue empty.
// The item keeps its slot.
internal fn Queues.step_out(edit self, slot: Size) -> ignorable Bool {
  claim @queue_of(slot) is none and identical(@item(slot), (old self).item(slot))
  claim if (old self).queue_of(slot) is some(queue) { result == (@oldest(queue) is none) }
  claim @keeps_oldest(old self, slot)
  claim @differs_only_at(old self, slot)

  Place { queue, previous, next } = node_in(@slots, slot).place else return false
  set_place(edit @slots, slot, none)
  edit ends = @ends.get(queue) else panic("a queue that has an item has ends")
  if ends.first == ends.last {
    @ends.swap_remove(queue)
    if @ends_peak.should_shrink(@ends.size) { @ends.shrink_to_fit() }
    return true
  }

  if slot == ends.first {
    ends.first = next
  } else if slot == ends.last {
    ends.last = previous
  } else {
    prove (old self).is_linked(slot)
      and (old self).is_linked(previous)
      and (old self).is_linked(next)
    prove previous != slot and next != slot and previous != next
    set_place(edit @slots, previous, Place { ..place_in(@slots, previous), next })
    set_place(edit @slots, next, Place { ..place_in(@slots, next), previous })
  }

  // These steps follow the same plan as `join`'s.
  prove every other: Int { @turn(other) == (old self).turn(other) }
  prove every other: Int {
    @queue_of(other) == if other == slot { none } else { (old self).queue_of(other) }
  }

  prove every other: QueueId {
    if @ends.get(other) is some(both) {
      @queue_of(both.first) == other and @queue_of(both.last) == other
    }
  }

  spec is_middle = (old @ends).get(queue) is some(both) and slot != both.first and slot != both.last
  prove (old self).place_of(slot) == Place { queue, previous, next } and @place_of(slot) is none
  prove every other: Int {
    other == slot
      or (is_middle and (other == previous or other == next))
      or @place_of(other) == (old self).place_of(other)
  }

  prove if is_middle {
    (old self).place_of(previous) is some(was) and @place_of(previous) == Place { ..was, next }
  }

  prove if is_middle {
    (old self).place_of(next) is some(was) and @place_of(next) == Place { ..was, previous }
  }

  prove every other: QueueId { other == queue or @ends.get(other) == (old @ends).get(other) }
  prove every other: Size { @is_linked(other) } by { prove (old self).is_linked(other) }
  prove every early: Size {
    every late: Size { @links_keep_order(early, late) }
  }

  false
}

// Removes an item from its queue and from the table.
internal fn Queues.remove(edit self, slot: Size) {
  claim @item(slot) is none and @queue_of(slot) is none and @differs_only_at(old self, slot)
  claim @keeps_oldest(old self, slot)

  @step_out(slot)
  @slots.remove(slot)
}

fn node_in<T: Owned>(slots: Slots<Node<T>>, slot: Size) -> read Node<T> {
  claim identical(slots.item(slot), result)

  slots.at(slot)
}

fn place_in<T: Owned>(slots: Slots<Node<T>>, slot: Size) -> Place {
  node_in(slots, slot).place else panic("an item's neighbors are in its queue")
}

fn set_item<T: Owned>(edit slots: Slots<Node<T>>, slot: Size, take item: T) {
  claim (old slots).item(slot) is some(was) and identical(slots.item(slot), Node { ..was, item })
  claim slots.differs_only_at(old slots, slot)

  slots.at(slot).item = item
}

fn set_place<T: Owned>(edit slots: Slots<Node<T>>, slot: Size, place: Place?) {
  claim (old slots).item(slot) is some(was) and identical(slots.item(slot), Node { ..was, place })
  claim slots.differs_only_at(old slots, slot)

  slots.at(slot).place = place
}

// The ends and the links agree with the order in which the items joined.
spec fn Queues.has_true_links(self) -> Bool {
  opaque
  (every queue: QueueId {
    if @ends.get(queue) is some(ends) {
      @queue_of(ends.first) == queue and @queue_of(ends.last) == queue
    }
  })
    and (every slot: Size { @is_linked(slot) })
    and (every early: Size {
      every late: Size { @links_keep_order(early, late) }
    })
}

// An item in a queue is between that queue's ends, and has a neighbor toward each.
spec fn Queues.is_linked(self, slot: Int) -> Bool {
  Place { queue, previous, next } = @place_of(slot) else return true
  Ends { first, last } = @ends.get(queue) else return false
  @turn(first) <= @turn(slot) <= @turn(last) < @history.joins
    and (slot == first or (@queue_of(previous) == queue and @turn(previous) < @turn(slot)))
    and (slot == last or (@queue_of(next) == queue and @turn(next) > @turn(slot)))
}

// Two items of a queue have different turns, and neither's link jumps over the other.
spec fn Queues.links_keep_order(self, early: Int, late: Int) -> Bool {
  front = @place_of(early) else return true
  back = @place_of(late) else return true
  if early == late or front.queue != back.queue or @turn(early) > @turn(late) { return true }
  @turn(early) < @turn(late)
    and @turn(front.next) <= @turn(late)
    and @turn(early) <= @turn(back.previous)
}

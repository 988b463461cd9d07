// A table of first-in, first-out queues, each found by a number. Only a queue that has items takes
// any memory. Items stay in one slot from when they're added until they're removed, so one can
// leave from the middle of a queue, or move to another, in constant time.

// A table that had more slots than this gives its memory back when it empties. A smaller one keeps
// it, so that a steady trickle of items doesn't allocate.
const slots_to_keep = 16

internal type Queues<T: Owned> {
  slots: List<Slot<T>> = [],
  first_vacant: Size? = none,
  count: Size = 0,
  // Has an entry for each queue that isn't empty.
  ends: Map<Int, Ends> = Map(),
}

// A vacant slot leads to the next one.
type Slot<T: Owned> = vacant(Size?) | used(Node<T>)
type Node<T: Owned> { item: T, place: Place? = none }
type Ends { first: Size, last: Size }

// The first item's `previous` and the last one's `next` mean nothing, and aren't kept up. So the
// first can leave without touching another item, which is often in another core's cache.
type Place { queue: Int, previous: Size, next: Size }

internal fn Queues.new() -> Queues<T> { Queues {} }

// Counts the items, whether or not they're in a queue.
internal fn Queues.size(self) -> Int { @count }

// Stores an item that isn't in any queue yet, and returns its slot.
internal fn Queues.add(edit self, take item: T) -> Size {
  @count += 1
  slot = @first_vacant else {
    @slots.push(:used(Node { item }))
    return @slots.size - 1
  }

  :vacant(next) = @slots[slot] else panic("only vacant slots are listed as vacant")
  @first_vacant = next
  @slots[slot] = :used(Node { item })
  slot
}

internal fn Queues.get(self, slot: Size) -> edit T? {
  if edit (try @slots.get(slot)) is :used(node) { node.item } else { none }
}

internal fn Queues.at(self, slot: Size) -> edit T { @node(slot).item }

// Returns the slot of the item that has been in a queue for longest.
internal fn Queues.first(self, queue: Int) -> Size? { @ends.get(queue)?.first }

// Puts an item at the back of a queue.
internal fn Queues.join(edit self, slot: Size, queue: Int) {
  require @node(slot).place is none

  last = replace(edit @ends.get_or_insert(queue, Ends { first: slot, last: slot }).last, slot)
  if last != slot { @place(last).next = slot }
  @node(slot).place = Place { queue, previous: last, next: slot }
}

// Takes an item out of its queue, if it's in one, and returns true if that leaves the queue empty.
// The item keeps its slot.
internal fn Queues.step_out(edit self, slot: Size) -> ignorable Bool {
  Place { queue, previous, next } = @node(slot).place.take() else return false
  edit ends = @ends.get(queue) else panic("a queue that has an item has ends")
  if ends.first == ends.last {
    @ends.swap_remove(queue)
    return true
  }

  if slot == ends.first {
    ends.first = next
  } else if slot == ends.last {
    ends.last = previous
  } else {
    @place(previous).next = next
    @place(next).previous = previous
  }

  false
}

// Removes an item from its queue and from the table.
internal fn Queues.remove(edit self, slot: Size) {
  @step_out(slot)
  @slots[slot] = :vacant(@first_vacant)
  @first_vacant = slot
  @count -= 1
  if @count == 0 and @slots.size > slots_to_keep { self = Queues {} }
}

fn Queues.node(self, slot: Size) -> edit Node<T> {
  if edit @slots[slot] is :used(node) { return node }
  panic("a slot isn't used after its item is removed")
}

fn Queues.place(self, slot: Size) -> edit Place {
  @node(slot).place else panic("an item's neighbors are in its queue")
}

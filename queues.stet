// A table of first-in, first-out queues, each found by a number. Only a queue that has items takes
// any memory. Items stay in one slot from when they're added until they're removed, so one can
// leave from the middle of a queue, or move to another, in constant time.

// A table that had more slots than this gives its memory back when it empties. A smaller one keeps
// it, so that a steady trickle of items doesn't allocate.
const slots_to_keep = 16

internal type Queues<T: Owned> {
  nodes: List<Node<T>?> = [],
  vacant: List<Size> = [],
  // The first slot of each queue that isn't empty.
  heads: Map<Int, Size> = Map(),
}

// Each queue is a ring, so its last item is the one before its first.
type Node<T: Owned> { item: T, place: Place? = none }
type Place { queue: Int, previous: Size, next: Size }

internal fn Queues.new() -> Queues<T> { Queues {} }

// Counts the items, whether or not they're in a queue.
internal fn Queues.size(self) -> Int { @nodes.size - @vacant.size }

// Stores an item that isn't in any queue yet, and returns its slot.
internal fn Queues.add(edit self, take item: T) -> Size {
  slot = @vacant.pop() else {
    @nodes.push(none)
    @nodes.size - 1
  }

  @nodes[slot] = Node { item }
  slot
}

internal fn Queues.get(self, slot: Size) -> edit T? {
  edit node = try try @nodes.get(slot)
  node.item
}

internal fn Queues.at(self, slot: Size) -> edit T { @node(slot).item }

// Returns the slot of the item that has been in a queue for longest.
internal fn Queues.first(self, queue: Int) -> Size? { @heads.get(queue) }

internal fn Queues.has_items(self, queue: Int) -> Bool { @heads.has(queue) }

// Puts an item at the back of a queue.
internal fn Queues.join(edit self, slot: Size, queue: Int) {
  require @node(slot).place is none

  first = @heads.get_or_insert(queue, slot)
  if first == slot {
    @node(slot).place = Place { queue, previous: slot, next: slot }
    return
  }

  last = replace(edit @place(first).previous, slot)
  @place(last).next = slot
  @node(slot).place = Place { queue, previous: last, next: first }
}

// Takes an item out of its queue, if it's in one. It keeps its slot.
internal fn Queues.step_out(edit self, slot: Size) {
  Place { queue, previous, next } = @node(slot).place.take() else return
  if next == slot {
    @heads.swap_remove(queue)
    return
  }

  @place(previous).next = next
  @place(next).previous = previous
  if @first(queue) == slot { @heads[queue] = next }
}

// Removes an item from its queue and from the table.
internal fn Queues.remove(edit self, slot: Size) {
  @step_out(slot)
  @nodes[slot] = none
  @vacant.push(slot)
  if @size() == 0 and @nodes.size > slots_to_keep { self = Queues {} }
}

fn Queues.node(self, slot: Size) -> edit Node<T> {
  @nodes[slot] else panic("a slot isn't used after its item is removed")
}

fn Queues.place(self, slot: Size) -> edit Place {
  @node(slot).place else panic("an item's neighbors are in its queue")
}

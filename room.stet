// Decides how much room a container has for items: when to shrink after a crowd has left, when to
// pack away what's been freed, and how far to grow.

// One with room for this many keeps it, so that a steady trickle of items doesn't allocate.
const room_to_keep = 16

// Nor are this few freed bytes worth packing away.
const waste_to_keep = 1024

// By then three quarters of the items have gone, and their removals pay for moving the rest.
internal fn is_mostly_empty(size: Int, room: Int) -> Bool {
  room > room_to_keep and size <= room / 4
}

// The most entries that a map has had since it last shrank.
internal type Peak { peak: Size = 0 }

internal fn Peak.new() -> Peak { Peak {} }

// Call this after each removal, with the number of entries that are left.
internal fn Peak.should_shrink(edit self, size: Size) -> Bool {
  @peak = max(@peak, size + 1)
  if not is_mostly_empty(size, @peak) { return false }
  @peak = size
  true
}

// Says whether a container should drop what's been freed in it. That's once it may be an eighth of
// the bytes, so the frees pay for moving the rest.
internal fn is_worth_packing(waste: Int, bytes: Int) -> Bool { waste > bytes / 8 + waste_to_keep }

// How many items a list has room for. That depends only on how many it has grown to, and not on the
// steps that it took. Stet rounds a block up by as much as a quarter, so even a little room that
// depended on those could cost a lot.
internal type Allowance { largest_step: Int, items: Size = 0 }

// The list never has room for as many as `largest_step` more items than it has grown to.
internal fn Allowance.new(largest_step: Int = Int.max_value()) -> Allowance {
  Allowance { largest_step }
}

// Call this before adding items.
internal fn Allowance.reserve<T: Owned>(edit self, edit list: List<T>, more: Size) {
  claim identical(list, old list)

  size = list.size + more
  if size <= @items { return }

  // This adds under an eighth, since a list that doubled and then had some items freed could take
  // more than twice what the rest need.
  @items = size.round_up(min(1 << (size / 16).bit_width(), @largest_step))
  list.reserve_exact(@items - list.size)
}

internal fn Allowance.shrink<T: Owned>(edit self, edit list: List<T>) {
  claim identical(list, old list)

  list.shrink_to_fit()
  @items = list.size
}

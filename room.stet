// Says when a container should give back the memory that a crowd of items took.

// One with room for this many keeps it, so that a steady trickle of items doesn't allocate.
const room_to_keep = 16

// By then three quarters of the items have gone, and their removals pay for moving the rest.
internal fn is_mostly_empty(size: Int, room: Int) -> Bool {
  room > room_to_keep and size <= room / 4
}

// The most entries that a map has had since it last shrank.
internal type Room { peak: Size = 0 }

internal fn Room.new() -> Room { Room {} }

// Call this after each removal, with the number of entries that are left.
internal fn Room.should_shrink(edit self, size: Size) -> Bool {
  @peak = max(@peak, size + 1)
  if not is_mostly_empty(size, @peak) { return false }
  @peak = size
  true
}

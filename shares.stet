// Divides a group among the stripes.

import ./stripe { position_of, stripe_count }

// A group's objects in one stripe: those of the addresses from `first` to `last` that are in the
// stripe of `last`.
internal data Share { first: Size, last: Size }

internal type Shares { first: Size, next_last: Size, end: Size }

// Returns a group's share of each stripe that it reaches. Its last 127 addresses each end one.
internal inline fn shares_of(first: Size, size: Size) -> Shares {
  end = first + size
  Shares { first, next_last: max(first, end - stripe_count), end }
}

pub Shares is Iterator {
  inline fn next(edit self) -> Share? {
    if @next_last >= @end { return none }
    share = Share { first: @first, last: @next_last }
    @next_last += 1
    share
  }
}

// A share's bytes have the positions from `start` up to `end`.
internal fn Share.start(self) -> Int { position_of(@last) - (@last - @first) / stripe_count }

internal fn Share.end(self) -> Int { position_of(@last) + 1 }

internal fn Share.address_at(self, at: Int) -> Int {
  @last - (position_of(@last) - at) * stripe_count
}

// Returns the share's addresses that are keys in one of its stripe's maps. The map or the share may
// be far larger than the other, so this goes through the smaller.
internal fn Share.keys_in<V: Owned>(self, map: Map<Int, V>) -> List<Int> {
  var keys = List<Int>()
  steps = (@last - @first) / stripe_count
  if map.size <= steps {
    for key, _ in map {
      if @first <= key <= @last { keys.push(key) }
    }
  } else {
    for step in 0..=steps {
      address = @last - step * stripe_count
      if map.has(address) { keys.push(address) }
    }
  }

  keys
}

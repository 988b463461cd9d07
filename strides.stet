// Finds a group's objects in one of a stripe's maps, whose keys are addresses.

import ./stripe { stripe_count }

// Returns the keys from `first` to `last`, which is in the map's stripe. The map or the group may
// be far larger than the other, so this goes through the smaller.
internal fn keys_between<V: Owned>(map: Map<Int, V>, first: Int, last: Int) -> List<Int> {
  var keys = List<Int>()
  steps = (last - first) / stripe_count
  if map.size <= steps {
    for key, _ in map {
      if first <= key <= last { keys.push(key) }
    }
  } else {
    for step in 0..=steps {
      if map.has(last - step * stripe_count) { keys.push(last - step * stripe_count) }
    }
  }

  keys
}

type Place = Int where 0 <= it < 20

test "both ways find just the keys in the range" (places: List<Place>, first: u8, last: Place) {
  map = Map.of(places, place => (5 + place * stripe_count, ()))
  high = 5 + last * stripe_count
  low = high - Int(first) * 9
  expect keys_between(map, low, high).sorted()
    == map.keys().filter(key => low <= key <= high).sorted()
}

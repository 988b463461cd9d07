type GroupSize = Int where 0 <= it <= 1000

test "each of a group's addresses is in one share, and no stripe has two" (
  first: u32,
  size: GroupSize,
) {
  shares = shares_of(first, size).list()
  addresses = shares.flat_map(share => {
    List.filled_by(share.end() - share.start(), n => share.address_at(share.start() + n))
  })

  expect addresses.sorted() == List.filled_by(size, n => first + n)
  expect Set.of(shares.map(share => share.last)).size == shares.size
  expect shares.all(share => share.start() < share.end())
}

type Place = Int where 0 <= it < 20

test "both ways find just the keys in the range" (places: List<Place>, first: u8, last: Place) {
  // This leaves room below for the longest range.
  base = 5 + 20 * stripe_count
  map = Map.of(places, place => (base + place * stripe_count, ()))
  high = base + last * stripe_count
  low = high - Int(first) * 9
  expect Share { first: low, last: high }.keys_in(map).sorted()
    == map.keys().filter(key => low <= key <= high).sorted()
}

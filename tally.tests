import random
import ./groups { fake_group }

type SmallCapacity = Int where 1 <= it <= 20

fn check(capacity: Capacity, addresses: [Int]) {
  var tally = Tally.new(capacity), exact = Map<Int, Int>()
  for address in addresses {
    tally.add_wait(address)
    exact.increment(address)
  }

  expect tally.counts.size == min(capacity, exact.size)
  for address, count in tally.counts {
    waits = exact.get(address) else panic("only an object that was waited for has a count")
    expect count.waits <= waits <= count.waits + count.missed_waits
    expect if exact.size <= capacity { count.missed_waits == 0 }
  }

  expect tally.margin * capacity <= addresses.size
  expect (tally.margin == 0) == (exact.size <= capacity)
  for address, waits in exact {
    counted = tally.counts.get(address)?.waits else 0
    expect counted <= waits <= counted + tally.margin
    expect if exact.size <= capacity or waits * capacity > addresses.size { counted > 0 }
  }
}

test "a few waits are counted" (capacity: SmallCapacity, addresses: List<Int>) {
  check(capacity, addresses)
}

test "busy objects keep their counts among many quiet ones" (seed: u32) {
  var rng = random.new(seed)

  // The busy ones turn up late, when the tally is already full.
  check(
    each(16, 256),
    List.filled_by(2000, n => rng.below(if n > 500 and rng.below(3) == 0 { 3 } else { 500 })),
  )
}

test "a freed group stays with its own objects' counts, and goes when they do" {
  var tally = Tally.new(3)
  for address in [0, 127, 254] { tally.add_wait(address) }
  share = Share { first: 1, last: 127 }
  tally.note_freed(share, fake_group(:mutex, "batch", first: 1, size: 200))
  expect tally.counts.map((_, count) => count.freed_group?.name else "") == ["", "batch", ""]
  for address in [0, 254, 381] { tally.add_wait(address) }
  expect tally.counts.all((_, count) => count.freed_group is none)
}

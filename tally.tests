import random

fn check(addresses: [Int]) {
  var tally = Tally.new(), exact = Map<Int, Int>()
  for address in addresses {
    tally.add_wait(address)
    exact.increment(address)
  }

  for count in tally.counts {
    waits = exact.get(count.address) else panic("only an object that was waited for has a count")
    expect count.waits <= waits <= count.waits + count.missed_waits
    expect tally.counts.count(other => other.address == count.address) == 1
    expect if exact.size <= 16 { count.missed_waits == 0 }
  }

  expect tally.margin * 16 <= addresses.size and (exact.size > 16 or tally.margin == 0)
  for address, waits in exact {
    counted = tally.counts.first_where(count => count.address == address)?.waits else 0
    expect counted <= waits <= counted + tally.margin
    expect if exact.size <= 16 or waits * 16 > addresses.size { tally.find(address) is not none }
  }
}

test "a few waits are counted" (addresses: List<Int>) { check(addresses) }

test "busy objects keep their counts among many quiet ones" (seed: u32) {
  var rng = random.new(seed)

  // The busy ones turn up late, when the tally is already full.
  check(List.filled_by(2000, n => rng.below(if n > 500 and rng.below(3) == 0 { 3 } else { 500 })))
}

import cores
import parking { Condition, Events, Mutex, Mutexes }
import sim
import tasks
import /tests/programs/checks { wait_once }
import ./helpers { pause }

with parking.Lot = parking.new_lot()

fn wait_in_vain(mutex: Mutex, times: Int) {
  _guard = mutex.lock()
  for _ in 0..times { expect mutex.lock(1ms) fails :timed_out }
}

fn report(count: Size) -> List<Text> { parking.hottest(count).map(each => "{each}") }

test "a report names the busiest objects of every kind, busiest first" {
  sim.set_max_delay(0ms)
  accounts = Mutexes.new("accounts", 1000)
  _ = Mutexes.new("none", 0)
  pages = Events.new("pages", 10)
  changed = Condition.new("changed")
  wait_in_vain(accounts.at(999), 3)
  wait_in_vain(accounts.at(0), 4)
  for _ in 0..2 { expect pages.at(0).wait(1s) fails :timed_out }
  expect changed.wait(accounts.at(5).lock(), 1s) fails :timed_out
  expect report(9) == [
    "mutex accounts[0]: 4 waits, 4ms queued",
    "mutex accounts[999]: 3 waits, 3ms queued",
    "event pages[0]: 2 waits",
    "condition changed[0]: 1 wait",
  ]

  expect report(1) == report(9)[..1]
  parking.reset_contention()
  expect report(9).is_empty()
}

test "a lock that nobody had to wait for isn't reported" {
  mutex = Mutex.new("quiet")
  changed = Condition.new("changed")
  _ = tasks.all(
    () => changed.wait(mutex.lock()).unlock(),
    () => {
      pause(1s)
      expect changed.notify_one()
    },
  )

  _guard = mutex.lock()
  expect mutex.try_lock() is none
  expect report(9) == ["condition changed[0]: 1 wait"]
}

test "a wait is reported while it's still going on" {
  mutex = Mutex.new("stuck")
  guard = mutex.lock()
  tasks.each_index(4, n => {
    if n > 0 { return expect_timeout(mutex) }
    pause(1s)
    expect report(9) == ["mutex stuck[0]: 3 waits"] and parking.sleeper_count() == 3
  })

  guard.unlock()
  expect parking.sleeper_count() == 0
}

fn expect_timeout(mutex: Mutex) { expect mutex.lock(1h) fails :timed_out }

test "a hot object stands out among more objects than have counts" {
  sim.set_max_delay(0ms)
  with parking.Lot = parking.new_lot(counts_per_stripe: 16) {
    mutexes = Mutexes.new("cells", 3000)
    for index in 0..3000 { wait_in_vain(mutexes.at(index), 1) }
    wait_in_vain(mutexes.at(7), 5)
    expect report(1) == ["mutex cells[7]: at least 5 waits, 5ms queued"]
    expect parking.hottest(3000).size == 127 * 16
  }
}

test "a notified waiter that's beaten to a free lock has waited for it" {
  sim.set_max_delay(0ms)
  mutex = Mutex.new("shelf")
  changed = Condition.new("changed")
  _ = tasks.all(
    () => changed.wait(mutex.lock()).unlock(),
    () => {
      pause(1s)
      expect changed.notify_one()
      _guard = mutex.lock()
      pause(5s)
    },
  )

  expect report(9) == ["mutex shelf[0]: 1 wait, 5s queued", "condition changed[0]: 1 wait"]
}

test "a wait from before a reset adds no time to the next report" {
  sim.set_max_delay(0ms)
  mutex = Mutex.new("shelf")
  _ = tasks.all(
    () => {
      _guard = mutex.lock()
      pause(1h)
      parking.reset_contention()
      expect mutex.lock(1ms) fails :timed_out
    },
    () => {
      pause(1ms)
      mutex.lock().unlock()
    },
  )

  expect report(9) == ["mutex shelf[0]: 1 wait, 1ms queued"]
}

// Seventeen rows of one stripe take turns for 1,000 waits each, and then a row of another has 2.
fn crowd_one_stripe() -> Mutexes {
  sim.set_max_delay(0ms)
  rows = Mutexes.new("rows", 1_000_000)
  for _ in 0..1000 {
    for row in 0..=2032 by 127 { wait_once(rows.at(row)) }
  }

  for _ in 0..2 { wait_once(rows.at(999_999)) }
  rows
}

test "seventeen hot objects in one stripe are all counted exactly" {
  _ = crowd_one_stripe()
  entries = parking.hottest(18)
  expect entries.map(each => Int(each.index)) == List.filled_by(17, n => n * 127) + [999_999]
  expect entries.map(each => Int(each.waits)) == List.filled(17, 1000) + [2]
  expect entries.all(each => each.margin == 0 and each.missed_waits == 0)
}

test "a report that may be noise says so on each line, until it's reset" {
  with parking.Lot = parking.new_lot(counts_per_stripe: 16) {
    rows = crowd_one_stripe()
    entries = parking.hottest(18)
    margin = entries[0].margin
    expect 1000 <= margin <= 1062 and entries.all(each => each.margin == margin)
    ending = " (counts may be short by {margin.with_commas()})"
    expect report(18).all(line => line.ends_with(ending))
    expect report(18).has("mutex rows[999999]: 2 waits{ending}")

    parking.reset_contention()
    wait_once(rows.at(5))
    expect report(18) == ["mutex rows[5]: 1 wait"] and parking.hottest(1)[0].margin == 0
  }
}

test "a line gives the margin if its waits are no more than that" {
  entry = parking.Contention {
    kind: :mutex,
    name: "rows",
    index: 7,
    waits: 1062,
    missed_waits: 3,
    time_queued: 2ms,
  }

  line = "mutex rows[7]: at least 1,062 waits, 2ms queued"
  expect "{parking.Contention { ..entry, is_freed: true }}" == line.replace("]:", "] (freed):")
  expect "{entry}" == line and "{parking.Contention { ..entry, margin: 1061 }}" == line
  expect "{parking.Contention { ..entry, margin: 1062 }}" == "{line} (counts may be short by 1,062)"
}

type FewCounts = Int where 1 <= it <= 4

// A u8 picks one of six rows in each of three stripes, or a reset.
test "every row's real waits are within the margin of its count" (
  counts_per_stripe: FewCounts,
  picks: List<u8>,
) {
  sim.set_max_delay(0ms)
  with parking.Lot = parking.new_lot(1ms, counts_per_stripe) {
    rows = Mutexes.new("rows", 1000)
    var real = Map<Int, Int>()
    for pick in picks {
      if pick % 32 == 31 {
        parking.reset_contention()
        real.clear()
      } else {
        row = Int(pick) / 3 % 6 * 127 + pick % 3
        wait_once(rows.at(row))
        real.increment(row)
      }
    }

    entries = parking.hottest(1000)
    expect entries.is_empty() == real.is_empty()
    margin = entries.first()?.margin else 0
    expect entries.all(each => each.margin == margin and real.has(each.index))
    for row, waits in real {
      count = entries.first_where(each => each.index == row)?.waits else 0
      expect count <= waits <= count + margin
    }

    stripes = List.filled_by(3, stripe => real.filter((row, _) => row % 127 == stripe).values())
    expect (margin == 0) == stripes.all(waits => waits.size <= counts_per_stripe)
    expect stripes.any(waits => margin <= waits.sum() / counts_per_stripe)
  }
}

test "a freed object keeps its count, its name and its number until a reset" {
  sim.set_max_delay(0ms)
  older = Mutexes.new("batch", 10)
  wait_in_vain(older.at(3), 5)
  expect older.free()
  wait_in_vain(Mutexes.new("batch", 10).at(3), 5)
  for _ in 0..2 { expect older.at(3).lock() fails :freed }
  expect report(3)
    == ["mutex batch[3] (freed): 5 waits, 5ms queued", "mutex batch[3]: 5 waits, 5ms queued"]
  expect parking.hottest(3).map(each => (each.is_freed, Int(each.margin)))
    == [(true, 0), (false, 0)]
  parking.reset_contention()
  expect report(3).is_empty()
}

test "freed objects of a shifted group keep their numbers, and their places in a tie" {
  sim.set_max_delay(0ms)
  _ = Events.new("events", 5000)
  rows = Mutexes.new("rows", 5000)
  for row in [4999, 0, 2500] { wait_once(rows.at(row)) }
  before = report(9)
  expect rows.free() and before.size == 3
  expect report(9) == before.map(line => line.replace("]:", "] (freed):"))
}

test "names that aren't ASCII or are empty outlast the freeing of many others" {
  others = List.filled_by(1000, n => Mutex.new("mutex {n}"))
  kept = [Mutex.new("größe"), Mutex.new("")]
  for mutex in others { mutex.free() }
  for mutex in kept { wait_once(mutex) }
  expect parking.hottest(9).map(each => "{each.name}[{each.index}] {each.waits}")
    == ["größe[0] 1", "[0] 1"]
  expect parking.hottest(0).is_empty()
}

// A u8 picks one of three groups, and one of its first or last four rows. The last ones wrap round.
test "a report of any length has the busiest objects, and of equals those that were made first" (
  picks: List<u8>,
) {
  groups = [Mutexes.new("0", 4096), shifted_mutexes("1"), shifted_mutexes("2")]
  var real = Map<(Int, Int), Int>()
  for pick in picks {
    (group, row) = (Int(pick) % 3, (4092 + Int(pick) / 3 % 8) % 4096)
    wait_once(groups[group].at(row))
    real.increment((group, row))
  }

  groups[1].free()
  expected = real.entry_list()
    .sorted_by(each => (-each.value, each.key))
    .map(each => "{each.key.0} {each.key.1} {each.value} {each.key.0 == 1}")
  for count in 0..=expected.size + 1 {
    lines =
      parking.hottest(count).map(each => "{each.name} {each.index} {each.waits} {each.is_freed}")
    expect lines == expected.first_items(count)
  }
}

fn shifted_mutexes(name: Str) -> Mutexes {
  _ = Events.new("events", 4096)
  Mutexes.new(name, 4096)
}

test "a freed object loses its count as any other does, and the margin then covers it" {
  sim.set_max_delay(0ms)
  with parking.Lot = parking.new_lot(counts_per_stripe: 1) {
    older = Mutexes.new("old", 127)
    wait_in_vain(older.at(0), 3)
    expect older.free()
    wait_once(Mutex.new("new"))
    expect report(9) == ["mutex new[0]: at least 1 wait (counts may be short by 3)"]
  }
}

test "a report is true while its objects are being freed, and are losing their counts" {
  sim.set_max_delay(0ms)
  with parking.Lot = parking.new_lot(counts_per_stripe: 1) {
    // A report reads this stripe last, so the other thread needn't wait long for it.
    _ = Mutexes.new("offset", 126)
    older = Mutex.new("old")
    others = Mutexes.new("others", 127)
    wait_in_vain(older, 3)
    loses_count = each(false, true)
    simulate(only: [], () => cores.each(2, core => {
      if core == 1 {
        for _ in 0..each(120, 124) { _ = parking.object_count() }
        older.free()
        if loses_count { wait_once(others.at(126)) }
        return
      }

      entries = parking.hottest(9)
      expect loses_count or entries.size == 1
      for each in entries {
        expect if each.name == "old" { each.waits == 3 } else { each.margin == 3 }
      }
    }))
  }
}

// Checks at full size that a lot's memory follows the objects that it has now. test/freed_memory.sh
// runs each trial in a process of its own, so that none is measured with another's leftovers.
import parking { Event, Mutex, Mutexes }
import random
import ./checks { insist, memory_in_use, wait_once }

// Measures from when it's made. It keeps the most memory that it has seen.
type Meter { baseline: Int, start: MonotonicTime, peak: Int = 0 }

fn Meter.new() -> Meter {
  Meter { baseline: memory_in_use(), start: Clock.monotonic() }
}

fn Meter.read(edit self) -> Int {
  bytes = memory_in_use() - @baseline
  @peak = max(@peak, bytes)
  bytes
}

// The runtime holds on to a few megabytes of free blocks for a second or two.
fn Meter.settles_under(edit self, limit: Int) -> Bool {
  for _ in 0..60 {
    if @read() < limit { return true }
  }

  false
}

fn Meter.finish(edit self, title: Str) {
  Log.line("{title}: {@read()} bytes, at most {@peak}, in {Clock.monotonic() - @start}")
}

fn an_event_for_each_request() {
  var meter = Meter.new(), recent = Deque<Event>(), kept = List<Event>()
  with parking.Lot = parking.new_lot() {
    for number in 0..5_000_000 {
      event = Event.new("request")
      event.set()
      if number % 10_000 == 0 { kept.push(event) } else { recent.push_back(event) }
      if recent.size > 1000 and recent.pop_front() is some(oldest) { oldest.free() }
      if number % 250_000 == 0 { _ = meter.read() }
    }

    for event in recent { event.free() }
    meter.finish("five million events")
    insist(parking.object_count() == 500 and kept.all(Event.is_set), "500 are left, and set")
    insist(meter.peak < 10_000_000, "the lot never takes 10 MB")
  }
}

fn short_lived_batches() {
  var meter = Meter.new()
  with parking.Lot = parking.new_lot() {
    for number in 0..20_000 {
      batch = Mutexes.new("batch", 10_000)
      if number % 100 != 0 { batch.free() }
      if number % 1001 == 0 { _ = meter.read() }
    }

    meter.finish("20,000 batches")
    insist(parking.object_count() == 2_000_000, "every hundredth batch is left")
    insist(meter.peak < 10_000_000, "the lot never takes 10 MB")
  }
}

fn one_huge_group() {
  var meter = Meter.new()
  with parking.Lot = parking.new_lot() {
    rows = Mutexes.new("rows", 100_000_000)
    insist(meter.read() > 100_000_000, "the meter sees the lot")
    rows.free()
    meter.finish("100 million mutexes")
    insist(meter.settles_under(2_000_000), "the lot then takes under 2 MB")
  }
}

fn a_million_names() {
  var meter = Meter.new(), rng = random.new(1)
  with parking.Lot = parking.new_lot() {
    var mutexes = List.filled_by(1_000_000, number => Mutex.new("mutex {number}"))
    for mutex in mutexes { wait_once(mutex) }
    names = parking.hottest(10).map(each => each.name)
    rng.shuffle(edit mutexes)
    for mutex in take mutexes { mutex.free() }
    meter.finish("a million names")
    insist(parking.object_count() == 0 and meter.read() < 10_000_000, "only the counts are left")
    report = parking.hottest(10)
    insist(report.all(each => each.is_freed), "the entries are freed")
    insist(
      report.map(each => each.name) == names and Set.of(names).size == 10,
      "and keep their names",
    )
    parking.reset_contention()
    insist(meter.settles_under(2_000_000), "a reset lets the names go")
  }
}

// Every count in the lot is for this one group.
fn a_long_name() {
  var meter = Meter.new()
  with parking.Lot = parking.new_lot() {
    rows = Mutexes.new("n".repeat(1_000_000), 40_000)
    for row in 0..rows.size() { wait_once(rows.at(row)) }
    rows.free()
    insist(parking.hottest(1)[0].name.size == 1_000_000, "the name is kept")
    meter.finish("a long name")
    insist(meter.peak < 10_000_000, "a group's counts share its name")
  }
}

// Makes groups of two sizes in turn, and frees all of the second size and then the rest, in a
// shuffled order. A group is taken to cost 80 bytes besides its objects.
fn gaps_between(kept_size: Size, gap_size: Size, pairs: Size) {
  // These are made first so that the meter leaves them out.
  filler = with parking.Lot = parking.new_lot() { Mutexes.new("filler", 0) }
  var groups = List.filled(2 * pairs, filler), order = List.filled_by(pairs, at => Int(at))
  var rng = random.new(1), meter = Meter.new()
  rng.shuffle(edit order)
  with parking.Lot = parking.new_lot() {
    for at in 0..2 * pairs {
      groups[at] = Mutexes.new("group", if at % 2 == 0 { kept_size } else { gap_size })
    }

    for at in order { groups[2 * at + 1].free() }
    for done, at in order {
      left = pairs - done
      if done % (pairs / 10) == 0 or left == 1 {
        limit = 2 * left * (kept_size + 80) + 4000 * (left - 1) + 1_000_000
        insist(
          meter.settles_under(limit),
          "{left} groups of {kept_size} take {limit} bytes at most",
        )
      }

      groups[2 * at].free()
    }

    meter.finish("{pairs} groups of {kept_size} between groups of {gap_size}")
  }
}

// Few groups are left, and they were made far apart.
fn scattered_survivors() {
  filler = with parking.Lot = parking.new_lot() { Mutex.new("filler") }
  var mutexes = List.filled(1_000_000, filler), meter = Meter.new()
  with parking.Lot = parking.new_lot() {
    for number, edit mutex in mutexes { mutex = Mutex.new("mutex {number}") }
    for number, mutex in mutexes {
      if number % 4000 != 0 { mutex.free() }
    }

    meter.finish("250 of a million groups")
    insist(meter.settles_under(250 * (2 * 100 + 4000) + 1_000_000), "they take little")
    insist(mutexes.count(mutex => not mutex.is_freed()) == 250, "they're all there")
  }
}

type Trial =
  | events
  | batches
  | huge
  | names
  | long_name
  | survivors
  | wide_gaps
  | narrow_gaps
  | singles
  | large_groups

fn main() {
  match Trial.from_name("{Env.args()[0]}") else panic("no such trial") {
    :events => an_event_for_each_request()
    :batches => short_lived_batches()
    :huge => one_huge_group()
    :names => a_million_names()
    :long_name => a_long_name()
    :survivors => scattered_survivors()
    :wide_gaps => gaps_between(127, 5000, 4000)
    :narrow_gaps => gaps_between(127, 127, 4000)
    :singles => gaps_between(1, 1, 100_000)
    :large_groups => gaps_between(1_000_000, 1, 100)
  }
}

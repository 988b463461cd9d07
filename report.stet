part of parking

pub type Kind = stripe.Kind

// How much one object has been waited for. It's number `index` of the group called `name`.
//
// Only the busiest objects have counts, so that a report's memory doesn't grow with the objects.
// One that lost its count for a while may have had up to `missed_waits` more than `waits`.
// `time_queued` adds up the finished waits for its lock, and leaves out those for a notification or
// an event.
//
// `margin` is the same throughout a report. No object, listed or not, has had more waits than that
// beyond its count. So an entry whose `waits` are within it may be no hotter than one that's
// missing.
pub data Contention {
  kind: Kind,
  name: Text,
  index: Size,
  waits: Size,
  missed_waits: Size,
  time_queued: Duration,
  margin: Size = 0,
}

Contention is Shown {
  fn text(self) -> Text {
    var line = "{@kind} {@name}[{@index}]: "
    if @missed_waits > 0 { line.add("at least ") }
    line.add(@waits.with_noun("wait", "waits"))
    if @time_queued > 0s { line.add(", {@time_queued} queued") }
    if @waits <= @margin {
      line.add(" (counts may be short by {@margin.with_commas()})")
    }

    line
  }
}

// Returns up to `count` of the objects that were waited for most often, busiest first. A wait
// counts from when it begins. The stripes are read one by one, so other threads carry on meanwhile.
pub fn hottest(count: Size) -> List<Contention> uses Lot {
  var counts = List<(Int, tally.Count)>(), margin: Size = 0
  for index in 0..stripe_count {
    found = Lot.wait_counts(index)
    margin = max(margin, found.margin)
    for address, each in found.counts { counts.push((Lot.serial_number(0, address), each)) }
  }

  counts.sort_by(((serial_number, each)) => (-each.waits, serial_number))
  counts.first_items(count).map(((serial_number, each)) => {
    group = Lot.group_of(0, serial_number)
    Contention {
      kind: group.kind,
      name: group.name,
      index: serial_number - group.first,
      waits: each.waits,
      missed_waits: each.missed_waits,
      time_queued: each.time_queued,
      margin,
    }
  })
}

// Forgets the waits so far, so that the next report is of a new period.
pub fn reset_contention() uses Lot {
  for index in 0..stripe_count { Lot.reset_wait_counts(index) }
}

// Counts the threads that are in the table of wait queues.
pub fn sleeper_count() -> Int uses Lot {
  var count = 0
  for index in 0..stripe_count { count += Lot.sleeper_count(index) }
  count
}

part of parking

pub type Kind = stripe.Kind

// How much one object has been waited for. It's number `index` of the group called `name`.
//
// Only the busiest objects have counts, so that a report's memory doesn't grow with the objects.
// One that lost its count for a while may have had up to `missed_waits` more than `waits`.
// `time_queued` adds up the finished waits for its lock, and leaves out those for a notification or
// an event.
//
// `margin` is the same throughout a report. No object, listed or not, has had more waits than that
// beyond its count. So an entry whose `waits` are within it may be no hotter than one that's
// missing.
//
// A freed object keeps its entry until a reset, or until it loses its count as any object may.
pub data Contention {
  kind: Kind,
  name: Text,
  index: Size,
  waits: Size,
  missed_waits: Size,
  time_queued: Duration,
  margin: Size = 0,
  is_freed: Bool = false,
}

Contention is Shown {
  fn text(self) -> Text {
    var line = "{@kind} {@name}[{@index}]"
    line.add(if @is_freed { " (freed): " } else { ": " })
    if @missed_waits > 0 { line.add("at least ") }
    line.add(@waits.with_noun("wait", "waits"))
    if @time_queued > 0s { line.add(", {@time_queued} queued") }
    if @waits <= @margin {
      line.add(" (counts may be short by {@margin.with_commas()})")
    }

    line
  }
}

// Returns up to `count` of the objects that were waited for most often, busiest first. A wait
// counts from when it begins. The stripes are read one by one, so other threads carry on meanwhile.
pub fn hottest(count: Size) -> List<Contention> uses Lot {
  var (counts, margin) = read_counts()
  var leaders = List<Leader>()
  for counted in take counts {
    // A shifted group's addresses aren't in the order that its objects were made. So its tied
    // objects are all taken, even past `count`, and the sort below chooses among them.
    if leaders.last() is some(last) and last.ties_in_group_with(counted) {
      leaders.push(Leader { counted, group: last.group })
      continue
    }

    if leaders.size >= count { break }
    match find_group(counted) {
      :group(group) => leaders.push(Leader { counted, group })
      :margin(covering) => margin = max(margin, covering)
    }
  }

  leaders.sort_by(leader => (-leader.counted.count.waits, leader.serial_number()))
  leaders.first_items(count).map(leader => leader.contention(margin))
}

type Counted { address: Int, count: tally.Count }

// An object that's busy enough for a report.
type Leader { counted: Counted, group: Frozen<Group> }

// Returns every stripe's counts, busiest first and then by address, and the largest of the margins.
fn read_counts() -> (List<Counted>, Size) {
  var counts = List<Counted>(), margin: Size = 0
  for index in 0..stripe_count {
    found = Lot.wait_counts(index)
    margin = max(margin, found.margin)
    for address, count in found.counts { counts.push(Counted { address, count }) }
  }

  // Two stable sorts by an Int are quicker than one by a pair.
  counts.sort_by_int(each => each.address)
  counts.sort_by_int(each => -each.count.waits)
  (counts, margin)
}

// Since its count was read, an object may have been freed and lost the count too. It then has to be
// left out, and this gives a margin that covers it.
fn find_group(counted: Counted) -> Remains {
  if counted.count.freed_group is some(group) { return :group(group) }
  if Lot.group_of(directory, counted.address) is some(group) { return :group(Frozen.of(group)) }
  Lot.remains_of(counted.address)
}

fn Leader.ties_in_group_with(self, other: Counted) -> Bool {
  other.count.waits == @counted.count.waits and @group.entry.holds(other.address)
}

fn Leader.serial_number(self) -> Int { @group.entry.serial_number(@counted.address) }

fn Leader.contention(self, margin: Size) -> Contention {
  Contention {
    kind: @group.entry.kind,
    name: @group.name,
    index: @serial_number() - @group.entry.first,
    waits: @counted.count.waits,
    missed_waits: @counted.count.missed_waits,
    time_queued: @counted.count.time_queued,
    margin,
    is_freed: @group.entry.stage is not :live,
  }
}

// Forgets the waits so far, so that the next report is of a new period.
pub fn reset_contention() uses Lot {
  for index in 0..stripe_count { Lot.reset_wait_counts(index) }
}

// Counts the threads that are in the table of wait queues.
pub fn sleeper_count() -> Int uses Lot {
  var count = 0
  for index in 0..stripe_count { count += Lot.sleeper_count(index) }
  count
}

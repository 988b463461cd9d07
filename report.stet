part of parking

pub type Kind = stripe.Kind

// How much one object has been waited for. It's number `index` of the group called `name`.
//
// Only the busiest objects have counts, so that a report's memory doesn't grow with the objects.
// One that lost its count for a while may have had up to `missed_waits` more than `waits`.
// `time_queued` adds up the finished waits for its lock, and leaves out those for a notification or
// an event.
//
// `margin` is the same throughout a report. No object, listed or not, has had more waits than that
// beyond its count. So an entry whose `waits` are within it may be no hotter than one that's
// missing.
//
// A freed object keeps its entry until a reset, or until it loses its count as any object may.
pub data Contention {
  kind: Kind,
  name: Text,
  index: Size,
  waits: Size,
  missed_waits: Size,
  time_queued: Duration,
  margin: Size = 0,
  is_freed: Bool = false,
}

Contention is Shown {
  fn text(self) -> Text {
    var line = "{@kind} {@name}[{@index}]"
    line.add(if @is_freed { " (freed): " } else { ": " })
    if @missed_waits > 0 { line.add("at least ") }
    line.add(@waits.with_noun("wait", "waits"))
    if @time_queued > 0s { line.add(", {@time_queued} queued") }
    if @waits <= @margin {
      line.add(" (counts may be short by {@margin.with_commas()})")
    }

    line
  }
}

// Returns up to `count` of the objects that were waited for most often, busiest first. A wait
// counts from when it begins. The stripes are read one by one, so other threads carry on meanwhile.
pub fn hottest(count: Size) -> List<Contention> uses Lot {
  var ranks = List<Rank>(), margin: Size = 0
  for index in 0..stripe_count {
    found = Lot.wait_counts(index)
    margin = max(margin, found.margin)
    for address, each in found.counts {
      entry = each.freed_group?.entry
        else Lot.entry_of(directory, address)
        else find_group(address, edit margin)?.entry
        else continue
      ranks.push(Rank { address, serial_number: entry.serial_number(address), count: each })
    }
  }

  ranks.sort_by(rank => (-rank.count.waits, rank.serial_number))
  var entries = List<Contention>()
  for rank in ranks {
    if entries.size == count { break }
    group = rank.count.freed_group?.value else find_group(rank.address, edit margin) else continue
    entries.push(Contention {
      kind: group.entry.kind,
      name: group.name,
      index: rank.serial_number - group.entry.first,
      waits: rank.count.waits,
      missed_waits: rank.count.missed_waits,
      time_queued: rank.count.time_queued,
      is_freed: group.entry.stage is not :live,
    })
  }

  for edit entry in entries { entry.margin = margin }
  entries
}

type Rank { address: Int, serial_number: Int, count: tally.Count }

// Finds the group of an object that wasn't freed when its count was read. If it has since been
// freed and lost its count too, it has to be left out, so this raises the margin to cover that.
fn find_group(address: Int, edit margin: Size) -> Group? {
  if Lot.group_of(directory, address) is some(group) { return group }
  match Lot.remains_of(address) {
    :group(group) => group.value
    :margin(later) => {
      margin = max(margin, later)
      none
    }
  }
}

// Forgets the waits so far, so that the next report is of a new period.
pub fn reset_contention() uses Lot {
  for index in 0..stripe_count { Lot.reset_wait_counts(index) }
}

// Counts the threads that are in the table of wait queues.
pub fn sleeper_count() -> Int uses Lot {
  var count = 0
  for index in 0..stripe_count { count += Lot.sleeper_count(index) }
  count
}

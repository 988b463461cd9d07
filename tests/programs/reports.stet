// Checks the reports on a million rows, which takes more waits than a simulated test has time for.
import parking { Contention, Mutexes }
import ./checks { insist, memory_at_rest, memory_in_use, wait_once }

const row_count = 1_000_000

fn summary(report: [Contention]) -> List<(Int, Int)> {
  report.map(each => (Int(each.index), Int(each.waits)))
}

fn many_rows_take_turns() {
  with parking.Lot = parking.new_lot() {
    rows = Mutexes.new("rows", row_count)
    for _ in 0..1000 {
      for row in 0..3000 { wait_once(rows.at(row)) }
    }

    report = parking.hottest(3)
    insist(summary(report) == [(0, 1000), (1, 1000), (2, 1000)], "3,000 rows are counted exactly")
    insist(report.all(each => each.margin == 0), "an exact report has no margin")
  }
}

// Three rows have 401, 201 and 101 waits, and every other has 1.
fn report_on_three_hot_rows() -> List<Contention> {
  rows = Mutexes.new("rows", row_count)
  for row in 0..row_count {
    if row % 2500 == 0 { wait_once(rows.at(500_000)) }
    if row % 5000 == 0 { wait_once(rows.at(600_000)) }
    if row % 10_000 == 0 { wait_once(rows.at(700_000)) }
    wait_once(rows.at(row))
  }

  parking.hottest(4)
}

fn hot_rows_stand_out() {
  report = with parking.Lot = parking.new_lot() { report_on_three_hot_rows() }
  margin = report[0].margin
  insist(1 <= margin <= 32 and report.all(each => each.margin == margin), "the margin is small")
  for at, (row, waits) in [(500_000, 401), (600_000, 201), (700_000, 101)] {
    insist(report[at].index == row, "the hottest rows come first")
    insist(waits - margin <= report[at].waits <= waits, "a count is within the margin")
    insist(not "{report[at]}".contains("short"), "a count above the margin has no warning")
  }

  insist("{report[3]}".ends_with(" (counts may be short by {margin})"), "noise has a warning")
}

fn enough_counts_are_exact() {
  report = with parking.Lot = parking.new_lot(counts_per_stripe: 10_000) {
    report_on_three_hot_rows()
  }

  expected = [(500_000, 401), (600_000, 201), (700_000, 101), (0, 1)]
  insist(summary(report) == expected, "a million rows are counted exactly")
  insist(report.all(each => each.margin == 0), "an exact report has no margin")
}

fn counts_take_little_memory() {
  start = memory_in_use()
  with parking.Lot = parking.new_lot() {
    rows = Mutexes.new("rows", row_count)
    before_waits = memory_in_use()
    for row in 0..row_count { wait_once(rows.at(row)) }
    counts = memory_at_rest() - before_waits
    Log.line("the lot took {before_waits - start} bytes, and its counts {counts}")
    insist(before_waits - start < row_count + 500_000, "counts take no memory before any wait")
    insist(counts < 3_000_000, "the counts take under 3 MB")
  }
}

fn main() {
  counts_take_little_memory()
  hot_rows_stand_out()
  enough_counts_are_exact()
  many_rows_take_turns()
}

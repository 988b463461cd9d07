// Checks the reports on a million rows, which takes more waits than a simulated test has time for.
import parking { Contention, Mutexes }

const row_count = 1_000_000

fn insist(holds: Bool, rule: Str) {
  if not holds { panic("broken: {rule}") }
}

fn wait_for(rows: Mutexes, row: Int) {
  _guard = rows.at(row).try_lock() else panic("nobody else has the row")
  _ = rows.at(row).lock(0s) catch _ { return }
  panic("a row was given to a second holder")
}

fn summary(report: [Contention]) -> List<(Int, Int)> {
  report.map(each => (Int(each.index), Int(each.waits)))
}

fn many_rows_take_turns() {
  with parking.Lot = parking.new_lot() {
    rows = Mutexes.new("rows", row_count)
    for _ in 0..1000 {
      for row in 0..3000 { wait_for(rows, row) }
    }

    report = parking.hottest(3)
    insist(summary(report) == [(0, 1000), (1, 1000), (2, 1000)], "3,000 rows are counted exactly")
  }
}

// Three rows have 401, 201 and 101 waits, and every other has 1.
fn report_on_three_hot_rows() -> List<Contention> {
  rows = Mutexes.new("rows", row_count)
  for row in 0..row_count {
    if row % 2500 == 0 { wait_for(rows, 500_000) }
    if row % 5000 == 0 { wait_for(rows, 600_000) }
    if row % 10_000 == 0 { wait_for(rows, 700_000) }
    wait_for(rows, row)
  }

  parking.hottest(4)
}

fn hot_rows_stand_out() {
  report = with parking.Lot = parking.new_lot() { report_on_three_hot_rows() }
  for at, (row, waits) in [(500_000, 401), (600_000, 201), (700_000, 101)] {
    insist(report[at].index == row and report[at].waits <= waits, "the hottest rows come first")
  }
}

fn main() {
  hot_rows_stand_out()
  many_rows_take_turns()
}

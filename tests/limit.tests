// A lot's limit on its objects.

import parking { Mutexes }
import runtime
import sim
import tasks

fn expect_refusal(make: concurrent fn()) {
  sim.allow_panics(1)
  expect tasks.isolated(make) fails tasks.StopReport { .. }
  expect runtime.last_stop()?.message == "a group would pass its parking lot's limit on objects"
}

test "an enormous group stops only its caller" with parking.Lot = parking.new_lot() {
  size = each(1_000_000_000_000_000, 1 << 56)
  expect_refusal(() => { _ = Mutexes.new("enormous", size) })
  rows = Mutexes.new("rows", 1_000_000)
  _guard = rows.at(999_999).lock()
  expect rows.at(999_999).try_lock() is none and rows.at(0).try_lock() is not none
}

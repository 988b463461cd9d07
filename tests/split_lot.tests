// A lot is a list of stripes, so a program can take it apart before it provides it.

import parking { Conditions, Events, Mutex, Mutexes }
import runtime
import sim
import tasks
import parking/stripe { Stripe }

// Every way to make an object panics in its caller, and does so again the next time.
fn expect_refusal(take stripes: List<Stripe>) {
  sim.allow_panics(4)
  with parking.Lot = take stripes {
    for kind in 0..4 {
      expect tasks.isolated(() => match kind {
        0 => _ = Mutex.new("mutex")
        1 => _ = Mutexes.new("mutexes", 1000)
        2 => _ = Conditions.new("conditions", 1000)
        else => _ = Events.new("events", 1000)
      }) fails tasks.StopReport { .. }

      expect runtime.last_stop()?.message == "a parking lot has lost or gained stripes"
    }
  }
}

test "a lot with its last stripe removed is refused" {
  var lot = parking.new_lot()
  _ = lot.pop()
  expect_refusal(lot)
}

test "each part of a split lot is refused" {
  var lot = parking.new_lot()
  rest = lot.split_off(64)
  expect_refusal(lot)
  expect_refusal(rest)
}

test "two lots that are joined into one list are refused" {
  var lot = parking.new_lot()
  lot.append(parking.new_lot())
  expect_refusal(lot)
}

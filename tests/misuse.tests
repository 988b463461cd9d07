// Arguments that are out of range. wrong_lot.tests and split_lot.tests have the mistakes with lots.

import parking { Conditions, Events, Mutexes }
import sim
import tasks

with parking.Lot = parking.new_lot()

test "an index outside its group panics, though another group has a byte there" {
  sim.allow_panics(3)
  size = each(0, 1, 200)
  index = each(-1, size, size + 1)
  _ = Mutexes.new("before", 2)
  mutexes = Mutexes.new("mutexes", size)
  conditions = Conditions.new("conditions", size)
  events = Events.new("events", size)
  _ = Mutexes.new("after", 2)
  expect tasks.isolated(() => mutexes.at(index)) fails tasks.StopReport { .. }
  expect tasks.isolated(() => conditions.at(index)) fails tasks.StopReport { .. }
  expect tasks.isolated(() => events.at(index)) fails tasks.StopReport { .. }
}

test "a negative patience panics" {
  sim.allow_panics(1)
  patience = each(-1us, -1h)
  expect tasks.isolated(() => { _ = parking.new_lot(patience) }) fails tasks.StopReport { .. }
}

test "a lot that would count no objects panics" {
  sim.allow_panics(1)
  counts_per_stripe = each(0, -1)
  expect tasks.isolated(() => {
    _ = parking.new_lot(1ms, counts_per_stripe)
  }) fails tasks.StopReport { .. }
}

test "a negative limit on objects panics, and a limit of 0 doesn't" {
  sim.allow_panics(1)
  _ = parking.new_lot(max_objects: 0)
  expect tasks.isolated(() => { _ = parking.new_lot(max_objects: -1) }) fails tasks.StopReport {
    ..,
  }
}

// A lot's limit on its objects.

import cores
import parking { Conditions, Events, Mutex, Mutexes }
import sim
import tasks
import ./helpers { expect_panic }

const over_limit = "a group would pass its parking lot's limit on objects"

test "an enormous group stops only its caller" with parking.Lot = parking.new_lot() {
  size = each(4_000_000_001, 1_000_000_000_000_000, 1 << 56)
  expect_panic(over_limit, () => { _ = Mutexes.new("enormous", size) })
  rows = Mutexes.new("rows", 1_000_000)
  _guard = rows.at(999_999).lock()
  expect rows.at(999_999).try_lock() is none and rows.at(0).try_lock() is not none
}

test "the limit is on all kinds together, and a refused group uses up nothing"
    with parking.Lot = parking.new_lot(max_objects: 1000) {
  _ = Mutexes.new("mutexes", 600)
  expect_panic(over_limit, () => { _ = Events.new("events", 401) })
  expect parking.object_count() == 600
  _ = Conditions.new("conditions", 400)
  expect_panic(over_limit, () => { _ = Mutex.new("one more") })
  expect Events.new("none", 0).size() == 0 and parking.object_count() == 1000
}

test "threads that make groups at once get just what fits"
    with parking.Lot = parking.new_lot(max_objects: 1000) {
  sim.allow_panics(2)

  // This would take a panic from elsewhere for a refusal, though that one's group still counts.
  simulate(except: [:task_panic], () => {
    groups = cores.map([300, 300, 300, 300, 300], size => {
      tasks.isolated(() => Mutexes.new("rows", size)) catch tasks.StopReport(_) {
        Mutexes.new("rest", 50)
      }
    })

    expect groups.map(group => Int(group.size())).sorted() == [50, 50, 300, 300, 300]
    guards = groups.flat_map(group => [group.at(0), group.at(group.size() - 1)]).map(Mutex.try_lock)
    expect guards.all(guard => guard is not none)
  })
}

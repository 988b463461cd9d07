// Freeing groups, and what later calls do.

import parking { Condition, Conditions, Event, Events, Mutex, Mutexes }
import sim
import tasks
import ./helpers { expect_panic }

with parking.Lot = parking.new_lot()

test "a freed group makes room at once, and neither it nor its guard touches the next"
    with parking.Lot = parking.new_lot(max_objects: 1000) {
  older = Mutexes.new("old", 600)
  _ = Events.new("events", 400)
  expect parking.object_count() == 1000
  old_guard = older.at(3).lock()
  expect older.free() and not older.free() and parking.object_count() == 400

  fresh = Mutexes.new("fresh", 600)
  expect_panic("a group would pass its parking lot's limit on objects", () => {
    _ = Mutex.new("more")
  })

  _guard = fresh.at(3).lock(0s)
  old_guard.unlock()
  expect fresh.at(3).try_lock() is none and fresh.at(4).try_lock() is not none
  expect older.at(3).lock() fails :freed
  expect older.at(3).try_lock() is none and older.at(3).is_freed() and older.is_freed()
  expect not fresh.is_freed() and every index in 0..600 { not fresh.at(index).is_freed() }
}

test "freeing a group frees all its objects, and none of its neighbors'" {
  size = each(1, 126, 127, 128, 300)
  before = Mutexes.new("before", each(1, 200))
  group = Events.new("group", size)
  after = Conditions.new("after", 200)
  twin = group
  expect group.free() and twin.is_freed() and not twin.free() and twin.size() == size
  expect every index in 0..size { twin.at(index).is_freed() }
  expect every index in 0..before.size() { not before.at(index).is_freed() }
  expect every index in 0..200 { not after.at(index).is_freed() }
  expect not before.is_freed() and not after.is_freed()
}

test "only a group of one can be freed by its object, and an empty group is its own" {
  pair = Mutexes.new("pair", 2)
  empty = Mutexes.new("empty", 0)
  single = Mutexes.new("single", 1)
  expect_panic("an object in a larger group was freed by itself", () => { pair.at(0).free() })
  expect not empty.is_freed() and empty.free() and not empty.free() and empty.is_freed()
  expect parking.object_count() == 3
  for mutex in [pair.at(0), pair.at(1), single.at(0)] { expect mutex.lock(0s) succeeds }
  expect single.at(0).free() and single.is_freed() and not single.free()
  expect not single.at(0).free() and pair.free() and not pair.at(1).free()
}

test "every call on a freed object gives its answer at once, and counts no wait" {
  sim.set_max_delay(0ms)
  mutex = Mutex.new("mutex")
  condition = Condition.new("condition")
  event = Event.new("event")
  if each(false, true) { event.set() }
  guard = mutex.lock()
  expect mutex.free() and condition.free() and event.free()

  // With this, their bytes are gone and not just marked.
  if each(false, true) { Mutexes.new("large", 200_000).free() }

  live_mutex = Mutex.new("live")
  live_condition = Condition.new("live")
  timeout = each(0s, forever)
  start = Clock.monotonic()
  expect mutex.lock(timeout) fails :freed
  expect condition.wait(live_mutex.lock(), timeout) fails :freed
  expect event.wait(timeout) fails :freed
  expect event.run_once(timeout, () => panic("the initializer ran")) fails :freed
  expect condition.wait_until(live_mutex.lock(0s), timeout, () => false) fails :freed
  expect condition.wait_until(live_mutex.lock(0s), timeout, () => true) succeeds
  tested = live_condition.wait_until(guard, timeout, () => true)
  expect live_condition.wait(tested, timeout) fails :freed
  expect mutex.try_lock() is none and not event.set()
  expect not condition.notify_one() and condition.notify_all() == 0
  expect Clock.monotonic() == start and parking.hottest(9).is_empty()
  expect mutex.is_freed() and condition.is_freed() and event.is_freed()
  expect_panic("an object was used after it was freed", () => { _ = event.is_set() })
  expect "{parking.Interrupted.freed}" == "the object was freed"
}

test "objects keep their states while the groups around them are freed and packed away" {
  kept = List.filled_by(3, _ => {
    Mutexes.new("passing", 200_000).free()
    (Mutexes.new("mutexes", 300), Events.new("events", 300))
  })

  guards = kept.map(((mutexes, _)) => mutexes.at(200).lock())
  for (_, events) in kept { events.at(100).set() }
  Mutexes.new("passing", 200_000).free()
  for (mutexes, events) in kept {
    for index in 0..300 {
      expect (mutexes.at(index).try_lock() is none) == (index == 200)
      expect events.at(index).is_set() == (index == 100)
    }
  }

  _ = take guards
  expect kept.all(((mutexes, _)) => mutexes.at(200).try_lock() is not none)
}

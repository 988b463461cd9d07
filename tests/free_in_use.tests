// What freeing does to the calls that are under way.

import cores
import parking { Condition, Conditions, Event, Events, Mutex, Mutexes }
import sim
import tasks
import ./helpers { Journal, Notes, expect_panic, listen, pause }

with parking.Lot = parking.new_lot(each(0s, forever)), Journal = Notes {}

data Broken {}

fn lock(name: Str, mutex: Mutex, timeout: Duration = forever) {
  _guard = mutex.lock(timeout) catch e { return Journal.note("{name} {e.name}") }
  Journal.note("{name} locked")
}

fn await(name: Str, event: Event, timeout: Duration = forever) {
  event.wait(timeout) catch e { return Journal.note("{name} {e.name}") }
  Journal.note("{name} saw")
}

fn initialize(name: Str, event: Event, time: Duration) {
  has_run = event.run_once(() => pause(time)) catch e { return Journal.note("{name} {e.name}") }
  Journal.note("{name} {has_run}")
}

fn endings() -> Text { Journal.lines().sorted().join(", ") }

// A and B wait on the condition, C, D and E queue for the mutex, and A is notified. Then `work`
// runs with the mutex held.
fn with_five_waiters(mutex: Mutex, condition: Condition, work: concurrent fn()) {
  sim.set_max_delay(0ms)
  tasks.each_index(6, n => {
    pause(n * 1ms)
    name = "AB CDE"[n..n + 1]
    if n < 2 { return listen(name, mutex, condition) }
    if n > 2 { return lock(name, mutex) }
    _guard = mutex.lock()
    pause(1s)
    expect condition.notify_one()
    work()
  })
}

test "freeing a mutex fails its sleepers and its condition's waiters, notified or not" {
  mutex = Mutex.new("mutex")
  condition = Condition.new("condition")
  with_five_waiters(mutex, condition, () => {
    expect mutex.free()
    pause(1s)
    expect endings() == "A freed, B freed, C freed, D freed, E freed"
    expect parking.sleeper_count() == 0
  })

  _ = tasks.all(
    () => listen("F", Mutex.new("another"), condition),
    () => {
      pause(1s)
      expect condition.notify_one()
    },
  )

  expect Journal.lines().last() == "F locked"
}

test "freeing a condition fails only the waiter that wasn't notified" {
  mutex = Mutex.new("mutex")
  conditions = Conditions.new("conditions", each(1, 300))
  condition = conditions.at(conditions.size() / 2)
  with_five_waiters(mutex, condition, () => {
    expect conditions.free() and condition.notify_all() == 0
    pause(1s)
    expect Journal.text() == "B freed"
  })

  expect Journal.text() == "B freed, C locked, D locked, E locked, A locked"
}

test "a wait on a freed condition doesn't panic for a second mutex, and unlocks that" {
  sim.set_max_delay(0ms)
  (first, second) = (Mutex.new("first"), Mutex.new("second"))
  condition = Condition.new("condition")
  tasks.each_index(2, n => {
    pause(n * 1ms)
    if n == 0 { return listen("A", first, condition) }
    _guard = first.lock()
    expect condition.notify_one() and condition.free()
    listen("B", second, condition)
    expect second.try_lock() is not none
  })

  expect Journal.text() == "B freed, A locked"
}

test "freeing mutexes finds all their conditions' waiters, and no others in the same stripes" {
  sim.set_max_delay(0ms)
  groups = List.filled_by(3, _ => Mutexes.new("mutexes", 254))
  conditions = Conditions.new("conditions", 12)
  tasks.each_index(13, n => {
    if n < 12 {
      return listen("{n / 4}", groups[n / 4].at(n % 2 * 127), conditions.at(n), 1h)
    }

    pause(1s)
    expect groups[1].free()
    pause(1s)
    expect Journal.lines() == List.filled(4, "1 freed") and parking.sleeper_count() == 8
  })
}

test "an event that was set before it was freed stands, and its initializer finishes" {
  sim.set_max_delay(0ms)
  event = Event.new("event")
  is_set = each(true, false)
  tasks.each_index(5, n => {
    pause(n * 1ms)
    if n < 2 { return await("{n}", event) }
    if n < 4 { return initialize("{n}", event, 1s) }
    if is_set { expect event.set() }
    expect event.free()
  })

  expect endings()
    == if is_set { "0 saw, 1 saw, 2 true, 3 false" } else { "0 freed, 1 freed, 2 true, 3 freed" }
  expect Journal.lines().last() == "2 true" and not event.set()
  expect event.wait() fails :freed
  expect event.run_once(() => {}) fails :freed
  expect_panic("an object was used after it was freed", () => { _ = event.is_set() })
  next = Event.new("next")
  expect not next.is_set() and next.run_once(() => {})
}

test "a caller that has been given its turn runs nothing if the event is freed first" {
  sim.set_max_delay(0ms)
  event = Event.new("event")
  is_set = each(true, false)
  tasks.each_index(3, n => {
    pause(n * 1ms)
    if n > 0 { return initialize("{n}", event, 0s) }
    expect event.run_once(() => {
      pause(1s)
      fail Broken {}
    }) fails Broken {}

    if is_set { expect event.set() }
    expect event.free()
  })

  expect endings() == if is_set { "1 false, 2 false" } else { "1 freed, 2 freed" }
}

test "freeing a large group takes back a turn, and leaves its neighbors' waiters asleep"
    with parking.Lot = parking.new_lot(0s) {
  sim.set_max_delay(0ms)
  before = Events.new("before", 127)
  large = Events.new("large", 1_000_000)
  after = Events.new("after", 127)
  neighbors = List.filled_by(127, n => before.at(n)) + List.filled_by(127, n => after.at(n))
  tasks.each_index(3, n => {
    pause(n * 1ms)
    if n == 0 {
      return tasks.each_index(254, at => await("neighbor", neighbors[at]))
    }

    if n == 2 {
      expect large.at(500_000).run_once(() => Journal.note("B ran")) fails :freed
      return
    }

    expect large.at(500_000).run_once(() => {
      pause(1s)
      fail Broken {}
    }) fails Broken {}

    expect large.free()
    pause(1s)
    expect parking.sleeper_count() == 254
    for event in neighbors { event.set() }
  })

  expect Journal.lines() == List.filled(254, "neighbor saw")
}

test "an initializer can't run its own event's again, but may free the event" {
  event = Event.new("event")
  has_run = event.run_once(() => {
    expect event.run_once(0s, () => Journal.note("ran")) fails :timed_out
    expect event.free()
  })

  expect has_run and Journal.lines().is_empty()
  expect event.is_freed() and parking.object_count() == 0
}

test "a lock that was handed over stands, but not a wakeup to try for it" {
  sim.set_max_delay(0ms)
  patience = each(0s, forever)
  with parking.Lot = parking.new_lot(patience) {
    // The larger group's bytes are gone by the time that the sleepers look.
    mutexes = Mutexes.new("mutexes", each(1, 200_000))
    tasks.each_index(3, n => {
      pause(n * 1ms)
      if n > 0 { return lock("{n}", mutexes.at(0)) }
      guard = mutexes.at(0).lock()
      pause(1s)
      guard.unlock()
      expect mutexes.free()
    })

    expect endings() == if patience == 0s { "1 locked, 2 freed" } else { "1 freed, 2 freed" }
  }
}

// ---- Races. Everything happens at 5 ms, and a sleeper that was missed would never return.

type Limit = unlimited | timeout | deadline

fn limited(limit: Limit, wait: concurrent fn(Duration)) {
  match limit {
    :unlimited => wait(forever)
    :timeout => wait(5ms)
    :deadline => tasks.limit_waits(5ms, () => wait(forever))
  }
}

// Each of two waiters has noted one of these endings, or else that it gave up at its limit.
fn expect_endings(limit: Limit, allowed: [Str]) {
  gave_up = match limit {
    :unlimited => "early freed"
    :timeout => "early timed_out"
    :deadline => "early canceled"
  }

  expect Journal.lines().size == 2 and parking.sleeper_count() == 0
  for line in Journal.lines() {
    expect line == gave_up or allowed.any(ending => line.ends_with(ending))
  }
}

test "nobody sleeps on for a mutex when a free races with a lock, an unlock and a limit" {
  sim.set_max_delay(0ms)
  mutex = Mutex.new("mutex")
  limit = each(Limit.all)
  simulate(only: [], () => cores.each(4, core => {
    if core == 0 {
      _guard = mutex.try_lock()
      return pause(5ms)
    }

    if core == 1 {
      return limited(limit, timeout => lock("early", mutex, timeout))
    }

    pause(5ms)
    if core == 2 { lock("late", mutex) } else { mutex.free() }
  }))

  expect_endings(limit, ["locked", "freed"])
}

test "nobody sleeps on when either object's free races with a condition's wait and a notification" {
  sim.set_max_delay(0ms)
  mutex = Mutex.new("mutex")
  condition = Condition.new("condition")
  limit = each(Limit.all)
  frees_mutex = each(false, true)
  simulate(only: [], () => cores.each(4, core => {
    if core == 0 {
      return limited(limit, timeout => listen("early", mutex, condition, timeout))
    }

    pause(5ms)
    match core {
      1 => listen("late", mutex, condition)
      2 => condition.notify_one()
      else => if frees_mutex { mutex.free() } else { condition.free() }
    }
  }))

  expect_endings(limit, ["locked", "freed"])
  expect Journal.lines().count(line => line.ends_with("locked")) <= 1
}

test "nobody sleeps on for an event when a free races with a wait, a set and a limit" {
  sim.set_max_delay(0ms)
  event = Event.new("event")
  limit = each(Limit.all)
  simulate(only: [], () => cores.each(4, core => {
    if core == 0 {
      return limited(limit, timeout => await("early", event, timeout))
    }

    pause(5ms)
    match core {
      1 => await("late", event)
      2 => if event.set() { expect not Journal.lines().has("early freed") }
      else => event.free()
    }
  }))

  expect_endings(limit, ["saw", "freed"])
}

test "a caller behind a failing initializer never misses a set that came before the free" {
  sim.set_max_delay(0ms)
  event = Event.new("event")
  simulate(only: [], () => cores.each(3, core => {
    pause(core * 1ms)
    if core == 1 { return initialize("queued", event, 0s) }
    if core == 0 {
      event.run_once(() => {
        pause(2ms)
        fail Broken {}
      }) catch Broken(_) {}

      return
    }

    event.set()
    event.free()
  }))

  expect ["queued true", "queued false"].has(Journal.text())
}

test "just one of two racing frees is first, and each returns only when every object is freed" {
  mutexes = Mutexes.new("mutexes", 3)
  simulate(only: [], () => cores.each(2, _ => {
    Journal.note("{mutexes.free()}")
    for index in reverse 0..3 { expect mutexes.at(index).try_lock() is none }
    expect mutexes.is_freed() and parking.object_count() == 0
  }))

  expect endings() == "false, true"
}

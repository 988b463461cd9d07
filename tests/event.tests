import cores
import parking { Event, Events }
import sim
import tasks
import ./helpers { Journal, Notes, pause }

with parking.Lot = parking.new_lot(each(0s, 1ms, forever)), Journal = Notes {}

data Broken {}

test "an event is set once, and by itself" {
  events = Events.new("events", 200)
  event = events.at(0)
  expect event.wait(1s) fails :timed_out
  expect event.set() and not event.set() and event.is_set()
  expect event.wait(0s) succeeds
  expect not event.run_once(() => Journal.note("ran")) and Journal.lines().is_empty()
  expect every index in 1..events.size() { not events.at(index).is_set() }
}

test "setting an event wakes all its waiters, even as another times out" {
  sim.set_max_delay(0ms)
  event = Event.new("event")
  simulate(only: [], () => cores.each(4, core => {
    if core == 0 {
      pause(5ms)
      event.set()
      return
    }

    event.wait(if core == 1 { 5ms } else { forever }) catch :timed_out { return }
    expect event.is_set()
    Journal.note("{core}")
  }))

  expect Journal.lines().has("2") and Journal.lines().has("3")
}

test "nobody gets past run_once until one initializer has succeeded" {
  event = Event.new("event")
  simulate(only: [], () => cores.each(4, core => {
    if core == 3 {
      event.wait()
    } else {
      event.run_once(() => {
        Journal.note("start")
        pause(2ms)
        if Journal.lines().size == 1 { fail Broken {} }
        Journal.note("done")
      }) catch Broken(_) {
        return Journal.note("failed")
      }
    }

    expect Journal.lines().has("done")
  }))

  expect Journal.lines().filter(line => line != "failed").join(", ") == "start, start, done"
}

test "a panic in an initializer leaves the event for the next caller" {
  sim.allow_panics(1)
  event = Event.new("event")
  expect tasks.isolated(() => event.run_once(() => panic("a bug"))) fails tasks.StopReport { .. }
  expect not event.is_set() and event.run_once(() => {}) and event.is_set()
}

test "a caller that runs out of time behind an initializer fails unless the event is set" {
  sim.set_max_delay(0ms)
  event = Event.new("event")
  _ = tasks.all(
    () => event.run_once(() => {
      pause(10ms)
      event.set()
      pause(1s)
    }),
    () => {
      pause(1ms)
      expect event.run_once(5ms, () => {}) fails :timed_out
      expect event.run_once(5ms, () => {}) returns false
    },
  )
}

test "callers that are queued behind an initializer don't run theirs once the event is set" {
  sim.set_max_delay(0ms)
  event = Event.new("event")
  is_set_meanwhile = each(false, true)
  start = Clock.monotonic()
  simulate(only: [], () => cores.each(4, core => {
    if core == 0 {
      event.run_once(() => {
        pause(5ms)
        if is_set_meanwhile { event.set() }
        pause(5ms)
        if is_set_meanwhile { fail Broken {} }
      }) catch Broken(_) {}

      return
    }

    pause(1ms)
    expect event.run_once(() => Journal.note("ran again")) returns false
    expect Clock.monotonic() - start >= if is_set_meanwhile { 5ms } else { 10ms }
  }))

  expect Journal.lines().is_empty() and parking.sleeper_count() == 0
}

test "callers that are queued behind an initializer go on as soon as the event is set" {
  sim.set_max_delay(0ms)
  event = Event.new("event")
  simulate(only: [], () => cores.each(4, core => {
    if core == 0 {
      event.run_once(() => {
        pause(1h)
        Journal.note("gave up on a hung service")
      })
    } else if core == 1 {
      pause(5ms)
      event.set()
    } else {
      pause(1ms)
      expect event.run_once(() => {}) returns false
      Journal.note("went on")
    }
  }))

  expect Journal.text() == "went on, went on, gave up on a hung service"
}

test "a caller that has been given its turn doesn't take it if the event is set first" {
  sim.set_max_delay(0ms)
  event = Event.new("event")
  tasks.each_index(3, n => {
    pause(n * 1ms)
    if n > 0 { return expect_no_turn(event) }
    expect event.run_once(() => {
      pause(5ms)
      fail Broken {}
    }) fails Broken {}

    expect event.set()
  })

  expect parking.sleeper_count() == 0
}

fn expect_no_turn(event: Event) {
  expect event.run_once(() => {}) returns false
}

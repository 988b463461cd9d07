// Stops jobs at every step that they take, as a limit or another task's panic may.

import cores
import parking { Conditions, Event, Events, Kind, Mutexes }
import runtime
import sim
import tasks
import ./helpers { Journal, Notes, pause }

with parking.Lot = parking.new_lot(each(0s, forever)), Journal = Notes {}

data Broken {}

// Inside `simulate`, a job may be stopped at any of its calls of a port.
fn run_job(job: concurrent fn() fails parking.Interrupted | Broken) {
  tasks.isolated(job) catch _ {}
}

test "an event is set exactly if one initializer has returned, wherever its callers are stopped" {
  event = Event.new("event")
  callers = each(1, 3)
  does_first_fail = each(false, true)
  simulate(only: [:task_panic], () => cores.each(callers, core => run_job(() => {
    event.run_once(() => {
      pause(1ms)
      if does_first_fail and core == 0 { fail Broken {} }
      Journal.note("paid")
    })
  })))

  expect Journal.lines().size == Int(event.is_set())

  // Nor has a stopped caller kept the turn.
  event.run_once(0s, () => Journal.note("paid"))
  expect Journal.text() == "paid" and parking.sleeper_count() == 0
}

test "nobody sleeps on for a group that says it's freed, wherever its free is stopped" {
  sim.set_max_delay(0ms)
  mutexes = Mutexes.new("mutexes", 3)
  conditions = Conditions.new("conditions", 3)
  events = Events.new("events", 3)
  kind = each(Kind.all)
  simulate(only: [:task_panic], () => tasks.each_index(4, n => {
    if n < 3 and kind is :event {
      expect events.at(n).wait(1h) fails :freed
    } else if n < 3 {
      expect conditions.at(n).wait(mutexes.at(n).lock(), 1h) fails :freed
    } else {
      pause(1ms)

      // A job that's stopped before its first step has freed nothing.
      while parking.object_count() == 9 {
        run_job(() => match kind {
          :mutex => { mutexes.free() }
          :condition => { conditions.free() }
          :event => { events.free() }
        })
      }
    }
  }))
}

type Bits = Int where 0 <= it <= 23

// A cleanup has little time after a stop, so it mustn't have more to do in a larger group or lot.
// These bounds allow a fixed amount for each stripe, which is far less than the largest would need.
fn expect_little_work(work: fn()) {
  start = steps_so_far()
  bytes = sim.bytes_allocated(work)
  expect steps_so_far() - start < 3_000_000 and bytes < 300_000
}

fn steps_so_far() -> Int {
  runtime.read(:test_steps) else panic("a test counts its steps")
}

test "a free that's stopped at its first stripe is finished with little work, whatever the sizes" (
  before: Bits,
  own: Bits,
  after: Bits,
) {
  earlier = Mutexes.new("earlier", 1 << before)
  events = Events.new("events", 1 << own)
  later = Mutexes.new("later", 1 << after)
  simulate(replay: "task_panic(Lot.free, 1)", () => {
    expect_little_work(() => run_job(() => { events.free() }))
  })

  for index in 0..min(127, events.size()) {
    expect events.at(index).is_freed() and events.at(events.size() - 1 - index).is_freed()
  }

  expect not earlier.at(earlier.size() - 1).is_freed() and not later.at(0).is_freed()
}

test "a group whose maker is stopped at its first stripe is freed with little work" (size: Bits) {
  simulate(replay: "task_panic(Lot.add_bytes, 1)", () => {
    expect_little_work(() => run_job(() => { _ = Mutexes.new("unfinished", 1 << size) }))
  })

  expect parking.object_count() == 0 and Mutexes.new("next", 127).at(126).try_lock() is not none
}

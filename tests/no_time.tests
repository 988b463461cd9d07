// Waits that have no time left.

import parking { Condition, Event, Mutex }
import sim
import tasks
import ./helpers { Journal, Notes, pause }

with parking.Lot = parking.new_lot(each(0s, forever)), Journal = Notes {}

type Wait = lock | condition | wait_until | event | run_once

test "a wait with no time left gives up before another task has run" {
  sim.set_max_delay(0ms)
  timeout = each(0s, -1s)
  wait = each(Wait.all)
  held = Mutex.new("held")
  free = Mutex.new("free")
  condition = Condition.new("condition")
  event = Event.new("event")
  _guard = held.lock()
  event.run_once(
    () => tasks.cancel_when(
      () => {
        _ = tasks.sleep(0s)
        turns = Journal.lines().size
        match wait {
          :lock => expect held.lock(timeout) fails :timed_out
          :condition => expect condition.wait(free.lock(), timeout) fails :timed_out
          :wait_until =>
            expect condition.wait_until(free.lock(), timeout, () => false) fails :timed_out
          :event => expect event.wait(timeout) fails :timed_out
          :run_once => expect event.run_once(timeout, () => {}) fails :timed_out
        }

        expect Journal.lines().size == turns
      },
      () => while tasks.sleep(0s) is :woke { Journal.note("turn") },
    )
  )

  expect parking.sleeper_count() == 0 and free.try_lock() is not none
}

test "wait_until gives up at once if its test has used up the time" {
  sim.set_max_delay(0ms)
  mutex = Mutex.new("mutex")
  condition = Condition.new("condition")
  var turns = 0
  tasks.cancel_when(
    () => {
      expect condition.wait_until(mutex.lock(), 10us, () => {
        sim.block_core(20us)
        turns = Journal.lines().size
        false
      }) fails :timed_out

      expect Journal.lines().size == turns
    },
    () => while tasks.sleep(0s) is :woke { Journal.note("turn") },
  )
}

test "a wait with no time left still gets what needs no wait" {
  mutex = Mutex.new("mutex")
  event = Event.new("event")
  Condition.new("condition").wait_until(mutex.lock(0s), 0s, () => true).unlock()
  expect event.run_once(0s, () => {})
  expect event.wait(0s) succeeds
}

test "a canceled task is told so, even if it had no time to wait" {
  mutex = Mutex.new("mutex")
  _guard = mutex.lock()
  expect tasks.limit_waits(0s, () => mutex.lock(0s)) fails :canceled
}

test "a task that's past its deadline gets a free lock, and is told why it gets no other"
    with parking.Lot = parking.new_lot(forever) {
  (idle, held, freed) = (Mutex.new("idle"), Mutex.new("held"), Mutex.new("freed"))
  _guard = held.lock()
  freed.free()
  tasks.limit_waits(1ms, () => {
    pause(1s)
    expect idle.lock() succeeds
    expect held.lock() fails :canceled
    expect freed.lock() fails :freed
  })

  expect held.lock(1ms) fails :timed_out
  expect "{parking.Interrupted.canceled}" == "the wait was canceled"
  expect "{parking.Interrupted.timed_out}" == "the wait timed out"
}

import cores
import parking { Condition, Mutex }
import sim
import tasks
import ./helpers { Journal, Notes, listen, pause }

with parking.Lot = parking.new_lot(each(0s, 1ms, forever)), Journal = Notes {}

test "a notification isn't kept for a later waiter" {
  mutex = Mutex.new("mutex")
  condition = Condition.new("condition")
  expect not condition.notify_one() and condition.notify_all() == 0
  expect condition.wait(mutex.lock(), 1s) fails :timed_out
  expect mutex.try_lock() is not none
}

test "notify_one picks the oldest waiter, and notify_all the rest" {
  sim.set_max_delay(0ms)
  mutex = Mutex.new("mutex")
  condition = Condition.new("condition")
  tasks.each_index(4, n => {
    pause(n * 1ms)
    if n < 3 { return listen("{n}", mutex, condition) }
    expect condition.notify_one()
    pause(1s)
    Journal.note("broadcast to {condition.notify_all()}")
  })

  expect Journal.text() == "0 locked, broadcast to 2, 1 locked, 2 locked"
}

test "a waiter that's notified in time outwaits its timeout for the mutex" {
  sim.set_max_delay(0ms)
  mutex = Mutex.new("mutex")
  condition = Condition.new("condition")
  _ = tasks.all(
    () => listen("waiter", mutex, condition, 5ms),
    () => {
      pause(1ms)
      _guard = mutex.lock()
      condition.notify_one()
      pause(1s)
      Journal.note("unlocking")
    },
  )

  expect Journal.text() == "unlocking, waiter locked"
}

test "a notification that races with a timeout or a cancel reaches exactly one waiter" {
  sim.set_max_delay(0ms)
  mutex = Mutex.new("mutex")
  condition = Condition.new("condition")
  is_cancel = each(false, true)
  notify_at = each(4ms, 5ms)
  simulate(only: [], () => cores.each(3, core => match core {
    0 => if is_cancel {
      tasks.limit_waits(5ms, () => listen("first", mutex, condition))
    } else {
      listen("first", mutex, condition, 5ms)
    }
    1 => {
      pause(1ms)
      listen("second", mutex, condition, 1h)
    }
    else => {
      pause(notify_at)
      _guard = mutex.lock()
      expect condition.notify_one()
      pause(5ms - notify_at)
    }
  }))

  expect Journal.lines().count(line => line.ends_with("locked")) == 1
  expect mutex.try_lock() is not none
}

test "a waiter that's stopped by a panic passes its notification on" {
  sim.set_max_delay(0ms)
  sim.allow_panics(1)
  mutex = Mutex.new("mutex")
  condition = Condition.new("condition")
  tasks.each_index(3, n => {
    pause(n * 1ms)
    match n {
      0 => tasks.isolated(() => {
        _ = tasks.all(
          () => listen("first", mutex, condition),
          () => {
            pause(5ms)
            panic("a bug beside the waiter")
          },
        )
      }) catch _ {}
      1 => listen("second", mutex, condition)
      else => {
        _guard = mutex.lock()
        condition.notify_one()
        pause(1s)
      }
    }
  })

  expect Journal.text() == "second locked"
}

test "wait_until's timeout covers all of its waits" {
  sim.set_max_delay(0ms)
  mutex = Mutex.new("mutex")
  condition = Condition.new("condition")
  start = Clock.monotonic()
  tasks.cancel_when(
    () => {
      expect condition.wait_until(mutex.lock(), 10ms, () => false) fails :timed_out
    },
    () => {
      while tasks.sleep(3ms) is :woke { condition.notify_all() }
    },
  )

  expect Clock.monotonic() - start == 10ms
}

test "a producer and two consumers pass on every item once" {
  mutex = Mutex.new("mutex")
  changed = Condition.new("changed")
  simulate(only: [], () => cores.each(3, core => {
    for _ in 0..if core == 0 { 4 } else { 2 } {
      // The shelf has room for one item, so it's empty after an even number of notes.
      _guard =
        changed.wait_until(mutex.lock(), () => (Journal.lines().size % 2 == 0) == (core == 0))
      Journal.note(if core == 0 { "put" } else { "get" })
      changed.notify_all()
    }
  }))

  expect Journal.text() == "put, get, put, get, put, get, put, get"
}

test "a condition takes one mutex at a time" {
  sim.set_max_delay(0ms)
  sim.allow_panics(1)
  first = Mutex.new("first")
  second = Mutex.new("second")
  condition = Condition.new("condition")
  _ = tasks.all(
    () => listen("first", first, condition, 1s),
    () => {
      pause(1ms)
      expect tasks.isolated(() => listen("early", second, condition)) fails tasks.StopReport { .. }
    },
  )

  listen("second", second, condition, 1s)
  expect Journal.text() == "first timed_out, second timed_out"
}

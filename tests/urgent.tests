// Who gets a lock next when some of its callers are urgent. test/threads.sh has a crowd of them.

import cores
import parking { Condition, Guard, Mutex }
import sim
import tasks
import ./helpers { Journal, Notes, expect_panic, pause }

with parking.Lot = parking.new_lot(forever), Journal = Notes {}

// U, V and W are urgent, and other callers are ordinary.
fn lock_as(name: Str, mutex: Mutex, timeout: Duration = forever) -> Guard {
  if "UVW".contains(name) { mutex.lock_urgently(timeout) } else { mutex.lock(timeout) }
}

// Notes the caller's name while it has the lock, or else why it failed.
fn visit(name: Str, mutex: Mutex, timeout: Duration = forever) {
  _guard = lock_as(name, mutex, timeout) catch e { return Journal.note("{name} {e.name}") }
  Journal.note(name)
}

// Holds the mutex while a caller comes for each letter of `names`, one every millisecond. A
// millisecond after the last, it runs `work` and unlocks, or with `unlocks_first` the other way
// round.
fn hold_for(
  names: Str,
  mutex: Mutex,
  unlocks_first: Bool = false,
  call: concurrent fn(Str),
  work: concurrent fn(),
) {
  sim.set_max_delay(0ms)
  tasks.each_index(names.size + 1, n => {
    pause(n * 1ms)
    if n > 0 { return call(names[n - 1..n]) }
    var guard: Guard? = mutex.lock()
    pause((names.size + 1) * 1ms)
    if unlocks_first { _ = guard.take() }
    work()
  })
}

test "an urgent caller takes a free lock at once, and that isn't a wait" {
  mutex = Mutex.new("mutex")
  guard = mutex.lock_urgently()
  expect mutex.try_lock() is none
  guard.unlock()
  expect mutex.try_lock() is not none
  expect parking.hottest(1).is_empty()
}

test "urgent sleepers get the lock first, and each sort keeps its order" {
  mutex = Mutex.new("mutex")
  hold_for("ABUCV", mutex, name => visit(name, mutex), () => expect parking.sleeper_count() == 5)
  expect Journal.text() == "U, V, A, B, C"
  expect parking.hottest(1).map(each => "{each}") == ["mutex mutex[0]: 5 waits, 15ms queued"]
}

test "urgent sleepers that time out or are canceled leave the others in order" {
  mutex = Mutex.new("mutex")
  hold_for(
    "AUVW",
    mutex,
    name => match name {
      "U" => visit(name, mutex, 10ms)
      "V" => tasks.cancel_when(() => pause(20ms), () => visit(name, mutex))
      else => visit(name, mutex)
    },
    () => {
      pause(1s)
      start = Clock.monotonic()
      expect mutex.lock_urgently(0s) fails :timed_out
      expect Clock.monotonic() == start and parking.sleeper_count() == 2
    },
  )

  expect Journal.text() == "U timed_out, V canceled, W, A"
}

test "a condition's waiter is an ordinary sleeper, however it took the lock" {
  sim.set_max_delay(0ms)
  mutex = Mutex.new("mutex")
  condition = Condition.new("condition")
  tasks.each_index(5, n => {
    pause(n * 10ms)
    name = "AU BV"[n..n + 1]
    if n < 2 {
      _guard = condition.wait(lock_as(name, mutex))
      return Journal.note(name)
    }

    if n > 2 { return visit(name, mutex) }

    // The broadcast comes between B and V.
    _guard = mutex.lock()
    pause(15ms)
    expect condition.notify_all() == 2
    pause(1s)
  })

  expect Journal.text() == "V, B, A, U"
}

test "a notified waiter that's overtaken and then canceled passes that on to a later waiter" {
  sim.set_max_delay(0ms)
  mutex = Mutex.new("mutex")
  condition = Condition.new("condition")
  tasks.each_index(4, n => {
    pause(n * 1ms)
    match n {
      0 => tasks.cancel_when(
        () => pause(1s),
        () => {
          expect condition.wait(mutex.lock()) fails :canceled
          Journal.note("A canceled")
        },
      )
      1 => {
        _guard = mutex.lock()
        pause(10ms)
        expect condition.notify_one()
      }
      2 => {
        guard = mutex.lock_urgently()
        Journal.note("U waits")
        _guard = condition.wait(guard)
        Journal.note("U locked")
      }
      else => {
        _guard = mutex.lock_urgently()
        Journal.note("V locked")
        pause(2s)
        Journal.note("V unlocks")
      }
    }
  })

  expect Journal.text() == "U waits, V locked, A canceled, V unlocks, U locked"
}

// A is notified after 100 ms, U comes 2 ms later, and the unlock is `time` after the notification.
fn order_after_notification(time: Duration) -> Text {
  sim.set_max_delay(0ms)
  with parking.Lot = parking.new_lot(40ms), Journal = Notes {} {
    mutex = Mutex.new("mutex")
    condition = Condition.new("condition")
    tasks.each_index(3, n => match n {
      0 => {
        _guard = condition.wait(mutex.lock())
        Journal.note("A")
      }
      1 => {
        pause(100ms)
        _guard = mutex.lock()
        expect condition.notify_one()
        pause(time)
      }
      else => {
        pause(102ms)
        visit("U", mutex)
      }
    })

    Journal.text()
  }
}

test order_after_notification {
  10ms => "U, A"
  60ms => "A, U"
}

test "freeing a mutex fails both sorts of sleeper, and later urgent callers" {
  mutex = Mutex.new("mutex")
  hold_for("AU", mutex, name => visit(name, mutex), () => expect mutex.free())
  expect Journal.lines().sorted() == ["A freed", "U freed"]
  expect mutex.lock_urgently() fails :freed
  expect parking.sleeper_count() == 0
}

test "an urgent caller with another lot's mutex panics, and the program goes on" {
  stranger = with parking.Lot = parking.new_lot(forever) { Mutex.new("stranger") }
  mutex = Mutex.new("mutex")
  expect_panic("an object was used outside the parking lot that it was made in", () => {
    _guard = stranger.lock_urgently() catch _ { return }
  })

  expect mutex.try_lock() is not none
}

// At the unlock, A has waited for 5 ms, B for 4, U for 3, C for 2 and V for 1.
fn order_with(patience: Duration) -> Text {
  with parking.Lot = parking.new_lot(patience), Journal = Notes {} {
    mutex = Mutex.new("mutex")
    hold_for("ABUCV", mutex, name => visit(name, mutex), () => {})
    Journal.text()
  }
}

test order_with {
  5001us => "U, V, A, B, C"
  5ms    => "A, U, V, B, C"
  4ms    => "A, B, U, V, C"
  3ms    => "A, B, U, V, C"
  2ms    => "A, B, U, C, V"
  0s     => "A, B, U, C, V"
}

test "a stream of urgent callers can't starve an ordinary sleeper"
    with parking.Lot = parking.new_lot(10ms) {
  sim.set_max_delay(0ms)
  mutex = Mutex.new("mutex")
  tasks.each_index(7, n => {
    pause(n * 1ms)
    name = "UAVVVVV"[n..n + 1]
    _guard = lock_as(name, mutex)
    Journal.note(name)
    pause(4ms)
  })

  // The unlocks at 4 ms and 8 ms are too early for a handoff, and the one at 12 ms isn't.
  expect Journal.text() == "U, V, V, A, V, V, V"
}

test "an unlock hands the lock to an urgent sleeper, so the holder can't take it again" {
  mutex = Mutex.new("mutex")
  sleepers = each("AU", "A")
  hold_for(
    sleepers,
    mutex,
    unlocks_first: true,
    name => visit(name, mutex),
    () => expect (mutex.try_lock() is none) == (sleepers == "AU"),
  )
  expect Journal.text() == if sleepers == "AU" { "U, A" } else { "A" }
}

test "a lock that was handed to an urgent sleeper stands if the mutex is then freed" {
  mutex = Mutex.new("mutex")
  hold_for("AU", mutex, unlocks_first: true, name => visit(name, mutex), () => expect mutex.free())
  expect Journal.lines().sorted() == ["A freed", "U"]
}

test "an urgent caller gets a busy row at the next unlock" {
  sim.set_max_delay(0ms)
  row = Mutex.new("row")
  tasks.cancel_when(
    () => for _ in 0..20 {
      pause(2500us)
      start = Clock.monotonic()
      row.lock_urgently(500ms).unlock()
      expect Clock.monotonic() - start <= 1ms
    },
    () => tasks.each_index(
      30,
      _ => while not tasks.is_canceled() {
        _guard = row.lock() catch _ { return }
        pause(1ms)
      },
    ),
  )
}

fn order_after(time: Duration) -> Text {
  with parking.Lot = parking.new_lot(40ms), Journal = Notes {} {
    mutex = Mutex.new("mutex")
    hold_for("AU", mutex, name => visit(name, mutex), () => pause(time))
    Journal.text()
  }
}

test order_after {
  10ms => "U, A"
  60ms => "A, U"
}

test "a newcomer of either sort may slip ahead of an ordinary sleeper, but not an urgent one" {
  sim.set_max_delay(0ms)
  mutex = Mutex.new("mutex")
  (newcomer, sleeper) = (each("A", "U"), each("B", "V"))
  tasks.each_index(2, n => {
    pause(n * 1ms)
    if n == 1 { return visit(sleeper, mutex) }
    guard = mutex.lock()
    pause(1s)
    guard.unlock()
    visit(newcomer, mutex, 0s)
  })

  expect Journal.text() == if sleeper == "B" { "{newcomer}, B" } else { "{newcomer} timed_out, V" }
}

test "an ordinary sleeper that's woken and beaten to the lock is behind an urgent one again" {
  sim.set_max_delay(0ms)
  mutex = Mutex.new("mutex")
  tasks.each_index(3, n => {
    pause(n * 10ms)
    if n > 0 { return visit(" AU"[n..n + 1], mutex) }
    for _ in 0..2 {
      _guard = mutex.lock()
      pause(15ms)
    }
  })

  expect Journal.text() == "U, A"
}

test "a wakeup that races with an urgent sleeper's timeout or cancel isn't lost"
    with parking.Lot = parking.new_lot(each(0s, 4ms, forever)) {
  sim.set_max_delay(0ms)
  mutex = Mutex.new("mutex")
  is_cancel = each(false, true)
  simulate(only: [], () => cores.each(4, core => {
    pause(core * 1ms)
    match core {
      0 => {
        _guard = mutex.lock()
        pause(5ms)
      }
      1 => visit("A", mutex)

      // This one's time runs out at the very moment of the first unlock.
      2 => if is_cancel {
        tasks.limit_waits(3ms, () => visit("U", mutex))
      } else {
        visit("U", mutex, 3ms)
      }
      else => visit("V", mutex)
    }
  }))

  expect Journal.lines().has("A") and Journal.lines().has("V")
  expect mutex.try_lock() is not none and parking.sleeper_count() == 0
}

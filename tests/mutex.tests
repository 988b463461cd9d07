import cores
import parking { Events, Mutex, Mutexes }
import sim
import tasks
import ./helpers { Journal, Notes, pause }

with parking.Lot = parking.new_lot(), Journal = Notes {}

test "a mutex is held until its guard is dropped" {
  mutex = Mutex.new("mutex")
  guard = try mutex.try_lock()
  expect mutex.try_lock() is none
  guard.unlock()
  expect mutex.try_lock() is not none
  expect mutex.try_lock() is not none
}

test "every mutex of every group has its own byte" {
  var guards = List<parking.Guard>()
  groups = [0, 1, 126, 127, 128, 1, 1000].map(size => Mutexes.new("group", size))
  for group in groups {
    for index in 0..group.size() { guards.push(try group.at(index).try_lock()) }
  }

  for group in groups {
    for index in 0..group.size() { expect group.at(index).try_lock() is none }
  }
}

// Holds the lock for a while. Any other holder's note would come between the two here.
fn visit(mutex: Mutex, name: Str, stay: Duration, timeout: Duration = forever) {
  guard = mutex.lock(timeout)
  Journal.note("{name} in")
  pause(stay)
  Journal.note("{name} out")
  guard.unlock()
}

fn has_one_visitor_at_a_time() -> Bool {
  Journal.lines().chunks(2).all(pair => pair == [pair[0], pair[0].replace(" in", " out")])
}

test "sleepers get the lock in the order that they came" {
  sim.set_max_delay(0ms)
  mutex = Mutex.new("mutex")
  tasks.each_index(3, n => {
    pause(n * 1ms)
    visit(mutex, "{n}", 1s)
  })

  expect Journal.text() == "0 in, 0 out, 1 in, 1 out, 2 in, 2 out"
}

test "a wait ends at its timeout, or when its task is out of time" {
  sim.set_max_delay(0ms)
  mutex = Mutex.new("mutex")
  guard = mutex.lock()
  start = Clock.monotonic()
  expect mutex.lock(5s) fails :timed_out
  expect mutex.lock(0s) fails :timed_out
  expect Clock.monotonic() - start == 5s
  expect tasks.limit_waits(1s, () => mutex.lock(5s)) fails :canceled
  guard.unlock()
  expect mutex.try_lock() is not none
}

test "threads on several cores hold the lock one at a time, and all get it"
    with parking.Lot = parking.new_lot(each(0s, 1ms, forever)) {
  mutex = Mutex.new("mutex")
  simulate(only: [], () => cores.each(3, core => {
    for _ in 0..2 { visit(mutex, "{core}", core * 1ms) }
  }))

  expect Journal.lines().size == 12 and has_one_visitor_at_a_time()
}

test "a wakeup or a handoff that races with a timeout or a cancel isn't lost"
    with parking.Lot = parking.new_lot(each(0s, forever)) {
  sim.set_max_delay(0ms)
  mutex = Mutex.new("mutex")
  is_cancel = each(false, true)
  simulate(only: [], () => cores.each(3, core => {
    pause(core * 1ms)
    if core != 1 { return visit(mutex, "{core}", 5ms) }

    // This one's time runs out at the very moment of the first unlock.
    _ = (if is_cancel {
      tasks.limit_waits(4ms, () => visit(mutex, "1", 5ms))
    } else {
      visit(mutex, "1", 5ms, timeout: 4ms)
    }) catch _ {}
  }))

  expect Journal.lines().has("2 in") and has_one_visitor_at_a_time()
  expect mutex.try_lock() is not none
}

test "a panic releases the lock" {
  sim.allow_panics(1)
  mutex = Mutex.new("mutex")
  expect tasks.isolated(() => {
    _guard = mutex.lock()
    panic("a bug in the holder")
  }) fails tasks.StopReport { .. }

  expect mutex.try_lock() is not none
}

test "a sleeper that's stopped by a panic doesn't hold up the next"
    with parking.Lot = parking.new_lot(each(0s, forever)) {
  sim.set_max_delay(0ms)
  sim.allow_panics(1)
  mutex = Mutex.new("mutex")
  stop_at = each(3ms, 5ms)
  simulate(only: [], () => tasks.each_index(3, n => {
    pause(n * 1ms)
    if n != 1 { return visit(mutex, "{n}", 5ms) }
    tasks.isolated(() => {
      _ = tasks.all(
        () => mutex.lock().unlock(),
        () => {
          pause(stop_at - 1ms)
          panic("a bug beside the sleeper")
        },
      )
    }) catch _ {}
  }))

  expect Journal.lines().has("2 in") and mutex.try_lock() is not none
}

test "the columns of a table don't overlap, in whatever order they're made" {
  size = each(4095, 4096, 127 * 40)
  _ = Mutexes.new("offset", each(0, 1, 126))
  first = Events.new("first", size)
  second = Mutexes.new("second", size)
  third = Events.new("third", size)
  fourth = Mutexes.new("fourth", size)
  ends = [0, 1, size - 2, size - 1]
  var guards = List<parking.Guard>()
  for index in ends {
    guards.push(try second.at(index).try_lock())
    guards.push(try fourth.at(index).try_lock())
  }

  for index in ends {
    expect first.at(index).run_once(0s, () => {}) and third.at(index).run_once(0s, () => {})
  }

  for index in ends {
    expect third.at(index).wait(0s) succeeds
    expect second.at(index).lock(0s) fails :timed_out
  }

  expect parking.hottest(9).map(each => "{each.name} {each.index}")
    == ends.map(index => "second {index}")
}

import sim

with Lot = new_lot(each(0s, forever))

// A sleeper resumes once each time that it's woken.
test "a broadcast wakes nobody until the mutex is free, and then one sleeper at a time" {
  sim.set_max_delay(0ms)
  mutex = Mutex.new("mutex")
  condition = Condition.new("condition")
  tasks.each_index(21, n => {
    if n < 20 {
      _guard = condition.wait(mutex.lock())
      _ = tasks.sleep(1s)
      return
    }

    _ = tasks.sleep(1s)
    guard = mutex.lock()
    expect condition.notify_all() == 20
    _ = tasks.sleep(1s)
    expect Lot.resume.calls.size == 0
    guard.unlock()
    _ = tasks.sleep(500ms)
    expect Lot.resume.calls.size == 1
  })

  expect Lot.resume.calls.size == 20
}

test "a million mutexes take a byte each" {
  bytes = sim.bytes_allocated(() => { _ = Mutexes.new("many", 1_000_000) })

  // The test runner allocates a little to follow each call of the lot.
  expect 1_000_000 <= bytes <= 1_100_000
}

import parking { Mutex }
import sim
import tasks
import ./helpers { Journal, Notes, pause }

with Journal = Notes {}

// Unlocks after a sleeper has waited for `waited`, and returns whether a newcomer can then get in
// before the sleeper has run.
fn can_slip_ahead(patience: Duration, waited: Duration) -> Bool {
  sim.set_max_delay(0ms)
  with parking.Lot = parking.new_lot(patience) {
    mutex = Mutex.new("mutex")
    (has_slipped, _) = tasks.all(
      () => {
        guard = mutex.lock()
        pause(1s + waited)
        guard.unlock()
        mutex.try_lock() is not none
      },
      () => {
        pause(1s)
        mutex.lock().unlock()
      },
    )

    has_slipped
  }
}

test can_slip_ahead {
  1001us, 1ms   => true
  1ms, 1ms      => false
  1ms, 2s       => false
  0s, 1ms       => false
  forever, 100h => true
}

test "no newcomer gets in once a sleeper that was woken has run out of patience"
    with parking.Lot = parking.new_lot(10ms) {
  sim.set_max_delay(0ms)
  mutex = Mutex.new("mutex")
  _ = tasks.all(
    () => {
      guard = mutex.lock()
      pause(5ms)
      guard.unlock()

      // The sleeper can't run while its core is busy.
      sim.block_core(20ms)
      expect mutex.try_lock() is none
    },
    () => {
      pause(1ms)
      mutex.lock().unlock()
    },
  )
}

test "a thread that keeps retaking the lock can't starve a sleeper, or send it to the back"
    with parking.Lot = parking.new_lot(10ms) {
  sim.set_max_delay(0ms)
  mutex = Mutex.new("mutex")
  tasks.each_index(3, n => {
    pause(n * 1ms)
    for _ in 0..if n == 0 { 5 } else { 1 } {
      guard = mutex.lock()
      Journal.note("{n}")
      if n == 0 { pause(4ms) }
      guard.unlock()
    }
  })

  // The unlocks at 4 ms and 8 ms are too early for a handoff, and the one at 12 ms isn't.
  expect Journal.text() == "0, 0, 0, 1, 2, 0, 0"
}

test "a sleeper that's woken and beaten to the lock still gives up on time"
    with parking.Lot = parking.new_lot(forever) {
  sim.set_max_delay(0ms)
  mutex = Mutex.new("mutex")
  _ = tasks.all(
    () => for _ in 0..10 {
      _guard = mutex.lock()
      pause(3ms)
    },
    () => {
      pause(1ms)
      start = Clock.monotonic()
      expect mutex.lock(10ms) fails :timed_out
      expect Clock.monotonic() - start == 10ms
    },
  )
}

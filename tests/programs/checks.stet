// What the test programs share.

import parking { Mutex }
import runtime
import tasks

pub fn insist(holds: Bool, rule: Str) {
  if not holds { panic("broken: {rule}") }
}

// The runtime's figure is from a sample that may be 10 ms old.
pub fn memory_in_use() -> Int { memory_after(100ms) }

// The runtime may keep a few megabytes of free blocks for a second or two. This leaves those out.
pub fn memory_at_rest() -> Int { memory_after(3s) }

fn memory_after(time: Duration) -> Int {
  _ = tasks.sleep(time)
  runtime.read(:memory) else panic("a native program knows its memory")
}

// Has a mutex that nobody holds count one wait.
pub fn wait_once(mutex: Mutex) {
  _guard = mutex.try_lock() else panic("nobody else has the mutex")
  _second = mutex.lock(0s) catch e { return insist(e is :timed_out, "the wait times out") }
  panic("a mutex was given to a second holder")
}

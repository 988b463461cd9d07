// Stops jobs at every step that they take, as a limit or another task's panic may.

import cores
import parking { Event }
import tasks
import ./helpers { Journal, Notes, pause }

with parking.Lot = parking.new_lot(each(0s, forever)), Journal = Notes {}

data Broken {}

// Inside `simulate`, a job may be stopped at any of its calls of a port.
fn run_job(job: concurrent fn() fails parking.Interrupted | Broken) {
  tasks.isolated(job) catch _ {}
}

test "an event is set exactly if one initializer has returned, wherever its callers are stopped" {
  event = Event.new("event")
  callers = each(1, 3)
  does_first_fail = each(false, true)
  simulate(only: [:task_panic], () => cores.each(callers, core => run_job(() => {
    event.run_once(() => {
      pause(1ms)
      if does_first_fail and core == 0 { fail Broken {} }
      Journal.note("paid")
    })
  })))

  expect Journal.lines().size == Int(event.is_set())

  // Nor has a stopped caller kept the turn.
  event.run_once(0s, () => Journal.note("paid"))
  expect Journal.text() == "paid" and parking.sleeper_count() == 0
}

import sim
import tasks

fn new_unit() -> UnitId { tasks.isolated(() => tasks.current_unit()) }

test "nobody keeps watch unless the same lock is busy, and is shared between threads" {
  sim.set_max_delay(0ms)
  unit = new_unit()
  start = Clock.monotonic()
  var lookouts = Lookouts.new()
  expect not lookouts.post(unit, 7, start)
  lookouts.note_wakeup(7, start, is_crossing: false)
  expect not lookouts.post(unit, 7, start)
  lookouts.note_wakeup(7, start, is_crossing: true)
  expect not lookouts.post(unit, 8, start) and not lookouts.post(unit, 7, start + 1ms)
  lookouts.note_wakeup(7, start + 1ms, is_crossing: false)
  expect lookouts.post(unit, 7, start + 1ms)
  lookouts.relieve(unit)
  lookouts.note_wakeup(7, start + 1s, is_crossing: false)
  expect not lookouts.post(unit, 7, start + 1s)
}

test "a unit has one lookout at a time, and a crowd of units has only a few" {
  units = List.filled_by(100, _ => new_unit())
  now = Clock.monotonic()
  var lookouts = Lookouts.new()
  lookouts.note_wakeup(7, now, is_crossing: true)
  expect lookouts.post(units[0], 7, now) and not lookouts.post(units[0], 7, now)
  expect units.count(unit => lookouts.post(unit, 7, now)) == 7
  lookouts.relieve(units[0])
  expect lookouts.post(units[99], 7, now)
}

test "lookouts rest for a while after a lock has gone quiet during a watch" {
  unit = new_unit()
  start = Clock.monotonic()
  var lookouts = Lookouts.new()
  lookouts.note_wakeup(7, start, is_crossing: true)
  expect lookouts.post(unit, 7, start)
  lookouts.end_watch(unit, 7, start + 10us)
  expect lookouts.post(unit, 7, start + 10us)
  lookouts.end_watch(unit, 7, start + 100us)
  lookouts.note_wakeup(7, start + 200us, is_crossing: true)
  expect not lookouts.post(unit, 7, start + 200us)
  lookouts.note_wakeup(7, start + 2ms, is_crossing: true)
  expect lookouts.post(unit, 7, start + 2ms)
}

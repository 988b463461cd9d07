import sim

with Lot = new_lot(each(0s, forever))

// A sleeper resumes once each time that it's woken.
test "a broadcast wakes nobody until the mutex is free, and then one sleeper at a time" {
  sim.set_max_delay(0ms)
  mutex = Mutex.new("mutex")
  condition = Condition.new("condition")
  tasks.each_index(21, n => {
    if n < 20 {
      _guard = condition.wait(mutex.lock())
      _ = tasks.sleep(1s)
      return
    }

    _ = tasks.sleep(1s)
    guard = mutex.lock()
    expect condition.notify_all() == 20
    _ = tasks.sleep(1s)
    expect Lot.resume.calls.size == 0
    guard.unlock()
    _ = tasks.sleep(500ms)
    expect Lot.resume.calls.size == 1
  })

  expect Lot.resume.calls.size == 20
}

test "a million mutexes take a byte each" {
  bytes = sim.bytes_allocated(() => { _ = Mutexes.new("many", 1_000_000) })

  // The test runner allocates a little to follow each call of the lot.
  expect 1_000_000 <= bytes <= 1_100_000
}

test "4,096 mutexes and then 4,096 events take 8,192 bytes, and each has its own"
    with Lot = new_lot(max_objects: 8192) {
  sim.set_max_delay(0ms)
  mutexes = Mutexes.new("mutexes", 4096)
  events = Events.new("events", 4096)
  var addresses = List.filled_by(4096, n => mutexes.at(n).address)
  addresses.append(List.filled_by(4096, n => events.at(n).address))
  expect addresses.sorted() == List.filled_by(8192, n => Int(n))
  expect Lot.add_bytes.calls.all(call => call.args.address < 8192)

  for n in [0, 4095] { expect events.at(n).wait(0s) fails :timed_out }
  expect hottest(9).map(each => "{each}")
    == ["event events[0]: 1 wait", "event events[4095]: 1 wait"]

  guards = List.filled_by(4096, n => mutexes.at(n).try_lock())
  for n, guard in guards { expect guard is not none and events.at(n).set() }
}

test "groups leave no gaps, and are only shifted if they're large and line up with the one before" {
  size = each(0, 1, 128, 4095, 4096, 127 * 40, 127 * 40 + 1)
  kind = each(Kind.all)
  extra = each(0, 1)
  before = reserve(:mutex, "before", size)
  after = reserve(kind, "after", size + extra)
  expect after.first == before.first + size
  if size >= 4096 and extra == 0 and kind is not :mutex {
    expect after.shift <= 126 and (size + after.shift) % 127 == 0
  } else {
    expect after.shift == 0
  }
}

test "a report names the objects of shifted groups, and ties go to the one that was made first" {
  sim.set_max_delay(0ms)
  size = each(4096, 127 * 40 + 1)
  events = Events.new("events", size)
  mutexes = Mutexes.new("mutexes", size)
  conditions = Conditions.new("conditions", size)
  indexes = [0, 1] + List.filled_by(128, n => size - 128 + n)
  for index in indexes.reversed() {
    guard = mutexes.at(index).lock()
    expect events.at(index).wait(0s) fails :timed_out
    expect mutexes.at(index).lock(0s) fails :timed_out
    expect conditions.at(index).wait(guard, 0s) fails :timed_out
  }

  names: List<Text> = ["events", "mutexes", "conditions"]
  expect hottest(1000).map(each => "{each.name} {each.index}")
    == names.flat_map(name => indexes.map(index => "{name} {index}"))
}

// Returns the guard of a mutex that has just gone from another unit of work to this one, as it
// would between real threads. Simulated threads are all one unit, so they never have lookouts.
fn lock_after_crossing(mutex: Mutex) -> Guard {
  (guard, _) = tasks.all(
    () => {
      _ = tasks.sleep(1ms)
      mutex.lock()
    },
    () => tasks.isolated(() => {
      _guard = mutex.lock()
      _ = tasks.sleep(2ms)
    }),
  )

  guard
}

fn was_lookout() -> Bool {
  Lot.lock_or_queue.calls.last()?.result is some(some(seat)) and seat.is_lookout
}

test "a lookout gives up at its timeout or its deadline, even on a busy thread" {
  sim.set_max_delay(0ms)
  mutex = Mutex.new("mutex")
  _guard = lock_after_crossing(mutex)
  is_busy = each(false, true)
  is_deadline = each(false, true)
  start = Clock.monotonic()
  tasks.cancel_when(
    () => if is_deadline {
      expect tasks.limit_waits(5ms, () => mutex.lock()) fails :canceled
    } else {
      expect mutex.lock(5ms) fails :timed_out
    },
    () => while is_busy and tasks.sleep(0s) is :woke or tasks.sleep(1h) is :woke {
      sim.block_core(1ms)
    },
  )

  expect was_lookout() and sleeper_count() == 0
  expect 5ms <= Clock.monotonic() - start <= if is_busy { 7ms } else { 5ms }
}

test "a lookout that's canceled leaves without another look, or another watch" {
  sim.set_max_delay(0ms)
  mutex = Mutex.new("mutex")
  _guard = lock_after_crossing(mutex)
  looks = Lot.resume.calls.size
  timeout = each(1s, forever)
  tasks.cancel_when(
    () => expect mutex.lock(timeout) fails :canceled,
    () => for _ in 0..each(0, 5) { _ = tasks.sleep(0s) },
  )

  expect was_lookout() and sleeper_count() == 0
  expect Lot.resume.calls.size == looks
}

test "a lookout gets the lock as soon as it's free, during its watch or after it" {
  sim.set_max_delay(0ms)
  mutex = Mutex.new("mutex")
  ready = Notify.new()
  yields = each(0, 1, 499, 500, 501, 1100)
  _ = tasks.all(
    () => {
      guard = lock_after_crossing(mutex)
      ready.wake_all()
      for _ in 0..=yields { _ = tasks.sleep(0s) }
      expect was_lookout()
      guard.unlock()
      for _ in 0..2 { _ = tasks.sleep(0s) }
      expect sleeper_count() == 0
    },
    () => {
      _ = ready.wait()
      mutex.lock().unlock()
    },
  )
}

test "a row's mutex and event share a stripe, and the event knows where the mutex is" {
  _ = Mutex.new("offset")

  // With these, the first of the two groups is shifted too.
  if each(false, true) { _ = Conditions.new("conditions", 5000) }
  (locks, events) = if each(false, true) {
    (Mutexes.new("locks", 5000), Events.new("events", 5000))
  } else {
    made_first = Events.new("events", 5000)
    (Mutexes.new("locks", 5000), made_first)
  }

  // Only the rows that wrap round miss out.
  row = each(0, 4999 - 126)
  expect events.at(row).address + events.at(row).to_mutex * stripe_count == locks.at(row).address
  expect events.at(row).address % stripe_count == locks.at(row).address % stripe_count
}

test "a watch doesn't make the caller's work count as cut short" {
  sim.set_max_delay(0ms)
  mutex = Mutex.new("mutex")
  ready = Notify.new()
  _ = tasks.all(
    () => {
      _guard = lock_after_crossing(mutex)
      ready.wake_all()
      for _ in 0..5 { _ = tasks.sleep(0s) }
    },
    () => {
      _ = ready.wait()
      expect tasks.within(1h, () => mutex.lock(each(1s, forever)).unlock()) is :whole(_)
      expect was_lookout() and not tasks.is_canceled()
    },
  )
}

type NextFree = new_group | empty_group | same_group | gone_object

test "a stopped free leaves its packing to the next free of any sort" {
  gone = Event.new("gone")
  gone.free()
  large = Events.new("large", 300_000)
  stop = each("Lot.free, 1", "Lot.free, 127", "Lot.pack, 1", "Lot.pack, 127")
  simulate(replay: "task_panic({stop})", () => {
    _ = tasks.isolated(() => large.free()) catch _ { true }
  })

  expect Lot.pack.calls.count(call => call.result is not none) < stripe_count
  match each(NextFree.all) {
    :new_group => Event.new("small").free()
    :empty_group => Events.new("empty", 0).free()
    :same_group => large.free()
    :gone_object => gone.free()
  }

  expect Set.of(Lot.pack.calls.map(call => call.args._stripe % stripe_count)).size == stripe_count
  expect Lot.last_stopped_free(directory) is none
    and Lot.group_numbered(directory, large.span.number) is none
}

// Runs the package on real threads, at full size. A lost wakeup shows as a trial that runs out of
// time, and a second holder as a number that was changed behind a holder's back.
import cores
import parking { Condition, Event, Events, Mutex, Mutexes }
import random
import tasks
import ./checks { insist }

// This is more than most machines have cores, so threads are also preempted at awkward moments.
const thread_count = 8

// Each call is one step, so only a mutex makes a `get` and a `set` belong together.
locked port Cells = Numbers { get, set, add, raise, sum }

type Cell =
  // The number that one of a trial's mutexes protects.
  | under_mutex(Int)
  | locks_taken
  | clashes
  | items_on_shelf
  | items_taken
  | sleepers_arrived
  | sleepers_woken
  | initializers_run
  | waits_begun
  // Counts the groups whose `free` has returned.
  | freed_groups
  | first_frees

type Numbers { values: Map<Cell, Int> = Map() }

fn Numbers.get(self, cell: Cell) -> Int { @values.get(cell) else 0 }

fn Numbers.set(edit self, cell: Cell, value: Int) { @values[cell] = value }

fn Numbers.add(edit self, cell: Cell, amount: Int) { @values.get_or_insert(cell, 0) += amount }

fn Numbers.raise(edit self, cell: Cell, value: Int) { @values[cell] = max(@get(cell), value) }

// Adds up the mutexes' own cells.
fn Numbers.sum(self) -> Int {
  @values.filter((cell, _) => cell is :under_mutex(_)).values().sum()
}

// Runs `work` in four tasks on each thread, and gives each its own number.
fn crowd(work: concurrent fn(Int) fails parking.Interrupted) {
  cores.each(thread_count, thread => tasks.each_index(4, task => work(thread * 4 + task)))
}

fn short_time(edit rng: random.Rng) -> Duration { rng.below(100) * 1us }

fn locks_with_timeouts() {
  mutexes = Mutexes.new("cells", 3)
  crowd(worker => {
    var rng = random.new(u64(worker)), successes = 0
    for _ in 0..2000 {
      cell = rng.below(3)
      timeout = if worker % 2 == 0 { forever } else { short_time(edit rng) }
      _guard = mutexes.at(cell).lock(timeout) catch :timed_out { continue }
      seen = Cells.get(:under_mutex(cell))
      if rng.below(16) == 0 { _ = tasks.sleep(0s) }
      Cells.set(:under_mutex(cell), seen + 1)
      successes += 1
    }

    Cells.add(:locks_taken, successes)
  })

  insist(Cells.sum() == Cells.get(:locks_taken), "one holder at a time")
}

// Four threads lock urgently about one time in four, and two of them have short timeouts.
fn urgent_locks() {
  mutexes = Mutexes.new("cells", 3)
  cores.each(4, thread => {
    var rng = random.new(u64(thread)), successes = 0
    for _ in 0..100_000 {
      cell = rng.below(3)
      timeout = if thread % 2 == 0 { forever } else { short_time(edit rng) }
      _guard = lock(mutexes.at(cell), rng.below(4) == 0, timeout) catch :timed_out { continue }
      Cells.set(:under_mutex(cell), Cells.get(:under_mutex(cell)) + 1)
      successes += 1
    }

    Cells.add(:locks_taken, successes)
  })

  insist(Cells.get(:locks_taken) >= 200_000, "a caller with no timeout gets its lock")
  insist(Cells.sum() == Cells.get(:locks_taken), "no addition is lost")
}

fn lock(mutex: Mutex, is_urgent: Bool, timeout: Duration = forever) -> parking.Guard {
  if is_urgent { mutex.lock_urgently(timeout) } else { mutex.lock(timeout) }
}

// Callers queue for a held mutex, ordinary and urgent by turns. This needs a patience of `forever`.
fn an_urgent_crowd() {
  callers = 40_000
  start = Clock.monotonic()
  mutex = Mutex.new("row")
  var guard = mutex.try_lock()
  _ = tasks.all(
    () => {
      await_sleepers(callers)
      _ = guard.take()
    },
    () => tasks.each_index(callers, arrival => {
      await_sleepers(arrival)
      is_urgent = arrival % 2 == 1
      _guard = lock(mutex, is_urgent)
      place = arrival / 2 + if is_urgent { 0 } else { callers / 2 }
      insist(Cells.get(:locks_taken) == place, "urgent sleepers go first, and each sort in order")
      Cells.add(:locks_taken, 1)
    }),
  )

  insist(Cells.get(:locks_taken) == callers, "every caller gets the lock")
  insist(Clock.monotonic() - start < 10s, "a crowd of urgent callers takes under ten seconds")
}

fn await_sleepers(count: Int) {
  while parking.sleeper_count() < count { insist(tasks.sleep(1ms) is :woke, "the callers queue") }
}

// One item is made at a time, with one notification. If an impatient consumer swallowed that, the
// item would never be taken, since it doesn't look again until it's next notified.
fn notifications_with_timeouts() {
  items = 5000
  mutex = Mutex.new("shelf")
  filled = Condition.new("filled")
  emptied = Condition.new("emptied")
  crowd(worker => {
    var rng = random.new(u64(worker))
    if worker == 0 {
      for _ in 0..items {
        guard = mutex.lock()
        Cells.set(:items_on_shelf, 1)
        filled.notify_one()
        emptied.wait_until(guard, () => Cells.get(:items_on_shelf) == 0).unlock()
      }

      filled.notify_all()
      return
    }

    var may_look = true
    while Cells.get(:items_taken) < items {
      timeout = if worker % 3 == 1 { short_time(edit rng) } else { forever }
      deadline = if worker % 3 == 2 { short_time(edit rng) } else { forever }
      tasks.limit_waits(deadline, () => {
        var guard = mutex.lock()
        if Cells.get(:items_taken) == items { return }
        if not may_look or Cells.get(:items_on_shelf) == 0 { guard = filled.wait(guard, timeout) }
        if Cells.get(:items_on_shelf) == 1 {
          Cells.set(:items_on_shelf, 0)
          Cells.add(:items_taken, 1)
          emptied.notify_one()
        }
      }) catch e {
        if tasks.is_canceled() { fail e }
        may_look = false
        continue
      }

      may_look = true
    }
  })

  insist(Cells.get(:items_taken) == items, "each item is taken once")
}

// A limit can stop a task at any step of a lock, a wait or an unlock.
fn stopped_holders() {
  mutex = Mutex.new("busy")
  cores.each(thread_count, thread => {
    for _ in 0..10 {
      tasks.isolated(
        limits: tasks.Limits { cpu: :total(2ms) },
        () => loop {
          _guard = mutex.lock()
          Cells.set(:under_mutex(0), thread)
          if Cells.get(:under_mutex(0)) != thread { Cells.add(:clashes, 1) }
        },
      ) catch tasks.StopReport(_) {}
    }
  })

  insist(Cells.get(:clashes) == 0, "one holder at a time")
  insist(mutex.try_lock() is not none, "a stopped task lets go of its lock")
}

fn a_large_broadcast() {
  each_thread = 1000
  mutex = Mutex.new("hall")
  arrived = Condition.new("arrived")
  bell = Condition.new("bell")
  done = Event.new("done")
  sleepers = (thread_count - 1) * each_thread
  cores.each(thread_count, thread => {
    if thread == 0 {
      _guard = arrived.wait_until(mutex.lock(), () => Cells.get(:sleepers_arrived) == sleepers)
      insist(bell.notify_all() == sleepers, "a broadcast reaches every waiter")
      return
    }

    tasks.each_index(each_thread, _ => {
      guard = mutex.lock()
      Cells.add(:sleepers_arrived, 1)
      arrived.notify_one()
      again = bell.wait(guard)
      Cells.set(:sleepers_woken, Cells.get(:sleepers_woken) + 1)
      if Cells.get(:sleepers_woken) == sleepers { done.set() }
      again.unlock()
      done.wait()
    })
  })
}

fn a_million_events() {
  events = Events.new("events", 1_000_000)
  cores.each(4, _ => {
    var runs = 0
    for index in 0..events.size() {
      events.at(index).run_once(() => { runs += 1 })
    }

    Cells.add(:initializers_run, runs)
  })

  insist(Cells.get(:initializers_run) == events.size(), "each initializer runs once")
}

// Two callers queue behind an initializer. The first one's thread is then too busy to run it until
// the second has gone on.
fn a_busy_caller() {
  event = Event.new("loaded")
  started = Event.new("started")
  busy = Event.new("busy")
  done = Event.new("done")
  cores.each(3, thread => {
    if thread == 0 {
      event.run_once(() => {
        started.set()
        busy.wait()
      })
    } else if thread == 1 {
      started.wait()
      _ = tasks.all(
        () => {
          await_waits("loaded", 2)
          busy.set()
          start = Clock.monotonic()
          while not done.is_set() {
            insist(Clock.monotonic() - start < 30s, "nobody sleeps on for an event that's set")
          }
        },
        () => event.run_once(() => {}),
      )
    } else {
      await_waits("loaded", 1)
      event.run_once(() => {})
      done.set()
    }
  })
}

fn await_waits(name: Str, waits: Size) {
  while not parking.hottest(9).any(each => each.name == name and each.waits == waits) {
    insist(tasks.sleep(1ms) is :woke, "the callers queue")
  }
}

// The holder is on the same thread, so it only runs if the waits with no time left let it now and
// then. That goes by the time that a task has worked, which a simulation doesn't count.
fn polling() {
  mutex = Mutex.new("polled")
  tasks.each_index(2, _ => {
    start = Clock.monotonic()
    loop {
      insist(Clock.monotonic() - start < 1m, "polling doesn't shut out the holder")
      _guard = mutex.lock(0s) catch :timed_out { continue }
      insist(tasks.sleep(10ms) is :woke, "the holder gets to finish")
      return
    }
  })
}

// Has each group that there has been.
locked port Batches = History { add, latest, numbered }

type History { groups: List<Mutexes> = [] }

fn History.add(edit self, group: Mutexes) { @groups.push(group) }

fn History.latest(self) -> Int { @groups.size - 1 }

fn History.numbered(self, number: Int) -> Mutexes { @groups[number] }

const replacements = 10_000

fn visit_latest_batch(seed: Int) {
  var rng = random.new(u64(seed)), successes = 0
  while Cells.get(:freed_groups) < replacements {
    number = Batches.latest()
    index = rng.below(if rng.below(10) == 0 { 300 } else { 3 })
    timeout = if rng.below(4) == 0 { short_time(edit rng) } else { forever }
    was_freed = number < Cells.get(:freed_groups)
    _guard = Batches.numbered(number).at(index).lock(timeout) catch e {
      insist(e is not :canceled, "nobody sleeps on for a freed mutex")
      continue
    }

    insist(not was_freed, "no lock succeeds after a free has returned")
    cell = number * 300 + index
    seen = Cells.get(:under_mutex(cell))
    Cells.set(:under_mutex(cell), seen + 1)
    successes += 1
  }

  Cells.add(:locks_taken, successes)
}

// One thread replaces the group, and it and another both free each old one.
fn free_old_batches(is_replacer: Bool) {
  for number in 0..replacements {
    if is_replacer { Batches.add(Mutexes.new("batch", 300)) }
    while Batches.latest() <= number { insist(tasks.sleep(0s) is :woke, "the other threads go on") }
    if Batches.numbered(number).free() { Cells.add(:first_frees, 1) }
    Cells.raise(:freed_groups, number + 1)
  }
}

fn replaced_batches() {
  with Batches = History { groups: [Mutexes.new("batch", 300)] } {
    cores.each(6, thread => if thread < 4 {
      visit_latest_batch(thread)
    } else {
      free_old_batches(thread == 4)
    })
  }

  insist(Cells.get(:first_frees) == replacements, "just one of two frees returns true")
  insist(Cells.sum() == Cells.get(:locks_taken), "no addition is lost")
  insist(parking.object_count() == 300, "only the last group is left")
}

// Each condition or its mutex is freed just as its waiters arrive.
fn freed_conditions() {
  rounds = 3000
  pairs = List.filled_by(rounds, _ => (Mutex.new("mutex"), Condition.new("condition")))
  cores.each(4, thread => {
    for round, (mutex, condition) in pairs {
      if thread == 0 {
        while Cells.get(:waits_begun) < 3 * round + 1 {
          insist(tasks.sleep(0s) is :woke, "the other threads go on")
        }

        if round % 2 == 0 { mutex.free() } else { condition.free() }
      } else {
        Cells.add(:waits_begun, 1)
        _guard = condition.wait(mutex.lock()) catch :freed { continue }
        panic("a waiter woke with no notification")
      }
    }
  })
}

unique type Owner { group: Mutexes } cleanup group.free()

// A limit can stop a task at any step of making a group or freeing it.
fn stopped_owners() {
  with Batches = History {} {
    for _ in 0..40 {
      tasks.isolated(
        limits: tasks.Limits { cpu: :total(2ms) },
        () => loop {
          owner = Owner { group: Mutexes.new("passing", 127) }
          Batches.add(owner.group)
          owner.group.free()
        },
      ) catch tasks.StopReport(_) {}
    }

    insist(parking.object_count() == 0, "a stopped maker leaves no group behind")
    for number in 0..=Batches.latest() {
      insist(Batches.numbered(number).at(126).is_freed(), "a stopped free is finished")
    }
  }
}

// The same on several threads at once, with some groups that are large enough to be cut out. A few
// are kept, between the others, and each of those has one mutex locked throughout.
fn racing_stopped_owners() {
  cores.each(4, thread => {
    var kept = List<(Mutexes, parking.Guard)>()
    for round in 0..10 {
      group = Mutexes.new("kept", 300)
      kept.push((group, group.at(round).lock()))
      tasks.isolated(
        limits: tasks.Limits { cpu: :total(2ms) },
        () => loop {
          for size in [1 + thread, 1000, 3_000_000] {
            _owner = Owner { group: Mutexes.new("passing", size) }
          }
        },
      ) catch tasks.StopReport(_) {}
    }

    for round, (group, _) in kept {
      for index in 0..300 {
        insist((group.at(index).try_lock() is none) == (index == round), "the others are untouched")
      }
    }
  })

  insist(parking.object_count() == 4 * 10 * 300, "only the kept groups are left")
}

type Trial =
  | locks
  | urgent_locks
  | urgent_crowd
  | notifications
  | stops
  | broadcast
  | events
  | busy_caller
  | polling
  | batches
  | freed_conditions
  | stopped_owners
  | racing_owners

fn run(trial: Trial, patience: Duration) {
  with parking.Lot = parking.new_lot(patience), Cells = Numbers {} {
    start = Clock.monotonic()
    tasks.limit_waits(5m, () => match trial {
      :locks => locks_with_timeouts()
      :urgent_locks => urgent_locks()
      :urgent_crowd => an_urgent_crowd()
      :notifications => notifications_with_timeouts()
      :stops => stopped_holders()
      :broadcast => a_large_broadcast()
      :events => a_million_events()
      :busy_caller => a_busy_caller()
      :polling => polling()
      :batches => replaced_batches()
      :freed_conditions => freed_conditions()
      :stopped_owners => stopped_owners()
      :racing_owners => racing_stopped_owners()
    })

    insist(parking.sleeper_count() == 0, "nobody is left in the table")
    Log.line("{trial} with a patience of {patience}: {Clock.monotonic() - start}")
  }
}

fn main() {
  for patience in [0s, 1ms, 1h] {
    for trial in Trial.all {
      if trial is not :urgent_crowd { run(trial, patience) }
    }
  }

  for trial in [Trial.urgent_locks, :urgent_crowd] { run(trial, forever) }
}

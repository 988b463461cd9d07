// Runs the package on real threads, at full size. A lost wakeup shows as a trial that runs out of
// time, and a second holder as a number that was changed behind a holder's back.
import cores
import parking { Condition, Event, Events, Mutex, Mutexes }
import random
import tasks

// This is more than most machines have cores, so threads are also preempted at awkward moments.
const thread_count = 8

// Each call is one step, so only a mutex makes a `get` and a `set` belong together.
locked port Cells = Numbers { get, set, add }

type Numbers { values: Map<Int, Int> = Map() }

fn Numbers.get(self, cell: Int) -> Int { @values.get(cell) else 0 }

fn Numbers.set(edit self, cell: Int, value: Int) { @values[cell] = value }

fn Numbers.add(edit self, cell: Int, amount: Int) { @values.get_or_insert(cell, 0) += amount }

// The cells that aren't a mutex's own.
const total = -1
const stock = -2

fn insist(holds: Bool, rule: Str) {
  if not holds { panic("broken: {rule}") }
}

// Runs `work` in four tasks on each thread, and gives each its own number.
fn crowd(work: concurrent fn(Int) fails parking.Interrupted) {
  cores.each(thread_count, thread => tasks.each_index(4, task => work(thread * 4 + task)))
}

fn short_time(edit rng: random.Rng) -> Duration { rng.below(100) * 1us }

fn locks_with_timeouts() {
  mutexes = Mutexes.new("cells", 3)
  crowd(worker => {
    var rng = random.new(u64(worker)), successes = 0
    for _ in 0..2000 {
      cell = rng.below(3)
      timeout = if worker % 2 == 0 { forever } else { short_time(edit rng) }
      _guard = mutexes.at(cell).lock(timeout) catch :timed_out { continue }
      seen = Cells.get(cell)
      if rng.below(16) == 0 { _ = tasks.sleep(0s) }
      Cells.set(cell, seen + 1)
      successes += 1
    }

    Cells.add(total, successes)
  })

  insist(Cells.get(0) + Cells.get(1) + Cells.get(2) == Cells.get(total), "one holder at a time")
}

// One item is made at a time, with one notification. If an impatient consumer swallowed that, the
// item would never be taken, since it doesn't look again until it's next notified.
fn notifications_with_timeouts() {
  items = 5000
  mutex = Mutex.new("shelf")
  filled = Condition.new("filled")
  emptied = Condition.new("emptied")
  crowd(worker => {
    var rng = random.new(u64(worker))
    if worker == 0 {
      for _ in 0..items {
        guard = mutex.lock()
        Cells.set(stock, 1)
        filled.notify_one()
        emptied.wait_until(guard, () => Cells.get(stock) == 0).unlock()
      }

      filled.notify_all()
      return
    }

    var may_look = true
    while Cells.get(total) < items {
      timeout = if worker % 3 == 1 { short_time(edit rng) } else { forever }
      deadline = if worker % 3 == 2 { short_time(edit rng) } else { forever }
      tasks.limit_waits(deadline, () => {
        var guard = mutex.lock()
        if Cells.get(total) == items { return }
        if not may_look or Cells.get(stock) == 0 { guard = filled.wait(guard, timeout) }
        if Cells.get(stock) == 1 {
          Cells.set(stock, 0)
          Cells.add(total, 1)
          emptied.notify_one()
        }
      }) catch e {
        if tasks.is_canceled() { fail e }
        may_look = false
        continue
      }

      may_look = true
    }
  })

  insist(Cells.get(total) == items, "each item is taken once")
}

// A limit can stop a task at any step of a lock, a wait or an unlock.
fn stopped_holders() {
  mutex = Mutex.new("busy")
  cores.each(thread_count, thread => {
    for _ in 0..10 {
      tasks.isolated(
        limits: tasks.Limits { cpu: :total(2ms) },
        () => loop {
          _guard = mutex.lock()
          Cells.set(0, thread)
          if Cells.get(0) != thread { Cells.add(total, 1) }
        },
      ) catch tasks.StopReport(_) {}
    }
  })

  insist(Cells.get(total) == 0, "one holder at a time")
  insist(mutex.try_lock() is not none, "a stopped task lets go of its lock")
}

fn a_large_broadcast() {
  each_thread = 1000
  mutex = Mutex.new("hall")
  arrived = Condition.new("arrived")
  bell = Condition.new("bell")
  done = Event.new("done")
  sleepers = (thread_count - 1) * each_thread
  cores.each(thread_count, thread => {
    if thread == 0 {
      _guard = arrived.wait_until(mutex.lock(), () => Cells.get(stock) == sleepers)
      insist(bell.notify_all() == sleepers, "a broadcast reaches every waiter")
      return
    }

    tasks.each_index(each_thread, _ => {
      guard = mutex.lock()
      Cells.add(stock, 1)
      arrived.notify_one()
      again = bell.wait(guard)
      Cells.set(total, Cells.get(total) + 1)
      if Cells.get(total) == sleepers { done.set() }
      again.unlock()
      done.wait()
    })
  })
}

fn a_million_events() {
  events = Events.new("events", 1_000_000)
  cores.each(4, _ => {
    var runs = 0
    for index in 0..events.size() {
      events.at(index).run_once(() => { runs += 1 })
    }

    Cells.add(total, runs)
  })

  insist(Cells.get(total) == events.size(), "each initializer runs once")
}

// Two callers queue behind an initializer. The first one's thread is then too busy to run it until
// the second has gone on.
fn a_busy_caller() {
  event = Event.new("loaded")
  started = Event.new("started")
  busy = Event.new("busy")
  done = Event.new("done")
  cores.each(3, thread => {
    if thread == 0 {
      event.run_once(() => {
        started.set()
        busy.wait()
      })
    } else if thread == 1 {
      started.wait()
      _ = tasks.all(
        () => {
          await_waits("loaded", 2)
          busy.set()
          start = Clock.monotonic()
          while not done.is_set() {
            insist(Clock.monotonic() - start < 30s, "nobody sleeps on for an event that's set")
          }
        },
        () => event.run_once(() => {}),
      )
    } else {
      await_waits("loaded", 1)
      event.run_once(() => {})
      done.set()
    }
  })
}

fn await_waits(name: Str, waits: Size) {
  while not parking.hottest(9).any(each => each.name == name and each.waits == waits) {
    insist(tasks.sleep(1ms) is :woke, "the callers queue")
  }
}

// The holder is on the same thread, so it only runs if the waits with no time left let it now and
// then. That goes by the time that a task has worked, which a simulation doesn't count.
fn polling() {
  mutex = Mutex.new("polled")
  tasks.each_index(2, _ => {
    start = Clock.monotonic()
    loop {
      insist(Clock.monotonic() - start < 1m, "polling doesn't shut out the holder")
      _guard = mutex.lock(0s) catch :timed_out { continue }
      insist(tasks.sleep(10ms) is :woke, "the holder gets to finish")
      return
    }
  })
}

type Trial = locks | notifications | stops | broadcast | events | busy_caller | polling

fn run(trial: Trial, patience: Duration) {
  with parking.Lot = parking.new_lot(patience), Cells = Numbers {} {
    start = Clock.monotonic()
    tasks.limit_waits(5m, () => match trial {
      :locks => locks_with_timeouts()
      :notifications => notifications_with_timeouts()
      :stops => stopped_holders()
      :broadcast => a_large_broadcast()
      :events => a_million_events()
      :busy_caller => a_busy_caller()
      :polling => polling()
    })

    insist(parking.sleeper_count() == 0, "nobody is left in the table")
    Log.line("{trial} with a patience of {patience}: {Clock.monotonic() - start}")
  }
}

fn main() {
  for patience in [0s, 1ms, 1h] {
    for trial in Trial.all { run(trial, patience) }
  }
}

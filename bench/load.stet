// Times a program that keeps many rows, each with a mutex and an event, and then uses a queue and a
// barrier. Build it with optimization. An argument divides the sizes, so 1000 gives a tiny run.
import cores
import parking { Condition, Events, Mutex, Mutexes }
import random
import tasks

const thread_count = 4
const tasks_per_thread = 8
const hot_rows = 8
const queue_places = 4
const meetings = 20

type Rows { locks: Mutexes, loaded: Events }

// Each call is one step, so only the caller's mutex makes a test and a change belong together.
locked port Belt = Queue { size, put, next, is_finished }

type Queue { items: Deque<Int> = Deque(), left: Int }

fn Queue.size(self) -> Int { @items.size }

fn Queue.put(edit self, item: Int) { @items.push_back(item) }

fn Queue.next(edit self) -> Int? {
  item = try @items.pop_front()
  @left -= 1
  item
}

fn Queue.is_finished(self) -> Bool { @left == 0 }

locked port Hall = Barrier { arrive, meetings_held }

type Barrier { party: Int, arrivals: Int = 0 }

// Returns true for the last to arrive at a meeting.
fn Barrier.arrive(edit self) -> Bool {
  @arrivals += 1
  @arrivals % @party == 0
}

fn Barrier.meetings_held(self) -> Int { @arrivals / @party }

locked port Score = Total { add, take_total }

type Total { sum: Int = 0 }

fn Total.add(edit self, amount: Int) { @sum += amount }

fn Total.take_total(edit self) -> Int { replace(edit @sum, 0) }

// Returns how many rows this task loaded.
fn visit(rows: Rows, seed: Int, visits: Int) -> Int {
  var rng = random.new(u64(seed)), loads = 0
  size = rows.locks.size()
  for _ in 0..visits {
    row = if rng.below(10) == 0 { rng.below(hot_rows) * (size / hot_rows) } else { rng.below(size) }
    timeout = if rng.below(10) == 0 { 1ms } else { forever }
    lingers = rng.below(1000) == 0
    rows.loaded.at(row).run_once(() => { loads += 1 })
    _guard = rows.locks.at(row).lock(timeout) catch :timed_out { continue }
    if lingers { _ = tasks.sleep(0s) }
  }

  loads
}

fn visit_from(threads: Int, rows: Rows, visits: Int) {
  cores.each(threads, thread => tasks.each_index(tasks_per_thread, task => {
    seed = (threads + thread) * tasks_per_thread + task
    Score.add(visit(rows, seed, visits / (threads * tasks_per_thread)))
  }))
}

fn pass_items(items: Int) {
  mutex = Mutex.new("queue")
  has_room = Condition.new("has_room")
  has_item = Condition.new("has_item")
  with Belt = Queue { left: items } {
    cores.each(thread_count, thread => tasks.each_index(4, task => {
      if task < 2 {
        for item in thread * 2 + task..items by 8 {
          _guard = has_room.wait_until(mutex.lock(), () => Belt.size() < queue_places)
          Belt.put(item)
          has_item.notify_one()
        }

        return
      }

      timeout = if task == 2 and thread < 2 { 100us } else { forever }
      var sum = 0
      loop {
        _guard = has_item.wait_until(mutex.lock(), timeout, () => {
          Belt.size() > 0 or Belt.is_finished()
        }) catch :timed_out {
          continue
        }

        sum += Belt.next() else break
        has_room.notify_one()
        if Belt.is_finished() { has_item.notify_all() }
      }

      Score.add(sum)
    }))
  }
}

fn meet(each_thread: Int) {
  mutex = Mutex.new("barrier")
  all_here = Condition.new("all_here")
  with Hall = Barrier { party: thread_count * each_thread } {
    cores.each(thread_count, _ => tasks.each_index(each_thread, _ => {
      for meeting in 0..meetings {
        guard = mutex.lock()
        if Hall.arrive() { all_here.notify_all() }
        all_here.wait_until(guard, () => Hall.meetings_held() > meeting).unlock()
      }

      Score.add(meetings)
    }))
  }
}

// Each part has a total, which is the same on every run.
fn time(title: Str, part: fn() fails parking.Interrupted) {
  start = Clock.monotonic()
  part()
  Console.print("{title}: {Score.take_total()}, in {(Clock.monotonic() - start).ms()} ms")
}

fn main() {
  divisor = Env.args().first()?.to_int() else 1
  size = 10_000_000 / divisor
  with parking.Lot = parking.new_lot(), Score = Total {} {
    rows = Rows { locks: Mutexes.new("rows", size), loaded: Events.new("loaded", size) }
    time("one thread", () => visit_from(1, rows, size))
    time("four threads", () => visit_from(thread_count, rows, size))
    time("queue", () => pass_items(200_000 / divisor))
    time("barrier", () => meet(2500 / divisor))
    for contention in parking.hottest(10) { Console.print("{contention}") }
  }
}

# parking

Mutexes, condition waits and one-time events that take a byte each, because all their sleeping threads live in one shared table of wait queues: a *parking lot*. A thread here is any task, on any core.

Add it to a program:

    stet add PATH/TO/THIS/FOLDER local/parking

Its entry in package.stet needs the line `may use Clock, tasks`.

```stet
import cores
import local/parking { Condition, Event, Mutexes }

locked port Shelf = Stock { count, set_count }

type Stock { items: Int = 0 }

fn Stock.count(self) -> Int { @items }

fn Stock.set_count(edit self, items: Int) { @items = items }

fn main() {
  // Provide one lot, around the call that starts the threads.
  with parking.Lot = parking.new_lot(), Shelf = Stock {} {
    locks = Mutexes.new("shelves", 1_000_000)  // This takes a megabyte.
    restocked = Condition.new("restocked")
    opened = Event.new("opened")

    cores.each(4, core => {
      opened.run_once(() => Console.print("open"))

      // The lock is held until the guard is dropped.
      guard = locks.at(7).lock()
      Shelf.set_count(Shelf.count() + 1)
      restocked.notify_all()
      if core == 0 {
        _guard = restocked.wait_until(guard, () => Shelf.count() == 4)
        Console.print("full")
      }
    })

    for contention in parking.hottest(3) { Console.print("{contention}") }
  }
}
```

demo/main.stet is a larger one, a bank with a mutex for each of a million accounts. Build it with `stet build demo/main.stet -o tmp/demo`.

## The calls
`Mutexes.new(name, size)`, `Conditions.new` and `Events.new` each make a group, and `group.at(index)` gives one of its objects. `Mutex.new(name)` and the like make a group of one. A group costs about 70 bytes, so make objects in bulk. If each row of a table has several objects, make their groups one after another and of the same size, which makes a visit to a row faster.

| Call | What it does |
|-|-|
| `new_lot(patience)` | Makes a lot. Newcomers may take a lock ahead of its sleepers until the oldest has waited for `patience`, which is 1 ms by default. Then it's handed the lock directly. |
| `mutex.lock(timeout)` | Returns a guard, which unlocks when it's dropped or at `guard.unlock()`. |
| `mutex.try_lock()` | Returns a guard, or none if it would have to wait. |
| `condition.wait(guard, timeout)` | Unlocks and sleeps in one step, and returns a new guard after a notification. |
| `condition.wait_until(guard, timeout, is_ready)` | Waits again and again, until `is_ready` is true with the lock held. |
| `condition.notify_one()`, `notify_all()` | Moves one waiter, or all, onto the mutex's queue. Each is woken when its turn comes. |
| `event.set()`, `is_set()`, `wait(timeout)` | Sets an event for good, tests it, or sleeps until it's set. |
| `event.run_once(timeout, initialize)` | Runs `initialize` and sets the event, unless it's set. Other callers sleep meanwhile. |
| `hottest(count)`, `reset_contention()` | Names the objects that were waited for most often, or starts the counts again. |
| `sleeper_count()` | Counts the waiting threads. |

Every `timeout` can be left out. A wait that gives up fails with `:timed_out`, or with `:canceled` if its task was canceled or is past its deadline. **After a failure the lock isn't held,** even if the wait was on a condition. NOTES.md has the finer rules.

## How it works
The bytes are spread over 127 stripes. Each stripe has its own guard, and its own part of the table of queues, so a wakeup and a timeout can't overlap (stripe.stet). A sleeper that's woken and beaten to the lock keeps its place and its age. A condition's waiters sleep in their mutex's stripe, which makes a broadcast one step. Each stripe counts waits for its 16 busiest objects, so reports take a fixed amount of memory.

A row's mutex and event share a stripe, and `run_once` fetches both bytes at once. While a lock is passing quickly between threads, one sleeper on each thread yields in a loop, so that the next handoff doesn't have to wake that thread in the kernel (lookouts.stet). That trades idle processor time for speed.

bench/main.stet gave these times on four x86-64 cores. Each is the wall time for a lock and an unlock, divided among all the threads' calls.

| | 1 thread | 4 threads |
|-|-:|-:|
| A mutex for each thread | 18 ns | 15 ns |
| Ten million mutexes, scattered | 23 ns | 37 ns |
| One mutex for all | 16 ns | 164 ns |
| One of std's semaphores for all | 67 ns | 745 ns |

A broadcast to 50,000 sleepers took 1.5 ms. A program with 100 million mutexes peaked at 102 MB.

bench/load.stet is a whole program, with ten million rows that each have a mutex and an event. These are the medians of 11 runs on a shared machine. It peaks at 46 MB, of which 20 are the objects' bytes and most of the rest is the barrier's tasks.

| | Time |
|-|-:|
| Ten million visits from one thread | 1.25 s |
| Ten million visits from four threads | 1.26 s |
| 200,000 items through a queue of four places | 0.47 s |
| 10,000 tasks at a barrier, twenty times | 0.59 s |

## What's proved, checked and tested
**Proved,** for each step of a stripe:
- A thread that arrives at a held lock doesn't get it then, and one that arrives at a free lock with no sleepers does, and marks it as held.
- No step unsets an event, and `set` returns true exactly when the event wasn't set before.

**Checked on every call,** where a breach ends the program:
- A sleeper is given only a lock that's free, and only a lock that's held is released.
- An object is used only in the lot that it was made in.

**Only tested:** all the rest, including how those steps add up across threads.
- That a lock never has two holders, no wakeup is lost, and a sleeper past the patience limit gets the lock next. A stripe is compared with plain models, races with timeouts, cancels and panics are simulated in many orders, and the scripts in test/ run them on real threads.
- That a broadcast wakes one sleeper at a time, and an initializer succeeds once.
- That a sleeper which is keeping its thread awake still times out, is canceled and gets the lock as any other does.
- That a mutex takes a byte, the table's memory follows its sleepers, and a report's counts are within their stated bounds.

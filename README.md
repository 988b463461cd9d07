# parking

This Stet package gives you mutexes, condition waits and one-time events that take one byte each. It's for a program that has millions of small objects, and can't afford a full lock for each. The objects are so small because all their sleeping threads live in one shared table, which is called a *parking lot*. A thread here is any task, on any core.

## Getting started
Run these commands beside this folder, which they call `parking`. They make a program, add the package, and let it use the clock and tasks.

```sh
stet new shop tool empty
cd shop
stet add ../parking local/parking
echo '  may use Clock, tasks' >> package.stet
```

Save this as src/main.stet. Four threads each put an item on a shelf, and one waits until it's full.

```stet
import cores
import local/parking { Condition, Event, Mutexes }

locked port Shelf = Stock { count, set_count }

type Stock { items: Int = 0 }

fn Stock.count(self) -> Int { @items }

fn Stock.set_count(edit self, items: Int) { @items = items }

fn main() {
  // Provide one lot, around the call that starts the threads.
  with parking.Lot = parking.new_lot(), Shelf = Stock {} {
    locks = Mutexes.new("shelves", 1_000_000)  // This takes a megabyte.
    restocked = Condition.new("restocked")
    opened = Event.new("opened")

    cores.each(4, core => {
      opened.run_once(() => Console.print("open"))

      // The lock is held until the guard is dropped.
      guard = locks.at(7).lock()
      Shelf.set_count(Shelf.count() + 1)
      restocked.notify_all()
      if core == 0 {
        _guard = restocked.wait_until(guard, () => Shelf.count() == 4)
        Console.print("full")
      }
    })

    // Wait in vain for a lock that's held, and find that wait in a new report.
    parking.reset_contention()
    _held = locks.at(7).lock()
    locks.at(7).lock(10ms).unlock() catch e { Console.print("{e}") }
    for contention in parking.hottest(3) { Console.print("{contention}") }
  }
}
```

`stet run` then prints these lines. Only the time in the last one varies.

```text
open
full
the wait timed out
mutex shelves[7]: 1 wait, 10.1ms queued
```

demo/main.stet is a larger program, a bank with a mutex for each of a million accounts.

## The calls
`Mutexes.new(name, size)`, `Conditions.new` and `Events.new` each make a *group*, and `group.at(index)` gives one of its objects. `Mutex.new(name)` and the like make a group of one. A group costs up to about 80 bytes, so make objects in bulk.

| Call | What it does |
|-|-|
| `new_lot(patience, counts_per_stripe, max_objects)` | Makes a lot. The defaults are 1 ms, 256 and 4,000,000,000, and the sections below explain them. |
| `mutex.lock(timeout)` | Returns a guard, which unlocks when it's dropped or at `guard.unlock()`. A panic or a stop unlocks it too, and doesn't poison the mutex. A thread that locks a mutex twice waits for itself. |
| `mutex.lock_urgently(timeout)` | Is like `lock`, but goes ahead of ordinary callers if it has to wait. |
| `mutex.try_lock()` | Returns a guard, or none if it would have to wait. |
| `condition.wait(guard, timeout)` | Unlocks and sleeps in one step, and returns a new guard after a notification. The timeout is only for the notification, and not for the mutex. |
| `condition.wait_until(guard, timeout, is_ready)` | Waits again and again, until `is_ready` is true with the lock held. |
| `condition.notify_one()`, `notify_all()` | Moves the oldest waiter, or all, onto the mutex's queue. Each is woken when its turn comes. A notification with no waiter isn't kept. |
| `event.set()`, `is_set()`, `wait(timeout)` | Sets an event for good, tests it, or sleeps until it's set. |
| `event.run_once(timeout, initialize)` | Runs `initialize` and sets the event, unless it's set. Once `initialize` has returned, the event is set even if a limit stops the caller. Other callers sleep until it ends or the event is set. If it fails, panics or is stopped, the next caller runs its own. |
| `group.free()`, `is_freed()` | Frees all of a group's objects, even those in use, and never sleeps. Only the first call returns true. An object has both calls too, but its `free` is only for a group of one. |
| `object_count()` | Counts the objects that aren't freed. |
| `hottest(count)`, `reset_contention()` | Names the objects that were waited for most often, or starts the counts again. |
| `sleeper_count()` | Counts the waiting threads. |

Every `timeout` can be left out. A wait that gives up fails with `:timed_out`, with `:canceled` if its task was canceled or is past its deadline, or with `:freed` if its object was freed. **After a failure the lock isn't held,** even if the wait was on a condition. NOTES.md has the finer rules.

## Who gets a lock next
A *sleeper* is a caller that's waiting for the lock, and a *newcomer* is one that has just arrived.
1. If the oldest sleeper has waited for the lot's `patience`, an unlock hands the lock directly to it.
2. Otherwise the lock is handed directly to the urgent sleeper that came first, if there is one.
3. Otherwise the oldest sleeper is only woken, and a newcomer of either sort may take the lock before it gets there. If that sleeper's thread is busy, the others sleep on, and may time out though the lock is free.

**So urgency only overtakes sleepers that have waited for less than `patience`.** The default is only 1 ms, so choose the longest that background work should give way. With `forever` urgent sleepers always go ahead, and with 0s they never do.

## Freeing
Dropping a group or an object doesn't free it. Once any `free` has returned, the group and its objects are freed for good, through every copy.
- Their waiters wake and fail with `:freed`. So do a condition's waiters whose mutex is freed, notified or not.
- Later waits fail with `:freed` at once, and so do `lock`, `lock_urgently`, `run_once` and a condition's wait with a freed mutex's guard. `try_lock` gives none, `set` and `notify_one` give false, `notify_all` gives 0, and `is_set` panics.
- A lock that was handed over, a set or a notification stands if it came before its object was freed. A holder keeps its guard, and unlocking that is harmless. A running initializer finishes.

A server should free what it makes for each request. Give the objects to an *owner*, which is a value whose cleanup frees them.

```stet
import local/parking { Events }
import server/auth
import server/http
import server/verbs { Verbs }
import tasks

// A request's own objects. Dropping this frees them, even after a failure, a panic or a limit.
unique type Steps { done: Events } cleanup done.free()

fn prepare_order() -> http.Response {
  steps = Steps { done: Events.new("steps", 2) }

  // Each step waits for the one before.
  tasks.each_index(2, step => {
    if step > 0 { steps.done.at(step - 1).wait(5s) }
    steps.done.at(step).set()
  }) catch _ {
    return http.text(503, "try again")
  }

  // This is 2 for each request that's under way, however many there have been.
  http.text(200, "{parking.object_count()} objects")
}

fn main() {
  with parking.Lot = parking.new_lot() {
    http.serve("127.0.0.1", 8080, http.Config {}, auth.no_sign_in, http.json_errors, router => {
      router.read("GET /", (_: http.Anyone) => prepare_order())
    })
  }
}
```

To try it as src/main.stet, first let the program listen, with the command below. It answers a lone request with `2 objects`.

```sh
stet needs --fix
```

## If you limit a job's processor time
When a limit or a panic stops a job, its locks are released. By the time that it has ended, a `free` that it had begun has freed the whole group and woken its waiters, and a group that it was making is freed too. Their memory comes back no later than the lot's next `free` that isn't stopped. Any `free` will do, even a repeated one, and it takes the time for that.

Cleanups do that work, and under a limit they can run out of time too. Stet gives each about 100 ms, or the job's own limit if that's more, and all those of one type about a second. **So three things are known to fail:**
1. **A job with very many guards may leave some locked for good.** All of 300,000 were released in a trial, but not all of 500,000.
2. **A cleanup of yours may never get as far as its `free`,** if an earlier `free` used up the time to pack a lot of hundreds of millions of objects. That happened to the second `free` in one cleanup, and to 5 of 20 owners of 50 million mutexes each. So in such a lot, give each group an owner of its own, and a task no more than ten owners of one type.
3. **A stopped `free` has time to wake about two million waiters.** Any others sleep until the lot's next `free`.

Waiting can count toward a limit too. While a lock is passing quickly between threads or requests, a few of its sleepers stay awake to make that faster. Each stops after about 5 ms in a queue.

## Memory and speed
**Choose a `max_objects` that your memory can hold.** It limits the objects of all kinds that aren't freed. Allow 1.25 bytes for each, since Stet rounds large blocks up, and about 80 for each group, plus 1 MB. A billion objects count as 1,074 MB toward a limit such as `STET_MEMORY`, and 1.1 billion as 1,340 MB.

After a `free`, the lot takes at most twice what its remaining groups cost, plus 4 KB for each gap between them, plus 1 MB. Sleepers and the counts for reports are extra. Now and then a `free` of any size *packs* the whole lot to give memory back, which takes about 0.6 s for each billion objects that are left.

bench/main.stet gave these times on four x86-64 cores of a shared machine. Each is the wall time for a lock and an unlock, divided among all the threads' calls.

| | 1 thread | 4 threads |
|-|-:|-:|
| A mutex for each thread | 45 ns | 31 ns |
| Ten million mutexes, scattered | 153 ns | 79 ns |
| One mutex for all | 42 ns | 359 ns |
| One of std's semaphores for all | 174 ns | 16,601 ns |

- If each row of a table has several objects, make their groups one after another and of the same size. A visit to a row is then faster.
- Objects that lie between freed groups are slower to find. Among 100 such gaps, a lock and an unlock take two or three times as long.
- Freeing events is slow just after many of their initializers have failed with other callers queued behind them. For 40,000 it has taken 7 s.

## Reading a report
A lot is divided into 127 *stripes*, and each counts the waits for up to `counts_per_stripe` objects. Reports are exact until some stripe has had waits for more objects than that. Each entry has the report's `margin`, and no object, listed or not, has had more waits since the last reset than its count plus the margin. That's never above the busiest stripe's waits divided by `counts_per_stripe`. A line whose waits are no more than the margin may be noise, and says so:

    mutex rows[500000]: 401 waits
    mutex batch[3] (freed): 50 waits
    mutex rows[997968]: at least 1 wait (counts may be short by 29)

A freed object keeps its count, name and number until a reset, or until it loses the count as any object may. Counts take memory only as objects are waited for, under 3 MB at the default besides those names, and `reset_contention` gives it back.

## Mistakes
Each of these is an ordinary panic in its caller, so inside a request or `tasks.isolated` it stops only that. The refused call changes nothing, and other threads carry on.
- You make a group that would pass `max_objects`, or give an index that's outside its group.
- You make an object in a lot that has lost or gained stripes. `new_lot` returns a list of them, which has to be provided whole.
- You use an object in another lot than the one that it was made in.
- You wait on a condition with a second mutex before all the waits with the first have returned, even if the first has been freed.
- You call `is_set` on a freed event, or `free` on one object of a larger group that isn't freed.

Two mistakes reach beyond their caller:
- If memory runs out for a group that's within the limit, for the counts or for the sleepers, the whole program ends.
- If you unlock, drop or wait with a guard in another lot, only the caller panics, but the guard's mutex stays locked for good.

## What's proved and what's only tested
A call such as `lock` is made of *steps*, each of which one stripe runs from start to finish. **These are proved for any series of a stripe's steps, in any order:**
- **One holder.** A thread is told that it has a lock only if no thread holds it, and it's then held until it's unlocked or freed. A lock that's handed to a sleeper is kept for that one alone. A newcomer always gets a lock that nobody has or wants, unless it's freed.
- **No lost wakeup.** If a lock has sleepers and no thread holds it, one of them has been woken, and gets it if it's still free. That's still so after a sleeper gives up or is stopped. One that gives up just after it was handed the lock keeps it. No step removes another thread's sleeper, or costs it its place, other than by waking it for a set or a free.
- **Patience and urgency.** An unlock picks its sleeper by the three rules above. No newcomer gets in ahead of an urgent sleeper, or of an oldest one that's out of patience. A notified waiter is never urgent.
- **Notifications.** `notify_one` moves just the oldest waiter onto its mutex's queue, and the next if that one gives up or is stopped. A timeout can't undo a notification that came first. `notify_all` moves them all. They're woken one at a time, though an urgent sleeper may be handed the lock while another is on its way.
- **Events.** Only `set` sets an event, and it stays set until it's freed. `set` returns true exactly when its event was neither set nor freed. It wakes every waiter, and nobody goes to sleep for an event that's set. A caller gets the turn to initialize an event only while that's unset and nobody else has the turn.
- **Freeing.** A freed object stays freed, no newcomer gets its lock, and unlocking or setting it changes nothing. Nobody is in a queue for a freed mutex or event, or waits on a condition with a freed mutex. The steps that free some objects change no others, and wake just their sleepers.
- **Other lots.** A step that checks an object refuses one from another lot, and otherwise only a freed one. A refusal changes nothing.

**These are proved too:**
- The queues are first in, first out, and a change to one sleeper loses no other.
- `lock`, `lock_urgently`, `try_lock` and a condition's `wait` return a guard only if a step said that they have the lock. If one of them fails, it has left its queue. `lock_urgently` queues as an urgent sleeper, and `lock` as an ordinary one.
- No two objects are given the same address in a lot. The step that adds a group refuses exactly if that and the objects that aren't freed would pass the limit.
- A group's `free` returns true only for the first call, and packing changes no object's byte.
- A stripe's count for an object is never more than the waits that it was told of, or short by more than its margin. That margin is within the bounds given above.

The proofs are about calls that return, so they don't rule out a panic, or say how soon a woken thread runs. They assume that Stet runs a stripe's steps one at a time, picks a stripe by the remainder of an address, and keeps the list of stripes as it was provided. They also rely on no event having a mutex's address. The claims and the code share the names of a byte's bits, and the numbering of positions and queues.

**Some rules are checked on every call.** Those are the panics under Mistakes, except that a lot's stripes are checked only until it has a group. The package also checks itself, as in that only a held lock is unlocked and no freed byte is changed. A breach of that sort would be a bug here, and ends the whole program.

**All the rest is only tested.** A stripe is compared with a plain model, races with timeouts, cancels and panics are simulated in many orders, and the scripts in test/ use real threads. These rest on tests:
- The threads use the steps rightly: a woken sleeper looks, a guard unlocks once, and a stopped thread cleans up and passes on a lock that it was handed. So the guarantees across threads rest partly on tests.
- `run_once` runs an initializer only in its turn, and then sets the event even if it's stopped. So an initializer succeeds only once.
- A notification finds its waiters' stripe, and their patience counts from then.
- Waits end on time, even for a sleeper that stays awake.
- A `free` picks just its group's objects, and reaches all of them and their waiters, even if it's stopped or races with another call.
- Each object gets one byte of its own, and memory stays within the bounds given above.
- Every real wait and no other is counted, and a report has the right objects, names and margin.
- Every lot that isn't whole is refused, and a refusal stops only its caller.

To run the proofs and the tests, use `stet prove --thorough` and `stet test --thorough --scripts`. To learn how the package works, start at the top of parking.stet.

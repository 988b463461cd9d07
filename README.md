# parking

Mutexes, condition waits and one-time events that take a byte each, because all their sleeping threads live in one shared table of wait queues: a *parking lot*. A thread here is any task, on any core.

Add it to a program:

    stet add PATH/TO/THIS/FOLDER local/parking

Its entry in package.stet needs the line `may use Clock, tasks`.

```stet
import cores
import local/parking { Condition, Event, Mutexes }

locked port Shelf = Stock { count, set_count }

type Stock { items: Int = 0 }

fn Stock.count(self) -> Int { @items }

fn Stock.set_count(edit self, items: Int) { @items = items }

fn main() {
  // Provide one lot, around the call that starts the threads.
  with parking.Lot = parking.new_lot(), Shelf = Stock {} {
    locks = Mutexes.new("shelves", 1_000_000)  // This takes a megabyte.
    restocked = Condition.new("restocked")
    opened = Event.new("opened")

    cores.each(4, core => {
      opened.run_once(() => Console.print("open"))

      // The lock is held until the guard is dropped.
      guard = locks.at(7).lock()
      Shelf.set_count(Shelf.count() + 1)
      restocked.notify_all()
      if core == 0 {
        _guard = restocked.wait_until(guard, () => Shelf.count() == 4)
        Console.print("full")
      }
    })

    for contention in parking.hottest(3) { Console.print("{contention}") }
  }
}
```

A server should free what it makes for each request. Giving the objects to a value with a cleanup does that however the request ends (but for very large lots, see Known to fail):

```stet
import local/parking { Events }
import server/auth
import server/http
import server/verbs { Verbs }
import tasks

// A request's own objects. Dropping this frees them, even after a failure, a panic or a limit.
unique type Steps { done: Events } cleanup done.free()

fn prepare_order() -> http.Response {
  steps = Steps { done: Events.new("steps", 2) }

  // Each step waits for the one before.
  tasks.each_index(2, step => {
    if step > 0 { steps.done.at(step - 1).wait(5s) }
    steps.done.at(step).set()
  }) catch _ {
    return http.text(503, "try again")
  }

  // This is 2 for each request that's under way, however many there have been.
  http.text(200, "{parking.object_count()} objects")
}

fn main() {
  with parking.Lot = parking.new_lot() {
    http.serve("127.0.0.1", 8080, http.Config {}, auth.no_sign_in, http.json_errors, router => {
      router.read("GET /", (_: http.Anyone) => prepare_order())
    })
  }
}
```

demo/main.stet is a larger program, a bank with a mutex for each of a million accounts. Build it with `stet build demo/main.stet -o tmp/demo`.

## The calls
`Mutexes.new(name, size)`, `Conditions.new` and `Events.new` each make a group, and `group.at(index)` gives one of its objects. `Mutex.new(name)` and the like make a group of one. A group costs up to about 80 bytes, so make objects in bulk. If each row of a table has several objects, make their groups one after another and of the same size, which makes a visit to a row faster.

| Call | What it does |
|-|-|
| `new_lot(patience, counts_per_stripe, max_objects)` | Makes a lot. Urgent sleepers, or else newcomers, may get a lock ahead of its oldest sleeper until that has waited for `patience`, which is 1 ms by default. Then it's handed the lock directly. Each stripe counts the waits for up to `counts_per_stripe` objects, 256 by default. The lot holds up to `max_objects` of all kinds together, 4,000,000,000 by default, not counting freed ones. |
| `mutex.lock(timeout)` | Returns a guard, which unlocks when it's dropped or at `guard.unlock()`. A panic or a stop unlocks it too, and doesn't poison the mutex. A thread that locks a mutex twice waits for itself. |
| `mutex.lock_urgently(timeout)` | Is like `lock`, but if it has to sleep, it's handed the lock ahead of newcomers and ordinary sleepers, within the limit of `patience`. |
| `mutex.try_lock()` | Returns a guard, or none if it would have to wait. |
| `condition.wait(guard, timeout)` | Unlocks and sleeps in one step, and returns a new guard after a notification. The timeout is only for the notification, and not for the mutex. |
| `condition.wait_until(guard, timeout, is_ready)` | Waits again and again, until `is_ready` is true with the lock held. |
| `condition.notify_one()`, `notify_all()` | Moves the oldest waiter, or all, onto the mutex's queue. Each is woken when its turn comes. A notification with no waiter isn't kept. |
| `event.set()`, `is_set()`, `wait(timeout)` | Sets an event for good, tests it, or sleeps until it's set. |
| `event.run_once(timeout, initialize)` | Runs `initialize` and sets the event, unless it's set. Once `initialize` has returned, the event is set even if a limit stops the caller. Other callers sleep until it ends or the event is set. If it fails, panics or is stopped, the next caller runs its own. |
| `group.free()`, `is_freed()` | Frees all of a group's objects, even those in use, and never sleeps. Only the first call returns true. An object has both calls too, but its `free` is only for a group of one. |
| `object_count()` | Counts the objects that aren't freed. |
| `hottest(count)`, `reset_contention()` | Names the objects that were waited for most often, or starts the counts again. Each entry has the report's `margin`, which says how far off it can be. |
| `sleeper_count()` | Counts the waiting threads. |

Every `timeout` can be left out. A wait that gives up fails with `:timed_out`, with `:canceled` if its task was canceled or is past its deadline, or with `:freed` if its object was freed. **After a failure the lock isn't held,** even if the wait was on a condition. NOTES.md has the finer rules.

**A program must choose a `max_objects` that its memory can hold,** at 1.25 bytes for each object and about 80 more for each group, plus 1 MB. An object takes one byte, but Stet rounds large blocks up by as much as a quarter, and counts all of that toward a limit such as `STET_MEMORY`. So a billion objects count as 1,074 MB, and 1.1 billion as 1,340 MB. Until something is freed, that depends only on the total, however many groups it's made of. After a `free`, allow what Freeing says, below.

### Who gets a lock next
1. **The oldest sleeper, urgent or not, if it has waited for `patience`.** An unlock hands the lock directly to it, so urgent callers can't starve the others.
2. **Otherwise the urgent sleepers,** in the order that they came. The lock is handed directly to the first, so no newcomer gets in, and nor does an ordinary sleeper that was woken earlier.
3. **Then the ordinary sleepers,** in the order that they came.

In the last case the sleeper is only woken, and a newcomer of either sort may take the lock before it gets there.

**So urgency only overtakes sleepers that have waited for less than `patience`.** Choose that as the longest that background work should give way, since the default is only 1 ms. With `forever` urgent sleepers always go ahead, and with 0s they never do.

An urgent caller's guard is an ordinary one, so if it waits on a condition, it rejoins the mutex's queue as an ordinary sleeper. Events and `run_once` have no urgent form.

### Freeing
Once any `free` has returned, the group and its objects are freed for good, through every copy, and don't count toward `max_objects`. Dropping a group doesn't free it.
- **Later calls.** `lock`, `lock_urgently`, `wait` and `run_once` fail with `:freed` at once, and so does a condition's wait with a freed mutex's guard. `wait_until` still tests first. `try_lock` gives none, `set` and `notify_one` give false, `notify_all` gives 0, and `is_set` panics. `size` and `at` work as before.
- **Waiters** wake and fail with `:freed`. So do a condition's waiters whose mutex is freed, notified or not.
- **What came first stands:** a lock that was handed over, an event that was set, and a notification whose condition is then freed. A holder keeps its guard, and unlocking that is harmless. A running initializer finishes.
- **Stopped jobs.** If a limit or a panic stops a job in a `free`, the whole group is freed and its waiters are woken by the time that the job has ended. A group whose maker is stopped is freed too. The memory comes back no later than the lot's next `free` that isn't stopped, even a repeated one, which takes the time for it.
- **Time.** Now and then a `free` of any size packs the whole lot, which takes about 0.6 s for each billion objects that are left.
- **Memory.** The lot then takes at most twice what its remaining groups cost, plus 4 KB for each gap between them, plus 1 MB. Counts and sleepers are extra. Stet's runtime may hold on to a few megabytes of what was given back for a second or two.

### Mistakes
Each of these is an ordinary panic in its caller, so inside a request or `tasks.isolated` it stops only that. The refused call changes nothing, and other threads carry on.
- Making a group that would pass the lot's limit.
- Making an object in a lot that has lost or gained stripes. `new_lot` returns a list of them, which has to be provided whole.
- Using an object in another lot than the one that it was made in.
- Waiting on a condition with a second mutex before all the waits with the first have returned, or giving an index that's outside its group.
- Calling `is_set` on a freed event, or `free` on one object of a larger group that isn't freed.

Two mistakes can't be confined to their caller:
- **Allowing more than memory can hold.** If memory runs out while the lot makes a group that's within its limit, the whole program ends. So it does if memory runs out for the counts of a very large `counts_per_stripe`, or for the table of sleepers.
- **Unlocking, dropping or waiting with a guard in another lot.** Only the caller panics, but the guard is gone and can't reach its own lot. So its mutex stays locked for good, and other threads wait for it in vain.

### Reading a report
No object, listed or not, has had more waits since the last reset than its count (0 if it has none) plus the margin. The margin is 0 until some stripe has had waits for more objects than it counts, and it's never above the busiest stripe's waits divided by `counts_per_stripe`. A line whose waits are no more than the margin may be noise, and says so:

    mutex rows[500000]: 401 waits
    mutex rows[997968]: at least 1 wait (counts may be short by 29)

A freed object keeps its count, name and number until a reset, or until it loses the count as any object may. Its entry has `is_freed`:

    mutex batch[3] (freed): 5 waits

For a smaller margin, count more objects. Counts take memory only as objects are waited for, under 3 MB at the default, and `reset_contention` gives it back. The names of freed objects are extra, for as long as they have counts.

## How it works
The bytes are spread over 127 stripes. Each stripe has its own guard, and its own part of the table of queues, so a wakeup and a timeout can't overlap (stripe.stet). A sleeper that's woken and beaten to the lock keeps its place and its age. A lock's queue has all its sleepers in the order that they came, and a second queue lists the urgent ones among them. A condition's waiters sleep in their mutex's stripe, which makes a broadcast one step. When most of a crowd of sleepers has left, the rest are moved aside and its memory is given back (slots.stet). When a stripe's counts are full, a newly contended object takes the place of the quietest (tally.stet).

An address is never given out again, so an old object or guard can't reach a new one (groups.stet). A group is freed a stripe at a time, and a second caller helps before it returns (freeing.stet). Freed bytes are marked at first, or cut out if there are many, so that takes no longer for a larger group. The rest are packed together once an eighth of a stripe is waste (states.stet), but only after the whole group is freed. A group that lies between two gaps has its bytes found by a binary search, so among 100 gaps a lock and an unlock take two or three times as long. Groups before the first gap or after the last need no search.

A row's mutex and event share a stripe, and `run_once` fetches both bytes at once. To line them up with no bytes unused, a group's objects are shifted along, and up to 126 of them wrap round to its start. While a lock is passing quickly between threads, one sleeper on each thread yields in a loop, so that the next handoff doesn't have to wake that thread in the kernel (lookouts.stet). That trades idle processor time for speed.

bench/main.stet gave these times on four x86-64 cores of a shared machine, as the medians of 3 runs. Each is the wall time for a lock and an unlock, divided among all the threads' calls.

| | 1 thread | 4 threads |
|-|-:|-:|
| A mutex for each thread | 45 ns | 31 ns |
| Ten million mutexes, scattered | 153 ns | 79 ns |
| One mutex for all | 42 ns | 359 ns |
| One of std's semaphores for all | 174 ns | 16,601 ns |

A broadcast to 50,000 sleepers took 4.2 ms, and a report from full counts at the default took 3 ms. A program with 100 million mutexes peaked at 109 MB with full counts. Making, setting and freeing an event took about 0.6 µs, and freeing a lot's only group of two billion under 1 ms.

bench/load.stet is a whole program, with ten million rows that each have a mutex and an event. These are the medians of 5 runs on the same machine. It peaks at 48 MB, of which 20 are the objects' bytes and most of the rest is the barrier's tasks.

| | Time |
|-|-:|
| Ten million visits from one thread | 2.37 s |
| Ten million visits from four threads | 3.18 s |
| 200,000 items through a queue of four places | 0.88 s |
| 10,000 tasks at a barrier, twenty times | 1.20 s |

## What's proved, checked and tested
A call such as `lock` is made of *steps*, each of which one stripe runs from start to finish. A *newcomer* is a caller that hasn't slept yet. A sleeper is either *granted* a lock, which is then its own, or only woken to try for it.

**Proved of a stripe,** after any series of its steps, in any order (stripe/guarantees.stet):
- **One holder.** A step tells a thread that it has a lock only if no thread holds it, and it's then held until it's unlocked or freed. That goes for newcomers and sleepers alike. A lock that's granted to a sleeper is kept for that one alone. A newcomer always gets a lock that nobody has or wants, unless it's freed.
- **No lost wakeup.** If a lock has sleepers and no thread holds it, one of them has been woken for it since it last looked, and gets it if it's still free. That's still so after a sleeper gives up or is stopped. One that gives up just after it was granted the lock keeps it. No step removes another thread's sleeper, or costs it its place, other than by waking it for a set or a free.
- **Notifications.** `notify_one` moves the oldest waiter onto its mutex's queue, and no other. If that one gives up or is stopped, the next waiter is moved. A timeout can't undo a notification that came first.
- **Patience.** An unlock grants the lock to its oldest sleeper if that has passed the limit, by a reading of the clock in that step, whoever else is urgent. A newcomer gets in ahead of it only if it hasn't.
- **Urgency.** Any other unlock grants the lock to the first urgent sleeper. If none is urgent, it only wakes the oldest, and no other is ever woken to try. A lock that has an urgent sleeper is never free, so nobody can slip ahead of one. A notified waiter is never urgent.
- **Broadcasts.** `notify_all` moves every waiter onto its mutex's queue. Sleepers are woken for a lock one at a time. There can be two only if an ordinary one was woken to try, and the lock was granted to an urgent one before it looked.
- **Events.** Only `set` sets an event, and it stays set until it's freed. `set` returns true exactly when its event was neither set nor freed. It wakes every waiter, in `wait` or in `run_once`, and nobody goes to sleep for an event that's set.
- **Freeing.** A freed object stays freed. No newcomer gets its lock, and unlocking it, setting it or beginning a wait for it changes nothing. Nobody is in a queue for a freed mutex or event, or waits on a condition with a freed mutex. The step that frees some objects changes no others, and wakes just their sleepers, to fail. A mutex that was granted stands, and so does a wait whose event was set. A freed condition's waiters need a second step, which wakes exactly those that weren't notified. That a `free` takes all these steps is only tested.
- **Other lots.** A step that checks an object refuses one from another lot. The only other that it may refuse is a freed one. A refusal changes nothing.

**Also proved:**
- The table's queues are first in, first out, and a change to one item loses no other, even when the table shrinks.
- `lock`, `lock_urgently`, `try_lock` and a condition's `wait` return a guard only if a step said that they have the lock. If one of them fails, it has left its queue. `lock_urgently` queues as an urgent sleeper, and `lock` as an ordinary one.
- A caller is given the turn to initialize an event only while that's unset and nobody else has the turn. That `run_once` runs an initializer only in its turn, and then sets the event even if it's stopped, is only tested.
- A group's addresses follow the last group's, with none between them. No address is given out twice. The step that gives them out refuses exactly if they and the objects that aren't freed would pass the limit, and then changes nothing. `at` gives each index a different address in its own group.
- A group's `free` returns true only for the first call, and the count toward the limit is of the groups that aren't freed. Packing a stripe's bytes changes none of them.
- A stripe's tally never has more waits for an object than it was told of, and is never short by more than its margin, even for an object with no count. That margin is 0 until a full tally is told of another object, and is never above the tally's waits divided by its capacity.

**Where the proofs stop.** They're about calls that return, so they don't rule out a panic or a thread that never runs. Nor do they say how soon a woken sleeper looks. While its thread is busy, the others sleep on, and may time out though the lock is free. The proofs assume that Stet runs a stripe's steps one at a time, picks a stripe by the remainder of an address, and keeps a list of stripes as it was provided. They also rely on no event having a mutex's address, since a mutex's sleeper would take a set for being given the lock. "Woken" means that `Stripe.wake` has marked the sleeper. The claims and the code share the names of a byte's bits and the numbering of the queues.

**Checked on every call,** where a breach panics:
- Only a lock that a thread holds is unlocked, and a sleeper is given only a lock that's free. A freed byte isn't changed, and freeing a mutex wakes no waiter that has another.
- An object is used only in the lot that it was made in, and a condition with one mutex at a time.
- A lot has all its stripes and no others when it makes its first group.
- `is_set` isn't asked of a freed event, and only a group of one is freed by its object.
- An index is inside its group, and `new_lot`'s arguments are in range.

A breach of the first line would be a bug in this package, and ends the whole program. The others panic in the caller.

**Known to fail.** When a task with a limit on CPU time is stopped, its cleanups can run out of time too. Stet gives each about 100 ms, or the task's own limit if that's more, and all those of one type about a second.
- Of 500,000 guards, some may stay locked.
- A cleanup of yours may never get as far as calling `free`, if an earlier `free` used up the time to pack a lot of hundreds of millions. That happened to the second `free` in one cleanup, and to 5 of 20 owners of 50 million mutexes each. So in such a lot, give each group an owner of its own, and a task no more than ten owners of one type.
- A stopped `free` has time to wake about two million waiters. Any others sleep until the lot's next `free`.

**Only tested:** all the rest. A stripe is compared with a plain model, which also says whose bell each step rings and which waits are counted. Races with timeouts, cancels and panics are simulated in many orders, `run_once` and `free` are stopped at each of their steps, and the scripts in test/ use real threads.
- That the threads use those steps rightly: a woken sleeper hears its bell and looks, a guard unlocks once, and a stopped thread cleans up. So the spec's guarantees across threads, and that an initializer succeeds only once, still rest partly on tests.
- That the right sleeper is granted a lock when the one that it was granted to is stopped before it looks.
- That a notification finds the stripe where its waiters sleep, and that a notified waiter's patience counts from then.
- That a `free` picks just its group's bytes, and reaches all its stripes before it returns, even if there's another caller. That a stopped one reaches them too, whatever the sizes, and that the next gives its memory back. That it finds a freed condition's waiters, even one that's just going to sleep, and takes back an initializer's turn that was handed over.
- That a lot's memory follows its objects down, and that a report keeps a freed object's name for just as long as its count.
- That waits end on time, and at once if they have no time left.
- That a sleeper which is keeping its thread awake still times out, is canceled and gets the lock as any other does, and that it stops when it should.
- That each object gets one byte of its own, that a lot takes no more memory for having grown in steps, and that the memory for waiters is given back, even if a few of them stay.
- That every real wait and no other is told to a tally, and that a report names the right objects and carries the largest of the stripes' margins. Also that counts take no more memory than they should, and give it back.
- That the check of a lot's stripes finds every list that isn't whole, and that a refusal stops only its caller and leaves both lots as they were.

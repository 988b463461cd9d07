# Reviews

## 2027-01-07, a second look
Three more bugs. This review looked at `run_once` under limits, and at small groups that share a lot with a large one. The numbers are from programs made by `stet build`, on four cores. The first review's bugs, below, are still open.

### Bug 3: an initializer that has succeeded is run again, if its job is stopped just then
```stet
import parking { Events }
import tasks

locked port Bank = Accounts { pay_a_cent, balance }

type Accounts { balances: List<Int> = List.filled(1000, 0) }

fn Accounts.pay_a_cent(edit self) {
  for edit balance in @balances { balance += 1 }
}

fn Accounts.balance(self, account: Int) -> Int { @balances[account] }

fn main() {
  with parking.Lot = parking.new_lot(), Bank = Accounts {} {
    paid = Events.new("paid", 500_000)

    // A job that's stopped is run again, and run_once skips the payments that were made.
    while not paid.at(499_999).is_set() {
      tasks.isolated(tasks.Limits { cpu: :total(50ms) }, () => {
        for n in 0..500_000 { paid.at(n).run_once(() => Bank.pay_a_cent()) }
      }) catch _ {}
    }

    Console.print("balance {Bank.balance(0)}")
  }
}
```
**The right answer** is 500000. Rule 5 says that an event's "initializer never succeeds twice", and none of these fails, panics or is stopped halfway.

**What it did,** in 5 runs of 5: it printed 500001 or 500002. There was one extra payment for each stop that Stet logged inside `Event.set`, after the initializer had returned. That was about half of the stops. With no limit it printed 500000.

It needs no large group, only a job that reaches its limit. With one event, and an initializer that made one change that took longer than the limit, three callers in a row each ran it to its end, and the event was still unset.

### Bug 4: a thousand more objects take a quarter more memory, and requests then run out
Run this with `STET_MEMORY=1200M`.
```stet
import parking { Events, Mutexes }
import runtime
import tasks

fn main() {
  with parking.Lot = parking.new_lot(max_objects: 1_000_001_000) {
    _rows = Mutexes.new("rows", 1_000_000_000)
    serve_a_request()
    _steps = Events.new("steps", 1000)
    serve_a_request()
  }
}

fn serve_a_request() {
  _ = tasks.sleep(3s)
  Console.print("{(runtime.read(:memory) else 0) / 1_000_000} MB in use")
  tasks.isolated(() => {
    reply = List.filled(1_000_000, u8(1))
    _ = tasks.sleep(100ms)
    Console.print("served {reply.size} bytes")
  }) catch e { Console.print("{e}") }
}
```
**The right answer** is that both requests are served, with about the same memory in use. Rule 6 says that "until something is freed, an object costs one byte". README.md says to choose `max_objects` at that rate, and this limit leaves a quarter to spare.

**What it did,** in every run: memory went from 1,073 MB to 1,340 MB, and the second request failed with "the work ran out of memory". With all 1,000,001,000 objects in one group, both were served.

Smaller lots show it too. The same 1,000 events took 20 million objects from 22 MB to 26, 130 million from 142 MB to 175, and 500 million from 541 MB to 674. At 100 million there was no rise. The extra isn't resident, since the billion peaked at 1,076 MB, but Stet counts it toward the process's limit.

### Bug 5: a small `free` that's stopped is left unfinished too, if its lot is large
This ends as bug 1 does, but README.md only warns of that for "a group of 100 million objects". Here the group has 1,000.
```stet
import parking { Events, Mutexes }
import tasks

fn main() {
  with parking.Lot = parking.new_lot() {
    _rows = Mutexes.new("rows", 1_000_000_000)
    for _ in 0..43_044 { Events.new("steps", 1000).free() }

    steps = Events.new("steps", 1000)
    tasks.each_index(128, n => {
      if n < 127 { return steps.at(n).wait(10s) catch e { Console.print(e.name) } }
      _ = tasks.sleep(100ms)
      tasks.isolated(tasks.Limits { cpu: :total(50ms) }, () => { _ = steps.free() }) catch _ {}
      Console.print("is_freed {steps.is_freed()}")
    })
  }
}
```
**The right answer** is that all 127 waiters fail with `:freed`, by rule 10 and since "a `free` that's stopped halfway is finished all the same". Freeing such a group usually takes well under a millisecond, so the limit is a generous one.

**What it did,** in 4 runs of 4: it printed `is_freed true`, but 74 to 80 waiters slept until their timeout. With no waiters, 624 of the 1,000 events were left unfreed. Groups of 200 were left partly freed too.

With no limit, about one of these frees in 43,000 takes 360 to 430 ms, and holds up its thread for that long. Beside 100 million mutexes it's one in 4,300, for 35 ms, and beside four billion one took 2.6 s. Beside 200 or 400 million, a request with a limit of 50 ms was stopped by its own `free`, which was then finished. Beside a billion, no free of a group of 2 took over 10 ms.

### For the owner to decide
The documents allow this, but it could hurt a user.
1. **Freeing events whose turns have just been handed over takes quadratic time.** Many initializers failed together, each with a `run_once` caller queued behind it, and the group was freed before those woke. For 40,000 neighboring events the `free` took 7 ms. For 20,000 that were 127 rows apart it took 1.4 s, and for 40,000 it took 7.3 s.

### Tried, with nothing found
- Four threads took 2.4 million random steps beside a plain model. They made, used and freed groups of 0 to 140,000 objects, at the sizes where stripes wrap, gaps close and columns line up, with names that aren't ASCII. Every state was right, and so were the names, indexes, waits and freed marks of 210,000 entries in a report.
- 256 threads of `cores.each` and 255 of `cores.with_threads` shared a mutex and a condition, with urgent locks among the others, at three patiences.
- Guards that were returned by other tasks, or put in a locked port and taken out by another thread or job, also with a panic right afterward. Each was unlocked once, when it should be. The compiler refuses to drop a guard inside a locked port's method.
- A job that overflowed its stack, with a lock taken at each level, left none held. Jobs that panicked with up to 200,000 of their tasks asleep for a lock left no sleeper.
- Handoffs between two threads were as quick beside 400,000 idle sleepers as beside one. Dropping 400,000 guards took about as long in any of three orders.
- Three jobs contended for 12 s, for 7 million locks, and none was stopped or said to be cut short. A task that was past its deadline tried 5,000 held locks, and each failed with no panic.
- Four million groups of one cost under 70 bytes each.

## 2027-01-07, after `lock_urgently` was added
Two bugs. Both need a very large job to be stopped inside a limit on CPU time. The numbers are from programs made by `stet build`, on four cores, and will vary with the machine.

### Bug 1: a large `free` that's stopped is never finished, and its waiters sleep on
```stet
import parking { Events }
import tasks

fn main() {
  with parking.Lot = parking.new_lot() {
    rows = Events.new("rows", 200_000_000)
    tasks.each_index(128, n => {
      if n < 127 { return rows.at(n).wait(10s) catch e { Console.print(e.name) } }
      _ = tasks.sleep(100ms)
      tasks.isolated(tasks.Limits { cpu: :total(50ms) }, () => { _ = rows.free() }) catch _ {}
      Console.print("is_freed {rows.is_freed()}, count {parking.object_count()}")
    })
  }
}
```
**The right answer** is that all 127 waiters fail with `:freed`. NOTES.md says that "a `free` that's stopped halfway is finished all the same, and a group whose maker is stopped halfway is freed", and rule 10 that nobody sleeps on for a freed object.

**What it did,** in 4 runs of 4: it printed `is_freed true, count 0`, but only 39 to 66 waiters failed with `:freed`. The others slept until their timeout. Stet logged that a cleanup didn't finish. It also shows in these ways:
- **With README's pattern for a request,** `unique type Owner { rows: Mutexes } cleanup rows.free()`. An owner of 100 million mutexes ran past a limit of 100 ms. The group then said that it was freed, but 18 of its first 127 mutexes could still be locked, and 16 MB stayed in use. So it went with 200 million and a panic, under a limit of 50 ms, and with a billion under a limit of 1 s. Calling `free` again finished the job.
- **As lost memory, against rule 6.** Five `isolated` calls in a row, each with a limit of 50 ms, made 200 million mutexes for such an owner and were stopped. 176 MB stayed in use, though `object_count()` counted none of them. Nobody has those groups, so nobody can free them again.

An owner of 60 million was freed in full under a limit of 50 ms. So was one of 200 million after a panic, with no limit or with a server's default.

### Bug 2: a stopped task that holds very many locks leaves some locked for good
```stet
import parking { Mutexes }
import tasks

fn main() {
  with parking.Lot = parking.new_lot() {
    rows = Mutexes.new("rows", 1_000_000)
    tasks.isolated(tasks.Limits { cpu: :total(500ms) }, () => {
      _guards = List.filled_by(rows.size(), row => rows.at(row).try_lock())
      panic("a bug in the audit")
    }) catch _ {}

    _ = tasks.sleep(2s)
    var held = 0
    for row in 0..rows.size() {
      if rows.at(row).try_lock() is none { held += 1 }
    }

    Console.print("still held {held}")
  }
}
```
**The right answer** is 0, since NOTES.md says that "a panic releases its task's locks". Taking and dropping these guards takes about 30 ms, so the limit is a generous one.

**What it did,** in 4 runs of 4: 179,000 to 435,000 mutexes stayed locked, with no guard left to unlock them. Stet logged that cleanups weren't run. With 500,000 guards and a limit of 200 ms, 55,000 to 73,000 stayed locked. A task with three million that was stopped by a limit of 1 s left two million locked. With 300,000 guards and 100 ms, or a million and no limit or a server's default, all were released, though a million took 4 to 5 s.

### For the owner to decide
The documents allow each of these, but they could hurt a user.
1. **No patience gets an urgent caller past jobs that keep coming back.** Twenty jobs on one thread each lock a row for 10 ms, in a loop, and then an urgent caller comes. At a patience of 1 ms or 100 ms it waited 200 ms, behind all twenty. At `forever` it waited until the jobs ended, since the job that unlocks takes the lock again as a newcomer. Should ordinary newcomers have to wait behind an urgent sleeper?
2. **At the default patience, urgency does nothing for the ticket's own example.** This is the open question in NOTES.md. Behind 50 queued jobs of 10 ms, an urgent caller waited 504 ms. At a patience of 100 ms or `forever` it waited 5 ms.
3. **Sleepers can time out while their lock is free.** At a patience of 10 s or `forever`, an ordinary sleeper was woken while its thread computed for 2 s. A newcomer then had the lock for 100 ms, and another thread called `lock_urgently(1s)` meanwhile. That failed with `:timed_out`, though the lock was free for the last 950 ms, and `try_lock` could take it. The ticket lets a woken sleeper go first, but it and rule 2 also say that nobody is left asleep for a free lock.
4. **That can hold the oldest sleeper past its patience too.** At a patience of 200 ms, an urgent sleeper was woken on a busy thread. The oldest slept for 540 ms, with the lock free for 460 of them, and the urgent one still went first.
5. **A condition's timeout doesn't bound its wait.** `wait_until(guard, 10ms, …)` was notified in time by a thread that kept the mutex for 1 s. It failed with `:timed_out` after that second.
6. **A condition can't take a new mutex right after its old one is freed.** That wait panicked, since the old mutex's waiter had been woken but hadn't returned yet.
7. **A guard that's unlocked in another lot leaves its mutex locked for good,** as README.md says and tests/wrong_lot.tests shows.

### Tried, with nothing found
- Eighteen tasks on six threads mixed `lock`, `lock_urgently`, `try_lock`, condition waits and notifications, while making and freeing small groups. They were stopped about 800,000 times by limits on CPU time and memory, by cancels and by panics, at three patiences. No lock had two holders, and no sleeper, lock or group was left behind.
- Crowds of 50,000 and 200,000, half of them urgent, were canceled, timed out, freed and let through. Crowds on as many conditions were notified, and had their conditions or their mutex freed. None took much over a second, beyond its timeout.
- Timeouts from the most negative Duration to the largest, for `lock_urgently` and `wait_until`.
- Sleepers that keep their threads awake: they didn't make `tasks.within` report a cut, use up a limit of 50 ms over 1,000 contended locks, or hang a test in simulated time.
- Both of README's examples, the server with 8,000 requests from 16 clients.
- The compiler refuses a lock inside `tasks.isolated_yielding`, so a time slice can't lose a wakeup.

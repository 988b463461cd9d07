# Reviews

## 2027-01-07, after `lock_urgently` was added
Two bugs. Both need a very large job to be stopped inside a limit on CPU time. The numbers are from programs made by `stet build`, on four cores, and will vary with the machine.

### Bug 1: a large `free` that's stopped is never finished, and its waiters sleep on
```stet
import parking { Events }
import tasks

fn main() {
  with parking.Lot = parking.new_lot() {
    rows = Events.new("rows", 200_000_000)
    tasks.each_index(128, n => {
      if n < 127 { return rows.at(n).wait(10s) catch e { Console.print(e.name) } }
      _ = tasks.sleep(100ms)
      tasks.isolated(tasks.Limits { cpu: :total(50ms) }, () => { _ = rows.free() }) catch _ {}
      Console.print("is_freed {rows.is_freed()}, count {parking.object_count()}")
    })
  }
}
```
**The right answer** is that all 127 waiters fail with `:freed`. NOTES.md says that "a `free` that's stopped halfway is finished all the same, and a group whose maker is stopped halfway is freed", and rule 10 that nobody sleeps on for a freed object.

**What it did,** in 4 runs of 4: it printed `is_freed true, count 0`, but only 39 to 66 waiters failed with `:freed`. The others slept until their timeout. Stet logged that a cleanup didn't finish. It also shows in these ways:
- **With README's pattern for a request,** `unique type Owner { rows: Mutexes } cleanup rows.free()`. An owner of 100 million mutexes ran past a limit of 100 ms. The group then said that it was freed, but 18 of its first 127 mutexes could still be locked, and 16 MB stayed in use. So it went with 200 million and a panic, under a limit of 50 ms, and with a billion under a limit of 1 s. Calling `free` again finished the job.
- **As lost memory, against rule 6.** Five `isolated` calls in a row, each with a limit of 50 ms, made 200 million mutexes for such an owner and were stopped. 176 MB stayed in use, though `object_count()` counted none of them. Nobody has those groups, so nobody can free them again.

An owner of 60 million was freed in full under a limit of 50 ms. So was one of 200 million after a panic, with no limit or with a server's default.

### Bug 2: a stopped task that holds very many locks leaves some locked for good
```stet
import parking { Mutexes }
import tasks

fn main() {
  with parking.Lot = parking.new_lot() {
    rows = Mutexes.new("rows", 1_000_000)
    tasks.isolated(tasks.Limits { cpu: :total(500ms) }, () => {
      _guards = List.filled_by(rows.size(), row => rows.at(row).try_lock())
      panic("a bug in the audit")
    }) catch _ {}

    _ = tasks.sleep(2s)
    var held = 0
    for row in 0..rows.size() {
      if rows.at(row).try_lock() is none { held += 1 }
    }

    Console.print("still held {held}")
  }
}
```
**The right answer** is 0, since NOTES.md says that "a panic releases its task's locks". Taking and dropping these guards takes about 30 ms, so the limit is a generous one.

**What it did,** in 4 runs of 4: 179,000 to 435,000 mutexes stayed locked, with no guard left to unlock them. Stet logged that cleanups weren't run. With 500,000 guards and a limit of 200 ms, 55,000 to 73,000 stayed locked. A task with three million that was stopped by a limit of 1 s left two million locked. With 300,000 guards and 100 ms, or a million and no limit or a server's default, all were released, though a million took 4 to 5 s.

### For the owner to decide
The documents allow each of these, but they could hurt a user.
1. **No patience gets an urgent caller past jobs that keep coming back.** Twenty jobs on one thread each lock a row for 10 ms, in a loop, and then an urgent caller comes. At a patience of 1 ms or 100 ms it waited 200 ms, behind all twenty. At `forever` it waited until the jobs ended, since the job that unlocks takes the lock again as a newcomer. Should ordinary newcomers have to wait behind an urgent sleeper?
2. **At the default patience, urgency does nothing for the ticket's own example.** This is the open question in NOTES.md. Behind 50 queued jobs of 10 ms, an urgent caller waited 504 ms. At a patience of 100 ms or `forever` it waited 5 ms.
3. **Sleepers can time out while their lock is free.** At a patience of 10 s or `forever`, an ordinary sleeper was woken while its thread computed for 2 s. A newcomer then had the lock for 100 ms, and another thread called `lock_urgently(1s)` meanwhile. That failed with `:timed_out`, though the lock was free for the last 950 ms, and `try_lock` could take it. The ticket lets a woken sleeper go first, but it and rule 2 also say that nobody is left asleep for a free lock.
4. **That can hold the oldest sleeper past its patience too.** At a patience of 200 ms, an urgent sleeper was woken on a busy thread. The oldest slept for 540 ms, with the lock free for 460 of them, and the urgent one still went first.
5. **A condition's timeout doesn't bound its wait.** `wait_until(guard, 10ms, …)` was notified in time by a thread that kept the mutex for 1 s. It failed with `:timed_out` after that second.
6. **A condition can't take a new mutex right after its old one is freed.** That wait panicked, since the old mutex's waiter had been woken but hadn't returned yet.
7. **A guard that's unlocked in another lot leaves its mutex locked for good,** as README.md says and tests/wrong_lot.tests shows.

### Tried, with nothing found
- Eighteen tasks on six threads mixed `lock`, `lock_urgently`, `try_lock`, condition waits and notifications, while making and freeing small groups. They were stopped about 800,000 times by limits on CPU time and memory, by cancels and by panics, at three patiences. No lock had two holders, and no sleeper, lock or group was left behind.
- Crowds of 50,000 and 200,000, half of them urgent, were canceled, timed out, freed and let through. Crowds on as many conditions were notified, and had their conditions or their mutex freed. None took much over a second, beyond its timeout.
- Timeouts from the most negative Duration to the largest, for `lock_urgently` and `wait_until`.
- Sleepers that keep their threads awake: they didn't make `tasks.within` report a cut, use up a limit of 50 ms over 1,000 contended locks, or hang a test in simulated time.
- Both of README's examples, the server with 8,000 requests from 16 clients.
- The compiler refuses a lock inside `tasks.isolated_yielding`, so a time slice can't lose a wakeup.

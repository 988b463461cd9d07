# Notes

## Open questions about the spec
- May a `free` that a stopped job's cleanup calls leave all its packing for later? A package can't tell such a call from any other, so it packs, as the lot's next `free` has to. In a lot of hundreds of millions, that can use up the time that the job's later cleanups need to begin their own frees (README.md, Known to fail). A call that frees without packing would avoid that, but the ticket doesn't ask for one.

## Rules that must always hold
1. A lock never has two holders, whatever a program does with its lot.
2. No wakeup is lost, even when it races with a timeout or a cancel. Nobody, urgent or ordinary, sleeps on for a lock that's free, a notification that was meant for a waiter, or an event that's set.
3. Once the oldest waiter passes the patience limit, the next unlock hands the lock directly to it, and no newcomer gets in first. Nor does an urgent sleeper that came later. Otherwise a mutex that's given up while it has urgent sleepers is handed directly to the first of them, ahead of newcomers and of any ordinary sleeper that was woken earlier.
4. A broadcast doesn't wake everyone at once. Its sleepers move onto the mutex's queue, and are woken one at a time.
5. An event happens once: it's never unset while it lasts, and its initializer never succeeds twice. Once an initializer has returned, its event ends up set unless it's freed, even if its caller is stopped just then.
6. A lot's memory follows the objects that it has now. Until something is freed, it takes no more than one group of the same total would, besides its groups' own cost and 1 MB. That's a byte for each object, which Stet may count as up to 1.25. After each `free` that isn't stopped, the lot takes at most twice what its remaining groups cost, at a byte for each object and about 80 for each group, plus 4 KB for each gap between them, plus 1 MB. The counts for reports have a fixed bound: `counts_per_stripe` of them in each of 127 stripes, which take under 3 MB at the default. A freed group's name is kept only while one of its objects has a count. All other memory grows with the waiting threads, and not with the objects or the number of past waits.
7. An object's real waits since the last reset are never fewer than its count in a report, and never more than its count plus the report's margin. An object with no count has a count of 0. That goes for freed objects too.
8. A refused call changes nothing, and other threads carry on.
9. A freed object stays freed, and nothing that's done with it or its guard ever touches an object that was made later.
10. Nobody sleeps on for a freed object, even when freeing races with a wait, a wakeup, a timeout or a cancel, and wherever a job is stopped.

## Other rules
- A sleeper has passed the patience limit once it has waited exactly that long.
- Each sort of sleeper gets a lock in the order that they joined its queue. Newcomers of either sort may slip ahead only while it has no urgent sleeper.
- A condition's waiter joins the mutex's queue when it's notified, as an ordinary sleeper however it took the lock, and its patience counts from then.
- A lock that's handed over just as a wait times out or is canceled is kept, and the call succeeds. A canceled task can also take a lock that needs no wait.
- A wait whose timeout is 0s or less, or has run out, gives up at once, and doesn't let other tasks run first. A loop of such waits still lets them run every few milliseconds.
- Mutexes aren't reentrant, so a thread that locks one twice waits for itself.
- A panic or a stop releases its task's locks, and doesn't mark them as poisoned. But a task that has a limit on CPU time and very many guards may leave some locked, since its cleanups can run out of time.
- A condition's timeout is only for the notification. A waiter that's notified in time waits for the mutex for as long as that takes.
- `notify_one` picks the oldest waiter. If that one is canceled or stopped before it has the lock again, the next gets the notification, even if it began to wait later.
- A notification with no waiter isn't kept.
- A condition takes one mutex at a time. A wait with another mutex panics until all the earlier waits have returned.
- If an initializer fails, panics or is stopped before it returns, the event isn't set, and the next caller runs its own. Its own guards are dropped before it returns, and it can be stopped there.
- `set` doesn't interrupt a running initializer, but the `run_once` calls that are queued behind it return at once, as later ones do.
- Waits for conditions and events count in a report too. So does a wait that gives up at once, but a failed `try_lock` doesn't.
- A notified waiter only counts as waiting for its mutex if that's held or wanted at the time, or if it's beaten to it.
- A wait that began before `reset_contention` adds neither a count nor its time to later reports.
- A report is ranked by the waits that are certain, and ties go to the object that was made first.
- A stripe gives back the memory for a crowd of sleepers once three quarters of them have left, whichever stay.
- While a lock is passing quickly between threads, or between requests, a few of its sleepers use processor time, which counts toward their CPU limits. Each stops after about 5 ms in a queue.
- A lot can't be copied. It's a list of stripes, and if that has lost or gained any, making an object in it panics. Their order doesn't matter.
- A group is freed a stripe at a time, while other threads carry on. So until some `free` has returned, one of its objects may be freed and another not yet. The group's own `is_freed()` is true, and it stops counting toward `max_objects`, before any is.
- By the time that a stopped job has ended, a `free` that it had begun has freed the whole group and woken its waiters, and a group that it was making is freed. If there are millions of waiters, some may have to wait for the next `free`. The lot's next `free` that isn't stopped gives back their memory, if that's still to do, and takes the time for it. Any `free` will do, even a repeated one.
- Dropping a group or an object doesn't free it.
- An object's `free` gives false if its group is freed already, whatever that group's size.
- A sleeper that has only been woken to try for a lock hasn't been handed it, so it fails if the mutex is freed before it looks.
- An initializer's turn isn't a lock that was handed over, so no initializer starts for a freed event. A `run_once` call that was given its turn but hasn't woken fails with `:freed`, or returns false if the event was set first.
- A wait that a free overtakes may count in a report, though one that begins afterward never does.
- A wait on a freed object fails with `:freed` even if it has no time left or its task is canceled. On a condition, it unlocks the guard's mutex, and doesn't panic for having another mutex than earlier waits.
- A freed object keeps its count, name and number until a reset, or until it loses the count as any object may.
- An index outside its group, a negative patience or `max_objects`, or a `counts_per_stripe` under 1 panics.

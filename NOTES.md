# Notes

## Open questions about the spec
None.

## Rules that must always hold
1. A lock never has two holders, whatever a program does with its lot.
2. No wakeup is lost, even when it races with a timeout or a cancel. Nobody sleeps on for a lock that's free, a notification that was meant for a waiter, or an event that's set.
3. Once the oldest waiter passes the patience limit, the next unlock hands the lock directly to it, and no newcomer gets in first.
4. A broadcast doesn't wake everyone at once. Its sleepers move onto the mutex's queue, and are woken one at a time.
5. An event happens once: it's never unset, and its initializer never succeeds twice.
6. An object costs one byte, besides its group's name. The counts for reports have a fixed bound: `counts_per_stripe` of them in each of 127 stripes, which take under 3 MB at the default. All other memory grows with the waiting threads, and not with the objects or the number of past waits.
7. An object's real waits since the last reset are never fewer than its count in a report, and never more than its count plus the report's margin. An object with no count has a count of 0.
8. A refused call changes nothing, and other threads carry on.

## Other rules
- A sleeper has passed the patience limit once it has waited exactly that long.
- Sleepers get a lock in the order that they joined its queue. Only newcomers slip ahead.
- A condition's waiter joins the mutex's queue when it's notified, and its patience counts from then.
- A lock that's handed over just as a wait times out or is canceled is kept, and the call succeeds. A canceled task can also take a lock that needs no wait.
- A wait whose timeout is 0s or less, or has run out, gives up at once, and doesn't let other tasks run first. A loop of such waits still lets them run every few milliseconds.
- Mutexes aren't reentrant, so a thread that locks one twice waits for itself.
- A panic releases its task's locks, and doesn't mark them as poisoned.
- A condition's timeout is only for the notification. A waiter that's notified in time waits for the mutex for as long as that takes.
- `notify_one` picks the oldest waiter. If that one is canceled or stopped before it has the lock again, the next gets the notification, even if it began to wait later.
- A notification with no waiter isn't kept.
- A condition takes one mutex at a time. A wait with another mutex panics until all the earlier waits have returned.
- If an initializer fails or panics, the event isn't set, and the next caller runs its own.
- `set` doesn't interrupt a running initializer, but the `run_once` calls that are queued behind it return at once, as later ones do.
- Waits for conditions and events count in a report too. So does a wait that gives up at once, but a failed `try_lock` doesn't.
- A notified waiter only counts as waiting for its mutex if that's held or wanted at the time, or if it's beaten to it.
- A wait that began before `reset_contention` adds neither a count nor its time to later reports.
- A report is ranked by the waits that are certain, and ties go to the object that was made first.
- A stripe gives back the memory for a crowd of sleepers once three quarters of them have left, whichever stay.
- While a lock is passing quickly between threads, or between requests, a few of its sleepers use processor time, which counts toward their CPU limits. Each stops after about 5 ms in a queue.
- A lot can't be copied. It's a list of stripes, and if that has lost or gained any, making an object in it panics. Their order doesn't matter.
- Objects can't be freed. A group keeps its bytes and counts toward `max_objects` for as long as its lot lasts, even if its maker was stopped halfway. A mutex or a condition that nobody is using is as good as new, so it can serve another object.
- An index outside its group, a negative patience or `max_objects`, or a `counts_per_stripe` under 1 panics.

# Notes

## Rules that must always hold
1. A lock never has two holders, whatever a program does with its lot.
2. No wakeup is lost, even when it races with a timeout or a cancel. Nobody, urgent or ordinary, sleeps on for a lock that's free, a notification that was meant for a waiter, or an event that's set.
3. Once the oldest waiter has waited for the patience limit or longer, the next unlock hands the lock directly to it, and no newcomer gets in first. Nor does an urgent sleeper that came later. Otherwise a mutex that's given up while it has urgent sleepers is handed directly to the first of them, ahead of newcomers and of any ordinary sleeper that was woken earlier.
4. A broadcast doesn't wake everyone at once. Its sleepers move onto the mutex's queue, and are woken one at a time.
5. An event happens once: it's never unset while it lasts, and its initializer never succeeds twice. Once an initializer has returned, its event ends up set unless it's freed, even if its caller is stopped just then.
6. A lot's memory follows the objects that it has now. Until something is freed, it takes no more than one group of the same total would, besides its groups' own cost and 1 MB. That's a byte for each object, which Stet may count as up to 1.25. After each `free` that isn't stopped, the lot takes at most twice what its remaining groups cost, at a byte for each object and about 80 for each group, plus 4 KB for each gap between them, plus 1 MB. The counts for reports have a fixed bound: `counts_per_stripe` of them in each of 127 stripes, which take under 3 MB at the default. A freed group's name is kept only while one of its objects has a count. All other memory grows with the waiting threads, and not with the objects or the number of past waits. A stripe gives that back once three quarters of a crowd have left, whichever stay.
7. An object's real waits since the last reset are never fewer than its count in a report, and never more than its count plus the report's margin. An object with no count has a count of 0. That goes for freed objects too.
8. A refused call changes nothing, and other threads carry on.
9. A freed object stays freed, and nothing that's done with it or its guard ever touches an object that was made later.
10. Nobody sleeps on for a freed object, even when freeing races with a wait, a wakeup, a timeout or a cancel, or its job is stopped. The one exception is a stopped `free` that has millions of waiters to wake, some of which may sleep until the lot's next `free`.

## Other rules
These are the ones that README.md doesn't give.

### Locks and waits
- A lock that's handed over just as a wait times out or is canceled is kept, and the call succeeds. A canceled task can also take a lock that needs no wait.
- A wait whose timeout is 0s or less, or has run out, gives up at once, and doesn't let other tasks run first. A loop of such waits still lets them run every few milliseconds.

### Conditions
- A waiter joins the mutex's queue when it's notified, as an ordinary sleeper however it took the lock, and its patience counts from then.
- If the waiter that `notify_one` picked is canceled or stopped before it has the lock again, the next gets the notification, even if it began to wait later.

### Events
- An initializer's own guards are dropped before it returns, and it can be stopped there.
- `set` doesn't interrupt a running initializer, but the `run_once` calls that are queued behind it return at once, as later ones do.

### Freeing
- A group is freed a stripe at a time, while other threads carry on. So until some `free` has returned, one of its objects may be freed and another not yet. The group's own `is_freed()` is true, and it stops counting toward `max_objects`, before any is.
- An object's `free` gives false if its group is freed already, whatever that group's size.
- A sleeper that has only been woken to try for a lock hasn't been handed it, so it fails if the mutex is freed before it looks.
- An initializer's turn isn't a lock that was handed over, so no initializer starts for a freed event. A `run_once` call that was given its turn but hasn't woken fails with `:freed`, or returns false if the event was set first.
- A wait on a freed object fails with `:freed` even if it has no time left or its task is canceled. On a condition, it unlocks the guard's mutex, and doesn't panic for having another mutex than earlier waits. `wait_until` still runs its test first.
- A freed group's `size` and `at` still work.

### Reports
- Waits for conditions and events count too. So does a wait that gives up at once, but a failed `try_lock` doesn't. A wait that a free overtakes may count, though one that begins afterward never does.
- A notified waiter only counts as waiting for its mutex if that's held or wanted at the time, or if it's beaten to it.
- A wait that began before `reset_contention` adds neither a count nor its time to later reports.
- A report is ranked by the waits that are certain, and ties go to the object that was made first.

### Lots
- A lot can't be copied, and the order of its stripes doesn't matter.
- A negative patience or `max_objects`, or a `counts_per_stripe` under 1, panics.

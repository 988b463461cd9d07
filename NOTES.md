# Notes

## Open questions about the spec
- **Is a "one-time event" a latch, or an initializer that runs once?** The spec could mean either, so an event is both: it has `set` and `wait`, and `run_once`.
- **How long is the patience limit?** The spec gives no number. It's 1 ms unless the program chooses another for its lot.
- **What makes an object "hottest"?** It's taken to be the number of times that someone had to wait for it.
- **Can an object be freed?** The spec doesn't say. A byte stays reserved for as long as its lot lasts. A mutex or a condition that nobody is using is as good as new, so it can serve another object.

## Rules that must always hold
1. A lock never has two holders.
2. No wakeup is lost, even when it races with a timeout or a cancel. Nobody sleeps on for a lock that's free, a notification that was meant for a waiter, or an event that's set.
3. Once the oldest waiter passes the patience limit, the next unlock hands the lock directly to it, and no newcomer gets in first.
4. A broadcast doesn't wake everyone at once. Its sleepers move onto the mutex's queue, and are woken one at a time.
5. An event happens once: it's never unset, and its initializer never succeeds twice.
6. An object costs one byte. All other memory grows with the waiting threads, and not with the objects or the number of past waits.
7. A contention report never blames an object for waits that didn't happen.

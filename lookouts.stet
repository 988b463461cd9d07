// Chooses the sleepers that keep their threads awake for a while.
//
// A thread with nothing to run soon goes to sleep in the kernel, and waking it costs ten times what
// a handoff does otherwise. So while a lock is passing quickly between threads, one of its sleepers
// on each thread is a *lookout*, which yields in a loop. That only affects speed: a lookout keeps
// its place in its queue, and is woken like any other sleeper.

import tasks { UnitId }

// A lock is worth staying awake for if a sleeper was woken for it this recently,
const busy_time = 50us

// and one was woken by another thread this recently.
const shared_time = 10ms

// If a lock goes quiet during a watch, the lookouts may have been keeping its holder off the
// processor, as happens with more threads than cores. So none is posted for this long afterward.
const rest_time = 1ms

// A watch counts toward its unit's limit on CPU time, so a sleeper that has been in its queue for
// this long leaves the job to a later one.
internal const longest_watch = 5ms

// A package can't tell threads apart, only units of work. Each core of `cores.each` is one, but so
// is each request to a server, and this keeps a crowd of those from all yielding at once.
const capacity = 8

internal type Lookouts {
  units: List<UnitId> = [],
  // The latest wakeup, and the latest that one unit of work sent to another.
  wakeup: Wakeup? = none,
  crossing: Wakeup? = none,
  last_stall: MonotonicTime? = none,
} where units.size <= capacity

type Wakeup { mutex: Int, time: MonotonicTime }

internal fn Lookouts.new() -> Lookouts { Lookouts {} }

internal fn Lookouts.note_wakeup(edit self, mutex: Int, time: MonotonicTime, is_crossing: Bool) {
  @wakeup = Wakeup { mutex, time }
  if is_crossing { @crossing = @wakeup }
}

// Returns true if a sleeper is to be its unit's lookout. It then has to be relieved later.
internal fn Lookouts.post(edit self, unit: UnitId, mutex: Int, now: MonotonicTime) -> Bool {
  if not is_recent(@wakeup, mutex, now, busy_time) { return false }
  if not is_recent(@crossing, mutex, now, shared_time) { return false }
  if @last_stall is some(time) and now - time < rest_time { return false }
  if @units.size == capacity or @units.has(unit) { return false }
  @units.push(unit)
  true
}

// Relieves a lookout whose wait isn't over at the end of its watch.
internal fn Lookouts.end_watch(edit self, unit: UnitId, mutex: Int, now: MonotonicTime) {
  @relieve(unit)
  if not is_recent(@wakeup, mutex, now, busy_time) { @last_stall = now }
}

internal fn Lookouts.relieve(edit self, unit: UnitId) {
  _ = @units.swap_remove(@units.find(unit) else panic("only a lookout is relieved"))
}

fn is_recent(wakeup: Wakeup?, mutex: Int, now: MonotonicTime, limit: Duration) -> Bool {
  wakeup is some(latest) and latest.mutex == mutex and now - latest.time < limit
}

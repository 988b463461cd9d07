part of parking

// A group of conditions, numbered from 0.
pub type Conditions { span: Span }

// Lets a thread that holds a mutex sleep until another has changed what that mutex protects. Copies
// refer to the same condition.
pub type Condition { address: Int, lot: Notify }

// Keeps a condition bound to a mutex for the length of one wait.
unique type Bond { condition: Int } cleanup Lot.unbind(condition)

// The name is for contention reports.
pub fn Conditions.new(name: Str, size: Size) -> Conditions uses Lot {
  Conditions { span: reserve(:condition, name, size) }
}

pub fn Conditions.size(self) -> Size { @span.size }

pub fn Conditions.at(self, index: Int) -> Condition {
  require 0 <= index < @size()
  claim result.address == @span.address_of(index) and 0 <= index < @span.size

  Condition { address: @span.address_of(index), lot: @span.lot }
}

// Frees every condition of the group. Their waiters fail with `:freed`, unless they were notified.
// Only the first call returns true.
pub fn Conditions.free(self) -> ignorable Bool uses Lot { free_group(@span.number, @span.lot) }

pub fn Conditions.is_freed(self) -> Bool uses Lot { is_group_freed(@span) }

// Makes a group of one. A group's name takes far more than a byte, so make many conditions
// together.
pub fn Condition.new(name: Str) -> Condition uses Lot { Conditions.new(name, 1).at(0) }

// Frees a group of one. In a larger group that isn't freed, this panics.
pub fn Condition.free(self) -> ignorable Bool uses Lot { free_object(@address, @lot) }

pub fn Condition.is_freed(self) -> Bool uses Lot { is_object_freed(@address, @lot) }

// Returns the guard once `is_ready` is true. That's tested with the lock held, at once and after
// each notification. If this fails, the lock isn't held.
pub fn Condition.wait_until<E>(
  self,
  take guard: Guard,
  timeout: Duration = forever,
  is_ready: fn() -> Bool fails E,
) -> Guard fails Interrupted | E uses Clock, Lot, tasks {
  var held = take guard
  if timeout == forever {
    while not is_ready() { held = @wait(held) }
    return held
  }

  start = Clock.monotonic()
  while not is_ready() { held = @wait(held, timeout - (Clock.monotonic() - start)) }
  held
}

// Unlocks the mutex and goes to sleep in one step, and returns a new guard after a notification.
// Another thread may have had the lock in between, so test the state again, as `wait_until` does.
//
// The timeout is only for the notification. One that comes in time is never dropped, however long
// the mutex then takes. If this fails, the lock isn't held.
//
// It panics if a wait on this condition with another mutex hasn't returned yet.
pub fn Condition.wait(self, take guard: Guard, timeout: Duration = forever) -> Guard
    fails Interrupted uses Lot, tasks {
  // It returns a guard exactly if the lot gave it the lock again.
  claim if succeeds { result.address == guard.address and is_wait_over() }
  claim if fails {
    not is_wait_over() and (Lot.unlock_and_listen never returned _ or has_left())
  }

  mutex = Mutex { address: guard.address, lot: guard.lot }
  _bond = @bind(mutex)
  seat = begin_wait(() => Lot.unlock_and_listen(mutex.address, mutex.lot, @address))
  ticket = Ticket { seat }
  guard.cancel_cleanup()
  outcome = @listen(ticket, timeout) else ticket.wait_for_mutex()
  ticket.redeem(outcome)
  mutex.guard()
}

// Checks that a wait with this mutex may begin, and counts it.
inline fn Condition.bind(self, mutex: Mutex) -> Bond fails Interrupted {
  // These can't be left to the mutex's step, since by then a wait has been counted.
  if mutex.lot != @lot { panic_in_wrong_lot() }
  if mutex.is_freed() { fail Interrupted.freed }
  is_bound = begin_wait(() => Lot.bind(@address, @lot, mutex.address))
  if not is_bound { panic("a condition was waited on with two mutexes at once") }
  Bond { condition: @address }
}

// Sleeps as `Ticket.sleep` does, unless the condition has been freed.
inline fn Condition.listen(self, ticket: Ticket, timeout: Duration) -> Outcome? {
  // Whoever has freed the condition since `bind` may have looked for its listeners too soon. An
  // `atomic` block would rule that out, but a package that has one must be trusted.
  if @is_freed() {
    Lot.close_condition(ticket.seat.address, @address)
    return none
  }

  ticket.sleep(timeout, ticket.seat.is_lookout)
}

// Stops listening. If a notification came first, this waits for the mutex with no timeout.
inline fn Ticket.wait_for_mutex(self) -> Outcome? {
  Seat { address, slot, .. } = @seat
  if not Lot.stop_listening(address, slot) { return none }
  match Lot.resume(address, slot) {
    :over(outcome) => outcome
    :waiting(pending) => @sleep(forever, pending.is_lookout)
  }
}

// Notifies the thread that has waited longest, and returns false if none is waiting. If that thread
// is canceled before it has the lock again, the notification goes to the next.
pub fn Condition.notify_one(self) -> ignorable Bool uses Lot {
  mutex = @bound_mutex() else return false
  Lot.notify_one(mutex, @address)
}

// Notifies every waiting thread, and returns how many there were. They move onto the mutex's queue
// in their sleep, and each is woken when it's their turn for the lock.
pub fn Condition.notify_all(self) -> ignorable Size uses Lot {
  mutex = @bound_mutex() else return 0
  Lot.notify_all(mutex, @address)
}

fn Condition.bound_mutex(self) -> Int? {
  Lot.bound_mutex(@address, @lot) catch _ { panic_in_wrong_lot() }
}

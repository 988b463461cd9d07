part of parking

// A group of mutexes, numbered from 0. Keep the group and use your objects' own indexes, and each
// mutex costs only its byte in the lot.
pub type Mutexes { span: Span }

// Refers to a mutex. Copies refer to the same one.
pub type Mutex { address: Int, lot: Notify }

// Holds a mutex until it's dropped, even if that's by a failure or a panic.
pub unique type Guard { address: Int, lot: Notify } cleanup unlock_mutex(address, lot)

// The name is for contention reports.
pub fn Mutexes.new(name: Str, size: Size) -> Mutexes uses Lot {
  Mutexes { span: reserve(:mutex, name, size) }
}

pub fn Mutexes.size(self) -> Size { @span.size }

pub fn Mutexes.at(self, index: Int) -> Mutex {
  require 0 <= index < @size()
  claim result.address == @span.address_of(index) and 0 <= index < @span.size

  Mutex { address: @span.address_of(index), lot: @span.lot }
}

// Frees every mutex of the group, and their waiters fail with `:freed`. A holder keeps its guard.
// Only the first call returns true.
pub fn Mutexes.free(self) -> ignorable Bool uses Lot { free_group(@span.number, @span.lot) }

pub fn Mutexes.is_freed(self) -> Bool uses Lot { is_group_freed(@span) }

// Makes a group of one. A group's name takes far more than a byte, so make many mutexes together.
pub fn Mutex.new(name: Str) -> Mutex uses Lot { Mutexes.new(name, 1).at(0) }

// Frees a group of one. In a larger group that isn't freed, this panics.
pub fn Mutex.free(self) -> ignorable Bool uses Lot { free_object(@address, @lot) }

pub fn Mutex.is_freed(self) -> Bool uses Lot { is_object_freed(@address, @lot) }

// Takes the lock, and sleeps while someone else has it. If this fails, the lock isn't held. A lock
// that arrives just as the time runs out is kept, and the call succeeds.
//
// A thread that locks a mutex which it already holds waits for itself.
pub fn Mutex.lock(self, timeout: Duration = forever) -> Guard fails Interrupted uses Lot, tasks {
  claim if succeeds { result.address == @address and was_given(@address) } else { has_nothing() }
  claim before Lot.lock_or_queue(_, _, is_urgent) { not is_urgent }

  @acquire(timeout, is_urgent: false)
}

// Is like `lock`, but if it has to sleep, it's handed the lock ahead of newcomers and the mutex's
// ordinary sleepers, and behind its urgent ones. The oldest sleeper is still handed the lock once
// it has passed the lot's patience limit, so urgent callers can't starve the others.
pub fn Mutex.lock_urgently(self, timeout: Duration = forever) -> Guard fails Interrupted
    uses Lot, tasks {
  claim if succeeds { result.address == @address and was_given(@address) } else { has_nothing() }
  claim before Lot.lock_or_queue(_, _, is_urgent) { is_urgent }

  @acquire(timeout, is_urgent: true)
}

inline fn Mutex.acquire(self, timeout: Duration, is_urgent: Bool) -> Guard fails Interrupted {
  queued = begin_wait(() => Lot.lock_or_queue(@address, @lot, is_urgent))
  if queued is some(seat) { wait_at(seat, timeout) }
  @guard()
}

// The lot gave the caller a lock, at once or after a wait.
spec fn was_given(mutex: Int) -> Bool { Lot.lock_or_queue(mutex) returned none or is_wait_over() }

// The lot gave the caller no lock, and it isn't in a queue.
spec fn has_nothing() -> Bool {
  Lot.lock_or_queue never returned none
    and not is_wait_over()
    and (Lot.lock_or_queue failed _ or has_left())
}

// Takes the lock if that needs no wait.
pub fn Mutex.try_lock(self) -> Guard? uses Lot {
  claim (result is not none) == (Lot.try_lock(@address) returned true)
  claim if result is some(guard) { guard.address == @address }

  is_taken = Lot.try_lock(@address, @lot) catch _ { panic_in_wrong_lot() }
  if is_taken { @guard() } else { none }
}

// Unlocks now, without waiting for the end of the guard's block.
pub fn Guard.unlock(take self) uses Lot { _ = take self }

fn unlock_mutex(address: Int, lot: Notify) {
  Lot.unlock(address, lot) catch _ { panic_in_wrong_lot() }
}

fn Mutex.guard(self) -> Guard { Guard { address: @address, lot: @lot } }

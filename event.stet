part of parking

// A group of events, numbered from 0.
pub type Events { span: Span }

// Something that happens once, and that threads can wait for. Copies refer to the same event.
pub type Event { address: Int, lot: Notify, likely_mutex: Int }

// The name is for contention reports.
pub fn Events.new(name: Str, size: Size) -> Events uses Lot {
  Events { span: reserve(:event, name, size) }
}

pub fn Events.size(self) -> Size { @span.size }

pub fn Events.at(self, index: Int) -> Event {
  require 0 <= index < @size()
  claim result.address == @span.first + index and 0 <= index < @span.size

  address = @span.first + index
  Event { address, lot: @span.lot, likely_mutex: address + @span.to_mutex }
}

// Makes a group of one. A group's name takes far more than a byte, so make many events together.
pub fn Event.new(name: Str) -> Event uses Lot { Events.new(name, 1).at(0) }

pub fn Event.is_set(self) -> Bool uses Lot { Lot.is_set(@address, @lot) }

// Sets the event for good, and wakes every thread in `wait`. Only the first call returns true.
pub fn Event.set(self) -> ignorable Bool uses Lot { Lot.set(@address, @lot) }

// Sleeps until the event is set.
pub fn Event.wait(self, timeout: Duration = forever) fails Interrupted uses Lot, tasks {
  if Lot.listen_unless_set(@address, @lot) is some(seat) { wait_at(seat, timeout) }
}

// Unless the event is set, calls `initialize` and then sets it. Returns whether this call did so.
//
// One initializer runs at a time, and other callers sleep until it ends, for at most `timeout`. If
// it fails or panics, the event isn't set and the next caller runs its own. So an initializer that
// is canceled halfway has to fail, and not just return.
pub fn Event.run_once<E>(
  self,
  timeout: Duration = forever,
  initialize: fn() fails E,
) -> ignorable Bool fails Interrupted | E uses Lot, tasks {
  if Lot.is_set_beside(@address, @lot, @likely_mutex) { return false }
  guard = if Lot.try_initialize(@address, @lot) {
    Guard { address: @address, lot: @lot }
  } else {
    @wait_for_turn(timeout) else return false
  }

  initialize()
  Lot.set_and_unlock(@address, @lot)
  guard.cancel_cleanup()
  true
}

// Returns the lock around the initializer, or none if the event is set by then.
fn Event.wait_for_turn(self, timeout: Duration) -> Guard? fails Interrupted {
  // The event is tested again once the lock is held, so an initializer that has succeeded is seen.
  claim if succeeds and result is not none {
    Mutex.lock returned _ and after Mutex.lock returned _ { Lot.is_set(@address) returned false }
  }

  if @is_set() { return none }
  guard = Mutex { address: @address, lot: @lot }.lock(timeout) catch e {
    if @is_set() { return none }
    fail e
  }

  if @is_set() { none } else { guard }
}

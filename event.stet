part of parking

// A group of events, numbered from 0.
pub type Events { span: Span }

// Something that happens once, and that threads can wait for. Copies refer to the same event.
pub type Event { address: Int, lot: Notify, to_mutex: Int }

// The right to run an event's initializer, which passes to the next caller when it's dropped. Once
// the event is set, a turn means nothing.
unique type Turn { address: Int, lot: Notify } cleanup end_turn(address, lot)

// Sets an event whose initializer has returned, if a limit stops its caller before it can. A thread
// can be stopped at its next change of the lot, so this has to be built first.
unique type Success { event: Event } cleanup event.set()

// The name is for contention reports.
pub fn Events.new(name: Str, size: Size) -> Events uses Lot {
  Events { span: reserve(:event, name, size) }
}

pub fn Events.size(self) -> Size { @span.size }

pub fn Events.at(self, index: Int) -> Event {
  require 0 <= index < @size()
  claim result.address == @span.address_of(index) and 0 <= index < @span.size

  Event { address: @span.address_of(index), lot: @span.lot, to_mutex: @span.to_mutex }
}

// Frees every event of the group. Their waiters fail with `:freed`, but a running initializer
// finishes. Only the first call returns true.
pub fn Events.free(self) -> ignorable Bool uses Lot { free_group(@span.number, @span.lot) }

pub fn Events.is_freed(self) -> Bool uses Lot { is_group_freed(@span) }

// Makes a group of one. A group's name takes far more than a byte, so make many events together.
pub fn Event.new(name: Str) -> Event uses Lot { Events.new(name, 1).at(0) }

// Frees a group of one. In a larger group that isn't freed, this panics.
pub fn Event.free(self) -> ignorable Bool uses Lot { free_object(@address, @lot) }

pub fn Event.is_freed(self) -> Bool uses Lot { is_object_freed(@address, @lot) }

// It panics if the event has been freed, since neither answer would be true.
pub fn Event.is_set(self) -> Bool uses Lot {
  Lot.is_set(@address, @lot) catch refusal {
    if refusal is Freed(_) { panic("an object was used after it was freed") }
    panic_in_wrong_lot()
  }
}

// Sets the event for good, and wakes every thread that's waiting for it. Only the first call
// returns true.
pub fn Event.set(self) -> ignorable Bool uses Lot {
  Lot.set(@address, @lot) catch _ { panic_in_wrong_lot() }
}

// Sleeps until the event is set.
pub fn Event.wait(self, timeout: Duration = forever) fails Interrupted uses Lot, tasks {
  queued = begin_wait(() => Lot.listen_unless_set(@address, @lot))
  if queued is some(seat) { wait_at(seat, timeout) }
}

// Unless the event is set, calls `initialize` and then sets it. Returns whether this call did so.
//
// One initializer runs at a time, and other callers sleep until it ends or the event is set, for at
// most `timeout`. If it fails, panics or is stopped before it returns, the event isn't set and the
// next caller runs its own. So an initializer that is canceled halfway has to fail, and not just
// return. Once it has returned, the event is set even if its caller is stopped just then.
pub fn Event.run_once<E>(
  self,
  timeout: Duration = forever,
  initialize: fn() fails E,
) -> ignorable Bool fails Interrupted | E uses Lot, tasks {
  was_set = begin_wait(() => Lot.is_set_beside(@address, @lot, @to_mutex))
  if was_set { return false }
  has_turn = begin_wait(() => Lot.try_initialize(@address, @lot))
  turn = if has_turn { @turn() } else { @wait_to_initialize(timeout) else return false }

  initialize()
  success = Success { event: self }
  @set()
  success.cancel_cleanup()
  turn.cancel_cleanup()
  true
}

// Sleeps until it's this caller's turn, or returns none once the event is set.
fn Event.wait_to_initialize(self, timeout: Duration) -> Turn? fails Interrupted {
  // The step that gives a turn tests the event, so an initializer that has succeeded is seen.
  claim if succeeds and result is some(turn) {
    turn.address == @address
      and (Lot.queue_for_turn(@address) returned :over(:lock) or was_told(:lock))
  }

  progress = begin_wait(() => Lot.queue_for_turn(@address, @lot))
  outcome = match progress {
    :over(at_once) => at_once
    :waiting(seat) => wait_at(seat, timeout)
  }

  if outcome is :lock { @turn() } else { none }
}

fn Event.turn(self) -> Turn { Turn { address: @address, lot: @lot } }

fn end_turn(address: Int, lot: Notify) {
  Lot.end_turn(address, lot) catch _ { panic_in_wrong_lot() }
}

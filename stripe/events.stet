// Waiting for an event, taking turns to initialize it, and setting it.

part of stripe

internal inline fn Stripe.is_set(self, event: Int, lot: Notify) -> Bool fails WrongLot | Freed {
  claim fails == @refuses(event, lot)
  claim if succeeds { result == @flags(position_of(event)).has_happened }

  (@check_live(event, lot) & has_happened) != 0
}

// Tests an event, and meanwhile fetches the byte of the mutex that's likely to be locked next.
internal fn Stripe.is_set_beside(self, event: Int, lot: Notify, to_mutex: Int) -> Bool
    fails WrongLot | Freed {
  claim fails == @refuses(event, lot)

  @states.prefetch(position_of(event) + to_mutex)
  @is_set(event, lot)
}

// Returns none if the event is set, or else gives the caller a seat until it is.
internal fn Stripe.listen_unless_set(edit self, event: Int, lot: Notify) -> Seat?
    fails WrongLot | Freed uses Clock, tasks {
  spec at = position_of(event)
  claim fails == (old self).refuses(event, lot)
  claim if succeeds { (result is none) == (old self).flags(at).has_happened }
  claim if succeeds and result is some(seat) { @is_new_in_queue(seat.slot, event_queue(at)) }

  if @is_set(event, lot) { return none }
  seat = @add_sleeper(event)
  @sleepers.join(seat.slot, event_queue(position_of(event)))
  proof listings_stay_true(old @sleepers, @sleepers, @urgent, seat.slot)
  @tally.add_wait(event)
  @set_bits(event, had_listeners)
  seat
}

// Takes the lock around an event's initializer, if the event isn't set and that needs no wait.
internal fn Stripe.try_initialize(edit self, event: Int, lot: Notify) -> Bool fails WrongLot | Freed
    uses Clock, tasks {
  spec at = position_of(event)
  spec is_given = succeeds and result
  claim fails == (old self).refuses(event, lot)
  claim if (old self).keeps_rules() { @has_given(old self, at, is_given) }

  // An initializer never starts at once if the event is set, or if another is running.
  claim if is_given {
    not (old self).flags(at).has_happened and not (old self).flags(at).is_locked
  }

  claim if is_given { @flags(at).is_locked }
  claim if (old self).keeps_rules() and is_given { (old self).has_patient_queue(at) }

  // It does start if the event is unset, and nobody has or wants a turn.
  claim if succeeds and not (old self).flags(at).has_happened and (old self).is_unwanted(event) {
    result
  }

  @check_lot(lot)
  @try_swap(event, from: 0, to: locked) or (not @is_set(event, lot) and @try_lock(event, lot))
}

// Gives the caller a seat, unless the event is set or the caller can have its lock at once.
internal fn Stripe.queue_for_turn(edit self, event: Int, lot: Notify) -> Progress<Seat>
    fails WrongLot | Freed uses Clock, tasks {
  spec at = position_of(event)
  spec was_set = (old self).flags(at).has_happened
  spec is_given = succeeds and result is :over(:lock)
  claim fails == (old self).refuses(event, lot)
  claim if (old self).keeps_rules() { @has_given(old self, at, is_given) }
  claim if (old self).keeps_rules() and is_given { (old self).has_patient_queue(at) }
  claim if succeeds { (result is :over(:set_event)) == was_set }
  claim if succeeds and result is :waiting(seat) { @is_new_in_queue(seat.slot, lock_queue(at)) }

  if @is_set(event, lot) { return :over(:set_event) }
  if @lock_or_queue(event, lot) is some(seat) { :waiting(seat) } else { :over(:lock) }
}

// Lets the next caller try its initializer. Nobody wants the lock of an event that's set or freed,
// so then it doesn't matter whether this caller has it.
internal fn Stripe.end_turn(edit self, event: Int, lot: Notify) fails WrongLot uses Clock, tasks {
  spec at = position_of(event)
  claim fails == (lot != @lot)
  claim if fails or (old self).flags(at).has_happened or (old self).is_freed_at(event) {
    identical(self, old self)
  } else if (old self).keeps_rules() {
    @has_taken_back(old self, at) and @has_served_next(old self, at)
  }

  @check_lot(lot)
  if not @has(event, has_happened | freed) { @release(event) }
}

// Returns false if the event was set already, or is freed.
internal fn Stripe.set(edit self, event: Int, lot: Notify) -> Bool fails WrongLot
    uses Clock, tasks {
  spec at = position_of(event)
  claim fails == (lot != @lot)
  claim if (old self).is_freed_at(event) {
    (fails or not result) and identical(self, old self)
  } else if succeeds {
    result != (old self).flags(at).has_happened and @flags(at).has_happened
  }

  claim @sets_no_other_event(old self, at)

  // Everyone who was waiting for it is woken, and so is everyone who wanted to initialize it.
  claim if succeeds and (old self).keeps_rules() { @has_dismissed_waiters(old self, event) }

  @check_lot(lot)
  if @try_swap(event, from: locked, to: locked | has_happened) { return true }
  if @has(event, has_happened | freed) { return false }
  @set_bits(event, has_happened)
  prove if (old self).keeps_rules() { @is_announcing(event) }
  if @has(event, had_listeners | has_lock_queue) { @dismiss_waiters(event, :dismissed) }
  true
}

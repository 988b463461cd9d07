// Waiting on a condition, and moving its listeners onto their mutex's queue.

part of stripe

// A condition's listeners sleep in the stripe of their mutex, and this says which that is. So going
// to sleep as the mutex is unlocked, and moving onto its queue, each take one stripe and one step.
type Binding { mutex: Int, waiters: Size }

// Counts one more waiter on a condition, or returns false if its waiters have another mutex.
internal fn Stripe.bind(edit self, condition: Int, lot: Notify, mutex: Int) -> Bool
    fails WrongLot | Freed {
  claim fails == (old self).refuses(condition, lot)
  claim if succeeds and not result { identical(self, old self) }

  @check_live(condition, lot)
  edit binding = @bindings.get_or_insert(condition, Binding { mutex, waiters: 0 })
  if binding.mutex != mutex { return false }
  binding.waiters += 1
  @tally.add_wait(condition)
  @set_bits(condition, is_bound)
  true
}

internal fn Stripe.unbind(edit self, condition: Int) {
  edit binding = @bindings.get(condition) else panic("each unbind follows a bind")
  binding.waiters -= 1
  if binding.waiters > 0 { return }
  @bindings.swap_remove(condition)
  if not @has(condition, freed) { @clear_bits(condition, is_bound) }
  if @binding_peak.should_shrink(@bindings.size) { @bindings.shrink_to_fit() }
}

// Returns the mutex that a condition's waiters have, or none if there are no waiters.
internal fn Stripe.bound_mutex(self, condition: Int, lot: Notify) -> Int? fails WrongLot {
  claim fails == (lot != @lot)

  @check_lot(lot)
  if @has(condition, is_bound) { @bindings.get(condition)?.mutex } else { none }
}

internal fn Stripe.unlock_and_listen(edit self, mutex: Int, lot: Notify, condition: Int) -> Seat
    fails WrongLot | Freed uses Clock, tasks {
  spec at = position_of(mutex)
  claim fails == (old self).refuses(mutex, lot)
  claim if succeeds and (old self).keeps_rules() {
    @has_taken_back(old self, at) and @has_served_next(old self, at)
  }

  claim if succeeds { @is_new_in_queue(result.slot, condition_queue(condition)) }
  claim if succeeds { @lock_of(result.slot) == at }

  @check_live(mutex, lot)
  @release(mutex)
  seat = @add_sleeper(mutex)
  spec seated = @sleepers
  @audiences.add(position_of(mutex), condition_queue(condition))
  @sleepers.join(seat.slot, condition_queue(condition))
  proof listings_stay_true(seated, @sleepers, @urgent, seat.slot)
  seat
}

// Returns true if a listener has been notified. Otherwise no notification can reach it from now on.
internal fn Stripe.stop_listening(edit self, _mutex: Int, slot: Size) -> Bool {
  claim if (old self).keeps_rules() { @keeps_other_sleepers(old self, slot) }

  // A notification that came first stands.
  claim result == ((old self).state_of(slot) != :listening)
  claim if result { identical(self, old self) } else { @sleepers.queue_of(slot) is none }

  if @sleepers.at(slot).state is not :listening { return true }
  @leave_listeners(slot)
  false
}

internal fn Stripe.notify_one(edit self, _mutex: Int, condition: Int) -> Bool uses Clock, tasks {
  // It moves the condition's oldest listener, if there is one, and no other.
  claim if (old self).keeps_rules() {
    match (old @sleepers).oldest(condition_queue(condition)) {
      none => not result
      some(slot) =>
        result and @is_notified(slot, condition) and @keeps_other_listeners(old self, slot)
    }
  }

  claim if (old self).keeps_rules() { @adds_no_sleeper(old self) }

  slot = @sleepers.first(condition_queue(condition)) else return false
  @requeue(slot, Clock.monotonic(), chosen_by: condition)
  true
}

internal fn Stripe.notify_all(edit self, _mutex: Int, condition: Int) -> Size uses Clock, tasks {
  // It moves every listener onto its mutex's queue, where `one_sleeper_at_a_time` applies.
  claim if (old self).keeps_rules() {
    every slot: Size {
      (old @sleepers).queue_of(slot) != condition_queue(condition)
        or (@state_of(slot) is some(:asleep | :roused | :granted) and not @is_urgent(slot))
    }
  }

  now = Clock.monotonic()
  var count: Size = 0
  while @sleepers.first(condition_queue(condition)) is some(slot) {
    invariant if (old self).keeps_rules() { @keeps_rules() and @keeps_sleepers(old self) }

    @requeue(slot, now, chosen_by: none)
    count += 1
  }

  count
}

// Moves a listener to the back of its mutex's queue. It's woken only when its turn comes.
fn Stripe.requeue(edit self, slot: Size, now: MonotonicTime, chosen_by: Address?) {
  spec was_ready = (old self).keeps_rules() and (old self).is_in_condition_queue(slot)
  claim if was_ready { @keeps_rules() and @keeps_sleepers(old self) }
  claim @keeps_holders(old self)
  claim if was_ready {
    @is_notified(slot, chosen_by) and @keeps_other_listeners(old self, slot)
  }

  claim if was_ready { @adds_no_sleeper(old self) }

  @leave_listeners(slot)
  @sleepers.put(slot, Sleeper { ..@sleepers.at(slot), since: now, chosen_by })
  prove if was_ready { @keeps_rules() }
  @join_lock_queue(slot)
  prove if was_ready { @keeps_sleepers(old self) }
  @offer_lock(@sleepers.at(slot).address)
}

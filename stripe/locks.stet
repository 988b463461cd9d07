// Taking a lock, giving it up, and choosing the sleeper that gets it next.

part of stripe

// ---- Locking

internal fn Stripe.try_lock(edit self, mutex: Int, lot: Notify) -> Bool fails WrongLot
    uses Clock, tasks {
  spec at = position_of(mutex)
  spec is_given = succeeds and result
  claim fails == (lot != @lot)
  claim if (old self).keeps_rules() { @has_given(old self, at, is_given) }

  // A newcomer never gets a lock that's held, and always gets one that nobody has or wants.
  claim if is_given { not (old self).flags(at).is_locked and @flags(at).is_locked }
  claim if succeeds and (old self).is_unwanted(mutex) { result }
  claim if (old self).is_freed_at(mutex) { not is_given and identical(self, old self) }

  // Nor does it get in ahead of a sleeper that has run out of patience since the last unlock.
  claim if (old self).keeps_rules() and is_given { (old self).has_patient_queue(at) }

  @check_lot(lot)
  if @has(mutex, locked | has_lock_queue | freed) and not @make_way(mutex) { return false }
  @set_bits(mutex, locked)
  true
}

// Returns whether a newcomer may take a lock that's held, wanted or freed.
fn Stripe.make_way(edit self, mutex: Int) -> Bool {
  spec at = position_of(mutex)
  spec was_ready = (old self).keeps_rules()
  claim if was_ready {
    @keeps_rules() and @keeps_sleepers(old self) and @keeps_holders(old self)
  }

  claim if was_ready and result { (old self).has_patient_queue(at) }
  claim if result {
    not (old self).flags(at).is_locked and not @flags(at).is_locked
  }

  claim if (old self).is_freed_at(mutex) { not result and identical(self, old self) }

  if @has(mutex, freed) { return false }

  // A sleeper may have run out of patience since the unlock that roused it.
  @offer_lock(mutex)

  // If the oldest sleeper has been granted the lock, it's locked.
  prove if was_ready and (old @sleepers).oldest(lock_queue(at)) is some(slot) {
    @lock_of(slot) == at and @is_in_its_place(slot)
  }

  not @has(mutex, locked)
}

// Takes the lock and returns none, or else gives the caller a seat at the back of the queue.
internal inline fn Stripe.lock_or_queue(
  edit self,
  mutex: Int,
  lot: Notify,
  is_urgent: Bool = false,
) -> Seat? fails WrongLot | Freed uses tasks, Clock {
  spec at = position_of(mutex)
  spec is_given = succeeds and result is none
  claim fails == (old self).refuses(mutex, lot)
  claim if (old self).keeps_rules() { @has_given(old self, at, is_given) }
  claim if is_given { not (old self).flags(at).is_locked and @flags(at).is_locked }
  claim if succeeds and (old self).is_unwanted(mutex) { result is none }
  claim if (old self).keeps_rules() and is_given { (old self).has_patient_queue(at) }

  // A sleeper's patience counts from the step in which it queues.
  claim if succeeds and result is some(seat) { @is_new_in_queue(seat.slot, lock_queue(at)) }
  claim if succeeds and result is some(seat) { @is_urgent(seat.slot) == is_urgent }

  @check_lot(lot)
  if @try_swap(mutex, from: 0, to: locked) or @try_lock(mutex, lot) { return none }
  @check_live(mutex, lot)
  @queue_for_lock(mutex, is_urgent)
}

fn Stripe.queue_for_lock(edit self, mutex: Int, is_urgent: Bool) -> Seat {
  spec at = position_of(mutex)
  claim @keeps_holders(old self)
  claim if (old self).keeps_rules() and (old self).flags(at).is_locked { @keeps_rules() }
  claim if (old self).keeps_rules() { @keeps_sleepers(old self) }
  claim @is_new_in_queue(result.slot, lock_queue(at)) and @is_urgent(result.slot) == is_urgent

  seat = @add_sleeper(mutex)
  @join_lock_queue(seat.slot)
  if is_urgent { @make_urgent(seat.slot) }
  seat
}

// Lists a sleeper that has just joined its lock's queue as urgent.
fn Stripe.make_urgent(edit self, slot: Size) {
  spec was_ready = (old self).keeps_rules()
    and (old self).state_of(slot) == :asleep
    and (old self).flags((old self).lock_of(slot)).is_locked
    and (old @sleepers).is_newest(slot)
    and not (old self).is_urgent(slot)
  claim if was_ready { @keeps_rules() }
  claim @sleepers.differs_only_at(old @sleepers, slot) and @is_urgent(slot)
  claim @sleepers.item(slot)?.since == (old @sleepers).item(slot)?.since
  claim @sleepers.queue_of(slot) == (old @sleepers).queue_of(slot)
  claim @sleepers.turn(slot) == (old @sleepers).turn(slot)

  urgent_slot = @urgent.add(slot)
  @urgent.join(urgent_slot, lock_queue(position_of(@sleepers.at(slot).address)))
  @sleepers.put(slot, Sleeper { ..@sleepers.at(slot), urgent_slot })

  // The rest is proof. The new listing is true, and it's behind any that its lock had.
  prove if was_ready {
    every other: Size { is_listed_if_urgent(@sleepers, @urgent, other) }
  }

  prove if was_ready {
    every listed: Size { is_true_listing(@sleepers, @urgent, listed) }
  }

  prove if was_ready { @lists_urgent_sleepers() }
  prove every at: Int {
    (old self).oldest_urgent(at) is none or @oldest_urgent(at) == (old self).oldest_urgent(at)
  }

  prove if was_ready {
    every other: Size { @is_in_its_place(other) }
  }
}

// ---- Unlocking

internal fn Stripe.unlock(edit self, mutex: Int, lot: Notify) fails WrongLot uses tasks, Clock {
  spec at = position_of(mutex)
  claim fails == (lot != @lot)
  claim if (old self).is_freed_at(mutex) {
    identical(self, old self)
  } else if succeeds and (old self).keeps_rules() {
    @has_taken_back(old self, at) and @has_served_next(old self, at)
  }

  @check_lot(lot)
  if not @try_swap(mutex, from: locked, to: 0) { @unlock_busy(mutex) }
}

fn Stripe.unlock_busy(edit self, mutex: Int) {
  if not @has(mutex, freed) { @release(mutex) }
}

// allow(slow-guard): reading a byte only loops to bisect the runs.
fn Stripe.release(edit self, mutex: Int) {
  spec at = position_of(mutex)
  require (@byte(mutex) & (locked | is_handed_over)) == locked
  claim if (old self).keeps_rules() {
    @has_taken_back(old self, at)
      and @keeps_rules()
      and @keeps_sleepers(old self)
      and @has_served_next(old self, at)
      and @has_only_touched_queue(old self, lock_queue(at))
  }

  prove @is_held(at)
  @clear_bits(mutex, locked)

  // Without these steps, the proof takes a long search.
  prove @has_taken_back(old self, at)
  prove if (old self).keeps_rules() { @keeps_rules_but_for(lock_queue(at)) }
  @offer_lock(mutex)
}

// If the lock is free, sees that a sleeper is on the way to it. Usually the lock stays free
// meanwhile, since a running thread can use it many times before a sleeping one has woken.
inline fn Stripe.offer_lock(edit self, mutex: Int) {
  spec at = position_of(mutex)
  claim @keeps_holders(old self)
  claim if (old self).keeps_rules_but_for(lock_queue(at)) {
    @keeps_rules() and @keeps_sleepers(old self)
  }

  claim if (old self).keeps_rules_but_for(lock_queue(at)) and not (old self).flags(at).is_locked {
    @has_served_next(old self, at)
  }

  claim if (old self).keeps_rules_but_for(lock_queue(at)) {
    @has_only_touched_queue(old self, lock_queue(at))
  }

  claim if (old self).flags(at).is_locked or not (old self).flags(at).has_lock_queue {
    identical(self, old self)
  }

  spec flags = @flags(at)
  is_wanted = (@byte(mutex) & (locked | has_lock_queue)) == has_lock_queue
  prove is_wanted == (flags.has_lock_queue and not flags.is_locked)
  if is_wanted { @grant_or_rouse(mutex) }
}

// Grants a free lock to its oldest sleeper if that's out of patience, or else to its first urgent
// one. If there's neither, it only rouses the oldest.
fn Stripe.grant_or_rouse(edit self, mutex: Int) {
  spec at = position_of(mutex)
  spec was_ready = (old self).keeps_rules_but_for(lock_queue(at))
    and (old self).flags(at).has_lock_queue
    and not (old self).flags(at).is_locked
  claim @keeps_holders(old self)
  claim if was_ready { @keeps_rules() and @keeps_sleepers(old self) }
  claim if was_ready { @has_served_next(old self, at) }
  claim if was_ready { @has_only_touched_queue(old self, lock_queue(at)) }

  oldest = @sleepers.first(lock_queue(position_of(mutex)))
    else panic("has_lock_queue is cleared with the last sleeper")
  now = Clock.monotonic()
  Sleeper { state, since, .. } = @sleepers.at(oldest)
  if now - since >= @patience {
    @grant_lock(oldest, now)
  } else if @first_urgent(mutex) is some(first) {
    @grant_lock(first, now)
  } else if state is not :roused {
    @summon(oldest, :roused, now)
  }
}

fn Stripe.first_urgent(self, mutex: Int) -> Size? {
  spec at = position_of(mutex)
  claim result == @oldest_urgent(at)
  claim if @lists_urgent_sleepers() {
    every other: Size {
      if @sleepers.queue_of(other) == lock_queue(at) and @is_urgent(other) {
        result is some(slot) and @sleepers.turn(slot) <= @sleepers.turn(other)
      }
    }
  }

  claim if @lists_urgent_sleepers() and result is some(slot) {
    @is_urgent(slot) and @sleepers.queue_of(slot) == lock_queue(at)
  }

  @urgent.at(try @urgent.first(lock_queue(position_of(mutex))))
}

// allow(slow-guard): reading a byte only loops to bisect the runs.
fn Stripe.grant_lock(edit self, slot: Size, now: MonotonicTime) {
  // A sleeper is never given a lock that's held.
  require not @has(@sleepers.at(slot).address, locked)
  spec at = (old self).lock_of(slot)
  spec was_ready = (old self).keeps_rules_but_for(lock_queue(at))
    and (old @sleepers).queue_of(slot) == lock_queue(at)
    and ((old @sleepers).oldest(lock_queue(at)) == slot or (old self).is_urgent(slot))
  claim @keeps_holders(old self)
  claim if was_ready { @keeps_rules() }
  claim @state_of(slot) == :granted
  claim @sleepers.differs_only_at(old @sleepers, slot)
  claim if (old self).state_of(slot) is some(:asleep | :roused) { @keeps_sleeper(old self, slot) }
  claim @sleepers.keeps_oldest(old @sleepers, slot)

  @leave_lock_queue(slot, now)
  address = @sleepers.at(slot).address
  @set_bits(address, locked | is_handed_over)
  @takers = proof_only(@takers.with_entry(position_of(address), slot))
  @summon(slot, :granted, now)

  // The rest is proof, of each part of `keeps_rules` in turn.
  prove if was_ready {
    (old self).is_in_its_place(slot) and (old @sleepers).queue_of(slot) == lock_queue(at)
  }

  prove if was_ready { @is_in_its_place(slot) }
  prove if was_ready { @keeps_oldest_urgent(old self, slot) }
  prove every other: Size {
    if was_ready and other != slot { @is_in_its_place(other) }
  } by {
    prove if was_ready { (old self).is_in_its_place(other) }
  }

  prove if was_ready {
    every other in 0..@states.size() { @is_offered(other) }
  }
}

// Gives a lock's sleeper a new state, and wakes it unless it's on its way already.
inline fn Stripe.summon(edit self, slot: Size, state: State, now: MonotonicTime) {
  claim @has_restated(old self, slot, state)
  claim if (old self).state_of(slot) != :roused or (old @sleepers).item(slot)?.is_rung == true {
    @sleepers.item(slot)?.is_rung == true
  }

  Sleeper { address, unit, state: was, .. } = @sleepers.at(slot)
  if was is :roused { return @restate(slot, state) }
  @lookouts.note_wakeup(address, now, unit != tasks.current_unit())
  @wake(slot, state)
}

// ---- A lock's queue

// allow(slow-guard): reading a byte only loops to bisect the runs.
fn Stripe.join_lock_queue(edit self, slot: Size) {
  require not @has(@sleepers.at(slot).address, has_happened)
  claim @keeps_holders(old self)
  claim if (old self).keeps_rules() and (old self).state_of(slot) == :listening {
    @keeps_rules_but_for(lock_queue(@lock_of(slot)))
  }

  claim @lock_of(slot) == (old self).lock_of(slot)
  claim @flags(@lock_of(slot)).is_locked == (old self).flags(@lock_of(slot)).is_locked
  claim @sleepers.differs_only_at(old @sleepers, slot)
  claim (old @sleepers).item(slot) is some(was)
    and @sleepers.item(slot) is some(sleeper)
    and identical(sleeper, Sleeper { ..was, state: :asleep, counted_in: sleeper.counted_in })
  claim @sleepers.queue_of(slot) == lock_queue(@lock_of(slot)) and @sleepers.is_newest(slot)

  mutex = @sleepers.at(slot).address

  // A listener that's notified while nobody wants the lock only has to wait if it's beaten to it.
  counted_in = if @has(mutex, locked | has_lock_queue) { @count_wait(mutex) } else { none }
  @sleepers.put(slot, Sleeper { ..@sleepers.at(slot), state: :asleep, counted_in })
  @sleepers.join(slot, lock_queue(position_of(mutex)))
  proof listings_stay_true(old @sleepers, @sleepers, @urgent, slot)
  @set_bits(mutex, has_lock_queue)
}

fn Stripe.leave_lock_queue(edit self, slot: Size, now: MonotonicTime) {
  spec at = (old self).lock_of(slot)
  claim @sleepers.differs_only_at(old @sleepers, slot) and @sleepers.queue_of(slot) is none
  claim identical(@sleepers.item(slot), (old @sleepers).item(slot))
  claim @sleepers.keeps_oldest(old @sleepers, slot)
  claim @states.size() == (old @states).size()
  claim @keeps_bytes_outside(old self, at, at + 1)
  claim @flags(at) == Flags { ..(old self).flags(at), has_lock_queue: @flags(at).has_lock_queue }
  claim if (old @sleepers).queue_of(slot) == lock_queue(at) {
    @flags(at).has_lock_queue
      == ((old self).flags(at).has_lock_queue and @sleepers.oldest(lock_queue(at)) is not none)
  }

  claim if (old self).lists_urgent_sleepers() and (old @sleepers).queue_of(slot) is not none {
    @lists_urgent_sleepers() and @keeps_oldest_urgent(old self, slot)
  }

  claim if (old self).lists_urgent_sleepers() and (old @sleepers).queue_of(slot) == lock_queue(at) {
    every other: Int {
      other == at or @oldest_urgent(other) == (old self).oldest_urgent(other)
    }
  }

  Sleeper { address, since, counted_in, urgent_slot, .. } = @sleepers.at(slot)
  if counted_in == @period { @tally.add_time(address, now - since) }
  if urgent_slot is some(listed) { @urgent.remove(listed) }
  if @sleepers.step_out(slot) { @clear_bits(address, has_lock_queue) }
}

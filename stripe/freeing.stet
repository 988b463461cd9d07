// Freeing a group's objects in one stripe, and waking all that wait for them.

part of stripe

// Looking at a sleeper takes about as long as looking at this many bytes.
const bytes_per_sleeper = 16

internal fn Stripe.is_freed(self, address: Int, lot: Notify) -> Bool fails WrongLot {
  claim fails == (lot != @lot)
  claim if succeeds { result == @is_freed_at(address) }

  @check_lot(lot)
  @has(address, freed)
}

// Frees a group's objects in this stripe, of which `last` has the highest address, and wakes all
// that sleep here for them. It does nothing the second time. Either way, it returns whether the
// stripe is worth packing.
internal fn Stripe.free(edit self, last: Int, group: Frozen<Group>) -> ignorable Bool
    uses Clock, tasks {
  spec from = first_position(last, group.entry.first)
  spec to = position_of(last) + 1

  // No other object is touched, and no other sleeper.
  claim if (old self).keeps_rules() { @keeps_bytes_outside(old self, from, to) }
  claim if (old self).keeps_rules() { @only_turns_away(old self, from, to, group.entry.kind) }
  claim if (old self).is_freed_at(last) {
    identical(self, old self)
  } else {
    every at in from..to { @flags(at).is_freed }
  }

  start = first_position(last, group.entry.first)
  if start >= @states.size() {
    // The group's maker was stopped before it got here.
    prove if @keeps_rules() { @has_no_sleeper_from(start) }
    @mark_freed(start, position_of(last) + 1)
  } else if not @has(last, freed) {
    spec is_idle = @sleepers.is_empty()
    if not @sleepers.is_empty() {
      @clear_queues(start, last, group.entry.kind)
      @clear_audiences(start, position_of(last) + 1)
    }

    @tally.note_freed(last, group)
    prove if is_idle { @has_no_sleeper_from(start) }
    prove if (old self).keeps_rules() { @keeps_rules() }
    prove if (old self).keeps_rules() and not is_idle {
      @audiences.has_none_between(start, to) and every at in start..to { @is_unawaited(at) }
    }

    @mark_freed(start, position_of(last) + 1)
  }

  @states.is_wasteful()
}

// Returns the position of a group's first byte in the stripe that has the address `last`.
fn first_position(last: Int, first: Int) -> Int {
  position_of(last) - (last - first) / stripe_count
}

// Wakes all that wait for a lock or an event, from the position `start` to the address `last`.
inline fn Stripe.clear_queues(edit self, start: Int, last: Int, kind: Kind) {
  spec was_ready = (old self).keeps_rules()
  spec to = position_of(last) + 1
  claim if was_ready { @keeps_rules() and @keeps_bytes_outside(old self, start, to) }
  claim if was_ready { @only_turns_away(old self, start, to, kind) }
  claim if was_ready {
    every at in start..to { @is_unawaited(at) }
  }

  awaited = @awaited_between(start, position_of(last) + 1)
  for done, at in awaited {
    // The positions come in any order, so these speak of the whole range.
    invariant if was_ready { @keeps_rules() and @keeps_bytes_outside(old self, start, to) }
    invariant if was_ready { @only_turns_away(old self, start, to, kind) }
    invariant @sets_no_event(old self) and @states.size() >= to
    invariant @fills_no_queue(old self)
      and every cleared in awaited[..done] { @is_unawaited(cleared) }

    address = last - (position_of(last) - at) * stripe_count
    prove position_of(address) == at
    @turn_away_waiters(address)
    if kind is :event and @has(address, is_handed_over) { @take_back_turn(address) }
  }
}

// Returns those of some positions that a sleeper may be waiting for, other than on a condition, and
// may repeat one. A stopped job has little time for this, so it goes through the bytes or the
// sleepers, whichever is quicker.
inline fn Stripe.awaited_between(self, start: Int, end: Int) -> List<Int> {
  require 0 <= start and end <= @states.size()
  claim every at in result { start <= at < end }
  claim if @keeps_rules() {
    every at in start..end { result.has(at) or @is_unawaited(at) }
  }

  var awaited = List<Int>()
  if end - start <= bytes_per_sleeper * (@sleepers.size() + 1) {
    var next = start
    while @find_awaited(next, end) is some(at) {
      invariant start <= next and every seen in awaited { start <= seen < end }
      invariant if @keeps_rules() {
        every seen in start..next { awaited.has(seen) or @is_unawaited(seen) }
      }

      awaited.push(at)
      next = at + 1
    }
  } else {
    slots = @sleepers.used_slots()
    for done, slot in slots {
      invariant every seen in slots[..done] {
        awaited.has(@lock_of(seen)) or not (start <= @lock_of(seen) < end)
      }

      at = position_of(@sleepers.at(slot).address)
      if start <= at < end { awaited.push(at) }
    }

    prove every at in start..end {
      if @keeps_rules() and @sleepers.oldest(lock_queue(at)) is some(slot) { @lock_of(slot) == at }
    }

    prove every at in start..end {
      if @keeps_rules() and @sleepers.oldest(event_queue(at)) is some(slot) { @lock_of(slot) == at }
    }
  }

  awaited
}

// Returns the first of some positions whose byte says that a sleeper may be waiting for it.
fn Stripe.find_awaited(self, start: Int, end: Int) -> Int? {
  claim if result is some(at) { 0 <= start <= at < end }
  claim every at in start..(result else end) {
    0 <= at < @states.size() and not @flags(at).has_lock_queue and not @flags(at).had_listeners
  }

  bits = has_lock_queue | had_listeners | is_handed_over
  start + try @states.between(start, end).find_where(byte => (byte & bits) != 0)
}

// A lock that has been handed over stands, but no initializer starts for a freed event. Its taker
// is in no queue, and this is rare enough to search for it.
fn Stripe.take_back_turn(edit self, event: Int) {
  spec at = position_of(event)
  spec was_ready = (old self).keeps_rules() and (old self).is_unawaited(at)
  claim @fills_no_queue(old self) and @keeps_bytes_outside(old self, at, at + 1)
  claim if was_ready {
    @keeps_rules() and @only_turns_away(old self, at, at + 1, :event)
  }

  slot = @sleepers.find_where(sleeper => sleeper.address == event and sleeper.state is :granted)
    else panic("a lock that's handed over has a taker")
  state: State = if @has(event, has_happened) { :dismissed } else { :turned_away }
  @restate(slot, state)
  @clear_bits(event, locked | is_handed_over)
}

// Wakes all that wait on a condition with a mutex at one of these positions.
inline fn Stripe.clear_audiences(edit self, start: Int, end: Int) {
  spec was_ready = (old self).keeps_rules()
  claim @fills_no_queue(old self) and @keeps_bytes_outside(old self, start, end)
  claim if was_ready {
    @keeps_rules() and @only_turns_away(old self, start, end, :mutex)
  }

  claim @audiences.has_none_between(start, end)

  while @audiences.first_between(start, end) is some(queue) {
    slot = @sleepers.first(queue) else panic("a queue is only listed while it has listeners")
    if not is_condition_queue(queue)
        or not (start <= position_of(@sleepers.at(slot).address) < end) {
      panic("a condition's listeners all have the same mutex")
    }

    @dismiss(slot, :turned_away)
  }
}

fn Stripe.mark_freed(edit self, start: Int, end: Int) {
  claim @keeps_bytes_outside(old self, start, end)
  claim every at in start..end { @flags(at) == only_freed() }
  claim if (old self).keeps_rules()
      and (old @audiences).has_none_between(start, end)
      and every at in start..end { (old self).is_unawaited(at) } {
    @keeps_rules()
  }

  claim if (old self).keeps_rules() and (old self).has_no_sleeper_from(start) { @keeps_rules() }

  @states.free(start, end)
}

// Returns each of a group's conditions in this stripe that has waiters, with their mutex.
internal fn Stripe.bindings_between(self, last: Int, first: Int) -> List<(Int, Int)> {
  keys_between(@bindings, first, last).map(condition => (condition, @bindings[condition].mutex))
}

// Wakes the listeners of a condition that has been freed. Those that it had notified are left to
// get their lock.
internal fn Stripe.close_condition(edit self, _mutex: Int, condition: Int) uses Clock, tasks {
  spec queue = condition_queue(condition)
  claim if (old self).keeps_rules() {
    every slot: Size {
      if (old @sleepers).queue_of(slot) == queue {
        @has_dismissed(old self, slot, :turned_away)
      } else {
        @leaves_alone(old self, slot)
      }
    }
  }

  while @sleepers.first(condition_queue(condition)) is some(slot) {
    invariant if (old self).keeps_rules() { @keeps_rules() }
    invariant every other: Size {
      @leaves_alone(old self, other)
        or ((old @sleepers).queue_of(other) == queue
          and @sleepers.queue_of(other) is none
          and @has_dismissed(old self, other, :turned_away))
    }

    @dismiss(slot, :turned_away)
  }
}

// Gives back the memory of the freed bytes, unless another thread just has.
internal fn Stripe.pack(edit self, _stripe: Int) { @states.pack() }

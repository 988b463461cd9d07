// Freeing a group's objects in one stripe, and waking all that wait for them.

part of stripe

// Looking at a sleeper takes about as long as looking at this many bytes.
const bytes_per_sleeper = 16

internal fn Stripe.is_freed(self, address: Int, lot: Notify) -> Bool fails WrongLot {
  claim fails == (lot != @lot)
  claim if succeeds { result == @is_freed_at(address) }

  @check_lot(lot)
  @has(address, freed)
}

// What a stripe says of its freed bytes after a free.
internal data Waste { is_worth_packing: Bool }

// Frees a group's share of this stripe, and wakes all that sleep here for it. It does nothing the
// second time. Either way, it reports the stripe's waste.
internal fn Stripe.free(
  edit self,
  _address: Int,
  share: Share,
  group: Frozen<Group>,
) -> ignorable Waste uses Clock, tasks {
  spec start = share.start()
  spec end = share.end()

  // No other object is touched, and no other sleeper.
  claim if (old self).keeps_rules() { @keeps_bytes_outside(old self, start, end) }
  claim if (old self).keeps_rules() { @only_turns_away(old self, start, end, group.entry.kind) }
  claim if (old self).is_freed_at(share.last) {
    identical(self, old self)
  } else {
    every at in start..end { @flags(at).is_freed }
  }

  if share.start() >= @states.size() {
    // The group's maker was stopped before it got here.
    prove if @keeps_rules() { @has_no_sleeper_from(start) }
    @free_bytes(share)
  } else if not @has(share.last, freed) {
    if not @sleepers.is_empty() {
      @clear_queues(share, group.entry.kind)
      @clear_audiences(share)
    }

    @tally.note_freed(share, group)
    prove if (old self).keeps_rules() { @keeps_rules() }
    @free_bytes(share)
  }

  Waste { is_worth_packing: @states.is_wasteful() }
}

// Wakes all that wait for one of a share's locks or events.
inline fn Stripe.clear_queues(edit self, share: Share, kind: Kind) {
  spec start = share.start()
  spec end = share.end()
  spec was_ready = (old self).keeps_rules()
  claim if was_ready {
    @keeps_rules() and @keeps_bytes_outside(old self, start, end)
  }

  claim if was_ready { @only_turns_away(old self, start, end, kind) }
  claim if was_ready {
    every at in start..end { @is_unawaited(at) }
  }

  awaited = @awaited_in(share)
  for done, at in awaited {
    // The positions come in any order, so these speak of the whole range.
    invariant if was_ready {
      @keeps_rules() and @keeps_bytes_outside(old self, start, end)
    }

    invariant @sets_no_event(old self) and @states.size() >= end
    invariant @fills_no_queue(old self)
      and every cleared in awaited[..done] { @is_unawaited(cleared) }

    address = share.address_at(at)
    prove position_of(address) == at
    @dismiss_waiters(address, :turned_away)
    if kind is :event and @has(address, is_handed_over) { @take_back_turn(address) }
  }
}

// Returns those of a share's positions that a sleeper may be waiting for, other than on a
// condition, and may repeat one. A stopped job has little time for this, so it goes through the
// bytes or the sleepers, whichever is quicker.
inline fn Stripe.awaited_in(self, share: Share) -> List<Int> {
  spec start = share.start()
  spec end = share.end()
  require 0 <= share.start() and share.end() <= @states.size()
  claim every at in result { start <= at < end }
  claim if @keeps_rules() {
    every at in start..end { result.has(at) or @is_unawaited(at) }
  }

  var awaited = List<Int>()
  if share.end() - share.start() <= bytes_per_sleeper * (@sleepers.size() + 1) {
    var next = share.start()
    while @find_awaited(next, share.end()) is some(at) {
      invariant start <= next and every seen in awaited { start <= seen < end }
      invariant if @keeps_rules() {
        every seen in start..next { awaited.has(seen) or @is_unawaited(seen) }
      }

      awaited.push(at)
      next = at + 1
    }
  } else {
    slots = @sleepers.used_slots()
    for done, slot in slots {
      invariant every seen in slots[..done] {
        awaited.has(@lock_of(seen)) or not (start <= @lock_of(seen) < end)
      }

      at = position_of(@sleepers.at(slot).address)
      if share.start() <= at < share.end() { awaited.push(at) }
    }

    prove every at in start..end {
      if @keeps_rules() and @sleepers.oldest(lock_queue(at)) is some(slot) { @lock_of(slot) == at }
    }

    prove every at in start..end {
      if @keeps_rules() and @sleepers.oldest(event_queue(at)) is some(slot) { @lock_of(slot) == at }
    }
  }

  awaited
}

// Returns the first of some positions whose byte says that a sleeper may be waiting for it.
fn Stripe.find_awaited(self, start: Int, end: Int) -> Int? {
  claim if result is some(at) { 0 <= start <= at < end }
  claim every at in start..(result else end) {
    0 <= at < @states.size() and not @flags(at).has_lock_queue and not @flags(at).had_listeners
  }

  bits = has_lock_queue | had_listeners | is_handed_over
  start + try @states.between(start, end).find_where(byte => (byte & bits) != 0)
}

// A lock that has been handed over stands, but no initializer starts for a freed event. Its taker
// is in no queue, and this is rare enough to search for it.
fn Stripe.take_back_turn(edit self, event: Int) {
  spec at = position_of(event)
  spec was_ready = (old self).keeps_rules() and (old self).is_unawaited(at)
  claim @fills_no_queue(old self) and @keeps_bytes_outside(old self, at, at + 1)
  claim if was_ready {
    @keeps_rules() and @only_turns_away(old self, at, at + 1, :event)
  }

  slot = @sleepers.find_where(sleeper => sleeper.address == event and sleeper.state is :granted)
    else panic("a lock that's handed over has a taker")
  state: State = if @has(event, has_happened) { :dismissed } else { :turned_away }
  @restate(slot, state)
  @clear_bits(event, locked | is_handed_over)
}

// Wakes all that wait on a condition with one of a share's mutexes.
inline fn Stripe.clear_audiences(edit self, share: Share) {
  spec start = share.start()
  spec end = share.end()
  spec was_ready = (old self).keeps_rules()
  claim @fills_no_queue(old self) and @keeps_bytes_outside(old self, start, end)
  claim if was_ready {
    @keeps_rules() and @only_turns_away(old self, start, end, :mutex)
  }

  claim @audiences.has_none_between(start, end)

  while @audiences.first_between(share.start(), share.end()) is some(queue) {
    slot = @sleepers.first(queue) else panic("a queue is only listed while it has listeners")
    if not is_condition_queue(queue)
        or not (share.start() <= position_of(@sleepers.at(slot).address) < share.end()) {
      panic("a condition's listeners all have the same mutex")
    }

    @dismiss(slot, :turned_away)
  }
}

inline fn Stripe.free_bytes(edit self, share: Share) {
  spec start = share.start()
  spec end = share.end()
  claim @keeps_bytes_outside(old self, start, end)
  claim every at in start..end { @flags(at) == only_freed() }
  claim if (old self).keeps_rules()
      and (old @audiences).has_none_between(start, end)
      and every at in start..end { (old self).is_unawaited(at) } {
    @keeps_rules()
  }

  claim if (old self).keeps_rules() and (old self).has_no_sleeper_from(start) { @keeps_rules() }

  @states.free(share.start(), share.end())
}

// Returns each of a share's conditions that has waiters, with their mutex.
internal fn Stripe.bindings_in(self, _address: Int, share: Share) -> List<(Int, Int)> {
  share.keys_in(@bindings).map(condition => (condition, @bindings[condition].mutex))
}

// Wakes the listeners of a condition that has been freed. Those that it had notified are left to
// get their lock.
internal fn Stripe.close_condition(edit self, _mutex: Int, condition: Int) uses Clock, tasks {
  spec queue = condition_queue(condition)
  claim if (old self).keeps_rules() {
    every slot: Size {
      if (old @sleepers).queue_of(slot) == queue {
        @has_dismissed(old self, slot, :turned_away)
      } else {
        @leaves_alone(old self, slot)
      }
    }
  }

  while @sleepers.first(condition_queue(condition)) is some(slot) {
    invariant if (old self).keeps_rules() { @keeps_rules() }
    invariant every other: Size {
      @leaves_alone(old self, other)
        or ((old @sleepers).queue_of(other) == queue
          and @sleepers.queue_of(other) is none
          and @has_dismissed(old self, other, :turned_away))
    }

    @dismiss(slot, :turned_away)
  }
}

// Gives back the memory of the freed bytes, unless another thread just has.
internal fn Stripe.pack(edit self, _stripe: Int) { @states.pack() }

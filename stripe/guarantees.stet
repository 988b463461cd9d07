// The words for a stripe's claims. An object is known here by the position of its byte, `at`.

part of stripe

// ---- What holds between steps

// What's true of a stripe between any two of its steps.
spec fn Stripe.keeps_rules(self) -> Bool { @keeps_rules_but_for(none) }

// In the middle of a step, one queue may have news that its sleepers haven't been given yet.
spec fn Stripe.keeps_rules_but_for(self, queue: QueueId?) -> Bool {
  (every slot: Size { @is_in_its_place(slot) })
    and @lists_urgent_sleepers()
    and (every at in 0..@states.size() { @has_true_bits(at) })
    and (every at in 0..@states.size() { queue == lock_queue(at) or @is_offered(at) })
    and (every at in 0..@states.size() { queue == event_queue(at) or @is_announced(at) })
}

// Nobody sleeps on for a free lock, since its oldest sleeper has been woken, and none is urgent.
// For an event that's set, `is_announced` says more.
spec fn Stripe.is_offered(self, at: Int) -> Bool {
  slot = @sleepers.oldest(lock_queue(at)) else return true
  @flags(at).is_locked
    or @flags(at).has_happened
    or (@state_of(slot) == :roused and @oldest_urgent(at) is none)
}

// Nobody sleeps on in either queue of an event that's set, and setting it would find those that
// wait.
spec fn Stripe.is_announced(self, at: Int) -> Bool {
  has_listeners = @sleepers.oldest(event_queue(at)) is not none
  if @flags(at).has_happened {
    return not has_listeners and @sleepers.oldest(lock_queue(at)) is none
  }

  @flags(at).had_listeners or not has_listeners
}

// An event has just been set, and some of its waiters may not have been told yet.
spec fn Stripe.is_announcing(self, event: Int) -> Bool {
  @keeps_rules_but_for(event_queue(position_of(event))) and @flags(position_of(event)).has_happened
}

// A sleeper is in the queue that its state says, and its bell has rung exactly if it has news.
spec fn Stripe.is_in_its_place(self, slot: Int) -> Bool {
  sleeper = @sleepers.item(slot) else return true
  at = position_of(sleeper.address)
  queue = @sleepers.queue_of(slot)
  0 <= at < @states.size() and match sleeper.state {
    :listening => not sleeper.is_rung and sleeper.urgent_slot is none and @may_listen_in(queue, at)
    :asleep => not sleeper.is_rung and queue == lock_queue(at)
    :roused => sleeper.is_rung
      and queue == lock_queue(at)
      and @sleepers.oldest(lock_queue(at)) == slot
      and sleeper.urgent_slot is none
      and (not @flags(at).is_handed_over or (@takers.get(at) is some(taker) and @is_urgent(taker)))
    :granted => sleeper.is_rung
      and queue is none
      and (@flags(at).is_handed_over or @flags(at).is_freed)
      and @takers.get(at) == slot
    :dismissed =>
      sleeper.is_rung and queue is none and (@flags(at).has_happened or @flags(at).is_freed)
    :turned_away => sleeper.is_rung and queue is none
  }
}

// A listener is in its event's queue, or in a condition's that freeing its mutex would find, or
// else it has stopped listening.
spec fn Stripe.may_listen_in(self, queue: QueueId?, at: Int) -> Bool {
  number = queue else return true
  number == event_queue(at)
    or (is_condition_queue(number) and @audiences.has(at, number) and not @flags(at).is_freed)
}

// A byte says whether its lock has a queue. One that's handed over is locked, and has a taker. One
// that's freed says nothing else.
spec fn Stripe.has_true_bits(self, at: Int) -> Bool {
  @flags(at).has_lock_queue == (@sleepers.oldest(lock_queue(at)) is not none)
    and (not @flags(at).is_freed or @flags(at) == only_freed())
    and (not @flags(at).is_handed_over
      or (@flags(at).is_locked
        and @takers.get(at) is some(slot)
        and @state_of(slot) == :granted
        and @lock_of(slot) == at))
}

// Of all the sleepers that want one lock, only one at a time has had its bell rung, even after a
// broadcast. The exception is an ordinary one that has yet to look when the lock is granted to an
// urgent one. Only one can have been granted the lock, and then no newcomer can take it.
pub proof fn one_sleeper_at_a_time(stripe: Stripe, one: Size, other: Size) {
  require stripe.keeps_rules()
  claim if stripe.is_woken_for_lock(one) and stripe.is_woken_for_lock(other) {
    one == other
      or stripe.lock_of(one) != stripe.lock_of(other)
      or stripe.is_overtaken_by(one, other)
      or stripe.is_overtaken_by(other, one)
  }

  claim if stripe.state_of(one) == :granted {
    stripe.flags(stripe.lock_of(one)).is_locked or stripe.flags(stripe.lock_of(one)).is_freed
  }
}

// If anyone is in the queue of a lock that no running thread holds, some sleeper's bell has been
// rung for that lock since it last looked.
pub proof fn no_wakeup_is_lost(stripe: Stripe, waiter: Size) {
  spec at = stripe.lock_of(waiter)

  require stripe.keeps_rules()

  claim if stripe.state_of(waiter) == :asleep and not stripe.is_held(at) {
    any slot: Size {
      stripe.is_woken_for_lock(slot) and stripe.lock_of(slot) == at
    }
  }
}

// A sleeper is never roused ahead of an earlier one.
pub proof fn only_the_oldest_is_roused(stripe: Stripe, woken: Size, other: Size) {
  require stripe.keeps_rules()

  claim if stripe.state_of(woken) == :roused
      and stripe.sleepers.queue_of(other) == lock_queue(stripe.lock_of(woken)) {
    stripe.sleepers.turn(woken) <= stripe.sleepers.turn(other)
  }

  // This brings in what `first` claims about the order.
  prove stripe.sleepers.first(lock_queue(stripe.lock_of(woken)))
    == stripe.sleepers.oldest(lock_queue(stripe.lock_of(woken)))
}

// The sleeper that `has_served_next` calls the first urgent one is in its lock's queue, and came
// before every other urgent one there.
pub proof fn urgent_sleepers_keep_their_order(stripe: Stripe, waiter: Size) {
  spec at = stripe.lock_of(waiter)

  require stripe.keeps_rules()

  claim if stripe.is_urgent(waiter) and stripe.sleepers.queue_of(waiter) == lock_queue(at) {
    stripe.oldest_urgent(at) is some(first)
      and stripe.is_urgent(first)
      and stripe.sleepers.queue_of(first) == lock_queue(at)
      and stripe.sleepers.turn(first) <= stripe.sleepers.turn(waiter)
  }

  // This brings in what `first_urgent` claims about the order.
  prove stripe.first_urgent(at * stripe_count) == stripe.oldest_urgent(at)
}

// A lock that has an urgent sleeper is never free. So no newcomer can take it, and nor can a
// sleeper that was only woken to try.
pub proof fn nobody_slips_ahead_of_an_urgent_sleeper(stripe: Stripe, waiter: Size) {
  spec at = stripe.lock_of(waiter)

  require stripe.keeps_rules()

  claim if stripe.is_urgent(waiter) and stripe.sleepers.queue_of(waiter) is not none {
    stripe.flags(at).is_locked
  }

  proof urgent_sleepers_keep_their_order(stripe, waiter)
}

// Once an event is set, nobody is left waiting for it, or for a turn to initialize it.
pub proof fn nobody_sleeps_for_a_set_event(stripe: Stripe, waiter: Size) {
  spec at = stripe.lock_of(waiter)
  spec queue = stripe.sleepers.queue_of(waiter)

  require stripe.keeps_rules()

  claim if stripe.flags(at).has_happened { queue != lock_queue(at) and queue != event_queue(at) }
}

// Once an object is freed, nobody is in a queue for it, or in a condition's queue with it as their
// mutex. A sleeper that hasn't been woken has already stopped listening, to give up.
pub proof fn nobody_sleeps_for_a_freed_object(stripe: Stripe, waiter: Size) {
  require stripe.keeps_rules()

  claim if stripe.sleepers.item(waiter) is some(sleeper) and stripe.is_freed_at(sleeper.address) {
    stripe.sleepers.queue_of(waiter) is none and (sleeper.is_rung or sleeper.state is :listening)
  }
}

spec fn Stripe.is_woken_for_lock(self, slot: Int) -> Bool {
  @sleepers.item(slot) is some(sleeper)
    and sleeper.is_rung
    and sleeper.state is not :dismissed | :turned_away
}

spec fn Stripe.is_overtaken_by(self, slot: Int, taker: Int) -> Bool {
  not @is_urgent(slot)
    and @state_of(slot) == :roused
    and @is_urgent(taker)
    and @state_of(taker) == :granted
}

// ---- Urgent sleepers

// `urgent` has just the urgent sleepers of each lock's queue, in the same order.
spec fn Stripe.lists_urgent_sleepers(self) -> Bool { lists_urgent(@sleepers, @urgent) }

spec fn lists_urgent(sleepers: Queues<Sleeper>, urgent: Queues<Size>) -> Bool {
  opaque
  (every slot: Size { is_listed_if_urgent(sleepers, urgent, slot) })
    and (every listed: Size { is_true_listing(sleepers, urgent, listed) })
    and (every early: Size {
      every late: Size { listings_keep_order(sleepers, urgent, early, late) }
    })
}

spec fn is_listed_if_urgent(sleepers: Queues<Sleeper>, urgent: Queues<Size>, slot: Int) -> Bool {
  listed = sleepers.item(slot)?.urgent_slot else return true
  queue = sleepers.queue_of(slot) else return true
  urgent.item(listed) == slot and urgent.queue_of(listed) == queue
}

spec fn is_true_listing(sleepers: Queues<Sleeper>, urgent: Queues<Size>, listed: Int) -> Bool {
  queue = urgent.queue_of(listed) else return true
  slot = urgent.item(listed) else return false
  sleepers.item(slot)?.urgent_slot == listed and sleepers.queue_of(slot) == queue
}

spec fn listings_keep_order(
  sleepers: Queues<Sleeper>,
  urgent: Queues<Size>,
  early: Int,
  late: Int,
) -> Bool {
  front = urgent.item(early) else return true
  back = urgent.item(late) else return true
  urgent.queue_of(early) is none
    or urgent.queue_of(late) is none
    or urgent.turn(early) >= urgent.turn(late)
    or sleepers.turn(front) < sleepers.turn(back)
}

// A change to one sleeper needs none to `urgent`, unless that one is urgent and has moved.
proof fn listings_stay_true(
  before: Queues<Sleeper>,
  after: Queues<Sleeper>,
  urgent: Queues<Size>,
  slot: Size,
) {
  spec listed = before.item(slot)?.urgent_slot
  claim if lists_urgent(before, urgent)
      and after.differs_only_at(before, slot)
      and after.item(slot)?.urgent_slot == listed
      and (listed is none
        or (after.queue_of(slot) == before.queue_of(slot)
          and after.turn(slot) == before.turn(slot))) {
    lists_urgent(after, urgent)
  }
}

spec fn Stripe.oldest_urgent(self, at: Int) -> Size? {
  @urgent.item(try @urgent.oldest(lock_queue(at)))
}

// A lock has the same oldest urgent sleeper as before, unless that was this one.
spec fn Stripe.keeps_oldest_urgent(self, before: Stripe, slot: Int) -> Bool {
  every at: Int {
    before.oldest_urgent(at) == slot or @oldest_urgent(at) == before.oldest_urgent(at)
  }
}

spec fn Stripe.is_urgent(self, slot: Int) -> Bool { @sleepers.item(slot)?.urgent_slot is not none }

// ---- Who holds a lock

// A running thread has the lock. It has been told so, and hasn't unlocked it.
spec fn Stripe.is_held(self, at: Int) -> Bool {
  @flags(at).is_locked and not @flags(at).is_handed_over
}

// A sleeper has been granted a lock that isn't freed.
spec fn Stripe.has_been_handed(self, slot: Int) -> Bool {
  @state_of(slot) == :granted and not @flags(@lock_of(slot)).is_freed
}

// If a sleeper's wait ends at its next look, it holds a lock that isn't freed.
spec fn Stripe.would_hold(self, slot: Int) -> Bool {
  @state_of(slot) == :roused or @has_been_handed(slot)
}

// If the caller was told that it has the lock, no running thread had that, and now one does.
// Otherwise nobody has gained or lost a lock.
spec fn Stripe.has_given(self, before: Stripe, at: Int, is_told: Bool) -> Bool {
  if not is_told { return @keeps_holders(before) }
  not before.is_held(at) and @is_held(at) and @keeps_other_holders(before, at)
}

// Nobody has or wants a lock, and it isn't freed.
spec fn Stripe.is_unwanted(self, mutex: Int) -> Bool {
  flags = @flags(position_of(mutex))
  not flags.is_locked and not flags.has_lock_queue and not flags.is_freed
}

// A running thread had the lock, and now none does.
spec fn Stripe.has_taken_back(self, before: Stripe, at: Int) -> Bool {
  before.is_held(at) and not @is_held(at) and @keeps_other_holders(before, at)
}

// Running threads hold the same locks as before.
spec fn Stripe.keeps_holders(self, before: Stripe) -> Bool {
  every at: Int { @is_held(at) == before.is_held(at) }
}

spec fn Stripe.keeps_other_holders(self, before: Stripe, changed: Int) -> Bool {
  every at: Int { at == changed or @is_held(at) == before.is_held(at) }
}

// ---- Events

spec fn Stripe.sets_no_event(self, before: Stripe) -> Bool {
  every at: Int { @flags(at).has_happened == before.flags(at).has_happened }
}

spec fn Stripe.sets_no_other_event(self, before: Stripe, changed: Int) -> Bool {
  every at: Int {
    at == changed or @flags(at).has_happened == before.flags(at).has_happened
  }
}

// ---- Freeing

// No lock's queue or event's queue has a sleeper for this byte.
spec fn Stripe.is_unawaited(self, at: Int) -> Bool {
  @sleepers.oldest(lock_queue(at)) is none and @sleepers.oldest(event_queue(at)) is none
}

// No sleeper is waiting for this byte, or for a later one.
spec fn Stripe.has_no_sleeper_from(self, start: Int) -> Bool {
  every slot: Size { @sleepers.item(slot) is none or @lock_of(slot) < start }
}

// No queue that was empty has a sleeper.
spec fn Stripe.fills_no_queue(self, before: Stripe) -> Bool {
  every queue: QueueId {
    before.sleepers.oldest(queue) is not none or @sleepers.oldest(queue) is none
  }
}

// A sleeper is just as it was, and in the same place.
spec fn Stripe.leaves_alone(self, before: Stripe, slot: Int) -> Bool {
  identical(@sleepers.item(slot), before.sleepers.item(slot))
    and @sleepers.queue_of(slot) == before.sleepers.queue_of(slot)
    and (@sleepers.queue_of(slot) is none or @sleepers.turn(slot) == before.sleepers.turn(slot))
}

// The only sleepers that have changed were waiting for the bytes from `start` up to `end`. Those in
// a queue have been turned away. What came first stands, except for an unset event's turn.
spec fn Stripe.only_turns_away(self, before: Stripe, start: Int, end: Int, kind: Kind) -> Bool {
  every slot: Size {
    @leaves_alone(before, slot)
      or (start <= before.lock_of(slot) < end
        and if before.sleepers.queue_of(slot) is none {
          kind is :event
            and before.state_of(slot) == :granted
            and @has_dismissed(before, slot, before.ending_of_turn(before.lock_of(slot)))
        } else {
          @has_dismissed(before, slot, :turned_away)
        })
  }
}

spec fn Stripe.ending_of_turn(self, at: Int) -> State {
  if @flags(at).has_happened { :dismissed } else { :turned_away }
}

spec fn Stripe.keeps_bytes_outside(self, before: Stripe, start: Int, end: Int) -> Bool {
  every at: Int { start <= at < end or @flags(at) == before.flags(at) }
}

// ---- Patience

// The step read the clock, and the lock's oldest sleeper has been granted it if its patience had
// run out by then, whoever else is urgent. Otherwise the first urgent one has been granted it, and
// if there's none, the oldest has only been woken.
spec fn Stripe.has_served_next(self, before: Stripe, at: Int) -> Bool {
  if before.sleepers.oldest(lock_queue(at)) is some(slot)
      and before.sleepers.item(slot) is some(oldest) {
    any Clock.monotonic() returned now {
      if now - oldest.since >= before.patience {
        @state_of(slot) == :granted
      } else if before.oldest_urgent(at) is some(first) {
        @state_of(first) == :granted
      } else {
        @state_of(slot) == :roused and not @flags(at).is_locked
      }
    }
  } else {
    true
  }
}

// The step read the clock, and the lock's oldest sleeper still had some patience then.
spec fn Stripe.has_patient_queue(self, at: Int) -> Bool {
  if @sleepers.oldest(lock_queue(at)) is some(slot) and @sleepers.item(slot) is some(oldest) {
    any Clock.monotonic() returned now { now - oldest.since < @patience }
  } else {
    true
  }
}

// A sleeper is at the back of a queue, and its age counts from a time that this step read.
spec fn Stripe.is_new_in_queue(self, slot: Int, queue: QueueId) -> Bool {
  @sleepers.queue_of(slot) == queue
    and @sleepers.is_newest(slot)
    and any Clock.monotonic() returned now { @sleepers.item(slot)?.since == now }
}

// ---- What a step does to the sleepers

spec fn Stripe.keeps_sleepers(self, before: Stripe) -> Bool {
  every slot: Size { @keeps_sleeper(before, slot) }
}

spec fn Stripe.keeps_other_sleepers(self, before: Stripe, caller: Int) -> Bool {
  every slot: Size { slot == caller or @keeps_sleeper(before, slot) }
}

// A sleeper is still there. It has kept its place and its age, unless it got what it queued for.
spec fn Stripe.keeps_sleeper(self, before: Stripe, slot: Int) -> Bool {
  was = before.sleepers.item(slot) else return true
  sleeper = @sleepers.item(slot) else return false
  queue = before.sleepers.queue_of(slot)
  if sleeper.address != was.address or sleeper.bell != was.bell { return false }
  if sleeper.urgent_slot != was.urgent_slot { return false }
  if was.state is :listening and sleeper.state is not :listening {
    return sleeper.state is not :turned_away
      and queue is some(number)
      and is_condition_queue(number) == (sleeper.state is not :dismissed)
  }

  if sleeper.chosen_by != was.chosen_by { return false }
  if was.state is :asleep | :roused and sleeper.state is :granted { return true }
  (sleeper.state == was.state or (was.state is :asleep and sleeper.state is :roused))
    and sleeper.since == was.since
    and @sleepers.queue_of(slot) == queue
    and (queue is none or @sleepers.turn(slot) == before.sleepers.turn(slot))
}

// An event's waiters have all been woken, and every other sleeper has kept its place.
spec fn Stripe.has_dismissed_waiters(self, before: Stripe, event: Int) -> Bool {
  every slot: Size {
    if before.is_waiting_for(slot, event) {
      @has_dismissed(before, slot, :dismissed)
    } else {
      @keeps_sleeper(before, slot)
    }
  }
}

spec fn Stripe.has_dismissed(self, before: Stripe, slot: Int, state: State) -> Bool {
  was = before.sleepers.item(slot) else return false
  sleeper = @sleepers.item(slot) else return false
  sleeper.state == state and sleeper.address == was.address and sleeper.bell == was.bell
}

// One sleeper has a new state, and nobody has moved.
spec fn Stripe.has_restated(self, before: Stripe, slot: Int, state: State) -> Bool {
  was = before.sleepers.item(slot) else return false
  sleeper = @sleepers.item(slot) else return false
  identical(sleeper, Sleeper { ..was, state, is_rung: sleeper.is_rung })
    and @sleepers.queue_of(slot) == before.sleepers.queue_of(slot)
    and @sleepers.turn(slot) == before.sleepers.turn(slot)
    and @sleepers.differs_only_at(before.sleepers, slot)
    and (@lists_urgent_sleepers() or not before.lists_urgent_sleepers())
    and every queue: QueueId { @sleepers.oldest(queue) == before.sleepers.oldest(queue) }
}

// A listener has been moved onto its mutex's queue as an ordinary sleeper, and may have come to the
// front of it already.
spec fn Stripe.is_notified(self, slot: Int, chosen_by: Int?) -> Bool {
  @sleepers.item(slot) is some(sleeper)
    and sleeper.state is :asleep | :roused | :granted
    and sleeper.chosen_by == chosen_by
    and sleeper.urgent_slot is none
}

// A sleeper is out of the table. Each condition has the same oldest listener, unless that was it.
spec fn Stripe.has_withdrawn(self, before: Stripe, slot: Int) -> Bool {
  @keeps_rules()
    and @keeps_holders(before)
    and @keeps_other_sleepers(before, slot)
    and @sleepers.item(slot) is none
    and every queue: QueueId {
      not is_condition_queue(queue)
        or before.sleepers.oldest(queue) == slot
        or @sleepers.oldest(queue) == before.sleepers.oldest(queue)
    }
}

// If a sleeper that has left had been chosen by a `notify_one`, the next listener has been.
spec fn Stripe.has_passed_on(self, before: Stripe, slot: Int) -> Bool {
  condition = before.sleepers.item(slot)?.chosen_by else return true
  next = before.sleepers.oldest(condition_queue(condition)) else return true
  next == slot or @is_notified(next, condition)
}

// Every other listener is still listening.
spec fn Stripe.keeps_other_listeners(self, before: Stripe, moved: Int) -> Bool {
  every slot: Size {
    slot == moved or before.state_of(slot) != :listening or @state_of(slot) == :listening
  }
}

// No other queue has a new oldest sleeper, and no sleeper outside this one has changed.
spec fn Stripe.has_only_touched_queue(self, before: Stripe, queue: QueueId) -> Bool {
  (every other: QueueId {
    other == queue or @sleepers.oldest(other) == before.sleepers.oldest(other)
  })
    and every slot: Size {
      before.sleepers.queue_of(slot) == queue
        or identical(@sleepers.item(slot), before.sleepers.item(slot))
    }
}

spec fn Stripe.adds_no_sleeper(self, before: Stripe) -> Bool {
  every slot: Size {
    before.sleepers.item(slot) is not none or @sleepers.item(slot) is none
  }
}

// ---- Reading a stripe

spec fn Stripe.state_of(self, slot: Int) -> State? { @sleepers.item(slot)?.state }

// What a sleeper is told if its wait ends now. So no initializer starts for an event that's set.
spec fn Stripe.outcome_for(self, slot: Int) -> Outcome {
  if @state_of(slot) == :turned_away { return :freed }
  if @state_of(slot) == :dismissed or @flags(@lock_of(slot)).has_happened {
    :set_event
  } else {
    :lock
  }
}

spec fn Stripe.is_freed_at(self, address: Int) -> Bool { @flags(position_of(address)).is_freed }

// An object is from another lot, or has been freed.
spec fn Stripe.refuses(self, address: Int, lot: Notify) -> Bool {
  lot != @lot or @is_freed_at(address)
}

// The position of the object that a sleeper is waiting for. An empty slot has one that no byte
// does.
spec fn Stripe.lock_of(self, slot: Int) -> Int {
  sleeper = @sleepers.item(slot) else return -1
  position_of(sleeper.address)
}

spec fn Stripe.is_in_condition_queue(self, slot: Int) -> Bool {
  @sleepers.queue_of(slot) is some(queue) and is_condition_queue(queue)
}

// A sleeper is in either of an event's queues.
spec fn Stripe.is_waiting_for(self, slot: Int, event: Int) -> Bool {
  @sleepers.queue_of(slot) == event_queue(position_of(event))
    or @sleepers.queue_of(slot) == lock_queue(position_of(event))
}

// The bits of a byte, by name.
spec data Flags {
  is_locked: Bool,
  has_lock_queue: Bool,
  is_handed_over: Bool,
  has_happened: Bool,
  had_listeners: Bool,
  is_freed: Bool,
}

const flag_bits = locked | has_lock_queue | is_handed_over | has_happened | had_listeners | freed

spec fn Flags.has_any(self, wanted: Flags) -> Bool {
  (@is_locked and wanted.is_locked)
    or (@has_lock_queue and wanted.has_lock_queue)
    or (@is_handed_over and wanted.is_handed_over)
    or (@has_happened and wanted.has_happened)
    or (@had_listeners and wanted.had_listeners)
    or (@is_freed and wanted.is_freed)
}

spec fn flags_in(byte: u8) -> Flags {
  Flags {
    is_locked: (byte & locked) != 0,
    has_lock_queue: (byte & has_lock_queue) != 0,
    is_handed_over: (byte & is_handed_over) != 0,
    has_happened: (byte & has_happened) != 0,
    had_listeners: (byte & had_listeners) != 0,
    is_freed: (byte & freed) != 0,
  }
}

spec fn only_freed() -> Flags {
  Flags {
    is_locked: false,
    has_lock_queue: false,
    is_handed_over: false,
    has_happened: false,
    had_listeners: false,
    is_freed: true,
  }
}

spec fn Stripe.flags(self, at: Int) -> Flags { flags_at(@states, at) }

// This keeps bit arithmetic out of the proofs, which only need `has_changed_bits`.
spec fn flags_at(states: States, at: Int) -> Flags {
  opaque
  flags_in(states.byte_at(at))
}

// One byte has had some bits set or cleared, and no other has changed.
spec fn Stripe.has_changed_bits(self, before: Stripe, at: Int, bits: u8, to: Bool) -> Bool {
  0 <= at < @states.size()
    and @states.size() == before.states.size()
    and (every other: Int { other == at or @flags(other) == before.flags(other) })
    and @flags(at) == before.flags(at).with_changed(flags_in(bits), to)
}

spec fn Flags.with_changed(self, changed: Flags, to: Bool) -> Flags {
  Flags {
    is_locked: if changed.is_locked { to } else { @is_locked },
    has_lock_queue: if changed.has_lock_queue { to } else { @has_lock_queue },
    is_handed_over: if changed.is_handed_over { to } else { @is_handed_over },
    has_happened: if changed.has_happened { to } else { @has_happened },
    had_listeners: if changed.had_listeners { to } else { @had_listeners },
    is_freed: if changed.is_freed { to } else { @is_freed },
  }
}

// What `States.change` does to a byte's flags.
proof fn bits_change(byte: u8, bits: u8) {
  claim flags_in((byte & ~u8(0)) | bits) == flags_in(byte).with_changed(flags_in(bits), true)
  claim flags_in((byte & ~bits) | 0) == flags_in(byte).with_changed(flags_in(bits), false)
}

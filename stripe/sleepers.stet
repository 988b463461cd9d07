// What all waits have in common: how a sleeper is seated and woken, and how its wait ends.

part of stripe

// A waiting thread, the object that it's waiting for, and when it joined that object's queue. The
// clock is only read under the stripe's guard, so a queue's first sleeper is its oldest.
type Sleeper {
  address: Int,
  bell: Notify,
  unit: UnitId,
  is_lookout: Bool,
  state: State,
  since: MonotonicTime,
  // The condition whose `notify_one` chose this sleeper. If it gives up, another has to be chosen.
  chosen_by: Address? = none,
  // The period in which its wait for a lock was counted. Only that one gets the wait's time.
  counted_in: Size? = none,
  // An urgent sleeper's slot in `urgent`, where it stays for as long as it's in its lock's queue.
  urgent_slot: Size? = none,
  // Its bell has been rung since it last looked.
  is_rung: ProofOnly<Bool> = proof_only(false),
}

type State =
  // It's waiting for a notification or an event.
  | listening
  // It's in a mutex's queue.
  | asleep
  // It has been woken to try for the lock, and keeps its place in case a newcomer gets there first.
  | roused
  // It has the lock, and is in no queue.
  | granted
  // Its event has been set, and it's in no queue.
  | dismissed
  // What it was waiting for has been freed, and it's in no queue.
  | turned_away

// How a thread finds its Sleeper, and what it sleeps on.
internal data Seat { address: Int, slot: Size, bell: Notify, is_lookout: Bool }

// What a wait ended with. For an event, the lock is the turn to initialize it.
internal type Outcome = lock | set_event | freed

// Where a wait stands.
internal type Progress<T> = over(Outcome) | waiting(T)

// What a sleeper learns when it looks and its wait isn't over. `waited` is its time in its queue.
internal data Pending { waited: Duration, is_lookout: Bool }

// ---- Coming and going

fn Stripe.add_sleeper(edit self, address: Int) -> Seat {
  claim if (old self).keeps_rules() and 0 <= position_of(address) < @states.size() {
    @keeps_rules()
  }

  claim @state_of(result.slot) == :listening and @lock_of(result.slot) == position_of(address)
  claim (old @sleepers).item(result.slot) is none and not @is_urgent(result.slot)
  claim @sleepers.differs_only_at(old @sleepers, result.slot)
  claim any Clock.monotonic() returned now { @sleepers.item(result.slot)?.since == now }

  bell = Notify.new()
  unit = tasks.current_unit()
  since = Clock.monotonic()
  is_lookout = @lookouts.post(unit, address, since)
  slot = @sleepers.add(Sleeper { address, bell, unit, is_lookout, state: :listening, since })
  Seat { address, slot, bell, is_lookout }
}

// If a sleeper's wait is over, gives up its seat. Otherwise it will be woken when it should look
// again.
internal fn Stripe.resume(edit self, _address: Int, slot: Size) -> Progress<Pending>
    uses Clock, tasks {
  claim if (old self).keeps_rules() {
    @has_given(
      old self,
      (old self).lock_of(slot),
      result is :over(_) and (old self).would_hold(slot),
    )
  }

  claim if (old self).keeps_rules() { @keeps_other_sleepers(old self, slot) }

  // A sleeper that's woken for a lock gets it if it's still free.
  claim (result is :over(_)) == match (old self).state_of(slot) {
    some(:granted | :dismissed | :turned_away) => true
    some(:roused) => not (old self).flags((old self).lock_of(slot)).is_locked
    else => false
  }

  claim if (old self).keeps_rules() and result is :over(outcome) {
    outcome == (old self).outcome_for(slot)
  }

  // Otherwise it keeps its place, its age and its notification, and its bell will be rung again.
  claim if result is :waiting(_) {
    @sleepers.item(slot) is some(sleeper)
      and sleeper.state is :listening | :asleep
      and (old @sleepers).item(slot) is some(was)
      and (sleeper.address, sleeper.bell, sleeper.since, sleeper.chosen_by, sleeper.urgent_slot)
        == (was.address, was.bell, was.since, was.chosen_by, was.urgent_slot)
      and @sleepers.queue_of(slot) == (old @sleepers).queue_of(slot)
      and @sleepers.turn(slot) == (old @sleepers).turn(slot)
  }

  address = @sleepers.at(slot).address
  if @sleepers.at(slot).state is :roused {
    if @has(address, locked) {
      counted_in = @sleepers.at(slot).counted_in else @count_wait(address)
      @sleepers.put(slot, Sleeper {
        ..@sleepers.at(slot),
        state: :asleep,
        counted_in,
        is_rung: proof_only(false),
      })
    } else {
      @grant_lock(slot, Clock.monotonic())
    }
  }

  if @outcome(slot) is some(outcome) {
    @remove_sleeper(slot)
    return :over(outcome)
  }

  now = Clock.monotonic()
  sleeper = @sleepers.at(slot)
  if sleeper.is_lookout { @lookouts.end_watch(sleeper.unit, address, now) }
  waited = now - sleeper.since
  is_lookout = waited < longest_watch and @lookouts.post(sleeper.unit, address, now)
  @sleepers.put(slot, Sleeper { ..sleeper, is_lookout })
  proof listings_stay_true(old @sleepers, @sleepers, @urgent, slot)
  prove if (old self).keeps_rules() { @lists_urgent_sleepers() }
  prove if (old self).keeps_rules() {
    every other: Size { @is_in_its_place(other) }
  }

  prove if (old self).keeps_rules() {
    every at in 0..@states.size() { @is_offered(at) }
  }

  :waiting(Pending { waited, is_lookout })
}

// Ends a wait, and returns none if it wasn't over. This is the last word, since it can end between
// the sleeper's last look and now.
internal fn Stripe.leave(edit self, _address: Int, slot: Size) -> Outcome? uses Clock, tasks {
  claim if (old self).keeps_rules() {
    @has_given(old self, (old self).lock_of(slot), (old self).has_been_handed(slot))
  }

  claim (result is not none)
    == ((old self).state_of(slot) is some(:granted | :dismissed | :turned_away))
  claim if (old self).keeps_rules() and result is some(outcome) {
    outcome == (old self).outcome_for(slot)
  }

  claim if (old self).keeps_rules() {
    @keeps_other_sleepers(old self, slot)
      and (result is not none or @has_passed_on(old self, slot))
      and @sleepers.item(slot) is none
  }

  outcome = @outcome(slot)
  if outcome is none { @give_up(slot) } else { @remove_sleeper(slot) }
  outcome
}

// Returns none if a sleeper's wait isn't over. An event may have been set since its turn was handed
// over, and the sleeper has to learn that in the same step, while the event's byte is still there.
fn Stripe.outcome(self, slot: Size) -> Outcome? {
  Sleeper { address, state, .. } = @sleepers.at(slot)
  match state {
    :granted => if @has(address, has_happened) { :set_event } else { :lock }
    :dismissed => :set_event
    :turned_away => :freed
    :listening | :asleep | :roused => none
  }
}

// Ends the wait of a thread that was stopped in its sleep.
internal fn Stripe.abandon(edit self, _address: Int, slot: Size, bell: Notify) uses Clock, tasks {
  claim if (old self).keeps_rules() { @keeps_other_sleepers(old self, slot) }
  claim if (old self).keeps_rules() and (old @sleepers).item(slot)?.bell == bell {
    @sleepers.item(slot) is none and @has_passed_on(old self, slot)
  }

  // A cleanup can run twice, and by then the slot may be someone else's.
  claim if (old @sleepers).item(slot)?.bell != bell { identical(self, old self) }

  if @sleepers.get(slot)?.bell == bell { @give_up(slot) }
}

// Removes a sleeper, and passes on whatever it had been given.
fn Stripe.give_up(edit self, slot: Size) {
  claim if (old self).keeps_rules() {
    @keeps_holders(old self)
      and @keeps_rules()
      and @keeps_other_sleepers(old self, slot)
      and @has_passed_on(old self, slot)
      and @sleepers.item(slot) is none
  }

  Sleeper { address, state, chosen_by, .. } = @sleepers.at(slot)
  if state is :asleep | :roused { @withdraw_from_lock_queue(slot) } else { @withdraw(slot) }
  condition = chosen_by else return
  _ = @notify_one(address, condition)

  // This is `has_passed_on`, which otherwise takes a long search.
  spec next = (old @sleepers).oldest(condition_queue(condition))
  prove if (old self).keeps_rules() and next is some(other) and other != slot {
    @is_notified(other, condition)
  }
}

fn Stripe.withdraw_from_lock_queue(edit self, slot: Size) {
  spec was_ready = (old self).keeps_rules() and (old self).state_of(slot) is some(:asleep | :roused)
  claim if was_ready { @has_withdrawn(old self, slot) }

  address = @sleepers.at(slot).address
  @leave_lock_queue(slot, Clock.monotonic())
  @remove_sleeper(slot)
  prove if was_ready { @keeps_rules_but_for(lock_queue(position_of(address))) }
  @offer_lock(address)
}

// Removes a sleeper that isn't in a lock's queue, and releases any lock that it was granted.
fn Stripe.withdraw(edit self, slot: Size) {
  spec was_ready =
    (old self).keeps_rules() and (old self).state_of(slot) is not some(:asleep | :roused)
  claim if was_ready { @has_withdrawn(old self, slot) }

  Sleeper { address, state, .. } = @sleepers.at(slot)
  if state is :listening { @leave_listeners(slot) }
  @remove_sleeper(slot)
  if state is :granted and not @has(address, freed) { @release(address) }
}

// Takes a listener out of its condition's queue or its event's, if it's still there.
fn Stripe.leave_listeners(edit self, slot: Size) {
  claim @sleepers.differs_only_at(old @sleepers, slot) and @sleepers.queue_of(slot) is none
  claim identical(@sleepers.item(slot), (old @sleepers).item(slot))
  claim @sleepers.keeps_oldest(old @sleepers, slot)
  claim every at: Int {
    every queue: QueueId {
      @sleepers.oldest(queue) is none
        or @audiences.has(at, queue) == (old @audiences).has(at, queue)
    }
  }

  claim if (old self).keeps_rules() and (old self).state_of(slot) == :listening { @keeps_rules() }
  claim if (old self).lists_urgent_sleepers() and not (old self).is_urgent(slot) {
    @lists_urgent_sleepers()
  }

  queue = @sleepers.queue_at(slot) else return
  if @sleepers.step_out(slot) and is_condition_queue(queue) {
    @audiences.remove(position_of(@sleepers.at(slot).address), queue)
  }
}

// If the sleeper was granted a lock, that's now its thread's to unlock.
fn Stripe.remove_sleeper(edit self, slot: Size) {
  claim if (old self).keeps_rules() {
    @has_given(old self, (old self).lock_of(slot), (old self).has_been_handed(slot))
  }

  claim if (old self).keeps_rules() and (old self).state_of(slot) is not some(:asleep | :roused) {
    @keeps_rules()
  }

  claim @sleepers.differs_only_at(old @sleepers, slot)
  claim @sleepers.keeps_oldest(old @sleepers, slot) and @sleepers.item(slot) is none
  claim if (old self).state_of(slot) != :granted { identical(@states, old @states) }

  sleeper = @sleepers.at(slot)
  if sleeper.state is :granted and not @has(sleeper.address, freed) {
    @clear_bits(sleeper.address, is_handed_over)
  }

  if sleeper.is_lookout { @lookouts.relieve(sleeper.unit) }
  @sleepers.remove(slot)
}

// ---- Waking

// Empties both of an object's queues. `state` is `:dismissed` for a set, or `:turned_away` for a
// free.
fn Stripe.dismiss_waiters(edit self, address: Int, state: State) {
  spec at = position_of(address)
  spec is_for_set = state is :dismissed and (old self).is_announcing(address)
  spec is_for_free =
    state is :turned_away and (old self).keeps_rules() and 0 <= at < (old @states).size()
  claim @keeps_holders(old self)
  claim @is_unawaited(at) and @fills_no_queue(old self)
  claim if is_for_set { @keeps_rules() and @has_dismissed_waiters(old self, address) }
  claim if is_for_free {
    @keeps_rules() and @keeps_bytes_outside(old self, at, at + 1)
  }

  claim if is_for_free { @only_turns_away(old self, at, at + 1, :mutex) }

  loop {
    invariant if is_for_set { @is_announcing(address) }
    invariant if is_for_set {
      every other: Size {
        (@keeps_sleeper(old self, other) and @state_of(other) == (old self).state_of(other))
          or ((old self).is_waiting_for(other, address)
            and @has_dismissed(old self, other, :dismissed))
      }
    }

    invariant if is_for_free {
      @keeps_rules_but_for(lock_queue(at)) and @keeps_bytes_outside(old self, at, at + 1)
    }

    invariant if is_for_free { @only_turns_away(old self, at, at + 1, :mutex) }

    slot = @sleepers.first(lock_queue(position_of(address)))
      else @sleepers.first(event_queue(position_of(address)))
      else return
    @dismiss(slot, state)
  }
}

// Takes a sleeper out of its queue and wakes it, with a state that says why.
fn Stripe.dismiss(edit self, slot: Size, state: State) {
  spec address = (old @sleepers).item(slot)?.address else 0
  spec at = position_of(address)
  claim @keeps_holders(old self)
  claim @has_dismissed(old self, slot, state) and @sleepers.differs_only_at(old @sleepers, slot)
  claim @sleepers.queue_of(slot) is none and @fills_no_queue(old self)
  claim @keeps_bytes_outside(old self, at, at + 1)
  claim if state is :dismissed
      and (old self).is_announcing(address)
      and (old self).is_waiting_for(slot, address) {
    @is_announcing(address)
  }

  claim if state is :turned_away
      and (old @sleepers).queue_of(slot) is not none
      and (old self).keeps_rules_but_for(lock_queue(at)) {
    @keeps_rules_but_for(lock_queue(at))
  }

  claim if state is :turned_away
      and (old self).state_of(slot) == :listening
      and (old self).keeps_rules() {
    @keeps_rules()
  }

  was = @sleepers.at(slot).state
  if was is :listening {
    @leave_listeners(slot)
  } else {
    @leave_lock_queue(slot, Clock.monotonic())
  }

  prove @sleepers.differs_only_at(old @sleepers, slot) and @sleepers.queue_of(slot) is none
  prove @sleepers.keeps_oldest(old @sleepers, slot)

  // One that has been roused is on its way already.
  if was is :roused { @restate(slot, state) } else { @wake(slot, state) }

  // The rest is proof, that the other sleepers and locks still keep the rules.
  spec was_listed = (old self).lists_urgent_sleepers()
    and (old self).is_in_its_place(slot)
    and (old @sleepers).queue_of(slot) is not none
  prove if was_listed {
    @lists_urgent_sleepers() and @keeps_oldest_urgent(old self, slot)
  }

  prove every other: Size {
    if was_listed and other != slot and (old self).is_in_its_place(other) {
      @is_in_its_place(other)
    }
  }

  prove every other: Int {
    if was_listed and (other != at or was is :listening) and (old self).is_offered(other) {
      @is_offered(other)
    }
  }
}

fn Stripe.restate(edit self, slot: Size, state: State) {
  claim @has_restated(old self, slot, state)
  claim @sleepers.item(slot)?.is_rung == (old @sleepers).item(slot)?.is_rung

  @sleepers.put(slot, Sleeper { ..@sleepers.at(slot), state })
}

// This is the only place that rings a bell, and the only one that sets `is_rung`.
fn Stripe.wake(edit self, slot: Size, state: State) {
  claim @has_restated(old self, slot, state) and @sleepers.item(slot)?.is_rung == true

  sleeper = @sleepers.at(slot)
  sleeper.bell.wake_all()
  @sleepers.put(slot, Sleeper { ..sleeper, state, is_rung: proof_only(true) })
}

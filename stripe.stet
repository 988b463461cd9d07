// One stripe of a lot: the state bytes of its share of the objects, and its part of the table of
// wait queues. Each `internal` method is one step under the stripe's guard, and its first argument
// is an address, which picks the stripe.
//
// A byte and its queue are under the same guard, so a wakeup and a timeout can't overlap. Whichever
// comes second sees what the first did.
//
// A panic in a step would end the whole program. So a step that meets a caller's mistake refuses,
// before it changes anything, and leaves the panic to its caller.

// A port's type has to be in a pub module, but programs have no need to import this one.
pub module

part guarantees

import tasks { Notify, UnitId }
import ./audiences { Audiences }
import ./groups { Entry, Group, Groups, Span }
import ./lookouts { Lookouts, longest_watch }
import ./queues { Queues }
import ./room { Room }
import ./strides { keys_between }
import ./states { States, freed }
import ./tally { Capacity, Count, Tally }

// Consecutive addresses belong to consecutive stripes. The count is prime so that objects that are
// a round number apart are spread out too, and under 128 so that each stripe gets its own guard.
internal const stripe_count = 127

// The bits of a state byte. Until an event is set, it uses a lock's bits for its initializer's
// turn. A freed object's byte has only the bit `freed`.
const locked: u8 = 1
const has_lock_queue: u8 = 2
const is_bound: u8 = 4
const has_happened: u8 = 8
const had_listeners: u8 = 16

// The lock has been granted to a sleeper that hasn't come for it yet, so nobody may unlock it.
const is_handed_over: u8 = 32

// Looking at a sleeper takes about as long as looking at this many bytes.
const bytes_per_sleeper = 16

// No stripe has this many bytes.
const first_event_queue = 1 << 60

// A copy would accept this lot's objects and keep other bytes for them, so none can be made.
pub unique port type Stripe {
  // Tells this stripe's lot from any other. Nobody waits on it.
  lot: Notify,
  states: States = States.new(),
  patience: Duration,
  // The queues are numbered by `lock_queue`, `event_queue` and `condition_queue`.
  sleepers: Queues<Sleeper> = Queues.new(),
  // A lock's queue has all its sleepers in the order that they came. This has the slots of the
  // urgent ones among them, in a queue of the same number.
  urgent: Queues<Size> = Queues.new(),
  audiences: Audiences = Audiences.new(),
  // Has an entry for each of this stripe's conditions that a thread is waiting on.
  bindings: Map<Int, Binding> = Map(),
  binding_room: Room = Room.new(),
  tally: Tally,
  // Counts the times that the tally has been reset.
  period: Size = 0,
  lookouts: Lookouts = Lookouts.new(),
  // Only the lot's first stripe has any of these.
  groups: Groups,
  // Tells this stripe from the lot's others.
  id: Notify,
  // The slot of the sleeper that each lock was last granted to.
  takers: ProofOnly<SpecMap<Int, Size>> = proof_only(SpecMap<Int, Size>()),
}
  // No step breaks the rules in guarantees.stet, and a new stripe keeps them. So a claim that
  // begins by assuming them covers every call.
  claim every pub method {
    if (old self).keeps_rules() { @keeps_rules() }
  }
  // Only these steps give a thread a lock or take one back, and each claims which. A lock that's
  // freed is nobody's as far as the stripe knows, and is never given again.
  claim every pub method except [
    try_lock,
    lock_or_queue,
    try_initialize,
    queue_for_turn,
    resume,
    leave,
    unlock,
    unlock_and_listen,
    end_turn,
    free,
  ] {
    if (old self).keeps_rules() { @keeps_holders(old self) }
  }
  // Only a sleeper's own steps can take it out of the table, or cost it its place. The last
  // three here claim that of all but the sleepers that they wake.
  claim every pub method except [
    resume,
    leave,
    abandon,
    stop_listening,
    set,
    free,
    close_condition,
  ] {
    if (old self).keeps_rules() { @keeps_sleepers(old self) }
  }
  // A step that's refused changes nothing.
  claim every pub method {
    if fails { identical(self, old self) }
  }
  // The limits never change, and a group's addresses are never given out again.
  claim every method {
    @patience == old @patience
      and @groups.max_objects == old @groups.max_objects
      and @lot == old @lot
  }
  claim every pub method except [reserve, begin_freeing, finish_freeing, note_stopped_free] {
    identical(@groups, old @groups)
  }
  // Only `set` sets an event. A mutex's sleepers would take that for being given the lock.
  claim every method except [set, free, mark_freed, try_swap, set_bits, clear_bits] {
    @sets_no_event(old self)
  }
  // An event that has been set stays set until it's freed.
  claim every method except [try_swap, clear_bits] {
    @states.size() >= (old @states).size() and every at: Int {
      if (old self).flags(at).has_happened { @flags(at).has_happened or @flags(at).is_freed }
    }
  }
  // Only `free` frees an object, and it then stays freed.
  claim every method except [try_swap] {
    every at: Int { @flags(at).is_freed or not (old self).flags(at).is_freed }
  }
  claim every method except [free, mark_freed, try_swap, set_bits, clear_bits] {
    every at: Int { @flags(at).is_freed == (old self).flags(at).is_freed }
  }

// A step was asked about an object from another lot.
internal data WrongLot {}

// A step was asked about an object that has been freed.
internal data Freed {}

internal data Label { lot: Notify, id: Notify }

pub type Kind = mutex | condition | event

// A waiting thread, the object that it's waiting for, and when it joined that object's queue. The
// clock is only read under the stripe's guard, so a queue's first sleeper is its oldest.
type Sleeper {
  address: Int,
  bell: Notify,
  unit: UnitId,
  is_lookout: Bool,
  state: State,
  since: MonotonicTime,
  // The condition whose `notify_one` chose this sleeper. If it gives up, another has to be chosen.
  chosen_by: Int? = none,
  // The period in which its wait for a lock was counted. Only that one gets the wait's time.
  counted_in: Size? = none,
  // An urgent sleeper's slot in `urgent`, where it stays for as long as it's in its lock's queue.
  urgent_slot: Size? = none,
  // Its bell has been rung since it last looked.
  is_rung: ProofOnly<Bool> = proof_only(false),
}

type State =
  // It's waiting for a notification or an event.
  | listening
  // It's in a mutex's queue.
  | asleep
  // It has been woken to try for the lock, and keeps its place in case a newcomer gets there first.
  | roused
  // It has the lock, and is in no queue.
  | granted
  // Its event has been set, and it's in no queue.
  | dismissed
  // What it was waiting for has been freed, and it's in no queue.
  | turned_away

// A condition's listeners sleep in the stripe of their mutex, and this says which that is. So going
// to sleep as the mutex is unlocked, and moving onto its queue, each take one stripe and one step.
type Binding { mutex: Int, waiters: Size }

// How a thread finds its Sleeper, and what it sleeps on.
internal data Seat { address: Int, slot: Size, bell: Notify, is_lookout: Bool }

// What a wait ended with. For an event, the lock is the turn to initialize it.
internal type Outcome = lock | set_event | freed

// Where a wait stands.
internal type Progress<T> = over(Outcome) | waiting(T)

// What a sleeper learns when it looks and its wait isn't over. `waited` is its time in its queue.
internal data Pending { waited: Duration, is_lookout: Bool }

internal data WaitCounts { counts: Map<Int, Count>, margin: Size }

internal type Remains = group(Frozen<Group>) | margin(Size)

internal fn new(
  lot: Notify,
  patience: Duration,
  tally_capacity: Capacity,
  max_objects: Int,
) -> Stripe uses tasks {
  claim result.keeps_rules() and result.patience == patience
  claim result.groups.max_objects == max_objects

  groups = Groups.new(max_objects)
  Stripe { lot, id: Notify.new(), patience, groups, tally: Tally.new(tally_capacity) }
}

internal fn Stripe.label(self, _stripe: Int) -> Label { Label { lot: @lot, id: @id } }

internal fn Stripe.has_had_groups(self, _first_stripe: Int) -> Bool { @groups.made > 0 }

internal fn Stripe.object_count(self, _first_stripe: Int) -> Size { @groups.object_count }

// Returns none if the group would pass the limit.
internal fn Stripe.reserve(
  edit self,
  _first_stripe: Int,
  kind: Kind,
  name: Str,
  size: Size,
) -> Span? {
  claim (result is none) == (old @groups.object_count + size > @groups.max_objects)
  claim if result is none { identical(self, old self) }
  claim if result is some(span) {
    (span.first, span.size, span.lot) == (old @groups.end, size, @lot)
  }

  @groups.add(@lot, kind, name, size)
}

// Stops counting a group's objects, and returns false if that has been done already.
internal fn Stripe.begin_freeing(edit self, _first_stripe: Int, number: Int, lot: Notify) -> Bool
    fails WrongLot {
  claim fails == (lot != @lot)
  claim if succeeds {
    result == (old @groups).has_live(number) and not @groups.has_live(number)
  }

  @check_lot(lot)
  @groups.begin_freeing(number)
}

// Returns whether any free that was stopped is still unfinished.
internal fn Stripe.finish_freeing(edit self, _first_stripe: Int, number: Int) -> Bool {
  @groups.finish_freeing(number)
  @groups.stopped_free() is not none
}

internal fn Stripe.note_stopped_free(edit self, _first_stripe: Int, number: Size) {
  @groups.note_stopped_free(number)
}

internal fn Stripe.stopped_free(self, _first_stripe: Int) -> Size? { @groups.stopped_free() }

internal fn Stripe.is_group_freed(self, _first_stripe: Int, number: Int, lot: Notify) -> Bool
    fails WrongLot {
  claim fails == (lot != @lot)
  claim if succeeds { result != @groups.has_live(number) }

  @check_lot(lot)
  @groups.numbered(number)?.stage != :live
}

// These three return none once the group is gone. By then its objects' counts have it.
internal fn Stripe.entry_of(self, _first_stripe: Int, address: Int) -> Entry? {
  @groups.holding(address)
}

internal fn Stripe.group_numbered(self, _first_stripe: Int, number: Int) -> Group? {
  @groups.with_name(try @groups.numbered(number))
}

internal fn Stripe.group_of(self, _first_stripe: Int, address: Int) -> Group? {
  @groups.with_name(try @groups.holding(address))
}

// Makes a byte for each of this stripe's addresses, up to this one.
internal fn Stripe.make_room(edit self, address: Int) {
  @states.grow_to(address / stripe_count + 1)
}

internal fn Stripe.try_lock(edit self, mutex: Int, lot: Notify) -> Bool fails WrongLot
    uses Clock, tasks {
  spec is_given = succeeds and result
  claim fails == (lot != @lot)
  claim if (old self).keeps_rules() { @has_given(old self, lock_queue(mutex), is_given) }

  // A newcomer never gets a lock that's held, and always gets one that nobody has or wants.
  claim if is_given {
    not (old self).flags(lock_queue(mutex)).is_locked and @flags(lock_queue(mutex)).is_locked
  }

  claim if succeeds and (old self).is_unwanted(mutex) { result }
  claim if (old self).is_freed_at(mutex) { not is_given and identical(self, old self) }

  // Nor does it get in ahead of a sleeper that has run out of patience since the last unlock.
  claim if (old self).keeps_rules() and is_given { (old self).has_patient_queue(lock_queue(mutex)) }

  @check_lot(lot)
  if @has(mutex, locked | has_lock_queue | freed) and not @make_way(mutex) { return false }
  @set_bits(mutex, locked)
  true
}

// Returns whether a newcomer may take a lock that's held, wanted or freed.
fn Stripe.make_way(edit self, mutex: Int) -> Bool {
  spec at = lock_queue(mutex)
  spec was_ready = (old self).keeps_rules()
  claim if was_ready {
    @keeps_rules() and @keeps_sleepers(old self) and @keeps_holders(old self)
  }

  claim if was_ready and result { (old self).has_patient_queue(at) }
  claim if result {
    not (old self).flags(at).is_locked and not @flags(at).is_locked
  }

  claim if (old self).is_freed_at(mutex) { not result and identical(self, old self) }

  if @has(mutex, freed) { return false }

  // A sleeper may have run out of patience since the unlock that roused it.
  @offer_lock(mutex)

  // If the oldest sleeper has been granted the lock, it's locked.
  prove if was_ready and (old @sleepers).oldest(at) is some(slot) {
    @lock_of(slot) == at and @is_in_its_place(slot)
  }

  not @has(mutex, locked)
}

internal fn Stripe.unlock(edit self, mutex: Int, lot: Notify) fails WrongLot uses tasks, Clock {
  claim fails == (lot != @lot)
  claim if (old self).is_freed_at(mutex) {
    identical(self, old self)
  } else if succeeds and (old self).keeps_rules() {
    @has_taken_back(old self, lock_queue(mutex)) and @respects_patience(old self, lock_queue(mutex))
  }

  @check_lot(lot)
  if not @try_swap(mutex, from: locked, to: 0) { @unlock_busy(mutex) }
}

fn Stripe.unlock_busy(edit self, mutex: Int) {
  if not @has(mutex, freed) { @release(mutex) }
}

// Takes the lock and returns none, or else gives the caller a seat at the back of the queue.
internal inline fn Stripe.lock_or_queue(
  edit self,
  mutex: Int,
  lot: Notify,
  is_urgent: Bool = false,
) -> Seat? fails WrongLot | Freed uses tasks, Clock {
  spec is_given = succeeds and result is none
  claim fails == (old self).refuses(mutex, lot)
  claim if (old self).keeps_rules() { @has_given(old self, lock_queue(mutex), is_given) }
  claim if is_given {
    not (old self).flags(lock_queue(mutex)).is_locked and @flags(lock_queue(mutex)).is_locked
  }

  claim if succeeds and (old self).is_unwanted(mutex) { result is none }
  claim if (old self).keeps_rules() and is_given { (old self).has_patient_queue(lock_queue(mutex)) }

  // A sleeper's patience counts from the step in which it queues.
  claim if succeeds and result is some(seat) { @is_new_in_queue(seat.slot, lock_queue(mutex)) }
  claim if succeeds and result is some(seat) { @is_urgent(seat.slot) == is_urgent }

  @check_lot(lot)
  if @try_swap(mutex, from: 0, to: locked) or @try_lock(mutex, lot) { return none }
  @check_live(mutex, lot)
  @queue_for_lock(mutex, is_urgent)
}

// If a sleeper's wait is over, gives up its seat. Otherwise it will be woken when it should look
// again.
internal fn Stripe.resume(edit self, _address: Int, slot: Size) -> Progress<Pending>
    uses Clock, tasks {
  claim if (old self).keeps_rules() {
    @has_given(
      old self,
      (old self).lock_of(slot),
      result is :over(_) and (old self).would_hold(slot),
    )
  }

  claim if (old self).keeps_rules() { @keeps_other_sleepers(old self, slot) }

  // A sleeper that's woken for a lock gets it if it's still free.
  claim (result is :over(_)) == match (old self).state_of(slot) {
    some(:granted | :dismissed | :turned_away) => true
    some(:roused) => not (old self).flags((old self).lock_of(slot)).is_locked
    else => false
  }

  claim if (old self).keeps_rules() and result is :over(outcome) {
    outcome == (old self).outcome_for(slot)
  }

  // Otherwise it keeps its place, its age and its notification, and its bell will be rung again.
  claim if result is :waiting(_) {
    @sleepers.item(slot) is some(sleeper)
      and sleeper.state is :listening | :asleep
      and (old @sleepers).item(slot) is some(was)
      and (sleeper.address, sleeper.bell, sleeper.since, sleeper.chosen_by, sleeper.urgent_slot)
        == (was.address, was.bell, was.since, was.chosen_by, was.urgent_slot)
      and @sleepers.queue_of(slot) == (old @sleepers).queue_of(slot)
      and @sleepers.turn(slot) == (old @sleepers).turn(slot)
  }

  address = @sleepers.at(slot).address
  if @sleepers.at(slot).state is :roused {
    if @has(address, locked) {
      counted_in = @sleepers.at(slot).counted_in else @count_wait(address)
      @sleepers.put(slot, Sleeper {
        ..@sleepers.at(slot),
        state: :asleep,
        counted_in,
        is_rung: proof_only(false),
      })
    } else {
      @grant_lock(slot, Clock.monotonic())
    }
  }

  if @outcome(slot) is some(outcome) {
    @remove_sleeper(slot)
    return :over(outcome)
  }

  now = Clock.monotonic()
  sleeper = @sleepers.at(slot)
  if sleeper.is_lookout { @lookouts.end_watch(sleeper.unit, address, now) }
  waited = now - sleeper.since
  is_lookout = waited < longest_watch and @lookouts.post(sleeper.unit, address, now)
  @sleepers.put(slot, Sleeper { ..sleeper, is_lookout })
  proof listings_stay_true(old @sleepers, @sleepers, @urgent, slot)
  prove if (old self).keeps_rules() { @lists_urgent_sleepers() }
  prove if (old self).keeps_rules() {
    every other: Size { @is_in_its_place(other) }
  }

  prove if (old self).keeps_rules() {
    every at in 0..@states.size() { @is_offered(at) }
  }

  :waiting(Pending { waited, is_lookout })
}

// Ends a wait, and returns none if it wasn't over. This is the last word, since it can end between
// the sleeper's last look and now.
internal fn Stripe.leave(edit self, _address: Int, slot: Size) -> Outcome? uses Clock, tasks {
  claim if (old self).keeps_rules() {
    @has_given(old self, (old self).lock_of(slot), (old self).has_been_handed(slot))
  }

  claim (result is not none)
    == ((old self).state_of(slot) is some(:granted | :dismissed | :turned_away))
  claim if (old self).keeps_rules() and result is some(outcome) {
    outcome == (old self).outcome_for(slot)
  }

  claim if (old self).keeps_rules() {
    @keeps_other_sleepers(old self, slot)
      and (result is not none or @has_passed_on(old self, slot))
      and @sleepers.item(slot) is none
  }

  outcome = @outcome(slot)
  if outcome is none { @give_up(slot) } else { @remove_sleeper(slot) }
  outcome
}

// Returns none if a sleeper's wait isn't over. An event may have been set since its turn was handed
// over, and the sleeper has to learn that in the same step, while the event's byte is still there.
fn Stripe.outcome(self, slot: Size) -> Outcome? {
  Sleeper { address, state, .. } = @sleepers.at(slot)
  match state {
    :granted => if @has(address, has_happened) { :set_event } else { :lock }
    :dismissed => :set_event
    :turned_away => :freed
    :listening | :asleep | :roused => none
  }
}

// Ends the wait of a thread that was stopped in its sleep.
internal fn Stripe.abandon(edit self, _address: Int, slot: Size, bell: Notify) uses Clock, tasks {
  claim if (old self).keeps_rules() { @keeps_other_sleepers(old self, slot) }
  claim if (old self).keeps_rules() and (old @sleepers).item(slot)?.bell == bell {
    @sleepers.item(slot) is none and @has_passed_on(old self, slot)
  }

  // A cleanup can run twice, and by then the slot may be someone else's.
  claim if (old @sleepers).item(slot)?.bell != bell { identical(self, old self) }

  if @sleepers.get(slot)?.bell == bell { @give_up(slot) }
}

// Counts one more waiter on a condition, or returns false if its waiters have another mutex.
internal fn Stripe.bind(edit self, condition: Int, lot: Notify, mutex: Int) -> Bool
    fails WrongLot | Freed {
  claim fails == (old self).refuses(condition, lot)
  claim if succeeds and not result { identical(self, old self) }

  @check_live(condition, lot)
  edit binding = @bindings.get_or_insert(condition, Binding { mutex, waiters: 0 })
  if binding.mutex != mutex { return false }
  binding.waiters += 1
  @tally.add_wait(condition)
  @set_bits(condition, is_bound)
  true
}

internal fn Stripe.unbind(edit self, condition: Int) {
  edit binding = @bindings.get(condition) else panic("each unbind follows a bind")
  binding.waiters -= 1
  if binding.waiters > 0 { return }
  @bindings.swap_remove(condition)
  if not @has(condition, freed) { @clear_bits(condition, is_bound) }
  if @binding_room.should_shrink(@bindings.size) { @bindings.shrink_to_fit() }
}

// Returns the mutex that a condition's waiters have, or none if there are no waiters.
internal fn Stripe.bound_mutex(self, condition: Int, lot: Notify) -> Int? fails WrongLot {
  claim fails == (lot != @lot)

  @check_lot(lot)
  if @has(condition, is_bound) { @bindings.get(condition)?.mutex } else { none }
}

internal fn Stripe.unlock_and_listen(edit self, mutex: Int, lot: Notify, condition: Int) -> Seat
    fails WrongLot | Freed uses Clock, tasks {
  claim fails == (old self).refuses(mutex, lot)
  claim if succeeds and (old self).keeps_rules() {
    @has_taken_back(old self, lock_queue(mutex)) and @respects_patience(old self, lock_queue(mutex))
  }

  claim if succeeds { @is_new_in_queue(result.slot, condition_queue(condition)) }
  claim if succeeds { @lock_of(result.slot) == lock_queue(mutex) }

  @check_live(mutex, lot)
  @release(mutex)
  seat = @add_sleeper(mutex)
  spec seated = @sleepers
  @audiences.add(lock_queue(mutex), condition_queue(condition))
  @sleepers.join(seat.slot, condition_queue(condition))
  proof listings_stay_true(seated, @sleepers, @urgent, seat.slot)
  seat
}

// Returns true if a listener has been notified. Otherwise no notification can reach it from now on.
internal fn Stripe.stop_listening(edit self, _mutex: Int, slot: Size) -> Bool {
  claim if (old self).keeps_rules() { @keeps_other_sleepers(old self, slot) }

  // A notification that came first stands.
  claim result == ((old self).state_of(slot) != :listening)
  claim if result { identical(self, old self) } else { @sleepers.queue_of(slot) is none }

  if @sleepers.at(slot).state is not :listening { return true }
  @leave_listeners(slot)
  false
}

internal fn Stripe.notify_one(edit self, _mutex: Int, condition: Int) -> Bool uses Clock, tasks {
  // It moves the condition's oldest listener, if there is one, and no other.
  claim if (old self).keeps_rules() {
    match (old @sleepers).oldest(condition_queue(condition)) {
      none => not result
      some(slot) =>
        result and @is_notified(slot, condition) and @keeps_other_listeners(old self, slot)
    }
  }

  claim if (old self).keeps_rules() { @adds_no_sleeper(old self) }

  slot = @sleepers.first(condition_queue(condition)) else return false
  @requeue(slot, Clock.monotonic(), chosen_by: condition)
  true
}

internal fn Stripe.notify_all(edit self, _mutex: Int, condition: Int) -> Size uses Clock, tasks {
  // It moves every listener onto its mutex's queue, where `one_sleeper_at_a_time` applies.
  claim if (old self).keeps_rules() {
    every slot: Size {
      (old @sleepers).queue_of(slot) != condition_queue(condition)
        or (@state_of(slot) is some(:asleep | :roused | :granted) and not @is_urgent(slot))
    }
  }

  now = Clock.monotonic()
  var count: Size = 0
  while @sleepers.first(condition_queue(condition)) is some(slot) {
    invariant if (old self).keeps_rules() { @keeps_rules() and @keeps_sleepers(old self) }

    @requeue(slot, now, chosen_by: none)
    count += 1
  }

  count
}

internal inline fn Stripe.is_set(self, event: Int, lot: Notify) -> Bool fails WrongLot | Freed {
  claim fails == @refuses(event, lot)
  claim if succeeds { result == @flags(lock_queue(event)).has_happened }

  (@check_live(event, lot) & has_happened) != 0
}

// Tests an event, and meanwhile fetches the byte of the mutex that's likely to be locked next.
internal fn Stripe.is_set_beside(self, event: Int, lot: Notify, to_mutex: Int) -> Bool
    fails WrongLot | Freed {
  claim fails == @refuses(event, lot)

  @states.prefetch(event / stripe_count + to_mutex)
  @is_set(event, lot)
}

// Returns none if the event is set, or else gives the caller a seat until it is.
internal fn Stripe.listen_unless_set(edit self, event: Int, lot: Notify) -> Seat?
    fails WrongLot | Freed uses Clock, tasks {
  claim fails == (old self).refuses(event, lot)
  claim if succeeds {
    (result is none) == (old self).flags(lock_queue(event)).has_happened
  }

  claim if succeeds and result is some(seat) { @is_new_in_queue(seat.slot, event_queue(event)) }

  if @is_set(event, lot) { return none }
  seat = @add_sleeper(event)
  @sleepers.join(seat.slot, event_queue(event))
  proof listings_stay_true(old @sleepers, @sleepers, @urgent, seat.slot)
  @tally.add_wait(event)
  @set_bits(event, had_listeners)
  seat
}

// Takes the lock around an event's initializer, if the event isn't set and that needs no wait.
internal fn Stripe.try_initialize(edit self, event: Int, lot: Notify) -> Bool fails WrongLot | Freed
    uses Clock, tasks {
  spec is_given = succeeds and result
  claim fails == (old self).refuses(event, lot)
  claim if (old self).keeps_rules() { @has_given(old self, lock_queue(event), is_given) }

  // An initializer never starts at once if the event is set, or if another is running.
  claim if is_given {
    not (old self).flags(lock_queue(event)).has_happened
      and not (old self).flags(lock_queue(event)).is_locked
  }

  claim if is_given { @flags(lock_queue(event)).is_locked }
  claim if (old self).keeps_rules() and is_given { (old self).has_patient_queue(lock_queue(event)) }

  // It does start if the event is unset, and nobody has or wants a turn.
  claim if succeeds
      and not (old self).flags(lock_queue(event)).has_happened
      and (old self).is_unwanted(event) {
    result
  }

  @check_lot(lot)
  @try_swap(event, from: 0, to: locked) or (not @is_set(event, lot) and @try_lock(event, lot))
}

// Gives the caller a seat, unless the event is set or the caller can have its lock at once.
internal fn Stripe.queue_for_turn(edit self, event: Int, lot: Notify) -> Progress<Seat>
    fails WrongLot | Freed uses Clock, tasks {
  spec was_set = (old self).flags(lock_queue(event)).has_happened
  spec is_given = succeeds and result is :over(:lock)
  claim fails == (old self).refuses(event, lot)
  claim if (old self).keeps_rules() { @has_given(old self, lock_queue(event), is_given) }
  claim if (old self).keeps_rules() and is_given { (old self).has_patient_queue(lock_queue(event)) }
  claim if succeeds { (result is :over(:set_event)) == was_set }
  claim if succeeds and result is :waiting(seat) { @is_new_in_queue(seat.slot, lock_queue(event)) }

  if @is_set(event, lot) { return :over(:set_event) }
  if @lock_or_queue(event, lot) is some(seat) { :waiting(seat) } else { :over(:lock) }
}

// Lets the next caller try its initializer. Nobody wants the lock of an event that's set or freed,
// so then it doesn't matter whether this caller has it.
internal fn Stripe.end_turn(edit self, event: Int, lot: Notify) fails WrongLot uses Clock, tasks {
  claim fails == (lot != @lot)
  claim if fails
      or (old self).flags(lock_queue(event)).has_happened
      or (old self).is_freed_at(event) {
    identical(self, old self)
  } else if (old self).keeps_rules() {
    @has_taken_back(old self, lock_queue(event)) and @respects_patience(old self, lock_queue(event))
  }

  @check_lot(lot)
  if not @has(event, has_happened | freed) { @release(event) }
}

// Returns false if the event was set already, or is freed.
internal fn Stripe.set(edit self, event: Int, lot: Notify) -> Bool fails WrongLot
    uses Clock, tasks {
  claim fails == (lot != @lot)
  claim if (old self).is_freed_at(event) {
    (fails or not result) and identical(self, old self)
  } else if succeeds {
    result != (old self).flags(lock_queue(event)).has_happened
      and @flags(lock_queue(event)).has_happened
  }

  claim @sets_no_other_event(old self, lock_queue(event))

  // Everyone who was waiting for it is woken, and so is everyone who wanted to initialize it.
  claim if succeeds and (old self).keeps_rules() { @has_dismissed_waiters(old self, event) }

  @check_lot(lot)
  if @try_swap(event, from: locked, to: locked | has_happened) { return true }
  if @has(event, has_happened | freed) { return false }
  @set_bits(event, has_happened)
  prove if (old self).keeps_rules() { @is_announcing(event) }
  if @has(event, had_listeners | has_lock_queue) { @dismiss_waiters(event) }
  true
}

fn Stripe.dismiss_waiters(edit self, event: Int) {
  spec was_ready = (old self).is_announcing(event)
  claim @keeps_holders(old self)
  claim if was_ready { @keeps_rules() and @has_dismissed_waiters(old self, event) }

  loop {
    invariant if was_ready { @is_announcing(event) }
    invariant if was_ready {
      every other: Size {
        (@keeps_sleeper(old self, other) and @state_of(other) == (old self).state_of(other))
          or ((old self).is_waiting_for(other, event)
            and @has_dismissed(old self, other, :dismissed))
      }
    }

    slot = @sleepers.first(lock_queue(event)) else @sleepers.first(event_queue(event)) else return
    @dismiss(slot, :dismissed)
  }
}

// Takes a sleeper out of its queue and wakes it, with a state that says why.
fn Stripe.dismiss(edit self, slot: Size, state: State) {
  spec event = (old @sleepers).item(slot)?.address else 0
  claim @keeps_holders(old self)
  claim @has_dismissed(old self, slot, state) and @sleepers.differs_only_at(old @sleepers, slot)
  claim @sleepers.queue_of(slot) is none and @fills_no_queue(old self)
  claim @keeps_bytes_outside(old self, lock_queue(event), lock_queue(event) + 1)
  claim if state is :dismissed
      and (old self).is_announcing(event)
      and (old self).is_waiting_for(slot, event) {
    @is_announcing(event)
  }

  claim if state is :turned_away
      and (old @sleepers).queue_of(slot) is not none
      and (old self).keeps_rules_but_for(lock_queue(event)) {
    @keeps_rules_but_for(lock_queue(event))
  }

  claim if state is :turned_away
      and (old self).state_of(slot) == :listening
      and (old self).keeps_rules() {
    @keeps_rules()
  }

  was = @sleepers.at(slot).state
  if was is :listening {
    @leave_listeners(slot)
  } else {
    @leave_lock_queue(slot, Clock.monotonic())
  }

  prove @sleepers.differs_only_at(old @sleepers, slot) and @sleepers.queue_of(slot) is none
  prove @sleepers.keeps_oldest(old @sleepers, slot)

  // One that has been roused is on its way already.
  if was is :roused { @restate(slot, state) } else { @wake(slot, state) }

  // The rest is proof, that the other sleepers and locks still keep the rules.
  spec at = lock_queue(event)
  spec was_listed = (old self).lists_urgent_sleepers()
    and (old self).is_in_its_place(slot)
    and (old @sleepers).queue_of(slot) is not none
  prove if was_listed {
    @lists_urgent_sleepers() and @keeps_oldest_urgent(old self, slot)
  }

  prove every other: Size {
    if was_listed and other != slot and (old self).is_in_its_place(other) {
      @is_in_its_place(other)
    }
  }

  prove every other: Int {
    if was_listed and (other != at or was is :listening) and (old self).is_offered(other) {
      @is_offered(other)
    }
  }
}

internal fn Stripe.is_freed(self, address: Int, lot: Notify) -> Bool fails WrongLot {
  claim fails == (lot != @lot)
  claim if succeeds { result == @is_freed_at(address) }

  @check_lot(lot)
  @has(address, freed)
}

// Frees a group's objects in this stripe, of which `last` has the highest address, and wakes all
// that sleep here for them. It does nothing the second time. Either way, it returns whether the
// stripe is worth packing.
internal fn Stripe.free(edit self, last: Int, group: Frozen<Group>) -> ignorable Bool
    uses Clock, tasks {
  spec from = first_position(last, group.entry.first)
  spec to = lock_queue(last) + 1

  // No other object is touched, and no other sleeper.
  claim if (old self).keeps_rules() { @keeps_bytes_outside(old self, from, to) }
  claim if (old self).keeps_rules() { @only_turns_away(old self, from, to, group.entry.kind) }
  claim if (old self).is_freed_at(last) {
    identical(self, old self)
  } else {
    every at in from..to { @flags(at).is_freed }
  }

  start = first_position(last, group.entry.first)
  if start >= @states.size() {
    // The group's maker was stopped before it got here.
    prove if @keeps_rules() { @has_no_sleeper_from(start) }
    @mark_freed(start, lock_queue(last) + 1)
  } else if not @has(last, freed) {
    spec is_idle = @sleepers.is_empty()
    if not @sleepers.is_empty() {
      @clear_queues(start, last, group.entry.kind)
      @clear_audiences(start, lock_queue(last) + 1)
    }

    @tally.note_freed(last, group)
    prove if is_idle { @has_no_sleeper_from(start) }
    prove if (old self).keeps_rules() { @keeps_rules() }
    prove if (old self).keeps_rules() and not is_idle {
      @audiences.has_none_between(start, to) and every at in start..to { @is_unawaited(at) }
    }

    @mark_freed(start, lock_queue(last) + 1)
  }

  @states.is_wasteful()
}

// Gives back the memory of the freed bytes, unless another thread just has.
internal fn Stripe.pack(edit self, _stripe: Int) { @states.pack() }

// Returns the position of a group's first byte in the stripe that has the address `last`.
fn first_position(last: Int, first: Int) -> Int { lock_queue(last) - (last - first) / stripe_count }

// Wakes all that wait for a lock or an event, from the position `start` to the address `last`.
inline fn Stripe.clear_queues(edit self, start: Int, last: Int, kind: Kind) {
  spec was_ready = (old self).keeps_rules()
  spec to = lock_queue(last) + 1
  claim if was_ready { @keeps_rules() and @keeps_bytes_outside(old self, start, to) }
  claim if was_ready { @only_turns_away(old self, start, to, kind) }
  claim if was_ready {
    every at in start..to { @is_unawaited(at) }
  }

  awaited = @awaited_between(start, lock_queue(last) + 1)
  for done, at in awaited {
    // The positions come in any order, so these speak of the whole range.
    invariant if was_ready { @keeps_rules() and @keeps_bytes_outside(old self, start, to) }
    invariant if was_ready { @only_turns_away(old self, start, to, kind) }
    invariant @sets_no_event(old self) and @states.size() >= to
    invariant @fills_no_queue(old self)
      and every cleared in awaited[..done] { @is_unawaited(cleared) }

    address = last - (lock_queue(last) - at) * stripe_count
    prove lock_queue(address) == at
    @turn_away_waiters(address)
    if kind is :event and @has(address, is_handed_over) { @take_back_turn(address) }
  }
}

// Returns those of some positions that a sleeper may be waiting for, other than on a condition, and
// may repeat one. A stopped job has little time for this, so it goes through the bytes or the
// sleepers, whichever is quicker.
inline fn Stripe.awaited_between(self, start: Int, end: Int) -> List<Int> {
  require 0 <= start and end <= @states.size()
  claim every at in result { start <= at < end }
  claim if @keeps_rules() {
    every at in start..end { result.has(at) or @is_unawaited(at) }
  }

  var awaited = List<Int>()
  if end - start <= bytes_per_sleeper * (@sleepers.size() + 1) {
    var next = start
    while @find_awaited(next, end) is some(at) {
      invariant start <= next and every seen in awaited { start <= seen < end }
      invariant if @keeps_rules() {
        every seen in start..next { awaited.has(seen) or @is_unawaited(seen) }
      }

      awaited.push(at)
      next = at + 1
    }
  } else {
    slots = @sleepers.used_slots()
    for done, slot in slots {
      invariant every seen in slots[..done] {
        awaited.has(@lock_of(seen)) or not (start <= @lock_of(seen) < end)
      }

      at = lock_queue(@sleepers.at(slot).address)
      if start <= at < end { awaited.push(at) }
    }

    prove every at in start..end {
      if @keeps_rules() and @sleepers.oldest(at) is some(slot) { @lock_of(slot) == at }
    }

    prove every at in start..end {
      if @keeps_rules() and @sleepers.oldest(first_event_queue + at) is some(slot) {
        @lock_of(slot) == at
      }
    }
  }

  awaited
}

// Returns the first of some positions whose byte says that a sleeper may be waiting for it.
fn Stripe.find_awaited(self, start: Int, end: Int) -> Int? {
  claim if result is some(at) { 0 <= start <= at < end }
  claim every at in start..(result else end) {
    0 <= at < @states.size() and not @flags(at).has_lock_queue and not @flags(at).had_listeners
  }

  bits = has_lock_queue | had_listeners | is_handed_over
  start + try @states.between(start, end).find_where(byte => (byte & bits) != 0)
}

fn Stripe.turn_away_waiters(edit self, address: Int) {
  spec at = lock_queue(address)
  spec was_ready = (old self).keeps_rules() and 0 <= at < (old @states).size()
  claim @is_unawaited(at) and @fills_no_queue(old self)
  claim if was_ready {
    @keeps_rules() and @keeps_bytes_outside(old self, at, at + 1)
  }

  claim if was_ready { @only_turns_away(old self, at, at + 1, :mutex) }

  loop {
    invariant if was_ready {
      @keeps_rules_but_for(at) and @keeps_bytes_outside(old self, at, at + 1)
    }

    invariant if was_ready { @only_turns_away(old self, at, at + 1, :mutex) }

    slot =
      @sleepers.first(lock_queue(address)) else @sleepers.first(event_queue(address)) else return
    @dismiss(slot, :turned_away)
  }
}

// A lock that has been handed over stands, but no initializer starts for a freed event. Its taker
// is in no queue, and this is rare enough to search for it.
fn Stripe.take_back_turn(edit self, event: Int) {
  spec at = lock_queue(event)
  spec was_ready = (old self).keeps_rules() and (old self).is_unawaited(at)
  claim @fills_no_queue(old self) and @keeps_bytes_outside(old self, at, at + 1)
  claim if was_ready {
    @keeps_rules() and @only_turns_away(old self, at, at + 1, :event)
  }

  slot = @sleepers.find_where(sleeper => sleeper.address == event and sleeper.state is :granted)
    else panic("a lock that's handed over has a taker")
  state: State = if @has(event, has_happened) { :dismissed } else { :turned_away }
  @restate(slot, state)
  @clear_bits(event, locked | is_handed_over)
}

// Wakes all that wait on a condition with a mutex at one of these positions.
inline fn Stripe.clear_audiences(edit self, start: Int, end: Int) {
  spec was_ready = (old self).keeps_rules()
  claim @fills_no_queue(old self) and @keeps_bytes_outside(old self, start, end)
  claim if was_ready {
    @keeps_rules() and @only_turns_away(old self, start, end, :mutex)
  }

  claim @audiences.has_none_between(start, end)

  while @audiences.first_between(start, end) is some(queue) {
    slot = @sleepers.first(queue) else panic("a queue is only listed while it has listeners")
    if queue >= 0 or not (start <= lock_queue(@sleepers.at(slot).address) < end) {
      panic("a condition's listeners all have the same mutex")
    }

    @dismiss(slot, :turned_away)
  }
}

fn Stripe.mark_freed(edit self, start: Int, end: Int) {
  claim @keeps_bytes_outside(old self, start, end)
  claim every at in start..end { @flags(at) == only_freed() }
  claim if (old self).keeps_rules()
      and (old @audiences).has_none_between(start, end)
      and every at in start..end { (old self).is_unawaited(at) } {
    @keeps_rules()
  }

  claim if (old self).keeps_rules() and (old self).has_no_sleeper_from(start) { @keeps_rules() }

  @states.free(start, end)
}

// Returns each of a group's conditions in this stripe that has waiters, with their mutex.
internal fn Stripe.bindings_between(self, last: Int, first: Int) -> List<(Int, Int)> {
  keys_between(@bindings, first, last).map(condition => (condition, @bindings[condition].mutex))
}

// Wakes the listeners of a condition that has been freed. Those that it had notified are left to
// get their lock.
internal fn Stripe.close_condition(edit self, _mutex: Int, condition: Int) uses Clock, tasks {
  spec queue = condition_queue(condition)
  claim if (old self).keeps_rules() {
    every slot: Size {
      if (old @sleepers).queue_of(slot) == queue {
        @has_dismissed(old self, slot, :turned_away)
      } else {
        @leaves_alone(old self, slot)
      }
    }
  }

  while @sleepers.first(condition_queue(condition)) is some(slot) {
    invariant if (old self).keeps_rules() { @keeps_rules() }
    invariant every other: Size {
      @leaves_alone(old self, other)
        or ((old @sleepers).queue_of(other) == queue
          and @sleepers.queue_of(other) is none
          and @has_dismissed(old self, other, :turned_away))
    }

    @dismiss(slot, :turned_away)
  }
}

// These are read in one step, since a margin only covers the counts of its own moment.
internal fn Stripe.wait_counts(self, _stripe: Int) -> WaitCounts {
  WaitCounts { counts: @tally.counts, margin: @tally.margin }
}

// Returns the group that a freed object's count has kept, or else the margin that now covers it.
internal fn Stripe.remains_of(self, address: Int) -> Remains {
  group = @tally.counts.get(address)?.freed_group else return :margin(@tally.margin)
  :group(group)
}

internal fn Stripe.reset_wait_counts(edit self, _stripe: Int) {
  @tally = Tally.new(@tally.capacity)
  @period += 1
}

internal fn Stripe.sleeper_count(self, _stripe: Int) -> Int { @sleepers.size() }

// Moves a listener to the back of its mutex's queue. It's woken only when its turn comes.
fn Stripe.requeue(edit self, slot: Size, now: MonotonicTime, chosen_by: Int?) {
  spec was_ready = (old self).keeps_rules() and ((old @sleepers).queue_of(slot) else 0) < 0
  claim if was_ready { @keeps_rules() and @keeps_sleepers(old self) }
  claim @keeps_holders(old self)
  claim if was_ready {
    @is_notified(slot, chosen_by) and @keeps_other_listeners(old self, slot)
  }

  claim if was_ready { @adds_no_sleeper(old self) }

  @leave_listeners(slot)
  @sleepers.put(slot, Sleeper { ..@sleepers.at(slot), since: now, chosen_by })
  prove if was_ready { @keeps_rules() }
  @join_lock_queue(slot)
  prove if was_ready { @keeps_sleepers(old self) }
  @offer_lock(@sleepers.at(slot).address)
}

// Removes a sleeper, and passes on whatever it had been given.
fn Stripe.give_up(edit self, slot: Size) {
  claim if (old self).keeps_rules() {
    @keeps_holders(old self)
      and @keeps_rules()
      and @keeps_other_sleepers(old self, slot)
      and @has_passed_on(old self, slot)
      and @sleepers.item(slot) is none
  }

  Sleeper { address, state, chosen_by, .. } = @sleepers.at(slot)
  if state is :asleep | :roused { @withdraw_from_lock_queue(slot) } else { @withdraw(slot) }
  condition = chosen_by else return
  _ = @notify_one(address, condition)

  // This is `has_passed_on`, which otherwise takes a long search.
  spec next = (old @sleepers).oldest(-1 - condition)
  prove if (old self).keeps_rules() and next is some(other) and other != slot {
    @is_notified(other, condition)
  }
}

fn Stripe.withdraw_from_lock_queue(edit self, slot: Size) {
  spec was_ready = (old self).keeps_rules() and (old self).state_of(slot) is some(:asleep | :roused)
  claim if was_ready { @has_withdrawn(old self, slot) }

  address = @sleepers.at(slot).address
  @leave_lock_queue(slot, Clock.monotonic())
  @remove_sleeper(slot)
  prove if was_ready { @keeps_rules_but_for(lock_queue(address)) }
  @offer_lock(address)
}

// Removes a sleeper that isn't in a lock's queue, and releases any lock that it was granted.
fn Stripe.withdraw(edit self, slot: Size) {
  spec was_ready =
    (old self).keeps_rules() and (old self).state_of(slot) is not some(:asleep | :roused)
  claim if was_ready { @has_withdrawn(old self, slot) }

  Sleeper { address, state, .. } = @sleepers.at(slot)
  if state is :listening { @leave_listeners(slot) }
  @remove_sleeper(slot)
  if state is :granted and not @has(address, freed) { @release(address) }
}

// allow(slow-guard): reading a byte only loops to bisect the runs.
fn Stripe.release(edit self, mutex: Int) {
  require (@byte(mutex) & (locked | is_handed_over)) == locked
  claim if (old self).keeps_rules() {
    @has_taken_back(old self, lock_queue(mutex))
      and @keeps_rules()
      and @keeps_sleepers(old self)
      and @respects_patience(old self, lock_queue(mutex))
      and @has_only_touched_queue(old self, lock_queue(mutex))
  }

  prove @is_held(lock_queue(mutex))
  @clear_bits(mutex, locked)

  // Without these steps, the proof takes a long search.
  prove @has_taken_back(old self, lock_queue(mutex))
  prove if (old self).keeps_rules() { @keeps_rules_but_for(lock_queue(mutex)) }
  @offer_lock(mutex)
}

// If the lock is free, sees that a sleeper is on the way to it. Usually the lock stays free
// meanwhile, since a running thread can use it many times before a sleeping one has woken. But it's
// granted at once to the oldest sleeper if that's out of patience, or else to the first urgent one.
inline fn Stripe.offer_lock(edit self, mutex: Int) {
  claim @keeps_holders(old self)
  claim if (old self).keeps_rules_but_for(lock_queue(mutex)) {
    @keeps_rules() and @keeps_sleepers(old self)
  }

  claim if (old self).keeps_rules_but_for(lock_queue(mutex))
      and not (old self).flags(lock_queue(mutex)).is_locked {
    @respects_patience(old self, lock_queue(mutex))
  }

  claim if (old self).keeps_rules_but_for(lock_queue(mutex)) {
    @has_only_touched_queue(old self, lock_queue(mutex))
  }

  claim if (old self).flags(lock_queue(mutex)).is_locked
      or not (old self).flags(lock_queue(mutex)).has_lock_queue {
    identical(self, old self)
  }

  spec flags = @flags(lock_queue(mutex))
  is_wanted = (@byte(mutex) & (locked | has_lock_queue)) == has_lock_queue
  prove is_wanted == (flags.has_lock_queue and not flags.is_locked)
  if is_wanted { @rouse_first(mutex) }
}

fn Stripe.rouse_first(edit self, mutex: Int) {
  spec at = lock_queue(mutex)
  spec was_ready = (old self).keeps_rules_but_for(at)
    and (old self).flags(at).has_lock_queue
    and not (old self).flags(at).is_locked
  claim @keeps_holders(old self)
  claim if was_ready { @keeps_rules() and @keeps_sleepers(old self) }
  claim if was_ready { @respects_patience(old self, at) }
  claim if was_ready { @has_only_touched_queue(old self, at) }

  oldest =
    @sleepers.first(lock_queue(mutex)) else panic("has_lock_queue is cleared with the last sleeper")
  now = Clock.monotonic()
  Sleeper { state, since, .. } = @sleepers.at(oldest)
  if now - since >= @patience {
    @grant_lock(oldest, now)
  } else if @first_urgent(mutex) is some(first) {
    @grant_lock(first, now)
  } else if state is not :roused {
    @summon(oldest, :roused, now)
  }
}

fn Stripe.first_urgent(self, mutex: Int) -> Size? {
  claim result == @oldest_urgent(lock_queue(mutex))
  claim if @lists_urgent_sleepers() {
    every other: Size {
      if @sleepers.queue_of(other) == lock_queue(mutex) and @is_urgent(other) {
        result is some(slot) and @sleepers.turn(slot) <= @sleepers.turn(other)
      }
    }
  }

  claim if @lists_urgent_sleepers() and result is some(slot) {
    @is_urgent(slot) and @sleepers.queue_of(slot) == lock_queue(mutex)
  }

  @urgent.at(try @urgent.first(lock_queue(mutex)))
}

// Gives a lock's sleeper a new state, and wakes it unless it's on its way already.
inline fn Stripe.summon(edit self, slot: Size, state: State, now: MonotonicTime) {
  claim @has_restated(old self, slot, state)
  claim if (old self).state_of(slot) != :roused or (old @sleepers).item(slot)?.is_rung == true {
    @sleepers.item(slot)?.is_rung == true
  }

  Sleeper { address, unit, state: was, .. } = @sleepers.at(slot)
  if was is :roused { return @restate(slot, state) }
  @lookouts.note_wakeup(address, now, unit != tasks.current_unit())
  @wake(slot, state)
}

fn Stripe.restate(edit self, slot: Size, state: State) {
  claim @has_restated(old self, slot, state)
  claim @sleepers.item(slot)?.is_rung == (old @sleepers).item(slot)?.is_rung

  @sleepers.put(slot, Sleeper { ..@sleepers.at(slot), state })
}

// This is the only place that rings a bell, and the only one that sets `is_rung`.
fn Stripe.wake(edit self, slot: Size, state: State) {
  claim @has_restated(old self, slot, state) and @sleepers.item(slot)?.is_rung == true

  sleeper = @sleepers.at(slot)
  sleeper.bell.wake_all()
  @sleepers.put(slot, Sleeper { ..sleeper, state, is_rung: proof_only(true) })
}

// allow(slow-guard): reading a byte only loops to bisect the runs.
fn Stripe.grant_lock(edit self, slot: Size, now: MonotonicTime) {
  // A sleeper is never given a lock that's held.
  require not @has(@sleepers.at(slot).address, locked)
  spec at = (old self).lock_of(slot)
  spec was_ready = (old self).keeps_rules_but_for(at)
    and (old @sleepers).queue_of(slot) == at
    and ((old @sleepers).oldest(at) == slot or (old self).is_urgent(slot))
  claim @keeps_holders(old self)
  claim if was_ready { @keeps_rules() }
  claim @state_of(slot) == :granted
  claim @sleepers.differs_only_at(old @sleepers, slot)
  claim if (old self).state_of(slot) is some(:asleep | :roused) { @keeps_sleeper(old self, slot) }
  claim @sleepers.keeps_oldest(old @sleepers, slot)

  @leave_lock_queue(slot, now)
  address = @sleepers.at(slot).address
  @set_bits(address, locked | is_handed_over)
  @takers = proof_only(@takers.with_entry(lock_queue(address), slot))
  @summon(slot, :granted, now)

  // The rest is proof, of each part of `keeps_rules` in turn.
  prove if was_ready {
    (old self).is_in_its_place(slot) and (old @sleepers).queue_of(slot) == at
  }

  prove if was_ready { @is_in_its_place(slot) }
  prove if was_ready { @keeps_oldest_urgent(old self, slot) }
  prove every other: Size {
    if was_ready and other != slot { @is_in_its_place(other) }
  } by {
    prove if was_ready { (old self).is_in_its_place(other) }
  }

  prove if was_ready {
    every other in 0..@states.size() { @is_offered(other) }
  }
}

fn Stripe.queue_for_lock(edit self, mutex: Int, is_urgent: Bool) -> Seat {
  claim @keeps_holders(old self)
  claim if (old self).keeps_rules() and (old self).flags(lock_queue(mutex)).is_locked {
    @keeps_rules()
  }

  claim if (old self).keeps_rules() { @keeps_sleepers(old self) }
  claim @is_new_in_queue(result.slot, lock_queue(mutex)) and @is_urgent(result.slot) == is_urgent

  seat = @add_sleeper(mutex)
  @join_lock_queue(seat.slot)
  if is_urgent { @make_urgent(seat.slot) }
  seat
}

// Lists a sleeper that has just joined its lock's queue as urgent.
fn Stripe.make_urgent(edit self, slot: Size) {
  spec was_ready = (old self).keeps_rules()
    and (old self).state_of(slot) == :asleep
    and (old self).flags((old self).lock_of(slot)).is_locked
    and (old @sleepers).is_newest(slot)
    and not (old self).is_urgent(slot)
  claim if was_ready { @keeps_rules() }
  claim @sleepers.differs_only_at(old @sleepers, slot) and @is_urgent(slot)
  claim @sleepers.item(slot)?.since == (old @sleepers).item(slot)?.since
  claim @sleepers.queue_of(slot) == (old @sleepers).queue_of(slot)
  claim @sleepers.turn(slot) == (old @sleepers).turn(slot)

  urgent_slot = @urgent.add(slot)
  @urgent.join(urgent_slot, lock_queue(@sleepers.at(slot).address))
  @sleepers.put(slot, Sleeper { ..@sleepers.at(slot), urgent_slot })

  // The rest is proof. The new listing is true, and no roused sleeper has lost its rank.
  prove if was_ready {
    every other: Size { is_listed_if_urgent(@sleepers, @urgent, other) }
  }

  prove if was_ready {
    every listed: Size { is_true_listing(@sleepers, @urgent, listed) }
  }

  prove if was_ready { @lists_urgent_sleepers() }
  prove every at: Int {
    (old self).oldest_urgent(at) is none or @oldest_urgent(at) == (old self).oldest_urgent(at)
  }

  prove if was_ready {
    every other: Size { @is_in_its_place(other) }
  }
}

fn Stripe.add_sleeper(edit self, address: Int) -> Seat {
  claim if (old self).keeps_rules() and 0 <= lock_queue(address) < @states.size() { @keeps_rules() }
  claim @state_of(result.slot) == :listening and @lock_of(result.slot) == lock_queue(address)
  claim (old @sleepers).item(result.slot) is none and not @is_urgent(result.slot)
  claim @sleepers.differs_only_at(old @sleepers, result.slot)
  claim any Clock.monotonic() returned now { @sleepers.item(result.slot)?.since == now }

  bell = Notify.new()
  unit = tasks.current_unit()
  since = Clock.monotonic()
  is_lookout = @lookouts.post(unit, address, since)
  slot = @sleepers.add(Sleeper { address, bell, unit, is_lookout, state: :listening, since })
  Seat { address, slot, bell, is_lookout }
}

// If the sleeper was granted a lock, that's now its thread's to unlock.
fn Stripe.remove_sleeper(edit self, slot: Size) {
  claim if (old self).keeps_rules() {
    @has_given(old self, (old self).lock_of(slot), (old self).has_been_handed(slot))
  }

  claim if (old self).keeps_rules() and (old self).state_of(slot) is not some(:asleep | :roused) {
    @keeps_rules()
  }

  claim @sleepers.differs_only_at(old @sleepers, slot)
  claim @sleepers.keeps_oldest(old @sleepers, slot) and @sleepers.item(slot) is none
  claim if (old self).state_of(slot) != :granted { identical(@states, old @states) }

  sleeper = @sleepers.at(slot)
  if sleeper.state is :granted and not @has(sleeper.address, freed) {
    @clear_bits(sleeper.address, is_handed_over)
  }

  if sleeper.is_lookout { @lookouts.relieve(sleeper.unit) }
  @sleepers.remove(slot)
}

// allow(slow-guard): reading a byte only loops to bisect the runs.
fn Stripe.join_lock_queue(edit self, slot: Size) {
  require not @has(@sleepers.at(slot).address, has_happened)
  claim @keeps_holders(old self)
  claim if (old self).keeps_rules() and (old self).state_of(slot) == :listening {
    @keeps_rules_but_for(@lock_of(slot))
  }

  claim @lock_of(slot) == (old self).lock_of(slot)
  claim @flags(@lock_of(slot)).is_locked == (old self).flags(@lock_of(slot)).is_locked
  claim @sleepers.differs_only_at(old @sleepers, slot)
  claim (old @sleepers).item(slot) is some(was)
    and @sleepers.item(slot) is some(sleeper)
    and identical(sleeper, Sleeper { ..was, state: :asleep, counted_in: sleeper.counted_in })
  claim @sleepers.queue_of(slot) == @lock_of(slot) and @sleepers.is_newest(slot)

  mutex = @sleepers.at(slot).address

  // A listener that's notified while nobody wants the lock only has to wait if it's beaten to it.
  counted_in = if @has(mutex, locked | has_lock_queue) { @count_wait(mutex) } else { none }
  @sleepers.put(slot, Sleeper { ..@sleepers.at(slot), state: :asleep, counted_in })
  @sleepers.join(slot, lock_queue(mutex))
  proof listings_stay_true(old @sleepers, @sleepers, @urgent, slot)
  @set_bits(mutex, has_lock_queue)
}

fn Stripe.leave_lock_queue(edit self, slot: Size, now: MonotonicTime) {
  spec at = (old self).lock_of(slot)
  claim @sleepers.differs_only_at(old @sleepers, slot) and @sleepers.queue_of(slot) is none
  claim identical(@sleepers.item(slot), (old @sleepers).item(slot))
  claim @sleepers.keeps_oldest(old @sleepers, slot)
  claim @states.size() == (old @states).size()
  claim @keeps_bytes_outside(old self, at, at + 1)
  claim @flags(at) == Flags { ..(old self).flags(at), has_lock_queue: @flags(at).has_lock_queue }
  claim if (old @sleepers).queue_of(slot) == at {
    @flags(at).has_lock_queue
      == ((old self).flags(at).has_lock_queue and @sleepers.oldest(at) is not none)
  }

  claim if (old self).lists_urgent_sleepers() and (old @sleepers).queue_of(slot) is not none {
    @lists_urgent_sleepers() and @keeps_oldest_urgent(old self, slot)
  }

  claim if (old self).lists_urgent_sleepers() and (old @sleepers).queue_of(slot) == at {
    every other: Int {
      other == at or @oldest_urgent(other) == (old self).oldest_urgent(other)
    }
  }

  Sleeper { address, since, counted_in, urgent_slot, .. } = @sleepers.at(slot)
  if counted_in == @period { @tally.add_time(address, now - since) }
  if urgent_slot is some(listed) { @urgent.remove(listed) }
  if @sleepers.step_out(slot) { @clear_bits(address, has_lock_queue) }
}

// Takes a listener out of its condition's queue or its event's, if it's still there.
fn Stripe.leave_listeners(edit self, slot: Size) {
  claim @sleepers.differs_only_at(old @sleepers, slot) and @sleepers.queue_of(slot) is none
  claim identical(@sleepers.item(slot), (old @sleepers).item(slot))
  claim @sleepers.keeps_oldest(old @sleepers, slot)
  claim every at: Int {
    every queue: Int {
      @sleepers.oldest(queue) is none
        or @audiences.has(at, queue) == (old @audiences).has(at, queue)
    }
  }

  claim if (old self).keeps_rules() and (old self).state_of(slot) == :listening { @keeps_rules() }
  claim if (old self).lists_urgent_sleepers() and not (old self).is_urgent(slot) {
    @lists_urgent_sleepers()
  }

  queue = @sleepers.queue_at(slot) else return
  if @sleepers.step_out(slot) and queue < 0 {
    @audiences.remove(lock_queue(@sleepers.at(slot).address), queue)
  }
}

// Returns the period that the wait is counted in.
fn Stripe.count_wait(edit self, mutex: Int) -> Size {
  @tally.add_wait(mutex)
  @period
}

// In another lot the same address is some other object's, so carrying on could give a lock two
// holders.
fn Stripe.check_lot(self, lot: Notify) {
  claim fails == (lot != @lot)

  if lot != @lot { fail WrongLot {} }
}

// Returns the object's byte.
inline fn Stripe.check_live(self, address: Int, lot: Notify) -> ignorable u8 {
  claim fails == @refuses(address, lot)
  claim if succeeds {
    0 <= lock_queue(address) < @states.size() and flags_in(result) == @flags(lock_queue(address))
  }

  @check_lot(lot)
  byte = @byte(address)
  if (byte & freed) != 0 { fail Freed {} }
  byte
}

inline fn Stripe.byte(self, address: Int) -> u8 { @states.get(address / stripe_count) }

inline fn Stripe.has(self, address: Int, bits: u8) -> Bool {
  claim 0 <= lock_queue(address) < @states.size()
  claim if (bits & ~flag_bits) == 0 {
    result == @flags(lock_queue(address)).has_any(flags_in(bits))
  }

  (@byte(address) & bits) != 0
}

// Replaces a byte if it has exactly the bits `from`. Steps try this first for their usual case,
// and do the same the long way if it gives false.
inline fn Stripe.try_swap(edit self, address: Int, from: u8, to: u8) -> Bool {
  spec at = lock_queue(address)
  claim if result {
    0 <= at < @states.size()
      and @states.size() == (old @states).size()
      and @keeps_bytes_outside(old self, at, at + 1)
      and (old self).flags(at) == flags_in(from)
      and @flags(at) == flags_in(to)
  } else {
    identical(self, old self)
  }

  @states.try_swap(address / stripe_count, from, to)
}

inline fn Stripe.set_bits(edit self, address: Int, bits: u8) {
  claim not (old self).is_freed_at(address)
  claim @has_changed_bits(old self, lock_queue(address), bits, true)

  proof bits_change(@states.byte_at(lock_queue(address)), bits)
  @states.change(address / stripe_count, cleared: 0, set: bits)
}

inline fn Stripe.clear_bits(edit self, address: Int, bits: u8) {
  claim not (old self).is_freed_at(address)
  claim @has_changed_bits(old self, lock_queue(address), bits, false)

  proof bits_change(@states.byte_at(lock_queue(address)), bits)
  @states.change(address / stripe_count, cleared: bits, set: 0)
}

// A lock's queue and an event's go by their byte, as its bits do. A condition's byte is in another
// stripe, so its queue goes by its address. The three kinds of number don't overlap.
fn lock_queue(mutex: Int) -> Int { mutex / stripe_count }

fn event_queue(event: Int) -> Int { first_event_queue + event / stripe_count }

fn condition_queue(condition: Int) -> Int {
  require condition >= 0

  -1 - condition
}

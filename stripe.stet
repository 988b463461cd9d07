// One stripe of a lot: the state bytes of its share of the objects, and its part of the table of
// wait queues. Each `internal` method is one step under the stripe's guard, and its first argument
// is an address, which picks the stripe.
//
// A byte and its queue are under the same guard, so a wakeup and a timeout can't overlap. Whichever
// comes second sees what the first did.

// A port's type has to be in a pub module, but programs have no need to import this one.
pub module

import tasks { Notify }
import ./queues { Queues }

// Consecutive addresses belong to consecutive stripes. The count is prime so that objects that are
// a round number apart are spread out too, and under 128 so that each stripe gets its own guard.
internal const stripe_count = 127

// The bits of a state byte.
const locked: u8 = 1
const has_lock_queue: u8 = 2

pub port type Stripe {
  // Tells this stripe's lot from any other. Nobody waits on it.
  lot: Notify,
  patience: Duration,
  bytes: List<u8> = [],
  // A mutex's queue is numbered by its address.
  sleepers: Queues<Sleeper> = Queues.new(),
  // The lot's first stripe gives out the addresses.
  next_address: Size = 0,
}

// The addresses of a group of objects.
internal data Span { lot: Notify, first: Size, size: Size }

// A waiting thread, the object that it's waiting for, and when it joined that object's queue. The
// clock is only read under the stripe's guard, so a queue's first sleeper is its oldest.
type Sleeper { address: Int, bell: Notify, state: State, since: MonotonicTime }

// A sleeper that's `roused` has been woken to try for the lock, and keeps its place in the queue in
// case a newcomer gets there first. One that's `granted` has what it waited for, and is in no
// queue.
type State = asleep | roused | granted

// How a thread finds its Sleeper, and what it sleeps on.
internal data Seat { address: Int, slot: Size, bell: Notify }

internal fn new(lot: Notify, patience: Duration) -> Stripe { Stripe { lot, patience } }

internal fn Stripe.reserve(edit self, _first_stripe: Int, size: Size) -> Span {
  span = Span { lot: @lot, first: @next_address, size }
  @next_address += size
  span
}

// Makes a byte for each of this stripe's addresses, up to this one.
internal fn Stripe.make_room(edit self, address: Int) {
  @bytes.grow_to(address / stripe_count + 1, 0)
}

internal fn Stripe.try_lock(edit self, mutex: Int, lot: Notify) -> Bool uses Clock, tasks {
  @check_lot(lot)

  // A sleeper may have run out of patience since the unlock that roused it.
  @offer_lock(mutex)
  if @has(mutex, locked) { return false }
  @byte(mutex) |= locked
  true
}

internal fn Stripe.unlock(edit self, mutex: Int, lot: Notify) uses tasks, Clock {
  @check_lot(lot)
  @release(mutex)
}

// Takes the lock and returns none, or else gives the caller a seat at the back of the queue.
internal fn Stripe.lock_or_queue(edit self, mutex: Int, lot: Notify) -> Seat? uses tasks, Clock {
  if @try_lock(mutex, lot) { return none }
  seat = @add_sleeper(mutex)
  @join_lock_queue(seat.slot)
  seat
}

// Returns true if a sleeper's wait is over. Otherwise it will be woken when it should look again.
internal fn Stripe.poll(edit self, address: Int, slot: Size) -> Bool {
  if @sleepers.at(slot).state is :roused {
    if @has(address, locked) { @sleepers.at(slot).state = :asleep } else { @grant_lock(slot) }
  }

  @sleepers.at(slot).state is :granted
}

// Ends a wait, and returns whether the sleeper got what it waited for. This is the last word, since
// that can happen between its last poll and now.
internal fn Stripe.leave(edit self, address: Int, slot: Size) -> Bool uses tasks, Clock {
  state = @sleepers.at(slot).state
  if state is :asleep | :roused {
    @leave_lock_queue(slot)

    // This may be the sleeper that the last unlock woke, so the next one has to get its turn.
    @offer_lock(address)
  }

  @sleepers.remove(slot)
  state is :granted
}

// Ends the wait of a thread that was stopped in its sleep, and passes on what it had been given.
internal fn Stripe.abandon(edit self, address: Int, slot: Size, bell: Notify) uses tasks, Clock {
  // A cleanup can run twice, and by then the slot may be someone else's.
  if @sleepers.get(slot)?.bell != bell { return }
  if @leave(address, slot) { @release(address) }
}

fn Stripe.release(edit self, mutex: Int) {
  @byte(mutex) &= ~locked
  @offer_lock(mutex)
}

// If the lock is free, sees that its oldest sleeper is on the way to it. Usually the lock stays
// free meanwhile, since a running thread can use it many times before a sleeping one has woken. But
// once the sleeper's patience has run out, the lock is its own at once.
fn Stripe.offer_lock(edit self, mutex: Int) {
  if @has(mutex, locked) or not @has(mutex, has_lock_queue) { return }
  slot = @sleepers.first(mutex) else panic("has_lock_queue is cleared with the last sleeper")
  @rouse(slot)
  if Clock.monotonic() - @sleepers.at(slot).since >= @patience { @grant_lock(slot) }
}

fn Stripe.rouse(edit self, slot: Size) {
  edit sleeper = @sleepers.at(slot)
  if sleeper.state is :roused { return }
  sleeper.state = :roused
  sleeper.bell.wake_all()
}

fn Stripe.grant_lock(edit self, slot: Size) {
  @leave_lock_queue(slot)
  @sleepers.at(slot).state = :granted
  @byte(@sleepers.at(slot).address) |= locked
}

fn Stripe.add_sleeper(edit self, address: Int) -> Seat {
  bell = Notify.new()
  slot = @sleepers.add(Sleeper { address, bell, state: :asleep, since: Clock.monotonic() })
  Seat { address, slot, bell }
}

fn Stripe.join_lock_queue(edit self, slot: Size) {
  mutex = @sleepers.at(slot).address
  @sleepers.join(slot, mutex)
  @byte(mutex) |= has_lock_queue
}

fn Stripe.leave_lock_queue(edit self, slot: Size) {
  mutex = @sleepers.at(slot).address
  @sleepers.step_out(slot)
  if not @sleepers.has_items(mutex) { @byte(mutex) &= ~has_lock_queue }
}

// In another lot the same address is some other object's, so carrying on could give a lock two
// holders.
fn Stripe.check_lot(self, lot: Notify) {
  if lot != @lot {
    panic("an object was used outside the parking lot that it was made in")
  }
}

fn Stripe.byte(self, address: Int) -> edit u8 { @bytes[address / stripe_count] }

fn Stripe.has(self, address: Int, bits: u8) -> Bool { (@byte(address) & bits) != 0 }

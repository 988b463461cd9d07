// One stripe of a lot: the state bytes of its share of the objects, and its part of the table of
// wait queues. Each `internal` method is one step under the stripe's guard, and its first argument
// picks the stripe. That's an object's address, or else the stripe's own number.
//
// A byte and its queue are under the same guard, so a wakeup and a timeout can't overlap. Whichever
// comes second sees what the first did.
//
// A panic in a step would end the whole program. So a step that meets a caller's mistake refuses,
// before it changes anything, and leaves the panic to its caller.
//
// Each part has the steps for one job. Read stripe/numbering.stet and stripe/sleepers.stet first.

// A port's type has to be in a pub module, but programs have no need to import this one.
pub module

part stripe/numbering, stripe/bytes, stripe/sleepers
part stripe/locks, stripe/conditions, stripe/events
part stripe/directory, stripe/freeing, stripe/counts
part stripe/guarantees

import tasks { Notify, UnitId }
import ./audiences { Audiences }
import ./groups { Entry, Group, Groups, Span }
import ./lookouts { Lookouts, longest_watch }
import ./queues { QueueId, Queues }
import ./room { Peak }
import ./shares { Share }
import ./states { States, freed }
import ./tally { Capacity, Count, Tally }

// Consecutive addresses belong to consecutive stripes. The count is prime so that objects that are
// a round number apart are spread out too, and under 128 so that each stripe gets its own guard.
internal const stripe_count = 127

// A copy would accept this lot's objects and keep other bytes for them, so none can be made.
pub unique port type Stripe {
  // Tells this stripe's lot from any other. Nobody waits on it.
  lot: Notify,
  states: States = States.new(),
  patience: Duration,
  // The queues are named by `lock_queue`, `event_queue` and `condition_queue`.
  sleepers: Queues<Sleeper> = Queues.new(),
  // A lock's queue has all its sleepers in the order that they came. This has the slots of the
  // urgent ones among them, in a queue with the same id.
  urgent: Queues<Size> = Queues.new(),
  audiences: Audiences = Audiences.new(),
  // Has an entry for each of this stripe's conditions that a thread is waiting on.
  bindings: Map<Int, Binding> = Map(),
  binding_peak: Peak = Peak.new(),
  tally: Tally,
  // Counts the times that the tally has been reset.
  period: Size = 0,
  lookouts: Lookouts = Lookouts.new(),
  // Only the stripe `directory` has any of these.
  groups: Groups,
  // Tells this stripe from the lot's others.
  id: Notify,
  // The slot of the sleeper that each lock was last granted to.
  takers: ProofOnly<SpecMap<Int, Size>> = proof_only(SpecMap<Int, Size>()),
}
  // No step breaks the rules in stripe/guarantees.stet, and a new stripe keeps them. So a claim
  // that begins by assuming them covers every call.
  claim every pub method {
    if (old self).keeps_rules() { @keeps_rules() }
  }
  // Only these steps give a thread a lock or take one back, and each claims which. A lock that's
  // freed is nobody's as far as the stripe knows, and is never given again.
  claim every pub method except [
    try_lock,
    lock_or_queue,
    try_initialize,
    queue_for_turn,
    resume,
    leave,
    unlock,
    unlock_and_listen,
    end_turn,
    free,
  ] {
    if (old self).keeps_rules() { @keeps_holders(old self) }
  }
  // Only a sleeper's own steps can take it out of the table, or cost it its place. The last
  // three here claim that of all but the sleepers that they wake.
  claim every pub method except [
    resume,
    leave,
    abandon,
    stop_listening,
    set,
    free,
    close_condition,
  ] {
    if (old self).keeps_rules() { @keeps_sleepers(old self) }
  }
  // A step that's refused changes nothing.
  claim every pub method {
    if fails { identical(self, old self) }
  }
  // The limits never change, and a group's addresses are never given out again.
  claim every method {
    @patience == old @patience
      and @groups.max_objects == old @groups.max_objects
      and @lot == old @lot
  }
  claim every pub method except [reserve, begin_freeing, forget_group, note_stopped_free] {
    identical(@groups, old @groups)
  }
  // Only `set` sets an event. A mutex's sleepers would take that for being given the lock.
  claim every method except [set, free, free_bytes, try_swap, set_bits, clear_bits] {
    @sets_no_event(old self)
  }
  // An event that has been set stays set until it's freed.
  claim every method except [try_swap, clear_bits] {
    @states.size() >= (old @states).size() and every at: Int {
      if (old self).flags(at).has_happened { @flags(at).has_happened or @flags(at).is_freed }
    }
  }
  // Only `free` frees an object, and it then stays freed.
  claim every method except [try_swap] {
    every at: Int { @flags(at).is_freed or not (old self).flags(at).is_freed }
  }
  claim every method except [free, free_bytes, try_swap, set_bits, clear_bits] {
    every at: Int { @flags(at).is_freed == (old self).flags(at).is_freed }
  }

// A step was asked about an object from another lot.
internal data WrongLot {}

// A step was asked about an object that has been freed.
internal data Freed {}

internal data Label { lot: Notify, id: Notify }

pub type Kind = mutex | condition | event

internal fn new(
  lot: Notify,
  patience: Duration,
  tally_capacity: Capacity,
  max_objects: Int,
) -> Stripe uses tasks {
  claim result.keeps_rules() and result.patience == patience
  claim result.groups.max_objects == max_objects

  groups = Groups.new(max_objects)
  Stripe { lot, id: Notify.new(), patience, groups, tally: Tally.new(tally_capacity) }
}

internal fn Stripe.label(self, _stripe: Int) -> Label { Label { lot: @lot, id: @id } }

// Makes a byte for each of this stripe's addresses, up to this one.
internal fn Stripe.add_bytes(edit self, address: Int) { @states.grow_to(position_of(address) + 1) }

// In another lot the same address is some other object's, so carrying on could give a lock two
// holders.
fn Stripe.check_lot(self, lot: Notify) {
  claim fails == (lot != @lot)

  if lot != @lot { fail WrongLot {} }
}

// Returns the object's byte.
inline fn Stripe.check_live(self, address: Int, lot: Notify) -> ignorable u8 {
  claim fails == @refuses(address, lot)
  claim if succeeds {
    0 <= position_of(address) < @states.size() and flags_in(result) == @flags(position_of(address))
  }

  @check_lot(lot)
  byte = @byte(address)
  if (byte & freed) != 0 { fail Freed {} }
  byte
}

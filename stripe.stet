// One stripe of a lot: the state bytes of its share of the objects. Each method is one step under
// the stripe's guard, and its first argument is an address, which picks the stripe.

// A port's type has to be in a pub module, but programs have no need to import this one.
pub module

import tasks { Notify }

// Consecutive addresses belong to consecutive stripes. The count is prime so that objects that are
// a round number apart are spread out too, and under 128 so that each stripe gets its own guard.
internal const stripe_count = 127

// The bits of a state byte.
const locked: u8 = 1

pub port type Stripe {
  // Tells this stripe's lot from any other. Nobody waits on it.
  lot: Notify,
  bytes: List<u8> = [],
  // The lot's first stripe gives out the addresses.
  next_address: Size = 0,
}

// The addresses of a group of objects.
internal data Span { lot: Notify, first: Size, size: Size }

internal fn new(lot: Notify) -> Stripe { Stripe { lot } }

internal fn Stripe.reserve(edit self, _first_stripe: Int, size: Size) -> Span {
  span = Span { lot: @lot, first: @next_address, size }
  @next_address += size
  span
}

// Makes a byte for each of this stripe's addresses, up to this one.
internal fn Stripe.make_room(edit self, address: Int) {
  @bytes.grow_to(address / stripe_count + 1, 0)
}

internal fn Stripe.try_lock(edit self, mutex: Int, lot: Notify) -> Bool {
  @check_lot(lot)
  if @has(mutex, locked) { return false }
  @byte(mutex) |= locked
  true
}

internal fn Stripe.unlock(edit self, mutex: Int, lot: Notify) {
  @check_lot(lot)
  @byte(mutex) &= ~locked
}

// In another lot the same address is some other object's, so carrying on could give a lock two
// holders.
fn Stripe.check_lot(self, lot: Notify) {
  if lot != @lot {
    panic("an object was used outside the parking lot that it was made in")
  }
}

fn Stripe.byte(self, address: Int) -> edit u8 { @bytes[address / stripe_count] }

fn Stripe.has(self, address: Int, bits: u8) -> Bool { (@byte(address) & bits) != 0 }

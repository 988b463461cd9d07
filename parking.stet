// Mutexes, conditions and one-time events that take a byte each, because all their sleeping threads
// live in one shared table of wait queues.

pub module

part mutex

import tasks { Notify }
import ./stripe { Span, Stripe, stripe_count }

// Holds the state of every object. Provide it once, around the call that starts the threads:
//
//     with parking.Lot = parking.new_lot() { … }
//
// An object works only in the lot that it was made in, and using it in another ends the program.
pub locked port Lot = Stripe

pub fn new_lot() -> List<Stripe> uses tasks {
  lot = Notify.new()
  List.filled_by(stripe_count, _ => stripe.new(lot))
}

// Gives a new group of objects their addresses and their bytes.
fn reserve(size: Size) -> Span {
  span = Lot.reserve(0, size)
  end = span.first + size

  // These are the group's last addresses in each stripe that it reaches.
  for address in max(span.first, end - stripe_count)..end { Lot.make_room(address) }

  span
}

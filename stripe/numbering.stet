// How a stripe numbers its queues.

part of stripe

// No stripe has this many bytes.
const first_event_queue = 1 << 60

// A lock's queue and an event's go by their byte, as its bits do. A condition's byte is in another
// stripe, so its queue goes by its address. The three kinds of number don't overlap.
fn lock_queue(mutex: Int) -> Int { mutex / stripe_count }

fn event_queue(event: Int) -> Int { first_event_queue + event / stripe_count }

fn condition_queue(condition: Int) -> Int {
  require condition >= 0

  -1 - condition
}

// A stripe uses three sorts of number, and these are the ways from one to another.
// - An *address* tells an object from all the lot's others. `mutex`, `condition` and `event` are
//   addresses.
// - A *position* says where an object's byte is in its stripe. `at`, `start` and `end` are
//   positions.
// - A QueueId names a queue of sleepers.

part of stripe

type Address = Int where it >= 0

// Conditions' queues are below 0, locks' are from 0, and events' are from here. No stripe has this
// many bytes, so they don't overlap.
const first_event_queue = 1 << 60

internal fn position_of(address: Int) -> Int { address / stripe_count }

// The queue for a mutex, or for the turn to initialize an event.
fn lock_queue(at: Int) -> QueueId { QueueId(at) }

// The queue of those that wait for an event to be set.
fn event_queue(at: Int) -> QueueId { QueueId(first_event_queue + at) }

// A condition's listeners sleep in their mutex's stripe, where the condition has no position.
fn condition_queue(condition: Address) -> QueueId { QueueId(-1 - condition) }

fn is_condition_queue(queue: QueueId) -> Bool { queue < 0 }

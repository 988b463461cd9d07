// Mutexes, conditions and one-time events that take a byte each, because all their sleeping threads
// live in one shared table of wait queues.
//
// This module and its parts are the calls that a program makes. Each is a series of steps on the
// lot's stripes, between which other threads may run, and the caller may be stopped. The steps are
// in stripe.stet and stripe/, and the other modules are what a stripe is made of:
// - states.stet holds the objects' bytes.
// - queues.stet and slots.stet hold the sleepers, and audiences.stet finds a mutex's listeners.
// - groups.stet gives out addresses, and shares.stet divides a group's among the stripes.
// - tally.stet counts the waits for reports.
// - lookouts.stet picks the sleepers that keep their threads awake.
// - room.stet decides when containers grow and shrink.

pub module

part mutex, condition, event, freeing, report

import tasks { Notify, WaitEnd }
import ./groups { Entry, Group, Span }
import ./shares { shares_of }
import ./stripe { Freed, Outcome, Remains, Seat, Stripe, WrongLot, directory, stripe_count }
import ./tally

// On a thread that has nothing else to run, these take about 50 µs.
const yields_per_watch = 500

// Holds the state of every object. Provide it once, around the call that starts the threads:
//
//     with parking.Lot = parking.new_lot() { … }
//
// An object works only in the lot that it was made in. Using it in another panics in the caller,
// and changes neither lot.
pub locked port Lot = Stripe

// Why a wait gave up. `timed_out` is for the call's own timeout, and `canceled` for a task that was
// canceled or is past its deadline, and `freed` for an object that was freed before or during it.
pub type Interrupted = timed_out | canceled | freed

Interrupted is Shown {
  fn text(self) -> Text {
    match self {
      :timed_out => "the wait timed out"
      :canceled => "the wait was canceled"
      :freed => "the object was freed"
    }
  }
}

// Urgent sleepers get a lock ahead of its oldest sleeper until that has waited for `patience`, and
// newcomers may if none is urgent. With 0s they never do, and with `forever` they always may.
//
// Each of the lot's 127 stripes counts the waits for up to `counts_per_stripe` objects. Reports are
// exact until one has had waits for more than that.
//
// A group that would take the lot past `max_objects`, of all kinds together, panics in its caller.
// Choose a limit that memory can hold, at 1.25 bytes for each object, since running out while a
// group is made ends the program.
//
// Provide the whole list. If it has lost or gained stripes, making an object in it panics.
pub fn new_lot(
  patience: Duration = 1ms,
  counts_per_stripe: Int = 256,
  max_objects: Int = 4_000_000_000,
) -> List<Stripe> uses tasks {
  require patience >= 0s
  require counts_per_stripe >= 1
  require max_objects >= 0

  lot = Notify.new()
  List.filled_by(stripe_count, _ => stripe.new(lot, patience, counts_per_stripe, max_objects))
}

// Counts the objects that count toward `max_objects`, which are those that aren't freed.
pub fn object_count() -> Size uses Lot { Lot.object_count(directory) }

// Frees a group whose maker is stopped halfway, since nobody else ever could.
unique type Unfinished { number: Size, lot: Notify } cleanup free_group(number, lot)

// Gives a new group of objects their addresses and their bytes.
fn reserve(kind: Kind, name: Str, size: Size) -> Span {
  // Nobody has an object without a group. A list can't be changed once it has been provided, so a
  // lot that was whole for its first group still is.
  claim before Lot.reserve {
    Lot.has_had_groups(directory) returned true or is_lot_whole returned true
  }

  if not Lot.has_had_groups(directory) and not is_lot_whole() {
    panic("a parking lot has lost or gained stripes")
  }

  span = Lot.reserve(directory, kind, name, size)
    else panic("a group would pass its parking lot's limit on objects")
  unfinished = Unfinished { number: span.number, lot: span.lot }
  for share in shares_of(span.first, size) { Lot.add_bytes(share.last) }
  unfinished.cancel_cleanup()
  span
}

// A port can't be asked how long its list is, but keys wrap round it. So this asks for one stripe
// more than a lot has. A short list gives too few different ones, and a long one gives a stranger.
fn is_lot_whole() -> Bool {
  labels = List.filled_by(stripe_count + 1, key => Lot.label(key))
  labels.all(label => label.lot == labels[0].lot)
    and Set.of(labels.map(label => label.id)).size == stripe_count
}

fn panic_in_wrong_lot() -> never {
  panic("an object was used outside the parking lot that it was made in")
}

// Takes the step that begins a wait.
inline fn begin_wait<T>(step: fn() -> T fails WrongLot | Freed) -> T fails Interrupted {
  step() catch refusal {
    if refusal is Freed(_) { fail Interrupted.freed }
    panic_in_wrong_lot()
  }
}

// Gives up its seat if a panic or a limit stops its owner in the middle of a wait.
unique type Ticket { seat: Seat } cleanup Lot.abandon(seat.address, seat.slot, seat.bell)

// The lot has told a sleeper that its wait ended this way.
spec fn was_told(outcome: Outcome) -> Bool {
  (any Lot.resume returned progress { progress == :over(outcome) })
    or any Lot.leave returned last_word { last_word == outcome }
}

// The lot has said that a sleeper got what it waited for.
spec fn is_wait_over() -> Bool { was_told(:lock) or was_told(:set_event) }

// The lot has taken a sleeper out of its table, with nothing to show for its wait.
spec fn has_left() -> Bool {
  not is_wait_over() and (was_told(:freed) or Lot.leave returned none)
}

// Sleeps in a seat that the lot has just given, and ends the wait as `Ticket.redeem` does.
fn wait_at(seat: Seat, timeout: Duration) -> ignorable Outcome fails Interrupted {
  claim if succeeds { was_told(result) and is_wait_over() } else { has_left() }

  ticket = Ticket { seat }
  outcome = ticket.sleep(timeout, seat.is_lookout)
  ticket.redeem(outcome)
}

// Returns once the wait is over and the seat is gone, or with none if the time runs out or the task
// is canceled. Nothing may wait between the last call of the lot and this, or a wakeup could be
// missed.
fn Ticket.sleep(self, timeout: Duration, starts_as_lookout: Bool) -> Outcome? {
  claim every outcome: Outcome { (result == outcome) == was_told(outcome) }

  if timeout <= 0s {
    // Even a wait of 0s would let every other task run first. This does so only every few
    // milliseconds, which is enough that a loop of such calls can't shut out the lock's holder.
    _ = tasks.may_wait()
    return none
  }

  Seat { address, slot, bell, .. } = @seat
  var time_left = timeout, is_lookout = starts_as_lookout
  loop {
    end = if is_lookout { keep_watch(bell, time_left) } else { bell.wait(time_left) }
    if end is :canceled | :malformed { return none }
    pending = match Lot.resume(address, slot) {
      :over(outcome) => return outcome
      :waiting(still) => still
    }

    if timeout != forever { time_left = timeout - pending.waited }
    if end is :timed_out or time_left <= 0s { return none }
    is_lookout = pending.is_lookout
  }
}

// Waits as `bell.wait` does, but keeps the thread awake, and says `:woke` after a short while even
// if the bell hasn't rung.
fn keep_watch(bell: Notify, timeout: Duration) -> WaitEnd {
  tasks.cancel_on_wake(bell, () => {
    if timeout == forever { yield_awhile() } else { tasks.limit_waits(timeout, yield_awhile) }
  })

  if tasks.is_canceled() { :canceled } else { :woke }
}

fn yield_awhile() {
  for _ in 0..yields_per_watch {
    if tasks.sleep(0s) is not :woke { return }
  }
}

// Ends the wait, and fails unless it got what it was for. If that's a lock, the caller has to build
// its Guard or Turn before it waits or calls the lot again, since a thread can be stopped there.
fn Ticket.redeem(take self, so_far: Outcome?) -> ignorable Outcome fails Interrupted {
  outcome = so_far else Lot.leave(@seat.address, @seat.slot)
  @cancel_cleanup()
  match outcome {
    none => fail if tasks.is_canceled() { Interrupted.canceled } else { :timed_out }
    some(:freed) => fail Interrupted.freed
    some(success) => success
  }
}

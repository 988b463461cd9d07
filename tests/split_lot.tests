// A lot is a list of stripes, so a program can take it apart before it provides it.

import parking { Conditions, Events, Mutex, Mutexes }
import runtime
import sim
import tasks
import parking/stripe { Stripe }

// Every way to make an object panics in its caller, and does so again the next time.
fn expect_refusal(take stripes: List<Stripe>) {
  sim.allow_panics(4)
  with parking.Lot = take stripes {
    for kind in 0..4 {
      expect tasks.isolated(() => match kind {
        0 => _ = Mutex.new("mutex")
        1 => _ = Mutexes.new("mutexes", 1000)
        2 => _ = Conditions.new("conditions", 1000)
        else => _ = Events.new("events", 1000)
      }) fails tasks.StopReport { .. }

      expect runtime.last_stop()?.message == "a parking lot has lost or gained stripes"
    }
  }
}

test "a lot with its last stripe removed is refused" {
  var lot = parking.new_lot()
  _ = lot.pop()
  expect_refusal(lot)
}

test "each part of a split lot is refused" {
  var lot = parking.new_lot()
  rest = lot.split_off(64)
  expect_refusal(lot)
  expect_refusal(rest)
}

test "two lots that are joined into one list are refused" {
  var lot = parking.new_lot()
  lot.append(parking.new_lot())
  expect_refusal(lot)
}

// A stripe, and which of two lots it came from.
type Part { lot: Int, stripe: Stripe }

// What a program can do with two lists. A u8 picks a position.
type Move = give(u8) | give_from(u8) | swap(u8, u8) | exchange(u8, u8) | drop(u8) | turn_round

fn parts_of(lot: Int) -> List<Part> {
  var parts = List<Part>()
  for stripe in take parking.new_lot() { parts.push(Part { lot, stripe }) }
  parts
}

fn make_move(move: Move, edit one: List<Part>, edit other: List<Part>) {
  if one.is_empty() or move is :turn_round { return swap(edit one, edit other) }
  match move {
    :give(at) => other.push(one.remove(Int(at) % one.size))
    :give_from(at) => other.append(one.split_off(Int(at) % one.size))
    :swap(at, to) => one.swap(Int(at) % one.size, Int(to) % one.size)
    :exchange(at, to) => if not other.is_empty() {
      swap(edit one[Int(at) % one.size], edit other[Int(to) % other.size])
    }
    :drop(at) => _ = one.remove(Int(at) % one.size)
    :turn_round => {}
  }
}

// Each mutex can be taken once, whichever others are held.
fn expect_one_holder_each(take stripes: List<Stripe>) {
  with parking.Lot = take stripes {
    rows = Mutexes.new("rows", 300)
    guards = List.filled_by(300, row => rows.at(row).try_lock())
    for row, guard in guards { expect guard is not none and rows.at(row).try_lock() is none }
  }
}

test "a list works if it has just one whole lot, in any order, or else is refused" (
  moves: List<Move>,
) {
  var one = parts_of(0), other = parts_of(1)
  for move in moves { make_move(move, edit one, edit other) }

  for parts in take [one, other] {
    // Stet itself panics at a `with` whose list is empty.
    if parts.is_empty() { continue }
    is_whole = parts.size == 127 and parts.all(part => part.lot == parts[0].lot)
    var stripes = List<Stripe>()
    for part in take parts { stripes.push(take part.stripe) }
    if is_whole { expect_one_holder_each(stripes) } else { expect_refusal(stripes) }
  }
}

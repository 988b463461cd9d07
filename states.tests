import random
import sim

// The positions of one group.
type Stretch { start: Int, end: Int }

// A copy has to allocate whatever is kept, though not the lists' spare room.
fn States.footprint(self) -> Int {
  sim.bytes_allocated(() => { _ = copy self })
}

fn States.add_stretch(edit self, size: Int) -> Stretch {
  start = @size()
  @grow_to(start + size)
  Stretch { start, end: start + size }
}

test "bytes keep their positions and their values, whichever others are freed" (seed: u32) {
  var rng = random.new(seed), states = States.new(), plain = List<u8>(), live = List<Stretch>()
  longest = 1 + rng.below(100)
  for round in 0..400 {
    if rng.below(20) == 0 {
      // These never get bytes, though some before them may have to.
      start = plain.size + rng.below(3)
      plain.grow_to(start, 0)
      plain.grow_by(1 + rng.below(longest), freed)
      states.free(start, plain.size)
    } else if live.is_empty() or rng.below(400) > round {
      Stretch { start, end } = states.add_stretch(1 + rng.below(longest))
      plain.grow_to(end, 0)
      live.push(Stretch { start, end })
    } else {
      Stretch { start, end } = live.swap_remove(rng.below(live.size))
      expect states.between(start, end) == plain[start..end]
      if rng.below(3) == 0 { states.cut_out(start, end) } else { states.free(start, end) }
      if rng.below(3) == 0 { states.pack() }
      plain[start..end].fill(freed)
    }

    at = rng.below(plain.size)
    expect states.size() == plain.size and states.get(at) == plain[at]
    if plain[at] != freed {
      plain[at] = u8(rng.below(64))
      states.change(at, cleared: 63, set: plain[at])
    }
  }

  packed = states.packed()
  expect every at, byte in plain { states.get(at) == byte and packed.get(at) == byte }
  gaps = plain.chunks_by(byte => byte == freed).filter(chunk => chunk[0] == freed)
  expect packed.bytes.size + (packed.runs.size - 1) * run_cost
    == plain.count(byte => byte != freed) + gaps.sum(gap => min(gap.size, run_cost))
}

test "growing never brings a freed position back" {
  var states = States.new()
  states.grow_to(10_000)
  states.free(0, 10_000)
  states.pack()
  states.grow_to(each(0, 5000, 10_000, 10_001))
  expect states.bytes.size <= 1 and states.get(9999) == freed
}

test "memory follows the bytes that are left and the gaps between them" {
  var states = States.new(), rng = random.new(1)
  size = each(1, 3, 100)
  var stretches = List.filled_by(3000, _ => states.add_stretch(size))
  var is_live = List.filled(3000, true), runs = 1
  rng.shuffle(edit stretches)
  for done, stretch in stretches {
    states.free(stretch.start, stretch.end)
    states.pack()
    number = stretch.start / size
    is_live[number] = false
    runs += Int(is_live.get(number - 1) == true) + Int(is_live.get(number + 1) == true) - 1
    expect states.footprint() <= (2999 - done) * size * 5 / 4 + 20 * runs + 1600
    expect states.allowance.items <= states.bytes.size * 9 / 8
  }
}

// Stet rounds a block up by as much as a quarter, so even a little more room can cost a lot.
test "bytes that were added in any steps have the room that they'd have if added at once" (
  steps: List<u16>,
) {
  var grown = States.new()
  for step in steps {
    _ = grown.add_stretch(step)
    var whole = States.new()
    whole.grow_to(grown.size())
    expect grown.allowance.items == whole.allowance.items
    expect grown.size() <= grown.allowance.items <= grown.size() + 1_000_000 / 127
  }
}

// Checks at full size that a lot which has grown takes no more memory than one that was made at
// once. test/growing_memory.sh runs each trial in a process of its own.
import parking { Events, Mutexes }
import random
import tasks
import ./checks { insist, memory_at_rest }

fn a_few_more_objects(size: Size) {
  with parking.Lot = parking.new_lot() {
    _ = Mutexes.new("rows", size)
    before = memory_at_rest()
    _ = Events.new("steps", 1000)
    after = memory_at_rest()
    Log.line("{size} objects take {before} bytes, and with 1,000 more {after}")
    insist(after - before <= 1_000_000, "a thousand more objects take at most 1 MB more")

    // The script limits the process's memory.
    tasks.isolated(() => {
      reply = List.filled(1_000_000, u8(1))
      _ = tasks.sleep(100ms)
      insist(reply.size == 1_000_000, "a request is served")
    })
  }
}

// Makes each total as one group, and then as groups of all sizes. A group is taken to cost 80
// bytes.
fn lots_that_grow_in_steps() {
  var rng = random.new(1)
  for bits in [22, 24, 26, 28] {
    total = (1 << bits) + rng.below(1 << bits)
    at_once = with parking.Lot = parking.new_lot() {
      _ = Mutexes.new("rows", total)
      memory_at_rest()
    }

    with parking.Lot = parking.new_lot() {
      var groups = 0
      while parking.object_count() < total {
        size = 1 + rng.below(1 << rng.below(bits - 2))
        _ = Mutexes.new("rows", min(size, total - parking.object_count()))
        groups += 1
      }

      grown = memory_at_rest()
      Log.line("{total} objects take {at_once} bytes at once, and {grown} in {groups} groups")
      insist(grown <= at_once + 80 * groups + 1_000_000, "growing takes no more memory")
    }
  }
}

type Trial = large | huge | steps

fn main() {
  match Trial.from_name("{Env.args()[0]}") else panic("no such trial") {
    :large => a_few_more_objects(130_000_000)
    :huge => a_few_more_objects(1_000_000_000)
    :steps => lots_that_grow_in_steps()
  }
}

// Crowds come and go, one stripe after another, while a few threads sleep through it all. What the
// table keeps has to depend on those few, and not on the crowds.
import parking { Events }
import tasks
import ./checks { memory_in_use }

const gate_count = 127
const crowd_size = 10_000

// Returns once a crowd has gathered at a gate and left again.
fn pass_through(gates: Events, index: Int) {
  gate = gates.at(index)
  _ = tasks.all(
    () => {
      while parking.sleeper_count() < gate_count + crowd_size {
        if tasks.sleep(1ms) is not :woke { return }
      }

      _ = gate.set()
    },
    () => tasks.each_index(crowd_size, _ => gate.wait()),
  )
}

fn main() -> u8 {
  with parking.Lot = parking.new_lot() {
    gates = Events.new("gates", gate_count)
    alarms = Events.new("alarms", gate_count)
    (growth, _) = tasks.all(
      () => {
        // The runtime keeps the first crowd's tasks for the next.
        pass_through(gates, 0)
        before = memory_in_use()
        for index in 1..gate_count { pass_through(gates, index) }
        after = memory_in_use()
        for index in 0..gate_count { alarms.at(index).set() }
        after - before
      },
      () => tasks.each_index(gate_count, index => alarms.at(index).wait()),
    )

    Log.line("memory grew by {growth} bytes")

    // That's 8 bytes for each wait that has ended.
    if growth < 10_000_000 { 0 } else { 1 }
  }
}

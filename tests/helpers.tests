import parking { Condition, Mutex }
import runtime
import sim
import tasks

// What the threads of a test did, in order.
pub locked port Journal = Notes { note, lines, text }

pub data Notes { written: List<Text> = [] }

fn Notes.note(edit self, line: Str) { @written.push(line) }

fn Notes.lines(self) -> List<Text> { @written }

fn Notes.text(self) -> Text { @written.join(", ") }

pub fn pause(time: Duration) { _ = tasks.sleep(time) }

// Expects `work` to panic with a message, and to stop only itself.
pub fn expect_panic(message: Str, work: concurrent fn()) {
  sim.allow_panics(1)
  expect tasks.isolated(work) fails tasks.StopReport { .. }
  expect runtime.last_stop()?.message == message
}

// Waits for one notification, and notes how that ended.
pub fn listen(name: Str, mutex: Mutex, condition: Condition, timeout: Duration = forever) {
  _guard = condition.wait(mutex.lock(), timeout) catch e { return Journal.note("{name} {e.name}") }
  Journal.note("{name} locked")
}

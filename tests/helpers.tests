import tasks

// What the threads of a test did, in order.
pub locked port Journal = Notes { note, lines, text }

pub data Notes { written: List<Text> = [] }

fn Notes.note(edit self, line: Str) { @written.push(line) }

fn Notes.lines(self) -> List<Text> { @written }

fn Notes.text(self) -> Text { @written.join(", ") }

pub fn pause(time: Duration) { _ = tasks.sleep(time) }

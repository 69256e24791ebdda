// A log that never makes its caller wait. The tasks share a core, so an ordinary line that nobody
// reads would stop them all. Here it joins a backlog, which a task of its own writes out.
import exec
import net
import system
import tasks
import unix { Stderr }
import ./background { Progress, Work }

// This is about a megabyte, and several times the lines that a day's tables can cause at once.
const max_waiting_lines = 10_000

// Once the work has ended, a line that waits this long is given up, along with the rest.
const max_last_wait = 5s

const retry_delay = 1s

const added = tasks.Notify.new()

type Entry = line(Text) | dropped(Int)

// Provide this as both `Log` and `Unwritten`. It's locked since saving a file may log too.
pub locked type Backlog { entries: Deque<Entry> = Deque() }
  // When it's full, there's only room for the count of what's dropped. The numbers are spelled out,
  // so that a slip in `max_waiting_lines` can't change the claim too.
  claim @entries.size <= 10_000
    or (@entries.size == 10_001 and @entries.last() is some(:dropped(_)))

pub port Unwritten {
  next() -> Text?
  is_empty() readonly -> Bool
}

pub fn Backlog.new() -> Backlog { Backlog {} }

pub Backlog is Log {
  fn line(edit self, line: LogLine) { @add(line) }
  fn record(edit self, record: system.LogRecord) { @add(record.text()) }
  fn is_enabled(self, _level: system.LogLevel) -> Bool { true }
}

fn Backlog.add(edit self, line: Str) {
  if @entries.size < max_waiting_lines {
    @entries.push_back(:line(line))
  } else if @entries.last() is some(:dropped(count)) {
    @entries[@entries.size - 1] = :dropped(count + 1)
  } else {
    @entries.push_back(:dropped(1))
  }

  added.wake_all()
}

pub Backlog is Unwritten {
  fn next(edit self) -> Text? {
    match try @entries.pop_front() {
      :line(text) => text
      :dropped(count) => "{count.with_noun("line", "lines")} dropped while the log was unread"
    }
  }

  fn is_empty(self) -> Bool { @entries.is_empty() }
}

// Writes the backlog to standard error while `work` runs, and then for as long as it's being read.
pub fn write_during<R, E>(work: fn() -> R fails E) -> R {
  stream = if Exec.standard_stream(:error) is :ok(opened) { some(opened) } else { none }
  with Work = Progress.new() { background.run_beside(work, () => write_all(stream)) }
}

fn write_all(stream: net.ConnId?) {
  while next_line() is some(line) {
    if not background.until_work_ends(max_last_wait, () => write(stream, "{line}\n")) { return }
  }
}

// Waits for a line. Returns none once the work has ended, and none is left.
fn next_line() -> Text? {
  if Unwritten.is_empty() {
    _ = background.until_work_ends(() => added.wait_until(() => not Unwritten.is_empty()))
  }

  Unwritten.next()
}

// Returns false if it was canceled. A pipe that's closed may get a new reader, and a disk more
// room.
pub fn write(stream: net.ConnId?, bytes: [u8]) -> Bool {
  // With no stream of its own, as in a scenario test, all it can do is write in the ordinary way.
  connection = stream else return Stderr.write(bytes) is :done
  var written = 0
  loop {
    (_, count) = net.write_counted(connection, bytes[written..], forever)
    written += count
    if written == bytes.size { return true }
    if tasks.sleep(retry_delay) is not :woke { return false }
  }
}

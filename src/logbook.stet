// A log that never waits for its reader. A line that doesn't fit is dropped, and once there's room
// another says how many were.
//
// `serving.begin` comes close. But it waits for a terminal, reports a count only with the next
// line, and would take the right to run sudo from the daemons.
import exec
import net
import system { LogLevel, LogRecord }
import tasks

const retry_interval = 100ms

pub shared type Logbook {
  stream: net.ConnId,
  rest_of_line: List<u8> = [],  // A line that has been begun is finished before any other.
  dropped: Int = 0,
}

pub port Backlog {
  catch_up()
}

// Returns none if standard error isn't a real stream, as on a simulated machine.
pub fn Logbook.open() -> Logbook? {
  :ok(stream) = Exec.standard_stream(:error) else return none
  Logbook { stream }
}

// Writes what's owed as room appears, until it's canceled.
pub fn keep_up() {
  while tasks.sleep(retry_interval) is :woke { Backlog.catch_up() }
  Backlog.catch_up()
}

pub Logbook is Log {
  fn line(edit self, line: LogLine) { @add(line) }
  fn record(edit self, record: LogRecord) { @add("{record}") }
  fn is_enabled(self, _level: LogLevel) -> Bool { true }
}

pub Logbook is Backlog {
  fn catch_up(edit self) { @write_backlog() }
}

fn Logbook.add(edit self, line: Str) {
  @write_backlog()
  if @dropped > 0 or not @try_to_begin(line) { @dropped += 1 }
}

fn Logbook.write_backlog(edit self) {
  if not @rest_of_line.is_empty() { @rest_of_line.remove_range(0, @write(@rest_of_line)) }
  if @dropped > 0 and @try_to_begin("log lines dropped: {@dropped}") { @dropped = 0 }
}

// Returns false if none of the line could be written.
fn Logbook.try_to_begin(edit self, line: Str) -> Bool {
  if not @rest_of_line.is_empty() { return false }
  text = "{line}\n"
  written = @write(text)
  if written > 0 { @rest_of_line = copy text.bytes[written..] }
  written > 0
}

// Returns how many bytes were taken. A stream that has failed takes none, and may work again later.
fn Logbook.write(self, bytes: [u8]) -> Int {
  if Net.write_some(@stream, bytes) is :sent(count) { count } else { 0 }
}

import fake_net
import sockets

with fake_net

type Move = log(thousands: Thousands) | read(thousands: Thousands) | catch_up
type Thousands = Int where 0 <= it <= 40
type Moves = List<Move> where it.size <= 20

// The socket holds 65,536 bytes, so these lines often fit only in part.
test "however its reader lags, each line arrives whole and in order, or is counted in its place" (
  moves: Moves,
) {
  :ok(writer, reader) = take Sockets.pair() else panic("a fake socket can be made")
  var log = Logbook { stream: writer.id() }, logged = List<Text>(), received = List<u8>()

  // A read may return just one write's bytes, so the reader needs many of them to catch up.
  var all_moves = copy moves
  for _ in 0..60 { all_moves.extend([:catch_up, :read(40)]) }
  for move in all_moves {
    match move {
      :log(thousands) => {
        logged.push("{logged.size}{".".repeat(1000 * thousands)}")
        log.add(logged[logged.size - 1])
      }
      :read(thousands) => _ = Net.read_some(reader, edit received, 1000 * thousands)
      :catch_up => log.write_backlog()
    }

    _ = tasks.sleep(10ms)
  }

  var accounted_for = 0
  for line in received.utf8_lossy().lines() {
    if line.strip_prefix("log lines dropped: ")?.to_int() is some(count) {
      accounted_for += count
    } else {
      expect line == logged[accounted_for]
      accounted_for += 1
    }
  }

  expect accounted_for == logged.size
}

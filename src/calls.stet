// What passes over the control socket, as one line of JSON for each message. The supervisor speaks
// first, so a stranger is turned away before anything of theirs is read.
import error
import json { Json }
import net
import streams
import ./sets { Files }
import ./trial { Seconds }

pub type Greeting = welcome | not_staff(user: Int)

pub type Call =
  | apply(Files)
  | try_out(Files, Seconds)
  | keep(attempt: Int)
  | undo(attempt: Int)
  | revert(to: Int)
  | restart(daemon: Text)
  | status
  | history(count: Size)

// A call that asks for a switch. It's passed on as it came, as far as `supervisor.run_job`.
pub type Order = Call where it is :apply(_) | :try_out(_, _) | :revert(_)

pub data Answer { text: Text, is_success: Bool = true }

// These come before the answer to `try_out`, and only that.
pub type Notice = on_trial(text: Text) | no_more

pub Greeting is Json
pub Call is Json
pub Answer is Json
pub Notice is Json

const max_message_bytes = 64 << 20

pub type Line { pub readonly connection: net.Conn, reader: streams.LineReader }

pub fn socket_in(brewery_folder: Path) -> Path { "{brewery_folder}/control.sock" }

pub fn Line.new(take connection: net.Conn) -> Line {
  Line { connection, reader: streams.LineReader.new_fail_fast(max_message_bytes) }
}

pub fn Line.send<T: Json>(self, message: T) {
  encoded = json.encode(message)
  if encoded.size > max_message_bytes { fail error.other("the message is over 64 MiB") }
  @connection.add("{encoded}\n")
}

pub fn Line.receive<T: Json + Owned>(edit self) -> T {
  if not @connection.next_line(edit @reader) { fail error.other("the other side hung up") }
  json.decode_strict<T>(@reader.line())
}

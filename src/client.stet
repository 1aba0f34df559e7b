// The staff's side of the control socket.
import error
import io
import net
import tasks
import ./calls { Answer, Call, Greeting, Line, Notice }

// The call was sent, so the supervisor may have acted on it.
pub data Unanswered {}

pub fn call(brewery_folder: Path, request: Call) -> Answer {
  claim before Line.send<Call>(_, sent) { identical(sent, request) }
  claim if succeeds { Line.receive<Answer> returned result }

  // Once the call has been sent, no failure suggests that nothing happened.
  claim if fails { (Line.send<Call> returned _) == (fails Unanswered) }

  connection = net.connect_at(calls.socket_in(brewery_folder)) catch e {
    fail error.other("can't reach the supervisor: {e}")
  }

  var line = Line.new(connection)
  greeting = tasks.limit_waits(1m, () => line.receive<Greeting>())
  if greeting is :not_staff(user) { fail error.other("user {user} isn't on the staff list") }
  line.send(request)
  if request is :try_out(_, _) {
    print_notices(edit line) catch _ { fail Unanswered {} }
  }

  line.receive<Answer>() catch _ { fail Unanswered {} }
}

fn print_notices(edit line: Line) {
  while line.receive<Notice>() is :on_trial(text) {
    io.write_stdout(text) catch _ {}  // The exit code still has to tell the outcome.
  }
}

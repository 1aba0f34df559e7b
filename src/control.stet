// Serves the control socket: it lets in the staff, receives each one's call and sends its answer.
import error
import net
import sockets
import tasks
import unix
import ./answers
import ./calls { Answer, Call, Greeting, Line, Notice }
import ./places { Places, Queue }
import ./report
import ./restarts
import ./state_folder { StateFolder }
import ./trial { Trial }

// How long a caller has to send its call, and to read its answer.
const caller_time_limit = 30s

// Anyone may connect, since it's the caller's user ID that decides, and not the file's mode.
pub fn listen(brewery_folder: Path) -> net.Conn {
  listener = net.listen_at(calls.socket_in(brewery_folder))
  match Sockets.set_permissions(listener, 0o666, none, none) {
    :done => listener
    // The runtime refuses this in a folder that others may write, where they could swap the socket.
    :failed(:invalid) => fail error.other("the brewery's folder must be writable only by its owner")
    :failed(reason) => fail error.other("the control socket can't be opened to staff: {reason}")
  }
}

pub fn serve(listener: net.Conn, state: StateFolder, staff: [u32]) {
  with Places = Queue.new() {
    tasks.workers(
      max_tasks: places.max_served + restarts.max_waiting,
      () => listener.next_client(),
      connection => {
        serve_caller(Line.new(connection), state, staff) catch e { Log.line("a call failed: {e}") }
      },
    )
  }
}

fn serve_caller(take line: Line, state: StateFolder, staff: [u32]) {
  // Nothing is done for anyone but the staff and the supervisor's own user.
  claim before answers.decide(_, _, user, _) {
    (last Sockets.peer_credentials(_) returned :known(peer) and peer.user == user)
      and (Process.user() returned user or any member in staff { member == user })
  }

  // It answers the call that was received, and sends just that answer.
  claim before answers.decide(call, _, _, _) {
    last Line.receive<Call>(_) returned received and identical(received, call)
  }

  claim before Line.send<Answer>(_, sent) { last answers.decide(_, _, _, _) returned sent }

  place = places.wait_for_one()
  user = greet(line, staff) else return
  call = tasks.limit_waits(caller_time_limit, () => line.receive<Call>())

  // A restart can take as long as its daemon does, so it gives up its place first.
  if call is :restart(_) { _ = take place }

  reply = answers.decide(call, state, user, begun => announce(line, begun))
  tasks.limit_waits(caller_time_limit, () => {
    if call is :try_out(_, _) { line.send(Notice.no_more) }
    line.send(reply)
  })
}

// Returns the caller's user ID, or none if they've been turned away.
fn greet(line: Line, staff: [u32]) -> Int? {
  :known(caller) = Sockets.peer_credentials(line.connection)
    else fail error.other("the caller can't be identified")
  if caller.user != Process.user() and not staff.any(member => member == caller.user) {
    Log.line("turned away user {caller.user}, who isn't staff")
    line.send(Greeting.not_staff(caller.user))
    return none
  }

  line.send(Greeting.welcome)
  caller.user
}

// Even if the caller has left, its verdict has to be collected before the desk takes another job.
fn announce(line: Line, begun: Trial) {
  notice = Notice.on_trial(report.trial_begun(begun))
  tasks.limit_waits(caller_time_limit, () => line.send(notice)) catch _ {}
}

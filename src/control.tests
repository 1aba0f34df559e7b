import fake_net
import sockets { Credentials }
import system { FakeDisk, FakeLog }
import ./brewery
import ./client
import ./desk { Desk, Tray }
import ./helpers { brewery_json, settings_with, state_here }
import ./journal { Entry }
import ./restarts { Restarts, Slips }
import ./sets { Name }
import ./store

with fake_net

with Fs, Disk, FileInfo, FileControl = FakeDisk.new(),
  Log = FakeLog.new(),
  Desk = Tray.new(),
  Restarts = Slips.new(brewery.parse(brewery_json))

const owner = 500
const brewer = 1000

// Runs `caller` against a control socket, on which the system identifies it as `peer`.
fn call_as(peer: Credentials?, caller: fn()) {
  _ = store.install(state_here(), settings_with("old"), owner)
  Process.user.answer_next(owner)
  Sockets.peer_credentials.answer_next(if peer is some(known) { :known(known) } else { :unknown })
  listener = listen(".")
  tasks.cancel_when(caller, () => serve(listener, state_here(), [brewer]))
}

test "the staff and the supervisor's own user are served" {
  call_as(Credentials { process: 9, user: each(owner, brewer), group: 9 }, () => {
    expect client.call(".", :status).text == "in force: attempt 1\n"
  })
}

test "anyone else is turned away, even root or someone whose group has a staff member's number" {
  user = each(0, 1001)
  call_as(Credentials { process: 9, user, group: brewer }, () => {
    message = client.call(".", :status).text catch e { "{e}" }
    expect message == "user {user} isn't on the staff list"
  })
}

test "a stranger who ignores the greeting still hands nothing in" {
  peer: Credentials? = each(none, some(Credentials { process: 9, user: 1001, group: 9 }))
  call_as(peer, () => {
    line = Line.new(net.connect_at("./control.sock"))
    line.send(each(Call.apply(settings_with("new")), Call.restart("logger"))) catch _ {}
    _ = tasks.sleep(1m)
    expect not Desk.has_job() and not Restarts.has_arrivals()
  })
}

test "a caller who doesn't send a call, or doesn't read the answer, is dropped after 30 s" {
  sends_call = each(false, true)
  call_as(Credentials { process: 9, user: brewer, group: 9 }, () => {
    // This makes the history too long for the socket's buffer.
    changed = List.filled(1000, Name("n".repeat(200)))
    journal.save(state_here(), Entry { ..journal.load(state_here(), 1), changed })

    line = Line.new(net.connect_at("./control.sock"))
    if sends_call { line.send(Call.history(1)) }
    _ = tasks.sleep(29s)
    expect Log.lines.is_empty()
    _ = tasks.sleep(2s)
    expect Log.lines is [only] and only.starts_with("a call failed")
    _ = line.connection.id()  // The caller is still connected.
  })
}

// Asks for the history, and then reads this much of it every ten seconds.
fn dawdle(bytes_at_a_time: Int) {
  var line = Line.new(net.connect_at("./control.sock")), received = List<u8>()
  expect line.receive<Greeting>() == :welcome
  line.send(Call.history(1))
  while tasks.sleep(10s) is :woke {
    if bytes_at_a_time > 0 {
      _ = Net.read_some(line.connection, edit received, bytes_at_a_time)
    }
  }
}

// The runtime itself gives up on a reader who takes less than 64 KB in 30 s. So it's only the
// callers who read a little that show the supervisor's own limit at work.
test "32 callers who read their answers slowly or never hold up the next for just 30 s" {
  bytes_at_a_time = each(0, 32_768)
  _ = store.install(state_here(), settings_with("old"), owner)
  changed = List.filled(2000, Name("n".repeat(200)))
  journal.save(state_here(), Entry { ..journal.load(state_here(), 1), changed })
  for _ in 0..33 {
    Process.user.answer_next(owner)
    Sockets.peer_credentials.answer_next(:known(Credentials { process: 9, user: brewer, group: 9 }))
  }

  listener = listen(".")
  tasks.cancel_when(
    () => {
      _ = tasks.sleep(1s)
      began = Clock.monotonic()
      expect client.call(".", :status).text == "in force: attempt 1\n"
      expect 28s <= Clock.monotonic() - began <= 30s
    },
    () => {
      _ = tasks.all(
        () => serve(listener, state_here(), [brewer]),
        () => tasks.map_index(32, _ => dawdle(bytes_at_a_time) catch e { panic("{e}") }),
      )
    },
  )
}

test "a trial's verdict is collected even if its caller left before it was announced" {
  call_as(Credentials { process: 9, user: brewer, group: 9 }, () => {
    var line = Line.new(net.connect_at("./control.sock"))
    expect line.receive<Greeting>() == :welcome
    line.send(Call.try_out(settings_with("new"), 60))
    _ = take line
    desk.wait_for_job()
    _ = Desk.take_job()
    _ = tasks.sleep(1s)
    Desk.open_trial(Trial.new(2, 60, Clock.monotonic()))
    _ = tasks.sleep(1s)
    Desk.answer(:unchanged)
    _ = tasks.sleep(1s)
    expect Desk.collect() is none
  })
}

test "a caller waits out a trial of a whole day" {
  call_as(Credentials { process: 9, user: brewer, group: 9 }, () => {
    (reply, _) = tasks.all(
      () => client.call(".", :try_out(settings_with("new"), 86_400)),
      () => {
        desk.wait_for_job()
        expect Desk.take_job()?.order is some(:try_out(_, 86_400))
        _ = tasks.sleep(24h)
        Desk.answer(:unchanged)
      },
    )

    expect reply.is_success
  })
}

// Does the daemons' side of a restart of the logger.
fn restart_logger(is_ready: Bool) {
  restarts.wait_for_arrival()
  expect Restarts.take_arrivals() == ["logger"]
  _ = tasks.sleep(1m)
  Restarts.answer("logger", is_ready)
}

test "a restart's line goes to its caller, and to the log with the caller's user ID" {
  (is_ready, line) = each((true, "restarted logger"), (false, "couldn't restart logger"))
  call_as(Credentials { process: 9, user: brewer, group: 9 }, () => {
    (reply, _) =
      tasks.all(() => client.call(".", :restart("logger")), () => restart_logger(is_ready))
    expect reply == Answer { text: "{line}\n", is_success: is_ready }
    expect Log.lines == ["user 1000: {line}"]
  })
}

test "a restart goes on, and is logged, if its caller leaves" {
  call_as(Credentials { process: 9, user: brewer, group: 9 }, () => {
    var line = Line.new(net.connect_at("./control.sock"))
    expect line.receive<Greeting>() == :welcome
    line.send(Call.restart("logger"))
    _ = take line
    restart_logger(true)
    _ = tasks.sleep(1s)
    expect Log.lines[0] == "user 1000: restarted logger"
  })
}

fn connect_as_brewer() -> Line {
  Process.user.answer_next(owner)
  Sockets.peer_credentials.answer_next(:known(Credentials { process: 9, user: brewer, group: 9 }))
  var line = Line.new(net.connect_at("./control.sock"))
  expect tasks.limit_waits(1s, () => line.receive<Greeting>()) == :welcome
  line
}

fn prompt_answer(edit line: Line) -> Answer { tasks.limit_waits(1s, () => line.receive<Answer>()) }

type Crowd = Int where 0 <= it <= 140
type Idlers = Int where 0 <= it < 32

// No daemon ever becomes ready here. Idlers take up places too, but always leave one.
test "however many restarts are called for, 100 wait and every other call is answered at once" (
  crowd: Crowd,
  idlers: Idlers,
  callers_leave: Bool,
) {
  _ = store.install(state_here(), settings_with("old"), owner)
  listener = listen(".")
  tasks.cancel_when(
    () => {
      var connected = List<Line>()
      for _ in 0..idlers { connected.push(connect_as_brewer()) }
      for at in 0..crowd {
        var line = connect_as_brewer()
        line.send(Call.restart(if at % 2 == 0 { "logger" } else { "chiller" }))
        _ = tasks.sleep(50ms)  // Calls that overlap may be taken in either order.
        if at >= 100 {
          text = "not restarted: too many restarts are waiting\n"
          expect prompt_answer(edit line) == Answer { text, is_success: false }
        }

        if not callers_leave { connected.push(line) }
      }

      for call in [Call.status, Call.history(1), Call.keep(2), Call.undo(2)] {
        var line = connect_as_brewer()
        line.send(call)
        expect prompt_answer(edit line).is_success == (call is :status | :history(_))
      }

      expect Restarts.take_arrivals().size == min(crowd, 100)
    },
    () => serve(listener, state_here(), [brewer]),
  )
}

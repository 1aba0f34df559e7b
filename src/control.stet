// Serves the control socket.
import error
import net
import semaphore
import sockets
import system
import tasks
import unix
import ./calls { Answer, Call, Greeting, Line, Notice }
import ./desk { Desk, Job }
import ./journal { Entry }
import ./report
import ./restarts
import ./roster { Board }
import ./switch { Verdict }
import ./trial { Countdown, Ruling, Trial }

// A restart that's waiting isn't one of these.
const max_callers = 32

shared port Places = semaphore.Semaphore

// How long a caller has to send its call, and to read its answer.
const caller_time_limit = 30s

// Anyone may connect, since it's the caller's user ID that decides, and not the file's mode.
pub fn listen(brewery_folder: Path) -> net.Conn {
  listener = net.listen_at(calls.socket_in(brewery_folder))
  match Sockets.set_permissions(listener, 0o666, none, none) {
    :done => listener
    // The runtime refuses this in a folder that others may write, where they could swap the socket.
    :failed(:invalid) => fail error.other("the brewery's folder must be writable only by its owner")
    :failed(reason) => fail error.other("the control socket can't be opened to staff: {reason}")
  }
}

pub fn serve(listener: net.Conn, state: Path, staff: [u32]) {
  with Places = semaphore.Semaphore.new(max_callers) {
    tasks.workers(
      max_tasks: max_callers + restarts.max_waiting,
      () => listener.next_client(),
      connection => {
        serve_caller(Line.new(connection), state, staff) catch e { Log.line("a call failed: {e}") }
      },
    )
  }
}

fn serve_caller(take line: Line, state: Path, staff: [u32]) {
  // Nothing is done for anyone but the staff and the supervisor's own user.
  claim before answer(_, _, user, _) {
    (last Sockets.peer_credentials(_) returned :known(peer) and peer.user == user)
      and (Process.user() returned user or any member in staff { member == user })
  }

  // It answers the call that was received, and sends just that answer.
  claim before answer(call, _, _, _) {
    last Line.receive<Call>(_) returned received and identical(received, call)
  }

  claim before Line.send<Answer>(_, sent) { last answer(_, _, _, _) returned sent }

  waiter = semaphore.with_permit(Places, () => {
    user = try greet(line, staff)
    call = tasks.limit_waits(caller_time_limit, () => line.receive<Call>())
    if call is :restart(_) { return some((call, user)) }
    respond(line, call, state, user)
    none
  })

  // A restart can take as long as its daemon does, so it gives up its place first.
  if waiter is some((call, user)) { respond(line, call, state, user) }
}

// Returns the caller's user ID, or none if they've been turned away.
fn greet(line: Line, staff: [u32]) -> Int? {
  :known(caller) = Sockets.peer_credentials(line.connection)
    else fail error.other("the caller can't be identified")
  if caller.user != Process.user() and not staff.any(member => member == caller.user) {
    Log.line("turned away user {caller.user}, who isn't staff")
    line.send(Greeting.not_staff(caller.user))
    return none
  }

  line.send(Greeting.welcome)
  caller.user
}

fn respond(line: Line, call: Call, state: Path, user: Int) {
  reply = answer(call, state, user, begun => announce(line, begun))
  tasks.limit_waits(caller_time_limit, () => {
    if call is :try_out(_, _) { line.send(Notice.no_more) }
    line.send(reply)
  })
}

// Even if the caller has left, its verdict has to be collected before the desk takes another job.
fn announce(line: Line, begun: Trial) {
  notice = Notice.on_trial(report.trial_begun(begun))
  tasks.limit_waits(caller_time_limit, () => line.send(notice)) catch _ {}
}

fn answer(call: Call, state: Path, user: Int, on_trial: fn(Trial)) -> Answer {
  claim before desk.submit(job, _) {
    match call {
      :apply(files) => identical(job, Job { order: :apply(files), user })
      :try_out(files, seconds) => identical(job, Job { order: :try_out(files, seconds), user })
      :revert(to) => job == Job { order: :revert(to), user }
      else => false
    }
  }

  claim before desk.end_trial(attempt, ruling) {
    (call == :keep(attempt) and ruling == :keep)
      or (call == :undo(attempt) and ruling == :undo(user))
  }

  // The answer to keep or undo is the trial's verdict, and a success just when that's what was
  // asked.
  claim if succeeds and call is :keep(_) | :undo(_) {
    last desk.end_trial(_, _) returned ended and match ended {
      none => not result.is_success
      some(verdict) => result.text == report.in_full(verdict)
        and if verdict is :attempted(entry) {
          result.is_success == ((entry.outcome is :committed) == (call is :keep(_)))
        }
    }
  }

  // The answer to a set is its verdict, and it's a success just when that set is in force.
  claim if succeeds and call is :apply(_) | :try_out(_, _) | :revert(_) {
    any desk.submit(_, _) returned verdict {
      result.text == report.in_full(verdict) and result.is_success == leaves_in_force(verdict)
    }
  }

  // The answer to restart is the outcome for the daemon that was named, and a success just when
  // that's ready.
  claim before restarts.submit(name) { call is :restart(named) and named == name }
  claim if succeeds and call is :restart(name) {
    any restarts.submit(_) returned outcome {
      result.text == report.printable([report.restart(name, outcome)])
        and result.is_success == (outcome is :restarted)
    }
  }

  match call {
    :apply(files) => submit(Job { order: :apply(files), user }, on_trial)
    :try_out(files, seconds) => submit(Job { order: :try_out(files, seconds), user }, on_trial)
    :revert(to) => submit(Job { order: :revert(to), user }, on_trial)
    :keep(attempt) => end_trial(attempt, :keep)
    :undo(attempt) => end_trial(attempt, :undo(user))
    :restart(name) => restart(name, user)
    :status => from_journal(() => {
      latest = journal.latest(state, 1)[0].entry()
      report.status(latest, Board.read(), countdown())
    })
    :history(count) => from_journal(() => report.history(journal.latest(state, count), countdown()))
  }
}

fn submit(job: Job, on_trial: fn(Trial)) -> Answer {
  verdict = desk.submit(job, on_trial)
  is_in_force = verdict is :unchanged | :attempted(Entry { outcome: :committed, .. })
  Answer { text: report.in_full(verdict), is_success: is_in_force }
}

fn end_trial(attempt: Int, ruling: Ruling) -> Answer {
  verdict = desk.end_trial(attempt, ruling)
    else return Answer { text: "attempt {attempt} isn't on trial\n", is_success: false }
  is_kept = verdict is :attempted(Entry { outcome: :committed, .. })
  Answer { text: report.in_full(verdict), is_success: is_kept == (ruling is :keep) }
}

fn restart(name: Str, user: Int) -> Answer {
  outcome = restarts.submit(name)
  line = report.restart(name, outcome)
  Log.line(system.unquoted_line("user {user}: {line}"))
  Answer { text: report.printable([line]), is_success: outcome is :restarted }
}

fn countdown() -> Countdown? { (try Desk.trial()).countdown(Clock.monotonic()) }

spec fn leaves_in_force(verdict: Verdict) -> Bool {
  match verdict {
    :attempted(entry) => entry.outcome is :committed
    :unchanged => true
    :refused(_) => false
  }
}

fn from_journal<E: Shown>(show: fn() -> Text fails E) -> Answer {
  text = show() catch e {
    return Answer { text: report.printable(["the journal can't be read: {e}"]), is_success: false }
  }

  Answer { text }
}

// Decides the answer to each call from staff. It passes work on to the task that runs the daemons,
// and reads `status` and `history` from the journal.
import io
import system
import ./calls { Answer, Call }
import ./damage { Damage }
import ./desk { Desk, Job }
import ./journal { Entry, Record }
import ./report
import ./restarts
import ./roster { Board }
import ./state_folder { MovedOrEmptied, StateFolder }
import ./switch { Verdict }
import ./trial { Countdown, Ruling, Trial }

// `on_trial` is called if the call hands in a set whose trial then begins.
pub fn decide(call: Call, state: StateFolder, user: Int, on_trial: fn(Trial)) -> Answer {
  claim before desk.submit(job, _) { identical(job.order, call) and job.user == user }

  claim before desk.end_trial(attempt, ruling) {
    (call == :keep(attempt) and ruling == :keep)
      or (call == :undo(attempt) and ruling == :undo(user))
  }

  // The answer to keep or undo is the trial's verdict, and a success just when that's what was
  // asked.
  claim if succeeds and call is :keep(_) | :undo(_) {
    last desk.end_trial(_, _) returned ended and match ended {
      none => not result.is_success
      some(verdict) => result.text == report.in_full(verdict)
        and if verdict is :attempted(entry) {
          result.is_success == ((entry.outcome is :committed) == (call is :keep(_)))
        }
    }
  }

  // The answer to a set is its verdict, and it's a success just when that set is in force.
  claim if succeeds and call is :apply(_) | :try_out(_, _) | :revert(_) {
    is_declined(result) or any desk.submit(_, _) returned verdict {
      result.text == report.in_full(verdict) and result.is_success == leaves_in_force(verdict)
    }
  }

  // The answer to restart is the outcome for the daemon that was named, and a success just when
  // that's ready.
  claim before restarts.submit(name) { call is :restart(named) and named == name }
  claim if succeeds and call is :restart(name) {
    is_declined(result) or any restarts.submit(_) returned outcome {
      result.text == report.printable([report.restart(name, outcome)])
        and result.is_success == (outcome is :restarted)
    }
  }

  // No work is handed in before state/ has been found in its place, nor a set without a journal.
  claim before desk.submit(_, _) {
    StateFolder.check_place returned _ and journal.check_not_emptied returned _
  }

  claim before restarts.submit(_) { StateFolder.check_place returned _ }

  match call {
    :apply(_) | :try_out(_, _) | :revert(_) => submit(state, Job { order: call, user }, on_trial)
    :keep(attempt) => end_trial(attempt, :keep)
    :undo(attempt) => end_trial(attempt, :undo(user))
    :restart(name) => restart(state, name, user)
    :status => from_journal(() => {
      report.status(latest(state, 1)[0].entry(), Board.read(), countdown())
    })
    :history(count) => from_journal(() => report.history(latest(state, count), countdown()))
  }
}

spec fn is_declined(reply: Answer) -> Bool {
  (StateFolder.check_place failed _ or journal.check_not_emptied failed _)
    and desk.submit never called
    and restarts.submit never called
    and not reply.is_success
}

fn submit(state: StateFolder, job: Job, on_trial: fn(Trial)) -> Answer {
  {
    state.check_place()
    journal.check_not_emptied(state)
  } catch e {
    return Answer { text: report.in_full(:refused("{e}")), is_success: false }
  }

  verdict = desk.submit(job, on_trial)
  is_in_force = verdict is :unchanged | :attempted(Entry { outcome: :committed, .. })
  Answer { text: report.in_full(verdict), is_success: is_in_force }
}

fn end_trial(attempt: Int, ruling: Ruling) -> Answer {
  verdict = desk.end_trial(attempt, ruling)
    else return Answer { text: "attempt {attempt} isn't on trial\n", is_success: false }
  is_kept = verdict is :attempted(Entry { outcome: :committed, .. })
  Answer { text: report.in_full(verdict), is_success: is_kept == (ruling is :keep) }
}

fn restart(state: StateFolder, name: Str, user: Int) -> Answer {
  state.check_place() catch e { return logged(user, report.not_restarted("{e}"), false) }
  outcome = restarts.submit(name)
  logged(user, report.restart(name, outcome), outcome is :restarted)
}

fn logged(user: Int, line: Text, is_success: Bool) -> Answer {
  Log.line(system.unquoted_line("user {user}: {line}"))
  Answer { text: report.printable([line]), is_success }
}

fn latest(state: StateFolder, count: Size) -> List<Record> {
  state.check_place()
  journal.latest(state, count)
}

fn countdown() -> Countdown? { (try Desk.trial()).countdown(Clock.monotonic()) }

spec fn leaves_in_force(verdict: Verdict) -> Bool {
  match verdict {
    :attempted(entry) => entry.outcome is :committed
    :unchanged => true
    :refused(_) => false
  }
}

fn from_journal(show: fn() -> Text fails MovedOrEmptied | Damage | io.Error) -> Answer {
  text = show() catch e {
    reason = if e is MovedOrEmptied(_) { "{e}" } else { "the journal can't be read: {e}" }
    return Answer { text: report.printable([reason]), is_success: false }
  }

  Answer { text }
}

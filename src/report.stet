// The words that staff see. Names and reasons come from outside, so control characters are
// replaced.
import printf
import time
import unicode
import ./ballot { Objection }
import ./journal { Cause, Entry, Record }
import ./protocol { Step }
import ./restarts
import ./roster { State }
import ./sets { Name }
import ./switch { Verdict }
import ./trial { Countdown, Trial }

pub fn headline(verdict: Verdict) -> Text {
  match verdict {
    :attempted(entry) => "attempt {entry.attempt}: {outcome(entry)}"
    :unchanged => "nothing to do: these settings are already in force"
    :refused(reason) => "not attempted: {reason}"
  }
}

pub fn in_full(verdict: Verdict) -> Text {
  var lines: List<Text> = [headline(verdict)]
  if verdict is :attempted(entry) {
    lines.push("  changed: {listed(entry.changed)}")
    lines.push("  affected: {listed(entry.affected)}")
  }

  printable(lines)
}

pub fn trial_begun(trial: Trial) -> Text {
  "attempt {trial.attempt}: on trial for {trial.seconds} s\n"
}

pub fn restart(name: Str, ending: restarts.Outcome) -> Text {
  match ending {
    :restarted => "restarted {name}"
    :failed => "couldn't restart {name}"
    :no_such_daemon => not_restarted("there's no daemon called {name}")
    :too_many => not_restarted("too many restarts are waiting")
  }
}

pub fn not_restarted(reason: Str) -> Text { "not restarted: {reason}" }

pub fn history(records: [Record], on_trial: Countdown? = none) -> Text {
  var rows: List<List<Text>> = [["ATTEMPT", "BEGAN", "USER", "CHANGED", "AFFECTED", "OUTCOME"]]
  for record in records {
    :intact(entry) = record else {
      rows.push(["{record.attempt()}", "-", "-", "-", "-", "damaged"])
      continue
    }

    rows.push([
      "{entry.attempt}",
      time.format_ms(entry.began),
      "{entry.user}",
      listed(entry.changed),
      listed(entry.affected),
      if on_trial?.attempt == entry.attempt { "on trial" } else { outcome(entry) },
    ])
  }

  unicode.format_table(rows, [])
}

pub fn status(latest: Entry, states: Map<Name, State>, on_trial: Countdown? = none) -> Text {
  in_force = latest.in_force() else panic("the supervisor doesn't start without settings")
  var lines = List<Text>()
  lines.push("in force: attempt {in_force}")
  if on_trial is some(Countdown { attempt, seconds_left }) and attempt == latest.attempt {
    lines.push("on trial: attempt {attempt}, {seconds_left} s left")
  } else if latest.outcome is :unfinished {
    lines.push("unfinished: attempt {latest.attempt}")
  }

  for name, state in states { lines.push("{name}: {state_word(state)}") }
  printable(lines)
}

pub fn printable(lines: [Text]) -> Text {
  lines.map(line => "{printf.replace_control_chars(line)}\n").join("")
}

fn outcome(entry: Entry) -> Text {
  var text = ""
  if entry.revert_to is some(attempt) { text.add("revert to {attempt} ") }
  text.add(match entry.outcome {
    :unfinished => "unfinished"
    :committed => "committed"
    :rolled_back(why, _) => "rolled back: {cause(why)}"
  })

  if not entry.restarted().is_empty() { text.add("; restarted {listed(entry.restarted())}") }
  if not entry.left_down.is_empty() { text.add("; couldn't restart {listed(entry.left_down)}") }
  text
}

fn cause(why: Cause) -> Text {
  match why {
    :objection(step, objection) => complaint(step, objection)
    :died_on_trial(daemon) => "{daemon} died during the trial"
    :undone(user) => "undone by user {user}"
    :disk(problem) => "the disk failed: {problem}"
    :interrupted => "the supervisor stopped before it finished"
  }
}

fn complaint(step: Step, objection: Objection) -> Text {
  daemon = objection.daemon
  match objection.trouble {
    :refused("") => "{daemon} refused to {step.name}"
    :refused(reason) => "{daemon} refused to {step.name} ({reason})"
    :died => "{daemon} died during {step.name}"
    :silent => "{daemon} didn't answer {step.name} in time"
    :unreachable => "{daemon} couldn't be told to {step.name}"
  }
}

table state_word(state: State) -> Str {
  :down(_)     => "down"
  :starting(_) => "starting"
  :running     => "running"
  :stopping    => "stopping"
}

fn listed(names: [Name]) -> Text {
  if names.is_empty() { "none" } else { names.join(", ") }
}

// The time for which the daemons run on a new set before it's committed. It's only kept in
// memory. The journal has the attempt as unfinished meanwhile, so recovery rolls it back.
//
// A `Trial` is the record of one, which the desk shows to callers, and `hold` runs one.
import tasks
import ./ballot { Ballot }
import ./daemons { Daemons }
import ./desk { Desk }
import ./journal { Entry }
import ./poll { heard_nothing_against }
import ./protocol { Attempt, Request }
import ./restarts
import ./rollback { Setback }
import ./roster { Roster }

pub type Seconds = Int where 1 <= it <= 86_400, "must be from 1 to 86400"
pub type Ruling = keep | undo(user: Int)

pub type Trial {
  pub readonly attempt: Attempt,
  pub readonly seconds: Seconds,
  pub readonly ends_at: MonotonicTime,
  pub readonly ruling: Ruling? = none,
  is_closed: Bool = false,  // by a daemon's death or objection
}

pub fn Trial.new(attempt: Attempt, seconds: Seconds, now: MonotonicTime) -> Trial {
  Trial { attempt, seconds, ends_at: now + 1s * seconds }
}

pub fn Trial.is_on(self, now: MonotonicTime) -> Bool {
  @ruling is none and not @is_closed and now < @ends_at
}

// Returns false if that attempt isn't on trial.
pub fn Trial.rule(edit self, attempt: Int, ruling: Ruling, now: MonotonicTime) -> Bool {
  // Only the first ruling counts, and only if it names this attempt and comes in time.
  claim result
    == (attempt == @attempt and old @ruling is none and not @is_closed and now < @ends_at)
  claim self == if result { Trial { ..old self, ruling } } else { old self }

  if attempt != @attempt or not @is_on(now) { return false }
  @ruling = ruling
  true
}

pub fn Trial.close(edit self) { @is_closed = true }

// How a trial that's on is shown to staff.
pub data Countdown { attempt: Attempt, seconds_left: Int }

pub fn Trial.countdown(self, now: MonotonicTime) -> Countdown? {
  if not @is_on(now) { return none }
  Countdown { attempt: @attempt, seconds_left: (@ends_at - now).round_up(1s).seconds() }
}

// Returns if the set is to stay, and otherwise fails with a Setback.
pub fn hold(edit roster: Roster, entry: Entry, seconds: Seconds) {
  // It stays only if it was kept, or its time ran out with no ruling.
  claim if succeeds { last look_for_ruling(_) returned some(:keep) }
  claim before look_for_ruling(watched) {
    last begin(attempt, length) returned watched and attempt == entry.attempt and length == seconds
  }

  // It doesn't stay if an affected daemon was heard to die or object, and they were listened to
  // after the ruling. Nor does it if staff's restart has stopped one.
  claim if succeeds {
    after look_for_ruling(_) returned _ { Daemons.take_events returned _ }
  }

  claim if succeeds {
    heard_nothing_against(Request { step: :commit, attempt: entry.attempt }, entry.affected)
  }

  claim if succeeds {
    every name in entry.affected { not restarts.was_called_for(name) }
  }

  begun = begin(entry.attempt, seconds)
  var answers = Ballot.new(Request { step: :commit, attempt: entry.attempt }, entry.affected)
  loop {
    // The events are taken last, so the set can't stay over a death that hadn't been noticed yet.
    ruling = look_for_ruling(begun)
    poll.listen(edit answers, edit roster, entry.affected)
    if answers.objections.first() is some(objection) {
      Desk.close_trial()
      if objection.trouble is :died { fail Setback { cause: :died_on_trial(objection.daemon) } }
      fail Setback { cause: :objection(:commit, objection) }
    }

    match ruling {
      some(:keep) => return
      some(:undo(user)) => fail Setback { cause: :undone(user) }
      none => {}
    }

    tasks.cancel_when(() => roster.wait(entry.affected, begun.ends_at), desk.wait_for_ruling)
  }
}

fn begin(attempt: Attempt, seconds: Seconds) -> Trial {
  claim Desk.open_trial(result) called and result.attempt == attempt and result.ruling is none
  claim last Clock.monotonic() returned now and result.ends_at == now + 1s * seconds

  begun = Trial.new(attempt, seconds, Clock.monotonic())
  Desk.open_trial(begun)
  begun
}

// Running out of time counts as being kept.
fn look_for_ruling(begun: Trial) -> Ruling? {
  claim last Desk.trial() returned current and match current?.ruling {
    some(ruling) => result == ruling
    none => last Clock.monotonic() returned now
      and result == if now >= begun.ends_at { some(Ruling.keep) } else { none }
  }

  if Desk.trial()?.ruling is some(ruling) { return ruling }
  if Clock.monotonic() >= begun.ends_at { :keep } else { none }
}

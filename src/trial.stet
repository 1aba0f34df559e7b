// The time for which the daemons run on a new set before it's committed. It's only kept in
// memory. The journal has the attempt as unfinished meanwhile, so recovery rolls it back.
import ./protocol { Attempt }

pub type Seconds = Int where 1 <= it <= 86_400, "must be from 1 to 86400"
pub type Ruling = keep | undo(user: Int)

pub type Trial {
  pub readonly attempt: Attempt,
  pub readonly seconds: Seconds,
  pub readonly ends_at: MonotonicTime,
  pub readonly ruling: Ruling? = none,
  is_closed: Bool = false,  // by a daemon's death or objection
}

pub fn Trial.new(attempt: Attempt, seconds: Seconds, now: MonotonicTime) -> Trial {
  Trial { attempt, seconds, ends_at: now + 1s * seconds }
}

pub fn Trial.is_on(self, now: MonotonicTime) -> Bool {
  @ruling is none and not @is_closed and now < @ends_at
}

// Returns false if that attempt isn't on trial.
pub fn Trial.rule(edit self, attempt: Int, ruling: Ruling, now: MonotonicTime) -> Bool {
  // Only the first ruling counts, and only if it names this attempt and comes in time.
  claim result
    == (attempt == @attempt and old @ruling is none and not @is_closed and now < @ends_at)
  claim self == if result { Trial { ..old self, ruling } } else { old self }

  if attempt != @attempt or not @is_on(now) { return false }
  @ruling = ruling
  true
}

pub fn Trial.close(edit self) { @is_closed = true }

// How a trial that's on is shown to staff.
pub data Countdown { attempt: Attempt, seconds_left: Int }

pub fn Trial.countdown(self, now: MonotonicTime) -> Countdown? {
  if not @is_on(now) { return none }
  Countdown { attempt: @attempt, seconds_left: (@ends_at - now).round_up(1s).seconds() }
}

// Passes one job at a time from a caller's task to the task that runs the daemons, and passes the
// verdict back. During a trial, it does the same with a ruling.
import tasks
import ./calls { Order }
import ./switch { Verdict }
import ./trial { Ruling, Trial }

pub data Job { order: Order, user: Int }

// A new job is only accepted once the last one's verdict has been collected by all who wait for it,
// so no caller can be given another's.
type Stage = free | waiting(Job) | in_hand | answered(Verdict)

pub type Tray {
  stage: Stage = :free,
  waiters: Int = 0,      // who have yet to collect the verdict
  trial: Trial? = none,  // the latest job's, once that has begun
}

pub shared port Desk = Tray {
  hand_in,
  has_job,
  take_job,
  open_trial,
  rule,
  close_trial,
  trial,
  has_news,
  answer,
  collect,
}

const changed = tasks.Notify.new()

// The switch goes on even if the caller leaves.
pub fn submit(job: Job, announce: fn(Trial)) -> Verdict {
  claim before Desk.hand_in(given) { identical(given, job) }
  claim before Desk.collect() { Desk.hand_in returned true }
  claim if succeeds {
    (Desk.hand_in returned false and result is :refused(_)) or Desk.collect returned some(result)
  }

  if not Desk.hand_in(job) { return :refused("another switch is under way") }
  _ = changed.wait_until(forever, () => Desk.has_news())
  if Desk.trial() is some(begun) { announce(begun) }
  wait_for_verdict()
}

// Ends a trial and returns its verdict, or returns none if that attempt isn't on trial.
pub fn end_trial(attempt: Int, ruling: Ruling) -> Verdict? {
  claim before Desk.rule(named, given, at) {
    named == attempt and given == ruling and last Clock.monotonic() returned at
  }

  claim before Desk.collect() { Desk.rule returned true }
  claim if succeeds {
    if result is some(verdict) {
      Desk.collect returned some(verdict)
    } else {
      Desk.rule returned false
    }
  }

  if not Desk.rule(attempt, ruling, Clock.monotonic()) { return none }
  wait_for_verdict()
}

fn wait_for_verdict() -> Verdict {
  claim if succeeds { Desk.collect returned some(result) }

  :ok(verdict) = changed.wait_for_item(() => Desk.collect()) else fail NoAnswer {}
  verdict
}

pub fn wait_for_job() { _ = changed.wait_until(forever, () => Desk.has_job()) }

pub fn wait_for_ruling() {
  _ = changed.wait_until(forever, () => Desk.trial()?.ruling is not none)
}

pub fn Tray.new() -> Tray { Tray {} }

fn Tray.hand_in(edit self, take job: Job) -> Bool {
  claim result == (old @stage is :free)
  claim if result {
    identical(@stage, :waiting(job)) and @waiters == 1 and @trial is none
  } else {
    identical(self, old self)
  }

  if @stage is not :free { return false }
  @stage = :waiting(job)
  @waiters = 1
  @trial = none
  changed.wake_all()
  true
}

fn Tray.has_job(self) -> Bool { @stage is :waiting(_) }

fn Tray.take_job(edit self) -> Job? {
  claim match result {
    some(job) => identical(old @stage, :waiting(job)) and @stage is :in_hand
    none => old @stage is not :waiting(_) and identical(@stage, old @stage)
  }

  :waiting(job) = copy @stage else return none
  @stage = :in_hand
  job
}

fn Tray.open_trial(edit self, trial: Trial) {
  @trial = trial
  changed.wake_all()
}

fn Tray.rule(edit self, attempt: Int, ruling: Ruling, now: MonotonicTime) -> Bool {
  claim result == (old @trial is some(was) and was.attempt == attempt and was.is_on(now))

  // A ruling that's accepted has one more caller wait, and one that isn't changes nothing.
  claim if result {
    @waiters == old @waiters + 1 and @trial?.attempt == attempt and @trial?.ruling == ruling
  } else {
    identical(self, old self)
  }

  edit trial = @trial else return false
  if not trial.rule(attempt, ruling, now) { return false }
  @waiters += 1
  changed.wake_all()
  true
}

fn Tray.close_trial(edit self) {
  if edit @trial is some(trial) { trial.close() }
}

fn Tray.trial(self) -> Trial? { @trial }

fn Tray.has_news(self) -> Bool { @trial is not none or @stage is :answered(_) }

fn Tray.answer(edit self, take verdict: Verdict) {
  claim @stage == :answered(verdict)

  @stage = :answered(verdict)
  changed.wake_all()
}

fn Tray.collect(edit self) -> Verdict? {
  claim match result {
    some(verdict) => old @stage == :answered(verdict)
      and @waiters == old @waiters - 1
      and @stage == if @waiters == 0 { :free } else { :answered(verdict) }
    none => old @stage is not :answered(_) and identical(@stage, old @stage)
  }

  :answered(verdict) = copy @stage else return none
  @waiters -= 1
  if @waiters == 0 { @stage = :free }
  verdict
}

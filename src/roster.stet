// Knows which daemons are running, and restarts those that aren't or that staff call for.
//
// Several methods take `held`, the daemons that are in the middle of a switch. One of those that
// dies stays down, since it isn't yet known which settings it should start on.
import system
import tasks
import ./brewery { Brewery }
import ./daemons { Daemons, Event }
import ./restarts { Restarts }
import ./sets { Name }

// This keeps a daemon that can't start from using up the machine.
const restart_delay = 1s

pub type State =
  | down(restart_at: MonotonicTime)
  | starting(ready_by: MonotonicTime)
  | running
  | stopping

// Whether the new process that staff have called for has been started.
type Progress = due | begun

pub type Roster {
  pub readonly brewery: Brewery,
  pub readonly states: Map<Name, State>,
  pub readonly starts: Map<Name, Int> = Map(),  // how many times each has been started
  called_for: Map<Name, Progress> = Map(),      // until staff have their answer
}
  // Whatever process a daemon had when staff called for it has been told to stop.
  claim every name: Name {
    if @called_for.get(name) is some(:due) { @states.get(name) is some(:down(_) | :stopping) }
  }

// A copy of the roster's states, for other tasks to read.
pub shared port Board = Posted { post, read }

pub type Posted { states: Map<Name, State> = Map() }

default Board = Posted {}

fn Posted.post(edit self, take states: Map<Name, State>) { @states = states }
fn Posted.read(self) -> Map<Name, State> { @states }

// The supervisor has been told to stop.
pub data Interrupted {}

// Every daemon starts at the first update.
pub fn Roster.new(brewery: Brewery) -> Roster {
  now = Clock.monotonic()
  Roster { brewery, states: Map.of(brewery.daemons, daemon => (daemon.name, State.down(now))) }
}

pub fn Roster.is_running(self, name: Name) -> Bool { @states.get(name) is some(:running) }

pub fn Roster.has_started_since(self, name: Name, earlier: Map<Name, Int>) -> Bool {
  @starts.get(name) != earlier.get(name)
}

// Whether staff have called for a new process that hasn't been started yet.
pub fn Roster.is_due(self, name: Name) -> Bool { @called_for.get(name) is some(:due) }

// Returns those that staff aren't waiting to have started.
pub fn Roster.not_due(self, names: [Name]) -> List<Name> { names.filter(name => not @is_due(name)) }

// Waits until there's something for `update` to do, or until the deadline.
pub fn Roster.wait(self, held: [Name], deadline: MonotonicTime = MonotonicTime.distant_future()) {
  Board.post(@states)
  var earliest = deadline
  for name, state in @states {
    match state {
      :down(_) if held.has(name) => {}
      :down(_) if @is_due(name) => return
      :down(restart_at) => earliest = min(earliest, restart_at)
      :starting(ready_by) => earliest = min(earliest, ready_by)
      :running | :stopping => {}
    }
  }

  limit = max(earliest - Clock.monotonic(), 0s)
  _ = tasks.cancel_when(() => Daemons.wait(limit), restarts.wait_for_arrival)
}

pub spec fn was_started(name: Name) -> Bool {
  any Daemons.start(daemon) returned _ { daemon.name == name }
}

spec fn was_heard_ready(name: Name) -> Bool {
  any Daemons.take_events() returned events { events.has(:replied(name, :ready)) }
}

spec fn has_ended(name: Name) -> Bool {
  any Daemons.take_events() returned events { has_end_of(name, events) }
}

spec fn has_end_of(name: Name, events: [Event]) -> Bool {
  any event in events { event is :ended(ended, _) and ended == name }
}

spec fn Roster.is_down(self, name: Name) -> Bool { @states.get(name) is some(:down(_)) }

pub spec fn Roster.is_up(self, name: Name) -> Bool {
  @states.get(name) is some(:starting(_) | :running)
}

// Whatever the roster has since counted as a start or a call really was one.
pub spec fn is_accounted_for(earlier: Roster, later: Roster) -> Bool {
  (every name: Name {
    if later.has_started_since(name, earlier.starts) { was_started(name) }
  })
    and (every name: Name {
      if later.is_up(name) { earlier.is_up(name) or was_started(name) }
    })
    and every name: Name {
      if later.is_due(name) { earlier.is_due(name) or restarts.was_called_for(name) }
    }
}

// Takes in what the daemons have done, starts or stops those that are due, and returns the events.
pub fn Roster.update(edit self, held: [Name]) -> List<Event> {
  claim if succeeds { is_accounted_for(old self, self) }

  // A daemon that staff have called for stays due until it's started, and isn't running meanwhile.
  claim if succeeds {
    after Restarts.take_arrivals() returned names {
      every name in names { @is_due(name) or was_started(name) }
    }
  }

  claim if succeeds {
    every name: Name {
      if (old self).is_due(name) { @is_due(name) or was_started(name) }
    }
  }

  claim if succeeds {
    every name: Name {
      if restarts.was_called_for(name) { not @is_running(name) }
    }
  }

  // Staff hear that it's ready only if it was started after the last call for it, and is running.
  claim before Restarts.answer(name, is_ready) {
    if is_ready {
      not (old self).is_due(name)
        and not restarts.was_called_for(name)
        and ((old self).is_running(name) or was_heard_ready(name))
    }
  }

  // A daemon only comes to be running by saying that it's ready.
  claim every name: Name {
    if @is_running(name) {
      not was_started(name) and ((old self).is_running(name) or was_heard_ready(name))
    }
  }

  // And it only comes to be down, from where it may be started, when nothing is left of it.
  claim before Daemons.start(daemon) { (old self).is_down(daemon.name) or has_ended(daemon.name) }
  claim if succeeds {
    every name: Name {
      if @is_down(name) {
        not was_started(name) and ((old self).is_down(name) or has_ended(name))
      }
    }
  }

  if tasks.is_canceled() { fail Interrupted {} }
  now = Clock.monotonic()
  events = Daemons.take_events()
  @note_all(events, now)
  @take_calls()
  @start_and_stop(held, now)
  @answer_calls()
  events
}

fn Roster.note_all(edit self, events: [Event], now: MonotonicTime) {
  claim identical(self, Roster { ..old self, states: @states })
  claim every name: Name {
    if @is_up(name) { (old self).is_up(name) }
  }

  claim every name: Name {
    if @is_running(name) {
      (old self).is_running(name) or events.has(:replied(name, :ready))
    }
  }

  claim every name: Name {
    if @is_down(name) { (old self).is_down(name) or has_end_of(name, events) }
  }

  for event in events { @note(event, now) }
}

// Even a process that's still starting is stopped, since it began before the call arrived. Whoever
// was waiting for that one then waits for the next.
fn Roster.take_calls(edit self) {
  claim identical(@starts, old @starts)
  claim every name: Name {
    @is_due(name) == ((old self).is_due(name) or restarts.was_called_for(name))
  }

  claim every name: Name {
    @states.get(name) == (old @states).get(name) or @states.get(name) is some(:stopping)
  }

  names = Restarts.take_arrivals()
  for at, name in names {
    invariant every each: Name {
      @is_due(each) == ((old self).is_due(each) or names[..at].has(each))
    }

    @stop(name)
    @called_for[name] = :due
  }
}

fn Roster.start_and_stop(edit self, held: [Name], now: MonotonicTime) {
  claim before Daemons.start(daemon) {
    (old self).is_down(daemon.name) and not held.has(daemon.name)
  }

  claim every name: Name {
    @is_due(name) == ((old self).is_due(name) and not was_started(name))
  }

  claim every name: Name {
    if @has_started_since(name, old @starts) { was_started(name) }
  }

  claim every name: Name {
    if was_started(name) { @states.get(name) is some(:starting(_) | :stopping) }
  }

  claim every name: Name {
    @states.get(name) == (old @states).get(name)
      or @states.get(name) is some(:stopping)
      or was_started(name)
  }

  for name in @states.keys() {
    invariant every each: Name {
      if was_started(each) { @states.get(each) is some(:starting(_) | :stopping) }
    }

    invariant every each: Name {
      if @is_down(each) { (old self).is_down(each) }
    }

    match @states[name] {
      :down(_) if held.has(name) => {}
      :down(restart_at) if restart_at <= now or @is_due(name) => @start(name)
      :starting(ready_by) if ready_by <= now => {
        log(name, "wasn't ready in time")
        @stop(name)
      }
      else => {}
    }
  }
}

fn Roster.answer_calls(edit self) {
  claim identical(@states, old @states) and identical(@starts, old @starts)
  claim every name: Name { @is_due(name) == (old self).is_due(name) }
  claim before Restarts.answer(name, is_ready) {
    not (old self).is_due(name) and is_ready == (old self).is_running(name)
  }

  for name in @called_for.keys() {
    invariant every each: Name { @is_due(each) == (old self).is_due(each) }

    if @is_due(name) or @states[name] is :starting(_) { continue }
    _ = @called_for.swap_remove(name)
    Board.post(@states)  // So `status` is never behind the answer.
    Restarts.answer(name, @is_running(name))
  }
}

// Returns once each of these is either running or down. They're held meanwhile, except from staff,
// so the link has to be on settings that will stay.
pub fn Roster.settle(edit self, names: [Name]) {
  claim if succeeds {
    every name in names { @states.get(name) is some(:running | :down(_)) }
  }

  claim if succeeds { is_accounted_for(old self, self) }

  loop {
    _ = @update(@not_due(names))
    if names.all(name => @states[name] is :running | :down(_) and not @is_due(name)) { return }
    @wait(@not_due(names))
  }
}

// Replaces each one's process with one that has the current settings.
pub fn Roster.restart(edit self, names: [Name]) {
  claim if succeeds {
    every name in names { was_started(name) }
  }

  // Any other that's stopped meanwhile is one that never became ready, or that staff called for.
  claim before Roster.stop(roster, name) {
    names.has(name)
      or roster.states.get(name) is some(:starting(_))
      or restarts.was_called_for(name)
  }

  claim never uses Daemons.stop except [Roster.stop]

  for at, name in names {
    invariant every done in names[..at] { not @is_up(done) }

    @stop(name)
  }

  @settle(names)
  for at, name in names {
    invariant every done in names[..at] { was_started(done) }
    invariant every each in names { was_started(each) or @is_down(each) }

    // Staff may have had it started meanwhile.
    if @states[name] is :down(_) { @start(name) }
  }

  @settle(names)
}

fn Roster.note(edit self, event: Event, now: MonotonicTime) {
  match event {
    :replied(name, :ready) if @states[name] is :starting(_) => {
      log(name, "is ready")
      @states[name] = :running
    }
    :replied(_, _) => {}
    :died(name) => @states[name] = :stopping
    :ended(name, how) => {
      log(name, "is down: {how}")
      @states[name] = :down(now + restart_delay)
    }
  }
}

fn Roster.start(edit self, name: Name) {
  proved require @is_down(name)

  daemon = @brewery.daemons.first_where(each => each.name == name) else panic("it's declared")
  _ = Daemons.start(daemon)
  if @is_due(name) { @called_for[name] = :begun }
  @states[name] = :starting(Clock.monotonic() + @brewery.deadlines.start)
  @starts.increment(name)
}

pub fn Roster.stop(edit self, name: Name) {
  claim before Daemons.stop(stopped) { stopped == name }
  claim every each: Name { @is_up(each) == ((old self).is_up(each) and each != name) }
  claim @states.has(name)

  if @states[name] is :down(_) | :stopping { return }
  Daemons.stop(name)
  @states[name] = :stopping
}

fn log(name: Name, news: Str) { Log.line(system.unquoted_line("{name} {news}")) }

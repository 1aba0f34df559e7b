// Knows which daemons are running, and restarts those that aren't.
//
// Several methods take `held`, the daemons that are in the middle of a switch. One of those that
// dies stays down, since it isn't yet known which settings it should start on.
import system
import tasks
import ./brewery { Brewery }
import ./daemons { Daemons, Event }
import ./sets { Name }

// This keeps a daemon that can't start from using up the machine.
const restart_delay = 1s

pub type State =
  | down(restart_at: MonotonicTime)
  | starting(ready_by: MonotonicTime)
  | running
  | stopping

pub type Roster { pub readonly brewery: Brewery, pub readonly states: Map<Name, State> }

// A copy of the roster's states, for other tasks to read.
pub shared port Board = Posted { post, read }

pub type Posted { states: Map<Name, State> = Map() }

default Board = Posted {}

fn Posted.post(edit self, take states: Map<Name, State>) { @states = states }
fn Posted.read(self) -> Map<Name, State> { @states }

// The supervisor has been told to stop.
pub data Interrupted {}

// Every daemon is due to start at the first update.
pub fn Roster.new(brewery: Brewery) -> Roster {
  now = Clock.monotonic()
  Roster { brewery, states: Map.of(brewery.daemons, daemon => (daemon.name, State.down(now))) }
}

pub fn Roster.is_running(self, name: Name) -> Bool { @states.get(name) is some(:running) }

// Waits until there's something for `update` to do, or until the deadline.
pub fn Roster.wait(self, held: [Name], deadline: MonotonicTime = MonotonicTime.distant_future()) {
  Board.post(@states)
  var earliest = deadline
  for name, state in @states {
    match state {
      :down(restart_at) => if not held.has(name) { earliest = min(earliest, restart_at) }
      :starting(ready_by) => earliest = min(earliest, ready_by)
      :running | :stopping => {}
    }
  }

  _ = Daemons.wait(max(earliest - Clock.monotonic(), 0s))
}

// Takes in what the daemons have done, starts or stops those that are due, and returns the events.
pub fn Roster.update(edit self, held: [Name]) -> List<Event> {
  if tasks.is_canceled() { fail Interrupted {} }
  now = Clock.monotonic()
  events = Daemons.take_events()
  for event in events { @note(event, now) }
  for name in @states.keys() {
    match @states[name] {
      :down(restart_at) if restart_at <= now and not held.has(name) => @start(name)
      :starting(ready_by) if ready_by <= now => {
        log(name, "wasn't ready in time")
        @stop(name)
      }
      else => {}
    }
  }

  events
}

// Returns once each of these is either running or down.
pub fn Roster.settle(edit self, held: [Name]) {
  loop {
    _ = @update(held)
    if held.all(name => @states[name] is :running | :down(_)) { return }
    @wait(held)
  }
}

// Replaces each one's process with one that has the current settings.
pub fn Roster.restart(edit self, names: [Name]) {
  claim if succeeds {
    every name in names {
      any Daemons.start(daemon) returned _ { daemon.name == name }
    }
  }

  // Any other that's stopped meanwhile is one that never became ready.
  claim before Roster.stop(roster, name) {
    names.has(name) or roster.states.get(name) is some(:starting(_))
  }

  claim never uses Daemons.stop except [Roster.stop]

  for name in names { @stop(name) }
  @settle(names)
  for name in names { @start(name) }
  @settle(names)
}

fn Roster.note(edit self, event: Event, now: MonotonicTime) {
  match event {
    :replied(name, :ready) if @states[name] is :starting(_) => {
      log(name, "is ready")
      @states[name] = :running
    }
    :replied(_, _) => {}
    :died(name) => @states[name] = :stopping
    :ended(name, how) => {
      log(name, "is down: {how}")
      @states[name] = :down(now + restart_delay)
    }
  }
}

fn Roster.start(edit self, name: Name) {
  daemon = @brewery.daemons.first_where(each => each.name == name) else panic("it's declared")
  _ = Daemons.start(daemon)
  @states[name] = :starting(Clock.monotonic() + @brewery.deadlines.start)
}

pub fn Roster.stop(edit self, name: Name) {
  claim before Daemons.stop(stopped) { stopped == name }

  if @states[name] is :down(_) | :stopping { return }
  Daemons.stop(name)
  @states[name] = :stopping
}

fn log(name: Name, news: Str) { Log.line(system.unquoted_line("{name} {news}")) }

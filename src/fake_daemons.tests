// Daemons that live in simulated time, and behave as a test tells them to.
import file_details
import sim
import ./brewery { Daemon }
import ./daemons { Daemons, Event }
import ./protocol { Request, Step }
import ./sets { Name }

pub type Conduct =
  | agree
  | refuse
  | die
  | agree_then_die
  | ignore            // It does nothing about this request.
  | hang              // It does nothing about this request or any later one.
  | act_silently      // It carries out the request, and doesn't say so.
  | repeat_older_yes  // It says yes to this step of the attempt before.
  | be_unreachable    // The request can't be sent.

// `settings` is where `current` pointed when the process last loaded them, as "settings/1".
pub data Process { settings: Text, is_hung: Bool = false }

pub shared type FakeDaemons {
  pub alive: Map<Name, Process> = Map(),
  pub conduct: Map<(Name, Step), Conduct> = Map(),  // They agree to whatever isn't listed.
  pub never_ready: Set<Name> = Set(),
  pub dies_at_start: Set<Name> = Set(),
  pub dies_on: Set<(Name, Text)> = Set(),  // Each exits at once when it's started on that set.
  pub started_on: List<(Name, Text)> = [],
  pub time_to_agree: Duration = 50ms,
  // A daemon takes these requests one at a time, and this long to agree to each or to refuse it.
  pub time_to_work: Map<(Name, Step), Duration> = Map(),
  pub time_to_launch: Duration = 0s,       // The supervisor is held up for this long by each start.
  pub time_for_helpers: Duration? = none,  // They outlast a daemon that dies by this long.
  pub calls_seen: List<Text> = [],
  pub requests_seen: List<Request> = [],
  pub started_at: Map<Name, MonotonicTime> = Map(),
  pub stopped_at: Map<Name, MonotonicTime> = Map(),
  busy_until: Map<Name, MonotonicTime> = Map(),
  pending: List<(MonotonicTime, Event)> = [],
}

pub fn FakeDaemons.new() -> FakeDaemons { FakeDaemons {} }

pub FakeDaemons is Daemons {
  fn start(edit self, daemon: Daemon) -> Daemons.start {
    expect not @alive.has(daemon.name)
    @started_at[daemon.name] = Clock.monotonic()
    if @time_to_launch > 0s { Sim.delay(@time_to_launch.ms()) }
    @calls_seen.push("start {daemon.name}")
    @alive[daemon.name] = Process { settings: current_settings() }
    started = (daemon.name, @alive[daemon.name].settings)
    @started_on.push(started)
    if @dies_at_start.has(daemon.name) or @dies_on.has(started) { @kill(daemon.name) }
    if not @never_ready.has(daemon.name) { @report(100ms, :replied(daemon.name, :ready)) }
    :done
  }

  fn send(edit self, name: Name, request: Request) -> Daemons.send {
    @calls_seen.push("{request.step.name} {name}")
    @requests_seen.push(request)
    conduct = @conduct.get((name, request.step)) else :agree
    if conduct is :be_unreachable { return :failed }
    if @alive.get(name) is some(process) and not process.is_hung { @act(name, request, conduct) }
    :sent
  }

  fn stop(edit self, name: Name) {
    @calls_seen.push("stop {name}")
    @stopped_at[name] = Clock.monotonic()
    if @alive.has(name) { @report(1s, :ended(name, "stopped")) }
  }

  fn wait(self, limit: Duration) -> Daemons.wait {
    // A wait may end early, so one that has no limit takes a minute.
    soonest = @pending.map(((due, _)) => due - Clock.monotonic()).min() else limit
    Sim.delay(min(soonest, limit).micros().ceil_div(1000).clamp(0, 60_000))
    :done
  }

  fn take_events(edit self) -> List<Event> {
    now = Clock.monotonic()
    due = @pending.filter(((at, _)) => at <= now).sorted_by(((at, _)) => at).map(((_, e)) => e)
    @pending.retain(((at, _)) => at > now)
    var events = List<Event>()
    for event in due {
      if not @alive.has(name_in(event)) { continue }
      if event is :ended(name, _) {
        @alive.swap_remove(name)
        @busy_until.swap_remove(name)
        @pending.retain(((_, later)) => name_in(later) != name)
      }

      events.push(event)
    }

    events
  }
}

fn FakeDaemons.act(edit self, name: Name, request: Request, conduct: Conduct) {
  if request.step is not :prepare and conduct is :agree | :agree_then_die | :act_silently {
    @alive[name].settings = current_settings()
  }

  work = @queue_work(name, request.step)
  match conduct {
    :agree => @report(work else @time_to_agree, :replied(name, :yes(request)))
    :refuse => @report(work else 20ms, :replied(name, :no(request, "too cold")))
    :die => @kill(name)
    :agree_then_die => {
      @report(10ms, :replied(name, :yes(request)))
      @kill(name)
    }
    :hang => @alive[name].is_hung = true
    :repeat_older_yes => {
      @report(10ms, :replied(name, :yes(Request { ..request, attempt: request.attempt - 1 })))
    }
    :ignore | :act_silently | :be_unreachable => {}
  }
}

// Returns how long it will be until the daemon has finished this step and any before it.
fn FakeDaemons.queue_work(edit self, name: Name, step: Step) -> Duration? {
  time = try @time_to_work.get((name, step))
  now = Clock.monotonic()
  done = max(@busy_until.get(name) else now, now) + time
  @busy_until[name] = done
  done - now
}

pub fn FakeDaemons.kill(edit self, name: Name) {
  if @time_for_helpers is not none { @report(30ms, :died(name)) }
  @report(30ms + (@time_for_helpers else 0s), :ended(name, "killed"))
}

// They all go when their supervisor does.
pub fn FakeDaemons.lose_supervisor(edit self) {
  @alive.clear()
  @pending.clear()
}

pub fn FakeDaemons.report(edit self, delay: Duration, event: Event) {
  @pending.push((Clock.monotonic() + delay, event))
}

fn name_in(event: Event) -> Name {
  match event {
    :replied(name, _) | :died(name) | :ended(name, _) => name
  }
}

fn current_settings() -> Text {
  file_details.link_target("state/current").utf8_lossy() catch _ { "unreadable" }
}

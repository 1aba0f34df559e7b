// Runs daemons as child processes. A request is a file and a SIGUSR1, and replies come back on a
// named pipe.
import children
import error
import exec
import net
import tasks
import unix { Machine }
import ./brewery { Daemon }
import ./daemons { Daemons, Event }
import ./home { Home }
import ./protocol { Listener, Request }
import ./sets { Name }
import ./state_folder { StateFolder }

// The capacity of a pipe on Linux.
const max_read_bytes = 65_536

// A child only counts as having exited once its helpers have too, so a death has to be looked for.
const death_check_interval = 100ms

pub type Processes {
  folder: Path,
  state: StateFolder,
  grace: Duration,
  lock: net.Conn,
  children: children.Children<Name>,
  pipes: Map<Name, Pipe> = Map(),
  living: Map<Name, Int> = Map(),  // the ID of each daemon's own process, until it's seen to die
  failed_starts: List<Event> = [],
}

type Pipe { connection: net.Conn, listener: Listener }

pub fn Processes.new(home: Home) -> Processes {
  :ok(lock) = take Exec.from_file(home.daemons_lock.file, 0)
    else fail error.other("the daemons' lock can't be shared")
  Processes {
    folder: home.folder,
    state: home.state.open_again(),
    grace: home.brewery.deadlines.stop,
    lock,
    children: children.Children<Name>.new(0),
  }
}

pub fn Processes.stop_all(edit self) { @children.stop_all() }

pub Processes is Daemons {
  fn start(edit self, daemon: Daemon) -> Daemons.start {
    // It would find no settings, or another folder's.
    @state.check_place() catch e {
      @failed_starts.push(:ended(daemon.name, "{e}"))
      return :done
    }

    // Each process gets a new pipe, so nothing that an earlier one wrote can pass for its reply.
    connection = @state.new_reply_pipe(daemon.name) catch e {
      @failed_starts.push(:ended(daemon.name, "its pipe couldn't be made: {e}"))
      return :done
    }

    @pipes[daemon.name] = Pipe { connection, listener: Listener.new() }
    command = exec.any_program(daemon.command[0], daemon.command[1..])
    started = exec.start(command, @start_options(daemon.name))
    if not @children.add(daemon.name, started, stop: exec.StopOptions { grace: @grace }) {
      panic("a daemon is only started while it's down")
    }

    if @children.child(daemon.name) is some(child) { @living[daemon.name] = Exec.pid(child) }

    :done
  }

  fn send(self, name: Name, request: Request) -> Daemons.send {
    child = @children.child(name) else return :failed
    @state.folder.save("daemons/{name}/request", "{request.line()}\n", durable: false) catch e {
      Log.line("{name}'s request couldn't be written: {e}")
      return :failed
    }

    if Exec.signal(child, :usr1, group: false) is :done { :sent } else { :failed }
  }

  fn stop(edit self, name: Name) { @children.stop(name) }

  fn wait(edit self, limit: Duration) -> Daemons.wait {
    if not @failed_starts.is_empty() { return :done }
    pipes = @pipes.map((_, pipe) => exec.Awaited.readable(pipe.connection.id()))
    tasks.cancel_when_with(
      edit @children,
      () => tasks.limit_waits(min(limit, death_check_interval), () => wait_for_bytes(pipes)),
      (edit children) => children.wait(),
    )
    :done
  }

  fn take_events(edit self) -> List<Event> {
    var events = replace(edit @failed_starts, [])
    for name in @pipes.keys() { @pipes[name].read_replies(name, edit events) }

    // This comes after the reading, so no reply is returned without the deaths that came before it.
    for name in @living.keys() {
      if Machine.process(@living[name]) is :failed(:missing) {
        _ = @living.swap_remove(name)
        events.push(:died(name))
      }
    }

    while @children.next() is some(news) {
      :exited(name, result) = news else panic("a daemon's output isn't piped")
      _ = @pipes.swap_remove(name)
      _ = @living.swap_remove(name)
      events.push(:ended(name, describe(result.status)))
    }

    events
  }
}

fn Processes.start_options(self, name: Name) -> exec.Start {
  state = @state.full_path
  exec.Start {
    output: :inherit,
    error: :inherit,
    folder: @folder,
    env: [
      exec.Variable { name: "SWITCHOVER_NAME", value: name },
      exec.Variable { name: "SWITCHOVER_CURRENT", value: "{state}/current" },
      exec.Variable { name: "SWITCHOVER_STAGED", value: "{state}/settings" },
      exec.Variable { name: "SWITCHOVER_REQUEST", value: "{state}/daemons/{name}/request" },
      exec.Variable { name: "SWITCHOVER_REPLIES", value: "{state}/daemons/{name}/replies" },
    ],
    // However this program ends, the daemon and all that it has started end too, and the lock is
    // held until they have.
    group: :tree(0s),
    parent_death_signal: :term,
    ends_group: :after(@grace),
    extra_fds: [@lock.id()],
  }
}

fn wait_for_bytes(pipes: [exec.Awaited]) {
  if pipes.is_empty() {
    _ = tasks.sleep(forever)
    return
  }

  match Exec.wait_for_any(pipes) {
    :ready(_) | :timed_out | :canceled => {}
    :unknown | :malformed => _ = tasks.sleep(10ms)
  }
}

// Reads just once, so that a daemon that never stops writing can't hold up the supervisor.
fn Pipe.read_replies(edit self, name: Name, edit events: List<Event>) {
  var bytes = List<u8>()
  bytes.reserve(max_read_bytes)
  _ = Net.read_some(@connection, edit bytes, max_read_bytes)

  var unreadable = 0
  for heard in @listener.hear(bytes) {
    match heard {
      some(reply) => events.push(:replied(name, reply))
      none => unreadable += 1
    }
  }

  if unreadable > 0 {
    Log.line("{name}: lines ignored for not being replies: {unreadable}")
  }
}

fn describe(status: exec.ExitStatus) -> Text {
  match status {
    :exited(code) => "it exited with code {code}"
    :killed(signal) => "it was killed by signal {signal}"
    :not_runnable => "its command isn't a program"
    :failed(reason) => "it couldn't be started: {reason}"
    :needs_terminal => "it tried to use the terminal"
    :canceled | :timed_out | :too_large => "it was stopped"
  }
}

import cli
import error
import io
import sockets
import tasks
import unix
import ./answers
import ./calls { Call }
import ./client
import ./control
import ./daemons
import ./desk
import ./home
import ./journal
import ./logbook { Backlog, Logbook }
import ./pretend
import ./restarts
import ./revert
import ./roster
import ./sets { Name }
import ./store
import ./supervisor
import ./switch
import ./trial { Seconds }

// Moves a brewery's daemons to new settings together, or not at all.
data Options {
  brewery: cli.File?,  // the folder that has brewery.json, if it isn't this one
  command: Command,
}

Options is cli.Cli { brewery as "-b --brewery FOLDER", command as "COMMAND" }

type Command =
  | serve  // run the supervisor and its daemons
  | apply(folder: cli.File, Apply)  // switch to the settings in a folder
  | keep(attempt: Int)  // commit the attempt that's on trial
  | undo(attempt: Int)  // roll back the attempt that's on trial
  | revert(attempt: Int)  // switch to the settings that an earlier attempt committed
  | restart(name: Text)  // restart a daemon; a switch or trial that affects it rolls back
  | status  // show the settings in force, and each daemon's state
  | history(History)  // list the latest attempts
  | install(folder: cli.File)  // put settings in force while the supervisor is stopped
  | pretend(files: List<Name>)  // be a stand-in daemon that reads these settings files

data Apply {
  trial: Seconds?,  // run on them for this long before they're committed
}

Apply is cli.Cli { trial as "--trial SECONDS" }

data History {
  last: Size = 20,  // how many attempts to list
}

History is cli.Cli { last as "-n --last" }

// There's no way to hand in settings, end a trial, restart a daemon or see the daemons' states that
// doesn't check the caller.
claim never uses desk.submit except [answers.decide]
claim never uses desk.Desk.rule except [answers.decide]
claim never uses restarts.Restarts.hand_in except [answers.decide]
claim never uses roster.Board.read except [answers.decide]
claim never uses answers.decide except [control.serve_caller]

// Nothing writes the journal or turns the link but the functions whose claims say how.
claim never uses journal.save except [store.recover, store.install, switch.apply]
claim never uses store.activate except [store.recover, store.install, switch.apply]

// Nothing else asks the daemons, or reads an entry that may not be durable yet.
claim never uses daemons.Daemons.send except [switch.apply]
claim never uses journal.load except [journal.latest, store.install, switch.apply, revert.run]

// Nothing starts a daemon, or takes or answers a call for a restart, but by the roster's rules.
claim never uses daemons.Daemons.start except [roster.Roster.update, roster.Roster.restart]
claim never uses restarts.Restarts.take_arrivals except [roster.Roster.update]
claim never uses restarts.Restarts.answer except [roster.Roster.update]

// Exit codes
const declined: u8 = 1
const failed: u8 = 2
const unanswered: u8 = 3

// Nothing that the supervisor says waits for the log's reader, not even why it has failed.
fn serve(brewery_folder: Path) -> u8 {
  log = Logbook.open() else return supervise(brewery_folder)
  with Log, Backlog = take log {
    tasks.cancel_when(
      () => supervise(brewery_folder) catch e { io.report(failed, "switchover: {e}") },
      logbook.keep_up,
    )
  }
}

fn supervise(brewery_folder: Path) -> u8 {
  home.check_modes(brewery_folder)
  opened = home.open(brewery_folder)
  grace = opened.brewery.deadlines.stop + 15s
  _ = sockets.until_signal([:term, :int, :hup], grace, () => supervisor.run(opened))
  0
}

fn install(brewery_folder: Path, folder: Path) -> u8 {
  files = sets.read_folder(folder)
  opened = home.open(brewery_folder)
  opened.check_complete(files)
  entry = store.install(opened.state, files, Process.user())
  print_report("attempt {entry.attempt}: installed\n", 0)
}

// The code tells what happened to the settings, even if the report can't be printed.
fn print_report(text: Str, exit_code: u8) -> u8 {
  io.write_stdout(text) catch e {
    return io.report(exit_code, "switchover: the report was lost: {e}")
  }

  exit_code
}

fn ask(brewery_folder: Path, call: Call) -> u8 {
  answer = client.call(brewery_folder, call) catch client.Unanswered {} {
    record = if call is :restart(_) { "log" } else { "history" }
    return io.report(
      unanswered,
      "switchover: the supervisor didn't answer, so see its {record} for what happened",
    )
  }

  print_report(answer.text, if answer.is_success { 0 } else { declined })
}

fn run(options: Options) -> u8 {
  // Apply calls the supervisor, with the set in the folder that was named.
  claim if succeeds and options.command is :apply(_, _) { client.call called }
  claim before client.call(_, call) {
    if options.command is :apply(folder, how) {
      any sets.read_folder(from) returned files {
        from == folder.path() and match how.trial {
          none => identical(call, :apply(files))
          some(seconds) => identical(call, :try_out(files, seconds))
        }
      }
    }
  }

  // Keep, undo, revert and restart each make their own call, with the number or name that was
  // given.
  claim before client.call(_, call) {
    match options.command {
      :keep(attempt) => call == :keep(attempt)
      :undo(attempt) => call == :undo(attempt)
      :revert(attempt) => call == :revert(attempt)
      :restart(name) => call == :restart(name)
      else => true
    }
  }

  brewery_folder = options.brewery?.path() else "."
  match options.command {
    :serve => serve(brewery_folder)
    :apply(folder, how) => {
      files = sets.read_folder(folder.path())
      call: Call = if how.trial is some(seconds) { :try_out(files, seconds) } else { :apply(files) }
      ask(brewery_folder, call)
    }
    :keep(attempt) => ask(brewery_folder, :keep(attempt))
    :undo(attempt) => ask(brewery_folder, :undo(attempt))
    :revert(attempt) => ask(brewery_folder, :revert(attempt))
    :restart(name) => ask(brewery_folder, :restart(name))
    :status => ask(brewery_folder, :status)
    :history(history) => ask(brewery_folder, :history(history.last))
    :install(folder) => install(brewery_folder, folder.path())
    :pretend(files) => {
      pretend.run(files)
      0
    }
  }
}

fn main() -> u8 {
  // The exit code is the supervisor's answer, or else says whether the call was sent.
  claim every client.call(_, _) returned answer {
    result == if answer.is_success { 0 } else { 1 }
  }

  claim if client.call failed client.Unanswered {} { result == 3 }
  claim if client.call failed error.Error { .. } { result == 2 }

  // Nothing that goes wrong after an install's commit is reported as its failure.
  claim if store.install returned _ { result == 0 }
  claim if store.install failed _ { result == 2 }

  options = cli.read<Options>("switchover") catch e { return cli.report(e) }
  run(options) catch e { io.report(failed, "switchover: {e}") }
}

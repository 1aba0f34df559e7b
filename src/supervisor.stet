// Runs the daemons and the control socket until it's told to stop.
import error
import system
import tasks
import ./control
import ./daemons { Daemons }
import ./damage { Damage }
import ./desk { Desk, Job, Tray }
import ./home { Home }
import ./processes { Processes }
import ./report
import ./restarts { Restarts, Slips }
import ./revert
import ./roster { Roster }
import ./state_folder { StateFolder }
import ./store { Position }
import ./switch { Verdict }

pub fn run(home: Home) {
  // The daemons start from what was recovered, and only if it has every file that they read.
  claim before work(_, position, roster) {
    (last store.recover(_) returned recovered and identical(recovered, position))
      and roster.brewery == home.brewery
      and every daemon in home.brewery.daemons {
        every name in daemon.files { position.files.has(name) }
      }
  }

  // Callers are checked against the staff in brewery.json.
  claim before control.serve_caller(_, _, staff) { staff == home.brewery.staff }

  position = store.recover(home.state) catch Damage(found) {
    fail error.other("{found}, so run `switchover install FOLDER`")
  }

  in_force = position.in_force
    else fail error.other("there are no settings yet, so run `switchover install FOLDER` first")
  home.check_complete(position.files)
  listener = control.listen(home.folder)
  Log.line("starting on the settings of attempt {in_force}")

  var processes = Processes.new(home)
  with Desk = Tray.new(), Restarts = Slips.new(home.brewery) {
    tasks.cancel_when(
      () => keep_running(home, position, edit processes),
      () => control.serve(listener, home.state, home.brewery.staff),
    )
  }
}

// A signal and a failure both end here, perhaps in the middle of a switch. So no daemon is left
// running. After a signal, the files are also put back as the next start would put them.
fn keep_running(home: Home, take position: Position, edit processes: Processes) {
  // However the work ends, the daemons are stopped, and that's done before the files are touched.
  claim Processes.stop_all called
  claim before store.recover(_) { Processes.stop_all returned _ }

  var failure: Text? = none
  with Daemons = edit processes {
    work(home.state, position, Roster.new(home.brewery)) catch e {
      if not tasks.is_canceled() { failure = "{e}" }
    }
  }

  processes.stop_all()
  if failure is some(reason) {
    fail error.other("every daemon has been stopped: {system.unquoted_line(reason)}")
  }

  _ = tasks.uncanceled(5s, () => store.recover(home.state)) catch Damage(found) {
    Log.line("{found}")
  }
}

fn work(state: StateFolder, take position: Position, take roster: Roster) {
  // Each switch starts from where recovery or the switch before it left off.
  claim before switch.apply(_, given, _, _, _, _) {
    (switch.apply never called and identical(given, position))
      or (last switch.apply(_, left, _, _, _, _) returned _ and identical(given, left))
  }

  // It switches to the set that was handed in or named, and answers with what came of that.
  claim before switch.apply(_, _, _, files, user, kind) {
    last Desk.take_job() returned some(job) and job.user == user and match job.order {
      :apply(given) => identical(given, files) and kind == :plain
      :try_out(given, seconds) => identical(given, files) and kind == :trial(seconds)
      :revert(number) => kind is :revert(to) and to == number
      else => false
    }
  }

  claim before Desk.answer(verdict) {
    last run_job(_, _, _, _) returned verdict
      and after Desk.take_job() returned some(_) { run_job called }
  }

  loop {
    _ = roster.update([])
    if Desk.take_job() is some(job) {
      verdict = run_job(state, edit position, edit roster, job)
      Log.line(system.unquoted_line("user {job.user}: {report.headline(verdict)}"))
      Desk.answer(verdict)
    }

    tasks.cancel_when(() => roster.wait([]), desk.wait_for_job)
  }
}

// This is the one place where a call is taken apart, into a set and the kind of attempt to make.
fn run_job(state: StateFolder, edit position: Position, edit roster: Roster, job: Job) -> Verdict {
  claim if succeeds {
    if job.order is :revert(number) {
      last revert.run(_, _, _, to, _) returned result and to == number
    } else {
      last switch.apply(_, _, _, _, _, _) returned result
    }
  }

  match job.order {
    :apply(files) => switch.apply(state, edit position, edit roster, files, job.user, :plain)
    :try_out(files, seconds) => {
      switch.apply(state, edit position, edit roster, files, job.user, :trial(seconds))
    }
    :revert(to) => revert.run(state, edit position, edit roster, to, job.user)
    else => panic("no other call is an Order")
  }
}

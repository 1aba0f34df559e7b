// Runs the daemons and the control socket until it's told to stop.
import error
import tasks
import ./control
import ./daemons { Daemons }
import ./home { Home }
import ./processes { Processes }
import ./roster { Interrupted, Roster }
import ./store

pub fn run(home: Home) {
  position = store.recover(home.state)
  in_force = position.in_force
    else fail error.other("there are no settings yet, so run `switchover install FOLDER` first")
  home.check_complete(position.files)
  listener = control.listen(home.folder)
  Log.line("starting on the settings of attempt {in_force}")

  var roster = Roster.new(home.brewery), processes = Processes.new(home)
  tasks.cancel_when(
    () => {
      with Daemons = edit processes {
        keep_running(edit roster) catch Interrupted {} {}
      }
    },
    () => control.serve(listener, home.state, home.brewery.staff),
  )
  processes.stop_all()
}

fn keep_running(edit roster: Roster) {
  loop {
    _ = roster.update([])
    roster.wait([])
  }
}

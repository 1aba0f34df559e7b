// These tests run the real main on a simulated machine.
import file_details
import io
import sim
import server/scenarios {
  CommandResult, HostProcess, becomes_true, main_host, read_file, run_command, start_command,
  write_file,
}
import tasks
import ./helpers { max_changes }

const declared = `{"daemons": [{"name": "chiller", "command": ["d"], "files": ["chiller.conf"]}]}`

// It has two whole sets, which differ in both of their files, and one that lacks the chiller's.
fn in_brewery(scene: fn()) {
  files = [
    ("brewery.json", declared),
    ("ale/chiller.conf", "ale"),
    ("ale/fermenter.conf", "ale"),
    ("lager/chiller.conf", "lager"),
    ("lager/fermenter.conf", "lager"),
    ("partial/other.conf", ""),
  ]

  scenarios.run(
    main,
    autostart: false,
    files: files.map(((name, text)) => (name, text.bytes)),
    scene,
  )
}

// Ale is attempt 1. The simulated machine has no named pipes, so from here on the brewery has no
// daemons. The scripts in test/ have real ones.
fn with_ale_installed(scene: fn()) {
  in_brewery(() => {
    write_file("brewery.json", `{"daemons": []}`)
    expect run_command("install ale").exit_code == 0
    scene()
  })
}

fn start_supervisor() -> HostProcess {
  supervisor = start_command("serve")
  expect becomes_true(5s, () => run_command("status").exit_code == 0)
  supervisor
}

fn with_supervisor(scene: fn()) {
  with_ale_installed(() => {
    supervisor = start_supervisor()
    scene()
    supervisor.signal(:term)
    expect supervisor.wait_for_exit(5s) == 0
  })
}

// Uses the machine's files as another program would.
fn meanwhile<R: Owned, E: Shown>(work: fn() -> R fails E) -> R {
  main_host().run_function(() => work() catch e { panic("{e}") })
}

fn write_beer(folder: Str, beer: Str) {
  for name in ["chiller.conf", "fermenter.conf"] { write_file("{folder}/{name}", beer) }
}

// Returns the beer that both files are for, as daemons would read them. `read_file` doesn't follow
// a link.
fn linked_beer() -> Text {
  chiller = meanwhile(() => io.read_text("state/current/chiller.conf"))
  expect meanwhile(() => io.read_text("state/current/fermenter.conf")) == chiller
  chiller
}

fn report_of(headline: Str, changed: Str = "chiller.conf, fermenter.conf") -> Text {
  "{headline}\n  changed: {changed}\n  affected: none\n"
}

// install

test "install puts a set in force" with scenarios {
  in_brewery(() => {
    expect run_command("install ale") == CommandResult { stdout: "attempt 1: installed\n" }
    expect read_file("state/settings/1/chiller.conf") == "ale"
  })
}

test "install refuses a set that lacks a daemon's file" with scenarios {
  in_brewery(() => {
    stderr = "switchover: the settings have no chiller.conf, which a daemon reads\n"
    expect run_command("install partial") == CommandResult { exit_code: 2, stderr }
  })
}

test "a mistake in brewery.json is reported" with scenarios {
  in_brewery(() => {
    write_file("brewery.json", `{}`)
    result = run_command("install ale")
    expect result.exit_code == 2 and result.stderr.contains("brewery.json")
  })
}

test "install repairs a latest entry that was cut short, and history shows it" with scenarios {
  with_ale_installed(() => {
    write_file("state/journal/1.json", "\{")
    expect run_command("install ale") == CommandResult { stdout: "attempt 2: installed\n" }
    _supervisor = start_supervisor()
    history = run_command("history")
    expect history.exit_code == 0
    expect history.stdout.lines()[1].words().list() == ["1", "-", "-", "-", "-", "damaged"]
    expect history.stdout.lines()[2].ends_with("chiller.conf, fermenter.conf  none      committed")
  })
}

test "an install that can't make its link is reported as installed, since serve will use it"
    with scenarios {
  with_ale_installed(() => {
    main_host().edit_disk(disk => { disk.supports_links = false })
    result = run_command("install lager")
    main_host().edit_disk(disk => { disk.supports_links = true })
    _supervisor = start_supervisor()
    expect linked_beer() == "lager"
    expect result.exit_code == 0 and result.stdout == "attempt 2: installed\n"
    expect result.stderr.contains("state/next")
  })
}

test "an install exits with 0 even if its report is lost" with scenarios {
  with_ale_installed(() => {
    caller = start_command("install lager")
    caller.close_output()
    expect caller.wait_for_exit(1m) == 0 and caller.stderr().contains("the report was lost")
    expect linked_beer() == "lager"
  })
}

test "whichever call to the disk fails, once or from then on, install says what serve will use"
    with scenarios {
  set_time_limit(120s)
  with_ale_installed(() => {
    (call, keeps_failing, is_power_cut) = (each(0..=200), each(false, true), each(false, true))
    later = List.filled(if keeps_failing { 1000 } else { 0 }, 0)
    main_host().edit_disk(disk => { disk.failing_calls = [call] + later })
    result = run_command("install lager")
    main_host().edit_disk(disk => { disk.failing_calls = [] })
    could_be_committed = read_file("state/journal/2.json") is not none
    if is_power_cut { scenarios.power_loss() }

    _supervisor = start_supervisor()
    beer = linked_beer()
    expect run_command("history").stdout.count("committed") == if beer == "lager" { 2 } else { 1 }
    if result.exit_code == 0 {
      expect result.stdout == "attempt 2: installed\n" and beer == "lager"
    } else {
      expect result.exit_code == 2 and result.stdout == ""
      expect if result.stderr.contains("may be in force") {
        could_be_committed and result.stderr.contains("state/journal")
      } else {
        beer == "ale"
      }
    }

    // So no call was left out.
    if call == 200 {
      expect result == CommandResult { stdout: "attempt 2: installed\n" }
    }
  })
}

// serve, status and history

test "the supervisor answers on its socket" with scenarios {
  with_supervisor(() => {
    expect run_command("status") == CommandResult { stdout: "in force: attempt 1\n" }
    expect run_command("history").stdout
      .contains("chiller.conf, fermenter.conf  none      committed")
    expect run_command("history -n 0").stdout.lines().size == 1
  })
}

test "serve needs settings, and status needs a supervisor" with scenarios {
  in_brewery(() => {
    serve = run_command("serve")
    expect serve.exit_code == 2 and serve.stderr.contains("there are no settings yet")
    status = run_command("status")
    expect status.exit_code == 2 and status.stderr.contains("can't reach the supervisor")
  })
}

test "serve refuses settings that lack the file of a daemon that was declared since"
    with scenarios {
  with_ale_installed(() => {
    write_file("brewery.json", declared.replace("chiller.conf", "taps.conf"))
    stderr = "switchover: the settings have no taps.conf, which a daemon reads\n"
    expect run_command("serve") == CommandResult { exit_code: 2, stderr }
  })
}

test "serve refuses a set in force whose file was cut short" with scenarios {
  with_ale_installed(() => {
    expect run_command("install lager").exit_code == 0
    write_file("state/settings/2/chiller.conf", "lage")
    supervisor = start_command("serve")
    expect supervisor.wait_for_exit(5s) == 2
    expect supervisor.stderr().contains("settings/2/chiller.conf")
    expect supervisor.stderr().contains("switchover install")
  })
}

// Every mix of rights for the group and for others is tried, as is the sticky bit.
test "serve starts just when nobody else can write brewery.json or state" with scenarios {
  with_ale_installed(() => {
    is_state = each(false, true)
    path: Path = if is_state { "state" } else { "brewery.json" }
    sticky = each(0, 0o1000)
    for group in 0..8 {
      for others in 0..8 {
        meanwhile(() => file_details.chmod(path, sticky + 0o700 + 8 * group + others))
        supervisor = start_command("serve")
        if [group, others].any(rights => rights is 2 | 3 | 6 | 7) {
          expect supervisor.wait_for_exit(5s) == 2 and supervisor.stderr().contains(path.display())
        } else {
          expect becomes_true(5s, () => run_command("status").exit_code == 0)
          supervisor.signal(:term)
          expect supervisor.wait_for_exit(5s) == 0
        }
      }
    }
  })
}

test "serve says that it's waiting for an earlier supervisor's daemons" with scenarios {
  with_ale_installed(() => {
    lock = meanwhile(() => io.lock("state/daemons.lock"))
    supervisor = start_command("serve")
    expect becomes_true(1s, () => supervisor.stderr().contains("waiting for an earlier supervisor"))
    expect run_command("status").exit_code == 2
    _ = take lock
    expect becomes_true(5s, () => run_command("status").exit_code == 0)
  })
}

test "serve and install work after a daemon has left a folder among its settings" with scenarios {
  with_ale_installed(() => {
    write_file("state/settings/1/__pycache__/recipe.pyc", "")
    if each(true, false) { expect run_command("install ale").exit_code == 0 }
    _supervisor = start_supervisor()
    expect run_command("apply ale").stdout.starts_with("nothing to do")
  })
}

// This is an entry as it was saved before there were checksums. `stet test --thorough` also tries
// damaged copies of it.
const saved_entry = `{"attempt":3,"previous":2,"began":"2027-01-06T06:44:53.421166Z","user":1000,`
  + `"changed":["chiller.conf"],"affected":["chiller"],"outcome":{"rolled_back":[{"objection":`
  + `["commit",{"daemon":"chiller","trouble":{"refused":"too cold"}}]},["chiller"]]}}`

test "a journal that was saved earlier is recovered from, and shown" with scenarios {
  with_ale_installed(() => {
    expect run_command("install ale").exit_code == 0
    write_file("state/journal/3.json", saved_entry)
    _supervisor = start_supervisor()
    expect run_command("status").stdout == "in force: attempt 2\n"
    expect run_command("history -n 1").stdout.lines()[1]
      == "3        2027-01-06T06:44:53.421Z  1000  chiller.conf  chiller   "
        + "rolled back: chiller refused to commit (too cold); restarted chiller"
  })
}

test "SIGTERM, SIGINT and SIGHUP each stop the supervisor in good order" with scenarios {
  with_ale_installed(() => {
    supervisor = start_supervisor()
    supervisor.signal(each(unix.SignalKind.term, :int, :hup))
    expect supervisor.wait_for_exit(5s) == 0
  })
}

// apply

test "apply hands a set to the supervisor, and says what came of it" with scenarios {
  with_supervisor(() => {
    expect run_command("apply ale")
      == CommandResult { stdout: "nothing to do: these settings are already in force\n" }

    stdout = report_of("attempt 2: committed", changed: "other.conf, chiller.conf, fermenter.conf")
    expect run_command("apply partial") == CommandResult { stdout }
    expect run_command("status").stdout == "in force: attempt 2\n"
    expect run_command("apply missing").exit_code == 2
  })
}

test "a switch that's committed exits with 0 even if its report is lost" with scenarios {
  with_supervisor(() => {
    caller = start_command("apply partial")
    caller.close_output()
    expect caller.wait_for_exit(1m) == 0 and caller.stderr().contains("the report was lost")
  })
}

test "whichever change to the disk fails, apply's exit code is true, and doubt ends the supervisor"
    with scenarios {
  with_ale_installed(() => {
    var supervisor = start_supervisor(), in_force = "ale", exit_codes = Set<Int>()
    for change in 0..max_changes {
      write_beer("new", "set {change}")
      main_host().edit_disk(disk => { disk.failing_changes = [change] })
      exit_code = run_command("apply new").exit_code
      main_host().edit_disk(disk => { disk.failing_changes = [] })
      exit_codes.add(exit_code)
      if exit_code == 3 {
        expect supervisor.wait_for_exit(5s) == 2
        expect supervisor.stderr().contains("every daemon has been stopped: attempt ")
        expect supervisor.stderr().contains("is in doubt, since the journal failed")
        supervisor = start_supervisor()
      }

      // The power stays on, so a commit that was in doubt is still there to be found.
      if exit_code != 1 { in_force = "set {change}" }
      expect linked_beer() == in_force
    }

    expect exit_codes == Set.of([0, 1, 3])
  })
}

// Trials

// Returns the `apply` that's waiting for the outcome.
fn start_trial(seconds: Int, attempt: Int = 2) -> HostProcess {
  write_beer("new", "set {attempt}")
  caller = start_command("apply --trial {seconds} new")
  notice = "attempt {attempt}: on trial for {seconds} s\n"
  expect becomes_true(500ms, () => caller.stdout() == notice)
  caller
}

test "a trial is announced and shown, keeps other switches out, and ends in a commit"
    with scenarios {
  with_supervisor(() => {
    seconds = each(3, 120)
    caller = start_trial(seconds)
    expect linked_beer() == "set 2"
    expect run_command("status").stdout
      == "in force: attempt 1\non trial: attempt 2, {seconds} s left\n"
    expect run_command("history").stdout.lines() is [_, first, second]
      and first.ends_with("  committed")
      and second.ends_with("  on trial")
    expect run_command(each("apply partial", "apply --trial 9 partial", "revert 1"))
      == CommandResult { exit_code: 1, stdout: "not attempted: another switch is under way\n" }

    expect caller.wait_for_exit(1s * seconds) == 0
    expect caller.stdout()
      == "attempt 2: on trial for {seconds} s\n{report_of("attempt 2: committed")}"
    expect run_command("status").stdout == "in force: attempt 2\n"
  })
}

test "a trial takes a whole number of seconds from 1 to 86400" with scenarios {
  with_supervisor(() => {
    expect run_command("apply --trial {each("0", "86401", "1.5", "-1", "3s")} partial").exit_code
      == 2
    expect run_command("history").stdout.lines().size == 2
  })
}

test "a set that's already in force has no trial, even just after another's" with scenarios {
  with_supervisor(() => {
    expect start_trial(1).wait_for_exit(2s) == 0
    expect run_command("apply --trial 60 new")
      == CommandResult { stdout: "nothing to do: these settings are already in force\n" }
  })
}

test "a trial that's committed exits with 0 even if nothing can be printed" with scenarios {
  with_supervisor(() => {
    caller = start_command("apply --trial 3 partial")
    caller.close_output()
    expect caller.wait_for_exit(1m) == 0 and caller.stderr().contains("the report was lost")
  })
}

fn not_on_trial(attempt: Int) -> CommandResult {
  CommandResult { exit_code: 1, stdout: "attempt {attempt} isn't on trial\n" }
}

test "a trial outlasts its caller, and can be kept only by its own number and only once"
    with scenarios {
  with_supervisor(() => {
    start_trial(86_400).signal(:kill)
    for other in [1, 3, 0, -2] {
      expect run_command("keep {other}") == not_on_trial(other)
      expect run_command("undo {other}") == not_on_trial(other)
    }

    expect run_command("keep 2") == CommandResult { stdout: report_of("attempt 2: committed") }
    expect run_command("{each("keep", "undo")} 2") == not_on_trial(2)
    expect run_command("apply partial").stdout.starts_with("attempt 3: committed")
  })
}

test "undo exits with 0 and its trial's apply with 1, and both print the report" with scenarios {
  with_supervisor(() => {
    caller = start_trial(60)
    stdout = report_of("attempt 2: rolled back: undone by user 0")
    expect run_command("undo 2") == CommandResult { stdout }
    expect caller.wait_for_exit(1s) == 1 and caller.stdout().ends_with(stdout)
    expect linked_beer() == "ale"
  })
}

test "a trial is abandoned if the supervisor is stopped or killed" with scenarios {
  with_ale_installed(() => {
    supervisor = start_supervisor()
    caller = start_trial(3)
    expect caller.wait_for_exit(500ms) is none
    supervisor.signal(each(unix.SignalKind.kill, :term))
    expect caller.wait_for_exit(1s) == 3
    expect run_command("keep 2").exit_code == 2

    _ = tasks.sleep(5s)
    _next = start_supervisor()
    expect linked_beer() == "ale"
    expect run_command("history").stdout
      .ends_with("rolled back: the supervisor stopped before it finished\n")
    expect run_command("keep 2") == not_on_trial(2)
  })
}

test "whichever change to the disk fails after keep, it and apply exit alike, and truly"
    with scenarios {
  with_ale_installed(() => {
    var supervisor = start_supervisor(), in_force = "ale", exit_codes = Set<Int>()
    for change in 0..12 {
      attempt = change + 2
      caller = start_trial(60, attempt)
      main_host().edit_disk(disk => { disk.failing_changes = [change] })
      kept = run_command("keep {attempt}")
      main_host().edit_disk(disk => { disk.failing_changes = [] })
      exit_codes.add(kept.exit_code)
      expect caller.wait_for_exit(5s) == kept.exit_code and caller.stdout().ends_with(kept.stdout)
      if kept.exit_code == 3 {
        expect supervisor.wait_for_exit(5s) == 2
        supervisor = start_supervisor()
      }

      if kept.exit_code != 1 { in_force = "set {attempt}" }
      expect linked_beer() == in_force
    }

    expect exit_codes == Set.of([0, 1, 3])
  })
}

// revert and restart

test "revert is a new attempt, which history still shows after a restart" with scenarios {
  with_ale_installed(() => {
    supervisor = start_supervisor()
    expect run_command("apply lager").exit_code == 0
    expect run_command("revert 1")
      == CommandResult { stdout: report_of("attempt 3: revert to 1 committed") }
    expect run_command("revert {each(1, 3)}")
      == CommandResult { stdout: "nothing to do: these settings are already in force\n" }
    for other in [4, 9, 0, -1] {
      stdout = "not attempted: attempt {other} wasn't committed\n"
      expect run_command("revert {other}") == CommandResult { exit_code: 1, stdout }
    }

    supervisor.signal(:kill)
    _next = start_supervisor()
    expect run_command("status").stdout == "in force: attempt 3\n" and linked_beer() == "ale"
    expect run_command("history").stdout.ends_with("  revert to 1 committed\n")
  })
}

test "revert declines an entry from before there were checksums" with scenarios {
  with_supervisor(() => {
    expect run_command("apply partial").exit_code == 0
    write_file(
      "state/journal/1.json",
      `{"attempt":1,"began":"2027-01-06T06:44:53.421166Z","user":0,"changed":["chiller.conf"],`
        + `"affected":[],"outcome":"committed"}`,
    )
    stdout = "not attempted: attempt 1 is from before there were checksums\n"
    expect run_command("revert 1") == CommandResult { exit_code: 1, stdout }
  })
}

test "restart declines an unknown name" with scenarios {
  with_supervisor(() => {
    stdout = "not restarted: there's no daemon called boiler\n"
    expect run_command("restart boiler") == CommandResult { exit_code: 1, stdout }
  })
}

// A set's folder that's replaced while it's read

fn link(at: Str, to: Str) {
  top = io.Folder.open_to_edit(".")
  top.remove(at, durable: false)
  file_details.make_symlink_below(top, at, to)
}

test "a link that's turned while apply reads its first file doesn't give a mixture" with scenarios {
  with_ale_installed(() => {
    _supervisor = start_supervisor()
    meanwhile(() => link("next", "lager"))
    expect main_host().edit_disk(disk => disk.stall("lager/chiller.conf"))
    caller = start_command("apply next")
    expect caller.wait_for_exit(1s) is none
    meanwhile(() => link("next", "ale"))
    _ = main_host().edit_disk(disk => disk.stall(none))
    expect caller.wait_for_exit(5s) == 0
    expect linked_beer() == "lager"
  })
}

// The files may be links, as they are where a tool has laid out the set.
fn write_linked_beer(beer: Str) {
  write_beer("{beer}/.{beer}", beer)
  meanwhile(
    () => for name in ["chiller.conf", "fermenter.conf"] { link("{beer}/{name}", ".{beer}/{name}") }
  )
}

type Replacement = turn_link | swap_folders | move_away

fn replace_next(how: Replacement) {
  match how {
    :turn_link => link("next", "ale")
    :swap_folders => _ = io.swap("next", "ale", durable: false)
    :move_away => io.rename("next", "away", durable: false)
  }
}

test "whenever its folder is replaced, a set is taken whole or not at all" with scenarios {
  set_time_limit(120s)
  with_ale_installed(() => {
    (command, how, operation) = (each("apply", "install"), each(Replacement.all), each(1..=40))
    if each(false, true) {
      for beer in ["ale", "lager"] { write_linked_beer(beer) }
    }

    meanwhile(() => if how is :turn_link {
      link("next", "lager")
    } else {
      io.rename("lager", "next")
    })

    _supervisor: HostProcess? = if command == "apply" { start_supervisor() } else { none }
    (result, _) = sim.pause_at_file_operation(
      operation,
      1m,
      () => run_command("{command} next"),
      _ => meanwhile(() => replace_next(how)),
    )

    beer = linked_beer()
    if result.exit_code != 0 {
      expect result.exit_code == 2 and result.stderr.starts_with("switchover: ")
      expect beer == "ale" and read_file("state/journal/2.json") is none
    }

    // By now the set has been read, so no operation was left out.
    if operation == 40 { expect beer == "lager" }
  })
}

// A state/ that's moved or emptied

type Upheaval =
  | move_brewery
  | move_state
  | replace_state
  | move_journal
  | empty_journal
  | empty_state

// Returns what has been moved, and where to.
fn cause(upheaval: Upheaval) -> (Path, Path)? {
  (from, to): (Path, Path) = match upheaval {
    :move_brewery => ("old", "away")
    :move_state | :replace_state => ("old/state", "old/away")
    :move_journal => ("old/state/journal", "old/away")
    :empty_journal | :empty_state => {
      folder: Path = if upheaval is :empty_state { "old/state" } else { "old/state/journal" }
      for name in io.list_names(folder) { io.remove_tree("{folder}/{name}", durable: false) }
      return none
    }
  }

  io.rename(from, to, durable: false)
  if upheaval is :replace_state { io.make_folders(from) }
  (from, to)
}

fn serve_old() -> HostProcess {
  supervisor = start_command("-b /here/old serve")
  expect becomes_true(5s, () => run_command("-b /here/old status").exit_code == 0)
  supervisor
}

test "whenever state/ is moved or emptied, nothing is made in its place and the report is true"
    with scenarios {
  set_time_limit(120s)
  in_brewery(() => {
    write_file("old/brewery.json", `{"daemons": []}`)
    expect run_command("-b old install ale").exit_code == 0
    supervisor = serve_old()
    (upheaval, operation) = (each(Upheaval.all), each(1..=120))
    (result, moved) = sim.pause_at_file_operation(
      operation,
      1m,
      () => run_command("-b /here/old apply lager"),
      _ => meanwhile(() => cause(upheaval)),
    )

    if operation == 120 { expect moved is none }  // So no operation was left out.
    supervisor.signal(:term)
    expect supervisor.wait_for_exit(1m) is not none
    if moved is some(some((from, to))) {
      meanwhile(() => {
        if upheaval is :replace_state { io.remove(from) }
        expect not io.exists(from)
        io.rename(to, from)
      })
    }

    // What has been deleted can't survive, but nothing else may come into force.
    next = start_command("-b /here/old serve")
    if next.wait_for_exit(5s) is not none {
      expect upheaval is :empty_journal | :empty_state
      return
    }

    expect run_command("-b /here/old status").stdout
      == "in force: attempt {if result.exit_code == 0 { 2 } else { 1 }}\n"
  })
}

test "a trial whose journal has been emptied is rolled back, even if it's kept" with scenarios {
  with_supervisor(() => {
    caller = start_trial(60)
    meanwhile(
      () => for name in io.list_names("state/journal") { io.remove("state/journal/{name}") }
    )
    outcome = "rolled back: the disk failed: state/ has been moved or emptied"
    expect run_command("keep 2")
      == CommandResult { exit_code: 1, stdout: report_of("attempt 2: {outcome}") }
    expect caller.wait_for_exit(1s) == 1 and linked_beer() == "ale"
  })
}

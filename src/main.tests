// These tests run the real main on a simulated machine.
import server/scenarios {
  CommandResult, becomes_true, read_file, run_command, start_command, write_file,
}

const declared = `{"daemons": [{"name": "chiller", "command": ["d"], "files": ["chiller.conf"]}]}`

fn in_brewery(scene: fn()) {
  files = [("brewery.json", declared), ("new/chiller.conf", "4"), ("partial/other.conf", "")]
  scenarios.run(
    main,
    autostart: false,
    files: files.map(((name, text)) => (name, text.bytes)),
    scene,
  )
}

test "install puts a set in force" with scenarios {
  in_brewery(() => {
    expect run_command("install new") == CommandResult { stdout: "attempt 1: installed\n" }
    expect read_file("state/settings/1/chiller.conf") == "4"
  })
}

test "install refuses a set that lacks a daemon's file" with scenarios {
  in_brewery(() => {
    stderr = "switchover: the settings have no chiller.conf, which a daemon reads\n"
    expect run_command("install partial") == CommandResult { exit_code: 2, stderr }
  })
}

test "a mistake in brewery.json is reported" with scenarios {
  in_brewery(() => {
    write_file("brewery.json", `{}`)
    result = run_command("install new")
    expect result.exit_code == 2 and result.stderr.contains("brewery.json")
  })
}

// The simulated machine has no named pipes, so this brewery has no daemons. The scripts in test/
// have real ones.
fn with_supervisor(scene: fn()) {
  in_brewery(() => {
    write_file("brewery.json", `{"daemons": []}`)
    expect run_command("install new").exit_code == 0
    supervisor = start_command("serve")
    expect becomes_true(5s, () => run_command("status").exit_code == 0)
    scene()
    supervisor.signal(:term)
    expect supervisor.wait_for_exit(5s) == 0
  })
}

test "the supervisor answers on its socket" with scenarios {
  with_supervisor(() => {
    expect run_command("status") == CommandResult { stdout: "in force: attempt 1\n" }
    expect run_command("history").stdout.contains("chiller.conf  none      committed")
    expect run_command("history -n 0").stdout.lines().size == 1
  })
}

test "serve needs settings, and status needs a supervisor" with scenarios {
  in_brewery(() => {
    serve = run_command("serve")
    expect serve.exit_code == 2 and serve.stderr.contains("there are no settings yet")
    status = run_command("status")
    expect status.exit_code == 2 and status.stderr.contains("can't reach the supervisor")
  })
}

test "apply hands a set to the supervisor, and says what came of it" with scenarios {
  with_supervisor(() => {
    expect run_command("apply new")
      == CommandResult { stdout: "nothing to do: these settings are already in force\n" }

    stdout = "attempt 2: committed\n  changed: other.conf, chiller.conf\n  affected: none\n"
    expect run_command("apply partial") == CommandResult { stdout }
    expect run_command("status").stdout == "in force: attempt 2\n"
    expect run_command("apply missing").exit_code == 2
  })
}

test "a switch that's committed exits with 0 even if its report is lost" with scenarios {
  with_supervisor(() => {
    caller = start_command("apply partial")
    caller.close_output()
    expect caller.wait_for_exit(1m) == 0 and caller.stderr().contains("the report was lost")
  })
}

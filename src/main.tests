// These tests run the real main on a simulated machine.
import server/scenarios { CommandResult, read_file, run_command, write_file }

const declared = `{"daemons": [{"name": "chiller", "command": ["d"], "files": ["chiller.conf"]}]}`

fn in_brewery(scene: fn()) {
  files = [("brewery.json", declared), ("new/chiller.conf", "4"), ("partial/other.conf", "")]
  scenarios.run(
    main,
    autostart: false,
    files: files.map(((name, text)) => (name, text.bytes)),
    scene,
  )
}

test "install puts a set in force" with scenarios {
  in_brewery(() => {
    expect run_command("install new") == CommandResult { stdout: "attempt 1: installed\n" }
    expect read_file("state/settings/1/chiller.conf") == "4"
  })
}

test "install refuses a set that lacks a daemon's file" with scenarios {
  in_brewery(() => {
    stderr = "switchover: the settings have no chiller.conf, which a daemon reads\n"
    expect run_command("install partial") == CommandResult { exit_code: 2, stderr }
  })
}

test "a mistake in brewery.json is reported" with scenarios {
  in_brewery(() => {
    write_file("brewery.json", `{}`)
    result = run_command("install new")
    expect result.exit_code == 2 and result.stderr.contains("brewery.json")
  })
}

import exec { FakeExec, Scripts }
import fake_net
import sockets { Credentials }
import system { Disks, FakeDisk, FakeLog }
import unix
import ./client
import ./home
import ./journal
import ./helpers { settings_with }

with fake_net

with Fs, Disk, Disks, FileInfo, FileControl = FakeDisk.new(),
  Exec, Scripts = FakeExec.new(),
  Process = unix.FakeProcess.new(),
  Log = FakeLog.new()

// Runs a supervisor, and returns what it says to a user who hands in new settings.
fn apply_as(user: u32) -> Text {
  Fs.write_file("brewery.json", `{"staff": [1000, 1002], "daemons": []}`)
  opened = home.open(".")
  _ = store.install(opened.state, settings_with("old"), 0)
  Sockets.peer_credentials.answer_next(:known(Credentials { process: 9, user, group: 9 }))
  tasks.cancel_when(
    () => {
      _ = tasks.sleep(1s)
      client.call(".", :apply(settings_with("new"))).text catch e { "{e}" }
    },
    () => run(opened) catch e { panic("the supervisor failed: {e}") },
  )
}

test "each of the staff in brewery.json can switch, and the journal says who did" {
  user: u32 = each(1000, 1002)
  expect apply_as(user).starts_with("attempt 2: committed")
  expect journal.load("state", 2).user == user
}

test "a user who isn't in brewery.json changes nothing" {
  expect apply_as(1001) == "user 1001 isn't on the staff list"
  expect journal.latest("state", 9).size == 1
}

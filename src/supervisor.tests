import exec { FakeExec, Scripts }
import fake_net
import sim
import sockets { Credentials }
import system { Disks, FakeDisk, FakeLog, FakeStdout }
import unix
import ./calls { Answer, Call }
import ./client
import ./home
import ./journal
import ./helpers { settings_with, state_here }

with fake_net

with Fs, Disk, Disks, FileInfo, FileControl = FakeDisk.new(),
  Exec, Scripts = FakeExec.new(),
  Process = unix.FakeProcess.new(),
  Stdout = FakeStdout.new(),
  Log = FakeLog.new()

fn with_supervisor<R>(scene: fn() -> R) -> R {
  Fs.write_file("brewery.json", `{"staff": [1000, 1002], "daemons": []}`)
  opened = home.open(".")
  _ = store.install(opened.state, settings_with("old"), 0)
  tasks.cancel_when(
    () => {
      _ = tasks.sleep(1s)
      scene()
    },
    () => run(opened) catch e { panic("the supervisor failed: {e}") },
  )
}

fn call_as(user: u32, call: Call) -> Answer {
  Sockets.peer_credentials.answer_next(:known(Credentials { process: 9, user, group: 9 }))
  client.call(".", call) catch e { Answer { text: "{e}", is_success: false } }
}

// Returns what a supervisor says to a user who hands in new settings.
fn apply_as(user: u32) -> Text {
  with_supervisor(() => call_as(user, :apply(settings_with("new"))).text)
}

test "each of the staff in brewery.json can switch, and the journal says who did" {
  user: u32 = each(1000, 1002)
  expect apply_as(user).starts_with("attempt 2: committed")
  expect journal.load(state_here(), 2).user == user
}

test "a user who isn't in brewery.json changes nothing" {
  expect apply_as(1001) == "user 1001 isn't on the staff list"
  expect journal.latest(state_here(), 9).size == 1
}

test "a stranger can't revert, restart or end a trial, and the report says who undid it" {
  with_supervisor(() => {
    (applied, undone) = tasks.all(
      () => call_as(1000, :try_out(settings_with("new"), 60)),
      () => {
        _ = tasks.sleep(1s)
        for call in [Call.keep(2), Call.undo(2), Call.revert(1), Call.restart("logger")] {
          expect call_as(1001, call).text == "user 1001 isn't on the staff list"
        }

        call_as(1002, :undo(2))
      },
    )

    expect undone.is_success and not applied.is_success and undone.text == applied.text
    expect undone.text.starts_with("attempt 2: rolled back: undone by user 1002\n")
  })
}

test "staff who keep and undo a trial at once, or just as its time is up, get one outcome" {
  sim.set_max_delay(10ms)
  delay = each(1s, 2980ms, 2999ms, 3s)
  calls =
    each([Call.keep(2), Call.undo(2), Call.keep(2)], [Call.undo(2), Call.keep(2), Call.undo(2)])
  (applied, answers) = with_supervisor(
    () => simulate(
      only: [],
      () => tasks.all(
        () => call_as(1000, :try_out(settings_with("new"), 3)),
        () => tasks.map(calls, call => {
          while Stdout.out.is_empty() { _ = tasks.sleep(1ms) }
          _ = tasks.sleep(delay)
          call_as(1000, call)
        }),
      ),
    )
  )

  is_committed = journal.load(state_here(), 2).outcome is :committed
  expect applied.is_success == is_committed
  for at, answer in answers {
    if answer == Answer { text: "attempt 2 isn't on trial\n", is_success: false } { continue }
    expect answer == Answer { text: applied.text } and is_committed == (calls[at] is :keep(_))
  }

  if delay == 1s { expect answers.count(answer => answer.is_success) == 1 }
}

import sim
import system { FakeDisk, FakeLog }
import ./fake_daemons { FakeDaemons }
import ./helpers { brewery_json }
import ./restarts { Outcome, Slips }

with Fs, Disk, FileInfo, FileControl = FakeDisk.new(),
  Daemons = FakeDaemons.new(),
  Restarts = Slips.new(brewery.parse(brewery_json)),
  Log = FakeLog.new()

// Looks after the daemons for this long, as an idle supervisor does.
pub fn run_for(edit roster: Roster, time: Duration, held: [Name] = []) {
  end = Clock.monotonic() + time
  while Clock.monotonic() < end {
    roster.wait(held, end)
    _ = roster.update(held)
  }
}

fn started_roster() -> Roster {
  var roster = Roster.new(brewery.parse(brewery_json))
  run_for(edit roster, 1s)
  Daemons.calls_seen.clear()
  roster
}

test "every daemon is started, and one that dies is restarted after a pause" {
  var roster = started_roster()
  expect roster.states.all((_, state) => state is :running)
  Daemons.kill("chiller")
  run_for(edit roster, 900ms)
  expect not roster.is_running("chiller")
  run_for(edit roster, 1s)
  expect roster.is_running("chiller") and Daemons.calls_seen == ["start chiller"]
}

test "a daemon that has died isn't running, and isn't restarted until its helpers are gone" {
  var roster = started_roster()
  Daemons.time_for_helpers = 20s
  Daemons.kill("chiller")
  run_for(edit roster, 20s)
  expect roster.states["chiller"] == :stopping and Daemons.calls_seen.is_empty()
  run_for(edit roster, 2s)
  expect roster.is_running("chiller") and Daemons.calls_seen == ["start chiller"]
}

test "a daemon that's held stays down, and others don't" {
  var roster = started_roster()
  for name in ["chiller", "taproom"] { Daemons.kill(name) }
  run_for(edit roster, 1m, held: ["chiller"])
  expect Daemons.calls_seen == ["start taproom"]
}

test "a daemon that never becomes ready is stopped, and tried again" {
  Daemons.never_ready.add("logger")
  var roster = started_roster()
  run_for(edit roster, 15s)
  expect Daemons.calls_seen == ["stop logger", "start logger"]
}

test "a restart waits for the old process to end, and for the new one to be ready" {
  var roster = started_roster()
  roster.restart(["chiller"])
  expect roster.is_running("chiller") and Daemons.calls_seen == ["stop chiller", "start chiller"]
}

test "a process that says it's ready while it's being stopped isn't taken to be running" {
  Daemons.never_ready.add("logger")
  var roster = started_roster()
  run_for(edit roster, 9200ms)
  Daemons.report(10ms, :replied("logger", :ready))
  run_for(edit roster, 100ms)
  expect roster.states["logger"] == :stopping
}

// Calls for a restart after a delay, and returns the outcome and how long it took.
fn call_after(delay: Duration, name: Str) -> (Outcome, Duration) {
  _ = tasks.sleep(delay)
  began = Clock.monotonic()
  outcome = restarts.submit(name)
  expect (Board.read()[Name(name)] is :running) == (outcome is :restarted)
  (outcome, Clock.monotonic() - began)
}

fn Roster.serve(edit self, name: Str, delay: Duration = 0s) -> (Outcome, Duration) {
  sim.set_max_delay(0ms)
  tasks.all(() => run_for(edit self, 30s), () => call_after(delay, name)).1
}

// A fake daemon takes a second to stop, and a tenth to become ready.
test "a call replaces just that daemon's process, with no pause" {
  var roster = started_roster()
  expect roster.serve("chiller", delay: 5s) == (:restarted, 1100ms)
  expect Daemons.calls_seen == ["stop chiller", "start chiller"]
}

test "a daemon that's stopping, down or starting can be called for" {
  (delay, time_taken, calls) = each(
    (100ms, 530ms, "start logger"),
    (600ms, 100ms, "start logger"),
    (1580ms, 1100ms, "start logger, stop logger, start logger"),
  )
  var roster = started_roster()
  Daemons.time_for_helpers = 500ms
  Daemons.kill("logger")
  expect roster.serve("logger", delay) == (:restarted, time_taken)
  expect Daemons.calls_seen.join(", ") == calls
}

test "a call fails as soon as the new process dies or is late, and the roster goes on trying" {
  var roster = started_roster()
  is_late = each(false, true)
  Daemons.time_for_helpers = each(none, some(20s))
  if is_late { Daemons.never_ready.add("logger") } else { Daemons.dies_at_start.add("logger") }
  expect roster.serve("logger") == (:failed, if is_late { 11s } else { 1030ms })

  Daemons.never_ready.clear()
  Daemons.dies_at_start.clear()
  run_for(edit roster, 30s)
  expect roster.is_running("logger")
}

test "a daemon that's held isn't started for a call, and the roster sleeps meanwhile" {
  var roster = started_roster()
  _ = Restarts.hand_in("logger")
  run_for(edit roster, 1m, held: ["logger"])
  expect Daemons.calls_seen == ["stop logger"] and Daemons.wait.calls.size < 20
}

type Fortieths = Int where 0 <= it <= 120
type Calls = List<(Fortieths, Bool)> where it.size <= 6

// The fake itself objects to a second process.
test "however calls overlap, each is answered for a process that began after it" (calls: Calls) {
  var roster = started_roster()
  Daemons.time_to_launch = each(0s, 60ms)
  _ = tasks.all(
    () => run_for(edit roster, 1m),
    () => tasks.map(calls, ((fortieths, is_logger)) => {
      name = if is_logger { "logger" } else { "fermenter" }
      _ = tasks.sleep(25ms * fortieths)
      arrived = Clock.monotonic()
      expect restarts.submit(name) == :restarted
      expect arrived <= Daemons.started_at[name] <= Clock.monotonic() - 100ms
    }),
  )

  expect roster.states.all((_, state) => state is :running)
  expect not Daemons.calls_seen.any(call => call.ends_with("chiller") or call.ends_with("taproom"))
}

import system { FakeDisk, FakeLog }
import ./fake_daemons { FakeDaemons }
import ./helpers { brewery_json }

with Fs, Disk, FileInfo, FileControl = FakeDisk.new(),
  Daemons = FakeDaemons.new(),
  Log = FakeLog.new()

fn Roster.run_for(edit self, time: Duration, held: [Name] = []) {
  end = Clock.monotonic() + time
  while Clock.monotonic() < end {
    @wait(held, end)
    _ = @update(held)
  }
}

fn started_roster() -> Roster {
  var roster = Roster.new(brewery.parse(brewery_json))
  roster.run_for(1s)
  Daemons.calls_seen.clear()
  roster
}

test "every daemon is started, and one that dies is restarted after a pause" {
  var roster = started_roster()
  expect roster.states.all((_, state) => state is :running)
  Daemons.kill("chiller")
  roster.run_for(900ms)
  expect not roster.is_running("chiller")
  roster.run_for(1s)
  expect roster.is_running("chiller") and Daemons.calls_seen == ["start chiller"]
}

test "a daemon that has died isn't running, and isn't restarted until its helpers are gone" {
  var roster = started_roster()
  Daemons.time_for_helpers = 20s
  Daemons.kill("chiller")
  roster.run_for(20s)
  expect roster.states["chiller"] == :stopping and Daemons.calls_seen.is_empty()
  roster.run_for(2s)
  expect roster.is_running("chiller") and Daemons.calls_seen == ["start chiller"]
}

test "a daemon that's held stays down, and others don't" {
  var roster = started_roster()
  for name in ["chiller", "taproom"] { Daemons.kill(name) }
  roster.run_for(1m, held: ["chiller"])
  expect Daemons.calls_seen == ["start taproom"]
}

test "a daemon that never becomes ready is stopped, and tried again" {
  Daemons.never_ready.add("logger")
  var roster = started_roster()
  roster.run_for(15s)
  expect Daemons.calls_seen == ["stop logger", "start logger"]
}

test "a restart waits for the old process to end, and for the new one to be ready" {
  var roster = started_roster()
  roster.restart(["chiller"])
  expect roster.is_running("chiller") and Daemons.calls_seen == ["stop chiller", "start chiller"]
}

test "a process that says it's ready while it's being stopped isn't taken to be running" {
  Daemons.never_ready.add("logger")
  var roster = started_roster()
  roster.run_for(9200ms)
  Daemons.report(10ms, :replied("logger", :ready))
  roster.run_for(100ms)
  expect roster.states["logger"] == :stopping
}

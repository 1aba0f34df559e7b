import sim
import ./fake_daemons { Conduct }
import ./helpers { settings_with, state_here }
import ./protocol { Step }
import ./report
import ./switch_rig { Rig, Tenths, everyone, expect_all_on, objected }

with switch_rig

test "a daemon that has committed and won't go back is restarted" {
  var rig = Rig.new()
  Daemons.conduct[("logger", :commit)] = :refuse
  Daemons.conduct[("chiller", :rollback)] = each(Conduct.refuse, Conduct.ignore, Conduct.die)
  expect rig.switch_to("new") == objected(:commit, "logger", :refused("too cold"), ["chiller"])
  expect_all_on("old")
}

type Fate = goes_back | comes_back | never_ready | dies_at_start

test "the report says of each daemon that had to be restarted whether it came back" {
  var rig = Rig.new(), came_back = List<Text>(), left_down = List<Text>()
  Daemons.conduct[("chiller", :commit)] = :refuse
  for name in ["chiller", "fermenter", "logger"] {
    fate = each(Fate.all)
    if fate is :goes_back { continue }
    Daemons.conduct[(name, :rollback)] = :hang
    if fate is :never_ready { Daemons.never_ready.add(name) }
    if fate is :dies_at_start { Daemons.dies_at_start.add(name) }
    if fate is :comes_back { came_back.push(name) } else { left_down.push(name) }
  }

  var expected = "attempt 2: rolled back: chiller refused to commit (too cold)"
  if not came_back.is_empty() { expected.add("; restarted {came_back.join(", ")}") }
  if not left_down.is_empty() { expected.add("; couldn't restart {left_down.join(", ")}") }
  expect report.headline(rig.apply(settings_with("new"))) == expected
  expect report.history(journal.latest(state_here(), 1))
    .contains("{expected.trim_prefix("attempt 2: ")}\n")
}

test "an affected daemon that dies stays down until the rollback is over, and others don't" {
  var rig = Rig.new()
  Daemons.conduct[("fermenter", each(Step.prepare, Step.commit))] = :die
  Daemons.conduct[("logger", :rollback)] = :ignore  // This makes the rollback outlast the pause.
  Daemons.kill("taproom")
  _ = rig.switch_to("new")
  expect Daemons.calls_seen.last_items(5).join(", ")
    == "rollback logger, start taproom, stop logger, start fermenter, start logger"
  expect_all_on("old")
}

data Pace { to_answer: Tenths, to_roll_back: Tenths }

// The odd hundredths keep any two moments apart. Times are counted from when the step is sent.
test "a daemon is stopped just when it misses its own deadline for the rollback" (
  is_at_commit: Bool,
  to_refuse: Tenths,
  paces: [Pace; 3],
) {
  sim.set_max_delay(0ms)
  var rig = Rig.new()
  step: Step = if is_at_commit { :commit } else { :prepare }
  began = Clock.monotonic() + if is_at_commit { Daemons.time_to_agree } else { 0s }
  refused_at = 100ms * to_refuse + 50ms
  sent_at = min(refused_at, 5s)
  Daemons.conduct[("chiller", step)] = :refuse
  Daemons.stopped_at.clear()

  var expected_stops = Map<Name, MonotonicTime>()
  for at, pace in paces {
    name = everyone[at]
    answered_at = if name == "chiller" { refused_at } else { 100ms * pace.to_answer + 20ms }
    to_roll_back = 100ms * pace.to_roll_back + 10ms
    Daemons.time_to_work[(name, step)] = answered_at
    Daemons.time_to_work[(name, :rollback)] = to_roll_back

    what_is_left = if answered_at > sent_at { 5s - sent_at } else { 0s }
    deadline = sent_at + what_is_left + 5s
    if max(answered_at, sent_at) + to_roll_back > deadline {
      expected_stops[name] = began + deadline
    }
  }

  expect rig.switch_to("new") is :rolled_back(_, restarted) and restarted == expected_stops.keys()
  expect Daemons.stopped_at == expected_stops
  expect_all_on("old")
}

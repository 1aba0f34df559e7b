// Staff restart a daemon while a switch, a trial or a revert is under way.
import sim
import tasks
import ./daemons { Daemons }
import ./fake_daemons { Conduct }
import ./helpers { settings_with }
import ./report
import ./restarts { Restarts }
import ./roster { run_for }
import ./sets { Name }
import ./switch { Kind }
import ./switch_rig { Plan, Rig, Who, expect_all_on }

with switch_rig

data Overlap { headline: Text, outcome: restarts.Outcome, took: Duration }

// Staff call for a daemon this long after a switch begins.
fn Rig.overlap<E>(
  edit self,
  name: Str,
  delay: Duration,
  switch: fn(edit Rig) -> Text fails E,
) -> Overlap {
  sim.set_max_delay(0ms)
  (headline, (outcome, took)) = tasks.all(
    () => {
      text = switch(edit self) catch _ { panic("the switch failed") }
      run_for(edit @roster, 1m)
      text
    },
    () => {
      _ = tasks.sleep(delay)
      began = Clock.monotonic()
      (restarts.submit(name) catch _ { panic("there was no answer") }, Clock.monotonic() - began)
    },
  )

  Overlap { headline, outcome, took }
}

fn Rig.restart_during(edit self, kind: Kind, name: Str, delay: Duration) -> Overlap {
  @overlap(name, delay, (edit rig) => report.headline(rig.apply(settings_with("new"), kind)))
}

// A fake daemon takes a second to stop, and a tenth to become ready.
fn promptly_restarted(headline: Text) -> Overlap {
  Overlap { headline, outcome: :restarted, took: 1100ms }
}

test "restarting an unaffected daemon neither waits for a switch or a trial nor spoils it" {
  var rig = Rig.new()
  Daemons.time_to_agree = 4s
  expect rig.restart_during(:trial(60), "taproom", each(1s, 5s, 30s, 67500ms))
    == promptly_restarted("attempt 2: committed")
  expect_all_on("new")
}

test "restarting an affected daemon is its death, even if the set would stay before it has ended" {
  (delay, when) =
    each((300ms, "prepare"), (900ms, "commit"), (2s, "the trial"), (3900ms, "the trial"))
  var rig = Rig.new()
  Daemons.time_to_work[("logger", :prepare)] = 500ms
  Daemons.time_to_work[("logger", :commit)] = 500ms
  expect rig.restart_during(:trial(3), "chiller", delay)
    == promptly_restarted("attempt 2: rolled back: chiller died during {when}; restarted chiller")
  expect Daemons.started_on[4..] == [("chiller", "settings/1")]
  expect_all_on("old")
}

test "a switch or a revert that finds a restart under way waits for the new process, and asks it" {
  var rig = Rig.on_bad_settings()
  _ = Restarts.hand_in("chiller")
  if each(false, true) {
    expect rig.revert(1) == "attempt 3: revert to 1 committed"
  } else {
    expect rig.switch_to("old") == :committed
  }

  expect Daemons.calls_seen[..3] == ["stop chiller", "start chiller", "prepare chiller"]
  expect_all_on("old")
}

test "a restart of a daemon that a revert has left out waits for the outcome, and doesn't spoil it" {
  var rig = Rig.with_chiller_down()
  Daemons.time_to_agree = 3s
  found = rig.overlap("chiller", 1s, (edit it) => it.revert(1))
  expect found.headline == "attempt 3: revert to 1 committed; restarted chiller"
  expect found.outcome == :restarted and found.took == 5100ms
  expect Daemons.calls_seen.count(call => call == "start chiller") == 1
  expect_all_on("old")
}

// The logger hangs at prepare. So the rollback is sent by 5 s, and it's stopped at 10 s and started
// at 11 s.
test "a restart doesn't wait for a rollback that another daemon holds up, and isn't done twice" {
  var rig = Rig.new()
  Daemons.conduct[("logger", :prepare)] = :hang
  Daemons.conduct[("chiller", :rollback)] = each(Conduct.agree, Conduct.refuse, Conduct.ignore)
  (delay, cause) = each(
    (1s, "chiller died during prepare"),
    (6s, "logger didn't answer prepare in time"),
    (8950ms, "logger didn't answer prepare in time"),
  )
  expect rig.restart_during(:plain, "chiller", delay)
    == promptly_restarted("attempt 2: rolled back: {cause}; restarted chiller, logger")
  expect Daemons.calls_seen.filter(call => call.ends_with("chiller") and call.starts_with("st"))
    == ["stop chiller", "start chiller"]
  expect_all_on("old")
}

test "a rollback doesn't start a second process for a daemon that staff have had started" {
  var rig = Rig.new()
  Daemons.conduct[("logger", :prepare)] = :hang
  Daemons.conduct[("chiller", :rollback)] = :die
  found = rig.restart_during(:plain, "chiller", 10500ms)
  expect found.outcome == :restarted and found.took == 100ms
  expect found.headline.ends_with("; restarted chiller, logger")
  expect Daemons.calls_seen.count(call => call == "start chiller") == 1
  expect_all_on("old")
}

type Twentieths = Int where 0 <= it <= 280
type RestartCalls = List<(Twentieths, Who?)> where it.size <= 5

// A call with no daemon is for the taproom, which isn't affected.
test "whenever staff restart daemons, each call is soon answered and the settings aren't mixed" (
  plan: Plan,
  calls: RestartCalls,
  has_trial: Bool,
) {
  var rig = Rig.new()
  Daemons.time_to_agree = 1s
  for (who, step, conduct) in plan { Daemons.conduct[(Name(who.name), step)] = conduct }
  (outcome, _) = tasks.all(
    () => {
      found = rig.switch_to("new", if has_trial { :trial(5) } else { :plain })
      run_for(edit rig.roster, 1m)
      found
    },
    () => tasks.map(calls, ((twentieths, who)) => {
      name = Name(who?.name else "taproom")
      _ = tasks.sleep(50ms * twentieths)
      arrived = Clock.monotonic()
      expect restarts.submit(name) == :restarted and Daemons.started_at[name] >= arrived

      // Only another call for the same daemon can hold it up.
      expect Clock.monotonic() - arrived <= 1200ms * calls.count(((_, other)) => other == who)
    }),
  )

  expect_all_on(if outcome == :committed { "new" } else { "old" })
  if outcome != :committed {
    expect Daemons.started_on.all(((name, on)) => name == "taproom" or on == "settings/1")
  }

  if plan.is_empty() and calls.all(((_, who)) => who is none) { expect outcome == :committed }
}

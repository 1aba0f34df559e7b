import sim
import ./ballot { Objection }
import ./daemons { Event }
import ./helpers { settings_with, state_here }
import ./journal { Outcome }
import ./report
import ./roster { run_for }
import ./sets { Name }
import ./switch_rig { Rig, Tenths, Who, expect_all_on, expect_recovery, takes_back_yes }

with switch_rig

// The daemons take 50 ms over each step, so a trial begins this long after its switch.
const until_trial = 100ms

test "a set on trial is in use but not in force, and is committed when its time is up" {
  sim.set_max_delay(0ms)
  seconds: Seconds = each(1, 3, 86_400)
  var rig = Rig.new()
  began = Clock.monotonic()
  (outcome, _) = tasks.all(
    () => rig.switch_to("new", :trial(seconds)),
    () => {
      _ = tasks.sleep(1s * seconds)
      expect Daemons.alive["chiller"].settings == "settings/2"
      expect journal.load(state_here(), 2).in_force() == 1
    },
  )

  expect outcome == :committed and Clock.monotonic() - began == until_trial + 1s * seconds
  expect_all_on("new")
}

test "a death during a trial sends everyone back, and only the dead daemon is restarted" {
  var rig = Rig.new()
  Daemons.report(1s, :ended("chiller", "killed"))
  expect report.headline(rig.apply(settings_with("new"), :trial(60)))
    == "attempt 2: rolled back: chiller died during the trial; restarted chiller"
  expect Daemons.calls_seen[6..].join(", ") == "rollback fermenter, rollback logger, start chiller"
  expect_all_on("old")
}

test "only an affected daemon can take back its yes, and only to this attempt's commit" {
  var rig = Rig.new()
  Daemons.report(1s, takes_back_yes("fermenter", 1, "old news"))
  Daemons.report(2s, takes_back_yes("taproom", 2, "not my business"))
  Daemons.report(3s, :replied("logger", :no(Request { step: :prepare, attempt: 2 }, "too late")))
  Daemons.report(4s, takes_back_yes("fermenter", 2, "too warm"))
  expect report.headline(rig.apply(settings_with("new"), :trial(60)))
    == "attempt 2: rolled back: fermenter refused to commit (too warm)"
  expect_all_on("old")
}

test "an unaffected daemon that dies during a trial is restarted before it ends" {
  var rig = Rig.new()
  Daemons.report(1s, :ended("taproom", "killed"))
  expect rig.switch_to("new", :trial(3)) == :committed and rig.roster.is_running("taproom")
}

test "a death in a trial's last moments counts, even if the supervisor was busy past the end" {
  var rig = Rig.new()
  Daemons.time_to_launch = 6s
  Daemons.report(1s, :ended("taproom", "killed"))
  Daemons.report(3s, :ended("logger", "killed"))
  expect rig.switch_to("new", :trial(3)) == :rolled_back(:died_on_trial("logger"), ["logger"])
  expect_all_on("old")
}

test "a trial that's cut off is abandoned, however much later the next supervisor starts" {
  var rig = Rig.new()
  expect tasks.limit_waits(500ms * each(1..=6), () => rig.switch_to("new", :trial(3))) fails _
  Disk.restart(each(0..4))
  _ = tasks.sleep(5s)
  expect_recovery(:rolled_back(:interrupted, []), sent_before: true)
  expect journal.load(state_here(), 2).outcome == :rolled_back(:interrupted, [])
}

type Happening = keep | undo | death(Who) | objection(Who) | bystander_dies
type Happenings = List<(Tenths, Happening)> where it.size <= 5

// The model is README.md's table of what ends a trial, and only the first of those counts. The odd
// milliseconds keep any two moments apart.
test "whatever happens during a trial, the first thing that ends it decides the outcome" (
  happenings: Happenings,
) {
  sim.set_max_delay(0ms)
  var rig = Rig.new(), timed = List<(Duration, Happening)>()
  for at, (tenths, happening) in happenings {
    timed.push((100ms * tenths + 5ms * (at + 1), happening))
  }

  timed.sort_by(((delay, _)) => delay)
  first = timed.first_where(((delay, what)) => delay < 5s and what is not :bystander_dies)?.1
  for (delay, happening) in timed {
    event: Event = match happening {
      :death(who) => :ended(Name(who.name), "killed")
      :objection(who) => takes_back_yes(Name(who.name), 2, "too warm")
      :bystander_dies => :ended("taproom", "killed")
      :keep | :undo => continue
    }

    Daemons.report(until_trial + delay, event)
  }

  (outcome, were_heard) = tasks.all(
    () => rig.switch_to("new", :trial(5)),
    () => tasks.map(timed, ((delay, happening)) => {
      _ = tasks.sleep(until_trial + delay)
      ruling: Ruling = if happening is :keep { :keep } else { :undo(1001) }
      happening is :keep | :undo and Desk.rule(2, ruling, Clock.monotonic())
    }),
  )

  expect match first {
    none | some(:keep) => outcome == :committed
    some(:undo) => outcome is :rolled_back(:undone(1001), _)
    some(:death(who)) => outcome is :rolled_back(:died_on_trial(name), _) and name == who.name
    some(:objection(who)) => outcome is :rolled_back(:objection(:commit, objection), _)
      and objection == Objection { daemon: Name(who.name), trouble: :refused("too warm") }
    some(:bystander_dies) => false
  }

  expect were_heard.count(was_heard => was_heard) == if first is :keep | :undo { 1 } else { 0 }
  run_for(edit rig.roster, 1m)
  expect_all_on(if outcome == :committed { "new" } else { "old" })
}

test "a supervisor that's busy past a trial's end still goes by what happened first" {
  (is_dead, ruling, ruled_at, expected) = each(
    (false, Ruling.undo(1001), 2900ms, Outcome.rolled_back(:undone(1001), [])),
    (false, Ruling.undo(1001), 4s, Outcome.committed),
    (true, Ruling.keep, 2900ms, Outcome.rolled_back(:died_on_trial("logger"), ["logger"])),
  )
  var rig = Rig.new()
  Daemons.time_to_launch = 6s
  Daemons.report(1s, :ended("taproom", "killed"))
  if is_dead { Daemons.report(2500ms, :ended("logger", "killed")) }
  (outcome, was_heard) = tasks.all(
    () => rig.switch_to("new", :trial(3)),
    () => tasks.sleep(ruled_at) is :woke and Desk.rule(2, ruling, Clock.monotonic()),
  )

  expect outcome == expected and was_heard == (ruled_at < 3s)
}

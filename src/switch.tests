import io
import tasks
import ./ballot { Trouble }
import ./fake_daemons { Conduct }
import ./helpers { max_changes, settings_with, state_here }
import ./mishaps { Mishap, despite }
import ./protocol { Step }
import ./roster { run_for }
import ./switch_rig { Plan, Rig, expect_all_on, expect_recovery, objected }

with switch_rig

// Whether there's an attempt

test "nobody is disturbed by a set that's the same, is incomplete or needs a daemon that's down" {
  var rig = Rig.new(), partial = settings_with("new")
  partial.swap_remove("taps.conf")
  expect rig.apply(settings_with("old")) == :unchanged
  expect rig.apply(partial) == :refused("the settings have no taps.conf, which a daemon reads")

  Daemons.kill("logger")
  rig.roster.wait([])
  expect rig.apply(settings_with("new")) == :refused("logger isn't running")
  expect Daemons.calls_seen.is_empty() and journal.latest(state_here(), 9).size == 1
}

test "a switch waits for an affected daemon that's starting" {
  var rig = Rig.new()
  Daemons.kill("logger")
  run_for(edit rig.roster, 1080ms)
  expect rig.roster.states["logger"] is :starting(_)
  expect rig.switch_to("new") == :committed
  expect_all_on("new")
}

test "a switch is declined if state/ is moved while it waits for a daemon to start" {
  var rig = Rig.new()
  Daemons.never_ready.add("chiller")
  Daemons.kill("chiller")
  run_for(edit rig.roster, 2s)
  (verdict, _) = tasks.all(
    () => rig.apply(settings_with("new")),
    () => {
      _ = tasks.sleep(1s)
      io.rename("state", "away")
      Daemons.report(1s, :replied("chiller", :ready))
    },
  )

  expect verdict == :refused("state/ has been moved or emptied")
  expect Daemons.requests_seen.is_empty() and not io.exists("state")
}

// How the daemons answer

test "when all agree, they all prepare and then all commit, and the taproom hears nothing" {
  var rig = Rig.new()
  expect rig.switch_to("new") == :committed
  expect Daemons.calls_seen.join(", ")
    == "prepare chiller, prepare fermenter, prepare logger, "
      + "commit chiller, commit fermenter, commit logger"
  expect_all_on("new")
}

test "a file that no daemon reads is switched without asking anyone" {
  var rig = Rig.new(), files = settings_with("old")
  files["notes.txt"] = []
  expect rig.apply(files) is :attempted(Entry { outcome: :committed, .. })
  expect Daemons.calls_seen.is_empty() and sets.read_folder("state/current") == files
}

test "a refusal, a death or silence at either step sends everyone back" {
  step = each(Step.prepare, Step.commit)
  (conduct, trouble, is_restarted) = each(
    (Conduct.refuse, Trouble.refused("too cold"), false),
    (Conduct.die, Trouble.died, true),
    (Conduct.agree_then_die, Trouble.died, true),
    (Conduct.ignore, Trouble.silent, false),
    (Conduct.act_silently, Trouble.silent, false),
    (Conduct.repeat_older_yes, Trouble.silent, false),
    (Conduct.hang, Trouble.silent, true),
    (Conduct.be_unreachable, Trouble.unreachable, false),
  )
  var rig = Rig.new()
  Daemons.time_for_helpers = each(none, some(20s))
  Daemons.conduct[("fermenter", step)] = conduct
  restarted: List<Name> = if is_restarted { ["fermenter"] } else { [] }
  expect rig.switch_to("new") == objected(step, "fermenter", trouble, restarted)
  expect_all_on("old")
  expect Daemons.calls_seen.has("commit chiller") == (step is :commit)
  expect not Daemons.calls_seen.any(call => call.ends_with("taproom"))

  Daemons.conduct.clear()
  expect rig.switch_to("new") == :committed
  expect_all_on("new")
}

test "the death of an unrelated daemon doesn't spoil a switch" {
  var rig = Rig.new()
  Daemons.kill("taproom")
  expect rig.switch_to("new") == :committed
}

type Plans = List<Plan> where it.size <= 4

test "however the daemons behave, they all end up on the set that staff are told of" (
  plans: Plans,
  have_helpers: Bool,
) {
  var rig = Rig.new(), expected = "old"
  if have_helpers { Daemons.time_for_helpers = 20s }
  for round, plan in plans {
    Daemons.conduct.clear()
    for (who, step, conduct) in plan { Daemons.conduct[(Name(who.name), step)] = conduct }
    is_unanimous = Daemons.conduct.all(((_, step), how) => step is :rollback or how is :agree)
    outcome = rig.switch_to("new {round}")

    // A daemon that dies just after its last yes may be noticed before the end, or after it.
    if not Daemons.conduct.any((_, how) => how is :agree_then_die) {
      expect (outcome == :committed) == is_unanimous
    }

    if outcome == :committed { expected = "new {round}" }
    run_for(edit rig.roster, 1m)
    expect_all_on(expected)
  }
}

// A disk that fails, and a supervisor that stops

test "the power can fail at any point of a switch or of its rollback" {
  var rig = Rig.new()
  Daemons.conduct[("logger", :commit)] = each(Conduct.agree, Conduct.refuse)
  Disk.power_loss_after = each(0..max_changes)
  promised = rig.switch_to("new", each(Kind.plain, Kind.trial(3))) catch _ { none }
  Disk.restart(each(0..4))
  expect_recovery(promised, sent_before: not Daemons.calls_seen.is_empty())
}

test "any one change to the disk can fail" {
  var rig = Rig.new()
  Daemons.conduct[("logger", :commit)] = each(Conduct.agree, Conduct.refuse)
  Fs.failing_changes = [each(0..max_changes)]
  var is_fatal = false
  promised = rig.switch_to("new", each(Kind.plain, Kind.trial(3))) catch _ {
    is_fatal = true
    none
  }

  Fs.failing_changes = []
  if not is_fatal {
    expect_all_on(if promised == :committed { "new" } else { "old" })
  }

  Disk.restart(each(0..2))
  expect_recovery(promised, sent_before: not Daemons.calls_seen.is_empty())
}

test "a sweep up to max_changes reaches every change that a switch makes to the disk" {
  var rig = Rig.new()
  Daemons.conduct[("logger", :commit)] = each(Conduct.agree, Conduct.refuse)
  before = Disk.changes_tried
  _ = rig.switch_to("new")
  expect Disk.changes_tried - before < max_changes
}

test "a full disk ends the attempt, and the daemons carry on" {
  var rig = Rig.new()
  Fs.free_bytes = 20 * each(0..70)
  outcome = rig.switch_to("n".repeat(100))
  expect_all_on(if outcome == :committed { "n".repeat(100) } else { "old" })
  expect not Fs.is_folder("state/draft")
}

test "the supervisor can be told to stop at any moment of a switch" {
  var rig = Rig.new()
  Daemons.conduct[("logger", :commit)] = each(Conduct.agree, Conduct.refuse)
  promised = tasks.limit_waits(10ms * each(0..30), () => rig.switch_to("new")) catch _ { none }
  expect_recovery(promised, sent_before: not Daemons.calls_seen.is_empty())
}

test "if the link can't be turned back, the switch fails and no daemon is told to reload" {
  var rig = Rig.new()
  Daemons.conduct[("logger", :commit)] = :ignore
  outcome = tasks.cancel_when(
    () => rig.switch_to("new") catch _ { none },
    () => {
      _ = tasks.sleep(2s)
      Fs.failing_changes = [0]
      _ = tasks.sleep(forever)
    },
  )

  expect outcome is none and Daemons.calls_seen.last() == "commit logger"
  expect_recovery(:rolled_back(:interrupted, []), sent_before: true)
}

// A kill only leaves a copy of the disk, which these daemons can't be moved to.
data Round { is_refused: Bool, mishap: Mishap } where mishap is not :kill(_)

type Rounds = List<Round> where it.size <= 6

// The model is just the last set that was committed. When staff get no answer, either may win.
test "through any run of mishaps, the last committed set is in force and no number is reused" (
  rounds: Rounds,
) {
  var rig = Rig.new(), in_force = "old", highest_heard = 0
  for at, round in rounds {
    offered = "new {at}"
    Daemons.requests_seen.clear()
    Daemons.conduct[("logger", :commit)] = if round.is_refused { :refuse } else { :agree }
    verdict = despite(round.mishap, () => rig.apply(settings_with(offered)))
    if verdict is :attempted(Entry { outcome: :committed, .. }) { in_force = offered }
    if verdict is none or round.mishap is :power_cut(_, _) | :stop(_) { rig = Rig.recover() }
    if verdict is none and rig.position.files == settings_with(offered) { in_force = offered }

    expect_all_on(in_force)
    if round.is_refused { expect in_force != offered }
    if round == Round { is_refused: false, mishap: :nothing } { expect in_force == offered }
    expect Daemons.requests_seen.all(request => request.attempt > highest_heard)
    highest_heard = Daemons.requests_seen.last()?.attempt else highest_heard
  }
}

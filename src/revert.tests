import tasks
import ./daemons { Daemons }
import ./helpers { max_changes, settings_with, state_here }
import ./mishaps { Change, Harm, Mishap, despite, inflict }
import ./protocol { Step }
import ./report
import ./roster { run_for }
import ./switch { Kind }
import ./switch_rig { Rig, expect_all_on, takes_back_yes }

with switch_rig

test "a revert asks the affected daemons, and brings back just the set's own files" {
  var rig = Rig.on_bad_settings()
  Fs.write_file("state/settings/1/chiller.pid", "77")
  expect rig.revert(1) == "attempt 3: revert to 1 committed"
  expect Daemons.calls_seen.join(", ")
    == "prepare chiller, prepare fermenter, prepare logger, "
      + "commit chiller, commit fermenter, commit logger"
  expect_all_on("old")
}

test "a running daemon can refuse a revert" {
  var rig = Rig.on_bad_settings()
  step = each(Step.prepare, Step.commit)
  Daemons.conduct[("logger", step)] = :refuse
  expect rig.revert(1)
    == "attempt 3: revert to 1 rolled back: logger refused to {step.name} (too cold)"
  expect_all_on("bad")
}

type Move = commit | refuse | fail_trial | cut_off | restart | revert(to: Small)
type Small = Int where -1 <= it <= 9
type Moves = List<Move> where it.size <= 8

// The model is the chiller's file of each attempt, or none if that wasn't committed.
test "after any history, a revert brings back just the sets that were committed" (moves: Moves) {
  var rig = Rig.new(), in_force = "old", attempts: List<Text?> = ["old"]
  for at, move in moves {
    offered = "new {at}"
    match move {
      :commit => {
        expect rig.switch_to(offered) == :committed
        in_force = offered
        attempts.push(offered)
      }
      :refuse => {
        Daemons.conduct[("logger", :commit)] = :refuse
        expect rig.switch_to(offered) is :rolled_back(_, _)
        Daemons.conduct.clear()
        attempts.push(none)
      }
      :fail_trial => {
        Daemons.report(5s, takes_back_yes("logger", attempts.size + 1, ""))
        expect rig.switch_to(offered, :trial(60)) is :rolled_back(_, _)
        attempts.push(none)
      }
      :cut_off => {
        expect tasks.limit_waits(5s, () => rig.switch_to(offered, :trial(60))) fails _
        rig = Rig.recover()
        attempts.push(none)
      }
      :restart => rig = Rig.recover()
      :revert(to) => {
        headline = rig.revert(to)
        match attempts.get(to - 1) {
          some(some(earlier)) if earlier == in_force => expect headline.starts_with("nothing to do")
          some(some(earlier)) => {
            in_force = earlier
            expect headline == "attempt {attempts.size + 1}: revert to {to} committed"
            attempts.push(in_force)
          }
          else => expect headline == "not attempted: attempt {to} wasn't committed"
        }
      }
    }

    expect_all_on(in_force)
    expect journal.latest(state_here(), 99).size == attempts.size
  }
}

test "any harm to an entry or its set keeps a revert from starting, which names the file" (
  harm: Harm,
  is_entry: Bool,
) {
  var rig = Rig.on_bad_settings()
  file = if is_entry { "journal/1.json" } else { "settings/1/chiller.conf" }
  expect inflict(harm, "state/{file}")
  expect rig.revert(1).starts_with("not attempted: {file} is damaged: ")
  expect Daemons.calls_seen.is_empty() and rig.position.next_attempt == 3
  expect_all_on("bad")
}

test "a daemon that's down blocks apply but not revert, which starts it after the commit" {
  var rig = Rig.with_chiller_down()
  Daemons.time_to_agree = 3s  // This outlasts the pause before a restart.
  expect rig.apply(settings_with("old"), each(Kind.plain, Kind.trial(3)))
    == :refused("chiller isn't running")
  expect rig.revert(1) == "attempt 3: revert to 1 committed; restarted chiller"
  expect Daemons.calls_seen.join(", ")
    == "prepare fermenter, prepare logger, commit fermenter, commit logger, start chiller"
  expect_all_on("old")

  expect Rig.recover().position.in_force == 3
  expect report.history(journal.latest(state_here(), 1))
    .ends_with("  revert to 1 committed; restarted chiller\n")
}

test "a daemon that was down is never started on a revert that's rolled back" {
  var rig = Rig.with_chiller_down()
  Daemons.time_to_agree = 3s
  Daemons.conduct[("fermenter", :commit)] = :refuse
  expect rig.revert(1)
    == "attempt 3: revert to 1 rolled back: fermenter refused to commit (too cold); "
      + "couldn't restart chiller"
  expect rig.position.in_force == 2 and not Daemons.started_on.has(("chiller", "settings/3"))
}

type Condition = up | comes_back | stays_down | never_ready

test "a revert lists each daemon that was down by whether it came back, whatever its outcome" {
  var rig = Rig.on_bad_settings(), came_back = List<Text>(), left_down = List<Text>()
  var is_refused = false
  wants_to_refuse = each(false, true)
  for name in ["chiller", "fermenter", "logger"] {
    condition = each(Condition.all)
    if condition is :up {
      if wants_to_refuse { Daemons.conduct[(name, :commit)] = :refuse }
      is_refused = wants_to_refuse
      continue
    }

    Daemons.kill(name)
    if condition is :stays_down { Daemons.dies_at_start.add(name) }
    if condition is :never_ready { Daemons.never_ready.add(name) }
    if condition is :comes_back { came_back.push(name) } else { left_down.push(name) }
  }

  run_for(edit rig.roster, 500ms)
  var expected = List<Text>()
  if not came_back.is_empty() { expected.push("restarted {came_back.join(", ")}") }
  if not left_down.is_empty() { expected.push("couldn't restart {left_down.join(", ")}") }
  headline = rig.revert(1)
  parts = headline.split_text("; ").map(part => Text(part))
  expect (parts[0] == "attempt 3: revert to 1 committed") != is_refused and parts[1..] == expected
  expect report.history(journal.latest(state_here(), 1))
    .ends_with("{headline.trim_prefix("attempt 3: ")}\n")
}

test "through any mishap, a daemon that was down is only started on a revert that stays" {
  is_refused = each(false, true)
  at: Change = each(0..max_changes)
  mishap = each(Mishap.disk_error(at), Mishap.power_cut(at, 1), Mishap.stop(at))
  var rig = Rig.with_chiller_down()
  if is_refused { Daemons.conduct[("logger", :commit)] = :refuse }
  verdict = despite(mishap, () => run(state_here(), edit rig.position, edit rig.roster, 1, 1000))
  has_started = Daemons.started_on.has(("chiller", "settings/3"))
  Daemons.dies_on.clear()
  Disk.restart(0)
  is_reverted = Rig.recover().position.in_force == 3
  expect_all_on(if is_reverted { "old" } else { "bad" })
  if has_started { expect is_reverted and not is_refused }
  if verdict is some(:attempted(entry)) {
    expect (entry.outcome is :committed) == is_reverted
    expect entry.restarted() + entry.left_down == ["chiller"]
  }
}

test "a sweep up to max_changes reaches every change that a revert makes to the disk" {
  var rig = Rig.with_chiller_down()
  before = Disk.changes_tried
  _ = rig.revert(1)
  expect Disk.changes_tried - before < max_changes
}

import system { FakeDisk, FakeLog }
import ./ballot { Objection, Trouble }
import ./fake_daemons { Conduct, FakeDaemons }
import ./helpers { brewery_json, settings_with }
import ./protocol { Step }
import ./brewery

with Fs, Disk, FileInfo, FileControl = FakeDisk.new(),
  Daemons = FakeDaemons.new(),
  Log = FakeLog.new()

const everyone: List<Name> = ["chiller", "fermenter", "logger", "taproom"]

type Rig { position: Position, roster: Roster }

// Does what a supervisor does when it starts.
fn Rig.recover() -> Rig {
  Daemons.lose_supervisor()
  var rig = Rig {
    position: store.recover("state"),
    roster: Roster.new(brewery.parse(brewery_json)),
  }

  rig.roster.restart(everyone)
  Daemons.calls_seen.clear()
  rig
}

fn Rig.new() -> Rig {
  _ = store.install("state", settings_with("old"), 0)
  Rig.recover()
}

fn Rig.apply(edit self, files: Files) -> Verdict {
  apply("state", edit @position, edit @roster, files, 1000)
}

// A change to the chiller's file affects everyone but the taproom.
fn Rig.switch_to(edit self, chiller: Str) -> Outcome? {
  if @apply(settings_with(chiller)) is :attempted(entry) { entry.outcome } else { none }
}

// Checks the link, the journal and every daemon that depends on the chiller's file.
fn expect_all_on(chiller: Str) {
  expect sets.read_folder("state/current") == settings_with(chiller)
  in_force = journal.latest("state", 1)[0].in_force() else panic("settings were installed")
  expect sets.read_folder("state/settings/{in_force}") == settings_with(chiller)
  for name in ["chiller", "fermenter", "logger"] {
    expect Daemons.alive[name].settings == "settings/{in_force}"
  }
}

fn objected(step: Step, daemon: Name, trouble: Trouble, restarted: List<Name> = []) -> Outcome {
  :rolled_back(:objection(step, Objection { daemon, trouble }), restarted)
}

test "when all agree, they all prepare and then all commit, and the taproom hears nothing" {
  var rig = Rig.new()
  expect rig.switch_to("new") == :committed
  expect Daemons.calls_seen.join(", ")
    == "prepare chiller, prepare fermenter, prepare logger, "
      + "commit chiller, commit fermenter, commit logger"
  expect_all_on("new")
}

test "a refusal, a death or silence at either step sends everyone back" {
  step = each(Step.prepare, Step.commit)
  (conduct, trouble, is_restarted) = each(
    (Conduct.refuse, Trouble.refused("too cold"), false),
    (Conduct.die, Trouble.died, true),
    (Conduct.agree_then_die, Trouble.died, true),
    (Conduct.ignore, Trouble.silent, false),
    (Conduct.act_silently, Trouble.silent, false),
    (Conduct.repeat_older_yes, Trouble.silent, false),
    (Conduct.hang, Trouble.silent, true),
    (Conduct.be_unreachable, Trouble.unreachable, false),
  )
  var rig = Rig.new()
  Daemons.conduct[("fermenter", step)] = conduct
  restarted: List<Name> = if is_restarted { ["fermenter"] } else { [] }
  expect rig.switch_to("new") == objected(step, "fermenter", trouble, restarted)
  expect_all_on("old")
  expect Daemons.calls_seen.has("commit chiller") == (step is :commit)
  expect not Daemons.calls_seen.any(call => call.ends_with("taproom"))

  Daemons.conduct.clear()
  expect rig.switch_to("new") == :committed
  expect_all_on("new")
}

test "a daemon that has committed and won't go back is restarted" {
  var rig = Rig.new()
  Daemons.conduct[("logger", :commit)] = :refuse
  Daemons.conduct[("chiller", :rollback)] = each(Conduct.refuse, Conduct.ignore, Conduct.die)
  expect rig.switch_to("new") == objected(:commit, "logger", :refused("too cold"), ["chiller"])
  expect_all_on("old")
}

test "the death of an unrelated daemon doesn't spoil a switch" {
  var rig = Rig.new()
  Daemons.kill("taproom")
  expect rig.switch_to("new") == :committed
}

test "nobody is disturbed by a set that's the same, is incomplete or needs a daemon that's down" {
  var rig = Rig.new(), partial = settings_with("new")
  partial.swap_remove("taps.conf")
  expect rig.apply(settings_with("old")) == :unchanged
  expect rig.apply(partial) == :refused("the settings have no taps.conf, which a daemon reads")

  Daemons.kill("logger")
  rig.roster.wait([])
  expect rig.apply(settings_with("new")) == :refused("logger isn't running")
  expect Daemons.calls_seen.is_empty() and journal.latest("state", 9).size == 1
}

test "a file that no daemon reads is switched without asking anyone" {
  var rig = Rig.new(), files = settings_with("old")
  files["notes.txt"] = []
  expect rig.apply(files) is :attempted(Entry { outcome: :committed, .. })
  expect Daemons.calls_seen.is_empty() and sets.read_folder("state/current") == files
}

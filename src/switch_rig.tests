// A supervisor's switching, on a fake disk and with fake daemons, for the tests of several modules.
import ./ballot { Objection, Trouble }
import ./brewery
import ./daemons { Daemons, Event }
import ./fake_daemons { Conduct }
import ./helpers { brewery_json, settings_with, state_here }
import ./journal { Outcome }
import ./protocol { Attempt, Request, Step }
import ./report
import ./revert
import ./roster { Roster, run_for }
import ./sets { Files, Name }
import ./store { Position }
import ./switch { Kind, Verdict }

with switch_rig

pub const everyone: List<Name> = ["chiller", "fermenter", "logger", "taproom"]

pub data Rig { position: Position, roster: Roster }

// Does what a supervisor does when it starts.
pub fn Rig.recover() -> Rig {
  Daemons.lose_supervisor()
  var rig = Rig {
    position: store.recover(state_here()),
    roster: Roster.new(brewery.parse(brewery_json)),
  }

  rig.roster.restart(everyone)
  Daemons.calls_seen.clear()
  rig
}

pub fn Rig.new() -> Rig {
  _ = store.install(state_here(), settings_with("old"), 0)
  Rig.recover()
}

// Attempt 2 is in force.
pub fn Rig.on_bad_settings() -> Rig {
  var rig = Rig.new()
  expect rig.switch_to("bad") == :committed
  Daemons.calls_seen.clear()
  rig
}

// Attempt 2 is in force, and the chiller has crashed and can't start on it.
pub fn Rig.with_chiller_down() -> Rig {
  var rig = Rig.on_bad_settings()
  Daemons.dies_on.add(("chiller", "settings/2"))
  Daemons.kill("chiller")
  run_for(edit rig.roster, 500ms)
  Daemons.calls_seen.clear()
  rig
}

pub fn Rig.apply(edit self, files: Files, kind: Kind = :plain) -> Verdict {
  switch.apply(state_here(), edit @position, edit @roster, files, 1000, kind)
}

// A change to the chiller's file affects everyone but the taproom.
pub fn Rig.switch_to(edit self, chiller: Str, kind: Kind = :plain) -> Outcome? {
  if @apply(settings_with(chiller), kind) is :attempted(entry) { entry.outcome } else { none }
}

pub fn Rig.revert(edit self, to: Int) -> Text {
  report.headline(revert.run(state_here(), edit @position, edit @roster, to, 1000))
}

// Checks the link, the journal and every daemon that depends on the chiller's file.
pub fn expect_all_on(chiller: Str) {
  expect sets.read_folder("state/current") == settings_with(chiller)
  in_force =
    journal.latest(state_here(), 1)[0].entry().in_force() else panic("settings were installed")
  expect sets.read_folder("state/settings/{in_force}") == settings_with(chiller)
  for name in ["chiller", "fermenter", "logger"] {
    expect Daemons.alive[name].settings == "settings/{in_force}"
  }
}

// Starts a new supervisor, and checks that it keeps any promise that the last one made.
pub fn expect_recovery(promised: Outcome?, sent_before: Bool) {
  var rig = Rig.recover()
  recovered = if rig.position.files == settings_with("new") { "new" } else { "old" }
  expect_all_on(recovered)
  if promised is some(outcome) { expect (recovered == "new") == (outcome is :committed) }
  if sent_before { expect rig.position.next_attempt == 3 }

  Daemons.conduct.clear()
  expect rig.switch_to("newer") == :committed
  expect_all_on("newer")
}

pub fn objected(step: Step, daemon: Name, trouble: Trouble, restarted: List<Name> = []) -> Outcome {
  :rolled_back(:objection(step, Objection { daemon, trouble }), restarted)
}

pub fn takes_back_yes(name: Name, attempt: Attempt, reason: Text) -> Event {
  :replied(name, :no(Request { step: :commit, attempt }, reason))
}

// These are for generated inputs. `Who` is a daemon that a change to the chiller's file affects.
pub type Who = chiller | fermenter | logger
pub type Plan = List<(Who, Step, Conduct)> where it.size <= 6
pub type Tenths = Int where 0 <= it <= 70

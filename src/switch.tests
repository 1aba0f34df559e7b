import io
import sim
import system { FakeDisk, FakeLog }
import tasks
import ./ballot { Objection, Trouble }
import ./desk { Desk, Tray }
import ./daemons { Event }
import ./fake_daemons { Conduct, FakeDaemons }
import ./helpers { brewery_json, max_changes, settings_with, state_here }
import ./journal { Outcome }
import ./protocol { Step }
import ./brewery
import ./report
import ./restarts { Restarts, Slips }
import ./revert
import ./trial { Ruling }

with Fs, Disk, FileInfo, FileControl = FakeDisk.new(),
  Daemons = FakeDaemons.new(),
  Desk = Tray.new(),
  Restarts = Slips.new(brewery.parse(brewery_json)),
  Log = FakeLog.new()

const everyone: List<Name> = ["chiller", "fermenter", "logger", "taproom"]

type Rig { position: Position, roster: Roster }

// Does what a supervisor does when it starts.
fn Rig.recover() -> Rig {
  Daemons.lose_supervisor()
  var rig = Rig {
    position: store.recover(state_here()),
    roster: Roster.new(brewery.parse(brewery_json)),
  }

  rig.roster.restart(everyone)
  Daemons.calls_seen.clear()
  rig
}

fn Rig.new() -> Rig {
  _ = store.install(state_here(), settings_with("old"), 0)
  Rig.recover()
}

fn Rig.apply(edit self, files: Files, kind: Kind = :plain) -> Verdict {
  apply(state_here(), edit @position, edit @roster, files, 1000, kind)
}

// A change to the chiller's file affects everyone but the taproom.
fn Rig.switch_to(edit self, chiller: Str, kind: Kind = :plain) -> Outcome? {
  if @apply(settings_with(chiller), kind) is :attempted(entry) { entry.outcome } else { none }
}

// Checks the link, the journal and every daemon that depends on the chiller's file.
fn expect_all_on(chiller: Str) {
  expect sets.read_folder("state/current") == settings_with(chiller)
  in_force =
    journal.latest(state_here(), 1)[0].entry().in_force() else panic("settings were installed")
  expect sets.read_folder("state/settings/{in_force}") == settings_with(chiller)
  for name in ["chiller", "fermenter", "logger"] {
    expect Daemons.alive[name].settings == "settings/{in_force}"
  }
}

fn objected(step: Step, daemon: Name, trouble: Trouble, restarted: List<Name> = []) -> Outcome {
  :rolled_back(:objection(step, Objection { daemon, trouble }), restarted)
}

test "when all agree, they all prepare and then all commit, and the taproom hears nothing" {
  var rig = Rig.new()
  expect rig.switch_to("new") == :committed
  expect Daemons.calls_seen.join(", ")
    == "prepare chiller, prepare fermenter, prepare logger, "
      + "commit chiller, commit fermenter, commit logger"
  expect_all_on("new")
}

test "a refusal, a death or silence at either step sends everyone back" {
  step = each(Step.prepare, Step.commit)
  (conduct, trouble, is_restarted) = each(
    (Conduct.refuse, Trouble.refused("too cold"), false),
    (Conduct.die, Trouble.died, true),
    (Conduct.agree_then_die, Trouble.died, true),
    (Conduct.ignore, Trouble.silent, false),
    (Conduct.act_silently, Trouble.silent, false),
    (Conduct.repeat_older_yes, Trouble.silent, false),
    (Conduct.hang, Trouble.silent, true),
    (Conduct.be_unreachable, Trouble.unreachable, false),
  )
  var rig = Rig.new()
  Daemons.time_for_helpers = each(none, some(20s))
  Daemons.conduct[("fermenter", step)] = conduct
  restarted: List<Name> = if is_restarted { ["fermenter"] } else { [] }
  expect rig.switch_to("new") == objected(step, "fermenter", trouble, restarted)
  expect_all_on("old")
  expect Daemons.calls_seen.has("commit chiller") == (step is :commit)
  expect not Daemons.calls_seen.any(call => call.ends_with("taproom"))

  Daemons.conduct.clear()
  expect rig.switch_to("new") == :committed
  expect_all_on("new")
}

test "a daemon that has committed and won't go back is restarted" {
  var rig = Rig.new()
  Daemons.conduct[("logger", :commit)] = :refuse
  Daemons.conduct[("chiller", :rollback)] = each(Conduct.refuse, Conduct.ignore, Conduct.die)
  expect rig.switch_to("new") == objected(:commit, "logger", :refused("too cold"), ["chiller"])
  expect_all_on("old")
}

type Fate = goes_back | comes_back | never_ready | dies_at_start

test "the report says of each daemon that had to be restarted whether it came back" {
  var rig = Rig.new(), came_back = List<Text>(), left_down = List<Text>()
  Daemons.conduct[("chiller", :commit)] = :refuse
  for name in ["chiller", "fermenter", "logger"] {
    fate = each(Fate.all)
    if fate is :goes_back { continue }
    Daemons.conduct[(name, :rollback)] = :hang
    if fate is :never_ready { Daemons.never_ready.add(name) }
    if fate is :dies_at_start { Daemons.dies_at_start.add(name) }
    if fate is :comes_back { came_back.push(name) } else { left_down.push(name) }
  }

  var expected = "attempt 2: rolled back: chiller refused to commit (too cold)"
  if not came_back.is_empty() { expected.add("; restarted {came_back.join(", ")}") }
  if not left_down.is_empty() { expected.add("; couldn't restart {left_down.join(", ")}") }
  expect report.headline(rig.apply(settings_with("new"))) == expected
  expect report.history(journal.latest(state_here(), 1))
    .contains("{expected.trim_prefix("attempt 2: ")}\n")
}

test "an affected daemon that dies stays down until the rollback is over, and others don't" {
  var rig = Rig.new()
  Daemons.conduct[("fermenter", each(Step.prepare, Step.commit))] = :die
  Daemons.conduct[("logger", :rollback)] = :ignore  // This makes the rollback outlast the pause.
  Daemons.kill("taproom")
  _ = rig.switch_to("new")
  expect Daemons.calls_seen.last_items(5).join(", ")
    == "rollback logger, start taproom, stop logger, start fermenter, start logger"
  expect_all_on("old")
}

test "an answer counts up to the deadline, and no longer" {
  var rig = Rig.new()
  Daemons.time_to_agree = 4900ms
  expect rig.switch_to("new") == :committed
  Daemons.time_to_agree = 5100ms
  expect rig.switch_to("newer")
    is :rolled_back(:objection(:prepare, Objection { trouble: :silent, .. }), _)
  expect_all_on("new")
}

type Tenths = Int where 0 <= it <= 70
data Pace { to_answer: Tenths, to_roll_back: Tenths }

// The odd hundredths keep any two moments apart. Times are counted from when the step is sent.
test "a daemon is stopped just when it misses its own deadline for the rollback" (
  is_at_commit: Bool,
  to_refuse: Tenths,
  paces: [Pace; 3],
) {
  sim.set_max_delay(0ms)
  var rig = Rig.new()
  step: Step = if is_at_commit { :commit } else { :prepare }
  began = Clock.monotonic() + if is_at_commit { Daemons.time_to_agree } else { 0s }
  refused_at = 100ms * to_refuse + 50ms
  sent_at = min(refused_at, 5s)
  Daemons.conduct[("chiller", step)] = :refuse
  Daemons.stopped_at.clear()

  var expected_stops = Map<Name, MonotonicTime>()
  for at, pace in paces {
    name = everyone[at]
    answered_at = if name == "chiller" { refused_at } else { 100ms * pace.to_answer + 20ms }
    to_roll_back = 100ms * pace.to_roll_back + 10ms
    Daemons.time_to_work[(name, step)] = answered_at
    Daemons.time_to_work[(name, :rollback)] = to_roll_back

    what_is_left = if answered_at > sent_at { 5s - sent_at } else { 0s }
    deadline = sent_at + what_is_left + 5s
    if max(answered_at, sent_at) + to_roll_back > deadline {
      expected_stops[name] = began + deadline
    }
  }

  expect rig.switch_to("new") is :rolled_back(_, restarted) and restarted == expected_stops.keys()
  expect Daemons.stopped_at == expected_stops
  expect_all_on("old")
}

test "an answer that met the deadline counts even if the supervisor was busy past it" {
  var rig = Rig.new()
  Daemons.time_to_agree = 3s
  Daemons.time_to_launch = 6s
  Daemons.kill("taproom")
  expect rig.switch_to("new") == :committed
  expect Daemons.calls_seen.has("start taproom")
}

test "the supervisor sleeps while it waits for answers, even with a daemon held down" {
  var rig = Rig.new()
  Daemons.conduct[("fermenter", :prepare)] = :die
  Daemons.conduct[("logger", :rollback)] = :ignore
  _ = rig.switch_to("new")
  expect Daemons.wait.calls.size < 20
}

test "a switch waits for an affected daemon that's starting" {
  var rig = Rig.new()
  Daemons.kill("logger")
  rig.run_for(1080ms)
  expect rig.roster.states["logger"] is :starting(_)
  expect rig.switch_to("new") == :committed
  expect_all_on("new")
}

test "the death of an unrelated daemon doesn't spoil a switch" {
  var rig = Rig.new()
  Daemons.kill("taproom")
  expect rig.switch_to("new") == :committed
}

test "nobody is disturbed by a set that's the same, is incomplete or needs a daemon that's down" {
  var rig = Rig.new(), partial = settings_with("new")
  partial.swap_remove("taps.conf")
  expect rig.apply(settings_with("old")) == :unchanged
  expect rig.apply(partial) == :refused("the settings have no taps.conf, which a daemon reads")

  Daemons.kill("logger")
  rig.roster.wait([])
  expect rig.apply(settings_with("new")) == :refused("logger isn't running")
  expect Daemons.calls_seen.is_empty() and journal.latest(state_here(), 9).size == 1
}

test "a file that no daemon reads is switched without asking anyone" {
  var rig = Rig.new(), files = settings_with("old")
  files["notes.txt"] = []
  expect rig.apply(files) is :attempted(Entry { outcome: :committed, .. })
  expect Daemons.calls_seen.is_empty() and sets.read_folder("state/current") == files
}

type Who = chiller | fermenter | logger
type Plan = List<(Who, Step, Conduct)> where it.size <= 6
type Plans = List<Plan> where it.size <= 4

test "however the daemons behave, they all end up on the set that staff are told of" (
  plans: Plans,
  have_helpers: Bool,
) {
  var rig = Rig.new(), expected = "old"
  if have_helpers { Daemons.time_for_helpers = 20s }
  for round, plan in plans {
    Daemons.conduct.clear()
    for (who, step, conduct) in plan { Daemons.conduct[(Name(who.name), step)] = conduct }
    is_unanimous = Daemons.conduct.all(((_, step), how) => step is :rollback or how is :agree)
    outcome = rig.switch_to("new {round}")

    // A daemon that dies just after its last yes may be noticed before the end, or after it.
    if not Daemons.conduct.any((_, how) => how is :agree_then_die) {
      expect (outcome == :committed) == is_unanimous
    }

    if outcome == :committed { expected = "new {round}" }
    rig.run_for(1m)
    expect_all_on(expected)
  }
}

fn Rig.run_for(edit self, time: Duration) {
  end = Clock.monotonic() + time
  while Clock.monotonic() < end {
    @roster.wait([], end)
    _ = @roster.update([])
  }
}

// Starts a new supervisor, and checks that it keeps any promise that the last one made.
fn expect_recovery(promised: Outcome?, sent_before: Bool) {
  var rig = Rig.recover()
  recovered = if rig.position.files == settings_with("new") { "new" } else { "old" }
  expect_all_on(recovered)
  if promised is some(outcome) { expect (recovered == "new") == (outcome is :committed) }
  if sent_before { expect rig.position.next_attempt == 3 }

  Daemons.conduct.clear()
  expect rig.switch_to("newer") == :committed
  expect_all_on("newer")
}

test "the power can fail at any point of a switch or of its rollback" {
  var rig = Rig.new()
  Daemons.conduct[("logger", :commit)] = each(Conduct.agree, Conduct.refuse)
  Disk.power_loss_after = each(0..max_changes)
  promised = rig.switch_to("new", each(Kind.plain, Kind.trial(3))) catch _ { none }
  Disk.restart(each(0..4))
  expect_recovery(promised, sent_before: not Daemons.calls_seen.is_empty())
}

test "any one change to the disk can fail" {
  var rig = Rig.new()
  Daemons.conduct[("logger", :commit)] = each(Conduct.agree, Conduct.refuse)
  Fs.failing_changes = [each(0..max_changes)]
  var is_fatal = false
  promised = rig.switch_to("new", each(Kind.plain, Kind.trial(3))) catch _ {
    is_fatal = true
    none
  }

  Fs.failing_changes = []
  if not is_fatal {
    expect_all_on(if promised == :committed { "new" } else { "old" })
  }

  Disk.restart(each(0..2))
  expect_recovery(promised, sent_before: not Daemons.calls_seen.is_empty())
}

test "those tests reach every change that a switch makes" {
  var rig = Rig.new()
  Daemons.conduct[("logger", :commit)] = each(Conduct.agree, Conduct.refuse)
  before = Disk.changes_tried
  _ = rig.switch_to("new")
  expect Disk.changes_tried - before < max_changes
}

test "they reach every change that a revert makes too" {
  var rig = Rig.with_chiller_down()
  before = Disk.changes_tried
  _ = rig.revert(1)
  expect Disk.changes_tried - before < max_changes
}

test "a full disk ends the attempt, and the daemons carry on" {
  var rig = Rig.new()
  Fs.free_bytes = 20 * each(0..70)
  outcome = rig.switch_to("n".repeat(100))
  expect_all_on(if outcome == :committed { "n".repeat(100) } else { "old" })
  expect not Fs.is_folder("state/draft")
}

test "the supervisor can be told to stop at any moment of a switch" {
  var rig = Rig.new()
  Daemons.conduct[("logger", :commit)] = each(Conduct.agree, Conduct.refuse)
  promised = tasks.limit_waits(10ms * each(0..30), () => rig.switch_to("new")) catch _ { none }
  expect_recovery(promised, sent_before: not Daemons.calls_seen.is_empty())
}

test "if the link can't be turned back, the switch fails and no daemon is told to reload" {
  var rig = Rig.new()
  Daemons.conduct[("logger", :commit)] = :ignore
  outcome = tasks.cancel_when(
    () => rig.switch_to("new") catch _ { none },
    () => {
      _ = tasks.sleep(2s)
      Fs.failing_changes = [0]
      _ = tasks.sleep(forever)
    },
  )

  expect outcome is none and Daemons.calls_seen.last() == "commit logger"
  expect_recovery(:rolled_back(:interrupted, []), sent_before: true)
}

type Change = Int where 0 <= it < max_changes
type Mishap = nothing | disk_error(Change) | power_cut(Change, seed: u8) | stop(hundredths: Change)

data Round { is_refused: Bool, mishap: Mishap }
type Rounds = List<Round> where it.size <= 6

// The model is just the last set that was committed. When staff get no answer, either may win.
test "through any run of mishaps, the last committed set is in force and no number is reused" (
  rounds: Rounds,
) {
  var rig = Rig.new(), in_force = "old", highest_heard = 0
  for at, round in rounds {
    offered = "new {at}"
    Daemons.requests_seen.clear()
    Daemons.conduct[("logger", :commit)] = if round.is_refused { :refuse } else { :agree }
    verdict = despite(round.mishap, () => rig.apply(settings_with(offered)))
    if verdict is :attempted(Entry { outcome: :committed, .. }) { in_force = offered }
    if verdict is none or round.mishap is :power_cut(_, _) | :stop(_) { rig = Rig.recover() }
    if verdict is none and rig.position.files == settings_with(offered) { in_force = offered }

    expect_all_on(in_force)
    if round.is_refused { expect in_force != offered }
    if round == Round { is_refused: false, mishap: :nothing } { expect in_force == offered }
    expect Daemons.requests_seen.all(request => request.attempt > highest_heard)
    highest_heard = Daemons.requests_seen.last()?.attempt else highest_heard
  }
}

// Returns none if the switch failed, which ends a supervisor.
fn despite<E>(mishap: Mishap, switch: fn() -> Verdict fails E) -> Verdict? {
  var limit = forever
  match mishap {
    :nothing => {}
    :disk_error(change) => Fs.failing_changes = [change]
    :power_cut(change, _) => Disk.power_loss_after = change
    :stop(delay) => limit = 10ms * delay
  }

  verdict: Verdict? = tasks.limit_waits(limit, switch) catch _ { none }
  Fs.failing_changes = []
  if mishap is :power_cut(_, seed) { Disk.restart(seed) }
  verdict
}

type Harm =
  | flip_bit(at: u16, bit: Bit)
  | drop_byte(at: u16)
  | add_byte(at: u16, byte: u8)
  | cut_short(at: u16)
  | make_unreadable
  | delete

type Bit = Int where 0 <= it < 8
type Refusals = List<Bool> where it.size <= 3

// Returns false if the file is too short to be harmed in that way.
fn inflict(harm: Harm, path: Str) -> Bool {
  size = Fs.files[path].size
  match harm {
    :flip_bit(_, _) | :drop_byte(_) | :cut_short(_) if size == 0 => return false
    :flip_bit(at, bit) => Fs.files[path][at % size] ^= u8(1 << bit)
    :drop_byte(at) => _ = Fs.files[path].remove(at % size)
    :add_byte(at, byte) => Fs.files[path].insert(at % (size + 1), byte)
    :cut_short(at) => Fs.files[path].truncate(at % size)
    :make_unreadable => Fs.denied = [path]
    :delete => _ = Fs.files.swap_remove(path)
  }

  true
}

// `vital` is the latest entry and the files of the set in force, and `spare` is the rest of state/.
data Past { in_force: Files, vital: List<Text>, spare: List<Text> }

// Installs a set, and then makes an attempt for each of `refusals`.
fn live_through(refusals: Refusals) -> Past {
  var rig = Rig.new(), chiller = "old", committed = 1
  for at, is_refused in refusals {
    Daemons.conduct[("chiller", :prepare)] = if is_refused { :refuse } else { :agree }
    _ = rig.switch_to("new {at}")
    if not is_refused { (chiller, committed) = ("new {at}", at + 2) }
  }

  Daemons.conduct.clear()
  in_force = settings_with(chiller)
  var vital: List<Text> = ["state/journal/{refusals.size + 1}.json"]
  for name, _ in in_force { vital.push("state/settings/{committed}/{name}") }
  Past { in_force, vital, spare: Fs.files.keys().filter(path => not vital.has(path)) }
}

// Returns the file that was harmed. Deleting an entry is outside the promise.
fn Past.harm_vital_file(self, harm: Harm, choice: u8) -> Text? {
  path = @vital[choice % @vital.size]
  if harm is :delete and path.ends_with(".json") { return none }
  if inflict(harm, path) { path } else { none }
}

test "any harm to the latest entry or the set in force stops recovery, which names the file" (
  refusals: Refusals,
  harm: Harm,
  choice: u8,
) {
  path = live_through(refusals).harm_vital_file(harm, choice) else return
  message = "recovered {store.recover(state_here()).in_force else 0}" catch e { "{e}" }
  expect message.contains(path.trim_prefix("state/"))
}

test "harm to any other file makes no difference to recovery" (
  refusals: Refusals,
  harm: Harm,
  choice: u8,
) {
  past = live_through(refusals)
  if not past.spare.is_empty() { _ = inflict(harm, past.spare[choice % past.spare.size]) }
  expect store.recover(state_here()).files == past.in_force
}

type Cut = kill(Change) | power_cut(Change, seed: u8) | disk_error(Change)
type Cuts = List<Cut> where it.size <= 3

// Returns the disk as it's left by an install that's cut off.
fn install_until(cut: Cut, files: Files) -> FakeDisk {
  match cut {
    :kill(change) => Disk.snapshot_at = change
    :power_cut(change, _) => Disk.power_loss_after = change
    :disk_error(change) => Fs.failing_changes = [change]
  }

  _ = store.install(state_here(), files, 0) catch _ {}
  Fs.failing_changes = []
  if cut is :power_cut(_, seed) { Disk.restart(seed) }
  Disk.at_snapshot()
}

// Returns the settings that a supervisor would start on.
fn startable_files() -> Files? {
  position = store.recover(state_here()) catch _ { return none }
  if position.in_force is none { none } else { position.files }
}

// Each install that's cut off hands in a set of its own, and the last one hands in `files`.
fn expect_repair(cuts: [Cut], files: Files, startable: Files? = none) {
  cut = cuts.first() else {
    numbers =
      Fs.files.keys().filter_map(path => path.strip_prefix("state/journal/")?.cut('.').0.to_int())
    entry = store.install(state_here(), files, 0)
    expect numbers.all(number => number < entry.attempt)
    if startable is none { expect entry.changed == files.keys() }
    expect startable_files() == files and sets.read_folder("state/current") == files
    return
  }

  offered = settings_with("repair {cuts.size}")
  left = install_until(cut, offered)
  with Fs, Disk, FileInfo, FileControl = take left {
    found = startable_files()
    expect found == startable or found == offered
    expect_repair(cuts[1..], files, found)
  }
}

test "install repairs any such harm under a new number, however often it's cut off" (
  refusals: Refusals,
  harm: Harm,
  choice: u8,
  is_same_set: Bool,
  cuts: Cuts,
) {
  past = live_through(refusals)
  _ = past.harm_vital_file(harm, choice) else return
  expect_repair(cuts, if is_same_set { past.in_force } else { settings_with("mended") })
}

// The daemons take 50 ms over each step, so a trial begins this long after its switch.
const until_trial = 100ms

fn takes_back_yes(name: Name, attempt: Attempt, reason: Text) -> Event {
  :replied(name, :no(Request { step: :commit, attempt }, reason))
}

test "a set on trial is in use but not in force, and is committed when its time is up" {
  sim.set_max_delay(0ms)
  seconds: Seconds = each(1, 3, 86_400)
  var rig = Rig.new()
  began = Clock.monotonic()
  (outcome, _) = tasks.all(
    () => rig.switch_to("new", :trial(seconds)),
    () => {
      _ = tasks.sleep(1s * seconds)
      expect Daemons.alive["chiller"].settings == "settings/2"
      expect journal.load(state_here(), 2).in_force() == 1
    },
  )

  expect outcome == :committed and Clock.monotonic() - began == until_trial + 1s * seconds
  expect_all_on("new")
}

test "a death during a trial sends everyone back, and only the dead daemon is restarted" {
  var rig = Rig.new()
  Daemons.report(1s, :ended("chiller", "killed"))
  expect report.headline(rig.apply(settings_with("new"), :trial(60)))
    == "attempt 2: rolled back: chiller died during the trial; restarted chiller"
  expect Daemons.calls_seen[6..].join(", ") == "rollback fermenter, rollback logger, start chiller"
  expect_all_on("old")
}

test "only an affected daemon can take back its yes, and only to this attempt's commit" {
  var rig = Rig.new()
  Daemons.report(1s, takes_back_yes("fermenter", 1, "old news"))
  Daemons.report(2s, takes_back_yes("taproom", 2, "not my business"))
  Daemons.report(3s, :replied("logger", :no(Request { step: :prepare, attempt: 2 }, "too late")))
  Daemons.report(4s, takes_back_yes("fermenter", 2, "too warm"))
  expect report.headline(rig.apply(settings_with("new"), :trial(60)))
    == "attempt 2: rolled back: fermenter refused to commit (too warm)"
  expect_all_on("old")
}

test "an unaffected daemon that dies during a trial is restarted before it ends" {
  var rig = Rig.new()
  Daemons.report(1s, :ended("taproom", "killed"))
  expect rig.switch_to("new", :trial(3)) == :committed and rig.roster.is_running("taproom")
}

test "a death in a trial's last moments counts, even if the supervisor was busy past the end" {
  var rig = Rig.new()
  Daemons.time_to_launch = 6s
  Daemons.report(1s, :ended("taproom", "killed"))
  Daemons.report(3s, :ended("logger", "killed"))
  expect rig.switch_to("new", :trial(3)) == :rolled_back(:died_on_trial("logger"), ["logger"])
  expect_all_on("old")
}

test "a trial that's cut off is abandoned, however much later the next supervisor starts" {
  var rig = Rig.new()
  expect tasks.limit_waits(500ms * each(1..=6), () => rig.switch_to("new", :trial(3))) fails _
  Disk.restart(each(0..4))
  _ = tasks.sleep(5s)
  expect_recovery(:rolled_back(:interrupted, []), sent_before: true)
  expect journal.load(state_here(), 2).outcome == :rolled_back(:interrupted, [])
}

type Happening = keep | undo | death(Who) | objection(Who) | bystander_dies
type Happenings = List<(Tenths, Happening)> where it.size <= 5

// The model is the ticket's list: the first of these ends the trial. The odd milliseconds keep any
// two moments apart.
test "whatever happens during a trial, the first thing that ends it decides the outcome" (
  happenings: Happenings,
) {
  sim.set_max_delay(0ms)
  var rig = Rig.new(), timed = List<(Duration, Happening)>()
  for at, (tenths, happening) in happenings {
    timed.push((100ms * tenths + 5ms * (at + 1), happening))
  }

  timed.sort_by(((delay, _)) => delay)
  first = timed.first_where(((delay, what)) => delay < 5s and what is not :bystander_dies)?.1
  for (delay, happening) in timed {
    event: Event = match happening {
      :death(who) => :ended(Name(who.name), "killed")
      :objection(who) => takes_back_yes(Name(who.name), 2, "too warm")
      :bystander_dies => :ended("taproom", "killed")
      :keep | :undo => continue
    }

    Daemons.report(until_trial + delay, event)
  }

  (outcome, were_heard) = tasks.all(
    () => rig.switch_to("new", :trial(5)),
    () => tasks.map(timed, ((delay, happening)) => {
      _ = tasks.sleep(until_trial + delay)
      ruling: Ruling = if happening is :keep { :keep } else { :undo(1001) }
      happening is :keep | :undo and Desk.rule(2, ruling, Clock.monotonic())
    }),
  )

  expect match first {
    none | some(:keep) => outcome == :committed
    some(:undo) => outcome is :rolled_back(:undone(1001), _)
    some(:death(who)) => outcome is :rolled_back(:died_on_trial(name), _) and name == who.name
    some(:objection(who)) => outcome is :rolled_back(:objection(:commit, objection), _)
      and objection == Objection { daemon: Name(who.name), trouble: :refused("too warm") }
    some(:bystander_dies) => false
  }

  expect were_heard.count(was_heard => was_heard) == if first is :keep | :undo { 1 } else { 0 }
  rig.run_for(1m)
  expect_all_on(if outcome == :committed { "new" } else { "old" })
}

test "a supervisor that's busy past a trial's end still goes by what happened first" {
  (is_dead, ruling, ruled_at, expected) = each(
    (false, Ruling.undo(1001), 2900ms, Outcome.rolled_back(:undone(1001), [])),
    (false, Ruling.undo(1001), 4s, Outcome.committed),
    (true, Ruling.keep, 2900ms, Outcome.rolled_back(:died_on_trial("logger"), ["logger"])),
  )
  var rig = Rig.new()
  Daemons.time_to_launch = 6s
  Daemons.report(1s, :ended("taproom", "killed"))
  if is_dead { Daemons.report(2500ms, :ended("logger", "killed")) }
  (outcome, was_heard) = tasks.all(
    () => rig.switch_to("new", :trial(3)),
    () => tasks.sleep(ruled_at) is :woke and Desk.rule(2, ruling, Clock.monotonic()),
  )

  expect outcome == expected and was_heard == (ruled_at < 3s)
}

fn Rig.revert(edit self, to: Int) -> Text {
  report.headline(revert.run(state_here(), edit @position, edit @roster, to, 1000))
}

// Attempt 2 is in force.
fn Rig.on_bad_settings() -> Rig {
  var rig = Rig.new()
  expect rig.switch_to("bad") == :committed
  Daemons.calls_seen.clear()
  rig
}

test "a revert asks the affected daemons, and brings back just the set's own files" {
  var rig = Rig.on_bad_settings()
  Fs.write_file("state/settings/1/chiller.pid", "77")
  expect rig.revert(1) == "attempt 3: revert to 1 committed"
  expect Daemons.calls_seen.join(", ")
    == "prepare chiller, prepare fermenter, prepare logger, "
      + "commit chiller, commit fermenter, commit logger"
  expect_all_on("old")
}

test "a running daemon can refuse a revert" {
  var rig = Rig.on_bad_settings()
  step = each(Step.prepare, Step.commit)
  Daemons.conduct[("logger", step)] = :refuse
  expect rig.revert(1)
    == "attempt 3: revert to 1 rolled back: logger refused to {step.name} (too cold)"
  expect_all_on("bad")
}

type Move = commit | refuse | fail_trial | cut_off | restart | revert(to: Small)
type Small = Int where -1 <= it <= 9
type Moves = List<Move> where it.size <= 8

// The model is the chiller's file of each attempt, or none if that wasn't committed.
test "after any history, a revert brings back just the sets that were committed" (moves: Moves) {
  var rig = Rig.new(), in_force = "old", attempts: List<Text?> = ["old"]
  for at, move in moves {
    offered = "new {at}"
    match move {
      :commit => {
        expect rig.switch_to(offered) == :committed
        in_force = offered
        attempts.push(offered)
      }
      :refuse => {
        Daemons.conduct[("logger", :commit)] = :refuse
        expect rig.switch_to(offered) is :rolled_back(_, _)
        Daemons.conduct.clear()
        attempts.push(none)
      }
      :fail_trial => {
        Daemons.report(5s, takes_back_yes("logger", attempts.size + 1, ""))
        expect rig.switch_to(offered, :trial(60)) is :rolled_back(_, _)
        attempts.push(none)
      }
      :cut_off => {
        expect tasks.limit_waits(5s, () => rig.switch_to(offered, :trial(60))) fails _
        rig = Rig.recover()
        attempts.push(none)
      }
      :restart => rig = Rig.recover()
      :revert(to) => {
        headline = rig.revert(to)
        match attempts.get(to - 1) {
          some(some(earlier)) if earlier == in_force => expect headline.starts_with("nothing to do")
          some(some(earlier)) => {
            in_force = earlier
            expect headline == "attempt {attempts.size + 1}: revert to {to} committed"
            attempts.push(in_force)
          }
          else => expect headline == "not attempted: attempt {to} wasn't committed"
        }
      }
    }

    expect_all_on(in_force)
    expect journal.latest(state_here(), 99).size == attempts.size
  }
}

test "any harm to an entry or its set keeps a revert from starting, which names the file" (
  harm: Harm,
  is_entry: Bool,
) {
  var rig = Rig.on_bad_settings()
  file = if is_entry { "journal/1.json" } else { "settings/1/chiller.conf" }
  expect inflict(harm, "state/{file}")
  expect rig.revert(1).starts_with("not attempted: {file} is damaged: ")
  expect Daemons.calls_seen.is_empty() and rig.position.next_attempt == 3
  expect_all_on("bad")
}

// Attempt 2 is in force, and the chiller has crashed and can't start on it.
fn Rig.with_chiller_down() -> Rig {
  var rig = Rig.on_bad_settings()
  Daemons.dies_on.add(("chiller", "settings/2"))
  Daemons.kill("chiller")
  rig.run_for(500ms)
  Daemons.calls_seen.clear()
  rig
}

test "a daemon that's down blocks apply but not revert, which starts it after the commit" {
  var rig = Rig.with_chiller_down()
  Daemons.time_to_agree = 3s  // This outlasts the pause before a restart.
  expect rig.apply(settings_with("old"), each(Kind.plain, Kind.trial(3)))
    == :refused("chiller isn't running")
  expect rig.revert(1) == "attempt 3: revert to 1 committed; restarted chiller"
  expect Daemons.calls_seen.join(", ")
    == "prepare fermenter, prepare logger, commit fermenter, commit logger, start chiller"
  expect_all_on("old")

  expect Rig.recover().position.in_force == 3
  expect report.history(journal.latest(state_here(), 1))
    .ends_with("  revert to 1 committed; restarted chiller\n")
}

test "a daemon that was down is never started on a revert that's rolled back" {
  var rig = Rig.with_chiller_down()
  Daemons.time_to_agree = 3s
  Daemons.conduct[("fermenter", :commit)] = :refuse
  expect rig.revert(1)
    == "attempt 3: revert to 1 rolled back: fermenter refused to commit (too cold); "
      + "couldn't restart chiller"
  expect rig.position.in_force == 2 and not Daemons.started_on.has(("chiller", "settings/3"))
}

type Condition = up | comes_back | stays_down | never_ready

test "a revert lists each daemon that was down by whether it came back, whatever its outcome" {
  var rig = Rig.on_bad_settings(), came_back = List<Text>(), left_down = List<Text>()
  var is_refused = false
  wants_to_refuse = each(false, true)
  for name in ["chiller", "fermenter", "logger"] {
    condition = each(Condition.all)
    if condition is :up {
      if wants_to_refuse { Daemons.conduct[(name, :commit)] = :refuse }
      is_refused = wants_to_refuse
      continue
    }

    Daemons.kill(name)
    if condition is :stays_down { Daemons.dies_at_start.add(name) }
    if condition is :never_ready { Daemons.never_ready.add(name) }
    if condition is :comes_back { came_back.push(name) } else { left_down.push(name) }
  }

  rig.run_for(500ms)
  var expected = List<Text>()
  if not came_back.is_empty() { expected.push("restarted {came_back.join(", ")}") }
  if not left_down.is_empty() { expected.push("couldn't restart {left_down.join(", ")}") }
  headline = rig.revert(1)
  parts = headline.split_text("; ").map(part => Text(part))
  expect (parts[0] == "attempt 3: revert to 1 committed") != is_refused and parts[1..] == expected
  expect report.history(journal.latest(state_here(), 1))
    .ends_with("{headline.trim_prefix("attempt 3: ")}\n")
}

test "through any mishap, a daemon that was down is only started on a revert that stays" {
  is_refused = each(false, true)
  at: Change = each(0..max_changes)
  mishap = each(Mishap.disk_error(at), Mishap.power_cut(at, 1), Mishap.stop(at))
  var rig = Rig.with_chiller_down()
  if is_refused { Daemons.conduct[("logger", :commit)] = :refuse }
  verdict =
    despite(mishap, () => revert.run(state_here(), edit rig.position, edit rig.roster, 1, 1000))
  has_started = Daemons.started_on.has(("chiller", "settings/3"))
  Daemons.dies_on.clear()
  Disk.restart(0)
  is_reverted = Rig.recover().position.in_force == 3
  expect_all_on(if is_reverted { "old" } else { "bad" })
  if has_started { expect is_reverted and not is_refused }
  if verdict is some(:attempted(entry)) {
    expect (entry.outcome is :committed) == is_reverted
    expect entry.restarted() + entry.left_down == ["chiller"]
  }
}

data Overlap { headline: Text, outcome: restarts.Outcome, took: Duration }

// Staff call for a daemon this long after a switch begins.
fn Rig.overlap<E>(
  edit self,
  name: Str,
  delay: Duration,
  switch: fn(edit Rig) -> Text fails E,
) -> Overlap {
  sim.set_max_delay(0ms)
  (headline, (outcome, took)) = tasks.all(
    () => {
      text = switch(edit self) catch _ { panic("the switch failed") }
      @run_for(1m)
      text
    },
    () => {
      _ = tasks.sleep(delay)
      began = Clock.monotonic()
      (restarts.submit(name) catch _ { panic("there was no answer") }, Clock.monotonic() - began)
    },
  )

  Overlap { headline, outcome, took }
}

fn Rig.restart_during(edit self, kind: Kind, name: Str, delay: Duration) -> Overlap {
  @overlap(name, delay, (edit rig) => report.headline(rig.apply(settings_with("new"), kind)))
}

// A fake daemon takes a second to stop, and a tenth to become ready.
fn promptly_restarted(headline: Text) -> Overlap {
  Overlap { headline, outcome: :restarted, took: 1100ms }
}

test "restarting an unaffected daemon neither waits for a switch or a trial nor spoils it" {
  var rig = Rig.new()
  Daemons.time_to_agree = 4s
  expect rig.restart_during(:trial(60), "taproom", each(1s, 5s, 30s, 67500ms))
    == promptly_restarted("attempt 2: committed")
  expect_all_on("new")
}

test "restarting an affected daemon is its death, even if the set would stay before it has ended" {
  (delay, when) =
    each((300ms, "prepare"), (900ms, "commit"), (2s, "the trial"), (3900ms, "the trial"))
  var rig = Rig.new()
  Daemons.time_to_work[("logger", :prepare)] = 500ms
  Daemons.time_to_work[("logger", :commit)] = 500ms
  expect rig.restart_during(:trial(3), "chiller", delay)
    == promptly_restarted("attempt 2: rolled back: chiller died during {when}; restarted chiller")
  expect Daemons.started_on[4..] == [("chiller", "settings/1")]
  expect_all_on("old")
}

test "a switch or a revert that finds a restart under way waits for the new process, and asks it" {
  var rig = Rig.on_bad_settings()
  _ = Restarts.hand_in("chiller")
  if each(false, true) {
    expect rig.revert(1) == "attempt 3: revert to 1 committed"
  } else {
    expect rig.switch_to("old") == :committed
  }

  expect Daemons.calls_seen[..3] == ["stop chiller", "start chiller", "prepare chiller"]
  expect_all_on("old")
}

test "a restart of a daemon that a revert has left out waits for the outcome, and doesn't spoil it" {
  var rig = Rig.with_chiller_down()
  Daemons.time_to_agree = 3s
  found = rig.overlap("chiller", 1s, (edit it) => it.revert(1))
  expect found.headline == "attempt 3: revert to 1 committed; restarted chiller"
  expect found.outcome == :restarted and found.took == 5100ms
  expect Daemons.calls_seen.count(call => call == "start chiller") == 1
  expect_all_on("old")
}

// The logger hangs at prepare. So the rollback is sent by 5 s, and it's stopped at 10 s and started
// at 11 s.
test "a restart doesn't wait for a rollback that another daemon holds up, and isn't done twice" {
  var rig = Rig.new()
  Daemons.conduct[("logger", :prepare)] = :hang
  Daemons.conduct[("chiller", :rollback)] = each(Conduct.agree, Conduct.refuse, Conduct.ignore)
  (delay, cause) = each(
    (1s, "chiller died during prepare"),
    (6s, "logger didn't answer prepare in time"),
    (8950ms, "logger didn't answer prepare in time"),
  )
  expect rig.restart_during(:plain, "chiller", delay)
    == promptly_restarted("attempt 2: rolled back: {cause}; restarted chiller, logger")
  expect Daemons.calls_seen.filter(call => call.ends_with("chiller") and call.starts_with("st"))
    == ["stop chiller", "start chiller"]
  expect_all_on("old")
}

test "a rollback doesn't start a second process for a daemon that staff have had started" {
  var rig = Rig.new()
  Daemons.conduct[("logger", :prepare)] = :hang
  Daemons.conduct[("chiller", :rollback)] = :die
  found = rig.restart_during(:plain, "chiller", 10500ms)
  expect found.outcome == :restarted and found.took == 100ms
  expect found.headline.ends_with("; restarted chiller, logger")
  expect Daemons.calls_seen.count(call => call == "start chiller") == 1
  expect_all_on("old")
}

type Twentieths = Int where 0 <= it <= 280
type RestartCalls = List<(Twentieths, Who?)> where it.size <= 5

// A call with no daemon is for the taproom, which isn't affected.
test "whenever staff restart daemons, each call is soon answered and the settings aren't mixed" (
  plan: Plan,
  calls: RestartCalls,
  has_trial: Bool,
) {
  var rig = Rig.new()
  Daemons.time_to_agree = 1s
  for (who, step, conduct) in plan { Daemons.conduct[(Name(who.name), step)] = conduct }
  (outcome, _) = tasks.all(
    () => {
      found = rig.switch_to("new", if has_trial { :trial(5) } else { :plain })
      rig.run_for(1m)
      found
    },
    () => tasks.map(calls, ((twentieths, who)) => {
      name = Name(who?.name else "taproom")
      _ = tasks.sleep(50ms * twentieths)
      arrived = Clock.monotonic()
      expect restarts.submit(name) == :restarted and Daemons.started_at[name] >= arrived

      // Only another call for the same daemon can hold it up.
      expect Clock.monotonic() - arrived <= 1200ms * calls.count(((_, other)) => other == who)
    }),
  )

  expect_all_on(if outcome == :committed { "new" } else { "old" })
  if outcome != :committed {
    expect Daemons.started_on.all(((name, on)) => name == "taproom" or on == "settings/1")
  }

  if plan.is_empty() and calls.all(((_, who)) => who is none) { expect outcome == :committed }
}

test "a switch is declined if state/ is moved while it waits for a daemon to start" {
  var rig = Rig.new()
  Daemons.never_ready.add("chiller")
  Daemons.kill("chiller")
  rig.run_for(2s)
  (verdict, _) = tasks.all(
    () => rig.apply(settings_with("new")),
    () => {
      _ = tasks.sleep(1s)
      io.rename("state", "away")
      Daemons.report(1s, :replied("chiller", :ready))
    },
  )

  expect verdict == :refused("state/ has been moved or emptied")
  expect Daemons.requests_seen.is_empty() and not io.exists("state")
}

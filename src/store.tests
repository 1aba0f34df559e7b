import ./daemons { Daemons }
import ./helpers { max_changes, settings_with, state_here }
import ./mishaps { Harm, Mishap, despite, inflict }
import ./switch_rig { Rig }

with switch_rig

// Installing and recovering

fn position_on(chiller: Str, in_force: Attempt, next_attempt: Attempt) -> Position {
  files = settings_with(chiller)
  Position { next_attempt, in_force, checksums: damage.checksums(files), files }
}

test "before the first install, nothing is in force" { expect recover(state_here()) == Position {} }

test "the eleventh install follows the tenth" {
  for degrees in 1..=11 { _ = install(state_here(), settings_with("{degrees}"), 0) }
  expect recover(state_here()) == position_on("11", in_force: 11, next_attempt: 12)
  expect journal.latest(state_here(), 3).map(record => record.attempt()) == [9, 10, 11]
  expect sets.read_folder("state/current") == settings_with("11")
}

test "any entry reads back as it was saved" (entry: Entry) {
  journal.create(state_here())
  journal.save(state_here(), entry)
  expect journal.latest(state_here(), 1) == [:intact(entry)]
}

test "recovery undoes a switch that the journal doesn't have as committed" {
  first = install(state_here(), settings_with("old"), 0)
  second = Entry { ..first, attempt: 2, previous: 1, previous_checksums: first.checksums }
  journal.save(state_here(), Entry { ..second, outcome: :unfinished })
  stage(state_here(), 2, settings_with("new"))
  activate(state_here(), 2)
  expect sets.read_folder("state/current") == settings_with("new")

  expect recover(state_here()) == position_on("old", in_force: 1, next_attempt: 3)
  expect sets.read_folder("state/current") == settings_with("old")
  expect journal.load(state_here(), 2).outcome == :rolled_back(:interrupted, [])
}

test "an install after a first one that was cut off gets a new number" {
  first = install(state_here(), settings_with("old"), 0)
  journal.save(state_here(), Entry { ..first, outcome: :unfinished })
  expect recover(state_here()) == Position { next_attempt: 2 }
  expect install(state_here(), settings_with("new"), 0).attempt == 2
  expect sets.read_folder("state/current") == settings_with("new")
}

type Leftover = file | hidden_file | folder | pipe | broken_link | link_to_itself | link_to_outside
type Leftovers = List<Leftover> where it.size <= 6

fn leave(leftover: Leftover, name: Str) {
  path: Path = "state/settings/1/{name}"
  state = io.Folder.open_to_edit("state")
  link = "settings/1/{name}"
  match leftover {
    :file => io.save(path, "cache")
    :hidden_file => state.save("settings/1/.{name}", "cache")
    :folder => io.make_folders("{path}/inner")
    :pipe => file_details.make_pipe(path, 0o600)
    :broken_link => file_details.make_symlink_below(state, link, "nothing")
    :link_to_itself => file_details.make_symlink_below(state, link, name)
    :link_to_outside => file_details.make_symlink_below(state, link, "../../journal/1.json")
  }
}

test "whatever daemons leave beside the settings, those are recovered and can be replaced" (
  leftovers: Leftovers,
) {
  _ = install(state_here(), settings_with("old"), 0)
  for at, leftover in leftovers { leave(leftover, "leftover {at}") }
  recovered = recover(state_here())
  expect recovered.in_force == 1
  expect recovered.files == settings_with("old")

  _ = install(state_here(), settings_with("new"), 0)
  expect recover(state_here()).files == settings_with("new")
}

// A disk that fails

test "whenever the power fails, an install is whole or not there at all" {
  _ = install(state_here(), settings_with("old"), 0)
  Disk.power_loss_after = each(0..45)
  entry: Entry? = install(state_here(), settings_with("new"), 0) catch _ { none }
  Disk.restart(each(0..4))

  files = recover(state_here()).files
  expect files == settings_with("new") or (entry is none and files == settings_with("old"))
  expect sets.read_folder("state/current") == files
}

test "what's recovered after a kill outlasts a power cut" {
  _ = install(state_here(), settings_with("old"), 0)
  Disk.snapshot_at = each(0..max_changes)
  _ = install(state_here(), settings_with("new"), 0)
  killed = Disk.at_snapshot()
  with Fs, Disk, FileInfo, FileControl = take killed {
    recovered = recover(state_here())
    Disk.restart(each(0..3))
    expect recover(state_here()) == recovered
  }
}

test "what's recovered after the disk has failed outlasts a power cut" {
  _ = install(state_here(), settings_with("old"), 0)
  Fs.failing_changes = [each(0..max_changes)]
  _ = install(state_here(), settings_with("new"), 0) catch _ {}
  Fs.failing_changes = []
  recovered = recover(state_here())
  Disk.restart(each(0..3))
  expect recover(state_here()) == recovered
}

// The disk fails once, or from then on.
test "a commit that fails is either not in the journal, or is said to be in doubt" {
  first = install(state_here(), settings_with("old"), 0)
  entry = Entry { ..first, attempt: 2, outcome: :unfinished }
  state = state_here()
  var endings = Set<Text>()
  for call in 0..40 {
    for later in [0, 100] {
      journal.save(state, entry)
      Fs.failing_calls = [call] + List.filled(later, 0)
      ending: Text = {
        commit(state, entry)
        "saved"
      } catch e {
        match e {
          io.Error(_) => "lost"
          InDoubt(doubt) => if doubt.unreadable is none { "found" } else { "unreadable" }
        }
      }

      Fs.failing_calls = []
      endings.add(ending)
      is_committed = journal.load(state, 2).outcome is :committed
      if ending != "unreadable" { expect is_committed == (ending != "lost") }
    }
  }

  expect endings == Set.of(["saved", "lost", "found", "unreadable"])
}

// Damage and repair

test "a damaged journal stops recovery, which doesn't guess" {
  _ = install(state_here(), settings_with("old"), 0)
  Fs.write_file("state/journal/2.json", `{"attempt":2,`)
  expect recover(state_here()) fails _
}

test "an entry that holds another attempt's number counts as damaged" {
  for chiller in ["old", "new"] { _ = install(state_here(), settings_with(chiller), 0) }
  Fs.write_file("state/journal/2.json", copy Fs.files["state/journal/1.json"])
  message = "{recover(state_here()).next_attempt}" catch e { "{e}" }
  expect message == "journal/2.json is damaged: it holds attempt 1"
}

test "an entry with any one bit flipped, or cut short anywhere, stops recovery" {
  for chiller in ["old", "new"] { _ = install(state_here(), settings_with(chiller), 0) }
  path = "state/journal/2.json"
  saved = copy Fs.files[path]
  for at in 0..saved.size {
    Fs.files[path] = copy saved[..at]
    expect recover(state_here()) fails _
    for bit in 0..8 {
      Fs.files[path] = saved
      Fs.files[path][at] ^= u8(1 << bit)
      expect recover(state_here()) fails _
    }
  }
}

test "a set with no files is damaged if its folder is gone" {
  _ = install(state_here(), Files(), 0)
  expect recover(state_here()).in_force == 1
  io.remove_tree("state/settings/1")
  expect recover(state_here()) fails Damage { file: "settings/1", .. }
}

test "a journal that's gone or has no entry counts as emptied, however much of it is asked for" {
  if each(false, true) { Fs.write_file("state/journal/notes.txt", "") }
  expect journal.check_not_emptied(state_here()) fails MovedOrEmptied {}
  expect journal.latest(state_here(), each(0, 1, 9)) fails MovedOrEmptied {}
  expect recover(state_here()) == Position {}
}

test "a journal that can't be listed isn't taken for an empty one" {
  _ = install(state_here(), settings_with("old"), 0)
  Fs.denied = ["state/journal"]
  expect recover(state_here()) fails _
}

type Refusals = List<Bool> where it.size <= 3

// `vital` is the latest entry and the files of the set in force, and `spare` is the rest of state/.
data Past { in_force: Files, vital: List<Text>, spare: List<Text> }

// Installs a set, and then makes an attempt for each of `refusals`.
fn live_through(refusals: Refusals) -> Past {
  var rig = Rig.new(), chiller = "old", committed = 1
  for at, is_refused in refusals {
    Daemons.conduct[("chiller", :prepare)] = if is_refused { :refuse } else { :agree }
    _ = rig.switch_to("new {at}")
    if not is_refused { (chiller, committed) = ("new {at}", at + 2) }
  }

  Daemons.conduct.clear()
  in_force = settings_with(chiller)
  var vital: List<Text> = ["state/journal/{refusals.size + 1}.json"]
  for name, _ in in_force { vital.push("state/settings/{committed}/{name}") }
  Past { in_force, vital, spare: Fs.files.keys().filter(path => not vital.has(path)) }
}

// Returns the file that was harmed. Deleting an entry is outside the promise.
fn Past.harm_vital_file(self, harm: Harm, choice: u8) -> Text? {
  path = @vital[choice % @vital.size]
  if harm is :delete and path.ends_with(".json") { return none }
  if inflict(harm, path) { path } else { none }
}

test "any harm to the latest entry or the set in force stops recovery, which names the file" (
  refusals: Refusals,
  harm: Harm,
  choice: u8,
) {
  path = live_through(refusals).harm_vital_file(harm, choice) else return
  message = "recovered {recover(state_here()).in_force else 0}" catch e { "{e}" }
  expect message.contains(path.trim_prefix("state/"))
}

test "harm to any other file makes no difference to recovery" (
  refusals: Refusals,
  harm: Harm,
  choice: u8,
) {
  past = live_through(refusals)
  if not past.spare.is_empty() { _ = inflict(harm, past.spare[choice % past.spare.size]) }
  expect recover(state_here()).files == past.in_force
}

// These are the mishaps that can cut an install off.
type Cut = Mishap where it is :kill(_) | :power_cut(_, _) | :disk_error(_)
type Cuts = List<Cut> where it.size <= 3

// Returns the settings that a supervisor would start on.
fn startable_files() -> Files? {
  position = recover(state_here()) catch _ { return none }
  if position.in_force is none { none } else { position.files }
}

// Each install that's cut off hands in a set of its own, and the last one hands in `files`.
fn expect_repair(cuts: [Cut], files: Files, startable: Files? = none) {
  cut = cuts.first() else {
    numbers =
      Fs.files.keys().filter_map(path => path.strip_prefix("state/journal/")?.cut('.').0.to_int())
    entry = install(state_here(), files, 0)
    expect numbers.all(number => number < entry.attempt)
    if startable is none { expect entry.changed == files.keys() }
    expect startable_files() == files and sets.read_folder("state/current") == files
    return
  }

  offered = settings_with("repair {cuts.size}")
  _ = despite(cut, () => install(state_here(), offered, 0))
  left = Disk.at_snapshot()
  with Fs, Disk, FileInfo, FileControl = take left {
    found = startable_files()
    expect found == startable or found == offered
    expect_repair(cuts[1..], files, found)
  }
}

test "install repairs any such harm under a new number, however often it's cut off" (
  refusals: Refusals,
  harm: Harm,
  choice: u8,
  is_same_set: Bool,
  cuts: Cuts,
) {
  past = live_through(refusals)
  _ = past.harm_vital_file(harm, choice) else return
  expect_repair(cuts, if is_same_set { past.in_force } else { settings_with("mended") })
}

import system { FakeDisk }
import ./helpers { max_changes, settings_with, state_here }

with Fs, Disk, FileInfo, FileControl = FakeDisk.new()

fn position_on(chiller: Str, in_force: Attempt, next_attempt: Attempt) -> Position {
  files = settings_with(chiller)
  Position { next_attempt, in_force, checksums: damage.checksums(files), files }
}

test "before the first install, nothing is in force" { expect recover(state_here()) == Position {} }

test "the eleventh install follows the tenth" {
  for degrees in 1..=11 { _ = install(state_here(), settings_with("{degrees}"), 0) }
  expect recover(state_here()) == position_on("11", in_force: 11, next_attempt: 12)
  expect journal.latest(state_here(), 3).map(record => record.attempt()) == [9, 10, 11]
  expect sets.read_folder("state/current") == settings_with("11")
}

test "recovery undoes a switch that the journal doesn't have as committed" {
  first = install(state_here(), settings_with("old"), 0)
  second = Entry { ..first, attempt: 2, previous: 1, previous_checksums: first.checksums }
  journal.save(state_here(), Entry { ..second, outcome: :unfinished })
  stage(state_here(), 2, settings_with("new"))
  activate(state_here(), 2)
  expect sets.read_folder("state/current") == settings_with("new")

  expect recover(state_here()) == position_on("old", in_force: 1, next_attempt: 3)
  expect sets.read_folder("state/current") == settings_with("old")
  expect journal.load(state_here(), 2).outcome == :rolled_back(:interrupted, [])
}

test "whenever the power fails, an install is whole or not there at all" {
  _ = install(state_here(), settings_with("old"), 0)
  Disk.power_loss_after = each(0..45)
  entry: Entry? = install(state_here(), settings_with("new"), 0) catch _ { none }
  Disk.restart(each(0..4))

  files = recover(state_here()).files
  expect files == settings_with("new") or (entry is none and files == settings_with("old"))
  expect sets.read_folder("state/current") == files
}

test "what's recovered after a kill outlasts a power cut" {
  _ = install(state_here(), settings_with("old"), 0)
  Disk.snapshot_at = each(0..max_changes)
  _ = install(state_here(), settings_with("new"), 0)
  killed = Disk.at_snapshot()
  with Fs, Disk, FileInfo, FileControl = take killed {
    recovered = recover(state_here())
    Disk.restart(each(0..3))
    expect recover(state_here()) == recovered
  }
}

test "what's recovered after the disk has failed outlasts a power cut" {
  _ = install(state_here(), settings_with("old"), 0)
  Fs.failing_changes = [each(0..max_changes)]
  _ = install(state_here(), settings_with("new"), 0) catch _ {}
  Fs.failing_changes = []
  recovered = recover(state_here())
  Disk.restart(each(0..3))
  expect recover(state_here()) == recovered
}

// The disk fails once, or from then on.
test "a commit that fails is either not in the journal, or is said to be in doubt" {
  first = install(state_here(), settings_with("old"), 0)
  entry = Entry { ..first, attempt: 2, outcome: :unfinished }
  state = state_here()
  var endings = Set<Text>()
  for call in 0..40 {
    for later in [0, 100] {
      journal.save(state, entry)
      Fs.failing_calls = [call] + List.filled(later, 0)
      ending: Text = {
        commit(state, entry)
        "saved"
      } catch e {
        match e {
          io.Error(_) => "lost"
          InDoubt(doubt) => if doubt.unreadable is none { "found" } else { "unreadable" }
        }
      }

      Fs.failing_calls = []
      endings.add(ending)
      is_committed = journal.load(state, 2).outcome is :committed
      if ending != "unreadable" { expect is_committed == (ending != "lost") }
    }
  }

  expect endings == Set.of(["saved", "lost", "found", "unreadable"])
}

type Leftover = file | hidden_file | folder | pipe | broken_link | link_to_itself | link_to_outside
type Leftovers = List<Leftover> where it.size <= 6

fn leave(leftover: Leftover, name: Str) {
  path: Path = "state/settings/1/{name}"
  state = io.Folder.open_to_edit("state")
  link = "settings/1/{name}"
  match leftover {
    :file => io.save(path, "cache")
    :hidden_file => state.save("settings/1/.{name}", "cache")
    :folder => io.make_folders("{path}/inner")
    :pipe => file_details.make_pipe(path, 0o600)
    :broken_link => file_details.make_symlink_below(state, link, "nothing")
    :link_to_itself => file_details.make_symlink_below(state, link, name)
    :link_to_outside => file_details.make_symlink_below(state, link, "../../journal/1.json")
  }
}

test "whatever daemons leave beside the settings, those are recovered and can be replaced" (
  leftovers: Leftovers,
) {
  _ = install(state_here(), settings_with("old"), 0)
  for at, leftover in leftovers { leave(leftover, "leftover {at}") }
  recovered = recover(state_here())
  expect recovered.in_force == 1
  expect recovered.files == settings_with("old")

  _ = install(state_here(), settings_with("new"), 0)
  expect recover(state_here()).files == settings_with("new")
}

test "a damaged journal stops recovery, which doesn't guess" {
  _ = install(state_here(), settings_with("old"), 0)
  Fs.write_file("state/journal/2.json", `{"attempt":2,`)
  expect recover(state_here()) fails _
}

test "an entry that holds another attempt's number counts as damaged" {
  for chiller in ["old", "new"] { _ = install(state_here(), settings_with(chiller), 0) }
  Fs.write_file("state/journal/2.json", copy Fs.files["state/journal/1.json"])
  message = "{recover(state_here()).next_attempt}" catch e { "{e}" }
  expect message == "journal/2.json is damaged: it holds attempt 1"
}

test "an entry with any one bit flipped, or cut short anywhere, stops recovery" {
  for chiller in ["old", "new"] { _ = install(state_here(), settings_with(chiller), 0) }
  path = "state/journal/2.json"
  saved = copy Fs.files[path]
  for at in 0..saved.size {
    Fs.files[path] = copy saved[..at]
    expect recover(state_here()) fails _
    for bit in 0..8 {
      Fs.files[path] = saved
      Fs.files[path][at] ^= u8(1 << bit)
      expect recover(state_here()) fails _
    }
  }
}

test "a set with no files is damaged if its folder is gone" {
  _ = install(state_here(), Files(), 0)
  expect recover(state_here()).in_force == 1
  io.remove_tree("state/settings/1")
  expect recover(state_here()) fails Damage { file: "settings/1", .. }
}

test "a journal that's gone or has no entry counts as emptied, however much of it is asked for" {
  if each(false, true) { Fs.write_file("state/journal/notes.txt", "") }
  expect journal.check_not_emptied(state_here()) fails MovedOrEmptied {}
  expect journal.latest(state_here(), each(0, 1, 9)) fails MovedOrEmptied {}
  expect recover(state_here()) == Position {}
}

test "a journal that can't be listed isn't taken for an empty one" {
  _ = install(state_here(), settings_with("old"), 0)
  Fs.denied = ["state/journal"]
  expect recover(state_here()) fails _
}

test "any entry reads back as it was saved" (entry: Entry) {
  journal.create(state_here())
  journal.save(state_here(), entry)
  expect journal.latest(state_here(), 1) == [:intact(entry)]
}

test "an install after a first one that was cut off gets a new number" {
  first = install(state_here(), settings_with("old"), 0)
  journal.save(state_here(), Entry { ..first, outcome: :unfinished })
  expect recover(state_here()) == Position { next_attempt: 2 }
  expect install(state_here(), settings_with("new"), 0).attempt == 2
  expect sets.read_folder("state/current") == settings_with("new")
}

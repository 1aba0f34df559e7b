// The sets of settings in the state folder. settings/N holds what attempt N handed in, and never
// changes. `current` is a link to one of those, so that one rename switches every file.
import file_details
import io
import ./journal { Entry }
import ./protocol { Attempt }
import ./sets { Files }

// Where the journal has got to.
pub data Position { next_attempt: Attempt = 1, in_force: Attempt? = none, files: Files = Files() }

pub fn stage(state: Path, attempt: Attempt, files: Files) {
  write_draft(state, files) catch e {
    io.remove_tree("{state}/draft")  // It may be what has filled the disk.
    fail e
  }

  io.make_folders("{state}/settings")
  io.rename("{state}/draft", "{state}/settings/{attempt}")
}

fn write_draft(state: Path, files: Files) {
  io.remove_tree("{state}/draft")
  draft = io.Folder.open_or_create("{state}/draft")
  for name, contents in files {
    draft.create_new(name, replacing: none, mode: 0o400).add(contents)
  }

  draft.sync_tree()
}

// Points `current` at an attempt's settings. After a failure it may point at either set.
pub fn activate(state: Path, attempt: Attempt) {
  // Going back to a set that was never left mustn't need a disk that can be written.
  target = "settings/{attempt}"
  linked = file_details.link_target("{state}/current") catch io.Error { reason: :missing, .. } {
    []
  }

  if linked == target.bytes { return }

  // The link needn't be durable, since `recover` always sets it from the journal.
  folder = io.Folder.open_to_edit(state)
  folder.remove("next", durable: false)
  file_details.make_symlink_below(folder, "next", target)
  folder.rename("next", "current", durable: false)
}

// Undoes an attempt that was cut off. No daemon may be running.
pub fn recover(state: Path) -> Position {
  [last] = journal.latest(state, 1) else return Position {}
  if last.outcome is :unfinished {
    record_rollback(state, Entry { ..last, outcome: :rolled_back(:interrupted, []) })
  }

  next_attempt = last.attempt + 1
  in_force = last.in_force() else return Position { next_attempt }
  activate(state, in_force)
  Position { next_attempt, in_force, files: sets.read_folder("{state}/settings/{in_force}") }
}

// An entry that's left unfinished counts as rolled back too, so a full disk needn't stop anything.
pub fn record_rollback(state: Path, entry: Entry) {
  journal.save(state, entry) catch e {
    Log.line("the journal couldn't record that attempt {entry.attempt} was rolled back: {e}")
  }
}

// Puts a set in force without asking anyone. No daemon may be running.
pub fn install(state: Path, files: Files, user: Int) -> Entry {
  position = recover(state)
  var entry = Entry {
    attempt: position.next_attempt,
    previous: position.in_force,
    began: Clock.now(),
    user,
    changed: sets.changed(position.files, files),
    affected: [],
  }

  journal.save(state, entry)
  stage(state, entry.attempt, files)
  entry.outcome = :committed
  journal.save(state, entry)
  activate(state, entry.attempt)
  entry
}

// The sets of settings in the state folder. settings/N holds what attempt N handed in, and never
// changes. `current` is a link to one of those, so that one rename switches every file.
import file_details
import io
import ./damage { Checksums, Damage }
import ./journal { Entry, Record }
import ./lineage { follows, is_abandoned, is_sound, is_up_to_date }
import ./protocol { Attempt }
import ./sets { Files, Name }
import ./state_folder { MovedOrEmptied, StateFolder }

// Where the journal has got to.
pub data Position {
  next_attempt: Attempt = 1,
  in_force: Attempt? = none,
  checksums: Checksums? = none,  // as the journal has them for the set in force
  files: Files = Files(),
}

pub fn stage(state: StateFolder, attempt: Attempt, files: Files) {
  write_draft(state, files) catch e {
    state.folder.remove_tree("draft")  // It may be what has filled the disk.
    fail e
  }

  state.folder.make_folders("settings")
  state.folder.rename("draft", folder_of(attempt))
}

fn folder_of(attempt: Attempt) -> Text { "settings/{attempt}" }

fn write_draft(state: StateFolder, files: Files) {
  state.folder.remove_tree("draft")
  state.folder.make_folders("draft", durable: false)
  draft = state.folder.subfolder("draft")
  for name, contents in files {
    draft.create_new(name, replacing: none, mode: 0o400).add(contents)
  }

  draft.sync_tree()
}

// Reads just the files that were staged, since daemons may have left their own beside them.
pub fn read_staged(state: StateFolder, attempt: Attempt, checksums: Checksums?) -> Files {
  claim if succeeds and checksums is some(expected) { matches(result, expected) }

  var files = Files()
  for name in checksums?.keys() else plain_files_in(state, attempt) {
    file = "{folder_of(attempt)}/{name}"
    contents = state.folder.read(file) catch e { fail damage.unreadable(file, e) }

    if checksums is some(expected) and expected[name] != damage.checksum(contents) {
      fail Damage { file, problem: "it has changed since it was saved" }
    }

    files[name] = contents
  }

  // Even a set with no files needs its folder, for `current` to lead to.
  if not state.folder.exists(folder_of(attempt)) {
    fail Damage { file: folder_of(attempt), problem: "it's gone" }
  }

  files
}

pub spec fn matches(files: Files, checksums: Checksums) -> Bool {
  (every name, _ in checksums { files.has(name) })
    and every name, contents in files { checksums.get(name) == damage.checksum(contents) }
}

// This is the best guess at which files belong to a set that has no checksums.
fn plain_files_in(state: StateFolder, attempt: Attempt) -> List<Name> {
  entries = state.folder.list(folder_of(attempt)) catch e {
    fail damage.unreadable(folder_of(attempt), e)
  }

  entries.filter(entry => entry.stat.kind is :file).filter_map(entry => Name.of(entry.name))
}

// Points `current` at an attempt's settings. After a failure it may point at either set.
pub fn activate(state: StateFolder, attempt: Attempt) {
  // Going back to a set that was never left mustn't need a disk that can be written.
  folder = state.folder
  target = folder_of(attempt)
  linked = file_details.link_target_in(folder, "current") catch io.Error { reason: :missing, .. } {
    []
  }

  if linked == target.bytes { return }

  // The link needn't be durable, since `recover` always sets it from the journal.
  folder.remove("next", durable: false)
  file_details.make_symlink_below(folder, "next", target)
  folder.rename("next", "current", durable: false)
}

// Undoes an attempt that was cut off, and fails if there's damage. No daemon may be running.
pub fn recover(state: StateFolder) -> Position {
  // It only goes on from a latest entry that's intact, and with the files that it has checksums
  // for.
  claim if succeeds {
    last salvage(_) returned (position, none) and identical(position, result)
  }

  claim if succeeds {
    (journal.latest failed MovedOrEmptied {} and result.in_force is none)
      or (last journal.latest(_, _) returned found
        and found is [:intact(entry)]
        and (result.in_force is none or has_files_of(result, entry)))
  }

  claim never uses journal.save except [salvage]
  claim salvage.calls.size == 1
  claim before salvage(from) { identical(from, state) }

  // The link is turned to that set and to no other, and its files are the ones that are returned.
  claim if succeeds {
    every activate(_, attempt) returned _ { result.in_force == attempt }
  }

  claim if succeeds and result.in_force is some(attempt) {
    activate(state, attempt) returned _ and any read_staged(from, staged, _) returned files {
      identical(from, state) and staged == attempt and identical(files, result.files)
    }
  }

  (position, damaged) = salvage(state)
  if damaged is some(found) { fail found }
  position
}

spec fn has_files_of(position: Position, entry: Entry) -> Bool {
  identical(position.checksums, entry.checksums_in_force())
    and if position.checksums is some(expected) { matches(position.files, expected) }
}

// What was read from the journal is the last of these records, or there are none and it was empty.
spec fn found_end_of(records: [Record]) -> Bool {
  journal.latest(_, 1) returned records.last_items(1)
    or (records.is_empty() and journal.latest failed MovedOrEmptied {})
}

// Recovers as much as can be known. After damage, the position has no files.
fn salvage(state: StateFolder) -> (Position, Damage?) {
  // It settles on the last set that was ever committed, and on a number that no entry has.
  claim every records: List<Record> {
    if succeeds and is_sound(records) and found_end_of(records) { is_up_to_date(result.0, records) }
  }

  claim journal.latest.calls.size == 1
  claim before journal.latest(from, count) { identical(from, state) and count == 1 }
  claim before journal.save(_, saved) {
    last journal.latest(_, _) returned found
      and found is [:intact(was)]
      and is_abandoned(was, saved)
  }

  // A damaged set keeps its checksums, so it's still refused after a repair that's cut off.
  claim if succeeds and result.0.in_force is not none {
    last journal.latest(_, _) returned found
      and found is [:intact(entry)]
      and identical(result.0.checksums, entry.checksums_in_force())
  }

  claim if succeeds {
    every activate(_, attempt) returned _ { result.0.in_force == attempt }
  }

  claim if succeeds and result.1 is not none { result.0.files.is_empty() }

  // The journal is empty until the first install.
  record = (journal.latest(state, 1)[0]) catch MovedOrEmptied {} { return (Position {}, none) }
  var position = Position { next_attempt: record.attempt() + 1 }
  last = record.entry() catch found { return (position, found) }
  if last.outcome is :unfinished {
    record_ending(state, Entry { ..last, outcome: :rolled_back(:interrupted, []) })
  }

  in_force = last.in_force() else return (position, none)
  position.in_force = in_force
  position.checksums = last.checksums_in_force()
  activate(state, in_force)
  position.files = read_staged(state, in_force, position.checksums) catch Damage(found) {
    return (position, found)
  }

  (position, none)
}

// Saves how an attempt ended, once that can no longer change which set is in force. A commit has
// been saved before this, and an entry that's left unfinished counts as rolled back. So a full disk
// needn't stop anything.
pub fn record_ending(state: StateFolder, entry: Entry) {
  journal.save(state, entry) catch e {
    if entry.outcome is :committed {
      Log.line("the journal couldn't record which daemons attempt {entry.attempt} restarted: {e}")
    } else {
      Log.line("the journal couldn't record that attempt {entry.attempt} was rolled back: {e}")
    }
  }
}

// A commit whose save failed, but which may be in the journal all the same.
pub data InDoubt {
  attempt: Attempt,
  cause: io.Error,
  unreadable: LogLine? = none,  // why its entry couldn't be read back, if it couldn't
}

pub InDoubt is Shown {
  fn text(self) -> LogLine {
    "attempt {@attempt} may be in force, since the journal failed: {@cause}"
  }
}

// Puts an attempt's set in force, by saving its entry as committed. If this fails with an io.Error,
// the old set is still in force. After InDoubt, neither is safe to promise.
pub fn commit(state: StateFolder, entry: Entry) {
  journal.save(state, Entry { ..entry, outcome: :committed }) catch cause {
    // A save that fails may still have replaced the entry.
    doubt = InDoubt { attempt: entry.attempt, cause }
    found = journal.load(state, entry.attempt) catch e {
      fail InDoubt { ..doubt, unreadable: "{e}" }
    }

    if found.outcome is :committed { fail doubt }
    fail cause
  }
}

// Puts a set in force without asking anyone, which also repairs any damage. No daemon may be
// running.
pub fn install(state: StateFolder, files: Files, user: Int) -> Entry {
  // Once it has recovered, it saves only the next attempt, and commits it only after staging it.
  claim before journal.save(_, saved) {
    not salvage returned _ or (last salvage(_) returned (position, _) and follows(saved, position))
  }

  claim before journal.save(_, saved) {
    if saved.outcome is :committed {
      saved.checksums == damage.checksums(files) and any stage(_, attempt, staged) returned _ {
        attempt == saved.attempt and identical(staged, files)
      }
    }
  }

  // It succeeds just when its commit has been saved.
  claim succeeds == any journal.save(_, saved) returned _ { saved.outcome is :committed }

  // If that save fails, it's in doubt unless the journal was then seen not to have the commit.
  claim if fails and not fails InDoubt(_) { is_uncommitted() }
  claim if fails InDoubt(_) {
    any journal.save(_, saved) failed _ { saved.outcome is :committed }
  }

  (position, _) = salvage(state)
  entry = Entry {
    attempt: position.next_attempt,
    previous: position.in_force,
    began: Clock.now(),
    user,
    changed: sets.changed(position.files, files),
    affected: [],
    checksums: damage.checksums(files),
    previous_checksums: position.checksums,
  }

  journal.create(state)
  journal.save(state, entry)
  stage(state, entry.attempt, files)
  commit(state, entry)
  activate(state, entry.attempt) catch e {
    Log.line("state/current is left for serve to turn, since the disk failed: {e}")
  }

  Entry { ..entry, outcome: :committed }
}

// No commit was saved. If one was tried, the journal was then seen not to have it.
pub spec fn is_uncommitted() -> Bool {
  (every journal.save(_, saved) returned _ { saved.outcome is not :committed })
    and after journal.save(_, saved) failed _ {
      saved.outcome is not :committed or any journal.load(_, attempt) returned found {
        attempt == saved.attempt and found.outcome is not :committed
      }
    }
}

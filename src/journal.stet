// The journal has one file for each attempt, which is replaced in one step when the attempt ends.
// Its latest entry alone decides which settings are in force.
import io
import json { Json }
import ./ballot { Objection }
import ./damage { Checksums, Damage }
import ./protocol { Attempt, Step }
import ./sets { Name }
import ./state_folder { MovedOrEmptied, StateFolder }

pub data Entry {
  attempt: Attempt,
  previous: Attempt?,  // whose settings were in force when it began
  began: Moment,
  user: Int,
  changed: List<Name>,
  affected: List<Name>,
  revert_to: Attempt? = none,  // whose set it brings back, if it's a revert
  unasked: List<Name> = [],    // the affected daemons that were down when a revert began
  outcome: Outcome = :unfinished,
  // A rollback lists the daemons that it restarted in its outcome. A commit's can't go there, since
  // journals already have `committed` as a bare word. `restarted` returns whichever list applies.
  restarted_after_commit: List<Name> = [],
  left_down: List<Name> = [],  // the daemons that couldn't be restarted
  // These are of its own set and of the previous one. Sets from before there were checksums have
  // none.
  checksums: Checksums? = none,
  previous_checksums: Checksums? = none,
}

pub Entry is Json { is_saved = true }

pub type Outcome = unfinished | committed | rolled_back(Cause, restarted: List<Name>)

pub type Cause =
  | objection(Step, Objection)
  | died_on_trial(Name)
  | undone(user: Int)
  | disk(problem: Text)
  | interrupted

// What's found in the journal under an attempt's number.
pub type Record = intact(Entry) | damaged(Attempt, Damage)

pub fn Record.attempt(self) -> Attempt {
  match self {
    :intact(entry) => entry.attempt
    :damaged(attempt, _) => attempt
  }
}

// Fails if it's damaged.
pub fn Record.entry(self) -> Entry {
  match self {
    :intact(entry) => entry
    :damaged(_, found) => fail found
  }
}

pub fn Entry.voters(self) -> List<Name> {
  claim every name: Name {
    result.has(name) == (@affected.has(name) and not @unasked.has(name))
  }

  @affected.filter(name => not @unasked.has(name))
}

pub fn Entry.restarted(self) -> [Name] {
  if @outcome is :rolled_back(_, restarted) { restarted } else { @restarted_after_commit }
}

pub fn Entry.in_force(self) -> Attempt? {
  if @outcome is :committed { @attempt } else { @previous }
}

pub fn Entry.checksums_in_force(self) -> Checksums? {
  if @outcome is :committed { @checksums } else { @previous_checksums }
}

// Only `install` does this, so a supervisor never begins a second journal while the first is away.
pub fn create(state: StateFolder) { state.folder.make_folders("journal") }

pub fn save(state: StateFolder, entry: Entry) {
  members = json.encode(entry).trim_prefix("\{")
  state.folder.save("journal/{name_of(entry.attempt)}", sealed("{members}\n"))
}

// An entry's first member is the checksum of every byte that follows it.
fn sealed(rest: [u8]) -> List<u8> {
  concat(["\{\"checksum\":\"{damage.checksum(rest)}\",", rest])
}

pub fn load(state: StateFolder, attempt: Attempt) -> Entry {
  claim if succeeds { result.attempt == attempt }

  file = "journal/{name_of(attempt)}"
  saved = state.folder.read(file) catch e { fail damage.unreadable(file, e) }
  entry = parse(saved) else fail Damage { file, problem: "it has changed since it was saved" }

  // Recovery numbers the next attempt from this one, so a wrong number could be used twice.
  if entry.attempt != attempt {
    fail Damage { file, problem: "it holds attempt {entry.attempt}" }
  }

  entry
}

fn parse(saved: [u8]) -> Entry? {
  if saved.cut(',') is (_, some(rest)) and sealed(rest) == saved {
    return json.decode_saved<Entry>(concat(["\{", rest])) catch _ { none }
  }

  // It may be from before there were checksums, but only if it has no trace of one.
  entry = json.decode_saved<Entry>(saved) catch _ { return none }
  if entry.checksums is none { entry } else { none }
}

// Returns up to `count` entries, of which the newest is last. Fails if the journal has none.
pub fn latest(state: StateFolder, count: Size) -> List<Record> {
  // An entry can be read before it's durable, if its writer is waiting for the disk or was killed.
  // So the journal is synced after it's read, and a power cut can't undo what's returned.
  claim if succeeds {
    (after load(_, _) returned _ { io.Folder.sync(state.folder, "journal") returned _ })
      and after load(_, _) failed _ { io.Folder.sync(state.folder, "journal") returned _ }
  }

  // No file in the journal has a higher number than the last entry that's returned.
  claim if succeeds and count > 0 {
    every io.Folder.list_names(_, _) returned names {
      every name in names {
        if attempt_of(name) is some(attempt) {
          result.last() is some(newest) and attempt <= newest.attempt()
        }
      }
    }
  }

  claim if succeeds { io.Folder.list_names(state.folder, "journal") returned _ }
  claim if succeeds and count > 0 { not result.is_empty() }

  // The journal only counts as empty if it isn't there, or if it was listed and has no entry.
  claim if fails MovedOrEmptied {} {
    (io.Folder.list_names(state.folder, "journal") returned _
        or io.Folder.list_names(state.folder, "journal") failed io.Error { reason: :missing, .. })
      and every io.Folder.list_names(_, _) returned names {
        every name in names { attempt_of(name) is none }
      }
  }

  attempts = highest_attempts(list(state), count)
  var records = List<Record>()
  for at, attempt in attempts {
    invariant records.size == at and (at == 0 or records[at - 1].attempt() == attempts[at - 1])

    records.push(Record.intact(load(state, attempt)) catch Damage(found) {
      :damaged(attempt, found)
    })
  }

  state.folder.sync("journal")
  records
}

pub fn check_not_emptied(state: StateFolder) { _ = list(state) }

// Returns the names of the journal's files, and fails if it's gone or has no entry.
fn list(state: StateFolder) -> List<Text> {
  names = state.folder.list_names("journal") catch io.Error { reason: :missing, .. } { [] }
  if names.all(name => attempt_of(name) is none) { fail MovedOrEmptied {} }
  names
}

fn highest_attempts(names: [Text], count: Size) -> List<Attempt> {
  claim result.size <= count
  claim if count > 0 {
    every name in names {
      if attempt_of(name) is some(attempt) { result.last() is some(top) and attempt <= top }
    }
  }

  in_order = names.filter_map(name => attempt_of(name)).sorted()
  copy in_order.last_items(count)
}

fn name_of(attempt: Attempt) -> Text { "{attempt}.json" }

// An entry that has been saved is never passed over as some other file.
pub proof fn names_read_back(attempt: Attempt) { claim attempt_of(name_of(attempt)) == attempt }

fn attempt_of(file_name: Str) -> Attempt? {
  Attempt.of(try (try file_name.strip_suffix(".json")).parse_digits(10))
}

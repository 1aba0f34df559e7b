// The journal has one file for each attempt, which is replaced in one step when the attempt ends.
// Its latest entry alone decides which settings are in force.
import error
import io
import json { Json }
import ./ballot { Objection }
import ./protocol { Attempt, Step }
import ./sets { Name }

pub data Entry {
  attempt: Attempt,
  previous: Attempt?,  // whose settings were in force when it began
  began: Moment,
  user: Int,
  changed: List<Name>,
  affected: List<Name>,
  outcome: Outcome = :unfinished,
}

pub Entry is Json { is_saved = true }

pub type Outcome = unfinished | committed | rolled_back(Cause, restarted: List<Name>)
pub type Cause = objection(Step, Objection) | disk(problem: Text) | interrupted

pub fn Entry.in_force(self) -> Attempt? {
  if @outcome is :committed { @attempt } else { @previous }
}

pub fn save(state: Path, entry: Entry) {
  io.make_folders(folder_in(state))
  io.save("{state}/journal/{entry.attempt}.json", "{json.encode(entry)}\n")
}

pub fn load(state: Path, attempt: Attempt) -> Entry {
  json.decode_saved<Entry>(io.read("{state}/journal/{attempt}.json")) catch json.Error(e) {
    fail error.other("journal/{attempt}.json is damaged: {e}")
  }
}

// Returns up to `count` entries, of which the newest is last.
pub fn latest(state: Path, count: Size) -> List<Entry> {
  // An entry can be read before it's durable, if its writer is waiting for the disk or was killed.
  // So the journal is synced after it's read, and a power cut can't undo what's returned.
  claim if succeeds {
    after load(_, _) returned _ { io.sync(folder_in(state)) returned _ }
  }

  folder = folder_in(state)
  names = io.list_names(folder) catch io.Error { reason: :missing, .. } { return [] }
  attempts = names.filter_map(name => attempt_of(name)).sorted()
  entries = attempts.last_items(count).map(attempt => load(state, attempt))
  io.sync(folder)
  entries
}

fn folder_in(state: Path) -> Path { "{state}/journal" }

fn attempt_of(file_name: Str) -> Attempt? {
  Attempt.of(try (try file_name.strip_suffix(".json")).parse_digits(10))
}

// A brewery's folder holds the operator's brewery.json, and the supervisor's state/.
import error
import file_details
import io
import ./brewery { Brewery }
import ./sets { Files }
import ./state_folder { StateFolder }

// The right to change the state folder, which lasts until this is dropped.
pub type Home {
  pub readonly folder: Path,
  pub readonly state: StateFolder,
  pub readonly brewery: Brewery,
  supervisor_lock: io.Lock,
  // Every daemon inherits this lock, so it's held for as long as any of them lives, even after its
  // supervisor has been killed.
  pub readonly daemons_lock: io.Lock,
}

// Returns once no other supervisor is running, and no daemon that an earlier one started.
pub fn open(folder: Path) -> Home {
  declared = brewery.parse(io.read("{folder}/brewery.json"))
  path: Path = "{folder}/state"
  io.make_private_folders(path)
  state = StateFolder.open(path)
  supervisor_lock = state.supervisor_lock() catch io.Error { reason: :busy, .. } {
    fail error.other("another supervisor is running in {folder.display()}")
  }

  daemons_lock = state.daemons_lock(wait: 0s) catch io.Error { reason: :busy, .. } {
    Log.line("waiting for an earlier supervisor's daemons to end")
    state.daemons_lock(wait: forever)
  }

  Home { folder, state, brewery: declared, supervisor_lock, daemons_lock }
}

// Whoever can write brewery.json or the state folder gets around the staff list.
pub fn check_modes(folder: Path) {
  check_mode("{folder}/brewery.json", "brewery.json")
  check_mode("{folder}/state", "state/")
}

fn check_mode(path: Path, name: Str) {
  details = file_details.metadata(path, follow: true) else return
  if (details.mode & 0o022) != 0 {
    fail error.other("{name} must be writable only by its owner")
  }
}

pub fn Home.check_complete(self, files: Files) {
  if @brewery.missing_file(files) is some(name) {
    fail error.other("the settings have no {name}, which a daemon reads")
  }
}

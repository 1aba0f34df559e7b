// A brewery's folder holds the operator's brewery.json, and the supervisor's state/.
import error
import io
import ./brewery { Brewery }
import ./sets { Files }

// The right to change the state folder, which lasts until this is dropped.
pub type Home {
  pub readonly folder: Path,
  pub readonly state: Path,
  pub readonly brewery: Brewery,
  supervisor_lock: io.Lock,
  // Every daemon inherits this lock, so it's held for as long as any of them lives, even after its
  // supervisor has been killed.
  pub readonly daemons_lock: io.Lock,
}

// Returns once no other supervisor is running, and no daemon that an earlier one started.
pub fn open(folder: Path) -> Home {
  declared = brewery.parse(io.read("{folder}/brewery.json"))
  state: Path = "{folder}/state"
  io.make_private_folders(state)
  supervisor_lock = io.lock("{state}/supervisor.lock", 0s) catch io.Error { reason: :busy, .. } {
    fail error.other("another supervisor is running in {folder.display()}")
  }

  daemons_lock = io.lock("{state}/daemons.lock")
  Home { folder, state, brewery: declared, supervisor_lock, daemons_lock }
}

pub fn Home.check_complete(self, files: Files) {
  if @brewery.missing_file(files) is some(name) {
    fail error.other("the settings have no {name}, which a daemon reads")
  }
}

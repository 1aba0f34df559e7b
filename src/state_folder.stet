// The brewery's state/ is opened once, and then read and changed through that handle. So wherever
// it's moved, what's saved goes into it, and nothing is made where it used to be.
//
// The few jobs that need its path once it's open are all here, each with its reason.
import exec
import file_details
import io
import net
import ./sets { Name }

pub type StateFolder {
  pub readonly folder: io.Folder,
  pub readonly full_path: Text,  // where it was found, which is where the daemons look for it
  path: Path,
}

pub data MovedOrEmptied {}

pub MovedOrEmptied is Shown {
  fn text(self) -> LogLine { "state/ has been moved or emptied" }
}

pub fn StateFolder.open(path: Path) -> StateFolder {
  StateFolder { folder: io.Folder.open_to_edit(path), full_path: io.real_path(path), path }
}

// Returns a second handle, for the daemons' provider, which has to own all that it holds. A handle
// can't be copied, so this goes by the path, and fails unless that still leads to this folder.
pub fn StateFolder.open_again(self) -> StateFolder {
  again = StateFolder.open(@path)
  @check_is(again.folder.stat(), again.full_path)
  again
}

// Fails unless this very folder is still at its full path.
pub fn StateFolder.check_place(self) {
  found = io.stat(@path) else fail MovedOrEmptied {}
  @check_is(found, io.real_path(@path))
}

// The two locks are taken by their paths, since a handle's `lock` is for the whole folder. That's
// only done just after the folder has been opened.
pub fn StateFolder.supervisor_lock(self) -> io.Lock { io.lock("{@path}/supervisor.lock", 0s) }

pub fn StateFolder.daemons_lock(self, wait: Duration) -> io.Lock {
  io.lock("{@path}/daemons.lock", wait)
}

// Replaces the pipe that a daemon replies on. A pipe can only be made and opened by its path, so
// call `check_place` first.
pub fn StateFolder.new_reply_pipe(self, daemon: Name) -> net.Conn {
  @folder.make_folders("daemons/{daemon}", durable: false)
  @folder.remove("daemons/{daemon}/replies", durable: false)
  path: Path = "{@path}/daemons/{daemon}/replies"
  file_details.make_pipe(path, 0o600)

  // It's open for writing too, so that it doesn't end when a daemon closes it between replies.
  match take Exec.open_stream(path, :both) {
    :ok(connection) => connection
    :failed(reason) => fail io.error(path, reason)
  }
}

fn StateFolder.check_is(self, found: io.Stat?, full_path: Str) {
  (some(own), some(other)) = (@folder.stat(), found) else fail MovedOrEmptied {}
  if not own.is_same_file(other) or full_path != @full_path { fail MovedOrEmptied {} }
}

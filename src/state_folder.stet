// The brewery's state/ is opened once, and then read and changed through that handle. So wherever
// it's moved, what's saved goes into it, and nothing is made where it used to be.
import io

pub type StateFolder {
  pub readonly folder: io.Folder,
  pub readonly full_path: Text,  // where it was found, which is where the daemons look for it
  path: Path,
}

pub data MovedOrEmptied {}

pub MovedOrEmptied is Shown {
  fn text(self) -> LogLine { "state/ has been moved or emptied" }
}

pub fn StateFolder.open(path: Path) -> StateFolder {
  StateFolder { folder: io.Folder.open_to_edit(path), full_path: io.real_path(path), path }
}

pub fn StateFolder.open_again(self) -> StateFolder {
  again = StateFolder.open(@path)
  @check_is(again.folder.stat(), again.full_path)
  again
}

// Fails unless this very folder is still at its full path.
pub fn StateFolder.check_place(self) {
  found = io.stat(@path) else fail MovedOrEmptied {}
  @check_is(found, io.real_path(@path))
}

fn StateFolder.check_is(self, found: io.Stat?, full_path: Str) {
  (some(own), some(other)) = (@folder.stat(), found) else fail MovedOrEmptied {}
  if not own.is_same_file(other) or full_path != @full_path { fail MovedOrEmptied {} }
}

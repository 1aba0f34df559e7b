// A set of settings is a flat folder of configuration files, whose contents only the daemons
// understand.
import error
import io

// The name of a file in a set, or of a daemon. Either is used as one name inside a folder.
pub type Name = Text
  where is_name(it), "must be 1 to 255 bytes, with no slash, and can't begin with a dot"

pub type Files = Map<Name, List<u8>>

fn is_name(text: Str) -> Bool {
  1 <= text.size <= 255 and not text.starts_with(".") and not text.has('/') and not text.has(0)
}

// Reads the set in a folder. Hidden names, such as .git or an editor's swap file, aren't part of
// it.
pub fn read_folder(folder: Path) -> Files {
  var files = Files()
  for entry in io.list_names(folder) {
    if entry.starts_with(".") { continue }
    name = Name.of(entry) else fail error.other("{entry} can't be a settings file's name")

    path: Path = "{folder}/{name}"
    if io.stat(path)?.kind is not some(:file) {
      fail error.other("{name} isn't a file, and a set of settings holds only files")
    }

    files[name] = io.read(path)
  }

  files
}

// Returns the files that were added, edited or removed.
pub fn changed(before: Files, after: Files) -> List<Name> {
  claim every name: Name { result.has(name) == (before.get(name) != after.get(name)) }

  added_or_edited = after.keys().filter(name => before.get(name) != after.get(name))
  removed = before.keys().filter(name => not after.has(name))
  added_or_edited + removed
}

// A set of settings is a flat folder of configuration files, whose contents only the daemons
// understand.
import error
import file_details
import io

// The name of a file in a set, or of a daemon. Either is used as one name inside a folder.
pub type Name = Text
  where is_name(it), "must be 1 to 255 bytes, with no slash, and can't begin with a dot"

pub type Files = Map<Name, List<u8>>

fn is_name(text: Str) -> Bool {
  1 <= text.size <= 255 and not text.starts_with(".") and not text.has('/') and not text.has(0)
}

// Reads the set in a folder. Hidden names, such as .git or an editor's swap file, aren't part of
// it. Every file is read below one open folder, since the path may come to lead to another.
pub fn read_folder(path: Path) -> Files {
  folder = io.Folder.open_to_read(path)
  var files = Files()
  for entry in folder.list_names() {
    if entry.starts_with(".") { continue }
    name = Name.of(entry) else fail error.other("{entry} can't be a settings file's name")
    file = file_behind(name, folder, path)
      else fail error.other("{name} isn't a file, and a set of settings holds only files")
    files[name] = folder.read(file)
  }

  files
}

// Returns where in the folder the file is that a name leads to, or none if it leads to no file.
fn file_behind(name: Name, folder: io.Folder, path: Path) -> Text? {
  kind = (try folder.stat(name)).kind
  if kind is :file { return name }
  if kind is not :link { return none }

  // An open folder follows no link, so only its path can say where one leads.
  target: Text? = file_details.resolve_inside_text(path, name, :follow) catch e {
    if e.reason is not :missing | :not_folder | :is_folder { fail folder.error(name, e.reason) }
    none
  }

  if io.stat(path) is not some(now) or not now.is_same_file(try folder.stat()) {
    fail error.other("{path.display()} was replaced while it was read")
  }

  if folder.stat(try target)?.kind is some(:file) { target } else { none }
}

// Returns the files that were added, edited or removed.
pub fn changed(before: Files, after: Files) -> List<Name> {
  claim every name: Name { result.has(name) == (before.get(name) != after.get(name)) }

  added_or_edited = after.keys().filter(name => before.get(name) != after.get(name))
  removed = before.keys().filter(name => not after.has(name))
  added_or_edited + removed
}

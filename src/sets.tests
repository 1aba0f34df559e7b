import io
import system { FakeDisk }
import ./helpers { files_of }

with Fs, Disk, FileInfo, FileControl = FakeDisk.new()

test "added, edited and removed files have changed, and identical ones haven't" {
  before = files_of([("same", "1"), ("edited", "1"), ("removed", "")])
  after = files_of([("same", "1"), ("edited", "2"), ("added", "")])
  expect changed(before, after) == ["edited", "added", "removed"]
  expect changed(after, after).is_empty()
}

test "a name can't lead out of its folder" {
  expect Name.of(each("", ".", "..", "../a", "a/b", "a\u{0}", "a".repeat(256))) is none
  expect Name.of("tank 2.conf") is not none
}

test "a folder is read without its hidden names" {
  for path in ["new/a.conf", "new/.a.conf.swp", "new/.git/HEAD"] { Fs.write_file(path, "1") }
  expect read_folder("new") == files_of([("a.conf", "1")])
}

test "a subfolder is refused, and not silently left out" {
  io.make_folders("new/tanks")
  expect read_folder("new") fails _
}

fn read_with_link_to(target: Str) -> Files {
  for path in ["new/.versions/2", "outside"] { Fs.write_file(path, "2") }
  file_details.make_symlink_below(io.Folder.open_to_edit("."), "new/.latest", ".versions")
  file_details.make_symlink_below(io.Folder.open_to_edit("."), "new/a.conf", target)
  read_folder("new")
}

test "a link is followed to a file in its folder, and to nothing else" {
  (target, is_followed) = each(
    (".versions/2", true),
    (".latest/2", true),
    ("../outside", false),
    (".latest", false),
    ("nothing", false),
    ("a.conf", false),
  )
  found: Files? = read_with_link_to(target) catch _ { none }
  expect found == if is_followed { some(files_of([("a.conf", "2")])) } else { none }
}

import io
import system { FakeDisk }
import ./helpers { files_of }

with Fs, Disk, FileInfo, FileControl = FakeDisk.new()

test "added, edited and removed files have changed, and identical ones haven't" {
  before = files_of([("same", "1"), ("edited", "1"), ("removed", "")])
  after = files_of([("same", "1"), ("edited", "2"), ("added", "")])
  expect changed(before, after) == ["edited", "added", "removed"]
  expect changed(after, after).is_empty()
}

test "a name can't lead out of its folder" {
  expect Name.of(each("", ".", "..", "../a", "a/b", "a\u{0}", "a".repeat(256))) is none
  expect Name.of("tank 2.conf") is not none
}

test "a folder is read without its hidden names" {
  for path in ["new/a.conf", "new/.a.conf.swp", "new/.git/HEAD"] { Fs.write_file(path, "1") }
  expect read_folder("new") == files_of([("a.conf", "1")])
}

test "a subfolder is refused, and not silently left out" {
  io.make_folders("new/tanks")
  expect read_folder("new") fails _
}

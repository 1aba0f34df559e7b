// Checksums, and what's reported when a file in the state folder isn't as it was saved. They catch
// accidents, and not forgery.
import codec
import crc
import io
import system
import ./sets { Files, Name }

// These also say which files belong to a set, and which have only been left beside it.
pub type Checksums = Map<Name, Text>

pub fn checksum(bytes: [u8]) -> Text { codec.hex(crc.crc64(0, bytes).be_bytes()) }

pub fn checksums(files: Files) -> Checksums {
  var found = Checksums()
  for name, contents in files { found[name] = checksum(contents) }
  found
}

// `file` is a path inside the state folder.
pub data Damage { file: Text, problem: Text }

pub Damage is Shown {
  fn text(self) -> LogLine { system.unquoted_line("{@file} is damaged: {@problem}") }
}

// A file that can't be read is damaged, unless it's this program that couldn't read it just now.
pub fn unreadable(file: Str, failure: io.Error) -> Damage {
  if failure.reason.is_transient() or failure.reason is :canceled { fail failure }
  Damage { file, problem: "{failure.reason}" }
}

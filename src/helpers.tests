// Values that several modules' tests share.
import ./sets { Files, Name }

pub fn files_of(texts: [(Name, Str)]) -> Files {
  var files = Files()
  for (name, text) in texts { files[name] = copy text.bytes }
  files
}

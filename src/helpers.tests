// Values that several modules' tests share.
import io
import ./sets { Files, Name }
import ./state_folder { StateFolder }

pub fn files_of(texts: [(Name, Str)]) -> Files {
  var files = Files()
  for (name, text) in texts { files[name] = copy text.bytes }
  files
}

// The logger depends on the fermenter, which depends on the chiller. The taproom stands alone.
pub const brewery_json = """
  \{
    "staff": [1000],
    "daemons": [
      \{"name": "logger", "command": ["d"], "files": ["logger.conf"], "depends_on": ["fermenter"]},
      \{"name": "fermenter", "command": ["d"], "files": ["tanks.conf"], "depends_on": ["chiller"]},
      \{"name": "chiller", "command": ["d"], "files": ["chiller.conf"]},
      \{"name": "taproom", "command": ["d"], "files": ["taps.conf"]}
    ]
  }
  """

// Returns a whole set for that brewery, in which only the chiller's file varies.
pub fn settings_with(chiller: Str) -> Files {
  files_of([("chiller.conf", chiller), ("logger.conf", ""), ("tanks.conf", ""), ("taps.conf", "")])
}

// A switch or a revert makes fewer changes to the disk than this, as their tests check.
pub const max_changes = 50

// This opens it anew each time, since a handle doesn't outlast a power cut.
pub fn state_here() -> StateFolder {
  if not io.exists("state") { io.make_folders("state") }
  StateFolder.open("state")
}

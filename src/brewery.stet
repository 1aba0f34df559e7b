// What brewery.json declares: the daemons, what they depend on, the staff and the deadlines.
import error
import json { Json }
import time
import ./sets { Files, Name }

pub data Brewery is Json {
  daemons: List<Daemon>,
  staff: List<u32> = [],  // user IDs
  deadlines: Deadlines = Deadlines {},
}

pub data Daemon is Json {
  name: Name,
  command: CommandLine,
  files: List<Name> = [],
  depends_on: List<Name> = [],
}

pub data Deadlines {
  answer: Deadline = 5s,  // to answer one request
  start: Deadline = 10s,  // to become ready
  stop: Deadline = 3s,    // between SIGTERM and SIGKILL
}

pub Deadlines is Json {
  answer as "answer_ms"
  start as "start_ms"
  stop as "stop_ms"
}

pub type CommandLine = List<Text> where it.size > 0, "must name a program"
pub type Deadline = time.Milliseconds where it > 0s, "must be above 0"

// A misspelled field is refused, since a lost dependency would leave a daemon out of a switch.
pub fn parse(source: [u8]) -> Brewery {
  brewery = json.decode_strict<Brewery>(source) catch e { fail error.other("brewery.json: {e}") }
  names = brewery.daemons.map(daemon => daemon.name)
  for daemon in brewery.daemons {
    if names.count(name => name == daemon.name) > 1 {
      fail error.other("brewery.json: two daemons are named {daemon.name}")
    }

    if daemon.depends_on.first_where(name => not names.has(name)) is some(unknown) {
      fail error.other("brewery.json: {daemon.name} depends on {unknown}, which isn't declared")
    }
  }

  brewery
}

// Returns a file that some daemon reads and that the set lacks.
pub fn Brewery.missing_file(self, files: Files) -> Name? {
  claim (result is none) == every daemon in @daemons {
    every name in daemon.files { files.has(name) }
  }

  for daemon in @daemons {
    for name in daemon.files {
      if not files.has(name) { return name }
    }
  }

  none
}

// Returns the daemons that read a changed file, and those that depend on them, however indirectly.
pub fn Brewery.affected(self, changed: [Name]) -> List<Name> {
  // Nobody is left out.
  claim every daemon in @daemons {
    if any file in daemon.files { changed.has(file) } { result.has(daemon.name) }
  }

  claim every daemon in @daemons {
    if any other in daemon.depends_on { result.has(other) } { result.has(daemon.name) }
  }

  // Nobody is disturbed without cause. The cause comes earlier in the list, so daemons that depend
  // on each other in a circle can't be each other's only reason.
  claim every at in 0..result.size {
    any daemon in @daemons {
      daemon.name == result[at] and daemon.has_cause(changed, result[..at])
    }
  }

  var found = List<Name>()
  loop {
    next = @daemons.first_where(daemon => {
      not found.has(daemon.name) and daemon.is_reached_by(changed, found)
    }) else return found

    found.push(next.name)
  }
}

fn Daemon.is_reached_by(self, changed: [Name], affected: [Name]) -> Bool {
  @files.any(file => changed.has(file)) or @depends_on.any(other => affected.has(other))
}

spec fn Daemon.has_cause(self, changed: [Name], earlier: [Name]) -> Bool {
  (any file in changed { @files.has(file) }) or (any other in earlier { @depends_on.has(other) })
}

// Sends the daemons back to the old settings, and restarts any that won't go.
import ./ballot { Deadlines }
import ./daemons { Daemons }
import ./journal { Cause, Entry }
import ./poll
import ./protocol { Request }
import ./roster { Roster, was_started }
import ./sets { Name }

// Why an attempt has to be rolled back, and which daemons are still busy with its last request.
pub data Setback { cause: Cause, owed: Deadlines = Map() }

// Returns the daemons that it had to try to restart, which include any that weren't asked.
pub fn run(edit roster: Roster, entry: Entry, owed: Deadlines) -> List<Name> {
  claim before Roster.restart(_, names) {
    every name in names { entry.affected.has(name) }
  }

  // Each daemon either confirms that it has gone back, or is restarted.
  claim if succeeds {
    every name in result { was_started(name) }
  }

  claim if succeeds {
    every name in entry.affected {
      result.has(name)
        or (not entry.unasked.has(name)
          and any Daemons.take_events() returned events {
            events.has(:replied(name, :yes(Request { step: :rollback, attempt: entry.attempt })))
          })
    }
  }

  request = Request { step: :rollback, attempt: entry.attempt }
  starts = roster.starts
  answers = poll.ask(edit roster, request, entry.voters(), entry.affected, owed)
  holdouts = entry.affected.filter(name => not answers.has_agreed(name))

  // One that staff have had started meanwhile has the old settings already.
  roster.restart(holdouts.filter(name => not roster.has_started_since(name, starts)))
  roster.settle(holdouts)
  holdouts
}

// Goes back to the set that an earlier attempt committed. Once that has been found intact, it's
// handed to the switch as a new attempt.
import ./journal
import ./roster { Roster }
import ./state_folder { StateFolder }
import ./store { Position }
import ./switch { Verdict }

pub fn run(
  state: StateFolder,
  edit position: Position,
  edit roster: Roster,
  to: Int,
  user: Int,
) -> Verdict {
  // It only switches to the files that the journal lists for that attempt, if that was committed.
  claim before switch.apply(_, _, _, files, _, kind) {
    kind is :revert(attempt) and attempt == to and any journal.load(from, _) returned entry {
      identical(from, state)
        and entry.attempt == to
        and entry.outcome is :committed
        and entry.checksums is some(expected)
        and store.matches(files, expected)
    }
  }

  claim if succeeds {
    (last switch.apply(_, _, _, _, _, _) returned result)
      or (switch.apply never called and result is :refused(_))
  }

  uncommitted = Verdict.refused("attempt {to} wasn't committed")
  if to < 1 or to >= position.next_attempt { return uncommitted }

  // A commit that's found here is durable, since recovery synced the journal, and one that has been
  // in doubt since would have ended the supervisor.
  entry = journal.load(state, to) catch e { return :refused("{e}") }
  if entry.outcome is not :committed { return uncommitted }
  checksums =
    entry.checksums else return :refused("attempt {to} is from before there were checksums")
  files = store.read_staged(state, to, checksums) catch e { return :refused("{e}") }
  switch.apply(state, edit position, edit roster, files, user, :revert(to))
}

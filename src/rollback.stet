// Sends the daemons back to the old settings, and restarts any that won't go. The link has to have
// been turned back first.
import ./ballot { Ballot, DueTimes }
import ./daemons { Daemons }
import ./journal { Cause, Entry }
import ./poll { heard_nothing_against, was_heard_to_agree }
import ./protocol { Request }
import ./restarts
import ./roster { Roster, is_accounted_for, was_started }
import ./sets { Name }

// Why an attempt has to be rolled back, and which daemons are still busy with its last request.
pub data Setback { cause: Cause, owed: DueTimes = Map() }

// Returns the daemons that it had to try to restart, which include any that weren't asked.
pub fn run(edit roster: Roster, entry: Entry, owed: DueTimes) -> List<Name> {
  claim before Roster.restart(_, names) {
    every name in names { entry.affected.has(name) }
  }

  // Each daemon either confirms that it has gone back, or is restarted.
  claim if succeeds {
    every name in result { was_started(name) }
  }

  claim if succeeds {
    every name in entry.affected {
      result.has(name)
        or (not entry.unasked.has(name)
          and was_heard_to_agree(name, Request { step: :rollback, attempt: entry.attempt }))
    }
  }

  request = Request { step: :rollback, attempt: entry.attempt }
  starts = roster.starts
  answers = get_confirmations(edit roster, request, entry.voters(), entry.affected, owed)
  holdouts = entry.affected.filter(name => not answers.has_agreed(name))

  // One that staff have had started meanwhile has the old settings already.
  roster.restart(holdouts.filter(name => not roster.has_started_since(name, starts)))
  roster.settle(holdouts)
  holdouts
}

// Waits until each voter has answered or run out of time.
fn get_confirmations(
  edit roster: Roster,
  request: Request,
  voters: [Name],
  held: [Name],
  owed: DueTimes,
) -> Ballot {
  claim before Daemons.send(name, sent) { voters.has(name) and sent == request }

  // Apart from a daemon that never became ready or that staff called for, only a voter is stopped.
  claim before Roster.stop(current, name) {
    voters.has(name)
      or current.states.get(name) is some(:starting(_))
      or restarts.was_called_for(name)
  }

  // Those that are held stay down unless staff call for them. The link has been turned back, so
  // staff needn't wait.
  claim before Daemons.start(daemon) {
    not held.has(daemon.name)
      or (old roster).is_due(daemon.name)
      or restarts.was_called_for(daemon.name)
  }

  claim if succeeds { is_accounted_for(old roster, roster) }
  claim if succeeds { result.voters == voters }
  claim if succeeds {
    every name in result.said_yes { was_heard_to_agree(name, request) }
  }

  // If it has no objection, every voter said yes, and none was heard to refuse, die or be
  // restarted.
  claim if succeeds and result.objections.is_empty() {
    heard_nothing_against(request, voters) and every name in voters {
      result.said_yes.has(name) and not restarts.was_called_for(name)
    }
  }

  starts = roster.starts
  var answers = poll.open(roster, request, voters, owed)
  while not answers.is_decided() {
    // What the claims say of the whole poll holds after each wait.
    invariant if answers.objections.is_empty() { heard_nothing_against(request, voters) }
    invariant if answers.objections.is_empty() {
      every name in voters { not restarts.was_called_for(name) }
    }

    invariant answers.request == request
      and every name in answers.said_yes { was_heard_to_agree(name, request) }

    invariant is_accounted_for(old roster, roster)

    still_held = roster.not_due(held)
    overdue = poll.wait_for_answers(edit answers, edit roster, still_held)

    // One that hasn't gone back in time mustn't run on the new settings while another has longer.
    spec heard = roster
    for name in overdue {
      // Without this, `is_accounted_for` takes a long search that doesn't always succeed.
      invariant every each: Name {
        if roster.is_up(each) { heard.is_up(each) }
      }

      if not roster.has_started_since(name, starts) { roster.stop(name) }
    }
  }

  answers
}

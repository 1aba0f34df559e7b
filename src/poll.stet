// Sends a request to the daemons, and collects their answers in a Ballot.
//
// Meanwhile the roster goes on looking after the daemons, apart from those that are `held`.
import ./ballot { Ballot, Deadlines }
import ./daemons { Daemons, Event }
import ./protocol { Request }
import ./restarts
import ./rollback { Setback }
import ./roster { Roster, is_accounted_for }
import ./sets { Name }

pub fn get_agreement(edit roster: Roster, request: Request, voters: [Name], held: [Name]) {
  // Every voter really did say yes to this very request.
  claim if succeeds {
    every name in voters {
      any Daemons.take_events() returned events { events.has(:replied(name, :yes(request))) }
    }
  }

  // And no voter was heard to refuse it or to die, even after saying yes.
  claim if succeeds {
    every Daemons.take_events() returned events {
      every event in events { not is_against(event, request, voters) }
    }
  }

  // Nor has staff's restart stopped one.
  claim if succeeds {
    every name in voters { not restarts.was_called_for(name) }
  }

  answers = ask(edit roster, request, voters, held, owed: Map())
  if answers.objections.first() is some(objection) {
    fail Setback { cause: :objection(request.step, objection), owed: answers.owed() }
  }
}

pub spec fn is_against(event: Event, request: Request, voters: [Name]) -> Bool {
  match event {
    :died(name) | :ended(name, _) => voters.has(name)
    :replied(name, :no(refused, _)) => voters.has(name) and refused == request
    :replied(_, _) => false
  }
}

// Sends the request to every voter, and collects answers until they decide it or time is up.
pub fn ask(
  edit roster: Roster,
  request: Request,
  voters: [Name],
  held: [Name],
  owed: Deadlines,
) -> Ballot {
  claim before Daemons.send(name, sent) { voters.has(name) and sent == request }

  // Apart from a daemon that never became ready or that staff called for, only a voter is stopped,
  // and only in a rollback.
  claim before Roster.stop(current, name) {
    (request.step is :rollback and voters.has(name))
      or current.states.get(name) is some(:starting(_))
      or restarts.was_called_for(name)
  }

  // Those that are held stay down, since the link may point at files that won't stay. By the
  // rollback it has been turned back, so staff needn't wait.
  claim before Daemons.start(daemon) {
    not held.has(daemon.name)
      or (request.step is :rollback
        and ((old roster).is_due(daemon.name) or restarts.was_called_for(daemon.name)))
  }

  claim if succeeds { is_accounted_for(old roster, roster) }
  claim if succeeds { result.voters == voters }
  claim if succeeds and result.objections.is_empty() {
    every name in voters {
      result.said_yes.has(name) and not restarts.was_called_for(name)
    }
  }

  claim if succeeds {
    every name in result.said_yes {
      any Daemons.take_events() returned events { events.has(:replied(name, :yes(request))) }
    }
  }

  claim if succeeds and result.objections.is_empty() {
    every Daemons.take_events() returned events {
      every event in events { not is_against(event, request, voters) }
    }
  }

  starts = roster.starts
  var answers = Ballot.new(request, voters)
  for name in voters {
    if not roster.is_running(name) {
      answers.object(name, :died)
    } else if Daemons.send(name, request) is not :sent {
      answers.object(name, :unreachable)
    }
  }

  answers.set_deadlines(Clock.monotonic(), roster.brewery.deadlines.answer, owed)
  while not answers.is_decided() {
    // Without these, the last two claims take a long search that any edit here can spoil.
    invariant if answers.objections.is_empty() {
      every Daemons.take_events() returned events {
        every event in events { not is_against(event, request, voters) }
      }
    }

    invariant answers.request == request and every name in answers.said_yes {
      any Daemons.take_events() returned events { events.has(:replied(name, :yes(request))) }
    }

    invariant is_accounted_for(old roster, roster)

    still_held = if request.step is :rollback { roster.not_due(held) } else { copy held }
    roster.wait(still_held, answers.next_deadline())

    // The time is read first, so an answer that met the deadline counts even if this task is slow.
    now = Clock.monotonic()
    tally(edit answers, roster.update(still_held))
    count_stopped_as_dead(edit answers, roster)
    overdue = answers.expire(now)

    // One that hasn't gone back in time mustn't run on the new settings while another has longer.
    if request.step is :rollback {
      spec heard = roster
      for name in overdue {
        // Without this, the last invariant above takes a long search that doesn't always succeed.
        invariant every each: Name {
          if roster.is_up(each) { heard.is_up(each) }
        }

        if not roster.has_started_since(name, starts) { roster.stop(name) }
      }
    }
  }

  answers
}

pub fn tally(edit answers: Ballot, events: [Event]) {
  claim if answers.objections.is_empty() {
    (old answers).objections.is_empty()
      and every event in events { not is_against(event, answers.request, answers.voters) }
  }

  for event in events {
    match event {
      :replied(name, reply) => answers.hear(name, reply)
      :died(name) | :ended(name, _) => answers.object(name, :died)
    }
  }
}

// A voter that staff have called for may take a while to end, and no set may be committed
// meanwhile.
pub fn count_stopped_as_dead(edit answers: Ballot, roster: Roster) {
  claim if answers.objections.is_empty() {
    (old answers).objections.is_empty() and every name in answers.voters { roster.is_running(name) }
  }

  for name in copy answers.voters {
    if not roster.is_running(name) { answers.object(name, :died) }
  }
}

// Sends a request to the daemons, and collects their answers in a Ballot.
//
// Meanwhile the roster goes on looking after the daemons, apart from those that are `held`.
import ./ballot { Ballot, DueTimes }
import ./daemons { Daemons, Event }
import ./protocol { Request }
import ./restarts
import ./rollback { Setback }
import ./roster { Roster, is_accounted_for }
import ./sets { Name }

// Asks the voters to prepare or to commit, and fails with a Setback unless they all say yes.
pub fn get_agreement(edit roster: Roster, request: Request, voters: [Name], held: [Name]) {
  // It only succeeds if every voter really did say yes to this very request.
  claim if succeeds {
    every name in voters { was_heard_to_agree(name, request) }
  }

  // It fails if a voter is heard to refuse or to die, even after saying yes, or if staff's restart
  // stops one.
  claim if succeeds { heard_nothing_against(request, voters) }
  claim if succeeds {
    every name in voters { not restarts.was_called_for(name) }
  }

  claim before Daemons.send(name, sent) { voters.has(name) and sent == request }

  // It only stops a daemon that never became ready, or that staff called for.
  claim before Roster.stop(current, name) {
    current.states.get(name) is some(:starting(_)) or restarts.was_called_for(name)
  }

  // Those that are held stay down, since the link may point at files that won't stay.
  claim before Daemons.start(daemon) { not held.has(daemon.name) }
  claim if succeeds { is_accounted_for(old roster, roster) }

  var answers = open(roster, request, voters, owed: Map())
  while not answers.is_decided() {
    // What the claims say of the whole poll holds after each wait.
    invariant if answers.objections.is_empty() { heard_nothing_against(request, voters) }
    invariant if answers.objections.is_empty() {
      every name in voters { not restarts.was_called_for(name) }
    }

    invariant answers.request == request
      and every name in answers.said_yes { was_heard_to_agree(name, request) }

    invariant is_accounted_for(old roster, roster)

    _ = wait_for_answers(edit answers, edit roster, held)
  }

  if answers.objections.first() is some(objection) {
    fail Setback { cause: :objection(request.step, objection), owed: answers.owed() }
  }
}

pub spec fn was_heard_to_agree(name: Name, request: Request) -> Bool {
  any Daemons.take_events() returned events { events.has(:replied(name, :yes(request))) }
}

pub spec fn heard_nothing_against(request: Request, voters: [Name]) -> Bool {
  every Daemons.take_events() returned events {
    every event in events { not is_against(event, request, voters) }
  }
}

spec fn is_against(event: Event, request: Request, voters: [Name]) -> Bool {
  match event {
    :died(name) | :ended(name, _) => voters.has(name)
    :replied(name, :no(refused, _)) => voters.has(name) and refused == request
    :replied(_, _) => false
  }
}

// Sends the request to every voter, and returns the ballot for their answers.
pub fn open(roster: Roster, request: Request, voters: [Name], owed: DueTimes) -> Ballot {
  claim before Daemons.send(name, sent) { voters.has(name) and sent == request }
  claim result.request == request and result.voters == voters and result.said_yes.is_empty()

  var answers = Ballot.new(request, voters)
  for name in voters {
    if not roster.is_running(name) {
      answers.object(name, :died)
    } else if Daemons.send(name, request) is not :sent {
      answers.object(name, :unreachable)
    }
  }

  answers.set_deadlines(Clock.monotonic(), roster.brewery.deadlines.answer, owed)
  answers
}

// Waits for news or for the next deadline. Returns the voters whose time has just run out.
pub fn wait_for_answers(edit answers: Ballot, edit roster: Roster, held: [Name]) -> List<Name> {
  roster.wait(held, answers.next_deadline())

  // The time is read first, so an answer that met the deadline counts even if this task is slow.
  now = Clock.monotonic()
  listen(edit answers, edit roster, held)
  answers.expire(now)
}

// Counts whatever the voters have said, and any of them that have died, without waiting.
pub fn listen(edit answers: Ballot, edit roster: Roster, held: [Name]) {
  tally(edit answers, roster.update(held))
  count_stopped_as_dead(edit answers, roster)
}

fn tally(edit answers: Ballot, events: [Event]) {
  claim if answers.objections.is_empty() {
    (old answers).objections.is_empty()
      and every event in events { not is_against(event, answers.request, answers.voters) }
  }

  for event in events {
    match event {
      :replied(name, reply) => answers.hear(name, reply)
      :died(name) | :ended(name, _) => answers.object(name, :died)
    }
  }
}

// A voter that staff have called for may take a while to end, and no set may be committed
// meanwhile.
fn count_stopped_as_dead(edit answers: Ballot, roster: Roster) {
  claim if answers.objections.is_empty() {
    (old answers).objections.is_empty() and every name in answers.voters { roster.is_running(name) }
  }

  for name in copy answers.voters {
    if not roster.is_running(name) { answers.object(name, :died) }
  }
}

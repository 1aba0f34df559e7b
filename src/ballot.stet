// Counts the daemons' answers to one request.
import ./protocol { Reply, Request }
import ./sets { Name }

pub type Trouble = refused(reason: Text) | died | silent | unreachable
pub data Objection { daemon: Name, trouble: Trouble }

// When each daemon's answer is due.
pub type DueTimes = Map<Name, MonotonicTime>

pub type Ballot {
  pub readonly request: Request,
  pub readonly voters: List<Name>,
  pub readonly said_yes: Set<Name> = Set(),
  // In order of arrival, with at most one for each daemon. An objection outweighs a yes.
  pub readonly objections: List<Objection> = [],
  deadlines: DueTimes = Map(),  // those that haven't passed yet
}
  claim every name in @said_yes { @voters.has(name) }

pub fn Ballot.new(request: Request, voters: [Name]) -> Ballot {
  Ballot { request, voters: copy voters }
}

pub fn Ballot.hear(edit self, daemon: Name, reply: Reply) {
  // A yes counts only for the daemon that gave it, and only if it's to this very request.
  claim every name: Name {
    @said_yes.has(name)
      == ((old @said_yes).has(name)
        or (name == daemon and @voters.has(name) and reply == :yes(@request)))
  }

  match reply {
    :yes(request) if request == @request and @voters.has(daemon) => @said_yes.add(daemon)
    :no(request, reason) if request == @request => @object(daemon, :refused(reason))
    else => {}
  }
}

pub fn Ballot.object(edit self, daemon: Name, trouble: Trouble) {
  claim if @voters.has(daemon) { not @has_agreed(daemon) }

  if @voters.has(daemon) and not @has_objected(daemon) {
    @objections.push(Objection { daemon, trouble })
  }
}

// A voter that still owes an earlier answer gets what's left of that deadline first.
pub fn Ballot.set_deadlines(
  edit self,
  now: MonotonicTime,
  time_to_answer: Duration,
  owed: DueTimes,
) {
  @deadlines =
    Map.of(@voters, daemon => (daemon, max(owed.get(daemon) else now, now) + time_to_answer))
}

pub fn Ballot.next_deadline(self) -> MonotonicTime {
  @deadlines.values().min() else panic("a ballot is decided once every deadline has passed")
}

// Returns the voters whose time has just run out and who haven't agreed. Any of them that hasn't
// answered is silent.
pub fn Ballot.expire(edit self, now: MonotonicTime) -> List<Name> {
  claim @objections.size >= (old @objections).size
  claim every daemon in result { @voters.has(daemon) }

  overdue = @voters.filter(daemon => {
    @deadlines.get(daemon) is some(deadline) and deadline <= now and not @has_agreed(daemon)
  })

  @deadlines.retain((_, deadline) => deadline > now)
  for daemon in overdue { @object(daemon, :silent) }
  overdue
}

// Returns the deadlines of the answers that haven't come yet.
pub fn Ballot.owed(self) -> DueTimes { Map.of(@awaited(), daemon => (daemon, @deadlines[daemon])) }

fn Ballot.has_objected(self, daemon: Name) -> Bool {
  @objections.any(objection => objection.daemon == daemon)
}

pub fn Ballot.has_agreed(self, daemon: Name) -> Bool {
  @said_yes.has(daemon) and not @has_objected(daemon)
}

fn Ballot.awaited(self) -> List<Name> {
  @voters.filter(daemon => not @said_yes.has(daemon) and not @has_objected(daemon))
}

// One objection is enough to end a switch. But a rollback waits for everyone, since whoever hasn't
// confirmed it is restarted.
pub fn Ballot.is_decided(self) -> Bool {
  claim if result and @objections.is_empty() {
    every daemon in @voters { @said_yes.has(daemon) }
  }

  @awaited().is_empty() or (@request.step is not :rollback and not @objections.is_empty())
}

// Passes staff's calls for a restart to the task that runs the daemons, and passes the outcomes
// back. Unlike the desk, it takes many at once, whatever else is under way.
import tasks
import ./brewery { Brewery }
import ./sets { Name }

pub const max_waiting = 100

pub type Outcome = restarted | failed | no_such_daemon | too_many

type Receipt = slip(number: Int) | no_such_daemon | too_many

type Stage = arrived | in_hand | answered(is_ready: Bool)
data Slip { daemon: Name, stage: Stage }

// There's a slip for each caller, from when its call arrives until it collects the answer.
pub type Slips { daemons: List<Name>, by_number: Map<Int, Slip> = Map(), next_number: Int = 0 }
  claim every number, _ in @by_number { number < @next_number }
  claim @by_number.size <= max_waiting

pub shared port Restarts = Slips { hand_in, has_arrivals, take_arrivals, answer, collect }

const changed = tasks.Notify.new()

// The restart goes on even if the caller leaves.
pub fn submit(name: Str) -> Outcome {
  // The outcome is what's on this caller's own slip.
  claim before Restarts.hand_in(given) { given == name }
  claim before Restarts.collect(number) { Restarts.hand_in returned :slip(number) }
  claim if succeeds {
    (Restarts.hand_in returned :no_such_daemon and result is :no_such_daemon)
      or (Restarts.hand_in returned :too_many and result is :too_many)
      or Restarts.collect returned some(result)
  }

  number = match Restarts.hand_in(name) {
    :slip(number) => number
    :no_such_daemon => return :no_such_daemon
    :too_many => return :too_many
  }

  :ok(outcome) = changed.wait_for_item(() => Restarts.collect(number)) else fail NoAnswer {}
  outcome
}

pub fn wait_for_arrival() {
  _ = changed.wait_until(forever, () => Restarts.has_arrivals())
}

pub spec fn was_called_for(name: Name) -> Bool {
  any Restarts.take_arrivals() returned names { names.has(name) }
}

pub fn Slips.new(brewery: Brewery) -> Slips {
  Slips { daemons: brewery.daemons.map(daemon => daemon.name) }
}

fn Slips.hand_in(edit self, name: Str) -> Receipt {
  claim (result is :no_such_daemon) == every daemon in @daemons { daemon != name }
  claim if result is :too_many { @by_number.size == 100 }
  claim match result {
    :slip(number) => not (old @by_number).has(number)
      and @by_number.get(number) is some(slip)
      and slip.daemon == name
      and slip.stage is :arrived
    :no_such_daemon | :too_many => identical(self, old self)
  }

  daemon = @daemons.first_where(each => each == name) else return :no_such_daemon
  if @by_number.size == max_waiting { return :too_many }
  number = @next_number
  @next_number += 1
  @by_number[number] = Slip { daemon, stage: :arrived }
  changed.wake_all()
  :slip(number)
}

fn Slips.has_arrivals(self) -> Bool { @by_number.any((_, slip) => slip.stage is :arrived) }

// Returns the daemons that have been called for since the last time. Each needs a new process
// before it's next answered for.
fn Slips.take_arrivals(edit self) -> List<Name> {
  claim every number, was in old @by_number {
    @by_number.get(number) == was
      or (result.has(was.daemon) and @by_number.get(number) == Slip { ..was, stage: :in_hand })
  }

  var names = List<Name>()
  for number in @by_number.keys() {
    if @by_number[number].stage is :arrived {
      names.push(@by_number[number].daemon)
      @by_number[number].stage = :in_hand
    }
  }

  names
}

// A call that hasn't been taken yet gets no answer, since the process may be older than it.
fn Slips.answer(edit self, daemon: Name, is_ready: Bool) {
  claim every number, was in old @by_number {
    @by_number.get(number) == was
      or (was == Slip { daemon, stage: :in_hand }
        and @by_number.get(number) == Slip { daemon, stage: :answered(is_ready) })
  }

  for number in @by_number.keys() {
    if @by_number[number] == Slip { daemon, stage: :in_hand } {
      @by_number[number].stage = :answered(is_ready)
    }
  }

  changed.wake_all()
}

fn Slips.collect(edit self, number: Int) -> Outcome? {
  claim (result == :restarted) == ((old @by_number)[number].stage == :answered(true))

  :answered(is_ready) = copy @by_number[number].stage else return none
  _ = @by_number.swap_remove(number)
  if is_ready { :restarted } else { :failed }
}

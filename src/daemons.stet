// What the supervisor needs from the operating system in order to run daemons.
import ./brewery { Daemon }
import ./protocol { Reply, Request }
import ./sets { Name }

// A process's replies come before its end, and nothing of its own comes after that.
pub type Event = replied(Name, Reply) | ended(Name, how: Text)

pub port Daemons {
  // Starts it on the current settings. If that fails, it's reported as having ended.
  start(daemon: Daemon) within forever -> done
  send(name: Name, request: Request) within forever -> sent | failed

  // Begins to end it, by force if need be.
  stop(name: Name)

  // Returns when there may be events, or after `limit`. Nothing is lost if it's canceled.
  wait(limit: Duration) within forever -> done
  take_events() -> List<Event>
}

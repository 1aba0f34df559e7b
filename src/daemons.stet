// What the supervisor needs from the operating system in order to run daemons.
import ./brewery { Daemon }
import ./protocol { Reply, Request }
import ./sets { Name }

pub type Event =
  | replied(Name, Reply)
  // Its own process is gone, and any that it started are being ended. If that's quick, there may
  // only be `ended`.
  | died(Name)
  // Nothing is left of it, so it may be started again. This is its last event.
  | ended(Name, how: Text)

pub port Daemons {
  // Starts it on the current settings. If that fails, it's reported as having ended.
  start(daemon: Daemon) within forever -> done
  send(name: Name, request: Request) within forever -> sent | failed

  // Begins to end it, by force if need be.
  stop(name: Name)

  // Returns when there may be events, or after `limit`. Nothing is lost if it's canceled.
  wait(limit: Duration) within forever -> done
  take_events() -> List<Event>
}

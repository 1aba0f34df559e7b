import sim

with Places = Queue.new()

// Comes at this many milliseconds, keeps a place for a second, and returns when it got one.
fn visit(at_ms: Int, began: MonotonicTime) -> Duration {
  _ = tasks.sleep(1ms * at_ms)
  _place = wait_for_one()
  admitted = Clock.monotonic() - began
  _ = tasks.sleep(1s)
  admitted
}

test "32 callers have a place at once, and the rest get theirs in the order that they came" {
  sim.set_max_delay(0ms)
  began = Clock.monotonic()
  admitted = tasks.map_index(100, at => visit(at, began))
  expect admitted == List.filled_by(100, at => 1s * (at / 32) + 1ms * (at % 32))
}

test "a caller that's canceled while it waits leaves the queue" {
  var held = List<Place>()
  for _ in 0..32 { held.push(wait_for_one()) }
  expect tasks.limit_waits(1s, wait_for_one) fails _
  _ = held.pop()
  expect tasks.limit_waits(1s, wait_for_one) succeeds
}

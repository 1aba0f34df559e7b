import ./helpers { settings_with }

// Takes a second over each job, and names its user in the verdict.
fn work() {
  while not tasks.is_canceled() {
    wait_for_job()
    job = Desk.take_job() else continue
    _ = tasks.sleep(1s)
    Desk.answer(:refused("for user {job.user}"))
  }
}

// Returns true if this user's job was done, and false if the desk was busy.
fn call_as(user: Int) -> Bool {
  _ = tasks.sleep(500ms * user)
  verdict = submit(Job { order: :apply(settings_with("")), user }, _ => {})
  expect verdict == :refused("for user {user}")
    or verdict == :refused("another switch is under way")
  verdict == :refused("for user {user}")
}

test "callers who overlap get their own verdicts, or are told to wait" with Desk = Tray {} {
  served = simulate(only: [], () => tasks.cancel_when(() => tasks.map_index(6, call_as), work))
  expect 2 <= served.count(was_served => was_served) <= 3
}

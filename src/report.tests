import ./journal { Outcome }

fn entry_with(outcome: Outcome) -> Entry {
  Entry {
    attempt: 7,
    previous: 5,
    began: Moment.from_ms(1_800_000_000_250),
    user: 1000,
    changed: ["a.conf"],
    affected: ["chiller", "logger"],
    outcome,
  }
}

test "a rollback says who was at fault, and a daemon's reason can't control the terminal" {
  objection = Objection { daemon: "chiller", trouble: :refused("too\u{1b}cold") }
  entry = entry_with(:rolled_back(:objection(:commit, objection), ["logger"]))
  expect in_full(:attempted(entry)) == """
    attempt 7: rolled back: chiller refused to commit (too\u{fffd}cold); restarted logger
      changed: a.conf
      affected: chiller, logger

    """
}

test "the history has a row for each attempt" {
  expect history([:intact(entry_with(:committed))]) == """
    ATTEMPT  BEGAN                     USER  CHANGED  AFFECTED         OUTCOME
    7        2027-01-15T08:00:00.250Z  1000  a.conf   chiller, logger  committed

    """
}

test "until an attempt is committed, the settings before it are in force" {
  states = Map<Name, State>.of_pairs([("chiller", :running)])
  expect status(entry_with(:unfinished), states)
    == "in force: attempt 5\nunfinished: attempt 7\nchiller: running\n"
  expect status(entry_with(:committed), states) == "in force: attempt 7\nchiller: running\n"
}

test "the time that's left of a trial is rounded up, and one that's over shows as unfinished" {
  began = Clock.monotonic()
  (elapsed, line) = each(
    (0s, "on trial: attempt 7, 60 s left"),
    (20s - 1us, "on trial: attempt 7, 41 s left"),
    (20s, "on trial: attempt 7, 40 s left"),
    (60s - 1us, "on trial: attempt 7, 1 s left"),
    (60s, "unfinished: attempt 7"),
  )
  on_trial = Trial.new(7, 60, began).countdown(began + elapsed)
  expect status(entry_with(:unfinished), Map(), on_trial) == "in force: attempt 5\n{line}\n"
}

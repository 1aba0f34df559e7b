import ./helpers { brewery_json, files_of, settings_with }

fn affected_by(changed: [Name]) -> Text { parse(brewery_json).affected(changed).join(" ") }

test affected_by {
  ["chiller.conf"]             => "chiller fermenter logger"
  ["tanks.conf"]               => "fermenter logger"
  ["taps.conf", "logger.conf"] => "logger taproom"
  ["notes.txt"]                => ""
  []                           => ""
}

test "daemons that depend on each other switch together, and only for a reason" {
  brewery = Brewery {
    daemons: [
      Daemon { name: "a", command: ["d"], files: ["a.conf"], depends_on: ["b", "a"] },
      Daemon { name: "b", command: ["d"], depends_on: ["a"] },
    ],
  }

  expect brewery.affected(["a.conf"]) == ["a", "b"]
  expect brewery.affected(["other.conf"]).is_empty()
}

test "a set has to have every file that a daemon reads" {
  brewery = parse(brewery_json)
  expect brewery.missing_file(settings_with("4")) is none
  expect brewery.missing_file(files_of([("logger.conf", "")])) == "tanks.conf"
}

test "deadlines are in milliseconds, and have defaults" {
  deadlines = parse(`{"daemons": [], "deadlines": {"answer_ms": 250}}`).deadlines
  expect deadlines == Deadlines { answer: 250ms, start: 10s, stop: 3s }
}

fn complaint(was: Str, now: Str) -> Text {
  _ = parse(brewery_json.replace(was, now)) catch e { return "{e}" }
  "accepted"
}

test "mistakes in brewery.json are refused" {
  expect complaint(`"taproom"`, `"chiller"`).contains("two daemons are named chiller")
  expect complaint(`["chiller"]`, `["chiler"]`).contains("fermenter depends on chiler")
  expect complaint("depends_on", "depend_on").contains("depend_on")
  expect complaint(`["d"]`, "[]").contains("must name a program")
  expect complaint("taps.conf", "../taps.conf").contains("no slash")
  expect complaint(`"staff": [1000]`, `"deadlines": {"stop_ms": 0}`).contains("must be above 0")
}

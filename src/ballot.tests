import ./protocol { Step }

const prepare_7 = Request { step: :prepare, attempt: 7 }

fn ballot_on(request: Request) -> Ballot {
  var ballot = Ballot.new(request, ["chiller", "fermenter"])
  ballot.set_deadlines(Clock.monotonic(), 5s, owed: Map())
  ballot
}

test "it takes a yes from every voter" {
  var ballot = ballot_on(prepare_7)
  for daemon in ["chiller", "chiller", "taproom"] { ballot.hear(daemon, :yes(prepare_7)) }
  expect not ballot.is_decided()
  ballot.hear("fermenter", :yes(prepare_7))
  expect ballot.is_decided() and ballot.objections.is_empty()
}

test "an answer to another attempt or step leaves the daemon silent" {
  other = each(Request { step: :prepare, attempt: 6 }, Request { step: :commit, attempt: 7 })
  var ballot = ballot_on(prepare_7)
  ballot.hear("chiller", :yes(prepare_7))
  ballot.hear("fermenter", each(Reply.yes(other), Reply.no(other, ""), Reply.ready))
  expect ballot.expire(Clock.monotonic() + 5s) == ["fermenter"]
  expect ballot.objections == [Objection { daemon: "fermenter", trouble: :silent }]
}

test "a daemon that says yes and then dies hasn't agreed" {
  var ballot = ballot_on(prepare_7)
  ballot.hear("chiller", :yes(prepare_7))
  ballot.object("chiller", :died)
  ballot.hear("chiller", :yes(prepare_7))
  expect ballot.is_decided() and not ballot.has_agreed("chiller")
}

test "the death of a daemon that wasn't asked is no objection" {
  var ballot = ballot_on(prepare_7)
  ballot.object("taproom", :died)
  expect ballot.objections.is_empty()
}

test "a refusal decides a prepare or a commit at once, but not a rollback" {
  request = Request { step: each(Step.all), attempt: 7 }
  var ballot = ballot_on(request)
  ballot.hear("chiller", :no(request, "too cold"))
  expect ballot.is_decided() == (request.step is not :rollback)
}

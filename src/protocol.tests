test parse_reply {
  "ready"                    => :ready
  "yes prepare 7"            => :yes(Request { step: :prepare, attempt: 7 })
  "no commit 12 far too hot" => :no(Request { step: :commit, attempt: 12 }, "far too hot")
  "no rollback 1"            => :no(Request { step: :rollback, attempt: 1 }, "")
  "no commit 2: too warm"    => :no(Request { step: :commit, attempt: 2 }, "too warm")
  "no commit 2\ttoo warm"    => :no(Request { step: :commit, attempt: 2 }, "too warm")
  "no  commit  2  too warm"  => :no(Request { step: :commit, attempt: 2 }, "too warm")
}

test "a yes that doesn't say exactly what it agrees to isn't a reply" {
  line = each("", "yes", "yes prepare", "yes 7", "yes prepare 0", "yes prepare -7", "yes brew 7")
  expect parse_reply(line) is none
  expect parse_reply(each("yes prepare 7 but", "yes prepare 99999999999999999999")) is none
}

test "requests and replies read back as they were written" (request: Request, reply: Reply) {
  expect parse_request(request.line()) == request
  expect parse_reply(reply.line()) == reply
}

test parse_reply {
  "ready"                    => :ready
  "yes prepare 7"            => :yes(Request { step: :prepare, attempt: 7 })
  "no commit 12 far too hot" => :no(Request { step: :commit, attempt: 12 }, "far too hot")
  "no rollback 1"            => :no(Request { step: :rollback, attempt: 1 }, "")
  "no commit 2: too warm"    => :no(Request { step: :commit, attempt: 2 }, "too warm")
  "no commit 2\ttoo warm"    => :no(Request { step: :commit, attempt: 2 }, "too warm")
  "no  commit  2  too warm"  => :no(Request { step: :commit, attempt: 2 }, "too warm")
}

test "a yes that doesn't say exactly what it agrees to isn't a reply" {
  line = each("", "yes", "yes prepare", "yes 7", "yes prepare 0", "yes prepare -7", "yes brew 7")
  expect parse_reply(line) is none
  expect parse_reply(each("yes prepare 7 but", "yes prepare 99999999999999999999")) is none
}

test "requests and replies read back as they were written" (request: Request, reply: Reply) {
  expect parse_request(request.line()) == request
  expect parse_reply(reply.line()) == match reply {
    :no(refused, reason) => :no(refused, without_lead(reason))
    else => reply
  }
}

fn without_lead(reason: Str) -> Str { reason[reason.skip(0, ascii_set(" \t:"))..] }

// A run of one character is short, or ends near the limit of a line, or far past it.
type Run = short(Few) | near_limit(Few) | long
type Few = Int where 0 <= it <= 24
type Blank = space | tab

fn Run.of(self, character: Str) -> Text {
  character.repeat(match self {
    :short(count) => count
    :near_limit(count) => 4076 + count
    :long => 10_000
  })
}

data Gap { first: Blank, others: Blank, run: Run }

fn Blank.text(self) -> Str {
  if self is :space { " " } else { "\t" }
}

fn Gap.text(self) -> Text { "{@first.text()}{@run.of(@others.text())}" }

// Returns the replies in a line, which comes in pieces between two others.
fn heard_in(line: Str, piece_size: Int) -> List<Reply> {
  var listener = Listener.new(), heard = List<Reply?>()
  for piece in "{"?".repeat(5000)}\n{line}\nready\n".bytes.chunks(piece_size) {
    heard.append(listener.hear(piece))
  }

  expect heard.first() is some(none) and heard.last() is some(some(:ready))
  heard[..heard.size - 1].filter_map(reply => reply)
}

type PieceSize = Int where 1 <= it <= 20_000

test "a refusal is heard however it's spaced, whatever follows it and however it arrives" (
  request: Request,
  gaps: [Gap; 2],
  zeros: Run,
  before_reason: Run,
  words: Text,
  letters: Run,
  piece_size: PieceSize,
) {
  tail = "{before_reason.of(each(" ", "\t", ":"))}{words.replace("\n", "")}{letters.of("é")}"
  if tail.get(0) is some('0'..='9') { return }  // That would be another number.
  line =
    "no{gaps[0].text()}{request.step.name}{gaps[1].text()}{zeros.of("0")}{request.attempt}{tail}"
  [:no(refused, reason)] = heard_in(line, piece_size) else panic("the refusal wasn't heard")
  whole = without_lead(tail).trim_end()
  expect refused == request
  expect reason == whole or (line.size >= 4096 and whole.starts_with(reason))
}

test "a yes is heard only if it's exact and its line fits" (padding: Run, piece_size: PieceSize) {
  (before, after) = each(("", padding.of(" ")), (padding.of(" "), ""))
  line = "{before}yes commit 2{after}"
  yes = Reply.yes(Request { step: :commit, attempt: 2 })
  expect heard_in(line, piece_size) == if line.size < 4096 { [yes] } else { [] }

  inexact = each("yes  commit 2", "yes\tcommit 2", "yes commit 2:", "?{before}yes commit 2")
  expect heard_in("{inexact}{after}", piece_size).is_empty()
}

test "a reply needs its newline" {
  var listener = Listener.new()
  expect listener.hear("no commit 2").is_empty()
  expect listener.hear("0\n") == [:no(Request { step: :commit, attempt: 20 }, "")]
}

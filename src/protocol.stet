// The lines that the supervisor and a daemon exchange. A request is "prepare 7", and its reply
// repeats it, as "yes prepare 7" or "no prepare 7 too cold", so it can't be taken for another's.
import streams

// Attempts are numbered from 1, and a number that a daemon may have seen is never used again.
pub type Attempt = Int where it >= 1

pub type Step = prepare | commit | rollback
pub data Request { step: Step, attempt: Attempt }

pub type Reply =
  | ready  // The daemon has started, and can be signaled.
  | yes(Request)
  | no(Request, reason: Text)

// Linux writes this much to a pipe in one piece (PIPE_BUF).
const max_reply_bytes = 4096

pub fn Request.line(self) -> Text { "{@step.name} {@attempt}" }

pub fn Reply.line(self) -> Text {
  match self {
    :ready => "ready"
    :yes(request) => "yes {request.line()}"
    :no(request, reason) => "no {request.line()} {reason}"
  }
}

pub fn parse_request(line: Str) -> Request? {
  (request, none) = try leading_request(line) else return none
  request
}

pub fn parse_reply(line: Str) -> Reply? {
  match line.cut(' ') {
    ("ready", none) => :ready
    ("yes", some(rest)) => :yes(try parse_request(rest))
    ("no", some(rest)) => {
      (request, reason) = try leading_request(rest)
      :no(request, reason else "")
    }
    else => none
  }
}

// Returns the request that the text begins with, and whatever follows it.
fn leading_request(text: Str) -> (Request, Str?)? {
  (word, rest) = text.cut(' ')
  (digits, tail) = (try rest).cut(' ')
  step = try Step.from_name(word)
  attempt = try Attempt.of(try digits.parse_digits(10))
  (Request { step, attempt }, tail)
}

// Finds the replies in what a daemon writes, which may arrive in any pieces.
pub type Listener { lines: streams.LineReader }

pub fn Listener.new() -> Listener { Listener { lines: streams.LineReader.new(max_reply_bytes) } }

// Returns an item for each line that these bytes finish, which is none unless it's a reply.
pub fn Listener.hear(edit self, bytes: [u8]) -> List<Reply?> {
  var heard = List<Reply?>(), rest = copy bytes
  loop {
    has_line = @lines.next_from_buffer(edit rest, ended: false) catch _ {
      heard.push(none)
      continue
    }

    if not has_line { return heard }
    heard.push(parse_reply(@lines.line().utf8_lossy().trim()))
  }
}

// The lines that the supervisor and a daemon exchange. A request is "prepare 7", and its reply
// repeats it, as "yes prepare 7" or "no prepare 7 too cold", so it can't be taken for another's.

// Attempts are numbered from 1, and a number that a daemon may have seen is never used again.
pub type Attempt = Int where it >= 1

pub type Step = prepare | commit | rollback
pub data Request { step: Step, attempt: Attempt }

pub type Reply =
  | ready  // The daemon has started, and can be signaled.
  | yes(Request)
  | no(Request, reason: Text)

// Linux writes this much to a pipe in one piece (PIPE_BUF).
const max_reply_bytes = 4096

const blank = ascii_set(" \t")
const blank_or_colon = ascii_set(" \t:")
const digit = ascii_set("0123456789")

pub fn Request.line(self) -> Text { "{@step.name} {@attempt}" }

pub fn Reply.line(self) -> Text {
  match self {
    :ready => "ready"
    :yes(request) => "yes {request.line()}"
    :no(request, reason) => "no {request.line()} {reason}"
  }
}

pub fn parse_request(line: Str) -> Request? {
  (step, digits) = line.cut(' ')
  request_of(step, try digits)
}

fn request_of(step: Str, digits: Str) -> Request? {
  Request { step: try Step.from_name(step), attempt: try Attempt.of(try digits.parse_digits(10)) }
}

// A yes has to be exact. But a refusal is read generously, since on trial silence means yes.
pub fn parse_reply(line: Str) -> Reply? {
  match line.cut(' ') {
    ("ready", none) => :ready
    ("yes", some(rest)) => :yes(try parse_request(rest))
    else => parse_refusal(line)
  }
}

fn parse_refusal(line: Str) -> Reply? {
  ("no", after_no) = try first_word(line) else return none
  (step, rest) = try first_word(after_no)
  end = rest.skip(0, digit)
  :no(try request_of(step, rest[..end]), rest[rest.skip(end, blank_or_colon)..])
}

// Returns what comes before the first blanks, and what comes after them.
fn first_word(text: Str) -> (Str, Str)? {
  end = try text.find_in(blank)
  (text[..end], text[text.skip(end, blank)..])
}

// Finds the replies in what a daemon writes, which may arrive in any pieces.
pub type Listener {
  line: List<u8> = [],  // the one that's under way, which is abridged if it's overlong
  is_overlong: Bool = false,
}

pub fn Listener.new() -> Listener { Listener {} }

// Returns an item for each line that these bytes finish, which is none unless it's a reply.
pub fn Listener.hear(edit self, bytes: [u8]) -> List<Reply?> {
  var heard = List<Reply?>(), rest = bytes
  loop {
    (piece, later) = rest.cut('\n')
    @line.extend(piece)
    if @line.size >= max_reply_bytes {
      self = Listener { line: abridged(@line), is_overlong: true }
    }

    rest = later else return heard
    heard.push(@reply())
    self = Listener {}
  }
}

// Only a refusal may be overlong.
fn Listener.reply(self) -> Reply? {
  if @is_overlong {
    return parse_refusal(@line.trim_partial_char().utf8_lossy().trim())
  }

  parse_reply(@line.utf8_lossy().trim())
}

// Cuts a line to the limit. The padding of its first three words goes first, so that a refusal
// still names its request.
fn abridged(line: [u8]) -> List<u8> {
  var kept = List<u8>(), rest = line.trim_start()
  for _ in 0..2 {
    end = rest.find_in(blank) else break
    kept.extend(rest[..end + 1])
    rest = rest[rest.skip(end, blank)..]
  }

  while rest.starts_with("00") { rest = rest[1..] }
  kept.extend(rest)
  kept.truncate(max_reply_bytes)
  kept
}

// A stand-in daemon for rehearsals. It prints its settings whenever it loads them, and agrees to
// everything, unless the staged files have a cue such as "rehearse refuse prepare".
import error
import exec
import io
import net
import printf
import settings
import sockets
import tasks
import ./protocol { Attempt, Reply, Request, Step }
import ./sets { Name }

type Mischief =
  | refuse
  | die
  | crash   // says yes, and exits a second later
  | hang    // never answers again
  | ignore  // does nothing about this request
  | late    // holds its yes back until the next attempt
  | slow    // takes a second to answer

data Cue { mischief: Mischief, step: Step }
data BadCue { line: Text }

type Pretender {
  name: Text,
  files: List<Name>,
  current: Path,
  staged: Path,
  replies: net.Conn,
  cues: List<Cue> = [],
  held_back: Request? = none,
}

pub fn run(files: [Name]) {
  outside = error.other("a pretend daemon has to be started by the supervisor")
  request_file = settings.path("SWITCHOVER_REQUEST") else fail outside
  reply_pipe = settings.path("SWITCHOVER_REPLIES") else fail outside
  :ok(replies) = take Exec.open_stream(reply_pipe, :writes) else fail outside
  var pretender = Pretender {
    name: "{settings.text("SWITCHOVER_NAME") else fail outside}",
    files: copy files,
    current: settings.path("SWITCHOVER_CURRENT") else fail outside,
    staged: settings.path("SWITCHOVER_STAGED") else fail outside,
    replies,
  }

  sockets.receive_signals([:usr1], signals => {
    pretender.load()
    pretender.reply(:ready)
    var handled: Request? = none
    while signals.next() is not none {
      request = protocol.parse_request(io.read_text(request_file).trim())
        else fail error.other("the request can't be understood")
      if handled != request { pretender.handle(request) }
      handled = request
    }
  })
}

fn Pretender.handle(edit self, request: Request) {
  if request.step is :prepare {
    if @held_back.take() is some(earlier) { @reply(:yes(earlier)) }
    @cues = @read_cues(request.attempt) catch BadCue { line } {
      @cues.clear()
      return @reply(:no(request, "no such cue: {line.first_bytes(200)}"))
    }
  }

  match @cues.first_where(cue => cue.step == request.step)?.mischief {
    none => @agree(request)
    some(:refuse) => @reply(:no(request, "it's in the script"))
    some(:die) => fail error.other("{@name} is pretending to crash")
    some(:crash) => {
      @agree(request)
      _ = tasks.sleep(1s)
      fail error.other("{@name} is pretending to crash")
    }
    some(:hang) => _ = tasks.sleep(forever)
    some(:ignore) => {}
    some(:late) => @held_back = request
    some(:slow) => if tasks.sleep(1s) is :woke { @agree(request) }
  }
}

fn Pretender.agree(self, request: Request) {
  if request.step is not :prepare { @load() }
  @reply(:yes(request))
}

fn Pretender.load(self) {
  shown = printf.replace_control_chars(@lines_in(@current).join("; "))
  io.write_stdout("{@name} runs on: {shown}\n")
}

fn Pretender.read_cues(self, attempt: Attempt) -> List<Cue> {
  parse_cues(@lines_in("{@staged}/{attempt}"))
}

fn Pretender.lines_in(self, folder: Path) -> List<Text> {
  var lines = List<Text>()
  for name in @files {
    for line in io.read("{folder}/{name}").utf8_lossy().lines() { lines.push(line) }
  }

  lines
}

fn Pretender.reply(self, reply: Reply) { @replies.add("{reply.line()}\n") }

fn parse_cues(lines: [Text]) -> List<Cue> {
  var cues = List<Cue>()
  for line in lines {
    words = line.words().list()
    if words.first() != "rehearse" { continue }
    [_, mischief, step] = words else fail BadCue { line }
    cues.push(Cue {
      mischief: Mischief.from_name(mischief) else fail BadCue { line },
      step: Step.from_name(step) else fail BadCue { line },
    })
  }

  cues
}

test "cues are picked out from among the settings" {
  cues = parse_cues(["target 4", "", " rehearse  die commit"])
  expect cues == [Cue { mischief: :die, step: :commit }]
  expect parse_cues([each("rehearse", "rehearse die", "rehearse sulk commit")]) fails BadCue { .. }
}

// Reads the technician's lines, with a line editor if there's a terminal.
import io
import screen_io
import sockets
import tasks
import terminal
import unix
import extra/prompt
import extra/term_ui { Validation }

// A terminal passes a long paste on in pieces, so its input has only ended after this much quiet.
const paste_gap = 50ms

// One editor serves the whole session, so that it keeps the history of the accepted readings.
pub type Keyboard { editor: prompt.Input, plain: io.Reader }

pub fn Keyboard.new() -> Keyboard {
  Keyboard { editor: prompt.Input("> ", []), plain: io.stdin() }
}

// Runs `work` so that Ctrl-C at a terminal can't end it, since a session holds hours of work.
// Outside the editor that key is a signal, and the terminal drops the line by itself.
pub fn surviving_control_c<E>(work: fn() fails E) {
  if Terminal.is_terminal(:input) { sockets.ignore_signals([:int], work) } else { work() }
}

// `terminal.prompt` catches Ctrl-C's signal for itself, from before the keys are raw until after,
// and then ends the program. With this provider, it leaves that signal to `surviving_control_c`.
type ExceptControlC {}

ExceptControlC is Signals {
  fn catch(self, these: [unix.SignalKind], mutes: Bool, ms: Int) -> Signals.catch {
    Signals.catch(these.filter(kind => kind != :int), mutes, ms)
  }

  forward open_queue, release, received, exit_with_signal
}

// Returns the next line, or none at the end of the input. The editor doesn't submit a line while
// `objection` returns a message for it, and throws away what's waiting behind such a line. A plain
// line comes back unchecked.
pub fn Keyboard.read_line(edit self, objection: fn(Str) -> Text?) -> Text? {
  // The editor would open the terminal even if the readings were coming from a file.
  if not Terminal.is_terminal(:input) { return @read_plain() }
  @read_edited(objection) catch terminal.NoTerminal(_) { @read_plain() }
}

// Throws away whatever was pasted or typed behind a plain line that's been refused, since it was
// meant for later temperatures. Returns what to add to the refusal.
pub fn Keyboard.discard_waiting(edit self) -> Str {
  // In its normal mode, a terminal holds back a line that has no line break yet.
  mode = set_mode(:raw)
  notice = discard(edit @plain)
  _ = set_mode(mode)
  notice
}

fn set_mode(mode: unix.InputMode) -> unix.InputMode {
  match Terminal.set_input_mode(mode) {
    :done(previous) => previous
    :failed(reason) => fail reason
  }
}

fn discard(edit input: io.Reader) -> Str {
  var notice: Str = ""
  while has_more(edit input) {
    input.skip(input.buffered().size)
    notice = "\nThe input after it was thrown away."
  }

  notice
}

fn has_more(edit input: io.Reader) -> Bool {
  // Unlike a deadline, this looks at the input however late it runs. If the terminal has failed,
  // the next line's read finds that too.
  tasks.cancel_when(() => input.fill(1) > 0, () => { _ = tasks.sleep(paste_gap) }) catch _ { false }
}

fn Keyboard.read_plain(edit self) -> Text? { @plain.read_line()?.utf8_lossy() }

fn Keyboard.read_edited(edit self, objection: fn(Str) -> Text?) -> Text? {
  // A program such as tee may be copying the last reply to the screen, and the editor's raw mode
  // would garble it. There's no way to ask when that's done.
  if not Terminal.is_terminal(:output) { _ = tasks.sleep(50ms) }
  loop {
    // The editor runs even if all output is piped, or Ctrl-C would end the program that reads it.
    typed = terminal.take_over_output(() => with Signals = ExceptControlC {} {
      terminal.prompt(screen => with screen_io.ScreenIo = screen {
        @editor.read(validate: (before, after) => validate(objection(before + after), edit @plain))
      })
    })

    match typed {
      :text(line) => return line
      :eof => return none
      :interrupted => {}  // Ctrl-C only drops the line.
    }
  }
}

// The editor reads nothing past Enter, so all that's behind a refused line is still in `input`.
fn validate(objection: Text?, edit input: io.Reader) -> Validation {
  if objection is some(message) { :invalid(message + discard(edit input)) } else { :valid }
}

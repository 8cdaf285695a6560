// Reads the technician's lines, with a line editor if there's a terminal.
import io
import screen_io
import sockets
import tasks
import terminal
import extra/prompt
import extra/term_ui { Validation }

// One editor serves the whole session, so that it keeps the history of the accepted readings.
pub type Keyboard { editor: prompt.Input, plain: io.Reader }

pub fn Keyboard.new() -> Keyboard {
  Keyboard { editor: prompt.Input("> ", []), plain: io.stdin() }
}

// Runs `work` so that Ctrl-C at a terminal can't end it, since a session holds hours of work.
// Outside the editor that key is a signal, and the terminal drops the line by itself.
pub fn surviving_control_c<E>(work: fn() fails E) {
  if Terminal.is_terminal(:input) { sockets.ignore_signals([:int], work) } else { work() }
}

// Returns the next line, or none at the end of the input. The editor doesn't submit a line while
// `objection` returns a message for it, but a plain line comes back unchecked.
pub fn Keyboard.read_line(edit self, objection: fn(Str) -> Text?) -> Text? {
  // The editor would open the terminal even if the readings were coming from a file.
  if not Terminal.is_terminal(:input) { return @read_plain() }
  @read_edited(objection) catch terminal.NoTerminal(_) { @read_plain() }
}

fn Keyboard.read_plain(edit self) -> Text? { @plain.read_line()?.utf8_lossy() }

fn Keyboard.read_edited(edit self, objection: fn(Str) -> Text?) -> Text? {
  // A program such as tee may be copying the last reply to the screen, and the editor's raw mode
  // would garble it. There's no way to ask when that's done.
  if not Terminal.is_terminal(:output) { _ = tasks.sleep(50ms) }
  loop {
    // The editor runs even if all output is piped, or Ctrl-C would end the program that reads it.
    typed = terminal.take_over_output(() => {
      terminal.prompt(screen => with screen_io.ScreenIo = screen {
        @editor.read(validate: (before, after) => validation(objection(before + after)))
      })
    })

    match typed {
      :text(line) => return line
      :eof => return none
      :interrupted => {}  // Ctrl-C only drops the line.
    }
  }
}

fn validation(objection: Text?) -> Validation {
  if objection is some(message) { :invalid(message) } else { :valid }
}

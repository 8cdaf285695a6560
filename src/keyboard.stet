// Reads the technician's lines, with a line editor if there's a terminal.
import io
import screen_io
import terminal
import extra/prompt
import extra/term_ui { Validation }

// One editor serves the whole session, so that it keeps the history of the accepted readings.
pub type Keyboard { editor: prompt.Input, plain: io.Reader }

pub fn Keyboard.new() -> Keyboard {
  Keyboard { editor: prompt.Input("> ", []), plain: io.stdin() }
}

// Returns the next line, or none at the end of the input. The editor doesn't submit a line while
// `objection` returns a message for it, but a plain line comes back unchecked.
pub fn Keyboard.read_line(edit self, objection: fn(Str) -> Text?) -> Text? {
  // The editor would open the terminal even if the readings were coming from a file.
  if not Terminal.is_terminal(:input) { return @read_plain() }
  @read_edited(objection) catch terminal.NoTerminal(_) { @read_plain() }
}

fn Keyboard.read_plain(edit self) -> Text? { @plain.read_line()?.utf8_lossy() }

fn Keyboard.read_edited(edit self, objection: fn(Str) -> Text?) -> Text? {
  loop {
    typed = terminal.prompt(screen => with screen_io.ScreenIo = screen {
      @editor.read(validate: (before, after) => validation(objection(before + after)))
    })

    match typed {
      :text(line) => return line
      :eof => return none
      :interrupted => {}  // Ctrl-C only drops the line, since a session holds hours of work.
    }
  }
}

fn validation(objection: Text?) -> Validation {
  if objection is some(message) { :invalid(message) } else { :valid }
}

// Reads the technician's lines, with a line editor if there's a terminal.
import io
import terminal
import ./editor { Editor }
import ./waiting_input

pub type Keyboard { editor: Editor, stdin: io.Reader }

pub fn Keyboard.new() -> Keyboard { Keyboard { editor: Editor(), stdin: io.stdin() } }

// Returns the next line, or none at the end of the input. The editor doesn't submit a line while
// `objection` returns a message for it, and throws away what's waiting behind such a line. A plain
// line comes back unchecked.
pub fn Keyboard.read_line(edit self, objection: fn(Str) -> Text?) -> Text? {
  // The editor would open the terminal even if the readings were coming from a file.
  if not Terminal.is_terminal(:input) { return @read_plain() }
  @editor.read_line(edit @stdin, objection) catch terminal.NoTerminal(_) { @read_plain() }
}

// Throws away what's waiting behind a plain line that's been refused at a terminal. Returns true if
// there was anything.
pub fn Keyboard.discard_waiting(edit self) -> Bool {
  waiting_input.discard_in_normal_mode(edit @stdin)
}

fn Keyboard.read_plain(edit self) -> Text? { @stdin.read_line()?.utf8_lossy() }

// Reads the technician's lines, with a line editor if there's a terminal.
import io
import terminal
import ./editor { Editor }
import ./waiting_input

pub type Keyboard {
  pub readonly is_terminal: Bool,     // false for a file or a pipe
  pub readonly line_number: Int = 0,  // of the last line from a file or a pipe
  editor: Editor,
  stdin: io.Reader,
}

pub fn Keyboard.new() -> Keyboard {
  Keyboard { is_terminal: Terminal.is_terminal(:input), editor: Editor(), stdin: io.stdin() }
}

// Returns the next line, or none at the end of the input. The editor doesn't submit a line while
// `objection` returns a message for it, and throws away what's waiting behind such a line. A plain
// line comes back unchecked.
pub fn Keyboard.read_line(edit self, objection: fn(Str) -> Text?) -> Text? {
  // The editor would open the terminal even if the readings were coming from a file.
  if not @is_terminal { return @read_skipping_blanks() }
  @editor.read_line(edit @stdin, objection) catch terminal.NoTerminal(_) { @read_plain() }
}

// Throws away what's waiting behind a plain line that's been refused at a terminal. Returns true if
// there was anything.
pub fn Keyboard.discard_waiting(edit self) -> Bool {
  waiting_input.discard_in_normal_mode(edit @stdin)
}

fn Keyboard.read_skipping_blanks(edit self) -> Text? {
  loop {
    line = try @read_plain()
    @line_number += 1
    if not line.is_blank() { return line }
  }
}

fn Keyboard.read_plain(edit self) -> Text? { @stdin.read_line()?.utf8_lossy() }

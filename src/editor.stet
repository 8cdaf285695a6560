// The line editor, for a terminal that can show one.
import io
import screen_io
import tasks
import terminal
import extra/prompt
import extra/term_ui { Validation }
import ./control_c { ExceptControlC }
import ./waiting_input
import ./wording

// A program such as tee may be copying the last reply to the screen, and the editor's raw mode
// would garble it. There's no way to ask when that's done, so it gets this long.
const time_for_tee = 50ms

// One editor serves the whole session, so that it keeps the history of the accepted readings.
pub type Editor { line: prompt.Input }

pub fn Editor.new() -> Editor { Editor { line: prompt.Input("> ", []) } }

// Returns the next line that `objection` has no message for, or none at the end of the input. The
// editor reads nothing past Enter, so what's behind a refused line is thrown away from `stdin`.
pub fn Editor.read_line(edit self, edit stdin: io.Reader, objection: fn(Str) -> Text?) -> Text? {
  if not Terminal.is_terminal(:output) { _ = tasks.sleep(time_for_tee) }
  loop {
    // The editor runs even if all output is piped, or Ctrl-C would end the program that reads it.
    typed = terminal.take_over_output(() => with Signals = ExceptControlC {} {
      @ask(edit stdin, objection)
    })

    match typed {
      :text(line) => return line
      :eof => return none
      :interrupted => {}  // Ctrl-C only drops the line.
    }
  }
}

fn Editor.ask(edit self, edit stdin: io.Reader, objection: fn(Str) -> Text?) -> prompt.LineResult {
  terminal.prompt(screen => with screen_io.ScreenIo = screen {
    @line.read(validate: (before, after) => validate(objection(before + after), edit stdin))
  })
}

fn validate(objection: Text?, edit stdin: io.Reader) -> Validation {
  reason = objection else return :valid
  has_discarded = waiting_input.discard_in_raw_mode(edit stdin)
  :invalid(wording.refusal_in_editor(reason, has_discarded))
}

// Plays the technician, who types at a running program and watches what it shows.
import extra/tui
import server/scenarios { CommandResult, HostProcess, becomes_true, start_command }

pub const up = "\u{1b}[A"
pub const left = "\u{1b}[D"
pub const backspace = "\u{7f}"
pub const control_c = "\u{3}"
pub const control_d = "\u{4}"

pub fn screen(app: HostProcess) -> Text {
  var pane = tui.Pane.new(80, 24, 0)
  _ = pane.push(app.terminal_output().bytes)
  pane.frame(0).text()
}

// Waits for the text to appear on the run's screen, or in its output if it has no terminal.
pub fn expect_shown(app: HostProcess, text: Str) {
  expect becomes_true(1s, () => {
    shown = if app.terminal_output().is_empty() { app.stdout() } else { screen(app) }
    shown.contains(text)
  })
}

pub fn press(app: HostProcess, keys: Str, expected: Str) {
  app.type_text(keys)
  expect_shown(app, expected)
}

// Sends these bytes at once, and leaves time for the replies.
pub fn paste(app: HostProcess, bytes: [u8]) {
  app.type_bytes(bytes)

  // With its output piped, the console pauses for 50 ms before each line.
  scenarios.wait(1s + 50ms * bytes.count(byte => byte is '\n' | '\r'))
}

// Sends each paste in turn to a terminal that has no editor, with the output piped.
pub fn run_typed(arguments: Str, pastes: [List<u8>]) -> CommandResult {
  app = start_command("TERM=dumb {arguments}", has_piped_output: true, has_terminal: true)
  for bytes in pastes { paste(app, bytes) }
  app.close_input()
  exit_code = app.wait_for_exit(1s) else panic("it's still running")
  CommandResult { exit_code, stdout: app.stdout(), stderr: app.stderr() }
}

pub fn line_by_line(input: [u8]) -> List<List<u8>> {
  input.trim_end().split('\n').map(line => concat([line, "\n"]))
}

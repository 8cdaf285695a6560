// Typing at a terminal, with the line editor and without it. pastes.tests and control_c.tests have
// the rest.
import server/scenarios { HostProcess, becomes_true, read_file, run_command, start_command }
import /src/main { replies, with_tool }
import ./samples { flat, settings_line }
import ./technician {
  backspace, control_c, control_d, left, line_by_line, paste, press, run_typed, screen, up,
  expect_shown,
}

// In the editor

test "at a terminal, a bad line stays to be mended, and an earlier one can be recalled"
    with scenarios {
  with_tool(() => {
    app = start_command("", has_terminal: true)
    expect_shown(app, ">")
    press(app, "3 4 0\r", "expected 4 numbers")
    press(app, " 100\r", "Heat to 70 °C")
    press(app, "{up}{backspace}5\r", "70 °C: remaining 1.0000, susceptibility 105")
    press(app, "{up}{up}0\r", "rose from 100 at 20 °C to 1000 at 120 °C")
    expect app.wait_for_exit(1s) == 0
  })
}

test "a line is checked whole, wherever the cursor is" with scenarios {
  with_tool(() => {
    app = start_command("", has_terminal: true)
    expect_shown(app, ">")
    press(app, "3 4 0 100{left.repeat(each(0..10))}\r", "remaining 1.0000, susceptibility 100")
    press(app, "3 4 0 100 7{left}{left}\r", "but found 5")
    expect not screen(app).contains("Not accepted")
  })
}

// test/terminal.py checks that the terminal gets its modes back.
test "SIGTERM saves no unfinished line, and the next run has no history" with scenarios {
  with_tool(() => {
    first = start_command("--record a.txt", has_terminal: true)
    press(first, "6 0 8 100\r", "Heat to 70 °C")
    press(first, "5.9 0", "> 5.9 0")
    first.signal(:term)
    expect first.wait_for_exit(10s) == 143 and read_file("a.txt") == "{settings_line}20 {flat}"

    second = start_command("--record a.txt", has_terminal: true)
    expect_shown(second, ">")
    press(second, "{up}\r", "but found 0")
  })
}

// At a dumb terminal, which has no editor

test "a dumb terminal gets plain lines" with scenarios {
  with_tool(() => {
    app = start_command("TERM=dumb", has_terminal: true)
    press(app, "1 0 0\r", "Type the reading for 20 °C again.")
    press(app, "1 0 0 1\r", "Heat to 70 °C")
    press(app, "done\r", "Finished by the technician.")
    expect app.wait_for_exit(1s) == 0
  })
}

test "at a terminal, a refused line is asked for again" with scenarios {
  input = concat(["0 0 0 1\n2 0 0 1\n\n1 ", [0xff], " 0 1\n1 0 0 l\n1 0 0 1\n"])
  with_tool(() => {
    outcome = run_typed("", line_by_line(input))
    expect outcome.exit_code == 0 and outcome.stderr == ""
    expect replies(outcome.stdout) == [
      "Not accepted: the first magnetization can't be zero, since the others are divided by it.",
      "Type the reading for 20 °C again.",
      "20 °C: remaining 1.0000, susceptibility 1",
      "Heat to 70 °C, cool, and measure.",
      "Not accepted: expected 4 numbers with spaces between them, but found 0.",
      "Type the reading for 70 °C again.",
      "Not accepted: y has to be a number, such as -1.5 or 2.4e-6.",
      "Type the reading for 70 °C again.",
      "Not accepted: the susceptibility isn't a number.",
      "Type the reading for 70 °C again.",
      "70 °C: remaining 0.5000, susceptibility 1",
      "Heat to 80 °C, cool, and measure.",
      "Finished by the technician.",
    ]
  })
}

test "a typo at a dumb terminal can be typed again, though the output is piped" with scenarios {
  with_tool(() => {
    app = start_command("TERM=dumb", has_piped_output: true, has_terminal: true)
    paste(app, "6 0 8 100\r5.9 0 7,9 101\r")
    app.type_text("5.9 0 7.9 101\rdone\r")
    expect app.wait_for_exit(1s) == 0
    expect replies(app.stdout()) == [
      "20 °C: remaining 1.0000, susceptibility 100",
      "Heat to 70 °C, cool, and measure.",
      "Not accepted: z has to be a number, such as -1.5 or 2.4e-6.",
      "Type the reading for 70 °C again.",
      "70 °C: remaining 0.9860, susceptibility 101",
      "Heat to 120 °C, cool, and measure.",
      "Finished by the technician.",
    ]
  })
}

// With the output going through tee

// The editor asks for pastes to be marked for just as long as it has the terminal in raw mode.
fn editor_is_open(app: HostProcess) -> Bool {
  app.terminal_output().split_text("\u{1b}[?2004").last()?.starts_with("h") else false
}

// Plays `tee`, which takes a moment to copy new output to the terminal. In raw mode a line that it
// copies wouldn't start at the left margin. Returns how much has been copied.
fn copy_to_terminal(app: HostProcess, copied: Int) -> Int {
  for _ in 0..1000 {
    if app.stdout().size > copied { break }
    scenarios.wait(1ms)
  }

  expect app.stdout().size > copied
  scenarios.wait(20ms)
  expect not editor_is_open(app)
  app.stdout().size
}

test "a proposal that goes through tee reaches the screen before the editor opens" with scenarios {
  with_tool(() => {
    app = start_command("", has_piped_output: true, has_terminal: true)
    expect becomes_true(1s, () => editor_is_open(app))
    opening = app.stdout().size
    app.type_text("1 0 0 100\r")
    _ = copy_to_terminal(app, opening)
    expect app.stdout().ends_with("Heat to 70 °C, cool, and measure.\n")
  })
}

type Component = Int where -12 <= it <= 12
type Entry = reading(Component, u8) | dropped | mended(Component, u8)
type Entries = List<Entry> where it.size <= 6

test "through tee, all output is shown between prompts, and the log is a piped run's" (
  entries: Entries,
) with scenarios {
  with_tool(() => {
    app = start_command("--max-rise 1", has_piped_output: true, has_terminal: true)
    var copied = copy_to_terminal(app, 0), accepted = ""
    for entry in [Entry.reading(9, 255)] + entries {
      expect becomes_true(1s, () => editor_is_open(app))
      if entry is :mended(x, _) { paste(app, "{x} 0 5\r") }
      (keys, line) = match entry {
        :reading(x, value) => ("{x} 0 5 {value}\r", "{x} 0 5 {value}\n")
        :mended(x, value) => (" {value}\r", "{x} 0 5 {value}\n")
        :dropped => ("1 2{control_c}", "")
      }

      app.type_text(keys)
      accepted.add(line)
      if not line.is_empty() { copied = copy_to_terminal(app, copied) }
    }

    app.type_text(control_d)
    expect app.wait_for_exit(1s) == 0
    expect app.stdout() == run_command("--max-rise 1", accepted).stdout
  })
}

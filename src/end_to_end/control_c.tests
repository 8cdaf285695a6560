// Ctrl-C, as a key and as a signal.
import server/scenarios { run_command, start_command }
import /src/main { with_tool }
import ./samples { flat }
import ./technician { control_c, control_d, paste, press, expect_shown }

test "Ctrl-C drops the line, and Ctrl-D finishes" with scenarios {
  with_tool(() => {
    app = start_command("", has_terminal: true)
    expect_shown(app, ">")
    press(app, "0 0 0 1\r", "the first magnetization can't be zero")
    press(app, "{control_c}1 0 0 7\r", "20 °C: remaining 1.0000, susceptibility 7")
    press(app, control_d, "Finished by the technician.")
    expect app.wait_for_exit(1s) == 0
  })
}

// Without the editor, the terminal drops the line itself, and sends a signal.
test "Ctrl-C doesn't end the session at a dumb terminal" with scenarios {
  with_tool(() => {
    app = start_command("TERM=dumb", has_terminal: true)
    press(app, "1 0 0 100\r", "Heat to 70 °C")
    app.signal(:int)
    expect app.wait_for_exit(10s) is none
    press(app, "1 0 0 101\r", "70 °C: remaining 1.0000, susceptibility 101")
  })
}

test "Ctrl-C still ends a run whose readings come from a pipe" with scenarios {
  with_tool(() => {
    app = start_command("")
    press(app, "1 0 0 100\n", "Heat to 70 °C")
    app.signal(:int)
    expect app.wait_for_exit(1s) == 130
  })
}

// Ctrl-C is a key while the terminal is raw, and otherwise a signal. A real terminal changes
// between the two for only moments, so here the signal can come at any time.
type Press = reading | as_a_key | as_a_signal

type Millis = Int where 0 <= it <= 300
type Presses = List<(Press, Millis)> where it.size <= 8

test "whenever Ctrl-C comes, the session goes on with all of its readings" (
  presses: Presses,
  has_editor: Bool,
  has_piped_output: Bool,
) with scenarios {
  command = if has_editor { "TERM=xterm" } else { "TERM=dumb" }
  with_tool(() => {
    app = start_command(command, has_piped_output: has_piped_output, has_terminal: true)
    paste(app, flat)
    var accepted = copy flat
    for (kind, gap) in presses {
      match kind {
        :reading => {
          app.type_text(flat)
          accepted.add(flat)
        }
        :as_a_key if has_editor => app.type_text("1 2{control_c}")
        :as_a_key | :as_a_signal => app.signal(:int)
      }

      scenarios.wait(1ms * gap)
    }

    // A signal that's been noticed can end a program as much as 5 s later.
    expect app.wait_for_exit(10s) is none
    app.type_text("done\r")
    expect app.wait_for_exit(1s) == 0
    expect app.stdout().count("remaining") == accepted.count("\n")
    expect run_command("", accepted).stdout.lines().all(line => app.stdout().contains(line))
  })
}

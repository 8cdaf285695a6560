// Saving a record, pausing, and resuming from it. record_failures.tests has what can go wrong.
import server/scenarios { CommandResult, read_file, run_command, start_command, write_file }
import /src/main { complaint, printed, with_tool }
import ./samples {
  at_120, flat, paused, preamble, resumed, settings_line, two_readings, two_summaries,
}
import ./technician { control_c, control_d, expect_shown, line_by_line, press, run_typed }

// Saving and pausing

test "a missing or empty record gets the settings and each reading" with scenarios {
  with_tool(() => {
    if each(false, true) { write_file("a.txt", "") }
    expect printed("--record a.txt", "6 0 8 100\n  5.9  0 7.9 101") == """
      {preamble}Measure at room temperature, 20 °C.
      20 °C: remaining 1.0000, susceptibility 100
      Heat to 70 °C, cool, and measure.
      70 °C: remaining 0.9860, susceptibility 101
      Heat to 120 °C, cool, and measure.
      {paused(120)}
      """

    expect read_file("a.txt") == two_readings
  })
}

test "a specimen can be paused before its first reading" with scenarios {
  with_tool(() => {
    for input in ["pause\n", ""] {
      expect printed("--record a.txt", input)
        == "{preamble}Measure at room temperature, 20 °C.\n{paused(20)}"
      expect read_file("a.txt") == settings_line
    }
  })
}

test "the end of the input only pauses a specimen, however far it has got" with scenarios {
  with_tool(() => {
    expect printed("--record a.txt", flat.repeat(12)).ends_with("\n{paused(620)}")
    saved = read_file("a.txt") else panic("there's no record")
    expect saved.ends_with("\n570 {flat}") and not saved.contains("done")
    expect printed("--record a.txt", flat).ends_with("\n{paused(670)}")
  })
}

test "a resumed specimen saves its numbers as typed, and reads nothing after pause" with scenarios {
  with_tool(() => {
    write_file("a.txt", two_readings)
    expect printed("--record a.txt", "5.30 0 71e-1 104\n PAUSE \nrubbish\n")
      == resumed + at_120 + paused(145)
    expect read_file("a.txt") == two_readings + "120 5.30 0 71e-1 104\n"
  })
}

test "a refused line leaves no trace, and the readings before it stay saved" with scenarios {
  input = "5.3 0 7.1 104\n5 0 6,6 105\n5 0 6.6 105\n"
  with_tool(() => {
    write_file("a.txt", two_readings)
    expect run_command("--record a.txt", input) == CommandResult {
      exit_code: 2,
      stdout: resumed + at_120,
      stderr: "advisor: line 2: z has to be a number, such as -1.5 or 2.4e-6.\n",
    }

    expect read_file("a.txt") == two_readings + "120 5.3 0 7.1 104\n"

    write_file("a.txt", two_readings)
    outcome = run_typed("--record a.txt", line_by_line(input))
    expect outcome.exit_code == 0 and outcome.stdout.ends_with(paused(166))
    expect read_file("a.txt") == two_readings + "120 5.3 0 7.1 104\n145 5 0 6.6 105\n"
  })
}

test "in the editor, only a mended line is saved, and pause or Ctrl-D pauses" with scenarios {
  with_tool(() => {
    write_file("a.txt", two_readings)
    app = start_command("--record a.txt", has_terminal: true)
    expect_shown(app, ">")
    press(app, "5.3 0 7.1 104\r", "Heat to 145 °C")
    press(app, "5 0 6,6 105\r", "z has to be a number")
    press(app, "{control_c}5 0 6.6 105\r", "Heat to 166 °C")
    press(app, each("Pause\r", control_d), "Paused. The next reading is for 166 °C.")
    expect app.wait_for_exit(1s) == 0
    expect read_file("a.txt") == two_readings + "120 5.3 0 7.1 104\n145 5 0 6.6 105\n"
  })
}

// Resuming

test "the record's settings apply, and a stopped specimen stays stopped" with scenarios {
  stopped = """
    {preamble.replace("20%", "10%")}20 °C: remaining 1.0000, susceptibility 100
    70 °C: remaining 1.0000, susceptibility 95
    120 °C: remaining 1.0000, susceptibility 106
    STOP: new magnetic minerals are forming. Don't heat this specimen again.
    Susceptibility rose from 95 at 70 °C to 106 at 120 °C.
    That rise is more than 10% of the room-temperature value, 100.

    """

  with_tool(() => {
    _ = printed("--record a.txt --max-rise 0.1", "6 0 8 100\n6 0 8 95\n")
    expect printed("--record a.txt", "6 0 8 106\n")
        .replace("Heat to 120 °C, cool, and measure.\n", "")
      == stopped
    before = read_file("a.txt")
    expect printed("--record a.txt --max-rise 0.10", "6 0 8 100\n") == stopped
    expect read_file("a.txt") == before
    expect complaint("--record a.txt --max-rise 0.2")
      == "advisor: a.txt: --max-rise is 0.1 in the record, but 0.2 was given."
  })
}

test "options only have to work together for a new record" with scenarios {
  with_tool(() => {
    if each(false, true) { write_file("a.txt", "") }
    expect complaint("--record a.txt --min-step 60")
      == "advisor: --min-step is above --max-step (see --help)"
    _ = printed("--record a.txt --min-step 60 --max-step 100")
    expect printed("--record a.txt --min-step 60", "6 0 8 100\n").ends_with(paused(120))
  })
}

test "done finishes a specimen for good" with scenarios {
  with_tool(() => {
    write_file("a.txt", two_readings)
    expect printed("--record a.txt", each("done\n", " Done"))
      == resumed + "Finished by the technician.\n"
    expect read_file("a.txt") == two_readings + "done\n"
    expect printed("--record a.txt", "5.3 0 7.1 104\n")
      == preamble + two_summaries + "Finished by the technician.\n"
    expect read_file("a.txt") == two_readings + "done\n"
  })
}

test "a specimen that has ended doesn't wait for input" with scenarios {
  (contents, last_line) = each(
    (two_readings + "done\n", "Finished by the technician.\n"),
    (two_readings.replace("101", "131"), "of the room-temperature value, 100.\n"),
    (two_readings.replace("700", "79"), "would pass the oven's maximum of 79 °C.\n"),
  )

  with_tool(() => {
    write_file("a.txt", contents)
    app = start_command("--record a.txt")
    expect app.wait_for_exit(1s) == 0 and read_file("a.txt") == contents
    expect app.stdout().ends_with(last_line) and not app.stdout().contains("Heat to")
  })
}

// Records that were edited by hand

test "a corrected temperature counts, if the lab allows its step" with scenarios {
  with_tool(() => {
    write_file("a.txt", two_readings + "\n110 5.3 0 7.1 104\n")
    expect printed("--record a.txt") == """
      {preamble}{two_summaries}110 °C: remaining 0.8860, susceptibility 104
      Heat to 130 °C, cool, and measure.
      {paused(130)}
      """

    write_file("a.txt", two_readings + "\n{each(121, 79)} 5.3 0 7.1 104\n")
    expect complaint("--record a.txt")
      == "advisor: a.txt: line 5: "
        + "that temperature isn't a step that the lab allows after the one before."
  })
}

test "a bad record is refused at its first bad line" with scenarios {
  (contents, line) = each(
    (two_readings.trim_end() + "", 3),
    (two_readings.replace("101", "131") + "120 5.3 0 7.1 104\n", 4),
    (two_readings.replace("\n20 ", "\n25 "), 2),
    ("6 0 8 100\n5.9 0 7.9 101\n", 1),
  )

  with_tool(() => {
    write_file("a.txt", contents)
    expect complaint("--record a.txt").starts_with("advisor: a.txt: line {line}: ")
  })
}

// Readings that come from a pipe or a file, where nobody can put a refused line right.
import server/scenarios { CommandResult, run_command, start_command }
import /src/main { printed, replies, with_tool }
import ./technician { screen }

test "done or the end of the input finishes the session" with scenarios {
  with_tool(() => {
    expect replies(printed("", each("", "done\n1 0 0 1\n"))) == ["Finished by the technician."]
    expect replies(printed("", each("1 0 0 1", "1 0 0 1\r\n Done \r\n1 0 0 9\r\n"))) == [
      "20 °C: remaining 1.0000, susceptibility 1",
      "Heat to 70 °C, cool, and measure.",
      "Finished by the technician.",
    ]
  })
}

test "piped readings are used even when there's a terminal" with scenarios {
  with_tool(() => {
    app = start_command("", piped_input: "1 0 0 1\n".bytes, has_terminal: true)
    expect app.wait_for_exit(1s) == 0
    expect screen(app).contains("Heat to 70 °C")
  })
}

// What a run with no options gives if it's cut short after these replies.
fn cut_short(earlier: Str, reason: Str) -> CommandResult {
  stdout = """
    Steps are 10 to 50 °C, up to 700 °C. Susceptibility may rise by at most 20%.
    Type each reading as x y z susceptibility, or type done to finish.
    Measure at room temperature, 20 °C.
    {earlier}
    """

  CommandResult { exit_code: 2, stdout, stderr: "advisor: {reason}\n" }
}

test "a typo in a file ends the run, so no later reading gets its temperature" with scenarios {
  with_tool(() => {
    expect run_command("", "6 0 8 100\n5.9 0 7,9 150\n5.3 0 7.1 104\n") == cut_short(
      "20 °C: remaining 1.0000, susceptibility 100\nHeat to 70 °C, cool, and measure.\n",
      "line 2: z has to be a number, such as -1.5 or 2.4e-6.",
    )
  })
}

test "a file whose first reading is refused gets only the opening" with scenarios {
  with_tool(() => {
    expect run_command("", "0 0 0 100\n6 0 8 100\n") == cut_short(
      "",
      "line 1: the first magnetization can't be zero, since the others are divided by it.",
    )
  })
}

test "a file's blank lines are skipped, but counted" with scenarios {
  start = "\n6 0 8 100\n   \n5.9 0 7.9 101\n"
  accepted: List<Text> = [
    "20 °C: remaining 1.0000, susceptibility 100",
    "Heat to 70 °C, cool, and measure.",
    "70 °C: remaining 0.9860, susceptibility 101",
    "Heat to 120 °C, cool, and measure.",
  ]

  with_tool(() => {
    expect run_command("", start + "5.3 0 7.1\n") == cut_short(
      accepted.join("\n") + "\n",
      "line 5: expected 4 numbers with spaces between them, but found 3.",
    )

    expect replies(printed("", start + "\n")) == accepted + ["Finished by the technician."]
  })
}

test "any white space makes a blank line, and bytes that aren't text don't" with scenarios {
  blank = each("\r", "\t", "\u{b}\u{c}", "\u{a0}\u{3000}")
  with_tool(() => {
    expect run_command("", concat(["{blank}\n", [0xff], "\n6 0 8 100\n"]))
      == cut_short("", "line 2: expected 4 numbers with spaces between them, but found 1.")
  })
}

test "without a record, pause is refused" with scenarios {
  with_tool(() => {
    expect run_command("", "pause\n")
      == cut_short("", "line 1: expected 4 numbers with spaces between them, but found 1.")
  })
}

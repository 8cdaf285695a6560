// Input that reaches a terminal all at once, and what's thrown away behind a refused line.
import server/scenarios { HostProcess, read_file, start_command, write_file }
import /src/main { replies, with_tool }
import ./drawn { Few }
import ./samples { flat, settings_line, two_readings }
import ./technician { backspace, control_c, control_d, expect_shown, paste, press, screen }

const thrown_away = "The input after it was thrown away."

test "readings that are typed ahead are each taken once, and none after a stop" with scenarios {
  with_tool(() => {
    app = start_command("", has_terminal: true)
    expect_shown(app, ">")
    press(app, "1 0 0 100\r1 0 0 101\r1 0 0 150\r1 0 0 100\r", "to 150 at 120 °C")
    expect app.wait_for_exit(1s) == 0
    expect screen(app).contains("70 °C: remaining 1.0000, susceptibility 101")
    expect screen(app).count("remaining") == 3 and screen(app).count("Heat to") == 2
  })
}

test "good lines in a paste are all taken, and a typo by itself throws nothing away"
    with scenarios {
  with_tool(() => {
    app = start_command(each("TERM=dumb", "TERM=xterm"), has_terminal: true)
    press(app, "6 0 8 100\r5.9 0 7.9 101\r5.3 0 7.1 104\r", "Heat to 145 °C")
    expect screen(app).contains("Heat to 70 °C") and screen(app).contains("Heat to 120 °C")
    press(app, "5 0 6,6 105\r", "z has to be a number, such as -1.5 or 2.4e-6")
    expect not screen(app).contains("thrown away")
  })
}

// Pastes that the terminal marks

test "several readings in one marked paste are refused, and none is taken" with scenarios {
  with_tool(() => {
    app = start_command("", has_terminal: true)
    expect_shown(app, ">")
    press(app, "\u{1b}[200~1 0 0 100\r1 0 0 150\u{1b}[201~\r", "but found 8")
    press(app, "{control_c}1 0 0 7\r", "20 °C: remaining 1.0000, susceptibility 7")
    press(app, control_d, "Finished by the technician.")
    expect app.wait_for_exit(1s) == 0
  })
}

test "a tab in a marked paste separates numbers, but the Tab key types nothing" with scenarios {
  with_tool(() => {
    app = start_command("", has_terminal: true)
    expect_shown(app, ">")
    press(app, "\u{1b}[200~6\t0\t8\t100\u{1b}[201~\r", "Heat to 70 °C, cool, and measure.")
    press(app, "5.9 0 7.\t9 101\r", "70 °C: remaining 0.9860, susceptibility 101")
  })
}

// Refused lines in unmarked pastes

test "at a dumb terminal, a typo in a paste doesn't hide a stop" with scenarios {
  (arguments, saved) = each(("", none), ("--record a.txt", some("{settings_line}20 {flat}")))
  with_tool(() => {
    app = start_command("TERM=dumb {arguments}", has_piped_output: true, has_terminal: true)
    paste(app, "6 0 8 100\r5.9 0 7,9 150\r5.3 0 7.1 104" + each("\r", ""))
    expect read_file("a.txt") == saved
    refused: List<Text> = [
      "20 °C: remaining 1.0000, susceptibility 100",
      "Heat to 70 °C, cool, and measure.",
      "Not accepted: z has to be a number, such as -1.5 or 2.4e-6.",
      thrown_away,
      "Type the reading for 70 °C again.",
    ]

    expect replies(app.stdout()) == refused
    app.type_text("5.9 0 7.9 150\r")
    expect app.wait_for_exit(1s) == 0
    expect replies(app.stdout())
      == refused + [
        "70 °C: remaining 0.9860, susceptibility 150",
        "STOP: new magnetic minerals are forming. Don't heat this specimen again.",
        "Susceptibility rose from 100 at 20 °C to 150 at 70 °C.",
        "That rise is more than 20% of the room-temperature value, 100.",
      ]
  })
}

test "in the editor, a refused line in an unmarked paste isn't joined to the next" with scenarios {
  with_tool(() => {
    app = start_command("--record a.txt", has_terminal: true)
    expect_shown(app, ">")
    paste(app, "6 0 8 100\r-\r5.3 0 7.1 104{each("\r", "")}")
    expect read_file("a.txt") == "{settings_line}20 {flat}"
    expect screen(app).trim_end().lines().last_items(4).map(line => line.trim()) == [
      "Heat to 70 °C, cool, and measure.",
      "> -",
      "expected 4 numbers with spaces between them, but found 1",
      thrown_away,
    ]

    press(app, "{backspace}5.9 0 7.9 101\r", "Heat to 120 °C, cool, and measure.")
    expect screen(app).contains("70 °C: remaining 0.9860, susceptibility 101")
    expect read_file("a.txt") == two_readings
  })
}

test "a paste with CR LF line ends has blank lines, so only its first reading is taken"
    with scenarios {
  with_tool(() => {
    app = start_command("TERM={each("dumb", "xterm")} --record a.txt", has_terminal: true)
    paste(app, "6 0 8 100\r\n5.9 0 7.9 101\r\n5.3 0 7.1 104\r\n")
    after_proposal = screen(app).cut_text("Heat to 70 °C").1 else panic("there's no proposal")
    expect after_proposal.contains("but found 0") and after_proposal.contains(thrown_away)
    expect read_file("a.txt") == "{settings_line}20 {flat}" and app.wait_for_exit(10s) is none
  })
}

test "a pause behind a refused line is thrown away too" with scenarios {
  with_tool(() => {
    app = start_command("TERM={each("dumb", "xterm")} --record a.txt", has_terminal: true)
    paste(app, "6 0 8 100\r-\rpause\r")
    expect app.wait_for_exit(10s) is none
    expect screen(app).contains(thrown_away) and not screen(app).contains("Paused")
  })
}

// Each of these is refused by itself, but most would make a reading with what's typed next.
table Scrap | typed: Str {
  nothing   | ""
  sign      | "-"
  digit     | "1"
  start     | "6 0 8 "
  comma     | "6 0 8,1 100"
}

table Key    | typed: Str {
  reading    | "1 1 1 7\r"
  unfinished | "1 1 1 7"
  digit      | "7"
  enter      | "\r"
  done       | "done\r"
  recalled   | "\u{1b}[A\r"
  marked     | "\u{1b}[200~1 1 1 7\u{1b}[201~"
}

type Behind = List<Key> where it.size <= 5

// A paste has some good readings, and then perhaps a line that's refused, with any input behind it.
data Paste { good_count: Few, refused: Scrap?, behind: Behind }

type Pastes = List<Paste> where it.size <= 4

// The editor's refusal is the last thing on the screen. A plain one goes on to ask again.
fn says_thrown_away(app: HostProcess, has_editor: Bool) -> Bool {
  if has_editor { return screen(app).trim_end().ends_with(thrown_away) }
  app.stdout().lines().last_items(2).has(thrown_away)
}

test "the record gets each reading before a refused line, and nothing that waited behind one" (
  pastes: Pastes,
  has_editor: Bool,
  has_piped_output: Bool,
) with scenarios {
  command = "TERM={if has_editor { "xterm" } else { "dumb" }} --record a.txt"
  with_tool(() => {
    var saved = settings_line.replace("700", "7000"), count = 0
    write_file("a.txt", saved)
    app = start_command(command, has_piped_output: has_piped_output, has_terminal: true)
    for drawn in pastes + [Paste { good_count: 1, refused: none, behind: [] }] {
      var keys = ""
      for _ in 0..drawn.good_count {
        keys.add("6 0 8 {100 - count}\r")
        saved.add("{20 + 50 * count} 6 0 8 {100 - count}\n")
        count += 1
      }

      if drawn.refused is some(scrap) {
        paste(app, "{keys}{scrap.typed}\r{drawn.behind.map(key => key.typed).join("")}")
        expect says_thrown_away(app, has_editor) == not drawn.behind.is_empty()

        // Anything more than the refused line would be left, and spoil the next reading.
        if has_editor { paste(app, backspace.repeat(scrap.typed.size)) }
      } else {
        paste(app, keys)
      }

      expect read_file("a.txt") == saved
    }
  })
}

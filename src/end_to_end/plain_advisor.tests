// Generated sessions, whose whole output and record have to be the plain advisor's.
import server/scenarios { CommandResult, read_file, run_command, write_file }
import /src/main { with_tool }
import /src/model { Line, Record, Settings, Source, Transcript }
import ./drawn {
  DrawnLab, Ending, Exponent, Few, Heating, Millions, Span, Stray, all_typed, line_of, lines_of,
  options, record_text, settings_of,
}
import ./technician { run_typed }

fn waiting_at_each_refusal(lines: [Line]) -> List<Line> {
  lines.flat_map(line => if line is :slip(_) | :blank(_) { [line, Line.wait] } else { [line] })
}

fn expect_printed(plain: Transcript, arguments: Str, exponent: Int, source: Source, lines: [Line]) {
  stdout = plain.printed.join("\n") + "\n"
  expected = match plain.complaint {
    some(complaint) => CommandResult { exit_code: 2, stdout, stderr: "{complaint}\n" }
    none => CommandResult { stdout }
  }

  pastes =
    lines.split_where(line => line is :wait).map(part => copy all_typed(part, exponent).bytes)
  match source {
    :terminal => expect run_typed(arguments, pastes) == expected
    :pipe => expect run_command(arguments, all_typed(lines, exponent)) == expected
  }
}

fn expect_plain_advice(settings: Settings, exponent: Int, source: Source, lines: [Line]) {
  expect_printed(
    model.transcript(settings, source, lines),
    options(settings),
    exponent,
    source,
    lines,
  )
}

test "all that's printed agrees with a plain advisor, for any settings, unit and source" (
  drawn: DrawnLab,
  millions: Millions,
  exponent: Exponent,
  first_stray: Stray?,
  heatings: List<Heating>,
  ending: Ending,
) with scenarios {
  settings = settings_of(drawn)
  var lines = lines_of(settings.millionths, millions, heatings, ending)
  if first_stray is some(stray) { lines.insert(0, line_of(stray)) }
  with_tool(() => {
    expect_plain_advice(settings, exponent, :terminal, waiting_at_each_refusal(lines))
    expect_plain_advice(settings, exponent, :terminal, lines)
    expect_plain_advice(settings, exponent, :pipe, lines)

    // A slip cuts a piped run short, so the long ones are those without any.
    expect_plain_advice(settings, exponent, :pipe, lines.filter(line => line is not :slip(_)))
  })
}

// One run on a record, which gets the next few lines. Afterwards, the technician may correct the
// last step to this many degrees more than the smallest.
data Day {
  line_count: Few,
  source: Source,
  waits: Bool,
  says_pause: Bool,
  has_options: Bool,
  correction: Span?,
}

type Days = List<Day> where it.size <= 6

test "each day's output and record agree with a plain advisor's, through pauses and corrections" (
  drawn: DrawnLab,
  millions: Millions,
  exponent: Exponent,
  heatings: List<Heating>,
  ending: Ending,
  days: Days,
) with scenarios {
  settings = settings_of(drawn)
  lines = lines_of(settings.millionths, millions, heatings, ending)
  with_tool(() => {
    var record = Record {}, used = 0
    for index, day in days {
      var today = copy lines[used..].first_items(day.line_count)
      used += today.size
      if day.source == :terminal and day.waits { today = waiting_at_each_refusal(today) }
      if day.says_pause { today += [Line.pause, Line.done] }
      arguments = if index == 0 or day.has_options { options(settings) } else { "" }
      plain = model.run(settings, day.source, today, edit record)
      expect_printed(plain, "--record a.txt {arguments}", exponent, day.source, today)
      expect read_file("a.txt") == record_text(settings, exponent, record)

      if day.correction is some(extra) and record.rows.size >= 2 and not record.is_done {
        last = record.rows.size - 1
        step = min(settings.min_step + extra, settings.max_step)
        record.rows[last].temperature =
          min(record.rows[last - 1].temperature + step, settings.oven_max)
        write_file("a.txt", record_text(settings, exponent, record))
      }
    }
  })
}

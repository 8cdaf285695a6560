// The temperatures that --include lists.
import server/scenarios { CommandResult, read_file, run_command, write_file }
import /src/main { complaint, printed, replies, with_tool }
import /src/model { Record }
import ./drawn { DrawnLab, Span, record_text, settings_of }
import ./samples { flat, paused, preamble, readings_of, settings_line, two_readings }

// The last temperature was corrected from 100 °C.
const corrected =
  settings_line.replace("\n", " --include 100,150\n") + "20 {flat}70 {flat}95 {flat}"

// Landing on them

test "the steps include the listed temperatures, and the opening says so" with scenarios {
  stdout = """
    Steps are 10 to 50 °C, up to 700 °C. Susceptibility may rise by at most 20%.
    Steps include 100, 130 °C.
    Type each reading as x y z susceptibility, or type done to finish.
    Measure at room temperature, 20 °C.
    20 °C: remaining 1.0000, susceptibility 100
    Heat to 70 °C, cool, and measure.
    70 °C: remaining 1.0000, susceptibility 100
    Heat to 100 °C, cool, and measure.
    100 °C: remaining 1.0000, susceptibility 100
    Heat to 130 °C, cool, and measure.
    130 °C: remaining 1.0000, susceptibility 100
    Heat to 180 °C, cool, and measure.
    Finished by the technician.

    """
  with_tool(() => {
    expect run_command("--include 100,130", flat.repeat(4)) == CommandResult { stdout }
    expect run_command("--help").stdout.contains("--include LIST")
  })
}

test "the step after a shortened one goes by the degrees that were really heated" with scenarios {
  with_tool(() => {
    stdout = printed("--include 40", flat + "5.76 0 7.68 100\n")
    expect stdout.lines()[1] == "Steps include 40 °C."
    expect replies(stdout) == [
      "20 °C: remaining 1.0000, susceptibility 100",
      "Heat to 40 °C, cool, and measure.",
      "40 °C: remaining 0.9600, susceptibility 100",
      "Heat to 65 °C, cool, and measure.",
      "Finished by the technician.",
    ]
  })
}

fn proposals(arguments: Str, input: Str) -> List<Int> {
  replies(printed(arguments, input))
    .filter_map(line => line.strip_prefix("Heat to ")?.cut(' ').0.to_int())
}

test "away from the listed temperatures, steps are chosen as usual" with scenarios {
  with_tool(() => {
    falling = flat + "5.9 0 7.9 101\n5.3 0 7.1 104\n5 0 6.6 105\n"
    expect proposals(each("", "--include 120,200"), falling) == [70, 120, 145, 166]
    expect proposals("--include 100", flat + "3 0 4 100\n".repeat(3)) == [70, 80, 100, 150]
  })
}

test "no step is below the smallest, to land on a listed temperature" with scenarios {
  with_tool(() => {
    expect proposals("--include 75", flat.repeat(3)) == [65, 75, 125]
    expect proposals("--include 85", flat + "3 0 4 100\n") == [70, 85]
  })
}

test "the oven's maximum can be listed" with scenarios {
  with_tool(() => {
    arguments = "--oven-max 150 --include 100,150"
    expect proposals(arguments, flat.repeat(4)) == [70, 100, 150]
    expect replies(printed(arguments, flat.repeat(4))).last()
      == "Finished: another step would pass the oven's maximum of 150 °C."
    expect proposals("--oven-max 125 --include 125", flat.repeat(4)) == [70, 115, 125]
  })
}

test "a stop comes before any listed temperature that's left" with scenarios {
  with_tool(() => {
    expect replies(printed("--include 100,130", readings_of("100 100 131"))) == [
      "20 °C: remaining 1.0000, susceptibility 100",
      "Heat to 70 °C, cool, and measure.",
      "70 °C: remaining 1.0000, susceptibility 100",
      "Heat to 100 °C, cool, and measure.",
      "100 °C: remaining 1.0000, susceptibility 131",
      "STOP: new magnetic minerals are forming. Don't heat this specimen again.",
      "Susceptibility rose from 100 at 20 °C to 131 at 100 °C.",
      "That rise is more than 20% of the room-temperature value, 100.",
    ]
  })
}

// Lists that are refused

test "a list that can't be used is a bad option, and makes no record" with scenarios {
  unreadable = "has to be whole temperatures with only commas between them, such as 540,560,580"
  (arguments, reason) = each(
    ("--include 130,100", "has to be in rising order, but 100 °C follows 130 °C"),
    ("--include 100,100", "repeats 100 °C"),
    ("--include 20", "has 20 °C, which isn't above the room's 20 °C"),
    ("--include -5", "has -5 °C, which isn't above the room's 20 °C"),
    ("--include 701", "has 701 °C, which is above the oven's maximum of 700 °C"),
    ("--include 100.5", unreadable),
    ("--include 100,", unreadable),
    ("--include ''", "needs at least one temperature"),
    ("--oven-max 600 --include 580,680", "has 680 °C, which is above the oven's maximum of 600 °C"),
    ("--include 100,105", "has 105 °C, which steps of 10 to 50 °C can't reach from 100 °C"),
  )

  with_tool(() => {
    expect run_command(arguments + each("", " --record a.txt"), flat)
      == CommandResult { exit_code: 2, stderr: "advisor: --include {reason} (see --help)\n" }
    expect read_file("a.txt") is none
  })
}

const one_list_only =
  "advisor: --include can only be given once, so give one list, such as 540,560,580 (see --help)"

test "a second list is a bad option, even an equal one" with scenarios {
  lists = each("--include 540 --include 580", "--include 100,150 --include 100,150")
  with_tool(() => {
    expect run_command(lists, flat) == CommandResult { exit_code: 2, stderr: "{one_list_only}\n" }
    if each(false, true) { write_file("a.txt", corrected) }
    expect complaint("--record a.txt {lists}") == one_list_only
  })
}

type Ten = Int where 0 <= it <= 67
type Tens = List<Ten> where 1 <= it.size <= 3

// One use of --include, which names these multiples of 10 °C above 30, and may follow another
// option.
data Naming { tens: Tens, is_joined: Bool, follows_another: Bool }

type Namings = List<Naming> where it.size <= 3

test "a command line is refused, or each temperature that it names gets a heating" (
  namings: Namings,
) with scenarios {
  var arguments = "", named = List<Int>()
  for naming in namings {
    list = Set.of(naming.tens).keys().sorted().map(ten => 30 + 10 * ten)
    if naming.follows_another { arguments.add(" --max-rise 0.5") }
    arguments.add(if naming.is_joined { " --include=" } else { " --include " })
    arguments.add(list.map(listed => "{listed}").join(","))
    named += list
  }

  with_tool(() => {
    outcome = run_command(arguments, flat.repeat(70))
    if outcome.exit_code == 0 {
      expect named.all(listed => outcome.stdout.contains("Heat to {listed} °C"))
    } else {
      expect namings.size > 1 and outcome.exit_code == 2 and outcome.stdout == ""
    }
  })
}

// A list in a record

test "a record keeps its list, which an option can repeat but not change" with scenarios {
  with_tool(() => {
    _ = printed("--record a.txt --include 100,130", flat)
    expect read_file("a.txt") == settings_line.replace("\n", " --include 100,130\n") + "20 {flat}"
    stdout = printed("--record a.txt" + each("", " --include 100,130"), flat)
    expect stdout.lines()[1] == "Steps include 100, 130 °C." and stdout.ends_with(paused(100))
    expect complaint("--record a.txt --include 100")
      == "advisor: a.txt: --include is 100,130 in the record, but 100 was given."
  })
}

test "a list can only be added to a record by hand, and counts from there on" with scenarios {
  with_tool(() => {
    write_file("a.txt", two_readings)
    expect complaint("--record a.txt --include 100")
      == "advisor: a.txt: --include is not set in the record, but 100 was given."

    write_file("a.txt", two_readings.replace("0.2\n", "0.2 --include 50,75,100\n"))
    expect printed("--record a.txt").ends_with(paused(100))
  })
}

// Temperatures that an edit of the record puts out of reach

// The opening of a run with this list, as far as the last of its record's flat readings.
fn resumed_flat(list: Str, temperatures: [Int]) -> Text {
  summaries = temperatures.map(at => "{at} °C: remaining 1.0000, susceptibility 100")
  preamble.replace("20%.\n", "20%.\nSteps include {list} °C.\n") + summaries.join("\n")
}

test "each run that resumes names a listed temperature that's out of reach, once" with scenarios {
  with_tool(() => {
    write_file("a.txt", corrected)
    expect printed("--record a.txt", flat.repeat(2)) == """
      {resumed_flat("100, 150", [20, 70, 95])}
      Listed but out of reach: 100 °C.
      Heat to 140 °C, cool, and measure.
      140 °C: remaining 1.0000, susceptibility 100
      Heat to 150 °C, cool, and measure.
      150 °C: remaining 1.0000, susceptibility 100
      Heat to 200 °C, cool, and measure.
      {paused(200)}
      """

    expect read_file("a.txt") == "{corrected}140 {flat}150 {flat}"
    expect printed("--record a.txt") == """
      {resumed_flat("100, 150", [20, 70, 95, 140, 150])}
      Listed but out of reach: 100 °C.
      Heat to 200 °C, cool, and measure.
      {paused(200)}
      """
  })
}

test "a listed temperature that's been passed is out of reach too" with scenarios {
  (last, named, proposal) = each((95, "60, 100", 140), (90, "60", 100))
  with_tool(() => {
    write_file("a.txt", corrected.replace("100,150", "60,100,150").replace("95", "{last}"))
    expect printed("--record a.txt") == """
      {resumed_flat("60, 100, 150", [20, 70, last])}
      Listed but out of reach: {named} °C.
      Heat to {proposal} °C, cool, and measure.
      {paused(proposal)}
      """
  })
}

test "nothing is called out of reach if it has its reading, or the specimen has ended"
    with scenarios {
  (contents, next_line) = each(
    (corrected.replace("95", "100"), "Heat to 150 °C, cool, and measure."),
    (corrected + "done\n", "Finished by the technician."),
    (corrected.replace("95 {flat}", "95 6 0 8 131\n"), "STOP"),
    (corrected.replace("700", "100").replace(",150", ""), "Finished: another step would pass"),
  )

  with_tool(() => {
    write_file("a.txt", contents)
    stdout = printed("--record a.txt")
    [_settings, _list, _instructions, _at_room, _at_70, _last_reading, advice, ..] =
      stdout.lines() else panic("there are too few lines")

    expect advice.starts_with(next_line) and not stdout.contains("Listed")
  })
}

type Extras = List<Span> where it.size <= 6

test "however a record was corrected, each listed temperature gets a reading or else is named" (
  drawn: DrawnLab,
  extras: Extras,
) with scenarios {
  settings = settings_of(drawn)
  var contents = record_text(settings, 0, Record {}) + "{settings.room} {flat}"
  var last = settings.room
  for extra in extras {
    next = last + min(settings.min_step + extra, settings.max_step)
    if next + settings.min_step > settings.oven_max { break }
    contents.add("{next} {flat}")
    last = next
  }

  with_tool(() => {
    write_file("a.txt", contents)
    stdout = printed("--record a.txt", flat.repeat(settings.oven_max))
    before_any_proposal = stdout.cut_text("Heat to").0
    notice = before_any_proposal.cut_text("Listed but out of reach:").1 else ""
    named = notice.words().filter_map(word => word.trim_suffix(",").to_int())
    expect stdout.contains("would pass the oven's maximum")
    for listed in settings.include {
      expect stdout.contains("\n{listed} °C: remaining") != named.has(listed)
    }
  })
}

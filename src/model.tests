// A plain advisor, written from SPEC.md and NOTES.md in whole numbers. It shares no code with the
// program, so that a slip there isn't made here too.

pub data Settings {
  room: Int,
  oven_max: Int,
  min_step: Int,
  max_step: Int,
  millionths: Int,
  include: List<Int> = [],
}

pub data Measured { x: Int, y: Int, z: Int, susceptibility: Int }
pub type Source = terminal | pipe

// At a terminal, lines arrive together up to a `wait`, where the technician waits for the replies.
pub type Line = measured(Measured) | slip(Slip) | blank(Blank) | pause | done | wait

// There's a slip for each reason to refuse a line. The last two are only refused as a first
// reading.
pub table Slip  | typed: Str            | reason: Str {
  three_numbers | "1 2 3"               | "expected 4 numbers with spaces between them, but found 3"
  comma         | "1 2,5 3 4"           | "y has to be a number, such as -1.5 or 2.4e-6"
  letter        | "1 2 3 4o"            | "the susceptibility isn't a number"
  too_precise   | "1 2 3 1e-19"         | "the susceptibility has more than 18 decimal places"
  too_large     | "1 2 3 1e12"          | "the susceptibility has more than 12 digits before the point"
  too_strong    | "1.5e308 1.5e308 0 4" | "that magnetization is too large to work with"
  too_faint     | "1e-310 0 0 4"        | "that magnetization is too small to work with"
  zero          | "0 0 0 4"             | "the first magnetization can't be zero, since the others are divided by it"
}

pub table Blank | typed: Str {
  empty         | ""
  spaces        | "   "
  tab           | " \t"
}

// The lines on standard output, and the one on standard error if the run was cut short.
pub data Transcript { printed: List<Text>, complaint: Text? = none }

pub data Row { temperature: Int, measured: Measured }
pub data Record { rows: List<Row> = [], is_done: Bool = false }

fn square(n: Int) -> Int { n * n }
fn squared_length(m: Measured) -> Int { square(m.x) + square(m.y) + square(m.z) }

fn percent(settings: Settings) -> Text {
  var decimals = (settings.millionths % 10_000).zero_pad(4)
  while decimals.ends_with("0") { _ = decimals.pop() }
  point = if decimals.is_empty() { "" } else { "." }
  "{settings.millionths / 10_000}{point}{decimals}%"
}

// Lengthens the step for as long as half a degree more would move the magnetization by at most 5%.
fn step(settings: Settings, rows: [Row]) -> Int {
  [.., previous, latest] = rows else return settings.max_step
  (a, b) = (previous.measured, latest.measured)
  moved = square(a.x - b.x) + square(a.y - b.y) + square(a.z - b.z)
  allowed = square(latest.temperature - previous.temperature) * squared_length(rows[0].measured)
  var degrees = settings.min_step
  while degrees < settings.max_step and square(10 * (2 * degrees + 1)) * moved <= allowed {
    degrees += 1
  }

  degrees
}

// Returns true if no steps, or some that the lab allows, add up to this many degrees.
pub fn adds_up(settings: Settings, degrees: Int) -> Bool {
  var count = 0
  while count * settings.max_step < degrees { count += 1 }
  count * settings.min_step <= degrees
}

// Tries the usual step, each shorter one and then each longer one, until one loses none of the
// listed temperatures that are still within reach.
fn step_for_the_list(settings: Settings, temperature: Int, usual: Int) -> Int {
  gaps = settings.include
    .map(listed => listed - temperature)
    .filter(gap => gap > 0 and adds_up(settings, gap))
  for degrees in reverse settings.min_step..=usual {
    if gaps.all(gap => adds_up(settings, gap - degrees)) { return degrees }
  }

  for degrees in usual..=settings.max_step {
    if gaps.all(gap => adds_up(settings, gap - degrees)) { return degrees }
  }

  panic("some step leads to them")
}

// If the latest susceptibility is too far above any earlier one, returns the first of the lowest
// rows.
fn risen_from(settings: Settings, rows: [Row]) -> Row? {
  values = rows.map(row => row.measured.susceptibility)
  now = values[values.size - 1]
  allowed = settings.millionths * values[0].abs()
  if not values.any(earlier => (now - earlier) * 1_000_000 > allowed) { return none }
  rows.first_where(row => values.all(value => row.measured.susceptibility <= value))
}

fn summary(rows: [Row], row: Row) -> Text {
  remaining = (F64(squared_length(row.measured)) / F64(squared_length(rows[0].measured))).sqrt()
  "{row.temperature} °C: remaining {remaining.to_fixed(4)}, "
    + "susceptibility {row.measured.susceptibility}"
}

// Prints what follows these rows, and returns the next temperature if there's one.
fn advise(settings: Settings, rows: [Row], edit printed: List<Text>) -> Int? {
  Row { temperature, measured } = rows.last() else {
    printed.push("Measure at room temperature, {settings.room} °C.")
    return settings.room
  }

  if risen_from(settings, rows) is some(earlier) {
    printed += [
      "STOP: new magnetic minerals are forming. Don't heat this specimen again.",
      "Susceptibility rose from {earlier.measured.susceptibility} at {earlier.temperature} °C "
        + "to {measured.susceptibility} at {temperature} °C.",
      "That rise is more than {percent(settings)} of the room-temperature value, "
        + "{rows[0].measured.susceptibility}.",
    ]

    return none
  }

  if temperature + settings.min_step > settings.oven_max {
    printed.push("Finished: another step would pass the oven's maximum of {settings.oven_max} °C.")
    return none
  }

  usual = min(step(settings, rows), settings.oven_max - temperature)
  next = temperature + step_for_the_list(settings, temperature, usual)
  printed.push("Heat to {next} °C, cool, and measure.")
  next
}

// Returns the listed temperatures that have no reading, and that no steps lead to from the last.
fn out_of_reach(settings: Settings, rows: [Row]) -> List<Text> {
  last = rows.last()?.temperature else settings.room
  settings.include
    .filter(listed => rows.all(row => row.temperature != listed))
    .filter(listed => listed < last or not adds_up(settings, listed - last))
    .map(listed => "{listed}")
}

// Returns what the console should print without a record.
pub fn transcript(settings: Settings, source: Source, lines: [Line]) -> Transcript {
  var unsaved = Record {}
  run(settings, source, lines, edit unsaved, is_recorded: false)
}

// Returns what one run should print, and adds what it accepts to the record.
pub fn run(
  settings: Settings,
  source: Source,
  lines: [Line],
  edit record: Record,
  is_recorded: Bool = true,
) -> Transcript {
  var printed: List<Text> = [
    "Steps are {settings.min_step} to {settings.max_step} °C, up to {settings.oven_max} °C. "
      + "Susceptibility may rise by at most {percent(settings)}.",
    if is_recorded {
      "Type each reading as x y z susceptibility, pause to go on later, or done to finish."
    } else {
      "Type each reading as x y z susceptibility, or type done to finish."
    },
  ]

  if not settings.include.is_empty() {
    printed.insert(1, "Steps include {settings.include.map(listed => "{listed}").join(", ")} °C.")
  }

  for row in record.rows { printed.push(summary(record.rows, row)) }
  if record.is_done {
    return Transcript { printed: printed + ["Finished by the technician."] }
  }

  var temperature = advise(settings, record.rows, edit printed) else return Transcript { printed }
  missed = out_of_reach(settings, record.rows)
  if not missed.is_empty() {
    printed.insert(printed.size - 1, "Listed but out of reach: {missed.join(", ")} °C.")
  }

  var is_behind_a_refusal = false
  for index, line in lines {
    if line is :wait { is_behind_a_refusal = false }
    if line is :wait or is_behind_a_refusal { continue }
    if line is :done { record.is_done = true }
    if line is :done or (line is :pause and is_recorded) { break }
    if line is :blank(_) and source == :pipe { continue }
    :measured(measured) = line else {
      reason = match line {
        :slip(slip) => slip.reason
        :pause => "expected 4 numbers with spaces between them, but found 1"
        else => "expected 4 numbers with spaces between them, but found 0"
      }

      if source == :pipe {
        return Transcript { printed, complaint: "advisor: line {index + 1}: {reason}." }
      }

      printed.push("Not accepted: {reason}.")
      if lines.get(index + 1) is some(next) and next is not :wait {
        printed.push("The input after it was thrown away.")
      }

      printed.push("Type the reading for {temperature} °C again.")
      is_behind_a_refusal = true
      continue
    }

    row = Row { temperature, measured }
    record.rows.push(row)
    printed.push(summary(record.rows, row))
    temperature = advise(settings, record.rows, edit printed) else return Transcript { printed }
  }

  if is_recorded and not record.is_done {
    return Transcript { printed: printed + ["Paused. The next reading is for {temperature} °C."] }
  }

  Transcript { printed: printed + ["Finished by the technician."] }
}

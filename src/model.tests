// A plain advisor, written from SPEC.md and NOTES.md in whole numbers. It shares no code with the
// program, so that a slip there isn't made here too.

pub data Settings { room: Int, oven_max: Int, min_step: Int, max_step: Int, millionths: Int }
pub data Measured { x: Int, y: Int, z: Int, susceptibility: Int }
pub type Line = measured(Measured) | slip(Slip) | blank(Blank) | done
pub type Source = terminal | pipe

// There's a slip for each reason to refuse a line. The last two are only refused as a first
// reading.
pub table Slip  | typed: Str            | reason: Str {
  three_numbers | "1 2 3"               | "expected 4 numbers with spaces between them, but found 3"
  comma         | "1 2,5 3 4"           | "y has to be a number, such as -1.5 or 2.4e-6"
  letter        | "1 2 3 4o"            | "the susceptibility isn't a number"
  too_precise   | "1 2 3 1e-19"         | "the susceptibility has more than 18 decimal places"
  too_large     | "1 2 3 1e12"          | "the susceptibility has more than 12 digits before the point"
  too_strong    | "1.5e308 1.5e308 0 4" | "that magnetization is too large to work with"
  too_faint     | "1e-310 0 0 4"        | "that magnetization is too small to work with"
  zero          | "0 0 0 4"             | "the first magnetization can't be zero, since the others are divided by it"
}

pub table Blank | typed: Str {
  empty         | ""
  spaces        | "   "
  tab           | " \t"
}

// The lines on standard output, and the one on standard error if the run was cut short.
pub data Transcript { printed: List<Text>, complaint: Text? = none }

data Row { temperature: Int, measured: Measured }

fn square(n: Int) -> Int { n * n }
fn squared_length(m: Measured) -> Int { square(m.x) + square(m.y) + square(m.z) }

fn percent(settings: Settings) -> Text {
  var decimals = (settings.millionths % 10_000).zero_pad(4)
  while decimals.ends_with("0") { _ = decimals.pop() }
  point = if decimals.is_empty() { "" } else { "." }
  "{settings.millionths / 10_000}{point}{decimals}%"
}

// Lengthens the step for as long as half a degree more would move the magnetization by at most 5%.
fn step(settings: Settings, rows: [Row]) -> Int {
  [.., previous, latest] = rows else return settings.max_step
  (a, b) = (previous.measured, latest.measured)
  moved = square(a.x - b.x) + square(a.y - b.y) + square(a.z - b.z)
  allowed = square(latest.temperature - previous.temperature) * squared_length(rows[0].measured)
  var degrees = settings.min_step
  while degrees < settings.max_step and square(10 * (2 * degrees + 1)) * moved <= allowed {
    degrees += 1
  }

  degrees
}

// If the latest susceptibility is too far above any earlier one, returns the first of the lowest
// rows.
fn risen_from(settings: Settings, rows: [Row]) -> Row? {
  values = rows.map(row => row.measured.susceptibility)
  now = values[values.size - 1]
  allowed = settings.millionths * values[0].abs()
  if not values.any(earlier => (now - earlier) * 1_000_000 > allowed) { return none }
  rows.first_where(row => values.all(value => row.measured.susceptibility <= value))
}

// Returns what the console should print.
pub fn transcript(settings: Settings, source: Source, lines: [Line]) -> Transcript {
  var printed: List<Text> = [
    "Steps are {settings.min_step} to {settings.max_step} °C, up to {settings.oven_max} °C. "
      + "Susceptibility may rise by at most {percent(settings)}.",
    "Type each reading as x y z susceptibility, or type done to finish.",
    "Measure at room temperature, {settings.room} °C.",
  ]

  var rows = List<Row>(), temperature = settings.room
  for index, line in lines {
    if line is :done { break }
    if line is :blank(_) and source == :pipe { continue }
    :measured(measured) = line else {
      reason = if line is :slip(slip) {
        slip.reason
      } else {
        "expected 4 numbers with spaces between them, but found 0"
      }

      if source == :pipe {
        return Transcript { printed, complaint: "advisor: line {index + 1}: {reason}." }
      }

      printed.push("Not accepted: {reason}.")
      printed.push("Type the reading for {temperature} °C again.")
      continue
    }

    rows.push(Row { temperature, measured })
    (first, now) = (rows[0].measured, measured.susceptibility)
    remaining = (F64(squared_length(measured)) / F64(squared_length(first))).sqrt()
    printed.push("{temperature} °C: remaining {remaining.to_fixed(4)}, susceptibility {now}")

    if risen_from(settings, rows) is some(earlier) {
      printed += [
        "STOP: new magnetic minerals are forming. Don't heat this specimen again.",
        "Susceptibility rose from {earlier.measured.susceptibility} at {earlier.temperature} °C "
          + "to {now} at {temperature} °C.",
        "That rise is more than {percent(settings)} of the room-temperature value, "
          + "{first.susceptibility}.",
      ]

      return Transcript { printed }
    }

    if temperature + settings.min_step > settings.oven_max {
      printed.push(
        "Finished: another step would pass the oven's maximum of {settings.oven_max} °C."
      )
      return Transcript { printed }
    }

    temperature = min(temperature + step(settings, rows), settings.oven_max)
    printed.push("Heat to {temperature} °C, cool, and measure.")
  }

  Transcript { printed: printed + ["Finished by the technician."] }
}

// Generated labs and sessions, and their text as a technician or a record would give it.
import /src/model { Blank, Line, Measured, Record, Settings, Slip }

pub type Few = Int where 0 <= it <= 5
pub type Span = Int where 0 <= it <= 200
type Millionths = Int where 0 <= it <= 1_000_000
pub type Millions = Int where -3 <= it <= 900
pub type Exponent = Int where -300 <= it <= 300
pub type Shift = Int where -12 <= it <= 12

// Labs

// From one listed temperature to the next, there are so many smallest steps and a few degrees more.
pub data Gap { steps: Few, extra: Span }

pub data DrawnLab {
  room: Span,
  least: Span,
  spread: Span,
  headroom: Span,
  millionths: Millionths,
  gaps: List<Gap>?,
}

pub fn settings_of(drawn: DrawnLab) -> Settings {
  min_step = drawn.least + 1
  var settings = Settings {
    room: drawn.room,
    oven_max: drawn.room + min_step + 13 * drawn.headroom,
    min_step,
    max_step: min_step + drawn.spread,
    millionths: drawn.millionths,
  }

  for gap in drawn.gaps else [] {
    degrees = gap.steps * min_step + gap.extra
    listed = (settings.include.last() else settings.room) + degrees
    if degrees > 0 and listed <= settings.oven_max and model.adds_up(settings, degrees) {
      settings.include.push(listed)
    }
  }

  settings
}

// Sessions

pub type Stray = slip(Slip) | blank(Blank)
pub type Movement = holds | drifts(Shift, Shift, Shift) | collapses
pub type Trend = steady | dips(u16) | back_to_the_lowest | creeps | rises_by_the_limit
pub data Heating { movement: Movement, trend: Trend, follows: Stray? }
pub type Ending = end_of_input | done | rises_too_far

// The components stay odd and from -89 to 99, and the first squared length has no square factor.
// That makes each ratio of lengths 0, 1 or irrational, so no rounding is a tie, and the model's
// answer is the only right one.
pub fn lines_of(millionths: Int, millions: Int, heatings: [Heating], ending: Ending) -> List<Line> {
  first = Measured { x: 99, y: 97, z: 95, susceptibility: millions * 1_000_000 }
  allowed = millions.abs() * millionths
  var lines: List<Line> = [:measured(first)], last = first, lowest = first.susceptibility
  for heating in heatings {
    (x, y, z) = match heating.movement {
      :holds => (last.x, last.y, last.z)
      :drifts(a, b, c) => (shifted(last.x, a), shifted(last.y, b), shifted(last.z, c))
      :collapses => (1, -1, 1)
    }

    susceptibility = match heating.trend {
      :steady => last.susceptibility
      :dips(amount) => last.susceptibility - amount
      :back_to_the_lowest => lowest
      :creeps => last.susceptibility + allowed * 2 / 5
      :rises_by_the_limit => lowest + allowed
    }

    lowest = min(lowest, susceptibility)
    last = Measured { x, y, z, susceptibility }
    if heating.follows is some(stray) and stray is not :slip(:too_faint | :zero) {
      lines.push(line_of(stray))
    }

    lines.push(:measured(last))
  }

  // A good reading and a bad one follow the end, and have to be ignored.
  ignored: List<Line> = [:measured(first), :slip(:letter)]
  too_far = lowest + allowed + 1
  match ending {
    :end_of_input => lines
    :done => lines + [:done] + ignored
    :rises_too_far => lines + [:measured(Measured { ..last, susceptibility: too_far })] + ignored
  }
}

pub fn line_of(stray: Stray) -> Line {
  match stray {
    :slip(slip) => :slip(slip)
    :blank(blank) => :blank(blank)
  }
}

fn shifted(component: Int, shift: Shift) -> Int { (component + 2 * shift).clamp(-89, 99) }

// Their text

fn typed(line: Line, exponent: Int) -> Text {
  match line {
    :measured(m) => "{m.x}e{exponent} {m.y}e{exponent} {m.z}e{exponent} {m.susceptibility}\n"
    :slip(slip) => "{slip.typed}\n"
    :blank(blank) => "{blank.typed}\n"
    :pause => "pause\n"
    :done => "done\n"
    :wait => ""
  }
}

pub fn all_typed(lines: [Line], exponent: Int) -> Text {
  lines.map(line => typed(line, exponent)).join("")
}

pub fn options(settings: Settings) -> Text {
  list = settings.include.map(listed => "{listed}").join(",")
  include = if list.is_empty() { "" } else { " --include {list}" }
  "--room {settings.room} --oven-max {settings.oven_max} --min-step {settings.min_step} "
    + "--max-step {settings.max_step} --max-rise {settings.millionths}e-6{include}"
}

pub fn record_text(settings: Settings, exponent: Int, record: Record) -> Text {
  fraction = "{settings.millionths / 1_000_000}.{(settings.millionths % 1_000_000).zero_pad(6)}"
  var text = "settings "
    + options(settings).replace("{settings.millionths}e-6", fraction.without_trailing_zeros())
    + "\n"
  for row in record.rows {
    text.add("{row.temperature} {typed(:measured(row.measured), exponent)}")
  }

  if record.is_done { text + "done\n" } else { text }
}

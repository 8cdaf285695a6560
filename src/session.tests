// Plays generated sessions, and checks SPEC.md's rules on the text that the technician sees.
import ./lab { Fraction }
import ./wording

type Component = Int where -9 <= it <= 9
type Count = Int where -3 <= it <= 12
type Typed = reading(Component, Component, Component, Count) | same_again | typo

type Span = Int where 0 <= it <= 200
type Percent = Int where 0 <= it <= 100

pub fn answer(edit session: Session, line: Str) -> Text {
  session.accept(:reading(line))
  wording.reply(session)
}

// Returns the word that follows `label`, without any comma at its end.
fn word_after(text: Str, label: Str) -> Str? {
  rest = try text.cut_text(label).1
  (try rest.words().first()).trim_suffix(",")
}

fn plain_length(x: Int, y: Int, z: Int) -> F64 { F64(x * x + y * y + z * z).sqrt() }

test "what's printed keeps the rules" (
  least: Span,
  spread: Span,
  headroom: Span,
  percent: Percent,
  room_value: Count,
  lines: List<Typed>,
) {
  min_step = least + 1
  max_step = min_step + spread
  oven_max = 20 + min_step + 5 * headroom
  max_rise = Fraction.units(percent * 10_000)
  var session = Session(Lab { room: 20, oven_max, min_step, max_step, max_rise })

  var temperature = 20, previous = (2, 3, 6, room_value), seen = List<Int>()
  for typed in [Typed.same_again] + lines {
    expect session.awaited() == temperature
    (x, y, z, value) = match typed {
      :reading(a, b, c, count) => (a, b, c, count)
      :same_again => previous
      :typo => {
        expect session.accept(:reading("1 2 3")) fails Refused { .. }
        continue
      }
    }

    reply = answer(edit session, "{x} {y} {z} {value}")
    expect reply.starts_with("{temperature} °C: ")
    expect word_after(reply, "remaining ") == (plain_length(x, y, z) / 7.0).to_fixed(4)[..]

    is_altered = seen.any(earlier => (value - earlier) * 100 > percent * room_value.abs())
    expect reply.contains("STOP") == is_altered
    if is_altered or temperature + min_step > oven_max {
      expect not reply.contains("Heat to") and session.awaited() is none
      expect session.accept(:reading("2 3 6 {room_value}")) fails Refused { .. }
      return
    }

    next = word_after(reply, "Heat to ")?.to_int() else panic("there's no proposal")
    expect temperature < next <= oven_max
    expect min_step <= next - temperature <= max_step
    temperature = next
    previous = (x, y, z, value)
    seen.push(value)
  }
}

test "a specimen that the technician has finished gets no further proposal" {
  var session = Session(Lab {})
  session.accept(:reading("1 0 0 1"))
  session.accept(:done)
  expect session.accept(:reading("1 0 0 1")) fails Refused { .. }
}

test "a rock of any strength is accepted, and gets the same replies" {
  unit = each("e-300", "e-20", "e-11", "e-6", "", "e9", "e300")
  var session = Session(Lab {})
  expect session.objection(:reading("6{unit} 0 8{unit} 100")) is none
  expect answer(edit session, "6{unit} 0 8{unit} 100")
    == "20 °C: remaining 1.0000, susceptibility 100\nHeat to 70 °C, cool, and measure."
  expect answer(edit session, "5.4{unit} 0 7.2{unit} 100")
    == "70 °C: remaining 0.9000, susceptibility 100\nHeat to 95 °C, cool, and measure."
}

test "the first reading has to be at room temperature" {
  var session = Session(Lab {})
  expect session.add_reading(each(19, 21, 70), "1 0 0 1") fails Refused { .. }
  session.add_reading(20, "1 0 0 1")
  expect wording.reply(session).ends_with("Heat to 70 °C, cool, and measure.")
}

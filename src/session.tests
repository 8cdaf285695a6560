// Plays generated sessions, and checks SPEC.md's rules on the text that the technician sees.
import ./lab { Fraction }

type Component = Int where -9 <= it <= 9
type Count = Int where -3 <= it <= 12
type Typed = reading(Component, Component, Component, Count) | same_again | typo

type Span = Int where 0 <= it <= 200
type Percent = Int where 0 <= it <= 100

// Returns the word that follows `label`, without any comma at its end.
fn word_after(text: Str, label: Str) -> Str? {
  rest = try text.cut_text(label).1
  (try rest.words().first()).trim_suffix(",")
}

fn plain_length(x: Int, y: Int, z: Int) -> F64 { F64(x * x + y * y + z * z).sqrt() }

test "what's printed keeps the rules" (
  least: Span,
  spread: Span,
  headroom: Span,
  percent: Percent,
  room_value: Count,
  lines: List<Typed>,
) {
  min_step = least + 1
  max_step = min_step + spread
  oven_max = 20 + min_step + 5 * headroom
  max_rise = Fraction.units(percent * 10_000)
  var session = Session(Lab { room: 20, oven_max, min_step, max_step, max_rise })

  var temperature = 20, previous = (2, 3, 6, room_value), seen = List<Int>()
  for typed in [Typed.same_again] + lines {
    expect session.awaited() == temperature
    (x, y, z, value) = match typed {
      :reading(a, b, c, count) => (a, b, c, count)
      :same_again => previous
      :typo => {
        expect session.answer("1 2 3") fails Refused { .. }
        continue
      }
    }

    reply = session.answer("{x} {y} {z} {value}")
    expect reply.starts_with("{temperature} °C: ")
    expect word_after(reply, "remaining ") == (plain_length(x, y, z) / 7.0).to_fixed(4)[..]

    is_altered = seen.any(earlier => (value - earlier) * 100 > percent * room_value.abs())
    expect reply.contains("STOP") == is_altered
    if is_altered or temperature + min_step > oven_max {
      expect not reply.contains("Heat to") and session.awaited() is none
      expect session.answer("2 3 6 {room_value}") fails Refused { .. }
      return
    }

    next = word_after(reply, "Heat to ")?.to_int() else panic("there's no proposal")
    expect temperature < next <= oven_max
    expect min_step <= next - temperature <= max_step
    temperature = next
    previous = (x, y, z, value)
    seen.push(value)
  }
}

test "a specimen that the technician has finished gets no further proposal" {
  var session = Session(Lab {})
  _ = session.answer("1 0 0 1")
  _ = session.answer("done")
  expect session.answer("1 0 0 1") fails Refused { .. }
}

test "a rock of any strength is accepted, and gets the same replies" {
  unit = each("e-300", "e-20", "e-11", "e-6", "", "e9", "e300")
  var session = Session(Lab {})
  expect session.objection("6{unit} 0 8{unit} 100") is none
  expect session.answer("6{unit} 0 8{unit} 100")
    == "20 °C: remaining 1.0000, susceptibility 100\nHeat to 70 °C, cool, and measure."
  expect session.answer("5.4{unit} 0 7.2{unit} 100")
    == "70 °C: remaining 0.9000, susceptibility 100\nHeat to 95 °C, cool, and measure."
}

test "the opening and the reason for a stop both give the lab's own limit" {
  (limit, percent) = each(
    (0, "0%"),
    (1, "0.0001%"),
    (50_000, "5%"),
    (100_000, "10%"),
    (123_456, "12.3456%"),
    (1_000_000, "100%"),
  )

  var session = Session(Lab { max_rise: Fraction.units(limit) })
  expect session.opening(can_pause: false).contains("may rise by at most {percent}.")
  _ = session.answer("1 0 0 1000000")
  _ = session.answer("1 0 0 999990")
  expect session.answer("1 0 0 {999_991 + limit}").lines()[2..] == [
    "Susceptibility rose from 999990 at 70 °C to {999_991 + limit} at 120 °C.",
    "That rise is more than {percent} of the room-temperature value, 1000000.",
  ]
}

test "the first reading has to be at room temperature" {
  var session = Session(Lab {})
  expect session.add_reading(each(19, 21, 70), "1 0 0 1") fails Refused { .. }
  expect session.add_reading(20, "1 0 0 1").ends_with("Heat to 70 °C, cool, and measure.")
}

test "a session that's under way opens with its readings, and only the last one's advice" {
  var session = Session(Lab {})
  _ = session.answer("6 0 8 100")
  _ = session.answer("5.9 0 7.9 101")
  expect session.opening(can_pause: true).lines()[1..] == [
    "Type each reading as x y z susceptibility, pause to go on later, or done to finish.",
    "20 °C: remaining 1.0000, susceptibility 100",
    "70 °C: remaining 0.9860, susceptibility 101",
    "Heat to 120 °C, cool, and measure.",
  ]

  session.finish()
  expect session.opening(can_pause: true).lines()[3..]
    == ["70 °C: remaining 0.9860, susceptibility 101", "Finished by the technician."]
}

test "a session that was finished before its first reading doesn't ask for one" {
  var session = Session(Lab {})
  session.finish()
  expect session.opening(can_pause: true).lines()[2..] == ["Finished by the technician."]
}

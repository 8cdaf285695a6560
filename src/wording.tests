import ./lab { Fraction }
import ./session { answer }

test "the opening and the reason for a stop both give the lab's own limit" {
  (limit, percent) = each(
    (0, "0%"),
    (1, "0.0001%"),
    (50_000, "5%"),
    (100_000, "10%"),
    (123_456, "12.3456%"),
    (1_000_000, "100%"),
  )

  var session = Session(Lab { max_rise: Fraction.units(limit) })
  expect opening(session, can_pause: false).contains("may rise by at most {percent}.")
  session.accept(:reading("1 0 0 1000000"))
  session.accept(:reading("1 0 0 999990"))
  expect answer(edit session, "1 0 0 {999_991 + limit}").lines()[2..] == [
    "Susceptibility rose from 999990 at 70 °C to {999_991 + limit} at 120 °C.",
    "That rise is more than {percent} of the room-temperature value, 1000000.",
  ]
}

test "a session that's under way opens with its readings, and only the last one's advice" {
  var session = Session(Lab {})
  session.accept(:reading("6 0 8 100"))
  session.accept(:reading("5.9 0 7.9 101"))
  expect opening(session, can_pause: true).lines()[1..] == [
    "Type each reading as x y z susceptibility, pause to go on later, or done to finish.",
    "20 °C: remaining 1.0000, susceptibility 100",
    "70 °C: remaining 0.9860, susceptibility 101",
    "Heat to 120 °C, cool, and measure.",
  ]

  session.finish()
  expect opening(session, can_pause: true).lines()[3..]
    == ["70 °C: remaining 0.9860, susceptibility 101", "Finished by the technician."]
}

test "a session that was finished before its first reading doesn't ask for one" {
  var session = Session(Lab {})
  session.finish()
  expect opening(session, can_pause: true).lines()[2..] == ["Finished by the technician."]
}

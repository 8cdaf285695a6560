// The proposals, and the reasons for which a specimen is stopped.
import server/scenarios { CommandResult, run_command }
import /src/main { printed, replies, with_tool }
import ./samples { readings_of }

test "a specimen goes up to the oven's maximum" with scenarios {
  stdout = """
    Steps are 5 to 40 °C, up to 90 °C. Susceptibility may rise by at most 12.5%.
    Type each reading as x y z susceptibility, or type done to finish.
    Measure at room temperature, 25 °C.
    25 °C: remaining 1.0000, susceptibility 0.00012
    Heat to 65 °C, cool, and measure.
    65 °C: remaining 0.9000, susceptibility 0.000135
    Heat to 85 °C, cool, and measure.
    85 °C: remaining 0.8900, susceptibility 0.00011
    Heat to 90 °C, cool, and measure.
    90 °C: remaining 0.5000, susceptibility 0.00011
    Finished: another step would pass the oven's maximum of 90 °C.

    """
  with_tool(() => {
    expect run_command(
      "--room 25 --min-step 5 --max-step 40 --oven-max 90 --max-rise 0.125",
      input: "6 0 8 1.2e-4\n5.4 0 7.2 1.35e-4\n5.34 0 7.12 1.1e-4\n3 0 4 1.1e-4\n",
    ) == CommandResult { stdout }
  })
}

test "a magnetization that grows or vanishes is reported so, and the steps go on" with scenarios {
  with_tool(() => {
    expect replies(printed("", "6 0 8 100\n6.6 0 8.8 100\n0 0 0 100\n0 0 0 100\n")) == [
      "20 °C: remaining 1.0000, susceptibility 100",
      "Heat to 70 °C, cool, and measure.",
      "70 °C: remaining 1.1000, susceptibility 100",
      "Heat to 95 °C, cool, and measure.",
      "95 °C: remaining 0.0000, susceptibility 100",
      "Heat to 105 °C, cool, and measure.",
      "105 °C: remaining 0.0000, susceptibility 100",
      "Heat to 155 °C, cool, and measure.",
      "Finished by the technician.",
    ]
  })
}

test "a jump stops the specimen, says why, and nothing follows" with scenarios {
  with_tool(() => {
    expect replies(printed("", "3 4 0 100\n3 4 0 90\n0 0 1 115\n0 0 1 100\n")) == [
      "20 °C: remaining 1.0000, susceptibility 100",
      "Heat to 70 °C, cool, and measure.",
      "70 °C: remaining 1.0000, susceptibility 90",
      "Heat to 120 °C, cool, and measure.",
      "120 °C: remaining 0.2000, susceptibility 115",
      "STOP: new magnetic minerals are forming. Don't heat this specimen again.",
      "Susceptibility rose from 90 at 70 °C to 115 at 120 °C.",
      "That rise is more than 20% of the room-temperature value, 100.",
    ]
  })
}

// Expects the run to end with a stop for this rise, straight after this proposal's reading.
fn expect_stop(input: Str, last_proposal: Int, rise: Str) {
  [.., proposal, _, stop, reason, _] =
    replies(printed("", input)) else panic("there are too few replies")
  expect proposal == "Heat to {last_proposal} °C, cool, and measure." and stop.starts_with("STOP")
  expect reason == "Susceptibility rose from {rise}."
}

test "a rise after a dip stops the specimen, however many steps it takes" with scenarios {
  with_tool(() => {
    expect_stop(readings_of("100 60 79 98 117"), 170, "60 at 70 °C to 98 at 170 °C")
  })
}

test "a rise of exactly the limit goes on, and a stop names the first of equal lows"
    with scenarios {
  with_tool(() => {
    expect_stop(readings_of("100 60 70 60 80 80.1"), 270, "60 at 70 °C to 80.1 at 270 °C")
  })
}

test "the lowest susceptibility goes by its sign" with scenarios {
  with_tool(() => {
    expect_stop(readings_of("-10 -14 -12.5 -11.9"), 170, "-14 at 70 °C to -11.9 at 170 °C")
  })
}

test "a stop names the lowest reading, and a bad line after it is ignored" with scenarios {
  with_tool(() => {
    expect_stop(readings_of("100 95 131") + "rubbish\n", 120, "95 at 70 °C to 131 at 120 °C")
  })
}

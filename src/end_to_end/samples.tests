// Readings, records and output that several files of tests share.

pub const flat = "6 0 8 100\n"

// Returns a file of readings that differ only in their susceptibility.
pub fn readings_of(susceptibilities: Str) -> Text {
  susceptibilities.words().map(value => "6 0 8 {value}\n").join("")
}

pub const settings_line =
  "settings --room 20 --oven-max 700 --min-step 10 --max-step 50 --max-rise 0.2\n"

pub const two_readings = settings_line + "20 6 0 8 100\n70 5.9 0 7.9 101\n"

pub const preamble = """
  Steps are 10 to 50 °C, up to 700 °C. Susceptibility may rise by at most 20%.
  Type each reading as x y z susceptibility, pause to go on later, or done to finish.

  """

pub const two_summaries = """
  20 °C: remaining 1.0000, susceptibility 100
  70 °C: remaining 0.9860, susceptibility 101

  """

pub const resumed = preamble + two_summaries + "Heat to 120 °C, cool, and measure.\n"

pub const at_120 =
  "120 °C: remaining 0.8860, susceptibility 104\nHeat to 145 °C, cool, and measure.\n"

pub fn paused(temperature: Int) -> Text { "Paused. The next reading is for {temperature} °C.\n" }

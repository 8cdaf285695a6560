// The lab's settings, which come from the command line or from a record.
import cli

pub type Celsius = Int where it >= 0, "can't be below 0"
pub type Degrees = Int where it >= 1, "has to be at least 1"

// The upper limit catches a percentage typed in place of a fraction, which would never stop
// anything.
pub type Fraction = Decimal(6) where 0 <= it <= 1, "has to be a fraction from 0 to 1, such as 0.2"

pub data Lab {
  room: Celsius = 20,        // the temperature of the first reading, in °C
  oven_max: Celsius = 700,   // the oven's maximum, in °C
  min_step: Degrees = 10,    // the smallest step
  max_step: Degrees = 50,    // the largest step
  max_rise: Fraction = 0.2,  // the allowed rise in susceptibility, as a fraction of the first
} where min_step <= max_step, min_step <= oven_max - room

// A record's settings are read as a command line's are.
pub Lab is cli.Cli

pub fn Lab.as_options(self) -> Text {
  "--room {@room} --oven-max {@oven_max} --min-step {@min_step} --max-step {@max_step} "
    + "--max-rise {fraction_text(@max_rise)}"
}

// Reads all five settings, in the order that `as_options` gives them.
pub fn Lab.from_options(words: [Str]) -> Lab? {
  ["--room", _, "--oven-max", _, "--min-step", _, "--max-step", _, "--max-rise", _] =
    words else return none

  cli.parse<Lab>("advisor", words) catch _ { return none }
}

pub fn fraction_text(fraction: Fraction) -> Text { fraction.text().without_trailing_zeros() }

// Susceptibility, and the rule that tells when it has risen too far.
import decimal
import ./lab { Fraction }

const places = 18
const max_digits = 30

// These bounds are wide enough for SI, for m³/kg and for a meter's raw counts, and they keep the
// products in `is_too_far_above` within an i128.
type Units = i128
  where -1_000_000_000_000_000_000_000_000_000_000 < it < 1_000_000_000_000_000_000_000_000_000_000

// A count of 10^-18 of the lab's own unit. It's exact, since with floats a rise from 1.0 to 1.1
// would be beyond a limit of 0.1.
pub data Susceptibility { units: Units }

pub Susceptibility is Shown {
  fn text(self) -> Text { decimal.text(@units, places).without_trailing_zeros() }
}

pub table Unreadable | message: Str {
  not_a_number       | "isn't a number"
  too_precise        | "has more than 18 decimal places"
  too_large          | "has more than 12 digits before the point"
}

// Reads a number such as 125, -0.4 or 1.25e-4.
pub fn Susceptibility.parse(text: Str) -> Susceptibility {
  written = decimal.split(text) else fail Unreadable.not_a_number
  (digits, exponent) = written.significant()
  if digits.is_empty() { return Susceptibility { units: 0 } }

  zeros = exponent + places
  if zeros < 0 { fail Unreadable.too_precise }
  if digits.size + zeros > max_digits { fail Unreadable.too_large }

  number = i128.parse(digits + "0".repeat(zeros)) catch _ { panic("30 digits fit in an i128") }
  size = Units.of(number) else panic("30 digits fit in Units")
  Susceptibility { units: if written.is_negative { -size } else { size } }
}

// The rule in exact arithmetic, for claims. A Fraction's units are millionths.
pub spec fn rose_beyond(
  earlier: Susceptibility,
  later: Susceptibility,
  limit: Fraction,
  room: Susceptibility,
) -> Bool {
  (later.units - earlier.units) * 1_000_000 > limit.units * max(room.units, -room.units)
}

// Returns true if this is above `earlier` by more than `limit` times the size of `room`.
pub fn Susceptibility.is_too_far_above(
  self,
  earlier: Susceptibility,
  limit: Fraction,
  room: Susceptibility,
) -> Bool {
  claim result == rose_beyond(earlier, self, limit, room)

  // A value that holds steady or falls never costs a specimen, even if it's negative.
  claim if @units <= earlier.units { not result }

  // No setting lets the room-temperature value more than double.
  claim if earlier == room and room.units >= 0 and @units > 2 * room.units { result }

  allowed = room.units.abs() * limit.units / Fraction(1).units
  @units - earlier.units > allowed
}

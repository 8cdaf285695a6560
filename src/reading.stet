// One measurement, as the technician types it.
import ./magnetization { Magnetization }
import ./susceptibility { Susceptibility, Unreadable }

pub data Reading { magnetization: Magnetization, susceptibility: Susceptibility }

pub type Typo = wrong_count(Int) | bad_component(Axis) | bad_susceptibility(Unreadable)
pub type Axis = x | y | z

pub fn Typo.message(self) -> Text {
  match self {
    :wrong_count(count) => "expected 4 numbers with spaces between them, but found {count}"
    :bad_component(axis) => "{axis.name} has to be a number, such as -1.5 or 2.4e-6"
    :bad_susceptibility(reason) => "the susceptibility {reason.message}"
  }
}

// Reads "x y z susceptibility". A comma doesn't separate numbers, since a decimal comma would then
// turn two of them into four.
pub fn Reading.parse(line: Str) -> Reading {
  words = line.words().list()
  [x, y, z, last] = words else fail Typo.wrong_count(words.size)
  magnetization = Magnetization { x: component(:x, x), y: component(:y, y), z: component(:z, z) }
  susceptibility = Susceptibility.parse(last) catch reason { fail Typo.bad_susceptibility(reason) }
  Reading { magnetization, susceptibility }
}

fn component(axis: Axis, word: Str) -> F64 { word.to_float() else fail Typo.bad_component(axis) }

// One measurement, as the technician types it.
import ./magnetization { Magnetization }
import ./susceptibility { Susceptibility, Unreadable }

pub data Reading { magnetization: Magnetization, susceptibility: Susceptibility }

pub type Typo = wrong_count(Int) | bad_component(Axis) | bad_susceptibility(Unreadable)
pub type Axis = x | y | z

pub fn Typo.message(self) -> Text {
  match self {
    :wrong_count(count) => "expected 4 numbers with spaces between them, but found {count}"
    :bad_component(axis) => "{axis.name} has to be a number, such as -1.5 or 2.4e-6"
    :bad_susceptibility(reason) => "the susceptibility {reason.message}"
  }
}

// Reads "x y z susceptibility". A comma doesn't separate numbers, since a decimal comma would then
// turn two of them into four.
pub fn Reading.parse(line: Str) -> Reading {
  spec typed = line.words().list()
  claim succeeds
    == (typed.size == 4
      and typed[0].to_float() is not none
      and typed[1].to_float() is not none
      and typed[2].to_float() is not none
      and Susceptibility.parse(typed[3]) succeeds)

  claim if succeeds {
    identical(typed[0].to_float(), some(result.magnetization.x))
      and identical(typed[1].to_float(), some(result.magnetization.y))
      and identical(typed[2].to_float(), some(result.magnetization.z))
      and result.susceptibility == Susceptibility.parse(typed[3])
  }

  words = line.words().list()
  [x, y, z, last] = words else fail Typo.wrong_count(words.size)
  magnetization = Magnetization { x: component(:x, x), y: component(:y, y), z: component(:z, z) }
  susceptibility = Susceptibility.parse(last) catch reason { fail Typo.bad_susceptibility(reason) }
  Reading { magnetization, susceptibility }
}

fn component(axis: Axis, word: Str) -> F64 { word.to_float() else fail Typo.bad_component(axis) }

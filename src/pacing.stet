// Chooses how far to heat next.
import ./lab { Celsius, Degrees, Lab }

// Each step aims to move the magnetization by this fraction of its first length.
const target_change = 0.05

// Returns the step that would make the target change, if the magnetization kept on at the rate of
// the last step, which changed it by `change` of its first length.
pub fn step_after(lab: Lab, last_step: Degrees, change: F64) -> Degrees {
  claim lab.min_step <= result <= lab.max_step

  // With no change at all this is infinite, which gives the largest step.
  ideal = target_change * F64(last_step) / change
  ideal.round().to_int_clamped(lab.min_step, lab.max_step)
}

// Returns the temperature one step up, cut short at the oven's maximum. Returns none if not even
// the smallest step fits.
pub fn next_temperature(lab: Lab, last: Celsius, step: Degrees) -> Celsius? {
  claim (result is none) == (last + lab.min_step > lab.oven_max)
  claim if result is some(next) { next == min(last + step, lab.oven_max) }

  headroom = lab.oven_max - last
  if headroom < lab.min_step { return none }
  last + min(step, headroom)
}

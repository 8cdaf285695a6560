// Chooses how far to heat next.
import ./lab { Celsius, Degrees, Lab, can_climb }

// Each step aims to move the magnetization by this fraction of its first length.
const target_change = 0.05

// Returns the step that would make the target change, if the magnetization kept on at the rate of
// the last step, which changed it by `change` of its first length.
pub fn step_after(lab: Lab, last_step: Degrees, change: F64) -> Degrees {
  claim lab.min_step <= result <= lab.max_step

  // A flat stretch gets the lab's largest step, and a steep one its smallest.
  claim if change == 0.0 { result == lab.max_step }
  spec in_range = is_in_proved_range(lab, last_step, change)
  spec aim = 0.05 * F64(last_step)
  claim if in_range and change * F64(lab.max_step) <= aim { result == lab.max_step }
  claim if in_range and change * F64(lab.min_step) >= aim { result == lab.min_step }

  // In between, it's the whole number of degrees that comes nearest to a change of 5%.
  claim if in_range and result < lab.max_step { change * (F64(result) + 0.500001) >= aim }
  claim if in_range and result > lab.min_step { change * (F64(result) - 0.500001) <= aim }

  // This also keeps a change of zero out of the division.
  if change * F64(lab.max_step) <= target_change * F64(last_step) { return lab.max_step }
  ideal = target_change * F64(last_step) / change
  ideal.round().to_int_clamped(lab.min_step, lab.max_step)
}

// A proof about rounding needs a range for each number. These are far beyond any oven or rock.
spec fn is_in_proved_range(lab: Lab, last_step: Int, change: F64) -> Bool {
  lab.max_step <= 10_000 and last_step <= 10_000 and 0.0 <= change <= 1e30
}

pub proof fn a_faster_fall_never_gets_a_larger_step(
  lab: Lab,
  last_step: Degrees,
  slow: F64,
  fast: F64,
) {
  require is_in_proved_range(lab, last_step, slow), is_in_proved_range(lab, last_step, fast)
  require slow <= fast

  claim step_after(lab, last_step, fast) <= step_after(lab, last_step, slow)

  // Any slower change is a flat stretch, which gets the largest step.
  if slow >= 1e-30 {
    aim = target_change * F64(last_step)
    division_reverses_order(aim, slow, fast)
    rounding_keeps_order(lab, aim / fast, aim / slow)
  }
}

proof fn division_reverses_order(dividend: F64, low: F64, high: F64) {
  require 0.01 <= dividend <= 1e20, 1e-30 <= low <= high <= 1e30

  claim dividend / high <= dividend / low
}

proof fn rounding_keeps_order(lab: Lab, low: F64, high: F64) {
  require lab.max_step <= 10_000, 0.0 <= low <= high <= 1e50

  claim low.round().to_int_clamped(lab.min_step, lab.max_step)
    <= high.round().to_int_clamped(lab.min_step, lab.max_step)
}

// Returns the temperature one step up, cut short at the oven's maximum, or changed so that the
// listed temperatures can still be landed on. Returns none if not even the smallest step fits.
pub fn next_temperature(lab: Lab, last: Celsius, step: Degrees) -> Celsius? {
  claim (result is none) == (last + lab.min_step > lab.oven_max)
  claim if result is some(next) { next == min(last + step, lab.oven_max) }

  headroom = lab.oven_max - last
  if headroom < lab.min_step { return none }
  if next_listed(lab, last) is some(listed) { return last + step_toward(lab, listed - last, step) }
  last + min(step, headroom)
}

// Returns the lowest listed temperature that steps can reach from `last`. That's the next one up,
// unless a correction to the record has put it out of reach.
fn next_listed(lab: Lab, last: Celsius) -> Celsius? {
  // Each can be reached from the one before, so those that are out of reach all come first.
  at = lab.include.partition_point(
    listed => not can_climb(lab.min_step, lab.max_step, last, listed)
  )
  lab.include.get(at)
}

// Returns the longest step up to `usual` after which the rest of the gap can still be closed
// exactly. If there's none, returns the shortest longer one.
fn step_toward(lab: Lab, gap: Degrees, usual: Degrees) -> Degrees {
  if usual >= gap { return gap }

  // The rest takes at least this many steps, and each needs room for the smallest.
  later_steps = (gap - usual).ceil_div(lab.max_step)
  longest = gap - later_steps * lab.min_step
  if longest >= lab.min_step { return min(usual, longest) }

  // There's no room for so many, so this step has to be long enough to do with one fewer.
  gap - (later_steps - 1) * lab.max_step
}

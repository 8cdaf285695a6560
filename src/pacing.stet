// Chooses how far to heat next.
import ./lab { Celsius, Degrees, Lab }
import ./reach { adds_up, any_count_will_do, can_climb, climbs_join, each_leads_to_the_later }

// Each step aims to move the magnetization by this fraction of its first length.
const target_change = 0.05

// Returns the step that would make the target change, if the magnetization kept on at the rate of
// the last step, which changed it by `change` of its first length.
pub fn step_after(lab: Lab, last_step: Degrees, change: F64) -> Degrees {
  claim lab.min_step <= result <= lab.max_step

  // A flat stretch gets the lab's largest step, and a steep one its smallest.
  claim if change == 0.0 { result == lab.max_step }
  spec in_range = is_in_proved_range(lab, last_step, change)
  spec aim = 0.05 * F64(last_step)
  claim if in_range and change * F64(lab.max_step) <= aim { result == lab.max_step }
  claim if in_range and change * F64(lab.min_step) >= aim { result == lab.min_step }

  // In between, it's the whole number of degrees that comes nearest to a change of 5%.
  claim if in_range and result < lab.max_step { change * (F64(result) + 0.500001) >= aim }
  claim if in_range and result > lab.min_step { change * (F64(result) - 0.500001) <= aim }

  // This also keeps a change of zero out of the division.
  if change * F64(lab.max_step) <= target_change * F64(last_step) { return lab.max_step }
  ideal = target_change * F64(last_step) / change
  ideal.round().to_int_clamped(lab.min_step, lab.max_step)
}

// A proof about rounding needs a range for each number. These are far beyond any oven or rock.
spec fn is_in_proved_range(lab: Lab, last_step: Int, change: F64) -> Bool {
  lab.max_step <= 10_000 and last_step <= 10_000 and 0.0 <= change <= 1e30
}

pub proof fn a_faster_fall_never_gets_a_larger_step(
  lab: Lab,
  last_step: Degrees,
  slow: F64,
  fast: F64,
) {
  require is_in_proved_range(lab, last_step, slow), is_in_proved_range(lab, last_step, fast)
  require slow <= fast

  claim step_after(lab, last_step, fast) <= step_after(lab, last_step, slow)

  // Any slower change is a flat stretch, which gets the largest step.
  if slow >= 1e-30 {
    aim = target_change * F64(last_step)
    division_reverses_order(aim, slow, fast)
    rounding_keeps_order(lab, aim / fast, aim / slow)
  }
}

proof fn division_reverses_order(dividend: F64, low: F64, high: F64) {
  require 0.01 <= dividend <= 1e20, 1e-30 <= low <= high <= 1e30

  claim dividend / high <= dividend / low
}

proof fn rounding_keeps_order(lab: Lab, low: F64, high: F64) {
  require lab.max_step <= 10_000, 0.0 <= low <= high <= 1e50

  claim low.round().to_int_clamped(lab.min_step, lab.max_step)
    <= high.round().to_int_clamped(lab.min_step, lab.max_step)
}

// Each listed temperature that steps could still land on from `last`, they can from `next` too.
pub spec fn loses_none(lab: Lab, last: Int, next: Int) -> Bool {
  every listed in lab.include {
    if last < listed and lab.leads(last, listed) { lab.leads(next, listed) }
  }
}

// Of the heatings that the lab allows and that lose no listed temperature, `next` is the highest up
// to the usual one, or else the lowest.
pub spec fn is_best(lab: Lab, last: Int, usual: Int, next: Int) -> Bool {
  lab.min_step <= next - last <= lab.max_step
    and next <= lab.oven_max
    and loses_none(lab, last, next)
    and every other in last + lab.min_step..=min(last + lab.max_step, lab.oven_max) {
      if loses_none(lab, last, other) {
        if other <= usual { other <= next <= usual } else { next <= other }
      }
    }
}

// Returns the temperature one step up, cut short at the oven's maximum, or changed so that the
// listed temperatures can still be landed on. Returns none if not even the smallest step fits.
pub fn next_temperature(lab: Lab, last: Celsius, step: Degrees) -> Celsius? {
  claim (result is none) == (last + lab.min_step > lab.oven_max)
  spec usual = min(last + step, lab.oven_max)
  claim if result is some(next) and lab.include.is_empty() { next == usual }
  claim if result is some(next) and lab.min_step <= step <= lab.max_step {
    is_best(lab, last, usual, next)
  }

  headroom = lab.oven_max - last
  if headroom < lab.min_step { return none }
  if next_listed(lab, last) is some(listed) {
    next = last + step_toward(lab, listed - last, step)
    prove every later in lab.include {
      if lab.leads(next, listed) and lab.leads(listed, later) { lab.leads(next, later) }
    } by {
      climbs_join(lab, next, listed, later)
    }

    return next
  }

  last + min(step, headroom)
}

// A list never turns a faster fall's smaller step into the larger one.
pub proof fn a_list_keeps_steps_in_order(lab: Lab, last: Celsius, short: Degrees, long: Degrees) {
  require lab.min_step <= short <= long <= lab.max_step

  claim if next_temperature(lab, last, short) is some(low) {
    next_temperature(lab, last, long) is some(high) and low <= high
  }
}

// Returns the lowest listed temperature that steps can reach from `last`. That's the next one up,
// unless a correction to the record has put it out of reach.
fn next_listed(lab: Lab, last: Celsius) -> Celsius? {
  claim if result is some(first) {
    lab.include.has(first) and last < first <= lab.oven_max and lab.leads(last, first)
  }

  claim every listed in lab.include {
    if last < listed and lab.leads(last, listed) {
      result is some(first) and lab.leads(first, listed)
    }
  }

  // Each can be reached from the one before, so those that are out of reach all come first.
  at = lab.include.partition_point(
    listed => not can_climb(lab.min_step, lab.max_step, last, listed)
  )
  prove every other in 0..at {
    not (last < lab.include[other] and lab.leads(last, lab.include[other]))
  } by {
    each_leads_to_the_later(lab, other, at - 1)
    if lab.leads(last, lab.include[other]) {
      climbs_join(lab, last, lab.include[other], lab.include[at - 1])
    }
  }

  // The first one within reach leads to all of the later ones.
  prove every other in at..lab.include.size { lab.leads(lab.include[at], lab.include[other]) } by {
    each_leads_to_the_later(lab, at, other)
  }

  lab.include.get(at)
}

// Returns the longest step up to `usual` after which the rest of the gap can still be closed
// exactly. If there's none, returns the shortest longer one.
fn step_toward(lab: Lab, gap: Degrees, usual: Degrees) -> Degrees {
  proved require lab.leads(0, gap)
  claim result <= gap
  spec is_allowed = lab.min_step <= usual <= lab.max_step
  claim if is_allowed {
    lab.min_step <= result <= lab.max_step and lab.leads(result, gap)
  }

  claim every other in lab.min_step..=lab.max_step {
    if is_allowed and lab.leads(other, gap) {
      if other <= usual { other <= result <= usual } else { result <= other }
    }
  }

  if usual >= gap { return gap }

  // The rest takes at least this many steps, and each needs room for the smallest.
  later_steps = (gap - usual).ceil_div(lab.max_step)
  longest = gap - later_steps * lab.min_step
  if longest >= lab.min_step { return min(usual, longest) }

  // There's no room for so many, so this step has to be long enough to do with one fewer.
  gap - (later_steps - 1) * lab.max_step
}

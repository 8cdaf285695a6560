// The arithmetic of which temperatures can be reached by steps of a limited size.
import ./lab { Celsius, Degrees, Lab }

// Returns true if one or more steps within these limits lead from `low` to exactly `high`.
pub fn can_climb(min_step: Degrees, max_step: Degrees, low: Celsius, high: Celsius) -> Bool {
  claim result == (low < high and adds_up(min_step, max_step, high - low))

  low < high and (high - low).ceil_div(max_step) <= (high - low) / min_step
}

// Some number of steps within these limits, which may be none, add up to exactly so many degrees.
pub spec fn adds_up(min_step: Int, max_step: Int, degrees: Int) -> Bool {
  max_step > 0 and degrees >= 0 and degrees.ceil_div(max_step) * min_step <= degrees
}

// `adds_up` only tries the fewest steps that are long enough, and that misses nothing.
pub proof fn any_count_will_do(min_step: Int, max_step: Int, degrees: Int, count: Int) {
  require 1 <= min_step <= max_step, count >= 0, count * min_step <= degrees <= count * max_step

  claim adds_up(min_step, max_step, degrees)

  // The fewest steps are no more than `count`, so their smallest total fits too.
  prove degrees.ceil_div(max_step) <= count
}

pub proof fn climbs_join(lab: Lab, low: Int, middle: Int, high: Int) {
  require lab.leads(low, middle), lab.leads(middle, high)

  claim lab.leads(low, high)

  count = (middle - low).ceil_div(lab.max_step) + (high - middle).ceil_div(lab.max_step)
  any_count_will_do(lab.min_step, lab.max_step, high - low, count)
}

pub proof fn each_leads_to_the_later(lab: Lab, earlier: Int, later: Int) {
  require 0 <= earlier <= later < lab.include.size
  decreases later

  claim lab.leads(lab.include[earlier], lab.include[later])

  if earlier < later {
    each_leads_to_the_later(lab, earlier, later - 1)
    climbs_join(lab, lab.include[earlier], lab.include[later - 1], lab.include[later])
  }
}

pub proof fn the_room_leads_to_each(lab: Lab) {
  claim every listed in lab.include { lab.room < listed and lab.leads(lab.room, listed) }

  prove every at in 0..lab.include.size {
    lab.room < lab.include[at] and lab.leads(lab.room, lab.include[at])
  } by {
    each_leads_to_the_later(lab, 0, at)
    climbs_join(lab, lab.room, lab.include[0], lab.include[at])
  }
}

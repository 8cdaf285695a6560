// One specimen's steps so far, and what to do with it next.
import ./lab { Celsius, Degrees, Lab }
import ./pacing
import ./reach { can_climb, the_room_leads_to_each }
import ./reading { Reading }
import ./susceptibility { rose_beyond }

pub data Step { temperature: Celsius, reading: Reading, remaining: F64 }

// `altered` holds the earlier step that the susceptibility rose from.
pub type Advice = heat_to(Celsius) | altered(since: Step) | oven_limit

// Why a reading can't become one of the specimen's steps.
pub table StepProblem | message: Str {
  unmagnetized        | "the first magnetization can't be zero, since the others are divided by it"
  too_faint           | "that magnetization is too small to work with"
  out_of_scale        | "that magnetization is too large to work with"
  stopped             | "the specimen has been stopped"
  bad_step            | "that temperature isn't a step that the lab allows after the one before"
}

// The first step is the one at room temperature.
pub type Specimen {
  pub readonly lab: Lab,
  pub readonly steps: List<Step>,
  pub readonly advice: Advice,
  lowest: Size,  // the step that a rise counts from, kept so that each reading needs no search
} where lowest < steps.size
  claim @steps[0].temperature == @lab.room
  claim is_lowest(@steps, @lowest)

  // Every proposal is a step that the lab allows, and so was every heating so far.
  claim if @advice is :heat_to(next) { is_allowed(@lab, @steps[@steps.size - 1].temperature, next) }
  claim every at in 1..@steps.size {
    is_allowed(@lab, @steps[at - 1].temperature, @steps[at].temperature)
  }

  // The step is the one that the pacing chose, unless the oven's maximum cuts it short or it would
  // lose a listed temperature.
  claim if @advice is :heat_to(next) {
    last = @steps[@steps.size - 1].temperature
    usual = min(last + paced_step(@lab, @steps), @lab.oven_max)
    pacing.is_best(@lab, last, usual, next)
      and if pacing.loses_none(@lab, last, usual) { next == usual }
  }

  // It's called altered exactly when the latest step shows that, and no step follows such a one.
  claim (@advice is :altered(_)) == shows_alteration(@lab, @steps, @steps.size - 1)
  claim every at in 0..@steps.size - 1 { not shows_alteration(@lab, @steps, at) }

  // The step that a stop names is the lowest, and the rise from it is too far.
  claim if @advice is :altered(since) {
    (any at in 0..@steps.size - 1 { identical(since, @steps[at]) and is_lowest(@steps, at) })
      and rose_beyond(
        since.reading.susceptibility,
        @steps[@steps.size - 1].reading.susceptibility,
        @lab.max_rise,
        @steps[0].reading.susceptibility,
      )
  }

  // The only other reason to stop is that the oven can't go a step higher.
  claim if @advice is :oven_limit {
    @steps[@steps.size - 1].temperature + @lab.min_step > @lab.oven_max
  }

  claim every step in @steps {
    identical(
      step.remaining,
      step.reading.magnetization.length() / @steps[0].reading.magnetization.length(),
    )
  }

pub spec fn is_allowed(lab: Lab, last: Int, next: Int) -> Bool {
  last < next <= lab.oven_max and lab.min_step <= next - last <= lab.max_step
}

// The pacing goes by the last heating's degrees, and by how far it moved the magnetization.
spec fn paced_step(lab: Lab, steps: [Step]) -> Int {
  if steps.size < 2 { return lab.max_step }
  previous = steps[steps.size - 2]
  latest = steps[steps.size - 1]
  degrees = latest.temperature - previous.temperature
  if degrees < 1 { return lab.max_step }  // No specimen has such steps.
  moved = previous.reading.magnetization - latest.reading.magnetization
  pacing.step_after(lab, degrees, moved.length() / steps[0].reading.magnetization.length())
}

// A step shows alteration if its susceptibility is more than the limit above any earlier one.
pub spec fn shows_alteration(lab: Lab, steps: [Step], at: Int) -> Bool {
  if not 0 < at < steps.size { return false }
  room = steps[0].reading.susceptibility
  now = steps[at].reading.susceptibility
  any earlier in 0..at {
    rose_beyond(steps[earlier].reading.susceptibility, now, lab.max_rise, room)
  }
}

// No step has a lower susceptibility than this one, and no earlier step has the same.
spec fn is_lowest(steps: [Step], at: Int) -> Bool {
  if not 0 <= at < steps.size { return false }
  low = steps[at].reading.susceptibility.units
  (every other in 0..steps.size { low <= steps[other].reading.susceptibility.units })
    and every earlier in 0..at { low < steps[earlier].reading.susceptibility.units }
}

pub spec fn is_measured(steps: [Step], temperature: Int) -> Bool {
  any step in steps { step.temperature == temperature }
}

// This listed temperature has had its reading, or steps that the lab allows can still land on it.
pub spec fn is_on_course(lab: Lab, steps: [Step], listed: Int) -> Bool {
  if steps.size == 0 { return true }
  last = steps[steps.size - 1].temperature
  is_measured(steps, listed) or (last < listed and lab.leads(last, listed))
}

// A reading can follow these steps if there's a remaining fraction to report for it.
pub spec fn is_usable(steps: [Step], reading: Reading) -> Bool {
  first = if steps.size == 0 { reading } else { steps[0].reading }
  fraction = reading.magnetization.length() / first.magnetization.length()
  (steps.size > 0 or first.magnetization.length() >= F64.smallest_normal()) and fraction.is_finite()
}

// No rock is turned away for being weak or strong, in any unit that a lab uses. Weak ones read
// about 1e-11 A·m².
pub proof fn any_real_rock_is_usable(first: Step, later: [Step], reading: Reading) {
  require 1e-25 <= first.reading.magnetization.length() <= 1e25
  require 0.0 <= reading.magnetization.length() <= 1e25

  claim is_usable([], first.reading)
  claim is_usable([first] + later, reading)
}

// Nothing else goes into the advice, so a specimen that's rebuilt from its steps gets the same.
pub proof fn advice_follows_from_steps(a: Specimen, b: Specimen) {
  require a.lab == b.lab, identical(a.steps, b.steps)

  claim identical(a.advice, b.advice)
}

// Starts from the room-temperature reading. No rate is known yet, so the usual step is the largest.
pub fn Specimen.new(lab: Lab, reading: Reading) -> Specimen {
  claim succeeds == is_usable([], reading)
  claim if succeeds { result.lab == lab and result.steps.size == 1 }
  claim if succeeds { result.first().temperature == lab.room }
  claim if succeeds { identical(result.first().reading, reading) }
  claim if succeeds {
    every listed in lab.include { is_on_course(lab, result.steps, listed) }
  } by {
    the_room_leads_to_each(lab)
  }

  if reading.magnetization.length() == 0.0 { fail StepProblem.unmagnetized }

  // A smaller float has too few digits to divide by.
  if reading.magnetization.length() < F64.smallest_normal() { fail StepProblem.too_faint }
  first = measure(lab.room, reading, reading)
  Specimen { lab, steps: [first], advice: advise_heating(lab, lab.room, lab.max_step), lowest: 0 }
}

pub fn Specimen.first(self) -> Step { @steps[0] }
pub fn Specimen.latest(self) -> Step { @steps[@steps.size - 1] }

// Returns the listed temperatures that have no reading, and that no allowed steps can now land on.
pub fn Specimen.out_of_reach(self) -> List<Celsius> {
  claim every listed in @lab.include { result.has(listed) != is_on_course(@lab, @steps, listed) }
  claim every named in result { @lab.include.has(named) }

  measured = Set.of(@steps.map(step => step.temperature))
  last = @latest().temperature
  @lab.include.filter(listed => {
    not measured.has(listed) and not can_climb(@lab.min_step, @lab.max_step, last, listed)
  })
}

// Takes the reading that was made after heating to this temperature, proposed or not.
pub fn Specimen.add_step(edit self, temperature: Int, reading: Reading) {
  // A stopped specimen stays stopped, and a refusal changes nothing.
  claim if old @advice is not :heat_to(_) { fails }
  claim if fails { identical(self, old self) }

  // Any other reading is taken, if the lab allows its step and a float can hold its remaining
  // fraction.
  claim if old @advice is :heat_to(_) {
    succeeds
      == (is_allowed(old @lab, (old self).latest().temperature, temperature)
        and reading.magnetization.fraction_of((old self).first().reading.magnetization).is_finite())
  }

  // The reading is added as it was given, at its temperature.
  claim if succeeds {
    @lab == old @lab and identical(@steps, old @steps + [@latest()])
  }

  claim if succeeds { @latest().temperature == temperature }
  claim if succeeds { identical(@latest().reading, reading) }

  // Following the proposal puts no listed temperature out of reach.
  claim if old @advice is :heat_to(next) and next == temperature {
    every listed in @lab.include {
      if is_on_course(old @lab, old @steps, listed) { is_on_course(@lab, @steps, listed) }
    }
  }

  if @advice is not :heat_to(_) { fail StepProblem.stopped }
  if not can_follow(@lab, @latest().temperature, temperature) { fail StepProblem.bad_step }
  step = measure(temperature, reading, @first().reading)
  lowest = @steps[@lowest]
  @advice = advise(@lab, @first(), lowest, @latest(), step)
  @steps.push(step)
  if reading.susceptibility.units < lowest.reading.susceptibility.units {
    @lowest = @steps.size - 1
  }
}

fn can_follow(lab: Lab, last: Celsius, next: Int) -> Bool {
  last < next <= lab.oven_max and lab.min_step <= next - last <= lab.max_step
}

fn measure(temperature: Celsius, reading: Reading, first: Reading) -> Step {
  remaining = reading.magnetization.fraction_of(first.magnetization)
  if not remaining.is_finite() { fail StepProblem.out_of_scale }
  Step { temperature, reading, remaining }
}

fn advise(lab: Lab, first: Step, lowest: Step, previous: Step, latest: Step) -> Advice {
  proved require previous.temperature < latest.temperature

  if has_altered(lab, first, lowest, latest) { return :altered(lowest) }

  // This goes by the vectors' difference and not by their lengths, which can hold steady or grow
  // while one of two opposed components is being removed.
  removed = previous.reading.magnetization - latest.reading.magnetization
  change = removed.fraction_of(first.reading.magnetization)
  step = pacing.step_after(lab, latest.temperature - previous.temperature, change)
  advise_heating(lab, latest.temperature, step)
}

fn has_altered(lab: Lab, first: Step, since: Step, latest: Step) -> Bool {
  latest.reading.susceptibility.is_too_far_above(
    since.reading.susceptibility,
    lab.max_rise,
    room: first.reading.susceptibility,
  )
}

fn advise_heating(lab: Lab, last: Celsius, step: Degrees) -> Advice {
  if pacing.next_temperature(lab, last, step) is some(next) { :heat_to(next) } else { :oven_limit }
}

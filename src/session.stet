// The state of the conversation about one specimen, and which lines it accepts. wording.stet turns
// it into the text to print.
import ./lab { Celsius, Lab }
import ./reach { the_room_leads_to_each }
import ./reading { Reading }
import ./request { Entry }
import ./specimen {
  Specimen, Step, is_allowed, is_measured, is_on_course, is_usable, shows_alteration,
}

pub type Session {
  pub readonly lab: Lab,
  pub readonly specimen: Specimen? = none,  // none until the first reading
  pub readonly is_done: Bool = false,
}
  claim if @specimen is some(specimen) { specimen.lab == @lab }

// Why a line wasn't accepted, in the words that the technician sees.
pub data Refused { reason: Text }

spec fn Session.steps(self) -> [Step] {
  if @specimen is some(specimen) { specimen.steps } else { [] }
}

spec fn Session.accepts(self, entry: Entry) -> Bool {
  @awaited() is not none and match entry {
    :reading(line) => Reading.parse(line) returns reading and is_usable(@steps(), reading)
    :done => true
  }
}

spec fn Session.can_be_at(self, temperature: Int) -> Bool {
  steps = @steps()
  if steps.size == 0 { return temperature == @lab.room }
  is_allowed(@lab, steps[steps.size - 1].temperature, temperature)
}

// A session starts on course for each listed temperature that its opening doesn't call out of
// reach, and `accept` keeps it so.
pub proof fn no_listed_temperature_is_missed(session: Session, listed: Celsius) {
  require is_on_course(session.lab, session.steps(), listed), session.lab.include.has(listed)

  // Until it has had its reading, nothing above it is proposed, and no heating has passed it.
  spec steps = session.steps()
  claim if session.awaited() is some(next) and listed < next { is_measured(steps, listed) }
  claim if steps.size > 0 and listed <= steps[steps.size - 1].temperature {
    is_measured(steps, listed)
  }

  // Only the technician or alteration can end the session before then.
  claim if session.awaited() is none {
    is_measured(steps, listed)
      or session.is_done
      or shows_alteration(session.lab, steps, steps.size - 1)
  }

  the_room_leads_to_each(session.lab)
}

pub fn Session.new(lab: Lab) -> Session {
  claim result.lab == lab and result.steps().size == 0 and result.awaited() == lab.room
  claim every listed in lab.include { is_on_course(lab, result.steps(), listed) }

  Session { lab }
}

// Returns the temperature whose reading comes next, or none if the session is over.
pub fn Session.awaited(self) -> Celsius? {
  spec steps = @steps()
  claim if steps.size == 0 and not @is_done { result == @lab.room }
  claim if steps.size > 0 and result is some(next) {
    is_allowed(@lab, steps[steps.size - 1].temperature, next)
  }

  // Only the technician, alteration or the oven's maximum ends a session, and each always does.
  claim (result is none)
    == (@is_done
      or shows_alteration(@lab, steps, steps.size - 1)
      or (steps.size > 0 and steps[steps.size - 1].temperature + @lab.min_step > @lab.oven_max))

  if @is_done { return none }
  specimen = @specimen else return @lab.room
  if specimen.advice is :heat_to(next) { next } else { none }
}

// Takes the awaited reading, or "done".
pub fn Session.accept(edit self, entry: Entry) fails Refused {
  claim if fails { identical(self, old self) }
  claim if (old self).awaited() is none { fails }

  // Every valid entry is accepted, and no other.
  claim succeeds == (old self).accepts(entry)
  claim @lab == old @lab
  claim every listed in @lab.include {
    if is_on_course(old @lab, (old self).steps(), listed) { is_on_course(@lab, @steps(), listed) }
  }

  // "done" ends the session, and no other entry counts as the technician's word.
  claim if succeeds { @is_done == (entry is :done) }
  claim if entry is :done { identical(@steps(), (old self).steps()) }

  // A reading is added as it was typed, at the awaited temperature.
  claim if succeeds and entry is :reading(line) {
    @specimen is some(specimen)
      and identical(specimen.steps, (old self).steps() + [specimen.latest()])
      and identical(specimen.latest().reading, Reading.parse(line))
      and (old self).awaited() == specimen.latest().temperature
  }

  temperature = @awaited() else fail Refused { reason: "the session is over" }
  match entry {
    :reading(line) => @add_reading(temperature, line)
    :done => @finish()
  }
}

pub fn Session.finish(edit self) { @is_done = true }

// Takes a reading that was made at this temperature, proposed or not.
pub fn Session.add_reading(edit self, temperature: Int, line: Str) fails Refused {
  proved require @awaited() is not none
  claim if fails { identical(self, old self) }
  claim @lab == old @lab and @is_done == old @is_done

  // It takes what `accept` would, at any temperature that the lab allows.
  claim succeeds
    == ((old self).can_be_at(temperature)
      and Reading.parse(line) returns reading
      and is_usable((old self).steps(), reading))

  claim if succeeds {
    @specimen is some(specimen)
      and identical(specimen.steps, (old self).steps() + [specimen.latest()])
      and identical(specimen.latest().reading, Reading.parse(line))
      and specimen.latest().temperature == temperature
  }

  reading = Reading.parse(line) catch typo { fail Refused { reason: typo.message() } }
  if @specimen is none and temperature != @lab.room {
    fail Refused { reason: "the first temperature has to be the room's" }
  }

  @add_step(temperature, reading) catch problem { fail Refused { reason: problem.message } }
}

// Returns why `accept` would refuse this entry, or none if it wouldn't.
pub fn Session.objection(self, entry: Entry) -> Text? {
  claim (result is none) == @accepts(entry)

  var trial = copy self
  trial.accept(entry) catch refused { return refused.reason }
  none
}

fn Session.add_step(edit self, temperature: Int, reading: Reading) {
  if edit @specimen is some(specimen) {
    specimen.add_step(temperature, reading)
  } else {
    @specimen = Specimen(@lab, reading)
  }
}

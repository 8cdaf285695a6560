// What the console says about a session.
import ./lab { Lab }
import ./session { Session }
import ./specimen { Specimen, Step }
import ./temperature_list { list_text }

const finished = "Finished by the technician."

pub fn opening(session: Session, can_pause: Bool) -> Text {
  ending = if can_pause { "pause to go on later, or done" } else { "or type done" }
  """
    {settings(session.lab)}
    Type each reading as x y z susceptibility, {ending} to finish.
    {progress(session)}
    """
}

fn settings(lab: Lab) -> Text {
  limits = "Steps are {lab.min_step} to {lab.max_step} °C, up to {lab.oven_max} °C. "
    + "Susceptibility may rise by at most {allowed_rise(lab)}."
  if lab.include.is_empty() { return limits }
  "{limits}\nSteps include {list_text(lab.include, ", ")} °C."
}

// Lists any readings so far, and says what comes next.
fn progress(session: Session) -> Text {
  specimen = session.specimen else {
    if session.is_done { return finished }
    return "Measure at room temperature, {session.lab.room} °C."
  }

  summaries = specimen.steps.map(step => "{summary(step)}\n").join("")
  summaries + if session.is_done { finished } else { warning(specimen) + advice(specimen) }
}

// Only an edited record puts a listed temperature out of reach, so it's enough to warn on resuming.
fn warning(specimen: Specimen) -> Text {
  missed = specimen.out_of_reach()
  if missed.is_empty() or specimen.advice is not :heat_to(_) { return "" }
  "Listed but out of reach: {list_text(missed, ", ")} °C.\n"
}

// Returns the reply to the line that the session has just accepted.
pub fn reply(session: Session) -> Text {
  proved require session.is_done or session.specimen is not none
  claim if not session.is_done and session.specimen is some(specimen) { result == report(specimen) }

  if session.is_done { return finished }
  specimen = session.specimen else never
  report(specimen)
}

fn report(specimen: Specimen) -> Text { "{summary(specimen.latest())}\n{advice(specimen)}" }

fn summary(step: Step) -> Text {
  "{step.temperature} °C: remaining {step.remaining.to_fixed(4)}, susceptibility {step.reading.susceptibility}"
}

fn advice(specimen: Specimen) -> Text {
  match specimen.advice {
    :heat_to(next) => "Heat to {next} °C, cool, and measure."
    :altered(since) => alteration(specimen, since)
    :oven_limit =>
      "Finished: another step would pass the oven's maximum of {specimen.lab.oven_max} °C."
  }
}

fn alteration(specimen: Specimen, since: Step) -> Text {
  room = specimen.first().reading.susceptibility
  """
    STOP: new magnetic minerals are forming. Don't heat this specimen again.
    Susceptibility rose from {susceptibility_at(since)} to {susceptibility_at(specimen.latest())}.
    That rise is more than {allowed_rise(specimen.lab)} of the room-temperature value, {room}.
    """
}

fn susceptibility_at(step: Step) -> Text {
  "{step.reading.susceptibility} at {step.temperature} °C"
}

fn allowed_rise(lab: Lab) -> Text { (lab.max_rise * 100).text().without_trailing_zeros() + "%" }

pub fn paused(temperature: Int) -> Text { "Paused. The next reading is for {temperature} °C." }

// Refuses a line at a terminal that has no editor, where it has to be typed afresh.
pub fn refusal(reason: Str, has_discarded: Bool, temperature: Int) -> Text {
  with_notice("Not accepted: {reason}.", has_discarded)
    + "\nType the reading for {temperature} °C again."
}

// The editor shows this below the line, which stays there to be mended.
pub fn refusal_in_editor(reason: Str, has_discarded: Bool) -> Text {
  with_notice(reason, has_discarded)
}

fn with_notice(message: Str, has_discarded: Bool) -> Text {
  if has_discarded { "{message}\nThe input after it was thrown away." } else { message }
}

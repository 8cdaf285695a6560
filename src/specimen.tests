import ./temperature_list { with_list }

// Returns the specimen after these readings, of which the first is at room temperature.
fn after(lines: [Str], lab: Lab = Lab {}) -> Specimen {
  var specimen = Specimen(lab, Reading.parse(lines[0]))
  for line in lines[1..] {
    last = specimen.latest().temperature
    temperature = if specimen.advice is :heat_to(next) { next } else { last + lab.min_step }
    specimen.add_step(temperature, Reading.parse(line))
  }

  specimen
}

fn advice_for(susceptibilities: [Int], lab: Lab = Lab {}) -> Advice {
  lines = susceptibilities.map(value => "1 0 0 {value}")
  after(lines.map(line => line[..]), lab).advice
}

test "steps shrink while the magnetization falls, and grow when it levels off" {
  specimen = after(["100 0 0 1", "99 0 0 1", "89 0 0 1", "50 0 0 1", "48 0 0 1", "48 0 0 1"])
  expect specimen.steps.map(step => step.temperature) == [20, 70, 120, 145, 155, 180]
  expect specimen.steps.map(step => step.remaining) == [1.0, 0.99, 0.89, 0.5, 0.48, 0.48]
  expect specimen.advice == :heat_to(230)
}

test "a magnetization that holds gets the largest step, in any lab" (drawn: Lab, x: i16, y: i16) {
  lab = Lab { ..drawn, include: [] }
  line = "{x} {y} 1 100"
  var specimen = after([line], lab)
  for _ in 0..3 {
    :heat_to(next) = specimen.advice else return
    last = specimen.latest().temperature
    expect next - last == min(lab.max_step, lab.oven_max - last)
    specimen.add_step(next, Reading.parse(line))
  }
}

test "a magnetization that swings round gets a small step, though its length holds" {
  specimen = after(["3 4 0 1", "0 4 3 1"])
  expect specimen.latest().remaining == 1.0
  expect specimen.advice == :heat_to(80)
}

test "a slow creep above the room-temperature value stops it" {
  expect advice_for([100, 110, 120]) == :heat_to(170)
  expect advice_for([100, 110, 120, 121]) is :altered(since) and since.temperature == 20
}

test "a jump after a dip stops it" {
  expect advice_for([100, 60, 80]) == :heat_to(170)
  expect advice_for([100, 60, 81]) is :altered(since) and since.temperature == 70
}

test "alteration is reported even at the oven's maximum" {
  expect advice_for([100, 100], Lab { oven_max: 70 }) == :oven_limit
  expect advice_for([100, 200], Lab { oven_max: 70 }) is :altered(_)
}

test "a stopped specimen takes no more readings" {
  expect advice_for([100, 200, 100]) fails StepProblem.stopped
  expect advice_for([100, 100, 100], Lab { oven_max: 70 }) fails StepProblem.stopped
}

test "only the first magnetization can't be zero" {
  expect after(["0 -0 0 1"]) fails StepProblem.unmagnetized
  expect after(["1 0 0 1", "0 0 0 1"]).latest().remaining == 0.0
}

// These lengths would round to the same float, so 1.0000 would be reported in place of 0.7071.
test "a first magnetization that's too small for a float's full precision is refused" {
  expect after(["5e-324 5e-324 0 1", "5e-324 0 0 1"]) fails StepProblem.too_faint
  expect after(["2e-308 0 0 1"]) fails StepProblem.too_faint
  expect after(["2e-308 2e-308 0 1", "2e-308 0 0 1"]).latest().remaining.to_fixed(4) == "0.7071"
}

test "a fraction that a float can't hold is refused" {
  expect after(["1.5e308 1.5e308 0 1"]) fails StepProblem.out_of_scale
  expect after(["1e-300 0 0 1", "1e300 0 0 1"]) fails StepProblem.out_of_scale
  expect after(["1e308 0 0 1", "-1e308 0 0 1"]).advice == :heat_to(80)
}

test "a rise that's too far from several earlier steps is blamed on the first of the lowest" {
  expect advice_for([100, each(100, 110), 200]) is :altered(since) and since.temperature == 20
  expect advice_for([100, 90, 200]) is :altered(since) and since.temperature == 70
}

test "a reading counts at its own temperature, and the next step goes by that" {
  (temperature, next) = each((80, 90), (110, 130), (120, 145))
  var specimen = after(["6 0 8 100", "5.9 0 7.9 101"])
  specimen.add_step(temperature, Reading.parse("5.3 0 7.1 104"))
  expect specimen.latest().temperature == temperature and specimen.advice == :heat_to(next)
}

test "a step that the lab doesn't allow is refused" {
  (oven_max, temperature) = each(
    (700, 79),
    (700, 121),
    (700, 70),
    (700, 20),
    (100, 101),
    (700, Int.min_value()),
    (700, Int.max_value()),
  )

  var specimen = after(["1 0 0 1", "1 0 0 1"], Lab { oven_max })
  expect specimen.add_step(temperature, Reading.parse("1 0 0 1")) fails StepProblem.bad_step
}

test "flat or steep, a specimen lands on every listed temperature, by steps that the lab allows" {
  (min_step, spread) = (each(1..=5), each(0..=3))
  (first, gap) = (each(1..=16), each(1..=16))
  plain = Lab { room: 0, oven_max: first + gap, min_step: 1, max_step: min_step + spread }
  if min_step > plain.oven_max { return }
  lab = with_list(Lab { ..plain, min_step }, [first, first + gap]) catch :out_of_reach(..) {
    return
  }

  for swing in [0, 1, 10] {
    var specimen = after(["20 0 0 1"], lab)
    while specimen.advice is :heat_to(next) {
      expect min_step <= next - specimen.latest().temperature <= lab.max_step
      specimen.add_step(next, Reading.parse("{20 - swing * (specimen.steps.size % 2)} 0 0 1"))
    }

    expect lab.include.all(listed => specimen.steps.any(step => step.temperature == listed))
  }
}

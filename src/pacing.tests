test "a flat stretch gets the largest step, and a steep one the smallest" {
  expect step_after(Lab {}, 50, each(0.0, 0.001, 0.05)) == 50
  expect step_after(Lab {}, 50, each(0.25, 2.0, F64.infinity())) == 10
}

test "the lab's own limits set the range of steps" {
  wide = Lab { min_step: 2, max_step: 100 }
  expect step_after(wide, 100, each(0.0, 1e-300, 0.01, 0.05)) == 100
  expect step_after(wide, 100, 0.0625) == 80
  expect step_after(wide, 100, 1.0) == 5
  expect step_after(wide, 100, each(2.5, 1e300)) == 2
}

test "in between, the step goes by the change per degree" {
  expect step_after(Lab {}, 50, 0.1) == 25
  expect step_after(Lab {}, 10, 0.02) == 25
  expect step_after(Lab {}, 50, 0.07) == 36
}

test "a faster fall never gets a larger step" (lab: Lab, last_step: Degrees, a: u16, b: u16) {
  slow = F64(min(a, b)) / 1000.0
  fast = F64(max(a, b)) / 1000.0
  expect step_after(lab, last_step, fast) <= step_after(lab, last_step, slow)
}

expect next_temperature(Lab {}, 600, 50) == 650
expect next_temperature(Lab {}, each(650, 670, 690), 50) == 700
expect next_temperature(Lab {}, each(691, 700), 50) is none
expect next_temperature(Lab { oven_max: Int.max_value() }, 20, Int.max_value()) == Int.max_value()

const listing = Lab { include: [100, 130, 700] }

test "a step that would pass a listed temperature lands on it, and others are left alone" {
  expect next_temperature(listing, each(50, 70, 90), 50) == 100
  expect next_temperature(listing, 20, 50) == 70
  expect next_temperature(listing, 70, 20) == 90
  expect next_temperature(listing, 130, 37) == 167
}

test "a step leaves room for the smallest step below a listed temperature" {
  expect next_temperature(listing, 50, each(41, 45, 49)) == 90
  expect next_temperature(listing, 80, each(11, 19)) == 90
  expect next_temperature(listing, 645, 50) == 690
}

test "a step is only lengthened if no shorter one would do" {
  expect next_temperature(listing, 81, each(10, 18)) == 100
  expect next_temperature(listing, 89, 10) == 100
}

test "with a narrow range of steps, a landing is planned several steps ahead" {
  expect next_temperature(Lab { min_step: 45, include: [160] }, 20, 50) == 70
  expect next_temperature(Lab { min_step: 45, include: [157] }, 20, 50) == 67
  expect next_temperature(Lab { min_step: 45, include: [168] }, 20, 45) == 68
  expect next_temperature(Lab { min_step: 50, include: [220] }, 20, 50) == 70
}

test "a listed temperature that's out of reach is passed over for the next" {
  expect next_temperature(listing, each(91, 99, 101), 50) == 130
  expect next_temperature(listing, 125, 50) == 175
  expect next_temperature(listing, 695, 50) is none
}

test "a listed temperature can be as high as an Int goes" {
  top = Int.max_value()
  lab = Lab { oven_max: top, max_step: top, include: [top] }
  expect next_temperature(lab, 20, top) == top
  expect next_temperature(lab, 20, top - 21) == top - 10
}

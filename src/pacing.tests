test "a flat stretch gets the largest step, and a steep one the smallest" {
  expect step_after(Lab {}, 50, each(0.0, 0.001, 0.05)) == 50
  expect step_after(Lab {}, 50, each(0.25, 2.0, F64.infinity())) == 10
}

test "the lab's own limits set the range of steps" {
  wide = Lab { min_step: 2, max_step: 100 }
  expect step_after(wide, 100, each(0.0, 1e-300, 0.01, 0.05)) == 100
  expect step_after(wide, 100, 0.0625) == 80
  expect step_after(wide, 100, 1.0) == 5
  expect step_after(wide, 100, each(2.5, 1e300)) == 2
}

test "in between, the step goes by the change per degree" {
  expect step_after(Lab {}, 50, 0.1) == 25
  expect step_after(Lab {}, 10, 0.02) == 25
  expect step_after(Lab {}, 50, 0.07) == 36
}

test "a faster fall never gets a larger step" (lab: Lab, last_step: Degrees, a: u16, b: u16) {
  slow = F64(min(a, b)) / 1000.0
  fast = F64(max(a, b)) / 1000.0
  expect step_after(lab, last_step, fast) <= step_after(lab, last_step, slow)
}

expect next_temperature(Lab {}, 600, 50) == 650
expect next_temperature(Lab {}, each(650, 670, 690), 50) == 700
expect next_temperature(Lab {}, each(691, 700), 50) is none
expect next_temperature(Lab { oven_max: Int.max_value() }, 20, Int.max_value()) == Int.max_value()

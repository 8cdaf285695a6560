test "a climb is possible exactly when some number of steps adds up to it" {
  (min_step, spread, degrees) = (each(1..=6), each(0..=3), each(0..=30))
  max_step = min_step + spread
  counts = List.filled_by(30, index => index + 1)
  expect can_climb(min_step, max_step, 20, 20 + degrees)
    == counts.any(count => count * min_step <= degrees <= count * max_step)
}

expect can_climb(each(1, Int.max_value()), Int.max_value(), 0, Int.max_value())

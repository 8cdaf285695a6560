test "done and pause may be in any case, with white space around them" {
  expect Request.parse(each("done", " Done \r"), can_pause: each(false, true)) == :enter(:done)
  expect Request.parse(each("pause", "\tPAUSE "), can_pause: true) == :pause
}

test "any other line is offered as a reading, just as it was typed" {
  line = each(" 6 0  8 100", "", "done now", "paused")
  expect Request.parse(line, can_pause: each(false, true)) == :enter(:reading(line))
}

expect Request.parse("pause", can_pause: false) == :enter(:reading("pause"))

test "the end of the input pauses if it can, and otherwise finishes" {
  expect Request.parse(none, can_pause: true) == :pause
  expect Request.parse(none, can_pause: false) == :enter(:done)
}

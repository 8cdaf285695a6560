fn reprinted(text: Str) -> Text { "{Susceptibility.parse(text)}" }

expect reprinted("125") == "125"
expect reprinted("1200") == "1200"
expect reprinted("+0.50") == "0.5"
expect reprinted("-1.25E-4") == "-0.000125"
expect reprinted("-0") == "0"
expect reprinted("0e99999999999999999999") == "0"
expect reprinted("999999999999.999999999999999999") == "999999999999.999999999999999999"
expect reprinted("1e-18") == "0.000000000000000001"
expect reprinted(each("1e-19", "1e-99999999999999999999")) fails :too_precise
expect reprinted(each("1e12", "-1e12", "1e99999999999999999999")) fails :too_large
expect reprinted(each("", ".", "1,5", "12x", "nan", "inf")) fails :not_a_number

test "a susceptibility reads back as it's printed" (value: Susceptibility) {
  expect Susceptibility.parse("{value}") == value
}

type Power = Int where -24 <= it <= 14

test "a number is read exactly, or refused for its size, wherever its point is" (
  mantissa: i32,
  power: Power,
) {
  text = each("{mantissa}e{power}", "{mantissa}.000E{power}", "{mantissa}00e{power - 2}")
  var units = i128(mantissa), is_exact = true
  for _ in -18..power {
    if units.abs() < 1_000_000_000_000_000_000_000_000_000_000 { units *= 10 }
  }

  for _ in power..-18 {
    if units % 10 != 0 { is_exact = false }
    units /= 10
  }

  if not is_exact {
    expect Susceptibility.parse(text) fails :too_precise
  } else if units.abs() >= 1_000_000_000_000_000_000_000_000_000_000 {
    expect Susceptibility.parse(text) fails :too_large
  } else {
    expect Susceptibility.parse(text).units == units
  }
}

fn rises_too_far(room: Str, later: Str, limit: Fraction) -> Bool {
  first = Susceptibility.parse(room)
  Susceptibility.parse(later).is_too_far_above(first, limit, first)
}

test "a rise of exactly the limit is allowed, and the least bit more isn't" {
  expect not rises_too_far("1.0", "1.1", 0.1)
  expect rises_too_far("1.0", "1.100000000000000001", 0.1)
  expect not rises_too_far("3e-18", "4e-18", 0.5)
  expect rises_too_far("3e-18", "5e-18", 0.5)
}

test "the limit goes by the size of a negative value" {
  expect not rises_too_far("-10", each("-13", "-10", "-8"), 0.2)
  expect rises_too_far("-10", each("-7.9", "10"), 0.2)
}

test "any rise from zero is too far" {
  expect not rises_too_far("0", "0", 1)
  expect rises_too_far("0", "1e-18", 1)
}

expect rises_too_far("-999999999999.9", "999999999999.9", 1)

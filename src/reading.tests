test "the numbers are x, y, z and the susceptibility, in that order" {
  reading = Reading.parse(each("1.5 -2 3e-6 120", "  +1.50\t-2.  0.000003   1.2E2 "))
  expect reading.magnetization == Magnetization { x: 1.5, y: -2.0, z: 3e-6 }
  expect "{reading.susceptibility}" == "120"
}

expect Reading.parse("") fails :wrong_count(0)
expect Reading.parse("1 2 3") fails :wrong_count(3)
expect Reading.parse("1 2 3 4 5") fails :wrong_count(5)
expect Reading.parse("1,5 2,5") fails :wrong_count(2)
expect Reading.parse("1,5 2 3 4") fails :bad_component(:x)
expect Reading.parse("1 nan 3 4") fails :bad_component(:y)
expect Reading.parse(each("1 2 inf 4", "1 2 1e999 4")) fails :bad_component(:z)
expect Reading.parse("1 2 3 4o") fails :bad_susceptibility(:not_a_number)

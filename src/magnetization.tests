expect Magnetization { x: 0.0, y: 0.0, z: 0.0 }.length() == 0.0

test "a length is right at any scale, and in any direction" {
  scale = each(1e-300, 1e-11, 1.0, 1e300)
  direction = Magnetization { x: each(2.0, -2.0), y: each(3.0, -3.0), z: each(6.0, -6.0) }
  expect ((direction * scale).length() / scale - 7.0).abs() <= 1e-14
}

test "a length is the root of the sum of the squares" (x: i16, y: i16, z: i16) {
  squares = Int(x) * x + Int(y) * y + Int(z) * z
  length = Magnetization { x: F64(x), y: F64(y), z: F64(z) }.length()
  expect (length - F64(squares).sqrt()).abs() <= length * 1e-15
}

test "a fraction compares lengths, whatever the directions" {
  first = Magnetization { x: 6.0, y: 0.0, z: 8.0 }
  expect first.fraction_of(first) == 1.0
  expect (-first / 2).fraction_of(first) == 0.5
  expect Magnetization { x: 0.0, y: 15.0, z: 0.0 }.fraction_of(first) == 1.5
}

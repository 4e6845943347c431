import ./scalar { Complex }

test "a length is right at any magnitude" {
  unit = F64(1).ldexp(each(-1070, -600, 0, 600, 1020))
  expect length([3.0 * unit, -4.0 * unit]) == 5.0 * unit
}

expect length<F64>([]) == 0.0
expect length([0.0, F64.nan()]).is_nan()
expect length([1.0, F64.infinity()]) == F64.infinity()

test "a complex length counts both parts, at any magnitude" {
  unit = F64(1).ldexp(each(-1070, -600, 0, 600, 1020))
  expect length([Complex(0.0, 3.0 * unit), Complex(-4.0 * unit, 0.0)]) == 5.0 * unit
}

test "an inner product conjugates its second vector" {
  (a, b) = ([Complex(1.0, 2.0), Complex(0.0, 1.0)], [Complex(0.0, 1.0), Complex(3.0, 0.0)])
  expect inner(a, b) == Complex(2.0, 2.0) and inner(a, a) == Complex(6.0, 0.0)
}

test "a length is right at any magnitude" {
  unit = F64(1).ldexp(each(-1070, -600, 0, 600, 1020))
  expect length([3.0 * unit, -4.0 * unit]) == 5.0 * unit
}

expect length([]) == 0.0
expect length([0.0, F64.nan()]).is_nan()
expect length([1.0, F64.infinity()]) == F64.infinity()

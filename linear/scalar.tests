const i = Complex(0.0, 1.0)

expect i * i == -one
expect Complex(1.0, 2.0) * Complex(3.0, -1.0) == Complex(5.0, 5.0)
expect Complex(1.0, 2.0).conj() == Complex(1.0, -2.0)
expect (Complex(5.0, 5.0) / Complex(3.0, -1.0) - Complex(1.0, 2.0)).magnitude() < 1e-15
expect (Complex(-3.0, -4.0).sqrt() - Complex(1.0, -2.0)).magnitude() < 1e-15

test "a magnitude is right at any size" {
  unit = F64(1).ldexp(each(-1070, -600, 0, 600, 1020))
  expect Complex(3.0 * unit, -4.0 * unit).magnitude() == 5.0 * unit
  expect Complex(-unit, 0.0).magnitude() == unit
}

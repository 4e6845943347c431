// Values in the complex plane.

import symmetry { Answer, Options, Tolerance, compare }
import ./cases { exactly }
import ./complex_helpers { Rows, c, i, identity, one, zero }

test "two values differ by the magnitude of their difference" {
  expected = Answer.with_complex_values([[one]], [c(6, 8)])
  options = Options { value_tolerance: Tolerance { relative: each(0.49, 0.5) } }
  found = compare(expected, Answer.with_complex_values([[one]], [c(3, 4)]), options: options)
  expect found.value_error == 5.0 and found.agrees() == (found.value_error_limit == 5.0)
  expect compare(Answer([[1.0]], [6.0]), expected).value_error == 8.0
  expect compare(expected, Answer([[1.0]], [6.0])).value_error == 8.0
}

test "values aren't conjugated with the vectors" {
  expected = Answer.with_complex_values([[one, i]], [i])
  conjugate = Answer.with_complex_values([[one, -i]], [each(i, -i)])
  found = compare(expected, conjugate, [:conjugation])
  expect found.error == 0.0 and found.agrees() == (conjugate.complex_values() == [i])
}

test "ties form chains in the plane, and equal real parts don't make one" {
  answer = Answer.with_complex_values(identity(5), [zero, c(0, 5), c(1, 1), c(0, -5), i])
  found = compare(answer, answer, [:basis], Options { tie_tolerance: exactly(1.0) })
  expect found.transformation.basis_changes.map(change => change.members) == [[0, 2, 4]]
}

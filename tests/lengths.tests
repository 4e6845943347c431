// Answers whose vectors have very different lengths.

import symmetry { Answer, compare }

test "a short vector's noise doesn't hide the turn that aligns the long one" {
  expected = Answer([[1.0, 0.0, 0.0], [1e-7, 3e-7, 0.0]])

  // A half turn about the long vector, with the short one negated and 1e-10 of noise in it.
  actual = Answer([[1.0, 0.0, 0.0], [-1.001e-7, 3e-7, 0.0]])
  expect compare(expected, actual, [:sign, :rotation]).agrees()
  expect compare(expected, actual, [:sign, :rotation, :length]).verdict == :agree
}

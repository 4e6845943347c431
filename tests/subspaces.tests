// Vectors whose values are tied.

import symmetry { Answer, Options, Tolerance, compare }
import ./helpers { Rows, distance }

const axes: Rows = [[1.0, 0.0, 0.0], [0.0, 1.0, 0.0], [0.0, 0.0, 1.0]]
const first_two_mixed: Rows = [[0.6, 0.8, 0.0], [-0.8, 0.6, 0.0], [0.0, 0.0, 1.0]]

test "another basis passes where the values are tied, if the basis is free" {
  expected = Answer(axes, [2.0, 2.0, 5.0])
  actual = Answer(first_two_mixed, expected.values)
  expect not compare(expected, actual, [:sign, :order]).agrees()

  found = compare(expected, actual, [:basis])
  changes = found.transformation.basis_changes
  expect found.agrees() and changes.size == 1 and changes[0].members == [0, 1]
  expect distance(changes[0].weights, [[0.6, -0.8], [0.8, 0.6]]) < 1e-14
}

test "values are tied up to the tie tolerance, and not beyond it" {
  values = [2.0, 2.5, 5.0]
  absolute = each(0.0, 0.49, 0.5)
  options = Options { tie_tolerance: Tolerance { relative: 0.0, absolute } }
  found = compare(Answer(axes, values), Answer(first_two_mixed, values), [:basis], options)
  expect found.agrees() == (absolute == 0.5)
}

test "ties form chains" {
  values = [1.0, 3.0, 2.0]
  options = Options { tie_tolerance: Tolerance { absolute: 1.0 } }
  found = compare(Answer(axes, values), Answer(first_two_mixed, values), [:basis], options)
  expect found.transformation.basis_changes[0].members == [0, 1, 2]
}

test "tied vectors may be scattered, and an untied one still needs a free sign" {
  expected = Answer(axes, [2.0, 2.0, 5.0])
  actual = Answer([[0.6, 0.8, 0.0], [0.0, 0.0, -1.0], [0.8, -0.6, 0.0]], [2.0, 5.0, 2.0 - 1e-12])
  expect compare(expected, actual, [:basis, :order, :sign]).agrees()
  expect not compare(expected, actual, [:basis, :order]).agrees()
  expect not compare(expected, actual, [:basis, :sign]).agrees()
}

test "a skewed or stretched basis also needs free lengths" {
  expected = Answer.subspace(axes[..2])
  actual = Answer.subspace([[1.0, 0.0, 0.0], each([0.6, 0.8, 0.0], [0.0, 2.0, 0.0])])
  expect not compare(expected, actual, [:basis]).agrees()
  expect compare(expected, actual, [:basis, :length]).agrees()
}

test "a plane doesn't pass for another plane, a line or a point, either way around" {
  plane = Answer.subspace(axes[..2])
  others: List<Rows> = [
    [axes[0], axes[2]],
    [axes[0], [0.0, 1.0, 1e-6]],
    [axes[0], axes[0]],
    [axes[0], [0.0, 0.0, 0.0]],
    [[0.0, 0.0, 0.0], [0.0, 0.0, 0.0]],
  ]

  for other in others {
    expect not compare(plane, Answer.subspace(other), [:basis, :length]).agrees()
    expect not compare(Answer.subspace(other), plane, [:basis, :length]).agrees()
  }
}

test "a free basis is refused without values, since nothing could be tied" {
  expect compare(Answer(axes), Answer(axes), [:basis]) fails :basis_without_values
}

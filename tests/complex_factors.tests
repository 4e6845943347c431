// What may be done to each complex vector, and to a tied group of them.

import symmetry { Answer, Freedom, compare }
import ./complex_helpers { c, distance, i, one, zero }

const skewing: List<Freedom> = [:basis, :length]

test "a sign is only 1 or -1, and a scale or a length is a positive real factor" {
  expected = Answer.complex([[one, i]])
  expect compare(expected, Answer.complex([[-one, -i]]), [:sign]).error == 0.0

  resizing = each(Freedom.scale, :length)
  expect compare(expected, Answer.complex([[c(2), c(0, 2)]]), [resizing]).agrees()
  expect not compare(expected, Answer.complex([[i, -one]]), [:sign, resizing]).agrees()
}

test "a tied group is mixed by complex weights" {
  expected = Answer.subspace([[1.0, 0.0], [0.0, 1.0]])
  actual = Answer.complex_subspace([[c(0.6), c(0, 0.8)], [c(0, 0.8), c(0.6)]])
  found = compare(expected, actual, [:basis])
  weights = found.transformation.basis_changes[0].complex_weights()
  expect found.agrees() and distance(weights, [[c(0.6), c(0, -0.8)], [c(0, -0.8), c(0.6)]]) < 1e-14

  aligned = found.transformation.apply_complex(actual.complex_vectors())
  expect distance(aligned, expected.complex_vectors()) < 1e-14
}

test "any basis of a complex subspace passes, but not its conjugate or a line in it" {
  expected = Answer.complex_subspace([[one, i, zero], [zero, zero, one]])
  same = Answer.complex_subspace([[c(0, 2), c(-2), one], [one, i, c(1, 1)]])
  expect compare(expected, same, skewing).agrees()
  expect compare(expected, same, [:basis]).remedies == [[:length]]

  conjugate = Answer.complex_subspace([[c(0, -2), c(-2), one], [one, -i, c(1, -1)]])
  expect compare(expected, conjugate, skewing).verdict == :differ

  line = compare(expected, Answer.complex_subspace([[one, i, zero], [i, -one, zero]]), skewing)
  expect line.verdict == :differ and line.remedies.is_empty() and not line.has_untried_remedies
}

test "a real turn applies to both parts of complex vectors" {
  found = compare(Answer([[0.0, 1.0]]), Answer([[1.0, 0.0]]), [:rotation])
  expect distance(found.transformation.apply_complex([[one, i]]), [[-i, one]]) < 1e-14
}

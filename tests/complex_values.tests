// Values in the complex plane.

import random
import symmetry { Answer, Freedom, Options, Tolerance, compare }
import ./cases { exactly }
import ./complex_helpers { Rows, c, distance, i, identity, one, product, random_unitary, zero }
import ./helpers { is_close }

test "two values differ by the magnitude of their difference" {
  expected = Answer.with_complex_values([[one]], [c(6, 8)])
  options = Options { value_tolerance: Tolerance { relative: each(0.49, 0.5) } }
  found = compare(expected, Answer.with_complex_values([[one]], [c(3, 4)]), options: options)
  expect found.value_error == 5.0 and found.agrees() == (found.value_error_limit == 5.0)
  expect compare(Answer([[1.0]], [6.0]), expected).value_error == 8.0
  expect compare(expected, Answer([[1.0]], [6.0])).value_error == 8.0
}

test "values aren't conjugated with the vectors" {
  expected = Answer.with_complex_values([[one, i]], [i])
  conjugate = Answer.with_complex_values([[one, -i]], [each(i, -i)])
  found = compare(expected, conjugate, [:conjugation])
  expect found.error == 0.0 and found.agrees() == (conjugate.complex_values() == [i])
}

test "ties form chains in the plane, and equal real parts don't make one" {
  answer = Answer.with_complex_values(identity(5), [zero, c(0, 5), c(1, 1), c(0, -5), i])
  found = compare(answer, answer, [:basis], Options { tie_tolerance: exactly(1.0) })
  expect found.transformation.basis_changes.map(change => change.members) == [[0, 2, 4]]
}

test "a quarter turn's eigenpairs are paired by their values, whatever their real parts say" {
  expected = Answer.with_complex_values([[one, -i], [one, i]], [i, -i])
  vectors: Rows = [[c(0, 2), c(-2)], [i, one]]
  allowed: List<Freedom> = [:order, :phase, :length]
  found =
    compare(expected, Answer.with_complex_values(vectors, [c(1e-12, -1), c(-1e-12, 1)]), allowed)
  steps = found.transformation.adjustments
  expect found.agrees() and found.transformation.pairing.sources == [1, 0]
  expect distance([steps.map(step => step.phase())], [[-i, -i]]) < 1e-15
  expect is_close(steps[0].stretch, 1.0) and is_close(steps[1].stretch, 0.5)

  crossed = compare(expected, Answer.with_complex_values(vectors, [i, -i]), allowed)
  expect crossed.verdict == :differ and crossed.remedies == [[:conjugation]]
}

test "values that can't agree are paired as closely as they can be, and have no remedy" {
  expected = Answer.with_complex_values([[one], [i]], [c(0, 4), c(1, -4)])
  found = compare(expected, Answer.with_complex_values([[i], [one]], [c(0, -4), c(1, 4)]), [:order])
  expect found.verdict == :differ and found.error == 0.0 and found.value_error == 1.0
  expect found.remedies.is_empty() and not found.has_untried_remedies
}

test "a tied group gets its own vectors, even if three values have to change places for that" {
  // The corners of a triangle, each of whose partners is halfway to the next.
  corners = [zero, c(2), c(1, 1.7)]
  halfway = List.filled_by(3, at => (corners[at] + corners[(at + 1) % 3]) / 2.0)
  expected = Answer.with_complex_values(identity(4), corners.list() + [zero])
  shift = each(0, 2)
  values = List.filled_by(3, at => halfway[(at + shift) % 3]) + [zero]
  actual = Answer.with_complex_values(identity(4), values)
  expect compare(expected, actual, [:order, :basis], Options { value_tolerance: exactly(1.1) })
    .agrees()
}

test "complex eigenvectors are grouped even if there are far too many groupings to try" {
  var rng = random.new(1)
  vectors = random_unitary(edit rng, 45)
  var mixed = copy vectors
  for at in 0..45 by 3 {
    pair = product(random_unitary(edit rng, 2), vectors[at..at + 2])
    (mixed[at], mixed[at + 1]) = (pair[0], pair[1])
  }

  // The first two of each triple are tied, and the values would let any two be.
  wanted = List.filled_by(45, at => c(F64(at / 3), [0.0, 0.0, 0.015][at % 3]))
  given = List.filled_by(45, at => c(F64(at / 3), [0.006, 0.008, 0.007][at % 3]))
  expected = Answer.with_complex_values(vectors, wanted)
  actual = Answer.with_complex_values(mixed.reversed(), given.reversed())
  expect compare(expected, actual, [:order, :basis], Options { value_tolerance: exactly(0.01) })
    .agrees()
}

test "the solver finds a quarter turn's eigenpairs" {
  reference = Answer.with_complex_values([[one, -i], [one, i]], [i, -i])
  computed = Answer.with_complex_values([[2.0 * i, -2.0 * one], [i, one]], [-i, i])

  found = compare(reference, computed, [:order, :phase, :length])
  expect found.agrees() and not found.transformation.conjugates
  expect found.transformation.adjustments.map(step => step.phase()) == [-i, -i]

  // The transposed matrix has the same values, and conjugated vectors.
  transposed = Answer.with_complex_values([[one, i], [one, -i]], [i, -i])
  expect compare(reference, transposed, [:order, :phase, :length]).remedies == [[:conjugation]]
}

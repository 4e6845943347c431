// Conjugating all the vectors together.

import random
import symmetry { Answer, Freedom, Options, compare }
import ./cases { exactly }
import ./complex_helpers {
  Rows, c, conjugated, i, one, product, random_phase, random_rows, times, zero,
}
import ./disguises { Dimension }
import ./helpers { is_close }

const pair = Answer.complex([[one, i], [one, c(0, 2)]])

test "a conjugated answer passes only if conjugation is allowed" {
  actual = Answer.complex([[one, -i], [one, c(0, -2)]])
  caught = compare(pair, actual, [:phase])
  expect is_close(caught.error, F64(8).sqrt()) and caught.remedies == [[:conjugation]]

  found = compare(pair, actual, [each(Freedom.conjugation, :phase), :conjugation])
  expect found.agrees() and found.transformation.conjugates
  expect found.transformation.apply_complex(actual.complex_vectors()) == pair.complex_vectors()
}

test "some of the vectors are never conjugated without the others" {
  found = compare(pair, Answer.complex([[one, i], [one, c(0, -2)]]), [:phase, :conjugation])
  expect "{found}" == "differ: error 2 (limit 2.65e-8), worst at expected vector 1"
  expect not found.transformation.conjugates
}

test "conjugation comes before the phases" {
  found = compare(Answer.complex([[one, i]]), Answer.complex([[i, one]]), [:phase, :conjugation])
  expect found.agrees() and found.transformation.adjustments[0].phase() == i
}

test "conjugation does nothing between real answers" {
  (expected, actual) = (Answer([[1.0, 2.0]]), Answer([[each(1.0, -1.0), 2.0]]))
  expect compare(expected, actual, [:conjugation]) == compare(expected, actual)
}

test "vectors that are real but for their phases aren't conjugated, pass or fail" (seed: u32) {
  var rng = random.new(seed)
  expected = helpers.random_rows(edit rng, 3, 4).map(row => row.map(x => c(x)))
  deviation = each(0.0, 1e-10, 1.0)
  noisy = expected.map(row => row.map(z => z + deviation * rng.normal()))
  actual = Answer.complex(noisy.map(row => times(row, random_phase(edit rng))))
  found = compare(Answer.complex(expected), actual, [:phase, :conjugation])
  expect not found.transformation.conjugates
}

test "a subspace that's its own conjugate isn't conjugated, however skewed its basis" (
  seed: u32,
  count: Dimension,
) {
  var rng = random.new(seed)
  real = helpers.random_rows(edit rng, count + 1, 6).map(row => row.map(x => c(x)))
  var weights = random_rows(edit rng, count + 1, count + 1)
  skew = each(1.0, 1e-3, 1e-5)
  weights[0] = product([[c(skew), one]], weights[..2])[0]
  expected = Answer.complex_subspace(product(random_rows(edit rng, count + 1, count + 1), real))
  actual = Answer.complex_subspace(product(weights, real))
  found =
    compare(expected, actual, [:basis, :length, :conjugation], Options { tolerance: exactly(1e-4) })
  expect found.agrees() and not found.transformation.conjugates
}

test "an exact conjugate passes, even if rounding spoils every other way to reach it" {
  rows: Rows = [[c(1, 0.3), c(0.7, 1)], [c(1, 0.3), c(0.7 + 1e-11, 1)]]
  (expected, actual) = (Answer.complex_subspace(rows), Answer.complex_subspace(conjugated(rows)))
  expect compare(expected, actual, [:basis, :length, :conjugation]).agrees()
}

test "conjugation isn't used or suggested for a gain that's only rounding" {
  im = each(1e-15, 1e-12)
  expected = Answer.complex([[c(1, im)], [zero]])
  actual = Answer.complex([[c(1, -im)], [zero]])
  options = Options { tolerance: exactly(0.0) }
  expect compare(expected, actual, [:conjugation], options).agrees() == (im > 1e-13)
  expect compare(expected, actual, [:order], options).remedies.has([:conjugation]) == (im > 1e-13)
}

// Complex answers, their sizes, and those that are refused.

import symmetry { Answer, Freedom, ImaginaryParts, Options, Tolerance, compare }
import ./complex_helpers { Rows, c, i, one, zero }

test "the error and its limit count both parts" {
  expected = Answer.complex([[zero, zero], [c(0, 6), c(8)]])
  actual = Answer.complex([[c(0, 3), zero], [c(4, 6), c(8)]])
  found = compare(expected, actual, options: Options { tolerance: Tolerance { relative: 0.25 } })
  expect found.verdict == :differ and found.distances == [3.0, 4.0]
  expect found.error == 5.0 and found.error_limit == 2.5
}

test "a real answer on either side has zero imaginary parts" {
  real = Answer([[1.0, 2.0]], [3.0])
  im = each(0.0, 0.5)
  other = Answer.complex([[one, c(2, im)]], [3.0])
  expect compare(real, other).error == im and compare(other, real).error == im
}

test "an answer gives back the vectors that it was given" {
  rows: Rows = [[c(1, 2), c(3, -4)]]
  expect Answer.complex(rows).complex_vectors() == rows
  expect Answer([[1.0]]).complex_vectors() == [[one]]
}

test "tiny and huge complex answers are judged like any others" {
  unit = each(1e-300, 1.0, 1e300)
  expected = Answer.complex([[c(unit, unit)]])
  expect compare(expected, Answer.complex([[c(unit, unit * 1.000000001)]])).agrees()
  expect not compare(expected, Answer.complex([[c(unit, unit * 1.000001)]])).agrees()
}

test "a turn is refused if either answer was given as complex" {
  turning = each(Freedom.rotation, :reflection)
  (expected, actual) =
    (Answer.complex([[one, i], [one, -i]]), Answer.complex([[i, -one], [-one, i]]))
  expect compare(expected, actual, [turning]) fails :turn_of_complex_answer

  (real, widened) = (Answer([[1.0]]), Answer.complex([[one]]))
  expect compare(real, widened, [turning]) fails :turn_of_complex_answer
  expect compare(widened, real, [turning]) fails :turn_of_complex_answer
}

test "a turn isn't suggested for a complex answer" {
  expect compare(Answer([[1.0, 0.0]]), Answer.complex([[zero, one]])).remedies.is_empty()
}

test "a number that isn't finite is refused in either part" {
  x = each(F64.nan(), F64.infinity(), -F64.infinity())
  bad = Answer.complex([[one], [each(c(x, 1), c(1, x))]])
  good = Answer([[1.0], [1.0]])
  expect compare(good, bad) fails :vector_not_finite(:actual, 1)
  expect compare(bad, good) fails :vector_not_finite(:expected, 1)

  valued = Answer.with_complex_values([[one], [one]], [one, each(c(x, 1), c(1, x))])
  expect compare(Answer(good.vectors, [1.0, 1.0]), valued) fails :value_not_finite(:actual, 1)
}

test "a magnitude that overflows is refused" {
  z = c(F64.max_value(), F64.max_value())
  huge = each(Answer.complex([[z]]), Answer.with_complex_values([[one]], [z]))
  expect compare(huge, huge) fails :out_of_range
}

test "complex answers of different shapes are refused" {
  single = Answer.complex([[i]])
  expect compare(single, Answer([[0.0, 1.0]])) fails :different_dimensions(1, 2)
  expect compare(single, Answer.complex([[i], [i]])) fails :different_counts(1, 2)
  expect compare(Answer.complex([[i], [i, i]]), single) fails :uneven_vector(:expected, 1)
  expect compare(single, Answer.complex([[i]], [1.0])) fails :wrong_value_count(:expected)
  expect compare(single, single, [:basis]) fails :basis_without_values

  lacking = Answer { ..single, imaginary_parts: ImaginaryParts { vectors: [] } }
  expect compare(single, lacking) fails :uneven_parts(:actual)
  valued = Answer { ..single, imaginary_parts: ImaginaryParts { vectors: [[1.0]], values: [1.0] } }
  expect compare(single, valued) fails :uneven_parts(:actual)
  longer = Answer { ..single, imaginary_parts: ImaginaryParts { vectors: [[1.0, 1.0]] } }
  expect compare(single, longer) fails :uneven_vector(:actual, 0)
}

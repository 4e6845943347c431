// Tolerances, and the input that's refused.

import symmetry { Answer, Options, Tolerance, compare }

test "the error is the root of the summed squares, and passes up to the limit" {
  expected = Answer([[0.0, 0.0], [6.0, 8.0]])
  actual = Answer([[3.0, 0.0], [6.0, 4.0]])
  found = compare(expected, actual)
  expect found.verdict == :differ and found.error == 5.0 and found.distances == [3.0, 4.0]

  absolute = each(2.4, 2.5)
  options = Options { tolerance: Tolerance { relative: 0.25, absolute } }
  expect compare(expected, actual, options: options).agrees() == (absolute == 2.5)
}

test "tiny and huge answers are judged like any others" {
  unit = each(1e-300, 1.0, 1e300)
  expect compare(Answer([[unit, unit]]), Answer([[unit, unit * 1.000000001]])).agrees()
  expect not compare(Answer([[unit, unit]]), Answer([[unit, unit * 1.000001]])).agrees()
}

test "values have to agree too, and may have their own tolerance" {
  expected = Answer([[1.0]], [2.0])
  actual = Answer([[1.0]], [2.5])
  found = compare(expected, actual)
  expect found.verdict == :differ and found.error == 0.0 and found.value_error == 0.5

  options = Options { value_tolerance: Tolerance { relative: 0.25 } }
  expect compare(expected, actual, options: options).agrees()
  expect not compare(expected, Answer([[1.1]], [2.0]), options: options).agrees()
}

test "answers of different shapes are refused" {
  one = Answer([[1.0, 2.0]])
  expect compare(one, Answer([])) fails :different_counts(1, 0)
  expect compare(one, Answer([[1.0]])) fails :different_dimensions(2, 1)
  expect compare(Answer([[1.0], [1.0, 2.0]]), one) fails :uneven_vector(:expected, 1)
  expect compare(one, Answer(one.vectors, [1.0])) fails :wrong_value_count(:expected)
  expect compare(Answer([[1.0]], [1.0]), Answer([[1.0]], [1.0, 2.0])) fails :wrong_value_count(
    :actual
  )
}

test "numbers that aren't finite are refused" {
  bad = each(F64.nan(), F64.infinity(), -F64.infinity())
  good = Answer([[1.0]], [1.0])
  expect compare(good, Answer([[bad]], [1.0])) fails :vector_not_finite(:actual, 0)
  expect compare(Answer([[1.0]], [bad]), good) fails :value_not_finite(:expected, 0)
}

test "a tolerance that's negative or not finite is refused" {
  bad = each(F64.nan(), F64.infinity(), -1.0)
  tolerance = each(Tolerance { relative: bad }, Tolerance { absolute: bad })
  options = each(Options { tolerance }, Options { value_tolerance: tolerance })
  expect compare(Answer([]), Answer([]), options: options) fails :bad_tolerance
}

test "a size or an error that overflows is refused" {
  huge = F64.max_value()
  expect compare(Answer([[huge]]), Answer([[-huge]])) fails :out_of_range
  expect compare(Answer([[huge, huge]]), Answer([[huge, 0.0]])) fails :out_of_range
}

test "a refusal says which vector is at fault" {
  message = ("{compare(Answer([[1.0], [2.0]]), Answer([[1.0], [F64.nan()]]))}") catch e { "{e}" }
  expect message == "actual vector 1 holds a NaN or an infinity"
}

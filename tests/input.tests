// Tolerances, and the input that's refused.

import random { Rng }
import symmetry { Answer, Freedom, Options, Tolerance, compare }
import ./cases { exactly }
import ./complex_helpers { c }
import ./disguises { Dimension }
import ./extremes { rows_of_sizes, wide_sizes }
import ./freedom_sets { FreedomBits, real_freedoms, subset }

test "the error is the root of the summed squares, and passes up to the limit" {
  expected = Answer([[0.0, 0.0], [6.0, 8.0]])
  actual = Answer([[3.0, 0.0], [6.0, 4.0]])
  found = compare(expected, actual)
  expect found.verdict == :differ and found.error == 5.0 and found.distances == [3.0, 4.0]

  absolute = each(2.4, 2.5)
  options = Options { tolerance: Tolerance { relative: 0.25, absolute } }
  expect compare(expected, actual, options: options).agrees() == (absolute == 2.5)
}

test "tiny and huge answers are judged like any others" {
  unit = each(1e-300, 1.0, 1e300)
  expect compare(Answer([[unit, unit]]), Answer([[unit, unit * 1.000000001]])).agrees()
  expect not compare(Answer([[unit, unit]]), Answer([[unit, unit * 1.000001]])).agrees()
}

test "values have to agree too, and may have their own tolerance" {
  expected = Answer([[1.0]], [2.0])
  actual = Answer([[1.0]], [2.5])
  found = compare(expected, actual)
  expect found.verdict == :differ and found.error == 0.0 and found.value_error == 0.5

  options = Options { value_tolerance: Tolerance { relative: 0.25 } }
  expect compare(expected, actual, options: options).agrees()
  expect not compare(expected, Answer([[1.1]], [2.0]), options: options).agrees()
}

test "answers of different shapes are refused" {
  one = Answer([[1.0, 2.0]])
  expect compare(one, Answer([])) fails :different_counts(1, 0)
  expect compare(one, Answer([[1.0]])) fails :different_dimensions(2, 1)
  expect compare(Answer([[1.0], [1.0, 2.0]]), one) fails :uneven_vector(:expected, 1)
  expect compare(one, Answer(one.vectors, [1.0])) fails :wrong_value_count(:expected)
  expect compare(Answer([[1.0]], [1.0]), Answer([[1.0]], [1.0, 2.0])) fails :wrong_value_count(
    :actual
  )
}

test "numbers that aren't finite are refused" {
  bad = each(F64.nan(), F64.infinity(), -F64.infinity())
  good = Answer([[1.0]], [1.0])
  expect compare(good, Answer([[bad]], [1.0])) fails :vector_not_finite(:actual, 0)
  expect compare(Answer([[1.0]], [bad]), good) fails :value_not_finite(:expected, 0)
}

test "a tolerance that's negative or not finite is refused" {
  bad = each(F64.nan(), F64.infinity(), -1.0)
  tolerance = each(Tolerance { relative: bad }, Tolerance { absolute: bad })
  options = each(
    Options { tolerance },
    Options { value_tolerance: tolerance },
    Options { tie_tolerance: tolerance },
  )
  expect compare(Answer([]), Answer([]), options: options) fails :bad_tolerance
}

test "a size or an error that overflows is refused" {
  huge = F64.max_value()
  expect compare(Answer([[huge]]), Answer([[-huge]])) fails :out_of_range
  expect compare(Answer([[huge, huge]]), Answer([[huge, 0.0]])) fails :out_of_range
}

// Each vector has one of two sizes, which may be zero or far apart.
fn wide_ranging_answer(edit rng: Rng, count: Size, dimension: Size) -> Answer {
  sizes = rng.sample(wide_sizes, 2)
  vectors = rows_of_sizes(edit rng, count, dimension, sizes)
  Answer(vectors, List.filled_by(count, _ => F64(rng.between(-1, 1)) * sizes[rng.below(2)]))
}

// The claim on `compare` lets it fail with :out_of_range, so this checks that it seldom needs to.
test "numbers from 1e-50 to 1e50 are never out of range" (
  seed: u32,
  count: Dimension,
  dimension: Dimension,
  bits: FreedomBits,
) {
  var rng = random.new(seed)
  expected = wide_ranging_answer(edit rng, count, dimension)
  actual = wide_ranging_answer(edit rng, count, dimension)
  tolerance = [Tolerance {}, exactly(0.0), exactly(1.0), Tolerance { relative: 1.0 }][rng.below(4)]
  options = Options { tolerance, search_effort: 1, finds_remedies: rng.chance(0.1) }
  expect compare(expected, actual, subset(real_freedoms, bits), options) succeeds
}

fn refusal(
  expected: Answer,
  actual: Answer,
  allowed: [Freedom] = [],
  options: Options = Options {},
) -> Text {
  ("{compare(expected, actual, allowed, options)}") catch e { "{e}" }
}

test "a refusal says which vector is at fault" {
  expect refusal(Answer([[1.0], [2.0]]), Answer([[1.0], [F64.nan()]]))
    == "actual vector 1 holds a NaN or an infinity"
}

test "each refusal gives its reason" {
  one = Answer([[1.0, 2.0]])
  expect refusal(one, Answer([])) == "expected 1 vectors, but got 0"
  expect refusal(one, Answer([[1.0]])) == "expected vectors of dimension 2, but got 1"
  expect refusal(Answer(one.vectors, [1.0]), one)
    == "the actual answer needs one value for each vector"
  expect refusal(one, one, [:basis])
    == "a free basis needs values to find ties by, or Answer.subspace"
  expect refusal(one, one, [], Options { tolerance: Tolerance { relative: -1.0 } })
    == "a tolerance has to be finite, and can't be negative"
  expect refusal(one, Answer.complex([[c(1), c(2)]]), [:rotation])
    == "a complex answer can't be rotated or reflected"
  expect refusal(one, one, [:length, :sign, :translation])
    == "translation can't be allowed together with length"
}

test "the line reports the vectors and the values if both differ" {
  expected = Answer([[3.0, 4.0], [0.0, 0.0]], [1.0, 10.0])
  actual = Answer([[3.0, 4.0], [0.0, 2.0]], [1.0, 7.0])
  expect "{compare(expected, actual)}"
    == "differ: error 2 (limit 5e-8), worst at expected vector 1; values differ by 3 (limit 1e-7)"
}

test "a loose tolerance loosens the values' too, unless they have their own" {
  expected = Answer([[0.0, 0.0], [6.0, 0.0], [0.0, 3.0]], [26.0, 6.0, 8.0])
  actual = Answer(expected.vectors, [26.0, 7.0, 7.0])
  loose = Options { tolerance: Tolerance { relative: 0.05 } }
  expect compare(expected, actual, [:order], loose).agrees()

  strict_values = Options { ..loose, value_tolerance: Tolerance { relative: 1e-8 } }
  expect "{compare(expected, actual, [:order], strict_values)}"
    == "differ: error 0 (limit 0.335); values differ by 1 (limit 2.6e-7)"
}

// Signs, scales and lengths.

import random
import symmetry { Answer, Freedom, Verdict, compare }
import ./helpers { distance, is_about, is_close, random_rows, times }

const corner = Answer([[1.0, 0.0], [0.0, 2.0]])

test "opposite signs pass only if signs are free" {
  actual = Answer([[1.0, 0.0], [0.0, -2.0]])
  found = compare(corner, actual, [:sign])
  expect found.agrees() and found.error == 0.0
  expect found.transformation.adjustments.map(step => step.factor()) == [1.0, -1.0]
  expect not compare(corner, actual, [:scale, :length]).agrees()
}

test "a scale is one factor, and a length is one for each vector" {
  expect compare(corner, Answer([[4.0, 0.0], [0.0, 8.0]]), [:scale]).transformation.scale == 0.25

  uneven = Answer([[4.0, 0.0], [0.0, 1.0]])
  expect not compare(corner, uneven, [:scale]).agrees()
  found = compare(corner, uneven, [:length])
  expect found.agrees() and found.transformation.scale == 1.0
  expect is_close(found.transformation.adjustments[0].stretch, 0.25)
  expect is_close(found.transformation.adjustments[1].stretch, 2.0)
}

test "a factor is never negative" {
  found = compare(Answer([[3.0, 4.0]]), Answer([[-3.0, -4.0]]), [each(Freedom.scale, :length)])
  expect not found.agrees() and is_close(found.error, 5.0)
}

test "a vector doesn't pass for a zero, nor a zero for a vector" {
  freedom = each(Freedom.scale, :length)
  expect compare(Answer([[0.0, 0.0]]), Answer([[3.0, 4.0]]), [freedom]).error == 5.0
  expect compare(Answer([[3.0, 4.0]]), Answer([[0.0, 0.0]]), [freedom]).error == 5.0
}

test "the partner of a zero is stretched as the whole answer is" {
  (stray, verdict) = each((1e-10, Verdict.differ), (1e-12, Verdict.agree))
  found = compare(Answer([[1.0, 0.0], [0.0, 0.0]]), Answer([[0.001, 0.0], [stray, 0.0]]), [:length])
  expect found.verdict == verdict and is_about(found.error, 1000.0 * stray)
  expect found.transformation.adjustments.all(step => is_about(step.stretch, 1000.0))
}

test "no nearby scale does better" (seed: u32) {
  var rng = random.new(seed)
  expected = random_rows(edit rng, 4, 3)
  actual = random_rows(edit rng, 4, 3)
  found = compare(Answer(expected), Answer(actual), [:sign, :scale])
  aligned = found.transformation.apply(actual)
  expect is_close(distance(expected, aligned), found.error)
  for nudge in [0.999, 1.001] {
    expect distance(expected, aligned.map(row => times(row, nudge))) > found.error
  }
}

test "factors may be extreme, but have to fit in a float" {
  expect compare(Answer([[1e150, 2e150]]), Answer([[1e-150, 2e-150]]), [:scale]).agrees()
  expect compare(corner, Answer([[1e100, 0.0], [0.0, 1e-100]]), [:length]).agrees()

  freedom = each(Freedom.scale, :length)
  expect compare(Answer([[1e200]]), Answer([[1e-200]]), [freedom]) fails :out_of_range
  expect compare(Answer([[1e-200]]), Answer([[1e200]]), [freedom]) fails :out_of_range
}

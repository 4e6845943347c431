// With `:translation`, expected points that coincide but for rounding are one point.

import symmetry { Answer, Freedom, Options, compare }
import ./cases { exactly }
import ./helpers { distance, is_about }

const atom = Answer([[0.1, 0.2]])
const blurred = Answer([[0.3, 1.0], [0.30000000000000004, 1.0], [0.3, 1.0]])
const triangle = Answer([[0.0, 0.0], [6.0, 0.0], [0.0, 3.0]])

fn three_of(point: List<F64>) -> Answer { Answer(List.filled(3, point)) }

test "a single moved point agrees, at a limit that covers the rounding of both" {
  (there, limit) = each((Answer([[0.7, -3.0]]), 3.30e-14), (Answer([[100.7, -300.0]]), 3.17e-12))
  found = compare(atom, there, [:translation])
  expect found.agrees() and is_about(found.error_limit, limit)
}

test "a single moved point is told of translation, and keeps its limit without it" {
  found = compare(atom, Answer([[0.7, -3.0]]))
  expect found.verdict == :differ and is_about(found.error_limit, 2.24e-9)
  expect found.remedies.has([:translation])
}

test "copies of one point agree with copies of another, but not if one of them strays" {
  expected = three_of([0.1, 0.2])
  var actual = three_of([0.7, -3.0])
  expect compare(expected, actual, [:order, :scale, :rotation, :translation]).agrees()

  actual.vectors[1][0] = 0.700000001
  found = compare(expected, actual, [:translation])
  expect found.verdict == :differ and is_about(found.error, 8.16e-10)
  expect is_about(found.error_limit, 5.72e-14)
}

test "a triangle isn't shrunk to fit rounding" {
  options = each(Options {}, Options { tolerance: exactly(1e-9) })
  found = compare(blurred, triangle, [:scale, :translation], options)
  expect found.verdict == :differ and is_about(found.error, 5.48)
  expect found.transformation.scale == 1.0
}

test "a triangle is only moved onto one point, and is neither scaled nor turned" {
  found = compare(blurred, triangle, [:scale, :rotation, :reflection, :translation])
  expect found.verdict == :differ and is_about(found.error, 5.48)

  steps = found.transformation
  expect steps.scale == 1.0 and steps.turn.matrix(2) == [[1.0, 0.0], [0.0, 1.0]]
  expect distance([steps.shift], [[-1.7, 0.0]]) < 1e-14
}

test "points that coincide agree with those that do but for rounding" {
  expect compare(blurred, three_of([0.7, -3.0]), [:scale, :translation]).agrees()
}

test "a shape is one point up to 1e-15 of its size about the origin, and no further" {
  // Its size about its centroid is `steps` times 1.1e-16 of that.
  steps = each(8, 10)
  pair = Answer([[1.0], [1.0 + F64(steps) * F64.epsilon()]])
  expect compare(pair, Answer([[0.0], [1.0]]), [:scale, :translation]).agrees() == (steps == 10)
}

test "the limit for one point doesn't overflow" {
  far = Answer([[1e308, 0.0], [1e308, 0.0]])
  found = compare(far, Answer([[1e308, 0.0], [1e308, 1e300]]), [:translation])
  expect found.verdict == :differ and is_about(found.error_limit, 2.83e294)
}

test "a small shape isn't one point" {
  small = Answer([[0.3, 1.0], [0.300006, 1.0], [0.3, 1.000003]])
  found = compare(small, triangle, [:scale, :translation])
  expect found.agrees() and is_about(found.transformation.scale, 1e-6)
}

test "rounding around the origin is a small shape too" {
  tiny = Answer([[0.0, 0.0], [1e-17, 0.0], [0.0, 1e-17]])
  found = compare(tiny, Answer([[0.0, 0.0], [6.0, 0.0], [0.0, 6.0]]), [:scale, :translation])
  expect found.agrees() and is_about(found.transformation.scale, 1.67e-18)
}

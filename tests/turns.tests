// Rotations and reflections of vectors whose pairing is known.

import random
import symmetry { Answer, Freedom, compare }
import ./helpers { determinant, distance, is_close, mirrored, random_rows, rotated, times }

const hand = Answer([[1.0, 0.0, 0.0], [0.0, 2.0, 0.0], [0.0, 0.0, 3.0]])
const other_hand = Answer([[1.0, 0.0, 0.0], [0.0, 2.0, 0.0], [0.0, 0.0, -3.0]])

test "a quarter turn is found, and only if rotation is allowed" {
  expected = Answer([[0.0, 1.0], [-2.0, 0.0]])
  actual = Answer([[1.0, 0.0], [0.0, 2.0]])
  found = compare(expected, actual, [:rotation])
  expect found.agrees()
  expect distance(found.transformation.turn.matrix(2), [[0.0, -1.0], [1.0, 0.0]]) < 1e-14
  expect not compare(expected, actual, [:reflection]).agrees()
}

test "a mirror image doesn't pass by rotation, which gives up the shortest arm" {
  found = compare(hand, other_hand, [:rotation])
  expect found.verdict == :differ and is_close(found.error, 2.0)
  expect is_close(determinant(found.transformation.turn.matrix(3)), 1.0)
}

test "a mirror image passes by reflection, with or without rotation" {
  found = compare(hand, other_hand, [:reflection, each(Freedom.reflection, :rotation)])
  expect found.agrees() and found.transformation.turn.reflects()
}

test "in three dimensions, free signs and a rotation reach a mirror image without reflecting" {
  expected = Answer(hand.vectors + [[1.0, 1.0, 1.0]])
  image = Answer(other_hand.vectors + [[1.0, 1.0, -1.0]])
  caught = compare(expected, image, [:rotation])
  expect caught.verdict == :differ
  expect caught.remedies.has([:sign]) and caught.remedies.has([:reflection])

  found = compare(expected, image, [:sign, :rotation])
  steps = found.transformation
  expect found.agrees() and steps.adjustments.all(step => step.is_negated)
  expect not steps.turn.reflects()
  expect distance(steps.turn.matrix(3), [[-1.0, 0.0, 0.0], [0.0, -1.0, 0.0], [0.0, 0.0, 1.0]])
    < 1e-14
}

test "a turn can be undone, or followed by another" {
  actual = Answer([[1.0, 0.0], [0.0, 2.0]])
  quarter = compare(Answer([[0.0, 1.0], [-2.0, 0.0]]), actual, [:rotation]).transformation.turn
  flip = compare(Answer([[1.0, 0.0], [0.0, -2.0]]), actual, [:reflection]).transformation.turn
  expect distance([quarter.inverse().apply([0.0, 1.0])], [[1.0, 0.0]]) < 1e-14
  expect quarter.then(flip).reflects()
  expect distance([quarter.then(flip).apply([1.0, 0.0])], [[0.0, -1.0]]) < 1e-14
  expect distance([flip.then(quarter).apply([1.0, 0.0])], [[0.0, 1.0]]) < 1e-14
}

test "a flat shape can be turned over without reflection" {
  flat = Answer([[1.0, 0.0, 0.0], [0.0, 2.0, 0.0], [1.0, 1.0, 0.0]])
  found = compare(flat, Answer([[1.0, 0.0, 0.0], [0.0, -2.0, 0.0], [1.0, -1.0, 0.0]]), [:rotation])
  expect found.agrees() and is_close(determinant(found.transformation.turn.matrix(3)), 1.0)
}

test "a rotation and a scale are fitted together" (seed: u32) {
  var rng = random.new(seed)
  actual = rotated(edit rng, hand.vectors).map(row => times(row, 8.0))
  found = compare(hand, Answer(actual), [:rotation, :scale])
  expect found.agrees() and is_close(found.transformation.scale, 0.125)
}

test "a few long vectors are turned without a matrix of their dimension" {
  var rng = random.new(1)
  expected = random_rows(edit rng, 3, 20_000)
  expect compare(Answer(expected), Answer(mirrored(edit rng, expected)), [:rotation]).agrees()
}

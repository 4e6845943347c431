// Pairing the vectors.

import random
import symmetry { Answer, compare }
import ./helpers { distance, is_close, random_rows, signed_permutations }

test "shuffled vectors pass only if the order is free" {
  expected = Answer([[1.0], [2.0], [3.0]])
  actual = Answer([[2.0], [3.0], [1.0]])
  found = compare(expected, actual, [:order])
  expect found.agrees() and found.transformation.pairing.sources == [2, 0, 1]
  expect not compare(expected, actual, [:sign]).agrees()
}

test "one vector can't stand in for two" {
  expect compare(Answer([[1.0], [1.0], [5.0]]), Answer([[1.0], [5.0], [5.0]]), [:order]).error
    == 4.0
}

test "the error is the least over every order and sign" (seed: u32) {
  var rng = random.new(seed)
  expected = random_rows(edit rng, 4, 2)
  actual = random_rows(edit rng, 4, 2)
  errors =
    signed_permutations(actual).map(rows => distance(expected, rows)).sorted_by(error => error)
  expect is_close(compare(Answer(expected), Answer(actual), [:order, :sign]).error, errors[0])
}

test "a vector moves with its value" {
  expected = Answer([[1.0, 0.0], [0.0, 1.0]], [1.0, 2.0])
  expect compare(expected, Answer([[0.0, 1.0], [1.0, 0.0]], [2.0, 1.0]), [:order]).agrees()

  mislabeled = compare(expected, Answer([[0.0, 1.0], [1.0, 0.0]], [1.0, 2.0]), [:order])
  expect mislabeled.error == 2.0 and mislabeled.value_error == 0.0
}

test "among values that are within the tolerance, the vectors decide" {
  values = [1.0, 1.0 + 1e-10]
  expect compare(Answer([[1.0], [2.0]], values), Answer([[2.0], [1.0]], values), [:order]).agrees()
}

test "values that can't agree are paired as closely as they can be" {
  found = compare(Answer([[1.0], [2.0]], [1.0, 9.0]), Answer([[2.0], [1.0]], [9.5, 1.0]), [:order])
  expect found.verdict == :differ and found.error == 0.0 and found.value_error == 0.5
}

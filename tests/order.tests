// Pairing the vectors.

import random
import symmetry { Answer, Options, compare }
import ./cases { exactly, quiet }
import ./disguises { with_noise }
import ./helpers { Rows, distance, is_close, random_rows, signed_permutations }

test "shuffled vectors pass only if the order is free" {
  expected = Answer([[1.0], [2.0], [3.0]])
  actual = Answer([[2.0], [3.0], [1.0]])
  found = compare(expected, actual, [:order])
  expect found.agrees() and found.transformation.pairing.sources == [2, 0, 1]
  expect not compare(expected, actual, [:sign]).agrees()
}

test "one vector can't stand in for two" {
  expect compare(Answer([[1.0], [1.0], [5.0]]), Answer([[1.0], [5.0], [5.0]]), [:order]).error
    == 4.0
}

test "the error is the least over every order and sign" (seed: u32) {
  var rng = random.new(seed)
  expected = random_rows(edit rng, 4, 2)
  actual = random_rows(edit rng, 4, 2)
  errors =
    signed_permutations(actual).map(rows => distance(expected, rows)).sorted_by(error => error)
  expect is_close(compare(Answer(expected), Answer(actual), [:order, :sign]).error, errors[0])
}

test "a vector moves with its value" {
  expected = Answer([[1.0, 0.0], [0.0, 1.0]], [1.0, 2.0])
  expect compare(expected, Answer([[0.0, 1.0], [1.0, 0.0]], [2.0, 1.0]), [:order]).agrees()

  mislabeled = compare(expected, Answer([[0.0, 1.0], [1.0, 0.0]], [1.0, 2.0]), [:order])
  expect mislabeled.error == 2.0 and mislabeled.value_error == 0.0
}

test "among values that are within the tolerance, the vectors decide" {
  values = [1.0, 1.0 + 1e-10]
  expect compare(Answer([[1.0], [2.0]], values), Answer([[2.0], [1.0]], values), [:order]).agrees()
}

test "values that can't agree are paired as closely as they can be" {
  found = compare(Answer([[1.0], [2.0]], [1.0, 9.0]), Answer([[2.0], [1.0]], [9.5, 1.0]), [:order])
  expect found.verdict == :differ and found.error == 0.0 and found.value_error == 0.5
}

// On a line, the best pairing is the sorted one.
test "however noisy repeats are paired, the verdict is that of the best pairing" (seed: u32) {
  set_time_limit(120s)
  var rng = random.new(seed)
  clean = Answer(List.filled_by(300, at => [F64(at % 2)]))
  (expected, actual) = (with_noise(edit rng, clean, 1e-9), with_noise(edit rng, clean, 1e-9))
  least =
    distance(expected.vectors.sorted_by(row => row[0]), actual.vectors.sorted_by(row => row[0]))
  margin = [0.5, 0.999, 1.001, 1.5, 100.0][rng.below(5)]
  options = Options { tolerance: exactly(margin * least), finds_remedies: false }
  verdict = compare(expected, actual, [:order], options).verdict
  expect verdict == if margin > 1.0 { :agree } else { :differ }
}

test "close vectors keep their own partners among noisy repeats, at any tolerance" {
  var rng = random.new(1)
  close: Rows = List.filled_by(100, at => [2.0 + 1e-9 * F64(at)])
  expected = Answer(List.filled_by(400, at => [F64(at % 2)]) + close)
  actual = Answer(with_noise(edit rng, expected, 1e-12).vectors.reversed())
  options = Options { tolerance: exactly(each(1e-7, 1.0)) }
  noisy = with_noise(edit rng, expected, 1e-12)
  sources = compare(noisy, actual, [:order], options).transformation.pairing.sources
  for at in 400..500 { expect sources[at] == 499 - at }
}

test "a large answer that's been moved and rescaled still gets the least error" (seed: u32) {
  set_time_limit(120s)
  var rng = random.new(seed)
  (factor, shift) = (rng.normal().exp(), 10.0 * rng.normal())
  expected = random_rows(edit rng, 120, 1)
  actual: Rows = random_rows(edit rng, 120, 1).map(row => [factor * row[0] + shift])
  least = distance(expected.sorted_by(row => row[0]), actual.sorted_by(row => row[0]))
  expect is_close(compare(Answer(expected), Answer(actual), [:order], quiet).error, least)

  // With free signs, the best pairing is the sorted one of the magnitudes.
  (wanted, given) = (sorted_magnitudes(expected), sorted_magnitudes(actual))
  found = compare(Answer(expected), Answer(actual), [:order, :sign], quiet)
  expect is_close(found.error, distance(wanted, given))
}

fn sorted_magnitudes(rows: Rows) -> Rows {
  rows.map(row => row.map(x => x.abs())).sorted_by(row => row[0])
}

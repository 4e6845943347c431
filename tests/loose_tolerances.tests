// Loosening the tolerance doesn't change how a copy is aligned.

import random
import symmetry { Answer, Comparison, Freedom, Options, Tolerance, compare }
import ./disguises { disguised }
import ./helpers { random_rows, times }

fn compare_at(relative: F64, expected: Answer, actual: Answer, allowed: [Freedom]) -> Comparison {
  options = Options { tolerance: Tolerance { relative }, finds_remedies: false }
  compare(expected, actual, allowed, options)
}

fn disk(count: Size) -> Answer {
  Answer(List.filled_by(count, i => times([F64(i * i).cos(), F64(i * i).sin()], F64(i).sqrt())))
}

fn turned_and_shuffled(shape: Answer) -> Answer {
  count = shape.vectors.size
  Answer(List.filled_by(count, i => {
    point = shape.vectors[(7 * i + 3) % count]
    [0.6 * point[0] - 0.8 * point[1], 0.8 * point[0] + 0.6 * point[1]]
  }))
}

test "each of 1,000 turned points is paired with its own copy at a loose tolerance" {
  set_time_limit(120s)
  expected = disk(1000)
  var actual = turned_and_shuffled(expected)
  (noise, error, within) = each((0.0, 0.0, 1e-9), (1e-4, 0.00318, 1e-5))
  for i in 0..1000 {
    for j in 0..2 {
      actual.vectors[i][j] += noise * F64((2 * i + j).pow(2)).sin()
    }
  }

  found = compare_at(each(1e-4, 0.03, 0.05, 0.1), expected, actual, [:order, :rotation])
  expect found.agrees() and (found.error - error).abs() < within
  for at, source in found.transformation.pairing.sources { expect (7 * source + 3) % 1000 == at }
}

test "2,000 rotated, shuffled and moved points have no error at a loose tolerance" {
  set_time_limit(120s)
  var rng = random.new(1)
  expected = Answer(random_rows(edit rng, 2000, 3))
  jumbled = disguised(edit rng, expected, [:order, :rotation])
  actual = Answer(jumbled.vectors.map(row => [row[0] + 100.0, row[1] - 200.0, row[2] + 300.0]))
  found = compare_at(each(0.1, 0.2), expected, actual, [:order, :rotation, :translation])
  expect found.agrees() and found.error < 1e-9
}

test "stretched points have no error even if some, or all, are shorter than the limit" {
  set_time_limit(120s)
  expected = disk(300)
  var actual = turned_and_shuffled(expected)
  for i in 0..300 { actual.vectors[i] = times(actual.vectors[i], F64(1 + i % 3)) }
  found = compare_at(each(0.01, 0.1), expected, actual, [:order, :rotation, :length])
  expect found.agrees() and found.error < 1e-9
}

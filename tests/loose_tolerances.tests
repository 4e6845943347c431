// Loosening the tolerance doesn't change how a copy is aligned.

import random { Rng }
import symmetry { Answer, Comparison, Freedom, Options, Tolerance, compare }
import ./complex_helpers { one, phase_at }
import ./disguises { Dimension, disguised, with_noise }
import ./freedom_sets { FreedomBits, random_subset, real_freedoms, real_without_basis, subset }
import ./helpers { Rows, distance, mirrored, random_rows, size_of, times }

fn compare_at(relative: F64, expected: Answer, actual: Answer, allowed: [Freedom]) -> Comparison {
  options = Options { tolerance: Tolerance { relative }, finds_remedies: false }
  compare(expected, actual, allowed, options)
}

fn disk(count: Size) -> Answer {
  Answer(List.filled_by(count, i => times([F64(i * i).cos(), F64(i * i).sin()], F64(i).sqrt())))
}

fn turned_and_shuffled(shape: Answer) -> Answer {
  count = shape.vectors.size
  Answer(List.filled_by(count, i => {
    point = shape.vectors[(7 * i + 3) % count]
    [0.6 * point[0] - 0.8 * point[1], 0.8 * point[0] + 0.6 * point[1]]
  }))
}

test "each of 1,000 turned points is paired with its own copy at a loose tolerance" {
  set_time_limit(120s)
  expected = disk(1000)
  var actual = turned_and_shuffled(expected)
  (noise, error, within) = each((0.0, 0.0, 1e-9), (1e-4, 0.00318, 1e-5))
  for i in 0..1000 {
    for j in 0..2 {
      actual.vectors[i][j] += noise * F64((2 * i + j).pow(2)).sin()
    }
  }

  found = compare_at(each(1e-4, 0.03, 0.05, 0.1), expected, actual, [:order, :rotation])
  expect found.agrees() and (found.error - error).abs() < within
  for at, source in found.transformation.pairing.sources { expect (7 * source + 3) % 1000 == at }
}

test "2,000 rotated, shuffled and moved points have no error at a loose tolerance" {
  set_time_limit(120s)
  var rng = random.new(1)
  expected = Answer(random_rows(edit rng, 2000, 3))
  jumbled = disguised(edit rng, expected, [:order, :rotation])
  actual = Answer(jumbled.vectors.map(row => [row[0] + 100.0, row[1] - 200.0, row[2] + 300.0]))
  found = compare_at(each(0.1, 0.2), expected, actual, [:order, :rotation, :translation])
  expect found.agrees() and found.error < 1e-9
}

test "stretched points have no error even if some, or all, are shorter than the limit" {
  set_time_limit(120s)
  expected = disk(300)
  var actual = turned_and_shuffled(expected)
  for i in 0..300 { actual.vectors[i] = times(actual.vectors[i], F64(1 + i % 3)) }
  found = compare_at(each(0.01, 0.1), expected, actual, [:order, :rotation, :length])
  expect found.agrees() and found.error < 1e-9
}

test "each of 300 conjugated vectors is paired with its own copy at a loose tolerance" {
  set_time_limit(120s)
  rows: complex_helpers.Rows = List.filled_by(300, k => [one, phase_at(F64(k * k)) * F64(k).sqrt()])
  copies = List.filled_by(300, k => rows[(7 * k + 3) % 300].map(z => z.conj() * phase_at(F64(k))))
  (expected, actual) = (Answer.complex(rows), Answer.complex(copies))
  found = compare_at(each(1e-8, 0.1, 0.5), expected, actual, [:order, :phase, :conjugation])
  expect found.agrees() and found.error < 1e-9 and found.transformation.conjugates
  for at, source in found.transformation.pairing.sources { expect (7 * source + 3) % 300 == at }
}

type Cloud = scattered | mirror_symmetric | of_all_lengths | half_rounding

// It has enough points that a wrong turn leaves each near some other, and is costly to refine.
fn drawn_cloud(edit rng: Rng, kind: Cloud, dimension: Size) -> Rows {
  (half, others) = (random_rows(edit rng, 40, dimension), random_rows(edit rng, 40, dimension))
  half + match kind {
    :scattered => others
    :mirror_symmetric => mirrored(edit rng, half)
    :of_all_lengths => others.map(row => times(row, F64(10).pow(-6.0 * rng.float())))
    :half_rounding => others.map(row => times(row, 1e-7))
  }
}

test "a copy that agrees is aligned as well at any looser tolerance, with any freedoms" (
  seed: u32,
  kind: Cloud,
  dimension: Dimension,
  bits: FreedomBits,
) {
  set_time_limit(120s)
  var rng = random.new(seed)
  allowed = subset(real_freedoms, bits)
  vectors = drawn_cloud(edit rng, kind, dimension)
  has_values = allowed.has(:basis) or rng.chance(0.3)
  expected = Answer(vectors, List.filled_by(if has_values { 80 } else { 0 }, at => F64(at / 2)))
  noisy = with_noise(edit rng, expected, [0.0, 1e-10][rng.below(2)])
  actual = disguised(edit rng, noisy, allowed)

  // A low effort makes these few points as hard as thousands are by default.
  options = Options { search_effort: 10, finds_remedies: false }
  tight = compare(expected, actual, allowed, options)
  if not tight.agrees() { return }

  tolerance = Tolerance { relative: [1e-5, 1e-3, 0.01, 0.03, 0.1, 0.3, 3.0][rng.below(7)] }
  loose = compare(expected, actual, allowed, Options { ..options, tolerance })
  noise = distance(vectors, noisy.vectors)
  expect loose.agrees() and loose.error <= max(tight.error, noise) + 1e-11 * size_of(vectors)
}

test "a loose tolerance leaves no more error than the noise, even if that fails by default" (
  seed: u32,
  kind: Cloud,
  dimension: Dimension,
) {
  set_time_limit(120s)
  var rng = random.new(seed)
  allowed = random_subset(edit rng, real_without_basis) + [:rotation]
  expected = Answer(drawn_cloud(edit rng, kind, dimension))
  noisy = with_noise(edit rng, expected, 1e-7)
  actual = disguised(edit rng, noisy, allowed)
  options = Options { search_effort: 10, finds_remedies: false }

  // Vectors that are barely longer than their noise can defeat the search at any tolerance.
  if allowed.has(:length) and kind is :of_all_lengths {
    tight = Options { ..options, tolerance: Tolerance { relative: 1e-6 } }
    if not compare(expected, actual, allowed, tight).agrees() { return }
  }

  tolerance = Tolerance { relative: [1e-3, 0.01, 0.03, 0.1, 0.3, 3.0][rng.below(6)] }
  found = compare(expected, actual, allowed, Options { ..options, tolerance })

  // With free lengths, the partner of a faint vector isn't stretched back.
  leeway = if allowed.has(:length) { 1e-2 } else { 1e-11 }
  expect found.agrees() and found.error <= distance(expected.vectors, noisy.vectors) + leeway
}

// Answers whose vectors have very different lengths.

import random { Rng }
import symmetry { Answer, Freedom, Options, Tolerance, compare }
import ./cases { exactly }
import ./disguises { Count, Dimension, disguised, random_answer, with_noise }
import ./freedom_sets { FreedomBits, real_freedoms, subset }
import ./helpers { Rows, extents, product, random_rows, size_of, times }

// Each row's length is 1 divided by one of the given powers of ten.
fn uneven_rows(edit rng: Rng, count: Size, dimension: Size, powers: [Int]) -> Rows {
  vectors = random_rows(edit rng, count, dimension)
  vectors.map(row => times(row, F64(10).powi(-powers[rng.below(powers.size)]) / size_of([row])))
}

test "a short vector's noise doesn't hide the turn that aligns the long one" {
  expected = Answer([[1.0, 0.0, 0.0], [1e-7, 3e-7, 0.0]])

  // A half turn about the long vector, with the short one negated and 1e-10 of noise in it.
  actual = Answer([[1.0, 0.0, 0.0], [-1.001e-7, 3e-7, 0.0]])
  expect compare(expected, actual, [:sign, :rotation]).agrees()
  expect compare(expected, actual, [:sign, :rotation, :length]).verdict == :agree
}

test "answers with slight noise agree, however their vectors' lengths vary" (
  seed: u32,
  count: Count,
  dimension: Dimension,
  bits: FreedomBits,
) {
  var rng = random.new(seed)
  expected = Answer(uneven_rows(edit rng, count, dimension, [0, 3, 6, 7]))
  noisy = with_noise(edit rng, expected, 5e-10)
  options = Options { tolerance: exactly(1e-8), finds_remedies: false }

  // Uneven lengths matter most if these three are free, so each set is also tried with them.
  drawn = subset(real_freedoms, bits).filter(freedom => freedom != :basis)
  for allowed in [drawn, drawn + [Freedom.sign, :length, :rotation]] {
    actual = disguised(edit rng, noisy, allowed)
    expect compare(expected, actual, allowed, options).verdict == :agree
  }
}

test "another basis passes for a subspace that has a long vector and a short one" {
  expected = Answer.subspace([[3e-8, -1e-8, 2e-8], [1.0, 2.0, 3.0]])
  actual = Answer.subspace(product([[1.2, 1.6], [-0.8, 0.6]], expected.vectors))
  options = Options { tolerance: exactly(1e-10) }
  expect compare(expected, actual, [:basis, :length], options).verdict == :agree
}

test "any basis of a subspace passes to within rounding, however its vectors' lengths vary" (
  seed: u32,
  count: Count,
  dimension: Dimension,
) {
  var rng = random.new(seed)
  expected = Answer.subspace(uneven_rows(edit rng, count, dimension, [0, 4, 7, 9, 11]))
  mixed = disguised(edit rng, expected, [:basis, :length]).vectors
  actual = Answer.subspace(mixed.map(row => times(row, F64(10).powi(rng.between(-9, 9)))))

  // A direction that the actual vectors span by under 1e-13 is taken for rounding, and isn't used.
  thinnest = extents(mixed.map(row => times(row, 1.0 / size_of([row]))))[min(count, dimension) - 1]
  for relative in [1e-8, 1e-10, 1e-12] {
    if thinnest < 2e-13 and relative < 1e-8 { continue }
    options = Options { tolerance: Tolerance { relative }, finds_remedies: false }
    expect compare(expected, actual, [:basis, :length], options).verdict == :agree
  }
}

test "lengths that are too far apart to fit together don't make answers differ" {
  (plain, wide) = (Answer([[1.0, 0.0], [0.0, 1.0]]), Answer([[1e160, 0.0], [0.0, 1e-160]]))
  expect compare(plain, wide, [:length]).verdict != :differ
  expect compare(wide, plain, [:length]).verdict != :differ
}

test "answers that differ only in allowed ways are never said to differ, at any lengths" (
  seed: u32,
  count: Dimension,
  dimension: Dimension,
  bits: FreedomBits,
) {
  var rng = random.new(seed)
  allowed = subset(real_freedoms, bits) + [:length]
  same = random_answer(edit rng, :scattered, count, dimension, allowed)
  expected = with_extreme_lengths(edit rng, same)
  actual = with_extreme_lengths(edit rng, disguised(edit rng, same, allowed))
  options = Options { search_effort: 3, finds_remedies: false }
  found = compare(expected, actual, allowed, options) catch :out_of_range { return }
  expect found.verdict != :differ
}

fn with_extreme_lengths(edit rng: Rng, answer: Answer) -> Answer {
  factors = [1e-170, 1e-140, 1e-20, 1.0, 1e140, 1e170]
  Answer(answer.vectors.map(row => times(row, factors[rng.below(6)])), answer.values)
}

// The rules that hold for every comparison of complex answers.

import random { Rng }
import symmetry { Answer, Freedom, Options, Tolerance, Transformation, compare }
import ./cases { exactly }
import ./complex_disguises { disguised, noisy_case, random_vectors, valued }
import ./complex_helpers {
  Rows, c, conjugated, distance, gap, is_orthonormal, one, product, random_rows, size_of, times,
}
import ./disguises { Count, Dimension, Shape }
import ./extremes { extreme_sizes, rows_of_sizes, wide_sizes }
import ./freedom_sets { FreedomBits, all_subsets, complex_freedoms, random_subset, subset }
import ./helpers { is_close }

// Applies a transformation as README.md describes it.
fn applied_by_hand(steps: Transformation, actual: Rows) -> Rows {
  given = if steps.conjugates { conjugated(actual) } else { copy actual }
  var rows = List.filled_by(given.size, at => {
    step = steps.adjustments[at]
    times(given[steps.pairing.sources[at]], step.phase() * step.stretch)
  })

  for change in steps.basis_changes {
    mixed = product(change.complex_weights(), change.members.map(at => rows[at]))
    for i, at in change.members { rows[at] = mixed[i] }
  }

  rows.map(row => times(row, c(steps.scale)))
}

fn expect_only_allowed_steps(steps: Transformation, labels: [Int], allowed: [Freedom]) {
  in_order = List<Int>.filled_by(labels.size, at => at)
  expect steps.pairing.sources.sorted() == in_order
  expect allowed.has(:order) or steps.pairing.sources == in_order
  expect allowed.has(:conjugation) or not steps.conjugates
  expect steps.turn.mirrors.is_empty()

  for phase in steps.adjustments.map(step => step.phase()) {
    expect is_close(gap(phase, c(0)), 1.0)
    expect allowed.has(:phase) or phase == one or (allowed.has(:sign) and phase == -one)
  }

  for change in steps.basis_changes {
    expect change.members == in_order.filter(at => labels[at] == labels[change.members[0]])
    expect allowed.has(:length) or is_orthonormal(change.complex_weights())
  }
}

test "the transformation is allowed, and reproduces the error" (
  seed: u32,
  shape: Shape,
  count: Count,
  dimension: Dimension,
  bits: FreedomBits,
) {
  var rng = random.new(seed)
  vectors = random_vectors(edit rng, shape, count, dimension)
  used = random_subset(edit rng, complex_freedoms)
  case = noisy_case(edit rng, vectors, used, [0.0, 1.0][rng.below(2)])
  found = compare(case.expected, case.actual, subset(complex_freedoms, bits), case.options)
  expect_only_allowed_steps(found.transformation, case.labels, subset(complex_freedoms, bits))

  aligned = applied_by_hand(found.transformation, case.actual.complex_vectors())
  expect (distance(vectors, aligned) - found.error).abs() < 1e-9
  expect is_close(found.error_limit * 1e8, size_of(vectors))
}

test "answers that differ only in allowed ways agree, with no more error than their noise" (
  seed: u32,
  shape: Shape,
  count: Count,
  dimension: Dimension,
  bits: FreedomBits,
) {
  var rng = random.new(seed)
  vectors = random_vectors(edit rng, shape, count, dimension)

  // Close values matter most if both of these are free, so each set is also tried with them.
  drawn = subset(complex_freedoms, bits)
  for allowed in [drawn, drawn + [:order, :basis]] {
    case = noisy_case(edit rng, vectors, allowed, [0.0, 1e-9][rng.below(2)])
    found = compare(case.expected, case.actual, allowed, Options {
      ..case.options,
      tolerance: exactly(1e-5),
    })

    expect found.agrees()

    // A zero's partner and a degenerate group needn't get their own factors back.
    if shape is :orthonormal or not allowed.has(:length) and size_of(vectors) > 0.0 {
      expect found.error <= case.noise + 1e-12
    }
  }
}

test "no allowed change to either answer's form lowers the error, even between unrelated answers" (
  seed: u32,
  count: Count,
  dimension: Dimension,
  bits: FreedomBits,
) {
  var rng = random.new(seed)
  allowed = subset(complex_freedoms, bits)
  labels = List<Int>.filled_by(count, _ => rng.below(count))
  values = labels.map(label => c(0, F64(label)))
  expected = random_rows(edit rng, count, dimension)
  actual = random_rows(edit rng, count, dimension)
  found = compare(valued(expected, values), valued(actual, values), allowed, Options {
    finds_remedies: false,
  })

  // A group with more members than dimensions only gets a good skewed basis.
  if allowed.has(:basis) and allowed.has(:length) and count > dimension { return }
  aligned = found.transformation.apply_complex(actual)
  for _ in 0..30 {
    other = disguised(edit rng, aligned, labels, allowed)
    expect found.error <= distance(expected, other) + 1e-9
  }
}

test "a conjugate never passes by the other freedoms, nor does a partial one by all of them" (
  seed: u32,
  dimension: Dimension,
  bits: FreedomBits,
) {
  var rng = random.new(seed)
  allowed = subset(complex_freedoms, bits).filter(freedom => freedom != :conjugation)

  // A tied group that doesn't span the whole space, and one more vector.
  labels = List<Int>.filled(dimension, 0) + [1]
  values = labels.map(label => c(F64(label)))
  vectors = random_rows(edit rng, dimension + 1, dimension + 1)
  expected = valued(vectors, values)
  image = valued(disguised(edit rng, conjugated(vectors), labels, allowed), values)
  expect compare(expected, image, allowed).remedies.has([:conjugation])

  partial = conjugated(vectors[..dimension]) + vectors[dimension..]
  actual = valued(disguised(edit rng, partial, labels, allowed), values)
  found = compare(expected, actual, allowed + [:conjugation])
  expect found.verdict == :differ and found.remedies.is_empty()
}

test "a complex answer agrees with itself, even with no tolerance" (
  seed: u32,
  shape: Shape,
  count: Count,
  dimension: Dimension,
  bits: FreedomBits,
) {
  var rng = random.new(seed)
  answer = noisy_case(edit rng, random_vectors(edit rng, shape, count, dimension), [], 0.0).expected
  exact = Options { tolerance: Tolerance { relative: 0.0 } }
  found = compare(answer, answer, subset(complex_freedoms, bits), exact)
  expect found.agrees() and not found.transformation.conjugates
}

test "complex answers with no vectors, no coordinates or only zeros agree" {
  (count, dimension) = each((0, 0), (2, 0), (2, 2))
  rows: Rows = List.filled(count, List.filled(dimension, c(0)))
  answer =
    each(Answer.complex_subspace(rows), Answer.with_complex_values(rows, List.filled(count, c(0))))
  expect compare(answer, answer, each(all_subsets(complex_freedoms))).agrees()
}

// Each part has one of two sizes. Each value is tied with its neighbor.
fn wide_ranging_answer(edit rng: Rng, count: Size, dimension: Size, range: [F64]) -> Answer {
  sizes = rng.sample(range, 2)
  re = rows_of_sizes(edit rng, count, dimension, sizes)
  im = rows_of_sizes(edit rng, count, dimension, sizes)
  vectors = List.filled_by(count, at => List.filled_by(dimension, i => c(re[at][i], im[at][i])))
  valued(vectors, List.filled_by(count, at => c(0, F64(at / 2)) * max(sizes[0], 1e-300)))
}

test "extreme numbers give a sound result, and are never out of range from 1e-50 to 1e50" (
  seed: u32,
  count: Dimension,
  dimension: Dimension,
  bits: FreedomBits,
) {
  var rng = random.new(seed)
  is_extreme = rng.chance(0.5)
  range = if is_extreme { extreme_sizes } else { wide_sizes }
  expected = wide_ranging_answer(edit rng, count, dimension, range)
  other = wide_ranging_answer(edit rng, count, dimension, range)
  actual = if rng.chance(0.3) {
    other
  } else {
    valued(other.complex_vectors(), expected.complex_values())
  }

  found = compare(expected, actual, subset(complex_freedoms, bits), Options {
    search_effort: 1,
  }) catch :out_of_range {
    expect is_extreme
    return
  }

  expect_only_allowed_steps(
    found.transformation,
    List.filled_by(count, at => at / 2),
    subset(complex_freedoms, bits),
  )
}

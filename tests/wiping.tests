// A pass never wipes out a vector or a direction.

import random { Rng }
import symmetry { Answer, Comparison, Freedom, Options, Tolerance, compare }
import ./cases { exactly }
import ./disguises { Count, Dimension, Shape, disguised, random_answer, with_noise }
import ./freedom_sets { FreedomBits, real_freedoms, subset }
import ./helpers { Rows, extents, is_close, product, random_rows, size_of, times }

// Gives some of the vectors a length that a loose tolerance could hide.
fn with_short_vectors(edit rng: Rng, answer: Answer) -> Answer {
  Answer(
    answer.vectors.map(row => times(row, [1.0, 1.0, 0.1, 1e-3, 1e-9, 0.0][rng.below(6)])),
    answer.values,
  )
}

// The tightest pass is the likeliest to rely on wiping something out. A tighter limit can raise the
// error, so this tries limits ever further above the error of a strict comparison.
fn narrow_pass(expected: Answer, actual: Answer, allowed: [Freedom]) -> Comparison {
  quick = Options { search_effort: 3, finds_remedies: false }
  var limit = 1.001 * compare(expected, actual, allowed, quick).error + 1e-12
  loop {
    found = compare(expected, actual, allowed, Options { ..quick, tolerance: exactly(limit) })
    if found.agrees() { return found }
    limit *= 1.25
  }
}

// The factor that gives the sources the targets' size, or 1 if either has none.
fn evening_factor(targets: Rows, sources: Rows) -> F64 {
  if size_of(targets) == 0.0 or size_of(sources) == 0.0 { return 1.0 }
  size_of(targets) / size_of(sources)
}

test "in a pass, no vector is shrunk to under half of its partner, nor to fit a zero" (
  seed: u32,
  shape: Shape,
  count: Count,
  dimension: Dimension,
  bits: FreedomBits,
) {
  var rng = random.new(seed)
  allowed = subset(real_freedoms, bits).filter(freedom => freedom != :basis) + [:length]
  expected = with_short_vectors(edit rng, random_answer(edit rng, shape, count, dimension, []))
  actual = Answer(random_answer(edit rng, shape, count, dimension, []).vectors, expected.values)
  steps = narrow_pass(expected, actual, allowed).transformation
  unshrunk = min(evening_factor(expected.vectors, actual.vectors), 1.0)
  for at, aligned in steps.apply(actual.vectors) {
    wanted = size_of([expected.vectors[at]])
    given = unshrunk * size_of([actual.vectors[steps.pairing.sources[at]]])
    expect size_of([aligned])
      >= 0.999 * (if wanted == 0.0 { given } else { min(wanted / 2.0, given) })
  }
}

test "in a pass, a scale doesn't shrink the answer to under half of the expected one" (
  seed: u32,
  shape: Shape,
  count: Count,
  dimension: Dimension,
  bits: FreedomBits,
) {
  var rng = random.new(seed)
  allowed = subset(real_freedoms, bits).filter(freedom => freedom != :length) + [:scale]
  expected = random_answer(edit rng, shape, count, dimension, allowed)
  actual = Answer(random_answer(edit rng, shape, count, dimension, []).vectors, expected.values)
  aligned = narrow_pass(expected, actual, allowed).transformation.apply(actual.vectors)
  expect size_of(aligned) >= 0.999 * min(size_of(expected.vectors) / 2.0, size_of(actual.vectors))
}

test "in a pass, a change of basis is invertible, and keeps half of each expected extent" (
  seed: u32,
  shape: Shape,
  count: Count,
  dimension: Dimension,
  bits: FreedomBits,
) {
  var rng = random.new(seed)
  allowed = subset(real_freedoms, bits) + [:basis, :length]
  expected = with_short_vectors(edit rng, random_answer(edit rng, shape, count, dimension, allowed))
  actual = Answer(random_answer(edit rng, shape, count, dimension, []).vectors, expected.values)
  found = narrow_pass(expected, actual, allowed)
  steps = found.transformation
  aligned = steps.apply(actual.vectors)
  longest = expected.vectors.map(row => size_of([row])).max() else 0.0
  for change in steps.basis_changes {
    // With its rows at length 1, a matrix that's singular but for rounding would show about 1e-16.
    expect extents(change.weights.map(row => times(row, 1.0 / size_of([row]))))
      .all(extent => extent > 1e-14)

    targets = change.members.map(at => expected.vectors[at])
    sources = change.members.map(at => actual.vectors[steps.pairing.sources[at]])
    unshrunk =
      min(evening_factor(expected.vectors, actual.vectors), evening_factor(targets, sources))
    (wanted, given) = (extents(targets), extents(sources))
    kept = extents(change.members.map(at => aligned[at]))
    for i, left in kept {
      // A faint direction may count as a zero while a fainter one is matched, and takes its rank.
      is_faint = wanted[i] <= found.error_limit and wanted[i] < longest / 1000.0
      is_outranked = wanted[i + 1..].any(next => kept.any(x => (x - next).abs() < 0.01 * next))
      if is_faint and is_outranked { continue }
      expect left >= 0.999 * min(wanted[i] / 2.0, unshrunk * given[i]) - 1e-12 * wanted[0]
    }
  }
}

test "a subspace never passes for one of fewer dimensions that lies in it, nor the reverse" (
  seed: u32,
  dimension: Dimension,
  spare: Dimension,
  bits: FreedomBits,
) {
  var rng = random.new(seed)
  allowed = subset(real_freedoms, bits) + [:basis, :length]
  basis = random_rows(edit rng, dimension + 1, 5)
  count = dimension + spare
  larger = Answer.subspace(product(random_rows(edit rng, count, dimension + 1), basis))
  smaller = Answer.subspace(product(random_rows(edit rng, count, dimension), basis[1..]))
  quick = Options { search_effort: 3, finds_remedies: false }
  expect not compare(smaller, disguised(edit rng, larger, allowed), allowed, quick).agrees()
  expect not compare(larger, disguised(edit rng, smaller, allowed), allowed, quick).agrees()
}

test "a tied group with short or zero vectors passes despite noise" (
  seed: u32,
  shape: Shape,
  count: Count,
  dimension: Dimension,
) {
  var rng = random.new(seed)
  vectors = random_answer(edit rng, shape, count, dimension, []).vectors
  expected = with_short_vectors(edit rng, Answer.subspace(vectors))

  // Noise in a short vector may change its direction altogether.
  stretched = disguised(edit rng, with_noise(edit rng, expected, 1e-9), [:length])
  options = Options { tolerance: exactly(1e-5), finds_remedies: false }
  expect compare(expected, stretched, [:length, :basis], options).agrees()
}

test "a short direction of a subspace isn't wiped out to pass" {
  expected = Answer.subspace([[10.0, 0.0, 0.0], [0.0, 1.0, 0.0]])
  actual = Answer.subspace([[10.0, 0.0, 0.0], [0.0, each(0.0, 1e-12, 1e-3), 1.0]])
  options = Options { tolerance: Tolerance { relative: 0.1 } }
  expect compare(expected, actual, [:length, :basis], options).verdict == :differ
}

test "noise in place of a tied zero doesn't spoil the stretch of another member" {
  values = [1.0, 1.0, 2.0]
  expected =
    Answer([[1.0, 0.0, 0.0], each([0.0, 0.0, 0.0], [1e-12, 0.0, 1e-12]), [1.0, 1.0, 0.0]], values)
  actual = Answer([[2.0, 0.0, 0.0], [0.0, 1e-12, 0.0], [1.0, 1.0, 0.0]], values)
  expect compare(expected, actual, [:length, :basis]).agrees()
}

test "a short vector that points the wrong way isn't wiped out to pass" {
  expected = Answer([[10.0, 0.0], [0.0, 1.0]])
  actual = Answer([[10.0, 0.0], each([0.0, -1.0], [1.0, 0.0], [1.0, 1e-9])])
  found = compare(expected, actual, [:length], Options { tolerance: Tolerance { relative: 0.1 } })
  expect found.verdict == :differ and is_close(found.transformation.adjustments[1].stretch, 0.5)
}

test "a vector that came short needn't be enlarged" {
  options = Options { tolerance: exactly(1.1) }
  expect compare(Answer([[10.0], [1.0]]), Answer([[10.0], [-0.001]]), [:length], options).agrees()

  freedom = each(Freedom.scale, :length)
  expect compare(Answer([[1.0], [0.0]]), Answer([[-0.001], [0.001]]), [freedom], options).agrees()
  expect not compare(Answer([[1.0], [0.0]]), Answer([[-5.0], [0.0]]), [freedom], options).agrees()
}

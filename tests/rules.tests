// The rules that hold for every comparison, whether or not the answers have anything in common.

import random { Rng }
import symmetry { Answer, Comparison, Freedom, Options, Tolerance, Transformation, compare }
import ./disguises { Count, Dimension, Shape, disguised, random_answer }
import ./extremes { extreme_sizes, rows_of_sizes }
import ./freedom_sets { FreedomBits, all_subsets, real_freedoms, subset }
import ./helpers {
  Rows, determinant, distance, dot, is_close, is_orthonormal, product, random_rows, size_of, times,
}

const quick = Options { search_effort: 3, finds_remedies: false }

// Applies a transformation as README.md describes it.
fn applied_by_hand(steps: Transformation, actual: Rows) -> Rows {
  var rows = List.filled_by(actual.size, at => {
    step = steps.adjustments[at]
    times(
      actual[steps.pairing.sources[at]],
      step.stretch * (if step.is_negated { -1.0 } else { 1.0 }),
    )
  })

  for change in steps.basis_changes {
    mixed = product(change.weights, change.members.map(at => rows[at]))
    for i, at in change.members { rows[at] = mixed[i] }
  }

  matrix = steps.turn.matrix(actual[0].size)
  rows.map(row => matrix.map(line => steps.scale * dot(line, row)))
}

fn expect_only_allowed_steps(steps: Transformation, expected: Answer, allowed: [Freedom]) {
  in_order = List<Int>.filled_by(expected.vectors.size, at => at)
  expect steps.pairing.sources.sorted() == in_order
  expect allowed.has(:order) or steps.pairing.sources == in_order

  matrix = steps.turn.matrix(expected.dimension())
  expect is_orthonormal(matrix)
  expect allowed.has(:reflection) or is_close(determinant(matrix), 1.0)

  for change in steps.basis_changes {
    expect change.members.all(at => expected.values[at] == expected.values[change.members[0]])
    expect allowed.has(:length) or is_orthonormal(change.weights)
  }
}

test "the transformation is allowed, and reproduces the error" (
  seed: u32,
  shape: Shape,
  count: Count,
  dimension: Dimension,
  bits: FreedomBits,
) {
  var rng = random.new(seed)
  allowed = subset(real_freedoms, bits)
  expected = random_answer(edit rng, shape, count, dimension, allowed)
  actual = Answer(random_answer(edit rng, shape, count, dimension, []).vectors, expected.values)
  found = compare(expected, actual, allowed, quick)
  expect_only_allowed_steps(found.transformation, expected, allowed)

  aligned = applied_by_hand(found.transformation, actual.vectors)
  expect (distance(expected.vectors, aligned) - found.error).abs() < 1e-9
}

// The claims on `compare` share the package's length function, so this measures by hand.
test "the distances, the limits and the verdict are as measured from the caller's numbers" (
  seed: u32,
  count: Count,
  dimension: Dimension,
  bits: FreedomBits,
) {
  var rng = random.new(seed)
  values = random_rows(edit rng, 2, count)
  expected = Answer(random_rows(edit rng, count, dimension), values[0])
  actual = Answer(random_rows(edit rng, count, dimension), values[1])
  tolerance = Tolerance { relative: rng.float(), absolute: rng.float() }
  for_values = if rng.chance(0.5) { tolerance } else { Tolerance { relative: 2.0 * rng.float() } }
  value_tolerance = if for_values == tolerance { none } else { some(for_values) }
  options = Options { ..quick, tolerance, value_tolerance }
  found = compare(expected, actual, subset(real_freedoms, bits), options)

  aligned = applied_by_hand(found.transformation, actual.vectors)
  expect found.distances.size == count
  for at, row in aligned {
    expect (found.distances[at] - distance([expected.vectors[at]], [row])).abs() < 1e-9
  }

  largest = expected.values.map(value => value.abs()).max() else 0.0
  limit = tolerance.absolute + tolerance.relative * size_of(expected.vectors)
  value_limit = for_values.absolute + for_values.relative * largest
  expect is_close(found.error_limit, limit) and is_close(found.value_error_limit, value_limit)

  sources = found.transformation.pairing.sources
  gaps = List.filled_by(count, at => (expected.values[at] - actual.values[sources[at]]).abs())
  expect found.agrees()
    == (distance(expected.vectors, aligned) <= limit and gaps.all(gap => gap <= value_limit))
}

test "a mirror image never passes by rotating, scaling, stretching or reordering" (
  seed: u32,
  dimension: Dimension,
) {
  var rng = random.new(seed)

  // An odd count keeps even points on a line from being their own mirror image.
  expected = Answer(random_rows(edit rng, 7, dimension))
  allowed: List<Freedom> = [:rotation, :scale, :length, :order]
  image = disguised(edit rng, expected, allowed + [:reflection])
  expect not compare(expected, image, allowed, quick).agrees()
}

test "an answer agrees with itself, even with no tolerance" (
  seed: u32,
  shape: Shape,
  count: Count,
  dimension: Dimension,
  bits: FreedomBits,
) {
  var rng = random.new(seed)
  answer = random_answer(edit rng, shape, count, dimension, subset(real_freedoms, bits))
  exact = Options { tolerance: Tolerance { relative: 0.0 } }
  expect compare(answer, answer, subset(real_freedoms, bits), exact).agrees()
}

test "answers with no vectors, no coordinates or only zeros agree" {
  (count, dimension) = each((0, 0), (2, 0), (2, 2))
  answer = Answer.subspace(List.filled(count, List.filled(dimension, 0.0)))
  expect compare(answer, answer, each(all_subsets(real_freedoms))).agrees()
}

fn extreme_answer(edit rng: Rng, count: Size, dimension: Size) -> Answer {
  vectors = rows_of_sizes(edit rng, count, dimension, rng.sample(extreme_sizes, 2))
  Answer(vectors, List.filled_by(count, at => F64(at / 2)))
}

test "extreme numbers give a sound result or are refused as out of range" (
  seed: u32,
  count: Dimension,
  dimension: Dimension,
  bits: FreedomBits,
) {
  var rng = random.new(seed)
  expected = extreme_answer(edit rng, count, dimension)
  actual = extreme_answer(edit rng, count, dimension)
  options = Options { search_effort: 1 }
  allowed = subset(real_freedoms, bits)
  found = compare(expected, actual, allowed, options) catch :out_of_range { return }
  expect_only_allowed_steps(found.transformation, expected, allowed)
}

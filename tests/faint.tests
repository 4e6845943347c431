// An expected vector is faint if it's no longer than the error limit, and under a thousandth of the
// longest. It may be a true vector, or rounding where a zero belongs.

import random { Rng }
import symmetry { Answer, Freedom, Options, Tolerance, compare }
import ./cases { Partner, exactly, quiet }
import ./disguises { Count, Dimension, Shape, disguised, random_answer }
import ./freedom_sets { FreedomBits, real_freedoms, subset }
import ./helpers { distance, is_close, random_rows, size_of, times }
import ./remedy_checks { suggests_some_of }

test "a wrong vector doesn't pass for a faint one, any more than for a zero" {
  expected = Answer([[1.0, 0.0], [each(1e-17, 0.0), 0.0]])
  found = compare(expected, Answer([[1.0, 0.0], [5.0, 3.0]]), [:length])
  expect found.verdict == :differ and is_close(found.error, F64(34.0 / 35.0).sqrt())
}

test "a faint vector's partner has to point the right way, or need no shrinking" {
  expected = Answer([[1.0, 0.0], [0.0, 1e-17]])
  right: List<F64> = each([0.0, 1.0], [0.001, 1.0], [0.0099, 1.0], [3e-17, -2e-17])
  expect compare(expected, Answer([[1.0, 0.0], right]), [:length]).verdict == :agree

  wrong: List<F64> = each([0.1, 1.0], [0.0101, 1.0], [0.0, -1.0])
  expect compare(expected, Answer([[1.0, 0.0], wrong]), [:length]).verdict == :differ
}

test "a rotation has to bring a faint vector's partner into line too" {
  expected = Answer([[1.0, 0.0, 0.0], [0.0, 1e-17, 0.0]])
  allowed: List<Freedom> = [:length, :rotation]
  expect compare(expected, Answer([[0.0, 0.0, 2.0], [3.0, 4.0, 0.0]]), allowed).verdict == :agree
  expect compare(expected, Answer([[0.0, 0.0, 2.0], [3.0, 0.0, 4.0]]), allowed).verdict == :differ
}

test "a short vector is told from rounding, though the order and the turn are unknown" {
  var rng = random.new(each(0..20))
  expected = Answer([[1.0, 0.0, 0.0], [2e-17, 1e-17, -3e-17], [3e-12, 4e-12, 0.0]])
  normalized = Answer([[1.0, 0.0, 0.0], [-1e-17, 0.0, 1e-17], [0.6, 0.8, 0.0]])
  allowed: List<Freedom> = [:length, :order, :rotation]
  expect compare(expected, disguised(edit rng, normalized, allowed), allowed).agrees()
}

test "a turn that a faint vector needs is suggested, and one that can't help it isn't" {
  expected = Answer([[1.0, 0.0, 0.0], [0.0, 1e-17, 0.0]])
  expect compare(expected, Answer([[0.0, 0.0, 2.0], [3.0, 4.0, 0.0]]), [:length]).remedies
    == [[:rotation]]
  expect compare(expected, Answer([[0.0, 0.0, 2.0], [3.0, 0.0, 4.0]]), [:length]).remedies == []
}

test "a vector that's under the limit isn't faint unless it's tiny beside the longest" {
  options = Options { tolerance: Tolerance { relative: 0.02 } }
  actual = Answer([[100.0, 0.0], [0.0, -50.0]])
  found = compare(Answer([[100.0, 0.0], [0.0, 1.0]]), actual, [:length], options)
  expect found.agrees() and is_close(found.error, 1.5)

  short = each(0.1, 0.0999)
  expect compare(Answer([[100.0, 0.0], [0.0, short]]), actual, [:length], options).agrees()
    == (short == 0.1)
}

test "a vector that's just as long as the limit is faint" {
  expected = Answer([[70_000.0, 0.0], [3.0, 4.0]])
  limit = each(5.0, 5.0 - 1e-14)
  options = Options { tolerance: exactly(limit) }
  expect compare(expected, Answer([[1.0, 0.0], [4.0, 3.0]]), [:length], options).agrees()
    == (limit < 5.0)
}

data FaintCase { expected: Answer, actual: Answer }

// The first vector is long. Each of the others may be made faint, and given one of the partners.
fn faint_case(edit rng: Rng, plain: Answer, partners: [Partner], allowed: [Freedom]) -> FaintCase {
  var expected = copy plain, actual = copy plain
  expected.vectors[0][0] = 2.0
  actual.vectors[0][0] = 2.0
  for at in 1..plain.vectors.size {
    if rng.chance(0.5) or size_of([plain.vectors[at]]) == 0.0 { continue }
    row = times(plain.vectors[at], 1.0 / size_of([plain.vectors[at]]))
    expected.vectors[at] = times(row, [5e-9, 1e-12, 1e-17, 1e-40, 1e-200][rng.below(5)])
    actual.vectors[at] = match partners[rng.below(partners.size)] {
      :right => times(row, [1.0, 1.0, 1e-8, 1e-17][rng.below(4)])
      :nearly_right => nudged(edit rng, row, 0.003)
      :rounding => nudged(edit rng, times(row, 0.0), 1e-16)
      :askew => nudged(edit rng, row, 0.03)
      :garbage => nudged(edit rng, row, 10.0)
    }
  }

  FaintCase { expected, actual: disguised(edit rng, actual, allowed) }
}

fn nudged(edit rng: Rng, row: [F64], length: F64) -> List<F64> {
  step = random_rows(edit rng, 1, row.size)
  List.filled_by(row.size, i => row[i] + length * step[0][i] / size_of(step))
}

fn untied_freedoms(bits: FreedomBits) -> List<Freedom> {
  subset(real_freedoms, bits).filter(freedom => freedom != :basis) + [:length]
}

test "in a pass, a faint vector's partner is within a hundredth of it, or wasn't shrunk" (
  seed: u32,
  shape: Shape,
  count: Count,
  dimension: Dimension,
  bits: FreedomBits,
) {
  var rng = random.new(seed)
  allowed = untied_freedoms(bits)
  plain = random_answer(edit rng, shape, count, dimension, [])
  FaintCase { expected, actual } = faint_case(edit rng, plain, Partner.all, allowed)
  found = compare(expected, actual, allowed, Options { ..quiet, search_effort: 3 })
  if not found.agrees() { return }

  evening = size_of(expected.vectors) / size_of(actual.vectors)
  for at, aligned in found.transformation.apply(actual.vectors) {
    wanted = size_of([expected.vectors[at]])
    if wanted > found.error_limit { continue }
    given = size_of([actual.vectors[found.transformation.pairing.sources[at]]])
    expect distance([expected.vectors[at]], [aligned]) <= 0.010001 * wanted
      or size_of([aligned]) >= 0.999 * evening * given
  }
}

test "right answers agree, however faint some of the expected vectors are" (
  seed: u32,
  shape: Shape,
  count: Count,
  dimension: Dimension,
  bits: FreedomBits,
) {
  var rng = random.new(seed)
  allowed = untied_freedoms(bits)
  plain = random_answer(edit rng, shape, count, dimension, [])
  FaintCase { expected, actual } = faint_case(edit rng, plain, [:right], allowed)
  expect compare(expected, actual, allowed, quiet).verdict == :agree
}

test "partners that are nearly right or only rounding agree, in any mixture" (
  seed: u32,
  shape: Shape,
  count: Count,
  dimension: Dimension,
  bits: FreedomBits,
) {
  var rng = random.new(seed)
  allowed = untied_freedoms(bits)
  plain = random_answer(edit rng, shape, count, dimension, [])
  FaintCase { expected, actual } = faint_case(edit rng, plain, [:nearly_right, :rounding], allowed)
  expect compare(expected, actual, allowed, quiet).verdict == :agree
}

fn expect_right_remedies(
  seed: u32,
  shape: Shape,
  count: Dimension,
  dimension: Dimension,
  used: [Freedom],
) {
  var rng = random.new(seed)
  plain = random_answer(edit rng, shape, count, dimension, [])
  FaintCase { expected, actual } = faint_case(edit rng, plain, [:right, :rounding], used)
  allowed = used.filter(_ => rng.chance(0.5))
  found = compare(expected, actual, allowed)
  expect found.agrees() or suggests_some_of(found, used)
  for remedy in found.remedies {
    expect compare(expected, actual, allowed + remedy, quiet).agrees()
  }
}

test "with faint vectors, each remedy works, and the freedoms that made the copy are suggested" (
  seed: u32,
  shape: Shape,
  count: Dimension,
  dimension: Dimension,
  bits: FreedomBits,
) {
  set_time_limit(120s)
  expect_right_remedies(seed, shape, count, dimension, untied_freedoms(bits))
}

test "a remedy isn't missed for a wrong guess at which partner is rounding, or a near miss" {
  expect_right_remedies(4, :scattered, 4, 4, [:order, :rotation, :length])

  // A number is drawn for each of these, so the repeat is part of the case.
  expect_right_remedies(0, :orthonormal, 2, 4, [:sign, :scale, :length, :rotation, :length])
}

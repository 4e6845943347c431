// A principal direction of a tied group is faint by the same measure as a vector.

import random { Rng }
import symmetry { Answer, Freedom, Options, Tolerance, compare }
import ./cases { Partner, quiet }
import ./disguises { disguised, random_answer }
import ./freedom_sets { FreedomBits, real_freedoms, subset }
import ./helpers { Rows, extents, is_close, product, random_rows, times }

const skewing: List<Freedom> = [:length, :basis]
const x: List<F64> = [1.0, 0.0, 0.0]
const y: List<F64> = [0.0, 1.0, 0.0]
const z: List<F64> = [0.0, 0.0, 1.0]

test "only the right plane passes for a tied group that's nearly a line" {
  second: List<F64> =
    each([1.0, 1e-10, 0.0], [0.0, 1e-10, 0.0], [0.0, 1e-17, 0.0], [1e-100, 1e-105, 0.0])
  expected = Answer.subspace([x, second])
  for right in [y, [0.0, 1.0, 0.0099]] {
    expect compare(expected, Answer.subspace([x, right]), skewing).verdict == :agree
  }

  for wrong in [z, [0.0, 1.0, 0.0101]] {
    expect compare(expected, Answer.subspace([x, wrong]), skewing).verdict == :differ
  }
}

test "a wrong plane has the error that it would have against a line" {
  actual = Answer.subspace([[1.0, 0.0, 0.2], [0.5, 0.0, 1.0]])
  first = each(1.0, 0.0)
  line = compare(Answer.subspace([x, [first, 0.0, 0.0]]), actual, skewing)
  nearly = compare(Answer.subspace([x, [first, 1e-12, 0.0]]), actual, skewing)
  expect is_close(nearly.error, line.error)
}

test "a direction that's missing altogether isn't hidden in faint members" {
  expected = Answer.subspace([x, [0.0, 1e-17, 0.0], [0.0, 2e-17, 0.0]])
  expect compare(expected, Answer.subspace([x, y, y]), skewing).verdict == :agree
  expect compare(expected, Answer.subspace([x, y, z]), skewing).verdict == :differ
}

test "a group that's faint all through is treated as zeros, unless it's the same subspace" {
  values = [1.0, 2.0, 2.0]
  expected = Answer([x, [0.0, 2e-17, 0.0], [0.0, 0.0, 1e-17]], values)
  right: Rows = each([x, z, y], [x, y, [1e-16, 0.0, 0.0]], [x, [1e-16, 0.0, 0.0], [0.0, 0.0, 0.0]])
  expect compare(expected, Answer(right, values), skewing).verdict == :agree
  expect compare(expected, Answer([x, y, x], values), skewing).verdict == :differ
}

test "a faint direction may be matched while a wider one counts as a zero" {
  expected = Answer.subspace([x, times(y, 1e-9), times(z, 1e-12)])
  expect compare(expected, Answer.subspace([x, times(y, 0.0), z]), skewing).verdict == :agree
}

test "faint members that add up to a direction that isn't faint keep half of it" {
  values = [1.0, 1.0, 1.0, 2.0]
  expected = Answer([times(y, 9e-4), times(y, 9e-4), [0.0, 9e-4, 1.1e-3], x], values)
  actual = Answer([z, [0.1, 0.0, 0.0], times(y, 0.0), times(x, 1000.0)], values)
  found = compare(expected, actual, skewing, Options { tolerance: Tolerance { relative: 0.1 } })
  kept = extents(found.transformation.apply(actual.vectors)[..3])
  expect found.agrees() and kept[0] >= 0.999 * extents(expected.vectors[..3])[0] / 2.0
}

test "a rotation has to bring a faint direction into line too" {
  values = [1.0, 1.0, 2.0]
  expected = Answer([x, [1.0, 1e-10, 0.0], [1.0, 0.0, 1.0]], values)
  allowed = skewing + [:rotation]
  expect compare(expected, Answer([y, z, [1.0, 1.0, 0.0]], values), allowed).agrees()
  expect not compare(expected, Answer([y, z, [0.0, 1.0, 1.0]], values), allowed).agrees()
}

type Few = Int where 0 <= it <= 2

data GroupCase { expected: Answer, actual: Answer }

// A tied group with some clear directions, a faint one for each partner, and some spare members.
// One long untied vector goes with it.
fn group_case(edit rng: Rng, clear: Few, partners: [Partner], spare: Few) -> GroupCase {
  axes = random_answer(edit rng, :orthonormal, 7, 7, []).vectors
  zeros = List.filled(spare, times(axes[0], 0.0))
  var wanted = copy axes[..clear], given = copy axes[..clear]

  // Mixing the members would lose a direction that's below their rounding.
  faintness = [1.0, 1.0, 1e-8, 1e-100][rng.below(4)]
  for i, partner in partners {
    (axis, unused) = (axes[2 + i], axes[4 + i])
    wanted.push(times(axis, faintness * [3e-9, 1e-10][i]))
    weights: List<F64> = match partner {
      :right => [1.0, 0.0]
      :nearly_right => [1.0, 0.003]
      :rounding => [1e-16, 1e-16]
      :askew => [1.0, 0.03]
      :garbage => [0.0, 1.0]
    }

    given.append(product([weights], [axis, unused]))
  }

  group = Answer.subspace(wanted + zeros)
  members = if faintness == 1.0 { disguised(edit rng, group, [:basis]) } else { group }
  untied = random_rows(edit rng, 1, 7)
  values = members.values + [1.0]
  GroupCase {
    expected: Answer(members.vectors + untied, values),
    actual: Answer(given + zeros + untied, values),
  }
}

test "a group passes exactly if each faint direction's partner is nearly right, or is rounding" (
  seed: u32,
  clear: Few,
  partners: (Partner, Partner),
  spare: Few,
  bits: FreedomBits,
) {
  var rng = random.new(seed)
  drawn = copy [partners.0, partners.1][..rng.between(1, 2)]
  case = group_case(edit rng, clear, drawn, spare)
  allowed = subset(real_freedoms, bits).filter(freedom => freedom is not (:rotation | :reflection))
    + skewing
  found = compare(case.expected, disguised(edit rng, case.actual, allowed), allowed, quiet)
  expect found.agrees() == drawn.all(partner => partner is not (:askew | :garbage))
}

test "the right subspace agrees with any freedoms, however faint some of its directions are" (
  seed: u32,
  clear: Few,
  faint: Few,
  spare: Few,
  bits: FreedomBits,
) {
  var rng = random.new(seed)
  case = group_case(edit rng, clear, List.filled(faint, :right), spare)
  allowed = subset(real_freedoms, bits) + skewing
  expect compare(case.expected, disguised(edit rng, case.actual, allowed), allowed, quiet).agrees()
}

test "noise doesn't fail a group whose faint direction is nearly as long as the limit" (seed: u32) {
  var rng = random.new(seed)
  values = [1.0, 1.0, 2.0]
  expected = Answer([x, [0.0, 9e-9, 0.0], times(z, 0.1)], values)
  noisy = Answer([times(x, 0.5), [0.0, 4.5e-9, 5e-10], z], values)
  expect compare(expected, disguised(edit rng, noisy, [:basis]), skewing, quiet).agrees()
}

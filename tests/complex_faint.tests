// Wiping out, zeros and faint vectors, in complex answers.

import random { Rng }
import symmetry { Answer, Comparison, Freedom, Options, compare }
import ./cases { Partner, exactly, quiet }
import ./complex_disguises { disguised, random_vectors, reordered, valued, with_noise }
import ./complex_helpers {
  Rows, c, distance, extents, product, random_phase, random_rows, random_unitary, size_of, times,
}
import ./disguises { Count, Dimension, Shape }
import ./freedom_sets { FreedomBits, complex_freedoms, subset }

type Few = Int where 0 <= it <= 2

test "an answer passes exactly if each faint part's partner is nearly right, or is rounding" (
  seed: u32,
  clear: Few,
  partners: (Partner, Partner),
  spare: Few,
  bits: FreedomBits,
) {
  var rng = random.new(seed)
  allowed = subset(complex_freedoms, bits) + [:length]
  drawn = copy [partners.0, partners.1][..rng.between(1, 2)]
  axes = random_unitary(edit rng, 7)
  var wanted = copy axes[..clear], given = copy axes[..clear]

  // Mixing the members would lose a direction that's below their rounding.
  faintness = [1.0, 1.0, 1e-8, 1e-100][rng.below(4)]
  for i, partner in drawn {
    (axis, unused) = (axes[2 + i], axes[4 + i])
    wanted.push(times(axis, c(faintness * [3e-9, 1e-10][i])))
    (along, across) = match partner {
      :right => (1.0, 0.0)
      :nearly_right => (1.0, 0.003)
      :rounding => (1e-16, 1e-16)
      :askew => (1.0, 0.03)
      :garbage => (0.0, 1.0)
    }

    given.append(product([[c(along), random_phase(edit rng) * across]], [axis, unused]))
  }

  // All but the last are tied if the basis is free.
  rest = List.filled(spare, times(axes[0], c(0))) + random_rows(edit rng, 1, 7)
  labels = List<Int>.filled(wanted.size + spare, 0) + [1]
  values = labels.map(label => c(0, F64(label)))
  mixing = allowed.filter(freedom => freedom is :basis and faintness == 1.0)
  expected = valued(disguised(edit rng, wanted + rest, labels, mixing), values)
  actual = reordered(edit rng, disguised(edit rng, given + rest, labels, allowed), values, allowed)
  expect compare(expected, actual, allowed, quiet).agrees()
    == drawn.all(partner => partner is not (:askew | :garbage))
}

test "a complex subspace never passes for one of fewer dimensions in it, nor the reverse" (
  seed: u32,
  dimension: Dimension,
  spare: Dimension,
  bits: FreedomBits,
) {
  var rng = random.new(seed)
  allowed = subset(complex_freedoms, bits) + [:basis, :length]
  basis = random_rows(edit rng, dimension + 1, 5)
  count = dimension + spare
  larger = Answer.complex_subspace(product(random_rows(edit rng, count, dimension + 1), basis))
  smaller = Answer.complex_subspace(product(random_rows(edit rng, count, dimension), basis[1..]))
  expect not compare(smaller, larger, allowed, quiet).agrees()
  expect not compare(larger, smaller, allowed, quiet).agrees()
}

// Gives some of the vectors a length that a loose tolerance could hide. At just a thousandth,
// rounding would decide whether one is faint.
fn with_short_vectors(edit rng: Rng, rows: Rows) -> Rows {
  rows.map(row => times(row, c([1.0, 1.0, 0.1, 1.01e-3, 0.99e-3, 1e-9, 0.0][rng.below(7)])))
}

// The tightest pass is the likeliest to rely on wiping something out.
fn narrow_pass(expected: Answer, actual: Answer, allowed: [Freedom]) -> Comparison {
  var limit = 1.001 * compare(expected, actual, allowed, quiet).error + 1e-12
  loop {
    found = compare(expected, actual, allowed, Options { ..quiet, tolerance: exactly(limit) })
    if found.agrees() { return found }
    limit *= 1.25
  }
}

fn evening_factor(targets: Rows, sources: Rows) -> F64 {
  if size_of(targets) == 0.0 or size_of(sources) == 0.0 { return 1.0 }
  size_of(targets) / size_of(sources)
}

test "in a pass, no complex vector or direction is wiped out, nor shrunk to fit a zero" (
  seed: u32,
  shape: Shape,
  count: Count,
  dimension: Dimension,
  bits: FreedomBits,
) {
  var rng = random.new(seed)
  wanted = with_short_vectors(edit rng, random_vectors(edit rng, shape, count, dimension))
  given = random_vectors(edit rng, shape, count, dimension)
  values = List.filled_by(wanted.size, _ => c(F64(rng.below(count))))
  allowed = subset(complex_freedoms, bits) + [:length]
  found = narrow_pass(valued(wanted, values), valued(given, values), allowed)
  steps = found.transformation
  aligned = steps.apply_complex(given)
  paired = steps.pairing.sources.map(source => given[source])
  evening = evening_factor(wanted, given)
  longest = wanted.map(row => size_of([row])).max() else 0.0

  for at, row in aligned {
    if steps.basis_changes.any(change => change.members.has(at)) { continue }
    (target, unshrunk) = (size_of([wanted[at]]), min(evening, 1.0) * size_of([paired[at]]))
    is_faint = target <= found.error_limit and target < longest / 1000.0
    is_matched = target > 0.0 and distance([wanted[at]], [row]) <= 0.010001 * target
    least = if target == 0.0 or (is_faint and not is_matched) {
      unshrunk
    } else {
      min(target / 2.0, unshrunk)
    }

    expect size_of([row]) >= 0.999 * least
  }

  for change in steps.basis_changes {
    units = change.complex_weights().map(row => times(row, c(1.0 / size_of([row]))))
    expect extents(units).all(extent => extent > 1e-14)

    (targets, sources) =
      (change.members.map(at => wanted[at]), change.members.map(at => paired[at]))
    unshrunk = min(evening, evening_factor(targets, sources))
    (needed, had) = (extents(targets), extents(sources))
    kept = extents(change.members.map(at => aligned[at]))
    for i, left in kept {
      // A faint direction may count as a zero while a fainter one is matched, and takes its rank.
      is_faint = needed[i] <= found.error_limit and needed[i] < longest / 1000.0
      is_outranked = needed[i + 1..].any(next => kept.any(x => (x - next).abs() < 0.01 * next))
      if is_faint and is_outranked { continue }
      expect left >= 0.999 * min(needed[i] / 2.0, unshrunk * had[i]) - 1e-12 * needed[0]
    }
  }
}

test "a complex group with short or zero vectors passes despite noise" (
  seed: u32,
  shape: Shape,
  count: Count,
  dimension: Dimension,
) {
  var rng = random.new(seed)
  rows = with_short_vectors(edit rng, random_vectors(edit rng, shape, count, dimension))
  changed = disguised(edit rng, with_noise(edit rng, rows, 1e-9), [], [:length, :phase])
  options = Options { ..quiet, tolerance: exactly(1e-5) }
  allowed: List<Freedom> = [:length, :basis, :phase]
  expect compare(Answer.complex_subspace(rows), Answer.complex_subspace(changed), allowed, options)
    .agrees()
}

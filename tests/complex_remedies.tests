// The freedoms that are suggested for complex answers.

import random
import symmetry { Answer, Freedom, Options, compare }
import ./cases { exactly }
import ./complex_disguises { disguised, noisy_case, random_vectors, reordered, valued }
import ./complex_helpers { c, conjugated, random_rows }
import ./disguises { Count, Dimension, Shape }
import ./freedom_sets {
  FreedomBits, complex_freedoms, in_both, random_subset, real_freedoms, small_subset, subset,
}
import ./remedy_checks { Retry }

test "each remedy works, and none is missed or has one to spare" (
  seed: u32,
  shape: Shape,
  count: Count,
  dimension: Dimension,
  bits: FreedomBits,
) {
  set_time_limit(120s)
  var rng = random.new(seed)
  used = subset(complex_freedoms, bits)
  vectors = random_vectors(edit rng, shape, count, dimension)
  case = noisy_case(edit rng, vectors, used, [0.0, 1e-9, 1e-5][rng.below(3)])
  allowed = small_subset(edit rng, complex_freedoms)
  limit = [0.5, 1.01, 10.0][rng.below(3)] * case.noise + 1e-11
  options = Options { ..case.options, tolerance: exactly(limit) }
  found = compare(case.expected, case.actual, allowed, Options { ..options, finds_remedies: true })
  if found.agrees() { return }

  expect not found.has_untried_remedies
  retry = Retry { expected: case.expected, actual: case.actual, allowed, options }
  retry.expect_none_missed(found, [used, random_subset(edit rng, complex_freedoms)])
  retry.expect_just_enough(found.remedies)
}

// At an effort of 1, comparing each of these vectors with all the others costs too much.
test "a shuffled answer with other phases is told so, even if it's conjugated" {
  var rng = random.new(1)
  rows = random_rows(edit rng, 1500, 3)
  values = List.filled_by(1500, at => c(0, F64(at % 3)))
  is_conjugated = each(false, true)
  phased = disguised(edit rng, rows, [], [:phase])
  actual =
    reordered(edit rng, if is_conjugated { conjugated(phased) } else { phased }, values, [:order])
  found = compare(valued(rows, values), actual, [], Options { search_effort: 1 })
  needed: List<Freedom> = if is_conjugated {
    [:order, :phase, :conjugation]
  } else {
    [:order, :phase]
  }

  expect found.remedies.has(needed)
  expect "{found}".ends_with("; not every remedy was tried")
}

test "between real answers, a phase gives a sign's result, and conjugation changes nothing" (
  seed: u32,
  count: Dimension,
  dimension: Dimension,
  bits: FreedomBits,
) {
  set_time_limit(120s)
  var rng = random.new(seed)
  expected = disguises.random_answer(edit rng, :scattered, count, dimension, [:basis])
  actual = disguises.disguised(edit rng, expected, random_subset(edit rng, real_freedoms))
  allowed = in_both(subset(real_freedoms, bits), random_subset(edit rng, real_freedoms))
  renamed = allowed.map(freedom => if freedom is :sign { Freedom.phase } else { freedom })
  found = compare(expected, actual, allowed)
  expect compare(expected, actual, renamed + [:conjugation]) == found
  expect not found.remedies.any(remedy => remedy.has(:phase) or remedy.has(:conjugation))
}

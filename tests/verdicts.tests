// `:differ` means that no allowed alignment is within the tolerance, and `:undecided` is kept for
// when that isn't known.

import random { Rng }
import symmetry { Answer, Comparison, Freedom, Options, compare }
import ./brute_force
import ./cases { exactly, noisy_case, quiet }
import ./disguises { Count, Dimension, Shape, disguised, random_answer, with_noise }
import ./freedom_sets {
  FreedomBits, random_subset, real_freedoms, real_without_basis, subset, subset_count,
  subset_for_seed,
}
import ./helpers { random_rows, size_of }

// Two answers in the plane, and the error of the best alignment that brute force found for them.
data FlatCase { expected: Answer, actual: Answer, allowed: List<Freedom>, least_error: F64 }

// The answers are either unrelated, or alike but for heavy noise and some freedoms of any kind.
fn flat_case(edit rng: Rng, allowed: [Freedom]) -> FlatCase {
  shape = Shape.all[rng.below(2)]
  count = rng.between(1, 4)
  labels = List.filled_by(count, at => F64(if allowed.has(:basis) { max(at, 1) } else { 0 }))
  expected = random_answer(edit rng, shape, count, 2, []).vectors
  actual = if rng.chance(0.5) {
    random_answer(edit rng, shape, count, 2, []).vectors
  } else {
    disguised(
      edit rng,
      with_noise(edit rng, Answer(expected), 0.2),
      random_subset(edit rng, real_without_basis),
    ).vectors
  }

  FlatCase {
    least_error: brute_force.least_error(expected, actual, labels, allowed),
    expected: Answer(expected, labels),
    actual: Answer(actual, labels),
    allowed,
  }
}

fn FlatCase.compare_within(self, limit: F64, search_effort: Size) -> Comparison {
  options = Options {
    tolerance: exactly(limit),
    value_tolerance: exactly(0.0),
    search_effort,
    finds_remedies: false,
  }

  compare(@expected, @actual, @allowed, options)
}

fn may_turn(allowed: [Freedom]) -> Bool { allowed.has(:rotation) or allowed.has(:reflection) }

test "answers that brute force can align never differ, at any effort" (
  seed: u32,
  bits: FreedomBits,
) {
  set_time_limit(120s)
  var rng = random.new(seed)
  case = flat_case(edit rng, subset(real_freedoms, bits))
  for effort in [0, 1, 3, 100] {
    expect case.compare_within(1.0001 * case.least_error + 1e-9, effort).verdict != :differ
  }
}

test "where there's no search, the verdict is brute force's" (seed: u32, bits: FreedomBits) {
  var rng = random.new(seed)
  allowed = subset(real_freedoms, bits).filter(freedom => not may_turn([freedom]))
  case = flat_case(edit rng, allowed)
  expect case.compare_within(case.least_error + 1e-9, 0).verdict == :agree

  // Brute force isn't exact for a skewed basis, or where a factor may wipe something out.
  if case.least_error > 1e-6 and not allowed.has(:length) and not allowed.has(:scale) {
    expect case.compare_within(case.least_error - 1e-9, 0).verdict == :differ
  }
}

// A long run of generated cases found these. Refining stopped at the wrong signs or partners.
test "a search that may have stuck just over the limit doesn't say that the answers differ" {
  seed = each(1213, 6184, 8220, 8870, 10429, 11307, 12321, 12453, 13329, 29347)
  var rng = random.new(seed)
  case = flat_case(edit rng, subset_for_seed(real_freedoms, seed))
  expect case.compare_within(1.0001 * case.least_error + 1e-9, 100).verdict != :differ
}

fn expect_noisy_case_not_to_differ(
  seed: u32,
  shape: Shape,
  count: Count,
  dimension: Dimension,
  drawn: [Freedom],
) {
  var rng = random.new(seed)

  // With free lengths, undoing the disguise might wipe a noisy vector out, which isn't allowed.
  allowed = drawn.filter(freedom => freedom != :length)
  case = noisy_case(edit rng, shape, count, dimension, allowed, [1e-7, 0.03, 0.3][rng.below(3)])
  limit = 1.0001 * case.noise + 1e-12
  if allowed.has(:scale) and size_of(case.expected.vectors) <= 2.0 * limit { return }

  for search_effort in [1, 100] {
    options = Options { ..case.options, tolerance: exactly(limit), search_effort }
    expect compare(case.expected, case.actual, allowed, options).verdict != :differ
  }
}

test "in any dimension, answers never differ at a limit just above their noise" (
  seed: u32,
  shape: Shape,
  count: Count,
  dimension: Dimension,
  bits: FreedomBits,
) {
  expect_noisy_case_not_to_differ(seed, shape, count, dimension, subset(real_freedoms, bits))
}

test "a search that may have missed a tied group's axes doesn't say that the answers differ" {
  expect_noisy_case_not_to_differ(3819217473, :scattered, 4, 2, [:rotation, :reflection, :basis])
}

test "with slight noise and no ties, even a narrow failure is decided" {
  seed = each(0..subset_count(real_without_basis))
  var rng = random.new(seed)
  allowed = subset_for_seed(real_without_basis, seed)
  expected = Answer(random_rows(edit rng, 8, 3))
  actual = disguised(edit rng, with_noise(edit rng, expected, 1e-6), allowed)
  error = compare(expected, actual, allowed, quiet).error
  options = Options { tolerance: exactly(0.99 * error), finds_remedies: false }
  expect compare(expected, actual, allowed, options).verdict == :differ
}

// What the caller is told when remedies cost too much to look for.

import random
import symmetry { Answer, Comparison, Freedom, Options, Tolerance, compare }
import ./cases { noisy_case }
import ./disguises { Count, Dimension, Shape, disguised, random_answer, with_noise }
import ./freedom_sets {
  FreedomBits, real_freedoms, small_subset, subset, subset_count, subset_for_seed,
}
import ./remedy_checks { suggests_some_of }

fn says_cut_short(found: Comparison) -> Bool {
  expect found.has_untried_remedies == "{found}".ends_with("; not every remedy was tried")
  found.has_untried_remedies
}

test "at any effort, the freedoms that made a copy are suggested, or the search says it was cut short" (
  seed: u32,
  shape: Shape,
  count: Count,
  dimension: Dimension,
  used: FreedomBits,
) {
  set_time_limit(120s)
  var rng = random.new(seed)
  case = noisy_case(edit rng, shape, count, dimension, subset(real_freedoms, used), 0.0)
  allowed = small_subset(edit rng, real_freedoms)
  for search_effort in [0, 1, 3] {
    options = Options { ..case.options, search_effort, finds_remedies: true }
    found = compare(case.expected, case.actual, allowed, options)
    expect found.verdict != :differ
      or suggests_some_of(found, subset(real_freedoms, used))
      or says_cut_short(found)
  }
}

test "a small failure isn't said to be cut short, nor is one whose remedies are turned off" (
  seed: u32,
  dimension: Dimension,
  used: FreedomBits,
  given: FreedomBits,
) {
  set_time_limit(120s)
  var rng = random.new(seed)
  expected = random_answer(edit rng, :scattered, 4, dimension, [:basis])
  copied = with_noise(edit rng, expected, [0.0, 0.1][rng.below(2)])
  actual = disguised(edit rng, copied, subset(real_freedoms, used))
  for options in [Options {}, Options { search_effort: 0, finds_remedies: false }] {
    expect not says_cut_short(compare(expected, actual, subset(real_freedoms, given), options))
  }
}

// At an effort of 1, comparing each of these vectors with all the others costs too much.
test "a shuffled answer is told of order, with repeats, labels, noise or other freedoms" {
  set_time_limit(120s)
  optional: List<Freedom> = [:sign, :order, :scale, :length]
  seed = each(0..subset_count(optional))
  drawn = subset_for_seed(optional, seed)
  var rng = random.new(seed)
  shape = each(Shape.scattered, :lattice)
  vectors = random_answer(edit rng, shape, 1200, rng.between(1, 3), []).vectors

  // The order is always shuffled, so whether it was drawn decides if there are labels.
  labels = List.filled_by(if drawn.has(:order) { 1200 } else { 0 }, at => F64(at % 3))
  expected = Answer(vectors, labels)
  relative = [1e-8, 1e-3][rng.below(2)]
  noisy = with_noise(edit rng, expected, [0.0, 0.1 * relative][rng.below(2)])
  used = drawn + [:order]
  options = Options { search_effort: 1, tolerance: Tolerance { relative } }
  expect suggests_some_of(compare(expected, disguised(edit rng, noisy, used), [], options), used)
}

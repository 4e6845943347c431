// What an alignment costs, in steps, so that the tests are the same on every machine.

import random { Rng }
import ../model/answer { Answer }
import ../model/freedom { Allowed, Freedom }
import ../model/options { Options, Tolerance, limits_for }
import ../tests/disguises { Dimension, disguised, with_noise }
import ../tests/freedom_sets { random_subset, real_without_basis }
import ../tests/helpers { random_rows }

const count = 500

// How many times over it takes the work of comparing every pair of vectors.
fn rounds_to_align(expected: Answer, actual: Answer, allowed: [Freedom], relative: F64) -> F64 {
  options = Options { tolerance: Tolerance { relative } }
  limits = limits_for(expected, actual, options, allowed.has(:translation))
  posed = Problem(expected, actual, Allowed.of(allowed), limits)
  var work = Budget { steps: 0.0 }
  if needs_search(posed) {
    work.steps -= search_within(
      posed,
      Goal.exact(),
      cost.budget_for(posed, options.search_effort),
    ).steps_spent
  } else {
    _ = fit.refine(posed, Turn {}, edit work)
  }

  -work.steps / F64(count * count)
}

fn repeated(edit rng: Rng, dimension: Size) -> Answer {
  kinds = random_rows(edit rng, [1, 2, 5, 20][rng.below(4)], dimension)
  Answer(List.filled_by(count, _ => kinds[rng.below(kinds.size)]))
}

test "repeated vectors pass in a few rounds, with rounding noise in either answer or in both" (
  seed: u32,
  dimension: Dimension,
) {
  set_time_limit(120s)
  var rng = random.new(seed)
  allowed = random_subset(edit rng, real_without_basis) + [:order]
  clean = repeated(edit rng, dimension)
  (noise, relative) = [(1e-15, 1e-8), (1e-12, 1e-8), (1e-10, 0.1), (1e-7, 1e-5)][rng.below(4)]
  expected = with_noise(edit rng, clean, [0.0, 1e-16, noise][rng.below(3)])
  noisy = with_noise(edit rng, clean, [0.0, noise][rng.below(2)])
  var twin = copy rng
  without_noise = rounds_to_align(clean, disguised(edit twin, clean, allowed), allowed, relative)
  rounds = rounds_to_align(expected, disguised(edit rng, noisy, allowed), allowed, relative)

  // A search can't stop early unless the copy is exact, and may go on fitting the turn to the
  // noise.
  is_searched = allowed.has(:rotation) or allowed.has(:reflection)
  expect rounds < without_noise + if is_searched { 40.0 } else { 1.0 }
}

test "exact repeats are paired in one round, even if their partners' noise is over the limit" (
  seed: u32,
  dimension: Dimension,
) {
  set_time_limit(120s)
  var rng = random.new(seed)
  clean = repeated(edit rng, dimension)
  noisy = disguised(edit rng, with_noise(edit rng, clean, 1e-7), [:order])
  (expected, actual) = if rng.chance(0.5) { (clean, noisy) } else { (noisy, clean) }
  expect rounds_to_align(expected, actual, [:order], 1e-8) < 1.1
}

test "a copy is paired in one round, however it's been moved and rescaled" (
  seed: u32,
  dimension: Dimension,
) {
  set_time_limit(120s)
  var rng = random.new(seed)
  allowed = [Freedom.order, [Freedom.order, :sign, :scale, :translation][rng.below(4)]]
  expected = Answer(random_rows(edit rng, count, dimension))
  factor = [1.0, 1e-3, 0.7, 10.0][rng.below(4)]

  // A shift doesn't go with free signs.
  reach = if allowed.has(:sign) { 0.0 } else { [0.0, 0.5, 100.0][rng.below(3)] }
  shift = List.filled_by(dimension, _ => reach * rng.normal())
  rows = disguised(edit rng, expected, allowed).vectors
  actual = Answer(rows.map(row => List.filled_by(dimension, i => factor * row[i] + shift[i])))
  expect rounds_to_align(expected, actual, allowed, 1e-8) < 1.1
}

test "with a turn, a moved copy takes under half of the most that a search may, and a rescaled one a few rounds" (
  seed: u32,
) {
  set_time_limit(120s)
  var rng = random.new(seed)
  allowed = [Freedom.order, [Freedom.rotation, :reflection][rng.below(2)]]
  expected = Answer(random_rows(edit rng, count, 3))
  (factor, shift) = [(0.1, 0.0), (1.01, 0.0), (10.0, 0.0), (1.0, 0.5), (3.0, 100.0)][rng.below(5)]
  rows = disguised(edit rng, expected, allowed).vectors
  actual = Answer(rows.map(row => row.map(x => factor * x + shift)))
  expect rounds_to_align(expected, actual, allowed, 1e-8) < if shift == 0.0 { 15.0 } else { 100.0 }
}

test "one point that's far off doesn't make the others slow to pair" (
  seed: u32,
  dimension: Dimension,
) {
  set_time_limit(120s)
  var rng = random.new(seed)
  expected = Answer(random_rows(edit rng, count, dimension + 1))
  var actual = disguised(edit rng, expected, [:order])
  actual.vectors[count - 1][0] += [10.0, 1e3, 1e6][rng.below(3)]
  expect rounds_to_align(expected, actual, [:order], 1e-8) < 10.0
}

// The freedoms that are suggested when answers don't agree.

import random { Rng }
import symmetry { Answer, Freedom, Options, compare }
import ./cases { exactly, noisy_case, quiet }
import ./disguises { Shape, disguised, random_answer, with_noise }
import ./freedom_sets { FreedomBits, random_subset, real_freedoms, small_subset, subset }
import ./helpers { distance, random_rows }
import ./remedy_checks { Retry, suggests_some_of }

const modes = Answer([[1.0, 0.0, 0.0], [0.0, 2.0, 0.0], [0.0, 0.0, 3.0], [1.0, 2.0, 4.0]])

test "a mirror image is told that it needs reflection" {
  image = Answer(modes.vectors.map(row => [row[0], row[1], -row[2]]))
  expect compare(modes, image, [:rotation]).remedies.has([:reflection])
  expect compare(modes, image, [:rotation], quiet).remedies.is_empty()
  expect compare(modes, image, [:reflection]).remedies.is_empty()
}

test "two freedoms are named together if neither is enough" {
  actual = Answer([[0.0, -2.0, 0.0], [1.0, 0.0, 0.0], [0.0, 0.0, 3.0], [1.0, 2.0, 4.0]])
  expect compare(modes, actual).remedies == [[:sign, :order]]
  expect compare(modes, actual, [:sign]).remedies == [[:order]]
}

test "a wrong vector or a wrong value has no remedy" {
  var wrong = copy modes
  wrong.vectors[0][1] = 0.1
  expect compare(modes, wrong).remedies.is_empty()
  expect compare(Answer([[1.0]], [1.0]), Answer([[-1.0]], [2.0])).remedies.is_empty()
}

test "a freedom is no remedy if its factor would overflow" {
  expect compare(Answer([[1e200]]), Answer([[1e-200]])).remedies == [[:translation]]
}

test "more freedoms help exactly when they include a remedy, and no remedy has one to spare" (
  seed: u32,
  used: FreedomBits,
  given: FreedomBits,
  more: FreedomBits,
) {
  set_time_limit(120s)
  var rng = random.new(seed)
  expected = random_answer(edit rng, :scattered, 4, 3, [:basis])
  actual = disguised(edit rng, expected, subset(real_freedoms, used))
  allowed = subset(real_freedoms, given)
  found = compare(expected, actual, allowed)
  retry = Retry { expected, actual, allowed, options: Options {} }
  further = subset(real_freedoms, more)
  expect retry.agrees_with(further) == (found.agrees() or suggests_some_of(found, further))
  retry.expect_just_enough(found.remedies)
}

// Draws a case of any shape and size, with close values, and a limit that's `margin` times its
// noise.
fn expect_right_remedies(edit rng: Rng, deviation: F64, margin: F64) {
  used = random_subset(edit rng, real_freedoms)
  shape = Shape.all[rng.below(3)]
  case = noisy_case(edit rng, shape, rng.between(1, 6), rng.between(1, 4), used, deviation)
  allowed = small_subset(edit rng, real_freedoms)
  options = Options { ..case.options, tolerance: exactly(margin * case.noise + 1e-12) }
  found = compare(case.expected, case.actual, allowed, Options { ..options, finds_remedies: true })
  if found.agrees() {
    expect found.remedies.is_empty()
    return
  }

  retry = Retry { expected: case.expected, actual: case.actual, allowed, options }
  retry.expect_none_missed(found, [used, random_subset(edit rng, real_freedoms)])
  retry.expect_just_enough(found.remedies)
}

test "with noise and any tolerance, each remedy works, and none is missed or has one to spare" (
  seed: u32,
) {
  set_time_limit(120s)
  var rng = random.new(seed)
  deviation = [0.0, 1e-9, 1e-5, 1e-3][rng.below(4)]
  margin = [0.5, 1.01, 10.0][rng.below(3)]
  expect_right_remedies(edit rng, deviation, margin)
}

// A long run of generated cases found these.
test "a remedy isn't missed because a tied group has a zero, or axes that are tied or nearly so" {
  set_time_limit(120s)
  var rng = random.new(each(1105, 1409, 9458, 15285, 15638, 25644, 29116))
  expect_right_remedies(edit rng, 1e-5, 1.01)
}

test "a remedy isn't missed because the turn was fixed by nearly parallel vectors" {
  var rng = random.new(each(0..5))

  // The search prefers the last two to the perpendicular ones, and they magnify the noise.
  expected =
    Answer([[2.0, 0.0, 0.0], [0.0, 1.0, 0.0], [0.0, 0.0, 1.0], [1.0, 1e-3, 0.0], [1.0, 0.0, 1e-3]])
  noisy = with_noise(edit rng, expected, 1e-8)
  actual = disguised(edit rng, noisy, [:order, :rotation])
  options = Options { tolerance: exactly(1.01 * distance(expected.vectors, noisy.vectors)) }
  expect compare(expected, actual, [:order], options).remedies.has([:rotation])
}

test "a mirror that leaves a tied subspace in place is suggested" {
  var rng = random.new(9)
  expected = random_answer(edit rng, :scattered, 4, 3, [:basis])
  actual = disguised(edit rng, expected, [:sign])
  expect compare(expected, actual, [:order, :length]).remedies.has([:reflection, :basis])
}

test "a comparison prints as a line for a test's report" {
  one = Answer([[3.0, 4.0]], [1.0])
  expect "{compare(one, one)}" == "agree: error 0 (limit 5e-8)"
  expect "{compare(one, Answer([[1.0, 4.0 / 3.0]], [1.0]))}"
    == "differ: error 3.33 (limit 5e-8), worst at expected vector 0; would agree with scale, or with length, or with translation"
  expect "{compare(one, Answer(one.vectors, [3.0]))}"
    == "differ: error 0 (limit 5e-8); values differ by 2 (limit 1e-8)"
}

test "a failure among thousands of points that share a few values doesn't take minutes" {
  var rng = random.new(1)
  atoms = Answer(random_rows(edit rng, 1500, 3), List.filled_by(1500, at => F64(at % 3)))
  var moved = copy atoms
  moved.vectors[1][0] += 0.5
  expect compare(atoms, moved, [:rotation]).remedies == [[:length, :basis]]
}

test "a remedy that's too costly for the effort is found with more" {
  var rng = random.new(1)
  expected = Answer(random_rows(edit rng, 1500, 3))
  actual = disguised(edit rng, expected, [:order, :rotation])
  expect compare(expected, actual, [], Options { search_effort: 1 }).remedies.is_empty()
  expect compare(expected, actual, [], Options { search_effort: 10 }).remedies
    == [[:order, :rotation]]
}

test "a shuffled copy of 12,000 points is told that it needs order" {
  var rng = random.new(1)
  expected = Answer(random_rows(edit rng, 12_000, 3))
  found = compare(expected, disguised(edit rng, expected, [:order]))
  expect found.verdict == :differ and found.remedies == [[:order]]
}

test "the line says so if a remedy was too costly to try" {
  var rng = random.new(1)
  expected = Answer(random_rows(edit rng, 1500, 3))
  actual = disguised(edit rng, expected, [:order, :rotation])
  expect "{compare(expected, actual, [], Options { search_effort: 1 })}".ends_with(
    "; not every remedy was tried"
  )
}

test "README.md's example prints what it shows" {
  expected = Answer([[1.0, 0.0, 0.0], [0.0, 1.0, 0.0], [0.0, 0.0, 1.0]], [2.0, 2.0, 5.0])
  actual = Answer([[0.0, 0.0, -1.0], [0.6, 0.8, 0.0], [-0.8, 0.6, 0.0]], [5.0, 2.0, 2.0])
  expect "{compare(expected, actual, [:sign, :order])}"
    == "differ: error 0.894 (limit 1.73e-8), worst at expected vector 0; would agree with rotation, or with reflection, or with basis"

  found = compare(expected, actual, [:sign, :order, :basis])
  expect "{found.verdict}, paired with {found.transformation.pairing.sources}"
    == "agree, paired with [1, 2, 0]"
}

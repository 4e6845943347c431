// A turn together with signs, order, lengths or bases.

import random
import symmetry { Answer, Freedom, Options, Tolerance, compare }
import ./disguises { Count, Dimension, Shape, disguised, random_answer, with_noise }
import ./freedom_sets { FreedomBits, real_freedoms, subset, subset_count, subset_for_seed }
import ./helpers { cube, distance, random_rows, signed_permutations }

test "answers that differ only in allowed ways agree" (
  seed: u32,
  shape: Shape,
  count: Count,
  dimension: Dimension,
  bits: FreedomBits,
) {
  var rng = random.new(seed)
  freedoms = subset(real_freedoms, bits)
  expected = random_answer(edit rng, shape, count, dimension, freedoms)
  expect compare(expected, disguised(edit rng, expected, freedoms), freedoms).agrees()
}

test "with any set of freedoms, the error is no more than the noise, pass or fail" {
  seed = each(0..subset_count(real_freedoms))
  var rng = random.new(seed)
  freedoms = subset_for_seed(real_freedoms, seed)
  expected = random_answer(edit rng, :scattered, 8, 3, freedoms)
  noisy = with_noise(edit rng, expected, 1e-5)
  relative = each(1e-8, 1e-4)
  options = Options { tolerance: Tolerance { relative } }
  found = compare(expected, disguised(edit rng, noisy, freedoms), freedoms, options)
  expect found.error <= distance(expected.vectors, noisy.vectors) + 1e-12

  // Free mixing of tied groups that span the whole space can absorb all of the noise.
  is_absorbed = freedoms.has(:basis) and freedoms.has(:length) and found.error < 1e-12
  expect found.agrees() == (relative == 1e-4 or is_absorbed)
}

test "for unrelated answers, the search does as well as trying every order and sign" {
  var rng = random.new(each(0..10))
  turning = each(Freedom.rotation, :reflection)
  expected = Answer(random_rows(edit rng, 4, 3))
  actual = random_rows(edit rng, 4, 3)
  found = compare(expected, Answer(actual), [turning, :order, :sign])
  for rows in signed_permutations(actual) {
    expect found.error <= compare(expected, Answer(rows), [turning]).error + 1e-9
  }
}

test "a shuffled mirror image differs, and is undecided if the search is given no effort" {
  var rng = random.new(each(0..5))
  expected = Answer(random_rows(edit rng, 12, 3))
  actual = disguised(edit rng, expected, [:reflection, :rotation, :order])
  expect compare(expected, actual, [:rotation, :order]).verdict == :differ
  expect compare(expected, actual, [:rotation, :order], Options { search_effort: 0 }).verdict
    == :undecided
}

test "a shape with thousands of symmetries is matched" {
  var rng = random.new(1)
  freedoms = [Freedom.order, :scale, each(Freedom.rotation, :reflection)]
  expected = Answer(cube(5))
  expect compare(expected, disguised(edit rng, expected, freedoms), freedoms).agrees()
}

test "one wrong point stands out in a shuffled and rotated cloud" {
  var rng = random.new(each(0..5))
  expected = Answer(random_rows(edit rng, 40, 3))
  var wrong = copy expected
  wrong.vectors[17][0] += 0.3
  found = compare(expected, disguised(edit rng, wrong, [:rotation, :order]), [:rotation, :order])
  expect found.verdict == :differ and found.error <= 0.3
  expect found.distances.find_max_by(gap => gap) == 17
}

test "subspaces that have no axes of their own are matched" {
  var rng = random.new(each(0..10))
  turning = each(Freedom.rotation, :reflection)

  // Every direction in either of these planes makes the same angle with the other plane.
  planes = Answer(
    [[1.0, 0.0, 0.0, 0.0], [0.0, 1.0, 0.0, 0.0], [0.1, 0.0, 1.0, 0.0], [0.0, 0.1, 0.0, 1.0]],
    [1.0, 1.0, 2.0, 2.0],
  )

  frame =
    Answer(random_answer(edit rng, :orthonormal, 6, 6, []).vectors, [1.0, 1.0, 1.0, 2.0, 2.0, 2.0])
  for expected in [planes, frame] {
    actual = disguised(edit rng, expected, [turning, :basis, :order])
    expect compare(expected, actual, [turning, :basis, :order]).error < 1e-11
  }
}

// A long run of generated cases found these, which are full of accidental symmetries.
test "tied groups are matched even if their axes are tied by chance" {
  seed = each(102, 996, 1643, 5343, 7769, 25466, 31834, 49378, 63321, 74872, 166367, 197747)
  var rng = random.new(seed)
  freedoms = subset_for_seed(real_freedoms, seed)
  shape = Shape.all[rng.below(3)]
  count = rng.between(1, 12)
  dimension = rng.between(1, 6)
  expected = random_answer(edit rng, shape, count, dimension, freedoms)
  same = with_noise(edit rng, expected, 0.0)  // That run drew these numbers too.
  expect compare(expected, disguised(edit rng, same, freedoms), freedoms).agrees()
}

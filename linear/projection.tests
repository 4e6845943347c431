import random
import ../tests/complex_helpers { Rows, c, distance, i, one, product, random_rows, zero }
import ./mixing

type Extent = Int where 1 <= it <= 4

test "a clear group gets the mixing that its singular terms give" (
  seed: u32,
  count: Extent,
  spare: Extent,
) {
  var rng = random.new(seed)
  targets = random_rows(edit rng, count, count + spare - 1)
  sources = random_rows(edit rng, count, count + spare - 1)
  weights = clear_mixing(targets, sources, 1e-8) else panic("scattered vectors are clear")
  expect distance(weights, mixing.invertible_choices(targets, sources, 1e-8, 0.0)[0]) < 1e-8
}

test "a group isn't clear if either side or their overlap lacks a direction, or nearly does" {
  plane: Rows = [[one, zero, zero], [zero, i, zero]]
  second = each(c(0), c(0, 1e-11))
  other: Rows = [[i, zero, zero], [each(zero, one), second, each(zero, one)]]
  expect clear_mixing(other, plane, 0.0) is none
  expect clear_mixing(plane, [[one, zero, zero], [i, second, zero]], 0.0) is none
  expect clear_mixing(plane, plane, 1.0) is none
  expect clear_mixing(plane + plane, plane + plane, 0.0) is none
}

import random
import ../tests/complex_helpers as complex
import ../tests/helpers { determinant, distance, is_orthonormal, product, random_rows }

type Extent = Int where 1 <= it <= 4

test "a mixing is orthogonal or invertible, whatever the ranks" (
  seed: u32,
  count: Extent,
  ranks: (Extent, Extent),
) {
  var rng = random.new(seed)
  axes = vector.axes<F64>(4)
  targets = product(random_rows(edit rng, count, ranks.0), axes[..ranks.0])
  sources = product(random_rows(edit rng, count, ranks.1), axes[4 - ranks.1..])
  expect is_orthonormal(best_orthogonal(targets, sources))
  expect determinant(best_invertible(targets, sources)).abs() > 1e-9
}

test "any set that spans a subspace is mixed into any other" (
  seed: u32,
  rank: Extent,
  spare: Extent,
) {
  var rng = random.new(seed)
  basis = random_rows(edit rng, rank, 5)
  targets = product(random_rows(edit rng, rank + spare - 1, rank), basis)
  sources = product(random_rows(edit rng, rank + spare - 1, rank), basis)
  expect distance(targets, product(best_invertible(targets, sources), sources)) < 1e-9
}

test "a complex mixing is unitary or invertible, whatever the ranks" (
  seed: u32,
  count: Extent,
  ranks: (Extent, Extent),
) {
  var rng = random.new(seed)
  axes = complex.random_unitary(edit rng, 4)
  targets = complex.product(complex.random_rows(edit rng, count, ranks.0), axes[..ranks.0])
  sources = complex.product(complex.random_rows(edit rng, count, ranks.1), axes[4 - ranks.1..])
  expect complex.is_orthonormal(best_orthogonal(targets, sources))
  expect complex.extents(best_invertible(targets, sources)).all(extent => extent > 1e-9)
}

test "a complex subspace is mixed into any other set that spans it, however faint a member is" (
  seed: u32,
  rank: Extent,
  spare: Extent,
) {
  var rng = random.new(seed)
  basis = complex.random_rows(edit rng, rank, 5)
  var targets = complex.product(complex.random_rows(edit rng, rank + spare - 1, rank), basis)
  faintness = each(1.0, 1e-20)
  targets[0] = targets[0].map(z => z * faintness)
  sources = complex.product(complex.random_rows(edit rng, rank + spare - 1, rank), basis)
  expect invertible_choices(targets, sources, 2e-8, 1e-8)
    .any(weights => complex.distance(targets, complex.product(weights, sources)) < 1e-9)
}

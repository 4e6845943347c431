import random
import ../tests/complex_helpers as complex
import ../tests/helpers {
  determinant, distance, dot, is_close, is_orthonormal, mirrored, random_rows, rotated,
}

type Extent = Int where 1 <= it <= 5
type Thinness = Int where 0 <= it <= 18

test "a turn is found to full precision, however thin the shape" (
  seed: u32,
  count: Extent,
  dimension: Extent,
  thinness: Thinness,
) {
  var rng = random.new(seed)
  var thin = random_rows(edit rng, count, dimension)
  for edit row in thin {
    for i in 1..row.size { row[i] *= F64(0.1).powi(thinness) }
  }

  shape = rotated(edit rng, thin)
  turned = rotated(edit rng, shape)
  expect distance(shape, best_rotation(shape, turned, false).apply_to_all(turned)) < 1e-13

  image = mirrored(edit rng, turned)
  expect distance(shape, best_rotation(shape, image, true).apply_to_all(image)) < 1e-13
  expect distance(turned, best_mirror(turned, image).apply_to_all(image)) < 1e-13
}

test "the best rotation has determinant 1, and no random turn beats the best" (
  seed: u32,
  count: Extent,
  dimension: Extent,
) {
  var rng = random.new(seed)
  targets = random_rows(edit rng, count, dimension)
  sources = random_rows(edit rng, count, dimension)
  rotation = best_rotation(targets, sources, false)
  matrix = rotation.matrix(dimension)
  expect is_orthonormal(matrix) and is_close(determinant(matrix), 1.0)

  rotation_error = distance(targets, rotation.apply_to_all(sources))
  mirror_error = distance(targets, best_mirror(targets, sources).apply_to_all(sources))
  for _ in 0..30 {
    expect rotation_error <= distance(targets, rotated(edit rng, sources)) + 1e-12
    expect mirror_error <= distance(targets, mirrored(edit rng, sources)) + 1e-12
  }
}

test "in the plane, the angle is the one from the textbook formula" (seed: u32, count: Extent) {
  var rng = random.new(seed), along = 0.0, across = 0.0
  targets = random_rows(edit rng, count, 2)
  sources = random_rows(edit rng, count, 2)
  for at, source in sources {
    along += dot(source, targets[at])
    across += source[0] * targets[at][1] - source[1] * targets[at][0]
  }

  angle = across.atan2(along)
  matrix = best_rotation(targets, sources, false).matrix(2)
  expect distance(matrix, [[angle.cos(), -angle.sin()], [angle.sin(), angle.cos()]]) < 1e-10
}

test "a unitary map is found to full precision, and no random one beats the best" (
  seed: u32,
  count: Extent,
  dimension: Extent,
  thinness: Thinness,
) {
  var rng = random.new(seed)
  var thin = complex.random_rows(edit rng, count, dimension)
  for edit row in thin {
    for i in 1..row.size { row[i] *= F64(0.1).powi(thinness) }
  }

  shape = complex.product(thin, complex.random_unitary(edit rng, dimension))
  turned = complex.product(shape, complex.random_unitary(edit rng, dimension))
  expect complex.distance(shape, best_isometry(shape, turned).apply_to_all(turned)) < 1e-13

  others = complex.random_rows(edit rng, count, dimension)
  best = best_isometry(shape, others)
  expect complex.is_orthonormal(best.matrix(dimension))
  for _ in 0..30 {
    tried = complex.product(others, complex.random_unitary(edit rng, dimension))
    expect complex.distance(shape, best.apply_to_all(others))
      <= complex.distance(shape, tried) + 1e-12
  }
}

import random
import ../tests/complex_helpers as complex
import ../tests/helpers { distance, is_orthonormal, product, random_rows, times }

type Extent = Int where 1 <= it <= 7

test "the singular terms are orthonormal, and add up to the matrix" (
  seed: u32,
  height: Extent,
  width: Extent,
  rank: Extent,
) {
  var rng = random.new(seed)
  mixing = random_rows(edit rng, height, rank)
  matrix = product(mixing, random_rows(edit rng, rank, width))
  terms = singular_terms(matrix)
  expect terms.map(term => -term.size).is_sorted()

  kept = terms.filter(term => term.size > 1e-12)
  expect kept.size == min(rank, min(height, width))
  lefts = kept.map(term => term.left)
  expect is_orthonormal(lefts) and is_orthonormal(kept.map(term => term.right))
  rebuilt = product(vector.transposed(lefts), kept.map(term => times(term.right, term.size)))
  expect distance(matrix, rebuilt) < 1e-12
}

test "a complex matrix's terms are orthonormal, and add up to it" (
  seed: u32,
  height: Extent,
  width: Extent,
  rank: Extent,
) {
  var rng = random.new(seed)
  mixing = complex.random_rows(edit rng, height, rank)
  matrix = complex.product(mixing, complex.random_rows(edit rng, rank, width))
  kept = singular_terms(matrix).filter(term => term.size > 1e-12)
  expect kept.size == min(rank, min(height, width))

  lefts = kept.map(term => term.left)
  expect complex.is_orthonormal(lefts) and complex.is_orthonormal(kept.map(term => term.right))
  rights = kept.map(term => term.right.map(z => z * term.size))
  expect complex.distance(matrix, complex.product(vector.transposed(lefts), rights)) < 1e-12
}

test "the matrix multiplies each eigenvector by its value" (seed: u32, size: Extent) {
  var rng = random.new(seed)
  half = random_rows(edit rng, size, size)
  matrix = List.filled_by(size, i => List.filled_by(size, j => half[i][j] + half[j][i]))
  pairs = eigenpairs(matrix)
  directions = pairs.map(pair => pair.direction)
  expect is_orthonormal(directions) and pairs.map(pair => pair.value).is_sorted()
  expect distance(product(directions, matrix), pairs.map(pair => times(pair.direction, pair.value)))
    < 1e-12
}

expect singular_terms([[0.0, 0.0], [0.0, 0.0]]).map(term => term.size) == [0.0, 0.0]

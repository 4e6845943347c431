// The turn that brings each source nearest to its target, in the least-squares sense.

import ./isometry { Isometry, compress, onto_axes }
import ./jacobi
import ./scalar { Scalar }
import ./turn { Turn }
import ./vector { Vector }

// The best rotation, or with `may_reflect` the best turn of either handedness (Kabsch's algorithm).
pub fn best_rotation(targets: [Vector], sources: [Vector], may_reflect: Bool) -> Turn {
  require targets.size == sources.size
  claim may_reflect or not result.reflects()

  (to_axes, from_axes) = matching_axes(targets, sources)
  dimension = vector.width(targets)
  mirrors = with_few_mirrors(to_axes.then(from_axes), dimension).mirrors
  var best = Turn { mirrors: mirrors.map(mirror => mirror.normal) }
  if best.reflects() and not may_reflect {
    // The last axis has the least correlation, so it's the cheapest one to get wrong.
    best.mirrors.push(from_axes.apply(vector.axis<F64>(dimension, dimension - 1)))
  }

  best
}

// The best orthogonal or unitary map.
pub fn best_isometry<T: Scalar>(targets: [List<T>], sources: [List<T>]) -> Isometry<T> {
  require targets.size == sources.size

  (to_axes, from_axes) = matching_axes(targets, sources)
  with_few_mirrors(to_axes.then(from_axes), vector.width(targets))
}

// The best map, in two halves: from the sources to axes in order of their correlation, and from
// those to the targets.
fn matching_axes<T: Scalar>(targets: [List<T>], sources: [List<T>]) -> (Isometry<T>, Isometry<T>) {
  // Compressing keeps the matrix small if the vectors are long. It also gives a thin shape's small
  // extents their own coordinates, where squaring doesn't lose them beside the large ones.
  target = compress(targets)
  source = compress(sources)
  terms = jacobi.singular_terms(correlation(source.rows, target.rows))
  lefts = terms.map(term => term.left)
  rights = terms.map(term => vector.conjugated(term.right))
  to_axes = source.turn.then(onto_axes_within(vector.width(sources), lefts))
  (to_axes, target.turn.then(onto_axes_within(vector.width(targets), rights)).inverse())
}

// The best single mirror, or no mirror if none helps.
pub fn best_mirror(targets: [Vector], sources: [Vector]) -> Turn {
  require targets.size == sources.size
  claim result.mirrors.size <= 1

  // A mirror with normal u adds 2 u^T S u to the squared error, where S is the correlation plus its
  // transpose.
  both = compress(targets + sources)
  swapped = both.rows[targets.size..] + both.rows[..targets.size]
  pairs = jacobi.eigenpairs(correlation(both.rows, swapped))
  if pairs.is_empty() or pairs[0].value >= 0.0 { return Turn {} }
  Turn { mirrors: [both.turn.inverse().apply(padded(pairs[0].direction, vector.width(targets)))] }
}

// If one mirror takes the second moments of the sources to different ones of the targets, then its
// normal is among those returned. The moments differ by u w^T + w u^T, for the normal u and some w
// that's perpendicular to it, so the outermost eigenvectors lie halfway between u and w.
pub fn mirrors_between_moments(targets: [Vector], sources: [Vector]) -> List<Vector> {
  both = compress(targets + sources)
  signed =
    both.rows[..targets.size] + both.rows[targets.size..].map(row => vector.scaled(row, -1.0))
  pairs = jacobi.eigenpairs(correlation(both.rows, signed))
  if pairs.size < 2 { return [] }

  [1.0, -1.0].map(sign => {
    var normal = copy pairs[0].direction
    vector.add_multiple(edit normal, pairs[pairs.size - 1].direction, sign)
    both.turn.inverse().apply(padded(vector.direction(normal), vector.width(targets)))
  })
}

// The matrix a^T b, with b conjugated.
fn correlation<T: Scalar>(a: [List<T>], b: [List<T>]) -> List<List<T>> {
  vector.product(vector.transposed(a), b.map(row => vector.conjugated(row)))
}

fn onto_axes_within<T: Scalar>(dimension: Size, rows: [List<T>]) -> Isometry<T> {
  onto_axes(rows.map(row => padded(row, dimension)))
}

fn padded<T: Scalar>(take row: List<T>, dimension: Size) -> List<T> {
  row.grow_to(dimension, T(0))
  row
}

// The same map, with at most one mirror for each dimension.
fn with_few_mirrors<T: Scalar>(take long: Isometry<T>, dimension: Size) -> Isometry<T> {
  if long.mirrors.size <= dimension { return long }
  onto_axes(long.matrix(dimension).map(row => vector.conjugated(row)))
}

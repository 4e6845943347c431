// The best invertible mixing of a group that's far from degenerate. It's only a least-squares
// problem then, and solving it by triangles is many times quicker than finding singular terms.

import ./isometry { onto_axes }
import ./scalar { Scalar }
import ./vector

// A group is clear if it spans every direction by more than this share of its size.
const clear_share = 1e-10

// The weights that take the sources to the targets' projections onto their span. Returns none
// unless both are clear, and those projections have every extent over `short`.
pub fn clear_mixing<T: Scalar>(
  targets: [List<T>],
  sources: [List<T>],
  short: F64,
) -> List<List<T>>? {
  if sources.size > vector.width(sources) { return none }

  units = vector.directions(sources)
  triangle = in_axes_of(units, units)
  projections = in_axes_of(units, targets)
  least = max(short, clear_share * vector.total_length(targets))
  if not (spans(triangle, clear_share) and spans(in_axes_of(projections, projections), least)) {
    return none
  }

  lengths = sources.map(row => vector.length(row))
  projections.map(row => {
    weights = solved(triangle, row)
    List.filled_by(weights.size, at => weights[at] / lengths[at])
  })
}

// The rows' coordinates in the span of `basis`, along axes of which its row i needs only the first
// i + 1.
fn in_axes_of<T: Scalar>(basis: [List<T>], rows: [List<T>]) -> List<List<T>> {
  onto_axes(basis).apply_to_all(rows).map(row => copy row[..basis.size])
}

// Whether every extent is sure to be over `least`. A singular triangle's inverse isn't finite.
fn spans<T: Scalar>(triangle: [List<T>], least: F64) -> Bool {
  inverse = vector.axes<T>(triangle.size).map(axis => solved(triangle, axis))
  vector.total_length(inverse) * least < 1.0
}

// The weights that make `target` from a triangle's rows.
fn solved<T: Scalar>(triangle: [List<T>], take target: List<T>) -> List<T> {
  for at, row in reverse triangle {
    weight = target[at] / row[at]
    vector.add_multiple(edit target[..at], row[..at], -weight)
    target[at] = weight
  }

  target
}

// Changes of basis. Row i of a mixing matrix has the weights that make target i from the sources.

import math
import ./jacobi { Term }
import ./procrustes
import ./turn { onto_axes }
import ./vector { Vector }

// Among unit vectors, a direction with no more extent than this is only rounding.
const negligible_extent = 1e-13

// The best orthogonal mixing, which takes one orthonormal basis to another.
pub fn best_orthogonal(targets: [Vector], sources: [Vector]) -> List<Vector> {
  found = procrustes.best_rotation(vector.transposed(targets), vector.transposed(sources), true)
  found.matrix(targets.size)
}

// An invertible mixing that takes the sources to the targets' projections onto their span. A
// direction that the targets have no use for is kept, and so counts as error. If it were dropped, a
// plane would pass for any line in it.
pub fn best_invertible(targets: [Vector], sources: [Vector]) -> List<Vector> {
  var weights = invertible_for_units(vector.directions(targets), vector.directions(sources))
  source_lengths = sources.map(row => length_or_one(row))
  for at, target in targets {
    target_length = length_or_one(target)
    for column, length in source_lengths { weights[at][column] *= target_length / length }
  }

  weights
}

// The terms that span the same subspace as some unit vectors.
pub fn spanning_terms(units: [Vector]) -> List<Term> {
  jacobi.singular_terms(units).filter(term => term.size > negligible_extent)
}

// The mixing is built as a product of turns and nonzero stretches, so it can't be singular.
fn invertible_for_units(targets: [Vector], sources: [Vector]) -> List<Vector> {
  var span = spanning_terms(sources)
  span.truncate(spanning_terms(targets).size)

  // The targets' coordinates in the span's orthonormal basis.
  projection =
    jacobi.singular_terms(span.map(term => targets.map(row => math.dot(row, term.right))))
  to_axes = onto_axes(span.map(term => term.left))
  from_axes = onto_axes(projection.map(term => term.right)).inverse()

  columns = vector.identity(targets.size).map(unit => {
    var point = to_axes.apply(unit)
    in_span = List.filled_by(span.size, at => point[at] / span[at].size)
    for at, term in projection {
      extent = if term.size > negligible_extent { term.size } else { 1.0 }
      point[at] = extent * math.dot(term.left, in_span)
    }

    from_axes.apply(point)
  })

  vector.transposed(columns)
}

// What `direction` divided the row by.
fn length_or_one(row: [F64]) -> F64 {
  length = vector.length(row)
  if length == 0.0 { 1.0 } else { length }
}

// Changes of basis. Row i of a mixing matrix has the weights that make target i from the sources.
// The weights are complex if the vectors are, and no mixing ever conjugates one.

part faint_group

import math
import ./isometry { onto_axes }
import ./jacobi { Term }
import ./procrustes
import ./scalar { Scalar }
import ./vector

// Among unit vectors, a direction with no more extent than this is only rounding.
const negligible_extent = 1e-13

// The best orthogonal or unitary mixing, which takes one orthonormal basis to another.
pub fn best_orthogonal<T: Scalar>(targets: [List<T>], sources: [List<T>]) -> List<List<T>> {
  found = procrustes.best_isometry(vector.transposed(targets), vector.transposed(sources))
  found.matrix(targets.size)
}

// Invertible mixings, of which one is the best. None takes a direction that's no more than `short`
// among the targets to under half of that, unless the sources had no more of it to begin with. One
// that's no more than `faint` counts as a zero, unless the sources have it too.
pub fn invertible_choices<T: Scalar>(
  targets: [List<T>],
  sources: [List<T>],
  short: F64,
  faint: F64,
) -> List<List<List<T>>> {
  // Shrinking would be the only way to come nearer to zeros.
  target_size = vector.total_length(targets)
  if target_size == 0.0 { return [] }

  wanted = extents(targets)
  if wanted.all(extent => extent > short) { return exact_choices(targets, sources, target_size) }

  // A vector that's only noise has a direction like any other, so in some choices the sources'
  // lengths have to count.
  source_size = max(vector.total_length(sources), F64.smallest_normal())
  sized = sources.map(row => row.map(x => x / source_size))
  group = FaintGroup(targets, faint)
  var choices = List<List<List<T>>>(), by_extent = List<List<List<T>>>()
  if vector.total_length(group.clear) > 0.0 {
    choices = exact_choices(group.clear, sources, target_size)
    clear = group.clear.map(row => row.map(x => x / target_size))
    weights = invertible_for_units(clear, sized, short / target_size)
    by_extent.push(weights.map(row => vector.scaled(row, target_size / source_size)))
  }

  given = extents(sources)
  least = List.filled_by(wanted.size, at => {
    min(wanted[at] / 2.0, given[at] * target_size / source_size) - negligible_extent * target_size
  })

  // Losing half of a direction that isn't short fails anyway, and may still be the best fit.
  first_short = wanted.count(extent => extent > short)
  choices.retain(weights => keeps(weights, sources, least, 0))
  by_extent.retain(weights => keeps(weights, sources, least, first_short))
  choices = (choices + by_extent).map(weights => group.facing(weights, sources))
  for reach in group.reaching(sources) {
    // A faint direction that's reached may take the rank of a wider one that counts as a zero.
    end = if reach.has_faint { wanted.count(extent => extent > faint) } else { wanted.size }
    if keeps(reach.weights, sources, least[..end], first_short) { choices.push(reach.weights) }
  }

  choices
}

// Whether the mixed sources have at least these extents, from the rank `first` on.
fn keeps<T: Scalar>(weights: [List<T>], sources: [List<T>], least: [F64], first: Int) -> Bool {
  left = extents(vector.product(weights, sources))
  for at in first..least.size {
    if left[at] < least[at] { return false }
  }

  true
}

// The first reaches a target however short it is. But that may take huge weights, whose rounding
// spoils the long targets too. In the second, rounding stays small beside the group's size.
fn exact_choices<T: Scalar>(
  targets: [List<T>],
  sources: [List<T>],
  size: F64,
) -> List<List<List<T>>> {
  [best_invertible(targets, sources), best_invertible(targets, sources, size)]
}

// The singular values, largest first.
pub fn extents<T: Scalar>(rows: [List<T>]) -> List<F64> {
  jacobi.singular_terms(rows).map(term => term.size)
}

// An invertible mixing that takes the sources to the targets' projections onto their span. A
// direction that the targets have no use for is kept, and so counts as error. If it were dropped, a
// plane would pass for any line in it. Each target is measured in `unit`, or else in its own
// length.
fn best_invertible<T: Scalar>(
  targets: [List<T>],
  sources: [List<T>],
  unit: F64? = none,
) -> List<List<T>> {
  units = targets.map(row => unit else length_or_one(row))
  measured = List.filled_by(targets.size, at => targets[at].map(x => x / units[at]))
  var weights = invertible_for_units(measured, vector.directions(sources), 0.0)
  source_lengths = sources.map(row => length_or_one(row))
  for at, target_unit in units {
    for column, length in source_lengths { weights[at][column] *= target_unit / length }
  }

  weights
}

// The terms that span the same subspace as some unit vectors.
pub fn spanning_terms<T: Scalar>(units: [List<T>]) -> List<Term<T>> {
  jacobi.singular_terms(units).filter(term => term.size > negligible_extent)
}

// The mixing is built as a product of turns and nonzero stretches, so it can't be singular.
fn invertible_for_units<T: Scalar>(
  targets: [List<T>],
  sources: [List<T>],
  short: F64,
) -> List<List<T>> {
  wanted = spanning_terms(targets)
  var span = spanning_terms(sources)
  span.truncate(wanted.size)

  // The targets' coordinates in the span's orthonormal basis.
  projection =
    jacobi.singular_terms(span.map(term => targets.map(row => vector.inner(row, term.right))))
  to_axes = onto_axes(span.map(term => term.left))
  from_axes = onto_axes(projection.map(term => term.right)).inverse()
  new_extents = List.filled_by(projection.size, at => {
    best = projection[at].size
    if wanted[at].size <= short { return max(best, min(wanted[at].size / 2.0, span[at].size)) }
    if best > negligible_extent { best } else { 1.0 }
  })

  columns = vector.axes<T>(targets.size).map(unit => {
    var point = to_axes.apply(unit)
    in_span = List.filled_by(span.size, at => point[at] / span[at].size)
    for at, term in projection { point[at] = math.dot(term.left, in_span) * new_extents[at] }

    from_axes.apply(point)
  })

  vector.transposed(columns)
}

// What `direction` divided the row by.
fn length_or_one<T: Scalar>(row: [T]) -> F64 {
  length = vector.length(row)
  if length == 0.0 { 1.0 } else { length }
}

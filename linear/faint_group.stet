// Mixing toward targets that have faint members or directions, which may be true ones or only
// rounding. Each counts as a zero, unless the sources have it too.

part of mixing

// A partner may only be shrunk to fit something faint if it ends up within this share of its
// length.
pub const faint_leeway = 0.01

// Jacobi's method gives up on rows that are far shorter than this beside the others.
const shortest_decomposed = 1e-45
const widest_gap = 1e-20

type FaintGroup<T: Scalar> {
  targets: [List<T>],
  // The largest length or extent that's faint.
  limit: F64,
  // The targets' principal directions, or none at all if nothing about them is faint.
  directions: List<Term<T>>,
  // The targets with zeros in place of all that's faint.
  clear: List<List<T>>,
}

fn FaintGroup.new(targets: [List<T>], limit: F64) -> FaintGroup<T> {
  directions = principal_directions(targets)
  has_faint = directions.any(term => term.size <= limit)
    or targets.any(row => 0.0 < vector.length(row) <= limit)
  if not has_faint {
    return FaintGroup { targets, limit, directions: [], clear: targets }
  }

  long = targets.map(row => vector.scaled(row, if vector.length(row) > limit { 1.0 } else { 0.0 }))
  clear = projected(long, principal_directions(long).filter(term => term.size > limit))
  FaintGroup { targets, limit, directions, clear }
}

// The singular terms, largest first. It keeps those of the shortest rows, and leaves out any that
// is only the rounding of longer ones.
pub fn principal_directions<T: Scalar>(rows: [List<T>]) -> List<Term<T>> {
  units = vector.directions(rows)
  span = spanning_terms(units)
  size = max(vector.total_length(rows), F64.smallest_normal())
  lengths = closed_up(rows.map(row => vector.length(row) / size))
  relative =
    List.filled_by(rows.size, at => vector.scaled(coordinates(units[at], span), lengths[at]))
  axes = span.map(term => term.right)
  jacobi.singular_terms(relative).map(term => Term {
    size: term.size * size,
    left: term.left,
    right: vector.product([term.right], axes)[0],
  })
}

// Lengths of at most 1, with any huge gaps between them narrowed so that they can be decomposed.
// Rows on either side of such a gap have no effect on each other's directions, however wide it is.
fn closed_up(take lengths: List<F64>) -> List<F64> {
  var previous = 1.0, raised = 1.0
  for at in List<Int>.filled_by(lengths.size, at => at).sorted_by(at => -lengths[at]) {
    raised *= if lengths[at] > widest_gap * previous { lengths[at] / previous } else { widest_gap }
    previous = replace(edit lengths[at], max(raised, shortest_decomposed))
  }

  lengths
}

// A mixing toward the clear targets leaves the sources' spare directions at any angle. This turns
// them to face the faint ones, as an untied vector's sign would be chosen, and shrinks nothing.
fn FaintGroup.facing(self, take weights: List<List<T>>, sources: [List<T>]) -> List<List<T>> {
  rounding = negligible_extent * vector.total_length(@targets)
  faint = @directions.filter(term => rounding < term.size <= @limit)
  if faint.is_empty() { return weights }

  var mixed = projected(vector.product(weights, sources), faint)
  for at, row in @clear { vector.add_multiple(edit mixed[at], row, T(1)) }
  best = procrustes.best_isometry(vector.transposed(@targets), vector.transposed(mixed))
  vector.transposed(best.apply_to_all(vector.transposed(weights)))
}

// `has_faint` says whether the weights make any of the targets' faint directions.
type Reach<T: Scalar> { weights: List<List<T>>, has_faint: Bool }

// Invertible mixings that also reach each faint direction that the sources have.
fn FaintGroup.reaching(self, sources: [List<T>]) -> List<Reach<T>> {
  if @directions.is_empty() { return [] }

  // With each source at length 1, a faint target is given as much that's spare as a zero is.
  own_sizes =
    @targets.map(row => if vector.length(row) > @limit { vector.length(row) } else { 1.0 })
  by_direction = @mixing(sources, sources.map(row => length_or_one(row)), own_sizes)

  // The sources are evened out with the group, unless all of that is faint.
  source_size = max(vector.total_length(sources), F64.smallest_normal())
  is_all_faint = @directions.all(term => term.size <= @limit)
  size = if is_all_faint { source_size } else { vector.total_length(@targets) }
  by_extent =
    @mixing(sources, List.filled(sources.size, source_size), List.filled(sources.size, size))
  [by_direction, by_extent].filter_map(found => found)
}

// Each source is measured in its unit. Their widest directions make the targets, and the spare ones
// are kept, each target's share of them multiplied by its `spare_sizes`. Returns none if that would
// be singular.
fn FaintGroup.mixing(self, sources: [List<T>], units: [F64], spare_sizes: [F64]) -> Reach<T>? {
  measured = List.filled_by(sources.size, at => sources[at].map(x => x / units[at]))
  var span = spanning_terms(measured), reached = copy @directions

  // Each direction that's missed makes another of the sources' spare, which may lose a further one.
  loop {
    span.truncate(reached.size)
    count = reached.size
    reached.retain(
      term => term.size > @limit or points_along(vector.length(coordinates(term.right, span)))
    )
    if reached.size == count { break }
  }

  overlaps = reached.map(term => coordinates(term.right, span))
  if reached.is_empty()
      or extents(overlaps).count(extent => extent > negligible_extent) < reached.size {
    return none
  }

  inverse = span.map(term => vector.scaled(vector.conjugated(term.left), 1.0 / term.size))
  recipes = vector.product(overlaps, inverse)
  var weights = vector.product(@targets.map(row => coordinates(row, reached)), recipes)
  to_axes = onto_axes(span.map(term => term.left))
  from_axes = onto_axes(reached.map(term => term.left)).inverse()
  for column, unit in units {
    var spare = to_axes.apply(vector.axis<T>(units.size, column))
    spare[..span.size].fill(T(0))
    for at, share in from_axes.apply(spare) {
      weights[at][column] = (weights[at][column] + share * spare_sizes[at]) / unit
    }
  }

  Reach { weights, has_faint: reached.any(term => term.size <= @limit) }
}

// Whether a partner at an angle with this cosine can be brought to within the leeway.
pub fn points_along(cosine: F64) -> Bool { cosine >= (1.0 - faint_leeway * faint_leeway).sqrt() }

fn coordinates<T: Scalar>(row: [T], terms: [Term<T>]) -> List<T> {
  terms.map(term => vector.inner(row, term.right))
}

// The rows' parts along the terms' directions.
fn projected<T: Scalar>(rows: [List<T>], terms: [Term<T>]) -> List<List<T>> {
  rows.map(row => {
    var along = vector.scaled(row, 0.0)
    for term in terms {
      vector.add_multiple(edit along, term.right, vector.inner(row, term.right))
    }

    along
  })
}

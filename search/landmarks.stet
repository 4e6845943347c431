// Reduces each answer to points that have no freedom left but their signs, their order and a turn.

import math
import ../align/problem { Problem, rounding }
import ../linear/isometry { compress }
import ../linear/jacobi
import ../linear/procrustes
import ../linear/vector { Vector }

// Each vector has a landmark, at its own position in the list.
pub data Landmarks {
  expected: List<Vector>,
  actual: List<Vector>,
  // A landmark that was brought to length 1 has had its noise magnified. Multiplying it and its
  // partner by its weight undoes that, so that no short vector's noise is spread to long ones.
  weights: List<F64>,
  // An alignment leaves the landmarks no further apart than its error times this.
  sensitivity: F64,
  // True if some actual vectors were left out by a guess, so that a mismatch proves nothing.
  is_guess: Bool = false,
  // The longest expected vector or direction that was taken for a zero.
  longest_dropped: F64 = 0.0,
}

pub fn Landmarks.new(problem: Problem) -> Landmarks { Landmarks.at(problem, problem.resolution()) }

// With free lengths, an expected vector that's no longer than `resolution` is taken for a zero.
fn Landmarks.at(problem: Problem, resolution: F64) -> Landmarks {
  var landmarks = if problem.allowed.length {
    Landmarks.of_directions(problem, resolution)
  } else {
    // Evening out the sizes leaves at most twice the error of the best scale.
    sensitivity = if problem.allowed.scale { 2.0 } else { 1.0 }
    weights = List.filled(problem.count(), 1.0)
    Landmarks { expected: problem.expected.rows, actual: problem.actual.rows, weights, sensitivity }
  }

  if problem.allowed.length {
    for members in problem.values.ties { landmarks.orthonormalize(problem, members, resolution) }
  }

  if not problem.values.ties.is_empty() {
    (groups, source_groups) = all_groups(problem)
    choose_bases(edit landmarks.expected, groups, problem.values.ties.size)
    choose_bases(edit landmarks.actual, source_groups, problem.values.ties.size)
  }

  landmarks
}

// A loose limit may leave too few landmarks to find the turn by. These are the ones that tighter
// limits would give, if they keep more: those that drop only rounding, and only what may be faint.
pub fn Landmarks.finer(self, problem: Problem) -> List<Landmarks> {
  var found = List<Landmarks>(), dropped = @longest_dropped
  for resolution in [problem.faint_length(), rounding] {
    if dropped <= max(resolution, problem.fine_resolution()) { continue }
    found.insert(0, Landmarks.at(problem, resolution))
    dropped = found[0].longest_dropped
  }

  found
}

// Roughly what it costs to find the landmarks and to test them for agreement.
pub fn steps_to_find(problem: Problem) -> F64 {
  rank = min(problem.count(), vector.width(problem.expected.rows))
  tied = problem.values.ties.sum(members => members.size * min(members.size, rank))
  F64(problem.count()) * F64(4 * rank + 20 + 2 * tied)
}

// An expected vector that's lost in the tolerance has no direction to trust, so its landmark is
// zero, as is that of its likely partner.
fn Landmarks.of_directions(problem: Problem, resolution: F64) -> Landmarks {
  var expected = copy problem.expected.directions, actual = copy problem.actual.directions
  var short = List<Int>(), sensitivity = 1.0
  (untied, untied_sources) = untied_positions(problem)
  for at in untied {
    length = problem.expected.lengths[at]
    if length <= resolution { short.push(at) } else { sensitivity = max(sensitivity, 2.0 / length) }
  }

  shortest = untied_sources.sorted_by(source => problem.actual.lengths[source])
  for rank, at in short {
    expected[at].fill(0.0)
    actual[if problem.allowed.order { shortest[rank] } else { at }].fill(0.0)
  }

  Landmarks {
    expected,
    actual,
    weights: problem.expected.lengths,
    sensitivity,
    is_guess: problem.allowed.order and not short.is_empty(),
    longest_dropped: vector.largest_magnitude(short.map(at => problem.expected.lengths[at])),
  }
}

// Gives a tied group an orthonormal basis on each side, and zeros for any members that are spare.
fn Landmarks.orthonormalize(edit self, problem: Problem, members: [Int], resolution: F64) {
  sources = members.map(at => problem.values.partner(at))
  wanted = jacobi.singular_terms(members.map(at => problem.expected.rows[at]))

  // Where a vector may be nothing but noise, its direction mustn't count as much as the others'.
  has_short = wanted.any(term => term.size <= resolution)
  given = jacobi.singular_terms(sources.map(source => {
    if has_short { problem.actual.rows[source] } else { problem.actual.directions[source] }
  }))

  // Choosing a basis will mix the members, so each is as noisy as the shortest direction.
  shortest = wanted.last_where(term => term.size > resolution)?.size else 0.0
  for i, at in members {
    @weights[at] = shortest
    if i < wanted.size and wanted[i].size > resolution {
      @expected[at] = wanted[i].right
      @actual[sources[i]] = given[i].right
      @sensitivity = max(@sensitivity, 2.0 / wanted[i].size)
    } else {
      @expected[at].fill(0.0)
      @actual[sources[i]].fill(0.0)
      if i < wanted.size {
        @is_guess = true
        @longest_dropped = max(@longest_dropped, wanted[i].size)
      }
    }
  }
}

// Mixes each of the first `tie_count` groups into the principal axes of its dot products with all
// the points. Those depend on neither the turn nor the basis that it came in, so both answers get
// the same ones up to sign, unless two of the axes are tied.
fn choose_bases(edit points: [Vector], groups: [List<Int>], tie_count: Size) {
  var probes = weighted_by_group(points, groups)
  for number, members in groups[..tie_count] {
    rows = mixed_into_few(members.map(at => points[at]))
    terms = jacobi.singular_terms(rows.map(row => probes.map(probe => math.dot(row, probe))))
    var axes = vector.product(terms.map(term => term.left), rows)
    axes.grow_to(members.size, List.filled(vector.width(points), 0.0))
    for i, axis in axes {
      points[members[i]] = axis

      // If this group's choice was arbitrary, a weight for each axis makes later groups follow it.
      // The weights fall as the axes do, so that they can't cancel out into a new tie.
      probes[members[i]] =
        vector.scaled(axis, (F64(number + 2) - F64(i) / F64(members.size)).sqrt())
    }
  }
}

// Giving each group its own weight breaks the ties that a symmetry between groups would cause.
fn weighted_by_group(take points: List<Vector>, groups: [List<Int>]) -> List<Vector> {
  for number, members in groups {
    for at in members {
      points[at] = vector.scaled(points[at], F64(number + 2).sqrt())
    }
  }

  points
}

// Single mirrors that may align the answers, found without pairing anything or choosing a basis.
pub fn Landmarks.likely_mirrors(self, problem: Problem) -> List<Vector> {
  (groups, source_groups) = all_groups(problem)
  procrustes.mirrors_between_moments(
    weighted_by_group(@expected, groups),
    weighted_by_group(@actual, source_groups),
  )
}

// How far apart the landmarks can be if the answers agree.
pub fn Landmarks.slack_for_agreement(self, problem: Problem) -> F64 {
  @sensitivity * problem.resolution()
}

// Whether measures that no allowed step can change already show that the answers differ.
pub fn Landmarks.rule_out_agreement(self, problem: Problem) -> Bool {
  if @is_guess { return false }

  (untied, untied_sources) = untied_positions(problem)
  var wanted = untied.map(at => vector.length(@expected[at]))
  var given = untied_sources.map(source => vector.length(@actual[source]))
  if problem.allowed.order {
    wanted.sort_by(length => length)
    given.sort_by(length => length)
  }

  gap = max(vector.distance(wanted, given), (spread(@expected) - spread(@actual)).abs())
  gap > @slack_for_agreement(problem)
}

// Whether a landmark that has moved by up to `drift` still can't be taken for another, or for its
// own opposite. Those that are equal, or zero, don't count, since mixing them up costs nothing.
pub fn Landmarks.are_distinct(self, problem: Problem, drift: F64) -> Bool {
  if problem.allowed.length
      and problem.expected.lengths.any(length => 0.0 < length <= problem.resolution()) {
    return false
  }

  signs: [F64] = if problem.allowed.sign { [-1.0, 1.0] } else { [1.0] }
  for at, point in @actual {
    if rounding < vector.length(point) <= drift { return false }
    if not problem.allowed.order { continue }
    for other in @actual[..at] {
      if signs.any(
        sign => rounding < vector.squared_gap(point, other, sign).sqrt() <= 2.0 * drift
      ) {
        return false
      }
    }
  }

  true
}

// The 4-norm of the singular values. Moving the points changes it by no more than they moved.
fn spread(points: [Vector]) -> F64 { vector.length(profile_lengths(points)).sqrt() }

// For each point, the length of the list of its dot products with all the points.
pub fn profile_lengths(points: [Vector]) -> List<F64> {
  // Mixing the probes orthogonally leaves those lengths alone, so many can be mixed into a few.
  probes = mixed_into_few(points)
  points.map(point => vector.length(probes.map(probe => math.dot(point, probe))))
}

// The points after an orthogonal mixing that leaves no more of them than there are dimensions,
// without the others, which it makes zero.
fn mixed_into_few(take points: List<Vector>) -> List<Vector> {
  if points.size <= vector.width(points) { return points }
  vector.transposed(compress(vector.transposed(points)).rows)
}

// The expected vectors that are in no tied group, and the actual ones.
pub fn untied_positions(problem: Problem) -> (List<Int>, List<Int>) {
  untied =
    List<Int>.filled_by(problem.count(), at => at).filter(at => not problem.values.is_tied(at))
  (untied, untied.map(at => problem.values.partner(at)))
}

// The tied groups and then the untied vectors, for the expected answer and the actual one. An
// untied vector is by itself, unless it might be paired with another's partner. Without ties there
// are no groups, since the values may not say which vectors correspond.
fn all_groups(problem: Problem) -> (List<List<Int>>, List<List<Int>>) {
  if problem.values.ties.is_empty() { return ([], []) }

  untied: List<List<Int>> = if problem.allowed.order {
    problem.values.untied_lookalikes()
  } else {
    untied_positions(problem).0.map(at => [at])
  }

  groups = problem.values.ties + untied
  (groups, groups.map(members => members.map(at => problem.values.partner(at))))
}

// Least-squares fits. Given the turn, all the other steps have an exact solution, and so does the
// turn, given the others. Those are the pairing (pairs.stet), the factors (factors.stet) and the
// changes of basis (bases.stet).

import ../linear/procrustes
import ../linear/turn { Turn }
import ../linear/vector { Vector }
import ../model/freedom { Allowed }
import ../model/pairing { Pairing, is_in_order }
import ../model/transformation { Transformation, permits }
import ./assignment { Assignment }
import ./bases { best_basis_changes, best_mixing }
import ./budget { Budget }
import ./factors { best_adjustment, best_phased_adjustment, best_scale, pair_cost }
import ./greedy { greedy_pairing }
import ./pairs { best_pairing }
import ./problem { Problem, Vectors, rounding }

// Refining ends after this many rounds, or at one that removes less than this share of the error.
const max_rounds = 1000
const least_progress = 1e-9

// Both are in the problem's working units.
pub data Fit { transformation: Transformation, error: F64 }

// Fits the turn and the other steps alternately, which finds the best alignment near `start`. It
// does one round even if the budget is spent.
pub fn refine(problem: Problem, start: Turn, edit work: Budget) -> Fit {
  proved require permits(problem.allowed, start)
  claim problem.admits(result.transformation)

  var best = fit_given_turn(problem, start, edit work)
  if not problem.allowed.may_turn() { return best }

  // Plain alternation creeps when a turn and a change of basis nearly undo each other. So a round
  // carries on in the direction of the last, the more so the longer that has kept helping.
  var previous = copy problem.actual.rows, streak = 0.0
  for _ in 0..max_rounds {
    sources = problem.aligned(best.transformation, problem.actual.rows)
    ahead = extrapolated(previous, sources, streak / (streak + 3.0))
    next =
      fit_given_turn(problem, best_turn(problem.allowed, problem.expected.rows, ahead), edit work)
    has_stalled = next.error >= best.error * (1.0 - least_progress)
    if next.error < best.error { best = next }
    if (has_stalled and streak == 0.0) or best.error <= rounding or work.is_spent() { break }
    streak = if has_stalled { 0.0 } else { streak + 1.0 }
    previous = sources
  }

  best
}

fn extrapolated(previous: [Vector], take current: List<Vector>, momentum: F64) -> List<Vector> {
  for at, row in previous {
    vector.add_multiple(edit current[at], vector.difference(current[at], row), momentum)
  }

  current
}

pub fn best_turn(allowed: Allowed, targets: [Vector], sources: [Vector]) -> Turn {
  claim permits(allowed, result)

  if allowed.rotation {
    return procrustes.best_rotation(targets, sources, allowed.reflection)
  }

  if allowed.reflection { procrustes.best_mirror(targets, sources) } else { Turn {} }
}

// A turn commutes with the other steps, so they can be fitted to vectors that it has been applied
// to.
fn fit_given_turn(problem: Problem, given: Turn, edit work: Budget) -> Fit {
  proved require permits(problem.allowed, given)
  claim problem.admits(result.transformation)

  work.spend(steps_to_turn(problem))
  turned = Vectors(given.apply_to_all(problem.actual.rows))
  Assignment { pairing, excess } = best_pairing(problem, turned, problem.noise_gap, edit work)
  found = fit_given_pairing(problem, given, turned, pairing)

  // How noisy repeats are paired among themselves only matters if it could decide the verdict.
  could_pass = excess > 0.0 and found.error.powi(2) - excess <= problem.resolution().powi(2)
  if found.error <= problem.error_limit or not could_pass { return found }
  fit_given_pairing(problem, given, turned, best_pairing(problem, turned, 0.0, edit work).pairing)
}

// An alignment with a free order and no turn, found without comparing every pair of vectors.
// Returns none if that doesn't come near the limit, though a better pairing might.
pub fn fit_greedily(problem: Problem, edit work: Budget) -> Fit? {
  require problem.allowed.order

  pairing = try greedy_pairing(problem, edit work)
  fit_given_pairing(problem, Turn {}, problem.actual, pairing)
}

fn fit_given_pairing(problem: Problem, given: Turn, turned: Vectors, take pairing: Pairing) -> Fit {
  proved require permits(problem.allowed, given)
  proved require pairing.sources.size == problem.count()
  proved require problem.allowed.order or is_in_order(pairing.sources)
  claim problem.admits(result.transformation)

  adjustments = List.filled_by(problem.count(), at => {
    if problem.allowed.phase {
      best_phased_adjustment(problem, turned, at, pairing.sources[at])
    } else {
      best_adjustment(problem, turned, at, pairing.sources[at])
    }
  })

  basis_changes = best_basis_changes(problem, turned)
  var steps = Transformation { pairing, adjustments, basis_changes, scale: 1.0, turn: given }
  if problem.allowed.scale and not problem.allowed.length {
    steps.scale = best_scale(problem, problem.aligned(steps, turned.rows))
  }

  error = vector.total_distance(problem.expected.rows, problem.aligned(steps, turned.rows))
  Fit { transformation: steps, error }
}

// The error that a turn would leave if each vector could have its nearest partner, or none as soon
// as that's over `limit`. It's at most the true error, or twice that if there's a common scale to
// fit.
pub fn estimate_error(problem: Problem, given: Turn, limit: F64, edit work: Budget) -> F64? {
  work.spend(steps_to_turn(problem))
  turned = Vectors(given.apply_to_all(problem.actual.rows))
  negligible_cost = problem.fine_resolution().powi(2) / F64(problem.count())
  var squared = 0.0
  for at in 0..problem.count() {
    if problem.values.is_tied(at) { continue }
    if pair_cost(problem, turned, at, problem.values.partner(at)) <= negligible_cost { continue }
    (first, end) = problem.source_range(at)
    work.spend(end - first)
    var least = F64.infinity(), source = problem.values.next_close(at, first, end)
    while source < end {
      least = min(least, pair_cost(problem, turned, at, source))
      source = problem.values.next_close(at, source + 1, end)
    }

    squared += least
    if squared.sqrt() > limit { return none }
  }

  for members in problem.values.ties {
    squared += best_mixing(problem, turned, members).error.powi(2)
    if squared.sqrt() > limit { return none }
  }

  squared.sqrt()
}

// Roughly what it costs to fit any turn that's allowed, apply it, and mix the tied groups.
pub fn steps_to_turn(problem: Problem) -> Int {
  rank = problem.turned_rank()
  ties = problem.values.ties.sum(members => members.size * members.size)
  problem.count() * (2 * rank + 20) + 50 * (rank * rank + ties)
}

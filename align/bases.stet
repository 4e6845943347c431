// The best change of basis for each tied group.

import ../linear/mixing
import ../linear/parts
import ../linear/projection
import ../linear/scalar { Scalar }
import ../linear/vector { Vector }
import ../model/transformation { BasisChange }
import ./problem { Problem, Vectors }

pub fn best_basis_changes(problem: Problem, actual: Vectors) -> List<BasisChange> {
  claim problem.allowed.basis or result.size == 0
  claim if problem.allowed.basis { result.map(change => change.members) == problem.values.ties }

  if not problem.allowed.basis { return [] }
  problem.values.ties.map(members => {
    Mixing { weights, imaginary_weights, .. } = best_mixing(problem, actual, members)
    BasisChange { members, weights, imaginary_weights }
  })
}

pub data Mixing { weights: List<Vector>, imaginary_weights: List<Vector> = [], error: F64 }

pub fn best_mixing(problem: Problem, actual: Vectors, members: [Int]) -> Mixing {
  targets = members.map(at => problem.expected.rows[at])
  sources = members.map(at => actual.rows[problem.values.partner(at)])
  if not problem.is_complex {
    (weights, error) = best_weights(problem, targets, sources)
    return Mixing { weights, error }
  }

  // Mixing the two parts as real vectors could hide a conjugation.
  (weights, error) =
    best_weights(problem, parts.from_side_by_side(targets), parts.from_side_by_side(sources))
  Mixing { weights: parts.real(weights), imaginary_weights: parts.imaginary(weights), error }
}

// Returns them with the error that they leave.
fn best_weights<T: Scalar>(
  problem: Problem,
  targets: [List<T>],
  sources: [List<T>],
) -> (List<List<T>>, F64) {
  var choices: List<List<List<T>>> = [mixing.best_orthogonal(targets, sources)]
  if problem.allowed.length { choices.append(skewed_choices(problem, targets, sources)) }

  // Starting from the identity leaves equal answers with no error at all, even from rounding.
  var best = vector.axes<T>(targets.size), least = vector.total_distance(targets, sources)
  for weights in take choices {
    error = vector.total_distance(targets, vector.product(weights, sources))
    if error < least { (best, least) = (weights, error) }
  }

  (best, least)
}

fn skewed_choices<T: Scalar>(
  problem: Problem,
  targets: [List<T>],
  sources: [List<T>],
) -> List<List<List<T>>> {
  // Real answers don't take the shortcut, which would change the rounding in their results.
  short = problem.short_length()
  if problem.is_complex and projection.clear_mixing(targets, sources, short) is some(weights) {
    return [weights]
  }

  mixing.invertible_choices(targets, sources, short, problem.faint_limit)
}

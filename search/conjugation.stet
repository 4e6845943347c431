// Decides whether to conjugate the actual vectors. They're aligned both as they are and with all of
// them conjugated, and the second has to be better by more than rounding.

import ../align/fit { Fit }
import ../align/problem { Problem, Vectors, rounding }
import ../linear/parts
import ../linear/vector
import ./allowance { Allowance }
import ./groupings
import ./outcome { Attempt, Goal, Outcome }

// A mixing's error may be off by this share of the terms that it adds up.
const mixing_precision = 16.0 * F64.epsilon()

pub fn best_over_conjugation(problem: Problem, goal: Goal, effort: Size) -> Outcome {
  claim problem.admits(result.best.transformation)

  plain = groupings.best_over_groupings(problem, goal, effort)
  if not problem.allowed.conjugation or plain.best.error <= rounding { return plain }

  other = groupings.best_over_groupings(conjugated(problem), goal, effort)
  Outcome {
    best: chosen(problem, plain.best, conjugating(other.best)),
    is_conclusive: plain.is_conclusive and other.is_conclusive,
  }
}

pub fn agreeing_over_conjugation(
  problem: Problem,
  effort: Size,
  edit allowance: Allowance,
) -> Attempt {
  plain = groupings.agreeing_over_groupings(problem, effort, edit allowance)
  if not problem.allowed.conjugation or plain.is_within(problem.error_limit) { return plain }

  other = groupings.agreeing_over_groupings(conjugated(problem), effort, edit allowance)
  is_cut_short = plain.is_cut_short or other.is_cut_short
  found = other.best else return Attempt { ..plain, is_cut_short }
  first = plain.best else return Attempt { best: conjugating(found), is_cut_short }
  Attempt { best: chosen(problem, first, conjugating(found)), is_cut_short }
}

// The same choice, for a `quick` way to align that takes the place of the other layers, and may
// miss an agreement.
pub fn quick_alignment(problem: Problem, quick: fn(Problem) -> Fit?) -> Fit? {
  plain = quick(problem)
  if not problem.allowed.conjugation { return plain }
  if plain is some(found) and found.error <= problem.error_limit { return plain }

  // Any nearer to the limit, it might not be chosen over a plain alignment that fails.
  other = try quick(conjugated(problem))
  if other.error + rounding < problem.error_limit { conjugating(other) } else { none }
}

fn conjugated(problem: Problem) -> Problem {
  Problem { ..problem, actual: Vectors(problem.actual.rows.map(row => parts.conjugated(row))) }
}

// Turns a fit of the conjugated problem into one of the problem itself.
fn conjugating(take found: Fit) -> Fit {
  found.transformation.conjugates = true
  found
}

fn chosen(problem: Problem, take plain: Fit, take other: Fit) -> Fit {
  makes_pass = other.error <= problem.error_limit < plain.error
  magnified = mixing_precision * max(mixed_size(problem, plain), mixed_size(problem, other))
  margin = if makes_pass { rounding } else { max(rounding, magnified) }
  if other.error + margin < plain.error { other } else { plain }
}

// The size of the terms that the changes of basis add up. For a skewed basis they mostly cancel,
// and leave only their rounding.
fn mixed_size(problem: Problem, found: Fit) -> F64 {
  sources = found.transformation.pairing.sources
  vector.length(found.transformation.basis_changes.map(change => {
    lengths = change.members.map(at => problem.actual.lengths[sources[at]])
    vector.total_length(
      change.complex_weights().map(row => List.filled_by(row.size, j => row[j] * lengths[j]))
    )
  }))
}

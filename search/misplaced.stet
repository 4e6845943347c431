// A copy that's been moved or rescaled matches no anchors, so a search would spend all of its
// budget on wrong turns. A large one is refined from the turn that it needs once it's been put
// right.

import ../align/budget { Budget }
import ../align/fit
import ../align/overlay { overlaid }
import ../align/pairs { few_vectors }
import ../align/problem { Problem, Vectors }
import ./landmarks { Landmarks }
import ./outcome { Goal, Outcome }
import ./scan { Report }

// Returns none unless the answers differ as they are, and might not if they were put right.
pub fn misplaced_copy(problem: Problem, marks: Landmarks, goal: Goal, budget: Budget) -> Report? {
  claim if result is some(report) { problem.admits(report.outcome.best.transformation) }

  if not problem.allowed.order or problem.count() <= few_vectors { return none }
  if not marks.rule_out_agreement(problem) { return none }
  posed = try put_right(problem)
  its_marks = Landmarks(posed)
  if its_marks.rule_out_agreement(posed) { return none }

  half = Budget { ..budget, steps: budget.steps / 2.0 }
  found = scan.for_best(posed, its_marks, goal, half)
  var work = copy half
  best = fit.refine(problem, found.outcome.best.transformation.turn, edit work)
  Report {
    outcome: Outcome { best, is_conclusive: true },
    is_cut_short: false,
    steps_spent: found.steps_spent + half.steps - work.steps,
  }
}

// The problem with both answers about the origin, so that a turn keeps them on top of each other.
fn put_right(problem: Problem) -> Problem? {
  claim if result is some(posed) { posed.allowed == problem.allowed }

  both = try overlaid(problem, problem.actual)
  Problem { ..problem, expected: Vectors(both.expected), actual: Vectors(both.actual) }
}

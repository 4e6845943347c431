// Finds the turn. That takes a search when the steps for single vectors are unknown too.

import ../align/budget { Budget }
import ../align/fit
import ../align/problem { Problem }
import ../linear/turn { Turn }
import ./cost
import ./landmarks { Landmarks }
import ./misplaced { misplaced_copy }
import ./outcome { Goal, Outcome }
import ./scan { Report }

pub fn needs_search(problem: Problem) -> Bool {
  allowed = problem.allowed
  allowed.may_turn()
    and (allowed.sign or allowed.order or allowed.length or not problem.values.ties.is_empty())
}

pub fn best_over_turns(problem: Problem, goal: Goal, effort: Size) -> Outcome {
  claim problem.admits(result.best.transformation)

  budget = cost.budget_for(problem, effort)
  if needs_search(problem) { return search_within(problem, goal, budget).outcome }

  var work = copy budget
  Outcome { best: fit.refine(problem, Turn {}, edit work), is_conclusive: true }
}

pub fn search_within(problem: Problem, goal: Goal, budget: Budget) -> Report {
  claim problem.admits(result.outcome.best.transformation)

  marks = Landmarks(problem)
  misplaced_copy(problem, marks, goal, budget) else scan.for_best(problem, marks, goal, budget)
}

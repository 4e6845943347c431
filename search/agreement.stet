// The quicker form of turning.stet. It looks only for an alignment that's within the limit, so it
// can rule most problems out by their landmarks, and give up on the others much sooner.

import ../align/fit
import ../align/problem { Problem }
import ../linear/turn { Turn }
import ./allowance { Allowance }
import ./cost
import ./landmarks { Landmarks }
import ./outcome { Attempt, Goal }
import ./scan
import ./turning { needs_search, search_within }

pub fn agreeing_over_turns(
  problem: Problem,
  goal: Goal,
  effort: Size,
  edit allowance: Allowance,
) -> Attempt {
  // Without a turn, the landmarks are only a way to save the cost of a fit. They're real, so they
  // would rule out complex steps.
  landmark_steps = landmarks.steps_to_find(problem)
  if problem.is_complex
      or (not problem.allowed.may_turn() and landmark_steps > cost.steps_per_round(problem)) {
    return agreeing_fit(problem, effort, edit allowance)
  }

  if not allowance.covers(landmark_steps) { return Attempt { is_cut_short: true } }
  allowance.charge(landmark_steps)
  marks = Landmarks(problem)
  if marks.rule_out_agreement(problem) { return Attempt {} }

  if needs_search(problem) {
    agreeing_search(problem, marks, goal, effort, edit allowance)
  } else {
    agreeing_fit(problem, effort, edit allowance)
  }
}

fn agreeing_fit(problem: Problem, effort: Size, edit allowance: Allowance) -> Attempt {
  if not allowance.covers(cost.steps_per_round(problem)) { return Attempt { is_cut_short: true } }
  budget = allowance.budget_for(problem, effort)
  var work = copy budget
  is_hopeless = not problem.allowed.may_turn()
    and fit.estimate_error(problem, Turn {}, 2.0 * problem.resolution(), edit work) is none
  direct = if is_hopeless { none } else { some(fit.refine(problem, Turn {}, edit work)) }
  allowance.charge(budget.steps - work.steps)

  // One round is exact, unless a turn was fitted to vectors that a poor scale had shrunk.
  needs_rounds = problem.allowed.may_turn() and problem.allowed.scale
  has_paired_in_part = problem.allowed.order and not is_hopeless and work.is_overdrawn()
  Attempt { best: direct, is_cut_short: has_paired_in_part or (needs_rounds and work.is_spent()) }
}

fn agreeing_search(
  problem: Problem,
  marks: Landmarks,
  goal: Goal,
  effort: Size,
  edit allowance: Allowance,
) -> Attempt {
  // It fits a few turns even if its budget is spent.
  least_steps = cost.steps_per_round(problem) + 2.0 * F64(fit.steps_to_turn(problem))
  if not allowance.covers(least_steps) { return Attempt { is_cut_short: true } }

  close = scan.for_agreement(problem, marks, goal, effort, edit allowance)
  is_satisfied = close.best is some(found) and goal.is_met_by(found)
  if is_satisfied or problem.values.ties.is_empty() { return close }

  // A tied group's axes may be arbitrary, or moved far by noise, so that only a loose match leads
  // to agreement. A small problem can afford to look for one.
  if cost.steps_per_round(problem) > cost.least_steps_per_effort {
    return Attempt { ..close, is_cut_short: true }
  }

  loose = search_within(problem, Goal.exact(), allowance.budget_for(problem, effort))
  allowance.charge(loose.steps_spent)
  Attempt { best: loose.outcome.best, is_cut_short: close.is_cut_short or loose.is_cut_short }
}

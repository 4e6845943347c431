// Decides which actual vectors fill each tied group. Nearly always the values leave no choice. But
// if the order is free and a group's values are close to others, each choice has to be aligned.

import math
import ../align/assignment
import ../align/budget { Budget }
import ../align/problem { Problem }
import ../linear/mixing
import ../linear/parts
import ../linear/vector { Vector }
import ./allowance { Allowance }
import ./cost
import ./faint
import ./landmarks { Landmarks }
import ./outcome { Attempt, Goal, Outcome }

pub fn best_over_groupings(problem: Problem, goal: Goal, effort: Size) -> Outcome {
  claim problem.admits(result.best.transformation)

  var outcome = faint.best_over_guesses(problem, goal, effort)
  if goal.is_met_by(outcome.best) { return outcome }

  others = Choices(problem, effort, cost.budget_for(problem, effort))
  if not others.is_complete { outcome.is_conclusive = false }
  for partners in others.groupings {
    next = faint.best_over_guesses(regrouped(problem, partners), goal, others.effort_each)
    if not next.is_conclusive { outcome.is_conclusive = false }
    if next.best.error < outcome.best.error { outcome.best = next.best }
    if goal.is_met_by(outcome.best) { return Outcome { best: outcome.best, is_conclusive: true } }
  }

  outcome
}

pub fn agreeing_over_groupings(
  problem: Problem,
  effort: Size,
  edit allowance: Allowance,
) -> Attempt {
  var attempt = faint.agreeing_over_guesses(problem, effort, edit allowance)
  if attempt.is_within(problem.resolution()) { return attempt }

  others = Choices(problem, effort, allowance.budget_for(problem, effort))
  allowance.charge(others.steps_spent)
  if not others.is_complete { attempt.is_cut_short = true }
  for partners in others.groupings {
    posed = regrouped(problem, partners)
    next = faint.agreeing_over_guesses(posed, others.effort_each, edit allowance)
    if next.is_cut_short { attempt.is_cut_short = true }
    if next.is_within(problem.resolution()) { return Attempt { ..attempt, best: next.best } }
  }

  attempt
}

// The groupings to try after the one by rank, each as a partner for every expected vector.
type Choices {
  groupings: List<List<Int>>,
  // Whether these include every one that could make the answers agree.
  is_complete: Bool,
  effort_each: Size,
  steps_spent: F64 = 0.0,
}

fn Choices.new(problem: Problem, effort: Size, budget: Budget) -> Choices {
  if problem.values.ties.is_empty() or not (problem.allowed.order and problem.can_values_agree) {
    return Choices { groupings: [], is_complete: true, effort_each: effort }
  }

  most = (budget.steps / cost.steps_per_round(problem)).to_int_clamped(0, 1 << 48)
  var groupings = problem.values.other_groupings(most)
  is_complete = groupings.size <= most
  groupings.truncate(most)
  var steps_spent = 0.0
  if problem.allowed.may_turn() {
    steps_spent = F64(groupings.size) * landmarks.steps_to_find(problem)
    groupings.retain(partners => might_agree(regrouped(problem, partners)))
  } else if not is_complete {
    groupings.insert(0, partners_by_span(problem))
    steps_spent = cost.steps_per_round(problem)
  }

  Choices {
    is_complete,
    effort_each: effort.ceil_div(max(groupings.size, 1)),
    steps_spent,
    groupings,
  }
}

fn might_agree(problem: Problem) -> Bool { not Landmarks(problem).rule_out_agreement(problem) }

fn regrouped(problem: Problem, partners: [Int]) -> Problem {
  var posed = copy problem
  posed.values.set_partners(partners)
  posed
}

// Gives each group the actual vectors that lie nearest to its subspace. For eigenvectors that
// agree, that's the right grouping, however many others there are.
fn partners_by_span(problem: Problem) -> List<Int> {
  wanted = problem.expected.directions
  var overlaps = wanted.map(direction => overlaps_with(problem, [direction]))
  for members in problem.values.ties {
    shared = overlaps_with(problem, axes_of(problem, members.map(at => wanted[at])))
    for at in members { overlaps[at] = shared }
  }

  var work = Budget { steps: 0.0 }
  assignment.cheapest_pairing(problem.count(), edit work, (at, source) => {
    if problem.values.are_close(at, source) { 1.0 - overlaps[at][source] } else { F64.infinity() }
  }).sources
}

// An orthonormal basis for the span of some unit vectors.
fn axes_of(problem: Problem, units: [Vector]) -> List<Vector> {
  if not problem.is_complex { return mixing.spanning_terms(units).map(term => term.right) }
  parts.side_by_side(mixing.spanning_terms(parts.from_side_by_side(units)).map(term => term.right))
}

// The squared length of each actual direction's projection onto some orthonormal axes.
fn overlaps_with(problem: Problem, take axes: List<Vector>) -> List<F64> {
  if problem.is_complex { axes.append(parts.times_i(axes)) }
  problem.actual.directions.map(
    direction => math.sum_of(axes, axis => math.dot(axis, direction).powi(2))
  )
}

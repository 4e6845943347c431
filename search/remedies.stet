// Works out which further freedoms would make two answers agree.

import math
import ../align/budget { Budget }
import ../align/fit { Fit }
import ../align/measure { measure }
import ../align/plane
import ../align/problem { Problem, rounding }
import ../model/answer { Answer }
import ../model/comparison { Comparison }
import ../model/freedom { Allowed, Freedom }
import ../model/options { Limits, Options, limits_for }
import ./allowance { Allowance }
import ./conjugation
import ./cost
import ./outcome { Goal }
import ./turning

// A greedy pairing that needs more than this share of the allowance is given up.
const greedy_share = 0.1

pub data Remedies {
  // Each set of freedoms that's enough and has none to spare, with the smallest sets first.
  found: List<List<Freedom>> = [],
  // Whether another set was skipped or given up on because of its cost.
  is_cut_short: Bool = false,
}

type Finding = works | fails_too | cut_short

pub fn find_remedies(
  expected: Answer,
  actual: Answer,
  allowed: [Freedom],
  limits: Limits,
  options: Options,
) -> Remedies {
  claim succeeds

  // No freedom helps values that can't be paired, and their closest pairing is slow to find.
  if (expected.has_complex_values() or actual.has_complex_values())
      and not plane.can_pair(
        expected.complex_values(),
        actual.complex_values(),
        limits.value_error,
      ) {
    return Remedies {}
  }

  effort = options.search_effort
  is_complex = answer.either_is_complex(expected, actual)
  var allowance =
    Allowance(Problem(expected, actual, Allowed.of(allowed, is_complex), limits), effort)
  moved_limits = limits_if_moved(expected, actual, allowed, options)
  others = Freedom.all.filter(other => {
    not allowed.has(other)
      and freedom.could_help(other, is_complex)
      and not is_refused(allowed + [other], moved_limits)
  })

  costs = Map.of(others, other => {
    wider = Allowed.of(allowed + [other], is_complex)
    (other, cost.steps_to_start(Problem(expected, actual, wider, limits)))
  })

  // The cheap sets go first, so that a costly one can't use up what they need. For the same
  // reason, those that move a shape go after all the others. A set still comes after its subsets.
  sets = nonempty_subsets(others).filter(set => not is_refused(allowed + set, moved_limits))
  queue = sets.sorted_by(
    set => (set.has(:translation), math.sum_of(set, other => costs[other]), set.size)
  )
  var remedies = Remedies {}
  for extra in queue {
    if extra == [:translation] { allowance.top_up_for_translation() }
    if remedies.found.any(smaller => smaller.all(needed => extra.has(needed))) { continue }

    wider = Allowed.of(allowed + extra, is_complex)
    if extra.has(:scale) and wider.length { continue }
    if extra.has(:sign) and (allowed + extra).has(:phase) { continue }
    if extra.has(:basis) and expected.values.is_empty() { continue }

    its_limits = if wider.translation and moved_limits is some(moved) { moved } else { limits }
    posed = Problem(expected, actual, wider, its_limits)
    if not posed.can_values_agree { continue }
    if extra.has(:basis) and posed.values.ties.is_empty() { continue }

    // A pairing that leaves the order alone would only suggest a freedom to spare.
    if quick_alignment(posed, allowance) is some(found)
        and not (extra.has(:order) and found.transformation.pairing.sources.is_sorted())
        and as_pass(expected, actual, its_limits, posed, found) is not none {
      remedies.found.push(extra)
      continue
    }

    if cost.steps_to_start(posed) > allowance.max_start_steps {
      remedies.is_cut_short = true
      continue
    }

    attempt = conjugation.agreeing_over_conjugation(posed, effort, edit allowance)
    var finding = Finding.fails_too
    if attempt.best is some(found)
        and as_pass(expected, actual, its_limits, posed, found) is some(pass) {
      finding = find_again(expected, actual, its_limits, posed, pass, effort, edit allowance)
    }

    if finding is :works {
      remedies.found.push(extra)
    } else if attempt.is_cut_short or finding is :cut_short {
      remedies.is_cut_short = true
    }
  }

  Remedies { ..remedies, found: sets.filter(set => remedies.found.has(set)) }
}

// The limits that `:translation` would bring, or none if it would be refused.
fn limits_if_moved(
  expected: Answer,
  actual: Answer,
  allowed: [Freedom],
  options: Options,
) -> Limits? {
  answer.check_movable(expected, actual, allowed) catch _ { return none }
  limits_for(expected, actual, options, may_move: true) catch _ { return none }
}

fn is_refused(freedoms: [Freedom], moved_limits: Limits?) -> Bool {
  freedoms.has(:translation)
    and (moved_limits is none or freedoms.any(other => freedom.is_for_directions(other)))
}

// Vectors that are only shuffled can be paired in far less time than the best pairing takes. That's
// tried even if the allowance has run out.
fn quick_alignment(posed: Problem, allowance: Allowance) -> Fit? {
  if not posed.allowed.order or posed.allowed.may_turn() { return none }
  steps = fit.steps_to_turn(posed)
  if F64(steps) > allowance.max_start_steps { return none }

  // If the mixing costs more than any pairing would, this saves little. Complex answers have too
  // many sets of freedoms to do that for each of them free of charge.
  if posed.is_complex and steps > posed.count() * posed.count() { return none }
  conjugation.quick_alignment(posed, problem => {
    var work = Budget { steps: greedy_share * allowance.total_steps }
    fit.fit_greedily(problem, edit work)
  })
}

// Whether the caller would get a pass too, by allowing these freedoms. Their own search spends its
// effort differently, and may end at another turn, so it's run until it's sure to pass.
fn find_again(
  expected: Answer,
  actual: Answer,
  limits: Limits,
  posed: Problem,
  pass: Comparison,
  effort: Size,
  edit allowance: Allowance,
) -> Finding {
  claim succeeds

  if not turning.needs_search(posed) { return :works }

  // A better turn may be rounded differently, which far from the origin can decide the verdict.
  uncentered_size = answer.size_of(expected) + pass.transformation.scale * answer.size_of(actual)
  margin = if posed.allowed.translation { rounding * uncentered_size } else { 0.0 }
  safe_share = if margin < limits.error { 1.0 - margin / limits.error } else { 0.0 }
  sure_pass = Goal.within(safe_share * posed.error_limit - rounding)
  found = conjugation.best_over_conjugation(posed, sure_pass, effort).best
  if as_pass(expected, actual, limits, posed, found) is not none { return :works }

  allowance.charge(cost.budget_for(posed, effort).steps)
  if found.error > posed.error_limit { :cut_short } else { :fails_too }
}

fn as_pass(
  expected: Answer,
  actual: Answer,
  limits: Limits,
  posed: Problem,
  found: Fit,
) -> Comparison? {
  claim succeeds

  // A freedom is no remedy if the factor that it takes doesn't fit in a float.
  steps = posed.for_originals(found.transformation, expected, actual)
  measured = measure(expected, actual, steps, limits, true) catch :out_of_range { return none }
  if measured.agrees() { measured } else { none }
}

fn nonempty_subsets(freedoms: [Freedom]) -> List<List<Freedom>> {
  var subsets: List<List<Freedom>> = [[]]
  for next in freedoms { subsets.append(subsets.map(subset => subset + [next])) }
  subsets[1..].sorted_by(subset => subset.size)
}

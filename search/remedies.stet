// Works out which further freedoms would make two answers agree.

import ../align/budget { Budget }
import ../align/fit { Fit }
import ../align/measure { measure }
import ../align/problem { Problem }
import ../model/answer { Answer }
import ../model/freedom { Allowed, Freedom }
import ../model/options { Limits }
import ./groupings
import ./search { Allowance }

// Pairing, mixing and turning take quadratic time or worse, which a caller with a large answer may
// never have asked for. So a unit of effort pays for only this much beyond their own freedoms.
const unasked_steps = 1e6

pub data Remedies {
  // Each set of freedoms that's enough and has none to spare, with the smallest sets first.
  found: List<List<Freedom>> = [],
  // Whether another set was skipped or given up on because of its cost.
  is_cut_short: Bool = false,
}

pub fn find_remedies(
  expected: Answer,
  actual: Answer,
  allowed: [Freedom],
  limits: Limits,
  effort: Size,
) -> Remedies {
  claim succeeds

  asked = Problem(expected, actual, Allowed.of(allowed), limits)
  max_round_steps = search.steps_per_round(asked) + unasked_steps
  max_start_steps = F64(max(effort, 1)) * max_round_steps
  var remedies = Remedies {}
  for extra in nonempty_subsets(Freedom.all.filter(other => not allowed.has(other))) {
    if remedies.found.any(smaller => smaller.all(needed => extra.has(needed))) { continue }

    wider = Allowed.of(allowed + extra)
    if extra.has(:scale) and wider.length { continue }
    if extra.has(:basis) and expected.values.is_empty() { continue }

    posed = Problem(expected, actual, wider, limits)
    if not posed.can_values_agree { continue }
    if extra.has(:basis) and posed.values.ties.is_empty() { continue }

    if quick_alignment(posed, max_start_steps) is some(found)
        and passes(expected, actual, limits, posed, found) {
      remedies.found.push(extra)
      continue
    }

    if search.steps_to_start(posed) > max_start_steps {
      remedies.is_cut_short = true
      continue
    }

    var allowance = Allowance { max_round_steps }
    tried = groupings.agreeing_alignment(posed, effort, edit allowance)
    if tried is some(found) and passes(expected, actual, limits, posed, found) {
      remedies.found.push(extra)
    } else if allowance.is_cut_short {
      remedies.is_cut_short = true
    }
  }

  remedies
}

// Vectors that are only shuffled can be paired in far less time than the best pairing takes.
fn quick_alignment(posed: Problem, steps: F64) -> Fit? {
  if not posed.allowed.order or posed.allowed.may_turn() { return none }
  if F64(fit.steps_to_turn(posed)) > steps { return none }
  var work = Budget { steps }
  fit.fit_greedily(posed, edit work)
}

fn passes(expected: Answer, actual: Answer, limits: Limits, posed: Problem, found: Fit) -> Bool {
  claim succeeds

  // A freedom is no remedy if the factor that it takes doesn't fit in a float.
  steps = posed.in_original_units(found.transformation)
  measure(expected, actual, steps, limits, true).agrees() catch :out_of_range { false }
}

fn nonempty_subsets(freedoms: [Freedom]) -> List<List<Freedom>> {
  var subsets: List<List<Freedom>> = [[]]
  for next in freedoms { subsets.append(subsets.map(subset => subset + [next])) }
  subsets[1..].sorted_by(subset => subset.size)
}

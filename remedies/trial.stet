// Finds out whether one set of further freedoms would make two answers agree.

import ../align/budget { Budget }
import ../align/fit { Fit }
import ../align/measure { measure }
import ../align/problem { Problem, rounding }
import ../model/answer { Answer }
import ../model/comparison { Comparison }
import ../model/freedom { Freedom }
import ../model/options { Limits }
import ../search/allowance { Allowance }
import ../search/conjugation
import ../search/cost
import ../search/outcome { Goal }
import ../search/turning

// A greedy pairing that needs more than this share of the allowance is given up.
const greedy_share = 0.1

// The comparison that the caller would make if they allowed the `extra` freedoms too.
pub data Trial {
  expected: read Answer,
  actual: read Answer,
  extra: [Freedom],
  limits: Limits,
  posed: Problem,
  effort: Size,
}

pub type Finding =
  | works
  | fails_too
  | cut_short  // It was skipped or given up on because of its cost.

pub fn Trial.run(self, edit allowance: Allowance) -> Finding {
  claim succeeds

  if @passes_greedily(allowance) { return :works }
  if cost.steps_to_start(@posed) > allowance.max_start_steps { return :cut_short }

  attempt = conjugation.agreeing_over_conjugation(@posed, @effort, edit allowance)
  finding = if attempt.best is some(found) and @as_pass(found) is some(pass) {
    @confirm(pass, edit allowance)
  } else {
    Finding.fails_too
  }

  if finding is :fails_too and attempt.is_cut_short { :cut_short } else { finding }
}

// Vectors that are only shuffled can be paired in far less time than the best pairing takes. That's
// tried even if the allowance has run out.
fn Trial.passes_greedily(self, allowance: Allowance) -> Bool {
  found = greedy_alignment(@posed, allowance) else return false

  // A pairing that leaves the order alone would only suggest a freedom to spare.
  if @extra.has(:order) and found.transformation.pairing.sources.is_sorted() { return false }
  @as_pass(found) is not none
}

fn greedy_alignment(posed: Problem, allowance: Allowance) -> Fit? {
  if not posed.allowed.order or posed.allowed.may_turn() { return none }
  steps = fit.steps_to_turn(posed)
  if F64(steps) > allowance.max_start_steps { return none }

  // If the mixing costs more than any pairing would, this saves little. Complex answers have too
  // many sets of freedoms to do that for each of them free of charge.
  if posed.is_complex and steps > posed.count() * posed.count() { return none }
  conjugation.quick_alignment(posed, problem => {
    var work = Budget { steps: greedy_share * allowance.total_steps }
    fit.fit_greedily(problem, edit work)
  })
}

// Whether the caller would get a pass too. Their own search spends its effort differently, and may
// end at another turn, so it's run until it's sure to pass.
fn Trial.confirm(self, pass: Comparison, edit allowance: Allowance) -> Finding {
  claim succeeds

  if not turning.needs_search(@posed) { return :works }

  found = conjugation.best_over_conjugation(@posed, @sure_pass(pass), @effort).best
  if @as_pass(found) is not none { return :works }

  allowance.charge(cost.budget_for(@posed, @effort).steps)
  if found.error > @posed.error_limit { :cut_short } else { :fails_too }
}

// A better turn may be rounded differently, which far from the origin can decide the verdict.
fn Trial.sure_pass(self, pass: Comparison) -> Goal {
  uncentered_size = answer.size_of(@expected) + pass.transformation.scale * answer.size_of(@actual)
  margin = if @posed.allowed.translation { rounding * uncentered_size } else { 0.0 }
  safe_share = if margin < @limits.error { 1.0 - margin / @limits.error } else { 0.0 }
  Goal.within(safe_share * @posed.error_limit - rounding)
}

fn Trial.as_pass(self, found: Fit) -> Comparison? {
  claim succeeds

  // A freedom is no remedy if the factor that it takes doesn't fit in a float.
  steps = @posed.for_originals(found.transformation, @expected, @actual)
  measured = measure(@expected, @actual, steps, @limits, true) catch :out_of_range { return none }
  if measured.agrees() { measured } else { none }
}

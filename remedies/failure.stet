// A comparison that failed, and the sets of further freedoms that might mend it.

import math
import ../align/problem { Problem }
import ../model/answer { Answer }
import ../model/freedom { Allowed, Freedom }
import ../model/options { Limits, Options, limits_for }
import ../search/allowance { Allowance }
import ../search/cost
import ./trial { Trial }

pub type Failure {
  expected: read Answer,
  actual: read Answer,
  is_complex: Bool,
  allowed: [Freedom],
  limits: Limits,
  // The limits that `:translation` would bring, or none if it would be refused.
  moved_limits: Limits?,
  effort: Size,
}

pub fn Failure.new(
  expected: Answer,
  actual: Answer,
  allowed: [Freedom],
  limits: Limits,
  options: Options,
) -> Failure {
  Failure {
    expected,
    actual,
    is_complex: answer.either_is_complex(expected, actual),
    allowed,
    limits,
    moved_limits: limits_if_moved(expected, actual, allowed, options),
    effort: options.search_effort,
  }
}

fn limits_if_moved(
  expected: Answer,
  actual: Answer,
  allowed: [Freedom],
  options: Options,
) -> Limits? {
  answer.check_movable(expected, actual, allowed) catch _ { return none }
  limits_for(expected, actual, options, may_move: true) catch _ { return none }
}

// What may be spent on all the sets together.
pub fn Failure.allowance(self) -> Allowance { Allowance(@problem_with([], @limits), @effort) }

// Every set in which each freedom could help, with the smallest sets first.
pub fn Failure.candidates(self) -> List<List<Freedom>> {
  var sets: List<List<Freedom>> = [[]]
  for next in Freedom.all {
    if @allowed.has(next) { continue }
    sets.append(sets.map(set => set + [next]).filter(set => @could_all_help(set)))
  }

  sets[1..].sorted_by(set => set.size)
}

fn Failure.could_all_help(self, extra: [Freedom]) -> Bool {
  all = @allowed + extra
  extra.all(added => @could_help(added, all))
}

// Whether a freedom that's added would be accepted, and could do anything that the others can't.
// If not, that's so with any more of them too.
fn Failure.could_help(self, added: Freedom, all: [Freedom]) -> Bool {
  if freedom.is_for_directions(added) and all.has(:translation) { return false }
  match added {
    :order | :length => true
    :sign => not all.has(:phase)
    :scale => not all.has(:length)
    :rotation | :reflection => not @is_complex
    :phase | :conjugation => @is_complex
    :basis => not @expected.values.is_empty()
    :translation => @moved_limits is not none
  }
}

// The cheap sets go first, so that a costly one can't use up what they need. A set still comes
// after its subsets.
pub fn Failure.cheapest_first(self, sets: [List<Freedom>]) -> List<List<Freedom>> {
  costs = Map.of(sets.filter(set => set.size == 1), single => {
    (single[0], cost.steps_to_start(@problem_with(single, @limits)))
  })

  sets.sorted_by(set => (math.sum_of(set, added => costs[added]), set.size))
}

// Returns none if the values rule the set out, because they can't agree or it has no ties to use.
pub fn Failure.trial_with(self, extra: [Freedom]) -> Trial? {
  limits = if extra.has(:translation) and @moved_limits is some(moved) { moved } else { @limits }
  posed = @problem_with(extra, limits)
  if not posed.can_values_agree or (extra.has(:basis) and posed.values.ties.is_empty()) {
    return none
  }

  Trial { expected: @expected, actual: @actual, extra, limits, posed, effort: @effort }
}

fn Failure.problem_with(self, extra: [Freedom], limits: Limits) -> Problem {
  Problem(@expected, @actual, Allowed.of(@allowed + extra, @is_complex), limits)
}

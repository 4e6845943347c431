// Finds the turn. That takes a search when the steps for single vectors are unknown too: each match
// of the anchors gives a turn, and the most promising turns are refined.

import ../align/budget { Budget }
import ../align/fit { Fit }
import ../align/overlay
import ../align/problem { Problem, rounding }
import ../linear/turn { Turn }
import ../linear/vector
import ../model/transformation { permits }
import ./allowance { Allowance }
import ./anchors { Matcher, least_drift }
import ./landmarks { Landmarks }

// Each pass allows this many times the slack of the last, and gets this share of the budget.
const slack_growth = 8.0
const pass_share = 0.25
const typical_rounds = 8.0
const least_steps_per_effort = 20_000.0

pub data Outcome {
  best: Fit,
  // Whether a best fit that's over the limit shows that the answers differ.
  is_conclusive: Bool,
  // Whether the effort ran out while there was more to try.
  is_cut_short: Bool = false,
  steps_spent: F64 = 0.0,
}

pub fn best_over_turns(problem: Problem, effort: Size) -> Outcome {
  claim problem.admits(result.best.transformation)

  best_within(problem, budget_for(problem, effort))
}

fn best_within(problem: Problem, budget: Budget) -> Outcome {
  claim problem.admits(result.best.transformation)

  if not needs_search(problem) {
    var work = copy budget
    return Outcome { best: fit.refine(problem, Turn {}, edit work), is_conclusive: true }
  }

  marks = Landmarks(problem)
  if misplaced_copy(problem, marks, budget) is some(outcome) { return outcome }
  best_search(problem, marks, budget)
}

// A copy that's been moved or rescaled matches no anchors, so a search would spend all of its
// budget on wrong turns. A large one is refined from the turn that it needs once it's been put
// right.
fn misplaced_copy(problem: Problem, marks: Landmarks, budget: Budget) -> Outcome? {
  claim if result is some(outcome) { problem.admits(outcome.best.transformation) }

  if not problem.allowed.order or problem.count() <= fit.few_vectors { return none }
  if not marks.rule_out_agreement(problem) { return none }
  posed = try overlay.for_turning(problem)
  its_marks = Landmarks(posed)
  if its_marks.rule_out_agreement(posed) { return none }

  half = Budget { ..budget, steps: budget.steps / 2.0 }
  found = best_search(posed, its_marks, half)
  var work = copy half
  best = fit.refine(problem, found.best.transformation.turn, edit work)
  Outcome { best, is_conclusive: true, steps_spent: found.steps_spent + half.steps - work.steps }
}

fn best_search(problem: Problem, marks: Landmarks, budget: Budget) -> Outcome {
  claim problem.admits(result.best.transformation)

  var matcher = Matcher(problem, marks)
  var search = Search(problem, budget, matcher.drift)
  has_covered = search.scan(marks, edit matcher, F64.infinity())
  has_refined_all = search.refine_shortlist()
  best = search.best else panic("the first start is always refined or shortlisted")

  // Tied axes in a group leave its landmarks arbitrary, so matches may have been missed.
  is_thorough = has_covered
    and has_refined_all
    and not marks.is_guess
    and problem.values.ties.is_empty()
    and not search.may_have_stuck(marks)
  Outcome {
    best,
    is_conclusive: is_thorough or best.error <= rounding or marks.rule_out_agreement(problem),
    is_cut_short: search.has_run_out,
    steps_spent: search.steps_spent,
  }
}

// Looks only for an alignment that's within the tolerance, so it gives up much sooner. What it
// returns is its best try, which may still be over the limit. It stops early at an error of
// `good_enough`.
pub fn agreeing_over_turns(
  problem: Problem,
  good_enough: F64,
  effort: Size,
  edit allowance: Allowance,
) -> Fit? {
  // Without a turn, the landmarks are only a way to save the cost of a fit. They're real, so they
  // would rule out complex steps.
  landmark_steps = landmarks.steps_to_find(problem)
  if problem.is_complex
      or (not problem.allowed.may_turn() and landmark_steps > steps_per_round(problem)) {
    return agreeing_fit(problem, effort, edit allowance)
  }

  if not allowance.lets_start(landmark_steps) { return none }
  allowance.charge(landmark_steps)
  marks = Landmarks(problem)
  if marks.rule_out_agreement(problem) { return none }

  if needs_search(problem) {
    agreeing_search(problem, marks, good_enough, effort, edit allowance)
  } else {
    agreeing_fit(problem, effort, edit allowance)
  }
}

fn agreeing_fit(problem: Problem, effort: Size, edit allowance: Allowance) -> Fit? {
  if not allowance.lets_start(steps_per_round(problem)) { return none }
  budget = allowance.budget_for(problem, effort)
  var work = copy budget
  is_hopeless = not problem.allowed.may_turn()
    and fit.estimate_error(problem, Turn {}, 2.0 * problem.resolution(), edit work) is none
  direct = if is_hopeless { none } else { some(fit.refine(problem, Turn {}, edit work)) }
  allowance.charge(budget.steps - work.steps)

  // One round is exact, unless a turn was fitted to vectors that a poor scale had shrunk.
  needs_rounds = problem.allowed.may_turn() and problem.allowed.scale
  has_paired_in_part = problem.allowed.order and not is_hopeless and work.is_overdrawn()
  if has_paired_in_part or (needs_rounds and work.is_spent()) { allowance.is_cut_short = true }

  direct
}

fn agreeing_search(
  problem: Problem,
  marks: Landmarks,
  good_enough: F64,
  effort: Size,
  edit allowance: Allowance,
) -> Fit? {
  // It fits a few turns even if its budget is spent.
  least_steps = steps_per_round(problem) + 2.0 * F64(fit.steps_to_turn(problem))
  if not allowance.lets_start(least_steps) { return none }

  var matcher = Matcher(problem, marks)
  var search = Search(problem, allowance.budget_for(problem, effort), matcher.drift)
  search.worst_score = search.hopeless_score()
  search.good_enough = max(good_enough, rounding)
  has_covered = search.scan(marks, edit matcher, marks.slack_for_agreement(problem))
  has_refined_all = search.refine_shortlist()
  allowance.charge(search.steps_spent)
  is_finished = if search.is_satisfied() {
    not search.has_run_out
  } else {
    has_covered and has_refined_all
  }

  if not is_finished { allowance.is_cut_short = true }
  if search.is_satisfied() or problem.values.ties.is_empty() { return search.best }

  // A tied group's axes may be arbitrary, or moved far by noise, so that only a loose match leads
  // to agreement. A small problem can afford to look for one.
  if steps_per_round(problem) > least_steps_per_effort {
    allowance.is_cut_short = true
    return search.best
  }

  loose = best_within(problem, allowance.budget_for(problem, effort))
  allowance.charge(loose.steps_spent)
  if loose.is_cut_short { allowance.is_cut_short = true }
  loose.best
}

pub fn needs_search(problem: Problem) -> Bool {
  allowed = problem.allowed
  allowed.may_turn()
    and (allowed.sign or allowed.order or allowed.length or not problem.values.ties.is_empty())
}

// A unit of effort pays for trying about one alignment, or many if the problem is small.
pub fn budget_for(problem: Problem, effort: Size, max_round_steps: F64 = F64.infinity()) -> Budget {
  round = min(steps_per_round(problem), max_round_steps)
  Budget { steps: F64(effort) * (least_steps_per_effort + round) }
}

// Roughly what it costs to try one alignment.
pub fn steps_per_round(problem: Problem) -> F64 {
  count = F64(problem.count())
  rank = F64(problem.turned_rank())
  to_pair = if problem.allowed.order { count * count + count * rank * rank / 4.0 } else { 0.0 }
  F64(fit.steps_to_turn(problem)) + to_pair
}

// The least that `agreeing_over_turns` may cost, whatever the effort. It compares each tied group
// with all the vectors, to choose its landmarks, and then tries one alignment.
pub fn steps_to_start(problem: Problem) -> F64 {
  F64(problem.values.ties.size) * F64(problem.count()) + steps_per_round(problem)
}

// A turn to refine. Its score is an estimate of the error that it leaves.
type Start { turn: Turn, score: F64 }

type Search {
  problem: read Problem,
  // Gathering starts and refining them each get a budget of this much.
  budget: Budget,
  // The matcher's drift.
  drift: F64,
  // A start that scores worse than this is of no interest.
  worst_score: F64 = F64.infinity(),
  // The search ends once it has a fit with no more error than this.
  good_enough: F64,
  // The best starts that are still to be refined, in order.
  shortlist: List<Start> = [],
  capacity: Size,
  best: Fit? = none,
  // Whether the anchors matched as closely as they would if the answers agreed.
  has_close_match: Bool = false,
  steps_spent: F64 = 0.0,
  has_run_out: Bool = false,
}
  claim every start in @shortlist { permits(@problem.allowed, start.turn) }
  claim if @best is some(found) { @problem.admits(found.transformation) }

// The shortlist holds about as many starts as the budget could refine.
fn Search.new(problem: Problem, work: Budget, drift: F64) -> Search {
  round = steps_per_round(problem)
  capacity = (work.steps / (typical_rounds * round + 1.0)).to_int_clamped(4, 1 << 56)
  Search { problem, budget: work, drift, good_enough: problem.good_enough, capacity }
}

// Gathers starts, by matches that are no looser than `max_slack`. Returns whether it has seen every
// match that could make the answers agree.
fn Search.scan(edit self, marks: Landmarks, edit matcher: Matcher, max_slack: F64) -> Bool {
  var work = copy @budget
  @consider_plain_starts(marks, edit work)
  needed_slack = marks.slack_for_agreement(@problem)

  // These can only supply starts, since noise that's within the limit may turn them right around.
  for finer in marks.finer(@problem) {
    if @is_satisfied() { break }
    var other = Matcher(@problem, finer), spare = copy @budget
    _ = @run_passes(finer, edit other, needed_slack, needed_slack, edit spare)
    @steps_spent += @budget.steps - spare.steps
  }

  has_covered = @run_passes(marks, edit matcher, needed_slack, max_slack, edit work)
  @steps_spent += @budget.steps - work.steps
  has_covered
}

// Each pass lets the anchors match more loosely, so that close matches are found first, whatever
// the tolerance. Returns whether a pass was finished with at least `needed_slack`.
fn Search.run_passes(
  edit self,
  marks: Landmarks,
  edit matcher: Matcher,
  needed_slack: F64,
  max_slack: F64,
  edit work: Budget,
) -> Bool {
  pass_steps = pass_share * @budget.steps
  targets = matcher.weighted_anchors()
  @has_close_match = targets.is_empty()
  var slack = rounding, has_covered = false
  while not @is_satisfied() and not work.is_spent() {
    var pass = Budget { steps: pass_steps, overdraft: work.overdraft + work.steps - pass_steps }
    @refine_first_if_close(slack, edit pass)

    // Only a pass that may show that the answers differ has to try every one of some repeats.
    matcher.restart(slack, edit pass, skips_repeats: slack < needed_slack or @has_agreed())
    while not @is_satisfied() and matcher.next(edit pass) is some(sources) {
      start = fit.best_turn(@problem.allowed, targets, sources)
      if not @has_close_match {
        @has_close_match =
          vector.total_distance(targets, start.apply_to_all(sources)) <= needed_slack
      }

      @consider(start, slack, edit pass)
    }

    work.steps -= pass_steps - pass.steps
    if pass.is_spent() or work.is_spent() { @has_run_out = true }
    if slack < needed_slack and not @has_agreed() {
      // Once passes are being cut short, the next has to be the one that decides the verdict.
      slack = if matcher.is_finished() {
        min(slack * slack_growth, needed_slack)
      } else {
        needed_slack
      }

      continue
    }

    if slack >= needed_slack and matcher.is_finished() { has_covered = true }
    admits_all = slack >= vector.total_length(marks.expected) + vector.total_length(marks.actual)
    if admits_all or slack >= min(max_slack, marks.sensitivity * @error_to_beat()) { break }
    slack *= slack_growth
  }

  has_covered
}

// The starts that need no matching. The first keeps equal answers free of even a rounding error.
fn Search.consider_plain_starts(edit self, marks: Landmarks, edit work: Budget) {
  @consider(Turn {}, 0.0, edit work)
  if @is_satisfied() { return }

  (untied, partners) = landmarks.untied_positions(@problem)
  targets = untied.map(at => @problem.expected.rows[at])
  sources = partners.map(source => @problem.actual.rows[source])
  @consider(fit.best_turn(@problem.allowed, targets, sources), 0.0, edit work)

  if @problem.allowed.reflection and not @problem.allowed.rotation {
    for normal in marks.likely_mirrors(@problem) {
      @consider(Turn { mirrors: [normal] }, 0.0, edit work)
    }
  }
}

// Refining a poor start is slow, so it waits in the shortlist for better ones to push it out.
fn Search.consider(edit self, take start: Turn, slack: F64, edit work: Budget) {
  proved require permits(@problem.allowed, start)

  worst = min(@worst_score, @anchor_leeway() * @best_error())
  score = fit.estimate_error(@problem, start, worst, edit work) else return
  if @is_close(score, slack) {
    @refine(start, edit work)
    return
  }

  // A symmetric shape has equivalent starts.
  if @shortlist.any(other => (other.score - score).abs() <= 1e-12 * score) { return }
  @shortlist.insert(@shortlist.count(other => other.score < score), Start { turn: start, score })
  @shortlist.truncate(@capacity)
  if @shortlist.size == @capacity { @worst_score = @shortlist[@capacity - 1].score }
}

// Whether a start is worth refining at once, when matches have been tried up to `slack`. Among many
// vectors any turn scores within a loose limit, so that alone isn't enough.
fn Search.is_close(self, score: F64, slack: F64) -> Bool {
  expected_score = max(2.0 * @problem.fine_resolution(), least_drift * slack)
  score <= min(expected_score, 2.0 * @problem.resolution()) and score < @best_error()
}

fn Search.refine_first_if_close(edit self, slack: F64, edit work: Budget) {
  if @shortlist.is_empty() or not @is_close(@shortlist[0].score, slack) { return }
  first = @shortlist.remove(0)
  @refine(first.turn, edit work)
}

// Returns whether every start that might lead to agreement has been refined.
fn Search.refine_shortlist(edit self) -> Bool {
  var work = copy @budget
  for start in copy @shortlist {
    if @is_satisfied() or start.score > @anchor_leeway() * @best_error() { break }
    before = work.steps
    @refine(start.turn, edit work)
    @steps_spent += before - work.steps
    if work.is_spent() { @has_run_out = true }
    if work.is_spent() { return start.score > @hopeless_score() }
  }

  @worst_score >= @hopeless_score()
}

// Refining keeps to the signs and the partners that look best from its start. If others are nearly
// as good, it can stop just over the limit, though they would have led to agreement.
fn Search.may_have_stuck(self, marks: Landmarks) -> Bool {
  @has_close_match
    and @best_error() <= @hopeless_score()
    and not marks.are_distinct(@problem, @drift * marks.slack_for_agreement(@problem))
}

// A turn that's fitted to the anchors alone spreads their noise to all the other vectors. So a
// start may score about this many times the error that refining it would leave.
fn Search.anchor_leeway(self) -> F64 { @drift * F64(@problem.count() + 1).sqrt() }

// A start that scores worse than this can't lead to agreement.
fn Search.hopeless_score(self) -> F64 { @anchor_leeway() * @problem.resolution() }

fn Search.refine(edit self, start: Turn, edit work: Budget) {
  proved require permits(@problem.allowed, start)

  refined = fit.refine(@problem, start, edit work)
  if @best is none or refined.error < @best_error() { @best = refined }
}

fn Search.is_satisfied(self) -> Bool { @best is some(found) and found.error <= @good_enough }

fn Search.has_agreed(self) -> Bool { @best_error() <= @problem.error_limit }

fn Search.best_error(self) -> F64 { @best?.error else F64.infinity() }

// A score may be too hopeful, since it lets two vectors share a partner.
fn Search.error_to_beat(self) -> F64 {
  min(@best_error(), 2.0 * (@shortlist.first()?.score else F64.infinity()))
}

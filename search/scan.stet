// Looks through the turns. Each match of the anchors gives one, and the most promising are refined.

import ../align/budget { Budget }
import ../align/fit { Fit }
import ../align/problem { Problem, rounding }
import ../linear/turn { Turn }
import ../linear/vector
import ../model/transformation { permits }
import ./allowance { Allowance }
import ./anchors { Matcher, least_drift }
import ./cost
import ./landmarks { Landmarks }
import ./outcome { Attempt, Goal, Outcome }

// Each pass allows this many times the slack of the last, and gets this share of the budget.
const slack_growth = 8.0
const pass_share = 0.25
const typical_rounds = 8.0

pub data Report {
  outcome: Outcome,
  // Whether the budget ran out while there was more to try.
  is_cut_short: Bool,
  steps_spent: F64,
}

// Matches the anchors as loosely as it takes to find the best fit.
pub fn for_best(problem: Problem, marks: Landmarks, goal: Goal, budget: Budget) -> Report {
  claim problem.admits(result.outcome.best.transformation)

  var matcher = Matcher(problem, marks)
  var scan = Scan(problem, goal, budget, matcher.drift)
  has_covered = scan.gather(marks, edit matcher, F64.infinity())
  has_refined_all = scan.refine_shortlist()
  best = scan.best else panic("the first start is always refined or shortlisted")

  // Tied axes in a group leave its landmarks arbitrary, so matches may have been missed.
  is_thorough = has_covered
    and has_refined_all
    and not marks.is_guess
    and problem.values.ties.is_empty()
    and not scan.may_have_stuck(marks)
  is_conclusive = is_thorough or best.error <= rounding or marks.rule_out_agreement(problem)
  Report {
    outcome: Outcome { best, is_conclusive },
    is_cut_short: scan.has_run_out,
    steps_spent: scan.steps_spent,
  }
}

// Matches them only as closely as they would if the answers agreed, and charges the allowance.
pub fn for_agreement(
  problem: Problem,
  marks: Landmarks,
  goal: Goal,
  effort: Size,
  edit allowance: Allowance,
) -> Attempt {
  var matcher = Matcher(problem, marks)
  var scan = Scan(problem, goal, allowance.budget_for(problem, effort), matcher.drift)
  scan.worst_score = scan.hopeless_score()
  has_covered = scan.gather(marks, edit matcher, marks.slack_for_agreement(problem))
  has_refined_all = scan.refine_shortlist()
  allowance.charge(scan.steps_spent)
  is_finished = if scan.is_satisfied() {
    not scan.has_run_out
  } else {
    has_covered and has_refined_all
  }

  Attempt { best: scan.best, is_cut_short: not is_finished }
}

// A turn to refine. Its score is an estimate of the error that it leaves.
type Start { turn: Turn, score: F64 }

type Scan {
  problem: read Problem,
  goal: Goal,
  // Gathering starts and refining them each get a budget of this much.
  budget: Budget,
  // The matcher's drift.
  drift: F64,
  // A start that scores worse than this is of no interest.
  worst_score: F64 = F64.infinity(),
  // The best starts that are still to be refined, in order.
  shortlist: List<Start> = [],
  capacity: Size,
  best: Fit? = none,
  // Whether the anchors matched as closely as they would if the answers agreed.
  has_close_match: Bool = false,
  steps_spent: F64 = 0.0,
  has_run_out: Bool = false,
}
  claim every start in @shortlist { permits(@problem.allowed, start.turn) }
  claim if @best is some(found) { @problem.admits(found.transformation) }

// The shortlist holds about as many starts as the budget could refine.
fn Scan.new(problem: Problem, goal: Goal, work: Budget, drift: F64) -> Scan {
  round = cost.steps_per_round(problem)
  capacity = (work.steps / (typical_rounds * round + 1.0)).to_int_clamped(4, 1 << 56)
  Scan { problem, goal, budget: work, drift, capacity }
}

// Gathers starts, by matches that are no looser than `max_slack`. Returns whether it has seen every
// match that could make the answers agree.
fn Scan.gather(edit self, marks: Landmarks, edit matcher: Matcher, max_slack: F64) -> Bool {
  var work = copy @budget
  @consider_plain_starts(marks, edit work)
  needed_slack = marks.slack_for_agreement(@problem)

  // These can only supply starts, since noise that's within the limit may turn them right around.
  for finer in marks.finer(@problem) {
    if @is_satisfied() { break }
    var other = Matcher(@problem, finer), spare = copy @budget
    _ = @run_passes(finer, edit other, needed_slack, needed_slack, edit spare)
    @steps_spent += @budget.steps - spare.steps
  }

  has_covered = @run_passes(marks, edit matcher, needed_slack, max_slack, edit work)
  @steps_spent += @budget.steps - work.steps
  has_covered
}

// Each pass lets the anchors match more loosely, so that close matches are found first, whatever
// the tolerance. Returns whether a pass was finished with at least `needed_slack`.
fn Scan.run_passes(
  edit self,
  marks: Landmarks,
  edit matcher: Matcher,
  needed_slack: F64,
  max_slack: F64,
  edit work: Budget,
) -> Bool {
  pass_steps = pass_share * @budget.steps
  targets = matcher.weighted_anchors()
  @has_close_match = targets.is_empty()
  var slack = rounding, has_covered = false
  while not @is_satisfied() and not work.is_spent() {
    var pass = Budget { steps: pass_steps, overdraft: work.overdraft + work.steps - pass_steps }
    @refine_first_if_close(slack, edit pass)

    // Only a pass that may show that the answers differ has to try every one of some repeats.
    matcher.restart(slack, edit pass, skips_repeats: slack < needed_slack or @has_agreed())
    while not @is_satisfied() and matcher.next(edit pass) is some(sources) {
      start = fit.best_turn(@problem.allowed, targets, sources)
      if not @has_close_match {
        @has_close_match =
          vector.total_distance(targets, start.apply_to_all(sources)) <= needed_slack
      }

      @consider(start, slack, edit pass)
    }

    work.steps -= pass_steps - pass.steps
    if pass.is_spent() or work.is_spent() { @has_run_out = true }
    if slack < needed_slack and not @has_agreed() {
      // Once passes are being cut short, the next has to be the one that decides the verdict.
      slack = if matcher.is_finished() {
        min(slack * slack_growth, needed_slack)
      } else {
        needed_slack
      }

      continue
    }

    if slack >= needed_slack and matcher.is_finished() { has_covered = true }
    admits_all = slack >= vector.total_length(marks.expected) + vector.total_length(marks.actual)
    if admits_all or slack >= min(max_slack, marks.sensitivity * @error_to_beat()) { break }
    slack *= slack_growth
  }

  has_covered
}

// The starts that need no matching. The first keeps equal answers free of even a rounding error.
fn Scan.consider_plain_starts(edit self, marks: Landmarks, edit work: Budget) {
  @consider(Turn {}, 0.0, edit work)
  if @is_satisfied() { return }

  (untied, partners) = landmarks.untied_positions(@problem)
  targets = untied.map(at => @problem.expected.rows[at])
  sources = partners.map(source => @problem.actual.rows[source])
  @consider(fit.best_turn(@problem.allowed, targets, sources), 0.0, edit work)

  if @problem.allowed.reflection and not @problem.allowed.rotation {
    for normal in marks.likely_mirrors(@problem) {
      @consider(Turn { mirrors: [normal] }, 0.0, edit work)
    }
  }
}

// Refining a poor start is slow, so it waits in the shortlist for better ones to push it out.
fn Scan.consider(edit self, take start: Turn, slack: F64, edit work: Budget) {
  proved require permits(@problem.allowed, start)

  worst = min(@worst_score, @anchor_leeway() * @best_error())
  score = fit.estimate_error(@problem, start, worst, edit work) else return
  if @is_close(score, slack) {
    @refine(start, edit work)
    return
  }

  // A symmetric shape has equivalent starts.
  if @shortlist.any(other => (other.score - score).abs() <= 1e-12 * score) { return }
  @shortlist.insert(@shortlist.count(other => other.score < score), Start { turn: start, score })
  @shortlist.truncate(@capacity)
  if @shortlist.size == @capacity { @worst_score = @shortlist[@capacity - 1].score }
}

// Whether a start is worth refining at once, when matches have been tried up to `slack`. Among many
// vectors any turn scores within a loose limit, so that alone isn't enough.
fn Scan.is_close(self, score: F64, slack: F64) -> Bool {
  expected_score = max(2.0 * @problem.fine_resolution(), least_drift * slack)
  score <= min(expected_score, 2.0 * @problem.resolution()) and score < @best_error()
}

fn Scan.refine_first_if_close(edit self, slack: F64, edit work: Budget) {
  if @shortlist.is_empty() or not @is_close(@shortlist[0].score, slack) { return }
  first = @shortlist.remove(0)
  @refine(first.turn, edit work)
}

// Returns whether every start that might lead to agreement has been refined.
fn Scan.refine_shortlist(edit self) -> Bool {
  var work = copy @budget
  for start in copy @shortlist {
    if @is_satisfied() or start.score > @anchor_leeway() * @best_error() { break }
    before = work.steps
    @refine(start.turn, edit work)
    @steps_spent += before - work.steps
    if work.is_spent() { @has_run_out = true }
    if work.is_spent() { return start.score > @hopeless_score() }
  }

  @worst_score >= @hopeless_score()
}

// Refining keeps to the signs and the partners that look best from its start. If others are nearly
// as good, it can stop just over the limit, though they would have led to agreement.
fn Scan.may_have_stuck(self, marks: Landmarks) -> Bool {
  @has_close_match
    and @best_error() <= @hopeless_score()
    and not marks.are_distinct(@problem, @drift * marks.slack_for_agreement(@problem))
}

// A turn that's fitted to the anchors alone spreads their noise to all the other vectors. So a
// start may score about this many times the error that refining it would leave.
fn Scan.anchor_leeway(self) -> F64 { @drift * F64(@problem.count() + 1).sqrt() }

// A start that scores worse than this can't lead to agreement.
fn Scan.hopeless_score(self) -> F64 { @anchor_leeway() * @problem.resolution() }

fn Scan.refine(edit self, start: Turn, edit work: Budget) {
  proved require permits(@problem.allowed, start)

  refined = fit.refine(@problem, start, edit work)
  if @best is none or refined.error < @best_error() { @best = refined }
}

fn Scan.is_satisfied(self) -> Bool { @best is some(found) and @goal.is_met_by(found) }

fn Scan.has_agreed(self) -> Bool { @best_error() <= @problem.error_limit }

fn Scan.best_error(self) -> F64 { @best?.error else F64.infinity() }

// A score may be too hopeful, since it lets two vectors share a partner.
fn Scan.error_to_beat(self) -> F64 {
  min(@best_error(), 2.0 * (@shortlist.first()?.score else F64.infinity()))
}

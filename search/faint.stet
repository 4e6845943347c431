// A faint vector counts for nothing in a least-squares fit, yet a turn may have to bring its
// partner into line with it. So the turn is looked for in stand-ins for the problem, in which faint
// vectors are lengthened until they count, and is then judged on the problem itself.

import ../align/fit { Fit }
import ../align/problem { Problem, Vectors }
import ../linear/jacobi { Term }
import ../linear/mixing { faint_leeway }
import ../linear/vector
import ./agreement
import ./allowance { Allowance }
import ./cost
import ./landmarks
import ./outcome { Attempt, Goal, Outcome }
import ./turning

pub fn best_over_guesses(problem: Problem, goal: Goal, effort: Size) -> Outcome {
  claim problem.admits(result.best.transformation)

  var best: Fit? = none
  guesses = guesses_for(problem, effort)
  for guess in guesses {
    invariant if best is some(earlier) { problem.admits(earlier.transformation) }

    posed = stand_in(problem, guess)
    outcome = turning.best_over_turns(posed, Goal.exact(), guess.effort)
    var work = cost.budget_for(problem, guess.effort)
    found = better(fit.refine(problem, outcome.best.transformation.turn, edit work), best)
    differs = guess.is_safe and outcome.is_conclusive and posed.is_true_failure(outcome.best.error)

    // A wrong guess may be within a loose limit too.
    if differs or found.error <= problem.faint_limit {
      return Outcome { best: found, is_conclusive: true }
    }

    best = found
  }

  // This comes last, since it can't see the turn that a faint vector needs. But unlike a stand-in,
  // it's never satisfied by shrinking a wrong partner.
  plain = turning.best_over_turns(problem, goal, effort)
  Outcome {
    best: better(plain.best, best),
    is_conclusive: plain.is_conclusive and guesses.is_empty(),
  }
}

fn better(take found: Fit, take other: Fit?) -> Fit {
  if other is some(earlier) and earlier.error <= found.error { earlier } else { found }
}

pub fn agreeing_over_guesses(problem: Problem, effort: Size, edit allowance: Allowance) -> Attempt {
  var is_cut_short = false
  for guess in guesses_for(problem, effort) {
    // Within the stand-in's own limit, one partner could use up the leeway of them all.
    (posed, goal) = (stand_in(problem, guess), Goal.within(min(problem.error_limit, faint_leeway)))
    attempt = agreement.agreeing_over_turns(posed, goal, guess.effort, edit allowance)
    if attempt.is_cut_short or guess.is_one_of_too_many { is_cut_short = true }
    tried = attempt.best else continue

    budget = allowance.budget_for(problem, guess.effort)
    var work = copy budget
    found = fit.refine(problem, tried.transformation.turn, edit work)
    allowance.charge(budget.steps - work.steps)
    if found.error <= problem.error_limit { return Attempt { best: found, is_cut_short } }
    if work.is_overdrawn() { is_cut_short = true }
  }

  plain =
    agreement.agreeing_over_turns(problem, Goal.within(problem.error_limit), effort, edit allowance)
  Attempt { ..plain, is_cut_short: is_cut_short or plain.is_cut_short }
}

// A faint principal direction of some expected vectors: a tied group, or one vector by itself.
type Part { members: List<Int>, direction: Term }

// Which faint parts have partners that point their way.
type Guess {
  parts: List<Part>,
  effort: Size,
  // Whether it's true of any alignment that agrees. If its stand-in differs, the answers then do.
  is_safe: Bool = false,
  // Whether others like it were left out for lack of effort.
  is_one_of_too_many: Bool = false,
}

// The likeliest comes first. There are none if there's no turn to find, or nothing is faint.
fn guesses_for(problem: Problem, effort: Size) -> List<Guess> {
  if not (problem.allowed.length and problem.allowed.may_turn()) { return [] }
  (untied, sources) = landmarks.untied_positions(problem)
  vectors = untied
    .filter(at => problem.is_faint[at])
    .map(at => part_for(problem, at))
    .sorted_by(found => -found.direction.size)
  (directions, likely_directions) = tied_parts(problem)
  if vectors.is_empty() and directions.is_empty() { return [] }

  needed = vectors.filter(found => must_shrink_partner(problem, found.members[0]))
  (likely, all) = (needed + likely_directions, vectors + directions)
  var guesses: List<Guess> = [
    Guess { parts: likely, effort, is_safe: likely_directions.is_empty() },
  ]
  if likely.size < all.size { guesses.push(Guess { parts: all, effort }) }

  // A free order shows how many of the vectors have long partners, but not which.
  long_count = sources.count(source => problem.actual.lengths[source] > problem.resolution())
    - untied.count(at => problem.expected.lengths[at] > 0.0 and not problem.is_faint[at])
  if problem.allowed.order and needed.size < long_count < vectors.size {
    most = max(effort, 1)
    picks = combinations(vectors.size, long_count, most)
    for pick in picks.first_items(most) {
      guesses.push(Guess {
        parts: pick.map(i => vectors[i]) + likely_directions,
        effort: effort.ceil_div(picks.size),
        is_one_of_too_many: picks.size > most,
      })
    }
  }

  // Lengthening loosens the limit, so a narrow failure is only decided without it.
  if not likely.is_empty() { guesses.push(Guess { parts: [], effort, is_safe: true }) }
  guesses
}

fn part_for(problem: Problem, at: Int) -> Part {
  (size, right) = (problem.expected.lengths[at], problem.expected.directions[at])
  Part { members: [at], direction: Term { size, left: [1.0], right } }
}

// The tied groups' faint directions, and those of them that their partners have room for.
fn tied_parts(problem: Problem) -> (List<Part>, List<Part>) {
  var all = List<Part>(), likely = List<Part>()
  for members in problem.values.ties {
    given = mixing.extents(members.map(at => problem.actual.rows[problem.values.partner(at)]))
    for i, direction in mixing.principal_directions(members.map(at => problem.expected.rows[at])) {
      if direction.size > problem.faint_limit { continue }
      all.push(Part { members, direction })
      if given[i] > problem.resolution() { likely.push(Part { members, direction }) }
    }
  }

  (all, likely)
}

// The ways to choose `size` of the numbers below `count`, starting with the lowest. It stops once
// it has more than `most`.
fn combinations(count: Size, size: Size, most: Size) -> List<List<Int>> {
  var found = List<List<Int>>(), pick = List<Int>.filled_by(size, i => i)
  while found.size <= most {
    found.push(pick)
    moved =
      List<Int>.filled_by(size, i => i).find_last_where(i => pick[i] < count - size + i) else break
    start = pick[moved] + 1
    for i in moved..size { pick[i] = start + i - moved }
  }

  found
}

// Whether each vector that might be its partner is too long to pass for a zero.
fn must_shrink_partner(problem: Problem, at: Int) -> Bool {
  (first, end) = problem.source_range(at)
  longest_passing = (problem.expected.lengths[at] + problem.resolution()) / problem.neutral_factor()
  for source in first..end {
    if problem.values.may_pair(at, source) and problem.actual.lengths[source] <= longest_passing {
      return false
    }
  }

  true
}

// Nothing in it is faint, so any partner passes for a vector that's left short. The guessed ones
// are so long that a partner which strays by all of its leeway costs about the limit, which is
// raised to match.
fn stand_in(problem: Problem, guess: Guess) -> Problem {
  claim result.allowed == problem.allowed

  length = min(problem.resolution() / faint_leeway, 1.0)
  var rows = copy problem.expected.rows
  for guessed in guess.parts {
    Term { size, left, right } = guessed.direction
    for i, at in guessed.members {
      vector.add_multiple(edit rows[at], right, (length - size) * left[i])
    }
  }

  straying = faint_leeway * length * F64(guess.parts.size).sqrt()
  Problem {
    ..problem,
    expected: Vectors(rows),
    error_limit: problem.error_limit.hypot(straying),
    is_faint: List.filled(problem.count(), false),
    faint_limit: 0.0,
  }
}

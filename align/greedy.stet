// A quick pairing for answers that nearly agree. Both are lined up, so that a vector's partner is
// among the few that lie near it on the line. The pairing needn't be the best.

import ../model/pairing { Pairing }
import ./budget { Budget }
import ./factors { pair_cost }
import ./lineup { Spot, lined_up }
import ./problem { Problem, noise_spread }

// Gives each expected vector in turn the cheapest partner that's left, or the first that costs no
// more than its share of the limit. A cost is a squared distance. Returns none as soon as the
// pairing can't be within the limit, or the budget is spent.
pub fn greedy_pairing(problem: Problem, edit work: Budget) -> Pairing? {
  claim if result is some(found) { found.sources.size == problem.count() }

  count = problem.count()
  wanted = lined_up(problem, problem.expected)
  given = lined_up(problem, problem.actual)
  share = problem.resolution().powi(2) / F64(count)

  // A partner of the same rank that's only as far off as noise could make it is taken at once, or
  // each of many repeated vectors would look at all the others.
  noisy_share = noise_spread * noise_spread * share

  // Fitting a common scale may halve the error.
  var room = (2.0 * problem.resolution()).powi(2)

  // A tied vector keeps the partner that its value gives it.
  var sources = List.filled_by(count, at => problem.values.partner(at))
  var is_taken = List.filled(count, false)
  for at, source in sources { is_taken[source] = problem.values.is_tied(at) }

  for rank in choosing_order(problem, wanted) {
    target = wanted[rank]
    if problem.values.is_tied(target.at) { continue }

    // Vectors are at least this many times as far apart as their places are.
    spacing = if problem.allowed.length { problem.expected.lengths[target.at] / 2.0 } else { 1.0 }
    var best: Int? = none, least = room, is_settled = false
    for step in [1, -1] {
      var next = if step > 0 { rank } else { rank - 1 }
      while 0 <= next < count and not is_settled {
        ahead = F64(step) * (given[next].place - target.place) * spacing
        if ahead > 0.0 and ahead * ahead > least { break }
        work.spend(1)
        source = given[next].at
        if not is_taken[source] {
          price = pair_cost(problem, problem.actual, target.at, source)
          if price <= least { (best, least) = (source, price) }
        }

        enough = if next == rank { noisy_share } else { share }
        is_settled = best is not none and least <= enough
        next += step
      }
    }

    chosen = try best
    if work.is_spent() { return none }
    is_taken[chosen] = true
    sources[target.at] = chosen
    room -= least
  }

  Pairing.of(sources)
}

// With free lengths, the choosiest go first: zeros, which need short partners, and then the
// longest, which need the truest directions.
fn choosing_order(problem: Problem, wanted: [Spot]) -> List<Int> {
  ranks = List<Int>.filled_by(wanted.size, rank => rank)
  if not problem.allowed.length { return ranks }
  ranks.sorted_by(rank => {
    at = wanted[rank].at
    length = problem.expected.lengths[at]
    (length > 0.0 and not problem.is_faint[at], -length)
  })
}

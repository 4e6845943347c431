// The best pairing of the vectors. Finding it is an assignment problem, and all the rest here only
// makes a large one quicker to solve.

import ../linear/vector
import ../model/answer { Side }
import ../model/pairing { Pairing, is_in_order }
import ./assignment { Assignment, nearly_cheapest }
import ./budget { Budget }
import ./factors { pair_cost }
import ./lineup { lined_up }
import ./overlay { overlaid }
import ./problem { Problem, Vectors, rounding }

// This many vectors are quick to pair, however they lie.
pub const few_vectors = 100

// A common scale doesn't change which pairing is best, so it's left out. Vectors that are within
// `noise_gap` of each other may be paired even if that isn't the best.
pub fn best_pairing(
  problem: Problem,
  actual: Vectors,
  noise_gap: F64,
  edit work: Budget,
) -> Assignment {
  claim problem.allowed.order or is_in_order(result.pairing.sources)

  count = problem.count()
  if not problem.allowed.order { return Assignment { pairing: Pairing.in_order(count) } }
  if count <= few_vectors {
    return solve(problem, actual, :expected, noise_gap, edit work)
  }

  (partners, factor) = brought_nearer(problem, actual) else (copy actual, 1.0)
  found = solve(problem, partners, side_to_choose(problem, partners), noise_gap, edit work)
  Assignment { ..found, excess: found.excess / factor }
}

// The vectors of the `chooser` take their partners in turn.
fn solve(
  problem: Problem,
  actual: Vectors,
  chooser: Side,
  noise_gap: F64,
  edit work: Budget,
) -> Assignment {
  (count, negligible) = (problem.count(), noise_gap.powi(2))
  if chooser is :expected {
    return nearly_cheapest(count, negligible, edit work, (at, source) => {
      pair_cost(problem, actual, at, source)
    })
  }

  backward = nearly_cheapest(count, negligible, edit work, (source, at) => {
    pair_cost(problem, actual, at, source)
  })

  Assignment { ..backward, pairing: backward.pairing.inverse() }
}

// Equal vectors would all compete for one partner, while as partners they're simply tied. So the
// answer that has fewer of them chooses.
fn side_to_choose(problem: Problem, actual: Vectors) -> Side {
  if repeats(problem, problem.expected) <= repeats(problem, actual) { :expected } else { :actual }
}

// How many of the vectors are equal to an earlier one, but for a free sign, phase or length.
fn repeats(problem: Problem, vectors: Vectors) -> Int {
  var places = lined_up(problem, vectors).map(spot => spot.place)
  places.dedup()
  vectors.rows.size - places.size
}

// The actual vectors on top of the expected ones, and the factor that took. That doesn't change
// which pairing is best, since it adds the same to the cost of each, or multiplies their
// differences alike. Returns none unless most are then clearly nearer, which they aren't if a few
// strays set the answers apart.
fn brought_nearer(problem: Problem, actual: Vectors) -> (Vectors, F64)? {
  gap = typical_gap(problem, actual)
  if gap <= rounding { return none }

  both = try overlaid(problem, actual)
  moved = Vectors(both.actual.map(row => vector.sum(row, both.center)))
  if 2.0 * typical_gap(problem, moved) > gap { return none }
  (moved, both.factor)
}

// How far most of the `actual` vectors are from the expected ones of the same rank along the line.
fn typical_gap(problem: Problem, actual: Vectors) -> F64 {
  (wanted, given) = (lined_up(problem, problem.expected), lined_up(problem, actual))
  gaps = List.filled_by(wanted.size, rank => (wanted[rank].place - given[rank].place).abs())
  gaps.sorted_by(gap => gap)[gaps.size / 2]
}

// Values that have noise, or are close together without being tied.

import random
import symmetry { Answer, Freedom, Options, compare }
import ./cases { exactly, noisy_case }
import ./disguises { Count, Dimension, Shape, disguised, random_answer }
import ./freedom_sets { FreedomBits, real_freedoms, subset, subset_for_seed }
import ./helpers { Rows }

const axes: Rows = [[1.0, 0.0, 0.0], [0.0, 1.0, 0.0], [0.0, 0.0, 1.0]]

// The third value isn't tied with the others, but noise has put it below the second.
const near_tie = Answer(axes, [1.0, 1.0, 1.000000015])
const crossed_values: List<F64> = [1.0, 1.000000008, 1.000000007]

fn expect_noisy_case_to_agree(
  seed: u32,
  shape: Shape,
  count: Count,
  dimension: Dimension,
  drawn: List<Freedom>,
) {
  var rng = random.new(seed)

  // Close values matter most if both of these are free, so each set is also tried with them.
  for freedoms in [drawn, drawn + [:order, :basis]] {
    case = noisy_case(edit rng, shape, count, dimension, freedoms, 1e-9)
    options = Options { ..case.options, tolerance: exactly(1e-5) }
    expect compare(case.expected, case.actual, freedoms, options).agrees()
  }
}

test "answers that differ only in allowed ways agree, despite noise and close values" (
  seed: u32,
  shape: Shape,
  count: Count,
  dimension: Dimension,
  bits: FreedomBits,
) {
  expect_noisy_case_to_agree(seed, shape, count, dimension, subset(real_freedoms, bits))
}

test "untied vectors that may change places don't disturb a tied group's axes" {
  expect_noisy_case_to_agree(0, :lattice, 7, 3, real_freedoms)
}

test "the changes of basis are for exactly the chains of tied values" (seed: u32, count: Count) {
  var rng = random.new(seed)
  freedoms = [Freedom.basis, each(Freedom.sign, :order, :length)]
  case = noisy_case(edit rng, :scattered, count, 3, freedoms, 1e-9)
  changes = compare(case.expected, case.actual, freedoms, case.options).transformation.basis_changes
  positions = List<Int>.filled_by(count, at => at)
  for at in positions {
    tied = positions.filter(other => case.labels[other] == case.labels[at])
    groups = changes.map(change => change.members).filter(members => members.has(at))
    expect if tied.size == 1 { groups.is_empty() } else { groups == [tied] }
  }
}

test "a value that noise has moved past a tied one doesn't join the group" {
  actual = Answer([[0.6, 0.8, 0.0], [-0.8, 0.6, 0.0], axes[2]], crossed_values)
  found = compare(near_tie, actual, [:order, :basis])
  expect found.agrees() and found.transformation.pairing.sources[2] == 2
  expect compare(near_tie, actual, [:order]).remedies.has([:basis])
}

test "answers differ once every grouping has been tried, and are undecided before that" {
  wrong = Answer([axes[0], axes[1], [0.0, 0.0, 2.0]], crossed_values)
  found = compare(near_tie, wrong, [:order, :basis])
  expect found.verdict == :differ and found.error == 1.0
  expect compare(near_tie, wrong, [:order, :basis], Options { search_effort: 0 }).verdict
    == :undecided
}

test "one grouping that can't be decided leaves the verdict undecided" {
  expected = Answer([[1.0, 0.0, 0.0], [0.0, 2.0, 0.0], [0.0, 0.0, 3.0]], near_tie.values)

  // The lengths rule out the grouping by rank, but this shear hardly shows in them.
  sheared = Answer([[1.0, 0.0, 0.0], [0.0, 2.0, 0.0], [0.0, 0.003, 3.0]], crossed_values)
  options = Options { tolerance: exactly(1e-4), value_tolerance: exactly(1e-8) }
  expect compare(expected, sheared, [:order, :basis, :rotation], options).verdict == :undecided
}

test "eigenvectors are grouped even if there are far too many groupings to try" {
  var rng = random.new(1)
  vectors = random_answer(edit rng, :orthonormal, 45, 45, []).vectors
  labels = List.filled_by(45, at => F64(2 * (at / 3) + at % 3 / 2))
  mixed = disguised(edit rng, Answer(vectors, labels), [:basis]).vectors

  // Each of the 15 triples is like `near_tie`, and could be grouped in three ways.
  expected = Answer(vectors, List.filled_by(45, at => F64(at / 3) + [0.0, 0.0, 0.015][at % 3]))
  actual = Answer(mixed, List.filled_by(45, at => F64(at / 3) + [0.006, 0.008, 0.007][at % 3]))
  options = Options { value_tolerance: exactly(0.01) }
  expect compare(expected, disguised(edit rng, actual, [:order]), [:order, :basis], options)
    .agrees()
}

// A long run of generated cases found these.
test "close values don't throw the search for a turn off" {
  seed = each(99, 123, 215, 1639, 4203, 6746, 9442, 17254)
  var rng = random.new(seed)
  freedoms = subset_for_seed(real_freedoms, seed)
  shape = Shape.all[rng.below(3)]
  case = noisy_case(edit rng, shape, rng.between(1, 7), rng.between(1, 4), freedoms, 0.0)
  expect compare(case.expected, case.actual, freedoms, case.options).agrees()
}

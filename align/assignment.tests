import random
import ../tests/helpers { permutations }

type Count = Int where 0 <= it <= 6

test "no permutation is cheaper, with ties and forbidden pairs" (seed: u32, count: Count) {
  var rng = random.new(seed), work = Budget { steps: 0.0 }
  costs = List.filled_by(count, row => List.filled_by(count, column => {
    if row + column != count - 1 and rng.chance(0.2) { F64.infinity() } else { F64(rng.below(12)) }
  }))

  found =
    total(costs, cheapest_pairing(count, edit work, (row, column) => costs[row][column]).sources)
  expect permutations(count).all(other => found <= total(costs, other))
}

test "tiny costs are told apart beside large ones" {
  costs = [[2e-30, 1e-30, 1.0], [1e-30, 2e-30, 1.0], [1.0, 1.0, 0.5]]
  var work = Budget { steps: 0.0 }
  expect cheapest_pairing(3, edit work, (row, column) => costs[row][column]).sources == [1, 0, 2]
}

test "rows with nothing to choose between stay in order" {
  var work = Budget { steps: 0.0 }
  expect cheapest_pairing(3, edit work, (_, _) => 0.0).sources == [0, 1, 2]
}

test "a pairing that overdraws its budget stops after the row that it's on" {
  var work = Budget { steps: 1000.0, overdraft: 1000.0 }

  // Every row wants the same columns, so the whole pairing would take about 200^3 / 2 steps.
  found = cheapest_pairing(200, edit work, (row, column) => F64(row * column))
  expect found.sources.size == 200 and -3000.0 < work.steps < -1000.0
}

fn total(costs: [List<F64>], columns: [Int]) -> F64 {
  var sum = 0.0
  for row, column in columns { sum += costs[row][column] }
  sum
}

import random { Rng }
import ../tests/complex_helpers { gap, tie_labels }
import ../tests/helpers { permutations }

type Count = Int where 0 <= it <= 6

// Points of a small grid, so that many are equal or just a limit apart, or else scattered ones.
fn drawn_values(edit rng: Rng, count: Size) -> List<Complex> {
  spread = [0.0, 0.0, 0.5][rng.below(3)]
  List.filled_by(count, _ => {
    Complex(F64(rng.below(3)) + spread * rng.normal(), F64(rng.below(3)) + spread * rng.normal())
  })
}

test "the tied groups are exactly the chains, at any size and distance from zero" (
  seed: u32,
  count: Count,
) {
  var rng = random.new(seed)
  unit = [5e-324, 1e-20, 1.0, 1e290][rng.below(4)]
  offset = [0.0, 4e15][rng.below(2)]
  values = drawn_values(edit rng, 2 * count).map(z => (z + offset) * unit)
  limit = unit * [0.0, 0.7, 1.0, 1.5][rng.below(4)]
  labels = tie_labels(values, limit)
  groups = tied_groups(values, limit)
  positions = List<Int>.filled_by(values.size, at => at)
  for at in positions {
    tied = positions.filter(other => labels[other] == labels[at])
    found = groups.filter(members => members.has(at))
    expect if tied.size == 1 { found.is_empty() } else { found == [tied] }
  }
}

fn largest_gap(expected: [Complex], actual: [Complex], sources: [Int]) -> F64 {
  List.filled_by(sources.size, at => gap(expected[at], actual[sources[at]])).max() else 0.0
}

test "values are paired within the limit, or else as closely as any permutation pairs them" (
  seed: u32,
  count: Count,
) {
  var rng = random.new(seed)
  (expected, actual) = (drawn_values(edit rng, count), drawn_values(edit rng, count))
  limit = [-0.0, 0.7, 1.0, 1.5][rng.below(4)]
  orders = permutations(count)
  least = orders.map(order => largest_gap(expected, actual, order)).min() else 0.0
  found = closest_partners(expected, actual, limit)
  expect orders.has(found) and largest_gap(expected, actual, found) <= max(least, limit)
  expect can_pair(expected, actual, limit) == (least <= limit)
}

test "values whose difference overflows are still paired" {
  huge = Complex(F64.max_value(), 0.0)
  expect closest_partners([huge], [-huge], 0.0) == [0]
}

// The group that each actual value is in.
fn grouping_of(sources: [Int], groups: [Int?]) -> List<Int> {
  List.filled_by(
    sources.size,
    source => groups[sources.find(source) else panic("unpaired")] else -1,
  )
}

test "each way to fill the groups is found once" (seed: u32, count: Count) {
  var rng = random.new(seed)
  (expected, actual) = (drawn_values(edit rng, count), drawn_values(edit rng, count))
  groups = List<Int?>.filled_by(count, _ => [none, some(0), some(1)][rng.below(3)])
  limit = [0.0, 1.0, 1.5][rng.below(3)]
  first = closest_partners(expected, actual, limit)
  reach = max(limit, largest_gap(expected, actual, first))
  possible = permutations(count).filter(order => largest_gap(expected, actual, order) <= reach)

  others = other_groupings(expected, actual, groups, first, reach, 1000)
  expect others.all(order => possible.has(order))
  expect ([first] + others).map(order => grouping_of(order, groups)).sorted()
    == Set.of(possible.map(order => grouping_of(order, groups))).keys().sorted()
  expect other_groupings(expected, actual, groups, first, reach, 1) == others.first_items(2)
}

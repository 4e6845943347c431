import random { Rng }
import ../tests/complex_helpers { gap, tie_labels }

type Count = Int where 0 <= it <= 6

// Points of a small grid, so that many are equal or just a limit apart, or else scattered ones.
fn drawn_values(edit rng: Rng, count: Size) -> List<Complex> {
  spread = [0.0, 0.0, 0.5][rng.below(3)]
  List.filled_by(count, _ => {
    Complex(F64(rng.below(3)) + spread * rng.normal(), F64(rng.below(3)) + spread * rng.normal())
  })
}

test "the tied groups are exactly the chains, at any size and distance from zero" (
  seed: u32,
  count: Count,
) {
  var rng = random.new(seed)
  unit = [5e-324, 1e-20, 1.0, 1e290][rng.below(4)]
  offset = [0.0, 4e15][rng.below(2)]
  values = drawn_values(edit rng, 2 * count).map(z => (z + offset) * unit)
  limit = unit * [0.0, 0.7, 1.0, 1.5][rng.below(4)]
  labels = tie_labels(values, limit)
  groups = tied_groups(values, limit)
  positions = List<Int>.filled_by(values.size, at => at)
  for at in positions {
    tied = positions.filter(other => labels[other] == labels[at])
    found = groups.filter(members => members.has(at))
    expect if tied.size == 1 { found.is_empty() } else { found == [tied] }
  }
}

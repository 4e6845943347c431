// A large shape that has been moved passes in about the time that it takes if it's centered by
// hand, and is told of `:translation` if that wasn't allowed.

import math
import random { Rng }
import symmetry { Answer, Freedom }
import ./shapes { cloud, moved, random_rotation, shuffled }
import ./timing { compare_within }

fn main() -> u8 {
  var rng = random.new(1)
  points = cloud(edit rng, 2000, 3)
  turned_points = rotated(edit rng, points)
  jumbled = shuffled(edit rng, moved(turned_points))
  by_hand = compare_within(3s, centered(points), centered(jumbled), [:rotation, :order]).found
  found = compare_within(3s, points, jumbled, [:rotation, :order, :translation]).found
  if not (by_hand.agrees() and found.agrees()) { return 1 }
  if not is_told(points, jumbled, [], [:order, :rotation, :translation]) { return 1 }

  many = cloud(edit rng, 100_000, 3)
  turned = moved(rotated(edit rng, many))
  if not compare_within(3s, many, turned, [:rotation, :scale, :translation]).found.agrees() {
    return 1
  }

  if not is_told(many, turned, [:rotation], [:translation]) { return 1 }

  if not is_told(many, shuffled(edit rng, moved(many)), [], [:order, :translation]) { return 1 }

  // A slight move rules out none of the other remedies, which then use up the budget.
  wide = cloud(edit rng, 2000, 50)
  nudged = Answer(wide.vectors.map(row => row.map(x => x + 1.5e-8)))
  if is_told(wide, nudged, [], [:translation]) { 0 } else { 1 }
}

fn is_told(expected: Answer, actual: Answer, allowed: [Freedom], remedy: List<Freedom>) -> Bool {
  found = compare_within(30s, expected, actual, allowed).found
  found.verdict == :differ and found.remedies.has(remedy)
}

fn rotated(edit rng: Rng, shape: Answer) -> Answer {
  Answer(random_rotation(edit rng, 1, 3).apply_to_all(shape.vectors))
}

fn centered(shape: Answer) -> Answer {
  count = F64(shape.vectors.size)
  moved(shape, List.filled_by(3, i => -math.sum_of(shape.vectors, row => row[i]) / count))
}

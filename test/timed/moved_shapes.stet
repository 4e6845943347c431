// A large shape that has been moved passes in about the time that it takes if it's centered by
// hand, and is told of `:translation` if that wasn't allowed.

import math
import random { Rng }
import symmetry { Answer, Comparison, Freedom, Turn, compare }
import tasks

const shift: List<F64> = [100.0, -200.0, 300.0]

fn main() -> u8 {
  var rng = random.new(1)
  points = cloud(edit rng, 2000, 3)
  var jumbled = moved(rotated(edit rng, points))
  rng.shuffle(edit jumbled.vectors)
  by_hand = compare_within(3s, centered(points), centered(jumbled), [:rotation, :order])
  found = compare_within(3s, points, jumbled, [:rotation, :order, :translation])
  if not (by_hand.agrees() and found.agrees()) { return 1 }
  if not is_told(points, jumbled, [], [:order, :rotation, :translation]) { return 1 }

  many = cloud(edit rng, 100_000, 3)
  turned = moved(rotated(edit rng, many))
  if not compare_within(3s, many, turned, [:rotation, :scale, :translation]).agrees() { return 1 }
  if not is_told(many, turned, [:rotation], [:translation]) { return 1 }

  var shuffled = moved(many)
  rng.shuffle(edit shuffled.vectors)
  if not is_told(many, shuffled, [], [:order, :translation]) { return 1 }

  // A slight move rules out none of the other remedies, which then use up the budget.
  wide = cloud(edit rng, 2000, 50)
  nudged = Answer(wide.vectors.map(row => row.map(x => x + 1.5e-8)))
  if is_told(wide, nudged, [], [:translation]) { 0 } else { 1 }
}

fn is_told(expected: Answer, actual: Answer, allowed: [Freedom], remedy: List<Freedom>) -> Bool {
  found = compare_within(30s, expected, actual, allowed)
  found.verdict == :differ and found.remedies.has(remedy)
}

fn compare_within(
  time: Duration,
  expected: Answer,
  actual: Answer,
  allowed: [Freedom],
) -> Comparison {
  Console.print("{expected.vectors.size} by {expected.dimension()}, with {allowed}")
  start = Clock.monotonic()
  limits = tasks.Limits { cpu: :total(time), memory: 1 << 30 }
  found = tasks.isolated(limits: limits, () => compare(expected, actual, allowed))
  Console.print("  {(Clock.monotonic() - start).float_seconds().to_fixed(2)} s  {found}")
  found
}

fn cloud(edit rng: Rng, count: Size, dimension: Size) -> Answer {
  Answer(List.filled_by(count, _ => List.filled_by(dimension, _ => rng.normal())))
}

fn rotated(edit rng: Rng, shape: Answer) -> Answer {
  mirrors = cloud(edit rng, 2, 3).vectors.map(row => row.map(x => x / math.dot(row, row).sqrt()))
  Answer(Turn { mirrors }.apply_to_all(shape.vectors))
}

fn moved(shape: Answer, step: [F64] = shift) -> Answer {
  Answer(shape.vectors.map(row => List.filled_by(3, i => row[i] + step[i])))
}

fn centered(shape: Answer) -> Answer {
  count = F64(shape.vectors.size)
  moved(shape, List.filled_by(3, i => -math.sum_of(shape.vectors, row => row[i]) / count))
}

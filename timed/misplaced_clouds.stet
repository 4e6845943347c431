// A cloud that's moved or rescaled, when that isn't allowed, fails no more slowly than an unrelated
// one does, and is told of its remedy.

import random
import symmetry { Answer, Freedom }
import ./shapes { cloud, moved, shuffled, turned }
import ./timing { compare_within }

fn main() -> u8 {
  var rng = random.new(1)
  expected = cloud(edit rng, 2000, 3)
  sets: List<List<Freedom>> = [[:order], [:order, :rotation]]
  for allowed in sets {
    unrelated = compare_within(60s, expected, cloud(edit rng, 2000, 3), allowed)
    var jumbled = shuffled(edit rng, expected)
    if allowed.has(:rotation) { jumbled = turned(jumbled) }

    cases = [
      (moved(jumbled), Freedom.translation),
      (scaled(jumbled, 10.0), Freedom.scale),
      (scaled(jumbled, 0.1), Freedom.scale),
    ]

    for (actual, remedy) in cases {
      found = compare_within(unrelated.time, expected, actual, allowed).found
      if found.verdict != :differ or not found.remedies.has([remedy]) { return 1 }
      if remedy is :translation and not (16_600.0 < found.error < 16_800.0) { return 1 }
    }
  }

  0
}

fn scaled(shape: Answer, factor: F64) -> Answer {
  Answer(shape.vectors.map(row => row.map(x => factor * x)))
}

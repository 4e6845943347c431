// A large copy takes about as long at a loose tolerance as at a tight one, and has the same error.

import random
import symmetry { Freedom, Options, Tolerance }
import ./shapes { cloud, shuffled, turned, with_noise }
import ./timing { compare_within }

fn main() -> u8 {
  var rng = random.new(1)
  cases: List<(Size, Size, List<Freedom>)> = [
    (1000, 2, [:order, :rotation]),
    (2000, 3, [:order, :rotation, :translation]),
    (1000, 3, [:order, :rotation, :sign, :length]),
    (100_000, 3, [:rotation, :sign, :length]),
  ]

  for (count, dimension, allowed) in cases {
    for noise in [0.0, 1e-7] {
      Console.print("With noise of {noise}")
      expected = cloud(edit rng, count, dimension)
      var actual = turned(with_noise(edit rng, expected, noise))
      if allowed.has(:order) { actual = shuffled(edit rng, actual) }

      tight = compare_within(20s, expected, actual, allowed, within(1e-6))
      for relative in [0.01, 0.03, 0.2] {
        loose = compare_within(tight.about_as_long(), expected, actual, allowed, within(relative))
        if not loose.found.agrees() or loose.found.error > tight.found.error + 1e-9 { return 1 }
      }
    }
  }

  0
}

fn within(relative: F64) -> Options { Options { tolerance: Tolerance { relative } } }

// A shape that's nearly symmetric has many alignments that nearly agree, and perhaps one that does.

import random
import symmetry { Answer, Options, Tolerance, compare }
import ./cases { exactly }
import ./disguises { disguised, with_noise }
import ./freedom_sets { random_subset }
import ./helpers { Rows, cube, distance }
import ./remedy_checks { Retry }

fn uneven_lattice(noise: F64) -> Answer {
  Answer(List.filled_by(64, i => List.filled_by(3, j => {
    k = F64((3 * i + j).pow(2))
    F64([i / 16, i / 4 % 4, i % 4][j]) - 1.5 + 2e-8 * k.sin() + noise * (30.0 * k).cos()
  })))
}

fn jumbled_lattice() -> Answer {
  noisy = uneven_lattice(8e-9).vectors
  Answer(List.filled_by(64, i => {
    point = noisy[(5 * i + 3) % 64]
    [0.6 * point[0] - 0.8 * point[1], 0.8 * point[0] + 0.6 * point[1], point[2]]
  }))
}

test "a noisy lattice is told of order, and agrees with it" {
  (expected, actual) = (uneven_lattice(0.0), jumbled_lattice())
  found = compare(expected, actual, [:sign, :rotation])
  expect found.verdict == :differ and found.remedies.has([:order])

  options = Options { tolerance: Tolerance { relative: each(1e-8, 1e-6, 0.1) } }
  followed = compare(expected, actual, [:sign, :rotation, :order], options)
  expect followed.agrees() and 7.7e-8 < followed.error < 7.9e-8
}

fn grid(side: Size, dimension: Size) -> Rows {
  List.filled_by(side.pow(dimension), at => {
    List.filled_by(dimension, i => F64(at / side.pow(i) % side) - F64(side - 1) / 2.0)
  })
}

// The effort at which a remedy first appears is the one at which it's likeliest not to work.
test "every remedy works with the same options, however little effort they allow" (seed: u32) {
  set_time_limit(120s)
  var rng = random.new(seed)
  even = [cube(3), cube(4), grid(4, 2), grid(3, 3)][rng.below(4)]
  expected = with_noise(edit rng, Answer(even), 2e-8)
  noisy = with_noise(edit rng, expected, 1e-8)
  used = random_subset(edit rng, [:sign, :order, :scale]) + [:order, :rotation]
  actual = disguised(edit rng, noisy, used)
  tolerance = exactly(1.05 * distance(expected.vectors, noisy.vectors))
  forgotten = used[rng.below(used.size)]
  allowed = used.filter(freedom => freedom != forgotten)

  for search_effort in 0..20 {
    options = Options { tolerance, search_effort }
    found = compare(expected, actual, allowed, options)
    retry = Retry { expected, actual, allowed, options }
    expect found.remedies.all(remedy => retry.agrees_with(remedy))
    if found.agrees() or found.remedies.has([forgotten]) { return }
  }
}

// A shape that's nearly symmetric has many alignments that nearly agree, and perhaps one that does.

import symmetry { Answer, Freedom, Options, Tolerance, compare }

fn uneven_lattice(noise: F64) -> Answer {
  Answer(List.filled_by(64, i => List.filled_by(3, j => {
    k = F64((3 * i + j).pow(2))
    F64([i / 16, i / 4 % 4, i % 4][j]) - 1.5 + 2e-8 * k.sin() + noise * (30.0 * k).cos()
  })))
}

fn jumbled_lattice() -> Answer {
  noisy = uneven_lattice(8e-9).vectors
  Answer(List.filled_by(64, i => {
    point = noisy[(5 * i + 3) % 64]
    [0.6 * point[0] - 0.8 * point[1], 0.8 * point[0] + 0.6 * point[1], point[2]]
  }))
}

test "a noisy lattice is told of order, and agrees with it" {
  (expected, actual) = (uneven_lattice(0.0), jumbled_lattice())
  found = compare(expected, actual, [:sign, :rotation])
  expect found.verdict == :differ and found.remedies.has([:order])

  options = Options { tolerance: Tolerance { relative: each(1e-8, 1e-6, 0.1) } }
  followed = compare(expected, actual, [:sign, :rotation, :order], options)
  expect followed.agrees() and 7.7e-8 < followed.error < 7.9e-8
}

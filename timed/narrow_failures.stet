// A failure whose noise is just over the tolerance is the slowest to find remedies for, since every
// freedom nearly helps. It has to come back within about ten seconds.

import math { tau }
import random
import symmetry { Answer, Freedom }
import ./shapes { cloud, with_noise }
import ./timing { compare_within }

fn main() -> u8 {
  var rng = random.new(1)
  modes = ring_modes(600)
  noisy =
    compare_within(10s, modes, with_noise(edit rng, modes, 6e-10), [:sign, :order, :basis]).found
  if not (3.5e-7 < noisy.error < 3.7e-7 and 2.44e-7 < noisy.error_limit < 2.46e-7) { return 1 }
  if noisy.verdict != :differ or not noisy.has_untried_remedies { return 1 }

  turned = with_pairs_turned(modes, F64(30).to_radians())
  mixed = compare_within(20s, modes, turned, [:sign, :order]).found
  if not mixed.remedies.has([:basis]) { return 1 }

  // The time has to hold at every size, and above all where a costly remedy is just within reach.
  cases: List<(Answer, List<Freedom>)> = [
    (ring_modes(200), []),
    (ring_modes(400), [:sign, :order, :basis]),
    (ring_modes(1000), [:sign]),
    (cloud(edit rng, 2000, 50), []),
    (cloud(edit rng, 9000, 3), []),
  ]

  for (expected, allowed) in cases {
    // This makes an error of about one and a half times the default limit.
    squares = math.sum_of(expected.vectors, row => math.dot(row, row))
    deviation = 1.5e-8 * (squares / F64(expected.vectors.size * expected.dimension())).sqrt()
    found = compare_within(20s, expected, with_noise(edit rng, expected, deviation), allowed).found
    if found.verdict != :differ { return 1 }
  }

  0
}

// The constant mode comes first, then each tied pair of a cosine and a sine, and last the fastest.
fn ring_modes(count: Size) -> Answer {
  var modes = Answer([])
  for at in 0..count {
    frequency = tau * F64((at + 1) / 2) / F64(count)
    row = List.filled_by(count, j => {
      angle = frequency * F64(j)
      if at > 0 and at % 2 == 0 { angle.sin() } else { angle.cos() }
    })

    length = math.dot(row, row).sqrt()
    modes.vectors.push(row.map(x => x / length))
    modes.values.push(2.0 - 2.0 * frequency.cos())
  }

  modes
}

fn with_pairs_turned(take modes: Answer, angle: F64) -> Answer {
  (cos, sin) = (angle.cos(), angle.sin())
  for at in 1..modes.vectors.size - 1 by 2 {
    for j in 0..modes.dimension() {
      (x, y) = (modes.vectors[at][j], modes.vectors[at + 1][j])
      (modes.vectors[at][j], modes.vectors[at + 1][j]) = (cos * x + sin * y, cos * y - sin * x)
    }
  }

  modes
}

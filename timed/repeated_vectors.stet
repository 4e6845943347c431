// Repeated vectors take about as much time and memory with rounding noise as without it.

import random
import symmetry { Answer, Freedom, Options, Tolerance }
import ./shapes { shuffled, with_noise }
import ./timing { compare_within }

const memory = 100_000_000

fn main() -> u8 {
  var rng = random.new(1)
  for expected in [labels(6000), mesh(50)] {
    clean = compare_within(20s, expected, shuffled(edit rng, expected), [:order])
    noisy = with_rounding(expected)
    for actual in [noisy, shuffled(edit rng, noisy)] {
      timed = compare_within(clean.about_as_long(), expected, actual, [:order], Options {}, memory)
      if not timed.found.agrees() { return 1 }
    }
  }

  // Both answers may have noise, and it may be an F32's.
  options = Options { tolerance: Tolerance { relative: 1e-5 } }
  sets: List<List<Freedom>> = [[:order], [:order, :rotation], [:order, :sign, :length]]
  for allowed in sets {
    clean = compare_within(20s, labels(4000), shuffled(edit rng, labels(4000)), allowed)
    expected = with_noise(edit rng, labels(4000), 1e-7)
    actual = shuffled(edit rng, with_noise(edit rng, labels(4000), 1e-7))
    timed = compare_within(clean.about_as_long() * 3, expected, actual, allowed, options, memory)
    if not timed.found.agrees() { return 1 }
  }

  0
}

fn labels(count: Size) -> Answer {
  Answer(List.filled_by(count, at => [F64(at % 2), F64(1 - at % 2)]))
}

// The corners of the triangles that cover a square.
fn mesh(side: Size) -> Answer {
  var corners = Answer([])
  for x in 0..side {
    for y in 0..side {
      for (p, q) in [(0, 0), (1, 0), (0, 1), (1, 0), (1, 1), (0, 1)] {
        corners.vectors.push([F64(x + p), F64(y + q), 0.0])
      }
    }
  }

  corners
}

fn with_rounding(take shape: Answer) -> Answer {
  dimension = shape.dimension()
  for i in 0..shape.vectors.size {
    for j in 0..dimension {
      shape.vectors[i][j] += 1e-12 * F64((dimension * i + j).pow(2)).sin()
    }
  }

  shape
}

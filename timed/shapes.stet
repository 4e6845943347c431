// Large answers for the timed tests and the benchmark.

import math
import random { Rng }
import symmetry { Answer, Turn }

const far_shift: List<F64> = [100.0, -200.0, 300.0]

pub fn cloud(edit rng: Rng, count: Size, dimension: Size) -> Answer {
  Answer(List.filled_by(count, _ => List.filled_by(dimension, _ => rng.normal())))
}

pub fn shuffled(edit rng: Rng, take shape: Answer) -> Answer {
  rng.shuffle(edit shape.vectors)
  shape
}

pub fn turned(take shape: Answer) -> Answer {
  for edit row in shape.vectors {
    (row[0], row[1]) = (0.6 * row[0] - 0.8 * row[1], 0.8 * row[0] + 0.6 * row[1])
  }

  shape
}

pub fn with_noise(edit rng: Rng, take shape: Answer, deviation: F64) -> Answer {
  shape.vectors = shape.vectors.map(row => row.map(x => x + deviation * rng.normal()))
  shape
}

pub fn random_rotation(edit rng: Rng, planes: Size, dimension: Size) -> Turn {
  mirrors = cloud(edit rng, 2 * planes, dimension).vectors.map(row => {
    length = math.dot(row, row).sqrt()
    row.map(x => x / length)
  })

  Turn { mirrors }
}

pub fn moved(shape: Answer, shift: [F64] = far_shift) -> Answer {
  Answer(shape.vectors.map(row => List.filled_by(row.size, i => row[i] + shift[i])))
}

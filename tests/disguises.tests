// Makes pairs of answers that are known to differ only by some freedoms.

import random { Rng }
import symmetry { Answer, Freedom }
import ./helpers { Rows, mirrored, product, random_rows, rotated, times }

pub type Count = Int where 1 <= it <= 7
pub type Dimension = Int where 1 <= it <= 4

// A lattice has repeated points, zeros, right angles and symmetries, which scattered points lack.
pub type Shape = scattered | lattice | orthonormal

// It has values, some of them tied, always if the basis is free and otherwise now and then.
pub fn random_answer(
  edit rng: Rng,
  shape: Shape,
  count: Size,
  dimension: Size,
  freedoms: [Freedom],
) -> Answer {
  vectors: Rows = match shape {
    :scattered => random_rows(edit rng, count, dimension)
    :lattice => List.filled_by(count, _ => List.filled_by(dimension, _ => F64(rng.below(3) - 1)))
    :orthonormal => copy random_orthogonal(edit rng, dimension).first_items(count)
  }

  if not freedoms.has(:basis) and rng.chance(0.7) { return Answer(vectors) }
  Answer(vectors, List.filled_by(vectors.size, _ => F64(rng.below(vectors.size))))
}

// The same answer, changed at random by each of the freedoms.
pub fn disguised(edit rng: Rng, take answer: Answer, freedoms: [Freedom]) -> Answer {
  if freedoms.has(:basis) { mix_ties(edit rng, edit answer) }
  scale = if freedoms.has(:scale) { rng.normal().exp() } else { 1.0 }
  for edit row in answer.vectors {
    sign = if freedoms.has(:sign) and rng.chance(0.5) { -1.0 } else { 1.0 }
    stretch = if freedoms.has(:length) { rng.normal().exp() } else { 1.0 }
    row = times(row, scale * sign * stretch)
  }

  // Mixing again after the stretches makes a skewed basis.
  if freedoms.has(:basis) { mix_ties(edit rng, edit answer) }
  if freedoms.has(:reflection) { answer.vectors = mirrored(edit rng, answer.vectors) }
  if freedoms.has(:rotation) { answer.vectors = rotated(edit rng, answer.vectors) }
  if not freedoms.has(:order) { return answer }

  var order = List<Int>.filled_by(answer.vectors.size, at => at)
  rng.shuffle(edit order)
  Answer(order.map(at => answer.vectors[at]), order.filter_map(at => answer.values.get(at)))
}

pub fn with_noise(edit rng: Rng, answer: Answer, deviation: F64) -> Answer {
  Answer(answer.vectors.map(row => row.map(x => x + deviation * rng.normal())), answer.values)
}

fn mix_ties(edit rng: Rng, edit answer: Answer) {
  positions = List<Int>.filled_by(answer.values.size, at => at)
  for first in positions {
    members = positions.filter(at => answer.values[at] == answer.values[first])
    if members.size < 2 or members[0] != first { continue }
    mixed =
      product(random_orthogonal(edit rng, members.size), members.map(at => answer.vectors[at]))
    for i, at in members { answer.vectors[at] = mixed[i] }
  }
}

fn random_orthogonal(edit rng: Rng, size: Size) -> Rows {
  identity = List.filled_by(size, i => List.filled_by(size, j => F64(Int(i == j))))
  rotation = rotated(edit rng, identity)
  if rng.chance(0.5) { rotation } else { mirrored(edit rng, rotation) }
}

// Makes pairs of complex answers that are known to differ only by some freedoms.

import random { Rng }
import symmetry { Answer, Complex, Freedom, Options }
import ./cases { exactly, value_limit }
import ./complex_helpers {
  Rows, c, conjugated, distance, product, random_phase, random_rows, random_unitary, tie_labels,
  times,
}
import ./disguises { Shape }

pub fn random_vectors(edit rng: Rng, shape: Shape, count: Size, dimension: Size) -> Rows {
  match shape {
    :scattered => random_rows(edit rng, count, dimension)
    :lattice => List.filled_by(count, _ => List.filled_by(dimension, _ => {
      c(F64(rng.below(3) - 1), F64(rng.below(3) - 1) * F64(rng.below(2)))
    }))
    :orthonormal => copy random_unitary(edit rng, dimension).first_items(count)
  }
}

// The vectors, changed at random by each of the freedoms but the order. Two are tied if they have
// the same label.
pub fn disguised(edit rng: Rng, take rows: Rows, labels: [Int], freedoms: [Freedom]) -> Rows {
  if freedoms.has(:basis) { mix_ties(edit rng, edit rows, labels) }
  scale = if freedoms.has(:scale) { rng.normal().exp() } else { 1.0 }
  for edit row in rows {
    sign = if freedoms.has(:sign) and rng.chance(0.5) { -1.0 } else { 1.0 }
    stretch = if freedoms.has(:length) { rng.normal().exp() } else { 1.0 }
    phase = if freedoms.has(:phase) { random_phase(edit rng) } else { c(1) }
    row = times(row, phase * (scale * sign * stretch))
  }

  // Mixing again after the stretches makes a skewed basis.
  if freedoms.has(:basis) { mix_ties(edit rng, edit rows, labels) }
  if freedoms.has(:conjugation) and rng.chance(0.7) { conjugated(rows) } else { rows }
}

fn mix_ties(edit rng: Rng, edit rows: Rows, labels: [Int]) {
  positions = List<Int>.filled_by(labels.size, at => at)
  for first in positions {
    members = positions.filter(at => labels[at] == labels[first])
    if members.size < 2 or members[0] != first { continue }
    mixed = product(random_unitary(edit rng, members.size), members.map(at => rows[at]))
    for i, at in members { rows[at] = mixed[i] }
  }
}

// The vectors with their values, in a random order if that's free.
pub fn reordered(edit rng: Rng, rows: Rows, values: [Complex], freedoms: [Freedom]) -> Answer {
  var order = List<Int>.filled_by(rows.size, at => at)
  if freedoms.has(:order) { rng.shuffle(edit order) }
  valued(order.map(at => rows[at]), order.map(at => values[at]))
}

// The values are given as real if they are.
pub fn valued(rows: Rows, values: [Complex]) -> Answer {
  if values.all(z => z.im == 0.0) { return Answer.complex(rows, values.map(z => z.re)) }
  Answer.with_complex_values(rows, values)
}

pub fn with_noise(edit rng: Rng, rows: Rows, deviation: F64) -> Rows {
  rows.map(row => row.map(z => z + c(rng.normal(), rng.normal()) * deviation))
}

pub data Case {
  expected: Answer,
  actual: Answer,
  // These have the values' tolerance, and don't ask for remedies.
  options: Options,
  labels: List<Int>,
  // The error that's left by undoing the disguise. The values then agree.
  noise: F64,
}

// The values are real or complex, and are equal, close or far apart. They have noise too.
pub fn noisy_case(edit rng: Rng, vectors: Rows, freedoms: [Freedom], deviation: F64) -> Case {
  is_real = rng.chance(0.4)
  var values = List<Complex>(), next = c(rng.normal())
  for _ in vectors {
    values.push(next)
    step = [0.0, 0.0, 0.3, 0.7, 1.2, 1.6, 2.3, 1e5, 1e5][rng.below(9)]
    next += random_step(edit rng, is_real) * step
  }

  rng.shuffle(edit values)
  labels = tie_labels(values, value_limit)
  noisy = with_noise(edit rng, vectors, deviation)
  moved = values.map(value => value + random_step(edit rng, is_real) * 0.99 * rng.float())
  Case {
    expected: valued(vectors, values),
    actual: reordered(edit rng, disguised(edit rng, noisy, labels, freedoms), moved, freedoms),
    options: Options { value_tolerance: exactly(value_limit), finds_remedies: false },
    labels,
    noise: distance(vectors, noisy),
  }
}

// It's as long as the values' limit.
fn random_step(edit rng: Rng, is_real: Bool) -> Complex {
  direction = if is_real { c(F64(2 * rng.below(2) - 1)) } else { random_phase(edit rng) }
  direction * value_limit
}

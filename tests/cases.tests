// Makes pairs of answers as real routines would return them: with noise in the vectors and the
// values, and with values that are close together, whether tied or not.

import random { Rng }
import symmetry { Answer, Freedom, Options, Tolerance }
import ./disguises { Shape, disguised, random_answer, with_noise }
import ./helpers { distance }

pub const value_limit = 1e-6
pub const quiet = Options { finds_remedies: false }

// What a routine returns where the reference has a faint vector or direction.
pub type Partner = right | nearly_right | rounding | askew | garbage

pub data Case {
  expected: Answer,
  actual: Answer,
  // These have the tolerances for values and ties, and don't ask for remedies.
  options: Options,
  // Two expected vectors are tied exactly if they have the same label.
  labels: List<F64>,
  // The error that's left by undoing the disguise. The values then agree.
  noise: F64,
}

pub fn noisy_case(
  edit rng: Rng,
  shape: Shape,
  count: Size,
  dimension: Size,
  freedoms: [Freedom],
  deviation: F64,
) -> Case {
  vectors = random_answer(edit rng, shape, count, dimension, []).vectors
  values = close_values(edit rng, vectors.size)
  tie_limit = value_limit * [0.0, 0.5, 1.0, 1.0, 2.0][rng.below(5)]
  options = Options {
    value_tolerance: exactly(value_limit),
    tie_tolerance: if tie_limit == value_limit { none } else { exactly(tie_limit) },
    finds_remedies: false,
  }

  labels = tie_labels(values, tie_limit)
  noisy = with_noise(edit rng, Answer(vectors, labels), deviation)
  unshuffled = Answer(
    disguised(edit rng, noisy, freedoms.filter(freedom => freedom != :order)).vectors,
    values.map(value => value + 0.99 * value_limit * (2.0 * rng.float() - 1.0)),
  )

  Case {
    expected: Answer(vectors, values),
    actual: disguised(edit rng, unshuffled, freedoms.filter(freedom => freedom == :order)),
    options,
    labels,
    noise: distance(vectors, noisy.vectors),
  }
}

pub fn exactly(limit: F64) -> Tolerance { Tolerance { relative: 0.0, absolute: limit } }

// The gaps fall on both sides of each tolerance, and of the distance that noise can close.
fn close_values(edit rng: Rng, count: Size) -> List<F64> {
  var values = List<F64>(), next = rng.normal()
  for _ in 0..count {
    values.push(next)
    next += value_limit * [0.0, 0.0, 0.3, 0.7, 1.2, 1.6, 2.3, 1e5, 1e5][rng.below(9)]
  }

  rng.shuffle(edit values)
  values
}

// Labels each value with the lowest one that a chain of ties leads to.
fn tie_labels(values: [F64], limit: F64) -> List<F64> {
  var labels = copy values
  for _ in values {
    for i, a in values {
      for j, b in values {
        if (a - b).abs() <= limit { labels[i] = min(labels[i], labels[j]) }
      }
    }
  }

  labels
}

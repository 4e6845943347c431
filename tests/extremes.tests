// Draws vectors whose numbers are very large, very small, or both.

import random { Rng }
import ./helpers { Rows }

// Answers that are made from these are never out of range.
pub const wide_sizes: List<F64> = [0.0, 1e-50, 1e-17, 1e-8, 1.0, 1.0, 1e17, 1e50]

// Those that are made from these may be.
pub const extreme_sizes: List<F64> = [
  0.0, 5e-324, 1e-310, 1e-300, 1e-160, 1e-17, 1.0, 1.0, 1e160, 1e300, 4e307,
]

// Whether a size is chosen for a whole vector at a time, or for each coordinate.
pub type Sizing = by_vector | by_coordinate

// Each coordinate is a whole number from -2 to 2, times one of the sizes.
pub fn rows_of_sizes(
  edit rng: Rng,
  count: Size,
  dimension: Size,
  sizes: [F64],
  sizing: Sizing = :by_vector,
) -> Rows {
  List.filled_by(count, _ => {
    whole = if sizing is :by_vector { some(sizes[rng.below(sizes.size)]) } else { none }
    List.filled_by(dimension, _ => {
      F64(rng.between(-2, 2)) * (whole else sizes[rng.below(sizes.size)])
    })
  })
}

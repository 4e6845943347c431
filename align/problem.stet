// Two answers, made ready for fitting.

import math
import ../linear/centroid
import ../linear/parts
import ../linear/vector { Vector }
import ../model/answer { Answer }
import ../model/freedom { Allowed }
import ../model/options { Limits, Tolerance }
import ../model/rules
import ../model/transformation { Adjustment, Transformation, apply_without_turn, uses_only }
import ./values { Values }

// In working units, an error this small may be nothing but rounding.
pub const rounding = 1e-13

// In working units, the default tolerance comes to no more than this.
const default_limit = Tolerance {}.relative

// Rounding noise, even from F32s, is no more than this share of an answer's size about the origin.
const most_noise = 1e-6

// Noise may move one vector this many times as far as it does on average.
pub const noise_spread = 4.0

// A vector may only be faint if the longest is over this many times as long.
const faint_ratio = 1000.0

// In working units, a vector that's shorter than this may underflow, or take a factor that
// overflows.
const shortest_fitted = 1e-280

// The vectors are in working units, in which the larger answer has a size of about 1, so that
// squaring them is safe however large or small the originals are. If they may be moved, each
// answer's centroid is at the origin, since the best shift joins the two whatever the other steps
// are.
pub data Problem {
  allowed: Allowed,
  // If so, each row has a vector's real parts and its imaginary parts side by side.
  is_complex: Bool,
  expected: Vectors,
  actual: Vectors,
  values: Values,
  error_limit: F64,
  // Whether some pairing that's allowed makes the values agree.
  can_values_agree: Bool,
  // If sizes are free, the actual vectors were multiplied by this to make them as large as the
  // expected ones. Otherwise it's 1.
  gain: F64,
  // Whether lengths are free, and some vector is too short beside the rest of its answer to fit.
  has_lost_vector: Bool,
  // For each expected vector, whether lengths are free and it may be rounding in place of a zero.
  is_faint: List<Bool>,
  // The same goes for a principal direction of a tied group, if its extent is no more than this.
  faint_limit: F64,
  // Vectors that are closer than this may differ only by rounding noise that's within the limit.
  noise_gap: F64,
}

pub data Vectors { rows: List<Vector>, directions: List<Vector>, lengths: List<F64> }

pub fn Vectors.new(take rows: List<Vector>) -> Vectors {
  directions = vector.directions(rows)

  // Measured along the direction, so that two equal vectors get a stretch of exactly 1.
  lengths = List.filled_by(rows.size, at => math.dot(rows[at], directions[at]))
  Vectors { rows, directions, lengths }
}

pub fn Problem.new(expected: Answer, actual: Answer, allowed: Allowed, limits: Limits) -> Problem {
  claim result.allowed
    == if allowed.translation and limits.is_one_point { allowed.for_one_point() } else { allowed }
  claim if rules.are_finite(expected.values) {
    rules.are_ties_of(result.values.ties, expected, limits.tie)
  }

  paired = Values(expected, actual, allowed, limits)
  noise = min(limits.error, most_noise * answer.size_of(expected))
  if allowed.translation {
    (wanted, given) = (centroid.centered(expected.vectors), centroid.centered(actual.vectors))
    usable = if limits.is_one_point { allowed.for_one_point() } else { allowed }
    return Problem.of_rows(wanted, given, paired, usable, limits, noise)
  }

  if not answer.either_is_complex(expected, actual) {
    return Problem.of_rows(expected.vectors, actual.vectors, paired, allowed, limits, noise)
  }

  wanted = parts.side_by_side(expected.complex_vectors())
  given = parts.side_by_side(actual.complex_vectors())
  Problem { ..Problem.of_rows(wanted, given, paired, allowed, limits, noise), is_complex: true }
}

fn Problem.of_rows(
  expected: [Vector],
  actual: [Vector],
  take paired: Values,
  allowed: Allowed,
  limits: Limits,
  noise: F64,
) -> Problem {
  expected_size = vector.total_length(expected)
  actual_size = vector.total_length(actual)
  evens_sizes = (allowed.scale or allowed.length) and expected_size > 0.0 and actual_size > 0.0
  common_unit = power_of_two_near(max(expected_size, actual_size))
  expected_unit = if evens_sizes { expected_size } else { common_unit }
  actual_unit = if evens_sizes { actual_size } else { common_unit }
  lengths = expected.map(row => vector.length(row))
  faint_limit = if allowed.length { longest_faint(lengths, limits) } else { 0.0 }

  Problem {
    allowed,
    is_complex: false,
    expected: Vectors(in_units(expected, expected_unit)),
    actual: Vectors(in_units(actual, actual_unit)),
    can_values_agree: paired.reach <= limits.value_error,
    values: paired,
    error_limit: limits.error / expected_unit,
    gain: expected_unit / actual_unit,
    has_lost_vector: allowed.length
      and (loses_vector(expected, expected_unit) or loses_vector(actual, actual_unit)),
    is_faint: lengths.map(length => 0.0 < length <= faint_limit),
    faint_limit: faint_limit / expected_unit,
    noise_gap: noise_spread * noise / expected_unit / F64(max(expected.size, 1)).sqrt(),
  }
}

// A faint vector is no longer than the error limit, and under a thousandth of the longest.
fn longest_faint(lengths: [F64], limits: Limits) -> F64 {
  min(limits.error, (vector.largest_magnitude(lengths) / faint_ratio).nextafter(0.0))
}

fn loses_vector(rows: [Vector], unit: F64) -> Bool {
  rows
    .map(row => vector.length(row))
    .any(length => length > 0.0 and length / unit < shortest_fitted)
}

fn power_of_two_near(size: F64) -> F64 { F64(0.5).ldexp(size.frexp().1) }

fn in_units(rows: [Vector], unit: F64) -> List<Vector> { rows.map(row => row.map(x => x / unit)) }

// How many vectors each answer has.
pub fn Problem.count(self) -> Size { @expected.rows.size }

// How many dimensions a turn has to be fitted in: the most that either answer can span, or 0 if no
// turn is allowed.
pub fn Problem.turned_rank(self) -> Size {
  if @allowed.may_turn() { min(@count(), vector.width(@expected.rows)) } else { 0 }
}

// The start and the end of the actual vectors that the order lets expected vector `at` pair with.
pub fn Problem.source_range(self, at: Int) -> (Int, Int) {
  if @allowed.order { (0, @count()) } else { (at, at + 1) }
}

// The largest difference that might not matter.
pub fn Problem.resolution(self) -> F64 { @error_limit + rounding }

// The same, but no coarser than at the default tolerance. The search takes its shortcuts by this,
// since a loose limit is met by wrong alignments too.
pub fn Problem.fine_resolution(self) -> F64 { min(@error_limit, default_limit) + rounding }

// How long an expected vector can be and still be faint, at a tolerance that's loose enough.
pub fn Problem.faint_length(self) -> F64 {
  vector.largest_magnitude(@expected.lengths) / faint_ratio
}

// If an expected vector is longer than this, a partner that's under half as long can't pass.
pub fn Problem.short_length(self) -> F64 { 2.0 * @resolution() }

// The factor that shrinks nothing, except along with the whole answer. If the whole expected answer
// is short, its size means little, and so the actual one needn't be enlarged to match it.
pub fn Problem.neutral_factor(self) -> F64 {
  if @gain > 1.0 and @short_length() >= 1.0 { 1.0 / @gain } else { 1.0 }
}

// Whether the best fit's error shows that the original vectors can't agree either. A fit that's
// within the limit here can still fail on them, if a step of it underflows, or is rounded far from
// the origin.
pub fn Problem.is_true_failure(self, least_error: F64) -> Bool {
  least_error > @error_limit and not @has_lost_vector
}

// Some rows like the actual ones, after every step but the turn.
pub fn Problem.aligned(self, steps: Transformation, rows: [Vector]) -> List<Vector> {
  if not @is_complex { return apply_without_turn(steps, rows) }
  parts.side_by_side(steps.apply_complex(parts.from_side_by_side(rows)))
}

// What's true of every transformation that's fitted, however good or bad it is.
pub spec fn Problem.admits(self, steps: Transformation) -> Bool {
  uses_only(steps, @allowed)
    and steps.pairing.sources.size == @count()
    and (not @allowed.basis or steps.basis_changes.map(change => change.members) == @values.ties)
}

// Converts a transformation that was fitted in working units to one for the original vectors.
pub fn Problem.for_originals(
  self,
  take fitted: Transformation,
  expected: Answer,
  actual: Answer,
) -> Transformation {
  claim if uses_only(old fitted, @allowed) { uses_only(result, @allowed) }

  if @allowed.length {
    fitted.adjustments =
      fitted.adjustments.map(step => Adjustment { ..step, stretch: step.stretch * @gain })
  } else if @allowed.scale {
    fitted.scale *= @gain
  }

  fitted.shift = List.filled(expected.dimension(), 0.0)
  if @allowed.translation {
    fitted.shift = best_shift(expected.vectors, fitted.apply(actual.vectors))
  }

  fitted
}

// The mean of the gaps. Unlike the gap between two rounded centroids, it's exact if they're equal.
fn best_shift(targets: [Vector], points: [Vector]) -> Vector {
  centroid.of(List.filled_by(targets.size, at => vector.difference(targets[at], points[at])))
}

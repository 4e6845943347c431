// What has to be done to the actual vectors to align them with the expected ones.

import ../linear/parts
import ../linear/scalar { Complex }
import ../linear/turn { Turn }
import ../linear/vector { Vector }
import ./freedom { Allowed }
import ./pairing { Pairing, is_in_order }

// What's done to one vector by itself.
pub data Adjustment {
  is_negated: Bool = false,
  stretch: F64 = 1.0,
  // It has magnitude 1, and is just 1 unless the answers are complex and their phases are free.
  phase_shift: Complex = scalar.one,
}

// The sign and the stretch, which are all that's done between real answers.
pub fn Adjustment.factor(self) -> F64 {
  if @is_negated { -@stretch } else { @stretch }
}

// The vector's whole phase, including its sign.
pub fn Adjustment.phase(self) -> Complex {
  if @is_negated { -@phase_shift } else { @phase_shift }
}

// Replaces some tied vectors with combinations of themselves. `members` are positions in the
// expected answer, and member i becomes the sum of `weights[i][j]` times member j.
pub data BasisChange {
  members: List<Int>,
  weights: List<Vector>,
  // For complex answers, `weights` has only the real parts. For real ones, this is empty.
  imaginary_weights: List<Vector> = [],
}

pub fn BasisChange.complex_weights(self) -> List<List<Complex>> {
  if @imaginary_weights.is_empty() { return parts.widened(@weights) }
  parts.joined(@weights, @imaginary_weights)
}

// The steps are taken in the order of the fields.
pub data Transformation {
  // Whether all the vectors are conjugated.
  conjugates: Bool = false,
  pairing: Pairing,
  // One for each expected vector.
  adjustments: List<Adjustment>,
  basis_changes: List<BasisChange>,
  scale: F64,
  turn: Turn,
  // It's added to every vector. A comparison's always has the vectors' dimension.
  shift: Vector = [],
}

pub fn Transformation.moves(self) -> Bool { @shift.any(x => x != 0.0) }

// Whether it has no complex step, as is always so if two real answers were compared.
pub fn Transformation.is_real(self) -> Bool {
  not @conjugates
    and @adjustments.all(adjustment => adjustment.phase_shift == scalar.one)
    and @basis_changes.all(change => change.imaginary_weights.is_empty())
}

// Returns the vectors aligned. They need the count and the dimension of those that were compared.
pub fn Transformation.apply(self, vectors: [Vector]) -> List<Vector> {
  require vectors.size == @pairing.sources.size, vectors.size == @adjustments.size
  require @is_real(), "a complex transformation needs apply_complex"

  // A vector that's in no change of basis isn't mixed with any other.
  claim every at in 0..vectors.size {
    is_mixed(self, at)
      or is_shifted(
        result[at],
        @turn.apply(vector.scaled(adjusted_at(self, vectors, at), @scale)),
        @shift,
      )
  }

  turned = @turn.apply_to_all(apply_without_turn(self, vectors))
  if @moves() { turned.map(point => vector.sum(point, @shift)) } else { turned }
}

// The steps that come before the turn.
pub fn apply_without_turn(steps: Transformation, vectors: [Vector]) -> List<Vector> {
  claim result.size == vectors.size
  claim every at in 0..vectors.size {
    is_mixed(steps, at)
      or identical(result[at], vector.scaled(adjusted_at(steps, vectors, at), steps.scale))
  }

  var adjusted = List.filled_by(vectors.size, at => adjusted_at(steps, vectors, at))
  spec unmixed = adjusted
  for change in steps.basis_changes {
    invariant adjusted.size == vectors.size and every other in 0..vectors.size {
      is_mixed(steps, other) or identical(adjusted[other], unmixed[other])
    }

    mixed = vector.product(change.weights, change.members.map(at => adjusted[at]))
    for i, at in change.members { adjusted[at] = mixed[i] }
  }

  adjusted.map(row => vector.scaled(row, steps.scale))
}

// Position `at` after the pairing and its adjustment.
fn adjusted_at(steps: Transformation, vectors: [Vector], at: Int) -> Vector {
  vector.scaled(vectors[steps.pairing.sources[at]], steps.adjustments[at].factor())
}

// The same for complex vectors.
pub fn Transformation.apply_complex(self, vectors: [List<Complex>]) -> List<List<Complex>> {
  require vectors.size == @pairing.sources.size, vectors.size == @adjustments.size

  // A vector that's in no change of basis isn't mixed with any other.
  claim result.size == vectors.size
  claim every at in 0..vectors.size {
    is_mixed(self, at)
      or is_shifted_in_plane(
        result[at],
        @turn.apply_complex(vector.scaled(complex_adjusted_at(self, vectors, at), @scale)),
        @shift,
      )
  }

  var adjusted = List.filled_by(vectors.size, at => complex_adjusted_at(self, vectors, at))
  spec unmixed = adjusted
  for change in @basis_changes {
    invariant adjusted.size == vectors.size and every other in 0..vectors.size {
      is_mixed(self, other) or identical(adjusted[other], unmixed[other])
    }

    mixed = vector.product(change.complex_weights(), change.members.map(at => adjusted[at]))
    for i, at in change.members { adjusted[at] = mixed[i] }
  }

  turned = adjusted.map(row => @turn.apply_complex(vector.scaled(row, @scale)))
  if not @moves() { return turned }
  shift = @shift.map(x => Complex(x, 0.0))
  turned.map(point => vector.sum(point, shift))
}

// Position `at` after any conjugation, the pairing and its adjustment.
fn complex_adjusted_at(steps: Transformation, vectors: [List<Complex>], at: Int) -> List<Complex> {
  factor = steps.adjustments[at].phase() * steps.adjustments[at].stretch
  vectors[steps.pairing.sources[at]].map(
    z => (if steps.conjugates { z.conj() } else { z }) * factor
  )
}

spec fn is_mixed(steps: Transformation, at: Int) -> Bool {
  any change in steps.basis_changes { change.members.has(at) }
}

pub spec fn is_zero(shift: [F64]) -> Bool {
  every x in shift { x == 0.0 }
}

spec fn is_shifted(after: Vector, before: Vector, shift: [F64]) -> Bool {
  if is_zero(shift) { return identical(after, before) }
  before.size == shift.size
    and after.size == shift.size
    and every i, x in after { identical(x, before[i] + shift[i]) }
}

spec fn is_shifted_in_plane(after: List<Complex>, before: List<Complex>, shift: [F64]) -> Bool {
  if is_zero(shift) { return identical(after, before) }
  before.size == shift.size
    and after.size == shift.size
    and every i, z in after { identical(z, before[i] + Complex(shift[i], 0.0)) }
}

pub spec fn permits(allowed: Allowed, chosen: Turn) -> Bool {
  (allowed.reflection or chosen.mirrors.size % 2 == 0)
    and (allowed.rotation or chosen.mirrors.size <= 1)
}

// Every step that isn't allowed does nothing.
pub spec fn uses_only(steps: Transformation, allowed: Allowed) -> Bool {
  (allowed.sign or every adjustment in steps.adjustments { not adjustment.is_negated })
    and (allowed.phase
      or every adjustment in steps.adjustments { adjustment.phase_shift == scalar.one })
    and (allowed.length or every adjustment in steps.adjustments { adjustment.stretch == 1.0 })
    and (allowed.order or is_in_order(steps.pairing.sources))
    and (allowed.scale or steps.scale == 1.0)
    and (allowed.basis or steps.basis_changes.size == 0)
    and (allowed.conjugation or not steps.conjugates)
    and (allowed.translation or is_zero(steps.shift))
    and permits(allowed, steps.turn)
}

// No factor hides a change of sign, or wipes a vector out.
pub fn has_positive_factors(steps: Transformation) -> Bool {
  steps.scale > 0.0 and steps.adjustments.all(adjustment => adjustment.stretch > 0.0)
}

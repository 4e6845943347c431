// What has to be done to the actual vectors to align them with the expected ones.

import ../linear/turn { Turn }
import ../linear/vector { Vector }
import ./freedom { Allowed }
import ./pairing { Pairing, is_in_order }

// What's done to one vector by itself.
pub data Adjustment { is_negated: Bool = false, stretch: F64 = 1.0 }

pub fn Adjustment.factor(self) -> F64 {
  if @is_negated { -@stretch } else { @stretch }
}

// Replaces some tied vectors with combinations of themselves. `members` are positions in the
// expected answer, and member i becomes the sum of `weights[i][j]` times member j.
pub data BasisChange { members: List<Int>, weights: List<Vector> }

// The steps are taken in the order of the fields.
pub data Transformation {
  pairing: Pairing,
  // One for each expected vector.
  adjustments: List<Adjustment>,
  basis_changes: List<BasisChange>,
  scale: F64,
  turn: Turn,
}

// Returns the vectors aligned. They need the count and the dimension of those that were compared.
pub fn Transformation.apply(self, vectors: [Vector]) -> List<Vector> {
  require vectors.size == @pairing.sources.size, vectors.size == @adjustments.size

  @turn.apply_to_all(apply_without_turn(self, vectors))
}

pub fn apply_without_turn(steps: Transformation, vectors: [Vector]) -> List<Vector> {
  var adjusted = List.filled_by(vectors.size, at => {
    vector.scaled(vectors[steps.pairing.sources[at]], steps.adjustments[at].factor())
  })

  for change in steps.basis_changes {
    mixed = vector.product(change.weights, change.members.map(at => adjusted[at]))
    for i, at in change.members { adjusted[at] = mixed[i] }
  }

  adjusted.map(row => vector.scaled(row, steps.scale))
}

pub spec fn permits(allowed: Allowed, chosen: Turn) -> Bool {
  (allowed.reflection or chosen.mirrors.size % 2 == 0)
    and (allowed.rotation or chosen.mirrors.size <= 1)
}

// Every step that isn't allowed does nothing.
pub spec fn uses_only(steps: Transformation, allowed: Allowed) -> Bool {
  (allowed.sign or every adjustment in steps.adjustments { not adjustment.is_negated })
    and (allowed.length or every adjustment in steps.adjustments { adjustment.stretch == 1.0 })
    and (allowed.order or is_in_order(steps.pairing.sources))
    and (allowed.scale or steps.scale == 1.0)
    and (allowed.basis or steps.basis_changes.size == 0)
    and permits(allowed, steps.turn)
}

// No factor hides a change of sign, or wipes a vector out.
pub fn has_positive_factors(steps: Transformation) -> Bool {
  steps.scale > 0.0 and steps.adjustments.all(adjustment => adjustment.stretch > 0.0)
}

// The ways in which two correct answers may differ.

pub type Freedom =
  | sign         // Each vector may be negated.
  | order        // The vectors may come in any order, each with its value.
  | scale        // All the vectors may be multiplied by one positive factor.
  | length       // Each vector may be multiplied by a positive factor of its own.
  | rotation     // All the vectors may be rotated together about the origin.
  | reflection   // All the vectors may be reflected in one mirror through the origin.
  | basis        // Tied vectors may be mixed orthogonally, or with `length` in any invertible way.
  | phase        // Each vector may be multiplied by its own complex number of magnitude 1.
  | conjugation  // All the vectors may be conjugated together, though not their values.
  | translation  // The same vector may be added to all the vectors.

// These treat vectors as directions from the origin, and so don't go with `translation`.
pub fn is_for_directions(freedom: Freedom) -> Bool { freedom is :sign | :phase | :length | :basis }

// A set of freedoms, in a form that's quick to test in an inner loop.
pub data Allowed {
  sign: Bool,
  order: Bool,
  scale: Bool,
  length: Bool,
  rotation: Bool,
  reflection: Bool,
  basis: Bool,
  phase: Bool,
  conjugation: Bool,
  translation: Bool,
}

// Between real answers, a phase can only be a sign, and conjugation does nothing.
pub fn Allowed.of(freedoms: [Freedom], is_complex: Bool = false) -> Allowed {
  Allowed {
    sign: freedoms.has(:sign) or (freedoms.has(:phase) and not is_complex),
    order: freedoms.has(:order),
    scale: freedoms.has(:scale),
    length: freedoms.has(:length),
    rotation: freedoms.has(:rotation),
    reflection: freedoms.has(:reflection),
    basis: freedoms.has(:basis),
    phase: freedoms.has(:phase) and is_complex,
    conjugation: freedoms.has(:conjugation) and is_complex,
    translation: freedoms.has(:translation),
  }
}

// Against one point, a scale or a turn would only be fitted to its rounding.
pub fn Allowed.for_one_point(self) -> Allowed {
  Allowed { ..self, scale: false, rotation: false, reflection: false }
}

pub fn Allowed.may_turn(self) -> Bool { @rotation or @reflection }

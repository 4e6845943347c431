// The ways in which two correct answers may differ.

pub type Freedom =
  | sign    // Each vector may be negated.
  | scale   // All the vectors may be multiplied by one positive factor.
  | length  // Each vector may be multiplied by a positive factor of its own.

// A set of freedoms, in a form that's quick to test in an inner loop.
pub data Allowed { sign: Bool, scale: Bool, length: Bool }

pub fn Allowed.of(freedoms: [Freedom]) -> Allowed {
  Allowed { sign: freedoms.has(:sign), scale: freedoms.has(:scale), length: freedoms.has(:length) }
}

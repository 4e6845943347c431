// When the layers of the search may stop, and what they return.

import ../align/fit { Fit }
import ../align/problem { rounding }

// A search may end once it has a fit with no more error than `good_enough`. Until then, it takes
// the same steps whatever that is.
pub type Goal { good_enough: F64 }

// No goal is tighter than rounding.
pub fn Goal.within(error: F64) -> Goal { Goal { good_enough: max(error, rounding) } }

pub fn Goal.exact() -> Goal { Goal.within(0.0) }

pub fn Goal.is_met_by(self, found: Fit) -> Bool { found.error <= @good_enough }

// What a search for the best alignment found.
pub data Outcome {
  best: Fit,
  // Whether a best fit that's over the limit shows that the answers differ.
  is_conclusive: Bool,
}

// What a search for an agreement found.
pub data Attempt {
  // Its best try, which may still be over the limit.
  best: Fit? = none,
  // Whether some of the work was skipped or given up on because of its cost.
  is_cut_short: Bool = false,
}

pub fn Attempt.is_within(self, limit: F64) -> Bool { @best is some(found) and found.error <= limit }

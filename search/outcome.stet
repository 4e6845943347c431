// What the layers of the search return.

import ../align/fit { Fit }

pub data Outcome {
  best: Fit,
  // Whether a best fit that's over the limit shows that the answers differ.
  is_conclusive: Bool,
}

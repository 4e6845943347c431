// What a comparison found.

import ./transformation { Transformation }

pub type Verdict =
  | agree
  | differ
  | undecided  // The search found no alignment that agrees, but it may have missed one.

pub data Comparison {
  verdict: Verdict,
  // Takes the actual vectors to the expected ones, as nearly as was possible.
  transformation: Transformation,
  // How far each expected vector is from its aligned partner.
  distances: List<F64>,
  // The square root of the sum of the squared distances, and the most that would pass.
  error: F64,
  error_limit: F64,
  // The largest difference between two paired values, and the most that would pass.
  value_error: F64,
  value_error_limit: F64,
}

pub fn Comparison.agrees(self) -> Bool { @verdict is :agree }

// What a comparison found.

import ./freedom { Freedom }
import ./transformation { Transformation }

pub type Verdict =
  | agree
  | differ
  | undecided  // The search found no alignment that agrees, but it may have missed one.

pub data Comparison {
  verdict: Verdict,
  // Takes the actual vectors to the expected ones, as nearly as was possible.
  transformation: Transformation,
  // How far each expected vector is from its aligned partner.
  distances: List<F64>,
  // The square root of the sum of the squared distances, and the most that would pass.
  error: F64,
  error_limit: F64,
  // The largest difference between two paired values, and the most that would pass.
  value_error: F64,
  value_error_limit: F64,
  // If the answers don't agree, each set of further freedoms that was found to make them, with none
  // to spare. The smallest sets come first.
  remedies: List<List<Freedom>> = [],
  // Whether some set of further freedoms was skipped or given up on because of its cost, so that
  // `remedies` may lack one. A higher `search_effort` tries more.
  has_untried_remedies: Bool = false,
}

pub fn Comparison.agrees(self) -> Bool { @verdict is :agree }

pub Comparison is Shown {
  fn text(self) -> Text {
    var line = "{@verdict.name}: error {brief(@error)} (limit {brief(@error_limit)})"
    if @error > @error_limit and @distances.find_max_by(distance => distance) is some(worst) {
      line.add(", worst at expected vector {worst}")
    }

    if @value_error > @value_error_limit {
      line.add("; values differ by {brief(@value_error)} (limit {brief(@value_error_limit)})")
    }

    if not @remedies.is_empty() {
      choices = @remedies.map(remedy => remedy.map(needed => needed.name).join(" and "))
      line.add("; would agree with {choices.join(", or with ")}")
    }

    if @has_untried_remedies { line.add("; not every remedy was tried") }
    line
  }
}

// The number to three significant digits.
fn brief(number: F64) -> F64 {
  (digits, exponent) = number.decimal_digits() else return number
  surplus = max("{digits}".size - 3, 0)
  unit = Int(10).pow(surplus)
  F64.from_decimal((digits + unit / 2) / unit, exponent + surplus)
}

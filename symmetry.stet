// Compares numerical answers that may differ in sign, phase, order, scale, rotation, position,
// conjugation or choice of basis, and returns the transformation that best aligns them.

pub module

import ./align/measure { measure }
import ./align/problem { Problem }
import ./linear/scalar
import ./linear/turn
import ./linear/vector
import ./model/answer
import ./model/comparison
import ./model/freedom { Allowed }
import ./model/options as settings
import ./model/pairing
import ./model/rules
import ./model/transformation as steps
import ./remedies/remedies { find_remedies }
import ./search/search

pub type Answer = answer.Answer
pub type ImaginaryParts = answer.ImaginaryParts
pub type Complex = scalar.Complex
pub type CompareError = answer.CompareError
pub type Side = answer.Side
pub type Freedom = freedom.Freedom
pub type Options = settings.Options
pub type Tolerance = settings.Tolerance
pub type Comparison = comparison.Comparison
pub type Verdict = comparison.Verdict
pub type Transformation = steps.Transformation
pub type Pairing = pairing.Pairing
pub type Adjustment = steps.Adjustment
pub type BasisChange = steps.BasisChange
pub type Turn = turn.Turn

// Aligns `actual` with `expected`, and says whether they then agree. It fails only if they can't be
// compared at all.
pub fn compare(
  expected: Answer,
  actual: Answer,
  allowed: [Freedom] = [],
  options: Options = Options {},
) -> Comparison fails CompareError {
  // Answers that can be compared are refused only if a number is out of range, and others always
  // are.
  claim if rules.are_comparable(expected, actual, allowed, options) {
    succeeds or fails CompareError.out_of_range
  } else {
    fails
  }

  // Only the allowed freedoms are used, and so nothing is mirrored or conjugated unless it may be.
  claim if succeeds and not allowed.has(:reflection) { not result.transformation.turn.reflects() }
  claim if succeeds and not allowed.has(:conjugation) { not result.transformation.conjugates }
  claim if succeeds {
    used = result.transformation
    (allowed.has(:sign)
        or allowed.has(:phase)
        or every step in used.adjustments { not step.is_negated })
      and (allowed.has(:phase) or every step in used.adjustments { step.phase_shift == scalar.one })
      and (allowed.has(:order) or pairing.is_in_order(used.pairing.sources))
      and (allowed.has(:scale) or used.scale == 1.0)
      and (allowed.has(:length) or every step in used.adjustments { step.stretch == 1.0 })
      and (allowed.has(:rotation) or used.turn.mirrors.size <= 1)
      and (allowed.has(:basis) or used.basis_changes.size == 0)
      and steps.has_positive_factors(used)
  }

  // Nothing is moved unless it may be.
  claim if succeeds and not allowed.has(:translation) {
    result.transformation.shift.size == expected.dimension()
      and every x in result.transformation.shift { x == 0.0 }
  }

  // No shape is shrunk to pass for one point.
  claim if succeeds and allowed.has(:translation) and rules.is_one_point(expected) {
    result.transformation.scale == 1.0
  }

  // Unless phases are free, a vector's whole phase can only be an allowed sign.
  claim if succeeds and not allowed.has(:phase) {
    every step in result.transformation.adjustments {
      step.phase() == scalar.one or (allowed.has(:sign) and step.phase() == -scalar.one)
    }
  }

  // Real answers are aligned by real steps, which `apply` can take.
  claim if succeeds and rules.are_real(expected, actual) { result.transformation.is_real() }

  // A change of basis mixes only vectors whose values are tied, and no vector is in two of them.
  claim if succeeds {
    groups = result.transformation.basis_changes.map(change => change.members)
    rules.are_ties_of(groups, expected, rules.tie_limit(expected, options))
  }

  // Every vector of each answer has exactly one partner.
  claim if succeeds {
    sources = result.transformation.pairing.sources
    sources.size == expected.vectors.size
      and sources.size == actual.vectors.size
      and pairing.is_one_to_one(sources)
  }

  // The error is what the transformation leaves, and so is each of the distances that make it up.
  claim if succeeds and rules.are_real(expected, actual) {
    aligned = result.transformation.apply(actual.vectors)
    result.distances.size == expected.vectors.size
      and identical(result.error, vector.length(result.distances))
      and every at, distance in result.distances {
        identical(distance, vector.distance(expected.vectors[at], aligned[at]))
      }
  }

  claim if succeeds and not rules.are_real(expected, actual) {
    wanted = expected.complex_vectors()
    aligned = result.transformation.apply_complex(actual.complex_vectors())
    result.distances.size == expected.vectors.size
      and identical(result.error, vector.length(result.distances))
      and every at, distance in result.distances {
        identical(distance, vector.distance(wanted[at], aligned[at]))
      }
  }

  // The error of the values is the largest difference between two that are paired.
  claim if succeeds {
    sources = result.transformation.pairing.sources
    rules.is_largest_gap(
      result.value_error,
      expected.complex_values(),
      actual.complex_values(),
      sources,
    )
  }

  // The limits are the caller's, and the answers agree exactly when they keep to both.
  claim if succeeds {
    identical(
      result.error_limit,
      rules.error_limit(expected, actual, options, allowed.has(:translation)),
    ) and identical(result.value_error_limit, rules.value_limit(expected, options))
  }

  claim if succeeds {
    result.agrees()
      == (result.error <= result.error_limit and result.value_error <= result.value_error_limit)
  }

  // No pair of values is further apart in a pass than the caller allowed.
  claim if succeeds and result.agrees() {
    sources = result.transformation.pairing.sources
    every at in 0..expected.values.size {
      rules.gap_at(at, expected.complex_values(), actual.complex_values(), sources)
        <= rules.value_limit(expected, options)
    }
  }

  // Nothing is said of remedies in a pass, or if they're turned off.
  claim if succeeds and (result.agrees() or not options.finds_remedies) {
    result.remedies.is_empty() and not result.has_untried_remedies
  }

  answer.check_comparable(expected, actual)
  if allowed.has(:basis) and expected.values.size != expected.vectors.size {
    fail CompareError.basis_without_values
  }

  is_complex = answer.either_is_complex(expected, actual)
  if is_complex and (allowed.has(:rotation) or allowed.has(:reflection)) {
    fail CompareError.turn_of_complex_answer
  }

  may_move = allowed.has(:translation)
  if may_move { answer.check_movable(expected, actual, allowed) }

  limits = settings.limits_for(expected, actual, options, may_move)
  problem = Problem(expected, actual, Allowed.of(allowed, is_complex), limits)
  default_limits =
    settings.limits_for(expected, actual, Options { ..options, tolerance: Tolerance {} }, may_move)
  outcome = search.best_alignment(expected, actual, problem, default_limits, options.search_effort)
  transformation = problem.for_originals(outcome.best.transformation, expected, actual)
  is_conclusive = outcome.is_conclusive and problem.is_true_failure(outcome.best.error)
  var found = measure(expected, actual, transformation, limits, is_conclusive)
  if options.finds_remedies and not found.agrees() {
    remedies = find_remedies(expected, actual, allowed, limits, options)
    found.remedies = remedies.found
    found.has_untried_remedies = remedies.is_cut_short
  }

  found
}

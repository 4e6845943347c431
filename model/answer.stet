// What a tester supplies, and the reasons that two answers can't be compared.

import ../linear/vector { Vector }
import ./rules

// The vectors that a routine returned. `values` is empty, or has one for each vector, such as its
// eigenvalue.
pub data Answer { vectors: List<Vector>, values: List<F64> = [] }

pub fn Answer.new(take vectors: List<Vector>, take values: List<F64> = []) -> Answer {
  Answer { vectors, values }
}

// Vectors that are all tied, such as a basis for a null space.
pub fn Answer.subspace(take vectors: List<Vector>) -> Answer {
  values = List.filled(vectors.size, 0.0)
  Answer { vectors, values }
}

// How many coordinates each vector has.
pub fn Answer.dimension(self) -> Size { vector.width(@vectors) }

pub type Side = expected | actual

pub type CompareError =
  | different_counts(Int, Int)
  | different_dimensions(Int, Int)
  | uneven_vector(Side, Int)
  | vector_not_finite(Side, Int)
  | value_not_finite(Side, Int)
  | wrong_value_count(Side)
  | basis_without_values
  | bad_tolerance
  | out_of_range

pub CompareError is Shown {
  fn text(self) -> Text {
    match self {
      :different_counts(wanted, got) => "expected {wanted} vectors, but got {got}"
      :different_dimensions(wanted, got) => "expected vectors of dimension {wanted}, but got {got}"
      :uneven_vector(side, at) => "{side.name} vector {at} doesn't have the dimension of vector 0"
      :vector_not_finite(side, at) => "{side.name} vector {at} holds a NaN or an infinity"
      :value_not_finite(side, at) => "{side.name} value {at} is a NaN or an infinity"
      :wrong_value_count(side) => "the {side.name} answer needs one value for each vector"
      :basis_without_values => "a free basis needs values to find ties by, or Answer.subspace"
      :bad_tolerance => "a tolerance has to be finite, and can't be negative"
      :out_of_range => "a length, a scale factor or the error doesn't fit in an F64"
    }
  }
}

// Fails unless the answers have the same shape, and hold only finite numbers.
pub fn check_comparable(expected: Answer, actual: Answer) {
  claim if rules.have_one_shape(expected, actual) {
    succeeds or fails CompareError.out_of_range
  } else {
    fails
  }

  has_values = not expected.values.is_empty() or not actual.values.is_empty()
  check_answer(expected, :expected, has_values)
  check_answer(actual, :actual, has_values)
  if expected.vectors.size != actual.vectors.size {
    fail CompareError.different_counts(expected.vectors.size, actual.vectors.size)
  }

  if expected.dimension() != actual.dimension() {
    fail CompareError.different_dimensions(expected.dimension(), actual.dimension())
  }
}

fn check_answer(answer: Answer, side: Side, needs_values: Bool) {
  for at, row in answer.vectors {
    if row.size != answer.dimension() { fail CompareError.uneven_vector(side, at) }
    if row.any(x => not x.is_finite()) { fail CompareError.vector_not_finite(side, at) }
  }

  if not vector.total_length(answer.vectors).is_finite() { fail CompareError.out_of_range }
  if needs_values and answer.values.size != answer.vectors.size {
    fail CompareError.wrong_value_count(side)
  }

  if answer.values.find_where(x => not x.is_finite()) is some(at) {
    fail CompareError.value_not_finite(side, at)
  }
}

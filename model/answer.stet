// What a tester supplies, and the reasons that two answers can't be compared.

import ../linear/centroid
import ../linear/parts
import ../linear/scalar { Complex }
import ../linear/vector { Vector }
import ./freedom { Freedom }
import ./rules

// The vectors that a routine returned. `values` is empty, or has one for each vector, such as its
// eigenvalue. In a complex answer, those two hold only the real parts.
pub data Answer {
  vectors: List<Vector>,
  values: List<F64> = [],
  imaginary_parts: ImaginaryParts? = none,
}

// These have the shape of the real parts, except that `values` is empty if the values are real.
pub data ImaginaryParts { vectors: List<Vector>, values: List<F64> = [] }

pub fn Answer.new(take vectors: List<Vector>, take values: List<F64> = []) -> Answer {
  Answer { vectors, values }
}

// Vectors that are all tied, such as a basis for a null space.
pub fn Answer.subspace(take vectors: List<Vector>) -> Answer {
  values = List.filled(vectors.size, 0.0)
  Answer { vectors, values }
}

// Complex vectors, with real values if they have any.
pub fn Answer.complex(vectors: [List<Complex>], take values: List<F64> = []) -> Answer {
  imaginary_parts = ImaginaryParts { vectors: parts.imaginary(vectors) }
  Answer { vectors: parts.real(vectors), values, imaginary_parts }
}

pub fn Answer.with_complex_values(vectors: [List<Complex>], values: [Complex]) -> Answer {
  imaginary_parts = ImaginaryParts {
    vectors: parts.imaginary(vectors),
    values: values.map(z => z.im),
  }

  Answer { vectors: parts.real(vectors), values: values.map(z => z.re), imaginary_parts }
}

pub fn Answer.complex_subspace(vectors: [List<Complex>]) -> Answer {
  Answer.complex(vectors, List.filled(vectors.size, 0.0))
}

// Whether it was given as complex, even if its imaginary parts are all zero.
pub fn Answer.is_complex(self) -> Bool { @imaginary_parts is not none }

// Whether the two are compared as complex answers.
pub fn either_is_complex(expected: Answer, actual: Answer) -> Bool {
  expected.is_complex() or actual.is_complex()
}

// A real answer's have zero imaginary parts.
pub fn Answer.complex_vectors(self) -> List<List<Complex>> {
  claim result.size == @vectors.size
  claim every at, row in result {
    row.size == @vectors[at].size and every i, z in row {
      identical(z, Complex { re: @vectors[at][i], im: rules.imaginary_coordinate(self, at, i) })
    }
  }

  imaginary = @imaginary_parts else return parts.widened(@vectors)
  parts.joined(@vectors, imaginary.vectors)
}

pub fn Answer.has_complex_values(self) -> Bool {
  @imaginary_parts is some(imaginary) and not imaginary.values.is_empty()
}

pub fn Answer.complex_values(self) -> List<Complex> {
  claim result.size == @values.size and every at, value in result {
    identical(value, Complex { re: @values[at], im: rules.imaginary_value(self, at) })
  }

  if @imaginary_parts is some(imaginary) and not imaginary.values.is_empty() {
    return List.filled_by(@values.size, at => Complex(@values[at], imaginary.values[at]))
  }

  @values.map(x => Complex(x, 0.0))
}

// The Frobenius norm of the vectors.
pub fn size_of(answer: Answer) -> F64 {
  if answer.is_complex() { return vector.total_length(answer.complex_vectors()) }
  vector.total_length(answer.vectors)
}

// How many coordinates each vector has.
pub fn Answer.dimension(self) -> Size { vector.width(@vectors) }

pub type Side = expected | actual

pub type CompareError =
  | different_counts(Int, Int)
  | different_dimensions(Int, Int)
  | uneven_vector(Side, Int)
  | uneven_parts(Side)
  | vector_not_finite(Side, Int)
  | value_not_finite(Side, Int)
  | wrong_value_count(Side)
  | basis_without_values
  | turn_of_complex_answer
  | translation_with(Freedom)
  | translation_of_complex_answer
  | bad_tolerance
  | out_of_range

pub CompareError is Shown {
  fn text(self) -> Text {
    match self {
      :different_counts(wanted, got) => "expected {wanted} vectors, but got {got}"
      :different_dimensions(wanted, got) => "expected vectors of dimension {wanted}, but got {got}"
      :uneven_vector(side, at) => "{side.name} vector {at} doesn't have the dimension of vector 0"
      :uneven_parts(side) => "the {side.name} answer's real and imaginary parts differ in shape"
      :vector_not_finite(side, at) => "{side.name} vector {at} holds a NaN or an infinity"
      :value_not_finite(side, at) => "{side.name} value {at} is a NaN or an infinity"
      :wrong_value_count(side) => "the {side.name} answer needs one value for each vector"
      :basis_without_values => "a free basis needs values to find ties by, or Answer.subspace"
      :turn_of_complex_answer => "a complex answer can't be rotated or reflected"
      :translation_with(other) => "translation can't be allowed together with {other.name}"
      :translation_of_complex_answer => "a complex answer can't be moved"
      :bad_tolerance => "a tolerance has to be finite, and can't be negative"
      :out_of_range => "a length, a scale factor or the error doesn't fit in an F64"
    }
  }
}

// Fails unless the answers have the same shape, and hold only finite numbers.
pub fn check_comparable(expected: Answer, actual: Answer) {
  claim if rules.have_one_shape(expected, actual) {
    succeeds or fails CompareError.out_of_range
  } else {
    fails
  }

  has_values = not expected.values.is_empty() or not actual.values.is_empty()
  check_answer(expected, :expected, has_values)
  check_answer(actual, :actual, has_values)
  if expected.vectors.size != actual.vectors.size {
    fail CompareError.different_counts(expected.vectors.size, actual.vectors.size)
  }

  if expected.dimension() != actual.dimension() {
    fail CompareError.different_dimensions(expected.dimension(), actual.dimension())
  }
}

// Fails unless two comparable answers may have `:translation` besides these freedoms.
pub fn check_movable(expected: Answer, actual: Answer, allowed: [Freedom]) {
  claim if rules.are_movable(expected, actual, allowed) {
    succeeds or fails CompareError.out_of_range
  } else {
    fails
  }

  if allowed.first_where(other => freedom.is_for_directions(other)) is some(other) {
    fail CompareError.translation_with(other)
  }

  if either_is_complex(expected, actual) { fail CompareError.translation_of_complex_answer }
  if not (centroid.size_about(expected.vectors).is_finite()
      and centroid.size_about(actual.vectors).is_finite()) {
    fail CompareError.out_of_range
  }
}

fn check_answer(answer: Answer, side: Side, needs_values: Bool) {
  spec count = answer.vectors.size
  claim if rules.has_shape(answer, count, answer.dimension(), answer.values.size)
      and (answer.values.size == count or not needs_values) {
    succeeds or fails CompareError.out_of_range
  } else {
    fails
  }

  check_vectors(answer.vectors, answer.dimension(), side)
  if answer.imaginary_parts is some(imaginary) {
    if imaginary.vectors.size != answer.vectors.size { fail CompareError.uneven_parts(side) }
    if not imaginary.values.is_empty() and imaginary.values.size != answer.values.size {
      fail CompareError.uneven_parts(side)
    }

    check_vectors(imaginary.vectors, answer.dimension(), side)
    check_values(imaginary.values, side)
  }

  if not size_of(answer).is_finite() { fail CompareError.out_of_range }
  if needs_values and answer.values.size != answer.vectors.size {
    fail CompareError.wrong_value_count(side)
  }

  check_values(answer.values, side)
  if not vector.largest_magnitude(answer.complex_values()).is_finite() {
    fail CompareError.out_of_range
  }
}

fn check_values(values: [F64], side: Side) {
  if values.find_where(x => not x.is_finite()) is some(at) {
    fail CompareError.value_not_finite(side, at)
  }
}

fn check_vectors(rows: [Vector], dimension: Size, side: Side) {
  for at, row in rows {
    if row.size != dimension { fail CompareError.uneven_vector(side, at) }
    if row.any(x => not x.is_finite()) { fail CompareError.vector_not_finite(side, at) }
  }
}

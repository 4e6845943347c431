// A principal direction of a tied group is faint by the same measure as a vector.

import symmetry { Answer, Freedom, compare }
import ./helpers { Rows, is_close }

const skewing: List<Freedom> = [:length, :basis]
const x: List<F64> = [1.0, 0.0, 0.0]
const y: List<F64> = [0.0, 1.0, 0.0]
const z: List<F64> = [0.0, 0.0, 1.0]

test "only the right plane passes for a tied group that's nearly a line" {
  second: List<F64> =
    each([1.0, 1e-10, 0.0], [0.0, 1e-10, 0.0], [0.0, 1e-17, 0.0], [1e-100, 1e-105, 0.0])
  expected = Answer.subspace([x, second])
  for right in [y, [0.0, 1.0, 0.0099]] {
    expect compare(expected, Answer.subspace([x, right]), skewing).verdict == :agree
  }

  for wrong in [z, [0.0, 1.0, 0.0101]] {
    expect compare(expected, Answer.subspace([x, wrong]), skewing).verdict == :differ
  }
}

test "a wrong plane has the error that it would have against a line" {
  actual = Answer.subspace([[1.0, 0.0, 0.2], [0.5, 0.0, 1.0]])
  first = each(1.0, 0.0)
  line = compare(Answer.subspace([x, [first, 0.0, 0.0]]), actual, skewing)
  nearly = compare(Answer.subspace([x, [first, 1e-12, 0.0]]), actual, skewing)
  expect is_close(nearly.error, line.error)
}

test "a direction that's missing altogether isn't hidden in faint members" {
  expected = Answer.subspace([x, [0.0, 1e-17, 0.0], [0.0, 2e-17, 0.0]])
  expect compare(expected, Answer.subspace([x, y, y]), skewing).verdict == :agree
  expect compare(expected, Answer.subspace([x, y, z]), skewing).verdict == :differ
}

test "a group that's faint all through is treated as zeros, unless it's the same subspace" {
  values = [1.0, 2.0, 2.0]
  expected = Answer([x, [0.0, 2e-17, 0.0], [0.0, 0.0, 1e-17]], values)
  right: Rows = each([x, z, y], [x, y, [1e-16, 0.0, 0.0]], [x, [1e-16, 0.0, 0.0], [0.0, 0.0, 0.0]])
  expect compare(expected, Answer(right, values), skewing).verdict == :agree
  expect compare(expected, Answer([x, y, x], values), skewing).verdict == :differ
}

test "a rotation has to bring a faint direction into line too" {
  values = [1.0, 1.0, 2.0]
  expected = Answer([x, [1.0, 1e-10, 0.0], [1.0, 0.0, 1.0]], values)
  allowed = skewing + [:rotation]
  expect compare(expected, Answer([y, z, [1.0, 1.0, 0.0]], values), allowed).agrees()
  expect not compare(expected, Answer([y, z, [0.0, 1.0, 1.0]], values), allowed).agrees()
}

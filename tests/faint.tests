// An expected vector is faint if it's no longer than the error limit, and under a thousandth of the
// longest. It may be a true vector, or rounding where a zero belongs.

import symmetry { Answer, Freedom, Options, Tolerance, compare }
import ./cases { exactly }
import ./helpers { is_close }

test "a wrong vector doesn't pass for a faint one, any more than for a zero" {
  expected = Answer([[1.0, 0.0], [each(1e-17, 0.0), 0.0]])
  found = compare(expected, Answer([[1.0, 0.0], [5.0, 3.0]]), [:length])
  expect found.verdict == :differ and is_close(found.error, F64(34.0 / 35.0).sqrt())
}

test "a faint vector's partner has to point the right way, or need no shrinking" {
  expected = Answer([[1.0, 0.0], [0.0, 1e-17]])
  right: List<F64> = each([0.0, 1.0], [0.001, 1.0], [0.0099, 1.0], [3e-17, -2e-17])
  expect compare(expected, Answer([[1.0, 0.0], right]), [:length]).verdict == :agree

  wrong: List<F64> = each([0.1, 1.0], [0.0101, 1.0], [0.0, -1.0])
  expect compare(expected, Answer([[1.0, 0.0], wrong]), [:length]).verdict == :differ
}

test "a rotation has to bring a faint vector's partner into line too" {
  expected = Answer([[1.0, 0.0, 0.0], [0.0, 1e-17, 0.0]])
  allowed: List<Freedom> = [:length, :rotation]
  expect compare(expected, Answer([[0.0, 0.0, 2.0], [3.0, 4.0, 0.0]]), allowed).verdict == :agree
  expect compare(expected, Answer([[0.0, 0.0, 2.0], [3.0, 0.0, 4.0]]), allowed).verdict == :differ
}

test "a vector that's under the limit isn't faint unless it's tiny beside the longest" {
  options = Options { tolerance: Tolerance { relative: 0.02 } }
  actual = Answer([[100.0, 0.0], [0.0, -50.0]])
  found = compare(Answer([[100.0, 0.0], [0.0, 1.0]]), actual, [:length], options)
  expect found.agrees() and is_close(found.error, 1.5)

  short = each(0.1, 0.0999)
  expect compare(Answer([[100.0, 0.0], [0.0, short]]), actual, [:length], options).agrees()
    == (short == 0.1)
}

test "a vector that's just as long as the limit is faint" {
  expected = Answer([[70_000.0, 0.0], [3.0, 4.0]])
  limit = each(5.0, 5.0 - 1e-14)
  options = Options { tolerance: exactly(limit) }
  expect compare(expected, Answer([[1.0, 0.0], [4.0, 3.0]]), [:length], options).agrees()
    == (limit < 5.0)
}

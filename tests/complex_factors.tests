// What may be done to each complex vector, and to a tied group of them.

import math { tau }
import symmetry { Answer, Comparison, Complex, Freedom, compare }
import ./complex_helpers { c, distance, i, one, phase_at, zero }
import ./helpers { is_close }

const skewing: List<Freedom> = [:basis, :length]

fn phases(found: Comparison) -> List<Complex> {
  found.transformation.adjustments.map(step => step.phase())
}

test "other phases pass only if phases are free" {
  expected = Answer.complex([[one, i], [one, -i]])
  actual = Answer.complex([[i, -one], [-one, i]])
  found = compare(expected, actual, [:phase])
  expect found.agrees() and phases(found) == [-i, -one]
  expect found.transformation.apply_complex(actual.complex_vectors()) == expected.complex_vectors()

  signed = compare(expected, actual, [:sign])
  expect phases(signed) == [one, -one]
  expect "{signed}"
    == "differ: error 2 (limit 2e-8), worst at expected vector 0; would agree with phase"
}

test "a vector that no phase brings closer keeps the phase 1" {
  // The third pair is perpendicular but for rounding.
  wave = List.filled_by(3, j => phase_at(tau * F64(j) / 3.0))
  expected = Answer.complex([[zero, zero, zero], [i, i, i], [i, i, i], [one, zero, zero]])
  actual = Answer.complex([[i, i, i], [zero, zero, zero], wave, [zero, i, zero]])
  expect phases(compare(expected, actual, [:phase, each(Freedom.sign, :length)]))
    == [one, one, one, one]
}

test "a phase with a length is any complex factor but zero" {
  expected = Answer.complex([[one, i]])
  found = compare(expected, Answer.complex([[c(3, 4), c(-4, 3)]]), [:phase, :length])
  expect found.agrees() and distance([phases(found)], [[c(0.6, -0.8)]]) < 1e-15
  expect is_close(found.transformation.adjustments[0].stretch, 0.2)
  expect not compare(expected, Answer.complex([[zero, zero]]), [:phase, :length]).agrees()
}

test "a faint vector's partner may have any phase, but has to point its way" {
  expected = Answer.complex([[one, zero], [zero, c(0, 1e-17)]])
  expect compare(expected, Answer.complex([[i, zero], [zero, c(3, 4)]]), [:phase, :length]).agrees()

  found = compare(expected, Answer.complex([[i, zero], [c(5), c(0, 3)]]), [:phase, :length])
  expect found.verdict == :differ and is_close(found.error, F64(34.0 / 35.0).sqrt())
}

test "if a sign would do, a phase is suggested as well" {
  expect compare(Answer.complex([[i]]), Answer.complex([[-i]])).remedies
    == [[:sign], [:phase], [:conjugation]]
}

test "between real answers, a phase is a sign, and isn't suggested" {
  (expected, actual) = (Answer([[1.0, 2.0]]), Answer([[-1.0, -2.0]]))
  found = compare(expected, actual, [:phase])
  expect found.agrees() and found.transformation.apply(actual.vectors) == expected.vectors
  expect "{compare(expected, actual)}"
    == "differ: error 4.47 (limit 2.24e-8), worst at expected vector 0; would agree with sign, or with rotation, or with reflection, or with translation"
}

test "a sign is only 1 or -1, and a scale or a length is a positive real factor" {
  expected = Answer.complex([[one, i]])
  expect compare(expected, Answer.complex([[-one, -i]]), [:sign]).error == 0.0

  resizing = each(Freedom.scale, :length)
  expect compare(expected, Answer.complex([[c(2), c(0, 2)]]), [resizing]).agrees()
  expect not compare(expected, Answer.complex([[i, -one]]), [:sign, resizing]).agrees()
}

test "a tied group is mixed by complex weights, and an untied vector still needs a free phase" {
  values = [2.0, 2.0, 5.0]
  expected = Answer([[1.0, 0.0, 0.0], [0.0, 1.0, 0.0], [0.0, 0.0, 1.0]], values)
  actual =
    Answer.complex([[c(0.6), c(0, 0.8), zero], [c(0, 0.8), c(0.6), zero], [zero, zero, i]], values)
  expect "{compare(expected, actual, [:basis])}"
    == "differ: error 1.41 (limit 1.73e-8), worst at expected vector 2; would agree with phase"

  found = compare(expected, actual, [:basis, :phase])
  expect found.transformation.basis_changes.map(change => change.members) == [[0, 1]]
  weights = found.transformation.basis_changes[0].complex_weights()
  expect found.agrees() and distance(weights, [[c(0.6), c(0, -0.8)], [c(0, -0.8), c(0.6)]]) < 1e-14

  aligned = found.transformation.apply_complex(actual.complex_vectors())
  expect distance(aligned, expected.complex_vectors()) < 1e-14
}

test "any basis of a complex subspace passes, but not its conjugate or a line in it" {
  expected = Answer.complex_subspace([[one, i, zero], [zero, zero, one]])
  same = Answer.complex_subspace([[c(0, 2), c(-2), one], [one, i, c(1, 1)]])
  expect compare(expected, same, skewing).agrees()
  expect compare(expected, same, [:basis]).remedies == [[:length]]

  conjugate = Answer.complex_subspace([[c(0, -2), c(-2), one], [one, -i, c(1, -1)]])
  found = compare(expected, conjugate, skewing)
  expect found.verdict == :differ and found.remedies == [[:conjugation]]

  line = compare(expected, Answer.complex_subspace([[one, i, zero], [i, -one, zero]]), skewing)
  expect line.verdict == :differ and line.remedies.is_empty() and not line.has_untried_remedies
}

test "a real turn applies to both parts of complex vectors" {
  found = compare(Answer([[0.0, 1.0]]), Answer([[1.0, 0.0]]), [:rotation])
  expect distance(found.transformation.apply_complex([[one, i]]), [[-i, one]]) < 1e-14
}

// Worked examples of `:translation`. Its drawn cases are in translation_rules.tests.

import symmetry { Answer, Freedom, Options, Tolerance, Transformation, compare }
import ./cases { exactly }
import ./complex_helpers { c, i }
import ./helpers { distance, is_close }

const triangle = Answer([[0.0, 0.0], [6.0, 0.0], [0.0, 3.0]])
const moved = Answer([[10.0, -5.0], [16.0, -5.0], [10.0, -2.0]])

fn as_complex(answer: Answer) -> Answer {
  Answer.complex(answer.vectors.map(row => row.map(x => c(x))))
}

test "a moved shape differs if nothing is allowed, and its shift is zero" {
  found = compare(triangle, each(moved, as_complex(moved)))
  expect "{found}".starts_with("differ: error 19.4 (limit 6.71e-8)")
  expect found.transformation.shift == [0.0, 0.0]
}

test "a shift is added after the scale and the turn" {
  turned = Answer([[0.0, 0.0], [0.0, 12.0], [-6.0, 0.0]])
  unmoved = compare(triangle, turned, [:scale, :rotation]).transformation
  steps = Transformation { ..unmoved, shift: [10.0, -5.0] }
  expect distance(steps.apply(turned.vectors), moved.vectors) < 1e-14
}

test "apply_complex adds a shift to the real parts" {
  steps = Transformation { ..compare(triangle, triangle).transformation, shift: [10.0, -5.0] }
  expect steps.apply_complex(List.filled(3, [i, c(1, 2)])).all(row => row == [c(10, 1), c(-4, 2)])
}

test "a moved shape agrees with translation, at a limit from its size about its centroid" {
  found = compare(triangle, moved, [:translation])
  expect "{found}" == "agree: error 0 (limit 5.48e-8)"
  expect found.transformation.shift == [-10.0, 5.0]
}

test "a shift is fitted together with the order, a scale and a rotation" {
  actual = Answer([[-5.0, 1.0], [1.0, 1.0], [1.0, 13.0]])
  found = compare(triangle, actual, [:order, :scale, :rotation, :translation])
  steps = found.transformation
  expect found.agrees() and steps.pairing.sources == [1, 2, 0] and is_close(steps.scale, 0.5)
  expect distance(steps.turn.matrix(2), [[0.0, 1.0], [-1.0, 0.0]]) < 1e-14
  expect distance([steps.shift], [[-0.5, 0.5]]) < 1e-13
  expect distance(steps.apply(actual.vectors), triangle.vectors) < 1e-13
}

test "a moved mirror image passes only by reflection" {
  image = Answer([[1.0, 1.0], [-5.0, 1.0], [1.0, 4.0]])
  expect "{compare(triangle, image, [:rotation, :translation])}".starts_with("differ: error 4.09 ")

  found = compare(triangle, image, [:reflection, :translation])
  expect found.agrees() and distance([found.transformation.shift], [[1.0, -1.0]]) < 1e-13
}

test "one point's error is shared out by the shift" {
  actual = Answer([[10.0, -5.0], [16.3, -5.0], [10.0, -2.0]])
  (relative, line) = each(
    (0.05, "agree: error 0.245 (limit 0.274)"),
    (0.03, "differ: error 0.245 (limit 0.164), worst at expected vector 1"),
  )

  options = Options { tolerance: Tolerance { relative }, finds_remedies: false }
  found = compare(triangle, actual, [:translation], options)
  expect "{found}" == line
  expect distance([found.transformation.shift], [[-10.1, 5.0]]) < 1e-13
  expect distance([found.distances], [[0.1, 0.2, 0.1]]) < 1e-13
}

test "moved points are paired by their values, which aren't moved" {
  water = Answer(triangle.vectors, [8.0, 1.0, 1.0])
  points = Answer([[16.0, -5.0], [10.0, -2.0], [10.0, -5.0]]).vectors
  found = compare(water, Answer(points, [1.0, 1.0, 8.0]), [:order, :translation])
  expect found.agrees() and found.transformation.pairing.sources == [2, 0, 1]
  expect found.value_error == 0.0 and found.value_error_limit == 8e-8

  mislabeled = compare(water, Answer(points, [8.0, 1.0, 1.0]), [:order, :translation])
  expect "{mislabeled}".starts_with("differ: error 8.49 ")
}

test "translation is refused with the freedoms of eigenvectors" {
  other = each(Freedom.sign, :phase, :length, :basis)
  values: List<F64> = if other is :basis { [8.0, 1.0, 1.0] } else { [] }
  (expected, actual) = (Answer(triangle.vectors, values), Answer(moved.vectors, values))
  expect compare(expected, actual, [:translation, other]) fails :translation_with(_)

  message = ("{compare(expected, actual, [other, :translation])}") catch e { "{e}" }
  expect message == "translation can't be allowed together with {other.name}"
}

test "translation is refused if either answer is complex" {
  (expected, actual) = each((as_complex(triangle), moved), (triangle, as_complex(moved)))
  expect compare(expected, actual, [:translation]) fails :translation_of_complex_answer
}

test "conjugation still does nothing to a real shape that's moved" {
  expect compare(triangle, moved, [:conjugation, :translation])
    == compare(triangle, moved, [:translation])
}

test "a shape isn't shrunk to fit points that coincide, nor do they pass for a shape" {
  dot = Answer(List.filled(3, [0.1, 0.7]))
  (expected, actual) = each((dot, moved), (moved, dot))
  found = compare(expected, actual, [:scale, :rotation, :translation])
  expect found.verdict == :differ and found.transformation.scale == 1.0
  expect is_close(found.error, F64(30).sqrt())
}

test "a single point has no size, but its limit covers its rounding" {
  (here, there) = (Answer([[0.1]]), Answer([[0.7]]))
  found = compare(here, there, [:translation])
  expect found.agrees() and is_close(1e14 * found.error_limit, 0.8) and found.error < 1e-16
  expect compare(here, there, [:translation], Options { tolerance: exactly(1e-16) }).agrees()
  expect compare(Answer([[0.0]]), there, [:translation]).agrees()
}

test "a shift or a distance between two points that overflows is refused" {
  wide = Answer([[-1e308], [1e308]])
  narrow = Answer([[0.0], [1.0]])
  (expected, actual) = each((Answer([[1e308]]), Answer([[-1e308]])), (wide, narrow), (narrow, wide))
  expect compare(expected, actual, [:order, :translation]) fails :out_of_range
}

test "translation is suggested by itself, or last in a set" {
  expect compare(triangle, moved).remedies.has([:translation])

  actual = Answer([[-5.0, 1.0], [1.0, 1.0], [1.0, 13.0]])
  expect compare(triangle, actual).remedies == [[:order, :scale, :rotation, :translation]]
  expect compare(triangle, actual, [:translation]).remedies == [[:order, :scale, :rotation]]
}

test "translation is suggested besides what else would do" {
  water = Answer([[0.0, 0.0, 1.0], [6.0, 0.0, 1.0], [0.0, 3.0, 1.0]], [1.0, 1.0, 1.0])
  raised = Answer(water.vectors.map(row => [row[0], row[1], 5.0]), water.values)
  expect "{compare(water, raised)}".ends_with(
    "would agree with translation, or with length and basis"
  )
  expect compare(water, raised, [:translation]).agrees()
}

test "nothing is suggested that would be refused" {
  expect compare(triangle, moved, [each(Freedom.sign, :phase, :length)]).remedies.is_empty()
  expect compare(triangle, as_complex(moved)).remedies.is_empty()
  expect compare(Answer([[-1e308], [1e308]]), Answer([[0.0], [1.0]])).remedies.is_empty()

  // One negated point would take :sign.
  flipped = Answer([[-10.0, 5.0], [16.0, -5.0], [10.0, -2.0]])
  expect compare(moved, flipped).remedies.has([:sign])
  expect compare(moved, flipped, [:translation]).remedies.is_empty()
}

test "translation isn't suggested if it only meets the limit that it would replace" {
  far = Answer(triangle.vectors.map(row => row.map(x => x + 1e6)))
  var bent = copy moved
  bent.vectors[1][0] += 1e-3
  found = compare(far, bent)
  expect compare(far, bent, [:translation]).error < found.error_limit
  expect found.remedies.is_empty()
}

test "two programs place the same molecule differently" {
  // The values say which atom is which.
  reference = Answer([[0.0, 0.0], [6.0, 0.0], [0.0, 3.0]], [8.0, 1.0, 1.0])
  computed = Answer([[16.0, -5.0], [10.0, -2.0], [10.0, -5.0]], [1.0, 1.0, 8.0])

  found = compare(reference, computed, [:order, :translation])
  expect found.agrees() and found.transformation.shift == [-10.0, 5.0]
  expect found.transformation.apply(computed.vectors) == reference.vectors

  expect compare(reference, computed, [:order]).remedies.has([:translation])
}

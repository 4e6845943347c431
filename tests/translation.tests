// Shapes that have been moved.

import symmetry { Answer, Transformation, compare }
import ./complex_helpers { c, i }
import ./helpers { distance }

const triangle = Answer([[0.0, 0.0], [6.0, 0.0], [0.0, 3.0]])
const moved = Answer([[10.0, -5.0], [16.0, -5.0], [10.0, -2.0]])

fn as_complex(answer: Answer) -> Answer {
  Answer.complex(answer.vectors.map(row => row.map(x => c(x))))
}

test "a moved shape differs if nothing is allowed, and its shift is zero" {
  found = compare(triangle, each(moved, as_complex(moved)))
  expect "{found}".starts_with("differ: error 19.4 (limit 6.71e-8)")
  expect found.transformation.shift == [0.0, 0.0]
}

test "a shift is added after the scale and the turn" {
  turned = Answer([[0.0, 0.0], [0.0, 12.0], [-6.0, 0.0]])
  unmoved = compare(triangle, turned, [:scale, :rotation]).transformation
  steps = Transformation { ..unmoved, shift: [10.0, -5.0] }
  expect distance(steps.apply(turned.vectors), moved.vectors) < 1e-14
}

test "apply_complex adds a shift to the real parts" {
  steps = Transformation { ..compare(triangle, triangle).transformation, shift: [10.0, -5.0] }
  expect steps.apply_complex(List.filled(3, [i, c(1, 2)])).all(row => row == [c(10, 1), c(-4, 2)])
}

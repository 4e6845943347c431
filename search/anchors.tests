import ../model/answer { Answer }
import ../model/freedom { Allowed, Freedom }
import ../model/options { Options, limits_for }
import ../tests/helpers { cube }

// How many ways the matcher finds to match a shape with itself.
fn self_matches(points: List<Vector>, freedoms: [Freedom]) -> Int {
  shape = Answer(points)
  posed = Problem(shape, shape, Allowed.of(freedoms), limits_for(shape, shape, Options {}))
  marks = Landmarks(posed)
  var matcher = Matcher(posed, marks), work = Budget { steps: 1e6 }, count = 0
  matcher.restart(1e-9, edit work)
  while matcher.next(edit work) is not none { count += 1 }
  expect matcher.is_finished()
  count
}

test "a cube has 48 symmetries, of which 9 are single mirrors and 1 does nothing" {
  expect self_matches(cube(3), [:order, :rotation, :reflection]) == 48
  expect self_matches(cube(3), [:order, :reflection]) == 10
}

test "one slanted vector fixes the signs of many perpendicular ones" {
  expect self_matches(vector.axes<F64>(5), [:sign, :rotation]) == 32
  expect self_matches(vector.axes<F64>(20) + [List.filled(20, 0.1)], [:sign, :rotation]) == 2
}

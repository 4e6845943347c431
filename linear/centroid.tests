import random

const triangle: List<Vector> = [[0.0, 0.0], [6.0, 0.0], [0.0, 3.0]]

expect of(triangle) == [2.0, 1.0]
expect centered(triangle) == [[-2.0, -1.0], [4.0, -1.0], [-2.0, 2.0]]
expect (size_about(triangle) - F64(30).sqrt()).abs() < 1e-14
expect of([]).is_empty() and size_about([]) == 0.0

test "equal points are exactly their centroid, and have no size" (seed: u32) {
  var rng = random.new(seed)
  point: Vector = [rng.normal(), 1e300 * rng.normal(), 5e-324]
  points = List.filled(rng.between(1, 50), point)
  expect of(points) == point and size_about(points) == 0.0
}

test "a shape that's moved without rounding is centered to the same digits" {
  far = each(1e6, -1e15)
  expect centered([[far], [far + 1.0], [far + 3.0]]) == centered([[0.0], [1.0], [3.0]])
}

test "a size overflows only if the points are too far apart" {
  expect of([[0.0], [1e308], [1e308], [0.0]]) == [5e307]
  expect size_about([[0.0], [1e308], [1e308], [0.0]]) == 1e308
  expect not size_about([[-1e308], [1e308]]).is_finite()
}

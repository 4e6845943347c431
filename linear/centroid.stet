// The plain mean of some points. It's worked out from their offsets from the first, so that a shape
// loses no more digits far from the origin than near it, and equal points are exactly their mean.

import math
import ./vector { Vector }

pub fn of(points: [Vector]) -> Vector {
  first = points.first() else return []
  vector.sum(first, mean(relative_to(first, points)))
}

// The points as seen from their centroid, which is itself too coarsely rounded to subtract.
pub fn centered(points: [Vector]) -> List<Vector> {
  first = points.first() else return []
  offsets = relative_to(first, points)
  relative_to(mean(offsets), offsets)
}

// The root of the sum of the squared distances from the centroid. It isn't finite if two of the
// points are too far apart to subtract.
pub fn size_about(points: [Vector]) -> F64 { vector.total_length(centered(points)) }

fn relative_to(origin: [F64], points: [Vector]) -> List<Vector> {
  points.map(point => vector.difference(point, origin))
}

// Dividing comes first, since the plain sum could overflow.
fn mean(points: [Vector]) -> Vector {
  count = F64(points.size)
  List.filled_by(vector.width(points), i => math.exact_sum(points.map(point => point[i] / count)))
}

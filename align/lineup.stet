// Sorts vectors along one line, so that those which are near each other come close together.

import math
import random
import ../linear/parts
import ../linear/vector
import ./problem { Problem, Vectors }

// How far along the line a vector lies, in a measure that its free sign, phase or length doesn't
// change.
pub data Spot { at: Int, place: F64 }

pub fn lined_up(problem: Problem, vectors: Vectors) -> List<Spot> {
  // Any line would do but one that a lattice's points share places on, so it's drawn, always alike.
  var rng = random.new(0)
  line = vector.direction(List.filled_by(vector.width(vectors.rows), _ => rng.normal()))
  points = if problem.allowed.length { vectors.directions } else { vectors.rows }
  spots = List.filled_by(points.size, at => {
    if problem.allowed.phase {
      return Spot { at, place: parts.inner(points[at], line).magnitude() }
    }

    along = math.dot(points[at], line)
    Spot { at, place: if problem.allowed.sign { along.abs() } else { along } }
  })

  spots.sorted_by(spot => spot.place)
}

// Rotations and reflections about the origin.

import ./isometry { reflect }
import ./scalar { Complex }
import ./vector { Vector }

// A map that keeps all lengths and angles, as reflections in one mirror after another. Each mirror
// is given by its unit normal. An even number of them makes a rotation, so handedness never rests
// on a rounded determinant, and a few long vectors can be turned without a huge matrix.
pub data Turn { mirrors: List<Vector> = [] }

// Whether it takes a shape to a mirror image.
pub fn Turn.reflects(self) -> Bool { @mirrors.size % 2 == 1 }

pub fn Turn.apply(self, point: [F64]) -> Vector {
  var image = copy point
  for normal in @mirrors { reflect(edit image, normal, 2.0) }
  image
}

pub fn Turn.apply_complex(self, take point: List<Complex>) -> List<Complex> {
  for normal in @mirrors {
    reflect(edit point, normal.map(x => Complex(x, 0.0)), Complex(2.0, 0.0))
  }

  point
}

pub fn Turn.apply_to_all(self, points: [Vector]) -> List<Vector> {
  points.map(point => @apply(point))
}

pub fn Turn.inverse(self) -> Turn { Turn { mirrors: @mirrors.reversed() } }

// This turn, followed by `next`.
pub fn Turn.then(self, next: Turn) -> Turn { Turn { mirrors: @mirrors + next.mirrors } }

// The rows of the matrix M for which `apply(x)` is M times the column x.
pub fn Turn.matrix(self, dimension: Size) -> List<Vector> {
  vector.transposed(@apply_to_all(vector.axes<F64>(dimension)))
}

// The numbers that a vector may hold, which are real or complex.

pub trait Scalar: Float { magnitude(self) -> F64 uses nothing }

pub F64 is Scalar {
  fn magnitude(self) -> F64 { @abs() }
}

pub data Complex { re: F64, im: F64 }

pub Complex is vector (re as real)

pub Complex is Scalar {
  fn magnitude(self) -> F64 {
    if @im == 0.0 { @re.abs() } else { @re.hypot(@im) }
  }
}

pub const one = Complex { re: 1.0, im: 0.0 }

pub fn Complex.new(re: F64, im: F64) -> Complex { Complex { re, im } }

pub fn Complex.conj(self) -> Complex { Complex(@re, -@im) }

pub fn Complex.times(self, other: Complex) -> Complex {
  Complex(@re * other.re - @im * other.im, @re * other.im + @im * other.re)
}

pub fn Complex.over(self, other: Complex) -> Complex {
  size = other.magnitude()
  self * (other / size).conj() / size
}

// The root whose real part isn't negative. Generic code needs every Float to have one.
pub fn Complex.sqrt(self) -> Complex {
  half_angle = @im.atan2(@re) / 2.0
  Complex(half_angle.cos(), half_angle.sin()) * @magnitude().sqrt()
}

// Complex numbers, for the work that's done once for each layer. The hot loops are in sums.stet and
// discs.stet.

pub data Complex { re: F64, im: F64 }
pub Complex is vector

pub const j = Complex { re: 0.0, im: 1.0 }
pub const one = Complex { re: 1.0, im: 0.0 }

pub fn Complex.new(re: F64, im: F64 = 0.0) -> Complex { Complex { re, im } }

pub fn Complex.abs(self) -> F64 { @re.hypot(@im) }

pub fn Complex.squared_size(self) -> F64 { @re * @re + @im * @im }

pub fn Complex.times(self, other: Complex) -> Complex {
  Complex(@re * other.re - @im * other.im, @re * other.im + @im * other.re)
}

pub fn Complex.over(self, other: Complex) -> Complex {
  self * Complex(other.re, -other.im) / (other.re * other.re + other.im * other.im)
}

// Returns the root whose real part isn't negative. Its smaller part comes from a division, since
// a subtraction would lose the tiny damping of a wave in air.
pub fn Complex.sqrt(self) -> Complex {
  larger = ((@abs() + @re.abs()) / 2.0).sqrt()
  if larger == 0.0 { return Complex(0.0) }
  smaller = @im.abs() / (2.0 * larger)
  if @re >= 0.0 {
    Complex(larger, smaller.copysign(@im))
  } else {
    Complex(smaller, larger.copysign(@im))
  }
}

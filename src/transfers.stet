// What a layer does to sound at one frequency, for 16 arrival angles at a time.
//
// If the admittance behind a layer is y, then the one in front of it is
// (y + shunt) / (1 + series * y). For a fluid, both are multiples of tan(z) / z, where z is the
// phase across the layer. That depends only on z², so it needs no root, and no sine or exponential.
import ./complex { Complex, j, one }
import ./models { Medium }

pub const lanes = 16

pub type Row = [F32; lanes]
pub type WideRow = [F64; lanes]

pub inline fn total(sums: Row) -> F32 {
  var eight = [F32(0); 8], four = [F32(0); 4]
  for lane in 0..8 { eight[lane] = sums[lane] + sums[lane + 8] }
  for lane in 0..4 { four[lane] = eight[lane] + eight[lane + 4] }
  (four[0] + four[2]) + (four[1] + four[3])
}

// Admittances here are relative to that of air, whatever the angle.
pub data Transfers { series_re: WideRow, series_im: WideRow, shunt_re: WideRow, shunt_im: WideRow }

// A medium as a transmission line. At an angle with cosine c, the squared wavenumber toward the
// wall is `excess + c²` by Snell's law, and z² is that times `step`, times 4 for each of the
// `doublings`.
pub type Line { series: Complex, shunt: Complex, excess: Complex, step: F64, doublings: Int }

pub fn Line.new(medium: Medium) -> Line {
  match medium {
    :sheet(impedance) => Line {
      series: impedance,
      shunt: Complex(0.0),
      excess: Complex(0.0),
      step: 0.0,
      doublings: 0,
    }
    :fluid(fluid, phase) => {
      excess = fluid.density * fluid.compressibility - one
      largest = excess.abs() + 1.0
      var step = phase * phase, doublings = 0
      while step * largest > 1.0 { (step, doublings) = (step / 4.0, doublings + 1) }
      Line {
        series: j * fluid.density * phase,
        shunt: j * phase / fluid.density,
        excess,
        step,
        doublings,
      }
    }
  }
}

// Returns a * b + c.
inline fn times_plus(a: Complex, b: Complex, c: F64) -> Complex {
  Complex(a.re.mul_add(b.re, (-a.im).mul_add(b.im, c)), a.re.mul_add(b.im, a.im * b.re))
}

inline fn times(a: Complex, b: Complex) -> Complex {
  Complex(a.re.mul_add(b.re, -a.im * b.im), a.re.mul_add(b.im, a.im * b.re))
}

inline fn over(a: Complex, b: Complex) -> Complex {
  times(a, Complex(b.re, -b.im)) * (1.0 / b.re.mul_add(b.re, b.im * b.im))
}

inline fn quartic(w: Complex, factors: [F64; 5]) -> Complex {
  linear = Complex(w.re.mul_add(factors[4], factors[3]), w.im * factors[4])
  times_plus(times_plus(times_plus(linear, w, factors[2]), w, factors[1]), w, factors[0])
}

// Returns tan(z) / z from z², by nine terms of Lambert's continued fraction. That has all the
// digits of an F64 while z² is within 1 of zero.
inline fn tan_ratio(square: Complex) -> Complex {
  over(
    quartic(square, [34_459_425.0, -4_729_725.0, 135_135.0, -990.0, 1.0]),
    quartic(square, [34_459_425.0, -16_216_200.0, 945_945.0, -13_860.0, 45.0]),
  )
}

inline fn Line.inward_squared(self, cosine: F64) -> Complex {
  Complex(cosine.mul_add(cosine, @excess.re), @excess.im)
}

// `cosines` are those of the angles between the arriving waves and the wall's normal.
pub inline fn Line.transfers(self, cosines: WideRow) -> Transfers {
  var ratio_re = [0.0; lanes], ratio_im = [0.0; lanes], step = @step
  for lane in 0..lanes {
    ratio = tan_ratio(@inward_squared(cosines[lane]) * step)
    (ratio_re[lane], ratio_im[lane]) = (ratio.re, ratio.im)
  }

  // tan 2z = 2 tan z / (1 - tan² z)
  for _ in 0..@doublings {
    for lane in 0..lanes {
      half = Complex(ratio_re[lane], ratio_im[lane])
      ratio = over(half, times_plus(@inward_squared(cosines[lane]) * -step, times(half, half), 1.0))
      (ratio_re[lane], ratio_im[lane]) = (ratio.re, ratio.im)
    }

    step *= 4.0
  }

  var series_re = [0.0; lanes], series_im = [0.0; lanes]
  var shunt_re = [0.0; lanes], shunt_im = [0.0; lanes]
  for lane in 0..lanes {
    ratio = Complex(ratio_re[lane], ratio_im[lane])
    series = times(@series, ratio)
    shunt = times(times(@shunt, @inward_squared(cosines[lane])), ratio)
    (series_re[lane], series_im[lane]) = (series.re, series.im)
    (shunt_re[lane], shunt_im[lane]) = (shunt.re, shunt.im)
  }

  Transfers { series_re, series_im, shunt_re, shunt_im }
}

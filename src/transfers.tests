import ./models { Hertz, Millimeters, Model }

// This goes through tanh, so it doesn't overflow for a layer that's many decay lengths thick.
fn tan(z: Complex) -> Complex {
  (sin, cos, tanh) = (z.re.sin(), z.re.cos(), z.im.tanh())
  Complex(sin, cos * tanh) / Complex(cos, -sin * tanh)
}

fn is_near(a: Complex, b: Complex, share: F64) -> Bool { (a - b).abs() <= share * b.abs() }

test "the tangent has its known values, even far from the real axis" {
  expect is_near(tan(Complex(1.0, 1.0)), Complex(0.2717525853195118, 1.0839233273386946), 1e-12)
  expect is_near(tan(Complex(2.0, -5000.0)), -j, 1e-12)
}

// The plain version, which returns the series and the shunt.
fn plain_transfer(medium: Medium, cosine: F64) -> (Complex, Complex) {
  match medium {
    :sheet(impedance) => (impedance, Complex(0.0))
    :fluid(fluid, phase) => {
      inward = (fluid.density * fluid.compressibility - one + Complex(cosine * cosine)).sqrt()
      impedance = fluid.density / inward
      turn = j * tan(inward * phase)
      (turn * impedance, turn / impedance)
    }
  }
}

fn expect_plain_transfers(medium: Medium, share: F64) {
  var cosines = [0.0; lanes]
  for lane in 0..lanes { cosines[lane] = 0.7.powi(lane) }
  fast = Line(medium).transfers(cosines)
  for lane in 0..lanes {
    (series, shunt) = plain_transfer(medium, cosines[lane])
    expect is_near(Complex(fast.series_re[lane], fast.series_im[lane]), series, share)
    expect is_near(Complex(fast.shunt_re[lane], fast.shunt_im[lane]), shunt, share)
  }
}

test "any layer has the plain version's transfers, to more digits than an F32 holds" (
  model: Model,
  thickness: Millimeters,
  frequency: Hertz,
) {
  expect_plain_transfers(model.medium(thickness, frequency), 1e-8)
}

test "ordinary layers have nearly all the digits of an F64" {
  model: Model = each(:air, :miki(10_000), :allard_champoux(70_000))
  expect_plain_transfers(model.medium(each(1, 25, 100), each(50, 500, 4000)), 1e-13)
}

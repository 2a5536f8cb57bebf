fn is_near(a: Complex, b: Complex) -> Bool { (a - b).abs() <= 1e-12 * (1.0 + b.abs()) }

expect Complex(1.0, 2.0) * Complex(3.0, -4.0) == Complex(11.0, 2.0)
expect Complex(11.0, 2.0) / Complex(3.0, -4.0) == Complex(1.0, 2.0)

test "a root squares back, and is in the right half plane" (re: i16, im: i16) {
  z = Complex(F64(re), F64(im))
  expect is_near(z.sqrt() * z.sqrt(), z) and z.sqrt().re >= 0.0
}

test "a root keeps a tiny imaginary part" {
  expect Complex(4.0, -4e-20).sqrt() == Complex(2.0, -1e-20)
}

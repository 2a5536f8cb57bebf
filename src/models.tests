fn is_within(a: Complex, b: Complex, share: F64) -> Bool { (a - b).abs() <= share * b.abs() }

test "Miki's model matches the form that's printed for 1000 f / σ" {
  ratio = each(0.01, 0.1, 1.0)
  impedance = one + Complex(5.50, -8.43) * (1000.0 * ratio).pow(-0.632)
  wavenumber = one + Complex(7.81, -11.41) * (1000.0 * ratio).pow(-0.618)
  expect is_within(miki(ratio).density, impedance * wavenumber, 0.005)
  expect is_within(miki(ratio).compressibility, wavenumber / impedance, 0.005)
}

test "Allard and Champoux's model matches the form that's printed with numbers for air" {
  ratio = each(0.001, 0.01, 0.1, 1.0)
  x = 1.2 * ratio
  density = Complex(1.2) + Complex(-0.0364 / (x * x), -0.1144 / x).sqrt()
  root = Complex(2.82 / (x * x), 24.9 / x).sqrt()
  stiffness = (j * 29.64 + root) / (j * 21.17 + root)
  expect is_within(allard_champoux(ratio).density, density / 1.2, 0.01)
  expect is_within(allard_champoux(ratio).compressibility, Complex(1.4) / stiffness, 0.01)
}

test "a slow flow through fine holes meets Poiseuille's resistance" {
  poiseuille = 32.0 * 1.81e-5 * 0.002 / (0.0001 * 0.0001) / 0.01 / (1.204 * 343.0)
  expect is_within(
    Holes { diameter: 0.1, open: 1 }.impedance(0.002, 1.0),
    Complex(poiseuille),
    0.001,
  )
}

test "a sheet's range ends at a quarter wavelength of its pitch or its thickness" {
  // These holes are 17.72 mm apart.
  sheet = Model.perforated(Holes { diameter: 2, open: 1 })
  expect sheet.range(6) == Range { low: 0, high: 4837.92 }
  expect sheet.range(25) == Range { low: 0, high: 3430 }
}

test "a range includes its ends" {
  range = Model.miki(10_000).range(50)
  expect range.has(100) and range.has(10_000) and not range.has(99.99) and not range.has(10_000.01)
}

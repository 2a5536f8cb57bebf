test "the diffuse angles integrate powers of the cosine exactly" {
  power = each(0, 1, 2, 30, 62)
  angles = Incidence.diffuse.angles(each(63, 500, 20_000), :sifting(100))
  var integral = 0.0
  for index in 0..angles.blocks() {
    (cosines, weights) = angles.block(index)
    for lane, cosine in cosines { integral += weights[lane] * cosine.powi(power) }
  }

  expect integral.is_near(2.0 / F64(power + 2), 1e-12)
}

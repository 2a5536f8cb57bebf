test "the diffuse angles integrate powers of the cosine exactly" {
  power = each(0, 1, 2, 30, 62)
  integral = diffuse_angles.sum(angle => angle.weight * angle.cosine.powi(power))
  expect integral.is_near(2.0 / F64(power + 2), 1e-12)
}

test "the waves in a range are found from tones in any order" {
  frequencies: List<Hertz> = [500, 63, 250, 125]
  field = Field(frequencies.map(frequency => Tone { frequency, weight: 1.0 }), :diffuse)
  expect field.waves_in(Range { low: 125, high: 250 }) == Span { start: 32, end: 96 }
  expect field.waves_in(Range { low: 250, high: 125 }).is_empty()
}

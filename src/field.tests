test "the diffuse angles integrate powers of the cosine exactly" {
  power = each(0, 1, 2, 30, 62)
  waves = diffuse_waves(Tone { frequency: each(63, 500, 20_000), weight: 1.0 }, :sifting(100))
  integral = waves.sum(wave => wave.weight * wave.cosine.powi(power))
  expect integral.is_near(2.0 / F64(power + 2), 1e-12)
}

test "the waves in a range are found from tones in any order" {
  frequencies: List<Hertz> = [500, 63, 250, 125]
  field =
    Field(frequencies.map(frequency => Tone { frequency, weight: 1.0 }), :diffuse, :sifting(10))
  expect field.waves_in(Range { low: 125, high: 250 }) == Span { start: 32, end: 96 }
  expect field.waves_in(Range { low: 250, high: 125 }).is_empty()
}

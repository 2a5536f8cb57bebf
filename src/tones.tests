import ./models { Model }

test "within its range, a porous material has the loss that points rely on" {
  is_fibrous = each(false, true)
  for step in 0..=200 {
    resistivity = (1000.0 * (10_000.0).pow(F64(step) / 200.0)).to_int_clamped(1000, 10_000_000)
    model: Model = if is_fibrous { :allard_champoux(resistivity) } else { :miki(resistivity) }
    frequencies: List<Hertz> = [45, 1000]
    for frequency in frequencies.filter(hz => model.range(1).has(hz)) {
      :fluid(fluid, _) = model.medium(1, frequency) else panic("it's porous")

      // A layer loses power by its compressibility less sin² θ over its density, which is the
      // least at an angle of 0.
      expect fluid.density.im < 0.0 and -fluid.compressibility.im * fluid.density.abs() >= 0.03
    }
  }
}

// Half a meter is one half wavelength at a cosine of 0.343, and two at 0.686.
test "a gap resonates in just the bands where it's a whole number of half wavelengths deep" {
  tone = Tone(1000, 1.0, :diffuse, 500)
  gap = Layer { model: :air, thickness: 500 }
  steps = tone.angle_count() - 1
  for at in 0..steps {
    has_peak = [0.343, 0.686].any(cosine => tone.cosine(at) < cosine <= tone.cosine(at + 1))
    expect tone.may_resonate(gap, tone.band_from(at, at + 1)) == has_peak
  }

  expect not tone.may_resonate(Layer { ..gap, model: :miki(5000) }, tone.band_from(0, steps))
}

test "a band's figures are those of a sum over many of its angles" {
  (low, high) = each((0.0, 1.0), (0.0, 0.02), (0.1, 0.4), (0.9995, 1.0))
  band = Arrival(low, high)
  step = (high - low) / 4000.0
  cosines = List.filled_by(4000, at => low + (F64(at) + 0.5) * step)
  share = 2.0 * step / band.weight
  expect cosines.sum(c => share * c).is_near(1.0, 1e-9)
  expect cosines.sum(c => share * c * (c / band.cosine).ln()).is_near(0.0, 1e-6)
  expect cosines.sum(c => share * c * (c / band.cosine).ln().powi(2)).is_near(band.variance, 1e-5)
  expect cosines
    .sum(c => share * c * max(c / band.cosine, band.cosine / c))
    .is_near(band.gain, 1e-6)
}

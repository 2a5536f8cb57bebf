const panel = Angles.spread(Panels { first: 5, count: 1, total: 8 })

// Returns the weighted sum of a function of the cosine, and its ripple.
fn sums(angles: Angles, f: fn(F64) -> F64) -> (F64, F64) {
  var sum = 0.0, ripple = 0.0
  for index in 0..angles.blocks() {
    (cosines, weights) = angles.block(index)
    ripples = angles.ripples(index, weights)
    for lane, cosine in cosines {
      sum += weights[lane] * f(cosine)
      ripple += F64(ripples[lane]) * f(cosine)
    }
  }

  (sum, ripple)
}

test "a panel's cuts cover the same angles" {
  power = each(0, 1, 20)
  whole = sums(panel, cosine => cosine.powi(power)).0
  wider = Angles.spread(Panels { first: 3, count: 4, total: 8 })
  expect sums(wider.cut(2), cosine => cosine.powi(power)).0.is_near(whole, 1e-14)
}

test "something smooth has no ripple to speak of" {
  expect sums(panel, cosine => (40.0 * cosine).sin()).1.abs() < F64(panel.ripple_limit())
}

// Away from a narrow resonance, the pressure looks like a pole. What's absorbed there is at most 4π
// times its weighted residue.
test "a resonance has a ripple wherever it hides among a panel's angles" {
  for step in 0..1000 {
    at = (5.0 + (F64(step) + 0.5) / 1000.0) / 8.0
    expect sums(panel, cosine => 1e-5 / (cosine - at)).1.abs() > 2.0 * at * 1e-5 / 16.0
  }
}

import ./absorption { Thousandths }

// The formula as it's written, in floats.
fn plain_decay(volume: Volume, now: Seconds, area: Int, score: Score) -> F64 {
  constant = 0.161 * models.to_float(volume)
  constant / (constant / models.to_float(now) + F64(area) * F64(score.units) / 1000.0)
}

fn area_needed(decay: Decay, volume: Volume, score: Score?) -> Area? {
  (decay.need(volume) else panic("it needs help")).area(score)
}

test "the area is the fewest square meters with which the formula meets the goal" (
  volume: Volume,
  decay: Decay,
  score: Score,
) {
  need = decay.need(volume) else {
    expect decay.now <= decay.goal
    return
  }

  area = need.area(score) else {
    expect score == 0
    return
  }

  goal = models.to_float(decay.goal)
  expect plain_decay(volume, decay.now, area, score) <= goal * (1.0 + 1e-12)
  expect plain_decay(volume, decay.now, area - 1, score) > goal * (1.0 - 1e-12)
  expect models.to_float(decay.treated(volume, area, score))
    .is_near(plain_decay(volume, decay.now, area, score), 0.005 + 1e-12)
}

// 0.161 × 62.5 × (1 / 0.7 - 1 / 2.3) is 10 exactly.
test "a goal that's met exactly takes no extra square meter" {
  decay = Decay { frequency: 160, now: 2.3, goal: 0.7 }
  expect area_needed(decay, 62.5, 0.625) == 16 and area_needed(decay, 62.5, 0.624) == 17
  expect area_needed(decay, 62.51, 0.625) == 17
}

// 16.1 / (16.1 + 161 × 0.7) is 0.125.
test "a decay that's halfway between two hundredths goes up" {
  decay = Decay { frequency: 125, now: 1, goal: 0.5 }
  expect decay.treated(100, 161, 0.7) == 0.13 and decay.treated(100, 161, 0.701) == 0.12
}

test "a stack that's out of range, or absorbs nothing, is no help" {
  decay = Decay { frequency: 125, now: 1.4, goal: 0.9 }
  score: Score? = each(none, 0.000)
  expect area_needed(decay, 60, score) is none and decay.treated(60, 10_000, score) == 1.4
}

test "the largest room takes more wall than any has" {
  decay = Decay { frequency: 1, now: 30, goal: 0.05 }
  expect area_needed(decay, 100_000, Thousandths.units(1)) == 321_463_334
}

import ./complex { Complex }

const wave_count = 40

// Carries the wall through two layers of the same transfers, and sums the absorption.
fn absorbed(transfers: [Transfer], span: Span) -> F32 {
  layer = pack_transfers(transfers)
  var behind = rigid_wall(layer.size)
  carry(layer, rigid_wall(layer.size), edit behind, span)
  absorb(layer, behind, pack_weights(List.filled(transfers.size, 1.0)), span)
}

// Two of these give an admittance of 1, which absorbs everything.
const half_match = Transfer { series: Complex(0.0), shunt: Complex(0.5) }

test "each wave in a span counts once, and no other counts at all" {
  span = Span { start: each(0..=wave_count), end: each(0, 1, 15, 16, 17, 32, 33, wave_count) }
  poison = Complex(each(F64.nan(), F64.infinity(), 0.3))
  transfers = List.filled_by(wave_count, wave => {
    if span.has(wave) { half_match } else { Transfer { series: poison, shunt: poison } }
  })

  expect absorbed(transfers, span) == F32(max(span.end - span.start, 0))
}

test "the early exit agrees with the full sum, and a wave outside the span is all missed" {
  count = 160
  span = Span { start: each(0, 5, 70), end: each(70, 150, count) }
  poison = Transfer { series: Complex(F64.nan()), shunt: Complex(F64.nan()) }
  matched = Transfer { series: Complex(0.0), shunt: Complex(1.0) }
  layer =
    pack_transfers(List.filled_by(count, wave => if span.has(wave) { matched } else { poison }))
  (wall, weights) = (rigid_wall(layer.size), pack_weights(List.filled(count, 1.0)))

  missed = F32(count) - absorb(layer, wall, weights, span)
  expect misses_more_than(missed - 0.5, layer, wall, weights, span)
  expect not misses_more_than(missed, layer, wall, weights, span)
}

test "many small weights aren't lost beside a large one" {
  count = 64_000
  layer = pack_transfers(List.filled(count, Transfer { series: Complex(0.0), shunt: Complex(1.0) }))
  weights =
    pack_weights(List.filled_by(count, wave => if wave < lanes { 1.0 / 16.0 } else { 3e-9 }))
  wall = rigid_wall(layer.size)
  expect absorb(layer, wall, weights, Span { start: 0, end: count }).is_near(1.000192, 1e-6)
  expect misses_more_than(1.0001, layer, wall, weights, Span { start: 0, end: 0 })
}

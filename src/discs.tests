import random

// Whether the outer disc holds the inner one.
fn holds(outer: Disc, inner: Disc) -> Bool {
  gap = (F64(outer.center.re) - F64(inner.center.re)).hypot(
    F64(outer.center.im) - F64(inner.center.im)
  )
  inner.radius < 0.0 or gap + F64(inner.radius) <= F64(outer.radius)
}

// The parts run from below the smallest half-precision float to above the largest.
fn draw_discs(edit rng: random.Rng) -> Discs {
  var drawn = rigid_wall
  for lane in 0..lanes {
    size = F32((10.0).pow(16.0 * rng.float() - 9.0))
    disc = Disc {
      center: Complex32 { re: size * F32(rng.float()), im: size * F32(2.0 * rng.float() - 1.0) },
      radius: if rng.below(3) == 0 { 0.0 } else { size * F32(rng.float()) },
    }

    drawn.put(lane, match rng.below(12) {
      0 | 1 | 2 => out_of_range
      3 => unknown
      else => disc
    })
  }

  drawn
}

test "packing and joining discs loses no value, and keeps a band out of range" (seed: u32) {
  var rng = random.new(u64(seed))
  sets = List.filled_by(1 + rng.below(6), _ => draw_discs(edit rng))
  joined = around(sets, 1)[0].unpack()
  for lane in 0..lanes {
    expect sets.all(set => holds(set.pack().unpack().at(lane), set.at(lane)))
    expect sets.all(set => holds(joined.at(lane), set.at(lane)))
    expect (joined.radius[lane] < 0.0) == sets.all(set => set.radius[lane] < 0.0)
  }
}

test "the quick root is never too small, and never 7% too large" {
  for step in 0..4000 {
    square = F32((0.99).powi(step))
    expect square.sqrt() <= root_or_more(square) <= 1.07 * square.sqrt()
  }
}

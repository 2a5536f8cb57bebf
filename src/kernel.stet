// The hot loops, which carry the wall's admittance through a layer for 16 waves at a time.
//
// A wave is one frequency at one arrival angle. Admittance is carried, and not a reflection
// coefficient, because that would crowd against 1 behind a heavy sheet and lose its digits in F32.
import ./models { Transfer }

pub const lanes = 16

// A long sum in F32 would drop the waves with small weights, so it moves into an F64 this often.
// Adding across lanes costs about as much as a block does, so it isn't done for each one.
const blocks_per_sum = 4

pub type Row = [F32; lanes]

// A layer's Transfer for each of 16 waves.
pub type Transfers { series_re: Row, series_im: Row, shunt_re: Row, shunt_im: Row }

pub type Admittances { re: Row, im: Row }

// The waves from `start` up to `end`.
pub data Span { start: Size, end: Size }

pub fn Span.has(self, wave: Int) -> Bool { @start <= wave < @end }

pub fn Span.is_empty(self) -> Bool { @end <= @start }

pub fn Span.overlap(self, other: Span) -> Span {
  claim every wave: Int { result.has(wave) == (@has(wave) and other.has(wave)) }

  Span { start: max(@start, other.start), end: min(@end, other.end) }
}

// Returns the block's 16 items as a row. Lanes past the last item are padding, which no Span has.
fn row<T>(items: [T], block: Int, part: fn(T) -> F64) -> Row {
  var values = [F32(0); lanes]
  for lane, item in items[block * lanes..].first_items(lanes) { values[lane] = F32(part(item)) }
  values
}

pub fn pack_weights(weights: [F64]) -> List<Row> {
  List.filled_by(weights.size.ceil_div(lanes), block => row(weights, block, weight => weight))
}

pub fn pack_transfers(transfers: [Transfer]) -> List<Transfers> {
  List.filled_by(transfers.size.ceil_div(lanes), block => Transfers {
    series_re: row(transfers, block, transfer => transfer.series.re),
    series_im: row(transfers, block, transfer => transfer.series.im),
    shunt_re: row(transfers, block, transfer => transfer.shunt.re),
    shunt_im: row(transfers, block, transfer => transfer.shunt.im),
  })
}

// No air moves at a rigid wall, so its admittance is 0.
pub fn rigid_wall(blocks: Size) -> List<Admittances> {
  List.filled(blocks, Admittances { re: [0.0; lanes], im: [0.0; lanes] })
}

// The particle velocity and the pressure in front of a layer, up to a common factor.
data Face { velocity_re: F32, velocity_im: F32, pressure_re: F32, pressure_im: F32 }

inline fn face(layer: Transfers, behind: Admittances, lane: Int) -> Face {
  require 0 <= lane < lanes

  (re, im) = (behind.re[lane], behind.im[lane])
  (series_re, series_im) = (layer.series_re[lane], layer.series_im[lane])
  Face {
    velocity_re: re + layer.shunt_re[lane],
    velocity_im: im + layer.shunt_im[lane],
    pressure_re: series_re.mul_add(re, (-series_im).mul_add(im, 1.0)),
    pressure_im: series_re.mul_add(im, series_im * re),
  }
}

inline fn squared_size(re: F32, im: F32) -> F32 { re.mul_add(re, im * im) }

// The power that flows toward the wall: the real part of velocity times conjugate pressure.
inline fn Face.power(self) -> F32 {
  @velocity_re.mul_add(@pressure_re, @velocity_im * @pressure_im)
}

// Writes the admittance in front of a layer, for at least the waves in `span`.
pub simd fn carry(
  layer: [Transfers],
  behind: [Admittances],
  edit front: [Admittances],
  span: Span,
) {
  require behind.size == layer.size, front.size == layer.size, span.end <= layer.size * lanes

  for block in span.start / lanes..span.end.ceil_div(lanes) {
    var re = [F32(0); lanes], im = [F32(0); lanes]
    for lane in 0..lanes {
      at = face(layer[block], behind[block], lane)
      scale = 1.0 / squared_size(at.pressure_re, at.pressure_im)
      re[lane] = at.power() * scale
      im[lane] = at.velocity_im.mul_add(at.pressure_re, -at.velocity_re * at.pressure_im) * scale
    }

    front[block] = Admittances { re, im }
  }
}

// The share of the arriving power that's absorbed. The arriving pressure is half of pressure plus
// velocity, which gives the 4.
inline fn Face.absorption(self) -> F32 {
  4.0 * @power() / squared_size(@pressure_re + @velocity_re, @pressure_im + @velocity_im)
}

// Returns the absorption of a block's waves, with 0 for those outside `span`. Giving those a weight
// of 0 wouldn't do, since it would let a NaN through.
inline fn absorption_row(layer: Transfers, behind: Admittances, block: Size, span: Span) -> Row {
  first = i32((span.start - block * lanes).clamp(0, lanes))
  end = i32((span.end - block * lanes).clamp(0, lanes))
  var absorbed = [F32(0); lanes]
  for lane in 0..lanes {
    absorption = face(layer, behind, lane).absorption()
    absorbed[lane] = if (first <= i32(lane)) & (i32(lane) < end) { absorption } else { 0.0 }
  }

  absorbed
}

// Returns the weighted sum of the absorption in front of a layer, over just the waves in `span`.
pub simd fn absorb(layer: [Transfers], behind: [Admittances], weights: [Row], span: Span) -> F32 {
  require behind.size == layer.size, weights.size == layer.size, span.end <= layer.size * lanes

  var sum = 0.0
  end = span.end.ceil_div(lanes)
  for first in span.start / lanes..end by blocks_per_sum {
    var sums = [F32(0); lanes]
    for block in first..min(first + blocks_per_sum, end) {
      absorbed = absorption_row(layer[block], behind[block], block, span)
      for lane in 0..lanes {
        sums[lane] = weights[block][lane].mul_add(absorbed[lane], sums[lane])
      }
    }

    sum += F64(total(sums))
  }

  F32(sum)
}

// Whether `absorb` would fall short of the sum of all the weights by more than `allowed`. No wave
// can make up for another, so this stops once the answer is yes. That's usually within the lowest
// frequencies, which are the hardest to absorb and have the fewest angles.
pub simd fn misses_more_than(
  allowed: F32,
  layer: [Transfers],
  behind: [Admittances],
  weights: [Row],
  span: Span,
) -> Bool {
  require behind.size == layer.size, weights.size == layer.size

  var missed = 0.0
  for first in 0..layer.size by blocks_per_sum {
    var sums = [F32(0); lanes]
    for block in first..min(first + blocks_per_sum, layer.size) {
      absorbed = absorption_row(layer[block], behind[block], block, span)
      for lane in 0..lanes {
        sums[lane] = weights[block][lane].mul_add(1.0 - absorbed[lane], sums[lane])
      }
    }

    missed += F64(total(sums))
    if missed > allowed { return true }
  }

  false
}

inline fn total(sums: Row) -> F32 {
  var eight = [F32(0); 8], four = [F32(0); 4]
  for lane in 0..8 { eight[lane] = sums[lane] + sums[lane + 8] }
  for lane in 0..4 { four[lane] = eight[lane] + eight[lane + 4] }
  (four[0] + four[2]) + (four[1] + four[3])
}

// Arithmetic on discs in the complex plane, which gives a floor under what a set of stacks
// reflects.
//
// A disc holds every value that a quantity takes over a band of angles, and over a set of stacks. A
// layer maps discs to discs, so little is lost in carrying one through it. Each lane is one band.
// Admittances are relative to that of air, and are all passive: their real parts aren't negative.
//
// A radius can overflow to infinity or NaN, which means that nothing is known. So each comparison
// is written to take its safe side when it's false.
import ./complex { Complex }
import ./transfers { Row, lanes }

data Complex32 { re: F32, im: F32 }

// Returns a * b + c.
inline fn times_plus(a: Complex32, b: Complex32, c: Complex32) -> Complex32 {
  Complex32 {
    re: a.re.mul_add(b.re, (-a.im).mul_add(b.im, c.re)),
    im: a.re.mul_add(b.im, a.im.mul_add(b.re, c.im)),
  }
}

inline fn times(a: Complex32, b: Complex32) -> Complex32 {
  Complex32 { re: a.re.mul_add(b.re, -a.im * b.im), im: a.re.mul_add(b.im, a.im * b.re) }
}

inline fn Complex32.scaled(self, factor: F32) -> Complex32 {
  Complex32 { re: @re * factor, im: @im * factor }
}

inline fn Complex32.squared_size(self) -> F32 { @re.mul_add(@re, @im * @im) }

// These return b if a is NaN.
inline fn lesser(a: F32, b: F32) -> F32 {
  if a < b { a } else { b }
}

inline fn greater(a: F32, b: F32) -> F32 {
  if a > b { a } else { b }
}

// Halving a float's bits halves its exponent, which gives a root that's up to 7% too large.
inline fn root_or_more(square: F32) -> F32 { F32.from_bits((square.bits() >> 1) + 0x1fc0_0001) }

data Disc { center: Complex32, radius: F32 }

const origin = Complex32 { re: 0.0, im: 0.0 }

// A band that's outside a model's range has no values at all. Nothing is absorbed there.
const out_of_range = Disc { center: origin, radius: -1.0 }

// Air's own loss keeps every admittance far smaller than this.
const unknown = Disc { center: origin, radius: 1e15 }

// Each step widens a radius by this factor, which is more than rounding can take from it.
const widening: F32 = 1.0001

pub data Discs { re: Row, im: Row, radius: Row }

const zeros: Row = [0.0; lanes]

// No air moves at a rigid wall, so its admittance is 0.
pub const rigid_wall = Discs { re: zeros, im: zeros, radius: zeros }

inline fn Discs.at(self, lane: Int) -> Disc {
  require 0 <= lane < lanes

  Disc { center: Complex32 { re: @re[lane], im: @im[lane] }, radius: @radius[lane] }
}

inline fn Discs.put(edit self, lane: Int, disc: Disc) {
  require 0 <= lane < lanes

  (@re[lane], @im[lane], @radius[lane]) = (disc.center.re, disc.center.im, disc.radius)
}

// Discs in half-precision floats, for the many that are kept. They're widened to make up for
// rounding.
pub type Packed { re: [u16; lanes], im: [u16; lanes], radius: [u16; lanes] }

pub const bare_wall = Packed { re: [0; lanes], im: [0; lanes], radius: [0; lanes] }

const largest_half: F32 = 60_000.0

pub inline fn Discs.pack(self) -> Packed {
  var re = [u16(0); lanes], im = [u16(0); lanes], radii = [u16(0); lanes]
  for lane in 0..lanes {
    re[lane] = greater(lesser(@re[lane], largest_half), -largest_half).half_bits()
    im[lane] = greater(lesser(@im[lane], largest_half), -largest_half).half_bits()
  }

  for lane in 0..lanes {
    moved = (@re[lane] - F32.from_half_bits(re[lane])).abs()
      + (@im[lane] - F32.from_half_bits(im[lane])).abs()
    radius = (@radius[lane] + moved).mul_add(1.001, 6e-8)
    radii[lane] = (if @radius[lane] < 0.0 { out_of_range.radius } else { radius }).half_bits()
  }

  Packed { re, im, radius: radii }
}

// A radius that was too large to pack comes back as infinity.
pub inline fn Packed.unpack(self) -> Discs {
  var re = zeros, im = zeros, radius = zeros
  for lane in 0..lanes {
    re[lane] = F32.from_half_bits(@re[lane])
    im[lane] = F32.from_half_bits(@im[lane])
    radius[lane] = F32.from_half_bits(@radius[lane])
  }

  Discs { re, im, radius }
}

pub data Circle { center: Complex, radius: F64 }

// Each is the top half of an F32's bits. That has the full range, and is at most 1% high.
type UpperBounds = [u16; lanes]

inline fn bound_bits(value: F64) -> u16 { u16((F32(value).bits() + 0xffff) >> 16) }

inline fn bound(bits: u16) -> F32 { F32.from_bits(u32(bits) << 16) }

// A layer turns the admittance y on either side into own - mutual / (own + y) on the other. For a
// thin layer those two terms nearly cancel, so what's kept of mutual is `rest`: own² - mutual.
pub type Sections {
  own_re: Row,
  own_im: Row,
  rest_re: Row,
  rest_im: Row,
  own_radius: UpperBounds,
  mutual_radius: UpperBounds,
  largest_mutual: UpperBounds,
}

const infinite = bound_bits(F64.infinity())

// A layer is like this wherever it's outside its range.
pub const no_sections = Sections {
  own_re: zeros,
  own_im: zeros,
  rest_re: zeros,
  rest_im: zeros,
  own_radius: [infinite; lanes],
  mutual_radius: [0; lanes],
  largest_mutual: [0; lanes],
}

pub inline fn Sections.put(edit self, lane: Int, own: Circle, mutual: Circle) {
  require 0 <= lane < lanes

  rest = own.center * own.center - mutual.center
  (@own_re[lane], @own_im[lane]) = (F32(own.center.re), F32(own.center.im))
  (@rest_re[lane], @rest_im[lane]) = (F32(rest.re), F32(rest.im))
  @own_radius[lane] = bound_bits(own.radius)
  @mutual_radius[lane] = bound_bits(mutual.radius)
  @largest_mutual[lane] = bound_bits(mutual.center.squared_size().sqrt() + mutual.radius)
}

// One lane of some Sections.
data Section { own: Disc, rest: Complex32, mutual_radius: F32, largest_mutual: F32 }

inline fn Sections.at(self, lane: Int) -> Section {
  require 0 <= lane < lanes

  Section {
    own: Disc {
      center: Complex32 { re: @own_re[lane], im: @own_im[lane] },
      radius: bound(@own_radius[lane]),
    },
    rest: Complex32 { re: @rest_re[lane], im: @rest_im[lane] },
    mutual_radius: bound(@mutual_radius[lane]),
    largest_mutual: bound(@largest_mutual[lane]),
  }
}

inline fn Section.is_out_of_range(self) -> Bool { @own.radius == F32.infinity() }

// Returns mutual, and the largest that it can be. For a thick layer it's next to nothing, and the
// center is mostly what rounding left over. The radius has to cover that, since a resonance further
// back can magnify it.
inline fn Section.mutual(self) -> (Disc, F32) {
  rounding = 1e-6 * @own.center.squared_size()
  center = times_plus(@own.center, @own.center, @rest.scaled(-1.0))
  (Disc { center, radius: @mutual_radius + rounding }, @largest_mutual + rounding)
}

// `inverse` is 1 / (own + y), and `beyond` is the admittance on the layer's other side.
data Crossing { inverse: Disc, inverse_size: F32, beyond: Disc }

inline fn Section.cross(self, y: Disc) -> Crossing {
  own = @own
  conjugate = Complex32 { re: own.center.re + y.center.re, im: -(own.center.im + y.center.im) }
  reach = (own.radius + y.radius) * widening
  clearance = (-reach).mul_add(reach, conjugate.squared_size())

  // Since y is passive, the inverse is also in the disc that has 1 / loss as its center and radius.
  // The smaller disc is used. `top` and `remainder` are the inverse, and 1 - own * inverse,
  // unscaled.
  loss = greater(2.0 * (own.center.re - own.radius), 0.0)
  is_tight = reach * loss < clearance
  scale = 1.0 / (if is_tight { clearance } else { loss })
  top = Complex32 {
    re: if is_tight { conjugate.re } else { 1.0 },
    im: if is_tight { conjugate.im } else { 0.0 },
  }

  tight_remainder = times_plus(y.center, conjugate, Complex32 { re: -reach * reach, im: 0.0 })
  remainder = Complex32 {
    re: if is_tight { tight_remainder.re } else { loss - own.center.re },
    im: if is_tight { tight_remainder.im } else { -own.center.im },
  }

  inverse = Disc {
    center: top.scaled(scale),
    radius: (if is_tight { reach } else { widening }) * scale,
  }

  inverse_size = top.squared_size().sqrt() * scale
  center = times_plus(own.center, remainder, times(@rest, top)).scaled(scale)
  radius = @largest_mutual.mul_add(inverse.radius, @mutual_radius.mul_add(inverse_size, own.radius))
  is_known = radius < unknown.radius
  beyond = Disc {
    center: Complex32 {
      re: if is_known { center.re } else { 0.0 },
      im: if is_known { center.im } else { 0.0 },
    },
    radius: lesser(radius, unknown.radius),
  }

  Crossing { inverse, inverse_size, beyond }
}

// Returns the admittance in front of the layers.
pub inline fn Sections.cover(self, behind: Discs) -> Discs {
  var front = rigid_wall
  for lane in 0..lanes {
    beyond = @at(lane).cross(behind.at(lane)).beyond
    is_out = @at(lane).is_out_of_range() | (behind.radius[lane] < 0.0)
    front.re[lane] = if is_out { out_of_range.center.re } else { beyond.center.re }
    front.im[lane] = if is_out { out_of_range.center.im } else { beyond.center.im }
    front.radius[lane] = if is_out { out_of_range.radius } else { beyond.radius }
  }

  front
}

// The room and some layers behind it. With an admittance y behind those, the reflection coefficient
// is offset + gain / (admittance + y). Whatever y is, at least `floor` of the power is missed.
pub type Fronts { offset: Discs, gain: Discs, largest_gain: Row, admittance: Discs, floor: Row }

// The room alone, for sound that arrives at these angles.
pub fn Fronts.new(cosines: Row) -> Fronts {
  var gain = zeros
  for lane in 0..lanes { gain[lane] = 2.0 * cosines[lane] }
  Fronts {
    offset: Discs { ..rigid_wall, re: [-1.0; lanes] },
    gain: Discs { ..rigid_wall, re: gain },
    largest_gain: gain,
    admittance: Discs { ..rigid_wall, re: cosines },
    floor: zeros,
  }
}

// Returns at most the least share of the power that a reflection coefficient in the disc sends
// back. A center outside the unit circle is pulled in to it, which loses no passive value.
// bands.stet counts on that, since it makes the disc convex in the hyperbolic plane.
inline fn Disc.least_reflected(self) -> F32 {
  square = lesser(@center.squared_size(), 1.0)
  size = root_or_more(square)
  radius = lesser(@radius, size)
  radius.mul_add(size.mul_add(-2.0, radius), square)
}

// Returns the fronts with the layers put behind them.
pub inline fn Fronts.deepen(self, layers: Sections) -> Fronts {
  var offsets = rigid_wall, gains = rigid_wall, admittances = rigid_wall
  var largest_gains = zeros, floors = zeros
  for lane in 0..lanes {
    (layer, gain) = (layers.at(lane), @gain.at(lane))
    Crossing { inverse, inverse_size, beyond } = layer.cross(@admittance.at(lane))
    (mutual, largest_mutual) = layer.mutual()
    largest_inverse = inverse_size + inverse.radius

    // The offset grows by gain * inverse, and the new gain is that times mutual * inverse.
    near = times(gain.center, inverse.center)
    near_radius = @largest_gain[lane].mul_add(inverse.radius, gain.radius * inverse_size)
    largest_near = @largest_gain[lane] * largest_inverse
    far_radius = largest_mutual.mul_add(inverse.radius, mutual.radius * inverse_size)
    largest_far = largest_mutual * largest_inverse

    offset = Disc {
      center: Complex32 { re: @offset.re[lane] + near.re, im: @offset.im[lane] + near.im },
      radius: @offset.radius[lane] + near_radius,
    }

    new_gain = Disc {
      center: times(near, times(mutual.center, inverse.center)),
      radius: near_radius.mul_add(largest_far, far_radius * largest_near),
    }

    largest_gain = largest_near * largest_far
    half = 0.5 / greater(beyond.center.re - beyond.radius, 0.0)
    any_back = Disc {
      center: Complex32 {
        re: new_gain.center.re.mul_add(half, offset.center.re),
        im: new_gain.center.im.mul_add(half, offset.center.im),
      },
      radius: largest_gain.mul_add(widening, new_gain.radius).mul_add(half, offset.radius),
    }

    offsets.put(lane, offset)
    gains.put(lane, new_gain)
    admittances.put(lane, beyond)
    largest_gains[lane] = largest_gain
    floor = greater(any_back.least_reflected(), @floor[lane])
    floors[lane] = if layer.is_out_of_range() { 1.0 } else { floor }
  }

  Fronts {
    offset: offsets,
    gain: gains,
    largest_gain: largest_gains,
    admittance: admittances,
    floor: floors,
  }
}

// Adds to each sum its weight times the least share of the power that's missed with those backs.
pub inline fn Fronts.add_least_missed(self, backs: Discs, weights: Row, edit sums: Row) {
  for lane in 0..lanes {
    (own, back, gain) = (@admittance.at(lane), backs.at(lane), @gain.at(lane))
    conjugate = Complex32 {
      re: own.center.re + back.center.re,
      im: -(own.center.im + back.center.im),
    }

    reach = (own.radius + back.radius) * widening
    scale = 1.0 / greater((-reach).mul_add(reach, conjugate.squared_size()), 0.0)
    turned = times(gain.center, conjugate)
    spread =
      @largest_gain[lane].mul_add(reach, gain.radius * (conjugate.re.abs() + conjugate.im.abs()))
    reflection = Disc {
      center: Complex32 {
        re: turned.re.mul_add(scale, @offset.re[lane]),
        im: turned.im.mul_add(scale, @offset.im[lane]),
      },
      radius: spread.mul_add(scale, @offset.radius[lane]),
    }

    missed = if back.radius < 0.0 {
      1.0
    } else {
      greater(reflection.least_reflected(), @floor[lane])
    }

    sums[lane] = weights[lane].mul_add(missed, sums[lane])
  }
}

pub simd fn pack_all(all: [Discs]) -> List<Packed> { all.map(each => each.pack()) }

pub simd fn unpack_all(all: [Packed], edit into: [Discs]) {
  require into.size == all.size

  for block in 0..all.size { into[block] = all[block].unpack() }
}

// `sets` has several sets of discs, each of this many blocks. Returns one set that holds them all.
pub simd fn around(sets: [Discs], blocks: Size) -> List<Packed> {
  require blocks > 0, sets.size % blocks == 0

  var all = List.filled(blocks, bare_wall)
  for block in 0..blocks {
    far = unknown.radius
    var left = [far; lanes], right = [-far; lanes], bottom = [far; lanes], top = [-far; lanes]
    for index in block..sets.size by blocks {
      for lane in 0..lanes {
        Disc { center, radius } = sets[index].at(lane)
        reach = if radius < 0.0 { -far } else { lesser(radius, far) }
        left[lane] = lesser(center.re - reach, left[lane])
        right[lane] = greater(center.re + reach, right[lane])
        bottom[lane] = lesser(center.im - reach, bottom[lane])
        top[lane] = greater(center.im + reach, top[lane])
      }
    }

    var re = zeros, im = zeros, radii = [out_of_range.radius; lanes]
    for lane in 0..lanes {
      (re[lane], im[lane]) = ((left[lane] + right[lane]) * 0.5, (bottom[lane] + top[lane]) * 0.5)
    }

    for index in block..sets.size by blocks {
      for lane in 0..lanes {
        Disc { center, radius } = sets[index].at(lane)
        offset = Complex32 { re: center.re - re[lane], im: center.im - im[lane] }
        reach = (offset.squared_size().sqrt() + radius) * widening
        radii[lane] = greater(if radius < 0.0 { radius } else { reach }, radii[lane])
      }
    }

    all[block] = Discs { re, im, radius: radii }.pack()
  }

  all
}

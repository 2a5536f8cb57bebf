// The sound that arrives at the wall: every frequency at every angle, laid out for the kernel.
import math { pi }
import ./kernel { Row, Span, Transfers }
import ./models { Hertz, Millimeters, Model, Range, Transfer }

// An angle from the wall's normal. Nothing arrives at 90°.
pub type Degrees = Int where 0 <= it <= 89

pub type Incidence = diffuse | at(Degrees)

pub data Tone { frequency: Hertz, weight: F64 }

data Angle { cosine: F64, weight: F64 }

const diffuse_angles: List<Angle> = paris_angles(32)

// Paris's formula for a diffuse field integrates 2 cos θ over cos θ from 0 to 1. This returns its
// Gauss-Legendre points.
fn paris_angles(count: Size) -> List<Angle> {
  List.filled_by(count, index => {
    var root = (pi * (F64(index) + 0.75) / (F64(count) + 0.5)).cos()
    for _ in 0..6 {
      (value, slope) = legendre(count, root)
      root -= value / slope
    }

    (_, slope) = legendre(count, root)
    cosine = (1.0 + root) / 2.0
    Angle { cosine, weight: 2.0 * cosine / ((1.0 - root * root) * slope * slope) }
  })
}

// Returns a Legendre polynomial's value and slope at x.
fn legendre(degree: Size, x: F64) -> (F64, F64) {
  var lower = 1.0, value = x
  for n in 2..=degree {
    (lower, value) = (value, (F64(2 * n - 1) * x * value - F64(n - 1) * lower) / F64(n))
  }

  (value, F64(degree) * (x * value - lower) / (x * x - 1.0))
}

// The waves go by rising frequency, and then by angle, so those in a model's range are one Span.
pub type Field {
  pub readonly tones: List<Tone>,
  angles: List<Angle>,
  pub readonly weights: List<Row>,
}
  claim every i in 0..@tones.size, k in i..@tones.size {
    @tones[i].frequency <= @tones[k].frequency
  }

pub fn Field.new(tones: [Tone], incidence: Incidence) -> Field {
  rising = tones.sorted_by(tone => tone.frequency.units)
  angles: List<Angle> = match incidence {
    :diffuse => diffuse_angles
    :at(degrees) => [Angle { cosine: F64(degrees).to_radians().cos(), weight: 1.0 }]
  }

  weights = rising.flat_map(tone => angles.map(angle => tone.weight * angle.weight))
  Field { tones: rising, angles, weights: kernel.pack_weights(weights) }
}

// Returns the waves of the tones from `start` up to `end`.
pub fn Field.waves(self, start: Size, end: Size) -> Span {
  Span { start: start * @angles.size, end: end * @angles.size }
}

pub fn Field.all_waves(self) -> Span { @waves(0, @tones.size) }

pub fn Field.waves_in(self, range: Range) -> Span {
  claim every index, tone in @tones, angle in 0..@angles.size {
    result.has(index * @angles.size + angle) == range.has(tone.frequency)
  }

  @waves(
    @tones.partition_point(tone => tone.frequency < range.low),
    @tones.partition_point(tone => tone.frequency <= range.high),
  )
}

// Works out what a layer does to each wave. All the roots and tangents are here, outside the
// search.
pub fn Field.transfers(self, model: Model, thickness: Millimeters) -> List<Transfers> {
  var transfers = List<Transfer>()
  for tone in @tones {
    medium = model.medium(thickness, tone.frequency)
    for angle in @angles { transfers.push(medium.transfer(angle.cosine)) }
  }

  kernel.pack_transfers(transfers)
}

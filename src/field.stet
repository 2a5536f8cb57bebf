// The sound that arrives at the wall: every frequency at every angle, laid out for the kernel.
import math { pi }
import ./kernel { Row, Span, Transfers }
import ./models { Hertz, Millimeters, Model, Range, Transfer }

// An angle from the wall's normal. Nothing arrives at 90°.
pub type Degrees = Int where 0 <= it <= 89

pub type Incidence = diffuse | at(Degrees)

// How closely a diffuse field's angles are spaced. All that's printed is `fine`, and the search
// sifts stacks of up to a given depth with fewer angles.
pub type Detail = fine | sifting(depth: Millimeters)

pub data Tone { frequency: Hertz, weight: F64 }

// `cosine` is that of the angle from the wall's normal.
data Wave { frequency: Hertz, cosine: F64, weight: F64 }

data Node { at: F64, weight: F64 }

const gauss_nodes: List<Node> = gauss_legendre(32)

// With this many panels the angles are so close that a resonance between two adds next to nothing.
const max_panels = 64

// Returns the nodes for an integral from 0 to 1.
fn gauss_legendre(count: Size) -> List<Node> {
  List.filled_by(count, index => {
    var root = (pi * (F64(index) + 0.75) / (F64(count) + 0.5)).cos()
    for _ in 0..6 {
      (value, slope) = legendre(count, root)
      root -= value / slope
    }

    (_, slope) = legendre(count, root)
    Node { at: (1.0 + root) / 2.0, weight: 1.0 / ((1.0 - root * root) * slope * slope) }
  })
}

// Returns a Legendre polynomial's value and slope at x.
fn legendre(degree: Size, x: F64) -> (F64, F64) {
  var lower = 1.0, value = x
  for n in 2..=degree {
    (lower, value) = (value, (F64(2 * n - 1) * x * value - F64(n - 1) * lower) / F64(n))
  }

  (value, F64(degree) * (x * value - lower) / (x * x - 1.0))
}

// A cavity resonates at narrower angles as it gets deeper, and one panel would miss those by up to
// 0.04. So even sifting takes 32 for each wavelength of depth.
fn Detail.panels(self, frequency: Hertz) -> Int {
  match self {
    :fine => max_panels
    :sifting(depth) =>
      (32.0 * models.in_wavelengths(depth, frequency)).ceil().to_int_clamped(1, max_panels)
  }
}

// Paris's formula for a diffuse field integrates 2 cos θ over cos θ from 0 to 1. The integral is
// cut into equal panels, each with one set of nodes.
fn diffuse_waves(tone: Tone, detail: Detail) -> List<Wave> {
  panels = detail.panels(tone.frequency)
  var waves = List<Wave>()
  for panel in 0..panels {
    for node in gauss_nodes {
      cosine = (F64(panel) + node.at) / F64(panels)
      weight = tone.weight * 2.0 * cosine * node.weight / F64(panels)
      waves.push(Wave { frequency: tone.frequency, cosine, weight })
    }
  }

  waves
}

fn Tone.waves(self, incidence: Incidence, detail: Detail) -> List<Wave> {
  match incidence {
    :diffuse => diffuse_waves(self, detail)
    :at(degrees) => [
      Wave { frequency: @frequency, cosine: F64(degrees).to_radians().cos(), weight: @weight },
    ]
  }
}

// The waves go by rising frequency, so those in a model's range are one Span.
pub type Field { waves: List<Wave>, pub readonly weights: List<Row> }
  claim every i in 0..@waves.size, k in i..@waves.size {
    @waves[i].frequency <= @waves[k].frequency
  }

pub fn Field.new(tones: [Tone], incidence: Incidence, detail: Detail) -> Field {
  waves =
    tones.flat_map(tone => tone.waves(incidence, detail)).sorted_by(wave => wave.frequency.units)
  weights = kernel.pack_weights(waves.map(wave => wave.weight))
  Field { waves, weights }
}

pub fn Field.all_waves(self) -> Span { Span { start: 0, end: @waves.size } }

pub fn Field.waves_in(self, range: Range) -> Span {
  claim every index, wave in @waves { result.has(index) == range.has(wave.frequency) }
  claim result.end <= @waves.size

  Span {
    start: @waves.partition_point(wave => wave.frequency < range.low),
    end: @waves.partition_point(wave => wave.frequency <= range.high),
  }
}

// Works out what a layer does to each wave. All the roots and tangents are here, outside the
// search.
pub fn Field.transfers(self, model: Model, thickness: Millimeters) -> List<Transfers> {
  var transfers = List<Transfer>()
  for tone in @waves.chunks_by(wave => wave.frequency) {
    medium = model.medium(thickness, tone[0].frequency)
    for wave in tone { transfers.push(medium.transfer(wave.cosine)) }
  }

  kernel.pack_transfers(transfers)
}

// The sound that arrives at the wall: every frequency at every angle, laid out for the kernel.
import ./angles { Angles, gauss_nodes }
import ./kernel { Row, Span, Transfers }
import ./models { Hertz, Millimeters, Model, Range, Transfer }

// An angle from the wall's normal. Nothing arrives at 90°.
pub type Degrees = Int where 0 <= it <= 89

pub type Incidence = diffuse | at(Degrees)

// How closely a diffuse field's angles are spaced. All that's printed is `fine`, and the search
// sifts stacks of up to a given depth with fewer angles.
pub type Detail = fine | sifting(depth: Millimeters)

pub data Tone { frequency: Hertz, weight: F64 }

// `cosine` is that of the angle from the wall's normal.
data Wave { frequency: Hertz, cosine: F64, weight: F64 }

// With this many panels the angles are so close that a resonance between two adds next to nothing.
const max_panels = 64

// A cavity resonates at narrower angles as it gets deeper, and one panel would miss those by up to
// 0.04. So even sifting takes 32 for each wavelength of depth.
fn Detail.panels(self, frequency: Hertz) -> Int {
  match self {
    :fine => max_panels
    :sifting(depth) =>
      (32.0 * models.in_wavelengths(depth, frequency)).ceil().to_int_clamped(1, max_panels)
  }
}

pub fn Incidence.angles(self, frequency: Hertz, detail: Detail) -> Angles {
  match self {
    :diffuse => :spread(detail.panels(frequency))
    :at(degrees) => :single(F64(degrees).to_radians().cos())
  }
}

fn diffuse_waves(tone: Tone, detail: Detail) -> List<Wave> {
  panels = detail.panels(tone.frequency)
  var waves = List<Wave>()
  for panel in 0..panels {
    for node in gauss_nodes {
      cosine = (F64(panel) + node.at) / F64(panels)
      weight = tone.weight * 2.0 * cosine * node.weight / F64(panels)
      waves.push(Wave { frequency: tone.frequency, cosine, weight })
    }
  }

  waves
}

fn Tone.waves(self, incidence: Incidence, detail: Detail) -> List<Wave> {
  match incidence {
    :diffuse => diffuse_waves(self, detail)
    :at(degrees) => [
      Wave { frequency: @frequency, cosine: F64(degrees).to_radians().cos(), weight: @weight },
    ]
  }
}

// The waves go by rising frequency, so those in a model's range are one Span.
pub type Field { waves: List<Wave>, pub readonly weights: List<Row> }
  claim every i in 0..@waves.size, k in i..@waves.size {
    @waves[i].frequency <= @waves[k].frequency
  }

pub fn Field.new(tones: [Tone], incidence: Incidence, detail: Detail) -> Field {
  waves =
    tones.flat_map(tone => tone.waves(incidence, detail)).sorted_by(wave => wave.frequency.units)
  weights = kernel.pack_weights(waves.map(wave => wave.weight))
  Field { waves, weights }
}

pub fn Field.all_waves(self) -> Span { Span { start: 0, end: @waves.size } }

pub fn Field.waves_in(self, range: Range) -> Span {
  claim every index, wave in @waves { result.has(index) == range.has(wave.frequency) }
  claim result.end <= @waves.size

  Span {
    start: @waves.partition_point(wave => wave.frequency < range.low),
    end: @waves.partition_point(wave => wave.frequency <= range.high),
  }
}

// Works out what a layer does to each wave. All the roots and tangents are here, outside the
// search.
pub fn Field.transfers(self, model: Model, thickness: Millimeters) -> List<Transfers> {
  var transfers = List<Transfer>()
  for tone in @waves.chunks_by(wave => wave.frequency) {
    medium = model.medium(thickness, tone[0].frequency)
    for wave in tone { transfers.push(medium.transfer(wave.cosine)) }
  }

  kernel.pack_transfers(transfers)
}

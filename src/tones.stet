// The angles at which layers are sampled for a ceiling, and the bands that they're cut into.
// bands.stet says why a ceiling from those is safe.
import math { tau }
import ./absorption { Layer, Target }
import ./angles { Angles, Panels }
import ./field { Incidence }
import ./models { Hertz, Millimeters }
import ./transfers { WideRow, lanes }

// A target, with its `share` of the weight, the `phase` across the whole depth, and the cosines of
// the angles at which layers are sampled.
pub type Tone {
  pub readonly frequency: Hertz,
  pub readonly share: F64,
  pub readonly phase: F64,
  pub readonly cosines: List<WideRow>,
  sampling: Sampling,
}

type Sampling =
  // All the sound arrives at one angle.
  | single
  // The cosines go from 0 to 1 in equal steps, and a band has every angle from one to a later one.
  | steps
  // Each angle stands alone for a part of a diffuse field, by Gauss's rule.
  | points(weights: List<WideRow>)

// Returns the tones from low to high.
pub fn all(targets: [Target], incidence: Incidence, depth: Millimeters) -> List<Tone> {
  total = F64(targets.sum(target => target.weight))
  targets
    .sorted_by(target => target.frequency.units)
    .map(target => Tone(target.frequency, F64(target.weight) / total, incidence, depth))
}

// The phase across a layer changes by at most 0.05 in a step, until there are this many blocks. A
// layer that's deeper than that is opaque, or else it's air, which `may_resonate` deals with.
const max_sample_blocks = 128

pub fn Tone.new(frequency: Hertz, share: F64, incidence: Incidence, depth: Millimeters) -> Tone {
  phase = tau * models.in_wavelengths(depth, frequency)
  if incidence.angles(frequency, :fine) is :single(cosine) {
    return Tone { frequency, share, phase, cosines: [[cosine; lanes]], sampling: :single }
  }

  blocks = (4.0 + phase / (0.05 * F64(lanes))).to_int_clamped(1, max_sample_blocks)
  Tone { frequency, share, phase, cosines: equal_steps(blocks), sampling: :steps }
}

fn equal_steps(blocks: Size) -> List<WideRow> {
  steps = blocks * lanes - 1
  List.filled_by(blocks, block => {
    var row = [0.0; lanes]
    for lane in 0..lanes { row[lane] = F64(block * lanes + lane) / F64(steps) }
    row
  })
}

// The ways to look closer at a tone of a diffuse field.
pub type Lens = bands(blocks: Size) | points

const point_angles: Angles = :spread(Panels { first: 0, count: 4, total: 4 })

pub fn Lens.blocks(self) -> Size {
  if self is :bands(blocks) { blocks } else { point_angles.blocks() }
}

// Returns the tone with the angles that a lens needs. With three for each, bands come out nearly
// even.
pub fn Tone.through(self, lens: Lens) -> Tone {
  match lens {
    :bands(blocks) => Tone {
      ..self,
      cosines: equal_steps(max(@cosines.size, 3 * blocks)),
      sampling: :steps,
    }
    :points => {
      rows = List.filled_by(point_angles.blocks(), block => point_angles.block(block))
      Tone { ..self, cosines: rows.map(row => row.0), sampling: :points(rows.map(row => row.1)) }
    }
  }
}

pub fn Tone.angle_count(self) -> Size { @cosines.size * lanes }

fn Tone.cosine(self, angle: Size) -> F64 { @cosines[angle / lanes][angle % lanes] }

// A tone's angles from `start` to `end`, both included, and the sound that arrives from them.
pub data Band { start: Size, end: Size, arrival: Arrival }

// Returns about `count` bands. Angles that stand alone can't be joined, so each of those is a band,
// whatever the count.
pub fn Tone.cut(self, count: Size) -> List<Band> {
  match @sampling {
    :single => [@band_at(0, 1.0)]
    :steps => @cut_steps(count)
    :points(weights) => List.filled_by(@angle_count(), angle => {
      @band_at(angle, weights[angle / lanes][angle % lanes])
    })
  }
}

fn Tone.band_at(self, angle: Size, weight: F64) -> Band {
  arrival = Arrival { weight, cosine: @cosine(angle), variance: 0.0, gain: 1.0 }
  Band { start: angle, end: angle, arrival }
}

fn Tone.band_from(self, start: Size, end: Size) -> Band {
  Band { start, end, arrival: Arrival(@cosine(start), @cosine(end)) }
}

// The bands are a little wider toward grazing, which has less weight.
fn Tone.cut_steps(self, count: Size) -> List<Band> {
  var bands = List<Band>(), start = 0
  steps = @angle_count() - 1
  for band in 1..=count {
    end = ((F64(band) / F64(count)).pow(0.9) * F64(steps)).ceil().to_int_clamped(0, steps)
    if end == start { continue }
    bands.push(@band_from(start, end))
    start = end
  }

  bands
}

// A band's share of the power, the geometric mean of its cosines, the variance of their logs, and
// the mean factor that each is off by.
pub data Arrival { weight: F64, cosine: F64, variance: F64, gain: F64 }

// These are integrals from one cosine to the other, with the weight 2 cos θ.
fn Arrival.new(low: F64, high: F64) -> Arrival {
  // The logs are of the cosine over `high`. `drop` is the one at `low`, where that has any weight.
  weight = (high - low) * (high + low)
  drop = if low > 0.0 { (low / high).ln() } else { 0.0 }
  mean = -0.5 - low * low * drop / weight
  mean_square = -mean - low * low * drop * drop / weight
  cosine = high * mean.exp()
  gain = 2.0 * cosine * (cosine - low) + 2.0 * (high.powi(3) - cosine.powi(3)) / (3.0 * cosine)
  Arrival { weight, cosine, variance: mean_square - mean * mean, gain: gain / weight }
}

// Whether a gap may be a whole number of half wavelengths deep at an angle that a band stands for.
// Its admittances peak there so sharply that samples can't follow them.
pub inline fn Tone.may_resonate(self, layer: Layer, band: Band) -> Bool {
  if layer.model is not :air { return false }
  halves = 2.0 * models.in_wavelengths(layer.thickness, @frequency)
  match @sampling {
    :single => false
    :steps => (halves * @cosine(band.start)).floor() != (halves * @cosine(band.end)).floor()
    :points(_) => true  // They can't tell what's between them.
  }
}

// For rounding, in a ceiling and in the score itself. The worst that's been seen in a score is
// 0.00003.
pub const band_margin = 0.0002

// The same for points, where there's no narrow resonance. The worst that's been seen is 0.0000003.
pub const point_margin = 0.00001

// Returns what a ceiling allows for rounding, if it's a sum over this many blocks.
pub fn Tone.margin(self, blocks: Size) -> F64 {
  match @sampling {
    // Each block that's added to a sum can round it up once more.
    :single | :steps => band_margin + F64(blocks) * F64(F32.epsilon()) / 2.0
    :points(_) => point_margin
  }
}

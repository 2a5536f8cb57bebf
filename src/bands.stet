// Puts a ceiling on a stack's score, from a few bands of angles in place of every angle.
//
// Two things change across a band. One is what each layer does, which discs.stet encloses. The
// other is the arriving wave's own admittance, cos θ, which is replaced by its geometric mean.
// That's safe because absorption is sech²(d / 2), where d is the hyperbolic distance from cos θ to
// the stack's admittance. The distance to a convex set is convex in ln cos θ, with a slope of at
// most 1, and sech²(d / 2) has a second derivative of at most 1/6. So a band's mean absorption is
// above the most that's absorbed at its geometric mean by no more than a twelfth of the variance of
// ln cos θ. Nor is it above by a larger factor than the mean of exp |ln cos θ - its mean|, which
// helps near 0.
//
// Even thousands of bands leave a ceiling a few ten-thousandths too high. So there's a second kind,
// which takes single angles, and adds them up by Gauss's rule as a score does. That's only safe if
// no resonance can hide between them, and none can without an air gap. Within its range a porous
// material has enough loss to stay passive if cos² θ is moved by 0.03 in any complex direction, and
// a sheet is the same at every angle. So their admittance is analytic in a strip around the real
// angles, and the rule converges quickly. Behind them, a gap is taken to be anything passive.
import math { tau }
import ./absorption { Layer, Target }
import ./angles { Angles, Panels }
import ./complex { Complex }
import ./discs { Circle, Discs, Fronts, Packed, Sections }
import ./field { Incidence }
import ./models { Hertz, Millimeters }
import ./transfers { Line, Row, WideRow, lanes }

// A target, with the angles at which layers are sampled. In a diffuse field their cosines go from 0
// to 1 in equal `steps`, and a band has every angle from one of them to a later one. A single angle
// has no steps. Nor do points, which are single angles that have `weights`.
pub type Tone {
  frequency: Hertz,
  share: F64,
  phase: F64,
  cosines: List<WideRow>,
  steps: Size,
  weights: List<WideRow> = [],
}

// Returns the tones from low to high.
pub fn tones(targets: [Target], incidence: Incidence, depth: Millimeters) -> List<Tone> {
  total = F64(targets.sum(target => target.weight))
  targets
    .sorted_by(target => target.frequency.units)
    .map(target => Tone(target.frequency, F64(target.weight) / total, incidence, depth))
}

// The phase across a layer changes by at most 0.05 in a step, until there are this many blocks. A
// layer that's deeper than that is opaque, or else it's air, which `resonates` deals with.
const max_sample_blocks = 128

fn Tone.new(frequency: Hertz, share: F64, incidence: Incidence, depth: Millimeters) -> Tone {
  phase = tau * models.in_wavelengths(depth, frequency)
  if incidence.angles(frequency, :fine) is :single(cosine) {
    return Tone { frequency, share, phase, cosines: [[cosine; lanes]], steps: 0 }
  }

  blocks = (4.0 + phase / (0.05 * F64(lanes))).to_int_clamped(1, max_sample_blocks)
  Tone.in_steps(frequency, share, phase, blocks)
}

fn Tone.in_steps(frequency: Hertz, share: F64, phase: F64, blocks: Size) -> Tone {
  steps = blocks * lanes - 1
  cosines = List.filled_by(blocks, block => {
    var row = [0.0; lanes]
    for lane in 0..lanes { row[lane] = F64(block * lanes + lane) / F64(steps) }
    row
  })

  Tone { frequency, share, phase, cosines, steps }
}

// The ways to look closer at a tone of a diffuse field.
pub type Lens = bands(blocks: Size) | points

const point_angles: Angles = :spread(Panels { first: 0, count: 4, total: 4 })

pub fn Lens.blocks(self) -> Size {
  if self is :bands(blocks) { blocks } else { point_angles.blocks() }
}

// Returns the tone with the angles that a lens needs. With three for each, bands come out nearly
// even.
pub fn Tone.through(self, lens: Lens) -> Tone {
  if lens is :bands(blocks) {
    return Tone.in_steps(@frequency, @share, @phase, max(@cosines.size, 3 * blocks))
  }

  rows = List.filled_by(point_angles.blocks(), block => point_angles.block(block))
  Tone { ..self, cosines: rows.map(row => row.0), steps: 0, weights: rows.map(row => row.1) }
}

fn Tone.has_points(self) -> Bool { not @weights.is_empty() }

fn Tone.cosine(self, angle: Size) -> F64 { @cosines[angle / lanes][angle % lanes] }

// Returns where each of about `count` bands ends, and the next starts. They're a little wider
// toward grazing, which has less weight.
fn Tone.cut(self, count: Size) -> List<Size> {
  var ends: List<Size> = List.filled_by(count, band => {
    edge = (F64(band + 1) / F64(count)).pow(0.9)
    (edge * F64(@steps)).ceil().to_int_clamped(0, @steps)
  })

  ends.dedup()
  ends
}

// `ends` has each tone's bands. They take the lanes in order, and any lanes left over have no
// weight. `slack` and `gain` are the two limits above, for all the bands together. If the tones are
// kept apart, each has one of the `spans`.
pub type Bands {
  ends: List<List<Size>>,
  weights: List<Row>,
  pub readonly empty_fronts: List<Fronts>,
  pub readonly probes: List<Probe>,
  slack: F64 where 0.0 <= it <= 1.0,
  gain: F64 where 1.0 <= it <= 2.0,
  spans: List<Span> = [],
}

// The blocks that a tone has to itself, with the two limits and the margin for just those.
data Span { start: Size, end: Size, slack: F64, gain: F64, margin: F64 }

// A tone of average weight has about `fineness` bands, or twice that if the depth is over a sixth
// of its wavelength, since layers then change more with the angle.
pub fn Bands.new(tones: [Tone], fineness: F64) -> Bands {
  wanted = tones.map(tone => (1.0 + min(tone.phase, 1.0)) * (tone.share * F64(tones.size)).pow(0.4))
  blocks = max((fineness * wanted.sum() / F64(lanes)).round(), 1.0)
  stretch = blocks * F64(lanes) / wanted.sum()

  var ends = List<List<Size>>(), so_far = 0.0
  for index, tone in tones {
    before = so_far.round()
    so_far += wanted[index] * stretch
    ends.push(tone.cut((so_far.round() - before).to_int_clamped(1, tone.steps + 1)))
  }

  Bands.ending_at(ends, tones)
}

// Gives each tone its number of blocks to itself, and the whole weight, so that each can have a
// ceiling of its own. Even the lowest tone of a diffuse field has enough angles for three.
pub fn Bands.apart(tones: [Tone], blocks: [Size]) -> Bands {
  require blocks.size == tones.size

  var all = Bands { ends: [], weights: [], empty_fronts: [], probes: [], slack: 0.0, gain: 1.0 }
  for index, tone in tones {
    alone = if tone.has_points() {
      Bands.at_points(tone)
    } else {
      Bands.ending_at([tone.cut(blocks[index] * lanes)], [Tone { ..copy tone, share: 1.0 }])
    }

    if alone.ends[0].size != blocks[index] * lanes { panic("each tone's bands fill its blocks") }
    (start, end) = (all.blocks(), all.blocks() + blocks[index])
    all.spans.push(Span {
      start,
      end,
      slack: alone.slack,
      gain: alone.gain,
      margin: if tone.has_points() { point_margin } else { alone.margin() },
    })

    all.ends.extend(alone.ends)
    all.weights.extend(alone.weights)
    all.empty_fronts.extend(alone.empty_fronts)
  }

  all.probes = if blocks.max() == blocks.min() {
    probes(tones, all.ends)
  } else {
    close_probes(tones, all.spans)
  }

  all
}

// Each point is a band that starts where it ends.
fn Bands.at_points(tone: Tone) -> Bands {
  Bands {
    ends: [List.filled_by(tone.cosines.size * lanes, angle => angle)],
    weights: tone.weights.flat_map(row => pack(row, 0.0)),
    empty_fronts: tone.cosines.flat_map(row => pack(row, 1.0)).map(row => Fronts(row)),
    probes: [],
    slack: 0.0,
    gain: 1.0,
  }
}

fn Bands.ending_at(take ends: List<List<Size>>, tones: [Tone]) -> Bands {
  var weights = List<F64>(), cosines = List<F64>(), slack = 0.0, gain = 1.0
  for index, tone in tones {
    var start = 0
    for end in ends[index] {
      band = Band(tone.cosine(start), tone.cosine(end))
      weights.push(tone.share * band.weight)
      cosines.push(band.cosine)
      slack += tone.share * band.weight * band.variance / 12.0
      (gain, start) = (max(gain, band.gain), end)
    }
  }

  empty_fronts = pack(cosines, 1.0).map(row => Fronts(row))
  Bands {
    ends,
    weights: pack(weights, 0.0),
    empty_fronts,
    probes: probes(tones, ends),
    slack,
    gain,
  }
}

// A band at which backs are compared, and the usual size of their admittance there.
pub data Probe { band: Size, usual: F32 }

const probe_count = 7

// A front hides its back from the high tones, so the probes are spread over the lower half or so.
fn probes(tones: [Tone], ends: [List<Size>]) -> List<Probe> {
  List.filled_by(probe_count, index => {
    tone = (2 * index + 1) * tones.size * 11 / (40 * probe_count)
    Probe {
      band: ends[..tone].sum(each => each.size) + ends[tone].size / 2,
      usual: tones[tone].usual_admittance(),
    }
  })
}

// The tones that have the most blocks are those that decide, so they get the probes.
fn close_probes(tones: [Tone], spans: [Span]) -> List<Probe> {
  most = spans.map(span => span.end - span.start).max() else panic("there's a tone")
  closest = List
    .filled_by(tones.size, tone => tone)
    .filter(tone => spans[tone].end - spans[tone].start == most)
  List.filled_by(probe_count, index => {
    tone = closest[index % closest.size]
    Probe {
      band: spans[tone].start * lanes + most * lanes * (index + 2) / (probe_count + 2),
      usual: tones[tone].usual_admittance(),
    }
  })
}

fn Tone.usual_admittance(self) -> F32 { F32(min(0.7 * @phase, 1.0)) }

data Band { weight: F64, cosine: F64, variance: F64, gain: F64 }

// These are integrals from one cosine to the other, with the weight 2 cos θ. If the two are equal,
// all the sound arrives at that angle.
fn Band.new(low: F64, high: F64) -> Band {
  if low == high {
    return Band { weight: 1.0, cosine: low, variance: 0.0, gain: 1.0 }
  }

  // The logs are of the cosine over `high`. `drop` is the one at `low`, where that has any weight.
  weight = (high - low) * (high + low)
  drop = if low > 0.0 { (low / high).ln() } else { 0.0 }
  mean = -0.5 - low * low * drop / weight
  mean_square = -mean - low * low * drop * drop / weight
  cosine = high * mean.exp()
  gain = 2.0 * cosine * (cosine - low) + 2.0 * (high.powi(3) - cosine.powi(3)) / (3.0 * cosine)
  Band { weight, cosine, variance: mean_square - mean * mean, gain: gain / weight }
}

fn pack(values: [F64], padding: F32) -> List<Row> {
  values.chunks(lanes).map(chunk => {
    var row = [padding; lanes]
    for lane, value in chunk { row[lane] = F32(value) }
    row
  })
}

pub fn Bands.blocks(self) -> Size { @weights.size }

// For rounding, here and in the score itself. The worst that's been seen in a score is 0.00003.
const margin = 0.0002

// The same for points, where there's no narrow resonance. The worst that's been seen is 0.0000003.
const point_margin = 0.00001

// Each block that's added to a sum can round it up once more.
fn Bands.margin(self) -> F64 { margin + F64(@blocks()) * F64(F32.epsilon()) / 2.0 }

// Returns the highest mean absorption that a stack can have, if the discs say that it misses this
// much.
pub fn Bands.ceiling(self, missed: F32) -> F64 {
  absorbed = 1.0 - F64(missed)
  min(absorbed + @slack, absorbed * @gain) + @margin()
}

// A stack that misses more than this has a ceiling below `mean`.
pub fn Bands.most_missed(self, mean: F64) -> F32 {
  claim every missed: F32 {
    if -1.0 <= mean <= 2.0 and 0.0 <= missed <= 2.0 and @ceiling(missed) >= mean + 9e-7 {
      missed <= result
    }
  }

  F32(1.0 - max(mean - @margin() - @slack, (mean - @margin()) / @gain))
}

// The total of these lanes is a floor under the weighted share of the power that's missed with
// these fronts and backs.
pub inline fn Bands.least_missed(self, fronts: [Fronts], backs: [Packed]) -> Row {
  require fronts.size == @weights.size, backs.size == @weights.size

  var sums = [F32(0); lanes]
  for block in 0..@weights.size {
    fronts[block].add_least_missed(backs[block].unpack(), @weights[block], edit sums)
  }

  sums
}

// Returns the most that's absorbed at one tone with these fronts and backs, if the bands keep the
// tones apart.
pub inline fn Bands.ceiling_at(self, tone: Size, fronts: [Fronts], backs: [Packed]) -> F64 {
  span = @spans[tone]
  var sums = [F32(0); lanes]
  for block in span.start..span.end {
    fronts[block].add_least_missed(backs[block].unpack(), @weights[block], edit sums)
  }

  absorbed = 1.0 - F64(transfers.total(sums))
  min(absorbed + span.slack, absorbed * span.gain) + span.margin
}

pub fn Bands.tones(self) -> Size { @ends.size }

// A layer's own and mutual admittances at each of a tone's angles.
data Sweep { own: List<Complex>, mutual: List<Complex> }

inline fn Sweep.fill(edit self, line: Line, tone: Tone) {
  @own.grow_to(tone.cosines.size * lanes, Complex(0.0))
  @mutual.grow_to(tone.cosines.size * lanes, Complex(0.0))
  for block, cosines in tone.cosines {
    at = line.transfers(cosines)
    edit owns = @own[block * lanes..][..lanes]
    edit mutuals = @mutual[block * lanes..][..lanes]
    for lane in 0..lanes {
      own = complex.one / Complex(at.series_re[lane], at.series_im[lane])
      owns[lane] = own
      mutuals[lane] = own * (own - Complex(at.shunt_re[lane], at.shunt_im[lane]))
    }
  }
}

// The points are nearly on a line, so the circle's center is put halfway between the two ends.
inline fn circle_around(points: [Complex]) -> Circle {
  center = (points[0] + points[points.size - 1]) * 0.5
  var farthest = 0.0
  for point in points {
    distance = (point - center).squared_size()
    farthest = if distance > farthest { distance } else { farthest }
  }

  Circle { center, radius: farthest.sqrt() }
}

// Returns a circle that holds a smooth curve from one of its samples to a later one. Between two
// samples a curve strays from their chord by an eighth of its second difference, and twice that is
// allowed.
inline fn circle_along(curve: [Complex], start: Size, end: Size) -> Circle {
  circle = circle_around(curve[start..end + 1])
  if start == end { return circle }
  var sharpest = 0.0
  for at in max(start, 1)..min(end + 1, curve.size - 1) {
    bend = (curve[at - 1] + curve[at + 1] - curve[at] * 2.0).squared_size()
    sharpest = if bend > sharpest { bend } else { sharpest }
  }

  Circle { ..circle, radius: circle.radius + sharpest.sqrt() / 4.0 }
}

// Whether a gap is a whole number of half wavelengths deep at some angle in a band. Its admittances
// peak there so sharply that samples can't follow them. Points can't tell, so for them it always
// may be.
inline fn resonates(layer: Layer, tone: Tone, start: Size, end: Size) -> Bool {
  if layer.model is not :air { return false }
  if tone.has_points() { return true }
  halves = 2.0 * models.in_wavelengths(layer.thickness, tone.frequency)
  (halves * tone.cosine(start)).floor() != (halves * tone.cosine(end)).floor()
}

const anywhere = Circle { center: Complex(0.0), radius: 1e15 }

// Returns the layer's discs for each of several ways to cut the tones, or the first few, into
// bands.
pub simd fn enclose(layer: Layer, tones: [Tone], cuts: [Bands]) -> List<List<Sections>> {
  // No value from outside a model's range is even worked out, so none can move a ceiling.
  claim before models.Model.medium(model, thickness, frequency) {
    model.range(thickness).has(frequency)
  }

  range = layer.model.range(layer.thickness)
  var enclosed = cuts.map(bands => List.filled(bands.blocks(), discs.no_sections))
  var used = List.filled(cuts.size, 0), sweep = Sweep { own: [], mutual: [] }
  for index, tone in tones {
    is_in_range = range.has(tone.frequency)
    if is_in_range {
      sweep.fill(Line(layer.model.medium(layer.thickness, tone.frequency)), tone)
    }

    for cut, bands in cuts {
      if index >= bands.tones() { continue }
      var start = 0, at = used[cut]
      used[cut] += bands.ends[index].size
      if not is_in_range { continue }
      for end in bands.ends[index] {
        if tone.has_points() { start = end }
        (own, mutual) = if resonates(layer, tone, start, end) {
          (anywhere, anywhere)
        } else {
          (circle_along(sweep.own, start, end), circle_along(sweep.mutual, start, end))
        }

        enclosed[cut][at / lanes].put(at % lanes, own, mutual)
        (start, at) = (end, at + 1)
      }
    }
  }

  enclosed
}

// Writes the admittance in front of a layer.
pub simd fn cover(layer: [Sections], behind: [Packed], edit front: [Discs]) {
  require behind.size == layer.size, front.size == layer.size

  for block in 0..layer.size { front[block] = layer[block].cover(behind[block].unpack()) }
}

// Writes the fronts with a layer put behind them.
pub simd fn deepen(fronts: [Fronts], layer: [Sections], edit deeper: [Fronts]) {
  require fronts.size == layer.size, deeper.size == layer.size

  for block in 0..layer.size { deeper[block] = fronts[block].deepen(layer[block]) }
}

// Puts a ceiling on a stack's score, from a few bands of angles in place of every angle.
//
// Two things change across a band. One is what each layer does, which discs.stet encloses. The
// other is the arriving wave's own admittance, cos θ, which is replaced by its geometric mean.
// That's safe because absorption is sech²(d / 2), where d is the hyperbolic distance from cos θ to
// the stack's admittance. The distance to a convex set is convex in ln cos θ, with a slope of at
// most 1, and sech²(d / 2) has a second derivative of at most 1/6. So a band's mean absorption is
// above the most that's absorbed at its geometric mean by no more than a twelfth of the variance of
// ln cos θ. Nor is it above by a larger factor than the mean of exp |ln cos θ - its mean|, which
// helps near 0.
//
// Even thousands of bands leave a ceiling a few ten-thousandths too high. So there's a second kind,
// which takes single angles, and adds them up by Gauss's rule as a score does. That's only safe if
// no resonance can hide between them, and none can without an air gap. Within its range a porous
// material has enough loss to stay passive if cos² θ is moved by 0.03 in any complex direction, and
// a sheet is the same at every angle. So their admittance is analytic in a strip around the real
// angles, and the rule converges quickly. Behind them, a gap is taken to be anything passive.
import ./absorption { Layer }
import ./complex { Complex }
import ./discs { Circle, Discs, Fronts, Packed, Sections }
import ./models { Model }
import ./tones { Band, Tone }
import ./transfers { Line, Row, lanes }

// `cuts` has each tone's bands. They take the lanes in order, and any lanes left over have no
// weight. `slack` and `gain` are the two limits above, for all the bands together. If the tones are
// kept apart, each has one of the `spans`.
pub type Bands {
  cuts: List<List<Band>>,
  weights: List<Row>,
  pub readonly empty_fronts: List<Fronts>,
  pub readonly probes: List<Probe>,
  slack: F64 where 0.0 <= it <= 1.0,
  gain: F64 where 1.0 <= it <= 2.0,
  spans: List<Span> = [],
}

// The blocks that a tone has to itself, with the two limits and the margin for just those.
data Span { start: Size, end: Size, slack: F64, gain: F64, margin: F64 }

// A tone of average weight has about `fineness` bands, or twice that if the depth is over a sixth
// of its wavelength, since layers then change more with the angle.
pub fn Bands.new(tones: [Tone], fineness: F64) -> Bands {
  wanted = tones.map(tone => (1.0 + min(tone.phase, 1.0)) * (tone.share * F64(tones.size)).pow(0.4))
  blocks = max((fineness * wanted.sum() / F64(lanes)).round(), 1.0)
  stretch = blocks * F64(lanes) / wanted.sum()

  var cuts = List<List<Band>>(), so_far = 0.0
  for index, tone in tones {
    before = so_far.round()
    so_far += wanted[index] * stretch
    cuts.push(tone.cut((so_far.round() - before).to_int_clamped(1, tone.angle_count())))
  }

  Bands.of(cuts, tones, tones.map(tone => tone.share))
}

// Gives each tone its number of blocks to itself, and the whole weight, so that each can have a
// ceiling of its own. Even the lowest tone of a diffuse field has enough angles for three.
pub fn Bands.apart(tones: [Tone], blocks: [Size]) -> Bands {
  require blocks.size == tones.size

  var all = Bands { cuts: [], weights: [], empty_fronts: [], probes: [], slack: 0.0, gain: 1.0 }
  for index, tone in tones {
    alone = Bands.of([tone.cut(blocks[index] * lanes)], [copy tone], [1.0])
    if alone.cuts[0].size != blocks[index] * lanes { panic("each tone's bands fill its blocks") }
    (start, end) = (all.blocks(), all.blocks() + blocks[index])
    all.spans.push(Span {
      start,
      end,
      slack: alone.slack,
      gain: alone.gain,
      margin: tone.margin(blocks[index]),
    })

    all.cuts.extend(alone.cuts)
    all.weights.extend(alone.weights)
    all.empty_fronts.extend(alone.empty_fronts)
  }

  all.probes = if blocks.max() == blocks.min() {
    probes(tones, all.cuts)
  } else {
    close_probes(tones, all.spans)
  }

  all
}

fn Bands.of(take cuts: List<List<Band>>, tones: [Tone], shares: [F64]) -> Bands {
  var weights = List<F64>(), cosines = List<F64>(), slack = 0.0, gain = 1.0
  for index, share in shares {
    for Band { arrival, .. } in cuts[index] {
      weights.push(share * arrival.weight)
      cosines.push(arrival.cosine)
      slack += share * arrival.weight * arrival.variance / 12.0
      gain = max(gain, arrival.gain)
    }
  }

  empty_fronts = pack(cosines, 1.0).map(row => Fronts(row))
  Bands {
    cuts,
    weights: pack(weights, 0.0),
    empty_fronts,
    probes: probes(tones, cuts),
    slack,
    gain,
  }
}

// A band at which backs are compared, and the usual size of their admittance there.
pub data Probe { band: Size, usual: F32 }

const probe_count = 7

// A front hides its back from the high tones, so the probes are spread over the lower half or so.
fn probes(tones: [Tone], cuts: [List<Band>]) -> List<Probe> {
  List.filled_by(probe_count, index => {
    tone = (2 * index + 1) * tones.size * 11 / (40 * probe_count)
    Probe {
      band: cuts[..tone].sum(each => each.size) + cuts[tone].size / 2,
      usual: usual_admittance(tones[tone]),
    }
  })
}

// The tones that have the most blocks are those that decide, so they get the probes.
fn close_probes(tones: [Tone], spans: [Span]) -> List<Probe> {
  most = spans.map(span => span.end - span.start).max() else panic("there's a tone")
  closest = List
    .filled_by(tones.size, tone => tone)
    .filter(tone => spans[tone].end - spans[tone].start == most)
  List.filled_by(probe_count, index => {
    tone = closest[index % closest.size]
    Probe {
      band: spans[tone].start * lanes + most * lanes * (index + 2) / (probe_count + 2),
      usual: usual_admittance(tones[tone]),
    }
  })
}

fn usual_admittance(tone: Tone) -> F32 { F32(min(0.7 * tone.phase, 1.0)) }

fn pack(values: [F64], padding: F32) -> List<Row> {
  values.chunks(lanes).map(chunk => {
    var row = [padding; lanes]
    for lane, value in chunk { row[lane] = F32(value) }
    row
  })
}

pub fn Bands.blocks(self) -> Size { @weights.size }

// Each block that's added to a sum can round it up once more.
fn Bands.margin(self) -> F64 {
  tones.band_margin + F64(@blocks()) * F64(F32.epsilon()) / 2.0
}

// Returns the highest mean absorption that a stack can have, if the discs say that it misses this
// much.
pub fn Bands.ceiling(self, missed: F32) -> F64 {
  absorbed = 1.0 - F64(missed)
  min(absorbed + @slack, absorbed * @gain) + @margin()
}

// A stack that misses more than this has a ceiling below `mean`.
pub fn Bands.most_missed(self, mean: F64) -> F32 {
  claim every missed: F32 {
    if -1.0 <= mean <= 2.0 and 0.0 <= missed <= 2.0 and @ceiling(missed) >= mean + 9e-7 {
      missed <= result
    }
  }

  F32(1.0 - max(mean - @margin() - @slack, (mean - @margin()) / @gain))
}

// The total of these lanes is a floor under the weighted share of the power that's missed with
// these fronts and backs.
pub inline fn Bands.least_missed(self, fronts: [Fronts], backs: [Packed]) -> Row {
  require fronts.size == @weights.size, backs.size == @weights.size

  var sums = [F32(0); lanes]
  for block in 0..@weights.size {
    fronts[block].add_least_missed(backs[block].unpack(), @weights[block], edit sums)
  }

  sums
}

// Returns the most that's absorbed at one tone with these fronts and backs, if the bands keep the
// tones apart.
pub inline fn Bands.ceiling_at(self, tone: Size, fronts: [Fronts], backs: [Packed]) -> F64 {
  span = @spans[tone]
  var sums = [F32(0); lanes]
  for block in span.start..span.end {
    fronts[block].add_least_missed(backs[block].unpack(), @weights[block], edit sums)
  }

  absorbed = 1.0 - F64(transfers.total(sums))
  min(absorbed + span.slack, absorbed * span.gain) + span.margin
}

pub fn Bands.tones(self) -> Size { @cuts.size }

// A layer's own and mutual admittances at each of a tone's angles.
data Sweep { own: List<Complex>, mutual: List<Complex> }

inline fn Sweep.fill(edit self, line: Line, tone: Tone) {
  @own.grow_to(tone.angle_count(), Complex(0.0))
  @mutual.grow_to(tone.angle_count(), Complex(0.0))
  for block, cosines in tone.cosines {
    at = line.transfers(cosines)
    edit owns = @own[block * lanes..][..lanes]
    edit mutuals = @mutual[block * lanes..][..lanes]
    for lane in 0..lanes {
      own = complex.one / Complex(at.series_re[lane], at.series_im[lane])
      owns[lane] = own
      mutuals[lane] = own * (own - Complex(at.shunt_re[lane], at.shunt_im[lane]))
    }
  }
}

// The points are nearly on a line, so the circle's center is put halfway between the two ends.
inline fn circle_around(points: [Complex]) -> Circle {
  center = (points[0] + points[points.size - 1]) * 0.5
  var farthest = 0.0
  for point in points {
    distance = (point - center).squared_size()
    farthest = if distance > farthest { distance } else { farthest }
  }

  Circle { center, radius: farthest.sqrt() }
}

// Returns a circle that holds a smooth curve from one of its samples to a later one. Between two
// samples a curve strays from their chord by an eighth of its second difference, and twice that is
// allowed.
inline fn circle_along(curve: [Complex], start: Size, end: Size) -> Circle {
  circle = circle_around(curve[start..end + 1])
  if start == end { return circle }
  var sharpest = 0.0
  for at in max(start, 1)..min(end + 1, curve.size - 1) {
    bend = (curve[at - 1] + curve[at + 1] - curve[at] * 2.0).squared_size()
    sharpest = if bend > sharpest { bend } else { sharpest }
  }

  Circle { ..circle, radius: circle.radius + sharpest.sqrt() / 4.0 }
}

const anywhere = Circle { center: Complex(0.0), radius: 1e15 }

// Returns the layer's discs in each of several sets of bands, which cut up all the tones or the
// first few.
pub simd fn enclose(layer: Layer, tones: [Tone], sets: [Bands]) -> List<List<Sections>> {
  // No value from outside a model's range is even worked out, so none can move a ceiling.
  claim before Model.medium(model, thickness, frequency) { model.range(thickness).has(frequency) }

  range = layer.model.range(layer.thickness)
  var enclosed = sets.map(bands => List.filled(bands.blocks(), discs.no_sections))
  var used = List.filled(sets.size, 0), sweep = Sweep { own: [], mutual: [] }
  for index, tone in tones {
    is_in_range = range.has(tone.frequency)
    if is_in_range {
      sweep.fill(Line(layer.model.medium(layer.thickness, tone.frequency)), tone)
    }

    for set, bands in sets {
      if index >= bands.cuts.size { continue }
      var at = used[set]
      used[set] += bands.cuts[index].size
      if not is_in_range { continue }
      for band in bands.cuts[index] {
        (own, mutual) = if tone.may_resonate(layer, band) {
          (anywhere, anywhere)
        } else {
          (start, end) = (band.start, band.end)
          (circle_along(sweep.own, start, end), circle_along(sweep.mutual, start, end))
        }

        enclosed[set][at / lanes].put(at % lanes, own, mutual)
        at += 1
      }
    }
  }

  enclosed
}

// Writes the admittance in front of a layer.
pub simd fn cover(layer: [Sections], behind: [Packed], edit front: [Discs]) {
  require behind.size == layer.size, front.size == layer.size

  for block in 0..layer.size { front[block] = layer[block].cover(behind[block].unpack()) }
}

// Writes the fronts with a layer put behind them.
pub simd fn deepen(fronts: [Fronts], layer: [Sections], edit deeper: [Fronts]) {
  require fronts.size == layer.size, deeper.size == layer.size

  for block in 0..layer.size { deeper[block] = fronts[block].deepen(layer[block]) }
}

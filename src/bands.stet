// Lays out a few bands of angles, which stand in for every angle in a ceiling on a stack's score.
// tones.stet cuts the bands, and spans.stet adds them up.
//
// Two things change across a band. One is what each layer does, which discs.stet encloses. The
// other is the arriving wave's own admittance, cos θ, which is replaced by its geometric mean.
// That's safe because absorption is sech²(d / 2), where d is the hyperbolic distance from cos θ to
// the stack's admittance. The distance to a convex set is convex in ln cos θ, with a slope of at
// most 1, and sech²(d / 2) has a second derivative of at most 1/6. So a band's mean absorption is
// above the most that's absorbed at its geometric mean by no more than a twelfth of the variance of
// ln cos θ. Nor is it above by a larger factor than the mean of exp |ln cos θ - its mean|, which
// helps near 0.
//
// Even thousands of bands leave a ceiling a few ten-thousandths too high. So there's a second kind,
// which takes single angles, and adds them up by Gauss's rule as a score does. That's only safe if
// no resonance can hide between them, and none can without an air gap. Within its range a porous
// material has enough loss to stay passive if cos² θ is moved by 0.03 in any complex direction, and
// a sheet is the same at every angle. So their admittance is analytic in a strip around the real
// angles, and the rule converges quickly. Behind them, a gap is taken to be anything passive.
import ./absorption { Layer }
import ./complex { Complex }
import ./discs { Circle, Discs, Fronts, Packed, Sections }
import ./models { Model }
import ./tones { Band, Tone }
import ./transfers { Line, Row, lanes }

// `cuts` has each tone's bands, which take the lanes in order. `empty_fronts` are those of a stack
// that has no layers yet.
pub type Bands {
  pub readonly cuts: List<List<Band>>,
  pub readonly empty_fronts: List<Fronts>,
  pub readonly probes: List<Probe>,
}

fn Bands.new(take cuts: List<List<Band>>, take probes: List<Probe>) -> Bands {
  cosines = cuts.flat_map(cut => cut.map(band => band.arrival.cosine))
  Bands { cuts, empty_fronts: pack(cosines, 1.0).map(row => Fronts(row)), probes }
}

pub fn Bands.blocks(self) -> Size { @empty_fronts.size }

// Shares a few blocks among all the tones. One of average weight has about `fineness` bands, or
// twice that if the depth is over a sixth of its wavelength, since layers then change more with the
// angle.
pub fn Bands.pooled(tones: [Tone], fineness: F64) -> Bands {
  wanted = tones.map(tone => (1.0 + min(tone.phase, 1.0)) * (tone.share * F64(tones.size)).pow(0.4))
  blocks = max((fineness * wanted.sum() / F64(lanes)).round(), 1.0)
  stretch = blocks * F64(lanes) / wanted.sum()

  var cuts = List<List<Band>>(), so_far = 0.0
  for index, tone in tones {
    before = so_far.round()
    so_far += wanted[index] * stretch
    cuts.push(tone.cut((so_far.round() - before).to_int_clamped(1, tone.angle_count())))
  }

  probes = low_probes(tones, cuts)
  Bands(cuts, probes)
}

// Gives each tone its number of blocks to itself, so that each can have a ceiling of its own. Even
// the lowest tone of a diffuse field has enough angles for three.
pub fn Bands.apart(tones: [Tone], blocks: [Size]) -> Bands {
  require blocks.size == tones.size

  cuts = List.filled_by(tones.size, index => {
    cut = tones[index].cut(blocks[index] * lanes)
    if cut.size != blocks[index] * lanes { panic("each tone's bands fill its blocks") }
    cut
  })

  probes = if blocks.max() == blocks.min() {
    low_probes(tones, cuts)
  } else {
    close_probes(tones, cuts)
  }

  Bands(cuts, probes)
}

// A band at which backs are compared, and the usual size of their admittance there.
pub data Probe { band: Size, usual: F32 }

const probe_count = 7

// A front hides its back from the high tones, so only about the lower half of them are probed. Like
// the probes themselves, this decides only how fast the search is.
const probed_percent = 55

// Cuts the lower tones into equal parts, and probes the middle band of the tone in the middle of
// each.
fn low_probes(tones: [Tone], cuts: [List<Band>]) -> List<Probe> {
  List.filled_by(probe_count, part => {
    tone = tones.size * probed_percent * (2 * part + 1) / (100 * 2 * probe_count)
    probe(tones, cuts, tone, cuts[tone].size / 2)
  })
}

// The tones that have the most bands are those that decide, so they get the probes.
fn close_probes(tones: [Tone], cuts: [List<Band>]) -> List<Probe> {
  most = cuts.map(cut => cut.size).max() else panic("there's a tone")
  closest = List.filled_by(tones.size, tone => tone).filter(tone => cuts[tone].size == most)
  List.filled_by(probe_count, index => {
    probe(tones, cuts, closest[index % closest.size], most * (index + 2) / (probe_count + 2))
  })
}

// `band` is a position among just that tone's.
fn probe(tones: [Tone], cuts: [List<Band>], tone: Size, band: Size) -> Probe {
  Probe {
    band: cuts[..tone].sum(cut => cut.size) + band,
    usual: F32(min(0.7 * tones[tone].phase, 1.0)),
  }
}

pub fn pack(values: [F64], padding: F32) -> List<Row> {
  values.chunks(lanes).map(chunk => {
    var row = [padding; lanes]
    for lane, value in chunk { row[lane] = F32(value) }
    row
  })
}

// A layer's own and mutual admittances at each of a tone's angles.
data Sweep { own: List<Complex>, mutual: List<Complex> }

inline fn Sweep.fill(edit self, line: Line, tone: Tone) {
  @own.grow_to(tone.angle_count(), Complex(0.0))
  @mutual.grow_to(tone.angle_count(), Complex(0.0))
  for block, cosines in tone.cosines {
    at = line.transfers(cosines)
    edit owns = @own[block * lanes..][..lanes]
    edit mutuals = @mutual[block * lanes..][..lanes]
    for lane in 0..lanes {
      own = complex.one / Complex(at.series_re[lane], at.series_im[lane])
      owns[lane] = own
      mutuals[lane] = own * (own - Complex(at.shunt_re[lane], at.shunt_im[lane]))
    }
  }
}

// The points are nearly on a line, so the circle's center is put halfway between the two ends.
inline fn circle_around(points: [Complex]) -> Circle {
  center = (points[0] + points[points.size - 1]) * 0.5
  var farthest = 0.0
  for point in points {
    distance = (point - center).squared_size()
    farthest = if distance > farthest { distance } else { farthest }
  }

  Circle { center, radius: farthest.sqrt() }
}

// Returns a circle that holds a smooth curve from one of its samples to a later one. Between two
// samples a curve strays from their chord by an eighth of its second difference, and twice that is
// allowed.
inline fn circle_along(curve: [Complex], start: Size, end: Size) -> Circle {
  circle = circle_around(curve[start..end + 1])
  if start == end { return circle }
  var sharpest = 0.0
  for at in max(start, 1)..min(end + 1, curve.size - 1) {
    bend = (curve[at - 1] + curve[at + 1] - curve[at] * 2.0).squared_size()
    sharpest = if bend > sharpest { bend } else { sharpest }
  }

  Circle { ..circle, radius: circle.radius + sharpest.sqrt() / 4.0 }
}

const anywhere = Circle { center: Complex(0.0), radius: 1e15 }

// Returns the layer's discs in each of several sets of bands, which cut up all the tones or the
// first few.
pub simd fn enclose(layer: Layer, tones: [Tone], sets: [Bands]) -> List<List<Sections>> {
  // No value from outside a model's range is even worked out, so none can move a ceiling.
  claim before Model.medium(model, thickness, frequency) { model.range(thickness).has(frequency) }

  range = layer.model.range(layer.thickness)
  var enclosed = sets.map(bands => List.filled(bands.blocks(), discs.no_sections))
  var used = List.filled(sets.size, 0), sweep = Sweep { own: [], mutual: [] }
  for index, tone in tones {
    is_in_range = range.has(tone.frequency)
    if is_in_range {
      sweep.fill(Line(layer.model.medium(layer.thickness, tone.frequency)), tone)
    }

    for set, bands in sets {
      if index >= bands.cuts.size { continue }
      var at = used[set]
      used[set] += bands.cuts[index].size
      if not is_in_range { continue }
      for band in bands.cuts[index] {
        (own, mutual) = if tone.may_resonate(layer, band) {
          (anywhere, anywhere)
        } else {
          (start, end) = (band.start, band.end)
          (circle_along(sweep.own, start, end), circle_along(sweep.mutual, start, end))
        }

        enclosed[set][at / lanes].put(at % lanes, own, mutual)
        at += 1
      }
    }
  }

  enclosed
}

// Writes the admittance in front of a layer.
pub simd fn cover(layer: [Sections], behind: [Packed], edit front: [Discs]) {
  require behind.size == layer.size, front.size == layer.size

  for block in 0..layer.size { front[block] = layer[block].cover(behind[block].unpack()) }
}

// Writes the fronts with a layer put behind them.
pub simd fn deepen(fronts: [Fronts], layer: [Sections], edit deeper: [Fronts]) {
  require fronts.size == layer.size, deeper.size == layer.size

  for block in 0..layer.size { deeper[block] = fronts[block].deepen(layer[block]) }
}

import random
import ./absorption { Target }
import ./field { Incidence }
import ./models { Hertz, Holes, Hundredths }
import ./samples { draw, draw_incidence }
import ./spans
import ./stock { Material }
import ./tones { Lens, band_margin, point_margin }

// Returns the discs that come from taking the first `split` layers as the front.
fn halves(wall: [Layer], split: Size, tones: [Tone], bands: Bands) -> (List<Fronts>, List<Packed>) {
  var fronts = bands.empty_fronts, backs = List.filled(bands.blocks(), discs.rigid_wall)
  for layer in wall[..split] {
    deepen(copy fronts, enclose(layer, tones, [bands])[0], edit fronts)
  }

  for layer in reverse wall[split..] {
    cover(enclose(layer, tones, [bands])[0], discs.pack_all(backs), edit backs)
  }

  (fronts, discs.pack_all(backs))
}

fn ceiling_of(wall: [Layer], split: Size, tones: [Tone], bands: Bands) -> F64 {
  (fronts, backs) = halves(wall, split, tones, bands)
  spans.over_all(bands, tones).ceiling_with(fronts, backs)
}

// Returns how far the highest of the wall's ceilings is above its mean, and checks that none is
// below.
fn headroom(wall: List<Layer>, targets: [Target], incidence: Incidence, fineness: F64) -> F64 {
  depth = wall.sum(layer => layer.thickness).clamp(1, 10_000)
  mean = absorption.means([wall], targets, incidence, :sifting(depth))[0] else 0.0
  printed = absorption.means([wall], targets, incidence, :fine)[0] else 0.0
  all = tones.all(targets, incidence, depth)
  bands = Bands.pooled(all, fineness)
  var most = 0.0
  for split in 0..=wall.size {
    ceiling = ceiling_of(wall, split, all, bands)
    expect ceiling >= max(mean, printed) + band_margin / 2.0
    most = max(most, ceiling - mean)
  }

  most
}

// Returns a wall with a layer of each material.
fn wall_of(materials: [Material]) -> List<Layer> {
  materials.map(material => Layer {
    model: material.model,
    thickness: material.offers[0].thickness,
  })
}

fn draw_supplier_wall(edit rng: random.Rng) -> List<Layer> {
  wall_of(samples.draw_stock(edit rng, rows: 10))
}

fn draw_any_wall(edit rng: random.Rng) -> List<Layer> {
  if rng.below(2) == 0 { samples.draw_wall(edit rng) } else { draw_supplier_wall(edit rng) }
}

test "no stack from the whole of every range is above its ceiling" (seed: u32) {
  var rng = random.new(u64(seed))
  wall = List.filled_by(draw(edit rng, 1, 8), _ => samples.draw_layer(edit rng))
  target = Target { frequency: Hundredths.units(draw(edit rng, 100, 2_000_000)) }
  _ = headroom(wall, [target], draw_incidence(edit rng), F64(draw(edit rng, 1, 40)))
}

test "no narrow resonance lifts a stack above its ceiling" (seed: u32) {
  var rng = random.new(u64(seed))
  wall = samples.draw_wall(edit rng)
  target = Target { frequency: samples.draw_frequency(edit rng) }
  _ = headroom(wall, [target], :diffuse, F64(draw(edit rng, 1, 400)))
}

test "no stack from a supplier is above its ceiling" (seed: u32) {
  var rng = random.new(u64(seed))
  wall = draw_supplier_wall(edit rng)
  targets = samples.draw_targets(edit rng)
  _ = headroom(wall, targets, draw_incidence(edit rng), F64(draw(edit rng, 1, 40)))
}

test "with the tones apart, no stack is above its ceiling at any one of them" (seed: u32) {
  var rng = random.new(u64(seed))
  wall = draw_any_wall(edit rng)
  all = tones.all(
    samples.draw_extreme_targets(edit rng),
    :diffuse,
    wall.sum(layer => layer.thickness),
  )
  bands = Bands.apart(all, all.map(_ => 1 + rng.below(3)))
  (fronts, backs) = halves(wall, rng.below(wall.size + 1), all, bands)
  each_span = spans.one_each(bands, all)
  for index, tone in all {
    ceiling = each_span[index].ceiling_with(fronts, backs)
    printed = absorption.means([wall], [Target { frequency: tone.frequency }], :diffuse, :fine)[0]
    expect ceiling >= (printed else 0.0) + band_margin / 2.0
    if printed is none { expect ceiling < 0.0005 }
  }
}

// Returns how far a tone's ceiling is above the wall's printed mean, with this many layers in
// front.
fn headroom_at(wall: List<Layer>, split: Size, tone: Tone, blocks: Size) -> F64 {
  tones = [tone]
  bands = Bands.apart(tones, [blocks])
  (fronts, backs) = halves(wall, split, tones, bands)
  printed = absorption.means([wall], [Target { frequency: tone.frequency }], :diffuse, :fine)[0]
  spans.one_each(bands, tones)[0].ceiling_with(fronts, backs) - (printed else 0.0)
}

fn tone_for(wall: [Layer], frequency: Hertz) -> Tone {
  Tone(frequency, 1.0, :diffuse, wall.sum(layer => layer.thickness))
}

test "however narrow the bands are, no stack is above its ceiling" (seed: u32) {
  var rng = random.new(u64(seed))
  wall = draw_any_wall(edit rng)
  blocks = samples.draw_or_end(edit rng, 4, 216)
  tone = tone_for(wall, samples.draw_frequency(edit rng)).through(:bands(blocks))
  expect headroom_at(wall, rng.below(wall.size + 1), tone, blocks) >= band_margin / 2.0
}

// Draws a frequency at which all the layers' models hold, if there is one.
fn draw_in_range(edit rng: random.Rng, wall: [Layer]) -> Hertz? {
  var range = models.Range { low: 1, high: 20_000 }
  for layer in wall { range = range.overlap(layer.model.range(layer.thickness)) }
  if range.low > range.high { return none }
  Hundredths.units(samples.draw_or_end(edit rng, range.low.units, range.high.units))
}

test "no stack is above its ceiling from points, with or without gaps" (seed: u32) {
  var rng = random.new(u64(seed))
  walls: List<List<Layer>> = [
    draw_supplier_wall(edit rng),
    wall_of(samples.draw_extreme_stock(edit rng, rows: 6, depth: 1500)),
    samples.draw_wall(edit rng),
    List.filled_by(draw(edit rng, 1, 30), _ => {
      Layer { ..samples.draw_layer(edit rng), thickness: draw(edit rng, 1, 30) }
    }),
  ]

  for wall in walls + walls.map(each => each.filter(layer => layer.model is not :air)) {
    if wall.is_empty() { continue }
    frequency = draw_in_range(edit rng, wall) else samples.draw_frequency(edit rng)
    tone = tone_for(wall, frequency).through(:points)
    split = rng.below(wall.size + 1)
    expect headroom_at(wall, split, tone, Lens.points.blocks()) >= 0.9 * point_margin
  }
}

const graded_wools: List<Layer> = [5000, 5500, 30_000, 9000, 50_000][..].map(resistivity => Layer {
  model: :allard_champoux(resistivity),
  thickness: 20,
})

test "in the treble, it takes narrow bands or points to bring a ceiling within a score's last digit" {
  tone = tone_for(graded_wools, 5000)
  expect headroom_at(graded_wools, 2, tone, 1) > 0.01
  expect headroom_at(graded_wools, 2, tone.through(:bands(216)), 216) < 0.0005
  expect headroom_at(graded_wools, 2, tone.through(:points), Lens.points.blocks()) < 0.00005
}

test "a tone's bands fill its blocks, however many angles it has" {
  for hz in 1..=400 {
    all = tones.all([Target { frequency: Hundredths.units(5000 * hz) }], :diffuse, 300)
    for blocks in 1..=3 {
      expect Bands.apart(all, [blocks]).cuts[0].size == blocks * lanes
    }
  }
}

test "a target that's out of range adds nothing to a ceiling, wherever the layer is" {
  foam = Layer { model: :miki(30_000), thickness: 80 }
  wool = Layer { model: :allard_champoux(10_000), thickness: 80 }
  wall = each([foam, wool], [wool, foam])
  all = tones.all(
    [Target { frequency: 299.99, weight: 9 }, Target { frequency: 300 }],
    each(:diffuse, :at(0)),
    160,
  )
  for split in 0..=2 {
    expect 0.05 < ceiling_of(wall, split, all, Bands.pooled(all, 24.0)) < 0.101
  }
}

test "a resonance behind an opaque front doesn't magnify rounding" {
  sheet = Model.perforated(Holes { diameter: 3.51, open: 30.41 })
  wall: List<Layer> = [
    Layer { model: :miki(354_607), thickness: 303 },
    Layer { model: :air, thickness: each(49, 1129, 4126) },
    Layer { model: sheet, thickness: 4 },
    Layer { model: :air, thickness: each(1, 704) },
    Layer { model: :miki(25_769), thickness: 1 },
  ]

  for fineness in 1..=40 by 3 {
    _ = headroom(wall, [Target { frequency: 9737.29 }], :diffuse, F64(fineness))
  }
}

test "a circle holds all its points, and is as small as it can be for a line" (
  points: [(i8, i8); 5],
) {
  scattered = points[..].map(point => Complex(F64(point.0), F64(point.1)))
  circle = circle_around(scattered)
  expect scattered.all(point => (point - circle.center).abs() <= circle.radius + 1e-9)
  expect circle_around([Complex(0.0), Complex(1.0), Complex(4.0)]).radius == 2.0
}

test "a circle along a curve holds the peak between two samples" {
  curve = List.filled_by(6, at => Complex((0.3 * (F64(at) - 2.5)).cos()))
  (start, end) = each((2, 3), (0, 5), (0, 3))
  circle = circle_along(curve, start, end)
  expect (complex.one - circle.center).abs() <= circle.radius
}

test "a ceiling is close, and closer with more bands or at a single angle" {
  board = Layer { model: :perforated(Holes { diameter: 5, open: 1 }), thickness: 9 }
  wool = Layer { model: :allard_champoux(20_000), thickness: 40 }
  foam = Layer { model: :miki(12_000), thickness: 30 }
  wall: List<Layer> =
    each([wool, foam].list(), [board, wool, Layer { model: :air, thickness: 20 }].list())
  frequencies: List<Hertz> = [63, 125, 250, 500, 1000]
  targets = frequencies.map(frequency => Target { frequency })
  expect headroom(wall, targets, :diffuse, 4.0) < 0.03
  expect headroom(wall, targets, :diffuse, 16.0) < 0.008
  expect headroom(wall, targets, :at(30), 4.0) < 0.0005
}

test "the most that may be missed is what has that ceiling" {
  all = tones.all([Target { frequency: 125 }], :diffuse, 100)
  span = spans.over_all(Bands.pooled(all, 4.0), all)
  mean = each(0.0005, 0.01, 0.5, 1.0)
  expect span.ceiling(span.most_missed(mean)).is_near(mean, 1e-6)
}

import random
import ./field { Degrees }
import ./models { HoleDiameter, Holes, Hundredths, OpenPercent, to_float }
import ./plain
import ./samples { draw, draw_layer }

// What's shown has to be within 0.001, and rounding to the CSV's three decimals can use half of
// that.
const tolerance = 0.0005

fn air(thickness: Millimeters) -> Layer { Layer { model: :air, thickness } }

fn wool(thickness: Millimeters) -> Layer { Layer { model: :miki(10_000), thickness } }

fn fiber(thickness: Millimeters) -> Layer { Layer { model: :allard_champoux(20_000), thickness } }

const board = Layer { model: :perforated(Holes { diameter: 5, open: 2 }), thickness: 9 }
const foil = Layer { model: :perforated(Holes { diameter: 0.4, open: 1 }), thickness: 1 }

const octaves: List<Hertz> = [31.5, 63, 125, 250, 500, 1000, 2000, 4000]

fn curve(layers: Layers, frequencies: [Hertz], incidence: Incidence) -> List<CurvePoint> {
  curves([layers], frequencies, incidence)[0]
}

fn expect_plain_curve(layers: Layers, frequencies: [Hertz], degrees: Degrees) {
  for point in curve(layers, frequencies, :at(degrees)) {
    expected = plain.absorption_at(layers, to_float(point.frequency), F64(degrees).to_radians())
    expect (F64(point.absorption) - expected).abs() <= tolerance
    expect not point.is_in_range or -1e-6 <= point.absorption <= 1.0 + 1e-6
  }
}

test "any layers agree with the plain version" (
  layers: Layers,
  frequencies: List<Hertz>,
  degrees: Degrees,
) {
  expect_plain_curve(layers, frequencies + octaves, degrees)
}

test "stacks drawn from the whole of every range agree with the plain version" {
  var rng = random.new(1)
  for _ in 0..1000 {
    layers = List.filled_by(draw(edit rng, 1, 12), _ => draw_layer(edit rng))
    frequencies: List<Hertz> =
      List.filled_by(8, _ => Hundredths.units(draw(edit rng, 100, 2_000_000)))
    expect_plain_curve(layers, frequencies, rng.below(90))
  }
}

test "the most layers that a stack can have agree with the plain version" {
  pair = each([foil, air(1)], [Layer { ..board, thickness: 1 }, air(1)], [fiber(1), air(1)])
  expect_plain_curve(List.filled_by(10_000, index => pair[index % 2]), [20, 250, 4000], 40)
}

test "a gap of a quarter or half a wavelength doesn't overflow" {
  front = each(board, wool(50), air(100), air(200))
  expect_plain_curve([front, air(100)], [857.5, 1715], 0)
}

test "a diffuse field agrees with the plain version" {
  layers: Layers = each(
    [wool(50)].list(),
    [fiber(50), air(50)].list(),
    [board, fiber(40), air(50)].list(),
    [foil, air(99)].list(),
    [board, air(91)].list(),
    [Layer { model: :perforated(Holes { diameter: 4, open: 0.05 }), thickness: 3 }, air(30)].list(),
    [foil, air(30), board, air(60)].list(),
  )

  for point in curve(layers, octaves, :diffuse) {
    expected = plain.diffuse_absorption(layers, to_float(point.frequency), 4000)
    expect (F64(point.absorption) - expected).abs() <= tolerance
  }
}

// The plain version has to take more steps for a wall that has more resonances.
fn expect_plain_diffuse(layers: Layers, frequency: Hertz) {
  wavelengths = models.in_wavelengths(layers.sum(layer => layer.thickness), frequency)
  steps = 10_000 + (500.0 * wavelengths).to_int_clamped(0, 300_000)
  expected = plain.diffuse_absorption(layers, to_float(frequency), steps)
  expect F64(curve(layers, [frequency], :diffuse)[0].absorption).is_near(expected, tolerance)
}

test "any wall agrees with the plain version in a diffuse field" (seed: u32) {
  set_time_limit(120s)
  var rng = random.new(u64(seed))
  expect_plain_diffuse(samples.draw_wall(edit rng), samples.draw_frequency(edit rng))
}

fn sheet(diameter: HoleDiameter, open: OpenPercent, thickness: Millimeters) -> Layer {
  Layer { model: :perforated(Holes { diameter, open }), thickness }
}

// With 2,048 angles, and no closer look, the first three were off by 0.002 to 0.005.
test "deep empty cavities agree with the plain version in a diffuse field" {
  set_time_limit(120s)
  expect_plain_diffuse(
    [sheet(4.2, 18.72, 29), air(2495), sheet(1.22, 2.65, 3), air(265)],
    12_093.56,
  )
  expect_plain_diffuse([sheet(0.36, 9.69, 20), air(8229), sheet(0.07, 0.05, 2), air(14)], 1750.4)
  expect_plain_diffuse([sheet(1.37, 0.51, 4), air(5022), sheet(3.77, 55.87, 5), air(2)], 1760.97)
  expect_plain_diffuse([sheet(1, 10, 1), air(9999)], 20_000)
}

test "the angles that the search sifts with are enough for ordinary cavities" {
  layers: Layers =
    each([foil, air(99)].list(), [board, air(91)].list(), [foil, air(30), board, air(60)].list())
  for point in curve(layers, octaves, :diffuse) {
    angles = Incidence.diffuse.angles(point.frequency, :sifting(100))
    sifted = Batch([layers]).absorbed(point.frequency, angles)[0]
    expect F32(sifted).is_near(point.absorption, tolerance)
  }
}

fn expect_sifted_well(wall: Layers, frequency: Hertz) {
  angles = Incidence.diffuse.angles(frequency, :sifting(wall.sum(layer => layer.thickness)))
  sifted = Batch([wall]).absorbed(frequency, angles)[0]
  point = curve(wall, [frequency], :diffuse)[0]
  expect F32(sifted).is_near(point.absorption, 0.0001)
}

test "any wall is sifted within 0.0001 of what's printed" (seed: u32) {
  var rng = random.new(u64(seed))
  expect_sifted_well(samples.draw_wall(edit rng), samples.draw_frequency(edit rng))
}

// With no closer look, these were 0.026 too high and 0.014 too low.
test "a nearly solid sheet over a gap is sifted within 0.0001 of what's printed" {
  expect_sifted_well([sheet(26.2, 0.02, 5), air(12)], 51.56)
  expect_sifted_well([sheet(6.02, 0.04, 4), air(6)], 247.21)
}

// These come from a separate script, which integrated over 20,000 angles.
test "a diffuse field has the values that were worked out apart from this program" {
  expect curve([wool(50)], [500], :diffuse)[0].absorption.is_near(0.5895, 0.001)
  expect curve([board, wool(40), air(50)], [250], :diffuse)[0].absorption.is_near(0.8485, 0.001)
  expect curve([foil, air(400)], [2000], :diffuse)[0].absorption.is_near(0.2504, 0.001)
}

test "a bare gap absorbs nothing, and very deep light wool nearly everything" {
  expect curve([air(100)], [500], :at(0))[0].absorption < 1e-5
  expect curve([wool(2000)], [8000], :at(0))[0].absorption > 0.99
}

test "a layer acts the same when it's cut in two" {
  whole = curve([board, wool(80)], octaves, :diffuse)
  for index, point in curve([board, wool(30), wool(50)], octaves, :diffuse) {
    expect (point.absorption - whole[index].absorption).abs() < 1e-5
  }
}

test "a target that's out of range adds nothing to the score, but keeps its weight" {
  layers: Layers = [wool(100)]
  [low, high] = curve(layers, [80, 125], :diffuse) else panic("there are two frequencies")
  expect not low.is_in_range and low.absorption > 0.1 and high.is_in_range

  targets = [Target { frequency: 125 }, Target { frequency: 80, weight: 3 }]
  expect scores([layers], targets, :diffuse)[0] == round_score(high.absorption / 4.0)
  expect scores([layers], targets[1..], :diffuse)[0] is none
}

test "walls that are worked out together get what each would alone" {
  walls: List<Layers> = [[board, wool(40), air(50)], [wool(40)], [air(50), wool(40), air(50)]]
  incidence: Incidence = each(:diffuse, :at(60))
  frequencies = octaves[2..5]
  expect curves(walls, frequencies, incidence)
    == walls.map(wall => curve(wall, frequencies, incidence))
}

test "a closer look at one wall doesn't change another's result" (seed: u32) {
  var rng = random.new(u64(seed))
  walls: List<Layers> = List.filled_by(3, _ => samples.draw_wall(edit rng))
  frequencies = [samples.draw_frequency(edit rng)]
  expect curves(walls, frequencies, :diffuse)
    == walls.map(wall => curve(wall, frequencies, :diffuse))
}

test "many small weights aren't lost beside a large one" {
  heavy = [Target { frequency: 63, weight: 1_000_000 }].list()
  targets = heavy + List.filled(2000, Target { frequency: 4000 })
  absorbed = curve([wool(50)], [4000], :at(0))[0].absorption
  expect absorbed > 0.9 and scores([[wool(50)]], targets, :at(0))[0] == 0.002
}

test "a value that's out of range can't reach a sum, even as a NaN" {
  targets = [Target { frequency: 99.99 }, Target { frequency: 100, weight: 2 }]
  poison = each(F64.nan(), F64.infinity(), 0.3)
  expect trusted_sum([wool(50)], targets, [poison, 0.25]) == 0.5
}

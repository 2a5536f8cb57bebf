import random
import ./absorption { Layers, Score, Weight }
import ./brief { Brief }
import ./limits { Limits }
import ./models { Hertz, Holes, Hundredths, Model, to_float }
import ./plain
import ./samples { every_path }
import ./shortlist { Entry, Rank, Shortlist }
import ./stacks { Piece, Stack }
import ./stock { Money, Offer }

// What the ranking goes by, in order.
type Standing = (Int, Money, Int, Int)

fn standing(stack: Stack, score: Score, cost: Money) -> Standing {
  (-score.units, cost, stack.sum(piece => piece.thickness), stack.size)
}

fn printed_standing(rated: Rated, materials: [Material]) -> Standing {
  score = rated.score else panic("a proposal has a score")
  standing(rated.stack, score, stacks.cost(rated.stack, materials) else panic("it's stocked"))
}

// Scores each stack by itself, and sorts them all.
fn exhaustive(
  materials: [Material],
  targets: [Target],
  incidence: Incidence,
  limits: Limits,
  places: Places,
) -> List<Standing> {
  var scored = List<(Standing, Stack)>()
  for (stack, cost) in samples.buildable(materials, limits) {
    walls = [stacks.layers(stack, materials)]
    score = absorption.scores(walls, targets, incidence)[0] else continue
    scored.push((standing(stack, score, cost), stack))
  }

  var seen = List<Layers>(), standings = List<Standing>()
  for (place, stack) in scored.sorted_by(each => each.0) {
    layers = stacks.layers(stack, materials)
    if seen.size == places or seen.has(layers) { continue }
    seen.push(layers)
    standings.push(place)
  }

  standings
}

fn expect_exhaustive(
  materials: [Material],
  targets: [Target],
  incidence: Incidence,
  limits: Limits,
  places: Places,
) {
  found = best(materials, targets, incidence, limits, places).best
    .map(rated => printed_standing(rated, materials))
  expect found == exhaustive(materials, targets, incidence, limits, places)
}

fn targets_at(frequencies: [Hertz]) -> List<Target> {
  frequencies.map(frequency => Target { frequency })
}

table Product | model: Model {
  gap         | :air
  wool        | :allard_champoux(20_000)
  foam        | :miki(12_000)
  felt        | :miki(40_000)
  board       | :perforated(Holes { diameter: 4, open: 0.5 })
  foil        | :perforated(Holes { diameter: 0.5, open: 1 })
}

type Few = Int where 1 <= it <= 4
type Tens = Int where 1 <= it <= 12

test "any small stock gives what trying everything gives" (
  rows: [(Product, Few, Few); 6],
  depth: Tens,
  pieces: Few,
  budget: Tens?,
  places: Tens,
) {
  var materials =
    Product.all.map(product => Material { name: product.name, model: product.model, offers: [] })
  for (product, tens, price) in rows {
    edit material = materials[Int(product)]
    offer = Offer { thickness: 10 * tens, price: Money.units(price) }
    if material.price(offer.thickness) is none { material.offers.push(offer) }
  }

  limits = Limits { depth: 10 * depth, pieces, budget: budget.map(cents => Money.units(cents)) }

  expect_exhaustive(materials, targets_at([40, 100, 250, 3000]), :at(30), limits, places)
}

test "a diffuse field gives what trying everything gives, at the edge of the depth" {
  limits = Limits { depth: each(99, 100), pieces: 4, budget: each(none, 20.00) }
  expect_exhaustive(samples.materials(), targets_at([125, 63]), :diffuse, limits, each(3, 100))
}

test "each proposal's score is the plain version's, at the targets within its range" {
  materials = samples.materials()
  targets = [Target { frequency: 250, weight: 3 }, Target { frequency: 63 }]
  ranked = best(materials, targets, :diffuse, Limits { depth: 100, pieces: 3 }, 20).best
  expect ranked.size == 20
  for rated in ranked {
    layers = stacks.layers(rated.stack, materials)
    has_foam = rated.stack.any(piece => materials[piece.material].name == "foam")
    low = if has_foam { 0.0 } else { plain.diffuse_absorption(layers, 63.0, 200) }
    expected = (3.0 * plain.diffuse_absorption(layers, 250.0, 200) + low) / 4.0
    expect rated.score is some(score) and (F64(score.units) / 1000.0).is_near(expected, 0.001)
  }
}

test "at the ends of the limits, each score is the plain version's at the targets in range" (
  seed: u32,
) {
  Case { materials, targets, limits, places, .. } = extreme_case(seed)
  for rated in best(materials, targets, :at(45), limits, places).best {
    layers = stacks.layers(rated.stack, materials)
    trusted = targets.filter(target => plain.is_in_range(layers, target.frequency))
    sum = trusted.sum(target => {
      F64(target.weight)
        * plain.absorption_at(layers, to_float(target.frequency), 45.0.to_radians())
    })

    expected = sum / F64(targets.sum(target => target.weight))
    expect not trusted.is_empty()
    expect rated.score is some(score) and (F64(score.units) / 1000.0).is_near(expected, 0.001)
  }
}

// Every stack has a fibrous layer, and so is out of range at each of these frequencies.
test "what stacks would absorb out of range doesn't change what's proposed" {
  materials = samples.materials()
    .filter(material => material.model is not :miki(_) and material.model is not :air)
  limits = Limits { depth: 100, pieces: 4 }
  incidence: Incidence = each(:diffuse, :at(0))
  outside: List<Hertz> = [1, 44.99, 11_000.01, 20_000]
  outcomes = outside.map(hz => best(materials, targets_at([hz, 125]), incidence, limits, 5))
  expect outcomes[0].best.size == 5 and outcomes.all(outcome => outcome == outcomes[0])
}

// Sifting used to give the sheet over its gap 0.067 for 0.041, and so drop the felt.
test "a narrow resonance doesn't push out a better stack" {
  materials = samples.materials_of([
    "sheet,perforated,5,1,,26.2,0.02", "air,air,12,1,,,", "felt,allard_champoux,17,1,1600000,,",
  ])

  ranked = best(materials, targets_at([51.56]), :diffuse, Limits { depth: 17, pieces: 2 }, 1).best
  expect ranked.map(rated => stacks.text(rated.stack, materials)) == ["felt:17"]
}

test "a stack that only looks better out of range doesn't win" {
  materials = samples.materials_of(
    ["thick,miki,100,1,12000", "thin,allard_champoux,20,9,12000"],
    samples.short_header,
  )

  (targets, limits) = (targets_at([100]), Limits { depth: 100, pieces: 1 })
  walls =
    ["thick:100", "thin:20"].map(text => stacks.layers(stacks.parse(text, materials), materials))
  curves = absorption.curves(walls, [100], :diffuse)
  expect curves[0][0].absorption > 2.0 * curves[1][0].absorption
  expect best(materials, targets, :diffuse, limits, 5).best
      .map(rated => stacks.text(rated.stack, materials))
    == ["thin:20"]
}

// The dear one's mean is a hair under 0.9335.
test "a tie in the printed scores goes to the cheaper stack" {
  materials = samples.materials_of(
    ["dear,allard_champoux,38,20,20000", "cheap,allard_champoux,38,5,19900"],
    samples.short_header,
  )

  ranked = best(materials, targets_at([2594]), :diffuse, Limits { depth: 56, pieces: 1 }, 1).best
  expect ranked == [Rated { stack: stacks.parse("cheap:38", materials), score: 0.933 }]
}

test "a layer is shown once, whatever its pieces are called" {
  materials = samples.materials_of(
    ["slab25,allard_champoux,25,3.20,9000", "slab50,allard_champoux,50,5.60,9000"],
    samples.short_header,
  )

  ranked = best(materials, targets_at([250]), :diffuse, Limits { depth: 75, pieces: 4 }, 3).best
  expect ranked.map(rated => stacks.text(rated.stack, materials))
    == ["slab50:50 + slab25:25", "slab50:50", "slab25:25"]
}

test "an empty stock, or one that doesn't fit, gives nothing" {
  materials = each([], samples.materials())
  expect best(materials, targets_at([125]), :diffuse, Limits { depth: 24, pieces: 4 }, 5)
    == Outcome { best: [], compared: Count { stacks: 0 } }
}

// The plain version of the whole search: it offers every stack in turn, at its printed score.
fn offer_every_stack(brief: Brief, edit shortlist: Shortlist) {
  paths = every_path(brief.choices, brief.limit)
  walls: List<Layers> = paths.map(path => path.map(at => brief.choices[at].layer))
  for index, printed in absorption.scores(walls, brief.targets, brief.incidence) {
    score = printed else continue
    slabs = paths[index].map(at => brief.choices[at])
    stack = slabs.flat_map(slab => slab.pieces)
    cost = Money.units(slabs.sum(slab => slab.amount.cost))
    rank = Rank { score, cost, depth: stacks.depth(stack), pieces: stack.size }
    shortlist.offer(Entry { rank, stack, layers: walls[index], path: paths[index] })
  }
}

// All that a search is given.
data Case {
  materials: List<Material>,
  targets: List<Target>,
  incidence: Incidence,
  limits: Limits,
  places: Places,
}

fn ordinary_case(seed: u32) -> Case {
  var rng = random.new(u64(seed))
  (materials, limits) = samples.draw_stock_and_limits(edit rng)
  targets = samples.draw_targets(edit rng)
  incidence = samples.draw_incidence(edit rng)
  Case { materials, targets, incidence, limits, places: samples.draw(edit rng, 1, 20) }
}

fn extreme_case(seed: u32) -> Case {
  var rng = random.new(u64(seed))
  (materials, limits) = samples.draw_extreme_stock_and_limits(edit rng)
  targets = samples.draw_extreme_targets(edit rng)
  incidence: Incidence = if rng.below(3) == 0 {
    :at(samples.draw_or_end(edit rng, 1, 90) - 1)
  } else {
    :diffuse
  }

  Case { materials, targets, incidence, limits, places: samples.draw_or_end(edit rng, 1, 100) }
}

fn Case.expect_every_offer(self) {
  limit = @limits.amount()
  all = choices.all(@materials, @targets, limit)
  brief = Brief { choices: all, targets: @targets, incidence: @incidence, limit }
  var expected = Shortlist(@places)
  offer_every_stack(brief, edit expected)
  expect ranking.best(brief, @places).entries == expected.entries
}

test "any stock gives the very stacks that offering each in turn gives, ties and all" (seed: u32) {
  ordinary_case(seed).expect_every_offer()
}

test "the ends of the limits give the very stacks that offering each in turn gives" (seed: u32) {
  set_time_limit(120s)
  extreme_case(seed).expect_every_offer()
}

test "stacks with more pieces than the trees hold give what offering each in turn gives" {
  materials = samples.materials_of([
    "felt,allard_champoux,9,2,60000,,", "air,air,11,1,,,", "foil,perforated,1,3,,0.5,2",
  ])

  limits = Limits { depth: 80, pieces: 10, budget: each(none, 18.00) }
  Case {
    materials,
    targets: targets_at([500, 2000]),
    incidence: :at(20),
    limits,
    places: 30,
  }.expect_every_offer()
}

// So many stacks pass the first bar that each thread has to score some, and raise its own.
test "a bar that rises in the middle of a walk loses no stack" {
  set_time_limit(120s)
  materials = List.filled_by(150, index => Material {
    name: "m{index}",
    model: :allard_champoux(2000 + 500 * (index * 61 % 150)),
    offers: [Offer { thickness: 10 + index * 7 % 31, price: Money.units(100 * (index % 5)) }],
  })

  limits = Limits { depth: 45, pieces: 3 }
  Case {
    materials,
    targets: targets_at([500]),
    incidence: :at(0),
    limits,
    places: each(1, 16),
  }.expect_every_offer()
}

// This is rule 5 as a user would check it, by giving `predict` every stack that they could build.
// It has none of the search's slabs, ceilings or angles.
fn Case.expect_unbeaten(self) {
  buildable = samples.buildable(@materials, @limits).map(each => each.0)
  predicted = stacks.rate(buildable, @materials, @targets, @incidence)
  shown = best(@materials, @targets, @incidence, @limits, @places).best
  walls = shown.map(rated => stacks.layers(rated.stack, @materials))
  expect shown.size <= @places and Set.of(walls).size == shown.size
  expect shown.all(rated => rated.score is not none and predicted.has(rated))

  for rated in predicted {
    score = rated.score else continue
    if walls.has(stacks.layers(rated.stack, @materials)) { continue }
    expect shown.size == @places
    expect shown.all(each => each.score is some(held) and score <= held)
  }
}

test "no stack that's left out would print a higher score than one that's shown" (seed: u32) {
  set_time_limit(120s)
  ordinary_case(seed).expect_unbeaten()
}

test "at the ends of the limits, no stack that's left out would print a higher score" (seed: u32) {
  set_time_limit(120s)
  extreme_case(seed).expect_unbeaten()
}

// All that a user is told, apart from the names.
fn Case.figures(self) -> (List<Standing>, Count) {
  outcome = best(@materials, @targets, @incidence, @limits, @places)
  (outcome.best.map(rated => printed_standing(rated, @materials)), outcome.compared)
}

test "giving each row of the stock a name of its own changes no figure" (seed: u32) {
  case = ordinary_case(seed)
  materials = case.materials.flat_map(material => material.offers.map(offer => {
    Material { name: "{material.name}_{offer.thickness}", model: material.model, offers: [offer] }
  }))

  expect Case { ..case, materials }.figures() == case.figures()
}

// Draws a few felts that are nearly alike, and tunes a target's weight until the middle one is as
// close as it can be to where its printed score steps.
fn rounding_case(seed: u32) -> Case {
  var rng = random.new(u64(seed))
  (thickness, resistivity) = (samples.draw(edit rng, 10, 100), samples.draw(edit rng, 9000, 90_000))
  materials = List.filled_by(3, index => Material {
    name: "m{index}",
    model: :allard_champoux(resistivity + 5 * index),
    offers: [Offer { thickness, price: Money.units(rng.below(1000)) }],
  })

  walls = [stacks.layers([Piece { material: 1, thickness }], materials)]
  hz = samples.draw(edit rng, 100, 5000)
  first = absorption.scores(walls, close_targets(hz, 1), :diffuse)
  var low = 1, high = 1_000_000
  while high - low > 1 {
    middle = (low + high) / 2
    is_same = absorption.scores(walls, close_targets(hz, middle), :diffuse) == first
    if is_same { low = middle } else { high = middle }
  }

  targets = close_targets(hz, low + rng.below(2))
  limits = Limits { depth: thickness, pieces: 1 }
  Case { materials, targets, incidence: :diffuse, limits, places: 1 + rng.below(2) }
}

fn close_targets(hz: Int, second_weight: Weight) -> List<Target> {
  [
    Target { frequency: Hundredths.units(100 * hz), weight: 1_000_000 },
    Target { frequency: Hundredths.units(103 * hz), weight: second_weight },
  ]
}

test "where a score is about to round the other way, the printed one decides" (seed: u32) {
  case = rounding_case(seed)
  all = case.materials
    .map(material => "{material.name}:{case.limits.depth}")
    .map(text => stacks.parse(text, case.materials))
  expected = stacks.rate(all, case.materials, case.targets, case.incidence)
    .map(rated => printed_standing(rated, case.materials))
  expect case.figures().0 == expected.sorted().first_items(case.places)
}

import random
import ./absorption { Layers }
import ./limits { Limits }
import ./plain
import ./samples { draw }
import ./stacks
import ./stock { Material, Money, Offer }

// The plain version, which builds every stack from stocked pieces and has none of the search's
// slabs. Those that have the same layers are one.
fn different_stacks(materials: [Material], targets: [Target], limits: Limits) -> Int {
  var seen = Set<Layers>()
  for (stack, _) in samples.buildable(materials, limits) {
    layers = stacks.layers(stack, materials)
    if targets.any(target => plain.is_in_range(layers, target.frequency)) { seen.add(layers) }
  }

  seen.size
}

fn expect_count(materials: [Material], targets: [Target], limits: Limits, few_steps: Size) {
  limit = limits.amount()
  all = choices.all(materials, targets, limit)
  expected = different_stacks(materials, targets, limits)
  expect count(all, targets, limit) == Count { stacks: expected }

  // One that runs out of steps says so, and is never too high.
  hurried = count(all, targets, limit, max_steps: few_steps)
  expect if hurried.is_exact { hurried.stacks == expected } else { hurried.stacks <= expected }
}

test "the count is that of the different stacks that can be built" (seed: u32) {
  set_time_limit(120s)
  var rng = random.new(u64(seed))
  materials = samples.draw_stock(edit rng, rows: 10)
  targets = samples.draw_targets(edit rng)
  limits = Limits {
    depth: draw(edit rng, 20, 300),
    pieces: 1 + rng.below(5),
    budget: Money.units(draw(edit rng, 100, 30_000)),
  }

  expect_count(materials, targets, limits, draw(edit rng, 1, 10_000))
}

// Thicker pieces are mostly dearer for each mm, so the pieces and the budget pull against each
// other.
test "it's so where most layers can be cut in several ways" (seed: u32) {
  set_time_limit(120s)
  var rng = random.new(u64(seed))
  pieces = 2 + rng.below(6)
  (kinds, sizes) = [(4, 4), (4, 4), (3, 3), (2 + rng.below(2), 3), (2, 3), (2, 2)][pieces - 2]
  materials = List.filled_by(kinds, index => Material {
    name: "m{index}",
    model: samples.draw_model(edit rng),
    offers: List.filled_by(sizes, size => Offer {
      thickness: 10 * (size + 1),
      price: Money.units((size + 1) * (size + 1 + rng.below(3))),
    }),
  })

  budget = if rng.below(4) == 0 {
    none
  } else {
    Money.units(draw(edit rng, 2 * pieces, 12 * pieces))
  }

  limits = Limits { depth: draw(edit rng, 10 * pieces, 30 * pieces), pieces, budget }
  expect_count(materials, samples.draw_targets(edit rng), limits, draw(edit rng, 1, 1000))
}

test "a ledger counts what's within a depth and a cost, across its pages" {
  var rng = random.new(1)
  deepest = each(3, 100, 700)
  amounts = List
    .filled_by(each(0, 31, 32, 33, 500), _ => Amount {
      depth: 1 + rng.below(deepest),
      pieces: 1,
      cost: rng.below(60),
    })
    .sorted_by(amount => amount.cost)

  ledger = Ledger(amounts)
  for cost in 0..=60 {
    left = Amount { depth: rng.below(deepest + 2), pieces: 1, cost }
    expect ledger.count(left) == amounts.count(amount => amount.fits(left))
  }
}

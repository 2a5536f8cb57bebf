import random
import ./models { Range }
import ./samples

// The plain version, which visits every stack, from the wall outward.
fn visited(all: [Choice], targets: [Target], left: Amount, behind: Kind, range: Range) -> Int {
  var total = 0
  for choice in all {
    shared = range.overlap(choice.range)
    if choice.kind == behind or not choice.amount.fits(left) { continue }
    if not targets.any(target => shared.has(target.frequency)) { continue }
    total += Int(choice.layer.model is not :air)
    total += visited(all, targets, left.minus(choice.amount), choice.kind, shared)
  }

  total
}

test "the count is what visiting every stack gives" (seed: u32) {
  var rng = random.new(u64(seed))
  materials = samples.draw_stock(edit rng, rows: 10)
  targets = samples.draw_targets(edit rng)
  room = Amount {
    depth: samples.draw(edit rng, 20, 300),
    pieces: 1 + rng.below(5),
    cost: samples.draw(edit rng, 100, 30_000),
  }

  all = choices.all(materials, targets, room)
  stacks = visited(all, targets, room, choices.sheet, models.every_frequency)
  expect count(all, targets, room) == Count { stacks }

  // One that runs out of steps says so, and is never too high.
  hurried = count(all, targets, room, max_steps: samples.draw(edit rng, 1, 10_000))
  expect if hurried.is_exact { hurried.stacks == stacks } else { hurried.stacks <= stacks }
}

test "a ledger counts what's within a depth and a cost, across its pages" {
  var rng = random.new(1)
  deepest = each(3, 100, 700)
  amounts = List
    .filled_by(each(0, 31, 32, 33, 500), _ => Amount {
      depth: 1 + rng.below(deepest),
      pieces: 1,
      cost: rng.below(60),
    })
    .sorted_by(amount => amount.cost)

  ledger = Ledger(amounts)
  for cost in 0..=60 {
    left = Amount { depth: rng.below(deepest + 2), pieces: 1, cost }
    expect ledger.count(left) == amounts.count(amount => amount.fits(left))
  }
}

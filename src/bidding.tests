import random
import ./absorption { Layers }
import ./frontier { Bid }
import ./models { Hundredths }
import ./samples { draw }
import ./stock { Material, Money, Offer }

// Offers every stack in turn, at the area that its printed scores give.
fn expect_every_offer(materials: [Material], limit: Amount, needs: [Need], wall: Wall) {
  all = choices.all(materials, needs.map(need => Target { frequency: need.frequency }), limit)
  paths = samples.every_path(all, limit)
  walls: List<Layers> = paths.map(path => path.map(at => all[at].layer))
  var expected = Frontier(wall)
  for index, scores in absorption.scores_at_each(walls, needs.map(need => need.frequency)) {
    areas = List.filled_by(needs.size, at => needs[at].area(scores[at]))
    if areas.any(area => area is none) { continue }
    var used = choices.nothing
    for at in paths[index] { used = used.plus(all[at].amount) }
    area = areas.filter_map(each => each).max() else panic("there's a need")
    expected.offer(Bid { area, used, path: paths[index] })
  }

  // With no patience, it stops for a closeup whenever a stack is scored in vain.
  (every_bid, usual) = (expected.bids.size + 1, focus.usual_patience)
  for (wanted, patience) in [(1, usual), (2, usual), (4, 1), (every_bid, usual), (every_bid, 0)] {
    found = hold(all, limit, needs, wall, wanted, patience)
    expect found.bids.first_items(wanted) == expected.bids.first_items(wanted)
    if found.bids.is_empty() { expect found.least_over == expected.least_over }
  }
}

// Pieces that are alike in price and thickness, on a small area, tie in every order.
test "a stock that's full of ties gives the very bids that offering each stack gives" (seed: u32) {
  set_time_limit(120s)
  var rng = random.new(u64(seed))
  (pieces, price) = (3 + rng.below(3), Money.units(100 * rng.below(2)))
  materials = List.filled_by([9, 5, 4][pieces - 3], index => Material {
    name: "m{index}",
    model: if rng.below(6) == 0 { :air } else { :allard_champoux(draw(edit rng, 4000, 90_000)) },
    offers: [Offer { thickness: 20 + 5 * (rng.below(5) / 4), price }],
  })

  needs = List.filled_by(1 + rng.below(2), octave => Need {
    frequency: Hundredths.units(12_500 << octave),
    lacking: draw(edit rng, 500, 20_000),
  })

  limit = Amount { depth: 110, pieces, cost: Int.max_value() }
  expect_every_offer(materials, limit, needs, draw(edit rng, 5, 100))
}

// Nearly any five of these need less wall than any four, so a thread soon has too many waiting.
test "a frontier that moves in the middle of a walk loses no bid" {
  set_time_limit(120s)
  materials = List.filled_by(10, index => Material {
    name: "m{index}",
    model: :allard_champoux(20_000 + 2000 * (index * 7 % 10)),
    offers: [Offer { thickness: 20, price: Money.units(100 + index * 37 % 50) }],
  })

  needs = [Need { frequency: 125, lacking: 300_000 }]
  expect_every_offer(materials, Amount { depth: 100, pieces: 5, cost: 1000 }, needs, each(1, 9000))
}

// In up to two pieces, the first bids are 40 mm of the thin wool and then the thick. Three thin
// pieces push out both, and the dear wool moves up, though it comes to far more than either did.
test "a bid that was passed over is found if those before it are pushed out" {
  materials = samples.materials_of(
    [
      "thin,allard_champoux,20,1,20000", "thick,allard_champoux,50,5,20001",
      "dear,allard_champoux,15,100,60000",
    ],
    samples.short_header,
  )

  needs = [Need { frequency: 125, lacking: 30_000 }]
  expect_every_offer(materials, Amount { depth: 60, pieces: 4, cost: 100_000 }, needs, 1000)
}

// Many of these come within a thousandth of each other, so the closest ceilings decide.
test "a hall that rings in the treble gives the very bids that offering each stack gives" (
  seed: u32,
) {
  set_time_limit(120s)
  var rng = random.new(u64(seed))
  (lightest, pieces) = (draw(edit rng, 5000, 40_000), 3 + rng.below(2))
  materials = List.filled_by([9, 6][pieces - 3], index => Material {
    name: "m{index}",
    model: match rng.below(8) {
      0 => samples.draw_model(edit rng)
      1 => :air
      else => :allard_champoux(draw(edit rng, lightest, 8 * lightest))
    },
    offers: [Offer { thickness: 5 * (3 + rng.below(4)), price: Money.units(rng.below(500)) }],
  })

  needs = List
    .filled_by(1 + rng.below(3), octave => Need {
      frequency: Hundredths.units(500_000 >> octave),
      lacking: draw(edit rng, 700_000, 1_000_000),
    })
    .reversed()

  limit = Amount { depth: 100, pieces, cost: Int.max_value() }
  expect_every_offer(materials, limit, needs, [1, 10_000][rng.below(2)])
}

import ./absorption { Layer, Thousandths }

// There are few values of each, so that ties and twins are common.
type Few = Int where 1 <= it <= 5

data Offered { thickness: Few, score: Few, cost: Few }

fn Offered.entry(self) -> Entry {
  Entry {
    rank: Rank {
      score: Thousandths.units(@score),
      cost: Money.units(@cost),
      depth: @thickness,
      pieces: 1,
    },
    stack: [],
    layers: [Layer { model: :air, thickness: @thickness }],
  }
}

test "the list is what sorting everything and dropping twins would give" (
  offers: List<Offered>,
  places: Few,
) {
  var shortlist = Shortlist(places)
  for offered in offers {
    if not shortlist.rules_out(offered.entry().rank) { shortlist.offer(offered.entry()) }
  }

  var expected = List<Offered>()
  for offered in offers.sorted_by(each => (-each.score, each.cost, each.thickness)) {
    if expected.all(kept => kept.thickness != offered.thickness) { expected.push(offered) }
  }

  expect shortlist.entries == expected.first_items(places).map(offered => offered.entry())
}

test "fewer pieces break the last tie" {
  rank = Rank { score: 0.5, cost: 10, depth: 100, pieces: 2 }
  expect rank.beats(Rank { ..rank, pieces: 3 }) and not rank.beats(rank)
}

// There are few values of each, so that ties are common.
type Few = Int where 1 <= it <= 4
type Several = Int where 1 <= it <= 12

data Offered { area: Several, cost: Several, depth: Few, pieces: Few, last: Few, next: Few }

// Some are free, and some have only one choice.
fn Offered.bid(self) -> Bid {
  used = Amount { depth: @depth, pieces: @pieces, cost: @cost - 1 }
  Bid { area: @area, used, path: if @next == 4 { [@last] } else { [@next - 1, @last] } }
}

fn offered_all(offers: [Offered], wall: Wall) -> Frontier {
  var frontier = Frontier(wall)
  for offered in offers { frontier.offer(offered.bid()) }
  frontier
}

// It begins with the lowest total, and each later one is the cheapest that needs less wall.
fn plain_list(offers: [Offered], wall: Wall) -> List<Bid> {
  var list = List<Bid>(), most = Int(wall)
  loop {
    best = offers
        .filter(each => each.area <= most)
        .min_by(
          each => (
            each.area * (each.cost - 1),
            each.area,
            each.depth,
            each.pieces,
            each.last,
            each.next % 4,
          )
        )
      else return list
    list.push(best.bid())
    most = best.area - 1
  }
}

test "the list is what picking the cheapest again and again gives, in one part or two" (
  first: List<Offered>,
  second: List<Offered>,
  wall: Several,
) {
  all = first + second
  var merged = offered_all(first, wall)
  merged.merge(offered_all(second, wall))
  for frontier in [merged, offered_all(all, wall)] {
    expect frontier.bids == plain_list(all, wall)
    if frontier.bids.is_empty() {
      expect frontier.least_over == all.map(each => each.area).min()
    }
  }
}

test "no bid that has a place is over the most area for anything less" (
  offers: List<Offered>,
  wall: Several,
  offered: Offered,
  less: (Few, Few, Few, Few),
) {
  (frontier, bid) = (offered_all(offers, wall), offered.bid())
  spared = Amount { depth: less.0 - 1, pieces: less.1 - 1, cost: min(less.2 - 1, bid.used.cost) }
  ending = (u32(offered.last), u32(max((bid.path.get(bid.path.size - 2) else 0) - (less.3 - 1), 0)))
  expect frontier.rules_out(bid) or bid.area <= frontier.most_area(bid.used.minus(spared), ending)
}

test "a dearer stack has to need less wall, and a cheaper one has to come to no more" {
  plain = Offered { area: 8, cost: 4, depth: 2, pieces: 2, last: 1, next: 2 }
  frontier = offered_all([plain, Offered { ..plain, area: 3, cost: 11 }], 12)
  areas = [0, 2, 3, 4, 6, 10, 11].map(
    cost => frontier.most_area(Amount { ..plain.bid().used, cost }, (1, 1))
  )
  expect areas == [12, 12, 8, 7, 5, 3, 2]
  expect frontier.most_area(Amount { depth: 2, pieces: 3, cost: 3 }, (0, 0)) == 7
  expect frontier.most_area(plain.bid().used, each((1, 2), (2, 0))) == 7
}

test "renumbering changes only the bids' choices" (offers: List<Offered>, wall: Several) {
  frontier = offered_all(offers, wall)
  moved = frontier.renumbered([0, 10, 20, 30, 40])
  expect moved.least_over == frontier.least_over
  expect moved.bids == frontier.bids.map(bid => Bid { ..bid, path: bid.path.map(at => 10 * at) })
}

test "the dearest stack on the largest wall has a total" {
  used = Amount { depth: 10_000, pieces: 10_000, cost: 10_000 * 100_000_000_000 }
  var frontier = Frontier(10_000)
  frontier.offer(Bid { area: 10_000, used, path: [0] })
  expect frontier.bids[0].total().text() == "10000000000000000000"
  expect frontier.most_area(Amount { ..used, cost: 1 }, (0, 0)) == 10_000
}

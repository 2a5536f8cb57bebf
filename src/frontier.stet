// The plans that are worth showing so far: those that no other beats while needing no more wall.
//
// All of them are kept, and not just the first few. One new plan can push out several, and then
// the later ones move up.
import ./choices { Amount, Ending }
import ./sabine { Area }

pub type Wall = Int where 1 <= it <= 10_000  // m²

// An area of one stack, which uses `used` for each m².
pub data Bid { area: Area, used: Amount, path: List<Size> }

// In hundredths. The dearest stack on the largest wall is too much for an Int.
pub fn Bid.total(self) -> i128 { i128(@area) * @used.cost }

// The lower total wins. Ties go to the smaller area, which leaves the same cost, and then as they
// do on a shortlist: to the thinner stack, the simpler, and the earlier path.
pub fn Bid.beats(self, other: Bid) -> Bool {
  claim if @total() < other.total() { result }
  claim if @total() > other.total() { not result }
  claim if @total() == other.total() and @area != other.area { result == (@area < other.area) }

  own = (@total(), @area, @used.depth, @used.pieces)
  theirs = (other.total(), other.area, other.used.depth, other.used.pieces)
  if own == theirs { choices.is_earlier(@path, other.path) } else { own < theirs }
}

// Whether there's no reason to show the other one beside this.
pub fn Bid.covers(self, other: Bid) -> Bool { @area <= other.area and not other.beats(self) }

// `bids` fit the wall, and are in the order that they're shown. `least_over` is the smallest area
// that's been offered and doesn't fit, which only matters while nothing does.
pub type Frontier {
  pub readonly wall: Wall,
  pub readonly bids: List<Bid> = [],
  pub readonly least_over: Area? = none,
}
  claim every bid in @bids { bid.area <= @wall }
  claim if @least_over is some(area) { area > @wall }
  claim every k in 0..@bids.size, i in 0..k {
    @bids[i].area > @bids[k].area and @bids[i].total() < @bids[k].total()
  }

pub fn Frontier.new(wall: Wall) -> Frontier { Frontier { wall } }

// Whether a plan of this area and total has been done justice. If it fits the wall, one of the bids
// is as cheap and needs no more. If it doesn't, something that needs no more wall has been offered.
pub spec fn Frontier.matches(self, area: Int, total: Int) -> Bool {
  if area <= @wall {
    return @bids.any(held => held.area <= area and held.total() <= total)
  }

  not @bids.is_empty() or (@least_over is some(least) and least <= area)
}

// Whether offering it would change nothing that's shown.
pub fn Frontier.rules_out(self, bid: Bid) -> Bool {
  claim if result { @matches(bid.area, bid.total()) }

  if bid.area > @wall { return bid.area > @most_wall() }
  @bids.get(@bids.partition_point(held => held.area > bid.area)) is some(held) and held.covers(bid)
}

// Until a plan fits, any that comes closer is of interest.
fn Frontier.most_wall(self) -> Int {
  if not @bids.is_empty() { return @wall }
  @least_over.map(area => area - 1) else Int.max_value()
}

pub fn Frontier.offer(edit self, take bid: Bid) {
  // Nothing is made up, and neither this bid nor an earlier one gives way to a worse one.
  claim @wall == old @wall
  claim every held in @bids { held == old bid or (old @bids).has(held) }
  claim @least_over == old @least_over or @least_over == (old bid).area
  claim @matches((old bid).area, (old bid).total())
  claim every area: Int, total: Int {
    if (old self).matches(area, total) { @matches(area, total) }
  }

  if @rules_out(bid) { return }
  if bid.area > @wall {
    @least_over = bid.area
    return
  }

  @bids.retain(held => not bid.covers(held))
  @bids.insert(@bids.partition_point(held => held.area > bid.area), bid)
}

pub fn Frontier.merge(edit self, other: Frontier) {
  require other.wall == @wall
  claim @wall == old @wall
  claim every held in @bids { (old @bids).has(held) or other.bids.has(held) }
  claim every area: Int, total: Int {
    if (old self).matches(area, total) or other.matches(area, total) { @matches(area, total) }
  }

  for at, bid in other.bids {
    invariant every done in other.bids[..at] { @matches(done.area, done.total()) }

    @offer(bid)
  }

  if other.least_over is some(area) and area <= @most_wall() { @least_over = area }
}

// Takes a frontier of only some of the choices, and gives its bids their `positions` among them
// all.
pub fn Frontier.renumbered(self, positions: [Size]) -> Frontier {
  claim result.wall == @wall and result.bids.size == @bids.size
  claim every index, bid in @bids {
    (every at in bid.path { at < positions.size })
      and result.bids[index].path == bid.path.map(at => positions[at])
  }

  bids = @bids.map(bid => Bid { ..bid, path: bid.path.map(at => positions[at]) })
  Frontier { wall: @wall, bids, least_over: @least_over }
}

// Returns the largest area at which a stack may have a place, if it uses at least this much and has
// this ending or a later one.
pub fn Frontier.most_area(self, least: Amount, ending: Ending) -> Int {
  // Whatever it shuts out is no cheaper than a bid that needs no more wall.
  claim every area: Area, cost: Int {
    if area > result and cost >= least.cost and least.cost >= 0 { @matches(area, area * cost) }
  }

  // The bids before `next` cost less for each m², so these stacks have to need less wall than they
  // do. They also have to need less than `rival`, or else come to no more.
  next = @bids.partition_point(held => held.used.cost < least.cost)
  most = if next == 0 { @most_wall() } else { @bids[next - 1].area - 1 }
  rival = @bids.get(next) else return most
  if rival.used.cost == least.cost {
    loses_ties = (least.depth, least.pieces, ending)
      > (rival.used.depth, rival.used.pieces, choices.ending(rival.path))
    return rival.area - Int(loses_ties)
  }

  affordable(most, least.cost, rival.total())
}

// Returns the largest area, up to `most`, that comes to no more than the total at this cost.
pub inline fn affordable(most: Int, cost: Int, total: i128) -> Int {
  if i128(most) * cost <= total { most } else { Int(total / cost) }
}

// Returns the total of the bid in this place, where the first is 1.
pub fn Frontier.total_at(self, place: Int) -> i128? { @bids.get(place - 1).map(bid => bid.total()) }

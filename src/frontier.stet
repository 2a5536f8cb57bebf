// The plans that are worth showing so far: those that no other beats while needing no more wall.
//
// All of them are kept, and not just the first few. One new plan can push out several, and then
// the later ones move up.
import ./choices { Amount, Ending }
import ./sabine { Area }

pub type Wall = Int where 1 <= it <= 10_000  // m²

// An area of one stack, which uses `used` for each m². `order` is the positions of its slabs among
// all of them, from the wall outward.
pub data Bid { area: Area, used: Amount, order: List<Size> }

// In hundredths. The dearest stack on the largest wall is too much for an Int.
pub fn Bid.total(self) -> i128 { i128(@area) * @used.cost }

// The lower total wins. Ties go to the smaller area, which leaves the same cost, and then as they
// do on a shortlist: to the thinner stack, the simpler, and the earlier in order.
pub fn Bid.beats(self, other: Bid) -> Bool {
  claim if @total() < other.total() { result }
  claim if @total() > other.total() { not result }
  claim if @total() == other.total() and @area != other.area { result == (@area < other.area) }

  (@total(), @area, @used.depth, @used.pieces, @order[..])
    < (other.total(), other.area, other.used.depth, other.used.pieces, other.order[..])
}

// Whether there's no reason to show the other one beside this.
pub fn Bid.covers(self, other: Bid) -> Bool { @area <= other.area and not other.beats(self) }

// `bids` fit the wall, and are in the order that they're shown. `least_over` is the smallest area
// that's been offered and doesn't fit, which only matters while nothing does.
pub type Frontier {
  pub readonly wall: Wall,
  pub readonly bids: List<Bid> = [],
  pub readonly least_over: Area? = none,
}
  claim every bid in @bids { bid.area <= @wall }
  claim every k in 0..@bids.size, i in 0..k {
    @bids[i].area > @bids[k].area and @bids[i].total() < @bids[k].total()
  }

pub fn Frontier.new(wall: Wall) -> Frontier { Frontier { wall } }

// Whether offering it would change nothing that's shown.
pub fn Frontier.rules_out(self, bid: Bid) -> Bool {
  if bid.area > @wall { return bid.area > @most_wall() }
  @bids.get(@bids.partition_point(held => held.area > bid.area)) is some(held) and held.covers(bid)
}

// Until a plan fits, any that comes closer is of interest.
fn Frontier.most_wall(self) -> Int {
  if not @bids.is_empty() { return @wall }
  @least_over.map(area => area - 1) else Int.max_value()
}

pub fn Frontier.offer(edit self, take bid: Bid) {
  if @rules_out(bid) { return }
  if bid.area > @wall {
    @least_over = bid.area
    return
  }

  @bids.retain(held => not bid.covers(held))
  @bids.insert(@bids.partition_point(held => held.area > bid.area), bid)
}

pub fn Frontier.merge(edit self, other: Frontier) {
  for bid in other.bids { @offer(bid) }
  if other.least_over is some(area) and area <= @most_wall() { @least_over = area }
}

// Returns the largest area at which a stack may have a place, if it uses at least this much and has
// this ending or a later one.
pub fn Frontier.most_area(self, least: Amount, ending: Ending) -> Int {
  // The bids before `next` cost less for each m², so these stacks have to need less wall than they
  // do. They also have to need less than `rival`, or else come to no more.
  next = @bids.partition_point(held => held.used.cost < least.cost)
  most = if next == 0 { @most_wall() } else { @bids[next - 1].area - 1 }
  rival = @bids.get(next) else return most
  if rival.used.cost == least.cost {
    loses_ties = (least.depth, least.pieces, Int(ending.0), Int(ending.1))
      > (rival.used.depth, rival.used.pieces, rival.order[0], rival.order.get(1) else 0)
    return rival.area - Int(loses_ties)
  }

  if i128(most) * least.cost <= rival.total() { most } else { Int(rival.total() / least.cost) }
}

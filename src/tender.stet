// The referee of a search for a room's plans. A ceiling on what a stack absorbs at each frequency
// puts a floor under its area, and so under its total.
import cpu/simd512
import ./absorption { Target }
import ./backs { Node }
import ./batches { Scorer }
import ./brief { Brief }
import ./catalog { Catalog }
import ./choices { Amount, Choice, Ending }
import ./discs { Packed }
import ./field { Detail }
import ./focus { Focus }
import ./frontier { Bid, Frontier, Wall }
import ./sabine { Area, Need }
import ./walk { Front, Referee }

pub type BidCount = Int where it >= 1

pub spec fn bid_fits(bid: Bid, all: [Choice], limit: Amount) -> Bool {
  choices.path_fits(bid.path, all, limit)
}

// A bid that's waiting needs at least its area, and maybe more. One need is enough to rule a stack
// out, so `trial_order` has their positions with the likeliest first.
//
// The last plans, which need the least wall, are by far the hardest to be sure of, and are seldom
// shown. So a walk passes over any stack whose total is above `cap`, which is the lowest that the
// bid in place `reach` has had between its passes. Once its focus is spent, it passes over the rest
// of its share. bidding.stet makes up for both.
pub type Tender {
  pub readonly needs: List<Need>,
  pub readonly wanted: BidCount,
  pub readonly frontier: Frontier,
  pub readonly focus: Focus,
  trial_order: List<Size>,
  reach: BidCount,
  cap: i128? = none,
  waiting: List<Bid> = [],
}

pub fn Tender.new(
  all: [Choice],
  needs: [Need],
  wall: Wall,
  wanted: BidCount,
  patience: Int,
) -> Tender {
  Tender {
    needs,
    wanted,
    frontier: Frontier(wall),
    focus: Focus(needs.size, all, patience),
    trial_order: List.filled_by(needs.size, at => at),
    reach: wanted,
  }
}

// After a whole walk, whether the wanted bids are all under the cap. One find can push out several
// bids, and then those that move up may have been passed over.
pub fn Tender.is_sure(self) -> Bool {
  cap = @cap else return true
  @frontier.total_at(@wanted) is some(total) and total <= cap
}

pub fn Tender.raise_cap(edit self) {
  @reach *= 2
  @cap = @frontier.total_at(@reach)
}

pub fn Tender.sharpen(edit self) { @focus.sharpen() }

// Takes in bids that were found elsewhere.
pub fn Tender.adopt(edit self, found: Frontier) { @frontier.merge(found) }

inline fn Tender.most_area(self, least: Amount, ending: Ending) -> Int {
  most = @frontier.most_area(least, ending)
  if @cap is some(cap) { frontier.affordable(most, least.cost, cap) } else { most }
}

const max_waiting = 1024

const any_ending: Ending = (0, 0)

spec fn bids_fit(bids: [Bid], brief: Brief) -> Bool {
  every bid in bids { bid_fits(bid, brief.choices, brief.limit) }
}

pub spec fn Tender.all_fit(self, brief: Brief) -> Bool {
  bids_fit(@waiting, brief) and bids_fit(@frontier.bids, brief)
}

pub Tender is Referee {
  spec fn fits(self, brief: Brief) -> Bool { @all_fit(brief) }
  spec fn is_settled(self) -> Bool { @waiting.is_empty() }

  fn is_spent(self) -> Bool { @focus.is_spent }

  fn heat(self, _catalog: Catalog) -> Tender {
    Tender {
      needs: @needs,
      wanted: @wanted,
      trial_order: @trial_order,
      frontier: @frontier,
      focus: @focus.heat(),
      reach: @reach,
      cap: @cap,
    }
  }

  fn merge(edit self, take heat: Tender) {
    @frontier.merge(heat.frontier)
    @focus.merge(heat.focus)
    @waiting.append(take heat.waiting)
  }

  fn review(edit self, brief: Brief) { @score_waiting(brief) }

  fn settle(edit self, brief: Brief) {
    @score_waiting(brief)
    if @frontier.total_at(@reach) is some(total) { @cap = min(total, @cap else total) }
  }

  simd fn is_hopeful(self, front: Front, back: [Packed], least: Amount) -> Bool {
    simd512.enable()
    if @focus.is_spent { return false }
    @floor(front, back, @most_area(front.used.plus(least), any_ending)) is :area(_)
  }

  simd fn keep_hopeful(edit self, front: Front, edit nodes: List<u32>, all: [Node]) {
    simd512.enable()
    if @focus.is_spent { return nodes.clear() }
    var hopeful = 0
    for at in 0..nodes.size {
      node = all[Int(nodes[at])]
      nodes[hopeful] = nodes[at]
      most = @most_area(front.used.plus(node.least), node.ending)
      hopeful += Int(@floor(front, node.discs, most) is :area(_))
    }

    nodes.truncate(hopeful)
  }

  simd fn enter(
    edit self,
    path: [Size],
    front: Front,
    last: [Packed],
    _catalog: Catalog,
    brief: Brief,
  ) {
    simd512.enable()
    if @focus.is_spent { return }
    area = match @floor(front, last, @most_area(front.used, any_ending)) {
      :area(least) => least
      :short_at(need) => return @focus.blame(need, 1)
      :too_dear => return
    }

    hope = Bid { area, used: front.used, path }
    if @is_beaten(hope) { return }
    @waiting.push(hope)
    if @waiting.size >= max_waiting { @score_waiting(brief) }
  }
}

// Some stacks need at least this area, or absorb too little for one of the needs, or have no place
// however little they need.
type Floor = area(Area) | short_at(need: Size) | too_dear

// Returns a floor under the area of the stacks that have this front and back, unless it's over
// `most`. Nothing is known of a back that has no discs.
inline fn Tender.floor(self, front: Front, back: [Packed], most: Int) -> Floor {
  var area: Area = 1
  if area > most { return :too_dear }
  if back.is_empty() { return :area(area) }

  spans = front.spans.of_each_target()
  for need in @trial_order {
    ceiling = spans.own[need].ceiling_with(front.fronts, back)
    area = max(area, least_area(@needs[need], ceiling, most) else return :short_at(need))
  }

  for (need, span) in spans.closeups {
    ceiling = span.ceiling_with(front.fronts, back)
    area = max(area, least_area(@needs[need], ceiling, most) else return :short_at(need))
  }

  :area(area)
}

// Returns the least area that could meet a need under this ceiling, unless it's over `most`.
inline fn least_area(need: Need, ceiling: F64, most: Int) -> Area? {
  area = try need.area(absorption.best_score(ceiling))
  if area > most { none } else { area }
}

fn Tender.score_waiting(edit self, brief: Brief) {
  proved require @all_fit(brief)
  claim @all_fit(brief) and @waiting.is_empty()

  waiting = replace(edit @waiting, [])
  @waiting = batches.score_until(edit self, waiting, allowed: 0, brief: brief)
}

Tender is Scorer {
  Hope = Bid

  spec fn hope_fits(hope: Bid, brief: Brief) -> Bool { bid_fits(hope, brief.choices, brief.limit) }
  spec fn scored_fit(self, brief: Brief) -> Bool { bids_fit(@frontier.bids, brief) }

  fn is_more_hopeful(hope: Bid, other: Bid) -> Bool { hope.beats(other) }

  fn is_beaten(self, hope: Bid) -> Bool {
    (@cap is some(cap) and hope.total() > cap) or @frontier.rules_out(hope)
  }

  fn score(edit self, batch: [Bid], brief: Brief) {
    sifted = @measure(batch, brief.sifting(), brief)
    for bid in take @measure(sifted, :fine, brief) { @frontier.offer(bid) }
  }
}

// Returns the bids that may still have a place, with the areas that their scores give. Those are
// exact if the detail is fine, and otherwise floors.
fn Tender.measure(edit self, hopes: [Bid], detail: Detail, brief: Brief) -> List<Bid> {
  proved require bids_fit(hopes, brief)
  claim bids_fit(result, brief)
  claim identical(self, Tender { ..old self, trial_order: @trial_order, focus: @focus })

  var left = hopes.map(hope => Bid { ..hope, area: 1 }), dropped = List.filled(@needs.size, 0)
  for need in @trial_order {
    if left.is_empty() { break }
    before = left.size
    left = @measure_at(@needs[need], left, detail, brief)
    dropped[need] = before - left.size
    @focus.blame(need, focus.sifting_waste * dropped[need])
  }

  @trial_order.sort_by(need => -dropped[need])
  left
}

fn Tender.measure_at(
  self,
  need: Need,
  take bids: List<Bid>,
  detail: Detail,
  brief: Brief,
) -> List<Bid> {
  proved require bids_fit(bids, brief)
  claim bids_fit(result, brief)

  walls = bids.map(bid => brief.layers(bid.path))
  scores = absorption.best_scores(walls, [Target { frequency: need.frequency }], :diffuse, detail)
  var left = List<Bid>()
  for index, bid in take bids {
    area = need.area(scores[index]) else continue
    measured = Bid { ..bid, area: max(bid.area, area) }
    if not @is_beaten(measured) { left.push(measured) }
  }

  left
}

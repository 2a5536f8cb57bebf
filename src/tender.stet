// The referee of a search for a room's plans. A ceiling on what a stack absorbs at each frequency
// puts a floor under its area, and so under its total.
//
// As in a contest, the stacks that are left wait to be scored, and the most hopeful go first.
import cpu/simd512
import ./absorption { Layers, Target }
import ./backs { Node }
import ./catalog { Catalog }
import ./choices { Amount, Choice }
import ./contest { Judge, best_score }
import ./discs { Packed }
import ./frontier { Bid, Frontier, Wall }
import ./sabine { Area, Need }
import ./walk { Front, Job, Referee }
import ./field

// Returns the frontier of all the stacks that can be built from the choices. The needs go from low
// to high, as a catalog's tones do.
pub fn hold(all: [Choice], room: Amount, needs: [Need], wall: Wall) -> Frontier {
  require needs.size > 0, needs.map(need => need.frequency).is_sorted()
  claim result.wall == wall
  claim every bid in result.bids { bid_fits(bid, all, room) }

  targets = needs.map(need => Target { frequency: need.frequency })
  var tender = Tender { needs, frontier: Frontier(wall) }
  Job(Judge { choices: all, targets, incidence: :diffuse, room }, :on_each_target).run(edit tender)
  tender.frontier
}

pub spec fn bid_fits(bid: Bid, all: [Choice], room: Amount) -> Bool {
  choices.path_fits(bid.order.reversed(), all, room)
}

// A bid that's waiting needs at least its area, and maybe more.
type Tender { needs: List<Need>, frontier: Frontier, waiting: List<Bid> = [] }

// Scoring this many at once shares enough of their layers.
const min_batch = 16

const max_waiting = 1024

Tender is Referee {
  spec fn fits(self, judge: Judge) -> Bool {
    (every bid in @waiting { bid_fits(bid, judge.choices, judge.room) })
      and every bid in @frontier.bids { bid_fits(bid, judge.choices, judge.room) }
  }

  spec fn is_settled(self) -> Bool { @waiting.is_empty() }

  fn heat(self, _catalog: Catalog) -> Tender { Tender { needs: @needs, frontier: @frontier } }

  fn merge(edit self, take heat: Tender) {
    @frontier.merge(heat.frontier)
    @waiting.append(take heat.waiting)
  }

  fn review(edit self, judge: Judge) { @score_waiting(judge) }
  fn settle(edit self, judge: Judge) { @score_waiting(judge) }

  simd fn is_hopeful(self, front: Front, back: [Packed], least: Amount) -> Bool {
    simd512.enable()
    @least_area(front, back, front.used.plus(least)) is not none
  }

  simd fn keep_hopeful(edit self, front: Front, edit nodes: List<u32>, all: [Node]) {
    simd512.enable()
    var hopeful = 0
    for at in 0..nodes.size {
      node = all[Int(nodes[at])]
      nodes[hopeful] = nodes[at]
      hopeful += Int(@least_area(front, node.discs, front.used.plus(node.least)) is not none)
    }

    nodes.truncate(hopeful)
  }

  simd fn enter(
    edit self,
    path: [Size],
    front: Front,
    last: [Packed],
    _catalog: Catalog,
    judge: Judge,
  ) {
    simd512.enable()
    area = @least_area(front, last, front.used) else return
    hope = Bid { area, used: front.used, order: path.reversed() }
    if @frontier.rules_out(hope) { return }
    @waiting.push(hope)
    if @waiting.size >= max_waiting { @score_waiting(judge) }
  }
}

// Returns a floor under the area of the stacks that have this front and back and use at least this
// much, or none if it leaves them no place. Nothing is known of a back that has no discs.
inline fn Tender.least_area(self, front: Front, back: [Packed], least: Amount) -> Area? {
  most = @frontier.most_area(least)
  var area: Area = 1
  if back.is_empty() {
    return if area <= most { area } else { none }
  }

  for tone, need in @needs {
    ceiling = front.bands.ceiling(front.bands.least_missed_at(tone, front.fronts, back))
    area = max(area, try need.area(best_score(ceiling)))
    if area > most { return none }
  }

  area
}

fn Tender.score_waiting(edit self, judge: Judge) {
  @waiting.retain(hope => not @frontier.rules_out(hope))
  @waiting.sort_with((a, b) => b.beats(a))
  var size = min_batch
  while not @waiting.is_empty() {
    @score(@sift(@waiting.split_off(max(@waiting.size - size, 0)), judge), judge)
    @waiting.retain(hope => not @frontier.rules_out(hope))
    size = min(4 * size, max_waiting)
  }
}

fn walls_of(bids: [Bid], judge: Judge) -> List<Layers> {
  bids.map(bid => bid.order.reversed().map(index => judge.choices[index].layer))
}

// Returns the bids that may still have a place, going by their means over fewer angles.
fn Tender.sift(self, take hopes: List<Bid>, judge: Judge) -> List<Bid> {
  for need in @needs {
    alone = [Target { frequency: need.frequency }]
    means = absorption.means(walls_of(hopes, judge), alone, :diffuse, :sifting(judge.room.depth))
    var left = List<Bid>()
    for index, hope in take hopes {
      best = means[index].map(mean => best_score(mean + field.sifting_error))
      area = need.area(best) else continue
      closer = Bid { ..hope, area: max(hope.area, area) }
      if not @frontier.rules_out(closer) { left.push(closer) }
    }

    hopes = left
  }

  hopes
}

// Offers each bid at the area that its printed scores give.
fn Tender.score(edit self, hopes: [Bid], judge: Judge) {
  frequencies = @needs.map(need => need.frequency)
  for index, scores in absorption.scores_at_each(walls_of(hopes, judge), frequencies) {
    area = sabine.area_for(@needs, scores) else continue
    @frontier.offer(Bid { ..hopes[index], area })
  }
}

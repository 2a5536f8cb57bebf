import random
import ./limits { Limits }
import ./models { Hertz, Hundredths }
import ./samples { draw, draw_or_end }
import ./search

// All that a room's search is given.
data Case { materials: List<Material>, room: Room, limits: Limits, places: Places }

fn Case.outcome(self) -> Outcome { best(@materials, @room, @limits, @places) }

// Whether 0.161 V / (0.161 V / now + S a) is at most each goal. The fractions are kept whole.
fn Room.meets_goals(self, area: Int, scores: [Score?]) -> Bool {
  (top, bottom) = (i128(161 * @volume.units), i128(1000 * 100))
  for index, decay in @decays {
    // The room's absorption, over this denominator.
    denominator = bottom * decay.now.units * 1000
    absorption = top * 100 * 1000 + bottom * decay.now.units * area * (scores[index]?.units else 0)
    if top * denominator * 100 > bottom * absorption * decay.goal.units { return false }
  }

  true
}

// Finds it by halving. With a score of 0.001, the largest room needs a third of a billion.
fn Room.fewest(self, scores: [Score?]) -> Int? {
  var short = 0, enough = 1_000_000_000
  if not @meets_goals(enough, scores) { return none }
  while enough - short > 1 {
    middle = (short + enough) / 2
    if @meets_goals(middle, scores) { enough = middle } else { short = middle }
  }

  enough
}

// Gives `predict` every stack that could be built, at one frequency at a time. It has none of the
// search's slabs, ceilings or angles.
fn Case.every_plan(self) -> List<Plan> {
  buildable = samples.buildable(@materials, @limits).map(each => each.0)
  predicted = @room.decays.map(decay => {
    stacks.rate(buildable, @materials, [Target { frequency: decay.frequency }], :diffuse)
  })

  var plans = List<Plan>()
  for index, stack in buildable {
    scores = predicted.map(rated => rated[index].score)
    if @room.fewest(scores) is some(area) { plans.push(Plan { stack, area, scores }) }
  }

  plans
}

// What the list goes by, in order.
fn Case.standing(self, plan: Plan) -> (i128, Int, Int, Int) {
  cost = stacks.cost(plan.stack, @materials) else panic("it's stocked")
  (i128(plan.area) * cost.units, plan.area, stacks.depth(plan.stack), plan.stack.size)
}

fn Case.expect_plain_outcome(self) {
  outcome = @outcome()
  if @room.decays.all(decay => decay.now <= decay.goal) {
    expect outcome == :already_met
    return
  }

  all = @every_plan()
  var expected = List<Plan>(), most = Int(@room.wall)
  while expected.size < @places {
    next = all.filter(plan => plan.area <= most).min_by(plan => @standing(plan)) else break
    expected.push(next)
    most = next.area - 1
  }

  match outcome {
    :already_met => panic("the room needs help")
    :no_area => expect all.is_empty()
    :needs_wall(area) => expect expected.is_empty() and all.map(plan => plan.area).min() == area
    :plans(shown) => {
      expect not shown.is_empty() and shown.all(plan => all.has(plan))
      expect shown.map(plan => @standing(plan)) == expected.map(plan => @standing(plan))
    }
  }
}

fn decays_at(targets: [Target], times: fn() -> (Int, Int)) -> Decays {
  var frequencies = targets.map(target => target.frequency).sorted()
  frequencies.dedup()
  frequencies.map(frequency => {
    (now, goal) = times()
    Decay { frequency, now: Hundredths.units(now), goal: Hundredths.units(goal) }
  })
}

fn ordinary_case(seed: u32) -> Case {
  var rng = random.new(u64(seed))
  (materials, limits) = samples.draw_stock_and_limits(edit rng)
  highest = draw(edit rng, 100, 4000)
  targets = List.filled_by(1 + rng.below(4), _ => Target {
    frequency: Hundredths.units(100 * draw(edit rng, highest / 4, highest)),
  })

  decays = decays_at(targets, () => (draw(edit rng, 60, 300), draw(edit rng, 40, 100)))
  volume = Hundredths.units(draw(edit rng, 500, 500_000))
  room = Room { volume, wall: draw(edit rng, 10, 10_000), decays }
  Case { materials, room, limits, places: draw(edit rng, 1, 100) }
}

fn extreme_case(seed: u32) -> Case {
  var rng = random.new(u64(seed))
  (materials, limits) = samples.draw_extreme_stock_and_limits(edit rng)
  targets = samples.draw_extreme_targets(edit rng)
  decays =
    decays_at(targets, () => (draw_or_end(edit rng, 5, 3000), draw_or_end(edit rng, 5, 3000)))
  volume = Hundredths.units(draw_or_end(edit rng, 100, 10_000_000))
  room = Room { volume, wall: draw_or_end(edit rng, 1, 10_000), decays }
  Case { materials, room, limits, places: draw_or_end(edit rng, 1, 100) }
}

test "any room gets the plans that predicting every stack gives" (seed: u32) {
  set_time_limit(120s)
  ordinary_case(seed).expect_plain_outcome()
}

test "the ends of the limits get the plans that predicting every stack gives" (seed: u32) {
  set_time_limit(120s)
  extreme_case(seed).expect_plain_outcome()
}

fn booming(frequencies: [Hertz]) -> Decays {
  frequencies.map(frequency => Decay { frequency, now: 1.4, goal: 0.9 })
}

test "a stack that would be cheaper out of range isn't a plan" {
  materials = samples.materials_of(
    ["thick,miki,100,1,12000", "thin,allard_champoux,20,9,12000"],
    samples.short_header,
  )

  (hundredths, winner) = each((11_999, "thin:20"), (12_000, "thick:100"))
  room = Room { volume: 60, wall: 1000, decays: booming([Hundredths.units(hundredths), 500]) }
  expect best(materials, room, Limits { depth: 100, pieces: 1 }, 4) is :plans(shown)
    and shown.map(plan => stacks.text(plan.stack, materials)) == [winner]
}

test "a tie in everything goes to the stack that search puts first" {
  materials = samples.materials_of(
    [
      "a,allard_champoux,25,3,20001", "b,allard_champoux,25,3,20000",
      "c,allard_champoux,25,3,20002",
    ],
    samples.short_header,
  )

  (limits, targets) = (Limits { depth: 100, pieces: 3 }, [Target { frequency: 125 }])
  room = Room { volume: 60, wall: 15, decays: booming([125]) }
  expect best(materials, room, limits, 1) is :plans([plan])
    and plan.stack == search.best(materials, targets, :diffuse, limits, 1).best[0].stack
}

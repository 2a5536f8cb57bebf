// Sizes the treatment for a room: which stacks to buy, and how much of each.
import ./absorption { Score, Target }
import ./bidding
import ./choices
import ./frontier { Wall }
import ./limits { Limits }
import ./sabine { Area, Decay, Volume }
import ./shortlist { Places }
import ./stacks { Stack }
import ./stock { Material }

// From low to high, with no frequency twice.
pub type Decays = List<Decay> where every i in 1..it.size { it[i - 1].frequency < it[i].frequency }

pub data Room { volume: Volume, wall: Wall, decays: Decays }

// `scores` has the stack's score at each of the room's frequencies, or none where it's out of
// range.
pub data Plan { stack: Stack, area: Area, scores: List<Score?> }

pub type Outcome = already_met | plans(List<Plan>) | needs_wall(Area) | no_area

spec fn Room.is_cured_by(self, area: Int, scores: [Score?]) -> Bool {
  scores.size == @decays.size
    and every index, decay in @decays { decay.is_met(@volume, area, scores[index]) }
}

// Whether it has no score, and so no credit, exactly where one of its layers is out of range.
spec fn Plan.is_scored_in_range(self, materials: [Material], room: Room) -> Bool {
  @scores.size == room.decays.size and every index, score in @scores {
    (score is none) == stacks.layers(@stack, materials).any(layer => {
      not layer.model.range(layer.thickness).has(room.decays[index].frequency)
    })
  }
}

// Returns the fewest m² that meet every goal, or none if no area does. It's never less than one.
fn Room.area(self, scores: [Score?]) -> Area? {
  require scores.size == @decays.size
  claim if result is some(area) { @is_cured_by(area, scores) }
  claim if result is some(area) and @decays.any(decay => decay.now > decay.goal) {
    not @is_cured_by(area - 1, scores)
  }

  var area: Area = 1
  for index, decay in @decays {
    if decay.need(@volume) is some(need) { area = max(area, try need.area(scores[index])) }
  }

  area
}

pub fn best(materials: [Material], room: Room, limits: Limits, places: Places) -> Outcome {
  proved require every material in materials { material.has_one_price_each() }
  claim (result is :already_met) == room.decays.all(decay => decay.now <= decay.goal)
  claim if result is :plans(shown) { 1 <= shown.size <= places }

  // Every plan meets every goal, and one square meter less wouldn't.
  claim if result is :plans(shown) {
    every plan in shown {
      room.is_cured_by(plan.area, plan.scores) and not room.is_cured_by(plan.area - 1, plan.scores)
    }
  }

  // It's within the wall and the other limits, and needs less wall than those above it.
  claim if result is :plans(shown) {
    every plan in shown {
      plan.area <= room.wall and limits.are_kept_by(plan.stack, materials)
    }
  }

  claim if result is :plans(shown) {
    every k in 0..shown.size, i in 0..k { shown[k].area < shown[i].area }
  }

  claim if result is :plans(shown) {
    every plan in shown { plan.is_scored_in_range(materials, room) }
  }

  needs = room.decays.filter_map(decay => decay.need(room.volume))
  if needs.is_empty() { return :already_met }

  // No area of a stack is enough if one of its slabs is out of range where the room needs help.
  targets = needs.map(need => Target { frequency: need.frequency })
  all = choices.all(materials, targets, limits.amount())
    .filter(choice => needs.all(need => choice.range.has(need.frequency)))
  found = bidding.hold(all, limits.amount(), needs, room.wall, places)
  if found.bids.is_empty() {
    return if found.least_over is some(area) { :needs_wall(area) } else { :no_area }
  }

  prove every bid in found.bids {
    limits.are_kept_by(choices.path_stack(bid.path, all), materials)
  } by {
    choices.path_adds_up(bid.path, all, materials)
  }

  :plans(found.bids.first_items(places).map(bid => {
    Plan(choices.stack(bid.path, all), bid.area, materials, room)
  }))
}

// Scores a stack afresh, as `predict` would, and checks the area that the search gave it.
fn Plan.new(take stack: Stack, area: Area, materials: [Material], room: Room) -> Plan {
  claim result.stack == old stack and result.area == area
  claim room.area(result.scores) == area and area <= room.wall
  claim result.is_scored_in_range(materials, room)

  walls = [stacks.layers(stack, materials)]
  scores = absorption.scores_at_each(walls, room.decays.map(decay => decay.frequency))[0]
  if room.area(scores) != area { panic("the search goes by the scores that are printed") }
  if area > room.wall { panic("the search only lists plans that fit the wall") }
  Plan { stack, area, scores }
}

// Returns the materials that are out of range, in each stocked thickness, where the room needs
// help.
pub fn left_out(materials: [Material], room: Room) -> List<Text> {
  materials.filter(material => is_left_out(material, room)).map(material => material.name)
}

fn is_left_out(material: Material, room: Room) -> Bool {
  material.offers.all(offer => {
    range = material.model.range(offer.thickness)
    room.decays.any(decay => decay.needs_help() and not range.has(decay.frequency))
  })
}

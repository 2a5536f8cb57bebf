// Sizes the treatment for a room: which stacks to buy, and how much of each.
import ./absorption { Score, Target }
import ./frontier { Wall }
import ./sabine { Area, Decay, Volume }
import ./search { Limits }
import ./shortlist { Places }
import ./stacks { Stack }
import ./stock { Material }
import ./choices
import ./tender

// From low to high, with no frequency twice.
pub type Decays = List<Decay> where every i in 1..it.size { it[i - 1].frequency < it[i].frequency }

pub data Room { volume: Volume, wall: Wall, decays: Decays }

// `scores` has the stack's score at each of the room's frequencies, or none where it's out of
// range.
pub data Plan { stack: Stack, area: Area, scores: List<Score?> }

pub type Outcome = already_met | plans(List<Plan>) | needs_wall(Area) | no_area

pub fn best(materials: [Material], room: Room, limits: Limits, places: Places) -> Outcome {
  proved require every material in materials { material.has_one_price_each() }

  needs = room.decays.filter_map(decay => decay.need(room.volume))
  if needs.is_empty() { return :already_met }

  // No area of a stack is enough if one of its slabs is out of range where the room needs help.
  targets = needs.map(need => Target { frequency: need.frequency })
  all = choices.all(materials, targets, limits.room())
    .filter(choice => needs.all(need => choice.range.has(need.frequency)))
  found = tender.hold(all, limits.room(), needs, room.wall)
  if found.bids.is_empty() {
    return if found.least_over is some(area) { :needs_wall(area) } else { :no_area }
  }

  bids = found.bids.first_items(places)
  built = bids.map(bid => choices.stack(bid.order.reversed(), all))
  walls = built.map(stack => stacks.layers(stack, materials))
  scores = absorption.scores_at_each(walls, room.decays.map(decay => decay.frequency))
  :plans(List.filled_by(bids.size, at => Plan {
    stack: built[at],
    area: bids[at].area,
    scores: scores[at],
  }))
}

// Returns the materials that are out of range, in each stocked thickness, where the room needs
// help.
pub fn left_out(materials: [Material], room: Room) -> List<Text> {
  materials.filter(material => is_left_out(material, room)).map(material => material.name)
}

fn is_left_out(material: Material, room: Room) -> Bool {
  material.offers.all(offer => {
    range = material.model.range(offer.thickness)
    room.decays.any(decay => decay.needs_help() and not range.has(decay.frequency))
  })
}

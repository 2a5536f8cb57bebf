// The text that's printed for a room: a table of plans, the decays that they give, and notes.
import unicode
import ./absorption { Score }
import ./models { hertz_text }
import ./plans { Plan, Room }
import ./sabine { Area, Decay, Volume }
import ./stock { Material }
import ./stacks

const plans_across = 4

pub const already_met = "The room already meets every goal.\n"

pub fn render(shown: [Plan], materials: [Material], room: Room) -> Text {
  var sections: List<Text> = [
    "Areas are in m², and decays in seconds. Stacks read from room to wall, in mm.\n",
    summary(shown, materials),
  ]

  for first in 0..shown.size by plans_across {
    sections.push(decay_table(shown[first..].first_items(plans_across), first, room))
  }

  var notes = ""
  if shown.any(plan => plan.scores.any(score => score is none)) {
    notes.add("* Outside a model's stated range. The stack gets no credit there.\n")
  }

  if left_out_note(materials, room) is some(note) { notes.add("{note}\n") }
  if not notes.is_empty() { sections.push(notes) }
  sections.join("\n")
}

// Says why there's no plan. `least` is the least wall that would do, if any would.
pub fn no_plan(least: Area?, materials: [Material], room: Room) -> Text {
  reason = least.map(area => "within the other limits, the room needs {area} m² of wall")
    else "within the other limits, no area is enough"
  note = left_out_note(materials, room).map(text => " {text}") else ""
  "no plan fits: {reason}.{note}"
}

fn left_out_note(materials: [Material], room: Room) -> Text? {
  names = plans.left_out(materials, room)
  if names.is_empty() { return none }
  "Left out, as out of range where the room needs help: {names.join(", ")}."
}

fn summary(shown: [Plan], materials: [Material]) -> Text {
  var rows: List<List<Text>> = [["#", "Total", "Area", "Depth", "Cost", "Stack"]]
  for index, plan in shown {
    cost = stacks.cost(plan.stack, materials) else panic("a plan's pieces are stocked")

    // In hundredths, since a total can be too large for Money.
    total = i128(plan.area) * cost.units
    rows.push([
      "{index + 1}",
      "{total / 100}.{Int(total % 100).zero_pad(2)}",
      "{plan.area}",
      "{stacks.depth(plan.stack)}",
      cost.text(),
      stacks.text(plan.stack, materials),
    ])
  }

  unicode.format_table(rows, [:right, :right, :right, :right, :right])
}

// `first` is the position of the first of these plans among them all.
fn decay_table(shown: [Plan], first: Size, room: Room) -> Text {
  labels: List<Text> = ["Hz", "Now", "Goal"]
  var rows: List<List<Text>> = [labels + List.filled_by(shown.size, i => "#{first + i + 1}")]
  for index, decay in room.decays {
    given: List<Text> = [hertz_text(decay.frequency), decay.now.text(), decay.goal.text()]
    rows.push(
      given + shown.map(plan => decay_text(decay, room.volume, plan.area, plan.scores[index]))
    )
  }

  unicode.format_table(rows, [:right, :right, :right])
}

fn decay_text(decay: Decay, volume: Volume, area: Area, score: Score?) -> Text {
  // Out of range, it's the decay that the room has now, with a star.
  claim if score is none { result == "{decay.now.text()}*" }

  number = decay.treated(volume, area, score).text()
  if score is none { "{number}*" } else { number }
}

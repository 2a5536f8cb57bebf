// The text that's printed: a table of stacks, their absorption curves, and what's out of range.
import unicode
import ./absorption { CurvePoint }
import ./census { Count }
import ./chart { Chart, Curve }
import ./field { Incidence }
import ./limits { Limits }
import ./models { Hertz, hertz_text }
import ./stacks { Piece }
import ./stock { Material }

// These keep the curves within 80 columns.
const curves_across = 4
const bar_width = 9

const eighth_blocks = ["", "▏", "▎", "▍", "▌", "▋", "▊", "▉"]

pub fn render(shown: Chart, materials: [Material]) -> Text {
  var sections = [heading(shown.incidence), summary(shown.curves, materials)].list()
  for first in 0..shown.curves.size by curves_across { sections.push(curve_table(shown, first)) }

  notes = range_notes(shown, materials)
  if not notes.is_empty() {
    sections.push("* Outside a model's stated range. It adds nothing to a score.\n{notes.join("")}")
  }

  sections.join("\n")
}

pub fn search_heading(compared: Count, limits: Limits) -> Text {
  budget = limits.budget.map(most => ", for at most {most}") else ""
  hedge = if compared.is_exact { "" } else { "at least " }
  noun = if compared.stacks == 1 { "stack" } else { "stacks" }
  "Compared {hedge}{compared.stacks.with_commas()} {noun} of up to {limits.pieces.with_noun("piece", "pieces")} in {limits.depth} mm{budget}.\n"
}

fn heading(incidence: Incidence) -> Text {
  arrival = match incidence {
    :diffuse => "from all angles"
    :at(degrees) => "at {degrees}° from the normal"
  }

  "Sound arrives {arrival}. Stacks read from room to wall, in mm.\n"
}

fn summary(curves: [Curve], materials: [Material]) -> Text {
  var rows: List<List<Text>> = [["#", "Score", "Depth", "Cost", "Stack"]]
  for index, curve in curves {
    rows.push([
      "{index + 1}",
      curve.score_text(missing: "-"),
      "{stacks.depth(curve.stack)}",
      stacks.cost(curve.stack, materials).map(cost => cost.text()) else "not stocked",
      stacks.text(curve.stack, materials),
    ])
  }

  unicode.format_table(rows, [:right, :left, :right, :right])
}

// Returns a table of the next few curves, from the one at `first`.
fn curve_table(shown: Chart, first: Size) -> Text {
  curves = shown.curves[first..].first_items(curves_across)
  labels: List<Text> = ["", "Hz"]
  var rows: List<List<Text>> = [labels + List.filled_by(curves.size, i => "#{first + i + 1}")]
  for index, frequency in shown.frequencies {
    mark = if chart.is_target(frequency, shown.targets) { ">" } else { "" }
    label: List<Text> = [mark, hertz_text(frequency)]
    rows.push(label + curves.map(curve => point_text(curve.points[index])))
  }

  unicode.format_table(rows, [:left, :right])
}

// A point that's out of range gets a star, and a faint bar.
fn point_text(point: CurvePoint) -> Text {
  // The number is followed by a star exactly when it's out of range.
  claim point.is_in_range or result.starts_with(point.absorption.to_fixed(2))
  claim (result.get(point.absorption.to_fixed(2).size) == '*') == not point.is_in_range

  number = point.absorption.to_fixed(2)
  eighths = (point.absorption * F32(8 * bar_width)).round().to_int_clamped(0, 8 * bar_width)
  text = if point.is_in_range {
    "{number}  {"█".repeat(eighths / 8)}{eighth_blocks[eighths % 8]}"
  } else {
    "{number}* {"░".repeat(eighths / 8)}"
  }

  text.trim_end()
}

// Returns a line for each material that has put a star on a curve.
fn range_notes(shown: Chart, materials: [Material]) -> List<Text> {
  var notes = List<Text>()
  for curve in shown.curves {
    for piece in curve.stack {
      if range_note(piece, materials[piece.material], shown.frequencies) is some(note) {
        notes.push_unique(note)
      }
    }
  }

  notes
}

fn range_note(piece: Piece, material: Material, frequencies: [Hertz]) -> Text? {
  range = material.model.range(piece.thickness)
  if frequencies.all(frequency => range.has(frequency)) { return none }
  (low, high) = (hertz_text(range.low), hertz_text(range.high))
  if material.model is :perforated(_) {
    "  The model of {material.name}:{piece.thickness} holds up to {high} Hz.\n"
  } else {
    "  The model of {material.name} holds from {low} to {high} Hz.\n"
  }
}

// The text that's printed: a table of stacks, their absorption curves, and what's out of range.
import unicode
import ./absorption { CurvePoint, Target }
import ./census { Count }
import ./field { Incidence }
import ./limits { Limits }
import ./models { Hertz, Hundredths }
import ./stacks { Piece, Rated }
import ./stock { Material }

const third_octaves: List<Hertz> = [
  50, 63, 80, 100, 125, 160, 200, 250, 315, 400, 500, 630, 800, 1000, 1250, 1600, 2000, 2500, 3150,
  4000, 5000,
]

// These keep the curves within 80 columns.
const curves_across = 4
const bar_width = 9

const eighth_blocks = ["", "▏", "▎", "▍", "▌", "▋", "▊", "▉"]

pub fn render(
  rated: [Rated],
  materials: [Material],
  targets: [Target],
  incidence: Incidence,
) -> Text {
  frequencies = curve_frequencies(targets)
  walls = rated.map(entry => stacks.layers(entry.stack, materials))
  curves = absorption.curves(walls, frequencies, incidence)

  var sections = [heading(incidence), summary(rated, curves, materials, targets)].list()
  for first in 0..curves.size by curves_across {
    sections.push(
      curve_table(curves[first..].first_items(curves_across), first, frequencies, targets)
    )
  }

  notes = range_notes(rated, materials, frequencies)
  if not notes.is_empty() {
    sections.push("* Outside a model's stated range. It adds nothing to a score.\n{notes.join("")}")
  }

  sections.join("\n")
}

// Returns the third octaves and the targets, rising, each once.
pub fn curve_frequencies(targets: [Target]) -> List<Hertz> {
  var frequencies = (third_octaves + targets.map(target => target.frequency)).sorted()
  frequencies.dedup()
  frequencies
}

pub fn search_heading(compared: Count, limits: Limits) -> Text {
  budget = limits.budget.map(most => ", for at most {most}") else ""
  hedge = if compared.is_exact { "" } else { "at least " }
  noun = if compared.stacks == 1 { "stack" } else { "stacks" }
  "Compared {hedge}{compared.stacks.with_commas()} {noun} of up to {limits.pieces.with_noun("piece", "pieces")} in {limits.depth} mm{budget}.\n"
}

fn heading(incidence: Incidence) -> Text {
  arrival = match incidence {
    :diffuse => "from all angles"
    :at(degrees) => "at {degrees}° from the normal"
  }

  "Sound arrives {arrival}. Stacks read from room to wall, in mm.\n"
}

fn is_target(frequency: Hertz, targets: [Target]) -> Bool {
  targets.any(target => target.frequency == frequency)
}

// Such a curve's score gets a star.
pub fn is_out_of_range_at_a_target(curve: [CurvePoint], targets: [Target]) -> Bool {
  curve.any(point => is_target(point.frequency, targets) and not point.is_in_range)
}

pub fn hertz_text(frequency: Hundredths) -> Text { frequency.text().without_trailing_zeros() }

fn summary(
  rated: [Rated],
  curves: [List<CurvePoint>],
  materials: [Material],
  targets: [Target],
) -> Text {
  var rows: List<List<Text>> = [["#", "Score", "Depth", "Cost", "Stack"]]
  for index, entry in rated {
    is_partial = is_out_of_range_at_a_target(curves[index], targets)
    score = entry.score.map(value => value.text()) else "-"
    rows.push([
      "{index + 1}",
      if is_partial { "{score}*" } else { score },
      "{stacks.depth(entry.stack)}",
      stacks.cost(entry.stack, materials).map(cost => cost.text()) else "not stocked",
      stacks.text(entry.stack, materials),
    ])
  }

  unicode.format_table(rows, [:right, :left, :right, :right])
}

// `first` is the position of the first of these curves among all the stacks.
fn curve_table(
  curves: [List<CurvePoint>],
  first: Size,
  frequencies: [Hertz],
  targets: [Target],
) -> Text {
  labels: List<Text> = ["", "Hz"]
  var rows: List<List<Text>> = [labels + List.filled_by(curves.size, i => "#{first + i + 1}")]
  for index, frequency in frequencies {
    mark = if is_target(frequency, targets) { ">" } else { "" }
    label: List<Text> = [mark, hertz_text(frequency)]
    rows.push(label + curves.map(curve => point_text(curve[index])))
  }

  unicode.format_table(rows, [:left, :right])
}

// A point that's out of range gets a star, and a faint bar.
fn point_text(point: CurvePoint) -> Text {
  // The number is followed by a star exactly when it's out of range.
  claim point.is_in_range or result.starts_with(point.absorption.to_fixed(2))
  claim (result.get(point.absorption.to_fixed(2).size) == '*') == not point.is_in_range

  number = point.absorption.to_fixed(2)
  eighths = (point.absorption * F32(8 * bar_width)).round().to_int_clamped(0, 8 * bar_width)
  text = if point.is_in_range {
    "{number}  {"█".repeat(eighths / 8)}{eighth_blocks[eighths % 8]}"
  } else {
    "{number}* {"░".repeat(eighths / 8)}"
  }

  text.trim_end()
}

// Returns a line for each material that has put a star on a curve.
fn range_notes(rated: [Rated], materials: [Material], frequencies: [Hertz]) -> List<Text> {
  var notes = List<Text>()
  for entry in rated {
    for piece in entry.stack {
      if range_note(piece, materials[piece.material], frequencies) is some(note) {
        notes.push_unique(note)
      }
    }
  }

  notes
}

fn range_note(piece: Piece, material: Material, frequencies: [Hertz]) -> Text? {
  range = material.model.range(piece.thickness)
  if frequencies.all(frequency => range.has(frequency)) { return none }
  (low, high) = (hertz_text(range.low), hertz_text(range.high))
  if material.model is :perforated(_) {
    "  The model of {material.name}:{piece.thickness} holds up to {high} Hz.\n"
  } else {
    "  The model of {material.name} holds from {low} to {high} Hz.\n"
  }
}

// The CSV that `--csv` prints: a line for each stack, with its depth, cost, score and curve.
import ./absorption { CurvePoint, Score, Target }
import ./field { Incidence }
import ./report
import ./stacks { Piece, Rated }
import ./stock { Material }

pub fn render(
  rated: [Rated],
  materials: [Material],
  targets: [Target],
  incidence: Incidence,
) -> Text {
  frequencies = report.curve_frequencies(targets)
  walls = rated.map(entry => stacks.layers(entry.stack, materials))
  curves = absorption.curves(walls, frequencies, incidence)

  labels: List<Text> = ["stack", "depth_mm", "cost", "score"]
  var output = line(labels + frequencies.map(frequency => report.hertz_text(frequency)))
  for index, entry in rated {
    output.add(line(cells(entry, curves[index], materials, targets)))
  }

  output
}

fn cells(
  entry: Rated,
  curve: [CurvePoint],
  materials: [Material],
  targets: [Target],
) -> List<Text> {
  summary: List<Text> = [
    stack_cell(entry.stack, materials),
    "{stacks.depth(entry.stack)}",
    stacks.cost(entry.stack, materials).map(cost => cost.text()) else "",
    score_cell(entry.score, report.is_out_of_range_at_a_target(curve, targets)),
  ]

  summary + curve.map(point => point_cell(point))
}

fn stack_cell(stack: [Piece], materials: [Material]) -> Text {
  // A spreadsheet never takes it for a formula.
  claim result.is_empty() or result[0] is not '=' | '@' | '+' | '-'

  stacks.text(stack, materials, separator: "+")
}

fn score_cell(score: Score?, is_partial: Bool) -> Text {
  number = score.map(value => value.text()) else ""
  if is_partial { "{number}*" } else { number }
}

// Out of range, the number keeps its star, so that it can't be charted as one to be trusted.
fn point_cell(point: CurvePoint) -> Text {
  // It's the number alone in range, and is never without its star outside.
  claim if point.is_in_range { result == F64(point.absorption).round_to(3).to_fixed(3) }
  claim point.is_in_range or result.ends_with("*")

  // Rounding first keeps a tiny negative number from being written as -0.000.
  number = F64(point.absorption).round_to(3).to_fixed(3)
  if point.is_in_range { number } else { "{number}*" }
}

fn line(row: [Text]) -> Text { "{row.map(cell => quoted_if_needed(cell)).join(",")}\n" }

// lib/csv would also quote a name that begins with a byte-order mark. No name has a line break.
fn quoted_if_needed(cell: Str) -> Text {
  if cell.has(',') or cell.has('"') { "\"{cell.replace("\"", "\"\"")}\"" } else { cell }
}

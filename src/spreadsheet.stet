// The CSV that `--csv` prints: a line for each stack, with its depth, cost, score and curve.
import ./absorption { CurvePoint }
import ./chart { Chart, Curve }
import ./models { hertz_text }
import ./stacks { Piece }
import ./stock { Material }

pub fn render(shown: Chart, materials: [Material]) -> Text {
  labels: List<Text> = ["stack", "depth_mm", "cost", "score"]
  var output = line(labels + shown.frequencies.map(frequency => hertz_text(frequency)))
  for curve in shown.curves { output.add(line(cells(curve, materials))) }
  output
}

fn cells(curve: Curve, materials: [Material]) -> List<Text> {
  summary: List<Text> = [
    stack_cell(curve.stack, materials),
    "{stacks.depth(curve.stack)}",
    stacks.cost(curve.stack, materials).map(cost => cost.text()) else "",
    curve.score_text(missing: ""),
  ]

  summary + curve.points.map(point => point_cell(point))
}

fn stack_cell(stack: [Piece], materials: [Material]) -> Text {
  // A spreadsheet never takes it for a formula.
  claim result.is_empty() or result[0] is not '=' | '@' | '+' | '-'

  stacks.text(stack, materials, separator: "+")
}

// Out of range, the number keeps its star, so that it can't be charted as one to be trusted.
fn point_cell(point: CurvePoint) -> Text {
  // It's the number alone in range, and is never without its star outside.
  claim if point.is_in_range { result == F64(point.absorption).round_to(3).to_fixed(3) }
  claim point.is_in_range or result.ends_with("*")

  // Rounding first keeps a tiny negative number from being written as -0.000.
  number = F64(point.absorption).round_to(3).to_fixed(3)
  if point.is_in_range { number } else { "{number}*" }
}

fn line(row: [Text]) -> Text { "{row.map(cell => quoted_if_needed(cell)).join(",")}\n" }

// lib/csv would also quote a name that begins with a byte-order mark. No name has a line break.
fn quoted_if_needed(cell: Str) -> Text {
  if cell.has(',') or cell.has('"') { "\"{cell.replace("\"", "\"\"")}\"" } else { cell }
}

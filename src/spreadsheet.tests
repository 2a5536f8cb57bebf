import csv
import random
import unicode
import ./models { Hertz, Hundredths, to_float }
import ./plain
import ./report
import ./samples
import ./stacks { Rated }

test "only a comma or a double quote gets a cell quoted" {
  cell = each("", "a b", "it's", "a;b", "=a", "\\.", "laine é", "\u{feff}wool")
  expect line([cell, "1"]) == "{cell},1\n"
  expect line([`a,b`, `2"`, `"",`]) == `"a,b","2""",""""","` + "\n"
}

test "a value has three decimals, and a minus sign only if it's below zero as it's written" {
  (absorption, written) = each(
    (F32(1.0), "1.000"),
    (F32(0.9996), "1.000"),
    (F32(0.0625), "0.063"),
    (F32(-1e-7), "0.000"),
    (F32(-0.012), "-0.012"),
  )

  expect point_cell(CurvePoint { frequency: 50, absorption, is_in_range: true }) == written
  expect point_cell(CurvePoint { frequency: 50, absorption, is_in_range: false }) == "{written}*"
}

// Draws from the whole of every range, with names that are hard to write in a cell.
fn draw_named_stock(edit rng: random.Rng) -> List<Material> {
  endings = ["", `"`, ", dense", ` "a,b"`, " é"]
  var materials = samples.draw_extreme_stock(edit rng, rows: 6, depth: 1000)
  for edit material in materials {
    material.name = material.name + endings[rng.below(endings.size)]
  }

  materials
}

test "each line has the depth, cost and score that the table has, and a stack that reads back" (
  seed: u32,
) {
  var rng = random.new(u64(seed))
  materials = draw_named_stock(edit rng)
  targets = samples.draw_extreme_targets(edit rng)
  given = List.filled_by(1 + rng.below(6), _ => samples.draw_stack(edit rng, materials))
  rated = stacks.rate(given, materials, targets, :at(0))
  charted = Chart(rated, materials, targets, :at(0))
  sections = report.render(charted, materials).split_text("\n\n").list()
  rows = csv.rows(render(charted, materials), ',')

  expect rows[0][4..].map(cell => cell[..])
    == sections[2].lines()[1..].map(line => { line.trim_prefix(">").words().list()[0] })

  expect rows.size == 1 + given.size
  for index, row in rows[1..] {
    shown = sections[1].lines()[1 + index].words().list()
    expect row[3] == shown[1].trim_prefix("-") and row[1] == shown[2]
    expect row[2] == if shown[3] == "not" { "" } else { shown[3] }
    if stacks.can_cover(materials[given[index][given[index].size - 1].material].model, none) {
      expect stacks.parse(row[0], materials) == given[index]
    } else {
      expect stacks.parse(row[0], materials) fails :blocked_holes
    }
  }
}

test "a value is within 0.001 of the plain version, and has a star exactly when it's out of range" (
  seed: u32,
) {
  var rng = random.new(u64(seed))
  materials = draw_named_stock(edit rng)
  targets = samples.draw_extreme_targets(edit rng)
  given = List.filled_by(1 + rng.below(6), _ => samples.draw_stack(edit rng, materials))
  degrees = rng.below(90)
  rated = stacks.rate(given, materials, targets, :at(degrees))
  rows = csv.rows(render(Chart(rated, materials, targets, :at(degrees)), materials), ',')
  for index, row in rows[1..] {
    wall = stacks.layers(given[index], materials)
    is_trusted = targets.all(target => plain.is_in_range(wall, target.frequency))
    expect row[3].ends_with("*") == not is_trusted
    expect row.size == rows[0].size
    for column in 4..row.size {
      frequency: Hertz = Hundredths.read(rows[0][column]) else panic("a label is a frequency")
      value = row[column].trim_suffix("*").to_float() else panic("a cell is a number")
      expected = plain.absorption_at(wall, to_float(frequency), F64(degrees).to_radians())
      expect (value - expected).abs() <= 0.001
      expect row[column].ends_with("*") == not plain.is_in_range(wall, frequency)
    }
  }
}

test "whatever a stock calls a material, its stack doesn't begin as a formula does" {
  marks = ["", " ", "\t", "\u{a0}", "\u{3000}", "\"", ",", "=", "@", "+", "-", "a"]
  for first in marks {
    for second in marks {
      name = "{first}{second}1".replace("\"", "\"\"")
      materials = stock.parse("material,model,thickness_mm,price\n\"{name}\",air,5,1\n") catch _ {
        continue
      }

      rated = [Rated { stack: [Piece { material: 0, thickness: 5 }], score: none }]
      cell = csv.rows(render(Chart(rated, materials, [], :at(0)), materials), ',')[1][0]
      expect cell[0] is not '=' | '@' | '+' | '-' and unicode.trim(cell)[0] is not '=' | '@'
    }
  }
}

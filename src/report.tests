import random
import ./models { Hundredths }
import ./plain
import ./samples

test "a value or a score has a star exactly when the plain version is out of range" (seed: u32) {
  var rng = random.new(u64(seed))
  materials = samples.draw_extreme_stock(edit rng, rows: 6, depth: 1000)
  targets = samples.draw_extreme_targets(edit rng)
  given = List.filled_by(1 + rng.below(6), _ => samples.draw_stack(edit rng, materials))
  walls = given.map(stack => stacks.layers(stack, materials))
  rated = stacks.rate(given, materials, targets, :at(0))
  output = render(Chart(rated, materials, targets, :at(0)), materials)
  sections = output.split_text("\n\n").list()
  for index, row in sections[1].lines()[1..] {
    is_trusted = targets.all(target => plain.is_in_range(walls[index], target.frequency))
    expect row.words().list()[1].ends_with("*") == not is_trusted
  }

  // Each table has the curves of the next few walls.
  var stars = 0
  for first in 0..walls.size by curves_across {
    rows = sections[2 + first / curves_across].lines()[1..]
    expect rows.size >= chart.third_octaves.size
    for row in rows {
      numbers = row.words().filter(word => word.bytes.any(byte => byte.is_digit()))
      frequency: Hertz = Hundredths.read(numbers[0]) else panic("a row starts with its frequency")
      starred = numbers[1..].map(number => number.ends_with("*"))
      expect starred == walls[first..].first_items(curves_across)
        .map(wall => not plain.is_in_range(wall, frequency))
      stars += starred.count(is_starred => is_starred)
    }
  }

  expect output.contains("* Outside a model's stated range.") == (stars > 0)
}

// What `predict` and `search` show of some stacks, whether as tables or as CSV.
import ./absorption { CurvePoint, Score, Target }
import ./field { Incidence }
import ./models { Hertz }
import ./stacks { Rated, Stack }
import ./stock { Material }

pub const third_octaves: List<Hertz> = [
  50, 63, 80, 100, 125, 160, 200, 250, 315, 400, 500, 630, 800, 1000, 1250, 1600, 2000, 2500, 3150,
  4000, 5000,
]

// `frequencies` has the third octaves and the targets, rising, each once.
pub data Chart {
  targets: [Target],
  incidence: Incidence,
  frequencies: List<Hertz>,
  curves: List<Curve>,
}

// One stack, with a point for each of a chart's frequencies. It's partial if it's out of range at
// a target.
pub data Curve { stack: Stack, score: Score?, is_partial: Bool, points: List<CurvePoint> }

pub fn Chart.new(
  rated: [Rated],
  materials: [Material],
  targets: [Target],
  incidence: Incidence,
) -> Chart {
  var frequencies = (third_octaves + targets.map(target => target.frequency)).sorted()
  frequencies.dedup()

  walls = rated.map(entry => stacks.layers(entry.stack, materials))
  var curves = List<Curve>()
  for index, points in take absorption.curves(walls, frequencies, incidence) {
    is_partial = points.any(point => is_target(point.frequency, targets) and not point.is_in_range)
    curves.push(Curve { stack: rated[index].stack, score: rated[index].score, is_partial, points })
  }

  Chart { targets, incidence, frequencies, curves }
}

pub fn is_target(frequency: Hertz, targets: [Target]) -> Bool {
  targets.any(target => target.frequency == frequency)
}

// Returns the score, or `missing` if there's none, with a star if it's partial.
pub fn Curve.score_text(self, missing: Str) -> Text {
  number = @score.map(value => value.text()) else missing
  if @is_partial { "{number}*" } else { number }
}

// What a given set of layers absorbs: its curve, and its score at the frequencies that matter.
import parallel
import ./angles { Angles }
import ./field { Detail, Incidence }
import ./models { Hertz, Millimeters, Model, Range }
import ./sums { Link, Sum }
import ./transfers { Line }

pub data Layer { model: Model, thickness: Millimeters }

// From the room to the wall.
pub type Layers = List<Layer> where it.size > 0

pub type Weight = Int where 1 <= it <= 1_000_000

// A frequency that matters, and how much.
pub data Target { frequency: Hertz, weight: Weight = 1 }

// The weighted mean absorption at the targets. It's rounded to the tolerance, so that cost decides
// between stacks that the sums can't tell apart.
pub type Thousandths = Decimal(3)
pub type Score = Thousandths where 0 <= it <= 1

pub data CurvePoint { frequency: Hertz, absorption: F32, is_in_range: Bool }

spec fn is_in_range(layers: [Layer], frequency: Hertz) -> Bool {
  layers.all(layer => layer.model.range(layer.thickness).has(frequency))
}

// Returns the frequencies at which every layer's model holds.
fn shared_range(layers: [Layer]) -> Range {
  claim every frequency: Hertz {
    result.has(frequency) == layers.all(layer => layer.model.range(layer.thickness).has(frequency))
  }

  var range = models.every_frequency
  for layer in layers { range = range.overlap(layer.model.range(layer.thickness)) }
  range
}

// Walls that are worked out together, so that a layer or a back that several have is only worked
// out once. `outer` has each wall's front layer.
data Batch { walls: [Layers], layers: List<Layer>, inner: List<Link>, outer: List<Link> }

// The links are made a level at a time, so that each seldom has to wait for the one before it.
fn Batch.new(walls: [Layers]) -> Batch {
  var layers = Map<Layer, Size>(), inner = Map<Link, Size>()
  var outer = List.filled(walls.size, Link { line: 0, behind: 0 })
  for level in 0..(walls.map(wall => wall.size).max() else 0) {
    for index, wall in walls {
      if level >= wall.size { continue }
      behind = if level == 0 { 0 } else { inner.get_or_insert(outer[index], inner.size + 1) }
      line = layers.get_or_insert(wall[wall.size - 1 - level], layers.size)
      outer[index] = Link { line, behind }
    }
  }

  Batch { walls, layers: layers.keys(), inner: inner.keys(), outer }
}

fn Batch.lines(self, frequency: Hertz) -> List<Line> {
  @layers.map(layer => Line(layer.model.medium(layer.thickness, frequency)))
}

// Returns each wall's mean absorption.
fn Batch.absorbed(self, frequency: Hertz, angles: Angles) -> List<F64> {
  all = sums.add_up(@lines(frequency), @inner, @outer, angles)
  List.filled_by(@walls.size, wall => {
    Sum { absorbed, rough } = all[wall]
    if rough.is_empty() { return absorbed }
    absorbed + look_closer(@walls[wall], frequency, rough.map(panel => angles.cut(panel)))
  })
}

// Returns what a wall absorbs from these angles, and cuts up each panel until it can be trusted.
fn look_closer(wall: Layers, frequency: Hertz, take waiting: List<Angles>) -> F64 {
  walls = [wall]
  alone = Batch(walls)
  lines = alone.lines(frequency)
  var total = 0.0
  while waiting.pop() is some(angles) {
    Sum { absorbed, rough } = sums.add_up(lines, alone.inner, alone.outer, angles)[0]
    total += absorbed
    for panel in rough { waiting.push(angles.cut(panel)) }
  }

  total
}

pub fn curves(
  walls: [Layers],
  frequencies: [Hertz],
  incidence: Incidence,
) -> List<List<CurvePoint>> {
  claim result.size == walls.size
  claim every points in result { points.size == frequencies.size }
  claim every points in result, index, point in points { point.frequency == frequencies[index] }
  claim every wall, points in result, point in points {
    point.is_in_range
      == walls[wall].all(layer => layer.model.range(layer.thickness).has(point.frequency))
  }

  batch = Batch(walls)
  absorbed = parallel.map(frequencies, hz => batch.absorbed(hz, incidence.angles(hz, :fine)))
  List.filled_by(walls.size, wall => {
    range = shared_range(walls[wall])
    List.filled_by(frequencies.size, index => CurvePoint {
      frequency: frequencies[index],
      absorption: F32(absorbed[index][wall]),
      is_in_range: range.has(frequencies[index]),
    })
  })
}

// No mean that's lower than this rounds to the score.
pub spec fn least_mean(score: Score) -> F64 { (F64(score.units) - 0.5) / 1000.0 }

pub fn round_score(mean: F32) -> Score {
  claim least_mean(result) - 1e-9 <= F64(mean) <= least_mean(result) + 0.001 + 1e-9

  units = (F64(mean) * 1000.0).round().to_int(0, 1000)
    else panic("within its range, each model absorbs from 0 to 1")
  Thousandths.units(units)
}

// Returns the best score that a stack with this ceiling can have.
pub fn best_score(ceiling: F64) -> Score {
  claim every score: Score {
    if least_mean(score) + 1e-9 <= ceiling <= 1e9 { score <= result }
  }

  Thousandths.units((ceiling * 1000.0).round().to_int_clamped(0, 1000))
}

// A target outside a wall's range adds nothing. If they all are, the wall has no mean.
pub fn means(
  walls: [Layers],
  targets: [Target],
  incidence: Incidence,
  detail: Detail,
) -> List<F64?> {
  claim result.size == walls.size
  claim every wall, mean in result {
    (mean is none) == every target in targets { not is_in_range(walls[wall], target.frequency) }
  }

  // Each is the sum over just the targets within that wall's range, over the weight of them all.
  claim every wall, mean in result {
    ordered = high_to_low(targets)
    absorbed = absorbed_at(walls, ordered, incidence, detail).map(at_target => at_target[wall])
    sum = sum_within(shared_range(walls[wall]), ordered, absorbed)
    identical(mean, sum.map(value => value / F64(targets.sum(target => target.weight))))
  }

  total = F64(targets.sum(target => target.weight))
  by_frequency = high_to_low(targets)
  absorbed = absorbed_at(walls, by_frequency, incidence, detail)
  List.filled_by(walls.size, wall => {
    trusted_sum(walls[wall], by_frequency, absorbed.map(at_target => at_target[wall]))
      .map(sum => sum / total)
  })
}

// High frequencies have the most angles, so they start first.
fn high_to_low(targets: [Target]) -> List<Target> {
  targets.sorted_by(target => -target.frequency.units)
}

// Returns a row for each target, with what each wall absorbs there.
fn absorbed_at(
  walls: [Layers],
  targets: [Target],
  incidence: Incidence,
  detail: Detail,
) -> List<List<F64>> {
  batch = Batch(walls)
  parallel.map(targets, target => {
    batch.absorbed(target.frequency, incidence.angles(target.frequency, detail))
  })
}

// Each target that's in the range adds its weight times its absorption, and no other adds anything.
spec fn sum_within(range: Range, targets: [Target], absorbed: [F64]) -> F64? {
  if targets.is_empty() or absorbed.size < targets.size { return none }
  last = targets.size - 1
  before = sum_within(range, targets[..last], absorbed)
  if not range.has(targets[last].frequency) { return before }
  (before else 0.0) + F64(targets[last].weight) * absorbed[last]
}

// Adds up the weighted absorption at the targets that are within the layers' range.
fn trusted_sum(layers: [Layer], targets: [Target], absorbed: [F64]) -> F64? {
  require absorbed.size == targets.size
  claim (result is none) == every target in targets {
    not layers.all(layer => layer.model.range(layer.thickness).has(target.frequency))
  }

  claim identical(result, sum_within(shared_range(layers), targets, absorbed))

  range = shared_range(layers)
  var sum: F64? = none
  for index, target in targets {
    invariant identical(sum, sum_within(range, targets[..index], absorbed))

    if range.has(target.frequency) { sum = (sum else 0.0) + F64(target.weight) * absorbed[index] }
  }

  sum
}

// Whatever the models give outside their range, even a NaN, the sum is the same to the last bit.
pub proof fn values_out_of_range_are_ignored(
  layers: [Layer],
  targets: [Target],
  a: [F64],
  b: [F64],
) {
  require a.size == targets.size, b.size == targets.size
  require every index, target in targets {
    if is_in_range(layers, target.frequency) { identical(a[index], b[index]) }
  }

  claim identical(trusted_sum(layers, targets, a), trusted_sum(layers, targets, b))

  same_within(shared_range(layers), targets, a, b)
}

proof fn same_within(range: Range, targets: [Target], a: [F64], b: [F64]) {
  require a.size >= targets.size, b.size >= targets.size
  require every index, target in targets {
    if range.has(target.frequency) { identical(a[index], b[index]) }
  }

  claim identical(sum_within(range, targets, a), sum_within(range, targets, b))

  if not targets.is_empty() { same_within(range, targets[..targets.size - 1], a, b) }
}

pub fn scores(walls: [Layers], targets: [Target], incidence: Incidence) -> List<Score?> {
  claim result.size == walls.size
  claim every wall, score in result {
    (score is none) == every target in targets { not is_in_range(walls[wall], target.frequency) }
  }

  // Each is that wall's mean, rounded.
  claim every wall, score in result {
    score == means(walls, targets, incidence, :fine)[wall].map(mean => round_score(F32(mean)))
  }

  means(walls, targets, incidence, :fine).map(mean => mean.map(value => round_score(F32(value))))
}

// Returns the best score that each wall can have, going by this much detail. If that's fine, it's
// the very score.
pub fn best_scores(
  walls: [Layers],
  targets: [Target],
  incidence: Incidence,
  detail: Detail,
) -> List<Score?> {
  match detail {
    :fine => scores(walls, targets, incidence)
    :sifting(_) => means(walls, targets, incidence, detail)
      .map(mean => mean.map(value => best_score(value + field.sifting_error)))
  }
}

// Returns a row for each wall, with the score that it gets at each frequency alone, from all
// angles.
pub fn scores_at_each(walls: [Layers], frequencies: [Hertz]) -> List<List<Score?>> {
  claim result.size == walls.size
  claim every row in result { row.size == frequencies.size }
  claim every wall, row in result, index, score in row {
    (score is none) == not is_in_range(walls[wall], frequencies[index])
  }

  columns = parallel.map(frequencies, frequency => scores(walls, [Target { frequency }], :diffuse))
  List.filled_by(walls.size, wall => columns.map(column => column[wall]))
}

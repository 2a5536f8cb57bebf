// What a given set of layers absorbs: its curve, and its score at the frequencies that matter.
import ./field { Detail, Field, Incidence, Tone }
import ./kernel { Span }
import ./models { Hertz, Millimeters, Model, Range }

pub data Layer { model: Model, thickness: Millimeters }

// From the room to the wall.
pub type Layers = List<Layer> where it.size > 0

pub type Weight = Int where 1 <= it <= 1_000_000

// A frequency that matters, and how much.
pub data Target { frequency: Hertz, weight: Weight = 1 }

// The weighted mean absorption at the targets. It's rounded to the tolerance, so that cost decides
// between stacks that the kernel can't tell apart.
pub type Thousandths = Decimal(3)
pub type Score = Thousandths where 0 <= it <= 1

pub data Point { frequency: Hertz, absorption: F32, is_in_range: Bool }

// Returns the frequencies at which every layer's model holds.
fn shared_range(layers: [Layer]) -> Range {
  claim every frequency: Hertz {
    result.has(frequency) == layers.all(layer => layer.model.range(layer.thickness).has(frequency))
  }

  var range = models.every_frequency
  for layer in layers { range = range.overlap(layer.model.range(layer.thickness)) }
  range
}

// Returns the weighted sum of what the layers absorb of some of the field's waves.
fn absorbed(layers: Layers, field: Field, waves: Span) -> F32 {
  var behind = kernel.rigid_wall(field.weights.size), front = kernel.rigid_wall(field.weights.size)
  for layer in reverse layers[1..] {
    kernel.carry(field.transfers(layer.model, layer.thickness), behind, edit front, waves)
    swap(edit behind, edit front)
  }

  kernel.absorb(field.transfers(layers[0].model, layers[0].thickness), behind, field.weights, waves)
}

pub fn curve(layers: Layers, frequencies: [Hertz], incidence: Incidence) -> List<Point> {
  claim result.size == frequencies.size
  claim every index, point in result { point.frequency == frequencies[index] }
  claim every point in result {
    point.is_in_range
      == layers.all(layer => layer.model.range(layer.thickness).has(point.frequency))
  }

  range = shared_range(layers)
  frequencies.map(frequency => {
    field = Field([Tone { frequency, weight: 1.0 }], incidence, :fine)
    absorption = absorbed(layers, field, field.all_waves())
    Point { frequency, absorption, is_in_range: range.has(frequency) }
  })
}

// Returns a field whose weights add up to 1.
pub fn scoring_field(targets: [Target], incidence: Incidence, detail: Detail = :fine) -> Field {
  total = F64(targets.sum(target => target.weight))
  tones =
    targets.map(target => Tone { frequency: target.frequency, weight: F64(target.weight) / total })
  Field(tones, incidence, detail)
}

pub fn round_score(mean: F32) -> Score {
  units = (F64(mean) * 1000.0).round().to_int(0, 1000)
    else panic("within its range, each model absorbs from 0 to 1")
  Thousandths.units(units)
}

// A target outside the layers' range adds nothing. If they all are, there's no score.
pub fn score(layers: Layers, field: Field) -> Score? {
  trusted = field.waves_in(shared_range(layers))
  if trusted.is_empty() { return none }
  round_score(absorbed(layers, field, trusted))
}

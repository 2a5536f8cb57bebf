// Turns what the discs say that a stack misses into a ceiling on what it absorbs. bands.stet says
// why that's safe.
import ./bands { Bands }
import ./discs { Fronts, Packed }
import ./tones { Band, Tone }
import ./transfers { Row, lanes }

// The blocks of bands that are added up for one ceiling, from `start` on. Any lanes left over have
// no weight. `slack` and `gain` are the two limits on how far the true mean can be above the sum,
// and `margin` is for rounding.
pub type Span {
  start: Size,
  weights: List<Row>,
  slack: F64 where 0.0 <= it <= 1.0,
  gain: F64 where 1.0 <= it <= 2.0,
  margin: F64 where 0.0 <= it <= 1.0,
}

// Each of the `cuts` comes with its tone's share of the weight.
fn Span.new(start: Size, cuts: [List<Band>], shares: [F64], margin: F64) -> Span {
  var weights = List<F64>(), slack = 0.0, gain = 1.0
  for index, share in shares {
    for Band { arrival, .. } in cuts[index] {
      weights.push(share * arrival.weight)
      slack += share * arrival.weight * arrival.variance / 12.0
      gain = max(gain, arrival.gain)
    }
  }

  Span { start, weights: bands.pack(weights, 0.0), slack, gain, margin }
}

// Returns the span for a ceiling on the weighted mean of all the tones.
pub fn over_all(bands: Bands, tones: [Tone]) -> Span {
  margin = tones.map(tone => tone.margin(bands.blocks())).max() else panic("there's a tone")
  Span(0, bands.cuts, tones.map(tone => tone.share), margin)
}

// Returns a span for each tone that the bands have, which gives it the whole weight.
pub fn one_each(bands: Bands, tones: [Tone]) -> List<Span> {
  require bands.cuts.all(cut => cut.size % lanes == 0)

  var spans = List<Span>(), start = 0
  for index, cut in bands.cuts {
    blocks = cut.size / lanes
    spans.push(Span(start, bands.cuts[index..=index], [1.0], tones[index].margin(blocks)))
    start += blocks
  }

  spans
}

// The total of these lanes is a floor under the weighted share of the power that's missed with
// these fronts and backs, which are just the span's own blocks. A span over all the tones has them
// all.
pub inline fn Span.least_missed(self, fronts: [Fronts], backs: [Packed]) -> Row {
  require fronts.size == @weights.size, backs.size == @weights.size

  var sums = [F32(0); lanes]
  for block in 0..@weights.size {
    fronts[block].add_least_missed(backs[block].unpack(), @weights[block], edit sums)
  }

  sums
}

// Returns the highest mean absorption that a stack can have, if the discs say that it misses this
// much.
pub inline fn Span.ceiling(self, missed: F32) -> F64 {
  absorbed = 1.0 - F64(missed)
  min(absorbed + @slack, absorbed * @gain) + @margin
}

// Returns the ceiling with these fronts and backs, which have every block of the bands.
pub inline fn Span.ceiling_with(self, fronts: [Fronts], backs: [Packed]) -> F64 {
  end = @start + @weights.size
  @ceiling(transfers.total(@least_missed(fronts[@start..end], backs[@start..end])))
}

// A stack that misses more than this has a ceiling below `mean`.
pub fn Span.most_missed(self, mean: F64) -> F32 {
  claim every missed: F32 {
    if -1.0 <= mean <= 2.0 and 0.0 <= missed <= 2.0 and @ceiling(missed) >= mean + 9e-7 {
      missed <= result
    }
  }

  F32(1.0 - max(mean - @margin - @slack, (mean - @margin) / @gain))
}

// The spans that one set of bands has. A search for the best score goes by the mean, and one for a
// room's plans by each target.
pub type Spans = on_the_mean(Span) | on_each_target(TargetSpans)

// `own` has a span for each target, from low to high. Each of the `closeups` is a closer one, with
// its target's position.
pub data TargetSpans { own: List<Span>, closeups: List<(Size, Span)> }

pub inline fn Spans.of_the_mean(self) -> read Span {
  :on_the_mean(span) = self else panic("the referee asked for a ceiling on the mean")
  span
}

pub inline fn Spans.of_each_target(self) -> read TargetSpans {
  :on_each_target(spans) = self else panic("the referee asked for a ceiling on each target")
  spans
}

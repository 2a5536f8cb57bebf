// Sabine's formula for a room's decay time, in whole numbers so that nothing is rounded on the way.
//
// S m² of a stack that absorbs a bring a decay to 0.161 V / (0.161 V / now + S a).
import ./absorption { Score }
import ./models { Hertz, Hundredths }

pub type Volume = Hundredths where 1 <= it <= 100_000  // m³
pub type Seconds = Hundredths where 0.05 <= it <= 30

// In whole m².
pub type Area = Int where it >= 1

// How long a room rings at one frequency, and how long it should.
pub data Decay { frequency: Hertz, now: Seconds, goal: Seconds }

pub fn Decay.needs_help(self) -> Bool { @now > @goal }

// Sabine's constant, in thousandths of a second for each meter.
const sabine = 161

// Whether the formula gives at most `time`, in hundredths of a second, once the room has `added`
// thousandths of a m² more absorption. Both sides are multiplied by the formula's denominator.
pub spec fn is_within(time: Int, volume: Volume, now: Seconds, added: Int) -> Bool {
  161 * volume.units * now.units <= time * (161 * volume.units + added * now.units)
}

// A score is none where the stack is out of range, and then it's taken to absorb nothing.
pub spec fn Decay.is_met(self, volume: Volume, area: Int, score: Score?) -> Bool {
  is_within(@goal.units, volume, @now, area * (score?.units else 0))
}

// Returns the decay time with this much of a stack on the wall, to the nearest hundredth.
pub fn Decay.treated(self, volume: Volume, area: Area, score: Score?) -> Hundredths {
  // It's the formula's value, with halves going up.
  claim {
    scaled = 161 * volume.units * @now.units
    denominator = 161 * volume.units + area * (score?.units else 0) * @now.units
    (2 * result.units - 1) * denominator <= 2 * scaled < (2 * result.units + 1) * denominator
  }

  // A stack that's out of range shortens nothing, and a goal that's met is never shown as missed.
  claim if score is none { result == @now }
  claim if @is_met(volume, area, score) { result <= @goal }

  bare = sabine * volume.units
  denominator = bare + area * (score?.units else 0) * @now.units
  Hundredths.units((2 * bare * @now.units + denominator) / (2 * denominator))
}

// The absorption that a room lacks at one frequency, in thousandths of a m², as an area times a
// score is.
pub data Need { frequency: Hertz, lacking: Int where it >= 1 }

// Returns none if the goal is met already.
pub fn Decay.need(self, volume: Volume) -> Need? {
  claim (result is not none) == (@now > @goal)
  claim if result is some(need) {
    need.frequency == @frequency and every added: Int {
      is_within(@goal.units, volume, @now, added) == (added >= need.lacking)
    }
  }

  if not @needs_help() { return none }
  excess = sabine * volume.units * (@now.units - @goal.units)
  Need { frequency: @frequency, lacking: excess.ceil_div(@now.units * @goal.units) }
}

// Returns the fewest m² that make up for it, or none if no area does.
pub fn Need.area(self, score: Score?) -> Area? {
  claim (result is none) == ((score?.units else 0) == 0)
  claim if result is some(area) and score is some(value) {
    (area - 1) * value.units < @lacking <= area * value.units
  }

  absorbed = try score
  if absorbed == 0 { return none }
  @lacking.ceil_div(absorbed.units)
}

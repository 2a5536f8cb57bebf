// The command line.
import cli
import ./absorption { Target, Weight }
import ./field { Degrees, Incidence }
import ./frontier { Wall }
import ./limits { PieceCount }
import ./models { Hertz, Hundredths, Millimeters }
import ./plans { Decays }
import ./sabine { Decay, Seconds, Volume }
import ./shortlist { Places }
import ./stock { Price }

// Predicts how much sound a stack of layers on a wall absorbs. STOCK is a CSV price list.
pub type Command =
  // print the curves of stacks such as wool:50+air:25
  | predict(stock: cli.File, stacks: Stacks, Predict)
  // find the stocked stacks that absorb the most
  | search(stock: cli.File, Search)
  // find the cheapest stacks and areas that bring a room's decay times to their goals
  | room(stock: cli.File, Sizing)

pub Command is cli.Cli

pub type Stacks = List<Text> where it.size > 0

pub data Predict {
  hz: Targets?,     // the frequencies to score, each with an optional weight, as in 63,80:2,125
  angle: Degrees?,  // sound arrives at this angle from the normal, and not from all angles
  csv: Bool,        // print one CSV table, with a line for each stack
}

pub Predict is cli.Cli { hz as "--hz LIST", angle as "--angle DEGREES" }

pub data Search {
  depth: Millimeters,  // the depth that a stack has to fit
  hz: Targets,  // the frequencies that matter, each with an optional weight, as in 63,80:2,125
  angle: Degrees?,  // sound arrives at this angle from the normal, and not from all angles
  pieces: PieceCount = 4,  // the most pieces in a stack, counting air gaps
  budget: Price?,  // the most that a square meter may cost
  top: Places = 4,  // how many stacks to show
  csv: Bool,  // print one CSV table, with a line for each stack
}

pub Search is cli.Cli {
  depth as "--depth MM", hz as "--hz LIST", angle as "--angle DEGREES", budget as "--budget PRICE"
}

pub data Sizing {
  depth: Millimeters,  // the depth that a stack has to fit
  volume: Volume,      // the room's volume
  wall: Wall,          // the wall that's free to be covered
  // each frequency, its decay time now and its goal, as in 63:1.4:0.9,125:0.9:0.6
  decay: DecayList,
  pieces: PieceCount = 4,  // the most pieces in a stack, counting air gaps
  budget: Price?,          // the most that a square meter may cost
  top: Places = 4,         // how many plans to show
}

pub Sizing is cli.Cli {
  depth as "--depth MM", volume as "--volume M3", wall as "--wall M2", decay as "--decay LIST"
  budget as "--budget PRICE"
}

pub fn incidence(angle: Degrees?) -> Incidence {
  if angle is some(degrees) { :at(degrees) } else { :diffuse }
}

pub data Targets { list: List<Target> }

pub Targets is Shown {
  fn text(self) -> Text {
    @list.map(target => "{target.frequency}:{target.weight}").join(",")
  }
}

pub Targets is FromText {
  misfit = "must be like 63,80:2,125, with 1 to 20000 Hz and weights of 1 to 1000000"

  fn read(text: Str) -> Targets? {
    var list = List<Target>()
    for item in text.split(',') { list.push(try read_target(item)) }
    Targets { list }
  }
}

fn read_target(text: Str) -> Target? {
  (hz, weight) = text.cut(':')
  frequency = try Hertz.of(try Hundredths.read(hz.trim()))
  digits = weight else return Target { frequency }
  Target { frequency, weight: try Weight.of(try digits.trim().to_int()) }
}

expect Targets.read("31.5, 80:2")?.list
  == [Target { frequency: 31.5 }, Target { frequency: 80, weight: 2 }]

test "a bad frequency or weight is refused" {
  expect Targets.read(each("", "63,", "0", "20000.01", "63:0", "63:", "63:1.5", "low")) is none
}

pub data DecayList { list: Decays }

pub DecayList is Shown {
  fn text(self) -> Text {
    @list.map(decay => "{decay.frequency}:{decay.now}:{decay.goal}").join(",")
  }
}

pub DecayList is FromText {
  misfit = "must be like 63:1.4:0.9,125:0.9:0.6, with 1 to 20000 Hz, no frequency twice and times of 0.05 to 30 s"

  fn read(text: Str) -> DecayList? {
    var list = List<Decay>()
    for item in text.split(',') { list.push(try read_decay(item)) }
    DecayList { list: try Decays.of(list.sorted_by(decay => decay.frequency.units)) }
  }
}

fn read_decay(text: Str) -> Decay? {
  [some(hz), some(now), some(goal)] =
    text.split(':').map(part => Hundredths.read(part.trim())) else return none
  Decay { frequency: try Hertz.of(hz), now: try Seconds.of(now), goal: try Seconds.of(goal) }
}

expect DecayList.read("125:30:0.05, 31.5:1:1.25")?.list
  == [Decay { frequency: 31.5, now: 1, goal: 1.25 }, Decay { frequency: 125, now: 30, goal: 0.05 }]

test "a bad decay is refused" {
  shape = ["", "63", "63:1", "63:1:", "63:1:1:1", "63:1:1,", "63:1:1,125:1:1,63.0:2:1"]
  numbers = ["0.99:1:1", "20000.01:1:1", "63:30.01:1", "63:1:0.04", "63:1.005:1", "63:-1:1"]
  for text in shape[..] + numbers { expect DecayList.read(text) is none }
}

// The command line.
import cli
import ./absorption { Target, Weight }
import ./field { Degrees, Incidence }
import ./models { Hertz, Hundredths, Millimeters }
import ./search { PieceCount }
import ./shortlist { Places }
import ./stock { Price }

// Predicts how much sound a stack of layers on a wall absorbs. STOCK is a CSV price list.
pub type Command =
  // print the curves of stacks such as wool:50+air:25
  | predict(stock: cli.File, stacks: Stacks, Predict)
  // find the stocked stacks that absorb the most
  | search(stock: cli.File, Search)

pub Command is cli.Cli

pub type Stacks = List<Text> where it.size > 0

pub data Predict {
  hz: Targets?,     // the frequencies to score, each with an optional weight, as in 63,80:2,125
  angle: Degrees?,  // sound arrives at this angle from the normal, and not from all angles
}

pub Predict is cli.Cli { hz as "--hz LIST", angle as "--angle DEGREES" }

pub data Search {
  depth: Millimeters,  // the depth that a stack has to fit
  hz: Targets,  // the frequencies that matter, each with an optional weight, as in 63,80:2,125
  angle: Degrees?,  // sound arrives at this angle from the normal, and not from all angles
  pieces: PieceCount = 4,  // the most pieces in a stack, counting air gaps
  budget: Price?,  // the most that a square meter may cost
  top: Places = 4,  // how many stacks to show
}

pub Search is cli.Cli {
  depth as "--depth MM", hz as "--hz LIST", angle as "--angle DEGREES", budget as "--budget PRICE"
}

pub fn incidence(angle: Degrees?) -> Incidence {
  if angle is some(degrees) { :at(degrees) } else { :diffuse }
}

pub data Targets { list: List<Target> }

pub Targets is Shown {
  fn text(self) -> Text {
    @list.map(target => "{target.frequency}:{target.weight}").join(",")
  }
}

pub Targets is FromText {
  misfit = "must be like 63,80:2,125, with 1 to 20000 Hz and weights of 1 to 1000000"

  fn read(text: Str) -> Targets? {
    var list = List<Target>()
    for item in text.split(',') { list.push(try read_target(item)) }
    Targets { list }
  }
}

fn read_target(text: Str) -> Target? {
  (hz, weight) = text.cut(':')
  frequency = try Hertz.of(try Hundredths.read(hz.trim()))
  digits = weight else return Target { frequency }
  Target { frequency, weight: try Weight.of(try digits.trim().to_int()) }
}

expect Targets.read("31.5, 80:2")?.list
  == [Target { frequency: 31.5 }, Target { frequency: 80, weight: 2 }]

test "a bad frequency or weight is refused" {
  expect Targets.read(each("", "63,", "0", "20000.01", "63:0", "63:", "63:1.5", "low")) is none
}

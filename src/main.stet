// absorber: predicts the absorption of layers on a wall. Only this module reads and prints.
import cli
import io
import system
import ./chart { Chart }
import ./limits { Limits }
import ./options { Command, Predict, Search, Sizing }
import ./plans { Room }
import ./quote
import ./report
import ./search
import ./spreadsheet
import ./stacks
import ./stock { Material }

// The ways that a run can fail. Each one holds the message for the user.
type Failure = nothing_found | no_plan(Text) | bad_input(Text) | write_failed(Text)

fn read_stock(file: cli.File) -> List<Material> {
  text = io.read_text(file.path()) catch e { fail Failure.bad_input("{e}") }
  stock.parse(text) catch e { fail Failure.bad_input("{file.text()}: {e}") }
}

fn predict(materials: [Material], written: [Text], given: Predict) -> Text {
  targets = given.hz?.list else []
  incidence = options.incidence(given.angle)
  parsed = written.map(text => {
    stacks.parse(text, materials) catch e { fail Failure.bad_input("\"{text}\": {e.message}") }
  })

  shown = Chart(stacks.rate(parsed, materials, targets, incidence), materials, targets, incidence)
  if given.csv { spreadsheet.render(shown, materials) } else { report.render(shown, materials) }
}

fn propose(materials: [Material], given: Search) -> Text {
  proved require every material in materials { material.has_one_price_each() }

  incidence = options.incidence(given.angle)
  limits = Limits { depth: given.depth, pieces: given.pieces, budget: given.budget }
  outcome = search.best(materials, given.hz.list, incidence, limits, given.top)
  if outcome.best.is_empty() { fail Failure.nothing_found }

  shown = Chart(outcome.best, materials, given.hz.list, incidence)
  if given.csv { return spreadsheet.render(shown, materials) }
  report.search_heading(outcome.compared, limits) + report.render(shown, materials)
}

fn size(materials: [Material], given: Sizing) -> Text {
  proved require every material in materials { material.has_one_price_each() }

  room = Room { volume: given.volume, wall: given.wall, decays: given.decay.list }
  limits = Limits { depth: given.depth, pieces: given.pieces, budget: given.budget }
  match plans.best(materials, room, limits, given.top) {
    :already_met => quote.already_met
    :plans(shown) => quote.render(shown, materials, room)
    :needs_wall(area) => fail Failure.no_plan(quote.no_plan(area, materials, room))
    :no_area => fail Failure.no_plan(quote.no_plan(none, materials, room))
  }
}

fn run(command: Command) {
  output = match command {
    :predict(file, written, given) => predict(read_stock(file), written, given)
    :search(file, given) => propose(read_stock(file), given)
    :room(file, given) => size(read_stock(file), given)
  }

  io.with_stdout(printer => printer(output)) catch e {
    fail Failure.write_failed("the output is incomplete: {e.text()}")
  }
}

// Prints the message on standard error, with any control characters escaped, and returns the code.
fn report_error(exit_code: u8, message: Str) -> u8 {
  io.report(exit_code, "absorber: {system.unquoted_line(message)}")
}

// `reject_repeats` covers only the options that take a value. What follows -- is never an option.
fn read_command() -> Command {
  command = cli.read<Command>("absorber", reject_repeats: true)
  args = Env.args()
  end = args.find_where(arg => arg == "--") else args.size
  if args[..end].count(arg => arg == "--csv") > 1 {
    fail cli.invalid("absorber", "--csv was given twice")
  }

  command
}

fn main() -> u8 {
  command = read_command() catch e { return cli.report(e) }
  run(command) catch failure {
    return match failure {
      :nothing_found => report_error(
        1,
        "no stack both fits the limits and is within its models' range at one of the frequencies",
      )
      :no_plan(message) => report_error(1, message)
      :bad_input(message) => report_error(2, message)
      :write_failed(message) => report_error(3, message)
    }
  }

  0
}

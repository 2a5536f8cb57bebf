// These tests run the real main on a simulated machine.
import server/scenarios { CommandResult, run_command, start_command, write_file }
import ./samples { listing, short_header }

fn with_tool(scene: fn()) {
  files = [("stock.csv", samples.price_list), ("bad.csv", "material,model\nair,air\n")]
  scenarios.run(main, autostart: false, files: files.map(x => (x.0, x.1.bytes)), scene)
}

// Runs one command on a machine whose stock.csv has this text.
fn run_on(price_list: Str, command: Str) -> CommandResult {
  var result = CommandResult {}
  with_tool(() => {
    write_file("stock.csv", price_list)
    result = run_command(command)
  })

  result
}

const example_bytes: [u8] = embed "../examples/stock.csv"
const example_stock: Text = example_bytes.utf8_lossy()

fn small_stock(glass: Int, rock: Int) -> Text {
  listing([
    "air,air,25,1.30,,,",
    "air,air,50,2.40,,,",
    "glass,allard_champoux,25,3.20,{glass},,",
    "glass,allard_champoux,50,5.60,{glass},,",
    "rock,allard_champoux,40,7.90,{rock},,",
    "microperf,perforated,1,34.00,,0.5,0.8",
  ])
}

fn refusal(message: Str) -> CommandResult {
  CommandResult { exit_code: 2, stderr: "absorber: {message}\n" }
}

const usual_header = "stack,depth_mm,cost,score,50,63,80,100,125,160,200,250,315,400,500,630,800,1000,1250,1600,2000,2500,3150,4000,5000"

fn csv_table(rows: [Str], header: Str = usual_header) -> CommandResult {
  CommandResult { stdout: "{header}\n{rows.join("\n")}\n" }
}

// ---- predict ----

const prediction: [u8] = embed "../test/predict.out"

test "predict prints scores, costs, curves and ranges" with scenarios {
  with_tool(() => {
    result = run_command("predict stock.csv foam:50+air:44 board:6+wool:60 --hz 71.5,125:3")
    expect result == CommandResult { stdout: prediction.utf8_lossy() }
  })
}

test "predict stars a score that's partly out of range, and gives each material's range"
    with scenarios {
  command = "predict stock.csv foam:50+air:25 plywood:12+rock:60 --hz 100,250:2"
  stdout = """
    Sound arrives from all angles. Stacks read from room to wall, in mm.

    #  Score   Depth         Cost  Stack
    1  0.269*     75        20.80  foam:50 + air:25
    2  0.378      72  not stocked  plywood:12 + rock:60

         Hz  #1               #2
         50  0.04*            0.13  █▏
         63  0.06*            0.25  ██▎
         80  0.08*            0.54  ████▉
    >   100  0.12* ░          0.90  ████████▏
        125  0.17  █▌         0.71  ██████▍
        160  0.24  ██▏        0.35  ███▏
        200  0.31  ██▉        0.19  █▊
    >   250  0.40  ███▋       0.11  █
        315  0.51  ████▋      0.07  ▋
        400  0.62  █████▋     0.04  ▍
        500  0.72  ██████▌    0.03  ▎
        630  0.80  ███████▎   0.02  ▏
        800  0.86  ███████▊   0.01  ▏
       1000  0.90  ████████▏  0.01  ▏
       1250  0.92  ████████▎  0.01
       1600  0.93  ████████▍  0.00
       2000  0.93  ████████▍  0.00*
       2500  0.94  ████████▍  0.00*
       3150  0.96  ████████▋  0.00*
       4000  0.96  ████████▋  0.00*
       5000  0.95  ████████▋  0.00*

    * Outside a model's stated range. It adds nothing to a score.
      The model of foam holds from 120 to 12000 Hz.
      The model of plywood:12 holds up to 1710.46 Hz.

    """

  expect run_on(example_stock, command) == CommandResult { stdout }
}

test "predict takes one angle, needs no targets, and wraps many curves" with scenarios {
  with_tool(() => {
    output =
      run_command("predict stock.csv wool:10 wool:20 wool:30 wool:40 wool:50 --angle 45").stdout
    expect output.starts_with("Sound arrives at 45° from the normal.")
    expect output.contains("5  -         50         7.00  wool:50\n")
    expect output.contains("Hz  #5\n") and not output.contains("*") and not output.contains(">")
  })
}

test "predict refuses a sheet that's against the wall" with scenarios {
  command = "predict stock.csv glass:50 glass:50+pegboard:3"
  rule = "a perforated sheet needs air or a porous material right behind it"
  expect run_on(example_stock, command) == refusal("\"glass:50+pegboard:3\": {rule}")
}

test "the CSV has no score without targets, and no cost for what isn't stocked" with scenarios {
  command = "predict stock.csv glass:50+air:50 rock:33 --csv"
  rows = [
    "glass:50+air:50,100,8.00,,0.048,0.073,0.111,0.161,0.227,0.319,0.416,0.518,0.621,0.716,0.788,0.845,0.885,0.907,0.914,0.907,0.905,0.933,0.945,0.948,0.956",
    "rock:33,33,,,0.016,0.025,0.038,0.057,0.085,0.128,0.181,0.249,0.335,0.436,0.534,0.631,0.719,0.786,0.840,0.884,0.912,0.930,0.940,0.943,0.944",
  ]

  expect run_on(small_stock(glass: 13000, rock: 32_000), command) == csv_table(rows)
}

test "the CSV has a column for each target, once and in its place" with scenarios {
  command = "predict stock.csv glass:25+glass:25 microperf:1+glass:25+air:25 --hz 6300,70.50:3,125,125 --angle 45 --csv"
  header = "stack,depth_mm,cost,score,50,63,70.5,80,100,125,160,200,250,315,400,500,630,800,1000,1250,1600,2000,2500,3150,4000,5000,6300"
  rows = [
    "glass:25+glass:25,50,6.40,0.233,0.026,0.040,0.050,0.063,0.093,0.136,0.199,0.270,0.353,0.444,0.540,0.623,0.701,0.770,0.822,0.865,0.903,0.932,0.955,0.971,0.976,0.973,0.980",
    "microperf:1+glass:25+air:25,51,38.50,0.063,0.019,0.031,0.038,0.049,0.076,0.116,0.183,0.273,0.399,0.573,0.785,0.952,0.983,0.823,0.600,0.405,0.255,0.170,0.117,0.087,0.097,0.069,0.032",
  ]

  expect run_on(small_stock(glass: 8500, rock: 32_000), command) == csv_table(rows, header)
}

test "the CSV quotes a name that has a comma or a double quote" with scenarios {
  command = `predict stock.csv 'glass 2":50 + air:25' 'rock, dense:40' --hz 500 --angle 0 --csv`
  price_list = small_stock(glass: 9500, rock: 31_000)
    .replace("glass", `"glass 2"""`)
    .replace("rock", `"rock, dense"`)
  rows = [
    `"glass 2"":50+air:25",75,6.90,0.698,0.023,0.036,0.057,0.085,0.126,0.188,0.263,0.353,0.461,0.582,0.698,0.813,0.913,0.976,0.997,0.965,0.903,0.885,0.963,0.939,0.937`,
    `"rock, dense:40",40,7.90,0.551,0.012,0.020,0.031,0.048,0.073,0.114,0.167,0.237,0.330,0.441,0.551,0.659,0.757,0.832,0.888,0.931,0.951,0.954,0.946,0.947,0.975`,
  ]

  expect run_on(price_list, command) == csv_table(rows)
}

test "the CSV stars what's out of range, and a score that it's left out of" with scenarios {
  with_tool(() => {
    command = "predict stock.csv foam:50+air:44 foam:20 board:6+wool:60 --csv"
    lines = run_command("{command} --hz 71.5,125:3").stdout.lines()
    expect lines[1].starts_with("foam:50+air:44,94,13.50,0.145*,")
    expect lines[3].starts_with("board:6+wool:60,66,,0.389,")
    expect lines.map(line => line.count("*")) == [0, 6, 6, 4]

    // Miki's model gives a little less than zero here.
    expect run_command("{command} --hz 1").stdout.lines()[2].starts_with("foam:20,20,,*,0.000*,")
  })
}

test "in the CSV, a stack that's out of range at every target has just a star for its score"
    with scenarios {
  command = "predict stock.csv foam:50 plywood:6+foam:20+air:50 --hz 63,100 --csv"
  rows = [
    "foam:50,50,19.50,*,0.032*,0.047*,0.070*,0.100*,0.138,0.194,0.257,0.332,0.420,0.518,0.611,0.703,0.787,0.850,0.896,0.927,0.939,0.942,0.945,0.955,0.961",
    "plywood:6+foam:20+air:50,76,27.40,*,0.019*,0.033*,0.061*,0.126*,0.323,0.724,0.615,0.344,0.168,0.086,0.049,0.030,0.018,0.012,0.008,0.005,0.004*,0.003*,0.002*,0.001*,0.001*",
  ]

  expect run_on(example_stock, command) == csv_table(rows)
}

test "a name with an = or an @ further in is written as it is" with scenarios {
  price_list = samples.price_list.replace("wool", "rock@32k").replace("foam", "d=40")
  command = "predict stock.csv rock@32k:50 d=40:50+rock@32k:25 --csv"
  lines = run_on(price_list, command).stdout.lines()
  expect lines[1].starts_with("rock@32k:50,") and lines[2].starts_with("d=40:50+rock@32k:25,")
}

test "a prediction that fails prints no CSV" with scenarios {
  command = "predict stock.csv glass:50 felt:10 --csv"
  expect run_on(small_stock(glass: 9000, rock: 32_000), command)
    == refusal("\"felt:10\": it names a material that isn't in the stock")
}

test "a stock whose file is named --csv doesn't count as the option" with scenarios {
  with_tool(() => {
    write_file("--csv", samples.price_list)
    expect run_command("predict --csv -- --csv wool:50")
      == run_command("predict stock.csv wool:50 --csv")
  })
}

// ---- search ----

const proposals: [u8] = embed "../test/search.out"

test "search prints the best stacks, and predict agrees with it" with scenarios {
  with_tool(() => {
    result = run_command("search stock.csv --depth 100 --hz 100,160:2 --budget 25 --top 3")
    expect result == CommandResult { stdout: proposals.utf8_lossy() }

    winner = result.stdout.lines()[4]
    stack = (winner.split_text("  ").last() else panic("a row has cells")).replace(" ", "")
    expect run_command("predict stock.csv {stack} --hz 100,160:2").stdout.lines()[3] == winner
  })
}

test "search takes two names for one material, and ranks stacks that are partly out of range"
    with scenarios {
  command = "search stock.csv --depth 75 --hz 100,400:3 --angle 45 --pieces 3"
  rows = [
    "slab25,allard_champoux,25,3.20,9000,,", "slab50,allard_champoux,50,5.60,9000,,",
    "foam,miki,50,4.00,12000,,", "air,air,25,1.30,,,",
  ]
  stdout = """
    Compared 11 stacks of up to 3 pieces in 75 mm.
    Sound arrives at 45° from the normal. Stacks read from room to wall, in mm.

    #  Score   Depth  Cost  Stack
    1  0.601      75  8.80  slab50:50 + slab25:25
    2  0.585*     75  7.20  foam:50 + slab25:25
    3  0.556*     75  7.20  slab25:25 + foam:50
    4  0.479      75  6.90  slab50:50 + air:25

         Hz  #1               #2               #3               #4
         50  0.05  ▌          0.05*            0.05*            0.03  ▎
         63  0.08  ▊          0.08*            0.08*            0.05  ▍
         80  0.12  █▏         0.12* ░          0.11* ░          0.07  ▋
    >   100  0.18  █▋         0.18* ░          0.17* ░          0.11  █
        125  0.25  ██▎        0.25  ██▎        0.23  ██▏        0.16  █▍
        160  0.35  ███▏       0.35  ███▏       0.33  ██▉        0.23  ██▏
        200  0.45  ████       0.45  ████▏      0.43  ███▉       0.31  ██▊
        250  0.55  █████      0.56  █████▏     0.53  ████▊      0.40  ███▋
        315  0.65  █████▉     0.68  ██████▏    0.64  █████▊     0.50  ████▌
    >   400  0.74  ██████▋    0.78  ███████    0.74  ██████▋    0.60  █████▍
        500  0.81  ███████▍   0.86  ███████▊   0.82  ███████▍   0.69  ██████▎
        630  0.87  ███████▉   0.92  ████████▎  0.89  ████████   0.77  ██████▉
        800  0.92  ████████▎  0.96  ████████▋  0.94  ████████▌  0.83  ███████▌
       1000  0.95  ████████▌  0.99  ████████▉  0.97  ████████▊  0.88  ███████▉
       1250  0.98  ████████▊  1.00  █████████  0.99  ████████▉  0.92  ████████▎
       1600  0.99  ████████▉  1.00  █████████  1.00  █████████  0.95  ████████▋
       2000  1.00  █████████  0.99  ████████▉  1.00  █████████  0.97  ████████▊
       2500  0.99  █████████  0.99  ████████▉  1.00  █████████  0.98  ████████▊
       3150  0.99  ████████▉  0.99  ████████▉  0.99  █████████  0.96  ████████▋
       4000  0.99  ████████▉  1.00  █████████  1.00  █████████  0.96  ████████▋
       5000  1.00  █████████  1.00  █████████  1.00  █████████  0.98  ████████▉

    * Outside a model's stated range. It adds nothing to a score.
      The model of foam holds from 120 to 12000 Hz.

    """

  expect run_on(listing(rows), command) == CommandResult { stdout }
}

test "the README's first search has the count that it gives" with scenarios {
  command = "search stock.csv --depth 100 --hz 63,80:2,125 --budget 50 --top 3"
  lines = run_on(example_stock, command).stdout.lines()
  expect lines[0] == "Compared 8,155 stacks of up to 4 pieces in 100 mm, for at most 50.00."
  expect lines[4..7] == [
    "1  0.682     97  46.30  plywood:6 + air:10 + plywood:6 + rock:75",
    "2  0.679     93  49.00  plywood:12 + rock:25 + plywood:6 + glass:50",
    "3  0.675     98  48.80  plywood:12 + rock:40 + pegboard:6 + rock:40",
  ]
}

test "a layer counts once, however it can be cut" with scenarios {
  rows = ["glass,allard_champoux,50,5.60,9000", "glass,allard_champoux,100,11.90,9000"]
  command = "search stock.csv --depth 100 --hz 125 --top 100"
  lines = run_on(listing(rows, short_header), command).stdout.lines()
  expect lines[0] == "Compared 2 stacks of up to 4 pieces in 100 mm."
  expect lines[4..7]
    == ["1  0.395    100  11.20  glass:50 + glass:50", "2  0.157     50   5.60  glass:50", ""]

  deepest = "search stock.csv --depth 10000 --pieces 10000 --hz 125 --angle 0 --top 1"
  expect run_on(listing(rows, short_header), deepest).stdout.lines()[0]
    == "Compared 200 stacks of up to 10,000 pieces in 10000 mm."
}

test "a stack counts if one way of cutting it keeps both the pieces and the budget" with scenarios {
  rows = [
    "glass,allard_champoux,25,2.00,9000", "glass,allard_champoux,50,5.00,9000", "air,air,25,1.00,",
    "air,air,50,3.00,",
  ]

  command = "search stock.csv --depth 100 --hz 125 --pieces 3 --budget 7.50 --top 1"
  lines = run_on(listing(rows, short_header), command).stdout.lines()
  expect lines[0] == "Compared 10 stacks of up to 3 pieces in 100 mm, for at most 7.50."
  expect lines[4] == "1  0.267     75  6.00  glass:25 + glass:25 + glass:25"
}

test "search exits with 1 if it has nothing to propose" with scenarios {
  limits = each("--depth 24", "--depth 100 --budget 2.99")
  with_tool(() => {
    result = run_command("search stock.csv --hz 125 {limits}")
    expect result.exit_code == 1 and result.stdout == "" and result.stderr.contains("no stack")
  })
}

test "search's CSV has no count above it" with scenarios {
  command = "search stock.csv --depth 100 --hz 63,80:2,125 --budget 20 --pieces 3 --top 2 --csv"
  rows = [
    "rock:40+glass:50,90,13.50,0.361,0.184,0.254,0.340,0.426,0.512,0.599,0.664,0.716,0.758,0.791,0.815,0.834,0.851,0.863,0.875,0.889,0.905,0.921,0.931,0.939,0.944",
    "rock:40+rock:40,80,15.80,0.311,0.148,0.209,0.288,0.372,0.460,0.553,0.626,0.686,0.734,0.771,0.799,0.822,0.843,0.862,0.879,0.896,0.910,0.921,0.931,0.938,0.944",
  ]

  expect run_on(small_stock(glass: 9500, rock: 36_000), command) == csv_table(rows)
}

test "search's CSV has every stack in one table, with a tie going to the cheaper" with scenarios {
  command = "search stock.csv --csv --depth 91 --hz 250,500 --angle 0 --pieces 3 --top 5"
  rows = [
    "microperf:1+glass:50+rock:40,91,47.50,0.834,0.083,0.129,0.199,0.291,0.413,0.578,0.733,0.863,0.930,0.905,0.805,0.661,0.511,0.391,0.296,0.216,0.160,0.117,0.082,0.052,0.038",
    "microperf:1+glass:50+glass:25,76,42.80,0.816,0.057,0.089,0.140,0.209,0.305,0.447,0.606,0.776,0.918,0.955,0.855,0.672,0.483,0.348,0.257,0.208,0.197,0.117,0.069,0.061,0.035",
    "microperf:1+air:50+rock:40,91,44.30,0.816,0.040,0.064,0.104,0.163,0.253,0.406,0.596,0.811,0.971,0.967,0.822,0.624,0.445,0.320,0.232,0.168,0.129,0.105,0.093,0.050,0.033",
    "microperf:1+glass:50+air:25,76,40.90,0.800,0.044,0.069,0.109,0.166,0.249,0.381,0.540,0.728,0.905,0.970,0.871,0.675,0.477,0.338,0.245,0.193,0.206,0.125,0.064,0.059,0.034",
    "microperf:1+glass:25+rock:40,66,45.10,0.796,0.045,0.071,0.113,0.172,0.258,0.391,0.546,0.717,0.867,0.929,0.875,0.736,0.565,0.421,0.307,0.215,0.154,0.108,0.074,0.054,0.039",
  ]

  expect run_on(small_stock(glass: 7000, rock: 31_000), command) == csv_table(rows)
}

test "each stack in search's CSV can be handed back to predict, which gives the same lines"
    with scenarios {
  options = each("--hz 100,160:2 --csv", "--hz 71.5,3000 --angle 30 --csv")
  with_tool(() => {
    found = run_command("search stock.csv --depth 100 --top 20 {options}")
    written = found.stdout.lines()[1..].map(line => line.cut(',').0)
    expect written.size == 20
    expect run_command("predict stock.csv {written.join(" ")} {options}") == found
  })
}

test "a search that finds nothing prints no CSV" with scenarios {
  message =
    "no stack both fits the limits and is within its models' range at one of the frequencies"
  command = "search stock.csv --depth 20 --hz 125 --csv"
  expect run_on(small_stock(glass: 9000, rock: 32_000), command)
    == CommandResult { exit_code: 1, stderr: "absorber: {message}\n" }
}

// ---- room ----

fn no_plan(reason: Str) -> CommandResult {
  CommandResult {
    exit_code: 1,
    stderr: "absorber: no plan fits: within the other limits, {reason}\n",
  }
}

test "room lists the cheapest plan, then those that need less wall, and what's left out"
    with scenarios {
  command = "room stock.csv --depth 100 --volume 60 --wall 30 --decay 63:1.4:0.9,80:1.2:0.8,100:1.1:0.7,125:0.9:0.6"
  stdout = """
    Areas are in m², and decays in seconds. Stacks read from room to wall, in mm.

    #   Total  Area  Depth   Cost  Stack
    1  213.00    15    100  14.20  rock:25 + glass:50 + glass:25
    2  217.10    13    100  16.70  rock:75 + glass:25
    3  295.00    10     96  29.50  plywood:6 + rock:40 + glass:50
    4  324.00     9     87  36.00  plywood:12 + rock:25 + rock:25 + glass:25

     Hz   Now  Goal  #1    #2    #3    #4
     63  1.40  0.90  0.89  0.90  0.88  0.89
     80  1.20  0.80  0.73  0.74  0.67  0.65
    100  1.10  0.70  0.63  0.65  0.56  0.58
    125  0.90  0.60  0.51  0.54  0.50  0.60

    Left out, as out of range where the room needs help: foam.

    """

  expect run_on(example_stock, command) == CommandResult { stdout }
}

test "room sorts the decays, wraps many plans, and stars what's out of range" with scenarios {
  command = "room stock.csv --depth 100 --volume 150 --wall 60 --decay 500:1.1:0.8,125:1.8:0.9,250:1.4:0.8,1000:0.9:0.8,4000:0.7:0.8 --top 10"
  stdout = """
    Areas are in m², and decays in seconds. Stacks read from room to wall, in mm.

    #    Total  Area  Depth   Cost  Stack
    1   355.00    25    100  14.20  rock:25 + glass:50 + glass:25
    2   504.00    24     93  21.00  pegboard:3 + rock:40 + glass:50
    3   563.50    23     96  24.50  pegboard:6 + rock:40 + glass:50
    4   704.00    22     99  32.00  pegboard:6 + rock:40 + pegboard:3 + glass:50
    5  1344.00    21     99  64.00  microperf:1 + foam:20 + pegboard:3 + rock:75

      Hz   Now  Goal  #1    #2     #3     #4
     125  1.80  0.90  0.90  0.90   0.89   0.89
     250  1.40  0.80  0.66  0.64   0.63   0.65
     500  1.10  0.80  0.55  0.55   0.60   0.61
    1000  0.90  0.80  0.49  0.60   0.70   0.71
    4000  0.70  0.80  0.42  0.70*  0.70*  0.70*

      Hz   Now  Goal  #5
     125  1.80  0.90  0.90
     250  1.40  0.80  0.68
     500  1.10  0.80  0.64
    1000  0.90  0.80  0.58
    4000  0.70  0.80  0.70*

    * Outside a model's stated range. The stack gets no credit there.

    """

  expect run_on(example_stock, command) == CommandResult { stdout }
}

test "room takes a goal that's met exactly, on a wall that's just enough" with scenarios {
  command = "room stock.csv --depth 100 --volume 62.5 --wall 16 --decay 160:2.3:0.7,31.5:1:1"
  rows = ["rock,allard_champoux,100,17.90,32000,,"]
  stdout = """
    Areas are in m², and decays in seconds. Stacks read from room to wall, in mm.

    #   Total  Area  Depth   Cost  Stack
    1  286.40    16    100  17.90  rock:100

      Hz   Now  Goal  #1
    31.5  1.00  1.00  1.00*
     160  2.30  0.70  0.70

    * Outside a model's stated range. The stack gets no credit there.

    """

  expect run_on(listing(rows), command) == CommandResult { stdout }
}

test "room keeps to the pieces, and to a budget for each square meter" with scenarios {
  command =
    "room stock.csv --depth 100 --volume 50 --wall 40 --decay 125:1:0.6 --pieces 1 --budget 10"
  rows = [
    "glass,allard_champoux,50,2.00,9000,,", "rock,allard_champoux,75,5.00,32000,,",
    "rock,allard_champoux,100,10.50,32000,,",
  ]
  stdout = """
    Areas are in m², and decays in seconds. Stacks read from room to wall, in mm.

    #  Total  Area  Depth  Cost  Stack
    1  70.00    14     75  5.00  rock:75

     Hz   Now  Goal  #1
    125  1.00  0.60  0.58

    """

  expect run_on(listing(rows), command) == CommandResult { stdout }
}

// The board holds up to 2,858 Hz at 30 mm, and only to 714 Hz at 120 mm. The foam
// is out of range only at 31.5 Hz, where the room needs no help.
test "what's left out is named last, in the stock's order, and only if no thickness is in range"
    with scenarios {
  rows = [
    "slats,perforated,6,9,,30,3",
    "board,perforated,120,9,,1,20",
    "board,perforated,30,99,,1,20",
    "foam,miki,100,5,10000,,",
    "dense,miki,50,1,90000,,",
  ]

  stdout = """
    Areas are in m², and decays in seconds. Stacks read from room to wall, in mm.

    #  Total  Area  Depth  Cost  Stack
    1   5.00     1    100  5.00  foam:100

      Hz    Now   Goal  #1
    31.5  12.00  12.00  12.00*
     800   1.00   0.50  0.15
    1000   1.00   0.50  0.15

    * Outside a model's stated range. The stack gets no credit there.
    Left out, as out of range where the room needs help: slats, dense.

    """

  command = "room stock.csv --depth 100 --volume 1 --wall 1 --decay 31.5:12:12,800:1:0.5,1000:1:0.5"
  expect run_on(listing(rows), command) == CommandResult { stdout }
}

test "room gives the least wall that would do, if no plan fits" with scenarios {
  command = "room stock.csv --depth 100 --volume 60 --wall 8 --decay 63:1.4:0.9,80:1.2:0.8,100:1.1:0.7,125:0.9:0.6"
  note = "Left out, as out of range where the room needs help: foam."
  expect run_on(example_stock, command) == no_plan("the room needs 9 m² of wall. {note}")
}

test "the least wall may be more than any that can be given" with scenarios {
  command = "room stock.csv --depth 100 --volume 40000 --wall 10000 --decay 63:4:1.2,125:3:1.2"
  rows = [
    "glass,allard_champoux,25,3.20,9000,,", "glass,allard_champoux,50,5.60,9000,,",
    "air,air,50,2.40,,,",
  ]
  expect run_on(listing(rows), command) == no_plan("the room needs 23480 m² of wall.")
}

test "room says if no area is enough, and names what's left out" with scenarios {
  command = "room stock.csv --depth 100 --volume 60 --wall 30 --decay 63:1.4:0.9,250:1:0.6"
  rows = ["foam,miki,50,19.50,12000,,", "air,air,50,2.40,,,"]
  note = "Left out, as out of range where the room needs help: foam."
  expect run_on(listing(rows), command) == no_plan("no area is enough. {note}")
}

test "room says if no frequency needs help" with scenarios {
  command = "room stock.csv --depth 100 --volume 60 --wall 30 --decay 63:0.8:0.8,125:0.5:0.6"
  rows = ["rock,allard_champoux,100,17.90,32000,,"]
  expect run_on(listing(rows), command)
    == CommandResult { stdout: "The room already meets every goal.\n" }
}

test "room refuses a frequency that's given twice" with scenarios {
  command =
    "room stock.csv --depth 100 --volume 60 --wall 30 --decay 63:1.4:0.9,125:1:0.6,63.0:1.2:0.9"
  rows = ["rock,allard_champoux,100,17.90,32000,,"]
  rule = "with 1 to 20000 Hz, no frequency twice and times of 0.05 to 30 s"
  expect run_on(listing(rows), command)
    == refusal("--decay must be like 63:1.4:0.9,125:0.9:0.6, {rule} (see --help)")
}

test "room doesn't take --csv" with scenarios {
  command = "room stock.csv --depth 100 --volume 60 --wall 30 --decay 125:0.9:0.6 --csv"
  expect run_on(small_stock(glass: 9000, rock: 32_000), command)
    == refusal("unknown option --csv (see --help)")
}

// ---- What the commands share ----

test "bad input is refused, and nothing else is printed" with scenarios {
  with_tool(() => {
    expect run_command("predict x wool:50") == refusal("\"x\": no such file or folder")
    expect run_command("predict stock.csv wool:50 felt:5")
      == refusal("\"felt:5\": it names a material that isn't in the stock")
    expect run_command("predict stock.csv wool:50 --angle 90")
      == refusal("--angle must be 0 to 89 (see --help)")
    expect run_command("search stock.csv --hz 125 --depth 99.5").exit_code == 2
    expect run_command("predict bad.csv air:5").stderr
      .starts_with("absorber: bad.csv: thickness_mm")
  })
}

test "a file with no rows is bad input, and the limits aren't blamed" with scenarios {
  text = each("", "\n", "<html>Not found</html>\n", "material,model,thickness_mm,price\n")
  with_tool(() => {
    write_file("empty.csv", text)
    expect run_command("search empty.csv --depth 100 --hz 125")
      == refusal("empty.csv: it lists no materials")
  })
}

test "a stock that repeats a thickness is refused, with the line" with scenarios {
  command = "search stock.csv --depth 100 --hz 125"
  rows = [
    "glass,allard_champoux,25,3.20,9000,,", "glass,allard_champoux,50,5.60,9000,,",
    "air,air,50,2.40,,,", "glass,allard_champoux,50,4.90,9000,,",
  ]
  expect run_on(listing(rows), command)
    == refusal("stock.csv: line 5: an earlier row has this material in this thickness")
}

test "a name that a spreadsheet would take for a formula is refused, in every command"
    with scenarios {
  glass = "glass,allard_champoux,50,5.60,9000"
  (rows, line) = each(
    ("{glass}\n=1*2,allard_champoux,50,5.60,19000", 3),
    ("\"  @SUM(1,2)\",allard_champoux,50,5.60,19000\n{glass}", 2),
  )

  command = each(
    "search stock.csv --depth 50 --hz 125 --csv",
    "search stock.csv --depth 50 --hz 125",
    "predict stock.csv glass:50 --csv",
    "predict stock.csv glass:50",
    "room stock.csv --depth 50 --volume 60 --wall 30 --decay 125:0.9:0.6",
  )

  rule = "can't be empty, begin with -, = or @, or have a +, a : or a control character"
  expect run_on(listing([rows], short_header), command)
    == refusal("stock.csv: line {line}: a material's name {rule}")
}

test "an option that's given twice is refused, so that neither value is lost" with scenarios {
  (command, option) = each(
    ("search stock.csv --depth 100 --hz 63 --hz 4000", "--hz"),
    ("search stock.csv --depth 100 --hz 63 --budget 10 --budget 50", "--budget"),
    ("search stock.csv --depth 100 --hz 125 --budget 10 --budget 50", "--budget"),
    ("predict stock.csv wool:50 --hz 63 wool:25 --hz 4000", "--hz"),
    ("predict stock.csv wool:50 --angle 0 --angle 45", "--angle"),
    ("predict stock.csv --csv wool:50 --csv", "--csv"),
    ("search stock.csv --depth 100 --hz 63 --csv --csv", "--csv"),
  )

  with_tool(() => {
    expect run_command(command) == refusal("{option} was given twice (see --help)")
  })
}

test "--csv doesn't change how a run fails" with scenarios {
  command = each(
    "search stock.csv --depth 100 --hz 125 --budget 2.99",
    "search stock.csv --depth 100",
    "search missing.csv --depth 100 --hz 125",
    "predict bad.csv air:5",
    "predict stock.csv",
    "predict stock.csv wool:50 --angle 90",
  )

  with_tool(() => {
    failed = run_command(command)
    expect failed.exit_code != 0 and failed.stdout == ""
    expect run_command("{command} --csv") == failed
  })
}

test "a reader that goes away ends the tool with 141" with scenarios {
  with_tool(() => {
    process = start_command("predict stock.csv wool:50")
    process.close_output()
    expect process.wait_for_exit(1m) == 141
  })
}

// These tests run the real main on a simulated machine.
import server/scenarios { CommandResult, run_command, start_command, write_file }
import ./samples

fn with_tool(scene: fn()) {
  files = [("stock.csv", samples.price_list), ("bad.csv", "material,model\nair,air\n")]
  scenarios.run(main, autostart: false, files: files.map(x => (x.0, x.1.bytes)), scene)
}

fn refusal(message: Str) -> CommandResult {
  CommandResult { exit_code: 2, stderr: "absorber: {message}\n" }
}

const prediction: [u8] = embed "../test/predict.out"

test "predict prints scores, costs, curves and ranges" with scenarios {
  with_tool(() => {
    result = run_command("predict stock.csv foam:50+air:44 board:6+wool:60 --hz 71.5,125:3")
    expect result == CommandResult { stdout: prediction.utf8_lossy() }
  })
}

test "predict takes one angle, needs no targets, and wraps many curves" with scenarios {
  with_tool(() => {
    output =
      run_command("predict stock.csv wool:10 wool:20 wool:30 wool:40 wool:50 --angle 45").stdout
    expect output.starts_with("Sound arrives at 45° from the normal.")
    expect output.contains("5  -         50         7.00  wool:50\n")
    expect output.contains("Hz  #5\n") and not output.contains("*") and not output.contains(">")
  })
}

const proposals: [u8] = embed "../test/search.out"

test "search prints the best stacks, and predict agrees with it" with scenarios {
  with_tool(() => {
    result = run_command("search stock.csv --depth 100 --hz 100,160:2 --budget 25 --top 3")
    expect result == CommandResult { stdout: proposals.utf8_lossy() }

    winner = result.stdout.lines()[4]
    stack = (winner.split_text("  ").last() else panic("a row has cells")).replace(" ", "")
    expect run_command("predict stock.csv {stack} --hz 100,160:2").stdout.lines()[3] == winner
  })
}

test "search exits with 1 if it has nothing to propose" with scenarios {
  limits = each("--depth 24", "--depth 100 --budget 2.99")
  with_tool(() => {
    result = run_command("search stock.csv --hz 125 {limits}")
    expect result.exit_code == 1 and result.stdout == "" and result.stderr.contains("no stack")
  })
}

test "bad input is refused, and nothing else is printed" with scenarios {
  with_tool(() => {
    expect run_command("predict x wool:50") == refusal("\"x\": no such file or folder")
    expect run_command("predict stock.csv wool:50 felt:5")
      == refusal("\"felt:5\": it names a material that isn't in the stock")
    expect run_command("predict stock.csv wool:50 --angle 90")
      == refusal("--angle must be 0 to 89 (see --help)")
    expect run_command("search stock.csv --hz 125 --depth 99.5").exit_code == 2
    expect run_command("predict bad.csv air:5").stderr
      .starts_with("absorber: bad.csv: thickness_mm")
  })
}

test "a file with no rows is bad input, and the limits aren't blamed" with scenarios {
  text = each("", "\n", "<html>Not found</html>\n", "material,model,thickness_mm,price\n")
  with_tool(() => {
    write_file("empty.csv", text)
    expect run_command("search empty.csv --depth 100 --hz 125")
      == refusal("empty.csv: it lists no materials")
  })
}

test "an option that's given twice is refused, so that neither value is lost" with scenarios {
  (command, option) = each(
    ("search stock.csv --depth 100 --hz 63 --hz 4000", "--hz"),
    ("search stock.csv --depth 100 --hz 63 --budget 10 --budget 50", "--budget"),
    ("predict stock.csv wool:50 --hz 63 wool:25 --hz 4000", "--hz"),
    ("predict stock.csv wool:50 --angle 0 --angle 45", "--angle"),
  )

  with_tool(() => {
    expect run_command(command) == refusal("{option} was given twice (see --help)")
  })
}

test "a reader that goes away ends the tool with 141" with scenarios {
  with_tool(() => {
    process = start_command("predict stock.csv wool:50")
    process.close_output()
    expect process.wait_for_exit(1m) == 141
  })
}

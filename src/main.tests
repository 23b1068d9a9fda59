// The two ways that any test runs the real main, on a simulated machine that has a yard's sheets in
// yard/. Then come the tests of the exit codes, and of README.md's examples.
import server/scenarios { CommandResult, run_command, write_file }
import ./samples { example_yard, small_yard }

pub const every_command: List<Text> = ["compare yard", "orders yard", "piles yard"]

// Sets up the machine for a test that changes its files or runs several commands there.
pub fn with_yard(sheets: Sheets, scene: fn()) {
  scenarios.run(
    main,
    autostart: false,
    files: [
      ("yard/piles.csv", sheets.piles),
      ("yard/decay.csv", sheets.decay),
      ("yard/weather.csv", sheets.weather),
      ("yard/demand.csv", sheets.demand),
      ("yard/deliveries.csv", sheets.deliveries),
    ],
    () => {
      if sheets.recipe is some(text) { write_file("yard/recipe.csv", text) }
      scene()
    },
  )
}

// Runs one command on these sheets.
pub fn run_on(sheets: Sheets, command: Str) -> CommandResult {
  var outcome = CommandResult {}
  with_yard(sheets, () => { outcome = run_command(command) })
  outcome
}

test "a mistake in a sheet exits with 1, and a wrong command line with 2" with scenarios {
  with_yard(small_yard(), () => {
    expect run_command("compare nowhere") == CommandResult {
      exit_code: 2,
      stderr: "chippile: \"nowhere/piles.csv\": no such file or folder\n",
    }

    expect run_command("compare yard --warning 550").exit_code == 2
    write_file("yard/demand.csv", "date,dry_t\n2027-06-01,-5\n")
    expect run_command("compare yard") == CommandResult {
      exit_code: 1,
      stderr: "chippile: demand.csv: line 2: dry_t: must be from 0 to 1,000,000\n",
    }
  })
}

test "a sheet that isn't UTF-8 can't be read" with scenarios {
  with_yard(small_yard(), () => {
    write_file("yard/piles.csv", concat(["pile\nN", [0xf6], "rth\n"]))
    expect run_command("orders yard") == CommandResult {
      exit_code: 2,
      stderr: "chippile: \"yard/piles.csv\": it isn't UTF-8 text\n",
    }
  })
}

const readme: Str = embed "../README.md"

test "README.md's examples run as shown" with scenarios {
  prompts = readme.lines().filter(line => line.starts_with("    $ "))
  expect prompts.size == 3

  prompt = prompts[each(0..3)]
  command = prompt.trim_prefix("    $ tmp/main ").replace("example", "yard")
  outcome = run_on(example_yard(), command)
  expect (outcome.exit_code, outcome.stderr) == (0, "")

  shown = outcome.stdout.lines().map(line => if line.is_empty() { "\n" } else { "    {line}\n" })
  expect readme.contains("{prompt}\n{shown.join("")}\n")
}

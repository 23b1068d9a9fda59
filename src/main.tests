// These tests run the real main on a simulated machine, which has a yard's sheets in yard/.
import server/scenarios { CommandResult, run_command, write_file }
import ./samples { june_yard, small_yard }

pub const every_command: List<Text> = ["compare yard", "orders yard", "piles yard"]

// Sets up the machine for a test that changes its files or runs several commands there.
pub fn with_yard(sheets: Sheets, scene: fn()) {
  scenarios.run(
    main,
    autostart: false,
    files: [
      ("yard/piles.csv", sheets.piles),
      ("yard/decay.csv", sheets.decay),
      ("yard/weather.csv", sheets.weather),
      ("yard/demand.csv", sheets.demand),
      ("yard/deliveries.csv", sheets.deliveries),
    ],
    () => {
      if sheets.recipe is some(text) { write_file("yard/recipe.csv", text) }
      scene()
    },
  )
}

// Runs one command on these sheets.
pub fn run_on(sheets: Sheets, command: Str) -> CommandResult {
  var outcome = CommandResult {}
  with_yard(sheets, () => { outcome = run_command(command) })
  outcome
}

test "a mistake in a sheet exits with 1, and a wrong command line with 2" with scenarios {
  with_yard(small_yard(), () => {
    expect run_command("compare nowhere") == CommandResult {
      exit_code: 2,
      stderr: "chippile: \"nowhere/piles.csv\": no such file or folder\n",
    }

    expect run_command("compare yard --warning 550").exit_code == 2
    write_file("yard/demand.csv", "date,dry_t\n2027-06-01,-5\n")
    expect run_command("compare yard") == CommandResult {
      exit_code: 1,
      stderr: "chippile: demand.csv: line 2: dry_t: must be from 0 to 1,000,000\n",
    }
  })
}

test "a sheet that isn't UTF-8 can't be read" with scenarios {
  with_yard(small_yard(), () => {
    write_file("yard/piles.csv", concat(["pile\nN", [0xf6], "rth\n"]))
    expect run_command("orders yard") == CommandResult {
      exit_code: 2,
      stderr: "chippile: \"yard/piles.csv\": it isn't UTF-8 text\n",
    }
  })
}

test "two ditto marks are refused, by the line of the first" with scenarios {
  deliveries = """
    delivery,date,species,pile,dry_t,temp_c,note
    D1,2027-06-01,pine,A,100,20,wet
    D2,2027-06-01,pine,A,100,20,"
    D3,2027-06-01,pine,A,150,80,"

    """

  sheets = Sheets { ..june_yard("A,top,2000,", [100], ""), deliveries }
  expect run_on(sheets, each(every_command)) == CommandResult {
    exit_code: 1,
    stderr: "chippile: deliveries.csv: line 3: a lone quote joins this line to the next\n",
  }
}

test "ditto marks are refused in the middle of a row, and with a space after one" with scenarios {
  decay = "species,source,temp_c,loss_percent\r\npine,lab,0,0.005\r\n"
    + "pine,\" ,20,0.025\r\npine,\",40,0.05\r\npine,mill,55,0.045\r\n"
  sheets = Sheets { ..june_yard("A,top,2000,", [100], "D0,2027-06-01,pine,A,300,"), decay }
  expect run_on(sheets, "compare yard") == CommandResult {
    exit_code: 1,
    stderr: "chippile: decay.csv: line 3: a lone quote joins this line to the next\n",
  }
}

test "other quoted cells are read, whether or not they span lines" with scenarios {
  deliveries = "delivery,date,species,pile,dry_t,temp_c,note\n"
    + "D1,2027-06-01,pine,A,100,20,\"wet,\nand sandy\"\n"
    + "D2,2027-06-01,pine,A,100,20,\"\"\"\"\n"
    + "D3,2027-06-01,pine,A,150,80,\", see above\"\n"

  expected = """
    Digging orders under the oldest policy, with a warning over 55.0 °C

    2027-06-01: the mill needs 100.000 t
      HOT: A is at 80.0 °C, and today's deliveries put 350.000 t on it
      1. Dig 100.000 t from the top of A, which is too hot
         D3  of 2027-06-01  pine  100.000 t  80.0 °C

    So far: 350.000 t delivered = 250.000 stored + 100.000 used + 0.000 decayed

    """

  expect run_on(Sheets { ..june_yard("A,top,2000,", [100], ""), deliveries }, "orders yard")
    == CommandResult { stdout: expected }
}

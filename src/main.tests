// These tests run the real main on a simulated machine, which has a yard's sheets in yard/.
import server/scenarios { CommandResult, run_command, write_file }
import ./samples { june_yard, small_yard, still_yard }

pub const every_command: List<Text> = ["compare yard", "orders yard", "piles yard"]

// Sets up the machine for a test that changes its files or runs several commands there.
pub fn with_yard(sheets: Sheets, scene: fn()) {
  scenarios.run(
    main,
    autostart: false,
    files: [
      ("yard/piles.csv", sheets.piles),
      ("yard/decay.csv", sheets.decay),
      ("yard/weather.csv", sheets.weather),
      ("yard/demand.csv", sheets.demand),
      ("yard/deliveries.csv", sheets.deliveries),
    ],
    () => {
      if sheets.recipe is some(text) { write_file("yard/recipe.csv", text) }
      scene()
    },
  )
}

// Runs one command on these sheets.
pub fn run_on(sheets: Sheets, command: Str) -> CommandResult {
  var outcome = CommandResult {}
  with_yard(sheets, () => { outcome = run_command(command) })
  outcome
}

// After the first day, only North has chips, and the third day empties it whatever the policy.
test "compare scores each policy, and shows that its books balance" with scenarios {
  expected = """
    Reclaim policies from 2027-06-01 to 2027-06-03, with a warning over 50.5 °C

    policy   fiber lost, t  of delivered     peak  hot pile-days  degree-days  mill short, t
    oldest           0.244         0.06%  58.0 °C              1          7.5         19.994
    newest           0.244         0.06%  58.0 °C              1          7.5         19.994
    hottest          0.244         0.06%  58.0 °C              1          7.5         19.994
    fastest          0.244         0.06%  58.0 °C              1          7.5         19.994

    policy   delivered, t  = stored   + used  + decayed
    oldest        380.250     0.000  380.006      0.244
    newest        380.250     0.000  380.006      0.244
    hottest       380.250     0.000  380.006      0.244
    fastest       380.250     0.000  380.006      0.244

    Recommended: oldest (fewest degree-days over the warning, then least fiber lost)

    """

  with_yard(small_yard(), () => {
    expect run_command("compare yard --warning 50.5") == CommandResult { stdout: expected }
    expect run_command("compare yard").stdout.contains("with a warning over 55.0 °C")
  })
}

test "a yard with no deliveries can be compared" with scenarios {
  with_yard(small_yard(), () => {
    write_file("yard/deliveries.csv", "delivery,date,species,pile,dry_t,temp_c\n")
    expect run_command("compare yard").stdout.lines()[3].words().list()
      == ["oldest", "0.000", "-", "-", "0", "0.0", "400.000"]
  })
}

test "a mistake in a sheet exits with 1, and a wrong command line with 2" with scenarios {
  with_yard(small_yard(), () => {
    expect run_command("compare nowhere") == CommandResult {
      exit_code: 2,
      stderr: "chippile: \"nowhere/piles.csv\": no such file or folder\n",
    }

    expect run_command("compare yard --warning 550").exit_code == 2
    write_file("yard/demand.csv", "date,dry_t\n2027-06-01,-5\n")
    expect run_command("compare yard") == CommandResult {
      exit_code: 1,
      stderr: "chippile: demand.csv: line 2: dry_t: must be from 0 to 1,000,000\n",
    }
  })
}

test "a sheet that isn't UTF-8 can't be read" with scenarios {
  with_yard(small_yard(), () => {
    write_file("yard/piles.csv", concat(["pile\nN", [0xf6], "rth\n"]))
    expect run_command("orders yard") == CommandResult {
      exit_code: 2,
      stderr: "chippile: \"yard/piles.csv\": it isn't UTF-8 text\n",
    }
  })
}

test "orders say where to dig and why, and list the deliveries in each feed" with scenarios {
  expected = """
    Digging orders under the oldest policy, with a warning over 55.0 °C

    2027-06-01: the mill needs 150.000 t
      HOT: South is at 58.0 °C
      1. Dig 100.000 t from the top of South, which is too hot
         D-2  of 2027-05-20  pine   40.000 t  30.0 °C
         D-3  of 2027-05-20  aspen  60.000 t  58.0 °C
      2. Dig 50.000 t from the bottom of North
         D-1  of 2027-05-01  pine  50.000 t  40.0 °C

    2027-06-02: the mill needs 0.000 t

    2027-06-03: the mill needs 250.000 t
      1. Dig 230.006 t from the bottom of North
         D-1  of 2027-05-01  pine  149.756 t  43.1 °C
         D-4  of 2027-06-02  pine   80.250 t  -1.6 °C
      SHORT by 19.994 t: the yard is empty

    So far: 380.250 t delivered = 0.000 stored + 380.006 used + 0.244 decayed

    """

  expect run_on(small_yard(), "orders yard") == CommandResult { stdout: expected }
}

test "orders can be for one day, and for another policy" with scenarios {
  expected = """
    Digging orders under the newest policy, with a warning over 55.0 °C

    2027-06-02: the mill needs 0.000 t

    So far: 380.250 t delivered = 230.130 stored + 150.000 used + 0.120 decayed

    """

  with_yard(small_yard(), () => {
    expect run_command("orders yard --date 2027-06-02 --policy newest")
      == CommandResult { stdout: expected }
    expect run_command("orders yard --date {each("2027-05-31", "2027-06-04")}") == CommandResult {
      exit_code: 2,
      stderr: "chippile: --date must be from 2027-06-01 to 2027-06-03 (see --help)\n",
    }
  })
}

test "piles shows the layers that are left, from the top down" with scenarios {
  expected = """
    Piles after the digging on 2027-06-02, under the oldest policy, with a warning over 41.0 °C

    North, dug from either end: 230.130 t, at up to 41.3 °C (HOT)
      D-4  of 2027-06-02  pine   80.250 t  -2.5 °C
      D-1  of 2027-05-01  pine  149.880 t  41.3 °C

    South, dug from the top: empty

    So far: 380.250 t delivered = 230.130 stored + 150.000 used + 0.120 decayed

    """

  with_yard(small_yard(), () => {
    expect run_command("piles yard --date 2027-06-02 --warning 41")
      == CommandResult { stdout: expected }
    expect run_command("piles yard").stdout.starts_with("Piles after the digging on 2027-06-03")
  })
}

test "orders point out deliveries that go onto a hot pile" with scenarios {
  orders = run_on(small_yard(), "orders yard --warning 30").stdout
  expect orders.lines().filter(line => line.contains("HOT")) == [
    "  HOT: North is at 40.0 °C",
    "  HOT: South is at 58.0 °C",
    "  HOT: North is at 41.3 °C, and today's deliveries put 80.250 t on it",
    "  HOT: North is at 43.1 °C",
  ]
}

test "every report's first line ends with the stay" with scenarios {
  outcome = run_on(small_yard(), "{each(every_command)} --stay 0.001")
  expect (outcome.exit_code, outcome.stderr) == (0, "")
  expect outcome.stdout.lines()[0].ends_with(", with a warning over 55.0 °C and a stay of 0.001 t")
}

test "a stay of 0 changes no report" with scenarios {
  command = each(every_command)
  with_yard(small_yard(), () => {
    expect run_command("{command} --stay 0") == run_command(command)
  })
}

test "a stay is from 0 to 1,000,000 t, to the kilogram" with scenarios {
  stay = each("0.0005", "-0.001", "1000000.001", "99999999999999999999", "1,000", "long")
  outcome = run_on(small_yard(), "{each(every_command)} --stay {stay}")
  expect outcome.exit_code == 2 and outcome.stdout == "" and outcome.stderr.contains("--stay")
}

test "the help describes the stay" with scenarios {
  command = each("", "compare ", "orders ", "piles ")
  outcome = run_on(small_yard(), "{command}--help")
  expect (outcome.exit_code, outcome.stderr) == (0, "")
  expect outcome.stdout.contains("--stay TONNES")
}

test "`hottest` keeps the crew at a pile that's no longer the hottest" with scenarios {
  sheets = still_yard(piles: "East,top,1000,\nWest,top,1000,", demands: [150], deliveries: """
    E1,2027-05-10,pine,East,20,33
    W1,2027-05-11,pine,West,20,32
    E2,2027-05-12,pine,East,20,35
    W2,2027-05-13,pine,West,20,34
    E3,2027-05-14,pine,East,20,37
    W3,2027-05-15,pine,West,20,36
    E4,2027-05-16,pine,East,20,39
    W4,2027-05-17,pine,West,20,38
    E5,2027-05-18,pine,East,20,41
    W5,2027-05-19,pine,West,20,40
    """)

  expected = """
    Digging orders under the hottest policy, with a warning over 55.0 °C and a stay of 50.000 t

    2027-06-01: the mill needs 150.000 t
      1. Dig 60.000 t from the top of East
         E5  of 2027-05-18  pine  20.000 t  41.0 °C
         E4  of 2027-05-16  pine  20.000 t  39.0 °C
         E3  of 2027-05-14  pine  20.000 t  37.0 °C
      2. Dig 60.000 t from the top of West
         W5  of 2027-05-19  pine  20.000 t  40.0 °C
         W4  of 2027-05-17  pine  20.000 t  38.0 °C
         W3  of 2027-05-15  pine  20.000 t  36.0 °C
      3. Dig 30.000 t from the top of East
         E2  of 2027-05-12  pine  20.000 t  35.0 °C
         E1  of 2027-05-10  pine  10.000 t  33.0 °C

    So far: 200.000 t delivered = 50.000 stored + 150.000 used + 0.000 decayed

    """

  expect run_on(sheets, "orders yard --policy hottest --stay 50")
    == CommandResult { stdout: expected }
}

test "the count goes on at the same end, and starts again on coming back" with scenarios {
  sheets = still_yard(
    piles: "East,bottom,1000,\nWest,bottom,1000,",
    demands: [150],
    deliveries: """
      E1,2027-05-10,pine,East,20,20
      E2,2027-05-11,pine,East,20,20
      E3,2027-05-12,pine,East,10,20
      W1,2027-05-13,pine,West,39.999,20
      E4,2027-05-14,pine,East,10,20
      W2,2027-05-15,pine,West,0.001,20
      W3,2027-05-16,pine,West,5,20
      E5,2027-05-17,pine,East,30,20
      E6,2027-05-18,pine,East,15,20
      W4,2027-05-19,pine,West,50,20
      """,
  )

  expected = """
    Digging orders under the oldest policy, with a warning over 55.0 °C and a stay of 40.000 t

    2027-06-01: the mill needs 150.000 t
      1. Dig 50.000 t from the bottom of East
         E1  of 2027-05-10  pine  20.000 t  20.0 °C
         E2  of 2027-05-11  pine  20.000 t  20.0 °C
         E3  of 2027-05-12  pine  10.000 t  20.0 °C
      2. Dig 40.000 t from the bottom of West
         W1  of 2027-05-13  pine  39.999 t  20.0 °C
         W2  of 2027-05-15  pine   0.001 t  20.0 °C
      3. Dig 40.000 t from the bottom of East
         E4  of 2027-05-14  pine  10.000 t  20.0 °C
         E5  of 2027-05-17  pine  30.000 t  20.0 °C
      4. Dig 20.000 t from the bottom of West
         W3  of 2027-05-16  pine   5.000 t  20.0 °C
         W4  of 2027-05-19  pine  15.000 t  20.0 °C

    So far: 200.000 t delivered = 50.000 stored + 150.000 used + 0.000 decayed

    """

  expect run_on(sheets, "orders yard --policy oldest --stay 40")
    == CommandResult { stdout: expected }
}

test "the crew stays at its end for a pile's last layer, and then moves on" with scenarios {
  var sheets = june_yard(piles: "Rail,both,1000,\nWest,top,1000,", demands: [90], deliveries: """
    R1,2027-05-10,pine,Rail,20,40
    R2,2027-05-11,pine,Rail,20,20
    R3,2027-05-12,pine,Rail,20,45
    W1,2027-05-13,pine,West,100,42
    """)

  sheets.decay = "species,temp_c,loss_percent\npine,20,0.02\npine,50,0.05\npine,60,0.05\n"
  expected = """
    Digging orders under the fastest policy, with a warning over 55.0 °C and a stay of 1,000,000.000 t

    2027-06-01: the mill needs 90.000 t
      1. Dig 60.000 t from the top of Rail
         R3  of 2027-05-12  pine  20.000 t  45.0 °C
         R2  of 2027-05-11  pine  20.000 t  20.0 °C
         R1  of 2027-05-10  pine  20.000 t  40.0 °C
      2. Dig 30.000 t from the top of West
         W1  of 2027-05-13  pine  30.000 t  42.0 °C

    So far: 160.000 t delivered = 70.000 stored + 90.000 used + 0.000 decayed

    """

  expect run_on(sheets, "orders yard --policy fastest --stay 1000000")
    == CommandResult { stdout: expected }
}

test "each morning the crew is at no end" with scenarios {
  sheets = still_yard(
    piles: "East,bottom,1000,\nWest,bottom,1000,",
    demands: [30, 0, 70],
    deliveries: """
      E1,2027-05-10,pine,East,30,20
      W1,2027-05-11,pine,West,30,20
      E2,2027-05-12,pine,East,30,20
      W2,2027-05-13,pine,West,30,20
      E3,2027-05-14,pine,East,30,20
      """,
  )

  expected = """
    Digging orders under the oldest policy, with a warning over 55.0 °C and a stay of 100.000 t

    2027-06-01: the mill needs 30.000 t
      1. Dig 30.000 t from the bottom of East
         E1  of 2027-05-10  pine  30.000 t  20.0 °C

    2027-06-02: the mill needs 0.000 t

    2027-06-03: the mill needs 70.000 t
      1. Dig 60.000 t from the bottom of West
         W1  of 2027-05-11  pine  30.000 t  20.0 °C
         W2  of 2027-05-13  pine  30.000 t  20.0 °C
      2. Dig 10.000 t from the bottom of East
         E2  of 2027-05-12  pine  10.000 t  20.0 °C

    So far: 150.000 t delivered = 50.000 stored + 100.000 used + 0.000 decayed

    """

  expect run_on(sheets, "orders yard --policy oldest --stay 100")
    == CommandResult { stdout: expected }
}

test "what's dug for heat counts toward the stay" with scenarios {
  sheets = still_yard(piles: "East,top,1000,\nWest,top,1000,", demands: [100], deliveries: """
    W1,2027-05-10,pine,West,100,20
    E1,2027-05-11,pine,East,30,20
    E2,2027-05-12,pine,East,35,20
    E3,2027-05-13,pine,East,20,60
    """)

  expected = """
    Digging orders under the oldest policy, with a warning over 55.0 °C and a stay of 50.000 t

    2027-06-01: the mill needs 100.000 t
      HOT: East is at 60.0 °C
      1. Dig 20.000 t from the top of East, which is too hot
         E3  of 2027-05-13  pine  20.000 t  60.0 °C
      2. Dig 35.000 t from the top of East
         E2  of 2027-05-12  pine  35.000 t  20.0 °C
      3. Dig 45.000 t from the top of West
         W1  of 2027-05-10  pine  45.000 t  20.0 °C

    So far: 185.000 t delivered = 85.000 stored + 100.000 used + 0.000 decayed

    """

  expect run_on(sheets, "orders yard --policy oldest --stay 50")
    == CommandResult { stdout: expected }
}

// A stay of 250.5 t changes which policy is recommended here.
fn two_species_yard() -> Sheets {
  var sheets = june_yard(
    piles: "East,top,1000,\nWest,top,1000,\nNorth,top,1000,",
    demands: [300, 0, 0],
    deliveries: """
      E1,2027-05-10,aspen,East,500,25
      E2,2027-05-11,pine,East,50,25
      W1,2027-05-12,pine,West,500,24
      W2,2027-05-13,aspen,West,100,22
      N1,2027-05-14,pine,North,300,21
      N2,2027-05-15,aspen,North,200,21
      """,
  )

  sheets.decay = "species,temp_c,loss_percent\npine,60,0.02\naspen,60,0.2\n"
  sheets
}

test "compare uses the stay for all four policies" with scenarios {
  expected = """
    Reclaim policies from 2027-06-01 to 2027-06-03, with a warning over 55.0 °C and a stay of 250.500 t

    policy   fiber lost, t  of delivered     peak  hot pile-days  degree-days  mill short, t
    oldest           2.518         0.15%  35.3 °C              0          0.0          0.000
    newest           2.698         0.16%  36.9 °C              0          0.0          0.000
    hottest          2.518         0.15%  35.3 °C              0          0.0          0.000
    fastest          3.057         0.19%  36.9 °C              0          0.0          0.000

    policy   delivered, t   = stored   + used  + decayed
    oldest      1,650.000  1,347.482  300.000      2.518
    newest      1,650.000  1,347.302  300.000      2.698
    hottest     1,650.000  1,347.482  300.000      2.518
    fastest     1,650.000  1,346.943  300.000      3.057

    Recommended: oldest (fewest degree-days over the warning, then least fiber lost)

    """

  expect run_on(two_species_yard(), "compare yard --stay 250.5")
    == CommandResult { stdout: expected }
}

test "the recommendation that `piles` follows goes by the stay" with scenarios {
  expected = """
    Piles after the digging on 2027-06-03, under the oldest policy, with a warning over 55.0 °C and a stay of 250.500 t

    East, dug from the top: 249.001 t, at up to 35.3 °C
      E1  of 2027-05-10  aspen  249.001 t  35.3 °C

    West, dug from the top: 599.400 t, at up to 27.7 °C
      W2  of 2027-05-13  aspen   99.600 t  27.7 °C
      W1  of 2027-05-12  pine   499.800 t  25.1 °C

    North, dug from the top: 499.081 t, at up to 30.8 °C
      N2  of 2027-05-15  aspen  199.201 t  30.8 °C
      N1  of 2027-05-14  pine   299.880 t  22.7 °C

    So far: 1,650.000 t delivered = 1,347.482 stored + 300.000 used + 2.518 decayed

    """

  expect run_on(two_species_yard(), "piles yard --stay 250.5") == CommandResult { stdout: expected }

  with_no_stay = run_on(two_species_yard(), "piles yard")
  expect (with_no_stay.exit_code, with_no_stay.stderr) == (0, "")
  expect not with_no_stay.stdout.contains("under the oldest policy")
}

test "two ditto marks are refused, by the line of the first" with scenarios {
  deliveries = """
    delivery,date,species,pile,dry_t,temp_c,note
    D1,2027-06-01,pine,A,100,20,wet
    D2,2027-06-01,pine,A,100,20,"
    D3,2027-06-01,pine,A,150,80,"

    """

  sheets = Sheets { ..june_yard("A,top,2000,", [100], ""), deliveries }
  expect run_on(sheets, each(every_command)) == CommandResult {
    exit_code: 1,
    stderr: "chippile: deliveries.csv: line 3: a lone quote joins this line to the next\n",
  }
}

test "ditto marks are refused in the middle of a row, and with a space after one" with scenarios {
  decay = "species,source,temp_c,loss_percent\r\npine,lab,0,0.005\r\n"
    + "pine,\" ,20,0.025\r\npine,\",40,0.05\r\npine,mill,55,0.045\r\n"
  sheets = Sheets { ..june_yard("A,top,2000,", [100], "D0,2027-06-01,pine,A,300,"), decay }
  expect run_on(sheets, "compare yard") == CommandResult {
    exit_code: 1,
    stderr: "chippile: decay.csv: line 3: a lone quote joins this line to the next\n",
  }
}

test "other quoted cells are read, whether or not they span lines" with scenarios {
  deliveries = "delivery,date,species,pile,dry_t,temp_c,note\n"
    + "D1,2027-06-01,pine,A,100,20,\"wet,\nand sandy\"\n"
    + "D2,2027-06-01,pine,A,100,20,\"\"\"\"\n"
    + "D3,2027-06-01,pine,A,150,80,\", see above\"\n"

  expected = """
    Digging orders under the oldest policy, with a warning over 55.0 °C

    2027-06-01: the mill needs 100.000 t
      HOT: A is at 80.0 °C, and today's deliveries put 350.000 t on it
      1. Dig 100.000 t from the top of A, which is too hot
         D3  of 2027-06-01  pine  100.000 t  80.0 °C

    So far: 350.000 t delivered = 250.000 stored + 100.000 used + 0.000 decayed

    """

  expect run_on(Sheets { ..june_yard("A,top,2000,", [100], ""), deliveries }, "orders yard")
    == CommandResult { stdout: expected }
}

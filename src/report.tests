// The wording and the spacing of the three reports.
import server/scenarios { CommandResult, run_command, write_file }
import ./main { run_on, with_yard }
import ./samples { june_yard, small_yard }

// After the first day, only North has chips, and the third day empties it whatever the policy.
test "compare scores each policy, and shows that its books balance" with scenarios {
  expected = """
    Reclaim policies from 2027-06-01 to 2027-06-03, with a warning over 50.5 °C

    policy   fiber lost, t  of delivered     peak  hot pile-days  degree-days  mill short, t
    oldest           0.244         0.06%  58.0 °C              1          7.5         19.994
    newest           0.244         0.06%  58.0 °C              1          7.5         19.994
    hottest          0.244         0.06%  58.0 °C              1          7.5         19.994
    fastest          0.244         0.06%  58.0 °C              1          7.5         19.994

    policy   delivered, t  = stored   + used  + decayed
    oldest        380.250     0.000  380.006      0.244
    newest        380.250     0.000  380.006      0.244
    hottest       380.250     0.000  380.006      0.244
    fastest       380.250     0.000  380.006      0.244

    Recommended: oldest (fewest degree-days over the warning, then least fiber lost)

    """

  with_yard(small_yard(), () => {
    expect run_command("compare yard --warning 50.5") == CommandResult { stdout: expected }
    expect run_command("compare yard").stdout.contains("with a warning over 55.0 °C")
  })
}

test "a yard with no deliveries can be compared" with scenarios {
  with_yard(small_yard(), () => {
    write_file("yard/deliveries.csv", "delivery,date,species,pile,dry_t,temp_c\n")
    expect run_command("compare yard").stdout.lines()[3].words().list()
      == ["oldest", "0.000", "-", "-", "0", "0.0", "400.000"]
  })
}

test "orders say where to dig and why, and list the deliveries in each feed" with scenarios {
  expected = """
    Digging orders under the oldest policy, with a warning over 55.0 °C

    2027-06-01: the mill needs 150.000 t
      HOT: South is at 58.0 °C
      1. Dig 100.000 t from the top of South, which is too hot
         D-2  of 2027-05-20  pine   40.000 t  30.0 °C
         D-3  of 2027-05-20  aspen  60.000 t  58.0 °C
      2. Dig 50.000 t from the bottom of North
         D-1  of 2027-05-01  pine  50.000 t  40.0 °C

    2027-06-02: the mill needs 0.000 t

    2027-06-03: the mill needs 250.000 t
      1. Dig 230.006 t from the bottom of North
         D-1  of 2027-05-01  pine  149.756 t  43.1 °C
         D-4  of 2027-06-02  pine   80.250 t  -1.6 °C
      SHORT by 19.994 t: the yard is empty

    So far: 380.250 t delivered = 0.000 stored + 380.006 used + 0.244 decayed

    """

  expect run_on(small_yard(), "orders yard") == CommandResult { stdout: expected }
}

test "orders can be for one day, and for another policy" with scenarios {
  expected = """
    Digging orders under the newest policy, with a warning over 55.0 °C

    2027-06-02: the mill needs 0.000 t

    So far: 380.250 t delivered = 230.130 stored + 150.000 used + 0.120 decayed

    """

  with_yard(small_yard(), () => {
    expect run_command("orders yard --date 2027-06-02 --policy newest")
      == CommandResult { stdout: expected }
    expect run_command("orders yard --date {each("2027-05-31", "2027-06-04")}") == CommandResult {
      exit_code: 2,
      stderr: "chippile: --date must be from 2027-06-01 to 2027-06-03 (see --help)\n",
    }
  })
}

test "one day's orders leave out an earlier shortfall, and don't make it up" with scenarios {
  sheets = june_yard(piles: "A,top,500,", demands: [100, 30, 10], deliveries: """
    D1,2027-06-01,pine,A,60,
    D2,2027-06-02,pine,A,200,
    """)

  expected = """
    Digging orders under the newest policy, with a warning over 55.0 °C

    2027-06-02: the mill needs 30.000 t
      1. Dig 30.000 t from the top of A
         D2  of 2027-06-02  pine  30.000 t  20.0 °C

    So far: 260.000 t delivered = 170.000 stored + 90.000 used + 0.000 decayed

    """

  expect run_on(sheets, "orders yard --policy newest --date 2027-06-02")
    == CommandResult { stdout: expected }
}

test "orders point out deliveries that go onto a hot pile" with scenarios {
  orders = run_on(small_yard(), "orders yard --warning 30").stdout
  expect orders.lines().filter(line => line.contains("HOT")) == [
    "  HOT: North is at 40.0 °C",
    "  HOT: South is at 58.0 °C",
    "  HOT: North is at 41.3 °C, and today's deliveries put 80.250 t on it",
    "  HOT: North is at 43.1 °C",
  ]
}

test "piles shows the layers that are left, from the top down" with scenarios {
  expected = """
    Piles after the digging on 2027-06-02, under the oldest policy, with a warning over 41.0 °C

    North, dug from either end: 230.130 t, at up to 41.3 °C (HOT)
      D-4  of 2027-06-02  pine   80.250 t  -2.5 °C
      D-1  of 2027-05-01  pine  149.880 t  41.3 °C

    South, dug from the top: empty

    So far: 380.250 t delivered = 230.130 stored + 150.000 used + 0.120 decayed

    """

  with_yard(small_yard(), () => {
    expect run_command("piles yard --date 2027-06-02 --warning 41")
      == CommandResult { stdout: expected }
    expect run_command("piles yard").stdout.starts_with("Piles after the digging on 2027-06-03")
  })
}

test "piles says how each pile is dug, and refuses a date after the plan" with scenarios {
  var sheets = june_yard(
    piles: "North,both,500,\nSouth,top,500,1\nRail,bottom,500,",
    demands: [100, 50, 900],
    deliveries: """
      N1,2027-05-01,pine,North,800,57
      S1,2027-05-02,pine,South,100,66
      R1,2027-05-03,pine,Rail,200,25
      N2,2027-06-02,pine,North,40,
      """,
  )

  sheets.decay = "species,temp_c,loss_percent\npine,20,0.025\npine,40,0.05\npine,60,0.05\n"
  expected = """
    Piles after the digging on 2027-06-02, under the oldest policy, with a warning over 55.0 °C

    North, dug from either end: 789.600 t, at up to 57.5 °C (HOT)
      N2  of 2027-06-02  pine   40.000 t  20.0 °C
      N1  of 2027-05-01  pine  749.600 t  57.5 °C

    South, dug from the top: empty

    Rail, dug from the bottom: 199.937 t, at up to 25.7 °C
      R1  of 2027-05-03  pine  199.937 t  25.7 °C

    So far: 1,140.000 t delivered = 989.537 stored + 150.000 used + 0.463 decayed

    """

  expect run_on(sheets, "piles yard --policy oldest --date 2027-06-02")
    == CommandResult { stdout: expected }
  expect run_on(sheets, "piles yard --date 2027-06-04") == CommandResult {
    exit_code: 2,
    stderr: "chippile: --date must be from 2027-06-01 to 2027-06-03 (see --help)\n",
  }
}

// The stay, which keeps the crew at one end until it has dug so much there.
import server/scenarios { CommandResult, run_command }
import ./input { Sheets }
import ./main { every_command, run_on, with_yard }
import ./pile { End, Layer }
import ./policy { Face, Policy, all_aspen, chosen }
import ./samples { aspen, june_yard, pile_of, pine, small_yard, still_yard }
import ./units { Load }
import ./yard { fed, yard_of }

// The --stay option

test "every report's first line ends with the stay" with scenarios {
  outcome = run_on(small_yard(), "{each(every_command)} --stay 0.001")
  expect (outcome.exit_code, outcome.stderr) == (0, "")
  expect outcome.stdout.lines()[0].ends_with(", with a warning over 55.0 °C and a stay of 0.001 t")
}

test "a stay of 0 changes no report" with scenarios {
  command = each(every_command)
  with_yard(small_yard(), () => {
    expect run_command("{command} --stay 0") == run_command(command)
  })
}

test "a stay is from 0 to 1,000,000 t, to the kilogram" with scenarios {
  stay = each("0.0005", "-0.001", "1000000.001", "99999999999999999999", "1,000", "long")
  outcome = run_on(small_yard(), "{each(every_command)} --stay {stay}")
  expect outcome.exit_code == 2 and outcome.stdout == "" and outcome.stderr.contains("--stay")
}

test "the help describes the stay" with scenarios {
  command = each("", "compare ", "orders ", "piles ")
  outcome = run_on(small_yard(), "{command}--help")
  expect (outcome.exit_code, outcome.stderr) == (0, "")
  expect outcome.stdout.contains("--stay TONNES")
}

// Where each cut is made

test "every policy stays at an end that the recipe allows" {
  species: Size = each(0, 1)
  end = each(End.all)
  piles = [
    pile_of(:top, [Layer { ..pine(0, 10, 50), species }]),
    pile_of(:both, [Layer { ..pine(1, 10, 20), species }]),
    pile_of(:top, [Layer { ..pine(2, 10, 20), species }]),
  ]

  expect chosen(piles, each(Policy.all), recipe: all_aspen, stay_at: Face { pile: 1, end })
    == "1 {end} {if species == 1 { "wanted" } else { "off_recipe" }}"
}

test "the stay gives way to a wanted layer that's exposed elsewhere" {
  piles = [pile_of(:top, [aspen(0, 10, 20), pine(1, 1, 50)]), pile_of(:top, [aspen(2, 10, 20)])]
  expect chosen(piles, each(Policy.all), recipe: all_aspen, stay_at: Face { pile: 0, end: :top })
    == "1 top wanted"
}

test "to uncover a wanted layer, the crew stays only if no other end is nearer to one" {
  in_way: Load = each(10, 10.001)
  piles = [
    pile_of(:top, [aspen(0, 10, 50), pine(1, 10, 50)]),
    pile_of(:top, [aspen(2, 10, 20), pine(3, in_way, 20)]),
  ]

  expect chosen(piles, each(Policy.all), recipe: all_aspen, stay_at: Face { pile: 1, end: :top })
    == "{if in_way == 10 { 1 } else { 0 }} top off_recipe"
}

test "the layer that reaches the stay is dug whole, and is the last that the stay asks for" {
  var yard = yard_of([:bottom, :bottom], [(0, 10, 20), (1, 10, 20), (0, 10, 20), (1, 10, 20)])
  stay: Load = each(0, 10, 10.001, 1_000_000)
  expect fed(edit yard, 30, :oldest, stay: stay)
    == if stay <= 10 { [(0, 10), (1, 10), (2, 10)] } else { [(0, 10), (2, 10), (1, 10)] }
}

test "the stay keeps no hot pile waiting" {
  var yard = yard_of([:top, :top], [(0, 10, 20), (0, 10, 70), (1, 10, 20), (1, 10, 60)])
  expect fed(edit yard, 40, each(Policy.all), [0, 1], 100) == [(1, 10), (3, 10), (2, 10), (0, 10)]
}

// Heat takes the crew to the top, the bottom and the top again. `oldest` would rather dig the
// bottom.
test "the count starts again at the other end of a pile, and on coming back" {
  var yard =
    yard_of([:both], [(0, 10, 70), (0, 10, 20), (0, 10, 20), (0, 10, 20), (0, 10, 60), (0, 10, 80)])

  expect fed(edit yard, 50, :oldest, [0], 15) == [(5, 10), (0, 10), (4, 10), (3, 10), (1, 10)]
}

// What the commands print

test "`hottest` keeps the crew at a pile that's no longer the hottest" with scenarios {
  sheets = still_yard(piles: "East,top,1000,\nWest,top,1000,", demands: [150], deliveries: """
    E1,2027-05-10,pine,East,20,33
    W1,2027-05-11,pine,West,20,32
    E2,2027-05-12,pine,East,20,35
    W2,2027-05-13,pine,West,20,34
    E3,2027-05-14,pine,East,20,37
    W3,2027-05-15,pine,West,20,36
    E4,2027-05-16,pine,East,20,39
    W4,2027-05-17,pine,West,20,38
    E5,2027-05-18,pine,East,20,41
    W5,2027-05-19,pine,West,20,40
    """)

  expected = """
    Digging orders under the hottest policy, with a warning over 55.0 °C and a stay of 50.000 t

    2027-06-01: the mill needs 150.000 t
      1. Dig 60.000 t from the top of East
         E5  of 2027-05-18  pine  20.000 t  41.0 °C
         E4  of 2027-05-16  pine  20.000 t  39.0 °C
         E3  of 2027-05-14  pine  20.000 t  37.0 °C
      2. Dig 60.000 t from the top of West
         W5  of 2027-05-19  pine  20.000 t  40.0 °C
         W4  of 2027-05-17  pine  20.000 t  38.0 °C
         W3  of 2027-05-15  pine  20.000 t  36.0 °C
      3. Dig 30.000 t from the top of East
         E2  of 2027-05-12  pine  20.000 t  35.0 °C
         E1  of 2027-05-10  pine  10.000 t  33.0 °C

    So far: 200.000 t delivered = 50.000 stored + 150.000 used + 0.000 decayed

    """

  expect run_on(sheets, "orders yard --policy hottest --stay 50")
    == CommandResult { stdout: expected }
}

test "the count goes on at the same end, and starts again on coming back" with scenarios {
  sheets = still_yard(
    piles: "East,bottom,1000,\nWest,bottom,1000,",
    demands: [150],
    deliveries: """
      E1,2027-05-10,pine,East,20,20
      E2,2027-05-11,pine,East,20,20
      E3,2027-05-12,pine,East,10,20
      W1,2027-05-13,pine,West,39.999,20
      E4,2027-05-14,pine,East,10,20
      W2,2027-05-15,pine,West,0.001,20
      W3,2027-05-16,pine,West,5,20
      E5,2027-05-17,pine,East,30,20
      E6,2027-05-18,pine,East,15,20
      W4,2027-05-19,pine,West,50,20
      """,
  )

  expected = """
    Digging orders under the oldest policy, with a warning over 55.0 °C and a stay of 40.000 t

    2027-06-01: the mill needs 150.000 t
      1. Dig 50.000 t from the bottom of East
         E1  of 2027-05-10  pine  20.000 t  20.0 °C
         E2  of 2027-05-11  pine  20.000 t  20.0 °C
         E3  of 2027-05-12  pine  10.000 t  20.0 °C
      2. Dig 40.000 t from the bottom of West
         W1  of 2027-05-13  pine  39.999 t  20.0 °C
         W2  of 2027-05-15  pine   0.001 t  20.0 °C
      3. Dig 40.000 t from the bottom of East
         E4  of 2027-05-14  pine  10.000 t  20.0 °C
         E5  of 2027-05-17  pine  30.000 t  20.0 °C
      4. Dig 20.000 t from the bottom of West
         W3  of 2027-05-16  pine   5.000 t  20.0 °C
         W4  of 2027-05-19  pine  15.000 t  20.0 °C

    So far: 200.000 t delivered = 50.000 stored + 150.000 used + 0.000 decayed

    """

  expect run_on(sheets, "orders yard --policy oldest --stay 40")
    == CommandResult { stdout: expected }
}

test "the crew stays at its end for a pile's last layer, and then moves on" with scenarios {
  var sheets = june_yard(piles: "Rail,both,1000,\nWest,top,1000,", demands: [90], deliveries: """
    R1,2027-05-10,pine,Rail,20,40
    R2,2027-05-11,pine,Rail,20,20
    R3,2027-05-12,pine,Rail,20,45
    W1,2027-05-13,pine,West,100,42
    """)

  sheets.decay = "species,temp_c,loss_percent\npine,20,0.02\npine,50,0.05\npine,60,0.05\n"
  expected = """
    Digging orders under the fastest policy, with a warning over 55.0 °C and a stay of 1,000,000.000 t

    2027-06-01: the mill needs 90.000 t
      1. Dig 60.000 t from the top of Rail
         R3  of 2027-05-12  pine  20.000 t  45.0 °C
         R2  of 2027-05-11  pine  20.000 t  20.0 °C
         R1  of 2027-05-10  pine  20.000 t  40.0 °C
      2. Dig 30.000 t from the top of West
         W1  of 2027-05-13  pine  30.000 t  42.0 °C

    So far: 160.000 t delivered = 70.000 stored + 90.000 used + 0.000 decayed

    """

  expect run_on(sheets, "orders yard --policy fastest --stay 1000000")
    == CommandResult { stdout: expected }
}

test "each morning the crew is at no end" with scenarios {
  sheets = still_yard(
    piles: "East,bottom,1000,\nWest,bottom,1000,",
    demands: [30, 0, 70],
    deliveries: """
      E1,2027-05-10,pine,East,30,20
      W1,2027-05-11,pine,West,30,20
      E2,2027-05-12,pine,East,30,20
      W2,2027-05-13,pine,West,30,20
      E3,2027-05-14,pine,East,30,20
      """,
  )

  expected = """
    Digging orders under the oldest policy, with a warning over 55.0 °C and a stay of 100.000 t

    2027-06-01: the mill needs 30.000 t
      1. Dig 30.000 t from the bottom of East
         E1  of 2027-05-10  pine  30.000 t  20.0 °C

    2027-06-02: the mill needs 0.000 t

    2027-06-03: the mill needs 70.000 t
      1. Dig 60.000 t from the bottom of West
         W1  of 2027-05-11  pine  30.000 t  20.0 °C
         W2  of 2027-05-13  pine  30.000 t  20.0 °C
      2. Dig 10.000 t from the bottom of East
         E2  of 2027-05-12  pine  10.000 t  20.0 °C

    So far: 150.000 t delivered = 50.000 stored + 100.000 used + 0.000 decayed

    """

  expect run_on(sheets, "orders yard --policy oldest --stay 100")
    == CommandResult { stdout: expected }
}

test "what's dug for heat counts toward the stay" with scenarios {
  sheets = still_yard(piles: "East,top,1000,\nWest,top,1000,", demands: [100], deliveries: """
    W1,2027-05-10,pine,West,100,20
    E1,2027-05-11,pine,East,30,20
    E2,2027-05-12,pine,East,35,20
    E3,2027-05-13,pine,East,20,60
    """)

  expected = """
    Digging orders under the oldest policy, with a warning over 55.0 °C and a stay of 50.000 t

    2027-06-01: the mill needs 100.000 t
      HOT: East is at 60.0 °C
      1. Dig 20.000 t from the top of East, which is too hot
         E3  of 2027-05-13  pine  20.000 t  60.0 °C
      2. Dig 35.000 t from the top of East
         E2  of 2027-05-12  pine  35.000 t  20.0 °C
      3. Dig 45.000 t from the top of West
         W1  of 2027-05-10  pine  45.000 t  20.0 °C

    So far: 185.000 t delivered = 85.000 stored + 100.000 used + 0.000 decayed

    """

  expect run_on(sheets, "orders yard --policy oldest --stay 50")
    == CommandResult { stdout: expected }
}

test "a recipe moves the crew before the stay, to uncover a wanted layer" with scenarios {
  sheets = still_yard(
    piles: "A,top,500,\nB,top,500,",
    demands: [100],
    deliveries: """
      P1,2027-05-01,pine,A,300,20
      A1,2027-05-02,aspen,B,100,20
      P2,2027-05-03,pine,B,20,20
      """,
    species: ["pine", "aspen"],
    recipe: "2027-06-01,aspen,50",
  )

  expected = """
    Digging orders under the oldest policy, with a warning over 55.0 °C and a stay of 200.000 t

    2027-06-01: the mill needs 100.000 t
      1. Dig 50.000 t from the top of A
         P1  of 2027-05-01  pine  50.000 t  20.0 °C
      2. Dig 20.000 t from the top of B, off the recipe
         P2  of 2027-05-03  pine  20.000 t  20.0 °C
      3. Dig 30.000 t from the top of B
         A1  of 2027-05-02  aspen  30.000 t  20.0 °C
      Blend: aspen 30.000 of 50.000 t, others 70.000 of 50.000 t
      OFF RECIPE by 20.000 t

    So far: 420.000 t delivered = 320.000 stored + 100.000 used + 0.000 decayed

    """

  expect run_on(sheets, "orders yard --policy oldest --stay 200")
    == CommandResult { stdout: expected }
}

// A stay of 250.5 t changes which policy is recommended here.
fn two_species_yard() -> Sheets {
  var sheets = june_yard(
    piles: "East,top,1000,\nWest,top,1000,\nNorth,top,1000,",
    demands: [300, 0, 0],
    deliveries: """
      E1,2027-05-10,aspen,East,500,25
      E2,2027-05-11,pine,East,50,25
      W1,2027-05-12,pine,West,500,24
      W2,2027-05-13,aspen,West,100,22
      N1,2027-05-14,pine,North,300,21
      N2,2027-05-15,aspen,North,200,21
      """,
  )

  sheets.decay = "species,temp_c,loss_percent\npine,60,0.02\naspen,60,0.2\n"
  sheets
}

test "compare uses the stay for all four policies" with scenarios {
  expected = """
    Reclaim policies from 2027-06-01 to 2027-06-03, with a warning over 55.0 °C and a stay of 250.500 t

    policy   fiber lost, t  of delivered     peak  hot pile-days  degree-days  mill short, t
    oldest           2.518         0.15%  35.3 °C              0          0.0          0.000
    newest           2.698         0.16%  36.9 °C              0          0.0          0.000
    hottest          2.518         0.15%  35.3 °C              0          0.0          0.000
    fastest          3.057         0.19%  36.9 °C              0          0.0          0.000

    policy   delivered, t   = stored   + used  + decayed
    oldest      1,650.000  1,347.482  300.000      2.518
    newest      1,650.000  1,347.302  300.000      2.698
    hottest     1,650.000  1,347.482  300.000      2.518
    fastest     1,650.000  1,346.943  300.000      3.057

    Recommended: oldest (fewest degree-days over the warning, then least fiber lost)

    """

  expect run_on(two_species_yard(), "compare yard --stay 250.5")
    == CommandResult { stdout: expected }
}

test "the recommendation that `piles` follows goes by the stay" with scenarios {
  expected = """
    Piles after the digging on 2027-06-03, under the oldest policy, with a warning over 55.0 °C and a stay of 250.500 t

    East, dug from the top: 249.001 t, at up to 35.3 °C
      E1  of 2027-05-10  aspen  249.001 t  35.3 °C

    West, dug from the top: 599.400 t, at up to 27.7 °C
      W2  of 2027-05-13  aspen   99.600 t  27.7 °C
      W1  of 2027-05-12  pine   499.800 t  25.1 °C

    North, dug from the top: 499.081 t, at up to 30.8 °C
      N2  of 2027-05-15  aspen  199.201 t  30.8 °C
      N1  of 2027-05-14  pine   299.880 t  22.7 °C

    So far: 1,650.000 t delivered = 1,347.482 stored + 300.000 used + 2.518 decayed

    """

  expect run_on(two_species_yard(), "piles yard --stay 250.5") == CommandResult { stdout: expected }

  with_no_stay = run_on(two_species_yard(), "piles yard")
  expect (with_no_stay.exit_code, with_no_stay.stderr) == (0, "")
  expect not with_no_stay.stdout.contains("under the oldest policy")
}

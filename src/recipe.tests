// Recipes, from reading recipe.csv to the blend that's reported.
import server/scenarios { CommandResult, run_command, write_file }
import ./blend { Blend }
import ./input { Sheets, parse, refusal, verdict }
import ./main { every_command, run_on, with_yard }
import ./policy { Policy, all_aspen, chosen }
import ./samples { aspen, blended_yard, june, june_yard, pile_of, pine, small_yard, still_yard }
import ./units { Load }

// Reading recipe.csv

test "rows with the same date make one recipe, wherever they are, and keep their order" {
  recipes = parse(blended_yard()).plan.recipes else []
  expect recipes.map(each => "{each.from}") == ["2027-05-01", "2027-06-03"]
  expect recipes.map(each => each.parts) == [
    [Part { species: 0, percent: 90 }],
    [Part { species: 1, percent: 25 }, Part { species: 0, percent: 70.5 }],
  ]
}

test "a recipe sheet with no rows isn't the same as no sheet" {
  expect parse(small_yard()).plan.recipes is none
  expect parse(Sheets { ..small_yard(), recipe: "from,species,percent" }).plan.recipes?.size == 0
  expect verdict(Sheets { ..small_yard(), recipe: "" })
    == "recipe.csv: line 1: there's no column from"
}

test "a recipe lists known species, once each, and up to 100 percent" {
  expect refusal(:recipe, "aspen", "oak")
    == "recipe.csv: line 2: the species oak isn't in decay.csv"
  expect refusal(:recipe, "aspen", " PINE ")
    == "recipe.csv: line 4: pine is listed twice in the recipe from 2027-06-03"
  expect refusal(:recipe, "05-01", "06-03")
    == "recipe.csv: line 3: this takes the recipe from 2027-06-03 over 100 percent"
}

test "every command refuses the row that takes a recipe over 100" with scenarios {
  sheets = Sheets {
    ..small_yard(),
    decay: "species,temp_c,loss_percent\npine,20,0\naspen,20,0\nspruce,20,0\n",
    recipe: """
      from,species,percent
      2027-06-01,pine,50
      2027-07-01,pine,90
      2027-06-01,spruce,30
      2027-06-01,aspen,20.01
      """,
  }

  expect run_on(sheets, each(every_command)) == CommandResult {
    exit_code: 1,
    stderr: "chippile: recipe.csv: line 5: this takes the recipe from 2027-06-01 over 100 percent\n",
  }
}

test "a recipe that can't be read isn't taken for a missing one" with scenarios {
  with_yard(small_yard(), () => {
    write_file("yard/recipe.csv", concat(["from\n", [0xf6]]))
    expect run_command(each(every_command)) == CommandResult {
      exit_code: 2,
      stderr: "chippile: \"yard/recipe.csv\": it isn't UTF-8 text\n",
    }
  })
}

// A day's shares

test "a recipe holds from its date until the next one's" {
  recipe = "from,species,percent\n2027-06-04,pine,2\n2027-06-02,pine,1\n2099-01-01,pine,3"
  plan = parse(Sheets { ..small_yard(), recipe }).plan
  (day, percents) = each((1, ""), (2, "1"), (3, "1"), (4, "2"), (30, "2"))
  expect plan.recipe_on(june(day))
      .map(each => each.percent.text().without_trailing_zeros())
      .join(" ")
    == percents
}

// The species are listed from 0 up.
fn blend_of(percents: [Percent], demand: Load) -> Blend {
  Blend(List.filled_by(percents.size, at => Part { species: at, percent: percents[at] }), demand)
}

test "the others have what the listed species leave" {
  expect blend_of([20], 600).asked == [120, 480]
  expect blend_of([0, 100], 600).asked == [0, 600, 0]
  expect blend_of([], 600).asked == [600]
}

test "the running total is rounded down, in the order of the rows" {
  expect blend_of([33.33, 33.33, 33.34], 100.001).asked == [33.33, 33.33, 33.341, 0]
  expect blend_of([50, 50], 0.001).asked == [0, 0.001, 0]
  expect blend_of([99.9999999, 0.0000001], 1_000_000).asked == [999_999.999, 0.001, 0]
}

test "what's beyond each share is off the recipe, and what's lacking isn't" {
  var blend = blend_of([10, 40], 100)
  blend.add(0, 15)
  blend.add(7, 30)
  expect blend.off_recipe() == 5
  blend.add(2, 22)
  expect blend.fed == [15, 0, 52] and blend.off_recipe() == 7
}

// Where each cut is made

test "`hottest` passes over a hotter pile that exposes nothing wanted" {
  piles = [
    pile_of(:top, [aspen(0, 10, 50), pine(1, 10, 50)]),
    pile_of(:top, [aspen(2, 10, 20)]),
    pile_of(:both, [aspen(3, 10, 20), aspen(4, 10, 30)]),
  ]

  expect chosen(piles, :hottest, recipe: all_aspen) == "2 top wanted"
}

test "the least mass in the way counts before the policy, and only from an end that can be dug" {
  piles = [
    pile_of(:top, [pine(0, 1, 50)]),
    pile_of(:both, [pine(1, 10.001, 50), aspen(2, 10, 20), pine(9, 10.001, 20)]),
    pile_of(:bottom, [pine(3, 5, 20), pine(4, 5, 20), aspen(5, 10, 20), pine(6, 1, 20)]),
  ]

  expect chosen(piles, each(Policy.all), recipe: all_aspen) == "2 bottom off_recipe"
}

test "the policy chooses among the ends that are equally near a wanted layer" {
  (policy, face) = each((Policy.oldest, "1 bottom"), (:newest, "1 top"), (:hottest, "2 top"))
  piles = [
    pile_of(:bottom, [pine(0, 11, 50), aspen(1, 10, 20)]),
    pile_of(:both, [pine(2, 10, 20), aspen(3, 10, 20), pine(9, 10, 20)]),
    pile_of(:top, [aspen(4, 10, 30), pine(5, 10, 20)]),
  ]

  expect chosen(piles, policy, recipe: all_aspen) == "{face} off_recipe"
}

test "the policy chooses among all the ends if the yard has no wanted layer" {
  (policy, face) = each((Policy.oldest, "0 top"), (:newest, "1 top"))
  piles = [pile_of(:top, [pine(0, 90, 20)]), pile_of(:top, [pine(1, 1, 20)])]
  expect chosen(piles, policy, recipe: all_aspen) == "{face} off_recipe"
}

// What the commands print

test "the blend shows the others only if they were asked for or fed" with scenarios {
  (recipe, expected) = each(
    ("2027-06-01,pine,100", "  Blend: pine 5.000 of 5.000 t\n\n"),
    (
      "2027-06-01,pine,60",
      "  Blend: pine 5.000 of 3.000 t, others 0.000 of 2.000 t\n  OFF RECIPE by 2.000 t\n\n",
    ),
    (
      "2027-06-01,Aspen,100",
      "  Blend: aspen 0.000 of 5.000 t, others 5.000 of 0.000 t\n  OFF RECIPE by 5.000 t\n\n",
    ),
  )

  sheets =
    still_yard("North,top,100,", [5], "P1,2027-05-01,pine,North,9,20", ["pine", "aspen"], recipe)
  outcome = run_on(sheets, "orders yard")
  expect outcome.exit_code == 0 and outcome.stdout.contains("°C\n{expected}So far")
  expect outcome.stderr
    == "chippile: decay.csv: line 3: note: no delivery is of the species aspen\n"
}

test "what a hot pile gives counts toward the shares, and may overfill them" with scenarios {
  sheets = still_yard(
    piles: "Soft,bottom,1000,\nHard,top,1000,",
    demands: [600],
    deliveries: """
      P1,2027-05-01,pine,Soft,900,20
      A1,2027-05-02,aspen,Hard,400,30
      A2,2027-05-03,aspen,Hard,200,61
      """,
    species: ["pine", "aspen"],
    recipe: "2027-05-15,aspen,20",
  )

  expected = """
    Digging orders under the oldest policy, with a warning over 55.0 °C

    2027-06-01: the mill needs 600.000 t
      HOT: Hard is at 61.0 °C
      1. Dig 200.000 t from the top of Hard, which is too hot
         A2  of 2027-05-03  aspen  200.000 t  61.0 °C
      2. Dig 400.000 t from the bottom of Soft
         P1  of 2027-05-01  pine  400.000 t  20.0 °C
      Blend: aspen 200.000 of 120.000 t, others 400.000 of 480.000 t
      OFF RECIPE by 80.000 t

    So far: 1,500.000 t delivered = 900.000 stored + 600.000 used + 0.000 decayed

    """

  expect run_on(sheets, "orders yard --policy oldest") == CommandResult { stdout: expected }
}

test "the policy chooses among the wanted layers, and no cut overfills a share" with scenarios {
  sheets = still_yard(
    piles: "Soft,bottom,1000,\nHard,top,1000,",
    demands: [600, 600],
    deliveries: """
      P1,2027-05-01,pine,Soft,300,20
      A1,2027-05-02,aspen,Hard,500,20
      S1,2027-05-03,spruce,Soft,900,20
      """,
    species: ["pine", "aspen", "spruce"],
    recipe: "2027-06-01,aspen,20",
  )

  expected = """
    Digging orders under the oldest policy, with a warning over 55.0 °C

    2027-06-01: the mill needs 600.000 t
      1. Dig 300.000 t from the bottom of Soft
         P1  of 2027-05-01  pine  300.000 t  20.0 °C
      2. Dig 120.000 t from the top of Hard
         A1  of 2027-05-02  aspen  120.000 t  20.0 °C
      3. Dig 180.000 t from the bottom of Soft
         S1  of 2027-05-03  spruce  180.000 t  20.0 °C
      Blend: aspen 120.000 of 120.000 t, others 480.000 of 480.000 t

    2027-06-02: the mill needs 600.000 t
      1. Dig 120.000 t from the top of Hard
         A1  of 2027-05-02  aspen  120.000 t  20.0 °C
      2. Dig 480.000 t from the bottom of Soft
         S1  of 2027-05-03  spruce  480.000 t  20.0 °C
      Blend: aspen 120.000 of 120.000 t, others 480.000 of 480.000 t

    So far: 1,700.000 t delivered = 500.000 stored + 1,200.000 used + 0.000 decayed

    """

  expect run_on(sheets, "orders yard --policy oldest") == CommandResult { stdout: expected }
}

test "a wanted layer is uncovered from the end with the least in its way" with scenarios {
  sheets = still_yard(
    piles: "East,top,1000,\nWest,both,1000,",
    demands: [300],
    deliveries: """
      A1,2027-05-01,aspen,East,400,20
      P1,2027-05-02,pine,East,350,20
      P2,2027-05-03,pine,West,90,20
      A2,2027-05-04,aspen,West,400,20
      P3,2027-05-05,pine,West,30,20
      P4,2027-05-06,pine,West,20,20
      """,
    species: ["pine", "aspen"],
    recipe: "2027-06-01,aspen,50",
  )

  expected = """
    Digging orders under the oldest policy, with a warning over 55.0 °C

    2027-06-01: the mill needs 300.000 t
      1. Dig 150.000 t from the top of East
         P1  of 2027-05-02  pine  150.000 t  20.0 °C
      2. Dig 50.000 t from the top of West, off the recipe
         P4  of 2027-05-06  pine  20.000 t  20.0 °C
         P3  of 2027-05-05  pine  30.000 t  20.0 °C
      3. Dig 100.000 t from the top of West
         A2  of 2027-05-04  aspen  100.000 t  20.0 °C
      Blend: aspen 100.000 of 150.000 t, others 200.000 of 150.000 t
      OFF RECIPE by 50.000 t

    So far: 1,290.000 t delivered = 990.000 stored + 300.000 used + 0.000 decayed

    """

  expect run_on(sheets, "orders yard --policy oldest") == CommandResult { stdout: expected }
}

test "each day follows the recipe that holds on it, if any does" with scenarios {
  sheets = still_yard(
    piles: "North,top,1000,\nSouth,top,1000,\nRail,top,1000,",
    demands: [50, 100.001, 0, 80],
    deliveries: """
      P1,2027-05-01,pine,North,500,20
      S1,2027-05-02,spruce,South,500,20
      A1,2027-05-03,aspen,Rail,500,20
      """,
    species: ["pine", "aspen", "spruce"],
    recipe: """
      2027-06-04,aspen,0
      2027-06-02,spruce,33.33
      2027-06-02, ASPEN ,33.33
      2027-06-04,pine,25
      2027-06-02,pine,33.34
      2027-07-01,aspen,100
      """,
  )

  expected = """
    Digging orders under the newest policy, with a warning over 55.0 °C

    2027-06-01: the mill needs 50.000 t
      1. Dig 50.000 t from the top of Rail
         A1  of 2027-05-03  aspen  50.000 t  20.0 °C

    2027-06-02: the mill needs 100.001 t
      1. Dig 33.330 t from the top of Rail
         A1  of 2027-05-03  aspen  33.330 t  20.0 °C
      2. Dig 33.330 t from the top of South
         S1  of 2027-05-02  spruce  33.330 t  20.0 °C
      3. Dig 33.341 t from the top of North
         P1  of 2027-05-01  pine  33.341 t  20.0 °C
      Blend: spruce 33.330 of 33.330 t, aspen 33.330 of 33.330 t, pine 33.341 of 33.341 t

    2027-06-03: the mill needs 0.000 t

    2027-06-04: the mill needs 80.000 t
      1. Dig 60.000 t from the top of South
         S1  of 2027-05-02  spruce  60.000 t  20.0 °C
      2. Dig 20.000 t from the top of North
         P1  of 2027-05-01  pine  20.000 t  20.0 °C
      Blend: aspen 0.000 of 0.000 t, pine 20.000 of 20.000 t, others 60.000 of 60.000 t

    So far: 1,500.000 t delivered = 1,269.999 stored + 230.001 used + 0.000 decayed

    """

  expect run_on(sheets, "orders yard --policy newest") == CommandResult { stdout: expected }
}

test "`hottest` digs the other end of its pile once the share nearest the heat is filled"
    with scenarios {
  sheets = still_yard(
    piles: "North,top,1000,\nRail,both,1000,",
    demands: [400],
    deliveries: """
      P1,2027-05-01,pine,North,500,40
      A1,2027-05-02,aspen,Rail,300,50
      P2,2027-05-03,pine,Rail,300,25
      """,
    species: ["pine", "aspen"],
    recipe: "2027-06-01,pine,75",
  )

  expected = """
    Digging orders under the hottest policy, with a warning over 55.0 °C

    2027-06-01: the mill needs 400.000 t
      1. Dig 100.000 t from the bottom of Rail
         A1  of 2027-05-02  aspen  100.000 t  50.0 °C
      2. Dig 300.000 t from the top of Rail
         P2  of 2027-05-03  pine  300.000 t  25.0 °C
      Blend: pine 300.000 of 300.000 t, others 100.000 of 100.000 t

    So far: 1,100.000 t delivered = 700.000 stored + 400.000 used + 0.000 decayed

    """

  expect run_on(sheets, "orders yard --policy hottest") == CommandResult { stdout: expected }
}

test "a recipe that the yard can't meet doesn't leave the mill short" with scenarios {
  sheets = still_yard(
    piles: "Soft,bottom,1000,\nHard,top,1000,",
    demands: [400, 400],
    deliveries: """
      P1,2027-05-01,pine,Soft,250,20
      A1,2027-05-02,aspen,Hard,300,20
      """,
    species: ["pine", "aspen"],
    recipe: """
      2027-06-01,pine,80
      2027-06-01,aspen,20
      """,
  )

  expected = """
    Digging orders under the oldest policy, with a warning over 55.0 °C

    2027-06-01: the mill needs 400.000 t
      1. Dig 250.000 t from the bottom of Soft
         P1  of 2027-05-01  pine  250.000 t  20.0 °C
      2. Dig 80.000 t from the top of Hard
         A1  of 2027-05-02  aspen  80.000 t  20.0 °C
      3. Dig 70.000 t from the top of Hard, off the recipe
         A1  of 2027-05-02  aspen  70.000 t  20.0 °C
      Blend: pine 250.000 of 320.000 t, aspen 150.000 of 80.000 t
      OFF RECIPE by 70.000 t

    2027-06-02: the mill needs 400.000 t
      1. Dig 80.000 t from the top of Hard
         A1  of 2027-05-02  aspen  80.000 t  20.0 °C
      2. Dig 70.000 t from the top of Hard, off the recipe
         A1  of 2027-05-02  aspen  70.000 t  20.0 °C
      Blend: pine 0.000 of 320.000 t, aspen 150.000 of 80.000 t
      OFF RECIPE by 70.000 t
      SHORT by 250.000 t: the yard is empty

    So far: 550.000 t delivered = 0.000 stored + 550.000 used + 0.000 decayed

    """

  expect run_on(sheets, "orders yard --policy oldest") == CommandResult { stdout: expected }
}

test "compare adds up what each policy fed off the recipe" with scenarios {
  sheets = still_yard(
    piles: "East,top,1000,\nWest,top,1000,",
    demands: [300],
    deliveries: """
      A1,2027-05-01,aspen,East,400,20
      P1,2027-05-02,pine,East,200,20
      P2,2027-05-03,pine,West,600,30
      """,
    species: ["pine", "aspen"],
    recipe: "2027-06-01,aspen,50",
  )

  expected = """
    Reclaim policies from 2027-06-01 to 2027-06-01, with a warning over 55.0 °C

    policy   fiber lost, t  of delivered     peak  hot pile-days  degree-days  mill short, t  off recipe, t
    oldest           0.000         0.00%  30.0 °C              0          0.0          0.000         50.000
    newest           0.000         0.00%  30.0 °C              0          0.0          0.000        150.000
    hottest          0.000         0.00%  30.0 °C              0          0.0          0.000        150.000
    fastest          0.000         0.00%  30.0 °C              0          0.0          0.000         50.000

    policy   delivered, t  = stored   + used  + decayed
    oldest      1,200.000   900.000  300.000      0.000
    newest      1,200.000   900.000  300.000      0.000
    hottest     1,200.000   900.000  300.000      0.000
    fastest     1,200.000   900.000  300.000      0.000

    Recommended: oldest (fewest degree-days over the warning, then least fiber lost)

    """

  expect run_on(sheets, "compare yard") == CommandResult { stdout: expected }
}

test "compare has the column even if no recipe holds during the plan" with scenarios {
  recipe = "from,species,percent\n{each("", "2027-06-04,pine,5")}"
  outcome = run_on(Sheets { ..small_yard(), recipe }, "compare yard")
  expect (outcome.exit_code, outcome.stderr) == (0, "")

  lines = outcome.stdout.lines()
  expect lines[2].ends_with("mill short, t  off recipe, t")
  expect lines[3].ends_with(" 19.994          0.000")
}

test "compare has the column even for a yard with no chips and no recipe rows" with scenarios {
  sheets = Sheets { ..june_yard("A,top,500,", [100, 25.5], ""), recipe: "from,species,percent\n" }
  expected = """
    Reclaim policies from 2027-06-01 to 2027-06-02, with a warning over 55.0 °C

    policy   fiber lost, t  of delivered  peak  hot pile-days  degree-days  mill short, t  off recipe, t
    oldest           0.000             -     -              0          0.0        125.500          0.000
    newest           0.000             -     -              0          0.0        125.500          0.000
    hottest          0.000             -     -              0          0.0        125.500          0.000
    fastest          0.000             -     -              0          0.0        125.500          0.000

    policy   delivered, t  = stored  + used  + decayed
    oldest          0.000     0.000   0.000      0.000
    newest          0.000     0.000   0.000      0.000
    hottest         0.000     0.000   0.000      0.000
    fastest         0.000     0.000   0.000      0.000

    Recommended: oldest (fewest degree-days over the warning, then least fiber lost)

    """

  expect run_on(sheets, "compare yard") == CommandResult {
    stdout: expected,
    stderr: "chippile: decay.csv: line 2: note: no delivery is of the species pine\n",
  }
}

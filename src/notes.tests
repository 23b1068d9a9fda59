// The notes on likely slips: each kind in the order that they're printed, and then all together.
import file_details
import time { Date }
import server/scenarios { CommandResult, run_command, write_file }
import ./input { Sheets }
import ./main { every_command, run_on, with_yard }
import ./samples { blended_yard, example_yard, june, june_yard, small_yard }
import ./units { Load }

// A species that no delivery has

test "a misspelled species is noted once, and the report is as it was" with scenarios {
  sheets = Sheets {
    ..june_yard("North,bottom,2400,", [0, 100], "N-1,2027-05-01,aspen,North,1000,50"),
    decay: "species,temp_c,loss_percent\naspen,60,0.04\napsen,40,0.08\nApsen,75,0.1\n",
  }

  expected = """
    Piles after the digging on 2027-06-02, under the oldest policy, with a warning over 55.0 °C

    North, dug from the bottom: 899.600 t, at up to 49.6 °C
      N-1  of 2027-05-01  aspen  899.600 t  49.6 °C

    So far: 1,000.000 t delivered = 899.600 stored + 100.000 used + 0.400 decayed

    """

  expect run_on(sheets, "piles yard --policy oldest") == CommandResult {
    stdout: expected,
    stderr: "chippile: decay.csv: line 3: note: no delivery is of the species apsen\n",
  }
}

// Each is a species, spelled in two ways that match.
table SpeciesName | usual: Str | other: Str {
  aspen           | "aspen"    | "ASPEN"
  misspelled      | "apsen"    | "Apsen"
  birch           | "björk"    | "bjo\u{308}rk"
  red_pine        | "red pine" | "Red Pine"
}

table Use       | cells: Str {
  opening_stock | "2027-05-01,5"
  empty_truck   | "2027-06-01,0"
  after_date    | "2027-06-02,5"
}

data RateRow { species: SpeciesName, is_spelled_otherwise: Bool, follows_blank_line: Bool }

test "every row of decay.csv is either used by a delivery or has its species noted" (
  rates: [RateRow; 5],
  uses: [Use?; 4],
) with scenarios {
  var decay = "species,temp_c,loss_percent\n"
  var deliveries = "delivery,species,date,dry_t,pile,temp_c\n"
  var notes = "", seen = Set<SpeciesName>()
  for degrees, row in rates {
    name = if row.is_spelled_otherwise { row.species.other } else { row.species.usual }
    if row.follows_blank_line { decay.add("\n") }
    decay.add(" {name} ,{60 + degrees},0.1\n")
    if not seen.add(row.species) { continue }
    if uses[Int(row.species)] is some(use) {
      deliveries.add("D-{degrees},{row.species.other},{use.cells},North,20\n")
    } else {
      line = decay.lines().size
      notes.add("chippile: decay.csv: line {line}: note: no delivery is of the species {name}\n")
    }
  }

  sheets = Sheets { ..june_yard("North,top,100,", [1, 1], ""), decay, deliveries }
  command = each("compare yard", "orders yard --date 2027-06-01", "piles yard --date 2027-06-01")
  outcome = run_on(sheets, command)
  expect (outcome.exit_code, outcome.stderr) == (0, notes)
}

// Rates that stop below the warning

// 6,000 t of pine that's left alone for 120 days.
fn idle_yard() -> Sheets {
  june_yard("A,top,2000,", List.filled(120, Load(0)), "D0,2027-06-01,pine,A,6000,")
}

test "rates that stop below the warning are noted, and the report is as it was" with scenarios {
  decay = "species,temp_c,loss_percent\npine,0,0.005\npine,20,0.025\n"
  expected = """
    Reclaim policies from 2027-06-01 to 2027-09-28, with a warning over 55.0 °C

    policy   fiber lost, t  of delivered     peak  hot pile-days  degree-days  mill short, t
    oldest         175.893         2.93%  46.0 °C              0          0.0          0.000
    newest         175.893         2.93%  46.0 °C              0          0.0          0.000
    hottest        175.893         2.93%  46.0 °C              0          0.0          0.000
    fastest        175.893         2.93%  46.0 °C              0          0.0          0.000

    policy   delivered, t   = stored  + used  + decayed
    oldest      6,000.000  5,824.107   0.000    175.893
    newest      6,000.000  5,824.107   0.000    175.893
    hottest     6,000.000  5,824.107   0.000    175.893
    fastest     6,000.000  5,824.107   0.000    175.893

    Recommended: oldest (fewest degree-days over the warning, then least fiber lost)

    """

  expect run_on(Sheets { ..idle_yard(), decay }, "compare yard") == CommandResult {
    stdout: expected,
    stderr: "chippile: decay.csv: line 3: note: the rates for pine stop below the warning\n",
  }
}

test "rates are noted by their warmest row, and reach a warning that they equal" with scenarios {
  sheets = Sheets {
    ..june_yard("A,top,2000,", [0], "D0,2027-05-20,pine,A,300,30\nD1,2027-06-01,aspen,A,100,"),
    decay: "species,temp_c,loss_percent\naspen,60,0.08\npine,55,0.045\npine,20,0.025\naspen,20,0.04\n",
  }

  expected = """
    Piles after the digging on 2027-06-01, under the oldest policy, with a warning over 60.0 °C

    A, dug from the top: 400.000 t, at up to 30.0 °C
      D1  of 2027-06-01  aspen  100.000 t  20.0 °C
      D0  of 2027-05-20  pine   300.000 t  30.0 °C

    So far: 400.000 t delivered = 400.000 stored + 0.000 used + 0.000 decayed

    """

  expect run_on(sheets, "piles yard --warning 60") == CommandResult {
    stdout: expected,
    stderr: "chippile: decay.csv: line 3: note: the rates for pine stop below the warning\n",
  }
}

// Returns the first day on which the orders call a pile hot.
fn first_hot_day(orders: Str) -> Text? {
  (before, some(_)) = orders.cut_text("HOT:") else return none
  before.lines().last_where(line => line.contains("the mill needs")).map(line => copy line)
}

type Degrees = Int where 25 <= it <= 70

test "rates that are cut off are noted, or else the pile is hot as soon as with all of them" (
  last_row: Degrees,
  warning: Degrees,
  is_descending: Bool,
) with scenarios {
  var rows = [20, 25, 40, 55, 70].map(degrees => (degrees, "pine,{degrees},0.{degrees}\n"))
  if is_descending { rows.reverse() }
  var whole = june_yard("A,top,200,", List.filled(12, Load(0)), "D0,2027-06-01,pine,A,600,")
  whole.decay = "species,temp_c,loss_percent\n"
  var cut_off = copy whole
  for (degrees, row) in rows {
    whole.decay.add(row)
    if degrees <= last_row { cut_off.decay.add(row) }
  }

  command = "orders yard --warning {warning}"
  known = run_on(whole, command)
  expect known.stderr == "" and first_hot_day(known.stdout) is not none

  outcome = run_on(cut_off, command)
  expect outcome.stderr.contains("the rates for pine stop below the warning")
    or first_hot_day(outcome.stdout) == first_hot_day(known.stdout)
}

// Days that were deleted from demand.csv

fn without_first_days(sheets: Sheets, count: Size) -> Sheets {
  lines = sheets.demand.lines()
  Sheets { ..sheets, demand: "{lines[0]}\n{lines[1 + count..].join("\n")}\n" }
}

fn deleted_days_note(line: Int, delivery: Str) -> Text {
  "chippile: deliveries.csv: line {line}: note: {delivery} is opening stock, "
    + "but weather.csv has its day: were days deleted from demand.csv?\n"
}

test "deleting the example's first six days is noted" with scenarios {
  var sheets = without_first_days(example_yard(), 6)
  sheets.deliveries = sheets.deliveries.replace(",\n", ",20\n")
  outcome = run_on(sheets, "orders yard --policy oldest --date 2027-06-07")
  expect (outcome.exit_code, outcome.stderr) == (0, deleted_days_note(8, "D-107"))
}

test "only the first row of opening stock that has weather is noted" with scenarios {
  sheets = june_yard(piles: "A,top,2000,", demands: [0, 0, 100], deliveries: """
    D0,2027-05-20,pine,A,300,30
    D1,2027-06-02,pine,A,100,20
    D2,2027-06-01,pine,A,100,20
    """)

  expected = """
    Digging orders under the oldest policy, with a warning over 55.0 °C

    2027-06-03: the mill needs 100.000 t
      1. Dig 100.000 t from the top of A
         D1  of 2027-06-02  pine  100.000 t  20.0 °C

    So far: 500.000 t delivered = 400.000 stored + 100.000 used + 0.000 decayed

    """

  expect run_on(without_first_days(sheets, 2), "orders yard --policy oldest")
    == CommandResult { stdout: expected, stderr: deleted_days_note(3, "D1") }
}

type DayOfWeek = Int where 0 <= it <= 6

// Opening stock that was dug on a deleted day comes back with no note, as README.md says. So this
// yard starts empty.
test "deleting past days is noted, or else changes no later order" (
  arrivals: [DayOfWeek; 3],
  deleted: DayOfWeek,
) with scenarios {
  var deliveries = ""
  for at, day in arrivals { deliveries.add("D{at},{june(1 + day)},pine,A,150,30\n") }

  whole = june_yard("A,both,200,", List.filled(7, Load(40)), deliveries)

  command = "orders yard --policy oldest --date 2027-06-07"
  known = run_on(whole, command)
  expect (known.exit_code, known.stderr) == (0, "")

  outcome = run_on(without_first_days(whole, deleted), command)
  expect outcome.stderr.contains("were days deleted from demand.csv?") or outcome == known
}

// A mistyped year

fn old_stock_note(line: Int, delivery: Str) -> Text {
  "chippile: deliveries.csv: line {line}: note: {delivery} is opening stock "
    + "from over 180 days before the plan: is its year right?\n"
}

test "a mistyped year in the example is noted" with scenarios {
  var sheets = example_yard()
  sheets.deliveries =
    sheets.deliveries.replace("2027-06-17,pine,North,770,", "2026-06-17,pine,North,770,21")
  outcome = run_on(sheets, "orders yard --policy oldest --date 2027-06-01")
  expect (outcome.exit_code, outcome.stderr) == (0, old_stock_note(20, "D-119"))
}

test "stock from 181 days before the plan is noted, and from 180 isn't" with scenarios {
  sheets = june_yard(piles: "A,bottom,2000,", demands: [100], deliveries: """
    D0,2026-12-03,pine,A,200,25
    D1,2026-12-02,pine,A,50,21
    """)

  expected = """
    Digging orders under the oldest policy, with a warning over 55.0 °C

    2027-06-01: the mill needs 100.000 t
      1. Dig 100.000 t from the bottom of A
         D1  of 2026-12-02  pine  50.000 t  21.0 °C
         D0  of 2026-12-03  pine  50.000 t  25.0 °C

    So far: 250.000 t delivered = 150.000 stored + 100.000 used + 0.000 decayed

    """

  expect run_on(sheets, "orders yard --policy oldest")
    == CommandResult { stdout: expected, stderr: old_stock_note(3, "D1") }
}

// A year before any later day is within 180 days of the plan, and gets no note, as README.md says.
type EarlyDay = Int where 0 <= it <= 184

test "a delivery in the plan's first half year is noted just when its year is wrong" (
  loads: [(EarlyDay, u8?); 3],
) with scenarios {
  var deliveries = "", wanted = ""
  for at, (day, years_early) in loads {
    real = june(1 + day)
    year = real.year - Int(years_early else 0)
    typed = Date.of(year, real.month, real.day) else panic("June to December has no leap day")
    deliveries.add("D{at},{typed},pine,A,100,21\n")
    if typed != real { wanted.add(old_stock_note(at + 2, "D{at}")) }
  }

  sheets = june_yard("A,both,2000,", List.filled(185, Load(100)), deliveries)
  outcome = run_on(sheets, "orders yard --policy oldest --date 2027-06-01")
  expect (outcome.exit_code, outcome.stderr) == (0, wanted)
}

// A recipe under another name

fn misnamed_recipe_note(name: Str) -> Text {
  "chippile: {name}: note: this isn't read, since a recipe must be named recipe.csv\n"
}

test "a Recipe.csv is noted, and the report is as it was" with scenarios {
  expected = """
    Digging orders under the oldest policy, with a warning over 55.0 °C

    2027-06-01: the mill needs 100.000 t
      1. Dig 100.000 t from the top of A
         D0  of 2027-06-01  pine  100.000 t  20.0 °C

    So far: 300.000 t delivered = 200.000 stored + 100.000 used + 0.000 decayed

    """

  with_yard(june_yard("A,top,2000,", [100], "D0,2027-06-01,pine,A,300,"), () => {
    write_file("yard/Recipe.csv", "from,species,percent\n2027-06-01,pine,50\n")
    expect run_command("orders yard")
      == CommandResult { stdout: expected, stderr: misnamed_recipe_note("Recipe.csv") }
  })
}

// They're in byte order.
table FileName | path: Str          | noted_as: Str? {
  indented     | " recipe.csv"      | none
  capitals     | "RECIPE.CSV"       | "RECIPE.CSV"
  folder       | "Recipes/june.csv" | "Recipes"
  prefixed     | "old recipe.csv"   | none
  mixed        | "reCiPe.xlsx"      | "reCiPe.xlsx"
  cut_short    | "recip.csv"        | none
  bare         | "recipe"           | "recipe"
  two_lines    | "recipe\n2.csv"    | `recipe\x0a2.csv`
  doubled      | "recipe.csv.csv"   | "recipe.csv.csv"
  accented     | "recipeå.csv"      | "recipeå.csv"
}

test "with no recipe.csv, each name that begins like it is noted, and nothing else changes" (
  names: List<FileName>,
  has_recipe: Bool,
) with scenarios {
  command = each(every_command)
  with_yard(if has_recipe { blended_yard() } else { small_yard() }, () => {
    usual = run_command(command)
    expect (usual.exit_code, usual.stderr) == (0, "")

    // A file that was read would be refused, since it isn't UTF-8.
    for name in names { write_file("yard/{name.path}", [0xf6]) }
    noted = FileName.all.filter(name => names.has(name) and not has_recipe)
    stderr = noted.filter_map(name => name.noted_as.map(shown => misnamed_recipe_note(shown)))
    expect run_command(command) == CommandResult { ..usual, stderr: stderr.join("") }
  })
}

test "names are in byte order, even if they aren't UTF-8" {
  raw = system.decode_file_name(concat(["recipe", [0xa0]]))
  noted = misnamed_recipes(["recipeå", raw, "recipez"]).map(note => copy note.cut(':').0)
  expect noted == ["recipez", raw, "recipeå"]
}

test "a folder that can't be listed gets no note, and works as before" with scenarios {
  with_yard(small_yard(), () => {
    usual = run_command("orders yard")
    write_file("yard/Recipe.csv", "")
    scenarios.main_host().edit_disk(disk => {
      with Fs, Disk, FileInfo, FileControl = edit disk {
        file_details.chmod("yard", 0o111) catch e { panic("{e}") }
      }
    })

    expect run_command("orders yard") == CommandResult { stdout: usual.stdout }
  })
}

// When the notes are given, and in what order

test "the example as it stands gets no note" with scenarios {
  outcome = run_on(example_yard(), each(every_command))
  expect (outcome.exit_code, outcome.stderr) == (0, "")
}

test "species are noted once the sheets are accepted, and not before" with scenarios {
  sheets = june_yard("North,top,100,", [1], "")
  expect run_on(sheets, "orders yard --date 2027-06-02") == CommandResult {
    exit_code: 2,
    stderr: "chippile: decay.csv: line 2: note: no delivery is of the species pine\n"
      + "chippile: --date must be from 2027-06-01 to 2027-06-01 (see --help)\n",
  }

  expect run_on(june_yard("North,top,100,", [1], "D-1,2027-06-01,oak,North,5,"), "orders yard")
    == CommandResult {
      exit_code: 1,
      stderr: "chippile: deliveries.csv: line 2: the species oak isn't in decay.csv\n",
    }
}

// The last row is of 0 t, and gets two notes.
fn yard_of_slips() -> Sheets {
  var sheets = june_yard("A,top,100,", [1], "D1,2026-05-01,ash,A,5,20\nD2,2026-06-01,elm,A,0,20")
  sheets.decay = "species,temp_c,loss_percent\nash,0,0\nelm,20,0\nash,20,0\noak,20,0\n"
  sheets.weather.add("2026-06-01,20\n")
  sheets
}

test "notes come in order, even if --date is refused, but not if a sheet is" with scenarios {
  noted = "chippile: decay.csv: line 5: note: no delivery is of the species oak\n"
    + "chippile: decay.csv: line 3: note: the rates for elm stop below the warning\n"
    + "chippile: decay.csv: line 4: note: the rates for ash stop below the warning\n"
    + deleted_days_note(3, "D2")
    + old_stock_note(2, "D1")
    + old_stock_note(3, "D2")
    + misnamed_recipe_note("Recipe.csv")

  with_yard(yard_of_slips(), () => {
    write_file("yard/Recipe.csv", "")
    outcome = run_command(each(every_command))
    expect (outcome.exit_code, outcome.stderr) == (0, noted)
    expect run_command("piles yard --date 2027-06-02") == CommandResult {
      exit_code: 2,
      stderr: noted + "chippile: --date must be from 2027-06-01 to 2027-06-01 (see --help)\n",
    }

    write_file("yard/deliveries.csv", yard_of_slips().deliveries + "D3,2027-06-01,ash,B,5,\n")
    expect run_command("orders yard") == CommandResult {
      exit_code: 1,
      stderr: "chippile: deliveries.csv: line 4: the pile B isn't in piles.csv\n",
    }
  })
}

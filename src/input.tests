import unicode
import server/scenarios { CommandResult }
import ./main { run_on }
import ./samples { blended_yard, june_yard, small_yard }
import ./sheet { Invalid }

pub fn text_of(sheets: Sheets, sheet: Sheet) -> edit Text {
  match sheet {
    :piles => sheets.piles
    :decay => sheets.decay
    :weather => sheets.weather
    :demand => sheets.demand
    :deliveries => sheets.deliveries
    :recipe => sheets.recipe else panic("the yard has a recipe")
  }
}

// Returns the message that the blended yard gets once some of a sheet's text is replaced.
pub fn refusal(sheet: Sheet, from: Str, to: Str) -> Text {
  var sheets = blended_yard()
  edit text = text_of(edit sheets, sheet)
  text = text.replace(from, to)
  verdict(sheets)
}

// Returns the message that these sheets are refused with, or "accepted".
pub fn verdict(sheets: Sheets) -> Text {
  _ = parse(sheets) catch e { return e.message }
  "accepted"
}

test "rows may be in any order, and a day's deliveries keep theirs" {
  plan = parse(small_yard()).plan
  expect plan.sites == [
    Site { name: "North", equipment: :both, area: 100, venting: 3 },
    Site { name: "South", equipment: :top, area: 50.5, venting: 2 },
  ]

  expect plan.species.map(each => each.name) == ["pine", "aspen"]
  expect plan.species[0].curve.rate_at(25) == 0.05
  expect plan.days.map(day => "{day.date} {day.air} {day.demand}")
    == ["2027-06-01 15.000 150.000", "2027-06-02 -2.500 0.000", "2027-06-03 18.000 250.000"]
  expect plan.deliveries.map(each => "{each.name} {each.species} {each.pile} {each.mass}")
    == ["D-1 0 0 200.000", "D-3 1 1 60.000", "D-2 0 1 40.000", "D-4 0 0 80.250"]
  expect plan.deliveries.map(each => each.temperature) == [some(40), some(58), some(30), none]
}

test "a cell that's wrong is refused with its place" {
  expect refusal(:piles, "both", "side")
    == "piles.csv: line 2: dig_from: must be one of the allowed values (top, bottom, both)"
  expect refusal(:piles, "100", "0") == "piles.csv: line 2: area_m2: must be above 0"
  expect refusal(:piles, "North", " ") == "piles.csv: line 2: pile: can't be blank"
  expect refusal(:piles, "North", "\"No\nrth\"")
    == "piles.csv: line 2: pile: can't have control characters"
  expect refusal(:piles, ",2\n", "\n")
    == "piles.csv: line 3: a row has a different number of cells than the header"
  expect refusal(:decay, "0.2", "101") == "decay.csv: line 3: loss_percent: must be from 0 to 100"
  expect refusal(:weather, "18", "1800") == "weather.csv: line 5: air_c: must be from -100 to 300"
  expect refusal(:demand, "150", "-1") == "demand.csv: line 3: dry_t: must be from 0 to 1,000,000"
  expect refusal(:demand, "06-03", "06-31")
    == "demand.csv: line 4: date: must be a date, such as 2026-01-02"
  expect refusal(:deliveries, "80.25", "80.2501")
    == "deliveries.csv: line 2: dry_t: must be a number with at most 3 decimal places"
}

test "a number at its limit is accepted, and the next one is refused" {
  (sheet, from, limit, beyond, reason) = each(
    (Sheet.demand, "150", "1000000", "1000000.001", "dry_t: must be from 0 to 1,000,000"),
    (:deliveries, "80.25", "1000000", "1000000.001", "dry_t: must be from 0 to 1,000,000"),
    (:deliveries, "80.25", "0", "-0.001", "dry_t: must be from 0 to 1,000,000"),
    (:deliveries, "58", "300", "300.001", "temp_c: must be from -100 to 300"),
    (:weather, "18", "-100", "-100.001", "air_c: must be from -100 to 300"),
    (:decay, "0.2", "100", "100.0000001", "loss_percent: must be from 0 to 100"),
    (:decay, "0.2", "0", "-0.0000001", "loss_percent: must be from 0 to 100"),
    (:piles, "100", "0.01", "0", "area_m2: must be above 0"),
    (:recipe, "90", "100", "100.0000001", "percent: must be from 0 to 100"),
    (:recipe, "90", "0", "-0.0000001", "percent: must be from 0 to 100"),
    (:recipe, "70.5", "75", "75.0000001", "over 100 percent"),
  )

  expect refusal(sheet, from, limit) == "accepted"
  expect refusal(sheet, from, beyond).ends_with(reason)
}

test "every mass that's entered reaches the plan, to the kilogram" (masses: [Load; 3]) {
  var sheets = Sheets {
    ..small_yard(),
    demand: "date,dry_t\n",
    deliveries: "delivery,date,species,pile,dry_t,temp_c\n",
  }

  for at, mass in masses {
    sheets.demand.add("2027-06-0{at + 1},{mass}\n")
    sheets.deliveries.add("D-{at},2027-06-0{at + 1},pine,North,{mass},\n")
  }

  plan = parse(sheets).plan
  expect plan.days.map(day => day.demand) == masses
  expect plan.deliveries.map(delivery => delivery.mass) == masses
}

test "nothing may be listed twice" {
  expect refusal(:piles, "South", "North") == "piles.csv: line 3: the pile North is listed twice"
  expect refusal(:decay, "pine,0", "pine,50.0")
    == "decay.csv: line 4: pine already has a rate for this temperature"
  expect refusal(:weather, "05-31", "06-01") == "weather.csv: line 3: 2027-06-01 is listed twice"
  expect refusal(:demand, "06-03", "06-02") == "demand.csv: line 4: 2027-06-02 is listed twice"
  expect refusal(:deliveries, "D-2", "D-1")
    == "deliveries.csv: line 5: the delivery D-1 is listed twice"
}

test "a rate isn't lost to a capital or a no-break space in its species' name" {
  var sheets = small_yard()
  sheets.decay = sheets.decay.replace("pine,0", "{each("Pine", "pine\u{a0}")},0")
  plan = parse(sheets).plan
  expect plan.species.map(each => each.name) == ["pine", "aspen"]
  expect plan.species[0].curve.rate_at(25) == 0.05
}

test "a no-break space doesn't pass for a name, or for another name" {
  expect refusal(:deliveries, "D-2", "\u{a0}") == "deliveries.csv: line 5: delivery: can't be blank"
  expect refusal(:deliveries, "D-2", "D-1\u{a0}")
    == "deliveries.csv: line 5: the delivery D-1 is listed twice"
}

type Spelling = usual | capitals | padded | no_break_space | wide_space | loose_accent

fn Spelling.of(self, name: Str) -> Text {
  match self {
    :usual => name
    :capitals => unicode.upper(name)
    :padded => " {name}\t"
    :no_break_space => "{name}\u{a0}"
    :wide_space => "\u{3000}{name}"
    :loose_accent => name.replace("ö", "o\u{308}")
  }
}

test "a name means the same pile, species or delivery however it's typed" (ways: [Spelling; 7]) {
  piles = "pile,dig_from,area_m2,venting_percent\nNord,top,1,\n{ways[0].of("Höjd")},top,1,\n"
  decay = "species,temp_c,loss_percent\nek,0,9\n"
    + "{ways[1].of("björk")},0,1\n{ways[2].of("björk")},10,2\n"
  deliveries = "delivery,date,species,pile,dry_t,temp_c\n"
    + "{ways[3].of("Sjö-1")},2027-06-01,{ways[4].of("björk")},{ways[5].of("Höjd")},5,\n"

  sheets = Sheets { ..small_yard(), piles, decay, deliveries }
  plan = parse(sheets).plan
  expect plan.deliveries.map(each => (each.species, each.pile)) == [(1, 1)]
  expect plan.species.map(each => each.curve.points.map(point => point.rate)) == [[9], [1, 2]]

  // Typing it another way doesn't let it be listed twice.
  again = ways[6]
  (repeated, place) = each(
    (Sheets { ..sheets, piles: "{piles}{again.of("Höjd")},top,1," }, "piles.csv: line 4"),
    (Sheets { ..sheets, decay: "{decay}{again.of("björk")},10,3" }, "decay.csv: line 5"),
    (
      Sheets { ..sheets, deliveries: "{deliveries}{again.of("Sjö-1")},2027-06-01,ek,Nord,5," },
      "deliveries.csv: line 3",
    ),
  )

  expect verdict(repeated).starts_with(place)
}

test "sheets that are untidy in several ways give orders in the first spellings" with scenarios {
  sheets = Sheets {
    ..june_yard("North,bottom,500,", [80, 40], ""),
    demand: "\u{feff}Note, Dry_T ,Date\r\n\"wet, slow\", 40 ,2027-06-02\r\n,,\r\n,80,2027-06-01\r\n",
    deliveries: "\ndelivery,date,species,pile,dry_t,temp_c\n"
      + "D2,2027-06-01,PINE, north ,50,\nD1,2027-05-01,Pine,NORTH,100,30\n",
  }

  expected = """
    Digging orders under the oldest policy, with a warning over 55.0 °C

    2027-06-01: the mill needs 80.000 t
      1. Dig 80.000 t from the bottom of North
         D1  of 2027-05-01  pine  80.000 t  30.0 °C

    2027-06-02: the mill needs 40.000 t
      1. Dig 40.000 t from the bottom of North
         D1  of 2027-05-01  pine  19.992 t  26.6 °C
         D2  of 2027-06-01  pine  20.008 t  21.7 °C

    So far: 150.000 t delivered = 29.979 stored + 120.000 used + 0.021 decayed

    """

  expect run_on(sheets, "orders yard --policy oldest") == CommandResult { stdout: expected }
}

test "every day needs its demand and its weather" {
  expect refusal(:demand, "2027-06-02,0\n", "")
    == "demand.csv: line 3: days are missing between 2027-06-01 and 2027-06-03 (write 0 for a day off)"
  expect refusal(:weather, "06-02", "07-02")
    == "demand.csv: line 2: 2027-06-02 isn't in weather.csv"
  expect parse(Sheets { ..small_yard(), demand: "date,dry_t\n" }) fails Invalid {
    message: "demand.csv: line 1: there are no days to plan",
  }
}

test "a gap in the days stops the command" with scenarios {
  var sheets = june_yard("A,top,500,", [10, 10, 10], "D1,2027-06-01,pine,A,60,")
  sheets.demand = "date,dry_t\n2027-06-01,10\n2027-06-03,10\n"
  expect run_on(sheets, "compare yard") == CommandResult {
    exit_code: 1,
    stderr: "chippile: demand.csv: line 3: days are missing between 2027-06-01 and 2027-06-03 "
      + "(write 0 for a day off)\n",
  }
}

test "a delivery has to fit the other sheets" {
  expect refusal(:deliveries, "aspen", "oak")
    == "deliveries.csv: line 4: the species oak isn't in decay.csv"
  expect refusal(:deliveries, "South", "East")
    == "deliveries.csv: line 4: the pile East isn't in piles.csv"
  expect refusal(:deliveries, "2027-06-02", "2027-06-04")
    == "deliveries.csv: line 2: 2027-06-04 is after the last day in demand.csv"
  expect refusal(:deliveries, "2027-06-02", "2027-05-31")
    == "deliveries.csv: line 2: stock from before 2027-06-01 needs a temp_c"
  expect refusal(:deliveries, "2027-06-02", each("2027-06-01", "2027-06-03")) == "accepted"
}

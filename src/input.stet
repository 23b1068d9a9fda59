// Reads the yard manager's CSV sheets, and checks them against each other.
import csv
import time { Date }
import unicode
import ./decay
import ./pile { Equipment, Site }
import ./plan { Day, Delivery, Plan }
import ./recipe { Part, Recipe }
import ./units { Area, Load, Percent, Reading }

pub type Sheet = piles | decay | weather | demand | deliveries | recipe

pub fn Sheet.file_name(self) -> Text { "{@name}.csv" }

// The text of each sheet. A yard needn't have a recipe.
pub data Sheets {
  piles: Text,
  decay: Text,
  weather: Text,
  demand: Text,
  deliveries: Text,
  recipe: Text? = none,
}

pub data Invalid { message: Text }

// The plan, and what the notes need to know of the rows that it came from.
pub data Accepted {
  plan: Plan,
  species: List<Species>,      // in the order of `plan.species`
  opening_stock: List<Stock>,  // in the order of its rows
  weather: Map<Date, Reading>,
}

// A row of deliveries.csv from before the first day.
pub data Stock { name: Text, date: Date, line: Int }

pub data Species {
  name: Text,  // as its first row in decay.csv spells it
  first_line: Int,
  warmest: Reading,  // its highest temp_c
  warmest_line: Int,
}

pub fn about_line(sheet: Sheet, line: Int, remark: Str) -> Text {
  "{sheet.file_name()}: line {line}: {remark}"
}

fn invalid(sheet: Sheet, line: Int, reason: Str) -> Invalid {
  Invalid { message: about_line(sheet, line, reason) }
}

// Names are printed in the orders, where a line break or an escape could pass for another order.
type Name = Text
  where not it.is_empty(), "can't be blank",
    not it.chars.any(c => c.is_unsafe_to_print()), "can't have control characters"

// Names are only ever matched by this, which ignores capitals and how an accent was typed.
type NameKey = distinct Text

fn key(name: Str) -> NameKey { NameKey(unicode.name_key(name)) }

data PileRow { pile: Name, dig_from: Equipment, area_m2: Area, venting_percent: Percent? }
data DecayRow { species: Name, temp_c: Reading, loss_percent: Percent }
data WeatherRow { date: Date, air_c: Reading }
data DemandRow { date: Date, dry_t: Load }
data RecipeRow { from: Date, species: Name, percent: Percent }

data DeliveryRow {
  delivery: Name,
  date: Date,
  species: Name,
  pile: Name,
  dry_t: Load,
  temp_c: Reading?,
}

PileRow is csv.Csv
DecayRow is csv.Csv
WeatherRow is csv.Csv
DemandRow is csv.Csv
DeliveryRow is csv.Csv
RecipeRow is csv.Csv

const default_venting: Percent = 3

pub fn parse(sheets: Sheets) -> Accepted {
  sites = parse_sites(sheets.piles)
  (species, curves) = parse_curves(sheets.decay)
  weather = parse_weather(sheets.weather)
  days = parse_days(sheets.demand, weather)
  var plan = Plan { sites, species: species.map(each => each.name), curves, deliveries: [], days }
  (deliveries, opening_stock) = parse_deliveries(sheets.deliveries, plan)
  plan.deliveries = deliveries
  plan.recipes = sheets.recipe.map(text => parse_recipes(text, plan.species))
  Accepted { plan, species, opening_stock, weather }
}

// Returns each row with its line number.
fn rows<T: csv.Csv + Owned>(sheet: Sheet, text: Str) -> List<(Int, T)> {
  var reader = csv.reader(text, ','), found = List<(Int, T)>()
  {
    headings = next_cells(sheet, edit reader) else []
    columns = csv.column_names<T>().map(name => find_column(sheet, reader.line, headings, name))
    while next_cells(sheet, edit reader) is some(cells) {
      if cells.size != headings.size {
        fail csv.ParseError { line: reader.line, kind: :wrong_cell_count }
      }

      found.push((reader.line, decode<T>(sheet, reader.line, columns.map(at => cells[at]))))
    }
  } catch csv.ParseError(error) {
    refuse_lone_quote_before(sheet, text, error.line)
    fail invalid(sheet, error.line, error.kind.message().text())
  }

  found
}

// Reads up to the next row that isn't blank, and returns its cells without the spaces around them.
fn next_cells(sheet: Sheet, edit reader: csv.Reader) -> List<Text>? {
  while reader.next() {
    if reader.row.any(cell => opens_with_lone_quote(cell)) {
      fail invalid(sheet, reader.line, "a lone quote joins this line to the next")
    }

    cells = reader.row.map(cell => copy unicode.trim(cell))
    if cells.any(cell => not cell.is_empty()) { return cells }
  }

  none
}

const line_ends = ascii_set("\r\n")
const cell_ends = ascii_set(",\r\n")

// To csv, a ditto mark opens a quoted cell, which takes in all the rows up to the next one. Only a
// quoted cell can span lines, and `cell` is what follows its opening quote.
fn opens_with_lone_quote(cell: Str) -> Bool {
  cell.bytes.find_in(line_ends) is not none and unicode.trim(cell.cut_in(cell_ends).0).is_empty()
}

// If even a space follows the second ditto mark, csv blames that line and gives no cells. So this
// closes any cell that's still open where the line begins, to see whether the slip was further up.
fn refuse_lone_quote_before(sheet: Sheet, text: Str, line: Size) {
  var reader = csv.reader("{text.lines().first_items(line - 1).join("\n")}\n\"", ',')
  {
    while next_cells(sheet, edit reader) is not none {}
  } catch csv.ParseError(_) {}
}

// An optional cell may be blank, but its column has to be there, or a misspelled heading would
// quietly drop what's under it.
fn find_column(sheet: Sheet, line: Int, headings: [Text], name: Str) -> Size {
  keys = headings.map(heading => key(heading))
  if keys.count(each => each == key(name)) > 1 {
    fail invalid(sheet, line, "two columns have the same name")
  }

  keys.find(key(name)) else fail invalid(sheet, line, "there's no column {name}")
}

// `cells` has one for each of T's columns, in their order. csv only decodes text, so they're
// written out as a sheet of one row.
fn decode<T: csv.Csv + Owned>(sheet: Sheet, line: Int, cells: [Text]) -> T {
  var text = ""
  csv.add_exact_row(edit text, csv.column_names<T>(), ',')
  csv.add_exact_row(edit text, cells, ',')
  var reader = csv.named_reader(text, ',')
  _ = reader.next()
  reader.decode<T>() catch error {
    hint = if error.hint.is_empty() { "" } else { " ({error.hint})" }
    fail invalid(sheet, line, "{error.column}: {error.message}{hint}")
  }
}

fn parse_sites(text: Str) -> List<Site> {
  var sites = Map<NameKey, Site>()
  for (line, row) in rows<PileRow>(:piles, text) {
    if sites.has(key(row.pile)) {
      fail invalid(:piles, line, "the pile {row.pile} is listed twice")
    }

    sites[key(row.pile)] = Site {
      name: row.pile,
      equipment: row.dig_from,
      area: row.area_m2,
      venting: row.venting_percent else default_venting,
    }
  }

  sites.values()
}

// Returns the species in the order of their first rows, and their curves.
fn parse_curves(text: Str) -> (List<Species>, List<decay.Curve>) {
  var species = Map<NameKey, Species>(), points = Map<NameKey, List<decay.Point>>()
  var seen = Set<(NameKey, Reading)>()
  for (line, row) in rows<DecayRow>(:decay, text) {
    name = key(row.species)
    if not seen.add((name, row.temp_c)) {
      fail invalid(:decay, line, "{row.species} already has a rate for this temperature")
    }

    edit known = species.get_or_insert(name, Species {
      name: row.species,
      first_line: line,
      warmest: row.temp_c,
      warmest_line: line,
    })

    if row.temp_c > known.warmest {
      known.warmest = row.temp_c
      known.warmest_line = line
    }

    point = decay.Point { temperature: row.temp_c, rate: row.loss_percent }
    points.get_or_insert(name, []).push(point)
  }

  curves = points.values()
    .map(unsorted => decay.Curve { points: unsorted.sorted_by(point => point.temperature) })

  (species.values(), curves)
}

fn parse_weather(text: Str) -> Map<Date, Reading> {
  var weather = Map<Date, Reading>()
  for (line, row) in rows<WeatherRow>(:weather, text) {
    if weather.has(row.date) { fail invalid(:weather, line, "{row.date} is listed twice") }
    weather[row.date] = row.air_c
  }

  weather
}

fn parse_days(text: Str, weather: Map<Date, Reading>) -> List<Day> {
  var days = List<Day>()
  for (line, row) in rows<DemandRow>(:demand, text).sorted_by(((_, each)) => each.date) {
    if days.last() is some(before) {
      if before.date == row.date { fail invalid(:demand, line, "{row.date} is listed twice") }
      if time.days_between(before.date, row.date) > 1 {
        reason = "days are missing between {before.date} and {row.date} (write 0 for a day off)"
        fail invalid(:demand, line, reason)
      }
    }

    air = weather.get(row.date) else fail invalid(:demand, line, "{row.date} isn't in weather.csv")
    days.push(Day { date: row.date, air, demand: row.dry_t })
  }

  if days.is_empty() { fail invalid(:demand, 1, "there are no days to plan") }
  days
}

fn positions(names: [Text]) -> Map<NameKey, Size> {
  var found = Map<NameKey, Size>()
  for at, name in names { found[key(name)] = at }
  found
}

// `plan` has everything but its deliveries. Returns them all, and then the rows of opening stock.
fn parse_deliveries(text: Str, plan: Plan) -> (List<Delivery>, List<Stock>) {
  piles = positions(plan.sites.map(site => site.name))
  species = positions(plan.species)
  var deliveries = List<Delivery>(), opening_stock = List<Stock>(), seen = Set<NameKey>()
  for (line, row) in rows<DeliveryRow>(:deliveries, text) {
    if not seen.add(key(row.delivery)) {
      fail invalid(:deliveries, line, "the delivery {row.delivery} is listed twice")
    }

    if row.date > plan.last_date() {
      fail invalid(:deliveries, line, "{row.date} is after the last day in demand.csv")
    }

    if row.date < plan.first_date() {
      // Taking old chips to be as cool as the air would hide a pile that's already hot.
      if row.temp_c is none {
        fail invalid(:deliveries, line, "stock from before {plan.first_date()} needs a temp_c")
      }

      opening_stock.push(Stock { name: row.delivery, date: row.date, line })
    }

    deliveries.push(Delivery {
      name: row.delivery,
      date: row.date,
      species: species.get(key(row.species))
        else fail invalid(:deliveries, line, "the species {row.species} isn't in decay.csv"),
      pile: piles.get(key(row.pile))
        else fail invalid(:deliveries, line, "the pile {row.pile} isn't in piles.csv"),
      mass: row.dry_t,
      temperature: row.temp_c,
    })
  }

  deliveries.sort_by(delivery => delivery.date)
  (deliveries, opening_stock)
}

fn parse_recipes(text: Str, species_names: [Text]) -> List<Recipe> {
  known = positions(species_names)
  var by_date = Map<Date, List<Part>>()
  for (line, row) in rows<RecipeRow>(:recipe, text) {
    species = known.get(key(row.species))
      else fail invalid(:recipe, line, "the species {row.species} isn't in decay.csv")
    edit parts = by_date.get_or_insert(row.from, [])
    if parts.any(each => each.species == species) {
      fail invalid(:recipe, line, "{row.species} is listed twice in the recipe from {row.from}")
    }

    parts.push(Part { species, percent: row.percent })
    if parts.sum(each => each.percent) > 100 {
      fail invalid(:recipe, line, "this takes the recipe from {row.from} over 100 percent")
    }
  }

  by_date.map((from, parts) => Recipe { from, parts }).sorted_by(each => each.from)
}

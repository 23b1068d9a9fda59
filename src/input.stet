// Reads the yard manager's five CSV sheets, and checks them against each other.
import csv
import time { Date }
import ./decay
import ./pile { Equipment, Site }
import ./plan { Day, Delivery, Plan }
import ./units { Area, Load, Percent, Reading }

pub type Sheet = piles | decay | weather | demand | deliveries

pub fn Sheet.file_name(self) -> Text { "{@name}.csv" }

// The text of each sheet.
pub data Sheets { piles: Text, decay: Text, weather: Text, demand: Text, deliveries: Text }

pub data Invalid { message: Text }

fn invalid(sheet: Sheet, line: Int, reason: Str) -> Invalid {
  Invalid { message: "{sheet.file_name()}: line {line}: {reason}" }
}

// Names are printed in the orders, where a line break or an escape could pass for another order.
type Name = Text
  where not it.is_empty(), "can't be blank",
    not it.chars.any(c => c.is_unsafe_to_print()), "can't have control characters"

data PileRow { pile: Name, dig_from: Equipment, area_m2: Area, venting_percent: Percent? }
data DecayRow { species: Name, temp_c: Reading, loss_percent: Percent }
data WeatherRow { date: Date, air_c: Reading }
data DemandRow { date: Date, dry_t: Load }

data DeliveryRow {
  delivery: Name,
  date: Date,
  species: Name,
  pile: Name,
  dry_t: Load,
  temp_c: Reading?,
}

PileRow is csv.Csv
DecayRow is csv.Csv
WeatherRow is csv.Csv
DemandRow is csv.Csv
DeliveryRow is csv.Csv

const default_venting: Percent = 3

pub fn parse(sheets: Sheets) -> Plan {
  sites = parse_sites(sheets.piles)
  curves = parse_curves(sheets.decay)
  days = parse_days(sheets.demand, parse_weather(sheets.weather))
  var plan = Plan { sites, species: curves.keys(), curves: curves.values(), deliveries: [], days }
  plan.deliveries = parse_deliveries(sheets.deliveries, plan)
  plan
}

// Returns each row with its line number. An optional cell may be blank, but its column has to be
// there, or a misspelled heading would quietly drop what's under it.
fn rows<T: csv.Csv + Owned>(sheet: Sheet, text: Str) -> List<(Int, T)> {
  var found = List<(Int, T)>()
  {
    var reader = csv.named_reader(text, ',')
    reader.rename_columns(name => name.trim().lower_ascii())
    for column in csv.column_names<T>() {
      if not reader.names.has(column) { fail invalid(sheet, 1, "there's no column {column}") }
    }

    while reader.next() {
      if reader.row.all(cell => cell.is_blank()) { continue }
      found.push((reader.line, reader.decode<T>(csv.RecordOptions { trim_cells: true })))
    }
  } catch e {
    fail match e {
      csv.ParseError(error) => invalid(sheet, error.line, error.kind.message().text())
      csv.RecordError(error) => {
        hint = if error.hint.is_empty() { "" } else { " ({error.hint})" }
        invalid(sheet, error.line, "{error.column}: {error.message}{hint}")
      }
      Invalid(error) => error
    }
  }

  found
}

fn parse_sites(text: Str) -> List<Site> {
  var sites = Map<Text, Site>()
  for (line, row) in rows<PileRow>(:piles, text) {
    if sites.has(row.pile) {
      fail invalid(:piles, line, "the pile {row.pile} is listed twice")
    }

    sites[row.pile] = Site {
      name: row.pile,
      equipment: row.dig_from,
      area: row.area_m2,
      venting: row.venting_percent else default_venting,
    }
  }

  sites.values()
}

fn parse_curves(text: Str) -> Map<Text, decay.Curve> {
  var points = Map<Text, List<decay.Point>>(), seen = Set<(Text, Reading)>()
  for (line, row) in rows<DecayRow>(:decay, text) {
    if not seen.add((row.species, row.temp_c)) {
      fail invalid(:decay, line, "{row.species} already has a rate for this temperature")
    }

    point = decay.Point { temperature: row.temp_c, rate: row.loss_percent }
    points.get_or_insert(row.species, []).push(point)
  }

  var curves = Map<Text, decay.Curve>()
  for species, unsorted in points {
    curves[species] = decay.Curve { points: unsorted.sorted_by(point => point.temperature) }
  }

  curves
}

fn parse_weather(text: Str) -> Map<Date, Reading> {
  var weather = Map<Date, Reading>()
  for (line, row) in rows<WeatherRow>(:weather, text) {
    if weather.has(row.date) { fail invalid(:weather, line, "{row.date} is listed twice") }
    weather[row.date] = row.air_c
  }

  weather
}

fn parse_days(text: Str, weather: Map<Date, Reading>) -> List<Day> {
  var days = List<Day>()
  for (line, row) in rows<DemandRow>(:demand, text).sorted_by(((_, each)) => each.date) {
    if days.last() is some(before) {
      if before.date == row.date { fail invalid(:demand, line, "{row.date} is listed twice") }
      if time.days_between(before.date, row.date) > 1 {
        reason = "days are missing between {before.date} and {row.date} (write 0 for a day off)"
        fail invalid(:demand, line, reason)
      }
    }

    air = weather.get(row.date) else fail invalid(:demand, line, "{row.date} isn't in weather.csv")
    days.push(Day { date: row.date, air, demand: row.dry_t })
  }

  if days.is_empty() { fail invalid(:demand, 1, "there are no days to plan") }
  days
}

fn positions(names: [Text]) -> Map<Text, Size> {
  var found = Map<Text, Size>()
  for at, name in names { found[name] = at }
  found
}

// `plan` has everything but its deliveries.
fn parse_deliveries(text: Str, plan: Plan) -> List<Delivery> {
  piles = positions(plan.sites.map(site => site.name))
  species = positions(plan.species)
  var deliveries = List<Delivery>(), seen = Set<Text>()
  for (line, row) in rows<DeliveryRow>(:deliveries, text) {
    if not seen.add(row.delivery) {
      fail invalid(:deliveries, line, "the delivery {row.delivery} is listed twice")
    }

    if row.date > plan.last_date() {
      fail invalid(:deliveries, line, "{row.date} is after the last day in demand.csv")
    }

    // Taking old chips to be as cool as the air would hide a pile that's already hot.
    if row.date < plan.first_date() and row.temp_c is none {
      fail invalid(:deliveries, line, "stock from before {plan.first_date()} needs a temp_c")
    }

    deliveries.push(Delivery {
      name: row.delivery,
      date: row.date,
      species: species.get(row.species)
        else fail invalid(:deliveries, line, "the species {row.species} isn't in decay.csv"),
      pile: piles.get(row.pile)
        else fail invalid(:deliveries, line, "the pile {row.pile} isn't in piles.csv"),
      mass: row.dry_t,
      temperature: row.temp_c,
    })
  }

  deliveries.sort_by(delivery => delivery.date)
  deliveries
}

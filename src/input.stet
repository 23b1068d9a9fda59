// Turns the yard manager's sheets into a plan, and refuses those that break the yard's rules.
import csv
import time { Date }
import ./decay { Curve, Point, Species }
import ./pile { Equipment, Site }
import ./plan { Day, Delivery, Plan }
import ./recipe { Part, Recipe }
import ./sheet { Name, NameKey, Sheet, invalid, key, rows }
import ./units { Area, Load, Percent, Reading }

// The text of each sheet. A yard needn't have a recipe.
pub data Sheets {
  piles: Text,
  decay: Text,
  weather: Text,
  demand: Text,
  deliveries: Text,
  recipe: Text? = none,
}

// The plan, and the rows that the notes look into. Each row has its line number.
pub data Accepted {
  plan: Plan,
  decay_rows: Map<NameKey, List<(Int, DecayRow)>>,  // by species
  delivery_rows: List<(Int, DeliveryRow)>,
  weather: Map<Date, Reading>,
}

data PileRow { pile: Name, dig_from: Equipment, area_m2: Area, venting_percent: Percent? }
pub data DecayRow { species: Name, temp_c: Reading, loss_percent: Percent }
data WeatherRow { date: Date, air_c: Reading }
data DemandRow { date: Date, dry_t: Load }
data RecipeRow { from: Date, species: Name, percent: Percent }

pub data DeliveryRow {
  delivery: Name,
  date: Date,
  species: Name,
  pile: Name,
  dry_t: Load,
  temp_c: Reading?,
}

PileRow is csv.Csv
DecayRow is csv.Csv
WeatherRow is csv.Csv
DemandRow is csv.Csv
DeliveryRow is csv.Csv
RecipeRow is csv.Csv

const default_venting: Percent = 3

// Each sheet is read and checked before the next, so the first mistake is the one that's reported.
pub fn parse(sheets: Sheets) -> Accepted {
  sites = parse_sites(rows<PileRow>(:piles, sheets.piles))
  decay_rows = group_rates(rows<DecayRow>(:decay, sheets.decay))
  species = decay_rows.map((_, rates) => parse_species(rates))
  weather = parse_weather(rows<WeatherRow>(:weather, sheets.weather))
  days = parse_days(rows<DemandRow>(:demand, sheets.demand), weather)

  known_piles = Names("pile", :piles, sites.map(site => site.name))
  known_species = Names("species", :decay, species.map(each => each.name))
  delivery_rows = rows<DeliveryRow>(:deliveries, sheets.deliveries)
  deliveries = parse_deliveries(delivery_rows, days, known_piles, known_species)
  recipes = sheets.recipe.map(text => parse_recipes(rows<RecipeRow>(:recipe, text), known_species))

  plan = Plan { sites, species, deliveries, days, recipes }
  Accepted { plan, decay_rows, delivery_rows, weather }
}

fn parse_sites(pile_rows: [(Int, PileRow)]) -> List<Site> {
  var sites = Map<NameKey, Site>()
  for (line, row) in pile_rows {
    if sites.has(key(row.pile)) {
      fail invalid(:piles, line, "the pile {row.pile} is listed twice")
    }

    sites[key(row.pile)] = Site {
      name: row.pile,
      equipment: row.dig_from,
      area: row.area_m2,
      venting: row.venting_percent else default_venting,
    }
  }

  sites.values()
}

// Returns each species' rows, with the species in the order of their first rows.
fn group_rates(take decay_rows: List<(Int, DecayRow)>) -> Map<NameKey, List<(Int, DecayRow)>> {
  var by_species = Map<NameKey, List<(Int, DecayRow)>>(), seen = Set<(NameKey, Reading)>()
  for (line, row) in take decay_rows {
    name = key(row.species)
    if not seen.add((name, row.temp_c)) {
      fail invalid(:decay, line, "{row.species} already has a rate for this temperature")
    }

    by_species.get_or_insert(name, []).push((line, row))
  }

  by_species
}

// A species is named as its first row spells it.
fn parse_species(rates: [(Int, DecayRow)]) -> Species {
  (_, first) = rates[0]
  points = rates.map(((_, row)) => Point { temperature: row.temp_c, rate: row.loss_percent })
  curve = Curve { points: points.sorted_by(point => point.temperature) }
  Species { name: first.species, curve }
}

fn parse_weather(weather_rows: [(Int, WeatherRow)]) -> Map<Date, Reading> {
  var weather = Map<Date, Reading>()
  for (line, row) in weather_rows {
    if weather.has(row.date) { fail invalid(:weather, line, "{row.date} is listed twice") }
    weather[row.date] = row.air_c
  }

  weather
}

fn parse_days(demand_rows: [(Int, DemandRow)], weather: Map<Date, Reading>) -> List<Day> {
  var days = List<Day>()
  for (line, row) in demand_rows.sorted_by(((_, each)) => each.date) {
    if days.last() is some(before) {
      if before.date == row.date { fail invalid(:demand, line, "{row.date} is listed twice") }
      if time.days_between(before.date, row.date) > 1 {
        reason = "days are missing between {before.date} and {row.date} (write 0 for a day off)"
        fail invalid(:demand, line, reason)
      }
    }

    air = weather.get(row.date) else fail invalid(:demand, line, "{row.date} isn't in weather.csv")
    days.push(Day { date: row.date, air, demand: row.dry_t })
  }

  if days.is_empty() { fail invalid(:demand, 1, "there are no days to plan") }
  days
}

// The piles or the species that one sheet lists, for the other sheets to refer to.
data Names { noun: Text, listed_in: Sheet, positions: Map<NameKey, Size> }

fn Names.new(noun: Str, listed_in: Sheet, names: [Text]) -> Names {
  var positions = Map<NameKey, Size>()
  for at, name in names { positions[key(name)] = at }
  Names { noun, listed_in, positions }
}

// Returns the position of the name that this line gives, and refuses the line if it isn't listed.
fn Names.look_up(self, name: Str, sheet: Sheet, line: Int) -> Size {
  @positions.get(key(name))
    else fail invalid(sheet, line, "the {@noun} {name} isn't in {@listed_in.file_name()}")
}

// Returns the deliveries in the order of arrival.
fn parse_deliveries(
  delivery_rows: [(Int, DeliveryRow)],
  days: [Day],
  piles: Names,
  species: Names,
) -> List<Delivery> {
  first_date = days[0].date
  last_date = days[days.size - 1].date
  var deliveries = List<Delivery>(), seen = Set<NameKey>()
  for (line, row) in delivery_rows {
    if not seen.add(key(row.delivery)) {
      fail invalid(:deliveries, line, "the delivery {row.delivery} is listed twice")
    }

    if row.date > last_date {
      fail invalid(:deliveries, line, "{row.date} is after the last day in demand.csv")
    }

    // Taking old chips to be as cool as the air would hide a pile that's already hot.
    if row.date < first_date and row.temp_c is none {
      fail invalid(:deliveries, line, "stock from before {first_date} needs a temp_c")
    }

    deliveries.push(Delivery {
      name: row.delivery,
      date: row.date,
      species: species.look_up(row.species, :deliveries, line),
      pile: piles.look_up(row.pile, :deliveries, line),
      mass: row.dry_t,
      temperature: row.temp_c,
    })
  }

  deliveries.sort_by(delivery => delivery.date)
  deliveries
}

fn parse_recipes(recipe_rows: [(Int, RecipeRow)], known_species: Names) -> List<Recipe> {
  var by_date = Map<Date, List<Part>>()
  for (line, row) in recipe_rows {
    species = known_species.look_up(row.species, :recipe, line)
    edit parts = by_date.get_or_insert(row.from, [])
    if parts.any(each => each.species == species) {
      fail invalid(:recipe, line, "{row.species} is listed twice in the recipe from {row.from}")
    }

    parts.push(Part { species, percent: row.percent })
    if parts.sum(each => each.percent) > 100 {
      fail invalid(:recipe, line, "this takes the recipe from {row.from} over 100 percent")
    }
  }

  by_date.map((from, parts) => Recipe { from, parts }).sorted_by(each => each.from)
}

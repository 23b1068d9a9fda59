// Turns the yard manager's sheets into a plan, and refuses those that break the yard's rules.
import csv
import time { Date }
import ./decay { Curve, Point, Species }
import ./pile { Equipment, Site }
import ./plan { Day, Delivery, Plan }
import ./recipe { Part, Recipe }
import ./sheet { Name, NameKey, Sheet, invalid, key, rows }
import ./units { Area, Load, Percent, Reading }

// The text of each sheet. A yard needn't have a recipe.
pub data Sheets {
  piles: Text,
  decay: Text,
  weather: Text,
  demand: Text,
  deliveries: Text,
  recipe: Text? = none,
}

// The plan, and the rows that the notes look into. Each row has its line number.
pub data Accepted {
  plan: Plan,
  decay_rows: List<(Int, DecayRow)>,
  delivery_rows: List<(Int, DeliveryRow)>,
  weather: Map<Date, Reading>,
}

data PileRow { pile: Name, dig_from: Equipment, area_m2: Area, venting_percent: Percent? }
pub data DecayRow { species: Name, temp_c: Reading, loss_percent: Percent }
data WeatherRow { date: Date, air_c: Reading }
data DemandRow { date: Date, dry_t: Load }
data RecipeRow { from: Date, species: Name, percent: Percent }

pub data DeliveryRow {
  delivery: Name,
  date: Date,
  species: Name,
  pile: Name,
  dry_t: Load,
  temp_c: Reading?,
}

PileRow is csv.Csv
DecayRow is csv.Csv
WeatherRow is csv.Csv
DemandRow is csv.Csv
DeliveryRow is csv.Csv
RecipeRow is csv.Csv

const default_venting: Percent = 3

pub fn parse(sheets: Sheets) -> Accepted {
  sites = parse_sites(sheets.piles)
  decay_rows = rows<DecayRow>(:decay, sheets.decay)
  species = parse_species(decay_rows)
  weather = parse_weather(sheets.weather)
  days = parse_days(sheets.demand, weather)
  var plan = Plan { sites, species, deliveries: [], days }
  delivery_rows = rows<DeliveryRow>(:deliveries, sheets.deliveries)
  plan.deliveries = parse_deliveries(delivery_rows, plan)
  plan.recipes = sheets.recipe.map(text => parse_recipes(text, plan.species.map(each => each.name)))
  Accepted { plan, decay_rows, delivery_rows, weather }
}

fn parse_sites(text: Str) -> List<Site> {
  var sites = Map<NameKey, Site>()
  for (line, row) in rows<PileRow>(:piles, text) {
    if sites.has(key(row.pile)) {
      fail invalid(:piles, line, "the pile {row.pile} is listed twice")
    }

    sites[key(row.pile)] = Site {
      name: row.pile,
      equipment: row.dig_from,
      area: row.area_m2,
      venting: row.venting_percent else default_venting,
    }
  }

  sites.values()
}

// Returns the species in the order of their first rows, and as those spell them.
fn parse_species(decay_rows: [(Int, DecayRow)]) -> List<Species> {
  var seen = Set<(NameKey, Reading)>()
  for (line, row) in decay_rows {
    if not seen.add((key(row.species), row.temp_c)) {
      fail invalid(:decay, line, "{row.species} already has a rate for this temperature")
    }
  }

  decay_rows.map(((_, row)) => row).group_by(row => key(row.species)).map((_, rates) => {
    points = rates.map(row => Point { temperature: row.temp_c, rate: row.loss_percent })
    curve = Curve { points: points.sorted_by(point => point.temperature) }
    Species { name: rates[0].species, curve }
  })
}

fn parse_weather(text: Str) -> Map<Date, Reading> {
  var weather = Map<Date, Reading>()
  for (line, row) in rows<WeatherRow>(:weather, text) {
    if weather.has(row.date) { fail invalid(:weather, line, "{row.date} is listed twice") }
    weather[row.date] = row.air_c
  }

  weather
}

fn parse_days(text: Str, weather: Map<Date, Reading>) -> List<Day> {
  var days = List<Day>()
  for (line, row) in rows<DemandRow>(:demand, text).sorted_by(((_, each)) => each.date) {
    if days.last() is some(before) {
      if before.date == row.date { fail invalid(:demand, line, "{row.date} is listed twice") }
      if time.days_between(before.date, row.date) > 1 {
        reason = "days are missing between {before.date} and {row.date} (write 0 for a day off)"
        fail invalid(:demand, line, reason)
      }
    }

    air = weather.get(row.date) else fail invalid(:demand, line, "{row.date} isn't in weather.csv")
    days.push(Day { date: row.date, air, demand: row.dry_t })
  }

  if days.is_empty() { fail invalid(:demand, 1, "there are no days to plan") }
  days
}

fn positions(names: [Text]) -> Map<NameKey, Size> {
  var found = Map<NameKey, Size>()
  for at, name in names { found[key(name)] = at }
  found
}

// `plan` has everything but its deliveries.
fn parse_deliveries(delivery_rows: [(Int, DeliveryRow)], plan: Plan) -> List<Delivery> {
  piles = positions(plan.sites.map(site => site.name))
  species = positions(plan.species.map(each => each.name))
  var deliveries = List<Delivery>(), seen = Set<NameKey>()
  for (line, row) in delivery_rows {
    if not seen.add(key(row.delivery)) {
      fail invalid(:deliveries, line, "the delivery {row.delivery} is listed twice")
    }

    if row.date > plan.last_date() {
      fail invalid(:deliveries, line, "{row.date} is after the last day in demand.csv")
    }

    // Taking old chips to be as cool as the air would hide a pile that's already hot.
    if row.date < plan.first_date() and row.temp_c is none {
      fail invalid(:deliveries, line, "stock from before {plan.first_date()} needs a temp_c")
    }

    deliveries.push(Delivery {
      name: row.delivery,
      date: row.date,
      species: species.get(key(row.species))
        else fail invalid(:deliveries, line, "the species {row.species} isn't in decay.csv"),
      pile: piles.get(key(row.pile))
        else fail invalid(:deliveries, line, "the pile {row.pile} isn't in piles.csv"),
      mass: row.dry_t,
      temperature: row.temp_c,
    })
  }

  deliveries.sort_by(delivery => delivery.date)
  deliveries
}

fn parse_recipes(text: Str, species_names: [Text]) -> List<Recipe> {
  known = positions(species_names)
  var by_date = Map<Date, List<Part>>()
  for (line, row) in rows<RecipeRow>(:recipe, text) {
    species = known.get(key(row.species))
      else fail invalid(:recipe, line, "the species {row.species} isn't in decay.csv")
    edit parts = by_date.get_or_insert(row.from, [])
    if parts.any(each => each.species == species) {
      fail invalid(:recipe, line, "{row.species} is listed twice in the recipe from {row.from}")
    }

    parts.push(Part { species, percent: row.percent })
    if parts.sum(each => each.percent) > 100 {
      fail invalid(:recipe, line, "this takes the recipe from {row.from} over 100 percent")
    }
  }

  by_date.map((from, parts) => Recipe { from, parts }).sorted_by(each => each.from)
}

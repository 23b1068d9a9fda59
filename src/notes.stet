// Points out what may be a slip in the sheets, but isn't refused.
import system
import time
import ./input { Accepted }
import ./sheet { about_line, key }
import ./units { Celsius, Reading }

// Opening stock that's older than this many days may have a mistyped year.
const max_likely_age = 180

// Returns all the notes, in the order that they're printed. `list_folder` gives the names in the
// yard's folder, and is called only if they're needed.
pub fn find(accepted: Accepted, warning: Celsius, list_folder: fn() -> List<Text>) -> List<Text> {
  rates = rates_by_species(accepted)
  unused_species(rates)
    + short_rates(rates, warning)
    + deleted_days(accepted)
    + old_stock(accepted)
    + if accepted.plan.recipes is none { misnamed_recipes(list_folder()) } else { [] }
}

// What decay.csv has for one species, and where.
data Rates {
  species: Text,
  is_delivered: Bool,
  first_line: Int,
  warmest: Reading,  // its highest temp_c
  warmest_line: Int,
}

// They're in the order of their first rows.
fn rates_by_species(accepted: Accepted) -> List<Rates> {
  plan = accepted.plan
  delivered = Set.of(plan.deliveries.map(delivery => delivery.species))
  delivered_names = Set.of(delivered.map(at => key(plan.species[at].name)))
  accepted.decay_rows.map((name, rows) => {
    (first_line, first) = rows[0]
    (warmest_line, warmest) = rows.max_by(((_, row)) => row.temp_c) else panic("a group has a row")
    Rates {
      species: first.species,
      is_delivered: delivered_names.has(name),
      first_line,
      warmest: warmest.temp_c,
      warmest_line,
    }
  })
}

// One table serves every season, so an unused species is accepted. But it may be a misspelling,
// which leaves the species that was meant without those rates.
fn unused_species(rates: [Rates]) -> List<Text> {
  rates.filter(each => not each.is_delivered).map(each => {
    about_line(:decay, each.first_line, "note: no delivery is of the species {each.species}")
  })
}

// Rates stay level beyond the last row, so a pile that would really run hot may seem to stay cool.
fn short_rates(rates: [Rates], warning: Celsius) -> List<Text> {
  short = rates.filter(each => each.is_delivered and each.warmest < warning)
  short.sorted_by(each => each.warmest_line).map(each => {
    remark = "note: the rates for {each.species} stop below the warning"
    about_line(:decay, each.warmest_line, remark)
  })
}

// Deleting past days turns their deliveries into opening stock, and so puts back the chips that
// were dug. That's one slip however many rows show it, so only the first is noted.
fn deleted_days(accepted: Accepted) -> List<Text> {
  first = accepted.plan.first_date()
  (line, stock) = accepted.delivery_rows.first_where(
    ((_, row)) => row.date < first and accepted.weather.has(row.date)
  ) else return []

  remark = "note: {stock.delivery} is opening stock, but weather.csv has its day: "
    + "were days deleted from demand.csv?"
  [about_line(:deliveries, line, remark)]
}

// A mistyped year turns a delivery into opening stock, which may be dug before it has come.
fn old_stock(accepted: Accepted) -> List<Text> {
  first = accepted.plan.first_date()
  accepted.delivery_rows.filter_map(((line, row)) => {
    if time.days_between(row.date, first) <= max_likely_age { return none }
    remark = "note: {row.delivery} is opening stock "
      + "from over {max_likely_age} days before the plan: is its year right?"
    about_line(:deliveries, line, remark)
  })
}

// A recipe under another name isn't read. A name may not be UTF-8, and then its text sorts
// differently from its bytes.
fn misnamed_recipes(names: [Text]) -> List<Text> {
  alike = names.filter(name => name.lower_ascii().starts_with("recipe"))
  alike
    .sorted_by(name => system.raw_name_bytes(name))
    .map(name => "{name}: note: this isn't read, since a recipe must be named recipe.csv")
}

// Points out what may be a slip in the sheets, but isn't refused.
import system
import time
import ./input { Accepted, Species }
import ./sheet { about_line }
import ./units { Celsius }

// Opening stock that's older than this many days may have a mistyped year.
const max_likely_age = 180

// Returns the notes in the order that they're printed.
pub fn on_sheets(accepted: Accepted, warning: Celsius) -> List<Text> {
  delivered = Set.of(accepted.plan.deliveries.map(delivery => delivery.species))
  var used = List<Species>(), unused = List<Species>()
  for at, species in accepted.species {
    if delivered.has(at) { used.push(species) } else { unused.push(species) }
  }

  unused_species(unused) + short_rates(used, warning) + deleted_days(accepted) + old_stock(accepted)
}

// One table serves every season, so an unused species is accepted. But it may be a misspelling,
// which leaves the species that was meant without those rates.
fn unused_species(unused: [Species]) -> List<Text> {
  unused.map(species => {
    about_line(:decay, species.first_line, "note: no delivery is of the species {species.name}")
  })
}

// Rates stay level beyond the last row, so a pile that would really run hot may seem to stay cool.
fn short_rates(used: [Species], warning: Celsius) -> List<Text> {
  short = used.filter(species => species.warmest < warning)
  short.sorted_by(species => species.warmest_line).map(species => {
    remark = "note: the rates for {species.name} stop below the warning"
    about_line(:decay, species.warmest_line, remark)
  })
}

// Deleting past days turns their deliveries into opening stock, and so puts back the chips that
// were dug. That's one slip however many rows show it, so only the first is noted.
fn deleted_days(accepted: Accepted) -> List<Text> {
  stock = accepted.opening_stock.first_where(each => accepted.weather.has(each.date)) else return []
  remark = "note: {stock.name} is opening stock, but weather.csv has its day: "
    + "were days deleted from demand.csv?"
  [about_line(:deliveries, stock.line, remark)]
}

// A mistyped year turns a delivery into opening stock, which may be dug before it has come.
fn old_stock(accepted: Accepted) -> List<Text> {
  first = accepted.plan.first_date()
  too_old =
    accepted.opening_stock.filter(each => time.days_between(each.date, first) > max_likely_age)
  too_old.map(stock => {
    remark = "note: {stock.name} is opening stock from over {max_likely_age} days before the plan: "
      + "is its year right?"
    about_line(:deliveries, stock.line, remark)
  })
}

// `names` are those in the folder of a yard that has no recipe.csv. A name may not be UTF-8, and
// then its text sorts differently from its bytes.
pub fn misnamed_recipes(names: [Text]) -> List<Text> {
  alike = names.filter(name => name.lower_ascii().starts_with("recipe"))
  alike
    .sorted_by(name => system.raw_name_bytes(name))
    .map(name => "{name}: note: this isn't read, since a recipe must be named recipe.csv")
}

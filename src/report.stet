// Words the results for the yard manager.
import time { Date }
import unicode
import ./blend { Blend }
import ./pile { Equipment, Layer }
import ./plan { Plan }
import ./policy { Reason }
import ./rules
import ./settings { Settings }
import ./simulation { DayLog, Run }
import ./summary { Summary }
import ./units { Celsius, Load, Tonnes }
import ./yard { Cut }

fn amount(mass: Tonnes) -> Text { mass.text().with_commas() }
fn degrees(temperature: Celsius) -> Text { "{units.round_up(temperature)} °C" }

fn percent(part: Tonnes, whole: Tonnes) -> Text {
  if whole == 0 { "-" } else { "{(100.0 * F64(part) / F64(whole)).to_fixed(2)}%" }
}

fn warning_and_stay(warning: Celsius, stay: Load) -> Text {
  text = "with a warning over {degrees(warning)}"
  if stay > 0 { "{text} and a stay of {amount(stay)} t" } else { text }
}

pub fn comparison(plan: Plan, warning: Celsius, stay: Load, summaries: [Summary]) -> Text {
  var risks: List<Column> = [
    :fiber_lost,
    :of_delivered,
    :peak,
    :hot_pile_days,
    :degree_days,
    :short,
  ]
  if plan.recipes is not none { risks.push(:off_recipe) }

  dates = "from {plan.first_date()} to {plan.last_date()}"
  best = summary.recommended(summaries).policy
  [
    "Reclaim policies {dates}, {warning_and_stay(warning, stay)}\n",
    policy_table(summaries, risks),
    policy_table(summaries, [:delivered, :stored, :used, :decayed]),
    "Recommended: {best} (fewest degree-days over the warning, then least fiber lost)\n",
  ].join("\n")
}

table Column    | heading: Str {
  fiber_lost    | "fiber lost, t"
  of_delivered  | "of delivered"
  peak          | "peak"
  hot_pile_days | "hot pile-days"
  degree_days   | "degree-days"
  short         | "mill short, t"
  off_recipe    | "off recipe, t"
  delivered     | "delivered, t"
  stored        | "= stored"
  used          | "+ used"
  decayed       | "+ decayed"
}

fn Column.cell(self, row: Summary) -> Text {
  match self {
    :fiber_lost | :decayed => amount(row.decayed)
    :of_delivered => percent(row.decayed, row.delivered)
    :peak => row.peak.map(peak => degrees(peak)) else "-"
    :hot_pile_days => row.hot_pile_days.with_commas()
    :degree_days => row.degree_days.text().with_commas()
    :short => amount(row.shortfall)
    :off_recipe => amount(row.off_recipe)
    :delivered => amount(row.delivered)
    :stored => amount(row.stored)
    :used => amount(row.used)
  }
}

// Gives each policy a row, with its name and then these columns.
fn policy_table(summaries: [Summary], columns: [Column]) -> Text {
  headings = ["policy"] + columns.map(column => copy column.heading)
  rows = summaries.map(row => [row.policy.name] + columns.map(column => column.cell(row)))
  unicode.format_table([headings] + rows, [:left] + columns.map(_ => unicode.Align.right))
}

// Lists the orders for the run's days, from `first` on.
pub fn orders(plan: Plan, run: Run, first: Date) -> Text {
  proved require rules.follows_plan(run, plan)

  var text = "Digging orders {terms(run.settings)}\n"
  for log in run.logs {
    if log.day.date >= first { text.add("\n{day_orders(plan, log, run.settings.warning)}") }
  }

  text + "\n{balance(run)}\n"
}

// Shows what each pile holds once the run's last day has been dug, with its top layer first.
pub fn piles(plan: Plan, run: Run) -> Text {
  proved require rules.follows_plan(run, plan), not run.logs.is_empty()

  date = run.logs[run.logs.size - 1].day.date
  var text = "Piles after the digging on {date}, {terms(run.settings)}\n"
  for each in run.yard.piles {
    text.add("\n{each.site.name}, dug from {reach(each.site.equipment)}: ")
    if each.temperature() is some(peak) {
      flag = if peak > run.settings.warning { " (HOT)" } else { "" }
      text.add("{amount(each.mass())} t, at up to {degrees(peak)}{flag}\n")
      text.add(layer_table(plan, each.layers.reversed(), "  "))
    } else {
      text.add("empty\n")
    }
  }

  text + "\n{balance(run)}\n"
}

table reach(equipment: Equipment) -> Str {
  :top    => "the top"
  :bottom => "the bottom"
  :both   => "either end"
}

fn terms(settings: Settings) -> Text {
  "under the {settings.policy} policy, {warning_and_stay(settings.warning, settings.stay)}"
}

fn balance(run: Run) -> Text {
  books = run.yard
  "So far: {amount(books.delivered)} t delivered = {amount(books.stored())} stored"
    + " + {amount(books.used)} used + {amount(books.decayed)} decayed"
}

fn day_orders(plan: Plan, log: DayLog, warning: Celsius) -> Text {
  var text = "{log.day.date}: the mill needs {amount(log.day.demand)} t\n"
  for at, reading in log.temperatures {
    if reading is some(temperature) and temperature > warning {
      text.add("  HOT: {plan.sites[at].name} is at {degrees(temperature)}")
      text.add("{fresh_chips_remark(plan, at, log.day.date)}\n")
    }
  }

  // Cuts that follow each other at one face, and for one reason, make one order.
  var number = 0
  for cuts in log.cuts.chunks_by(cut => cut.choice) {
    number += 1
    text.add("  {number}. {order(plan, cuts)}")
  }

  if log.blend.has_recipe() and log.day.demand > 0 { text.add(blend_lines(plan, log.blend)) }
  if log.shortfall() > 0 {
    text.add("  SHORT by {amount(log.shortfall())} t: the yard is empty\n")
  }

  text
}

fn blend_lines(plan: Plan, blend: Blend) -> Text {
  var shares = List<Text>()
  for at, asked in blend.asked {
    masses = "{amount(blend.fed[at])} of {amount(asked)} t"
    if blend.listed.get(at) is some(species) {
      shares.push("{plan.species[species].name} {masses}")
    } else if asked > 0 or blend.fed[at] > 0 {
      shares.push("others {masses}")
    }
  }

  var text = "  Blend: {shares.join(", ")}\n"
  if blend.off_recipe() > 0 { text.add("  OFF RECIPE by {amount(blend.off_recipe())} t\n") }
  text
}

// Fresh chips bury the heat deeper, and can keep it out of reach however much is dug. Only the
// manager can send them elsewhere.
fn fresh_chips_remark(plan: Plan, site: Size, date: Date) -> Text {
  mass = plan.deliveries_on(date).filter(each => each.pile == site).sum(each => each.mass)
  if mass == 0 { "" } else { ", and today's deliveries put {amount(mass)} t on it" }
}

fn order(plan: Plan, cuts: [Cut]) -> Text {
  // An order names one face and one reason for all of its cuts.
  proved require not cuts.is_empty(), cuts.all(cut => cut.choice == cuts[0].choice)

  choice = cuts[0].choice
  mass = amount(cuts.sum(cut => cut.chips.mass))
  face = "the {choice.face.end} of {plan.sites[choice.face.pile].name}"
  "Dig {mass} t from {face}{reason_remark(choice.reason)}\n"
    + layer_table(plan, cuts.map(cut => cut.chips), "     ")
}

table reason_remark(reason: Reason) -> Str {
  :heat       => ", which is too hot"
  :wanted     => ""
  :off_recipe => ", off the recipe"
}

// Gives each layer a line that says which delivery it came from.
fn layer_table(plan: Plan, layers: [Layer], indent: Str) -> Text {
  rows = layers.map(layer => layer_row(plan, layer))
  lines = unicode.format_table(rows, [:left, :left, :left, :right, :right])
  lines.lines().map(line => "{indent}{line}\n").join("")
}

fn layer_row(plan: Plan, layer: Layer) -> List<Text> {
  delivery = plan.deliveries[layer.delivery]
  [
    delivery.name,
    "of {delivery.date}",
    plan.species[delivery.species].name,
    "{amount(layer.mass)} t",
    degrees(layer.temperature),
  ]
}

// What has to be true of a run, in terms of the plan that the yard manager entered. None of this is
// built into the program. `simulate` is proved to keep it.
import ./pile { Layer, Pile }
import ./plan { Day, Plan }
import ./simulation { DayLog, Run }
import ./units { Celsius, Tonnes }
import ./yard

pub spec fn follows_plan(run: Run, plan: Plan) -> Bool {
  are_days_kept(plan, run.logs, run.warning)
    and run.logs.all(
      log => yard.follows_policy(log.stacked, log.cuts, run.policy, run.stay, plan.species)
    )
    and run.yard.piles == piles_left(plan, run.logs)
    and run.yard.delivered == mass_due(plan, run.logs.size)
    and run.yard.used == run.logs.sum(log => log.cuts.sum(cut => cut.chips.mass))
}

// The logs are of the plan's first days, and each starts from the piles that the one before left.
pub spec fn are_days_kept(plan: Plan, logs: [DayLog], warning: Celsius) -> Bool {
  logs.size <= plan.days.size and every day, log in logs {
    log.day == plan.days[day]
      and yard.are_aged(piles_left(plan, logs[..day]), log.aged, plan.species)
      and is_stacked(log.aged, log.stacked, plan, day, plan.deliveries.size)
      and is_read(log)
      and is_hot_order(log.hot_order, plan, log.day, log.temperatures, warning)
      and is_dug(log, warning)
      and is_blended(log, plan)
  }
}

pub spec fn piles_left(plan: Plan, logs: [DayLog]) -> [Pile] {
  last = logs.last() else return plan.sites.map(site => Pile(site))
  piles_after(last)
}

// This delivery is dated in the plan's first `days` days, or is opening stock.
pub spec fn is_due(plan: Plan, delivery: Int, days: Int) -> Bool {
  0 <= delivery < plan.deliveries.size
    and 0 < days <= plan.days.size
    and plan.deliveries[delivery].date <= plan.days[days - 1].date
}

// The deliveries that are due in the first `days` days are just the first `count`.
pub spec fn is_count_due(plan: Plan, days: Int, count: Int) -> Bool {
  0 <= count <= plan.deliveries.size and every delivery in 0..plan.deliveries.size {
    (delivery < count) == is_due(plan, delivery, days)
  }
}

pub spec fn mass_due(plan: Plan, days: Int) -> Tonnes {
  last = plan.days.get(days - 1) else return 0
  plan.deliveries.sum(each => if each.date <= last.date { each.mass } else { 0 })
}

// The layer that a delivery adds to this pile on this day, if it adds one.
pub spec fn new_layers(plan: Plan, delivery: Int, pile: Int, day: Int) -> [Layer] {
  if not is_due(plan, delivery, day + 1) or is_due(plan, delivery, day) { return [] }
  entered = plan.deliveries[delivery]
  if entered.pile != pile or entered.mass == 0 { return [] }
  temperature = entered.temperature else plan.days[day].air
  [Layer { delivery, species: entered.species, mass: entered.mass, temperature }]
}

pub spec fn all_new_layers(plan: Plan, count: Int, pile: Int, day: Int) -> [Layer] {
  range_list(0, count).flat_map(delivery => new_layers(plan, delivery, pile, day))
}

// Of the plan's first `count` deliveries, this day's went on top of their piles in order.
pub spec fn is_stacked(before: [Pile], after: [Pile], plan: Plan, day: Int, count: Int) -> Bool {
  after.size == before.size and every at, each in after {
    added = all_new_layers(plan, count, at, day)
    each.site == before[at].site and each.layers == before[at].layers + added
  }
}

// Each pile's temperature is that of its hottest layer, just before the digging.
pub spec fn is_read(log: DayLog) -> Bool {
  log.temperatures.size == log.stacked.size
    and every at, each in log.stacked { each.has_temperature(log.temperatures[at]) }
}

// Digging this pile on this day could only lift off cool chips that have just come. An empty truck
// brings no heat, whatever its temperature.
pub spec fn is_buried(plan: Plan, day: Day, pile: Int, warning: Celsius) -> Bool {
  fresh = plan.deliveries.filter(each => each.date == day.date and each.pile == pile)
  0 <= pile < plan.sites.size
    and plan.sites[pile].equipment == :top
    and fresh.sum(each => each.mass) >= day.demand
    and every each in fresh { each.mass == 0 or (each.temperature else day.air) <= warning }
}

// The order has just the piles that read over the warning, and each goes before all that follow it.
pub spec fn is_hot_order(
  order: [Size],
  plan: Plan,
  day: Day,
  readings: [Celsius?],
  warning: Celsius,
) -> Bool {
  is_complete = every pile: Size {
    order.has(pile) == (reading_of(readings, pile) is some(reading) and reading > warning)
  }

  is_complete and every later in 0..order.size {
    every earlier in 0..later {
      goes_before(order[earlier], order[later], plan, day, readings, warning)
    }
  }
}

spec fn reading_of(readings: [Celsius?], pile: Int) -> Celsius? {
  if 0 <= pile < readings.size { readings[pile] } else { none }
}

// Piles that aren't buried come first. In each group the higher reading does, or else the pile
// that's listed first.
pub spec fn goes_before(
  first: Int,
  second: Int,
  plan: Plan,
  day: Day,
  readings: [Celsius?],
  warning: Celsius,
) -> Bool {
  first_reading = reading_of(readings, first) else return false
  second_reading = reading_of(readings, second) else return false
  if is_buried(plan, day, first, warning) != is_buried(plan, day, second, warning) {
    return is_buried(plan, day, second, warning)
  }

  first_reading > second_reading or (first_reading == second_reading and first < second)
}

// The cuts can be made as they're listed, and take the hot piles in the day's order. They give the
// mill what it asked for and no more, or else all that the yard had.
pub spec fn is_dug(log: DayLog, warning: Celsius) -> Bool {
  fed = log.cuts.sum(cut => cut.chips.mass)
  yard.can_follow(log.stacked, log.cuts, warning)
    and yard.follows_order(log.stacked, log.cuts, log.hot_order, warning)
    and fed <= log.day.demand
    and (fed == log.day.demand or piles_after(log).all(each => each.layers.is_empty()))
}

// The day's shares are those of its recipe, and its blend counts each cut as it's made.
pub spec fn is_blended(log: DayLog, plan: Plan) -> Bool {
  log.blend.is_split(plan.recipe_on(log.day.date), log.day.demand)
    and yard.follows_shares(log.stacked, log.cuts, log.blend, log.day.demand)
    and yard.is_blend_of(log.blend, log.blend, log.cuts)
}

pub spec fn piles_after(log: DayLog) -> [Pile] { yard.after_cuts(log.stacked, log.cuts) }

pub proof fn mass_due_is_of_the_first(plan: Plan, days: Int, count: Int) {
  require 0 <= days <= plan.days.size, is_count_due(plan, days, count)
  claim mass_due(plan, days) == plan.deliveries[..count].sum(each => each.mass)

  if plan.days.get(days - 1) is some(last) {
    prove every end in 0..=plan.deliveries.size {
      plan.deliveries[..end].sum(each => if each.date <= last.date { each.mass } else { 0 })
        == plan.deliveries[..min(end, count)].sum(each => each.mass)
    }
  }
}

pub proof fn later_deliveries_add_nothing(plan: Plan, day: Int, count: Int, end: Int) {
  require is_count_due(plan, day + 1, count), count <= end
  claim every pile: Int {
    all_new_layers(plan, end, pile, day) == all_new_layers(plan, count, pile, day)
  }

  decreases end - count

  if end > count { later_deliveries_add_nothing(plan, day, count, end - 1) }
}

// Steps a yard through a plan's days under one policy.
import time { Date }
import ./blend { Blend }
import ./harm
import ./pile { Layer, Pile }
import ./plan { Day, Plan }
import ./priority
import ./rules
import ./settings { Settings }
import ./units { Celsius, Tonnes }
import ./yard { Cut, Yard }

pub data DayLog {
  day: Day,
  temperatures: List<Celsius?>,  // of each pile, just before the digging
  cuts: List<Cut>,
  blend: Blend,

  // For claims, the piles as they were before the day's deliveries, and after them.
  aged: ProofOnly<List<Pile>>,
  stacked: ProofOnly<List<Pile>>,

  // For claims, the piles that read over the warning, in the order that they're dug.
  hot_order: ProofOnly<List<Size>>,
}

pub fn DayLog.fed(self) -> Tonnes { @cuts.sum(cut => cut.chips.mass) }
pub fn DayLog.shortfall(self) -> Tonnes { @day.demand - @fed() }

// `yard` is as it was left after the last day's digging.
pub data Run { settings: Settings, logs: List<DayLog>, yard: Yard }

// Each day, the stored chips age, the deliveries are stacked, and then the mill is fed. Aging comes
// first so that the run doesn't end with heat that no day's temperatures would show.
pub fn simulate(plan: Plan, settings: Settings, last: Date) -> Run {
  claim terminates
  claim rules.follows_plan(result, plan)
  claim harm.is_harmless(plan, result.logs, settings)
  claim result.settings == settings

  // It covers each day up to `last`, and no others.
  claim every at, day in plan.days { (at < result.logs.size) == (day.date <= last) }

  // A run of the whole plan books every delivery in full.
  claim if last >= plan.last_date() {
    result.yard.delivered == plan.deliveries.sum(each => each.mass)
  }

  var yard = Yard(plan.sites), logs = List<DayLog>(), arrived = 0
  for at, day in plan.days {
    invariant logs.size == at and (at == 0 or plan.days[at - 1].date <= last)
    invariant rules.are_days_kept(plan, logs, settings.warning)
    invariant logs.all(log => rules.follows_policy(log.stacked, log.cuts, settings, plan.species))
    invariant yard.piles == rules.piles_left(plan, logs)
    invariant yard.used == logs.sum(log => log.cuts.sum(cut => cut.chips.mass))
    invariant rules.is_count_due(plan, at, arrived)
    invariant yard.delivered == plan.deliveries[..arrived].sum(each => each.mass)

    if day.date > last { break }
    yard.age(plan.species, day.air)
    spec aged = yard.piles
    arrived = stack_deliveries(edit yard, plan, at, arrived)
    spec stacked = yard.piles
    temperatures = yard.piles.map(each => each.temperature())
    hot_order = priority.hot_order(plan, day, temperatures, settings.warning)
    var blend = Blend(plan.recipe_on(day.date), day.demand)
    cuts = yard.feed(day.demand, edit blend, hot_order, settings, plan.species)
    logs.push(DayLog {
      day,
      temperatures,
      cuts,
      blend,
      aged: proof_only(aged),
      stacked: proof_only(stacked),
      hot_order: proof_only(hot_order),
    })
  }

  proof rules.mass_due_is_of_the_first(plan, logs.size, arrived)
  proof harm.rules_prevent_harm(plan, logs, settings)
  Run { settings, logs, yard }
}

// Stacks the deliveries of the day at this position, which begin at `first`. Returns where the next
// day's begin.
fn stack_deliveries(edit yard: Yard, plan: Plan, at: Size, first: Size) -> Size {
  proved require at < plan.days.size, rules.is_count_due(plan, at, first)
  claim first <= result and rules.is_count_due(plan, at + 1, result)
  claim rules.is_stacked((old yard).piles, yard.piles, plan, at, plan.deliveries.size)
  claim yard.delivered
    == (old yard).delivered + plan.deliveries[first..result].sum(each => each.mass)
  claim yard.used == (old yard).used

  day = plan.days[at]
  var next = first
  while plan.deliveries.get(next) is some(delivery) and delivery.date <= day.date {
    invariant first <= next <= plan.deliveries.size
    invariant every earlier in 0..next { rules.is_due(plan, earlier, at + 1) }
    invariant rules.is_stacked((old yard).piles, yard.piles, plan, at, next)
    invariant yard.delivered
      == (old yard).delivered + plan.deliveries[first..next].sum(each => each.mass)

    yard.receive(delivery.pile, Layer {
      delivery: next,
      species: delivery.species,
      mass: delivery.mass,
      temperature: delivery.temperature else day.air,
    })

    next += 1
  }

  proof rules.later_deliveries_add_nothing(plan, at, next, plan.deliveries.size)
  next
}

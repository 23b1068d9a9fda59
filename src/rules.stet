// What has to be true of a run, in terms of the plan that the yard manager entered. None of this is
// built into the program. `simulate` is proved to keep it.
import ./pile { Pile }
import ./plan { Plan }
import ./simulation { DayLog, Run }
import ./units { Celsius }
import ./yard

pub spec fn follows_plan(run: Run, plan: Plan) -> Bool {
  run.logs.size <= plan.days.size and every at, log in run.logs {
    log.day == plan.days[at] and is_read(log) and is_dug(log, run.warning)
  }
}

// Each pile's temperature is that of its hottest layer, just before the digging.
pub spec fn is_read(log: DayLog) -> Bool {
  log.temperatures.size == log.stacked.size
    and every at, each in log.stacked { each.has_temperature(log.temperatures[at]) }
}

// The cuts can be made as they're listed. They give the mill what it asked for and no more, or else
// all that the yard had.
pub spec fn is_dug(log: DayLog, warning: Celsius) -> Bool {
  fed = log.cuts.sum(cut => cut.chips.mass)
  yard.can_follow(log.stacked, log.cuts, warning)
    and fed <= log.day.demand
    and (fed == log.day.demand or piles_after(log).all(each => each.layers.is_empty()))
}

pub spec fn piles_after(log: DayLog) -> [Pile] { yard.after_cuts(log.stacked, log.cuts) }

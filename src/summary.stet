// Scores a run by the fiber that it lost and the heat risk that it ran.
part proofs/summary

import ./plan { Plan }
import ./policy { Policy }
import ./settings { Settings }
import ./simulation { DayLog, Run }
import ./units { Celsius, Load, Tenths, Tonnes }

pub data Summary {
  policy: Policy,
  delivered: Tonnes,
  used: Tonnes,
  stored: Tonnes,
  decayed: Tonnes,
  shortfall: Tonnes,
  off_recipe: Tonnes,
  peak: Celsius?,  // none if the yard never had any chips
  hot_pile_days: Size,
  degree_days: Tenths,  // degrees over the warning, added up for every pile and day
}

// The summary has the run's books, and counts each pile on each day that it was over the warning.
spec fn Summary.scores(self, run: Run) -> Bool {
  @policy == run.settings.policy
    and (@delivered, @used, @decayed) == (run.yard.delivered, run.yard.used, run.yard.decayed)
    and @delivered == @stored + @used + @decayed
    and is_peak(@peak, run.logs)
    and @shortfall == run.logs.sum(log => log.day.demand - log.cuts.sum(cut => cut.chips.mass))
    and @off_recipe == run.logs.sum(log => log.blend.excess())
    and @hot_pile_days == hot_days(run.logs, run.settings.warning)
    and @degree_days.units == total_excess(run.logs, run.settings.warning).ceil_div(100)
}

spec fn hot_days(logs: [DayLog], warning: Celsius) -> Int {
  logs.sum(log => log.temperatures.count(each => excess(each, warning) > 0))
}

spec fn total_excess(logs: [DayLog], warning: Celsius) -> Int {
  logs.sum(log => log.temperatures.sum(each => excess(each, warning)))
}

// It's one of the days' readings, and none is higher.
spec fn is_peak(peak: Celsius?, logs: [DayLog]) -> Bool {
  highest = peak else return logs.all(log => log.temperatures.all(each => each is none))
  logs.any(log => log.temperatures.has(peak))
    and logs.all(log => log.temperatures.all(each => excess(each, highest) == 0))
}

// In thousandths of a degree.
spec fn excess(reading: Celsius?, warning: Celsius) -> Int {
  if reading is some(temperature) { max(temperature.units - warning.units, 0) } else { 0 }
}

pub fn summarize(run: Run) -> Summary {
  claim result.scores(run)

  warning = run.settings.warning
  temperatures = run.logs.flat_map(log => log.temperatures.filter_map(each => each))
  hot = temperatures.filter(temperature => temperature > warning)
  prove is_peak(temperatures.max(), run.logs) by { readings_by_day(run.logs) }
  prove hot.size == hot_days(run.logs, warning)
      and hot.sum(each => each - warning).units == total_excess(run.logs, warning) by {
    hot_readings_by_day(run.logs, warning)
  }

  Summary {
    policy: run.settings.policy,
    delivered: run.yard.delivered,
    used: run.yard.used,
    stored: run.yard.stored(),
    decayed: run.yard.decayed,
    shortfall: run.logs.sum(log => log.shortfall()),
    off_recipe: run.logs.sum(log => log.blend.off_recipe()),
    peak: temperatures.max(),
    hot_pile_days: hot.size,
    degree_days: units.round_up(hot.sum(temperature => temperature - warning)),
  }
}

// Runs the whole plan under each policy.
pub fn compare(plan: Plan, warning: Celsius, stay: Load) -> List<Summary> {
  claim result.size == Policy.all.size and every at, policy in Policy.all {
    result[at].scores(
      simulation.simulate(plan, Settings { policy, warning, stay }, plan.last_date())
    )
  }

  Policy.all.map(policy => {
    summarize(simulation.simulate(plan, Settings { policy, warning, stay }, plan.last_date()))
  })
}

// Heat risk counts before fiber, since a fire costs more than decay.
pub fn recommended(summaries: [Summary]) -> Summary {
  require not summaries.is_empty()
  claim summaries.has(result)
  claim every other in summaries {
    result.degree_days < other.degree_days
      or (result.degree_days == other.degree_days and result.decayed <= other.decayed)
  }

  summaries.min_by(each => (each.degree_days, each.decayed)) else panic("there's a summary")
}

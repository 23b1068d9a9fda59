// Steps a yard through a plan's days under one policy.
import time { Date }
import ./pile { Layer }
import ./plan { Day, Plan }
import ./policy { Policy }
import ./units { Celsius, Tonnes }
import ./yard { Cut, Yard }

pub data DayLog {
  day: Day,
  temperatures: List<Celsius?>,  // of each pile, just before the digging
  cuts: List<Cut>,
}

pub fn DayLog.fed(self) -> Tonnes { @cuts.sum(cut => cut.chips.mass) }
pub fn DayLog.shortfall(self) -> Tonnes { @day.demand - @fed() }

// `yard` is as it was left after the last day's digging.
pub data Run { policy: Policy, warning: Celsius, logs: List<DayLog>, yard: Yard }

// Each day, the stored chips age, the deliveries are stacked, and then the mill is fed. Aging comes
// first so that the run doesn't end with heat that no day's temperatures would show.
pub fn simulate(plan: Plan, policy: Policy, warning: Celsius, last: Date) -> Run {
  // All that the books call used is in some day's feed.
  claim result.yard.used == result.logs.sum(log => log.cuts.sum(cut => cut.chips.mass))

  var yard = Yard(plan.sites), logs = List<DayLog>(), arrived = 0
  for day in plan.days {
    if day.date > last { break }
    yard.age(plan.curves, day.air)
    while plan.deliveries.get(arrived) is some(delivery) and delivery.date <= day.date {
      yard.receive(delivery.pile, Layer {
        delivery: arrived,
        species: delivery.species,
        mass: delivery.mass,
        temperature: delivery.temperature else day.air,
      })

      arrived += 1
    }

    temperatures = yard.piles.map(each => each.temperature())
    cuts = yard.feed(day.demand, policy, warning, plan.curves)
    logs.push(DayLog { day, temperatures, cuts })
  }

  Run { policy, warning, logs, yard }
}

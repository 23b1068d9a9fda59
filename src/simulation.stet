// Steps a yard through a plan's days under one policy.
import time { Date }
import ./pile { Layer, Pile }
import ./plan { Day, Plan }
import ./policy { Policy }
import ./rules
import ./units { Celsius, Tonnes }
import ./yard { Cut, Yard }

pub data DayLog {
  day: Day,
  temperatures: List<Celsius?>,  // of each pile, just before the digging
  cuts: List<Cut>,
  stacked: ProofOnly<List<Pile>>,  // the piles just before the digging
}

pub fn DayLog.fed(self) -> Tonnes { @cuts.sum(cut => cut.chips.mass) }
pub fn DayLog.shortfall(self) -> Tonnes { @day.demand - @fed() }

// `yard` is as it was left after the last day's digging.
pub data Run { policy: Policy, warning: Celsius, logs: List<DayLog>, yard: Yard }

// Each day, the stored chips age, the deliveries are stacked, and then the mill is fed. Aging comes
// first so that the run doesn't end with heat that no day's temperatures would show.
pub fn simulate(plan: Plan, policy: Policy, warning: Celsius, last: Date) -> Run {
  claim rules.follows_plan(result, plan)
  claim result.policy == policy and result.warning == warning

  // It covers each day up to `last`, and no others.
  claim every at, day in plan.days { (at < result.logs.size) == (day.date <= last) }

  // All that the books call used is in some day's feed.
  claim result.yard.used == result.logs.sum(log => log.cuts.sum(cut => cut.chips.mass))

  var yard = Yard(plan.sites), logs = List<DayLog>(), arrived = 0
  for at, day in plan.days {
    invariant logs.size == at
    invariant every earlier, log in logs {
      log.day == plan.days[earlier]
        and log.day.date <= last
        and rules.is_read(log)
        and rules.is_dug(log, warning)
    }

    if day.date > last { break }
    yard.age(plan.curves, day.air)
    while plan.deliveries.get(arrived) is some(delivery) and delivery.date <= day.date {
      yard.receive(delivery.pile, Layer {
        delivery: arrived,
        species: delivery.species,
        mass: delivery.mass,
        temperature: delivery.temperature else day.air,
      })

      arrived += 1
    }

    temperatures = yard.piles.map(each => each.temperature())
    spec stacked = yard.piles
    cuts = yard.feed(day.demand, policy, warning, plan.curves)
    logs.push(DayLog { day, temperatures, cuts, stacked: proof_only(stacked) })
  }

  Run { policy, warning, logs, yard }
}

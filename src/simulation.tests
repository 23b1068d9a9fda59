import ./pile { Equipment, Site }
import ./plan { Delivery }
import ./policy { Policy }
import ./samples { june, level_species, north, under }
import ./units { Load, Percent, Reading }

// Two piles, and one species. The days begin on 10 June, and the air is at 20 °C.
pub fn plan_of(
  equipment: Equipment,
  rate: Percent,
  deliveries: [Delivery],
  demands: [Load],
) -> Plan {
  Plan {
    sites: [north(equipment), Site { name: "South", equipment: :top, area: 50, venting: 0 }],
    species: [level_species(rate)],
    deliveries: deliveries.sorted_by(delivery => delivery.date),
    days: List.filled_by(demands.size, at => Day {
      date: june(10 + at),
      air: 20,
      demand: demands[at],
    }),
  }
}

// A delivery of pine, on a day of June.
pub fn arrival(day: Int, mass: Load, temperature: Reading? = none, pile: Size = 0) -> Delivery {
  Delivery { name: "", date: june(day), species: 0, pile, mass, temperature }
}

test "chips can be dug on the day that they arrive, and age from the next" {
  plan = plan_of(:top, 0.1, [arrival(11, 1700)], [5, 100, 0])
  run = simulate(plan, under(:oldest), june(12))
  expect run.logs.map(log => log.fed()) == [0, 100, 0]
  expect run.logs.map(log => log.shortfall()) == [5, 0, 0]
  expect run.logs.map(log => log.temperatures[0]) == [none, some(20), some(23.171)]
  expect run.yard.decayed == 1.6
}

test "opening stock starts with the mass and the temperature that were given" {
  run = simulate(plan_of(:top, 0.1, [arrival(1, 500, 48)], [0]), under(:oldest), june(10))
  expect run.logs[0].temperatures[0] == 48 and run.yard.stored() == 500
}

test "a run can stop early" {
  plan = plan_of(:top, 0, [arrival(10, 50), arrival(12, 70)], [1, 1, 1])
  run = simulate(plan, under(:oldest), june(11))
  expect run.logs.size == 2 and run.yard.delivered == 50
}

test "the largest demand is met from the largest deliveries" {
  plan =
    plan_of(:bottom, 0, [arrival(10, 1_000_000), arrival(10, 999_999.999)], [1_000_000, 1_000_000])
  run = simulate(plan, under(each(Policy.all)), june(11))
  expect run.logs.map(log => log.fed()) == [1_000_000, 999_999.999]
  expect run.logs.map(log => log.shortfall()) == [0, 0.001]
}

test "deliveries are stacked in order on their own piles, and an empty truck makes no layer" {
  deliveries = [
    arrival(11, 4),
    arrival(10, 1, none, 1),
    arrival(10, 0),
    arrival(2, 2, 30),
    arrival(10, 3),
  ]
  run = simulate(plan_of(:top, 0, deliveries, [0, 0]), under(:oldest), june(11))
  expect run.yard.piles.map(each => each.layers.map(layer => "{layer.mass}").join(" "))
    == ["2.000 3.000 4.000", "1.000"]
}

type ArrivalDay = Int where 8 <= it <= 15

test "every delivery is booked, and none is fed early or for more than it weighed" (
  equipment: Equipment,
  policy: Policy,
  rate: Percent,
  arrivals: List<(ArrivalDay, Load, Reading?, Bool)>,
  demands: [Load; 6],
) {
  deliveries = arrivals.map(((day, mass, temperature, is_south)) => {
    arrival(day, mass, temperature, if is_south { 1 } else { 0 })
  })

  plan = plan_of(equipment, rate, deliveries, demands)
  run = simulate(plan, under(policy), plan.last_date())
  expect run.yard.delivered == deliveries.sum(delivery => delivery.mass)
  var left = plan.deliveries.map(delivery => Tonnes(delivery.mass))
  for log in run.logs {
    for cut in log.cuts {
      source = plan.deliveries[cut.chips.delivery]
      expect source.date <= log.day.date and source.pile == cut.choice.face.pile
      left[cut.chips.delivery] -= cut.chips.mass
    }
  }

  expect left.all(mass => mass >= 0)
  expect left.sum() == run.yard.stored() + run.yard.decayed
}

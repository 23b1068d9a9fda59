import ./pile { Equipment, Site }
import ./plan { Delivery }
import ./policy { Choice }
import ./recipe { Part, Recipe }
import ./samples { june, level_curve, north }
import ./units { AnyPercent, Load, Percent, Reading }

// Two piles, and one species. The days begin on 10 June, and the air is at 20 °C.
fn plan_of(equipment: Equipment, rate: Percent, deliveries: [Delivery], demands: [Load]) -> Plan {
  Plan {
    sites: [north(equipment), Site { name: "South", equipment: :top, area: 50, venting: 0 }],
    species: ["pine"],
    curves: [level_curve(rate)],
    deliveries: deliveries.sorted_by(delivery => delivery.date),
    days: List.filled_by(demands.size, at => Day {
      date: june(10 + at),
      air: 20,
      demand: demands[at],
    }),
  }
}

// A delivery of pine, on a day of June.
fn arrival(day: Int, mass: Load, temperature: Reading? = none, pile: Size = 0) -> Delivery {
  Delivery { name: "", date: june(day), species: 0, pile, mass, temperature }
}

test "chips can be dug on the day that they arrive, and age from the next" {
  plan = plan_of(:top, 0.1, [arrival(11, 1700)], [5, 100, 0])
  run = simulate(plan, :oldest, 55, 0, june(12))
  expect run.logs.map(log => log.fed()) == [0, 100, 0]
  expect run.logs.map(log => log.shortfall()) == [5, 0, 0]
  expect run.logs.map(log => log.temperatures[0]) == [none, some(20), some(23.171)]
  expect run.yard.decayed == 1.6
}

test "opening stock starts with the mass and the temperature that were given" {
  run = simulate(plan_of(:top, 0.1, [arrival(1, 500, 48)], [0]), :oldest, 55, 0, june(10))
  expect run.logs[0].temperatures[0] == 48 and run.yard.stored() == 500
}

test "a run can stop early" {
  plan = plan_of(:top, 0, [arrival(10, 50), arrival(12, 70)], [1, 1, 1])
  run = simulate(plan, :oldest, 55, 0, june(11))
  expect run.logs.size == 2 and run.yard.delivered == 50
}

test "the largest demand is met from the largest deliveries" {
  plan =
    plan_of(:bottom, 0, [arrival(10, 1_000_000), arrival(10, 999_999.999)], [1_000_000, 1_000_000])
  run = simulate(plan, each(Policy.all), 55, 0, june(11))
  expect run.logs.map(log => log.fed()) == [1_000_000, 999_999.999]
  expect run.logs.map(log => log.shortfall()) == [0, 0.001]
}

test "a pile comes first from a thousandth of a degree over the run's warning" {
  warning: Reading = each(-5, 55, 120)
  over: Celsius = each(0, 0.001)
  plan = plan_of(:top, 0, [arrival(10, 9, -10), arrival(10, 9, warning + over, 1)], [1])
  choice = simulate(plan, :oldest, warning, 0, june(10)).logs[0].cuts[0].choice
  expect (choice.face.pile, choice.reason is :heat) == if over > 0 { (1, true) } else { (0, false) }
}

test "deliveries are stacked in order on their own piles, and an empty truck makes no layer" {
  deliveries = [
    arrival(11, 4),
    arrival(10, 1, none, 1),
    arrival(10, 0),
    arrival(2, 2, 30),
    arrival(10, 3),
  ]
  run = simulate(plan_of(:top, 0, deliveries, [0, 0]), :oldest, 55, 0, june(11))
  expect run.yard.piles.map(each => each.layers.map(layer => "{layer.mass}").join(" "))
    == ["2.000 3.000 4.000", "1.000"]
}

type ArrivalDay = Int where 8 <= it <= 15

test "every delivery is booked, and none is fed early or for more than it weighed" (
  equipment: Equipment,
  policy: Policy,
  rate: Percent,
  arrivals: List<(ArrivalDay, Load, Reading?, Bool)>,
  demands: [Load; 6],
) {
  deliveries = arrivals.map(((day, mass, temperature, is_south)) => {
    arrival(day, mass, temperature, if is_south { 1 } else { 0 })
  })

  plan = plan_of(equipment, rate, deliveries, demands)
  run = simulate(plan, policy, 55, 0, plan.last_date())
  expect run.yard.delivered == deliveries.sum(delivery => delivery.mass)
  var left = plan.deliveries.map(delivery => Tonnes(delivery.mass))
  for log in run.logs {
    for cut in log.cuts {
      source = plan.deliveries[cut.chips.delivery]
      expect source.date <= log.day.date and source.pile == cut.choice.face.pile
      left[cut.chips.delivery] -= cut.chips.mass
    }
  }

  expect left.all(mass => mass >= 0)
  expect left.sum() == run.yard.stored() + run.yard.decayed
}

// Masses and temperatures are drawn from so few that they often tie, or just meet a limit.
type FewTonnes = Int where 0 <= it <= 6
type NearWarning = Int where 53 <= it <= 59
type OneOfThree = Int where 0 <= it <= 2

data Truck { pile: OneOfThree, mass: FewTonnes }

fn tonnes(whole: FewTonnes) -> Load { Tonnes.units(whole * 1000) }

// One day in a yard of three piles. The opening stock is near the warning, and the day's own
// deliveries are as cool as the air.
fn warm_yard(
  equipment: [Equipment; 3],
  stock: [(Truck, NearWarning)],
  fresh: [Truck],
  demand: FewTonnes,
) -> Plan {
  deliveries = stock.map(((truck, degrees)) => {
    arrival(1, tonnes(truck.mass), Celsius.units(degrees * 1000), truck.pile)
  }) + fresh.map(truck => arrival(10, tonnes(truck.mass), none, truck.pile))

  sites = equipment.map(each => Site { name: "", equipment: each, area: 100, venting: 3 })
  Plan { ..plan_of(:top, 0, deliveries, [tonnes(demand)]), sites }
}

test "no day goes on lifting fresh chips while a hot pile that they can't cover is left" (
  equipment: [Equipment; 3],
  stock: [(Truck, NearWarning); 8],
  fresh: [Truck; 3],
  demand: FewTonnes,
) {
  plan = warm_yard(equipment, stock, fresh, demand)
  run = simulate(plan, each(Policy.all), 55, 0, june(10))
  lifted = run.logs[0].cuts.filter(cut => {
    plan.deliveries[cut.chips.delivery].date == june(10) and equipment[cut.choice.face.pile] == :top
  })

  for at, left in run.yard.piles {
    is_in_reach = equipment[at] != :top or fresh.all(truck => truck.pile != at)
    if demand > 0 and is_in_reach and left.layers.any(layer => layer.temperature > 55) {
      expect lifted.sum(cut => cut.chips.mass) < tonnes(demand)
    }
  }
}

test "a day's digging for heat visits no pile twice" (
  equipment: [Equipment; 3],
  stock: [(Truck, NearWarning); 12],
  fresh: [Truck; 3],
) {
  plan = warm_yard(equipment, stock, fresh, 6)
  cuts = simulate(plan, each(Policy.all), 55, 0, june(10)).logs[0].cuts
  var visits = cuts.filter(cut => cut.choice.reason is :heat).map(cut => cut.choice.face.pile)
  visits.dedup()
  expect visits.size == Set.of(visits).size
}

type Half = Int where 0 <= it <= 50

test "a recipe and a stay change neither the cuts for heat nor how much the mill gets" (
  equipment: [Equipment; 3],
  stock: [(Truck, NearWarning); 8],
  species: [OneOfThree; 8],
  percents: [Half; 2],
  demand: FewTonnes,
  stay: FewTonnes,
) {
  var free = warm_yard(equipment, stock, [], demand)
  free.curves = List.filled(3, free.curves[0])
  for at, each in species { free.deliveries[at].species = each }
  parts = List.filled_by(2, at => Part {
    species: at,
    percent: AnyPercent.units(percents[at] * 10_000_000),
  })

  bound = Plan { ..free, recipes: some([Recipe { from: june(10), parts }]) }
  policy = each(Policy.all)
  warning: Celsius = each(55, 58)
  without = simulate(free, policy, warning, 0, june(10)).logs[0]
  log = simulate(bound, policy, warning, each(0, tonnes(stay)), june(10)).logs[0]
  expect heat_cuts(log) == heat_cuts(without) and log.fed() == without.fed()
}

fn heat_cuts(log: DayLog) -> List<(Choice, Layer)> {
  log.cuts.filter(cut => cut.choice.reason is :heat).map(cut => (cut.choice, cut.chips))
}

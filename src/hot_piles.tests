// Piles that are over the warning, and so are dug first.
import server/scenarios { CommandResult }
import ./input { Sheets }
import ./main { run_on }
import ./pile { Equipment, Layer, Site }
import ./plan { Plan }
import ./policy { Choice, Policy, chosen }
import ./priority
import ./recipe { Part, Recipe }
import ./samples { june, june_yard, pile_of, pine, under }
import ./simulation { DayLog, arrival, plan_of, simulate }
import ./units { AnyPercent, Celsius, Load, Reading, Tonnes }
import ./yard { fed, yard_of }

// The day's order

// Returns the order for the plan's last day, with the warning at 55 °C.
fn order_of(sheets: Sheets, readings: [Celsius?]) -> List<Size> {
  plan = input.parse(sheets).plan
  priority.hot_order(plan, plan.days[plan.days.size - 1], readings, 55)
}

// Both piles are hot, and South is the hotter. The mill needs 100 t on 2 June.
fn south_goes_last(sheets: Sheets) -> Bool { order_of(sheets, [some(64), some(58)]) == [1, 0] }

fn two_pile_yard(deliveries: Str, south: Str = "top") -> Sheets {
  june_yard("South,{south},100,\nNorth,top,100,", [0, 100], deliveries)
}

test "the highest reading comes first, unrounded, and the earlier pile in a tie" {
  piles = ["A", "B", "C", "D", "E", "F"].map(name => "{name},{each("top", "both")},100,").join("\n")
  readings: List<Celsius?> = [some(60.001), some(70), none, some(55), some(70), some(60.002)]
  expect order_of(june_yard(piles, [100], ""), readings) == [1, 4, 5, 0]
}

test "buried piles go by their readings too" {
  deliveries = "a,2027-06-01,pine,A,9,\nb,2027-06-01,pine,B,9,\nc,2027-06-01,pine,C,9,"
  sheets = june_yard("A,top,100,\nB,top,100,\nC,top,100,\nD,top,100,", [9], deliveries)
  expect order_of(sheets, [some(60), some(70), some(70), some(56)]) == [3, 1, 2, 0]
}

test "it takes the whole of that day's demand, on that day and on that pile, to bury it" {
  expect south_goes_last(two_pile_yard("a,2027-06-02,pine,South,60,\nb,2027-06-02,pine,South,40,"))
  expect not south_goes_last(two_pile_yard("a,2027-06-02,pine,South,99.999,"))
  expect not south_goes_last(two_pile_yard("a,2027-06-01,pine,South,100,"))
  expect not south_goes_last(
    two_pile_yard("a,2027-06-02,pine,South,60,\nb,2027-06-02,pine,North,40,")
  )
}

test "a pile that can be dug from the bottom is never buried" {
  expect not south_goes_last(two_pile_yard("a,2027-06-02,pine,South,100,", each("bottom", "both")))
}

test "one delivery over the warning keeps a pile from being buried, unless it's an empty truck" {
  cool = "a,2027-06-02,pine,South,100,55"
  expect south_goes_last(two_pile_yard(cool))
  expect not south_goes_last(two_pile_yard("{cool}\nb,2027-06-02,pine,South,0.001,55.001"))
  expect south_goes_last(two_pile_yard("{cool}\nb,2027-06-02,pine,South,0,90"))
}

test "a delivery with no temperature is over the warning if the air is" {
  weather = "date,air_c\n2027-06-01,20\n2027-06-02,55.001"
  expect not south_goes_last(Sheets { ..two_pile_yard("a,2027-06-02,pine,South,100,"), weather })
}

// Where each cut is made

test "a pile with a covered layer over the warning comes first, whatever the policy" {
  piles = [
    pile_of(:both, [pine(0, 10, 30), pine(9, 10, 30)]),
    pile_of(:top, [pine(1, 10, 55.001), pine(2, 10, 0)]),
  ]

  expect chosen(piles, each(Policy.all), [1]) == "1 top heat"
}

test "a pile that's exactly at the warning isn't over it" {
  piles = [pile_of(:top, [pine(0, 10, 30)]), pile_of(:top, [pine(1, 10, 55)])]
  expect chosen(piles, :oldest, [1]) == "0 top wanted"
}

test "the first pile in the order that's still hot comes first, even if another is hotter" {
  piles = [
    pile_of(:top, [pine(0, 10, 70)]),
    pile_of(:bottom, [pine(1, 10, 60)]),
    pile_of(:top, [pine(2, 10, 50)]),
    pile_of(:top, []),
  ]

  expect chosen(piles, each(Policy.all), [3, 2, 1, 0]) == "1 bottom heat"
}

test "a hot pile is dug from the end with the least mass in the way" {
  near_top = pile_of(:both, [pine(0, 50, 20), pine(1, 10, 70), pine(2, 20, 20), pine(3, 20, 20)])
  near_bottom = pile_of(:both, [pine(0, 20, 20), pine(1, 20, 20), pine(2, 10, 70), pine(3, 50, 20)])
  halfway = pile_of(:both, [pine(0, 20, 20), pine(1, 10, 70), pine(2, 20, 20)])
  expect chosen([near_top], :oldest, [0]) == "0 top heat"
  expect chosen([near_bottom], :newest, [0]) == "0 bottom heat"
  expect chosen([halfway], :newest, [0]) == "0 bottom heat"
}

test "the policy takes over once the hot layer is out" {
  var yard = yard_of([:bottom, :top], [(0, 10, 20), (1, 10, 20), (1, 10, 60), (1, 10, 20)])
  expect fed(edit yard, 25, :oldest, [1]) == [(3, 10), (2, 10), (0, 5)]
}

test "a second hot pile doesn't wait for the first to be emptied" {
  var yard = yard_of([:top, :top], [(0, 10, 20), (0, 10, 70), (1, 10, 60)])
  expect fed(edit yard, 25, each(Policy.all), [0, 1]) == [(1, 10), (2, 10), (0, 5)]
}

// Whole days

test "a pile comes first from a thousandth of a degree over the run's warning" {
  warning: Reading = each(-5, 55, 120)
  over: Celsius = each(0, 0.001)
  plan = plan_of(:top, 0, [arrival(10, 9, -10), arrival(10, 9, warning + over, 1)], [1])
  choice = simulate(plan, under(:oldest, warning), june(10)).logs[0].cuts[0].choice
  expect (choice.face.pile, choice.reason is :heat) == if over > 0 { (1, true) } else { (0, false) }
}

// Masses and temperatures are drawn from so few that they often tie, or just meet a limit.
type FewTonnes = Int where 0 <= it <= 6
type NearWarning = Int where 53 <= it <= 59
type OneOfThree = Int where 0 <= it <= 2

data Truck { pile: OneOfThree, mass: FewTonnes }

fn tonnes(whole: FewTonnes) -> Load { Tonnes.units(whole * 1000) }

// One day in a yard of three piles. The opening stock is near the warning, and the day's own
// deliveries are as cool as the air.
fn warm_yard(
  equipment: [Equipment; 3],
  stock: [(Truck, NearWarning)],
  fresh: [Truck],
  demand: FewTonnes,
) -> Plan {
  deliveries = stock.map(((truck, degrees)) => {
    arrival(1, tonnes(truck.mass), Celsius.units(degrees * 1000), truck.pile)
  }) + fresh.map(truck => arrival(10, tonnes(truck.mass), none, truck.pile))

  sites = equipment.map(each => Site { name: "", equipment: each, area: 100, venting: 3 })
  Plan { ..plan_of(:top, 0, deliveries, [tonnes(demand)]), sites }
}

test "no day goes on lifting fresh chips while a hot pile that they can't cover is left" (
  equipment: [Equipment; 3],
  stock: [(Truck, NearWarning); 8],
  fresh: [Truck; 3],
  demand: FewTonnes,
) {
  plan = warm_yard(equipment, stock, fresh, demand)
  run = simulate(plan, under(each(Policy.all)), june(10))
  lifted = run.logs[0].cuts.filter(cut => {
    plan.deliveries[cut.chips.delivery].date == june(10) and equipment[cut.choice.face.pile] == :top
  })

  for at, left in run.yard.piles {
    is_in_reach = equipment[at] != :top or fresh.all(truck => truck.pile != at)
    if demand > 0 and is_in_reach and left.layers.any(layer => layer.temperature > 55) {
      expect lifted.sum(cut => cut.chips.mass) < tonnes(demand)
    }
  }
}

test "a day's digging for heat visits no pile twice" (
  equipment: [Equipment; 3],
  stock: [(Truck, NearWarning); 12],
  fresh: [Truck; 3],
) {
  plan = warm_yard(equipment, stock, fresh, 6)
  cuts = simulate(plan, under(each(Policy.all)), june(10)).logs[0].cuts
  var visits = cuts.filter(cut => cut.choice.reason is :heat).map(cut => cut.choice.face.pile)
  visits.dedup()
  expect visits.size == Set.of(visits).size
}

type Half = Int where 0 <= it <= 50

test "a recipe and a stay change neither the cuts for heat nor how much the mill gets" (
  equipment: [Equipment; 3],
  stock: [(Truck, NearWarning); 8],
  species: [OneOfThree; 8],
  percents: [Half; 2],
  demand: FewTonnes,
  stay: FewTonnes,
) {
  var free = warm_yard(equipment, stock, [], demand)
  free.species = List.filled(3, free.species[0])
  for at, each in species { free.deliveries[at].species = each }
  parts = List.filled_by(2, at => Part {
    species: at,
    percent: AnyPercent.units(percents[at] * 10_000_000),
  })

  bound = Plan { ..free, recipes: some([Recipe { from: june(10), parts }]) }
  policy = each(Policy.all)
  warning: Celsius = each(55, 58)
  without = simulate(free, under(policy, warning), june(10)).logs[0]
  log = simulate(bound, under(policy, warning, each(0, tonnes(stay))), june(10)).logs[0]
  expect heat_cuts(log) == heat_cuts(without) and log.fed() == without.fed()
}

fn heat_cuts(log: DayLog) -> List<(Choice, Layer)> {
  log.cuts.filter(cut => cut.choice.reason is :heat).map(cut => (cut.choice, cut.chips))
}

// What the commands print

// South is the hotter pile, and gets just what the mill needs each day.
fn buried_yard() -> Sheets {
  june_yard(
    piles: "South,top,2000,1\nNorth,bottom,300,1",
    demands: [600, 600, 600, 600],
    deliveries: """
      S-1,2027-05-01,pine,South,6000,64
      N-1,2027-05-02,pine,North,1700,58
      D-1,2027-06-01,pine,South,600,
      D-2,2027-06-02,pine,South,600,
      D-3,2027-06-03,pine,South,600,
      D-4,2027-06-04,pine,South,600,
      """,
  )
}

test "a hot pile doesn't wait while fresh chips are lifted off a hotter one" with scenarios {
  expected = """
    Digging orders under the oldest policy, with a warning over 55.0 °C

    2027-06-01: the mill needs 600.000 t
      HOT: South is at 64.0 °C, and today's deliveries put 600.000 t on it
      HOT: North is at 58.0 °C
      1. Dig 600.000 t from the bottom of North, which is too hot
         N-1  of 2027-05-02  pine  600.000 t  58.0 °C

    2027-06-02: the mill needs 600.000 t
      HOT: South is at 65.4 °C, and today's deliveries put 600.000 t on it
      HOT: North is at 59.2 °C
      1. Dig 600.000 t from the bottom of North, which is too hot
         N-1  of 2027-05-02  pine  600.000 t  59.2 °C

    2027-06-03: the mill needs 600.000 t
      HOT: South is at 66.8 °C, and today's deliveries put 600.000 t on it
      HOT: North is at 60.4 °C
      1. Dig 499.213 t from the bottom of North, which is too hot
         N-1  of 2027-05-02  pine  499.213 t  60.4 °C
      2. Dig 100.787 t from the top of South, which is too hot
         D-3  of 2027-06-03  pine  100.787 t  20.0 °C

    2027-06-04: the mill needs 600.000 t
      HOT: South is at 68.3 °C, and today's deliveries put 600.000 t on it
      1. Dig 600.000 t from the top of South, which is too hot
         D-4  of 2027-06-04  pine  600.000 t  20.0 °C

    So far: 10,100.000 t delivered = 7,687.881 stored + 2,400.000 used + 12.119 decayed

    """

  expect run_on(buried_yard(), "orders yard --policy oldest") == CommandResult { stdout: expected }
}

test "compare scores the days with a buried pile dug last" with scenarios {
  expected = """
    Reclaim policies from 2027-06-01 to 2027-06-04, with a warning over 55.0 °C

    policy   fiber lost, t  of delivered     peak  hot pile-days  degree-days  mill short, t
    oldest          12.119         0.12%  68.3 °C              7         56.9          0.000
    newest          12.119         0.12%  68.3 °C              7         56.9          0.000
    hottest         12.119         0.12%  68.3 °C              7         56.9          0.000
    fastest         12.119         0.12%  68.3 °C              7         56.9          0.000

    policy   delivered, t   = stored     + used  + decayed
    oldest     10,100.000  7,687.881  2,400.000     12.119
    newest     10,100.000  7,687.881  2,400.000     12.119
    hottest    10,100.000  7,687.881  2,400.000     12.119
    fastest    10,100.000  7,687.881  2,400.000     12.119

    Recommended: oldest (fewest degree-days over the warning, then least fiber lost)

    """

  expect run_on(buried_yard(), "compare yard") == CommandResult { stdout: expected }
}

test "a pile that gets a kilogram less than the demand isn't buried" with scenarios {
  sheets = june_yard(piles: "South,top,2000,\nNorth,bottom,300,", demands: [600], deliveries: """
    S-1,2027-05-01,pine,South,6000,64
    N-1,2027-05-02,pine,North,1700,58
    D-1,2027-06-01,pine,South,300,
    D-2,2027-06-01,pine,South,299.999,
    """)

  expected = """
    Digging orders under the oldest policy, with a warning over 55.0 °C

    2027-06-01: the mill needs 600.000 t
      HOT: South is at 64.0 °C, and today's deliveries put 599.999 t on it
      HOT: North is at 58.0 °C
      1. Dig 600.000 t from the top of South, which is too hot
         D-2  of 2027-06-01  pine  299.999 t  20.0 °C
         D-1  of 2027-06-01  pine  300.000 t  20.0 °C
         S-1  of 2027-05-01  pine    0.001 t  64.0 °C

    So far: 8,299.999 t delivered = 7,699.999 stored + 600.000 used + 0.000 decayed

    """

  expect run_on(sheets, "orders yard --policy oldest") == CommandResult { stdout: expected }
}

test "two hot piles of thin layers don't take turns" with scenarios {
  sheets = june_yard(
    piles: "A,top,500,\nB,bottom,500,\nC,bottom,500,",
    demands: [130],
    deliveries: """
      C-1,2027-04-01,pine,C,500,30
      A-0,2027-05-01,pine,A,100,55
      A-1,2027-05-02,pine,A,20,56
      A-2,2027-05-03,pine,A,20,58
      A-3,2027-05-04,pine,A,20,60
      B-1,2027-05-05,pine,B,20,59
      B-2,2027-05-06,pine,B,20,57
      B-3,2027-05-07,pine,B,100,40
      """,
  )

  expected = """
    Digging orders under the oldest policy, with a warning over 55.0 °C

    2027-06-01: the mill needs 130.000 t
      HOT: A is at 60.0 °C
      HOT: B is at 59.0 °C
      1. Dig 60.000 t from the top of A, which is too hot
         A-3  of 2027-05-04  pine  20.000 t  60.0 °C
         A-2  of 2027-05-03  pine  20.000 t  58.0 °C
         A-1  of 2027-05-02  pine  20.000 t  56.0 °C
      2. Dig 40.000 t from the bottom of B, which is too hot
         B-1  of 2027-05-05  pine  20.000 t  59.0 °C
         B-2  of 2027-05-06  pine  20.000 t  57.0 °C
      3. Dig 30.000 t from the bottom of C
         C-1  of 2027-04-01  pine  30.000 t  30.0 °C

    So far: 800.000 t delivered = 670.000 stored + 130.000 used + 0.000 decayed

    """

  expect run_on(sheets, "orders yard --policy oldest") == CommandResult { stdout: expected }
}

test "piles that aren't buried come first, and each group goes by its readings" with scenarios {
  sheets = june_yard(
    piles: "A,top,500,\nB,top,500,\nC,both,500,\nD,top,500,\nE,bottom,500,",
    demands: [200],
    deliveries: """
      A-1,2027-05-01,pine,A,50,80
      B-1,2027-05-02,pine,B,50,85
      C-1,2027-05-03,pine,C,30,60
      E-1,2027-05-04,pine,E,30,60
      A-2,2027-06-01,pine,A,300,
      B-2,2027-06-01,pine,B,100,55
      B-3,2027-06-01,pine,B,100,
      C-2,2027-06-01,pine,C,200,
      D-1,2027-06-01,pine,D,160,
      D-2,2027-06-01,pine,D,40,57
      """,
  )

  expected = """
    Digging orders under the oldest policy, with a warning over 55.0 °C

    2027-06-01: the mill needs 200.000 t
      HOT: A is at 80.0 °C, and today's deliveries put 300.000 t on it
      HOT: B is at 85.0 °C, and today's deliveries put 200.000 t on it
      HOT: C is at 60.0 °C, and today's deliveries put 200.000 t on it
      HOT: D is at 57.0 °C, and today's deliveries put 200.000 t on it
      HOT: E is at 60.0 °C
      1. Dig 30.000 t from the bottom of C, which is too hot
         C-1  of 2027-05-03  pine  30.000 t  60.0 °C
      2. Dig 30.000 t from the bottom of E, which is too hot
         E-1  of 2027-05-04  pine  30.000 t  60.0 °C
      3. Dig 40.000 t from the top of D, which is too hot
         D-2  of 2027-06-01  pine  40.000 t  57.0 °C
      4. Dig 100.000 t from the top of B, which is too hot
         B-3  of 2027-06-01  pine  100.000 t  20.0 °C

    So far: 1,060.000 t delivered = 860.000 stored + 200.000 used + 0.000 decayed

    """

  expect run_on(sheets, "orders yard --policy oldest") == CommandResult { stdout: expected }
}

test "opening stock buries no pile, and nothing buries one that's dug from the bottom"
    with scenarios {
  sheets = june_yard(piles: "South,top,2000,\nNorth,bottom,300,", demands: [400], deliveries: """
    S-1,2027-05-01,pine,South,1000,64
    N-1,2027-05-02,pine,North,500,58
    S-2,2027-05-31,pine,South,400,20
    N-2,2027-06-01,pine,North,400,
    """)

  expected = """
    Digging orders under the newest policy, with a warning over 55.0 °C

    2027-06-01: the mill needs 400.000 t
      HOT: South is at 64.0 °C
      HOT: North is at 58.0 °C, and today's deliveries put 400.000 t on it
      1. Dig 400.000 t from the top of South, which is too hot
         S-2  of 2027-05-31  pine  400.000 t  20.0 °C

    So far: 2,300.000 t delivered = 1,900.000 stored + 400.000 used + 0.000 decayed

    """

  expect run_on(sheets, "orders yard --policy newest") == CommandResult { stdout: expected }
}

test "a pile reads as over the warning just when it's dug for heat" with scenarios {
  sheets = june_yard(piles: "A,top,500,\nB,both,500,", demands: [70], deliveries: """
    A1,2027-05-01,pine,A,100,55
    B1,2027-05-02,pine,B,30.001,20
    B2,2027-05-03,pine,B,10,55.001
    B3,2027-05-04,pine,B,30,20
    """)

  expected = """
    Digging orders under the oldest policy, with a warning over 55.0 °C

    2027-06-01: the mill needs 70.000 t
      HOT: B is at 55.1 °C
      1. Dig 40.000 t from the top of B, which is too hot
         B3  of 2027-05-04  pine  30.000 t  20.0 °C
         B2  of 2027-05-03  pine  10.000 t  55.1 °C
      2. Dig 30.000 t from the top of A
         A1  of 2027-05-01  pine  30.000 t  55.0 °C

    So far: 170.001 t delivered = 100.001 stored + 70.000 used + 0.000 decayed

    """

  expect run_on(sheets, "orders yard --policy oldest") == CommandResult { stdout: expected }
}

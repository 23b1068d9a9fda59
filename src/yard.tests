import ./pile { Equipment }
import ./policy { Policy }
import ./samples { level_species, pine, under }
import ./units { Celsius }

// Each delivery is a pile's position, a mass and a temperature.
pub fn yard_of(equipment: [Equipment], deliveries: [(Size, Load, Celsius)]) -> Yard {
  var yard = Yard(equipment.map(each => Site { name: "", equipment: each, area: 100, venting: 3 }))
  for delivery, (at, mass, temperature) in deliveries {
    yard.receive(at, pine(delivery, mass, temperature))
  }

  yard
}

// Returns each cut's delivery and mass. The warning is at 55 °C.
pub fn fed(
  edit yard: Yard,
  demand: Load,
  policy: Policy,
  hot_order: [Size] = [],
  stay: Load = 0,
) -> List<(Size, Tonnes)> {
  var blend = Blend([], demand)
  yard.feed(demand, edit blend, hot_order, under(policy, stay: stay), [level_species(1)])
    .map(cut => (cut.chips.delivery, Tonnes(cut.chips.mass)))
}

test "a feed lists each delivery that it took from, across piles" {
  var yard = yard_of([:bottom, :top], [(0, 10, 20), (1, 10, 20), (0, 10, 20), (1, 10, 20)])
  expect fed(edit yard, 35, :oldest) == [(0, 10), (2, 10), (3, 10), (1, 5)]
  expect yard.used == 35 and yard.stored() == 5
}

test "an emptied yard gives what it has" {
  var yard = yard_of([:both], [(0, 10, 20), (0, 0, 20)])
  expect fed(edit yard, 0, :newest).is_empty()
  expect fed(edit yard, 25, :newest) == [(0, 10)]
  expect fed(edit yard, 25, :newest).is_empty()
}

test "the books count decay in every pile" {
  var yard = yard_of([:top, :top], [(0, 100, 20), (1, 200, 20)])
  yard.age([level_species(1)], 20)
  _ = fed(edit yard, 50, :oldest)
  expect [yard.delivered, yard.stored(), yard.used, yard.decayed] == [300, 247, 50, 3]
}

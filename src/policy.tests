import ./pile { Equipment, Site }
import ./recipe { Part }
import ./units { Load }

// Each layer is a delivery, a mass and a temperature, from the ground up.
fn pile_of(equipment: Equipment, layers: [(Size, Load, Celsius)]) -> Pile {
  var built = Pile(Site { name: "Pile", equipment, area: 1000, venting: 3 })
  for (delivery, mass, temperature) in layers {
    if mass > 0 {
      built.stack(Layer { delivery, species: 0, mass, temperature })
    }
  }

  built
}

// The warning is at 55 °C, and decay is fastest at 30 °C.
fn chosen(piles: [Pile], policy: Policy, hot_order: [Size] = []) -> Text {
  curve = decay.Curve {
    points: [
      decay.Point { temperature: 0, rate: 0 },
      decay.Point { temperature: 30, rate: 1 },
      decay.Point { temperature: 60, rate: 0 },
    ],
  }

  choice = choose(piles, hot_order, Blend([], 1), none, policy, 55, [curve]) else return "nothing"
  "{choice.face.pile} {choice.face.end}{if choice.reason is :heat { " for heat" } else { "" }}"
}

test "each policy has its own choice, and passes over what's buried or out of reach" {
  piles = [
    pile_of(:top, [(0, 10, 30), (4, 10, 50), (5, 10, 5)]),
    pile_of(:bottom, [(2, 10, 10), (8, 10, 30)]),
    pile_of(:both, [(3, 10, 25), (7, 10, 10)]),
  ]

  expect chosen(piles, :oldest) == "1 bottom"
  expect chosen(piles, :newest) == "2 top"
  expect chosen(piles, :hottest) == "0 top"
  expect chosen(piles, :fastest) == "2 bottom"
}

test "a tie in decay goes to the earlier delivery" {
  expect chosen([pile_of(:top, [(1, 10, 20)]), pile_of(:top, [(0, 10, 40)])], :fastest) == "1 top"
}

test "a pile's last layer is dug from the policy's usual end" {
  piles = [pile_of(:both, [(0, 10, 20)])]
  expect chosen(piles, each(:oldest, :hottest, :fastest)) == "0 bottom"
  expect chosen(piles, :newest) == "0 top"
}

test "a pile with a covered layer over the warning comes first, whatever the policy" {
  piles = [pile_of(:both, [(0, 10, 30), (9, 10, 30)]), pile_of(:top, [(1, 10, 55.001), (2, 10, 0)])]

  expect chosen(piles, each(Policy.all), [1]) == "1 top for heat"
}

test "a pile that's exactly at the warning isn't over it" {
  piles = [pile_of(:top, [(0, 10, 30)]), pile_of(:top, [(1, 10, 55)])]
  expect chosen(piles, :oldest, [1]) == "0 top"
}

test "the first pile in the order that's still hot comes first, even if another is hotter" {
  piles = [
    pile_of(:top, [(0, 10, 70)]),
    pile_of(:bottom, [(1, 10, 60)]),
    pile_of(:top, [(2, 10, 50)]),
    pile_of(:top, []),
  ]

  expect chosen(piles, each(Policy.all), [3, 2, 1, 0]) == "1 bottom for heat"
}

test "while no pile is hot, `hottest` takes the earlier pile in a tie" {
  piles = [
    pile_of(:top, [(0, 10, 40)]),
    pile_of(:bottom, [(1, 10, 50)]),
    pile_of(:top, [(2, 10, 50)]),
  ]

  expect chosen(piles, :hottest) == "1 bottom"
}

test "a hot pile is dug from the end with the least mass in the way" {
  near_top = pile_of(:both, [(0, 50, 20), (1, 10, 70), (2, 20, 20), (3, 20, 20)])
  near_bottom = pile_of(:both, [(0, 20, 20), (1, 20, 20), (2, 10, 70), (3, 50, 20)])
  halfway = pile_of(:both, [(0, 20, 20), (1, 10, 70), (2, 20, 20)])
  expect chosen([near_top], :oldest, [0]) == "0 top for heat"
  expect chosen([near_bottom], :newest, [0]) == "0 bottom for heat"
  expect chosen([halfway], :newest, [0]) == "0 bottom for heat"
}

expect chosen([], each(Policy.all)) == "nothing"
expect chosen([pile_of(:both, [])], each(Policy.all)) == "nothing"

// Species 1 is all that's wanted. Each layer is a delivery, a species, a mass and a temperature.
fn chosen_for_recipe(
  piles: [(Equipment, List<(Size, Size, Load, Celsius)>)],
  policy: Policy,
  stay_at: Face? = none,
) -> Text {
  built = piles.map(((equipment, layers)) => {
    var stack = pile_of(equipment, [])
    for (delivery, species, mass, temperature) in layers {
      if mass > 0 { stack.stack(Layer { delivery, species, mass, temperature }) }
    }

    stack
  })

  level = decay.Curve { points: [decay.Point { temperature: 0, rate: 0 }] }
  blend = Blend([Part { species: 1, percent: 100 }], 50)
  choice = choose(built, [], blend, stay_at, policy, 55, [level, level]) else return "nothing"
  "{choice.face.pile} {choice.face.end} {choice.reason}"
}

test "`hottest` passes over a hotter pile that exposes nothing wanted" {
  expect chosen_for_recipe(
    [
      (:top, [(0, 1, 10, 50), (1, 0, 10, 50)]),
      (:top, [(2, 1, 10, 20)]),
      (:both, [(3, 1, 10, 20), (4, 1, 10, 30)]),
    ],
    :hottest,
  ) == "2 top wanted"
}

test "the least mass in the way counts before the policy, and only from an end that can be dug" {
  expect chosen_for_recipe(
    [
      (:top, [(0, 0, 1, 50)]),
      (:both, [(1, 0, 10.001, 50), (2, 1, 10, 20), (9, 0, 10.001, 20)]),
      (:bottom, [(3, 0, 5, 20), (4, 0, 5, 20), (5, 1, 10, 20), (6, 0, 1, 20)]),
    ],
    each(Policy.all),
  ) == "2 bottom off_recipe"
}

test "the policy chooses among the ends that are equally near a wanted layer" {
  (policy, face) = each((Policy.oldest, "1 bottom"), (:newest, "1 top"), (:hottest, "2 top"))
  expect chosen_for_recipe(
    [
      (:bottom, [(0, 0, 11, 50), (1, 1, 10, 20)]),
      (:both, [(2, 0, 10, 20), (3, 1, 10, 20), (9, 0, 10, 20)]),
      (:top, [(4, 1, 10, 30), (5, 0, 10, 20)]),
    ],
    policy,
  ) == "{face} off_recipe"
}

test "the policy chooses among all the ends if the yard has no wanted layer" {
  (policy, face) = each((Policy.oldest, "0 top"), (:newest, "1 top"))
  expect chosen_for_recipe([(:top, [(0, 0, 90, 20)]), (:top, [(1, 0, 1, 20)])], policy)
    == "{face} off_recipe"
}

test "every policy stays at an end that the recipe allows" {
  species: Size = each(0, 1)
  end = each(End.all)
  piles: List<(Equipment, List<(Size, Size, Load, Celsius)>)> = [
    (:top, [(0, species, 10, 50)]),
    (:both, [(1, species, 10, 20)]),
    (:top, [(2, species, 10, 20)]),
  ]

  expect chosen_for_recipe(piles, each(Policy.all), Face { pile: 1, end })
    == "1 {end} {if species == 1 { "wanted" } else { "off_recipe" }}"
}

test "the stay gives way to a wanted layer that's exposed elsewhere" {
  expect chosen_for_recipe(
    [(:top, [(0, 1, 10, 20), (1, 0, 1, 50)]), (:top, [(2, 1, 10, 20)])],
    each(Policy.all),
    Face { pile: 0, end: :top },
  ) == "1 top wanted"
}

test "to uncover a wanted layer, the crew stays only if no other end is nearer to one" {
  in_way: Load = each(10, 10.001)
  expect chosen_for_recipe(
    [(:top, [(0, 1, 10, 50), (1, 0, 10, 50)]), (:top, [(2, 1, 10, 20), (3, 0, in_way, 20)])],
    each(Policy.all),
    Face { pile: 1, end: :top },
  ) == "{if in_way == 10 { 1 } else { 0 }} top off_recipe"
}

import ./samples { aspen, level_species, north, pile_of, pine, species_of }

// Three deliveries of 10 t each.
fn three_layers(equipment: Equipment) -> Pile {
  pile_of(equipment, List.filled_by(3, delivery => pine(delivery, 10, 20)))
}

fn contents(pile: Pile) -> Text {
  pile.layers.map(layer => "{layer.delivery}:{layer.mass}").join(" ")
}

test "the top has the newest chips, and the bottom has the oldest" {
  var pile = three_layers(:both)
  expect pile.dig(:top, 4) == pine(2, 4, 20)
  expect pile.dig(:bottom, 0.001) == pine(0, 0.001, 20)
  expect contents(pile) == "0:9.999 1:10.000 2:6.000"
  expect pile.mass() == 25.999
}

test "a dig stops at the end of a layer, and exposes the next" {
  var pile = three_layers(:bottom)
  expect pile.dig(:bottom, each(10, 25)).mass == 10
  expect contents(pile) == "1:10.000 2:10.000"
}

test "equipment only reaches its own end" {
  expect End.all.filter(end => three_layers(:top).can_dig(end)) == [:top]
  expect End.all.filter(end => three_layers(:bottom).can_dig(end)) == [:bottom]
  expect End.all.filter(end => three_layers(:both).can_dig(end)) == [:top, :bottom]
}

test "an empty pile can't be dug" { expect not Pile(north(:both)).can_dig(each(End.all)) }

// 1,600 t is 10 m thick. Losing 0.1% warms it by 3.273 °C, and the air then takes back 3% through
// the sides and 0.1 / 5 / 10 = 0.2% through the top, which leaves 3.273 / 1.032 = 3.171 °C.
test "decay takes mass and warms the layer" {
  var pile = pile_of(:both, [pine(0, 1600, 20)])
  expect pile.age([level_species(0.1)], 20) == 1.6
  expect contents(pile) == "0:1598.400" and pile.layers[0].temperature == 23.171
}

// The pile is so tall that its top takes next to nothing.
test "of 100 degrees over the air, venting of 3 takes 2.9 in a day, and venting of 100 takes half" {
  (venting, left): (Percent, Celsius) = each((0, 100), (3, 97.087), (100, 50))
  var pile = Pile(Site { ..north(:top), area: 1, venting })
  pile.stack(pine(0, 100_000, 100))
  _ = pile.age([level_species(0)], 0)
  expect pile.layers[0].temperature == left
}

test "each layer decays at its own species' rate, for its own temperature" {
  rising = species_of([(0, 0), (50, 5)])
  var pile = pile_of(:both, [aspen(0, 100, 40), aspen(1, 100, 10), pine(2, 100, 10)])

  expect pile.age([level_species(2), rising], 0) == 7
  expect contents(pile) == "0:96.000 1:99.000 2:98.000"
}

test "buried chips get hotter than those at the surface" {
  var pile = pile_of(:both, List.filled_by(20, delivery => pine(delivery, 80, 10)))
  for _ in 0..30 { _ = pile.age([level_species(0.05)], 10) }
  expect pile.layers[0].temperature > 40 and pile.layers[19].temperature < 20
}

test "a layer that decays away exposes the next" {
  var pile = pile_of(:both, [pine(0, 5, 10), aspen(1, 5, 10)])

  expect pile.age([level_species(0), level_species(100)], 10) == 5
  expect pile.dig(:top, 1).delivery == 0
}

test "aging keeps the layers in their order" (loads: List<(Load, Reading, Percent)>, air: Reading) {
  var pile = pile_of(:both, List.filled_by(loads.size, at => Layer {
    delivery: at,
    species: at,
    mass: loads[at].0,
    temperature: loads[at].1,
  }))

  _ = pile.age(loads.map(((_, _, rate)) => level_species(rate)), air)
  expect pile.layers.map(layer => layer.delivery).is_sorted()
}

test "a layer that decays away from the middle leaves the others in their order" {
  var pile = pile_of(:both, List.filled_by(4, delivery => Layer {
    delivery,
    species: if delivery == 1 { 1 } else { 0 },
    mass: 5,
    temperature: 10,
  }))

  expect pile.age([level_species(1), level_species(100)], 10) == 5.15
  expect contents(pile) == "0:4.950 2:4.950 3:4.950"
}

// The widest and the narrowest piles, with slivers beside the largest loads. Nothing here decays,
// so heat can only even out.
test "at the limits of what can be entered, temperatures stay between the extremes" {
  area: Area = each(0.01, 92_233_720_368_547_758.07)
  var pile = Pile(Site { ..north(:both), area, venting: each(0, 100) })
  for delivery in 0..3 {
    mass: Load = each(0.001, 1_000_000)
    pile.stack(Layer {
      delivery,
      species: 0,
      mass,
      temperature: if delivery == 1 { 300 } else { -100 },
    })
  }

  expect pile.age([level_species(0)], each(-100, 300)) == 0
  expect pile.layers.size == 3 and pile.layers.all(layer => -100 <= layer.temperature <= 300)
}

// Three deliveries of 10 t each.
fn three_layers(equipment: Equipment) -> Pile {
  var pile = Pile(Site { name: "North", equipment })
  for delivery in 0..3 { pile.stack(Layer { delivery, mass: 10, temperature: 20 }) }
  pile
}

fn contents(pile: Pile) -> Text {
  pile.layers.map(layer => "{layer.delivery}:{layer.mass}").join(" ")
}

test "the top has the newest chips, and the bottom has the oldest" {
  var pile = three_layers(:both)
  expect pile.dig(:top, 4) == Layer { delivery: 2, mass: 4, temperature: 20 }
  expect pile.dig(:bottom, 0.001) == Layer { delivery: 0, mass: 0.001, temperature: 20 }
  expect contents(pile) == "0:9.999 1:10.000 2:6.000"
  expect pile.mass() == 25.999
}

test "a dig stops at the end of a layer, and exposes the next" {
  var pile = three_layers(:bottom)
  expect pile.dig(:bottom, each(10, 25)).mass == 10
  expect contents(pile) == "1:10.000 2:10.000"
}

test "equipment only reaches its own end" {
  expect End.all.filter(end => three_layers(:top).can_dig(end)) == [:top]
  expect End.all.filter(end => three_layers(:bottom).can_dig(end)) == [:bottom]
  expect End.all.filter(end => three_layers(:both).can_dig(end)) == [:top, :bottom]
}

test "an empty pile can't be dug" {
  expect not Pile(Site { name: "North", equipment: :both }).can_dig(each(End.all))
}

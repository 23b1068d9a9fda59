import math { pi }

fn is_near(a: F64, b: F64, tolerance: F64) -> Bool { (a - b).abs() <= tolerance }

expect is_near(thickness(1600.0, 2000.0), 5.0, 1e-12)
expect is_near(warming(0.01), 32.727, 0.001)
expect spread([], 10.0, 0.03).is_empty()

// From a kilogram that's spread over a whole yard, to a very tall pile.
table Depth | meters: F64 {
  film      | 0.00000001
  truckload | 0.03
  barge     | 2.0
  tall      | 40.0
}

fn slabs_of(layers: [(Depth, i8)]) -> List<Slab> {
  layers.map(((depth, celsius)) => Slab { thickness: depth.meters, celsius: F64(celsius) })
}

test "no slab ends up hotter or colder than everything around it" (
  layers: List<(Depth, i8)>,
  air: i8,
  is_vented: Bool,
) {
  starts = layers.map(((_, celsius)) => celsius) + [air]
  coldest = F64(starts.min() else air)
  hottest = F64(starts.max() else air)
  for celsius in spread(slabs_of(layers), F64(air), if is_vented { 1.0 } else { 0.0 }) {
    expect coldest - 1e-9 <= celsius <= hottest + 1e-9
  }
}

test "the heat that a pile loses is what leaves by its top and its sides" (
  layers: List<(Depth, i8)>,
  air: i8,
) {
  slabs = slabs_of(layers)
  top = slabs.last() else return
  after = spread(slabs, F64(air), 0.03)
  var lost = 0.0, escaped = (after[after.size - 1] - F64(air)) * 0.1 / (top.thickness / 2.0)
  for at, slab in slabs {
    lost += slab.thickness * (slab.celsius - after[at])
    escaped += slab.thickness * 0.03 * (after[at] - F64(air))
  }

  expect is_near(lost, escaped, 1e-5)
}

// In a column of height H that's insulated below and held at 0 °C above, the heat equation keeps a
// quarter cosine's shape, and shrinks it by exp(-(diffusivity × (π / 2H)² + venting) × days).
test "a column of uneven slabs cools as the heat equation's exact solution does" {
  venting = each(0.0, 0.01)
  wave = pi / 2.0 / 10.0
  var slabs = List<Slab>(), height = 0.0
  for at in 0..100 {
    meters = if at % 2 == 0 { 0.05 } else { 0.15 }
    slabs.push(Slab { thickness: meters, celsius: 50.0 * (wave * (height + meters / 2.0)).cos() })
    height += meters
  }

  remaining = (-(0.1 * wave * wave + venting) * 100.0).exp()
  exact = slabs.map(slab => slab.celsius * remaining)
  for _ in 0..100 {
    temperatures = spread(slabs, 0.0, venting)
    for at, celsius in temperatures { slabs[at].celsius = celsius }
  }

  // Steps of a whole day account for an error of under 1%.
  for at, slab in slabs { expect is_near(slab.celsius, exact[at], exact[at] * 0.01) }
}

// Decay peaks at 40 °C, and slows as it gets too hot for fungi.
fn pine() -> Curve {
  Curve {
    points: [
      Point { temperature: 0, rate: 0.01 },
      Point { temperature: 40, rate: 0.09 },
      Point { temperature: 60, rate: 0.05 },
    ],
  }
}

expect [pine().rate_at(0), pine().rate_at(40), pine().rate_at(60)] == [0.01, 0.09, 0.05]
expect [pine().rate_at(10), pine().rate_at(55)] == [0.03, 0.06]
expect [pine().rate_at(-30), pine().rate_at(900)] == [0.01, 0.05]

test "one point gives the same rate at every temperature" (temperature: Celsius, point: Point) {
  expect Curve { points: [point] }.rate_at(temperature) == point.rate
}

expect daily_loss(1000, 0.05, first_carry).mass == 0.5
expect daily_loss(1_000_000, 100, parts_per_kg - 1).mass == 1_000_000
expect daily_loss(1000, 0, parts_per_kg - 1).mass == 0

test "losses of less than a kilogram a day add up" {
  var mass: Load = 0.1, carry = first_carry
  for _ in 0..365 {
    loss = daily_loss(mass, 0.1, carry)
    mass -= loss.mass
    carry = loss.carry
  }

  expect mass == 0.069  // 100 kg × 0.999^365 is 69.4 kg.
}

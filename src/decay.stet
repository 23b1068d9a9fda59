// How fast a species decays at each temperature, and how much mass that takes in a day.
import ./units { AnyPercent, Celsius, Load, Percent, Reading, Tonnes }

// `rate` is the share of the dry mass that's lost in a day at this temperature.
pub data Point { temperature: Reading, rate: Percent }

pub data Curve { points: List<Point> }
  where not points.is_empty(),
    every i in 1..points.size { points[i - 1].temperature < points[i].temperature }

pub data Species { name: Text, curve: Curve }

// Follows a straight line between the two nearest points. Beyond the first or the last point, the
// rate stays at that point's, since a line that went on could fall below zero.
pub fn Curve.rate_at(self, temperature: Celsius) -> Percent {
  // Each rate lies between two of those that the user gave.
  claim @points.any(point => point.rate <= result) and @points.any(point => point.rate >= result)

  // It's level beyond the ends, and on the line between the two points around this temperature.
  spec last = @points[@points.size - 1]
  claim if temperature <= @points[0].temperature { result == @points[0].rate }
  claim if temperature >= last.temperature { result == last.rate }
  claim every at in 1..@points.size {
    if @points[at - 1].temperature <= temperature < @points[at].temperature {
      is_on_line(@points[at - 1], @points[at], temperature, result)
    }
  }

  next = @points.find_where(point => point.temperature > temperature)
    else return @points[@points.size - 1].rate
  if next == 0 { return @points[0].rate }
  between(@points[next - 1], @points[next], temperature)
}

// The rate is less than a billionth from the straight line through these two points.
spec fn is_on_line(colder: Point, warmer: Point, temperature: Celsius, rate: Percent) -> Bool {
  to_colder = temperature.units - colder.temperature.units
  to_warmer = warmer.temperature.units - temperature.units
  span = to_colder + to_warmer
  -span < rate.units * span - colder.rate.units * to_warmer - warmer.rate.units * to_colder < span
}

fn between(colder: Point, warmer: Point, temperature: Celsius) -> Percent {
  require colder.temperature <= temperature < warmer.temperature
  claim min(colder.rate, warmer.rate) <= result <= max(colder.rate, warmer.rate)
  claim is_on_line(colder, warmer, temperature, result)

  rise = (warmer.rate - colder.rate).units * (temperature - colder.temperature).units
  colder.rate + AnyPercent.units(rise / (warmer.temperature - colder.temperature).units)
}

const parts_per_kg = 1_000_000_000

// Mass is booked in whole kilograms. This is the decay that hasn't yet added up to one, in
// billionths. Without it, a small layer that loses less than a kilogram a day would never decay.
pub type Carry = Int where 0 <= it < parts_per_kg

// Starting halfway makes a layer's total loss round to the nearest kilogram.
pub const first_carry: Carry = parts_per_kg / 2

pub data Loss { mass: Load, carry: Carry }

pub fn daily_loss(mass: Load, rate: Percent, carry: Carry) -> Loss {
  claim result.mass.units * parts_per_kg + result.carry == mass.units * rate.units + carry

  // Decay can't take more than there is.
  claim result.mass <= mass

  parts = mass.units * rate.units + carry
  Loss { mass: Tonnes.units(parts / parts_per_kg), carry: parts % parts_per_kg }
}

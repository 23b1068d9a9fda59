// A pile is a stack of layers, one for each delivery, that can only be dug from its ends.
import ./blend { Blend }
import ./decay { Species }
import ./heat
import ./units { Area, Celsius, Load, Percent, Reading, Tonnes }

pub type End = top | bottom

// The ends of a pile that its equipment can dig.
pub type Equipment = top | bottom | both

pub table can_reach(equipment: Equipment, end: End) -> Bool {
  :both   | _       => true
  :top    | :top    => true
  :bottom | :bottom => true
  _       | _       => false
}

// What remains of one delivery, or a part that was dug from it.
pub data Layer {
  delivery: Size,  // the delivery's position in the order of arrival
  species: Size,   // a position in `Plan.species`
  mass: Load,
  temperature: Celsius,
  carry: decay.Carry = decay.first_carry,
}

pub fn Layer.decay_rate(self, species: [Species]) -> Percent {
  claim result == @rate(species)

  species[@species].curve.rate_at(@temperature)
}

// The same rate, as claims name it. The code never goes on with a species that isn't listed.
pub spec fn Layer.rate(self, species: [Species]) -> Percent {
  if species.get(@species) is some(its) { its.curve.rate_at(@temperature) } else { 0 }
}

// All of a layer but its temperature, which no claim predicts.
pub spec data Contents { delivery: Int, species: Int, kilograms: Int, carry: Int }

pub spec fn Layer.contents(self) -> Contents {
  Contents { delivery: @delivery, species: @species, kilograms: @mass.units, carry: @carry }
}

pub spec fn Layer.contents_tomorrow(self, species: [Species]) -> Contents {
  billionths = @mass.units * @rate(species).units + @carry
  Contents {
    ..@contents(),
    kilograms: @mass.units - billionths / 1_000_000_000,
    carry: billionths % 1_000_000_000,
  }
}

pub data Site {
  name: Text,
  equipment: Equipment,
  area: Area,
  venting: Percent,  // how fast the sides cool it, as `heat.spread` describes
}

pub type Pile {
  pub readonly site: Site,
  pub readonly layers: List<Layer> = [],  // from the ground up
}
  claim every layer in @layers { layer.mass > 0 }

pub fn Pile.new(site: Site) -> Pile { Pile { site } }

pub spec fn Pile.total(self) -> Tonnes { @layers.sum(layer => layer.mass) }

pub fn Pile.mass(self) -> Tonnes {
  claim result == @total()

  @layers.sum(layer => layer.mass)
}

// A pile's temperature is that of its hottest layer. An empty pile has none.
pub fn Pile.temperature(self) -> Celsius? {
  claim @has_temperature(result)

  @layers.max_by(layer => layer.temperature)?.temperature
}

pub spec fn Pile.has_temperature(self, reading: Celsius?) -> Bool {
  peak = reading else return @layers.is_empty()
  @layers.all(layer => layer.temperature <= peak)
    and @layers.any(layer => layer.temperature == peak)
}

pub spec fn Pile.is_over(self, limit: Celsius) -> Bool {
  any layer in @layers { layer.temperature > limit }
}

// How much of one delivery is in a layer.
pub spec fn Layer.mass_from(self, delivery: Int) -> Tonnes {
  if @delivery == delivery { @mass } else { 0 }
}

pub spec fn Pile.mass_from(self, delivery: Int) -> Tonnes {
  @layers.sum(layer => layer.mass_from(delivery))
}

pub fn Pile.stack(edit self, layer: Layer) {
  proved require layer.mass > 0
  claim @layers == old @layers + [layer]

  @layers.push(layer)
}

pub fn Pile.can_dig(self, end: End) -> Bool {
  // Other claims call this too, so it's spelled out here without the table.
  spec other_end_only = if end is :top { Equipment.bottom } else { Equipment.top }
  claim result == (@layers.size > 0 and @site.equipment != other_end_only)

  not @layers.is_empty() and can_reach(@site.equipment, end)
}

// Returns the position of the layer that's exposed at this end.
pub fn Pile.exposed_at(self, end: End) -> Int {
  claim result == if end is :top { @layers.size - 1 } else { 0 }

  match end {
    :top => @layers.size - 1
    :bottom => 0
  }
}

// What has to be dug from this end to expose the layer at this position.
spec fn Pile.mass_in_way(self, end: End, at: Int) -> Tonnes {
  if not 0 <= at < @layers.size { return 0 }
  match end {
    :top => @layers[at + 1..].sum(layer => layer.mass)
    :bottom => @layers[..at].sum(layer => layer.mass)
  }
}

// Digging at this end gets to a hottest layer at least as soon as digging at any other would.
pub spec fn Pile.is_nearest_heat(self, end: End) -> Bool {
  @site.equipment != :both or any at, layer in @layers {
    not @is_over(layer.temperature) and every other, rival in @layers {
      if rival.temperature == layer.temperature {
        @mass_in_way(end, at) <= min(@mass_in_way(:top, other), @mass_in_way(:bottom, other))
      }
    }
  }
}

// Of the ends that can be dug, returns the one with the least mass in the way of the hottest layer.
pub fn Pile.end_nearest_heat(self) -> End {
  proved require not @layers.is_empty()
  claim can_reach(@site.equipment, result) and @is_nearest_heat(result)

  match @site.equipment {
    :top => :top
    :bottom => :bottom
    :both => {
      peak = @temperature()
      lowest =
        @layers.find_where(layer => layer.temperature == peak) else panic("a layer is hottest")
      highest =
        @layers.find_last_where(layer => layer.temperature == peak) else panic("a layer is hottest")
      below = @layers[..lowest].sum(layer => layer.mass)
      above = @layers[highest + 1..].sum(layer => layer.mass)
      prove every at, layer in @layers {
        if layer.temperature == peak {
          below <= @mass_in_way(:bottom, at) and above <= @mass_in_way(:top, at)
        }
      }

      prove below == @mass_in_way(:bottom, lowest) and above == @mass_in_way(:top, highest)
      prove @layers[lowest].temperature == peak and @layers[highest].temperature == peak
      if above < below { :top } else { :bottom }
    }
  }
}

// The least mass that's in the way of any wanted layer, from this end.
pub spec fn Pile.wanted_depth(self, end: End, blend: Blend) -> Tonnes? {
  claim (result is none) == @layers.all(layer => not blend.lacks(layer.species))
  claim if result is some(depth) {
    (any at, layer in @layers {
      blend.lacks(layer.species) and depth == @mass_in_way(end, at)
    })
      and every at, layer in @layers {
        if blend.lacks(layer.species) { depth <= @mass_in_way(end, at) }
      }
  }

  nearest = match end {
    :top => @layers.find_last_where(layer => blend.lacks(layer.species))
    :bottom => @layers.find_where(layer => blend.lacks(layer.species))
  }

  @mass_in_way(end, try nearest)
}

// Returns what has to be dug from this end to expose a wanted layer, or none if the pile has none.
pub fn Pile.depth_of_wanted(self, end: End, blend: Blend) -> Tonnes? {
  claim result == @wanted_depth(end, blend)

  in_way = match end {
    :top => @layers[(try @layers.find_last_where(layer => blend.wants(layer.species))) + 1..]
    :bottom => @layers[..try @layers.find_where(layer => blend.wants(layer.species))]
  }

  in_way.sum(layer => layer.mass)
}

// These chips are all or part of the layer that's exposed at an end that the equipment can dig.
pub spec fn Pile.offers(self, end: End, chips: Layer) -> Bool {
  if not @can_dig(end) { return false }
  exposed = @layers[@exposed_at(end)]
  0 < chips.mass <= exposed.mass and chips == Layer { ..exposed, mass: chips.mass }
}

// The pile that's left once this much is taken from the layer at one end.
pub spec fn Pile.after_digging(self, end: End, mass: Load) -> Pile {
  at = @exposed_at(end)
  exposed = @layers.get(at) else return self
  if mass >= exposed.mass { return Pile { ..self, layers: @layers.without(at) } }
  Pile { ..self, layers: @layers.with_item_at(at, Layer { ..exposed, mass: exposed.mass - mass }) }
}

// Digs up to `limit` from the one layer that's exposed at this end, and returns what came out.
pub fn Pile.dig(edit self, end: End, limit: Load) -> Layer {
  proved require @can_dig(end), limit > 0

  // The chips come from the layer at that end, and every other layer stays as it was.
  spec before = old @layers
  spec at = if end is :top { before.size - 1 } else { 0 }
  claim result == Layer { ..before[at], mass: min(limit, before[at].mass) }
  claim @layers
    == if limit >= before[at].mass {
      before.without(at)
    } else {
      before.with_item_at(at, Layer { ..before[at], mass: before[at].mass - limit })
    }

  claim (old self).offers(end, result) and self == (old self).after_digging(end, result.mass)

  // Nothing appears or vanishes, and nothing is put down to the wrong delivery.
  claim @total() + result.mass == (old self).total()
  claim every delivery: Int {
    @mass_from(delivery) + result.mass_from(delivery) == (old self).mass_from(delivery)
  }

  index = @exposed_at(end)
  if limit >= @layers[index].mass { return @layers.remove(index) }
  @layers[index].mass -= limit
  Layer { ..@layers[index], mass: limit }
}

// Each layer has lost a day's decay and kept its place. One is gone only if all of it decayed.
pub spec fn are_layers_aged(before: [Layer], after: [Layer], species: [Species]) -> Bool {
  after.map(layer => layer.contents())
    == before.map(layer => layer.contents_tomorrow(species)).filter(left => left.kilograms > 0)
}

// Runs one day of decay and heat flow, and returns the mass that decayed.
pub fn Pile.age(edit self, species: [Species], air: Reading) -> Tonnes {
  claim are_layers_aged(old @layers, @layers, species)
  claim @total() + result == (old self).total() and result >= 0

  // No delivery gains mass in storage.
  claim every delivery: Int { @mass_from(delivery) <= (old self).mass_from(delivery) }

  rates = @layers.map(layer => layer.decay_rate(species))
  temperatures = @next_temperatures(rates, air)
  var aged = List<Layer>(), decayed: Tonnes = 0
  for at, layer in @layers {
    invariant every delivery: Int {
      aged.sum(each => each.mass_from(delivery))
        <= @layers[..at].sum(each => each.mass_from(delivery))
    }

    // Layers are put back from the ground up, in the order that they had.
    invariant are_layers_aged(@layers[..at], aged, species)

    loss = decay.daily_loss(layer.mass, rates[at], layer.carry)
    decayed += loss.mass
    if loss.mass == layer.mass { continue }
    aged.push(Layer {
      ..layer,
      mass: layer.mass - loss.mass,
      temperature: temperatures[at],
      carry: loss.carry,
    })
  }

  @layers = aged
  decayed
}

// Returns each layer's temperature after a day of decay at these rates.
fn Pile.next_temperatures(self, rates: [Percent], air: Reading) -> List<Celsius> {
  slabs = List.filled_by(@layers.size, at => heat.Slab {
    thickness: heat.thickness(F64(@layers[at].mass), F64(@site.area)),
    celsius: F64(@layers[at].temperature) + heat.warming(F64(rates[at]) / 100.0),
  })

  heat.spread(slabs, F64(air), F64(@site.venting) / 100.0).map(celsius => {
    Celsius.units((celsius * 1000.0).round().to_int() else panic("a temperature is finite"))
  })
}

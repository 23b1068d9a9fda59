// A pile is a stack of layers, one for each delivery, that can only be dug from its ends.
import ./units { Celsius, Load, Tonnes }

pub type End = top | bottom

// The ends of a pile that its equipment can dig.
pub type Equipment = top | bottom | both

pub table can_reach(equipment: Equipment, end: End) -> Bool {
  :both   | _       => true
  :top    | :top    => true
  :bottom | :bottom => true
  _       | _       => false
}

// What remains of one delivery, or a part that was dug from it.
pub data Layer {
  delivery: Size,  // the delivery's position in the order of arrival
  mass: Load,
  temperature: Celsius,
}

pub data Site { name: Text, equipment: Equipment }

pub type Pile {
  pub readonly site: Site,
  pub readonly layers: List<Layer> = [],  // from the ground up
}
  claim every layer in @layers { layer.mass > 0 }

pub fn Pile.new(site: Site) -> Pile { Pile { site } }

pub fn Pile.mass(self) -> Tonnes { @layers.sum(layer => layer.mass) }

// How much of one delivery is in a layer.
pub spec fn share(layer: Layer, delivery: Int) -> Tonnes {
  if layer.delivery == delivery { layer.mass } else { 0 }
}

pub spec fn Pile.mass_from(self, delivery: Int) -> Tonnes {
  @layers.sum(layer => share(layer, delivery))
}

pub fn Pile.stack(edit self, layer: Layer) {
  proved require layer.mass > 0
  claim @layers == old @layers + [layer]

  @layers.push(layer)
}

pub fn Pile.can_dig(self, end: End) -> Bool {
  not @layers.is_empty() and can_reach(@site.equipment, end)
}

// Returns the position of the layer that's exposed at this end.
pub fn Pile.exposed_at(self, end: End) -> Int {
  match end {
    :top => @layers.size - 1
    :bottom => 0
  }
}

// Digs up to `wanted` from the one layer that's exposed at this end, and returns what came out.
pub fn Pile.dig(edit self, end: End, wanted: Load) -> Layer {
  proved require @can_dig(end), wanted > 0

  // The chips come from the layer at that end, and every other layer stays as it was.
  spec before = old @layers
  spec at = if end is :top { before.size - 1 } else { 0 }
  claim result == Layer { ..before[at], mass: min(wanted, before[at].mass) }
  claim @layers
    == if wanted >= before[at].mass {
      before.without(at)
    } else {
      before.with_item_at(at, Layer { ..before[at], mass: before[at].mass - wanted })
    }

  // Nothing appears or vanishes, and nothing is put down to the wrong delivery.
  claim every delivery: Int {
    @mass_from(delivery) + share(result, delivery) == (old self).mass_from(delivery)
  }

  index = @exposed_at(end)
  if wanted >= @layers[index].mass { return @layers.remove(index) }
  @layers[index].mass -= wanted
  Layer { ..@layers[index], mass: wanted }
}

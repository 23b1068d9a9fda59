// Moves heat through a pile, which is treated as a column of flat slabs on insulating ground.
//
// Heat passes between neighboring slabs and from the top one to the air, and each slab also loses
// some to the air that's drawn through the pile's sides.

const dry_kg_per_cubic_meter = 160.0

// In square meters a day. This is well above still chips' value, since air and vapor carry heat
// too.
const diffusivity = 0.1

const kilojoules_per_kg_decayed = 18_000.0

// What it takes to warm a kilogram of dry wood by 1 °C, along with the kilogram of water in it.
const kilojoules_per_kg_and_degree = 5.5

// `thickness` is in meters, and has to be above zero.
pub data Slab { thickness: F64, celsius: F64 }

pub fn thickness(dry_tonnes: F64, square_meters: F64) -> F64 {
  dry_tonnes * 1000.0 / dry_kg_per_cubic_meter / square_meters
}

// Returns the degrees by which chips warm when this fraction of their dry mass decays.
pub fn warming(fraction_decayed: F64) -> F64 {
  fraction_decayed * kilojoules_per_kg_decayed / kilojoules_per_kg_and_degree
}

// A temperature that a slab is drawn toward, and how strongly, in meters a day.
data Pull { celsius: F64, strength: F64 }

fn Pull.plus(self, other: Pull) -> Pull {
  strength = @strength + other.strength
  Pull { celsius: (@celsius * @strength + other.celsius * other.strength) / strength, strength }
}

// The same pull, as it's felt on the far side of this many meters of chips.
fn Pull.through(self, meters: F64) -> Pull {
  Pull { celsius: @celsius, strength: 1.0 / (1.0 / @strength + meters / diffusivity) }
}

// Returns each slab's temperature a day later. `slabs` runs from the ground up, and `venting` is
// what the sides take from a slab in a day, as a fraction of the excess over the air's temperature
// that it's left with.
//
// This is one implicit (backward Euler) step, since an explicit one blows up on layers as thin as a
// truckload. Its tridiagonal system is solved with weighted means alone, so no subtraction can lose
// precision when a sliver lies beside a thick layer.
pub fn spread(slabs: [Slab], air: F64, venting: F64) -> List<F64> {
  claim result.size == slabs.size

  // Going up, work out the pull on each slab from everything but the slabs above it.
  var pulls = List<Pull>()
  for at, slab in slabs {
    own = Pull { celsius: slab.celsius, strength: slab.thickness }
    var pull = own.plus(Pull { celsius: air, strength: slab.thickness * venting })
    if at > 0 {
      pull = pull.plus(pulls[at - 1].through((slabs[at - 1].thickness + slab.thickness) / 2.0))
    }

    pulls.push(pull)
  }

  // Going down, the temperature above each slab is known by the time that it's needed.
  var temperatures = List.filled(slabs.size, 0.0), above = air, thickness_above = 0.0
  for at, slab in reverse slabs {
    meters = (slab.thickness + thickness_above) / 2.0
    above = pulls[at].plus(Pull { celsius: above, strength: diffusivity / meters }).celsius
    temperatures[at] = above
    thickness_above = slab.thickness
  }

  temperatures
}

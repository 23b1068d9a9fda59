// The blend of species that the digester is set for.
import time { Date }
import ./units { Percent }

// `species` is a position in `Plan.species`.
pub data Part { species: Size, percent: Percent }

// The parts are in the order of their rows. What they leave of 100% is for all other species.
pub data Recipe { from: Date, parts: List<Part> }
  where not parts.is_empty(),
    parts.sum(each => each.percent) <= 100,
    every later in 0..parts.size {
      every earlier in 0..later { parts[earlier].species != parts[later].species }
    }

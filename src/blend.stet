// One day's shares of the mill's demand, and what each has been fed so far.
import ./recipe { Part }
import ./units { Load, Tonnes }

// There's a share for each listed species, and then one for all the others. On a day with no recipe
// nothing is listed, so the whole demand is one share that takes any species.
pub type Blend {
  pub readonly listed: List<Size>,  // positions in `Plan.species`
  pub readonly asked: List<Tonnes>,
  pub readonly fed: List<Tonnes>,
}
  claim @asked.size == @listed.size + 1 and @fed.size == @asked.size

// 100%, in a Percent's units.
const whole = 1_000_000_000

// The shares are these parts of this demand. Each running total is the exact one, rounded down.
pub spec fn Blend.is_split(self, parts: [Part], demand: Load) -> Bool {
  @listed == parts.map(each => each.species)
    and @asked.sum() == demand
    and every count in 0..=parts.size {
      @asked[..count].sum().units
        == demand.units * parts[..count].sum(each => each.percent).units / 1_000_000_000
    }
}

// Rounding the running total, and not each share, leaves no stray kilogram for the others when the
// parts come to 100%.
pub fn Blend.new(parts: [Part], demand: Load) -> Blend {
  claim result.is_split(parts, demand) and result.fed.all(mass => mass == 0)

  // Rounding costs no listed species a whole kilogram, and gives it none.
  claim every at, each in parts {
    -whole < result.asked[at].units * whole - demand.units * each.percent.units < whole
  }

  var asked = List<Tonnes>(), percent_units = 0, total: Tonnes = 0
  for at, each in parts {
    invariant asked.size == at and total == asked.sum()
    invariant percent_units == parts[..at].sum(earlier => earlier.percent).units
    invariant every count in 0..=at {
      asked[..count].sum().units
        == demand.units * parts[..count].sum(earlier => earlier.percent).units / whole
    }

    percent_units += each.percent.units
    next_total = Tonnes.units(demand.units * percent_units / whole)
    asked.push(next_total - total)
    total = next_total
  }

  asked.push(demand - total)
  Blend { listed: parts.map(each => each.species), asked, fed: List.filled(asked.size, 0) }
}

pub fn Blend.has_recipe(self) -> Bool { not @listed.is_empty() }

// Returns the position of the share that this species counts toward.
pub fn Blend.share_of(self, species: Size) -> Size {
  claim result == share_in(@listed, species)

  @listed.find(species) else @listed.size
}

pub spec fn share_in(listed: [Size], species: Size) -> Int {
  claim 0 <= result <= listed.size
  claim if listed.has(species) { listed.get(result) == species } else { result == listed.size }

  listed.find(species) else listed.size
}

// Returns what this species' share still lacks. It's negative once the share is overfilled.
pub fn Blend.room_for(self, species: Size) -> Tonnes {
  share = @share_of(species)
  @asked[share] - @fed[share]
}

pub fn Blend.wants(self, species: Size) -> Bool {
  claim result == @lacks(species)

  @room_for(species) > 0
}

// The same test, as claims name it.
pub spec fn Blend.lacks(self, species: Size) -> Bool {
  @fed[share_in(@listed, species)] < @asked[share_in(@listed, species)]
}

pub fn Blend.add(edit self, species: Size, mass: Load) { @fed[@share_of(species)] += mass }

// Adds up what was fed beyond each share.
pub fn Blend.off_recipe(self) -> Tonnes {
  claim result == @excess()

  var total: Tonnes = 0
  for at, fed in @fed { total += max(fed - @asked[at], 0) }
  total
}

pub spec fn Blend.excess(self) -> Tonnes {
  range_list(0, @fed.size).sum(at => if @fed[at] > @asked[at] { @fed[at] - @asked[at] } else { 0 })
}

// Puts the hot piles in order once a day, when their temperatures are read.
import ./plan { Day, Plan }
import ./rules
import ./units { Celsius }

// The piles that aren't buried come first, then the higher reading, and then the first in the plan.
data Rank { is_buried: Bool, reading: Celsius, pile: Size }

// Returns the positions of the piles that are over the warning, in the order that they're dug.
pub fn hot_order(plan: Plan, day: Day, readings: [Celsius?], warning: Celsius) -> List<Size> {
  claim rules.is_hot_order(result, plan, day, readings, warning)

  var hot = List<Rank>()
  for pile, each in readings {
    invariant every rank in hot {
      rank.pile < pile
        and readings[rank.pile] == rank.reading
        and rank.reading > warning
        and rank.is_buried == rules.is_buried(plan, day, rank.pile, warning)
    }

    invariant hot.all_distinct(rank => rank.pile)
    invariant every earlier in 0..pile {
      if readings[earlier] is some(reading) and reading > warning {
        hot.any(rank => rank.pile == earlier)
      }
    }

    if each is some(reading) and reading > warning {
      hot.push(Rank { is_buried: is_buried(plan, day, pile, warning), reading, pile })
    }
  }

  hot.sort_by(rank => (rank.is_buried, -rank.reading, rank.pile))
  hot.map(rank => rank.pile)
}

// Whether a whole day's digging here would only lift off the cool chips that have just come.
fn is_buried(plan: Plan, day: Day, pile: Size, warning: Celsius) -> Bool {
  claim result == rules.is_buried(plan, day, pile, warning)

  fresh = plan.deliveries_on(day.date).filter(each => each.pile == pile)
  plan.sites[pile].equipment == :top
    and fresh.sum(each => each.mass) >= day.demand
    and not fresh.any(each => each.mass > 0 and (each.temperature else day.air) > warning)
}

// All that the yard manager entered, after it has been checked and its names looked up.
import time { Date }
import ./decay { Species }
import ./pile { Site }
import ./recipe { Part, Recipe }
import ./units { Load, Reading }

pub data Delivery {
  name: Text,
  date: Date,
  species: Size,  // a position in `Plan.species`
  pile: Size,     // a position in `Plan.sites`
  mass: Load,
  temperature: Reading?,  // none if the chips are as warm as the air
}

pub data Day { date: Date, air: Reading, demand: Load }

pub data Plan {
  sites: List<Site>,
  species: List<Species>,
  deliveries: List<Delivery>,  // in the order of arrival
  days: List<Day>,             // one after another, with no gaps

  // In date order. It's none if the yard has no recipe.csv.
  recipes: List<Recipe>? = none,
}
  where not days.is_empty(),
    every at in 1..days.size { days[at - 1].date < days[at].date },
    every at in 1..deliveries.size { deliveries[at - 1].date <= deliveries[at].date },
    every delivery in deliveries { delivery.date <= days[days.size - 1].date },
    if recipes is some(all) {
      every at in 1..all.size { all[at - 1].from < all[at].from }
    }

pub fn Plan.first_date(self) -> Date { @days[0].date }
pub fn Plan.last_date(self) -> Date { @days[@days.size - 1].date }

pub fn Plan.deliveries_on(self, date: Date) -> [Delivery] {
  claim result == @deliveries.filter(delivery => delivery.date == date)

  prove every later in 0..@deliveries.size {
    every earlier in 0..later { @deliveries[earlier].date <= @deliveries[later].date }
  }

  start = @deliveries.partition_point(delivery => delivery.date < date)
  end = @deliveries.partition_point(delivery => delivery.date <= date)

  // The dates are in order, so this date's deliveries are all between the two.
  proof filter_none(@deliveries[..start], delivery => delivery.date == date)
  proof filter_all(@deliveries[start..end], delivery => delivery.date == date)
  proof filter_none(@deliveries[end..], delivery => delivery.date == date)
  @deliveries[start..end]
}

// These are the parts of the recipe that began last, of those that have begun by this date.
pub spec fn Plan.has_recipe_on(self, date: Date, parts: [Part]) -> Bool {
  recipes = @recipes else return parts.is_empty()
  if recipes.all(each => each.from > date) { return parts.is_empty() }
  any latest in recipes {
    latest.parts == parts
      and latest.from <= date
      and every other in recipes { other.from <= latest.from or other.from > date }
  }
}

// Returns the parts of the recipe that holds on this date. Before the first recipe there are none.
pub fn Plan.recipe_on(self, date: Date) -> [Part] {
  claim @has_recipe_on(date, result)

  recipes = @recipes else return []
  prove every later in 0..recipes.size {
    every earlier in 0..later { recipes[earlier].from < recipes[later].from }
  }

  latest = recipes.last_where(each => each.from <= date) else return []
  latest.parts
}

// What has to be true of a run, in terms of the plan that the yard manager entered. None of this is
// built into the program. `simulate` is proved to keep it. The rules go from a whole run down to
// the choice of one cut.
part proofs/rules

import ./blend { Blend, share_in }
import ./decay { Species }
import ./pile { Layer, Pile }
import ./plan { Day, Plan }
import ./policy { Choice, Face, Policy, Reason }
import ./settings { Settings }
import ./simulation { DayLog, Run }
import ./units { Celsius, Load, Tonnes }
import ./yard { Cut }

// A run, and each of its days

pub spec fn follows_plan(run: Run, plan: Plan) -> Bool {
  are_days_kept(plan, run.logs, run.settings.warning)
    and run.logs.all(log => follows_policy(log.stacked, log.cuts, run.settings, plan.species))
    and run.yard.piles == piles_left(plan, run.logs)
    and run.yard.delivered == mass_due(plan, run.logs.size)
    and run.yard.used == run.logs.sum(log => log.cuts.sum(cut => cut.chips.mass))
}

// The logs are of the plan's first days, and each starts from the piles that the one before left.
pub spec fn are_days_kept(plan: Plan, logs: [DayLog], warning: Celsius) -> Bool {
  logs.size <= plan.days.size and every day, log in logs {
    log.day == plan.days[day]
      and yard.are_aged(piles_left(plan, logs[..day]), log.aged, plan.species)
      and is_stacked(log.aged, log.stacked, plan, day, plan.deliveries.size)
      and is_read(log)
      and is_hot_order(log.hot_order, plan, log.day, log.temperatures, warning)
      and is_dug(log, warning)
      and is_blended(log, plan)
  }
}

pub spec fn piles_left(plan: Plan, logs: [DayLog]) -> [Pile] {
  last = logs.last() else return plan.sites.map(site => Pile(site))
  piles_after(last)
}

// This delivery is dated in the plan's first `days` days, or is opening stock.
pub spec fn is_due(plan: Plan, delivery: Int, days: Int) -> Bool {
  0 <= delivery < plan.deliveries.size
    and 0 < days <= plan.days.size
    and plan.deliveries[delivery].date <= plan.days[days - 1].date
}

// The deliveries that are due in the first `days` days are just the first `count`.
pub spec fn is_count_due(plan: Plan, days: Int, count: Int) -> Bool {
  0 <= count <= plan.deliveries.size and every delivery in 0..plan.deliveries.size {
    (delivery < count) == is_due(plan, delivery, days)
  }
}

pub spec fn mass_due(plan: Plan, days: Int) -> Tonnes {
  last = plan.days.get(days - 1) else return 0
  plan.deliveries.sum(each => if each.date <= last.date { each.mass } else { 0 })
}

// The layer that a delivery adds to this pile on this day, if it adds one.
pub spec fn new_layers(plan: Plan, delivery: Int, pile: Int, day: Int) -> [Layer] {
  if not is_due(plan, delivery, day + 1) or is_due(plan, delivery, day) { return [] }
  entered = plan.deliveries[delivery]
  if entered.pile != pile or entered.mass == 0 { return [] }
  temperature = entered.temperature else plan.days[day].air
  [Layer { delivery, species: entered.species, mass: entered.mass, temperature }]
}

pub spec fn all_new_layers(plan: Plan, count: Int, pile: Int, day: Int) -> [Layer] {
  range_list(0, count).flat_map(delivery => new_layers(plan, delivery, pile, day))
}

// Of the plan's first `count` deliveries, this day's went on top of their piles in order.
pub spec fn is_stacked(before: [Pile], after: [Pile], plan: Plan, day: Int, count: Int) -> Bool {
  after.size == before.size and every at, each in after {
    added = all_new_layers(plan, count, at, day)
    each.site == before[at].site and each.layers == before[at].layers + added
  }
}

// Each pile's temperature is that of its hottest layer, just before the digging.
pub spec fn is_read(log: DayLog) -> Bool {
  log.temperatures.size == log.stacked.size
    and every at, each in log.stacked { each.has_temperature(log.temperatures[at]) }
}

// Digging this pile on this day could only lift off cool chips that have just come. An empty truck
// brings no heat, whatever its temperature.
pub spec fn is_buried(plan: Plan, day: Day, pile: Int, warning: Celsius) -> Bool {
  fresh = plan.deliveries.filter(each => each.date == day.date and each.pile == pile)
  0 <= pile < plan.sites.size
    and plan.sites[pile].equipment == :top
    and fresh.sum(each => each.mass) >= day.demand
    and every each in fresh { each.mass == 0 or (each.temperature else day.air) <= warning }
}

// The order has just the piles that read over the warning, and each goes before all that follow it.
pub spec fn is_hot_order(
  order: [Size],
  plan: Plan,
  day: Day,
  readings: [Celsius?],
  warning: Celsius,
) -> Bool {
  is_complete = every pile: Size {
    order.has(pile) == (reading_of(readings, pile) is some(reading) and reading > warning)
  }

  is_complete and every later in 0..order.size {
    every earlier in 0..later {
      goes_before(order[earlier], order[later], plan, day, readings, warning)
    }
  }
}

spec fn reading_of(readings: [Celsius?], pile: Int) -> Celsius? {
  if 0 <= pile < readings.size { readings[pile] } else { none }
}

// Piles that aren't buried come first. In each group the higher reading does, or else the pile
// that's listed first.
pub spec fn goes_before(
  first: Int,
  second: Int,
  plan: Plan,
  day: Day,
  readings: [Celsius?],
  warning: Celsius,
) -> Bool {
  first_reading = reading_of(readings, first) else return false
  second_reading = reading_of(readings, second) else return false
  if is_buried(plan, day, first, warning) != is_buried(plan, day, second, warning) {
    return is_buried(plan, day, second, warning)
  }

  first_reading > second_reading or (first_reading == second_reading and first < second)
}

// The cuts can be made as they're listed, and take the hot piles in the day's order. They give the
// mill what it asked for and no more, or else all that the yard had.
pub spec fn is_dug(log: DayLog, warning: Celsius) -> Bool {
  fed = log.cuts.sum(cut => cut.chips.mass)
  can_follow(log.stacked, log.cuts, warning)
    and follows_order(log.stacked, log.cuts, log.hot_order, warning)
    and fed <= log.day.demand
    and (fed == log.day.demand or piles_after(log).all(each => each.layers.is_empty()))
}

// The day's shares are those of its recipe, and its blend counts each cut as it's made.
pub spec fn is_blended(log: DayLog, plan: Plan) -> Bool {
  log.blend.is_split(plan.recipe_on(log.day.date), log.day.demand)
    and follows_shares(log.stacked, log.cuts, log.blend, log.day.demand)
    and is_blend_of(log.blend, log.blend, log.cuts)
}

pub spec fn piles_after(log: DayLog) -> [Pile] { after_cuts(log.stacked, log.cuts) }

// One day's cuts

// The piles that a crew leaves by making this cut.
pub spec fn after_cut(piles: [Pile], cut: Cut) -> [Pile] {
  face = cut.choice.face
  dug = piles.get(face.pile) else return piles
  piles.with_item_at(face.pile, dug.after_digging(face.end, cut.chips.mass))
}

// The piles that a crew leaves by making these cuts, from the first to the last.
pub spec fn after_cuts(piles: [Pile], cuts: [Cut]) -> [Pile] {
  last = cuts.last() else return piles
  after_cut(after_cuts(piles, cuts[..cuts.size - 1]), last)
}

// A crew that finds the piles like this can make the cut, and gets the chips that it lists. If any
// pile is over the warning, the cut is from such a pile, and it says so then and only then.
pub spec fn is_allowed(piles: [Pile], cut: Cut, warning: Celsius) -> Bool {
  face = cut.choice.face
  face.pile < piles.size
    and piles[face.pile].offers(face.end, cut.chips)
    and (cut.choice.reason is :heat) == (any each in piles { each.is_over(warning) })
    and if cut.choice.reason is :heat { is_hot(piles, face.pile, warning) }
}

// Each cut is allowed by the time that its turn comes.
pub spec fn can_follow(piles: [Pile], cuts: [Cut], warning: Celsius) -> Bool {
  every at, cut in cuts { is_allowed(after_cuts(piles, cuts[..at]), cut, warning) }
}

// Each cut for heat is from the first pile in the order that's still hot when its turn comes.
pub spec fn follows_order(piles: [Pile], cuts: [Cut], hot_order: [Size], warning: Celsius) -> Bool {
  every at, cut in cuts {
    is_in_turn(after_cuts(piles, cuts[..at]), cut.choice, hot_order, warning)
  }
}

// What the last of these cuts took from this face, since the crew last came to it.
pub spec fn dug_since_coming(cuts: [Cut], face: Face) -> Tonnes {
  claim result >= 0

  last = cuts.last() else return 0
  if last.choice.face != face { return 0 }
  dug_since_coming(cuts[..cuts.size - 1], face) + last.chips.mass
}

// Where these cuts of one day leave the crew, if it hasn't yet dug the stay there.
spec fn unfinished_stay(cuts: [Cut], stay: Load) -> Face? {
  // A stay of 0 never holds the crew, so the policy chooses afresh for every cut.
  claim if stay == 0 { result is none }

  face = (try cuts.last()).choice.face
  if dug_since_coming(cuts, face) < stay { face } else { none }
}

// Each cut is at the face that heat, the recipe, the stay and the policy call for when its turn
// comes.
pub spec fn follows_policy(
  piles: [Pile],
  cuts: [Cut],
  settings: Settings,
  species: [Species],
) -> Bool {
  every at, cut in cuts {
    found = after_cuts(piles, cuts[..at])
    stay_at = unfinished_stay(cuts[..at], settings.stay)
    is_right_choice(found, cut.choice, cut.blend_before, stay_at, settings.policy, species)
  }
}

// What these cuts gave to the share at this position.
pub spec fn fed_to(listed: [Size], position: Int, cuts: [Cut]) -> Tonnes {
  cuts.sum(cut => if share_in(listed, cut.chips.species) == position { cut.chips.mass } else { 0 })
}

// The blend has the same shares as `shares`, and has been fed just these cuts.
pub spec fn is_blend_of(blend: Blend, shares: Blend, cuts: [Cut]) -> Bool {
  blend.listed == shares.listed
    and blend.asked == shares.asked
    and blend.fed.sum() == cuts.sum(cut => cut.chips.mass)
    and every position, fed in blend.fed { fed == fed_to(shares.listed, position, cuts) }
}

// The cut takes its whole layer, or what the mill still needs if that's less. A wanted layer is cut
// no further than fills its share.
pub spec fn is_full_cut(piles: [Pile], cut: Cut, needed: Tonnes) -> Bool {
  layer = layer_at(piles, cut.choice.face) else return false
  position = share_in(cut.blend_before.listed, layer.species)
  room = cut.blend_before.asked[position] - cut.blend_before.fed[position]
  most = min(layer.mass, needed)
  cut.chips.mass == if cut.choice.reason is :wanted { min(most, room) } else { most }
}

// Each cut goes by the blend that the earlier ones made, and is as large as it may be.
pub spec fn follows_shares(piles: [Pile], cuts: [Cut], shares: Blend, demand: Load) -> Bool {
  every at, cut in cuts {
    needed = demand - cuts[..at].sum(earlier => earlier.chips.mass)
    is_blend_of(cut.blend_before, shares, cuts[..at])
      and is_full_cut(after_cuts(piles, cuts[..at]), cut, needed)
  }
}

// Where each cut is made

pub spec fn is_hot(piles: [Pile], at: Int, warning: Celsius) -> Bool {
  0 <= at < piles.size and piles[at].is_over(warning)
}

// The order has every pile that's hot. It may have some that no longer are.
pub spec fn has_hot_piles(hot_order: [Size], piles: [Pile], warning: Celsius) -> Bool {
  every at: Int {
    if is_hot(piles, at, warning) {
      any listed in hot_order { listed == at }
    }
  }
}

// A cut for heat is from the first pile in the order that's still hot.
pub spec fn is_in_turn(piles: [Pile], choice: Choice, hot_order: [Size], warning: Celsius) -> Bool {
  if choice.reason is :heat {
    hot_order.first_where(at => is_hot(piles, at, warning)) == choice.face.pile
  }
}

// A cut for heat is from the end nearest its pile's heat. Any other is off the recipe just when no
// wanted layer is exposed. Of the faces that qualify, it's at `stay_at` if that's one, and
// otherwise where this policy would make it.
pub spec fn is_right_choice(
  piles: [Pile],
  choice: Choice,
  blend: Blend,
  stay_at: Face?,
  policy: Policy,
  species: [Species],
) -> Bool {
  face = choice.face
  if choice.reason is :heat {
    return is_open(piles, face) and piles[face.pile].is_nearest_heat(face.end)
  }

  (choice.reason is :wanted) == is_any_wanted_exposed(piles, blend)
    and qualifies(piles, face, choice.reason, blend)
    and if stay_at is some(current) and qualifies(piles, current, choice.reason, blend) {
      face == current
    } else {
      every other: Face {
        if qualifies(piles, other, choice.reason, blend) {
          is_preferred(piles, face, other, policy, species)
        }
      }
    }
}

// The recipe lets the policy choose this face, for a cut that has this reason.
pub spec fn qualifies(piles: [Pile], face: Face, reason: Reason, blend: Blend) -> Bool {
  if reason is :wanted {
    exposes_wanted(piles, face, blend)
  } else {
    is_nearest_wanted(piles, face, blend)
  }
}

spec fn exposes_wanted(piles: [Pile], face: Face, blend: Blend) -> Bool {
  layer_at(piles, face) is some(layer) and blend.lacks(layer.species)
}

spec fn is_any_wanted_exposed(piles: [Pile], blend: Blend) -> Bool {
  any face: Face { exposes_wanted(piles, face, blend) }
}

// No open face has less mass in the way of a wanted layer. That's so of them all if there's none.
pub spec fn is_nearest_wanted(piles: [Pile], face: Face, blend: Blend) -> Bool {
  is_open(piles, face) and every other: Face {
    if depth_at(piles, other, blend) is some(rival) {
      depth_at(piles, face, blend) is some(depth) and depth <= rival
    }
  }
}

pub spec fn depth_at(piles: [Pile], face: Face, blend: Blend) -> Tonnes? {
  if is_open(piles, face) { piles[face.pile].wanted_depth(face.end, blend) } else { none }
}

// Both faces are open, and this policy wouldn't rather dig the other.
pub spec fn is_preferred(
  piles: [Pile],
  face: Face,
  other: Face,
  policy: Policy,
  species: [Species],
) -> Bool {
  chosen = layer_at(piles, face) else return false
  rival = layer_at(piles, other) else return false
  match policy {
    :oldest => chosen.delivery <= rival.delivery
    :newest => chosen.delivery >= rival.delivery
    :hottest => is_nearer_heat(piles, face, other)
    :fastest => chosen.rate(species) >= rival.rate(species)
  }
}

// The face's pile is as hot as the other's. If they're the two ends of one pile, it's the one
// nearest the heat.
pub spec fn is_nearer_heat(piles: [Pile], face: Face, other: Face) -> Bool {
  is_open(piles, face)
    and is_open(piles, other)
    and is_as_hot(piles[face.pile], piles[other.pile])
    and if other.pile == face.pile and other != face { piles[face.pile].is_nearest_heat(face.end) }
}

// No layer in the second pile is hotter than the first one's hottest.
spec fn is_as_hot(first: Pile, second: Pile) -> Bool {
  any layer in first.layers { not second.is_over(layer.temperature) }
}

pub spec fn is_open(piles: [Pile], face: Face) -> Bool {
  face.pile < piles.size and piles[face.pile].can_dig(face.end)
}

// The layer that's exposed at a face, if the face is open.
pub spec fn layer_at(piles: [Pile], face: Face) -> Layer? {
  if is_open(piles, face) {
    piles[face.pile].layers[piles[face.pile].exposed_at(face.end)]
  } else {
    none
  }
}

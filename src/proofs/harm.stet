// The proof that the rules prevent each harm. It rests on two inductions over the days, each with a
// lemma for aging, for stacking and for digging. Then come the lemmas on the order of one day's hot
// piles, on its shares, and on the stay.
part of harm

pub proof fn rules_prevent_harm(plan: Plan, logs: [DayLog], settings: Settings) {
  require rules.are_days_kept(plan, logs, settings.warning)
  require logs.all(log => rules.follows_policy(log.stacked, log.cuts, settings, plan.species))
  claim is_harmless(plan, logs, settings)

  days_keep_traces(plan, logs, settings.warning)
  prove every delivery: Int { is_not_overdrawn(plan, logs, delivery) } by {
    days_overdraw_nothing(plan, logs, settings.warning, delivery)
  }

  prove every log in logs {
    keeps_no_pile_waiting(plan, log, settings.warning) and never_sends_back(log)
  } by {
    order_keeps_no_pile_waiting(plan, log, settings.warning)
    order_never_sends_back(plan, log, settings.warning)
  }

  prove every log in logs {
    overfills_only_if_forced(log) and is_free_without_recipe(plan, log)
  } by {
    shares_are_not_overfilled(plan, log, settings)
    one_share_wants_everything(plan, log, settings)
  }

  prove every log in logs { leaves_early_only_if_forced(plan, log, settings) } by {
    policy_keeps_the_stay(plan, log, settings)
  }
}

proof fn days_keep_traces(plan: Plan, logs: [DayLog], warning: Celsius) {
  require rules.are_days_kept(plan, logs, warning)
  claim is_traceable(plan, logs)

  if logs.last() is some(log) {
    day = logs.size - 1
    days_keep_traces(plan, logs[..day], warning)
    before = piles_left(plan, logs[..day])
    prove every at, each in log.aged { are_layers_traced(each.layers, plan, at, day) } by {
      aging_keeps_traces(before[at].layers, each.layers, plan, at, day)
    }

    prove every at, each in log.stacked { are_layers_traced(each.layers, plan, at, day + 1) } by {
      stacking_keeps_traces(log.aged[at].layers, plan, at, day, plan.deliveries.size)
    }

    digging_keeps_traces(log.stacked, log.cuts, warning, plan, day + 1)
  }
}

proof fn aging_keeps_traces(before: [Layer], after: [Layer], plan: Plan, pile: Int, days: Int) {
  require are_layers_traced(before, plan, pile, days), are_layers_aged(before, after, plan.species)
  claim are_layers_traced(after, plan, pile, days)
}

proof fn stacking_keeps_traces(layers: [Layer], plan: Plan, pile: Int, day: Int, count: Int) {
  require are_layers_traced(layers, plan, pile, day), 0 <= day < plan.days.size, count >= 0

  spec added = rules.all_new_layers(plan, count, pile, day)
  claim are_layers_traced(layers + added, plan, pile, day + 1)
  claim every layer in added { layer.delivery < count }

  if count > 0 { stacking_keeps_traces(layers, plan, pile, day, count - 1) }
}

proof fn digging_keeps_traces(piles: [Pile], cuts: [Cut], warning: Celsius, plan: Plan, days: Int) {
  require are_piles_traced(piles, plan, days), rules.can_follow(piles, cuts, warning)
  claim are_piles_traced(after_cuts(piles, cuts), plan, days)
  claim every cut in cuts { is_traced(cut.chips, plan, cut.choice.face.pile, days) }

  if cuts.size > 0 {
    digging_keeps_traces(piles, cuts[..cuts.size - 1], warning, plan, days)
  }
}

proof fn days_overdraw_nothing(plan: Plan, logs: [DayLog], warning: Celsius, delivery: Int) {
  require rules.are_days_kept(plan, logs, warning)
  claim is_not_overdrawn(plan, logs, delivery)

  if logs.last() is some(log) {
    day = logs.size - 1
    days_overdraw_nothing(plan, logs[..day], warning, delivery)
    before = piles_left(plan, logs[..day])
    prove every at, each in log.aged {
      each.mass_from(delivery) <= before[at].mass_from(delivery)
    } by {
      aging_adds_nothing(before[at].layers, each.layers, plan, delivery)
    }

    prove mass_from(log.aged, delivery) <= mass_from(before, delivery)
    stacking_adds_once(log.aged, log.stacked, plan, day, delivery, log.aged.size)
    digging_moves_mass(log.stacked, log.cuts, warning, delivery)
  }
}

proof fn aging_adds_nothing(before: [Layer], after: [Layer], plan: Plan, delivery: Int) {
  require are_layers_aged(before, after, plan.species)
  claim after.sum(layer => layer.mass_from(delivery))
    <= before.sum(layer => layer.mass_from(delivery))
}

// What a delivery adds on this day to the piles in `from..to`.
spec fn gain(plan: Plan, delivery: Int, day: Int, from: Int, to: Int) -> Tonnes {
  is_new = is_due(plan, delivery, day + 1) and not is_due(plan, delivery, day)
  if is_new and from <= plan.deliveries[delivery].pile < to {
    plan.deliveries[delivery].mass
  } else {
    0
  }
}

proof fn stacking_adds_once(
  before: [Pile],
  after: [Pile],
  plan: Plan,
  day: Int,
  delivery: Int,
  count: Int,
) {
  require rules.is_stacked(before, after, plan, day, plan.deliveries.size), 0 <= count <= after.size
  claim mass_from(after[..count], delivery)
    == mass_from(before[..count], delivery) + gain(plan, delivery, day, 0, count)

  if count > 0 {
    stacking_adds_once(before, after, plan, day, delivery, count - 1)
    pile_gains_once(plan, plan.deliveries.size, count - 1, day, delivery)
  }
}

proof fn pile_gains_once(plan: Plan, count: Int, pile: Int, day: Int, delivery: Int) {
  require count >= 0
  claim rules.all_new_layers(plan, count, pile, day).sum(layer => layer.mass_from(delivery))
    == if delivery < count { gain(plan, delivery, day, pile, pile + 1) } else { 0 }

  if count > 0 { pile_gains_once(plan, count - 1, pile, day, delivery) }
}

proof fn digging_moves_mass(piles: [Pile], cuts: [Cut], warning: Celsius, delivery: Int) {
  require rules.can_follow(piles, cuts, warning)

  spec fed = cuts.sum(cut => cut.chips.mass_from(delivery))
  claim mass_from(after_cuts(piles, cuts), delivery) + fed == mass_from(piles, delivery)

  if cuts.size > 0 {
    digging_moves_mass(piles, cuts[..cuts.size - 1], warning, delivery)
  }
}

spec fn is_dug_in_order(plan: Plan, log: DayLog, warning: Celsius) -> Bool {
  rules.is_read(log)
    and rules.is_hot_order(log.hot_order, plan, log.day, log.temperatures, warning)
    and rules.can_follow(log.stacked, log.cuts, warning)
    and rules.follows_order(log.stacked, log.cuts, log.hot_order, warning)
}

proof fn order_keeps_no_pile_waiting(plan: Plan, log: DayLog, warning: Celsius) {
  require is_dug_in_order(plan, log, warning)
  claim keeps_no_pile_waiting(plan, log, warning)

  prove every at, cut in log.cuts {
    every other, each in after_cuts(log.stacked, log.cuts[..at]) {
      if each.is_over(warning) and is_buried(plan, log.day, cut.choice.face.pile, warning) {
        is_buried(plan, log.day, other, warning)
      }
    }
  } by {
    cut_goes_first(plan, log, warning, at, other)
  }
}

proof fn order_never_sends_back(plan: Plan, log: DayLog, warning: Celsius) {
  require is_dug_in_order(plan, log, warning)
  claim never_sends_back(log)

  prove every later, cut in log.cuts {
    every earlier in 0..later {
      if cut.choice.reason is :heat and log.cuts[earlier].choice.face.pile == cut.choice.face.pile {
        log.cuts[earlier + 1].choice.face.pile == cut.choice.face.pile
      }
    }
  } by {
    // The pile was hot all along, so any other that was dug next would have had its turn first.
    digging_heats_nothing(log.stacked, log.cuts, warning, earlier + 1, later)
  }
}

// While `other` is hot, the pile that's dug is hot too, and is either `other` or ahead of it.
proof fn cut_goes_first(plan: Plan, log: DayLog, warning: Celsius, at: Int, other: Int) {
  require is_dug_in_order(plan, log, warning), 0 <= at < log.cuts.size

  spec dug = log.cuts[at].choice.face.pile
  spec piles = after_cuts(log.stacked, log.cuts[..at])
  claim if is_hot(piles, other, warning) {
    is_hot(piles, dug, warning)
      and (other == dug or rules.goes_before(dug, other, plan, log.day, log.temperatures, warning))
  }

  // A pile that's hot now was hot when the temperatures were read, so it's in the order.
  digging_heats_nothing(log.stacked, log.cuts, warning, 0, at)
  prove has_hot_piles(log.hot_order, log.stacked, warning)
}

proof fn digging_heats_nothing(piles: [Pile], cuts: [Cut], warning: Celsius, from: Int, to: Int) {
  require 0 <= from <= to <= cuts.size
  claim every at: Int {
    if is_hot(after_cuts(piles, cuts[..to]), at, warning) {
      is_hot(after_cuts(piles, cuts[..from]), at, warning)
    }
  }

  decreases to - from

  if from < to { digging_heats_nothing(piles, cuts, warning, from, to - 1) }
}

spec fn is_dug_to_recipe(plan: Plan, log: DayLog, settings: Settings) -> Bool {
  rules.is_dug(log, settings.warning)
    and rules.is_blended(log, plan)
    and rules.follows_policy(log.stacked, log.cuts, settings, plan.species)
}

proof fn shares_are_not_overfilled(plan: Plan, log: DayLog, settings: Settings) {
  require is_dug_to_recipe(plan, log, settings)
  claim overfills_only_if_forced(log)
}

proof fn one_share_wants_everything(plan: Plan, log: DayLog, settings: Settings) {
  require is_dug_to_recipe(plan, log, settings)
  claim is_free_without_recipe(plan, log)
}

proof fn policy_keeps_the_stay(plan: Plan, log: DayLog, settings: Settings) {
  require is_dug_to_recipe(plan, log, settings)
  claim leaves_early_only_if_forced(plan, log, settings)

  one_share_wants_everything(plan, log, settings)
  prove every to in 0..log.cuts.size {
    every from in 0..to {
      if is_visit(log.cuts, from, to) {
        rules.dug_since_coming(log.cuts[..to], log.cuts[from].choice.face)
          == log.cuts[from..to].sum(cut => cut.chips.mass)
      }
    }
  } by {
    if is_visit(log.cuts, from, to) { visit_is_counted(log.cuts, from, to, to) }
  }
}

proof fn visit_is_counted(cuts: [Cut], from: Int, to: Int, end: Int) {
  require is_visit(cuts, from, to), from <= end <= to
  claim rules.dug_since_coming(cuts[..end], cuts[from].choice.face)
    == cuts[from..end].sum(cut => cut.chips.mass)

  decreases end - from

  if end > from { visit_is_counted(cuts, from, to, end - 1) }
}

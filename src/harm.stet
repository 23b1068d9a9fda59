// What must never happen to someone who relies on a run, worded without the daily steps that are in
// rules.stet. It's proved from those rules alone, which shows that they leave no way to do it.
part proofs/harm

import ./blend { share_in }
import ./pile { Layer, Pile, are_layers_aged }
import ./plan { Plan }
import ./policy { Face }
import ./rules { after_cuts, has_hot_piles, is_buried, is_due, is_hot, layer_at, piles_left }
import ./settings { Settings }
import ./simulation { DayLog }
import ./units { Celsius, Tonnes }
import ./yard { Cut, mass_from }

pub spec fn is_harmless(plan: Plan, logs: [DayLog], settings: Settings) -> Bool {
  is_traceable(plan, logs)
    and (every delivery: Int { is_not_overdrawn(plan, logs, delivery) })
    and every log in logs {
      keeps_no_pile_waiting(plan, log, settings.warning) and never_sends_back(log)
    }
    and every log in logs {
      overfills_only_if_forced(log) and is_free_without_recipe(plan, log)
    }
    and every log in logs { leaves_early_only_if_forced(plan, log, settings) }
}

// The crew came to a face for the cut at `from`, stayed there, and left it for the cut at `to`.
spec fn is_visit(cuts: [Cut], from: Int, to: Int) -> Bool {
  0 <= from < to < cuts.size
    and (from == 0 or cuts[from - 1].choice.face != cuts[from].choice.face)
    and (every at in from..to { cuts[at].choice.face == cuts[from].choice.face })
    and cuts[to].choice.face != cuts[from].choice.face
}

// The crew leaves a face before it has dug the stay there only if the pile is empty, a pile is hot,
// or the day has a recipe that rules the face out.
spec fn leaves_early_only_if_forced(plan: Plan, log: DayLog, settings: Settings) -> Bool {
  every to, next in log.cuts {
    every from in 0..to {
      if is_visit(log.cuts, from, to)
          and log.cuts[from..to].sum(cut => cut.chips.mass) < settings.stay {
        piles = after_cuts(log.stacked, log.cuts[..to])
        left = log.cuts[from].choice.face
        (piles.get(left.pile) is some(each) and each.layers.is_empty())
          or (any each in piles { each.is_over(settings.warning) })
          or (not plan.recipe_on(log.day.date).is_empty()
            and not rules.qualifies(piles, left, next.choice.reason, next.blend_before))
      }
    }
  }
}

// What the day's first `count` cuts left unfilled of the share that this species counts toward.
spec fn room_after(log: DayLog, count: Int, species: Size) -> Tonnes {
  position = share_in(log.blend.listed, species)
  if not 0 <= count <= log.cuts.size { return 0 }
  log.blend.asked[position] - rules.fed_to(log.blend.listed, position, log.cuts[..count])
}

// Except for heat, no share is overfilled while a wanted layer is exposed.
spec fn overfills_only_if_forced(log: DayLog) -> Bool {
  every at, cut in log.cuts {
    if cut.choice.reason is not :heat and room_after(log, at + 1, cut.chips.species) < 0 {
      every face: Face {
        if layer_at(after_cuts(log.stacked, log.cuts[..at]), face) is some(layer) {
          room_after(log, at, layer.species) <= 0
        }
      }
    }
  }
}

// On a day with no recipe, every species is wanted at every cut, so the policy has a free choice.
// Nothing is off the recipe.
spec fn is_free_without_recipe(plan: Plan, log: DayLog) -> Bool {
  if plan.recipe_on(log.day.date).is_empty() {
    log.blend.excess() == 0 and every cut in log.cuts {
      cut.choice.reason is not :off_recipe
        and every species: Size { cut.blend_before.lacks(species) }
    }
  }
}

// A buried pile is never dug while a hot pile that isn't buried is waiting.
spec fn keeps_no_pile_waiting(plan: Plan, log: DayLog, warning: Celsius) -> Bool {
  every at, cut in log.cuts {
    if is_buried(plan, log.day, cut.choice.face.pile, warning) {
      every other, each in after_cuts(log.stacked, log.cuts[..at]) {
        if each.is_over(warning) { is_buried(plan, log.day, other, warning) }
      }
    }
  }
}

// Once the crew has left a hot pile, it isn't sent back there for heat that day.
spec fn never_sends_back(log: DayLog) -> Bool {
  every later, cut in log.cuts {
    every earlier in 0..later {
      if cut.choice.reason is :heat and log.cuts[earlier].choice.face.pile == cut.choice.face.pile {
        log.cuts[earlier + 1].choice.face.pile == cut.choice.face.pile
      }
    }
  }
}

// Nobody is sent for chips that haven't come yet, or that went to another pile.
spec fn is_traceable(plan: Plan, logs: [DayLog]) -> Bool {
  are_piles_traced(piles_left(plan, logs), plan, logs.size) and every day, log in logs {
    are_piles_traced(log.stacked, plan, day + 1)
      and every cut in log.cuts { is_traced(cut.chips, plan, cut.choice.face.pile, day + 1) }
  }
}

// The piles are the plan's, with the equipment that it gives them.
spec fn are_piles_traced(piles: [Pile], plan: Plan, days: Int) -> Bool {
  piles.size == plan.sites.size and every at, each in piles {
    each.site == plan.sites[at] and are_layers_traced(each.layers, plan, at, days)
  }
}

spec fn are_layers_traced(layers: [Layer], plan: Plan, pile: Int, days: Int) -> Bool {
  is_in_order(layers) and every layer in layers { is_traced(layer, plan, pile, days) }
}

// No layer lies on one that arrived after it.
spec fn is_in_order(layers: [Layer]) -> Bool {
  every upper in 0..layers.size {
    every lower in 0..upper { layers[lower].delivery < layers[upper].delivery }
  }
}

// These chips are from a delivery that came to this pile in the first `days` days.
spec fn is_traced(chips: Layer, plan: Plan, pile: Int, days: Int) -> Bool {
  is_due(plan, chips.delivery, days)
    and plan.deliveries[chips.delivery].pile == pile
    and plan.deliveries[chips.delivery].species == chips.species
}

// What the mill has had of a delivery, with what's still stored, is no more than it weighed.
spec fn is_not_overdrawn(plan: Plan, logs: [DayLog], delivery: Int) -> Bool {
  fed = logs.sum(log => log.cuts.sum(cut => cut.chips.mass_from(delivery)))
  fed + mass_from(piles_left(plan, logs), delivery) <= weight_by(plan, delivery, logs.size)
}

spec fn weight_by(plan: Plan, delivery: Int, days: Int) -> Tonnes {
  if is_due(plan, delivery, days) { plan.deliveries[delivery].mass } else { 0 }
}

// The piles, and the books that account for every kilogram that came into them.
import ./blend { Blend }
import ./decay { Species }
import ./pile { Layer, Pile, Site }
import ./policy { Choice, Face, Turn }
import ./rules { after_cuts, has_hot_piles, is_hot }
import ./settings { Settings }
import ./units { Load, Reading, Tonnes }

// Chips that went to the mill from one layer, and where and why they were dug.
pub data Cut {
  choice: Choice,
  chips: Layer,
  blend_before: ProofOnly<Blend>,  // for claims, the day's blend when this cut's turn came
}

pub type Yard {
  pub readonly piles: List<Pile>,
  pub readonly delivered: Tonnes = 0,
  pub readonly used: Tonnes = 0,
  pub readonly decayed: Tonnes = 0,
}
  claim @delivered == mass_of(@piles) + @used + @decayed

spec fn mass_of(piles: [Pile]) -> Tonnes { piles.sum(each => each.total()) }

pub spec fn mass_from(piles: [Pile], delivery: Int) -> Tonnes {
  piles.sum(each => each.mass_from(delivery))
}

pub fn Yard.new(sites: [Site]) -> Yard { Yard { piles: sites.map(site => Pile(site)) } }

// This weighs the piles, and doesn't work the answer out from the books.
pub fn Yard.stored(self) -> Tonnes {
  claim @delivered == result + @used + @decayed

  @piles.sum(each => each.mass())
}

// Puts a delivery on top of the pile at this position.
pub fn Yard.receive(edit self, at: Size, layer: Layer) {
  claim @delivered == old @delivered + layer.mass
  claim @used == old @used

  // Only that pile changes, and an empty truck makes no layer.
  claim @piles.size == (old @piles).size and every position, each in @piles {
    before = (old @piles)[position]
    added = if position == at and layer.mass > 0 { [layer] } else { [] }
    each.site == before.site and each.layers == before.layers + added
  }

  if layer.mass == 0 { return }
  @piles[at].stack(layer)
  @delivered += layer.mass
}

pub spec fn are_aged(before: [Pile], after: [Pile], species: [Species]) -> Bool {
  after.size == before.size and every at, each in after {
    each.site == before[at].site and pile.are_layers_aged(before[at].layers, each.layers, species)
  }
}

pub fn Yard.age(edit self, species: [Species], air: Reading) {
  claim are_aged(old @piles, @piles, species)
  claim @delivered == old @delivered and @used == old @used

  for at in 0..@piles.size { @decayed += @piles[at].age(species, air) }
}

// Digs for the mill, and returns the cuts in the order that they have to be made. Each pile in
// `hot_order` is dug until its hot layers are out, and the policy fills the shares of `blend` after
// that. Every cut is counted there. The crew starts at no end, and the policy keeps it at each one
// until it has dug the stay there.
pub fn Yard.feed(
  edit self,
  demand: Load,
  edit blend: Blend,
  hot_order: [Size],
  settings: Settings,
  species: [Species],
) -> List<Cut> {
  spec warning = settings.warning
  proved require has_hot_piles(hot_order, @piles, warning), blend.fed.all(mass => mass == 0)

  // The mill gets no more than it asked for, and less only if the yard is left empty.
  spec fed = result.sum(cut => cut.chips.mass)
  claim fed <= demand and (fed == demand or @piles.all(each => each.layers.is_empty()))
  claim @used == old @used + fed and @delivered == old @delivered

  // The cuts can be made in the order listed, and they're all that happened to the piles.
  claim rules.can_follow(old @piles, result, warning) and @piles == after_cuts(old @piles, result)
  claim rules.follows_order(old @piles, result, hot_order, warning)
  claim rules.follows_policy(old @piles, result, settings, species)
  claim rules.follows_shares(old @piles, result, old blend, demand)
  claim rules.is_blend_of(blend, old blend, result)

  // The cuts list just what each delivery lost to the mill.
  claim every delivery: Int {
    result.sum(cut => cut.chips.mass_from(delivery))
      == mass_from(old @piles, delivery) - mass_from(@piles, delivery)
  }

  var cuts = List<Cut>(), needed = demand
  var crew_at: Face? = none, dug_there: Tonnes = 0
  while needed > 0 {
    decreases needed.units
    invariant rules.can_follow(old @piles, cuts, warning) and @piles == after_cuts(old @piles, cuts)
    invariant needed == demand - cuts.sum(cut => cut.chips.mass)
    invariant rules.is_blend_of(blend, old blend, cuts)
    invariant crew_at == cuts.last()?.choice.face
    invariant if crew_at is some(face) { dug_there == rules.dug_since_coming(cuts, face) }
    invariant every at: Int {
      if is_hot(@piles, at, warning) { is_hot(old @piles, at, warning) }
    }

    stay_at = if dug_there < settings.stay { crew_at } else { none }
    cut = @dig_next(needed, Turn { hot_order, blend, stay_at }, settings, species) else break
    if crew_at != cut.choice.face { dug_there = 0 }
    crew_at = cut.choice.face
    dug_there += cut.chips.mass
    needed -= cut.chips.mass
    blend.add(cut.chips.species, cut.chips.mass)
    cuts.push(cut)
  }

  cuts
}

fn Yard.dig_next(
  edit self,
  needed: Load,
  turn: Turn,
  settings: Settings,
  species: [Species],
) -> Cut? {
  spec warning = settings.warning
  proved require needed > 0, has_hot_piles(turn.hot_order, @piles, warning)

  claim if result is some(cut) {
    rules.is_allowed(old @piles, cut, warning) and @piles == rules.after_cut(old @piles, cut)
  }

  claim if result is some(cut) {
    rules.is_in_turn(old @piles, cut.choice, turn.hot_order, warning)
  }

  claim if result is some(cut) {
    rules.is_right_choice(
      old @piles,
      cut.choice,
      turn.blend,
      turn.stay_at,
      settings.policy,
      species,
    )
  }

  claim if result is some(cut) {
    cut.blend_before == turn.blend and rules.is_full_cut(old @piles, cut, needed)
  }

  // Digging heats no pile.
  claim every at: Int {
    if is_hot(@piles, at, warning) { is_hot(old @piles, at, warning) }
  }

  choice = try policy.choose(@piles, turn, settings, species)
  limit = match choice.reason {
    :wanted => min(needed, turn.blend.room_for(policy.exposed_layer(@piles, choice.face).species))
    :heat | :off_recipe => needed
  }

  chips = @piles[choice.face.pile].dig(choice.face.end, limit)
  @used += chips.mass
  Cut { choice, chips, blend_before: proof_only(turn.blend) }
}

// Decides where to dig next. Heat comes first, and a policy only has a say while no pile is hot.
import ./decay
import ./pile { End, Layer, Pile }
import ./units { Celsius }

pub type Policy =
  | oldest   // the exposed layer that arrived first
  | newest   // the exposed layer that arrived last
  | hottest  // the hottest pile, even while it's below the warning temperature
  | fastest  // the exposed layer that's decaying fastest

// An end of a pile. `pile` is its position in the yard.
pub data Face { pile: Size, end: End }

pub data Choice { face: Face, is_for_heat: Bool }

pub spec fn is_open(piles: [Pile], face: Face) -> Bool {
  face.pile < piles.size and piles[face.pile].can_dig(face.end)
}

// No layer in the yard is hotter than this pile's hottest.
pub spec fn is_hottest(piles: [Pile], at: Int) -> Bool {
  0 <= at < piles.size and any layer in piles[at].layers {
    every other in piles { not other.is_over(layer.temperature) }
  }
}

// The layer that's exposed at a face, if the face is open.
spec fn layer_at(piles: [Pile], face: Face) -> Layer? {
  if is_open(piles, face) {
    piles[face.pile].layers[piles[face.pile].exposed_at(face.end)]
  } else {
    none
  }
}

// No open face has a layer that this policy would rather dig.
pub spec fn is_preferred(piles: [Pile], face: Face, policy: Policy, curves: [decay.Curve]) -> Bool {
  chosen = layer_at(piles, face) else return false
  every other: Face {
    if layer_at(piles, other) is some(rival) {
      match policy {
        :oldest => chosen.delivery <= rival.delivery
        :newest => chosen.delivery >= rival.delivery
        :hottest => is_hottest(piles, face.pile) and piles[face.pile].is_nearest_heat(face.end)
        :fastest => chosen.rate(curves) >= rival.rate(curves)
      }
    }
  }
}

// A cut for heat is from the end nearest its pile's heat, and any other is where this policy would
// make it.
pub spec fn is_right_choice(
  piles: [Pile],
  choice: Choice,
  policy: Policy,
  curves: [decay.Curve],
) -> Bool {
  face = choice.face
  if choice.is_for_heat {
    is_open(piles, face) and piles[face.pile].is_nearest_heat(face.end)
  } else {
    is_preferred(piles, face, policy, curves)
  }
}

pub spec fn is_hot(piles: [Pile], at: Int, warning: Celsius) -> Bool {
  0 <= at < piles.size and piles[at].is_over(warning)
}

// The order has every pile that's hot. It may have some that no longer are.
pub spec fn has_hot_piles(hot_order: [Size], piles: [Pile], warning: Celsius) -> Bool {
  every at: Int {
    if is_hot(piles, at, warning) {
      any listed in hot_order { listed == at }
    }
  }
}

// A cut for heat is from the first pile in the order that's still hot.
pub spec fn is_in_turn(piles: [Pile], choice: Choice, hot_order: [Size], warning: Celsius) -> Bool {
  if choice.is_for_heat {
    hot_order.first_where(at => is_hot(piles, at, warning)) == choice.face.pile
  }
}

// `hot_order` has the positions of the day's hot piles, in the order that they're dug.
pub fn choose(
  piles: [Pile],
  hot_order: [Size],
  policy: Policy,
  warning: Celsius,
  curves: [decay.Curve],
) -> Choice? {
  proved require has_hot_piles(hot_order, piles, warning)
  claim (result is none) == piles.all(each => each.layers.is_empty())
  claim if result is some(choice) { is_open(piles, choice.face) }
  claim if result is some(choice) {
    choice.is_for_heat == (any each in piles { each.is_over(warning) })
  }

  claim if result is some(choice) { is_in_turn(piles, choice, hot_order, warning) }
  claim if result is some(choice) { is_right_choice(piles, choice, policy, curves) }

  hot = hot_order.first_where(at => piles[at].layers.any(layer => layer.temperature > warning))
  if hot is some(at) {
    return Choice { face: Face { pile: at, end: piles[at].end_nearest_heat() }, is_for_heat: true }
  }

  faces = open_faces(piles)
  if faces.is_empty() { return none }
  Choice { face: preferred_face(piles, faces, policy, curves), is_for_heat: false }
}

// Returns the ends that can be dug, in the order of their piles.
fn open_faces(piles: [Pile]) -> List<Face> {
  claim every face: Face { result.has(face) == is_open(piles, face) }

  var faces = List<Face>()
  for at, each in piles {
    invariant every face in faces { is_open(piles, face) }

    for tried, end in End.all {
      // No open face is passed over.
      invariant every face: Face {
        is_passed = face.pile < at or (face.pile == at and Int(face.end) < tried)
        if is_passed and is_open(piles, face) { faces.has(face) }
      }

      if each.can_dig(end) { faces.push(Face { pile: at, end }) }
    }
  }

  faces
}

fn exposed_layer(piles: [Pile], face: Face) -> read Layer {
  piles[face.pile].layers[piles[face.pile].exposed_at(face.end)]
}

// Returns the one of these open faces that the policy would dig.
fn preferred_face(piles: [Pile], faces: [Face], policy: Policy, curves: [decay.Curve]) -> Face {
  match policy {
    :hottest => hottest_face(piles, faces)
    :oldest => best_face(piles, faces, :bottom, layer => layer.delivery)
    :newest => best_face(piles, faces, :top, layer => -layer.delivery)
    :fastest => best_face(piles, faces, :bottom, layer => -layer.decay_rate(curves).units)
  }
}

// Of the piles that have one of these faces, takes the hottest, or the first one in a tie. If it
// has two, returns the one nearest its heat.
fn hottest_face(piles: [Pile], faces: [Face]) -> Face {
  // Reading a pile's temperature looks at every layer, so it's done once for both ends.
  var one_for_each_pile = copy faces
  one_for_each_pile.dedup_by(face => face.pile)
  hottest = one_for_each_pile.max_by(
    face => piles[face.pile].temperature() else panic("an open pile has chips")
  ) else panic("there's a face")

  nearest = Face { pile: hottest.pile, end: piles[hottest.pile].end_nearest_heat() }
  if faces.has(nearest) { nearest } else { hottest }
}

// Returns the face whose layer has the lowest rank. A tie goes to the earlier delivery. A pile's
// last layer is at both of its ends, and `usual_end` saves moving the equipment for it.
fn best_face(piles: [Pile], faces: [Face], usual_end: End, rank: fn(Layer) -> Int) -> Face {
  claim faces.has(result)
  claim every other in faces {
    if layer_at(piles, result) is some(chosen) and layer_at(piles, other) is some(rival) {
      rank(chosen) <= rank(rival)
    }
  }

  best = faces.min_by(face => {
    layer = exposed_layer(piles, face)
    (rank(layer), layer.delivery, face.end != usual_end)
  })

  best else panic("there's a face")
}

// Decides where to dig next. Heat comes first, then the recipe, and the policy settles the rest.
import ./blend { Blend }
import ./decay
import ./pile { End, Layer, Pile }
import ./units { Celsius }

pub type Policy =
  | oldest   // the exposed layer that arrived first
  | newest   // the exposed layer that arrived last
  | hottest  // the hottest pile, even while it's below the warning temperature
  | fastest  // the exposed layer that's decaying fastest

// An end of a pile. `pile` is its position in the yard.
pub data Face { pile: Size, end: End }

pub type Reason =
  | heat        // the pile is over the warning
  | wanted      // the layer's share isn't yet filled
  | off_recipe  // no wanted layer is exposed

pub data Choice { face: Face, reason: Reason }

pub spec fn is_open(piles: [Pile], face: Face) -> Bool {
  face.pile < piles.size and piles[face.pile].can_dig(face.end)
}

// No layer in the yard is hotter than this pile's hottest.
pub spec fn is_hottest(piles: [Pile], at: Int) -> Bool {
  0 <= at < piles.size and any layer in piles[at].layers {
    every other in piles { not other.is_over(layer.temperature) }
  }
}

// The layer that's exposed at a face, if the face is open.
spec fn layer_at(piles: [Pile], face: Face) -> Layer? {
  if is_open(piles, face) {
    piles[face.pile].layers[piles[face.pile].exposed_at(face.end)]
  } else {
    none
  }
}

// No open face has a layer that this policy would rather dig.
pub spec fn is_preferred(piles: [Pile], face: Face, policy: Policy, curves: [decay.Curve]) -> Bool {
  chosen = layer_at(piles, face) else return false
  every other: Face {
    if layer_at(piles, other) is some(rival) {
      match policy {
        :oldest => chosen.delivery <= rival.delivery
        :newest => chosen.delivery >= rival.delivery
        :hottest => is_hottest(piles, face.pile) and piles[face.pile].is_nearest_heat(face.end)
        :fastest => chosen.rate(curves) >= rival.rate(curves)
      }
    }
  }
}

// A cut for heat is from the end nearest its pile's heat, and any other is where this policy would
// make it.
pub spec fn is_right_choice(
  piles: [Pile],
  choice: Choice,
  policy: Policy,
  curves: [decay.Curve],
) -> Bool {
  face = choice.face
  if choice.reason is :heat {
    is_open(piles, face) and piles[face.pile].is_nearest_heat(face.end)
  } else {
    is_preferred(piles, face, policy, curves)
  }
}

pub spec fn is_hot(piles: [Pile], at: Int, warning: Celsius) -> Bool {
  0 <= at < piles.size and piles[at].is_over(warning)
}

// The order has every pile that's hot. It may have some that no longer are.
pub spec fn has_hot_piles(hot_order: [Size], piles: [Pile], warning: Celsius) -> Bool {
  every at: Int {
    if is_hot(piles, at, warning) {
      any listed in hot_order { listed == at }
    }
  }
}

// A cut for heat is from the first pile in the order that's still hot.
pub spec fn is_in_turn(piles: [Pile], choice: Choice, hot_order: [Size], warning: Celsius) -> Bool {
  if choice.reason is :heat {
    hot_order.first_where(at => is_hot(piles, at, warning)) == choice.face.pile
  }
}

// `hot_order` has the positions of the day's hot piles, in the order that they're dug.
pub fn choose(
  piles: [Pile],
  hot_order: [Size],
  blend: Blend,
  policy: Policy,
  warning: Celsius,
  curves: [decay.Curve],
) -> Choice? {
  proved require has_hot_piles(hot_order, piles, warning)
  claim (result is none) == piles.all(each => each.layers.is_empty())
  claim if result is some(choice) { is_open(piles, choice.face) }
  claim if result is some(choice) {
    (choice.reason is :heat) == (any each in piles { each.is_over(warning) })
  }

  claim if result is some(choice) { is_in_turn(piles, choice, hot_order, warning) }
  claim if result is some(choice) { is_right_choice(piles, choice, policy, curves) }

  hot = hot_order.first_where(at => piles[at].layers.any(layer => layer.temperature > warning))
  if hot is some(at) {
    return Choice { face: Face { pile: at, end: piles[at].end_nearest_heat() }, reason: :heat }
  }

  faces = open_faces(piles)
  if faces.is_empty() { return none }
  wanted = faces.filter(face => blend.wants(exposed_layer(piles, face).species))
  if not wanted.is_empty() {
    return Choice { face: preferred_face(piles, wanted, policy, curves), reason: :wanted }
  }

  nearest = nearest_wanted(piles, faces, blend)
  Choice { face: preferred_face(piles, nearest, policy, curves), reason: :off_recipe }
}

// Returns the faces with the least mass in the way of a wanted layer, or all of them if none leads
// to one.
fn nearest_wanted(piles: [Pile], faces: [Face], blend: Blend) -> List<Face> {
  depths = faces.map(face => (face, piles[face.pile].depth_of_wanted(face.end, blend)))
  least = depths.filter_map(((_, depth)) => depth).min()
  depths.filter(((_, depth)) => depth == least).map(((face, _)) => face)
}

// Returns the ends that can be dug, in the order of their piles.
fn open_faces(piles: [Pile]) -> List<Face> {
  claim every face: Face { result.has(face) == is_open(piles, face) }

  var faces = List<Face>()
  for at, each in piles {
    invariant every face in faces { is_open(piles, face) }

    for tried, end in End.all {
      // No open face is passed over.
      invariant every face: Face {
        is_passed = face.pile < at or (face.pile == at and Int(face.end) < tried)
        if is_passed and is_open(piles, face) { faces.has(face) }
      }

      if each.can_dig(end) { faces.push(Face { pile: at, end }) }
    }
  }

  faces
}

pub fn exposed_layer(piles: [Pile], face: Face) -> read Layer {
  piles[face.pile].layers[piles[face.pile].exposed_at(face.end)]
}

// Returns the one of these open faces that the policy would dig.
fn preferred_face(piles: [Pile], faces: [Face], policy: Policy, curves: [decay.Curve]) -> Face {
  match policy {
    :hottest => hottest_face(piles, faces)
    :oldest => best_face(piles, faces, :bottom, layer => layer.delivery)
    :newest => best_face(piles, faces, :top, layer => -layer.delivery)
    :fastest => best_face(piles, faces, :bottom, layer => -layer.decay_rate(curves).units)
  }
}

// Of the piles that have one of these faces, takes the hottest, or the first one in a tie. If it
// has two, returns the one nearest its heat.
fn hottest_face(piles: [Pile], faces: [Face]) -> Face {
  // Reading a pile's temperature looks at every layer, so it's done once for both ends.
  var one_for_each_pile = copy faces
  one_for_each_pile.dedup_by(face => face.pile)
  hottest = one_for_each_pile.max_by(
    face => piles[face.pile].temperature() else panic("an open pile has chips")
  ) else panic("there's a face")

  nearest = Face { pile: hottest.pile, end: piles[hottest.pile].end_nearest_heat() }
  if faces.has(nearest) { nearest } else { hottest }
}

// Returns the face whose layer has the lowest rank. A tie goes to the earlier delivery. A pile's
// last layer is at both of its ends, and `usual_end` saves moving the equipment for it.
fn best_face(piles: [Pile], faces: [Face], usual_end: End, rank: fn(Layer) -> Int) -> Face {
  claim faces.has(result)
  claim every other in faces {
    if layer_at(piles, result) is some(chosen) and layer_at(piles, other) is some(rival) {
      rank(chosen) <= rank(rival)
    }
  }

  best = faces.min_by(face => {
    layer = exposed_layer(piles, face)
    (rank(layer), layer.delivery, face.end != usual_end)
  })

  best else panic("there's a face")
}

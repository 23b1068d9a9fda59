// Decides where to dig next. Heat comes first, then the recipe, then the stay, and the policy
// settles the rest.
import ./blend { Blend }
import ./decay { Species }
import ./pile { End, Layer, Pile }
import ./rules { is_nearest_wanted, is_open, layer_at }
import ./settings { Settings }

pub type Policy =
  | oldest   // the exposed layer that arrived first
  | newest   // the exposed layer that arrived last
  | hottest  // the hottest pile, even while it's below the warning temperature
  | fastest  // the exposed layer that's decaying fastest

// An end of a pile. `pile` is its position in the yard.
pub data Face { pile: Size, end: End }

pub type Reason =
  | heat        // the pile is over the warning
  | wanted      // the layer's share isn't yet filled
  | off_recipe  // no wanted layer is exposed

pub data Choice { face: Face, reason: Reason }

// How the day's digging stands when a cut's turn comes.
pub data Turn {
  hot_order: [Size],  // the positions of the day's hot piles, in the order that they're dug
  blend: read Blend,
  stay_at: Face?,  // where the crew is working, if it hasn't yet dug the stay there
}

pub fn choose(piles: [Pile], turn: Turn, settings: Settings, species: [Species]) -> Choice? {
  proved require rules.has_hot_piles(turn.hot_order, piles, settings.warning)
  claim (result is none) == piles.all(each => each.layers.is_empty())
  claim if result is some(choice) { is_open(piles, choice.face) }
  claim if result is some(choice) {
    (choice.reason is :heat) == (any each in piles { each.is_over(settings.warning) })
  }

  claim if result is some(choice) {
    rules.is_in_turn(piles, choice, turn.hot_order, settings.warning)
  }

  claim if result is some(choice) {
    rules.is_right_choice(piles, choice, turn.blend, turn.stay_at, settings.policy, species)
  }

  hot = turn.hot_order.first_where(
    at => piles[at].layers.any(layer => layer.temperature > settings.warning)
  )
  if hot is some(at) {
    return Choice { face: Face { pile: at, end: piles[at].end_nearest_heat() }, reason: :heat }
  }

  faces = open_faces(piles)
  if faces.is_empty() { return none }
  wanted = faces.filter(face => turn.blend.wants(exposed_layer(piles, face).species))
  if not wanted.is_empty() {
    face = preferred_face(piles, wanted, turn.stay_at, settings.policy, species)
    return Choice { face, reason: :wanted }
  }

  nearest = nearest_wanted(piles, faces, turn.blend)
  face = preferred_face(piles, nearest, turn.stay_at, settings.policy, species)
  Choice { face, reason: :off_recipe }
}

// Returns the faces with the least mass in the way of a wanted layer, or all of them if none leads
// to one.
fn nearest_wanted(piles: [Pile], faces: [Face], blend: Blend) -> List<Face> {
  proved require every face: Face { faces.has(face) == is_open(piles, face) }
  claim every face: Face { result.has(face) == is_nearest_wanted(piles, face, blend) }
  claim result.is_empty() == faces.is_empty()

  depths = faces.map(face => (face, piles[face.pile].depth_of_wanted(face.end, blend)))
  least = depths.filter_map(((_, depth)) => depth).min()
  prove every face in faces { depths.has((face, rules.depth_at(piles, face, blend))) }
  prove every face in faces {
    is_nearest_wanted(piles, face, blend) == (rules.depth_at(piles, face, blend) == least)
  }

  depths.filter(((_, depth)) => depth == least).map(((face, _)) => face)
}

// Returns the ends that can be dug, in the order of their piles.
fn open_faces(piles: [Pile]) -> List<Face> {
  claim every face: Face { result.has(face) == is_open(piles, face) }

  var faces = List<Face>()
  for at, each in piles {
    invariant every face in faces { is_open(piles, face) }

    for tried, end in End.all {
      // No open face is passed over.
      invariant every face: Face {
        is_passed = face.pile < at or (face.pile == at and Int(face.end) < tried)
        if is_passed and is_open(piles, face) { faces.has(face) }
      }

      if each.can_dig(end) { faces.push(Face { pile: at, end }) }
    }
  }

  faces
}

pub fn exposed_layer(piles: [Pile], face: Face) -> read Layer {
  piles[face.pile].layers[piles[face.pile].exposed_at(face.end)]
}

// Returns the one of these open faces that the policy would dig. Every policy stays if it may.
fn preferred_face(
  piles: [Pile],
  faces: [Face],
  stay_at: Face?,
  policy: Policy,
  species: [Species],
) -> Face {
  proved require faces.all(face => is_open(piles, face))
  claim faces.has(result)
  claim if stay_at is some(current) and faces.has(current) {
    result == current
  } else {
    every other in faces { rules.is_preferred(piles, result, other, policy, species) }
  }

  if stay_at is some(current) and faces.has(current) { return current }
  match policy {
    :hottest => hottest_face(piles, faces)
    :oldest => best_face(piles, faces, :bottom, layer => layer.delivery)
    :newest => best_face(piles, faces, :top, layer => -layer.delivery)
    :fastest => best_face(piles, faces, :bottom, layer => -layer.decay_rate(species).units)
  }
}

// Of the piles that have one of these faces, takes the hottest, or the first one in a tie. If it
// has two, returns the one nearest its heat.
fn hottest_face(piles: [Pile], faces: [Face]) -> Face {
  proved require faces.all(face => is_open(piles, face))
  claim faces.has(result) and every other in faces { rules.is_nearer_heat(piles, result, other) }

  // Reading a pile's temperature looks at every layer, so it's done once for both ends.
  var one_for_each_pile = copy faces
  one_for_each_pile.dedup_by(face => face.pile)
  hottest = one_for_each_pile.max_by(
    face => piles[face.pile].temperature() else panic("an open pile has chips")
  ) else panic("there's a face")

  nearest = Face { pile: hottest.pile, end: piles[hottest.pile].end_nearest_heat() }
  if faces.has(nearest) { nearest } else { hottest }
}

// Returns the face whose layer has the lowest rank. A tie goes to the earlier delivery. A pile's
// last layer is at both of its ends, and `usual_end` saves moving the equipment for it.
fn best_face(piles: [Pile], faces: [Face], usual_end: End, rank: fn(Layer) -> Int) -> Face {
  claim faces.has(result)
  claim every other in faces {
    if layer_at(piles, result) is some(chosen) and layer_at(piles, other) is some(rival) {
      rank(chosen) <= rank(rival)
    }
  }

  best = faces.min_by(face => {
    layer = exposed_layer(piles, face)
    (rank(layer), layer.delivery, face.end != usual_end)
  })

  best else panic("there's a face")
}

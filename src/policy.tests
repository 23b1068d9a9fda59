import ./recipe { Part }
import ./samples { level_species, pile_of, pine, species_of, under }

// Returns the pile, the end and the reason, with the warning at 55 °C. Pine and aspen both decay
// as `species` does.
pub fn chosen(
  piles: [Pile],
  policy: Policy,
  hot_order: [Size] = [],
  recipe: [Part] = [],
  stay_at: Face? = none,
  species: Species = level_species(0),
) -> Text {
  blend = Blend(recipe, 50)
  turn = Turn { hot_order, blend, stay_at }
  choice = choose(piles, turn, under(policy), [species, species]) else return "nothing"
  "{choice.face.pile} {choice.face.end} {choice.reason}"
}

pub const all_aspen: List<Part> = [Part { species: 1, percent: 100 }]

// Decay is fastest at 30 °C.
fn peaked() -> Species { species_of([(0, 0), (30, 1), (60, 0)]) }

test "each policy has its own choice, and passes over what's buried or out of reach" {
  piles = [
    pile_of(:top, [pine(0, 10, 30), pine(4, 10, 50), pine(5, 10, 5)]),
    pile_of(:bottom, [pine(2, 10, 10), pine(8, 10, 30)]),
    pile_of(:both, [pine(3, 10, 25), pine(7, 10, 10)]),
  ]

  expect chosen(piles, :oldest) == "1 bottom wanted"
  expect chosen(piles, :newest) == "2 top wanted"
  expect chosen(piles, :hottest) == "0 top wanted"
  expect chosen(piles, :fastest, species: peaked()) == "2 bottom wanted"
}

test "a tie in decay goes to the earlier delivery" {
  piles = [pile_of(:top, [pine(1, 10, 20)]), pile_of(:top, [pine(0, 10, 40)])]
  expect chosen(piles, :fastest, species: peaked()) == "1 top wanted"
}

test "a pile's last layer is dug from the policy's usual end" {
  piles = [pile_of(:both, [pine(0, 10, 20)])]
  expect chosen(piles, each(:oldest, :hottest, :fastest)) == "0 bottom wanted"
  expect chosen(piles, :newest) == "0 top wanted"
}

test "while no pile is hot, `hottest` takes the earlier pile in a tie" {
  piles = [
    pile_of(:top, [pine(0, 10, 40)]),
    pile_of(:bottom, [pine(1, 10, 50)]),
    pile_of(:top, [pine(2, 10, 50)]),
  ]

  expect chosen(piles, :hottest) == "1 bottom wanted"
}

expect chosen([], each(Policy.all)) == "nothing"
expect chosen([pile_of(:both, [])], each(Policy.all)) == "nothing"

// Points out what may be a slip in the sheets, but isn't refused.
import ./input { Accepted, about_line }

// Returns the notes in the order that they're printed.
pub fn on_sheets(accepted: Accepted) -> List<Text> { unused_species(accepted) }

// One table serves every season, so an unused species is accepted. But it may be a misspelling,
// which leaves the species that was meant without those rates.
fn unused_species(accepted: Accepted) -> List<Text> {
  used = Set.of(accepted.plan.deliveries.map(delivery => delivery.species))
  var notes = List<Text>()
  for at, each in accepted.species {
    if used.has(at) { continue }
    notes.push(about_line(:decay, each.line, "note: no delivery is of the species {each.name}"))
  }

  notes
}

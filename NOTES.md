# Notes

## Open questions about the spec
- **Does the mill ask for particular species?** Taken as no: demand is one dry mass a day. A recipe
  could conflict with reclaiming hot piles first. Species only sets how fast a layer decays.
- **Is all decayed mass lost fiber?** Taken as yes, and all that remains is taken as usable.
- **How does heat move?** The spec gives no model. Weather is taken as the day's mean air
  temperature, and the physical constants are round estimates, not fitted to a real pile.
- **May a hot pile be dug beyond what the mill needs?** Taken as no, since the chips would have
  nowhere to go. It's dug first, and reported each day for as long as it stays hot.

## Rules that must always hold
1. I'm only told to dig a layer that's exposed, at an end that the pile's equipment can reach.
2. Every mill feed lists the deliveries that it came from, with the mass taken from each.
3. While any pile is over the warning temperature, no cooler pile is dug, whatever the policy.
4. Delivered dry mass equals stored, used and decayed mass.
5. The mill gets what it asked for and no more, and goes short only when the yard is empty.

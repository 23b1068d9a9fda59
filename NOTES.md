# Notes

## Open questions about the spec
None.

## Rules that must always hold
1. I'm only told to dig a layer that's exposed, at an end that the pile's equipment can reach.
   That holds for each cut when its turn comes, and layers keep their order in storage.
2. Every mill feed lists the deliveries that it came from, with the mass taken from each.
3. While any pile is over the warning temperature, only such a pile is dug, whatever the policy, the
   recipe and the stay. It's the first in that day's order that is still over it, so a buried pile is
   never dug while a hot pile that isn't buried is waiting. README.md gives the order.
4. Delivered dry mass equals stored, used and decayed mass.
5. The mill gets what it asked for and no more, and goes short only when the yard is empty, whatever
   the recipe.
6. Except for heat, no share is overfilled while a wanted layer is exposed.
7. A day's shares add up to its demand, and its blend to its cuts.
8. No policy chooses to take the crew away from an end that still has chips before it has dug the
   stay there. Heat and a recipe can, since they come before the policy.
9. Two lone ditto marks never drop a row unnoticed.
10. A note never changes a report or an exit code.

## Other rules
Digging and the reports:
- A pile that's exactly at the warning temperature isn't over it. Temperatures are printed rounded up
  to a tenth, so a pile reads as over the warning exactly when it is.
- A delivery goes on the pile that it names, even a hot one. The orders point that out.
- Deliveries with the same date arrive in the order of their rows, and can be dug that day.
- Ties: between piles under `hottest`, the first in piles.csv; between layers that decay equally
  fast, the earlier delivery; between policies, the first in `compare`'s table.
- If both ends can be dug and are equally good, the bottom is. The exception is that `newest` digs a
  pile's last layer from the top.
- Demand that can't be met is reported as short, and isn't carried over to the next day. A shortfall
  or a hot pile doesn't change the exit code.
- Decay is booked in whole kilograms, and each layer carries its fraction over to the next day.
- The `of delivered` column may round an exact half, such as 0.015%, either way.

The sheets:
- A sheet that's a link to nothing, or to a file outside the yard's folder, can't be read. Such a
  recipe.csv isn't taken for a missing one.
- Blank rows are skipped wherever they are, so the headings are the first row that isn't blank.
- Two columns with the same heading are refused only if it's one of those that are read.
- Names and headings match whatever their capitals, the spaces around them (no-break ones too), and
  how an accent was typed. A pile or a species is printed as piles.csv or decay.csv first spells it.
- These are refused: a name or a date that's listed twice, an unknown pile or species, a delivery
  after the last day of demand, and opening stock with no temperature.
- One delivery or one day's demand is at most 1,000,000 t, an entered temperature is from -100 to
  300 °C, and a percent has at most seven decimal places.
- A tab or a no-break space after a lone quote counts as a space, and a lone CR in its cell as a line
  end. It's refused even in the headings or a blank row, and whatever follows the quote that closes it.
  One that nothing closes is refused as a quote that isn't closed.
- A recipe.csv with only its headings has no recipes, but still gives `compare` its last column.
- A recipe is checked even if no day of the plan uses it.

The notes on likely slips:
- They're given even if `--date` is then refused.
- Being in a recipe doesn't make a species used, so it's still noted if no delivery has it.
- A folder or a link whose name begins with `recipe` is noted like a file. In the note, a name's
  control characters and any bytes that aren't UTF-8 are escaped.

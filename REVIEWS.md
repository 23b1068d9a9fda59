# Reviews

## 2027-01-07, after `--stay`
**No bug found.** One sentence that README.md called proved was wrong, as given below.

### What was tried
- The edges and odd spellings of `--stay`, `--warning` and `--date`, and options given twice.
- Sheets with a byte-order mark, CR or CR LF, UTF-16, semicolons, stray quotes, odd numbers, dates and
  names, and extreme rates, masses and areas. Sheets that are empty, cut short, pasted twice, a link, a
  pipe or a folder. One yard inside another, and output to a full disk.
- 600 random yards with a stay, half of them with a recipe, under each policy. A separate script replayed
  the printed orders. Every cut was exposed and in reach, each day's demand was met or the yard was
  empty, and with no heat or recipe the crew never left chips before it had dug the stay.
- Ten years of 100 truckloads a day, in 1, 6 and 520 piles, with hot piles and with a recipe for a
  species that never comes. `compare` took from 5 to 21 seconds.

### Corrected in README.md
It said that under `hottest` a pile is proved to be dug from the end nearest its heat, if there's a
choice. Take a `both` pile of four 20 t layers at 50, 20, 20 and 45 °C from the ground up, and a demand
of 40 t. With `--stay 200`, the second cut is from the bottom, though the hottest layer is by then on
top. That's what the ticket asks, and the claim allows it. A recipe can settle the end too.

### For the owner to decide
Each of these could hurt a user, but breaks no rule. The worst is first.
1. **One hot pile can keep another waiting for good.** A and B are dug from the top, and the mill needs
   600 t a day. A has 5,000 t of aspen at 70 °C on 20,000 t of cool pine, and B has 3,000 t of aspen at
   60 °C. Each covers 2,000 m², with the example's rates and air at 20 °C. If A gets 600 t of cool chips
   a day, it's buried, and B is dug on the five days that it's hot. With 599 t a day, B isn't dug once in
   30 days, and reaches 94.8 °C, while A's heat isn't reached either. The same happens with 700 t on a
   1 t load at 56 °C, or with 600 t if A is `both`. README.md names all three, and each day's orders
   list B as HOT.
2. **A delivery entered as one row can hide a hot pile.** Leave 1,000 t of aspen on 2,000 m² for 90 days,
   with the example's rates, the usual venting and air at 10 °C. As one row it peaks at 53.8 °C, with no
   warning. As 50 rows it peaks at 58.5 °C, and is hot for 30 days. README.md says "a few degrees".
   The most seen was 8 °C at the usual venting, and 17 °C at a venting of 1, far above the warning.
3. **Two ditto marks can drop a delivery with no warning.** If a `note` column has a lone `"` on two rows
   running, CSV reads all that's between them as one cell. So the second row, 150 t at 80 °C in the
   trial, is left out of the books and raises no warning. The file is valid CSV, and a spreadsheet
   wouldn't write a ditto mark that way, so this needs a sheet that's typed by hand.
4. **A recipe takes the crew away before the stay, even when that gains nothing that day.** This is
   NOTES.md's open question. A has 300 t of pine, and B has 100 t of aspen under 60 t of pine, both dug
   from the top. With 50% aspen, a demand of 100 t and `--stay 200`, the crew digs 50 t at A and then
   50 t of pine at B. In a year of truckloads of three species, with a recipe and `--stay 200`, `oldest`
   had 151 days of more than ten orders, and 167 with no stay. The worst day fell from 104 to 29.
5. **At a hot pile, the crew can change ends after every layer, whatever the stay.** A `both` pile of six
   20 t layers at 65, 63, 61, 60, 62 and 64 °C takes five orders with `--stay 200`, though all of it is
   dug that day. It was rare in the ten-year yards: at that stay, one day had more than ten orders.
6. **A recipe under another name is ignored with no warning.** That includes Recipe.csv, on a disk that
   tells capitals apart. The only sign is that the reports have no blend.

## 2027-01-07, a second look after `--stay`
**No bug found.** This looked where the review above didn't. It didn't check what README.md calls proved.

### What was tried
- 500 random yards of 30 to 120 days, most with recipes. A day's orders stayed the same with `--date`,
  with the plan cut off after it, with the demand, weather and decay rows shuffled, with an empty pile
  and hot 0 t loads added, and with every date moved, as far as 1969 and 9967. A separate script worked
  out each Blend line from the printed cuts, and `compare`'s hot days, shortfall and off-recipe mass
  from the orders. All agreed.
- What spreadsheets and databases export: `NA`, `NULL`, `5E-03`, `3%`, dates with times, a totals row,
  and names that look like formulas, numbers or headings. Each was read rightly, or refused with its line.
- A yard reached by a link, by `..` or by a name that isn't UTF-8, and standard streams that are closed.
- The one-day time step, against steps of half an hour on 40 piles. After 60 days no layer was more than
  1.7 °C out.
- Yards with many more layers: a year's stock, all of it dug in one day, ten years with a surplus, and
  300 trucks a day with a recipe. `compare` took from 5 to 24 seconds.

### For the owner to decide
Each of these could hurt a user, but breaks no rule. The worst is first.
1. **Deep heat in one pile keeps another waiting, even with no deliveries at all.** A is dug from the
   bottom, and has 5,000 t of aspen at 70 °C on 20,000 t of pine at 20 °C. B has 3,000 t of aspen at 60 °C.
   Each covers 2,000 m², with the example's rates, air at 20 °C and a demand of 600 t. Five days would
   empty B, but it isn't dug for 41, and reaches 103.7 °C. For over a month of that, the crew only digs A's
   pine. The same happens if A is dug from the top and has the aspen underneath. That's the order that
   the ticket asks for, and B is listed as HOT each day. But README.md's limits don't name this case,
   and their cure, to deliver elsewhere, doesn't help.
2. **Deleting past days from demand.csv puts the chips that were dug back in the yard.** In example/, fill
   each blank `temp_c` with 20, and run `orders --policy oldest --date 2027-06-07`. South is HOT at
   58.3 °C, and 7,329 t is stored. Delete the first six days of demand.csv, and that day has no hot pile
   and 10,950 t stored, with no note. The earlier deliveries have become opening stock, as README.md
   says. It's refused only if one of them has a blank `temp_c`.
3. **Rates that stop short of the warning can hide a hot pile.** Leave 6,000 t of pine on 2,000 m² for
   120 days, with the air at 20 °C. With the example's rates it peaks at 87.3 °C, and is hot for 74 days.
   With only their rows for 0 and 20 °C, it peaks at 46.0 °C. README.md says that rates stay level beyond
   the last row, but no report says when a layer has gone past it.
4. **A mistyped year makes a delivery opening stock, if it has a temperature.** In example/, enter D-119
   as of 2026-06-17, at 21 °C. The first day's order under `oldest` is to dig it from the bottom of
   North, 16 days before it comes. The only sign is its date in the order.
5. **The recommendation gives up any amount of fiber for a tenth of a degree-day, and ignores the peak.**
   In one random yard it lost 45.5 t against 31.2 t, for 12.6 degree-days against 12.7. In 23 of the 500,
   another policy had a lower peak, at worst 64.7 °C against 75.1 °C. `compare`'s table shows both.

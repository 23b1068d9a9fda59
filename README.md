# chippile

A pulp mill stores its wood chips in piles. The chips decay there, which loses fiber and warms the
pile, and a pile that gets too hot is a fire risk. chippile helps the yard's manager decide where to
dig. You give it the deliveries, the mill's daily demand, the weather and the rates of decay. It follows
each delivery as a dated layer in its pile, compares four policies for reclaiming the chips, and prints
each day's digging orders.

## Try it
Build it with `stet build`, which writes tmp/main. The folder example/ holds a yard of three piles, with
two months of deliveries and demand. All masses are dry tonnes.

Start with `compare`, which runs the whole plan under each policy and recommends one:

    $ tmp/main compare example
    Reclaim policies from 2027-06-01 to 2027-07-31, with a warning over 55.0 °C

    policy   fiber lost, t  of delivered     peak  hot pile-days  degree-days  mill short, t
    oldest         184.990         0.44%  64.1 °C             20         83.1          0.000
    newest         209.894         0.50%  59.0 °C             17         25.1          0.000
    hottest        167.773         0.40%  55.2 °C              2          0.3          0.000
    fastest        169.641         0.40%  60.2 °C              8         23.9          0.000

    policy   delivered, t   = stored      + used  + decayed
    oldest     42,050.000  8,265.010  33,600.000    184.990
    newest     42,050.000  8,240.106  33,600.000    209.894
    hottest    42,050.000  8,282.227  33,600.000    167.773
    fastest    42,050.000  8,280.359  33,600.000    169.641

    Recommended: hottest (fewest degree-days over the warning, then least fiber lost)

The first table shows what each policy costs in fiber and in heat risk. `peak` is the highest temperature
of any pile. `hot pile-days` counts each pile on each day that it's over the warning temperature, and
`degree-days` adds up the degrees by which it's over. The second table shows that the books balance.

`orders` tells the crew where to dig. Each order lists the deliveries that it feeds to the mill, in the
order that they're dug. A pile that's over the warning is dug first, whatever the policy:

    $ tmp/main orders example --policy oldest --date 2027-06-07
    Digging orders under the oldest policy, with a warning over 55.0 °C

    2027-06-07: the mill needs 600.000 t
      HOT: South is at 58.3 °C, and today's deliveries put 905.000 t on it
      1. Dig 600.000 t from the top of South, which is too hot
         D-111  of 2027-06-07  pine  600.000 t  20.0 °C

    So far: 11,550.000 t delivered = 7,330.374 stored + 4,200.000 used + 19.626 decayed

`piles` shows what each pile holds after that day's digging, from its top layer down:

    $ tmp/main piles example --policy oldest --date 2027-06-07
    Piles after the digging on 2027-06-07, under the oldest policy, with a warning over 55.0 °C

    North, dug from the bottom: 3,367.890 t, at up to 38.1 °C
      D-110  of 2027-06-04  spruce    709.666 t  16.3 °C
      D-107  of 2027-06-01  aspen     863.185 t  21.2 °C
      D-105  of 2027-05-20  pine    1,695.954 t  34.5 °C
      D-102  of 2027-05-06  spruce     99.085 t  38.1 °C

    South, dug from the top: 1,827.147 t, at up to 58.3 °C (HOT)
      D-111  of 2027-06-07  pine     305.000 t  20.0 °C
      D-103  of 2027-05-12  pine     426.857 t  44.5 °C
      D-101  of 2027-05-03  aspen  1,095.290 t  58.3 °C

    Rail, dug from either end: 2,135.337 t, at up to 36.4 °C
      D-109  of 2027-06-03  aspen    738.931 t  20.6 °C
      D-104  of 2027-05-14  pine   1,396.406 t  36.4 °C

    So far: 11,550.000 t delivered = 7,330.374 stored + 4,200.000 used + 19.626 decayed

The commands take these options:

| Option | Commands | What it does |
|-|-|-|
| `--policy NAME` | `orders`, `piles` | It follows this policy, and not the recommended one. |
| `--date DATE` | `orders`, `piles` | It shows only this day. Without it, `orders` shows every day and `piles` shows the last. |
| `--warning DEGREES` | all three | It sets the warning temperature, which is otherwise 55 °C. |
| `--stay TONNES` | all three | It has the crew dig this much at an end before it moves, as under [The stay](#the-stay). |

**If you follow the orders from day to day, pass `--policy`.** Nothing is saved between runs, and the
recommendation may change as the plan is extended. The orders would then assume that the earlier days
were dug under the new policy too. For the same reason, **pass the same `--stay` each time.** And
**keep past days in demand.csv,** or the chips that were dug on them are back in the yard. To see just
today's orders, use `--date`.

The program exits with 1 for a mistake in a sheet, with 2 for a wrong command line or a file that
can't be read, and with 3 if a report couldn't be written. A closed pipe ends it quietly, with 141.

## What you enter
A yard is a folder of five CSV sheets, or six with a recipe, in UTF-8. Masses are dry tonnes, to the
kilogram, and dates are written as 2027-06-01. Every column has to be there, and others are ignored.

| Sheet | Columns | What it holds |
|-|-|-|
| piles.csv | `pile`, `dig_from`, `area_m2`, `venting_percent` | Each row is a pile. `dig_from` is `top`, `bottom` or `both`. Venting is how fast the sides cool the pile, and is 3 if blank. Of a layer's heat above the air's, 3 takes 2.9% in a day, and 100 takes half. |
| decay.csv | `species`, `temp_c`, `loss_percent` | Each row gives the share of a species' dry mass that's lost in a day at one temperature. Rates are interpolated between a species' rows, and stay level beyond them. |
| weather.csv | `date`, `air_c` | It gives the mean air temperature, for at least every day in demand.csv. |
| demand.csv | `date`, `dry_t` | It lists the days to plan, with no gaps, and what the mill needs on each. Write 0 for a day off. |
| deliveries.csv | `delivery`, `date`, `species`, `pile`, `dry_t`, `temp_c` | Each row is a delivery. A blank `temp_c` is that day's air. A row from before the first day is opening stock, so give the mass and the temperature that it has on that first day. |
| recipe.csv | `from`, `species`, `percent` | This sheet is optional. It gives the blend that the mill is to be fed, as under [Recipes](#recipes). |

Before you type a sheet by hand, see [Slips in the sheets](#slips-in-the-sheets).

## What it does each day
1. **Stored chips age.** Each layer decays at the rate for its species and temperature, and each 1%
   lost warms it by 33 °C. Heat flows between layers, and out through the top and the sides.
2. **Deliveries are stacked,** each as one layer on top of its pile.
3. **Temperatures are read.** A pile's is that of its hottest layer. A pile is *hot* if it's over the
   warning. The hot pile-days and the degree-days are counted from these readings.
4. **The mill is fed,** a layer at a time. A *cut* is what's dug from one layer at one time, and is one
   line of an order. Only a layer that's exposed at the top or the bottom can be cut, as the pile's
   equipment allows. The hot piles come first, in the order given under [Hot piles](#hot-piles). While
   no pile is hot, the policy chooses among the ends that any [recipe](#recipes) allows, and keeps the
   crew at one for any [stay](#the-stay).

There are four policies:

| Policy | Digs |
|-|-|
| `oldest` | the exposed layer that arrived first |
| `newest` | the exposed layer that arrived last |
| `hottest` | the hottest pile, even while it's below the warning |
| `fastest` | the exposed layer that's losing the largest share of its mass |

The recommended policy has the fewest degree-days over the whole plan, and then the least fiber lost.
All decay counts as lost fiber. Nothing is dug beyond the mill's demand, even from a hot pile.

### Hot piles
The hot piles are put in order once a day, when temperatures are read.
- A hot pile is *buried* that day if it can be dug only from the top, that day's deliveries put at
  least the day's demand on it, and none of those deliveries is over the warning. Opening stock isn't
  a delivery of the day, and one of 0 t is ignored.
- Piles that aren't buried come first, and then the buried ones. In each group the higher reading
  comes first, unrounded. A tie goes to the first in piles.csv.
- Each is dug until it's empty or no longer over the warning, or the mill has what it needs. Only then
  does the next begin, even if it's the hotter by then. Each layer is dug from the end nearest the
  pile's heat, if there's a choice.
- A buried pile still comes before every pile that isn't hot, and its cuts are marked as too hot.

The order has its limits. A buried pile goes on heating, and one that gets a little less than the
day's demand can still hold up the others. So can one that gets a single hot load under its cool ones,
or that can be dug from either end and has its heat nearer the top. The cure for each is to deliver
elsewhere.

**Deep heat in one pile can keep another waiting, even with no deliveries,** and delivering elsewhere
doesn't cure that. In one trial, the hotter pile had 20,000 t of cool chips in the way of its heat, and
the mill needed 600 t a day. The other hot pile wasn't dug for 41 days, and reached 103.7 °C. Each day's
orders do list the waiting pile as HOT.

### Recipes
This recipe.csv asks for 20% aspen and 80% anything else in June, and from July on for 10% aspen, 40%
spruce and 50% anything else:

    from,species,percent
    2027-06-01,aspen,20
    2027-07-01,aspen,10
    2027-07-01,spruce,40

Rows with the same date make one recipe, wherever they are, and it holds until the next one's date.
Dates may be outside the plan, and days before the first have no recipe. A species has to be in
decay.csv, and can be in a recipe only once. A recipe can't come to more than 100.

Each listed species has its percent of the day's demand as its *share*, and the rest is the share of
all the *others*. For whole kilograms, the running total is rounded down, in the order of the rows.
Nothing carries over to the next day. A layer is *wanted* while its share isn't yet filled, and each
cut is chosen afresh:
1. Hot piles come first, whatever their species. What they give counts toward the shares.
2. Otherwise the policy chooses among the ends where a wanted layer is exposed. The cut never
   overfills that share.
3. If none is exposed, the policy chooses among the ends with the least mass in the way of one, or
   among all that can be dug if the yard has none. The cut is *off the recipe*, and takes the whole
   exposed layer, or what the mill still needs if that's less.

In 2 and 3, `hottest` takes the hottest pile that has such an end, and the end nearest its heat if
both qualify. With that recipe.csv in example/, `orders --policy oldest` has this day:

    2027-06-01: the mill needs 600.000 t
      1. Dig 480.000 t from the bottom of North
         D-102  of 2027-05-06  spruce  480.000 t  38.0 °C
      2. Dig 120.000 t from the top of South, off the recipe
         D-106  of 2027-05-27  spruce  120.000 t  22.0 °C
      Blend: aspen 0.000 of 120.000 t, others 600.000 of 480.000 t
      OFF RECIPE by 120.000 t

Blend gives what each share was fed, of what was asked. OFF RECIPE adds up what was fed beyond each
share, by hot cuts too, and `compare` gives its total over the plan as `off recipe, t`. It plays no
part in the recommendation, and doesn't change the exit code.

A recipe has its limits. **A hot pile can take a whole day off the recipe.** And as above, the mill may
have all that it needs before a wanted layer is uncovered. A species with its own pile is never covered.

### The stay
A policy that chooses afresh for each cut can move the loader after every truckload. So all three
commands take `--stay TONNES`, from 0 to 1,000,000, to the kilogram. It's 0 unless you set it.

While the crew has dug less than that at the end where it's working, every policy's choice is to stay
there for the next layer. Once it has dug that much, or the pile is empty, the policy chooses afresh
for each cut.
- A pile's top and its bottom are different ends, even for its last layer.
- Everything dug at an end since the crew came to it counts, for heat and off the recipe too. The count
  starts again whenever the crew moves, even back to an end that it has left. It goes on if the policy
  picks the same end.
- The layer that reaches the stay isn't split there.
- Each morning the crew is at no end.

`compare` and the recommendation use the stay for all four policies. If it's above 0, each report's
first line ends with it:

    Digging orders under the hottest policy, with a warning over 55.0 °C and a stay of 200.000 t

The stay has its limits. **Heat and a recipe come before the policy, so either can move the crew
sooner.** Hot piles are dug just as they are with no stay. Under a recipe, the crew stays only while
its end is one that the policy may choose: a wanted layer is exposed there, or none is exposed anywhere
and no end has less in the way of one. So a recipe can still give a day many orders.

### The heat model
The heat model is for planning, and is no substitute for probes. Each layer covers its pile's whole
area and has one temperature, the chips are taken to be half water, and there's no freezing, boiling
or fire. Adjust `venting_percent` until `piles` agrees with your probes. The example's rates are made up.

**A delivery that's entered as one row can hide a hot pile,** since its core reads cooler than it does
with a row for each truck. In one trial, 1,000 t peaked at 53.8 °C as one row, which gave no warning, and
at 58.5 °C as 50 rows. Gaps of up to 8 °C were seen at the usual venting.

The air's temperature is all that the model knows of the weather. The top of a pile is held at that
temperature, and no heat goes into the ground. Its constants are round estimates:

| Constant | Value | |
|-|-|-|
| Bulk density | 160 kg of dry wood per m³ | With `area_m2`, it gives each layer's thickness. |
| Thermal diffusivity | 0.1 m² per day | It's well above still chips', since air and vapor carry heat too. |
| Heat of decay | 18,000 kJ per kg of dry wood lost | All of it goes into the layer that decayed. |
| Heat capacity | 5.5 kJ per °C per kg of dry wood | That includes the kilogram of water in it. So 1% lost warms a layer by 32.7 °C. |
| Venting | 3% per day, unless piles.csv gives it | It's a share of the heat above the air's that a layer ends the day with. |
| Time step | 1 day | |

## Slips in the sheets
A sheet that breaks a rule is refused, with a message that names the line. Other slips are harder to
see, and the program looks for those below.

### Ditto marks
**Don't type `"` as a ditto mark.** In CSV it opens a quoted cell, which takes in every row up to the
next `"`. So in any sheet and column, a quoted cell that spans lines is refused if only spaces stand
between its opening quote and the next comma or line end. The message names the line where its row
begins. Other cells may span lines, so `"wet` on one row and `sandy"` on a later one still join them.

    chippile: deliveries.csv: line 3: a lone quote joins this line to the next

### Notes on likely slips
Some things are accepted, but may be slips. All three commands note them on standard error, once a run,
whatever `--date` is, and not if a sheet is refused. Opening stock and rows of 0 t count. The notes come
in the order below, and then by line. They never change a report or an exit code. **These are simple
rules, and can't catch every slip.**

**A species that no delivery has** is accepted, so that one table can serve every season. In case it's
a misspelling, it's noted by its first row.

    chippile: decay.csv: line 3: note: no delivery is of the species apsen

**Rates that stop below the warning** can hide a hot pile, since they stay level beyond the last row.
So a species that a delivery has is noted if its highest `temp_c` is below this run's warning, by that
row. One exactly at the warning is enough. Rates that stop there get no note, though a hot pile's peak
may then read too low. Nor do wrong rates, or rows that are missing lower down.

    chippile: decay.csv: line 3: note: the rates for pine stop below the warning

**Days that were deleted from demand.csv** put the chips that were dug on them back in the yard. So
opening stock is noted if its date has a row in weather.csv, though only the first such row in
deliveries.csv. There's no note if those days are gone from weather.csv too, or had no delivery. And
real opening stock is noted too, if weather.csv has its day. Delete that day's weather to quiet it.

    chippile: deliveries.csv: line 8: note: D-107 is opening stock, but weather.csv has its day: were days deleted from demand.csv?

**A mistyped year** makes a delivery opening stock, which may be dug before it comes. So each delivery
that's dated more than 180 days before the first day is noted, even if it has the note above. So is
stock that's really that old. A wrong date within the 180 days is missed, such as last year's for a
delivery that's due over half a year into the plan.

    chippile: deliveries.csv: line 20: note: D-119 is opening stock from over 180 days before the plan: is its year right?

**A recipe under another name** isn't read. So if the yard has no recipe.csv, each name in its folder
that begins with `recipe` is noted, whatever the capitals, in byte order. None is opened. There's no
note for a name such as blend.csv, for a second recipe beside recipe.csv, or if the folder can't be
listed.

    chippile: Recipe.csv: note: this isn't read, since a recipe must be named recipe.csv

## What's proved, and what's tested
The proofs hold for any yard and on every day. They begin after the sheets are read, and end before the
results are printed. They take each layer's temperature as the heat model gives it, so they don't show
that a real pile's heat is found. A run can't go on forever, but they don't rule out its stopping with
an internal error. src/rules.stet and src/harm.stet state the main rules.

### Proved
These rules are proved of the piles and the books:
- Each delivery is stacked whole, on its day, on top of its own pile.
- Layers lie in the order that they arrived. Each day, a stored layer decays at the rate for its
  species and temperature. Aging removes it only when all of it has decayed.
- A day's cuts can be made in the order listed. Each is from a layer that's exposed by then, at an end
  that the pile's equipment can dig. The next day starts from the piles that they leave.
- A day's cuts list exactly what the mill got from each delivery. No delivery is fed before it arrives,
  or for more than it weighed.
- The mill gets just the day's demand, or less only if the yard is left empty, whatever the recipe.
- The mass delivered so far equals the stored, used and decayed mass, to the kilogram.

These are proved of hot piles, whatever the policy, the recipe and the stay:
- Each day, the piles that read over the warning are put in the order given under
  [Hot piles](#hot-piles), ties included.
- While any pile is over the warning, each cut is from the first in that order that's still over it,
  and is marked as too hot.
- That cut is from the end with the least mass in the way of the pile's hottest layer, if both ends can
  be dug.
- A buried pile is never dug while a hot pile that isn't buried is waiting.
- Once the crew has left a hot pile, it isn't sent back there for heat that day.

These are proved of where the crew digs while no pile is hot:
- The recipe comes first. Each cut is at an end that it allows, as under [Recipes](#recipes). With no
  recipe, every end that can be dug is allowed.
- The stay comes next. While its end is allowed, the crew stays until it has dug the stay there,
  counted as under [The stay](#the-stay). So it leaves sooner only for an empty pile, a hot pile or a
  recipe. A stay of 0 never holds it.
- Otherwise the cut is at the policy's choice of the allowed ends. For `hottest`, that's in the hottest
  pile that has one, and at the end nearest its heat if both are allowed.
- A cut is marked as off the recipe just when no wanted layer is exposed. With no recipe, none is.

These are proved of how much is dug:
- A day's shares are those of the latest recipe that has begun, rounded as under [Recipes](#recipes).
  They add up to its demand.
- A cut takes its whole layer, unless the mill needs less. A cut of a wanted layer also stops when its
  share is full, unless it's for heat. So except for heat, no share is overfilled while a wanted layer
  is exposed.
- A day's blend shows what its cuts gave each share, and adds up to those cuts.

These are proved of the commands:
- `orders` and `piles` use the warning, the stay, the policy and the date that you asked for. With no
  `--policy`, they use the recommended one. A date is refused only if it's outside the plan.
- In `compare`, each policy's figures come from its own run of the whole plan, with the warning and the
  stay that you asked for. No policy does better than the recommended one, by degree-days and then by
  fiber lost.
- Once the sheets are accepted, giving the notes never changes the plan, refuses the yard or writes to
  standard output, even if the folder can't be listed.

### Checked on every run
Once the sheets are read and sorted, the program checks that the numbers are in range, and that the
days, the deliveries and the recipes are in date order. It also checks that no delivery comes after the
last day, and that no recipe has a species twice or comes to more than 100.

### Only tested
- Reading the sheets and the command line is only tested, and so is the refusal of ditto marks.
- So is which notes are given, and in what order. test/reference.py compares them with a separate model
  on 412 random yards, of which 200 are drawn to have several slips at once.
- How a layer's temperature changes from day to day is only tested. The heat flow is compared with an
  exact solution.
- Only tests check how ties between layers, ends and policies are broken, and between piles under
  `hottest`. The same goes for the `of delivered` column in `compare`.
- The wording of the results is only tested, and so is that the printed text lists every cut and layer.
  test/reference.py compares each word of the three reports with a separate model on 212 random yards.
  Of those, 90 have recipes and 60 a stay. test/large.sh and test/large_recipe.sh check that ten years
  of orders add up.

To check it all yourself, run `stet prove --thorough` and then `stet test --thorough --scripts`.

## How long it takes
Ten years of 100 truckloads a day take about 10 seconds and 160 MB with a month's chips in the yard,
and about 25 seconds with three months'. A cut may look at every layer in the yard. With a recipe of
twenty species that's half off every day, they take about 14 and 37 seconds.

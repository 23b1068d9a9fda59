# chippile

Tracks dated layers of wood chips as a pulp mill's piles are built, warm themselves and are dug out.
It compares reclaim policies by fiber lost and heat risk, and prints daily digging orders.

Build it with `stet build`, which writes tmp/main, and try it on the yard in example/:

    tmp/main compare example                     # score every policy, and recommend one
    tmp/main orders example                      # each day's orders, under the recommended policy
    tmp/main piles example --date 2027-06-07     # each pile's layers after that day's digging
    tmp/main compare example --warning 50        # the warning is 55 °C unless you set it

`orders` and `piles` both take `--policy` and `--date`. Each order lists the deliveries that it feeds
to the mill, in the order that they're dug:

    $ tmp/main orders example --policy oldest --date 2027-06-07
    Digging orders under the oldest policy, with a warning over 55.0 °C

    2027-06-07: the mill needs 600.000 t
      HOT: South is at 58.3 °C, and today's deliveries put 905.000 t on it
      1. Dig 600.000 t from the top of South, which is too hot
         D-111  of 2027-06-07  pine  600.000 t  20.0 °C

    So far: 11,550.000 t delivered = 7,330.374 stored + 4,200.000 used + 19.626 decayed

It exits with 1 for a mistake in a sheet, with 2 for a wrong command line or a file that can't be
read, and with 3 if output was lost.

## What you enter
A yard is a folder of five CSV sheets, in UTF-8. Masses are dry tonnes, to the kilogram, and dates are
written as 2027-06-01. Every column has to be there, and others are ignored.

| Sheet | Columns | |
|-|-|-|
| piles.csv | `pile`, `dig_from`, `area_m2`, `venting_percent` | `dig_from` is `top`, `bottom` or `both`. Venting is the share of a layer's heat above the air's that leaves through the sides in a day, and is 3 if blank. |
| decay.csv | `species`, `temp_c`, `loss_percent` | The dry mass lost in a day. Rates are interpolated between a species' rows, and stay level beyond them. |
| weather.csv | `date`, `air_c` | The mean air temperature, for at least every day in demand.csv. |
| demand.csv | `date`, `dry_t` | The days to plan, with no gaps. Write 0 for a day off. |
| deliveries.csv | `delivery`, `date`, `species`, `pile`, `dry_t`, `temp_c` | A blank `temp_c` is that day's air. A row from before the first day is opening stock, so give the mass and the temperature that it has on that first day. |

## What it does each day
1. **Stored chips age.** Each layer decays at the rate for its species and temperature, and each 1%
   lost warms it by 33 °C. Heat flows between layers, and out through the top and the sides.
2. **Deliveries are stacked,** each as one layer on top of its pile.
3. **Temperatures are read.** A pile's is that of its hottest layer. Heat risk is counted from these,
   in *hot pile-days*, and in *degree-days*, which add up the degrees over the warning.
4. **The mill is fed,** a layer at a time. While any pile is over the warning, the hottest is dug, from
   the end nearest its heat if there's a choice. Otherwise the policy chooses:

| Policy | Digs |
|-|-|
| `oldest` | the exposed layer that arrived first |
| `newest` | the exposed layer that arrived last |
| `hottest` | the hottest pile, even while it's below the warning |
| `fastest` | the exposed layer that's losing the largest share of its mass |

The recommended policy has the fewest degree-days over the whole plan, and then the least fiber lost.

The heat model is for planning, and is no substitute for probes. Each layer covers its pile's whole
area and has one temperature, the chips are taken to be half water, and there's no freezing, boiling
or fire. Adjust `venting_percent` until `piles` agrees with your probes. The example's rates are made up.

## What's proved, and what's tested
Proved, for any yard:
- Each cut is from the layer that's exposed at an end that the pile's equipment can dig.
- A day's cuts account for exactly what each delivery lost to the mill that day.
- While any pile is over the warning, each cut is from the hottest pile. If a day's digging leaves a
  pile too hot, none of it was spent on a pile that wasn't.
- The mass that has been stacked equals the stored, used and decayed mass, to the kilogram.
- The mill never gets more than it asked for, and gets less only if the yard is left empty.
- Of the scores that are compared, none is better than the recommended one.

Only tested: reading the sheets, stacking each delivery on its day and its pile, the temperatures and
decay rates, each policy's own choice, the scores, and all that's printed. The heat flow is compared
with an exact solution, and test/reference.py compares the built program with a separate model.

Ten years of 100 truckloads a day take under 10 seconds and 160 MB.

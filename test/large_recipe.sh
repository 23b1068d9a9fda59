#!/bin/sh
# Runs each command on ten years of truckloads of twenty species, with a new recipe for every day.
set -eu

python3 - <<'PYTHON'
import datetime, random

rng = random.Random(1)
days = [datetime.date(2027, 1, 1) + datetime.timedelta(n) for n in range(3650)]
species = [f"S{n}" for n in range(20)]

def write(name, header, rows):
    with open(name + ".csv", "w") as sheet:
        sheet.writelines(line + "\n" for line in [header, *rows])

write("piles", "pile,dig_from,area_m2,venting_percent",
      (f"P{n},{['top', 'bottom', 'both'][n % 3]},1500," for n in range(6)))
write("decay", "species,temp_c,loss_percent", (f"{name},0,0.005" for name in species))
write("weather", "date,air_c", (f"{day},8" for day in days))
write("demand", "date,dry_t", (f"{day},{0 if n < 30 else 1500}" for n, day in enumerate(days)))

# Half of each recipe is a species that never comes, so half of the cuts search the whole yard.
write("deliveries", "delivery,date,species,pile,dry_t,temp_c",
      (f"T{n}-{truck},{day},{rng.choice(species[1:])},P{truck % 6},15,"
       for n, day in enumerate(days) for truck in range(100)))
write("recipe", "from,species,percent",
      (f"{day},{name},{50 if name == 'S0' else 2.5}" for day in days for name in species[:-1]))
PYTHON

# Adds up a column of the lines that have this second word, in kilograms.
total() { awk -v word="$1" -v at="$2" '$2 == word { gsub(/[,.]/, "", $at); kg += $at } END { printf "%.0f", kg }' out; }

"$PROGRAM" orders . --policy oldest > out 2> notes
test "$(grep -c '^  Blend: S0 0.000 of 750.000 t, ' out)" = 3620
test "$(total of 5)" -eq $((3620 * 1500 * 1000))
off_recipe=$(total RECIPE 4)
test "$off_recipe" -ge $((3620 * 750 * 1000))

"$PROGRAM" compare . > out 2> notes
test "$(awk '$1 == "oldest" { print $NF; exit }' out | tr -d ,.)" -eq "$off_recipe"

"$PROGRAM" piles . --policy hottest > out 2> notes
test "$(grep -c ', dug from ' out)" = 6

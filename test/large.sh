#!/bin/sh
# Runs each command on ten years of a large mill's yard, with a delivery for every truck.
set -eu

python3 - <<'PYTHON'
import datetime, math

start = datetime.date(2027, 1, 1)
days = [start + datetime.timedelta(n) for n in range(3650)]

def write(name, header, rows):
    with open(name + ".csv", "w") as sheet:
        sheet.writelines(line + "\n" for line in [header, *rows])

write("piles", "pile,dig_from,area_m2,venting_percent",
      (f"P{n},{['top', 'bottom', 'both'][n % 3]},1500," for n in range(6)))
write("decay", "species,temp_c,loss_percent", ["pine,0,0.005", "pine,40,0.07", "pine,70,0.06"])
write("weather", "date,air_c",
      (f"{day},{round(8 - 14 * math.cos(n * math.tau / 365))}" for n, day in enumerate(days)))

# The mill starts a month after the trucks do, so the yard holds about 3,000 layers.
write("demand", "date,dry_t", (f"{day},{0 if n < 30 else 1480}" for n, day in enumerate(days)))
write("deliveries", "delivery,date,species,pile,dry_t,temp_c",
      (f"T{n}-{truck},{day},pine,P{truck % 6},15," for n, day in enumerate(days) for truck in range(100)))
PYTHON

# Adds up the lines that name a delivery, in kilograms.
listed() { awk '$2 == "of" { gsub(/[,.]/, "", $5); kg += $5 } END { printf "%.0f", kg }' out; }

# The kilograms that the last line calls stored or used.
booked() { tail -n 1 out | tr -d ,. | sed "s/.* \([0-9]*\) $1.*/\1/"; }

"$PROGRAM" compare . > out
test "$(grep -c ' 5,475,000.000 ' out)" = 4

"$PROGRAM" orders . --policy oldest > out
test "$(grep -c 'the mill needs' out)" = 3650
tail -n 1 out | grep -q '^So far: 5,475,000.000 t delivered'
test "$(listed)" -eq $((3620 * 1480 * 1000))
test "$(listed)" -eq "$(booked used)"

"$PROGRAM" piles . --policy newest > out
test "$(grep -c ', dug from ' out)" = 6
test "$(listed)" -eq "$(booked stored)"

# With no hot pile, only the day's last order is short of the stay, so 1,480 t takes at most eight.
"$PROGRAM" orders . --policy hottest --warning 300 --stay 200 > out
test "$(listed)" -eq $((3620 * 1480 * 1000))
test "$(grep -c '^  9\. Dig ' out)" = 0

# A last day that digs out the whole yard lists every one of its thousands of layers.
sed '$s/,1480$/,1000000/' demand.csv > raised
mv raised demand.csv
"$PROGRAM" orders . --policy oldest > out
test "$(booked stored)" -eq 0
test "$(listed)" -eq "$(booked used)"

# With all but the last day deleted, every truck from over 180 days before it is noted.
sed '2,3650d' demand.csv > shortened
mv shortened demand.csv
sed 's/,$/,20/' deliveries.csv > filled
mv filled deliveries.csv
"$PROGRAM" piles . --policy oldest --warning 71 > out 2> notes
test "$(grep -c 'is its year right?$' notes)" = $(((3649 - 180) * 100))
test "$(wc -l < notes)" = $(((3649 - 180) * 100 + 2))

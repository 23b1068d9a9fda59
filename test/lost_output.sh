#!/bin/sh
# Orders that were cut short mustn't pass for a whole day's work.
set -eu

printf 'pile,dig_from,area_m2,venting_percent\nNorth,top,100,\n' > piles.csv
printf 'species,temp_c,loss_percent\npine,0,0\n' > decay.csv
printf 'date,air_c\n2027-06-01,15\n' > weather.csv
printf 'date,dry_t\n2027-06-01,5\n' > demand.csv
printf 'delivery,date,species,pile,dry_t,temp_c\nD-1,2027-06-01,pine,North,9,\n' > deliveries.csv

status=0
"$PROGRAM" orders . >&- 2> errors || status=$?
test "$status" = 3
grep -q '^chippile: output was lost: ' errors

# A note that can't be written costs neither the report nor its exit code.
"$PROGRAM" orders . > expected
echo 'apsen,0,0' >> decay.csv
"$PROGRAM" orders . > out 2>&-
cmp expected out
"$PROGRAM" orders . > out 2> /dev/full
cmp expected out

#!/bin/sh
# A recipe.csv that's there but can't be read mustn't pass for a yard with no recipe.
set -eu

mkdir yard
printf 'pile,dig_from,area_m2,venting_percent\n' > yard/piles.csv
printf 'species,temp_c,loss_percent\n' > yard/decay.csv
printf 'date,air_c\n2027-06-01,15\n' > yard/weather.csv
printf 'date,dry_t\n2027-06-01,5\n' > yard/demand.csv
printf 'delivery,date,species,pile,dry_t,temp_c\n' > yard/deliveries.csv
printf 'from,species,percent\n' > outside.csv
"$PROGRAM" orders yard > out

for make in 'mkdir' 'ln -s moved.csv' 'ln -s ../outside.csv' 'ln -s ../moved.csv'; do
  $make yard/recipe.csv
  status=0
  "$PROGRAM" orders yard > out 2> errors || status=$?
  test "$status" = 2
  test ! -s out
  grep -q '^chippile: "yard/recipe.csv": ' errors
  rm -d yard/recipe.csv
done

#!/bin/sh
# Sends copies to the built program, $PROGRAM, for a shop that has three years of files of one size,
# and one file of the largest size.
set -eu

mkdir -p mall/inbox/cafe
seq 0 1095 | sed 's/.*/2023-01-01 + & days/' | date -f - +%F | while read -r day; do
  printf 'Date,Sales\n%s,80000.00\n' "$day" > "mall/inbox/cafe/$day.csv"
done

awk 'BEGIN { print "Date,Sales"; for (i = 0; i < 999999; i++) print "2026-01-13,0.07" }' > large.csv
cp large.csv mall/inbox/cafe/
"$PROGRAM" once mall 2> log
mv mall/held/cafe/*~2023-01-01.csv mall/accept/
"$PROGRAM" once mall 2> log
test "$(ls mall/archive/cafe | wc -l)" = 1097
cp mall/sales.csv before.csv

cp mall/archive/cafe/* mall/inbox/cafe/
"$PROGRAM" once mall 2> log
test "$(grep -c '^duplicate' log)" = 1097
cmp before.csv mall/sales.csv
cmp large.csv mall/duplicates/cafe/*large.csv
"$PROGRAM" status mall | grep -qx '"cafe": 0 held, 1097 set aside'

# The first differs only in its last amount. The second then puts that amount back.
rm -r mall/duplicates
sed '$s/0.07/0.08/' large.csv > mall/inbox/cafe/changed.csv
"$PROGRAM" once mall 2> log
grep -qx 'cafe,2026-01-13,6999994,2195' mall/sales.csv
cp large.csv mall/inbox/cafe/
"$PROGRAM" once mall 2> log
grep -qx 'cafe,2026-01-13,6999993,2196' mall/sales.csv
test -z "$(ls mall/duplicates)"

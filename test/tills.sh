#!/bin/sh
# Runs the built program, $PROGRAM, on files of the largest size that have tills and late nights.
set -eu

# Each is 16 MB, to within a row. One has four tills, and the other a new till on every row.
mkdir -p mall/inbox/diner mall/inbox/market mall/accept
awk 'BEGIN {
  print "Date,Time,Till,Sales"
  for (i = 0; i < 639996; i++) print (i % 8 < 4 ? "2026-01-13,20:00" : "2026-01-14,01:00") ",T" i % 4 ",0.07"
}' > mall/inbox/diner/night.csv
awk 'BEGIN {
  print "Date,Till,Sales"
  for (i = 0; i < 695651; i++) printf "2026-01-13,%06d,0.07\n", i
}' > mall/inbox/market/day.csv

"$PROGRAM" once mall 2> log
sed '2s/20:00/20:01/' mall/held/diner/*night.csv > again.csv
mv mall/held/diner/*night.csv mall/accept/till-column-3/day-ends-6/
mv mall/held/market/*day.csv mall/accept/till-column-2/
mv again.csv mall/inbox/diner/
"$PROGRAM" once mall 2> log
grep -qx 'diner,2026-01-13,4479972,2' mall/sales.csv
grep -qx 'market,2026-01-13,4869557,1' mall/sales.csv
test "$(wc -l < mall/sales.csv)" = 3
test "$(grep -c '^diner,2026-01-13,t[0-3],1119993,2$' mall/tills.csv)" = 4
test "$(grep -c '^market,' mall/tills.csv)" = 695651
"$PROGRAM" status mall > status
test "$(grep -c 'usual day for till' status)" = 695655

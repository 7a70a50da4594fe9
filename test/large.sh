#!/bin/sh
# Runs the built program, $PROGRAM, on a mall's worth of shops, and on files of the largest size.
set -eu

for shop in $(seq 300); do
  mkdir -p "mall/inbox/shop$shop"
  printf 'Date,Sales\n13/01/2026,%s.25\n' "$shop" > "mall/inbox/shop$shop/first.csv"
  printf 'Date,Sales\n02/02/2026,%s.75\n' "$shop" > "mall/inbox/shop$shop/second.csv"
done

# Each of these is 16 MB, to within a row.
mkdir mall/inbox/market mall/inbox/wide
awk 'BEGIN { print "Date,Sales"; for (i = 0; i < 999999; i++) print "13/01/2026,0.07" }' \
  > mall/inbox/market/first.csv
awk 'BEGIN { printf "13/01/2026"; for (i = 0; i < 7999990; i++) printf ",1"; print "" }' \
  > mall/inbox/wide/row.csv

"$PROGRAM" once mall 2> log
test "$(grep -c '^held' log)" = 602
grep -q "can't be accepted" mall/held/wide/*.why.txt

mv mall/held/*/*~first.csv mall/accept/
"$PROGRAM" once mall 2> log
test "$(wc -l < mall/sales.csv)" = 602
grep -qx 'market,2026-01-13,6999993,1' mall/sales.csv
grep -qx 'shop300,2026-02-02,30075,2' mall/sales.csv

# This one is in Windows-1256, and ends with المجموع.
mkdir mall/inbox/souk
LC_ALL=C awk 'BEGIN {
  print "Date,Item,Sales"
  for (i = 0; i < 760000; i++) print "2026-01-13,\336\345\346\311,0.07"
  print "2026-01-13,\307\341\343\314\343\346\332,53200.00"
}' > mall/inbox/souk/first.csv
"$PROGRAM" once mall 2> log
grep -q 'AED 53,200.00' mall/held/souk/*.why.txt

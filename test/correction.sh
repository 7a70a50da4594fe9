#!/bin/sh
# Corrects an acceptance that a year of files and one of the largest size have followed. The built
# program, $PROGRAM, is killed partway.
set -eu

mkdir -p mall/inbox/cafe mall/accept/fils mall/accept/dirhams
for day in $(seq 365); do
  printf 'Date,Sales\n%s,1000000\n' "$(date -d "2024-12-31 + $day days" +%F)" \
    > "mall/inbox/cafe/$day.csv"
done

awk 'BEGIN { print "Date,Sales"; for (i = 0; i < 1230000; i++) print "2026-01-01,1" }' \
  > mall/inbox/cafe/large.csv
"$PROGRAM" once mall 2> log
mv mall/held/cafe/*~1.csv mall/accept/fils/
"$PROGRAM" once mall 2> log
test "$(grep -c ',1000000,' mall/sales.csv)" = 365

mv mall/archive/cafe/*~1.csv mall/accept/dirhams/
"$PROGRAM" watch mall 2> log &
watcher=$!
for _ in $(seq 600); do
  if grep -q '^judging' log; then break; fi
  sleep 0.1
done
kill -KILL $watcher
wait $watcher || true
grep -q '^judging' log

"$PROGRAM" once mall 2> log
test "$(grep -c ',100000000,' mall/sales.csv)" = 365
grep -qx 'cafe,2026-01-01,123000000,366' mall/sales.csv
test "$(ls mall/archive/cafe | wc -l)" = 366
test -z "$(ls mall/held/cafe)"

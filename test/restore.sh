#!/bin/sh
# Restores a backup that a year of files and one of the largest size have followed, and then loses
# state/ altogether. The built program, $PROGRAM, is killed partway through each catching up.
set -eu

# kill_at WORD: runs the watcher until a line of its log begins with the word.
kill_at() {
  : > log
  "$PROGRAM" watch mall 2> log &
  watcher=$!
  for _ in $(seq 600); do
    if grep -q "^$1" log; then break; fi
    sleep 0.1
  done
  kill -KILL $watcher
  wait $watcher || true
  grep -q "^$1" log
}

mkdir -p mall/inbox/cafe mall/accept/dirhams
printf 'Date,Sales\n2024-12-31,1000000\n' > mall/inbox/cafe/first.csv
"$PROGRAM" once mall 2> log
mv mall/held/cafe/*~first.csv mall/accept/dirhams/
"$PROGRAM" once mall 2> log
cp -R mall/state backup

for day in $(seq 365); do
  printf 'Date,Sales\n%s,1000000\n' "$(date -d "2024-12-31 + $day days" +%F)" \
    > "mall/inbox/cafe/$day.csv"
done

awk 'BEGIN { print "Date,Sales"; for (i = 0; i < 1230000; i++) print "2026-01-01,1" }' \
  > mall/inbox/cafe/large.csv
"$PROGRAM" once mall 2> log
test "$(wc -l < mall/sales.csv)" = 368
cp mall/sales.csv before.csv

rm -r mall/state
mv backup mall/state
kill_at converted
"$PROGRAM" once mall 2> log
cmp before.csv mall/sales.csv

rm -r mall/state
kill_at held
"$PROGRAM" once mall 2> log
test -z "$(ls mall/archive/cafe)"
test "$(grep -l restore mall/held/cafe/*.why.txt | wc -l)" = 367
mv mall/held/cafe/*~first.csv mall/accept/dirhams/
"$PROGRAM" once mall 2> log
cmp before.csv mall/sales.csv

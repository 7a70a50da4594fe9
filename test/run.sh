#!/bin/sh
# Tests the built program, $PROGRAM, with real files and signals. It runs in an empty folder.
set -eu

# wait_for TEST...: waits up to 30 seconds for the test to pass.
wait_for() {
  for _ in $(seq 300); do
    if "$@"; then return; fi
    sleep 0.1
  done
  echo "still not true: $*"
  cat log
  exit 1
}

"$PROGRAM" watch mall 2> log &
watcher=$!
trap 'kill $watcher 2> /dev/null || true' EXIT
wait_for grep -qs watching log

# A new shop's files are held. One drag settles the date order, and lets the other in.
mkdir mall/inbox/cafe
printf 'Date,Sales\n05/01/2026,1000.00\n' > mall/inbox/cafe/a.csv
printf 'Date,Sales\n06/01/2026,1100.50\n' > mall/inbox/cafe/b.csv
wait_for grep -q 'held.*b.csv' log
grep -q 'accept/day-first/' mall/held/cafe/cafe~000001.why.txt
mv mall/held/cafe/*~a.csv mall/accept/day-first/
wait_for grep -qx 'cafe,2026-01-06,110050,2' mall/sales.csv

# A stalled upload is left alone, though what has come so far would fit. So are a pipe and a link.
exec 3> mall/inbox/cafe/slow.csv
printf 'Date,Sales\n07/01/2026,400.00\n' >&3
mkfifo mall/inbox/cafe/pipe.csv
ln -s ../../sales.csv mall/inbox/cafe/link.csv
printf 'Date,Sales\n05/01/2026,990.00\n' > mall/inbox/cafe/.resend
mv mall/inbox/cafe/.resend mall/inbox/cafe/resend.csv
wait_for grep -qx 'cafe,2026-01-05,99000,3' mall/sales.csv
test -e mall/inbox/cafe/slow.csv
printf '07/01/2026,500.00\n' >&3
exec 3>&-
wait_for grep -qx 'cafe,2026-01-07,90000,4' mall/sales.csv
test -p mall/inbox/cafe/pipe.csv
test -L mall/inbox/cafe/link.csv

if "$PROGRAM" once mall; then echo "a second copy started"; exit 1; fi

kill -TERM $watcher
status=0
wait $watcher || status=$?
trap - EXIT
test $status = 143  # This is how the shell reports SIGTERM.

# The table can be made again from what's saved.
mv mall/sales.csv before.csv
"$PROGRAM" once mall
cmp before.csv mall/sales.csv

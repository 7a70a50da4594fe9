#!/bin/sh
# Tests the built program, $PROGRAM, on real files. It runs in an empty folder.
set -eu

mkdir -p mall/inbox/cafe
printf 'Date,Sales\n05/01/2026,1000.00\n' > mall/inbox/cafe/sales.csv
"$PROGRAM" once mall
grep -q 'accept/day-first/' mall/held/cafe/cafe~000001.why.txt

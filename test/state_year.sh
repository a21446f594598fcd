#!/bin/sh
# Runs each command on a large state's year: 200 units, 35 GW, an outage for each unit and 364 days.
set -eu
. "$(dirname "$0")/helpers.sh"

write_grid 200 364 '25000 + (day * 13) % 3000'

"$PROGRAM" days state > days
check "days listed" "$(grep -c '^[0-9-]* .*%' days)" 364

"$PROGRAM" capacity state 2027-08-02 > tables
check "table totals" "$(awk '$1 == "Total" { print $2 }' tables | sort -u)" "100.000000%"

# The days command shares work between its tables, and capacity builds each from nothing.
set -- $(grep '^2027-08-02 .*%' days)
check "Monday's chance" "$3" "$(awk -v peak="$2" '$1 == peak { print $3; exit }' tables)"

# Once the approved window is a planned outage, days gives the risks that request promised.
"$PROGRAM" request state U8 --limit 1% --weeks 2 --until 2027-09-30 > answer
set -- $(grep '^Approved' answer)
echo "U8,$2,$4" >> state/outages.csv
awk -F, -v first="$2" -v last="$4" 'NR == 1 || ($1 >= first && $1 <= last)' state/peaks.csv > peaks
mv peaks state/peaks.csv
"$PROGRAM" days state | grep '^[0-9-]* .*%' > planned
check "days in the window" "$(grep -c . planned)" 14
tail -n 14 answer | diff - planned

code=0
"$PROGRAM" request state U8 --limit 0 > answer || code=$?
check "a refusal's exit code" "$code" 1

if [ -w /dev/full ]; then
  code=0
  "$PROGRAM" days state > /dev/full 2> errors || code=$?
  check "the exit code for lost output" "$code" 3
fi

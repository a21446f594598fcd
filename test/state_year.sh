#!/bin/sh
# Runs each command on a large state's year: 200 units, 35 GW, an outage for each unit and 364 days.
set -eu

mkdir state
awk 'BEGIN {
  split("30 31 30 31 31 30 31 30 31 31 29 31", month_length)  # from April 2027
  count = 0
  for (m = 1; m <= 12; m++)
    for (d = 1; d <= month_length[m]; d++)
      dates[count++] = sprintf("%d-%02d-%02d", 2027 + int((m + 2) / 12), (m + 2) % 12 + 1, d)

  print "unit,capacity_mw,partial_mw,full_percent,partial_percent,out_percent" > "state/units.csv"
  print "unit,first_day,last_day" > "state/outages.csv"
  for (i = 0; i < 200; i++) {
    capacity = 20 + (i * 37) % 311
    partial = 100 + (i * 53) % 800
    out = 100 + (i * 71) % 800
    printf "U%d,%d,%d,%.2f,%.2f,%.2f\n", i, capacity, capacity * 0.6,
      (10000 - partial - out) / 100, partial / 100, out / 100 > "state/units.csv"
    first = (i * 97) % 330
    printf "U%d,%s,%s\n", i, dates[first], dates[first + 6 + i % 28] > "state/outages.csv"
  }

  print "date,peak_mw" > "state/peaks.csv"
  for (day = 0; day < 364; day++)
    printf "%s,%d\n", dates[day], 25000 + (day * 13) % 3000 > "state/peaks.csv"
}'

check() {
  [ "$2" = "$3" ] || { echo "$1: expected '$3', but got '$2'"; exit 1; }
}

"$PROGRAM" days state > days
check "days listed" "$(grep -c '^[0-9-]* .*%' days)" 364

"$PROGRAM" capacity state 2027-08-02 > tables
check "table totals" "$(awk '$1 == "Total" { print $2 }' tables | sort -u)" "100.000000%"

# The days command shares work between its tables, and capacity builds each from nothing.
set -- $(grep '^2027-08-02 .*%' days)
check "Monday's chance" "$3" "$(awk -v peak="$2" '$1 == peak { print $3; exit }' tables)"

# Once the approved window is a planned outage, days gives the risks that request promised.
"$PROGRAM" request state U8 --limit 1% --weeks 2 --until 2027-09-30 > answer
set -- $(grep '^Approved' answer)
echo "U8,$2,$4" >> state/outages.csv
awk -F, -v first="$2" -v last="$4" 'NR == 1 || ($1 >= first && $1 <= last)' state/peaks.csv > peaks
mv peaks state/peaks.csv
"$PROGRAM" days state | grep '^[0-9-]* .*%' > planned
check "days in the window" "$(grep -c . planned)" 14
tail -n 14 answer | diff - planned

code=0
"$PROGRAM" request state U8 --limit 0 > answer || code=$?
check "a refusal's exit code" "$code" 1

if [ -w /dev/full ]; then
  code=0
  "$PROGRAM" days state > /dev/full 2> errors || code=$?
  check "the exit code for lost output" "$code" 3
fi

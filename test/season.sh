#!/bin/sh
# Plans 35 requests for 70 units over a year, and checks the plan with the other commands.
set -eu
. "$(dirname "$0")/helpers.sh"

limit=0.0001
write_grid 70 366 '7500 + 5 * day + (day * 131) % 300'
awk 'BEGIN {
  print "unit,days,earliest_day,latest_day"
  for (i = 1; i < 70; i += 2) printf "U%d,%d,,\n", i, 7 + (i * 11) % 30
}' > state/requests.csv

# Prints the exit code, and leaves the output in the file that's named first.
run() {
  file=$1
  shift
  "$PROGRAM" "$@" > "$file" && echo 0 || echo $?
}

check "the exit code" "$(run plan plan state --limit $limit)" 1
check "requests listed" "$(grep -c '^U[0-9]' plan)" 35
check "the first verdict" "$(awk '$1 == "U1" { print $NF }' plan)" approved

# Later rows don't change the first six rows' windows.
first_windows() {
  grep '^U[0-9]' "$1" | head -n 6 | awk '/approved$/ { print NR, $1, $2, $4 }'
}

cp -r state fewer
head -n 7 state/requests.csv > fewer/requests.csv
check "the exit code for six rows" "$(run shorter plan fewer --limit $limit)" 1
check "the first windows" "$(first_windows shorter)" "$(first_windows plan)"

# The rows take three limits in turn. With all the approved windows as planned outages, request
# permits each of them at its own limit.
cp -r state mixed
awk 'BEGIN { split("0.01 0.0001 1", limits) }
  { print $0 "," (NR == 1 ? "limit_percent" : limits[1 + (NR + 1) % 3]) }' \
  state/requests.csv > mixed/requests.csv
check "the exit code for mixed limits" "$(run own plan mixed --limit $limit)" 1
awk '$6 == "approved" { print $1, $2, $4, $8 }' own | tr -d ')' > windows
check "limits with an approval" "$(cut -d ' ' -f 4 windows | sort -u | grep -c %)" 3
while read -r unit first last own_limit; do
  { cat state/outages.csv; awk -v unit="$unit" '$1 != unit { print $1 "," $2 "," $3 }' windows; } \
    > mixed/outages.csv
  length=$(awk -F, -v unit="$unit" '$1 == unit { print $2 }' state/requests.csv)
  check "$unit at $own_limit" "$(run answer request mixed "$unit" --limit "$own_limit" \
    --days "$length" --from "$first" --until "$last")" 0
done < windows

# Once the approved windows are planned outages, days gives the plan's total, and finds none of
# their days over the limit.
awk '/approved$/ { print $1 "," $2 "," $4 }' plan > approved
cat approved >> state/outages.csv
"$PROGRAM" days state > days
check "the total" "$(tail -n 1 days | cut -d ' ' -f 5)" "$(tail -n 1 plan | cut -d ' ' -f 7)"
awk -v limit=$limit '$3 ~ /%$/ && $3 + 0 > limit + 0 { print $1 }' days > risky
check "days over the limit" "$(cat risky)" "$(awk '/^[0-9]/ { print $1 }' plan)"
while read -r day; do
  check "windows on $day" "$(awk -F, -v day="$day" '$2 <= day && day <= $3' approved)" ""
done < risky

# A unit that's certain to give what a refusal needs gets it approved, and a kilowatt less doesn't.
set -- $(grep -m 1 'refused: needs' plan)
unit=$1 first=$2 last=$4 need=$8
length=$(awk -F, -v unit="$unit" '$1 == unit { print $2 }' state/requests.csv)
cp state/units.csv units
ask_with() {
  { cat units; echo "Bought,$1,0,100,0,0"; } > state/units.csv
  shift
  run answer request state "$unit" --limit $limit --days "$length" "$@"
}

check "with the power that's named" "$(ask_with "$need" --from "$first" --until "$last")" 0
check "with a kilowatt less" "$(ask_with "$(awk "BEGIN { printf \"%.3f\", $need - 0.001 }")")" 1

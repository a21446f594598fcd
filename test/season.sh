#!/bin/sh
# Plans 35 requests for 70 units over a year, and checks the plan with the other commands.
set -eu

limit=0.0001
mkdir state
awk 'BEGIN {
  split("30 31 30 31 31 30 31 30 31 31 29 31", month_length)  # from April 2027
  count = 0
  for (m = 1; m <= 12; m++)
    for (d = 1; d <= month_length[m]; d++)
      dates[count++] = sprintf("%d-%02d-%02d", 2027 + int((m + 2) / 12), (m + 2) % 12 + 1, d)

  print "unit,capacity_mw,partial_mw,full_percent,partial_percent,out_percent" > "state/units.csv"
  print "unit,first_day,last_day" > "state/outages.csv"
  print "unit,days,earliest_day,latest_day" > "state/requests.csv"
  for (i = 0; i < 70; i++) {
    capacity = 20 + (i * 37) % 311
    partial = 100 + (i * 53) % 800
    out = 100 + (i * 71) % 800
    printf "U%d,%d,%d,%.2f,%.2f,%.2f\n", i, capacity, capacity * 0.6,
      (10000 - partial - out) / 100, partial / 100, out / 100 > "state/units.csv"
    first = (i * 97) % 330
    printf "U%d,%s,%s\n", i, dates[first], dates[first + 6 + i % 28] > "state/outages.csv"
    if (i % 2) printf "U%d,%d,,\n", i, 7 + (i * 11) % 30 > "state/requests.csv"
  }

  print "date,peak_mw" > "state/peaks.csv"
  for (day = 0; day < 366; day++)
    printf "%s,%d\n", dates[day], 7500 + 5 * day + (day * 131) % 300 > "state/peaks.csv"
}'

check() {
  [ "$2" = "$3" ] || { echo "$1: expected '$3', but got '$2'"; exit 1; }
}

# Prints the exit code, and leaves the output in the file that's named first.
run() {
  file=$1
  shift
  "$PROGRAM" "$@" > "$file" && echo 0 || echo $?
}

check "the exit code" "$(run plan plan state --limit $limit)" 1
check "requests listed" "$(grep -c '^U[0-9]' plan)" 35
check "the first verdict" "$(awk '$1 == "U1" { print $NF }' plan)" approved

# Later rows don't change the first six rows' windows.
first_windows() {
  grep '^U[0-9]' "$1" | head -n 6 | awk '/approved$/ { print NR, $1, $2, $4 }'
}

cp -r state fewer
head -n 7 state/requests.csv > fewer/requests.csv
check "the exit code for six rows" "$(run shorter plan fewer --limit $limit)" 1
check "the first windows" "$(first_windows shorter)" "$(first_windows plan)"

# The rows take three limits in turn. With all the approved windows as planned outages, request
# permits each of them at its own limit.
cp -r state mixed
awk 'BEGIN { split("0.01 0.0001 1", limits) }
  { print $0 "," (NR == 1 ? "limit_percent" : limits[1 + (NR + 1) % 3]) }' \
  state/requests.csv > mixed/requests.csv
check "the exit code for mixed limits" "$(run own plan mixed --limit $limit)" 1
awk '$6 == "approved" { print $1, $2, $4, $8 }' own | tr -d ')' > windows
check "limits with an approval" "$(cut -d ' ' -f 4 windows | sort -u | grep -c %)" 3
while read -r unit first last own_limit; do
  { cat state/outages.csv; awk -v unit="$unit" '$1 != unit { print $1 "," $2 "," $3 }' windows; } \
    > mixed/outages.csv
  length=$(awk -F, -v unit="$unit" '$1 == unit { print $2 }' state/requests.csv)
  check "$unit at $own_limit" "$(run answer request mixed "$unit" --limit "$own_limit" \
    --days "$length" --from "$first" --until "$last")" 0
done < windows

# Once the approved windows are planned outages, days gives the plan's total, and finds none of
# their days over the limit.
awk '/approved$/ { print $1 "," $2 "," $4 }' plan > approved
cat approved >> state/outages.csv
"$PROGRAM" days state > days
check "the total" "$(tail -n 1 days | cut -d ' ' -f 5)" "$(tail -n 1 plan | cut -d ' ' -f 7)"
awk -v limit=$limit '$3 ~ /%$/ && $3 + 0 > limit + 0 { print $1 }' days > risky
check "days over the limit" "$(cat risky)" "$(awk '/^[0-9]/ { print $1 }' plan)"
while read -r day; do
  check "windows on $day" "$(awk -F, -v day="$day" '$2 <= day && day <= $3' approved)" ""
done < risky

# A unit that's certain to give what a refusal needs gets it approved, and a kilowatt less doesn't.
set -- $(grep -m 1 'refused: needs' plan)
unit=$1 first=$2 last=$4 need=$8
length=$(awk -F, -v unit="$unit" '$1 == unit { print $2 }' state/requests.csv)
cp state/units.csv units
ask_with() {
  { cat units; echo "Bought,$1,0,100,0,0"; } > state/units.csv
  shift
  run answer request state "$unit" --limit $limit --days "$length" "$@"
}

check "with the power that's named" "$(ask_with "$need" --from "$first" --until "$last")" 0
check "with a kilowatt less" "$(ask_with "$(awk "BEGIN { printf \"%.3f\", $need - 0.001 }")")" 1

# What the scripts share. This has no #! line, so that it isn't run as a test.

# write_grid UNITS DAYS PEAK makes the folder state, with that many units, an outage for each, and
# that many days from 2027-04-01. PEAK is an awk expression for the megawatts on `day`, from 0.
write_grid() {
  mkdir state
  awk -v units="$1" -v days="$2" 'BEGIN {
    split("30 31 30 31 31 30 31 30 31 31 29 31", month_length)  # from April 2027
    count = 0
    for (m = 1; m <= 12; m++)
      for (d = 1; d <= month_length[m]; d++)
        dates[count++] = sprintf("%d-%02d-%02d", 2027 + int((m + 2) / 12), (m + 2) % 12 + 1, d)

    print "unit,capacity_mw,partial_mw,full_percent,partial_percent,out_percent" > "state/units.csv"
    print "unit,first_day,last_day" > "state/outages.csv"
    for (i = 0; i < units; i++) {
      capacity = 20 + (i * 37) % 311
      partial = 100 + (i * 53) % 800
      out = 100 + (i * 71) % 800
      printf "U%d,%d,%d,%.2f,%.2f,%.2f\n", i, capacity, capacity * 0.6,
        (10000 - partial - out) / 100, partial / 100, out / 100 > "state/units.csv"
      first = (i * 97) % 330
      printf "U%d,%s,%s\n", i, dates[first], dates[first + 6 + i % 28] > "state/outages.csv"
    }

    print "date,peak_mw" > "state/peaks.csv"
    for (day = 0; day < days; day++)
      printf "%s,%d\n", dates[day], ('"$3"') > "state/peaks.csv"
  }'
}

check() {
  [ "$2" = "$3" ] || { echo "$1: expected '$3', but got '$2'"; exit 1; }
}
